import system { FakeLog, FakeStdout }

test "the demo resumes an old snapshot and refuses an altered one" {
  var stdout = FakeStdout.new()
  code = with Console = edit stdout, Log = FakeLog.new() { main() }
  expect code == 0
  expect stdout.out.utf8_lossy().lines() == [
    "old snapshot: general 1, control 1, vector 1, timer 1",
    "vCPU 3 resumes at ffffffff81000000",
    "xmm15 was saved as f22200000000000f833300000000000f",
    "mxcsr wasn't saved, and defaults to 1f80",
    "new snapshot: general 3, control 4, vector 4, timer 3",
    "refused: the control section was altered, or saved under another secret",
    "vCPU 3 is still at ffffffff81000002",
  ]
}
