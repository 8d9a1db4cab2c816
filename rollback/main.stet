// Rolls back each snapshot in snapshots/, and names every entry that it fails on.
import io
import vcpusnap { HostSecret }

fn main() -> u8 {
  claim if succeeds {
    result == if Console.print called { 1 } else { 0 }
  }

  host = HostSecret(io.read("host.key"))
  var exit_code: u8 = 0
  for name in io.list_names("snapshots") {
    snapshot = io.read("snapshots/{name}")
    older = vcpusnap.roll_back(snapshot, host) catch e {
      Console.print("{name} wasn't rolled back: {e}")
      exit_code = 1
      continue
    }

    io.save("snapshots/{name}", older.bytes())
  }

  exit_code
}
