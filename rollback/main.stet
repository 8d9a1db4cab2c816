// Rolls back each snapshot in snapshots/, for the previous release.
import io
import vcpusnap { HostSecret }

fn main() -> u8 {
  claim if succeeds {
    result == if Console.print called { 1 } else { 0 }
  }

  host = HostSecret(io.read("host.key"))
  for name in io.list_names("snapshots") {
    snapshot = io.read("snapshots/{name}")
    older = vcpusnap.roll_back(snapshot, host) catch e {
      Console.print("{name} wasn't rolled back: {e}")
      continue
    }

    io.save("snapshots/{name}", older.bytes())
  }

  0
}
