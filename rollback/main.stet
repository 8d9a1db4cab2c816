// Rolls back each snapshot in snapshots/, and names every entry that it fails on.
import io
import system { Fs }
import vcpusnap { HostSecret, snapshot_size }

fn main() -> u8 {
  claim if succeeds {
    result == if Console.print called { 1 } else { 0 }
  }

  host = HostSecret(io.read("host.key"))
  store = io.Folder.open_to_edit("snapshots")
  var exit_code: u8 = 0
  for name in store.list_names() {
    roll_back_file(store, name, host) catch e {
      reason = if e is io.Error(failure) { "{failure.reason}" } else { "{e}" }
      Console.print("{name} wasn't rolled back: {reason}")
      exit_code = 1
    }
  }

  exit_code
}

fn roll_back_file(store: io.Folder, name: Str, host: HostSecret) {
  // A store may hold files that are larger than memory.
  claim never uses Fs.read except [io.Folder.read]
  claim before io.Folder.read(_, _, max_bytes) { max_bytes <= snapshot_size }

  snapshot = store.read(name, snapshot_size)
  older = vcpusnap.roll_back(snapshot, host)
  store.save(name, older.bytes())
}
