// Rolls back each snapshot in snapshots/, and names every entry that it fails on.
import file_changes { SaveOptions }
import file_details
import file_trees { is_unfinished }
import io
import system { Disk, Fs, OpenFile }
import unix { Metadata }
import vcpusnap { HostSecret, snapshot_size }

fn main() -> u8 {
  claim if succeeds {
    result == if Console.print called { 1 } else { 0 }
  }

  host = HostSecret(io.read("host.key"))
  store = io.Folder.open_to_edit("snapshots")
  var exit_code: u8 = 0

  // A killed run may have left a hidden draft, which goes when its snapshot is replaced. So drafts
  // come last, and one that has gone by its turn is skipped instead of being named as missing.
  for name in store.list_names().sorted_by(name => is_unfinished(name)) {
    {
      is_removed_draft = is_unfinished(name) and not store.exists(name)
      if not is_removed_draft { roll_back_file(store, name, host) }
    } catch e {
      // An `io.Error` prints its path too, but this line already begins with the entry's name.
      reason = if e is io.Error(failure) { "{failure.reason}" } else { "{e}" }
      Console.print("{name} wasn't rolled back: {reason}")
      exit_code = 1
    }
  }

  store.sync()
  exit_code
}

fn roll_back_file(store: io.Folder, name: Str, host: HostSecret) {
  // A store may hold files that are larger than memory.
  claim never uses Fs.read except [io.Folder.read]
  claim before io.Folder.read(_, _, max_bytes) { max_bytes <= snapshot_size }

  was = file_details.metadata_in(store, name) else fail store.error(name, :missing)
  snapshot = store.read(name, snapshot_size)
  older = vcpusnap.roll_back(snapshot, host)
  if older.bytes() == snapshot { return }

  file_changes.with_uncommitted_file_in(store, name, SaveOptions {}, draft => {
    write_draft(draft.file, older.bytes(), was)

    // A save between this check and the commit is lost, so nothing slow may come between them.
    if not is_unchanged(store, name, snapshot, was) { fail store.error(name, :changed) }
    draft.commit_unsynced()
  })
}

fn write_draft(file: OpenFile, bytes: [u8], was: Metadata) {
  file.write_at(0, bytes)

  // This fails if the file can't keep its owner, where a plain save would make it this user's.
  Metadata { mode, modified, user, group, .. } = was
  file_details.set_metadata(file, mode: mode, modified: modified, user: user, group: group)

  // `file.sync()` would leave the time out.
  if Disk.sync(file, whole: true) is :failed(reason) { fail reason }
}

// This compares the bytes too, since metadata alone would miss a write within one tick of the
// disk's clock. It ignores `accessed` and `blocks`, which can change when nobody has written.
fn is_unchanged(store: io.Folder, name: Str, snapshot: [u8], was: Metadata) -> Bool {
  store.read(name, snapshot_size) == snapshot
    and file_details.metadata_in(store, name) is some(now)
    and Metadata { ..now, accessed: was.accessed, blocks: was.blocks } == was
}
