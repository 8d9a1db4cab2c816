// Fills and inspects snapshots/ on a scenario's simulated machine.
import file_details
import io
import system { FileTime }
import unix
import vcpusnap { HostSecret }
import server/scenarios { main_host, read_file_bytes, write_file }
import ../tests/plain { key, parts, previous, tagged }

// What the previous release saves, by the plain writer.
pub fn old_snapshot(tsc: u64 = 1) -> List<u8> {
  var vcpu = vcpusnap.power_on(3, 2_400_000)
  vcpu.timer.tsc = tsc
  tagged(3, parts(vcpu, previous))
}

pub fn upgraded_snapshot(tsc: u64 = 1) -> List<u8> {
  copy vcpusnap.upgrade(old_snapshot(tsc), HostSecret(key))[..]
}

// A guest whose run state the previous release can't hold.
pub fn halted_snapshot() -> List<u8> {
  var vcpu = vcpusnap.power_on(3, 2_400_000)
  vcpu.general.run_state = :halted
  copy vcpusnap.save(vcpu, HostSecret(key))[..]
}

pub fn make_empty_store() {
  write_file("host.key", key)
  main_host().run_function(() => io.make_folders("snapshots"))
}

pub fn put(name: Str, bytes: [u8]) { write_file("snapshots/{name}", bytes) }

// What a store may hold, and what the program has to do with it.
pub type Fate = kept | rolled_back | named

pub table Kind  | fate: Fate {
  old_file      | :kept
  read_only_old | :kept
  upgraded      | :rolled_back
  halted        | :named
  other_secret  | :named
  cut_short     | :named
  too_long      | :named
  text          | :named
  empty         | :named
  folder        | :named
  link          | :named
  broken_link   | :named
  pipe          | :named
  unreadable    | :named
  read_only     | :named
}

// Adds an entry of this kind. Any snapshot that can be rolled back has this TSC.
pub fn put_kind(name: Str, kind: Kind, tsc: u64 = 1) {
  match kind {
    :old_file => put(name, old_snapshot(tsc))
    :read_only_old => put_with_mode(name, old_snapshot(tsc), 0o444)
    :upgraded => put(name, upgraded_snapshot(tsc))
    :halted => put(name, halted_snapshot())
    :other_secret => put(name, tagged(3, parts(vcpusnap.power_on(3, 1), previous), [7; 16]))
    :cut_short => put(name, upgraded_snapshot()[..848])
    :too_long => put(name, upgraded_snapshot() + [0])
    :text => put(name, "Ask Ann before you touch these.")
    :empty => put(name, "")
    :folder => put_folder(name)
    :link => put_link(name, "vm-0")
    :broken_link => put_link(name, "nothing")
    :pipe => put_pipe(name)
    :unreadable => put_with_mode(name, upgraded_snapshot(tsc), 0o200)
    :read_only => put_with_mode(name, upgraded_snapshot(tsc), 0o444)
  }
}

// Differs once an entry has been written, replaced or given other metadata. Reading it doesn't
// count.
pub fn contents_and_metadata(name: Str) -> (List<u8>?, unix.Metadata) {
  (contents(name), unix.Metadata { ..metadata(name), accessed: FileTime.from_seconds(0) })
}

// What even a file that's rolled back has to keep.
pub fn time_owner_and_mode(name: Str) -> (FileTime, Int, Int, Int) {
  now = metadata(name)
  (now.modified, now.user, now.group, now.mode)
}

pub fn contents(name: Str) -> List<u8>? { read_file_bytes("snapshots/{name}") }

pub fn metadata(name: Str) -> unix.Metadata {
  found = main_host().run_function(() => {
    file_details.metadata_in(io.Folder.open_to_read("snapshots"), name)
  })

  found else panic("the store has no such entry")
}

pub fn names() -> List<Text> { main_host().run_function(() => io.list_names("snapshots")) }

// Saves as a host does, by renaming a new file over the old one.
pub fn rename_over(name: Str, bytes: [u8]) {
  write_file("incoming", bytes)
  main_host().run_function(() => io.rename("incoming", "snapshots/{name}", durable: false))
}

pub fn write_in_place(name: Str, bytes: [u8]) {
  main_host().run_function(() => {
    io.open_to_write("snapshots/{name}", durable: false).write_at(0, bytes)
  })
}

pub fn put_with_mode(name: Str, bytes: [u8], mode: Int) {
  put(name, bytes)
  set_access(name, 0, 0, mode)
}

pub fn put_folder(name: Str) { put("{name}/inner.snap", upgraded_snapshot()) }

pub fn put_link(name: Str, target: Str) {
  main_host().run_function(() => {
    file_details.make_symlink_below(io.Folder.open_to_edit("snapshots"), name, target)
  })
}

// Gives a file that's outside the store a name inside it too.
pub fn put_hard_link(name: Str, outside: Path) {
  main_host().run_function(() => file_details.make_hard_link(outside, "snapshots/{name}"))
}

pub fn put_pipe(name: Str) {
  main_host().run_function(() => file_details.make_pipe("snapshots/{name}", 0o644))
}

// The program runs as user 0, who's held to a file's mode on the simulated disk.
pub fn set_access(name: Str, user: u16, group: u16, mode: Int) {
  main_host().run_function(() => {
    store = io.Folder.open_to_edit("snapshots")
    file_details.set_metadata(store, name, mode: mode, user: Int(user), group: Int(group))
  })
}

pub fn set_modified(name: Str, modified: FileTime) {
  main_host().run_function(() => {
    file_details.set_metadata(io.Folder.open_to_edit("snapshots"), name, modified: modified)
  })
}
