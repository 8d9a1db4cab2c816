import sim
import system { FileTime }
import time
import vcpusnap { HostSecret }
import server/scenarios { CommandResult, main_host, read_file_bytes, run_command, write_file }
import ../tests/golden { saved_by_v3 }
import ../tests/plain { key, parts, sample, tagged }
import ./store {
  Kind, contents, contents_and_metadata, halted_snapshot, metadata, names, old_snapshot, put,
  time_owner_and_mode, upgraded_snapshot,
}

fn with_empty_store(scene: fn()) {
  scenarios.run(main, autostart: false, () => {
    store.make_empty_store()
    scene()
  })
}

fn names_in(outcome: CommandResult) -> List<Text> {
  outcome.stdout.lines().map(line => "{line.cut_text(" wasn't rolled back: ").0}")
}

// Runs the program with the upgraded a.snap and z.snap around the store's other entries, and
// expects it to roll those two back, print just these lines and exit with 1.
fn expect_only_named(lines: [Str]) {
  for name in ["a.snap", "z.snap"] { put(name, upgraded_snapshot()) }
  outcome = run_command("")
  expect outcome.stdout.lines() == lines and outcome.exit_code == 1
  expect contents("a.snap") == old_snapshot() and contents("z.snap") == old_snapshot()
}

test "an empty store is a success" with scenarios {
  with_empty_store(() => { expect run_command("") == CommandResult {} })
}

test "an old snapshot stays the very same file, and a second run writes nothing" with scenarios {
  with_empty_store(() => {
    put("a.snap", upgraded_snapshot(1))
    put("o.snap", old_snapshot(2))
    put("z.snap", upgraded_snapshot(3))
    untouched = contents_and_metadata("o.snap")
    expect run_command("") == CommandResult {}
    expect contents("a.snap") == old_snapshot(1) and contents("z.snap") == old_snapshot(3)
    expect contents_and_metadata("o.snap") == untouched

    after_first = names().map(name => contents_and_metadata(name))
    expect run_command("") == CommandResult {}
    expect names().map(name => contents_and_metadata(name)) == after_first
  })
}

test "a snapshot keeps its owner, group and mode, whoever runs the program" with scenarios {
  with_empty_store(() => {
    user = each(0, 1000, 1001)
    group: u16 = each(0, 36)
    mode = each(0o600, 0o640, 0o666, 0o6750)
    put("a.snap", upgraded_snapshot())
    store.set_access("a.snap", 1000, group, mode)
    main_host().edit_disk(disk => { disk.user = user })  // They're all in group 0.

    outcome = run_command("")
    now = metadata("a.snap")
    expect names() == ["a.snap"] and (now.user, now.group, now.mode) == (1000, Int(group), mode)
    if user == 0 or (user == 1000 and group == 0) {
      expect outcome == CommandResult {} and contents("a.snap") == old_snapshot()
    } else {
      expect names_in(outcome) == ["a.snap"] and contents("a.snap") == upgraded_snapshot()
    }
  })
}

test "a stale snapshot doesn't come to look the newest" with scenarios {
  with_empty_store(() => {
    put("vm-8.snap", upgraded_snapshot())
    put("vm-9.snap", old_snapshot())
    put("vm-10.snap", old_snapshot())
    entries = ["vm-8.snap", "vm-9.snap", "vm-10.snap"]
    times = ["2026-10-26", "2026-11-30", "2027-01-03"].map(day => {
      FileTime.of(time.parse("{day}T09:30:00Z") else panic("it's a date"))
    })

    for i, name in entries { store.set_modified(name, times[i]) }
    expect run_command("") == CommandResult {}
    expect contents("vm-8.snap") == old_snapshot() and metadata("vm-8.snap").size == 848
    expect entries.map(name => metadata(name).modified) == times
  })
}

test "hard links in the store are rolled back apart, and one outside it isn't" with scenarios {
  with_empty_store(() => {
    upgraded = copy vcpusnap.upgrade(saved_by_v3, HostSecret(key))[..]
    write_file("outside.snap", upgraded)
    for name in ["a.snap", "b.snap"] { store.put_hard_link(name, "outside.snap") }
    expect metadata("a.snap").links == 3

    expect run_command("") == CommandResult {}
    expect contents("a.snap") == copy saved_by_v3 and contents("b.snap") == copy saved_by_v3
    expect not metadata("a.snap").is_same_file(metadata("b.snap"))
    expect read_file_bytes("outside.snap") == upgraded
  })
}

test "a key with a newline after it stops the run before it starts" with scenarios {
  with_empty_store(() => {
    write_file("host.key", concat([key, "\n"]))
    put("a.snap", upgraded_snapshot())
    before = contents_and_metadata("a.snap")
    stderr = "error: a host secret has to be exactly 16 bytes\n"
    expect run_command("") == CommandResult { exit_code: 1, stderr }
    expect contents_and_metadata("a.snap") == before
  })
}

// ## Entries that are named

test "an empty, long, too new or short snapshot is named with its own reason" with scenarios {
  with_empty_store(() => {
    var newer = parts(sample())
    newer[1].version = 5
    upgraded = upgraded_snapshot()
    put("e.snap", "")
    put("l.snap", upgraded + [0])
    put("n.snap", tagged(3, newer))
    put("s.snap", upgraded[..upgraded.size - 1])
    before = names().map(name => contents_and_metadata(name))

    outcome = run_command("")
    expect outcome.exit_code == 1 and outcome.stderr == ""
    expect outcome.stdout.lines() == [
      "e.snap wasn't rolled back: this isn't a vCPU snapshot",
      "l.snap wasn't rolled back: it's too large",
      "n.snap wasn't rolled back: the control section's version, 5, is too new",
      "s.snap wasn't rolled back: the snapshot ends inside its timer section",
    ]

    expect names().map(name => contents_and_metadata(name)) == before
  })
}

test "under another secret, every snapshot is named and the run fails" with scenarios {
  with_empty_store(() => {
    write_file("host.key", "some other key..")
    for name in ["a.snap", "z.snap"] { put(name, upgraded_snapshot()) }
    outcome = run_command("")
    expect outcome.exit_code == 1
    expect outcome.stdout.lines() == [
      "a.snap wasn't rolled back: the general section was altered, or saved under another secret",
      "z.snap wasn't rolled back: the general section was altered, or saved under another secret",
    ]

    expect contents("a.snap") == upgraded_snapshot() and contents("z.snap") == upgraded_snapshot()
  })
}

test "a guest that would lose state is named, and the run fails" with scenarios {
  with_empty_store(() => {
    put("ran.snap", halted_snapshot())
    reason = "the general section has state that the previous release can't hold"
    expect_only_named(["ran.snap wasn't rolled back: {reason}"])
    expect contents("ran.snap") == halted_snapshot()
  })
}

test "a folder, links, a text file and a pipe are each named, and the run goes on" with scenarios {
  with_empty_store(() => {
    store.put_folder("lost+found")
    store.put_link("latest", "a.snap")
    store.put_link("missing", "nothing")
    put("notes.txt", "Ask Ann before you touch these.")
    store.put_pipe("pipe")
    others = ["latest", "lost+found", "lost+found/inner.snap", "missing", "notes.txt", "pipe"]
    before = others.map(name => contents_and_metadata(name))
    expect_only_named([
      "latest wasn't rolled back: it's a symbolic link, which isn't followed",
      "lost+found wasn't rolled back: it's a folder",
      "missing wasn't rolled back: it's a symbolic link, which isn't followed",
      "notes.txt wasn't rolled back: this isn't a vCPU snapshot",
      "pipe wasn't rolled back: it's a pipe, a socket or a device that can't be used here",
    ])

    expect others.map(name => contents_and_metadata(name)) == before
  })
}

test "a snapshot that can't be read, or can't be written, is named" with scenarios {
  with_empty_store(() => {
    store.put_with_mode("m.snap", upgraded_snapshot(), each(0o000, 0o200, 0o444))
    before = contents_and_metadata("m.snap")
    expect_only_named(["m.snap wasn't rolled back: access is denied"])
    expect contents_and_metadata("m.snap") == before and contents("m.snap") == upgraded_snapshot()
  })
}

test "a colleague's snapshot is named, since its replacement couldn't be theirs" with scenarios {
  with_empty_store(() => {
    put("m.snap", upgraded_snapshot())
    store.set_access("m.snap", 1000, 0, 0o664)
    before = contents_and_metadata("m.snap")
    main_host().edit_disk(disk => { disk.user = 1001 })
    outcome = run_command("")
    expect metadata("m.snap").user == 1000 and contents_and_metadata("m.snap") == before
    expect outcome.stdout == "m.snap wasn't rolled back: access is denied\n"
    expect outcome.exit_code == 1
  })
}

// ## A host that's still saving

const most_operations = 40  // More file operations than a store of one snapshot takes.

// Runs the program, and has `act` run just before that file operation. Its result is none if the
// program had ended by then.
fn run_interrupted<T>(operation: Int, act: concurrent fn() -> T) -> (CommandResult, T?) {
  (outcome, acted) = sim.pause_at_file_operation(operation, 1m, () => run_command(""), _ => act())
  if operation == most_operations { expect acted is none }  // So no operation is left out.
  (outcome, acted)
}

test "an old snapshot that's saved at any moment of the run is kept" with scenarios {
  with_empty_store(() => {
    put("vm.snap", old_snapshot(1))
    (outcome, saved) = run_interrupted(each(1..=most_operations), () => {
      store.rename_over("vm.snap", old_snapshot(2))
    })

    if saved is none { return }
    expect contents("vm.snap") == old_snapshot(2) and outcome == CommandResult {}
  })
}

test "an upgraded one that's saved before the program starts to write is kept" with scenarios {
  with_empty_store(() => {
    put("vm.snap", upgraded_snapshot(1))
    (outcome, was_in_time) = run_interrupted(each(1..=most_operations), () => {
      is_in_time = names() == ["vm.snap"] and contents("vm.snap") == upgraded_snapshot(1)
      store.rename_over("vm.snap", upgraded_snapshot(2))
      is_in_time
    })

    if was_in_time != true { return }
    expect names() == ["vm.snap"]
    if contents("vm.snap") == old_snapshot(2) {
      expect outcome == CommandResult {}
    } else {
      expect contents("vm.snap") == upgraded_snapshot(2) and outcome.exit_code == 1
      expect outcome.stdout == "vm.snap wasn't rolled back: it has changed since it was read\n"
    }
  })
}

type Change = renamed_over | written_in_place | removed | made_private

fn Change.make(self) {
  match self {
    :renamed_over => store.rename_over("vm.snap", upgraded_snapshot(2))
    :written_in_place => store.write_in_place("vm.snap", upgraded_snapshot(2))
    :removed => scenarios.remove_file("snapshots/vm.snap")
    :made_private => store.set_access("vm.snap", 0, 0, 0o600)
  }
}

fn Change.has_lasted(self) -> Bool {
  match self {
    :renamed_over | :written_in_place => contents("vm.snap") is some(bytes)
      and (bytes == upgraded_snapshot(2) or bytes == old_snapshot(2))
    :removed => names().is_empty()
    :made_private => metadata("vm.snap").mode == 0o600
  }
}

test "no change is undone, but in the instant between the last check and the rename"
    with scenarios {
  with_empty_store(() => {
    change = each(Change.all)

    // The disk's clock ticks every 10 ms, which can hide a write.
    scenarios.wait(1ms * each(0..10))
    var undone_at = List<Int>(), rename_at = 0
    for operation in 1..=most_operations {
      store.put_with_mode("vm.snap", upgraded_snapshot(1), 0o644)
      (_, was_replaced) = run_interrupted(operation, () => {
        is_replaced = contents("vm.snap") == old_snapshot(1)
        change.make()
        is_replaced
      })

      if was_replaced is none { continue }
      if was_replaced == false { rename_at = operation }
      if not change.has_lasted() { undone_at.push(operation) }
    }

    // std takes three operations to give a draft its name. The check reads the bytes one operation
    // before that, and they're all that shows a write in the same tick as the one before it.
    instant = if change is :written_in_place { 4 } else { 3 }
    expect undone_at.filter(operation => not (rename_at - instant < operation <= rename_at)) == []
  })
}

// ## Any store

data Entry { kind: Kind, seconds: i32, nanos: Nanos }
type Nanos = Int where 0 <= it < 1_000_000_000
type Entries = List<Entry> where it.size <= 8

test "each entry ends up old, or is named once and left as it was, and only then is it a failure" (
  drawn: Entries,
) with scenarios {
  with_empty_store(() => {
    entries = List.filled_by(drawn.size, i => "vm-{i}")
    for i, name in entries {
      store.put_kind(name, drawn[i].kind, u64(i))
      store.set_modified(name, FileTime.from_seconds(drawn[i].seconds, drawn[i].nanos))
    }

    to_keep = entries.map(name => time_owner_and_mode(name))
    before = entries.map(name => contents_and_metadata(name))

    outcome = run_command("")
    var named = List<Text>()
    for i, name in entries {
      fate = drawn[i].kind.fate
      if fate is :named { named.push(name) } else { expect contents(name) == old_snapshot(u64(i)) }
      if fate is not :rolled_back { expect contents_and_metadata(name) == before[i] }
    }

    expect names() == entries and entries.map(name => time_owner_and_mode(name)) == to_keep
    expect names_in(outcome) == named
    expect outcome.exit_code == if named.is_empty() { 0 } else { 1 }
  })
}

test "whichever call to the disk fails, a run that began names all that's still too new"
    with scenarios {
  with_empty_store(() => {
    entries = ["a.snap", "m.snap", "z.snap"]
    for name in entries { put(name, upgraded_snapshot()) }
    before = entries.map(name => contents_and_metadata(name))

    calls_that_work = each(0..=150)
    main_host().edit_disk(disk => { disk.failing_calls = [calls_that_work] })
    outcome = run_command("")
    unused = main_host().edit_disk(disk => replace(edit disk.failing_calls, []))
    if calls_that_work == 150 { expect not unused.is_empty() }  // So no call was left out.

    too_new = entries.filter(name => contents(name) != old_snapshot())
    for i, name in entries {
      if too_new.has(name) { expect contents_and_metadata(name) == before[i] }
    }

    if too_new.size == entries.size {
      expect outcome.exit_code == 1 and outcome.stderr != ""  // It lacked the key or the names.
    } else {
      expect too_new.size <= 1 and too_new.all(name => names_in(outcome).has(name))
      expect too_new.is_empty() or outcome.exit_code == 1
    }
  })
}

test "after a kill at any moment, the next run finishes the job and names nothing" with scenarios {
  with_empty_store(() => {
    put("vm.snap", upgraded_snapshot())
    _ = run_interrupted(each(1..=most_operations), () => scenarios.kill())
    expect run_command("") == CommandResult {}
    expect names() == ["vm.snap"] and contents("vm.snap") == old_snapshot()
  })
}

test "a file that only looks like a draft is named and left like any other" with scenarios {
  with_empty_store(() => {
    name = ".gone.snap.e7bd8b972908b192.saving~"
    put(name, "")
    expect_only_named(["{name} wasn't rolled back: this isn't a vCPU snapshot"])
    expect names().has(name)
  })
}

test "a kill, a power cut or a bad disk leaves each file whole, with its time, owner and mode"
    with scenarios {
  with_empty_store(() => {
    entries: List<Text> = ["a.snap", "z.snap"]
    for name in entries {
      put(name, upgraded_snapshot())
      store.set_access(name, 1000, 36, 0o640)
      store.set_modified(name, FileTime.from_seconds(1_793_007_000, 5))
    }

    main_host().run_function(() => io.sync_tree("snapshots"))
    to_keep = entries.map(name => time_owner_and_mode(name))

    _ = simulate(() => run_command(""))
    expect entries.map(name => time_owner_and_mode(name)) == to_keep
    for name in entries {
      expect contents(name) == upgraded_snapshot() or contents(name) == old_snapshot()
    }

    // Another run finishes the job, for good, and leaves no trace of the first.
    expect run_command("") == CommandResult {} and names() == entries
    scenarios.power_loss()
    expect entries.map(name => time_owner_and_mode(name)) == to_keep
    for name in entries { expect contents(name) == old_snapshot() }
  })
}
