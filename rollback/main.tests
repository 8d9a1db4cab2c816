import server/scenarios { CommandResult, run_command }
import ./store { contents, metadata, names, old_snapshot, put, upgraded_snapshot }

fn with_empty_store(scene: fn()) {
  scenarios.run(main, autostart: false, () => {
    store.make_empty_store()
    scene()
  })
}

test "an empty store is a success" with scenarios {
  with_empty_store(() => { expect run_command("") == CommandResult {} })
}

test "a snapshot that's rolled back keeps its owner and mode" with scenarios {
  with_empty_store(() => {
    mode = each(0o600, 0o640, 0o666)
    put("a.snap", upgraded_snapshot())
    store.set_access("a.snap", 1000, 36, mode)
    expect run_command("") == CommandResult {}
    expect names() == ["a.snap"] and contents("a.snap") == old_snapshot()
    now = metadata("a.snap")
    expect (now.user, now.group, now.mode) == (1000, 36, mode)
  })
}
