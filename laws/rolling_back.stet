// Laws on rolling a snapshot back for the previous release.

part of proved

// What the previous release's `load` was proved to accept. Its framing and tags are the same.
spec fn previous_release_loads(snapshot: [u8], host: HostSecret) -> Bool {
  envelope.is_genuine(snapshot, host)
    and shape(snapshot, :general) is (1, 144) | (2, 168)
    and shape(snapshot, :control) is (1, 48) | (2, 56) | (3, 68)
    and shape(snapshot, :vector) is (1, 256) | (2, 260) | (3, 516)
    and shape(snapshot, :timer) is (1, 12) | (2, 24)
}

// A section's version, and the size of its body.
spec fn shape(snapshot: [u8], section: Section) -> (u16, Int) {
  (version(snapshot, section), body(snapshot, section).size)
}

pub proof fn previous_release_loads_every_rollback(snapshot: [u8], host: HostSecret) {
  claim if roll_back(snapshot, host) returns older { previous_release_loads(older.bytes(), host) }
}

// Nothing gets fresh tags unless all four of its own match.
pub proof fn only_genuine_snapshots_roll_back(snapshot: [u8], host: HostSecret) {
  claim if roll_back(snapshot, host) returns _ { envelope.is_genuine(snapshot, host) }
}

// A guest can't tell whether its snapshot was rolled back, or upgraded again after that.
pub proof fn roll_back_keeps_registers(snapshot: [u8], host: HostSecret) {
  claim if roll_back(snapshot, host) returns older {
    load(older.bytes(), host) == load(snapshot, host)
      and load(upgrade(older.bytes(), host), host) == load(snapshot, host)
  }

  if roll_back(snapshot, host) returns older {
    snapshot_settles_vcpu(older.bytes(), load(older.bytes(), host), load(snapshot, host))
    upgrade_keeps_registers(older.bytes(), host)
  }
}

// A field that an upgrade filled in never comes to count as saved. One that was saved still does,
// if the previous release has it.
pub proof fn roll_back_keeps_saved_fields(snapshot: [u8], host: HostSecret, field: Field) {
  spec is_new = field is :cs | :ds | :es | :fs | :gs | :ss | :tr | :ldtr | :run_state
    or field is :gdtr | :idtr | :dr0 | :dr1 | :dr2 | :dr3 | :dr6 | :dr7 | :msrs | :x87

  claim if roll_back(snapshot, host) returns older {
    saved_fields(older.bytes(), host).has(field)
      == (saved_fields(snapshot, host).has(field) and not is_new)
  }
}

// So a mixed store can be rolled back, and rolled back twice.
pub proof fn roll_back_leaves_old_snapshots_alone(snapshot: [u8], host: HostSecret) {
  require previous_release_loads(snapshot, host)

  claim roll_back(snapshot, host).bytes() == snapshot

  contents_settle_snapshot(roll_back(snapshot, host).bytes(), snapshot, host)
}

pub proof fn roll_back_undoes_an_upgrade(snapshot: [u8], host: HostSecret) {
  require previous_release_loads(snapshot, host)

  claim roll_back(upgrade(snapshot, host), host).bytes() == snapshot

  upgrade_keeps_registers(snapshot, host)
  older = roll_back(upgrade(snapshot, host), host)
  vcpu_settles_contents(older.bytes(), snapshot, load(snapshot, host))
  contents_settle_snapshot(older.bytes(), snapshot, host)
}

// ## Lemmas

// A vCPU has only one body at each of the previous release's versions.
proof fn vcpu_settles_contents(one: [u8], two: [u8], vcpu: Vcpu) {
  require holds(one, vcpu), holds(two, vcpu)
  require version(one, :general) == version(two, :general) <= previous_versions.general
  require version(one, :control) == version(two, :control) <= previous_versions.control
  require version(one, :vector) == version(two, :vector) <= previous_versions.vector
  require version(one, :timer) == version(two, :timer) <= previous_versions.timer

  claim have_same_contents(one, two)

  general_settles_body(
    body(one, :general),
    body(two, :general),
    version(one, :general),
    vcpu.general,
  )
  control_settles_body(
    body(one, :control),
    body(two, :control),
    version(one, :control),
    vcpu.control,
  )
  vector_settles_body(body(one, :vector), body(two, :vector), version(one, :vector), vcpu.vector)
  timer_settles_body(body(one, :timer), body(two, :timer), version(one, :timer), vcpu.timer)
}

proof fn general_settles_body(one: [u8], two: [u8], saved_at: u16, state: General) {
  require saved_at <= previous_versions.general
  require general.holds(one, saved_at, state), general.holds(two, saved_at, state)

  claim one == two
}

proof fn control_settles_body(one: [u8], two: [u8], saved_at: u16, state: Control) {
  require saved_at <= previous_versions.control
  require control.holds(one, saved_at, state), control.holds(two, saved_at, state)

  claim one == two
}

proof fn vector_settles_body(one: [u8], two: [u8], saved_at: u16, state: Vector) {
  require saved_at <= previous_versions.vector
  require vector.holds(one, saved_at, state), vector.holds(two, saved_at, state)

  claim one == two

  bank_settles_bytes(one, two, 0, state.xmm)

  // Version 3 added `ymm_high`, after version 2's 260 bytes.
  if saved_at >= 3 { bank_settles_bytes(one, two, 260, state.ymm_high) }
}

proof fn bank_settles_bytes(one: [u8], two: [u8], at: Int, bank: vector.Bank) {
  require vector.has_bank(one, at, bank), vector.has_bank(two, at, bank)

  claim every k in at..at + 256 { one[k] == two[k] } by {
    spec i = (k - at) / 16
    prove bank[i].low == one.load_le64(at + 16 * i)
  }
}

proof fn timer_settles_body(one: [u8], two: [u8], saved_at: u16, state: Timer) {
  require saved_at <= previous_versions.timer
  require timer.holds(one, saved_at, state), timer.holds(two, saved_at, state)

  claim one == two
}

// The id, the sections and the secret settle every byte of a snapshot.
proof fn contents_settle_snapshot(one: [u8], two: [u8], host: HostSecret) {
  require envelope.is_genuine(one, host), envelope.is_genuine(two, host)
  require have_same_contents(one, two)

  claim one == two

  contents_settle_tagged_section(one, two, start(one, :general), :general, host)
  contents_settle_tagged_section(one, two, start(one, :control), :control, host)
  contents_settle_tagged_section(one, two, start(one, :vector), :vector, host)
  contents_settle_tagged_section(one, two, start(one, :timer), :timer, host)
}

proof fn contents_settle_tagged_section(
  one: [u8],
  two: [u8],
  at: Int,
  section: Section,
  host: HostSecret,
) {
  require envelope.is_tagged(one, at, section, host), envelope.is_tagged(two, at, section, host)
  require version_at(one, at) == version_at(two, at), body_at(one, at) == body_at(two, at)
  require one[..at] == two[..at]

  claim end(one, at) == end(two, at) and one[..end(one, at)] == two[..end(one, at)]
}
