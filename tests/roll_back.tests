// Rewriting a snapshot for the previous release.
import u128
import vcpusnap { Control, Field, General, HostSecret, Msr, MsrList }
import vcpusnap { Refusal, Section, Vcpu, Versions }
import vcpusnap { WouldLoseState, load, power_on, roll_back, save, saved_fields, upgrade, versions }
import ./golden { saved_by_v1, saved_by_v2, saved_by_v3, saved_by_v4 }
import ./layout { body_start, msrs_at, run_state_at, x87_control_word_at }
import ./plain { all_versions, key, newest, parts, previous, sample, tagged, with_defaults }

fn rolled_back(snapshot: [u8], secret_key: [u8; 16] = key) -> List<u8> {
  copy roll_back(snapshot, HostSecret(secret_key)).bytes()
}

fn upgraded(snapshot: [u8]) -> List<u8> { copy upgrade(snapshot, HostSecret(key))[..] }

fn guest() -> Vcpu {
  var vcpu = power_on(3, 2_400_000)
  vcpu.general.rip = 0xffff_ffff_8100_0000
  vcpu.general.fs_base = 0x7f00_1234_5740
  vcpu.control.xcr0 = 7
  vcpu.vector.ymm_high[15] = u128.max_value
  vcpu.timer.tsc_deadline = 11_400_000
  vcpu
}

// What the previous release saves for that guest.
fn original() -> List<u8> { tagged(3, parts(guest(), previous)) }

test "an upgraded snapshot comes back as the bytes that it began as" {
  expect (original().size, upgraded(original()).size) == (848, 4230)
  expect rolled_back(upgraded(original())) == original()
  expect load(rolled_back(upgraded(original())), HostSecret(key)) == guest()
}

test "a snapshot that was never upgraded comes back unchanged, and can still be upgraded" {
  expect rolled_back(original()) == original()
  expect upgraded(rolled_back(original())) == upgraded(original())
}

test "each earlier release's snapshot comes back as it was, upgraded or not" {
  for snapshot in [saved_by_v1, saved_by_v2, saved_by_v3] {
    expect rolled_back(snapshot) == snapshot
    expect rolled_back(upgraded(snapshot)) == snapshot
  }
}

test "a power-on vCPU that this release saved becomes what the previous one saves" {
  host = HostSecret(key)
  var vcpu = power_on(1, 2_400_000)
  vcpu.general.registers[0] = 5
  snapshot = rolled_back(save(vcpu, host))
  expect snapshot.size == 848
  expect versions(snapshot, host) == Versions { general: 2, control: 3, vector: 3, timer: 2 }
  expect snapshot == tagged(1, parts(vcpu, previous))
}

test "any mix of versions goes back to its origins, or the newest that the previous release reads" (
  any_vcpu: Vcpu,
  any_key: [u8; 16],
) {
  host = HostSecret(any_key)
  vcpu = with_defaults(any_vcpu, previous)
  for saved_at in all_versions() {
    var target = copy saved_at
    for i in 0..4 { target[i] = min(saved_at[i], previous[i]) }
    snapshot = tagged(vcpu.id, parts(vcpu, saved_at), any_key)
    expected = tagged(vcpu.id, parts(vcpu, target), any_key)
    expect rolled_back(snapshot, any_key) == expected
    expect rolled_back(upgrade(snapshot, host), any_key) == expected
  }
}

test "each section goes back by its own version and origin" {
  host = HostSecret(key)
  fresh = power_on(3, 2_400_000)
  snapshot = tagged(3, parts(fresh, [3, 1, 4, 3], origins: [3, 1, 2, 1]))
  older = rolled_back(snapshot)
  expect (snapshot.size, older.size) == (1066, 560)
  expect versions(older, host) == Versions { general: 2, control: 1, vector: 2, timer: 1 }
  expect load(older, host) == fresh
}

test "a field that an upgrade filled in never comes to count as saved" {
  host = HostSecret(key)
  snapshot = tagged(3, parts(with_defaults(sample(), previous), each(all_versions())))
  before = saved_fields(snapshot, host)
  after = saved_fields(upgraded(rolled_back(upgraded(snapshot))), host)
  had_a_place = saved_fields(saved_by_v3, host)
  for field in Field.all {
    expect after.has(field) == (before.has(field) and had_a_place.has(field))
  }
}

// ## State that the previous release has no place for

test "a guest that has run isn't rolled back, and the first section at fault is named" {
  host = HostSecret(key)
  expect rolled_back(save(sample(), host)) fails WouldLoseState { section: :general }
  expect rolled_back(save(with_defaults(sample(), [2, 4, 4, 3]), host)) fails WouldLoseState {
    section: :control,
  }

  expect rolled_back(save(with_defaults(sample(), [2, 3, 4, 3]), host)) fails WouldLoseState {
    section: :vector,
  }
}

test "a guest that's refused rolls back once its new state is what power_on gives" {
  host = HostSecret(key)
  expect rolled_back(saved_by_v4) fails WouldLoseState { section: :general }

  Vcpu { general, control, vector, .. } = power_on(3, 2_400_000)
  General { cs, ds, es, fs, gs, ss, tr, ldtr, run_state, .. } = general
  Control { gdtr, idtr, dr0, dr1, dr2, dr3, dr6, dr7, msrs, .. } = control
  var vcpu = load(saved_by_v4, host)
  vcpu.general = General { ..vcpu.general, cs, ds, es, fs, gs, ss, tr, ldtr, run_state }
  vcpu.control = Control { ..vcpu.control, gdtr, idtr, dr0, dr1, dr2, dr3, dr6, dr7, msrs }
  vcpu.vector.x87 = vector.x87
  expect rolled_back(save(vcpu, host)) == saved_by_v3
}

test "no bit of the new state is ever dropped" {
  section: Section = each(:general, :control, :vector)
  at = Int(section)
  var sections = parts(guest())

  // The next test covers the list of MSRs. The other bodies end with the two bytes of their
  // origins.
  end = if section is :control { msrs_at } else { sections[at].body.size - 2 }
  bit = u8(1) << each(0..8)
  for added in parts(guest(), previous)[at].body.size..end {
    sections[at].body[added] ^= bit
    if section is :general and added == run_state_at and bit > 2 {
      expect rolled_back(tagged(3, sections)) fails :malformed(:general)  // It's no run state.
    } else {
      expect rolled_back(tagged(3, sections)) fails WouldLoseState(lost) and lost.section == section
    }

    sections[at].body[added] ^= bit
  }
}

test "no MSR is ever dropped, even one that's all zeros" {
  var vcpu = guest()
  vcpu.control.msrs =
    MsrList(List.filled_by(each(1, 256), i => Msr { index: u32(i) << 16, value: 0 }))
  expect rolled_back(save(vcpu, HostSecret(key))) fails WouldLoseState { section: :control }
}

test "a full list of MSRs is kept by an upgrade, and stops a rollback" {
  var vcpu = power_on(3, 2_400_000)
  vcpu.control.msrs = MsrList(List.filled_by(256, i => Msr { index: 0x1000 + u32(i), value: 1 }))
  snapshot = save(vcpu, HostSecret(key))
  expect snapshot.size == 4230 and upgraded(snapshot) == snapshot[..]
  expect rolled_back(snapshot) fails WouldLoseState { section: :control }
}

expect "{WouldLoseState { section: :vector }}"
  == "the vector section has state that the previous release can't hold"

// ## What loading refuses

test "a flipped bit of the x87 control word is refused, though a rollback would leave it out" {
  var snapshot = upgraded(original())
  control_word = body_start(:vector) + x87_control_word_at
  expect snapshot.load_le16(control_word) == 0x037f
  snapshot[control_word] ^= 1
  expect rolled_back(snapshot) fails :bad_tag(:vector)
}

test "another secret can't roll a snapshot back" (other_key: [u8; 16]) {
  if other_key == key { return }
  expect rolled_back(upgraded(original()), other_key) fails :bad_tag(:general)
  expect rolled_back(original(), other_key) fails :bad_tag(:general)
}

test "altering any byte of a snapshot, old or new, gets the refusal that loading gives" {
  var snapshot = each(original(), upgraded(original()))
  for at in 0..snapshot.size {
    snapshot[at] ^= 1
    expect load(snapshot, HostSecret(key)) fails expected
      and rolled_back(snapshot) fails Refusal(found)
      and found == expected
    snapshot[at] ^= 1
  }
}

test "a snapshot that's a byte short or a byte long is refused" {
  snapshot = upgraded(original())
  expect rolled_back(snapshot[..snapshot.size - 1]) fails :truncated(:timer)
  expect rolled_back(snapshot + [0]) fails :trailing_bytes
}

test "a genuine section that's too new is refused" {
  var sections = parts(guest())
  sections[1].version = 5
  expect rolled_back(tagged(3, sections)) fails :too_new(:control, 5)
}

test "a genuine section with a run state of 3 is refused" {
  var sections = parts(guest(), origins: each(previous, newest))
  sections[0].body[run_state_at] = 3
  expect rolled_back(tagged(3, sections)) fails :malformed(:general)
}
