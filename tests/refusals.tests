// What happens to snapshots that were damaged by accident or altered on purpose.
import vcpusnap { HostSecret, Refusal, Section, Vcpu, load, save }
import ./layout { extent, run_state_at }
import ./outcome { refusal }
import ./plain { all_versions, key, newest, parts, sample, tagged, with_defaults }

fn load_refusal(snapshot: [u8], secret_key: [u8; 16] = key) -> Refusal? {
  host = HostSecret(secret_key)
  refusal(() => load(snapshot, host))
}

fn saved(vcpu: Vcpu) -> List<u8> { copy save(vcpu, HostSecret(key))[..] }

test "flipping any one bit of a section is blamed on that section" {
  section = each(Section.all)
  (start, end) = extent(section)
  var snapshot = saved(sample())
  for at in start..end {
    for bit in 0..8 {
      snapshot[at] ^= u8(1) << bit
      runs_over = start + 16 + snapshot.load_le32(start + 4) > snapshot.size
      expected: Refusal = if runs_over { :truncated(section) } else { :bad_tag(section) }
      expect load_refusal(snapshot) == expected
      snapshot[at] ^= u8(1) << bit
    }
  }

  expect load_refusal(snapshot) is none
}

test "flipping any one bit of the header is caught" {
  var snapshot = saved(sample())
  at = each(0..8)
  snapshot[at] ^= u8(1) << each(0..8)
  expected: Refusal = if at < 4 { :not_a_snapshot } else { :bad_tag(:general) }
  expect load_refusal(snapshot) == expected
}

test "another secret can't load a snapshot" (vcpu: Vcpu, other_key: [u8; 16]) {
  if other_key != key {
    expect load_refusal(saved(vcpu), other_key) == :bad_tag(:general)
  }
}

test "every wrong tag gets the same refusal, under any secret" (any_key: [u8; 16], error: u64) {
  section = each(Section.all)
  (_, end) = extent(section)
  var snapshot = tagged(3, parts(sample()), any_key)
  snapshot.store_le64(end - 8, snapshot.load_le64(end - 8) ^ error)
  expected: Refusal? = if error == 0 { none } else { :bad_tag(section) }
  expect load_refusal(snapshot, any_key) == expected
}

test "genuine sections of two snapshots can't be mixed" {
  var later = sample()
  later.general.rip += 1
  later.control.cr3 += 4096
  later.vector.xmm[0].high += 1
  later.timer.tsc += 1

  // Each bit of `choice` says whether a section comes from the later snapshot.
  choice = each(1..15)
  var mixed = saved(sample())
  for i, section in Section.all {
    (start, end) = extent(section)
    if (choice >> i) & 1 == 1 { mixed[start..end].copy_from(saved(later)[start..end]) }
  }

  expect load_refusal(mixed) is some(:bad_tag(_))
}

test "a snapshot that's cut short anywhere is refused" {
  snapshot = saved(sample())
  for size in 0..8 { expect load_refusal(snapshot[..size]) == :not_a_snapshot }
  for section in Section.all {
    (start, end) = extent(section)
    for size in start..end { expect load_refusal(snapshot[..size]) == :truncated(section) }
  }
}

test "nothing may follow the last section" {
  expect load_refusal(saved(sample()) + [0]) == :trailing_bytes
}

test "a newer host's section is refused by its version" {
  section = each(Section.all)
  var sections = parts(sample())
  edit part = sections[Int(section)]
  version = each(part.version + 1, u16.max_value())
  part.version = version
  part.body.grow_by(each(0, 8), 0)
  expect load_refusal(tagged(3, sections)) == :too_new(section, version)
}

test "a genuine section that doesn't fit its schema is refused" {
  section = each(Section.all)
  var sections = parts(sample(), each(all_versions()))
  edit part = sections[Int(section)]
  match each("no version", "other version", "empty", "short", "long") {
    "no version" => part.version = 0
    "other version" => part.version = if part.version == 1 { 2 } else { part.version - 1 }
    "empty" => part.body.clear()
    "short" => part.body.truncate(part.body.size - 1)
    else => part.body.push(0)
  }

  expect load_refusal(tagged(3, sections)) == :malformed(section)
}

test "a genuine section with an unknown run state is refused" {
  var sections = parts(sample())
  sections[0].body[run_state_at] = u8(each(3..256))
  expect load_refusal(tagged(3, sections)) == :malformed(:general)
}

test "a genuine section whose origin isn't one of its versions is refused" {
  section = each(Section.all)
  var origins = newest
  origins[Int(section)] = each(0, newest[Int(section)] + 1, u16.max_value())
  vcpu = with_defaults(sample(), [1, 1, 1, 1])
  expect load_refusal(tagged(3, parts(vcpu, origins: origins))) == :malformed(section)
}

test "a genuine section is refused if a field that its origin lacked isn't at its default" {
  section = each(Section.all)
  at = Int(section)
  var origins = newest
  origins[at] = u16(each(1..Int(newest[at])))
  var sections = parts(with_defaults(sample(), origins), origins: origins)
  expect load_refusal(tagged(3, sections)) is none

  // The body ends with the two bytes of its origin.
  for filled in parts(sample(), versions: origins)[at].body.size..sections[at].body.size - 2 {
    sections[at].body[filled] ^= 1
    expect load_refusal(tagged(3, sections)) == :malformed(section)
    sections[at].body[filled] ^= 1
  }
}

test "a load that fails at the last tag leaves the caller's vCPU as it was" (running: Vcpu) {
  host = HostSecret(key)
  var snapshot = saved(sample()), vcpu = running
  snapshot[snapshot.size - 1] ^= 1
  { vcpu = load(snapshot, host) } catch e { expect e == :bad_tag(:timer) }
  expect vcpu == running
}
