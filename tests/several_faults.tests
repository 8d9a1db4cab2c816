// Which refusal is given when a snapshot has more than one fault.
import vcpusnap { HostSecret, Refusal, Section, Versions }
import vcpusnap { load, power_on, roll_back, saved_fields, upgrade, versions }
import ./outcome { refusal }
import ./plain { key, parts, sample, tagged }

type Fault = sound | altered | wrong_kind | altered_wrong_kind | newer | wrong_size
type Ending = whole | cut_short | extra_byte

// A fault for each section, in the order that they're stored.
type Faults = [Fault; 4]

const newer_version: u16 = 9

fn faulty(faults: Faults, ending: Ending) -> List<u8> {
  var sections = parts(sample())
  for i, fault in faults {
    if fault is :wrong_kind | :altered_wrong_kind { sections[i].code = 7 }
    if fault is :newer { sections[i].version = newer_version }
    if fault is :wrong_size { sections[i].body.push(0) }
  }

  var snapshot = tagged(3, sections), body_start = 16
  for i, fault in faults {
    if fault is :altered | :altered_wrong_kind { snapshot[body_start] ^= 1 }
    body_start += sections[i].body.size + 16
  }

  if ending is :cut_short { snapshot.truncate(snapshot.size - 1) }
  if ending is :extra_byte { snapshot.push(0) }
  snapshot
}

// Lists every fault in the framing and tags, from the front of the snapshot to its back.
fn framing_faults(faults: Faults, ending: Ending) -> List<Refusal> {
  var found = List<Refusal>()
  for i, section in Section.all {
    if section is :timer and ending is :cut_short { found.push(:truncated(section)) }
    if faults[i] is :altered | :altered_wrong_kind { found.push(:bad_tag(section)) }
    if faults[i] is :wrong_kind | :altered_wrong_kind { found.push(:malformed(section)) }
  }

  if ending is :extra_byte { found.push(:trailing_bytes) }
  found
}

fn version_faults(faults: Faults) -> List<Refusal> {
  var found = List<Refusal>()
  for i, section in Section.all {
    if faults[i] is :newer { found.push(:too_new(section, newer_version)) }
    if faults[i] is :wrong_size { found.push(:malformed(section)) }
  }

  found
}

test "trailing bytes are reported before a section that's too new" {
  snapshot = faulty([:newer, :sound, :sound, :sound], :extra_byte)
  expect load(snapshot, HostSecret(key)) fails :trailing_bytes
}

test "a version of 0 is reported before a later section that's too new" {
  host = HostSecret(key)
  var sections = parts(power_on(3, 2_400_000))
  (sections[0].version, sections[3].version) = (0, 65_535)
  snapshot = tagged(3, sections)
  expect versions(snapshot, host) == Versions { general: 0, control: 4, vector: 4, timer: 65_535 }
  expect load(snapshot, host) fails :malformed(:general)
  expect upgrade(snapshot, host) fails :malformed(:general)
  expect roll_back(snapshot, host) fails :malformed(:general)
  expect saved_fields(snapshot, host) fails :malformed(:general)
}

test "every mix of faults is reported by the first in its framing or tags, or else its versions" {
  host = HostSecret(key)
  ending = each(Ending.all)
  general = each(Fault.all)
  for control in Fault.all {
    for vector in Fault.all {
      for timer in Fault.all {
        faults = [general, control, vector, timer]
        snapshot = faulty(faults, ending)
        framing = framing_faults(faults, ending)
        all = framing + version_faults(faults)
        expect refusal(() => load(snapshot, host)) == all.first()
        expect refusal(() => upgrade(snapshot, host)) == all.first()
        expect refusal(() => saved_fields(snapshot, host)) == all.first()
        expect refusal(() => versions(snapshot, host)) == framing.first()

        // The sample would lose state too, which is reported last.
        if all.first() is some(first) {
          expect roll_back(snapshot, host) fails Refusal(found) and found == first
        } else {
          expect roll_back(snapshot, host) fails vcpusnap.WouldLoseState { section: :general }
        }
      }
    }
  }
}
