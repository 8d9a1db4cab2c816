// Which lists of MSRs a caller can make, and a snapshot can hold.
import json { Json }
import vcpusnap { HostSecret, Msr, MsrFault, MsrList, Vcpu, load, save, saved_fields, upgrade }
import ./layout { msrs_at, msrs_end }
import ./plain { key, msr_bytes, parts, sample, tagged }

const with_own_fields: List<u32> = [
  0x10, 0x277, 0x6e0, 0xc000_0080, 0xc000_0100, 0xc000_0101, 0xc000_0102, 0xc000_0103,
]

// Gives each index a different value.
fn msrs(indexes: [u32]) -> List<Msr> {
  List.filled_by(indexes.size, i => Msr { index: indexes[i], value: u64.max_value() - u64(i) })
}

fn counting_down(size: Size) -> List<u32> { List.filled_by(size, i => 0x4000_00ff - u32(i)) }

fn fault(indexes: [u32]) -> MsrFault? {
  _ = MsrList(msrs(indexes)) catch e { return e }
  none
}

test fault {
  []                            => none
  [0, 0xc000_0104, 0xffff_ffff] => none
  [0, 0]                        => :repeated(0)
  [0x174, 0x175, 0x174, 0x277]  => :repeated(0x174)
  [0x174, 0xc000_0080, 0x174]   => :has_own_field(0xc000_0080)
  [0x174, 0x175, 0x175, 0x174]  => :repeated(0x175)
  [0x277, 0x277]                => :has_own_field(0x277)
}

test "a list keeps its entries in order" {
  entries = msrs(counting_down(each(0, 1, 2, 255, 256)))
  expect MsrList(entries).entries() == entries
}

test "only the indexes that have their own fields are refused, and not their neighbors" {
  own = each(with_own_fields)
  index = each(own - 1, own, own + 1)
  expected: MsrFault? = if with_own_fields.has(index) { :has_own_field(index) } else { none }
  expect fault([index]) == expected
}

test "the 257th entry is one too many, whatever its index" {
  index: u32 = each(0x174, 0x4000_00ff, 0x277)
  expect fault(counting_down(256) + [index]) == :too_many(index)
  expect fault(counting_down(256) + [index, 0x175]) == :too_many(index)
}

test "an earlier fault is given before the 257th entry" {
  expect fault(counting_down(255) + [0x4000_00ff, 0x174]) == :repeated(0x4000_00ff)
}

test "lists are equal only if they have the same entries in the same order" {
  entries = msrs([0x174, 0x175])
  expect MsrList(entries) == MsrList(entries)
  expect MsrList(entries) != MsrList(entries.reversed())
  expect MsrList([]) != MsrList([Msr { index: 0, value: 0 }])
}

expect "{MsrList([Msr { index: 372, value: 16 }])}" == "[Msr \{ index: 372, value: 16 }]"

fn message(fault: MsrFault) -> Text { "{fault}" }

test message {
  :too_many(0x174)            => "MSR 0x174 doesn't fit, since a list holds at most 256"
  :repeated(0)                => "MSR 0x0 is in the list twice"
  :has_own_field(0xc000_0080) => "MSR 0xc0000080 has its own field, so it can't be in the list"
}

// A snapshot whose tags match, with these bytes for its list.
fn holding(list: [u8]) -> List<u8> {
  var sections = parts(sample())
  body = sections[1].body
  sections[1].body = concat([body[..msrs_at], list, body[msrs_end..]])
  tagged(3, sections)
}

test "a list comes back in order" {
  host = HostSecret(key)
  entries = msrs(each([], [0], [0, 0xc000_0104, 0xffff_ffff], counting_down(256)))
  var vcpu = sample()
  vcpu.control.msrs = MsrList(entries)
  expect save(vcpu, host)[..] == holding(msr_bytes(entries))
  expect load(save(vcpu, host), host).control.msrs.entries() == entries
}

test "a genuine snapshot whose list is at fault is malformed" {
  indexes: List<u32> = each(
    [0x174, 0x175, 0x174, 0x277],
    [0x174, 0xc000_0080, 0x174],
    [0, 0],
    counting_down(255) + [0x4000_00ff],
    counting_down(256) + [0x174],
  )

  snapshot = holding(msr_bytes(msrs(indexes)))
  expect load(snapshot, HostSecret(key)) fails :malformed(:control)
  expect upgrade(snapshot, HostSecret(key)) fails :malformed(:control)
  expect saved_fields(snapshot, HostSecret(key)) fails :malformed(:control)
}

test "a genuine snapshot that lists an MSR with its own field is malformed" {
  snapshot = holding(msr_bytes(msrs([each(with_own_fields)])))
  expect load(snapshot, HostSecret(key)) fails :malformed(:control)
}

test "a count that's past the last slot, or that would drop an entry, is malformed" {
  var list = msr_bytes(msrs(counting_down(256)))
  list.store_le16(0, each(0, 255, 257, 0xffff))
  expect load(holding(list), HostSecret(key)) fails :malformed(:control)
}

// A generated `Vcpu` has a trivial list, so this builds its own.
test "any entries either come back in order, or fail at the first fault" (entries: List<Msr>) {
  var seen = Set<u32>(), kept = List<Msr>(), faults = List<MsrFault>()
  for msr in entries {
    if kept.size == 256 {
      faults.push(:too_many(msr.index))
    } else if seen.has(msr.index) {
      faults.push(:repeated(msr.index))
    } else if with_own_fields.has(msr.index) {
      faults.push(:has_own_field(msr.index))
    } else {
      seen.add(msr.index)
      kept.push(msr)
    }
  }

  expect fault(entries.map(msr => msr.index)) == faults.first()

  host = HostSecret(key)
  var vcpu = sample()
  vcpu.control.msrs = MsrList(kept)
  expect save(vcpu, host)[..] == holding(msr_bytes(kept))
  expect load(save(vcpu, host), host).control.msrs.entries() == kept
}

data Dump is Json { vcpu: Vcpu }

test "a caller can still put a vCPU in its own JSON, which is no way to repeat an MSR" {
  text = json.encode(Dump { vcpu: sample() })
  expect json.decode<Dump>(text).vcpu == sample()
  expect json.decode<Dump>(text.replace(`"index":372`, `"index":3221225602`)) fails _
}
