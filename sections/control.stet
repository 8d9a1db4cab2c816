// The schema of the control section. Fields are stored in the order that they're declared,
// and then the section's origin, which is the version that it was first saved at.

import ../envelope { Refusal, Untagged, Verified }
import ./msrs { Msr, MsrList }

pub const version = 4
pub const size = 3212
const v1_size = 48
const v2_size = 56
const v3_size = 68

// The list of MSRs follows `dr7`. It's a 16-bit count, and then slots that each hold a 32-bit index
// and a 64-bit value.
const msr_count_at = 136
const msr_slots_at = msr_count_at + 2
const msr_slot_size = 4 + 8

// The origin follows the last MSR slot. It stays there when a later version adds fields.
const origin_at = 3210

// The newest version that the previous release reads, and the size of its body.
pub const previous_version = 3
pub const previous_size = v3_size

// Where the global or the interrupt descriptor table is.
pub data DescriptorTable { base: u64, limit: u16 }

pub data Control {
  cr0: u64,
  cr2: u64,
  cr3: u64,
  cr4: u64,
  cr8: u64,
  efer: u64,

  // Added in version 2.
  pat: u64,

  // Added in version 3.
  xcr0: u64,
  pkru: u32,

  // Added in version 4.
  gdtr: DescriptorTable,
  idtr: DescriptorTable,
  dr0: u64,
  dr1: u64,
  dr2: u64,
  dr3: u64,
  dr6: u64,
  dr7: u64,
  msrs: MsrList,  // Stored as a 16-bit count and 256 slots, of which the unused ones are zero.
}

pub const power_on: Control = Control {
  cr0: 0x6000_0010,  // Real mode, with paging and caching off.
  cr2: 0,
  cr3: 0,
  cr4: 0,
  cr8: 0,
  efer: 0,
  pat: 0x0007_0406_0007_0406,  // All zeros would turn the guest's caches off.
  xcr0: 1,                     // Only x87 state is enabled. A processor refuses an XCR0 of 0.
  pkru: 0,
  gdtr: DescriptorTable { base: 0, limit: 0xffff },
  idtr: DescriptorTable { base: 0, limit: 0xffff },
  dr0: 0,
  dr1: 0,
  dr2: 0,
  dr3: 0,
  dr6: 0xffff_0ff0,
  dr7: 0x400,
  msrs: msrs.empty,
}

data V1 { cr0: u64, cr2: u64, cr3: u64, cr4: u64, cr8: u64, efer: u64 }
data V2 { cr0: u64, cr2: u64, cr3: u64, cr4: u64, cr8: u64, efer: u64, pat: u64 }

data V3 {
  cr0: u64,
  cr2: u64,
  cr3: u64,
  cr4: u64,
  cr8: u64,
  efer: u64,
  pat: u64,
  xcr0: u64,
  pkru: u32,
}

fn V1.upgraded(self) -> V2 {
  V2 { cr0: @cr0, cr2: @cr2, cr3: @cr3, cr4: @cr4, cr8: @cr8, efer: @efer, pat: power_on.pat }
}

fn V2.upgraded(self) -> V3 {
  V2 { cr0, cr2, cr3, cr4, cr8, efer, pat } = self
  V3 { cr0, cr2, cr3, cr4, cr8, efer, pat, xcr0: power_on.xcr0, pkru: power_on.pkru }
}

fn V3.upgraded(self) -> Control {
  V3 { cr0, cr2, cr3, cr4, cr8, efer, pat, xcr0, pkru } = self
  Control { ..power_on, cr0, cr2, cr3, cr4, cr8, efer, pat, xcr0, pkru }
}

pub fn encode(state: Control, origin: u16) -> [u8; size] {
  proved require 1 <= origin <= version and has_defaults_after(origin, state)
  claim holds(result[..], version, state) and origin_of(result[..], version) == origin

  var body = [u8(0); size]
  body.store_le64(0, state.cr0)
  body.store_le64(8, state.cr2)
  body.store_le64(16, state.cr3)
  body.store_le64(24, state.cr4)
  body.store_le64(32, state.cr8)
  body.store_le64(40, state.efer)
  body.store_le64(48, state.pat)
  body.store_le64(56, state.xcr0)
  body.store_le32(64, state.pkru)
  body.store_le64(68, state.gdtr.base)
  body.store_le16(76, state.gdtr.limit)
  body.store_le64(78, state.idtr.base)
  body.store_le16(86, state.idtr.limit)
  body.store_le64(88, state.dr0)
  body.store_le64(96, state.dr1)
  body.store_le64(104, state.dr2)
  body.store_le64(112, state.dr3)
  body.store_le64(120, state.dr6)
  body.store_le64(128, state.dr7)
  store_msrs(edit body, state.msrs)
  body.store_le16(origin_at, origin)
  body
}

pub fn decode(saved: Verified) -> Control fails Refusal {
  claim succeeds == fits(saved.body, saved.version)
  claim if succeeds { holds(saved.body, saved.version, result) }

  match saved.version {
    1 if saved.body.size == v1_size => read_v1(saved.body).upgraded().upgraded().upgraded()
    2 if saved.body.size == v2_size => read_v2(saved.body).upgraded().upgraded()
    3 if saved.body.size == v3_size => read_v3(saved.body).upgraded()
    4 if saved.body.size == size => read_v4(saved.body) else fail saved.refusal(version)
    else => fail saved.refusal(version)
  }
}

// Returns the version that a section was first saved at. An older body ends before that's stored.
pub fn origin(saved: Verified) -> u16 {
  claim if fits(saved.body, saved.version) { result == origin_of(saved.body, saved.version) }

  saved.body.le16(origin_at) else saved.version
}

// Returns the section for the previous release, or none if that would lose some of its state.
pub fn rolled_back(saved: Verified, state: Control) -> Untagged? {
  proved require holds(saved.body, saved.version, state)
  claim (result is not none) == has_defaults_after(previous_version, state)
  claim if result is some(older) {
    older.version == min(origin_of(saved.body, saved.version), previous_version)
      and saved.body.starts_with(older.body)
      and holds(older.body, older.version, state)
  }

  first = origin(saved)
  target = min(first, previous_version)
  if target < first and not could_come_from(target, saved.body, state) { return none }
  saved.cut_back(target, size_at(target))
}

table size_at(saved_at: u16) -> Size {
  1    => v1_size
  2    => v2_size
  3    => v3_size
  else => size
}

// Whether `first` is a version, and the state is what an upgrade from it gives.
fn could_come_from(first: u16, body: [u8], state: Control) -> Bool {
  require body.size >= size

  match first {
    1 => state == read_v1(body).upgraded().upgraded().upgraded()
    2 => state == read_v2(body).upgraded().upgraded()
    3 => state == read_v3(body).upgraded()
    4 => true
    else => false
  }
}

fn read_v1(body: [u8]) -> V1 {
  require body.size >= v1_size

  V1 {
    cr0: body.load_le64(0),
    cr2: body.load_le64(8),
    cr3: body.load_le64(16),
    cr4: body.load_le64(24),
    cr8: body.load_le64(32),
    efer: body.load_le64(40),
  }
}

fn read_v2(body: [u8]) -> V2 {
  require body.size >= v2_size

  V2 { ..read_v1(body).upgraded(), pat: body.load_le64(48) }
}

fn read_v3(body: [u8]) -> V3 {
  require body.size >= v3_size

  V3 { ..read_v2(body).upgraded(), xcr0: body.load_le64(56), pkru: body.load_le32(64) }
}

// Returns none if the body isn't one that a host writes.
fn read_v4(body: [u8]) -> Control? {
  require body.size >= size

  state = Control {
    ..read_v3(body).upgraded(),
    gdtr: DescriptorTable { base: body.load_le64(68), limit: body.load_le16(76) },
    idtr: DescriptorTable { base: body.load_le64(78), limit: body.load_le16(86) },
    dr0: body.load_le64(88),
    dr1: body.load_le64(96),
    dr2: body.load_le64(104),
    dr3: body.load_le64(112),
    dr6: body.load_le64(120),
    dr7: body.load_le64(128),
    msrs: try load_msrs(body),
  }

  if could_come_from(body.load_le16(origin_at), body, state) { state } else { none }
}

fn store_msrs(edit body: [u8], list: MsrList) {
  require body.size >= size
  claim has_msrs(body, list) and has_allowed_msrs(body)
  claim body[..msr_count_at] == (old body)[..msr_count_at]

  entries = list.entries()
  body.store_le16(msr_count_at, u16(entries.size))
  for i in 0..msrs.capacity {
    invariant body.load_le16(msr_count_at) == entries.size
    invariant every done in 0..i { slot(body, done) == (entries.get(done) else msrs.unused) }

    msr = entries.get(i) else msrs.unused
    at = msr_slots_at + msr_slot_size * i
    body.store_le32(at, msr.index)
    body.store_le64(at + 4, msr.value)
  }
}

fn load_msrs(body: [u8]) -> MsrList? {
  require body.size >= size
  claim (result is not none) == has_allowed_msrs(body)
  claim if result is some(list) { has_msrs(body, list) }

  var slots = [msrs.unused; msrs.capacity]
  for i in 0..msrs.capacity {
    at = msr_slots_at + msr_slot_size * i
    slots[i] = Msr { index: body.load_le32(at), value: body.load_le64(at + 4) }
  }

  count = body.load_le16(msr_count_at)
  if count > msrs.capacity or slots[count..].any(slot => slot != msrs.unused) { return none }
  MsrList(slots[..count]) catch _ { none }
}

// Whether a host could have written the body at that version.
pub spec fn fits(body: [u8], saved_at: u16) -> Bool {
  if saved_at < 4 { return (saved_at, body.size) is (1, 48) | (2, 56) | (3, 68) }
  first = origin_of(body, saved_at)
  (saved_at, body.size) == (4, 3212)
    and has_allowed_msrs(body)
    and 1 <= first <= 4
    and (first >= 2 or has_v2_fields(body, power_on))
    and (first >= 3 or has_v3_fields(body, power_on))
    and (first >= 4 or has_v4_fields(body, power_on))
}

pub spec fn origin_of(body: [u8], saved_at: u16) -> u16 {
  if saved_at >= 4 and body.size >= 3212 { body.load_le16(3210) } else { saved_at }
}

// Whether each field of `state` is what the body has for it, or else its documented default.
pub spec fn holds(body: [u8], saved_at: u16, state: Control) -> Bool {
  fits(body, saved_at)
    and state.cr0 == body.load_le64(0)
    and state.cr2 == body.load_le64(8)
    and state.cr3 == body.load_le64(16)
    and state.cr4 == body.load_le64(24)
    and state.cr8 == body.load_le64(32)
    and state.efer == body.load_le64(40)
    and (saved_at < 2 or has_v2_fields(body, state))
    and (saved_at < 3 or has_v3_fields(body, state))
    and (saved_at < 4 or has_v4_fields(body, state))
    and has_defaults_after(origin_of(body, saved_at), state)
}

// Whether each field that was added after a version holds its documented default.
pub spec fn has_defaults_after(saved_at: u16, state: Control) -> Bool {
  (saved_at >= 2 or state.pat == 0x0007_0406_0007_0406)
    and (saved_at >= 3 or (state.xcr0, state.pkru) == (1, 0))
    and (saved_at >= 4 or has_v4_defaults(state))
}

spec fn has_v4_defaults(state: Control) -> Bool {
  state.gdtr is DescriptorTable { base: 0, limit: 0xffff }
    and state.idtr is DescriptorTable { base: 0, limit: 0xffff }
    and (state.dr0, state.dr1, state.dr2, state.dr3) == (0, 0, 0, 0)
    and (state.dr6, state.dr7) == (0xffff_0ff0, 0x400)
    and state.msrs.entries().is_empty()
}

spec fn has_v2_fields(body: [u8], state: Control) -> Bool {
  body.size >= 56 and state.pat == body.load_le64(48)
}

spec fn has_v3_fields(body: [u8], state: Control) -> Bool {
  body.size >= 68 and state.xcr0 == body.load_le64(56) and state.pkru == body.load_le32(64)
}

spec fn has_v4_fields(body: [u8], state: Control) -> Bool {
  body.size >= 3210
    and state.gdtr.base == body.load_le64(68)
    and state.gdtr.limit == body.load_le16(76)
    and state.idtr.base == body.load_le64(78)
    and state.idtr.limit == body.load_le16(86)
    and state.dr0 == body.load_le64(88)
    and state.dr1 == body.load_le64(96)
    and state.dr2 == body.load_le64(104)
    and state.dr3 == body.load_le64(112)
    and state.dr6 == body.load_le64(120)
    and state.dr7 == body.load_le64(128)
    and has_msrs(body, state.msrs)
}

spec fn has_msrs(body: [u8], list: MsrList) -> Bool {
  body.size >= 3210
    and list.entries().size == body.load_le16(136)
    and every i in 0..list.entries().size { list.entries()[i] == slot(body, i) }
}

// Whether no entry of the stored list is at fault, and the slots after it are zero.
spec fn has_allowed_msrs(body: [u8]) -> Bool {
  if body.size < 3210 { return false }
  count = Int(body.load_le16(136))
  count <= 256
    and (every i in 0..count { not msrs.is_reserved(slot(body, i).index) })
    and (every i in 0..count {
      every j in 0..i { slot(body, j).index != slot(body, i).index }
    })
    and (every i in count..256 { slot(body, i) is Msr { index: 0, value: 0 } })
}

spec fn slot(body: [u8], i: Int) -> Msr {
  if body.size < 3210 or not (0 <= i < 256) { return msrs.unused }
  Msr { index: body.load_le32(138 + 12 * i), value: body.load_le64(142 + 12 * i) }
}
