// The schema of the general section. Fields are stored in the order that they're declared,
// and then the section's origin, which is the version that it was first saved at.

import ../envelope { Refusal, Untagged, Verified }

pub const version = 3
pub const size = 299
const v1_size = 144
const v2_size = 168

// The origin follows the run state. It stays there when a later version adds fields.
const origin_at = 297

// The newest version that the previous release reads, and the size of its body.
pub const previous_version = 2
pub const previous_size = v2_size

// A segment register, with the descriptor that the processor has cached for it.
pub data Segment { selector: u16, base: u64, limit: u32, attributes: u32 }

// FS or GS, whose base is in `fs_base` or `gs_base`.
pub data SegmentWithoutBase { selector: u16, limit: u32, attributes: u32 }

pub table RunState    | code: u8 {
  running             | 0
  halted              | 1
  waiting_for_startup | 2
}

pub data General {
  // In the order that instructions number them: RAX, RCX, RDX, RBX, RSP, RBP, RSI, RDI, R8 to R15.
  registers: [u64; 16],
  rip: u64,
  rflags: u64,

  // Added in version 2.
  fs_base: u64,
  gs_base: u64,
  kernel_gs_base: u64,

  // Added in version 3.
  cs: Segment,
  ds: Segment,
  es: Segment,
  fs: SegmentWithoutBase,
  gs: SegmentWithoutBase,
  ss: Segment,
  tr: Segment,
  ldtr: Segment,
  run_state: RunState,
}

pub const power_on: General = General {
  registers: [0; 16],
  rip: 0xfff0,  // The reset vector.
  rflags: 2,    // Bit 1 is always set.
  fs_base: 0,
  gs_base: 0,
  kernel_gs_base: 0,
  cs: Segment { selector: 0xf000, base: 0xffff_0000, limit: 0xffff, attributes: 0x9b },
  ds: Segment { selector: 0, base: 0, limit: 0xffff, attributes: 0x93 },
  es: Segment { selector: 0, base: 0, limit: 0xffff, attributes: 0x93 },
  fs: SegmentWithoutBase { selector: 0, limit: 0xffff, attributes: 0x93 },
  gs: SegmentWithoutBase { selector: 0, limit: 0xffff, attributes: 0x93 },
  ss: Segment { selector: 0, base: 0, limit: 0xffff, attributes: 0x93 },
  tr: Segment { selector: 0, base: 0, limit: 0xffff, attributes: 0x8b },
  ldtr: Segment { selector: 0, base: 0, limit: 0xffff, attributes: 0x82 },
  run_state: :running,
}

data V1 { registers: [u64; 16], rip: u64, rflags: u64 }

data V2 {
  registers: [u64; 16],
  rip: u64,
  rflags: u64,
  fs_base: u64,
  gs_base: u64,
  kernel_gs_base: u64,
}

fn V1.upgraded(self) -> V2 {
  General { fs_base, gs_base, kernel_gs_base, .. } = power_on
  V2 { registers: @registers, rip: @rip, rflags: @rflags, fs_base, gs_base, kernel_gs_base }
}

fn V2.upgraded(self) -> General {
  V2 { registers, rip, rflags, fs_base, gs_base, kernel_gs_base } = self
  General { ..power_on, registers, rip, rflags, fs_base, gs_base, kernel_gs_base }
}

pub fn encode(state: General, origin: u16) -> [u8; size] {
  proved require 1 <= origin <= version and has_defaults_after(origin, state)
  claim holds(result[..], version, state) and origin_of(result[..], version) == origin

  var body = [u8(0); size]
  for i in 0..16 { body.store_le64(8 * i, state.registers[i]) }
  body.store_le64(128, state.rip)
  body.store_le64(136, state.rflags)
  body.store_le64(144, state.fs_base)
  body.store_le64(152, state.gs_base)
  body.store_le64(160, state.kernel_gs_base)
  store_segment(edit body, 168, state.cs)
  store_segment(edit body, 186, state.ds)
  store_segment(edit body, 204, state.es)
  store_without_base(edit body, 222, state.fs)
  store_without_base(edit body, 232, state.gs)
  store_segment(edit body, 242, state.ss)
  store_segment(edit body, 260, state.tr)
  store_segment(edit body, 278, state.ldtr)
  body[296] = state.run_state.code
  body.store_le16(origin_at, origin)

  prove every i in 0..16 { state.registers[i] == body.load_le64(8 * i) }
  body
}

pub fn decode(saved: Verified) -> General fails Refusal {
  claim succeeds == fits(saved.body, saved.version)
  claim if succeeds { holds(saved.body, saved.version, result) }

  match saved.version {
    1 if saved.body.size == v1_size => read_v1(saved.body).upgraded().upgraded()
    2 if saved.body.size == v2_size => read_v2(saved.body).upgraded()
    3 if saved.body.size == size => read_v3(saved.body) else fail saved.refusal(version)
    else => fail saved.refusal(version)
  }
}

// Returns the version that a section was first saved at. An older body ends before that's stored.
pub fn origin(saved: Verified) -> u16 {
  claim if fits(saved.body, saved.version) { result == origin_of(saved.body, saved.version) }

  saved.body.le16(origin_at) else saved.version
}

// Returns the section for the previous release, or none if that would lose some of its state.
pub fn rolled_back(saved: Verified, state: General) -> Untagged? {
  proved require holds(saved.body, saved.version, state)
  claim (result is not none) == has_defaults_after(previous_version, state)
  claim if result is some(older) {
    older.version == min(origin_of(saved.body, saved.version), previous_version)
      and saved.body.starts_with(older.body)
      and holds(older.body, older.version, state)
  }

  first = origin(saved)
  target = min(first, previous_version)
  if target < first and not could_come_from(target, saved.body, state) { return none }
  saved.cut_back(target, size_at(target))
}

table size_at(saved_at: u16) -> Size {
  1    => v1_size
  2    => v2_size
  else => size
}

// Whether `first` is a version, and the state is what an upgrade from it gives.
fn could_come_from(first: u16, body: [u8], state: General) -> Bool {
  require body.size >= size

  match first {
    1 => state == read_v1(body).upgraded().upgraded()
    2 => state == read_v2(body).upgraded()
    3 => true
    else => false
  }
}

fn read_v1(body: [u8]) -> V1 {
  require body.size >= v1_size

  var registers = [u64(0); 16]
  for i in 0..16 { registers[i] = body.load_le64(8 * i) }
  V1 { registers, rip: body.load_le64(128), rflags: body.load_le64(136) }
}

fn read_v2(body: [u8]) -> V2 {
  require body.size >= v2_size

  V2 {
    ..read_v1(body).upgraded(),
    fs_base: body.load_le64(144),
    gs_base: body.load_le64(152),
    kernel_gs_base: body.load_le64(160),
  }
}

// Returns none if the body isn't one that a host writes.
fn read_v3(body: [u8]) -> General? {
  require body.size >= size

  state = General {
    ..read_v2(body).upgraded(),
    cs: load_segment(body, 168),
    ds: load_segment(body, 186),
    es: load_segment(body, 204),
    fs: load_without_base(body, 222),
    gs: load_without_base(body, 232),
    ss: load_segment(body, 242),
    tr: load_segment(body, 260),
    ldtr: load_segment(body, 278),
    run_state: try run_state_of(body[296]),
  }

  if could_come_from(body.load_le16(origin_at), body, state) { state } else { none }
}

table run_state_of(code: u8) -> RunState? {
  0    => :running
  1    => :halted
  2    => :waiting_for_startup
  else => none
}

fn store_segment(edit body: [u8], at: Size, segment: Segment) {
  require at + 18 <= body.size
  claim has_segment(body, at, segment) and body[..at] == (old body)[..at]

  body.store_le16(at, segment.selector)
  body.store_le64(at + 2, segment.base)
  body.store_le32(at + 10, segment.limit)
  body.store_le32(at + 14, segment.attributes)
}

fn load_segment(body: [u8], at: Size) -> Segment {
  require at + 18 <= body.size

  Segment {
    selector: body.load_le16(at),
    base: body.load_le64(at + 2),
    limit: body.load_le32(at + 10),
    attributes: body.load_le32(at + 14),
  }
}

fn store_without_base(edit body: [u8], at: Size, segment: SegmentWithoutBase) {
  require at + 10 <= body.size
  claim has_without_base(body, at, segment) and body[..at] == (old body)[..at]

  body.store_le16(at, segment.selector)
  body.store_le32(at + 2, segment.limit)
  body.store_le32(at + 6, segment.attributes)
}

fn load_without_base(body: [u8], at: Size) -> SegmentWithoutBase {
  require at + 10 <= body.size

  SegmentWithoutBase {
    selector: body.load_le16(at),
    limit: body.load_le32(at + 2),
    attributes: body.load_le32(at + 6),
  }
}

// Whether a host could have written the body at that version.
pub spec fn fits(body: [u8], saved_at: u16) -> Bool {
  if saved_at < 3 { return (saved_at, body.size) is (1, 144) | (2, 168) }
  first = origin_of(body, saved_at)
  (saved_at, body.size) == (3, 299)
    and body[296] <= 2
    and 1 <= first <= 3
    and (first >= 2 or has_v2_fields(body, power_on))
    and (first >= 3 or has_v3_fields(body, power_on))
}

pub spec fn origin_of(body: [u8], saved_at: u16) -> u16 {
  if saved_at >= 3 and body.size >= 299 { body.load_le16(297) } else { saved_at }
}

// Whether each field of `state` is what the body has for it, or else its documented default.
pub spec fn holds(body: [u8], saved_at: u16, state: General) -> Bool {
  fits(body, saved_at)
    and (every i in 0..16 { state.registers[i] == body.load_le64(8 * i) })
    and state.rip == body.load_le64(128)
    and state.rflags == body.load_le64(136)
    and (saved_at < 2 or has_v2_fields(body, state))
    and (saved_at < 3 or has_v3_fields(body, state))
    and has_defaults_after(origin_of(body, saved_at), state)
}

// Whether each field that was added after a version holds its documented default.
pub spec fn has_defaults_after(saved_at: u16, state: General) -> Bool {
  (saved_at >= 2 or (state.fs_base, state.gs_base, state.kernel_gs_base) == (0, 0, 0))
    and (saved_at >= 3 or has_v3_defaults(state))
}

spec fn has_v3_defaults(state: General) -> Bool {
  state.cs is Segment { selector: 0xf000, base: 0xffff_0000, limit: 0xffff, attributes: 0x9b }
    and state.ds is Segment { selector: 0, base: 0, limit: 0xffff, attributes: 0x93 }
    and state.es is Segment { selector: 0, base: 0, limit: 0xffff, attributes: 0x93 }
    and state.fs is SegmentWithoutBase { selector: 0, limit: 0xffff, attributes: 0x93 }
    and state.gs is SegmentWithoutBase { selector: 0, limit: 0xffff, attributes: 0x93 }
    and state.ss is Segment { selector: 0, base: 0, limit: 0xffff, attributes: 0x93 }
    and state.tr is Segment { selector: 0, base: 0, limit: 0xffff, attributes: 0x8b }
    and state.ldtr is Segment { selector: 0, base: 0, limit: 0xffff, attributes: 0x82 }
    and state.run_state is :running
}

spec fn has_v2_fields(body: [u8], state: General) -> Bool {
  body.size >= 168
    and state.fs_base == body.load_le64(144)
    and state.gs_base == body.load_le64(152)
    and state.kernel_gs_base == body.load_le64(160)
}

spec fn has_v3_fields(body: [u8], state: General) -> Bool {
  body.size >= 297
    and has_segment(body, 168, state.cs)
    and has_segment(body, 186, state.ds)
    and has_segment(body, 204, state.es)
    and has_without_base(body, 222, state.fs)
    and has_without_base(body, 232, state.gs)
    and has_segment(body, 242, state.ss)
    and has_segment(body, 260, state.tr)
    and has_segment(body, 278, state.ldtr)
    and (body[296], state.run_state) is (0, :running) | (1, :halted) | (2, :waiting_for_startup)
}

spec fn has_segment(body: [u8], at: Int, segment: Segment) -> Bool {
  0 <= at <= body.size - 18
    and segment.selector == body.load_le16(at)
    and segment.base == body.load_le64(at + 2)
    and segment.limit == body.load_le32(at + 10)
    and segment.attributes == body.load_le32(at + 14)
}

spec fn has_without_base(body: [u8], at: Int, segment: SegmentWithoutBase) -> Bool {
  0 <= at <= body.size - 10
    and segment.selector == body.load_le16(at)
    and segment.limit == body.load_le32(at + 2)
    and segment.attributes == body.load_le32(at + 6)
}
