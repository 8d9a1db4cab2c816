// The schema of the control section. Fields are stored in the order that they're declared.

import ../envelope { Refusal, Verified }

pub const version = 3
pub const size = 68
const v1_size = 48
const v2_size = 56

pub data Control {
  cr0: u64,
  cr2: u64,
  cr3: u64,
  cr4: u64,
  cr8: u64,
  efer: u64,

  // Added in version 2.
  pat: u64,

  // Added in version 3.
  xcr0: u64,
  pkru: u32,
}

pub const power_on: Control = Control {
  cr0: 0x6000_0010,  // Real mode, with paging and caching off.
  cr2: 0,
  cr3: 0,
  cr4: 0,
  cr8: 0,
  efer: 0,
  pat: 0x0007_0406_0007_0406,  // All zeros would turn the guest's caches off.
  xcr0: 1,                     // Only x87 state is enabled. A processor refuses an XCR0 of 0.
  pkru: 0,
}

data V1 { cr0: u64, cr2: u64, cr3: u64, cr4: u64, cr8: u64, efer: u64 }
data V2 { cr0: u64, cr2: u64, cr3: u64, cr4: u64, cr8: u64, efer: u64, pat: u64 }

fn V1.upgraded(self) -> V2 {
  V2 { cr0: @cr0, cr2: @cr2, cr3: @cr3, cr4: @cr4, cr8: @cr8, efer: @efer, pat: power_on.pat }
}

fn V2.upgraded(self) -> Control {
  V2 { cr0, cr2, cr3, cr4, cr8, efer, pat } = self
  Control { ..power_on, cr0, cr2, cr3, cr4, cr8, efer, pat }
}

pub fn encode(state: Control) -> [u8; size] {
  claim holds(result[..], version, state)

  var body = [u8(0); size]
  body.store_le64(0, state.cr0)
  body.store_le64(8, state.cr2)
  body.store_le64(16, state.cr3)
  body.store_le64(24, state.cr4)
  body.store_le64(32, state.cr8)
  body.store_le64(40, state.efer)
  body.store_le64(48, state.pat)
  body.store_le64(56, state.xcr0)
  body.store_le32(64, state.pkru)
  body
}

pub fn decode(saved: Verified) -> Control fails Refusal {
  claim succeeds == fits(saved.body, saved.version)
  claim if succeeds { holds(saved.body, saved.version, result) }

  match saved.version {
    1 if saved.body.size == v1_size => read_v1(saved.body).upgraded().upgraded()
    2 if saved.body.size == v2_size => read_v2(saved.body).upgraded()
    3 if saved.body.size == size => read_v3(saved.body)
    else => fail saved.refusal(version)
  }
}

fn read_v1(body: [u8]) -> V1 {
  require body.size >= v1_size

  V1 {
    cr0: body.load_le64(0),
    cr2: body.load_le64(8),
    cr3: body.load_le64(16),
    cr4: body.load_le64(24),
    cr8: body.load_le64(32),
    efer: body.load_le64(40),
  }
}

fn read_v2(body: [u8]) -> V2 {
  require body.size >= v2_size

  V2 { ..read_v1(body).upgraded(), pat: body.load_le64(48) }
}

fn read_v3(body: [u8]) -> Control {
  require body.size >= size

  Control { ..read_v2(body).upgraded(), xcr0: body.load_le64(56), pkru: body.load_le32(64) }
}

// Whether `saved_at` is a known version, and the body has that version's size.
pub spec fn fits(body: [u8], saved_at: u16) -> Bool {
  (saved_at, body.size) is (1, 48) | (2, 56) | (3, 68)
}

// Whether each field of `state` is what the body has for it, or else its documented default.
pub spec fn holds(body: [u8], saved_at: u16, state: Control) -> Bool {
  fits(body, saved_at)
    and state.cr0 == body.load_le64(0)
    and state.cr2 == body.load_le64(8)
    and state.cr3 == body.load_le64(16)
    and state.cr4 == body.load_le64(24)
    and state.cr8 == body.load_le64(32)
    and state.efer == body.load_le64(40)
    and state.pat == (if saved_at >= 2 { body.load_le64(48) } else { 0x0007_0406_0007_0406 })
    and state.xcr0 == (if saved_at >= 3 { body.load_le64(56) } else { 1 })
    and state.pkru == (if saved_at >= 3 { body.load_le32(64) } else { 0 })
}
