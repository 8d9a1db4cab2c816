// The schema of the general section. Fields are stored in the order that they're declared.

import ../envelope { Refusal, Verified }

pub const version = 2
pub const size = 168
const v1_size = 144

pub data General {
  // In the order that instructions number them: RAX, RCX, RDX, RBX, RSP, RBP, RSI, RDI, R8 to R15.
  registers: [u64; 16],
  rip: u64,
  rflags: u64,

  // Added in version 2.
  fs_base: u64,
  gs_base: u64,
  kernel_gs_base: u64,
}

pub const power_on: General = General {
  registers: [0; 16],
  rip: 0xfff0,  // The reset vector.
  rflags: 2,    // Bit 1 is always set.
  fs_base: 0,
  gs_base: 0,
  kernel_gs_base: 0,
}

data V1 { registers: [u64; 16], rip: u64, rflags: u64 }

fn V1.upgraded(self) -> General {
  General { ..power_on, registers: @registers, rip: @rip, rflags: @rflags }
}

pub fn encode(state: General) -> [u8; size] {
  claim holds(result[..], version, state)

  var body = [u8(0); size]
  for i in 0..16 { body.store_le64(8 * i, state.registers[i]) }
  body.store_le64(128, state.rip)
  body.store_le64(136, state.rflags)
  body.store_le64(144, state.fs_base)
  body.store_le64(152, state.gs_base)
  body.store_le64(160, state.kernel_gs_base)
  body
}

pub fn decode(saved: Verified) -> General fails Refusal {
  claim succeeds == fits(saved.body, saved.version)
  claim if succeeds { holds(saved.body, saved.version, result) }

  match saved.version {
    1 if saved.body.size == v1_size => read_v1(saved.body).upgraded()
    2 if saved.body.size == size => read_v2(saved.body)
    else => fail saved.refusal(version)
  }
}

fn read_v1(body: [u8]) -> V1 {
  require body.size >= v1_size

  var registers = [u64(0); 16]
  for i in 0..16 { registers[i] = body.load_le64(8 * i) }
  V1 { registers, rip: body.load_le64(128), rflags: body.load_le64(136) }
}

fn read_v2(body: [u8]) -> General {
  require body.size >= size

  General {
    ..read_v1(body).upgraded(),
    fs_base: body.load_le64(144),
    gs_base: body.load_le64(152),
    kernel_gs_base: body.load_le64(160),
  }
}

// Whether `saved_at` is a known version, and the body has that version's size.
pub spec fn fits(body: [u8], saved_at: u16) -> Bool { (saved_at, body.size) is (1, 144) | (2, 168) }

// Whether each field of `state` is what the body has for it, or else its documented default.
pub spec fn holds(body: [u8], saved_at: u16, state: General) -> Bool {
  fits(body, saved_at)
    and (every i in 0..16 { state.registers[i] == body.load_le64(8 * i) })
    and state.rip == body.load_le64(128)
    and state.rflags == body.load_le64(136)
    and state.fs_base == (if saved_at >= 2 { body.load_le64(144) } else { 0 })
    and state.gs_base == (if saved_at >= 2 { body.load_le64(152) } else { 0 })
    and state.kernel_gs_base == (if saved_at >= 2 { body.load_le64(160) } else { 0 })
}
