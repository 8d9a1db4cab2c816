// The schema of the general section. Fields are stored in the order that they're declared.

import ../envelope { Refusal, Verified }

pub const version = 1
pub const size = 144

pub data General {
  // In the order that instructions number them: RAX, RCX, RDX, RBX, RSP, RBP, RSI, RDI, R8 to R15.
  registers: [u64; 16],
  rip: u64,
  rflags: u64,
}

pub fn encode(state: General) -> [u8; size] {
  var body = [u8(0); size]
  for i in 0..16 { body.store_le64(8 * i, state.registers[i]) }
  body.store_le64(128, state.rip)
  body.store_le64(136, state.rflags)
  body
}

pub fn decode(saved: Verified) -> General fails Refusal {
  match saved.version {
    1 if saved.body.size == size => read_v1(saved.body)
    else => fail saved.refusal(version)
  }
}

fn read_v1(body: [u8]) -> General {
  require body.size >= size

  var registers = [u64(0); 16]
  for i in 0..16 { registers[i] = body.load_le64(8 * i) }
  General { registers, rip: body.load_le64(128), rflags: body.load_le64(136) }
}
