// The schema of the control section. Fields are stored in the order that they're declared.

import ../envelope { Refusal, Verified }

pub const version = 1
pub const size = 48

pub data Control { cr0: u64, cr2: u64, cr3: u64, cr4: u64, cr8: u64, efer: u64 }

pub fn encode(state: Control) -> [u8; size] {
  var body = [u8(0); size]
  body.store_le64(0, state.cr0)
  body.store_le64(8, state.cr2)
  body.store_le64(16, state.cr3)
  body.store_le64(24, state.cr4)
  body.store_le64(32, state.cr8)
  body.store_le64(40, state.efer)
  body
}

pub fn decode(saved: Verified) -> Control fails Refusal {
  match saved.version {
    1 if saved.body.size == size => read_v1(saved.body)
    else => fail saved.refusal(version)
  }
}

fn read_v1(body: [u8]) -> Control {
  require body.size >= size

  Control {
    cr0: body.load_le64(0),
    cr2: body.load_le64(8),
    cr3: body.load_le64(16),
    cr4: body.load_le64(24),
    cr8: body.load_le64(32),
    efer: body.load_le64(40),
  }
}
