// The schema of the timer section. Fields are stored in the order that they're declared.

import ../envelope { Refusal, Verified }

pub const version = 1
pub const size = 12

pub data Timer {
  tsc: u64,      // The time-stamp counter, as the guest sees it.
  tsc_khz: u32,  // How fast that counts.
}

pub fn encode(state: Timer) -> [u8; size] {
  var body = [u8(0); size]
  body.store_le64(0, state.tsc)
  body.store_le32(8, state.tsc_khz)
  body
}

pub fn decode(saved: Verified) -> Timer fails Refusal {
  match saved.version {
    1 if saved.body.size == size => read_v1(saved.body)
    else => fail saved.refusal(version)
  }
}

fn read_v1(body: [u8]) -> Timer {
  require body.size >= size

  Timer { tsc: body.load_le64(0), tsc_khz: body.load_le32(8) }
}
