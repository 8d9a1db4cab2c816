// The schema of the timer section. Fields are stored in the order that they're declared.

import ../envelope { Refusal, Verified }

pub const version = 2
pub const size = 24
const v1_size = 12

pub data Timer {
  tsc: u64,      // The time-stamp counter, as the guest sees it.
  tsc_khz: u32,  // How fast that counts.

  // Added in version 2.
  tsc_deadline: u64,  // When the local timer fires, or 0 if it isn't armed.
  tsc_aux: u32,
}

pub fn power_on(tsc_khz: u32) -> Timer { Timer { tsc: 0, tsc_khz, tsc_deadline: 0, tsc_aux: 0 } }

data V1 { tsc: u64, tsc_khz: u32 }

fn V1.upgraded(self) -> Timer { Timer { ..power_on(@tsc_khz), tsc: @tsc } }

pub fn encode(state: Timer) -> [u8; size] {
  claim holds(result[..], version, state)

  var body = [u8(0); size]
  body.store_le64(0, state.tsc)
  body.store_le32(8, state.tsc_khz)
  body.store_le64(12, state.tsc_deadline)
  body.store_le32(20, state.tsc_aux)
  body
}

pub fn decode(saved: Verified) -> Timer fails Refusal {
  claim succeeds == fits(saved.body, saved.version)
  claim if succeeds { holds(saved.body, saved.version, result) }

  match saved.version {
    1 if saved.body.size == v1_size => read_v1(saved.body).upgraded()
    2 if saved.body.size == size => read_v2(saved.body)
    else => fail saved.refusal(version)
  }
}

fn read_v1(body: [u8]) -> V1 {
  require body.size >= v1_size

  V1 { tsc: body.load_le64(0), tsc_khz: body.load_le32(8) }
}

fn read_v2(body: [u8]) -> Timer {
  require body.size >= size

  Timer {
    ..read_v1(body).upgraded(),
    tsc_deadline: body.load_le64(12),
    tsc_aux: body.load_le32(20),
  }
}

// Whether `saved_at` is a known version, and the body has that version's size.
pub spec fn fits(body: [u8], saved_at: u16) -> Bool { (saved_at, body.size) is (1, 12) | (2, 24) }

// Whether each field of `state` is what the body has for it, or else its documented default.
pub spec fn holds(body: [u8], saved_at: u16, state: Timer) -> Bool {
  fits(body, saved_at)
    and state.tsc == body.load_le64(0)
    and state.tsc_khz == body.load_le32(8)
    and state.tsc_deadline == (if saved_at >= 2 { body.load_le64(12) } else { 0 })
    and state.tsc_aux == (if saved_at >= 2 { body.load_le32(20) } else { 0 })
}
