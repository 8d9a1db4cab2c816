// The schema of the vector section. Fields are stored in the order that they're declared.

import u128 { U128 }
import ../envelope { Refusal, Verified }

pub const version = 3
pub const size = 516
const v1_size = 256
const v2_size = 260

const bank_size = 256

// Sixteen registers of 128 bits.
pub type Bank = [U128; 16]

pub data Vector {
  xmm: Bank,

  // Added in version 2.
  mxcsr: u32,

  // Added in version 3.
  ymm_high: Bank,  // The upper halves of the AVX registers.
}

pub const power_on: Vector = Vector {
  xmm: [u128.zero; 16],

  // Every floating-point exception is masked. With 0, the guest's next inexact result would trap.
  mxcsr: 0x1f80,
  ymm_high: [u128.zero; 16],
}

data V1 { xmm: Bank }
data V2 { xmm: Bank, mxcsr: u32 }

fn V1.upgraded(self) -> V2 { V2 { xmm: @xmm, mxcsr: power_on.mxcsr } }
fn V2.upgraded(self) -> Vector { Vector { ..power_on, xmm: @xmm, mxcsr: @mxcsr } }

pub fn encode(state: Vector) -> [u8; size] {
  claim holds(result[..], version, state)

  var body = [u8(0); size]
  store_bank(edit body, 0, state.xmm)
  body.store_le32(256, state.mxcsr)
  store_bank(edit body, 260, state.ymm_high)
  body
}

pub fn decode(saved: Verified) -> Vector fails Refusal {
  claim succeeds == fits(saved.body, saved.version)
  claim if succeeds { holds(saved.body, saved.version, result) }

  match saved.version {
    1 if saved.body.size == v1_size => read_v1(saved.body).upgraded().upgraded()
    2 if saved.body.size == v2_size => read_v2(saved.body).upgraded()
    3 if saved.body.size == size => read_v3(saved.body)
    else => fail saved.refusal(version)
  }
}

fn read_v1(body: [u8]) -> V1 {
  require body.size >= v1_size

  V1 { xmm: load_bank(body, 0) }
}

fn read_v2(body: [u8]) -> V2 {
  require body.size >= v2_size

  V2 { ..read_v1(body).upgraded(), mxcsr: body.load_le32(256) }
}

fn read_v3(body: [u8]) -> Vector {
  require body.size >= size

  Vector { ..read_v2(body).upgraded(), ymm_high: load_bank(body, 260) }
}

fn store_bank(edit body: [u8], at: Size, bank: Bank) {
  require at + bank_size <= body.size

  for i in 0..16 {
    body.store_le64(at + 16 * i, bank[i].low)
    body.store_le64(at + 16 * i + 8, bank[i].high)
  }
}

fn load_bank(body: [u8], at: Size) -> Bank {
  require at + bank_size <= body.size

  var bank = [u128.zero; 16]
  for i in 0..16 {
    bank[i] = U128 { low: body.load_le64(at + 16 * i), high: body.load_le64(at + 16 * i + 8) }
  }

  bank
}

// Whether `saved_at` is a known version, and the body has that version's size.
pub spec fn fits(body: [u8], saved_at: u16) -> Bool {
  (saved_at, body.size) is (1, 256) | (2, 260) | (3, 516)
}

// Whether each field of `state` is what the body has for it, or else its documented default.
pub spec fn holds(body: [u8], saved_at: u16, state: Vector) -> Bool {
  fits(body, saved_at)
    and has_bank(body, 0, state.xmm)
    and state.mxcsr == (if saved_at >= 2 { body.load_le32(256) } else { 0x1f80 })
    and (if saved_at >= 3 {
      has_bank(body, 260, state.ymm_high)
    } else {
      state.ymm_high == [u128.zero; 16]
    })
}

spec fn has_bank(body: [u8], at: Int, bank: Bank) -> Bool {
  0 <= at <= body.size - 256 and every i in 0..16 {
    bank[i].low == body.load_le64(at + 16 * i) and bank[i].high == body.load_le64(at + 16 * i + 8)
  }
}
