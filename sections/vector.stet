// The schema of the vector section. Fields are stored in the order that they're declared,
// and then the section's origin, which is the version that it was first saved at. The exception
// is an `X87Register`, whose significand is stored first, as it is in the processor's own format.

import u128 { U128 }
import ../envelope { Refusal, Untagged, Verified }

pub const version = 4
pub const size = 621
const v1_size = 256
const v2_size = 260
const v3_size = 516

// The origin follows the x87 state. It stays there when a later version adds fields.
const origin_at = 619

// The newest version that the previous release reads, and the size of its body.
pub const previous_version = 3
pub const previous_size = v3_size

const bank_size = 256

// Sixteen registers of 128 bits.
pub type Bank = [U128; 16]

// An 80-bit register, as its top 16 bits and its low 64.
pub data X87Register { sign_and_exponent: u16, significand: u64 }

pub data X87 {
  st: [X87Register; 8],  // ST0 to ST7.
  control_word: u16,
  status_word: u16,
  last_opcode: u16,
  abridged_tag: u8,
  instruction_pointer: u64,
  data_pointer: u64,
}

pub data Vector {
  xmm: Bank,

  // Added in version 2.
  mxcsr: u32,

  // Added in version 3.
  ymm_high: Bank,  // The upper halves of the AVX registers.

  // Added in version 4.
  x87: X87,
}

pub const power_on: Vector = Vector {
  xmm: [u128.zero; 16],

  // Every floating-point exception is masked. With 0, the guest's next inexact result would trap.
  mxcsr: 0x1f80,
  ymm_high: [u128.zero; 16],
  x87: X87 {
    st: [X87Register { sign_and_exponent: 0, significand: 0 }; 8],
    control_word: 0x037f,
    status_word: 0,
    last_opcode: 0,
    abridged_tag: 0,
    instruction_pointer: 0,
    data_pointer: 0,
  },
}

data V1 { xmm: Bank }
data V2 { xmm: Bank, mxcsr: u32 }
data V3 { xmm: Bank, mxcsr: u32, ymm_high: Bank }

fn V1.upgraded(self) -> V2 { V2 { xmm: @xmm, mxcsr: power_on.mxcsr } }
fn V2.upgraded(self) -> V3 { V3 { xmm: @xmm, mxcsr: @mxcsr, ymm_high: power_on.ymm_high } }

fn V3.upgraded(self) -> Vector {
  Vector { ..power_on, xmm: @xmm, mxcsr: @mxcsr, ymm_high: @ymm_high }
}

pub fn encode(state: Vector, origin: u16) -> [u8; size] {
  proved require 1 <= origin <= version and has_defaults_after(origin, state)
  claim holds(result[..], version, state) and origin_of(result[..], version) == origin

  var body = [u8(0); size]
  store_bank(edit body, 0, state.xmm)
  body.store_le32(256, state.mxcsr)
  store_bank(edit body, 260, state.ymm_high)
  store_x87(edit body, state.x87)
  body.store_le16(origin_at, origin)
  body
}

pub fn decode(saved: Verified) -> Vector fails Refusal {
  claim succeeds == fits(saved.body, saved.version)
  claim if succeeds { holds(saved.body, saved.version, result) }

  match saved.version {
    1 if saved.body.size == v1_size => read_v1(saved.body).upgraded().upgraded().upgraded()
    2 if saved.body.size == v2_size => read_v2(saved.body).upgraded().upgraded()
    3 if saved.body.size == v3_size => read_v3(saved.body).upgraded()
    4 if saved.body.size == size => read_v4(saved.body) else fail saved.refusal(version)
    else => fail saved.refusal(version)
  }
}

// Returns the version that a section was first saved at. An older body ends before that's stored.
pub fn origin(saved: Verified) -> u16 {
  claim if fits(saved.body, saved.version) { result == origin_of(saved.body, saved.version) }

  saved.body.le16(origin_at) else saved.version
}

// Returns the section for the previous release, or none if that would lose some of its state.
pub fn rolled_back(saved: Verified, state: Vector) -> Untagged? {
  proved require holds(saved.body, saved.version, state)
  claim (result is not none) == has_defaults_after(previous_version, state)
  claim if result is some(older) {
    older.version == min(origin_of(saved.body, saved.version), previous_version)
      and saved.body.starts_with(older.body)
      and holds(older.body, older.version, state)
  }

  first = origin(saved)
  target = min(first, previous_version)
  if target < first and not could_come_from(target, saved.body, state) { return none }
  saved.cut_back(target, size_at(target))
}

table size_at(saved_at: u16) -> Size {
  1    => v1_size
  2    => v2_size
  3    => v3_size
  else => size
}

// Whether `first` is a version, and the state is what an upgrade from it gives.
fn could_come_from(first: u16, body: [u8], state: Vector) -> Bool {
  require body.size >= size

  match first {
    1 => state == read_v1(body).upgraded().upgraded().upgraded()
    2 => state == read_v2(body).upgraded().upgraded()
    3 => state == read_v3(body).upgraded()
    4 => true
    else => false
  }
}

fn read_v1(body: [u8]) -> V1 {
  require body.size >= v1_size

  V1 { xmm: load_bank(body, 0) }
}

fn read_v2(body: [u8]) -> V2 {
  require body.size >= v2_size

  V2 { ..read_v1(body).upgraded(), mxcsr: body.load_le32(256) }
}

fn read_v3(body: [u8]) -> V3 {
  require body.size >= v3_size

  V3 { ..read_v2(body).upgraded(), ymm_high: load_bank(body, 260) }
}

// Returns none if the body isn't one that a host writes.
fn read_v4(body: [u8]) -> Vector? {
  require body.size >= size

  state = Vector { ..read_v3(body).upgraded(), x87: load_x87(body) }
  if could_come_from(body.load_le16(origin_at), body, state) { state } else { none }
}

fn store_bank(edit body: [u8], at: Size, bank: Bank) {
  require at + bank_size <= body.size

  for i in 0..16 {
    body.store_le64(at + 16 * i, bank[i].low)
    body.store_le64(at + 16 * i + 8, bank[i].high)
  }
}

fn load_bank(body: [u8], at: Size) -> Bank {
  require at + bank_size <= body.size

  var bank = [u128.zero; 16]
  for i in 0..16 {
    bank[i] = U128 { low: body.load_le64(at + 16 * i), high: body.load_le64(at + 16 * i + 8) }
  }

  bank
}

fn store_x87(edit body: [u8], x87: X87) {
  require body.size >= size

  for i in 0..8 {
    body.store_le64(516 + 10 * i, x87.st[i].significand)
    body.store_le16(524 + 10 * i, x87.st[i].sign_and_exponent)
  }

  body.store_le16(596, x87.control_word)
  body.store_le16(598, x87.status_word)
  body.store_le16(600, x87.last_opcode)
  body[602] = x87.abridged_tag
  body.store_le64(603, x87.instruction_pointer)
  body.store_le64(611, x87.data_pointer)
}

fn load_x87(body: [u8]) -> X87 {
  require body.size >= size

  var st = power_on.x87.st
  for i in 0..8 {
    st[i] = X87Register {
      significand: body.load_le64(516 + 10 * i),
      sign_and_exponent: body.load_le16(524 + 10 * i),
    }
  }

  X87 {
    st,
    control_word: body.load_le16(596),
    status_word: body.load_le16(598),
    last_opcode: body.load_le16(600),
    abridged_tag: body[602],
    instruction_pointer: body.load_le64(603),
    data_pointer: body.load_le64(611),
  }
}

// Whether a host could have written the body at that version.
pub spec fn fits(body: [u8], saved_at: u16) -> Bool {
  if saved_at < 4 {
    return (saved_at, body.size) is (1, 256) | (2, 260) | (3, 516)
  }

  first = origin_of(body, saved_at)
  (saved_at, body.size) == (4, 621)
    and 1 <= first <= 4
    and (first >= 2 or body.load_le32(256) == power_on.mxcsr)
    and (first >= 3 or has_bank(body, 260, power_on.ymm_high))
    and (first >= 4 or has_x87(body, power_on.x87))
}

pub spec fn origin_of(body: [u8], saved_at: u16) -> u16 {
  if saved_at >= 4 and body.size >= 621 { body.load_le16(619) } else { saved_at }
}

// Whether each field of `state` is what the body has for it, or else its documented default.
pub spec fn holds(body: [u8], saved_at: u16, state: Vector) -> Bool {
  fits(body, saved_at)
    and has_bank(body, 0, state.xmm)
    and (saved_at < 2 or state.mxcsr == body.load_le32(256))
    and (saved_at < 3 or has_bank(body, 260, state.ymm_high))
    and (saved_at < 4 or has_x87(body, state.x87))
    and has_defaults_after(origin_of(body, saved_at), state)
}

// Whether each field that was added after a version holds its documented default.
pub spec fn has_defaults_after(saved_at: u16, state: Vector) -> Bool {
  (saved_at >= 2 or state.mxcsr == 0x1f80)
    and (saved_at >= 3 or state.ymm_high == [u128.zero; 16])
    and (saved_at >= 4 or is_default_x87(state.x87))
}

spec fn is_default_x87(x87: X87) -> Bool {
  x87.st == [X87Register { sign_and_exponent: 0, significand: 0 }; 8]
    and (x87.control_word, x87.status_word, x87.last_opcode) == (0x037f, 0, 0)
    and (x87.abridged_tag, x87.instruction_pointer, x87.data_pointer) == (0, 0, 0)
}

spec fn has_x87(body: [u8], x87: X87) -> Bool {
  body.size >= 619
    and (every i in 0..8 {
      x87.st[i].significand == body.load_le64(516 + 10 * i)
        and x87.st[i].sign_and_exponent == body.load_le16(524 + 10 * i)
    })
    and x87.control_word == body.load_le16(596)
    and x87.status_word == body.load_le16(598)
    and x87.last_opcode == body.load_le16(600)
    and x87.abridged_tag == body[602]
    and x87.instruction_pointer == body.load_le64(603)
    and x87.data_pointer == body.load_le64(611)
}

pub spec fn has_bank(body: [u8], at: Int, bank: Bank) -> Bool {
  0 <= at <= body.size - 256 and every i in 0..16 {
    bank[i].low == body.load_le64(at + 16 * i) and bank[i].high == body.load_le64(at + 16 * i + 8)
  }
}
