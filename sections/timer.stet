// The schema of the timer section. Fields are stored in the order that they're declared,
// and then the section's origin, which is the version that it was first saved at.

import ../envelope { Refusal, Untagged, Verified }

pub const version = 3
pub const size = 26
const v1_size = 12
const v2_size = 24

// The origin follows `tsc_aux`. It stays there when a later version adds fields.
const origin_at = 24

// The newest version that the previous release reads, and the size of its body.
pub const previous_version = 2
pub const previous_size = v2_size

pub data Timer {
  tsc: u64,      // The time-stamp counter, as the guest sees it.
  tsc_khz: u32,  // How fast that counts.

  // Added in version 2.
  tsc_deadline: u64,  // When the local timer fires, or 0 if it isn't armed.
  tsc_aux: u32,
}

pub fn power_on(tsc_khz: u32) -> Timer { Timer { tsc: 0, tsc_khz, tsc_deadline: 0, tsc_aux: 0 } }

data V1 { tsc: u64, tsc_khz: u32 }

fn V1.upgraded(self) -> Timer { Timer { ..power_on(@tsc_khz), tsc: @tsc } }

pub fn encode(state: Timer, origin: u16) -> [u8; size] {
  proved require 1 <= origin <= version and has_defaults_after(origin, state)
  claim holds(result[..], version, state) and origin_of(result[..], version) == origin

  var body = [u8(0); size]
  body.store_le64(0, state.tsc)
  body.store_le32(8, state.tsc_khz)
  body.store_le64(12, state.tsc_deadline)
  body.store_le32(20, state.tsc_aux)
  body.store_le16(origin_at, origin)
  body
}

pub fn decode(saved: Verified) -> Timer fails Refusal {
  claim succeeds == fits(saved.body, saved.version)
  claim if succeeds { holds(saved.body, saved.version, result) }

  match saved.version {
    1 if saved.body.size == v1_size => read_v1(saved.body).upgraded()
    2 if saved.body.size == v2_size => read_v2(saved.body)
    3 if saved.body.size == size => read_v3(saved.body) else fail saved.refusal(version)
    else => fail saved.refusal(version)
  }
}

// Returns the version that a section was first saved at. An older body ends before that's stored.
pub fn origin(saved: Verified) -> u16 {
  claim if fits(saved.body, saved.version) { result == origin_of(saved.body, saved.version) }

  saved.body.le16(origin_at) else saved.version
}

// Returns the section for the previous release, which has a place for every field.
pub fn rolled_back(saved: Verified) -> Untagged {
  proved require fits(saved.body, saved.version)
  claim result.version == min(origin_of(saved.body, saved.version), previous_version)
  claim saved.body.starts_with(result.body) and fits(result.body, result.version)

  target = min(origin(saved), previous_version)
  saved.cut_back(target, size_at(target))
}

table size_at(saved_at: u16) -> Size {
  1    => v1_size
  2    => v2_size
  else => size
}

// Whether `first` is a version, and the state is what an upgrade from it gives.
fn could_come_from(first: u16, body: [u8], state: Timer) -> Bool {
  require body.size >= size

  match first {
    1 => state == read_v1(body).upgraded()
    2 | 3 => true
    else => false
  }
}

fn read_v1(body: [u8]) -> V1 {
  require body.size >= v1_size

  V1 { tsc: body.load_le64(0), tsc_khz: body.load_le32(8) }
}

fn read_v2(body: [u8]) -> Timer {
  require body.size >= v2_size

  Timer {
    ..read_v1(body).upgraded(),
    tsc_deadline: body.load_le64(12),
    tsc_aux: body.load_le32(20),
  }
}

// Version 3 added only the origin. This returns none if the body isn't one that a host writes.
fn read_v3(body: [u8]) -> Timer? {
  require body.size >= size

  state = read_v2(body)
  if could_come_from(body.load_le16(origin_at), body, state) { state } else { none }
}

// Whether a host could have written the body at that version.
pub spec fn fits(body: [u8], saved_at: u16) -> Bool {
  if saved_at < 3 { return (saved_at, body.size) is (1, 12) | (2, 24) }
  first = origin_of(body, saved_at)
  (saved_at, body.size) == (3, 26)
    and 1 <= first <= 3
    and (first >= 2 or (body.load_le64(12), body.load_le32(20)) == (0, 0))
}

pub spec fn origin_of(body: [u8], saved_at: u16) -> u16 {
  if saved_at >= 3 and body.size >= 26 { body.load_le16(24) } else { saved_at }
}

// Whether each field of `state` is what the body has for it, or else its documented default.
pub spec fn holds(body: [u8], saved_at: u16, state: Timer) -> Bool {
  fits(body, saved_at)
    and state.tsc == body.load_le64(0)
    and state.tsc_khz == body.load_le32(8)
    and (saved_at < 2 or state.tsc_deadline == body.load_le64(12))
    and (saved_at < 2 or state.tsc_aux == body.load_le32(20))
    and has_defaults_after(origin_of(body, saved_at), state)
}

// Whether each field that was added after a version holds its documented default.
pub spec fn has_defaults_after(saved_at: u16, state: Timer) -> Bool {
  saved_at >= 2 or (state.tsc_deadline, state.tsc_aux) == (0, 0)
}
