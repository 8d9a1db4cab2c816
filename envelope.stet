// Frames and tags a snapshot's sections, without knowing what's in them. Numbers are little-endian.
//
// A snapshot begins with an 8-byte header:
//
//   4 bytes   "VCPU"
//   4 bytes   the vCPU's id
//
// Each section follows as:
//
//   2 bytes   its code
//   2 bytes   its schema version
//   4 bytes   the size of its body
//   the body
//   8 bytes   its tag
//
// A tag covers its section and the 8 bytes before it, which are the header or the previous tag.
// That chains the sections together, so a genuine one can't be moved into another snapshot.

must not panic

import sha256 { constant_time_eq }
import ./host_secret { HostSecret }

// A format with other sections needs another magic. Otherwise, cutting off a fifth section would
// leave a snapshot that this code accepts.
const magic = "VCPU"

pub const header_size = 8
const link_size = 8  // How much of what comes before a section its tag covers.
const section_header_size = 8
const tag_size = 8

// The bytes that a section takes up besides its body.
pub const section_overhead = section_header_size + tag_size

// The sections, in the order that they're stored.
pub table Section | code: u16 {
  general         | 1
  control         | 2
  vector          | 3
  timer           | 4
}

// Why a snapshot was refused. No case holds a tag, since the expected one would let anyone who
// reads a log forge the section.
pub type Refusal =
  | not_a_snapshot
  | truncated(Section)
  | bad_tag(Section)
  | too_new(Section, u16)
  | malformed(Section)
  | trailing_bytes

Refusal is Shown {
  fn text(self) -> Text {
    match self {
      :not_a_snapshot => "this isn't a vCPU snapshot"
      :truncated(section) => "the snapshot ends inside its {section.name} section"
      :bad_tag(section) => "the {section.name} section was altered, or saved under another secret"
      :too_new(section, version) => "the {section.name} section's version, {version}, is too new"
      :malformed(section) => "the {section.name} section doesn't match its schema"
      :trailing_bytes => "there's more data after the snapshot's last section"
    }
  }
}

// A section whose tag has matched. Only this module can make one.
pub check Verified { pub section: Section, pub version: u16, pub body: [u8] }

// Says why a genuine section fits none of its schema's versions, of which `newest` is the last.
pub fn Verified.refusal(self, newest: u16) -> Refusal {
  if @version > newest { :too_new(@section, @version) } else { :malformed(@section) }
}

// A section that's yet to be framed and tagged.
pub data Untagged { version: u16, body: [u8] }

// Returns the section as it was at an older version, whose body had that size. A version only ever
// appends to the body of the one before it.
pub fn Verified.cut_back(self, version: u16, size: Size) -> Untagged {
  require size <= @body.size

  Untagged { version, body: @body[..size] }
}

// A snapshot whose tags have all matched.
pub data Contents {
  id: u32,
  general: Verified,
  control: Verified,
  vector: Verified,
  timer: Verified,
}

// Checks every tag, and returns the sections only if they all match.
pub fn verify(snapshot: [u8], host: HostSecret) -> Contents fails Refusal {
  claim succeeds == is_genuine(snapshot, host)
  claim if fails refusal { first_fault(snapshot, host) == refusal }
  claim if succeeds {
    result.id == snapshot.load_le32(4)
      and is_found_at(snapshot, start(snapshot, :general), result.general)
      and is_found_at(snapshot, start(snapshot, :control), result.control)
      and is_found_at(snapshot, start(snapshot, :vector), result.vector)
      and is_found_at(snapshot, start(snapshot, :timer), result.timer)
  }

  id = read_header(snapshot)
  var at: Size = header_size
  general = read_section(snapshot, edit at, :general, host)
  control = read_section(snapshot, edit at, :control, host)
  vector = read_section(snapshot, edit at, :vector, host)
  timer = read_section(snapshot, edit at, :timer, host)
  if at != snapshot.size { fail :trailing_bytes }
  Contents { id, general, control, vector, timer }
}

pub fn write_header(edit snapshot: [u8], id: u32) {
  require snapshot.size >= header_size
  claim snapshot.starts_with("VCPU") and snapshot.load_le32(4) == id

  snapshot[..4].copy_from(magic)
  snapshot.store_le32(4, id)
}

// Returns the vCPU's id, which can't be trusted until the first section has been verified.
fn read_header(snapshot: [u8]) -> u32 fails Refusal {
  if snapshot.size < header_size or not snapshot.starts_with(magic) { fail :not_a_snapshot }
  snapshot.load_le32(4)
}

// Writes a section at `at`, and moves `at` past it. What comes before it has to be written already.
pub fn write_section(
  edit snapshot: [u8],
  edit at: Size,
  section: Section,
  version: u16,
  body: [u8],
  host: HostSecret,
) {
  require link_size <= at, at + section_overhead + body.size <= snapshot.size
  require body.size <= u32.max_value()
  claim at == old at + section_overhead + body.size
  claim snapshot[..old at] == (old snapshot)[..old at]
  claim is_tagged(snapshot, old at, section, host)
  claim version_at(snapshot, old at) == version and body_at(snapshot, old at) == body

  body_start = at + section_header_size
  tag_start = body_start + body.size
  snapshot.store_le16(at, section.code)
  snapshot.store_le16(at + 2, version)
  snapshot.store_le32(at + 4, u32(body.size))
  snapshot[body_start..tag_start].copy_from(body)
  snapshot.store_le64(tag_start, host.tag(snapshot[at - link_size..tag_start]))
  at = tag_start + tag_size
}

// Verifies the section at `at`, and moves `at` past it. Only the body's size is used before the tag
// has matched, so a damaged version is never mistaken for a newer host's.
fn read_section(snapshot: [u8], edit at: Size, section: Section, host: HostSecret) -> Verified
    fails Refusal {
  require link_size <= at
  claim succeeds == is_tagged(snapshot, old at, section, host)
  claim if fails refusal { section_fault(snapshot, old at, section, host) == refusal }
  claim if succeeds {
    at == end(snapshot, old at) and is_found_at(snapshot, old at, result)
  }

  body_size = snapshot.le32(at + 4) else fail :truncated(section)
  body_start = at + section_header_size
  tag_start = body_start + body_size
  tag = snapshot.slice(tag_start, tag_start + tag_size) else fail :truncated(section)
  expected = host.tag(snapshot[at - link_size..tag_start])

  // In JavaScript, `==` on a u64 stops at the first half that differs, which a forger could time.
  if not constant_time_eq(tag, expected.le_bytes()) { fail :bad_tag(section) }
  if snapshot.load_le16(at) != section.code { fail :malformed(section) }

  version = snapshot.load_le16(at + 2)
  at = tag_start + tag_size
  Verified { section, version, body: snapshot[body_start..tag_start] }
}

// ## The format, for claims
// These functions give a value for any input. A section's position, version and body only mean
// something if it lies within the snapshot.

// Whether the bytes are a header, then four sections whose tags match, and nothing else.
pub spec fn is_genuine(snapshot: [u8], host: HostSecret) -> Bool {
  snapshot.starts_with("VCPU")
    and is_tagged(snapshot, start(snapshot, :general), :general, host)
    and is_tagged(snapshot, start(snapshot, :control), :control, host)
    and is_tagged(snapshot, start(snapshot, :vector), :vector, host)
    and is_tagged(snapshot, start(snapshot, :timer), :timer, host)
    and end(snapshot, start(snapshot, :timer)) == snapshot.size
}

// Whether a whole section of this kind begins at `at`, and its tag matches.
pub spec fn is_tagged(snapshot: [u8], at: Int, section: Section, host: HostSecret) -> Bool {
  tag_matches(snapshot, at, host) and snapshot.load_le16(at) == section.code
}

// The first fault in a snapshot's framing or tags, reading from the front.
pub spec fn first_fault(snapshot: [u8], host: HostSecret) -> Refusal? {
  if snapshot.size < 8 or not snapshot.starts_with("VCPU") { return :not_a_snapshot }
  section_fault(snapshot, start(snapshot, :general), :general, host)
    else section_fault(snapshot, start(snapshot, :control), :control, host)
    else section_fault(snapshot, start(snapshot, :vector), :vector, host)
    else section_fault(snapshot, start(snapshot, :timer), :timer, host)
    else if end(snapshot, start(snapshot, :timer)) < snapshot.size { :trailing_bytes } else { none }
}

spec fn section_fault(snapshot: [u8], at: Int, section: Section, host: HostSecret) -> Refusal? {
  if at < 8 or end(snapshot, at) > snapshot.size { return :truncated(section) }
  if not tag_matches(snapshot, at, host) { return :bad_tag(section) }
  if snapshot.load_le16(at) != section.code { return :malformed(section) }
  none
}

// Whether a whole section begins at `at`, and its tag matches, whatever its kind.
pub spec fn tag_matches(snapshot: [u8], at: Int, host: HostSecret) -> Bool {
  tag_start = end(snapshot, at) - 8
  8 <= at
    and tag_start + 8 <= snapshot.size
    and snapshot.load_le64(tag_start) == host.correct_tag(snapshot[at - 8..tag_start])
}

pub spec fn start(snapshot: [u8], section: Section) -> Int {
  match section {
    :general => 8
    :control => end(snapshot, 8)
    :vector => end(snapshot, end(snapshot, 8))
    :timer => end(snapshot, end(snapshot, end(snapshot, 8)))
  }
}

pub spec fn end(snapshot: [u8], at: Int) -> Int {
  at + 16 + if 0 <= at <= snapshot.size - 8 { Int(snapshot.load_le32(at + 4)) } else { 0 }
}

pub spec fn version_at(snapshot: [u8], at: Int) -> u16 {
  if 0 <= at <= snapshot.size - 8 { snapshot.load_le16(at + 2) } else { 0 }
}

pub spec fn body_at(snapshot: [u8], at: Int) -> [u8] {
  if 0 <= at and end(snapshot, at) <= snapshot.size {
    snapshot[at + 8..end(snapshot, at) - 8]
  } else {
    []
  }
}

spec fn is_found_at(snapshot: [u8], at: Int, saved: Verified) -> Bool {
  saved.version == version_at(snapshot, at) and saved.body == body_at(snapshot, at)
}
