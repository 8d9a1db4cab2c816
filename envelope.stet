// Frames and tags a snapshot's sections, without knowing what's in them. Numbers are little-endian.
//
// A snapshot begins with an 8-byte header:
//
//   4 bytes   "VCPU"
//   4 bytes   the vCPU's id
//
// Each section follows as:
//
//   2 bytes   its code
//   2 bytes   its schema version
//   4 bytes   the size of its body
//   the body
//   8 bytes   its tag
//
// A tag covers its section and the 8 bytes before it, which are the header or the previous tag.
// That chains the sections together, so a genuine one can't be moved into another snapshot.

must not panic

import ./host_secret { HostSecret }

// A format with other sections needs another magic. Otherwise, cutting off a fifth section would
// leave a snapshot that this code accepts.
const magic = "VCPU"

pub const header_size = 8
const link_size = 8  // How much of what comes before a section its tag covers.
const section_header_size = 8
const tag_size = 8

// The bytes that a section takes up besides its body.
pub const section_overhead = section_header_size + tag_size

// The sections, in the order that they're stored.
pub table Section | code: u16 {
  general         | 1
  control         | 2
  vector          | 3
  timer           | 4
}

// Why a snapshot was refused. No case holds a tag, since the expected one would let anyone who
// reads a log forge the section.
pub type Refusal =
  | not_a_snapshot
  | truncated(Section)
  | bad_tag(Section)
  | too_new(Section, u16)
  | malformed(Section)
  | trailing_bytes

Refusal is Shown {
  fn text(self) -> Text {
    match self {
      :not_a_snapshot => "this isn't a vCPU snapshot"
      :truncated(section) => "the snapshot ends inside its {section.name} section"
      :bad_tag(section) => "the {section.name} section was altered, or saved under another secret"
      :too_new(section, version) => "the {section.name} section's version, {version}, is too new"
      :malformed(section) => "the {section.name} section doesn't match its schema"
      :trailing_bytes => "there's more data after the snapshot's last section"
    }
  }
}

// A section whose tag has matched. Only this module can make one.
pub check Verified { pub section: Section, pub version: u16, pub body: [u8] }

// Says why a genuine section fits none of its schema's versions, of which `newest` is the last.
pub fn Verified.refusal(self, newest: u16) -> Refusal {
  if @version > newest { :too_new(@section, @version) } else { :malformed(@section) }
}

// A snapshot whose tags have all matched.
pub data Contents {
  id: u32,
  general: Verified,
  control: Verified,
  vector: Verified,
  timer: Verified,
}

// Checks every tag, and returns the sections only if they all match.
pub fn verify(snapshot: [u8], host: HostSecret) -> Contents fails Refusal {
  id = read_header(snapshot)
  var at: Size = header_size
  general = read_section(snapshot, edit at, :general, host)
  control = read_section(snapshot, edit at, :control, host)
  vector = read_section(snapshot, edit at, :vector, host)
  timer = read_section(snapshot, edit at, :timer, host)
  if at != snapshot.size { fail :trailing_bytes }
  Contents { id, general, control, vector, timer }
}

pub fn write_header(edit snapshot: [u8], id: u32) {
  require snapshot.size >= header_size

  snapshot[..4].copy_from(magic)
  snapshot.store_le32(4, id)
}

// Returns the vCPU's id, which can't be trusted until the first section has been verified.
fn read_header(snapshot: [u8]) -> u32 fails Refusal {
  if snapshot.size < header_size or not snapshot.starts_with(magic) { fail :not_a_snapshot }
  snapshot.load_le32(4)
}

// Writes a section at `at`, and moves `at` past it. What comes before it has to be written already.
pub fn write_section(
  edit snapshot: [u8],
  edit at: Size,
  section: Section,
  version: u16,
  body: [u8],
  host: HostSecret,
) {
  require link_size <= at, at + section_overhead + body.size <= snapshot.size
  require body.size <= u32.max_value()
  claim at == old at + section_overhead + body.size

  body_at = at + section_header_size
  tag_at = body_at + body.size
  snapshot.store_le16(at, section.code)
  snapshot.store_le16(at + 2, version)
  snapshot.store_le32(at + 4, u32(body.size))
  snapshot[body_at..tag_at].copy_from(body)
  snapshot.store_le64(tag_at, host.tag(snapshot[at - link_size..tag_at]))
  at = tag_at + tag_size
}

// Verifies the section at `at`, and moves `at` past it. Only the body's size is used before the tag
// has matched, so a damaged version is never mistaken for a newer host's.
fn read_section(snapshot: [u8], edit at: Size, section: Section, host: HostSecret) -> Verified
    fails Refusal {
  require link_size <= at

  body_size = snapshot.le32(at + 4) else fail :truncated(section)
  body_at = at + section_header_size
  tag_at = body_at + body_size
  tag = snapshot.le64(tag_at) else fail :truncated(section)
  if tag != host.tag(snapshot[at - link_size..tag_at]) { fail :bad_tag(section) }
  if snapshot.load_le16(at) != section.code { fail :malformed(section) }

  version = snapshot.load_le16(at + 2)
  at = tag_at + tag_size
  Verified { section, version, body: snapshot[body_at..tag_at] }
}
