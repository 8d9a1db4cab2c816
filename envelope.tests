fn test_host() -> HostSecret { HostSecret("0123456789abcdef") }

// A header, and a general section of version 7.
fn wrapped(body: [u8]) -> List<u8> {
  var snapshot = List.filled(header_size + section_overhead + body.size, u8(0))
  var at: Size = header_size
  write_header(edit snapshot, 258)
  write_section(edit snapshot, edit at, :general, 7, body, test_host())
  snapshot
}

// Returns the first section's version and body, and where it ends.
fn unwrapped(snapshot: [u8], section: Section = :general) -> (u16, List<u8>, Size) {
  var at: Size = header_size
  verified = read_section(snapshot, edit at, section, test_host())
  (verified.version, copy verified.body, at)
}

test "the framing, worked by hand" {
  tagged: List<u8> = ['V', 'C', 'P', 'U', 2, 1, 0, 0, 1, 0, 7, 0, 2, 0, 0, 0, 'h', 'i']
  expect wrapped("hi") == concat([tagged, test_host().tag(tagged).le_bytes()])
}

test "a section reads back" (body: List<u8>) {
  snapshot = wrapped(body)
  expect read_header(snapshot) == 258
  expect unwrapped(snapshot) == (7, body, snapshot.size)
}

test "a genuine section isn't taken for one of another kind" {
  expect unwrapped(wrapped("hi"), :timer) fails :malformed(:timer)
}

test "a size that reaches past the end is refused" {
  var snapshot = wrapped("hi")
  snapshot.store_le32(12, each(3, u32.max_value()))
  expect unwrapped(snapshot) fails :truncated(:general)
}

test "other data isn't taken for a snapshot" {
  expect read_header(each("", "VCPU", "VCPU123", "QEVM1234")) fails :not_a_snapshot
}

fn message(refusal: Refusal) -> Text { "{refusal}" }

test message {
  :not_a_snapshot      => "this isn't a vCPU snapshot"
  :truncated(:timer)   => "the snapshot ends inside its timer section"
  :bad_tag(:control)   => "the control section was altered, or saved under another secret"
  :too_new(:vector, 9) => "the vector section's version, 9, is too new"
  :malformed(:general) => "the general section doesn't match its schema"
  :trailing_bytes      => "there's more data after the snapshot's last section"
}
