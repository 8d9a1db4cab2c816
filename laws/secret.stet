// Laws on what a reader of snapshots can learn of the secret.
//
// Each law compares two worlds, in which both the secret and the snapshot's tags may be anything.
// If the same tags match in both, a caller sees the same thing. So all that a call tells of the
// secret is whether tags match, and a near miss looks like any other wrong tag.

part of proved

pub proof fn load_hides_the_secret(one: [u8], host: HostSecret, two: [u8], other: HostSecret) {
  require are_alike(one, host, two, other)

  claim if load(one, host) returns vcpu { load(two, other) == vcpu }
  claim if load(one, host) fails refusal { load(two, other) fails refusal }

  tags_overlap_nothing(one, two)
  prove envelope.first_fault(one, host) == envelope.first_fault(two, other)
  prove envelope.is_genuine(one, host) == envelope.is_genuine(two, other)
}

pub proof fn versions_hides_the_secret(one: [u8], host: HostSecret, two: [u8], other: HostSecret) {
  require are_alike(one, host, two, other)

  claim if versions(one, host) returns found { versions(two, other) == found }
  claim if versions(one, host) fails refusal { versions(two, other) fails refusal }

  tags_overlap_nothing(one, two)
}

pub proof fn saved_fields_hides_the_secret(
  one: [u8],
  host: HostSecret,
  two: [u8],
  other: HostSecret,
) {
  require are_alike(one, host, two, other)

  claim if saved_fields(one, host) returns saved { identical(saved_fields(two, other), saved) }
  claim if saved_fields(one, host) fails refusal { saved_fields(two, other) fails refusal }

  load_hides_the_secret(one, host, two, other)
  tags_overlap_nothing(one, two)
}

pub proof fn upgrade_hides_the_secret(one: [u8], host: HostSecret, two: [u8], other: HostSecret) {
  require are_alike(one, host, two, other)

  claim if upgrade(one, host) returns upgraded {
    differ_only_in_tags(upgraded[..], upgrade(two, other)[..])
  }

  claim if upgrade(one, host) fails refusal { upgrade(two, other) fails refusal }

  load_hides_the_secret(one, host, two, other)
  tags_overlap_nothing(one, two)
  if load(one, host) returns vcpu {
    writes_differ_only_in_tags(vcpu, origins_of(one), host, other)
  }
}

pub proof fn roll_back_hides_the_secret(one: [u8], host: HostSecret, two: [u8], other: HostSecret) {
  require are_alike(one, host, two, other)

  claim if roll_back(one, host) returns older {
    differ_only_in_tags(older.bytes(), roll_back(two, other).bytes())
  }

  claim if roll_back(one, host) fails Refusal(refusal) {
    roll_back(two, other) fails Refusal(same) and same == refusal
  }

  claim if roll_back(one, host) fails WouldLoseState(lost) {
    roll_back(two, other) fails WouldLoseState(same) and same == lost
  }

  load_hides_the_secret(one, host, two, other)
  tags_overlap_nothing(one, two)
  if roll_back(one, host) returns older {
    contents_settle_all_but_tags(older.bytes(), host, roll_back(two, other).bytes(), other)
  }
}

// The secret affects nothing that `save` writes but the four tags. This also shows that the laws
// above aren't empty, since one vCPU that's saved under any two secrets makes two such worlds.
pub proof fn saves_are_alike(vcpu: Vcpu, host: HostSecret, other: HostSecret) {
  claim are_alike(save(vcpu, host)[..], host, save(vcpu, other)[..], other)

  writes_differ_only_in_tags(vcpu, current_versions, host, other)
}

// Whether two snapshots differ only in their tags, and the same ones match under their secrets.
spec fn are_alike(one: [u8], host: HostSecret, two: [u8], other: HostSecret) -> Bool {
  differ_only_in_tags(one, two) and every section: Section {
    tag_matches(one, start(one, section), host) == tag_matches(two, start(one, section), other)
  }
}

spec fn differ_only_in_tags(one: [u8], two: [u8]) -> Bool {
  one.size == two.size and every at in 0..one.size { one[at] == two[at] or is_in_a_tag(one, at) }
}

spec fn is_in_a_tag(snapshot: [u8], at: Int) -> Bool {
  any section: Section {
    tag_end = end(snapshot, start(snapshot, section))
    tag_end - 8 <= at < tag_end
  }
}

// ## Lemmas

proof fn writes_differ_only_in_tags(
  vcpu: Vcpu,
  origins: Versions,
  host: HostSecret,
  other: HostSecret,
) {
  require is_upgraded_from(origins, vcpu)

  spec one = write(vcpu, origins, host)
  spec two = write(vcpu, origins, other)
  claim differ_only_in_tags(one[..], two[..])

  contents_settle_all_but_tags(one[..], host, two[..], other)
}

proof fn contents_settle_section_up_to_tag(one: [u8], two: [u8], at: Int) {
  require 0 <= at, end(one, at) <= one.size, end(two, at) <= two.size
  require one.load_le16(at) == two.load_le16(at)
  require version_at(one, at) == version_at(two, at), body_at(one, at) == body_at(two, at)

  claim end(one, at) == end(two, at) and one[at..end(one, at) - 8] == two[at..end(one, at) - 8]
}

// Under any two secrets, the id and the sections settle every byte but the tags.
proof fn contents_settle_all_but_tags(one: [u8], host: HostSecret, two: [u8], other: HostSecret) {
  require envelope.is_genuine(one, host), envelope.is_genuine(two, other)
  require have_same_contents(one, two)

  claim differ_only_in_tags(one, two)

  contents_settle_section_up_to_tag(one, two, start(one, :general))
  contents_settle_section_up_to_tag(one, two, start(one, :control))
  contents_settle_section_up_to_tag(one, two, start(one, :vector))

  // The header and these are all but the tags.
  contents_settle_section_up_to_tag(one, two, start(one, :timer))
}

// Tags don't overlap the header or any section's framing or body, so those are the same in both.
proof fn tags_overlap_nothing(one: [u8], two: [u8]) {
  require differ_only_in_tags(one, two)

  claim if one.size >= 8 { one[..8] == two[..8] }
  claim agree_on_section_at(one, two, start(one, :general))
  claim agree_on_section_at(one, two, start(one, :control))
  claim agree_on_section_at(one, two, start(one, :vector))
  claim agree_on_section_at(one, two, start(one, :timer))
}

spec fn agree_on_section_at(one: [u8], two: [u8], at: Int) -> Bool {
  end(one, at) == end(two, at)
    and version_at(one, at) == version_at(two, at)
    and body_at(one, at) == body_at(two, at)
    and if 0 <= at <= one.size - 8 and one.size == two.size {
      one.load_le16(at) == two.load_le16(at)
    }
}
