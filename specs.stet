// The terms that the package's claims are stated in. None of this is built, and some of it repeats
// the code on purpose, so that one slip can't change both.

part of vcpusnap

// The fault that's reported. Any in the framing or tags comes before any about a version.
spec fn first_fault(snapshot: [u8], host: HostSecret) -> Refusal? {
  envelope.first_fault(snapshot, host)
    else schema_fault(snapshot, :general, current_versions.general)
    else schema_fault(snapshot, :control, current_versions.control)
    else schema_fault(snapshot, :vector, current_versions.vector)
    else schema_fault(snapshot, :timer, current_versions.timer)
}

spec fn schema_fault(snapshot: [u8], section: Section, newest: u16) -> Refusal? {
  saved_at = version(snapshot, section)
  if saved_at > newest { return :too_new(section, saved_at) }
  if not section_fits(snapshot, section) { return :malformed(section) }
  none
}

// Whether each section is one that a host could have written.
spec fn fits(snapshot: [u8]) -> Bool {
  section_fits(snapshot, :general)
    and section_fits(snapshot, :control)
    and section_fits(snapshot, :vector)
    and section_fits(snapshot, :timer)
}

spec fn section_fits(snapshot: [u8], section: Section) -> Bool {
  match section {
    :general => general.fits(body(snapshot, section), version(snapshot, section))
    :control => control.fits(body(snapshot, section), version(snapshot, section))
    :vector => vector.fits(body(snapshot, section), version(snapshot, section))
    :timer => timer.fits(body(snapshot, section), version(snapshot, section))
  }
}

// Whether each field of `vcpu` is what the snapshot has for it, or else its documented default.
internal spec fn holds(snapshot: [u8], vcpu: Vcpu) -> Bool {
  snapshot.le32(4) == vcpu.id
    and general.holds(body(snapshot, :general), version(snapshot, :general), vcpu.general)
    and control.holds(body(snapshot, :control), version(snapshot, :control), vcpu.control)
    and vector.holds(body(snapshot, :vector), version(snapshot, :vector), vcpu.vector)
    and timer.holds(body(snapshot, :timer), version(snapshot, :timer), vcpu.timer)
}

// The version that each section was first saved at.
internal spec fn origins_of(snapshot: [u8]) -> Versions {
  Versions {
    general: general.origin_of(body(snapshot, :general), version(snapshot, :general)),
    control: control.origin_of(body(snapshot, :control), version(snapshot, :control)),
    vector: vector.origin_of(body(snapshot, :vector), version(snapshot, :vector)),
    timer: timer.origin_of(body(snapshot, :timer), version(snapshot, :timer)),
  }
}

// Whether those are known versions, and each field that they lacked holds its documented default.
internal spec fn is_upgraded_from(first: Versions, vcpu: Vcpu) -> Bool {
  1 <= first.general <= general.version
    and 1 <= first.control <= control.version
    and 1 <= first.vector <= vector.version
    and 1 <= first.timer <= timer.version
    and general.has_defaults_after(first.general, vcpu.general)
    and control.has_defaults_after(first.control, vcpu.control)
    and vector.has_defaults_after(first.vector, vcpu.vector)
    and timer.has_defaults_after(first.timer, vcpu.timer)
}

// The newest versions that the previous release reads. The claims have their own copy of each
// section's `previous_version`, so that one slip can't change both them and the code.
internal const previous_versions: Versions = Versions {
  general: 2,
  control: 3,
  vector: 3,
  timer: 2,
}

// The first section in which a field that the previous release lacks isn't at its default.
spec fn first_with_new_state(vcpu: Vcpu) -> Section? {
  if not general.has_defaults_after(previous_versions.general, vcpu.general) { return :general }
  if not control.has_defaults_after(previous_versions.control, vcpu.control) { return :control }
  if not vector.has_defaults_after(previous_versions.vector, vcpu.vector) { return :vector }
  none
}

// Whether each section of `older` is the front of the snapshot's. Its version is the origin, or the
// newest that the previous release reads if that's older.
spec fn is_cut_back(snapshot: [u8], older: [u8]) -> Bool {
  first = origins_of(snapshot)
  older.le32(4) == snapshot.le32(4)
    and version(older, :general) == min(first.general, previous_versions.general)
    and version(older, :control) == min(first.control, previous_versions.control)
    and version(older, :vector) == min(first.vector, previous_versions.vector)
    and version(older, :timer) == min(first.timer, previous_versions.timer)
    and body(snapshot, :general).starts_with(body(older, :general))
    and body(snapshot, :control).starts_with(body(older, :control))
    and body(snapshot, :vector).starts_with(body(older, :vector))
    and body(snapshot, :timer).starts_with(body(older, :timer))
}

spec fn has_section(snapshot: [u8], section: Section, expected: Untagged) -> Bool {
  version(snapshot, section) == expected.version and body(snapshot, section) == expected.body
}

spec fn has_versions(snapshot: [u8], expected: Versions) -> Bool {
  version(snapshot, :general) == expected.general
    and version(snapshot, :control) == expected.control
    and version(snapshot, :vector) == expected.vector
    and version(snapshot, :timer) == expected.timer
}

internal spec fn version(snapshot: [u8], section: Section) -> u16 {
  version_at(snapshot, start(snapshot, section))
}

internal spec fn body(snapshot: [u8], section: Section) -> [u8] {
  body_at(snapshot, start(snapshot, section))
}
