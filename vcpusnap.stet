// Saves a virtual CPU's registers as a snapshot whose sections are versioned and tagged.
//
//     host = vcpusnap.HostSecret(key)
//     snapshot = vcpusnap.save(vcpu, host)
//     same = vcpusnap.load(snapshot, host)

pub module

// These cover the modules below too, so no snapshot can crash or hang the host that reads it.
must not panic
must terminate

import ./envelope { Contents, Untagged, write_header, write_section }
import ./envelope { body_at, is_genuine, start, version_at }
import ./host_secret
import ./sections/control
import ./sections/fields
import ./sections/general
import ./sections/msrs
import ./sections/timer
import ./sections/vector

// The secret that a host tags its snapshots with. Make one with `HostSecret(bytes)`.
pub type HostSecret = host_secret.HostSecret

// The failure of `HostSecret(bytes)`, when it isn't given exactly 16 bytes.
pub type WrongSecretSize = host_secret.WrongSecretSize

// One of a snapshot's four parts: `general`, `control`, `vector` or `timer`.
pub type Section = envelope.Section

// Why a snapshot was refused. It's safe to log.
pub type Refusal = envelope.Refusal

// The registers that each section holds. No field has a default, so a program that forgets one
// doesn't compile.
pub type General = general.General
pub type Control = control.Control
pub type Vector = vector.Vector
pub type Timer = timer.Timer

// The parts of those registers, which have no defaults either.
pub type Segment = general.Segment
pub type SegmentWithoutBase = general.SegmentWithoutBase
pub type RunState = general.RunState
pub type DescriptorTable = control.DescriptorTable
pub type X87 = vector.X87
pub type X87Register = vector.X87Register
pub type Msr = msrs.Msr

// Up to 256 MSRs in order, with one value for each. Make one with `MsrList(entries)`.
pub type MsrList = msrs.MsrList

// The failure of `MsrList(entries)`, which gives the index of the first entry that's at fault.
pub type MsrFault = msrs.MsrFault

// The state of one x86-64 virtual CPU. `id` says which of its machine's CPUs it is.
pub data Vcpu { id: u32, general: General, control: Control, vector: Vector, timer: Timer }

// The schema version of each section. They advance separately.
pub data Versions { general: u16, control: u16, vector: u16, timer: u16 }

// The name of a field of a `Vcpu` or of one of its sections, such as `:cs` or `:pat`.
pub type Field = fields.Field

// Which fields a snapshot was saved with. An upgrade filled in the others.
pub type SavedFields { origins: Versions }

pub fn SavedFields.has(self, field: Field) -> Bool {
  claim never allocates

  field.added_in <= match field.section {
    :general => @origins.general
    :control => @origins.control
    :vector => @origins.vector
    :timer => @origins.timer
  }
}

// The versions that `save` writes, which are the newest that `load` reads.
pub const current_versions: Versions = Versions {
  general: general.version,
  control: control.version,
  vector: vector.version,
  timer: timer.version,
}

const bodies_size = general.size + control.size + vector.size + timer.size

// The size in bytes of every snapshot that `save` or `upgrade` writes.
pub const snapshot_size = envelope.header_size + 4 * envelope.section_overhead + bodies_size

const previous_bodies_size =
  general.previous_size + control.previous_size + vector.previous_size + timer.previous_size

const previous_size = envelope.header_size + 4 * envelope.section_overhead + previous_bodies_size

// A snapshot for the previous release. Its size depends on its sections' versions, so it's the
// front of an array, which needs no heap.
pub type RolledBack { buffer: [u8; previous_size], size: Size } where size <= previous_size

// Returns the snapshot, to store or send.
pub fn RolledBack.bytes(self) -> [u8] { @buffer[..@size] }

// A section has state that the previous release has no place for. It's safe to log.
pub data WouldLoseState { section: Section }

WouldLoseState is Shown {
  fn text(self) -> Text {
    "the {@section.name} section has state that the previous release can't hold"
  }
}

// Returns a CPU that hasn't run, whose time-stamp counter counts at `tsc_khz`.
pub fn power_on(id: u32, tsc_khz: u32) -> Vcpu {
  claim result.id == id and result.timer.tsc_khz == tsc_khz
  claim never allocates

  Vcpu {
    id,
    general: general.power_on,
    control: control.power_on,
    vector: vector.power_on,
    timer: timer.power_on(tsc_khz),
  }
}

// Returns a snapshot with each section at its current version. Every field counts as saved.
pub fn save(vcpu: Vcpu, host: HostSecret) -> [u8; snapshot_size] {
  claim is_genuine(result[..], host) and holds(result[..], vcpu)
  claim has_versions(result[..], current_versions) and fits(result[..])
  claim origins_of(result[..]) == current_versions
  claim never allocates

  write(vcpu, current_versions, host)
}

// Where each section begins in a snapshot at the current versions.
const general_at = envelope.header_size
const control_at = general_at + envelope.section_overhead + general.size
const vector_at = control_at + envelope.section_overhead + control.size
const timer_at = vector_at + envelope.section_overhead + vector.size

// Writes a snapshot at the current versions. Each section also stores its origin, which is the
// version that it was first saved at, and so says which of its fields an upgrade filled in.
internal fn write(vcpu: Vcpu, origins: Versions, host: HostSecret) -> [u8; snapshot_size] {
  proved require is_upgraded_from(origins, vcpu)
  claim is_genuine(result[..], host) and holds(result[..], vcpu)
  claim has_versions(result[..], current_versions) and fits(result[..])
  claim origins_of(result[..]) == origins

  // Each body depends on the registers and its origin alone, so the secret can't be in one.
  claim body(result[..], :general) == general.encode(vcpu.general, origins.general)[..]
  claim body(result[..], :control) == control.encode(vcpu.control, origins.control)[..]
  claim body(result[..], :vector) == vector.encode(vcpu.vector, origins.vector)[..]
  claim body(result[..], :timer) == timer.encode(vcpu.timer, origins.timer)[..]

  general_body = general.encode(vcpu.general, origins.general)
  control_body = control.encode(vcpu.control, origins.control)
  vector_body = vector.encode(vcpu.vector, origins.vector)
  timer_body = timer.encode(vcpu.timer, origins.timer)

  var out = [u8(0); snapshot_size]
  var at: Size = envelope.header_size
  write_header(edit out, vcpu.id)
  write_section(edit out, edit at, :general, general.version, general_body, host)
  write_section(edit out, edit at, :control, control.version, control_body, host)
  write_section(edit out, edit at, :vector, vector.version, vector_body, host)
  write_section(edit out, edit at, :timer, timer.version, timer_body, host)

  // Each section is still as it was written, once the later ones have been.
  prove out.load_le32(4) == vcpu.id
  prove start(out[..], :control) == control_at
  prove start(out[..], :vector) == vector_at
  prove start(out[..], :timer) == timer_at
  prove version_at(out[..], general_at) == general.version
  prove version_at(out[..], control_at) == control.version
  prove version_at(out[..], vector_at) == vector.version
  prove body_at(out[..], general_at) == general_body[..]
  prove body_at(out[..], control_at) == control_body[..]
  prove body_at(out[..], vector_at) == vector_body[..]
  out
}

// Returns the vCPU that a snapshot holds. An older section is upgraded one version at a time, and
// the fields that it lacked get what `power_on` gives them. A refusal leaves nothing behind.
pub fn load(snapshot: [u8], host: HostSecret) -> Vcpu fails Refusal {
  claim succeeds == (is_genuine(snapshot, host) and fits(snapshot))
  claim if succeeds {
    holds(snapshot, result) and is_upgraded_from(origins_of(snapshot), result)
  }

  claim if fails refusal { first_fault(snapshot, host) == refusal }
  claim never allocates

  decode(envelope.verify(snapshot, host))
}

fn decode(saved: Contents) -> Vcpu fails Refusal {
  Vcpu {
    id: saved.id,
    general: general.decode(saved.general),
    control: control.decode(saved.control),
    vector: vector.decode(saved.vector),
    timer: timer.decode(saved.timer),
  }
}

fn read_origins(saved: Contents) -> Versions {
  Versions {
    general: general.origin(saved.general),
    control: control.origin(saved.control),
    vector: vector.origin(saved.vector),
    timer: timer.origin(saved.timer),
  }
}

// Rewrites a snapshot at the current versions, for keeping. A field that was never saved still
// counts as that. It refuses whatever `load` does.
pub fn upgrade(snapshot: [u8], host: HostSecret) -> [u8; snapshot_size] fails Refusal {
  claim succeeds == (is_genuine(snapshot, host) and fits(snapshot))
  claim if succeeds { has_versions(result[..], current_versions) }
  claim if succeeds {
    result == write(load(snapshot, host), origins_of(snapshot), host)
  }

  claim if fails refusal { first_fault(snapshot, host) == refusal }
  claim never allocates

  saved = envelope.verify(snapshot, host)
  write(decode(saved), read_origins(saved), host)
}

// Rewrites a snapshot so that the previous release loads it. A section that was first saved at a
// version which that release reads goes back to that version, so a field that was never saved still
// counts as that. It refuses whatever `load` does, and then a vCPU that would lose state.
pub fn roll_back(snapshot: [u8], host: HostSecret) -> RolledBack fails Refusal | WouldLoseState {
  claim if load(snapshot, host) fails refusal { fails Refusal(same) and same == refusal }
  claim if load(snapshot, host) returns vcpu {
    match first_with_new_state(vcpu) {
      some(section) => fails WouldLoseState(lost) and lost.section == section
      none => succeeds and holds(result.bytes(), vcpu)
    }
  }

  claim if succeeds {
    is_genuine(result.bytes(), host) and is_cut_back(snapshot, result.bytes())
  }

  claim never allocates

  saved = envelope.verify(snapshot, host)
  vcpu = decode(saved)
  old_general = general.rolled_back(saved.general, vcpu.general)
    else fail WouldLoseState { section: :general }
  old_control = control.rolled_back(saved.control, vcpu.control)
    else fail WouldLoseState { section: :control }
  old_vector = vector.rolled_back(saved.vector, vcpu.vector)
    else fail WouldLoseState { section: :vector }
  old_timer = timer.rolled_back(saved.timer)
  write_previous(saved.id, [old_general, old_control, old_vector, old_timer], host)
}

// Frames and tags four sections, which are given in the order that they're stored.
fn write_previous(id: u32, sections: [Untagged; 4], host: HostSecret) -> RolledBack {
  proved require sections[0].body.size
      + sections[1].body.size
      + sections[2].body.size
      + sections[3].body.size
    <= previous_bodies_size
  claim is_genuine(result.bytes(), host) and result.bytes().le32(4) == id
  claim has_section(result.bytes(), :general, sections[0])
  claim has_section(result.bytes(), :control, sections[1])
  claim has_section(result.bytes(), :vector, sections[2])
  claim has_section(result.bytes(), :timer, sections[3])

  var out = [u8(0); previous_size]
  var at: Size = envelope.header_size
  write_header(edit out, id)
  write_section(edit out, edit at, :general, sections[0].version, sections[0].body, host)
  write_section(edit out, edit at, :control, sections[1].version, sections[1].body, host)
  write_section(edit out, edit at, :vector, sections[2].version, sections[2].body, host)
  write_section(edit out, edit at, :timer, sections[3].version, sections[3].body, host)
  RolledBack { buffer: out, size: at }
}

// Tells which fields were saved, and which hold what `power_on` gives them only because an upgrade
// filled them in. It refuses whatever `load` does.
pub fn saved_fields(snapshot: [u8], host: HostSecret) -> SavedFields fails Refusal {
  claim succeeds == (is_genuine(snapshot, host) and fits(snapshot))
  claim if succeeds { result.origins == origins_of(snapshot) }
  claim if fails refusal { first_fault(snapshot, host) == refusal }
  claim never allocates

  saved = envelope.verify(snapshot, host)
  _ = decode(saved)
  SavedFields { origins: read_origins(saved) }
}

// Checks a snapshot's tags, and returns its sections' versions, even if they're too new to load.
pub fn versions(snapshot: [u8], host: HostSecret) -> Versions fails Refusal {
  claim succeeds == is_genuine(snapshot, host)
  claim if succeeds { has_versions(snapshot, result) }
  claim if fails refusal { envelope.first_fault(snapshot, host) == refusal }
  claim never allocates

  saved = envelope.verify(snapshot, host)
  Versions {
    general: saved.general.version,
    control: saved.control.version,
    vector: saved.vector.version,
    timer: saved.timer.version,
  }
}

// The fault that's reported. Any in the framing or tags comes before any about a version.
spec fn first_fault(snapshot: [u8], host: HostSecret) -> Refusal? {
  envelope.first_fault(snapshot, host)
    else schema_fault(snapshot, :general, current_versions.general)
    else schema_fault(snapshot, :control, current_versions.control)
    else schema_fault(snapshot, :vector, current_versions.vector)
    else schema_fault(snapshot, :timer, current_versions.timer)
}

spec fn schema_fault(snapshot: [u8], section: Section, newest: u16) -> Refusal? {
  saved_at = version(snapshot, section)
  if saved_at > newest { return :too_new(section, saved_at) }
  if not section_fits(snapshot, section) { return :malformed(section) }
  none
}

// Whether each section is one that a host could have written.
spec fn fits(snapshot: [u8]) -> Bool {
  section_fits(snapshot, :general)
    and section_fits(snapshot, :control)
    and section_fits(snapshot, :vector)
    and section_fits(snapshot, :timer)
}

spec fn section_fits(snapshot: [u8], section: Section) -> Bool {
  match section {
    :general => general.fits(body(snapshot, section), version(snapshot, section))
    :control => control.fits(body(snapshot, section), version(snapshot, section))
    :vector => vector.fits(body(snapshot, section), version(snapshot, section))
    :timer => timer.fits(body(snapshot, section), version(snapshot, section))
  }
}

// Whether each field of `vcpu` is what the snapshot has for it, or else its documented default.
internal spec fn holds(snapshot: [u8], vcpu: Vcpu) -> Bool {
  snapshot.le32(4) == vcpu.id
    and general.holds(body(snapshot, :general), version(snapshot, :general), vcpu.general)
    and control.holds(body(snapshot, :control), version(snapshot, :control), vcpu.control)
    and vector.holds(body(snapshot, :vector), version(snapshot, :vector), vcpu.vector)
    and timer.holds(body(snapshot, :timer), version(snapshot, :timer), vcpu.timer)
}

// The version that each section was first saved at.
internal spec fn origins_of(snapshot: [u8]) -> Versions {
  Versions {
    general: general.origin_of(body(snapshot, :general), version(snapshot, :general)),
    control: control.origin_of(body(snapshot, :control), version(snapshot, :control)),
    vector: vector.origin_of(body(snapshot, :vector), version(snapshot, :vector)),
    timer: timer.origin_of(body(snapshot, :timer), version(snapshot, :timer)),
  }
}

// Whether those are known versions, and each field that they lacked holds its documented default.
internal spec fn is_upgraded_from(first: Versions, vcpu: Vcpu) -> Bool {
  1 <= first.general <= general.version
    and 1 <= first.control <= control.version
    and 1 <= first.vector <= vector.version
    and 1 <= first.timer <= timer.version
    and general.has_defaults_after(first.general, vcpu.general)
    and control.has_defaults_after(first.control, vcpu.control)
    and vector.has_defaults_after(first.vector, vcpu.vector)
    and timer.has_defaults_after(first.timer, vcpu.timer)
}

// The newest versions that the previous release reads. The claims have their own copy of each
// section's `previous_version`, so that one slip can't change both them and the code.
internal const previous_versions: Versions = Versions {
  general: 2,
  control: 3,
  vector: 3,
  timer: 2,
}

// The first section in which a field that the previous release lacks isn't at its default.
spec fn first_with_new_state(vcpu: Vcpu) -> Section? {
  if not general.has_defaults_after(previous_versions.general, vcpu.general) { return :general }
  if not control.has_defaults_after(previous_versions.control, vcpu.control) { return :control }
  if not vector.has_defaults_after(previous_versions.vector, vcpu.vector) { return :vector }
  none
}

// Whether each section of `older` is the front of the snapshot's. Its version is the origin, or the
// newest that the previous release reads if that's older.
spec fn is_cut_back(snapshot: [u8], older: [u8]) -> Bool {
  first = origins_of(snapshot)
  older.le32(4) == snapshot.le32(4)
    and version(older, :general) == min(first.general, previous_versions.general)
    and version(older, :control) == min(first.control, previous_versions.control)
    and version(older, :vector) == min(first.vector, previous_versions.vector)
    and version(older, :timer) == min(first.timer, previous_versions.timer)
    and body(snapshot, :general).starts_with(body(older, :general))
    and body(snapshot, :control).starts_with(body(older, :control))
    and body(snapshot, :vector).starts_with(body(older, :vector))
    and body(snapshot, :timer).starts_with(body(older, :timer))
}

spec fn has_section(snapshot: [u8], section: Section, expected: Untagged) -> Bool {
  version(snapshot, section) == expected.version and body(snapshot, section) == expected.body
}

spec fn has_versions(snapshot: [u8], expected: Versions) -> Bool {
  version(snapshot, :general) == expected.general
    and version(snapshot, :control) == expected.control
    and version(snapshot, :vector) == expected.vector
    and version(snapshot, :timer) == expected.timer
}

internal spec fn version(snapshot: [u8], section: Section) -> u16 {
  version_at(snapshot, start(snapshot, section))
}

internal spec fn body(snapshot: [u8], section: Section) -> [u8] {
  body_at(snapshot, start(snapshot, section))
}
