// Saves a virtual CPU's registers as a snapshot whose sections are versioned and tagged.
//
//     host = vcpusnap.HostSecret(key)
//     snapshot = vcpusnap.save(vcpu, host)
//     same = vcpusnap.load(snapshot, host)

pub module

// This file has all that a caller can use. The parts have private steps and the claims' terms.
part encoding, specs

// These cover the modules below too, so no snapshot can crash or hang the host that reads it.
must not panic
must terminate

import ./envelope { Contents, Untagged, write_header, write_section }
import ./envelope { body_at, is_genuine, start, version_at }
import ./host_secret
import ./sections/control
import ./sections/fields
import ./sections/general
import ./sections/msrs
import ./sections/timer
import ./sections/vector

// The secret that a host tags its snapshots with. Make one with `HostSecret(bytes)`.
pub type HostSecret = host_secret.HostSecret

// The failure of `HostSecret(bytes)`, when it isn't given exactly 16 bytes.
pub type WrongSecretSize = host_secret.WrongSecretSize

// One of a snapshot's four parts: `general`, `control`, `vector` or `timer`.
pub type Section = envelope.Section

// Why a snapshot was refused. It's safe to log.
pub type Refusal = envelope.Refusal

// The registers that each section holds. No field has a default, so a program that forgets one
// doesn't compile.
pub type General = general.General
pub type Control = control.Control
pub type Vector = vector.Vector
pub type Timer = timer.Timer

// The parts of those registers, which have no defaults either.
pub type Segment = general.Segment
pub type SegmentWithoutBase = general.SegmentWithoutBase
pub type RunState = general.RunState
pub type DescriptorTable = control.DescriptorTable
pub type X87 = vector.X87
pub type X87Register = vector.X87Register
pub type Msr = msrs.Msr

// Up to 256 MSRs in order, with one value for each. Make one with `MsrList(entries)`.
pub type MsrList = msrs.MsrList

// The failure of `MsrList(entries)`, which gives the index of the first entry that's at fault.
pub type MsrFault = msrs.MsrFault

// The state of one x86-64 virtual CPU. `id` says which of its machine's CPUs it is.
pub data Vcpu { id: u32, general: General, control: Control, vector: Vector, timer: Timer }

// The schema version of each section. They advance separately.
pub data Versions { general: u16, control: u16, vector: u16, timer: u16 }

// The name of a field of a `Vcpu` or of one of its sections, such as `:cs` or `:pat`.
pub type Field = fields.Field

// Which fields a snapshot was saved with. An upgrade filled in the others.
pub type SavedFields { origins: Versions }

pub fn SavedFields.has(self, field: Field) -> Bool {
  claim never allocates

  field.added_in <= match field.section {
    :general => @origins.general
    :control => @origins.control
    :vector => @origins.vector
    :timer => @origins.timer
  }
}

// The versions that `save` writes, which are the newest that `load` reads.
pub const current_versions: Versions = Versions {
  general: general.version,
  control: control.version,
  vector: vector.version,
  timer: timer.version,
}

const bodies_size = general.size + control.size + vector.size + timer.size

// The size in bytes of every snapshot that `save` or `upgrade` writes.
pub const snapshot_size = envelope.header_size + 4 * envelope.section_overhead + bodies_size

const previous_bodies_size =
  general.previous_size + control.previous_size + vector.previous_size + timer.previous_size

const previous_size = envelope.header_size + 4 * envelope.section_overhead + previous_bodies_size

// A snapshot for the previous release. Its size depends on its sections' versions, so it's the
// front of an array, which needs no heap.
pub type RolledBack { buffer: [u8; previous_size], size: Size } where size <= previous_size

// Returns the snapshot, to store or send.
pub fn RolledBack.bytes(self) -> [u8] { @buffer[..@size] }

// A section has state that the previous release has no place for. It's safe to log.
pub data WouldLoseState { section: Section }

WouldLoseState is Shown {
  fn text(self) -> Text {
    "the {@section.name} section has state that the previous release can't hold"
  }
}

// Returns a CPU that hasn't run, whose time-stamp counter counts at `tsc_khz`.
pub fn power_on(id: u32, tsc_khz: u32) -> Vcpu {
  claim result.id == id and result.timer.tsc_khz == tsc_khz
  claim never allocates

  Vcpu {
    id,
    general: general.power_on,
    control: control.power_on,
    vector: vector.power_on,
    timer: timer.power_on(tsc_khz),
  }
}

// Returns a snapshot with each section at its current version. Every field counts as saved.
pub fn save(vcpu: Vcpu, host: HostSecret) -> [u8; snapshot_size] {
  claim is_genuine(result[..], host) and holds(result[..], vcpu)
  claim has_versions(result[..], current_versions) and fits(result[..])
  claim origins_of(result[..]) == current_versions
  claim never allocates

  write(vcpu, current_versions, host)
}

// Returns the vCPU that a snapshot holds. An older section is upgraded one version at a time, and
// the fields that it lacked get what `power_on` gives them. A refusal leaves nothing behind.
pub fn load(snapshot: [u8], host: HostSecret) -> Vcpu fails Refusal {
  claim succeeds == (is_genuine(snapshot, host) and fits(snapshot))
  claim if succeeds {
    holds(snapshot, result) and is_upgraded_from(origins_of(snapshot), result)
  }

  claim if fails refusal { first_fault(snapshot, host) == refusal }
  claim never allocates

  decode(envelope.verify(snapshot, host))
}

// Rewrites a snapshot at the current versions, for keeping. A field that was never saved still
// counts as that. It refuses whatever `load` does.
pub fn upgrade(snapshot: [u8], host: HostSecret) -> [u8; snapshot_size] fails Refusal {
  claim succeeds == (is_genuine(snapshot, host) and fits(snapshot))
  claim if succeeds { has_versions(result[..], current_versions) }
  claim if succeeds {
    result == write(load(snapshot, host), origins_of(snapshot), host)
  }

  claim if fails refusal { first_fault(snapshot, host) == refusal }
  claim never allocates

  saved = envelope.verify(snapshot, host)
  write(decode(saved), read_origins(saved), host)
}

// Rewrites a snapshot so that the previous release loads it. A section that was first saved at a
// version which that release reads goes back to that version, so a field that was never saved still
// counts as that. It refuses whatever `load` does, and then a vCPU that would lose state.
pub fn roll_back(snapshot: [u8], host: HostSecret) -> RolledBack fails Refusal | WouldLoseState {
  claim if load(snapshot, host) fails refusal { fails Refusal(same) and same == refusal }
  claim if load(snapshot, host) returns vcpu {
    match first_with_new_state(vcpu) {
      some(section) => fails WouldLoseState(lost) and lost.section == section
      none => succeeds and holds(result.bytes(), vcpu)
    }
  }

  claim if succeeds {
    is_genuine(result.bytes(), host) and is_cut_back(snapshot, result.bytes())
  }

  claim never allocates

  saved = envelope.verify(snapshot, host)
  vcpu = decode(saved)
  old_general = general.rolled_back(saved.general, vcpu.general)
    else fail WouldLoseState { section: :general }
  old_control = control.rolled_back(saved.control, vcpu.control)
    else fail WouldLoseState { section: :control }
  old_vector = vector.rolled_back(saved.vector, vcpu.vector)
    else fail WouldLoseState { section: :vector }
  old_timer = timer.rolled_back(saved.timer)
  write_previous(saved.id, [old_general, old_control, old_vector, old_timer], host)
}

// Tells which fields were saved, and which hold what `power_on` gives them only because an upgrade
// filled them in. It refuses whatever `load` does.
pub fn saved_fields(snapshot: [u8], host: HostSecret) -> SavedFields fails Refusal {
  claim succeeds == (is_genuine(snapshot, host) and fits(snapshot))
  claim if succeeds { result.origins == origins_of(snapshot) }
  claim if fails refusal { first_fault(snapshot, host) == refusal }
  claim never allocates

  saved = envelope.verify(snapshot, host)
  _ = decode(saved)
  SavedFields { origins: read_origins(saved) }
}

// Checks a snapshot's tags, and returns its sections' versions, even if they're too new to load.
pub fn versions(snapshot: [u8], host: HostSecret) -> Versions fails Refusal {
  claim succeeds == is_genuine(snapshot, host)
  claim if succeeds { has_versions(snapshot, result) }
  claim if fails refusal { envelope.first_fault(snapshot, host) == refusal }
  claim never allocates

  saved = envelope.verify(snapshot, host)
  Versions {
    general: saved.general.version,
    control: saved.control.version,
    vector: saved.vector.version,
    timer: saved.timer.version,
  }
}
