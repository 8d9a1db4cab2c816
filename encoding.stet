// The private steps behind the package's calls, which write or read all four sections.

part of vcpusnap

// Where each section begins in a snapshot at the current versions.
const general_at = envelope.header_size
const control_at = general_at + envelope.section_overhead + general.size
const vector_at = control_at + envelope.section_overhead + control.size
const timer_at = vector_at + envelope.section_overhead + vector.size

// Writes a snapshot at the current versions. Each section also stores its origin, which is the
// version that it was first saved at, and so says which of its fields an upgrade filled in.
internal fn write(vcpu: Vcpu, origins: Versions, host: HostSecret) -> [u8; snapshot_size] {
  proved require is_upgraded_from(origins, vcpu)
  claim is_genuine(result[..], host) and holds(result[..], vcpu)
  claim has_versions(result[..], current_versions) and fits(result[..])
  claim origins_of(result[..]) == origins

  // Each body depends on the registers and its origin alone, so the secret can't be in one.
  claim body(result[..], :general) == general.encode(vcpu.general, origins.general)[..]
  claim body(result[..], :control) == control.encode(vcpu.control, origins.control)[..]
  claim body(result[..], :vector) == vector.encode(vcpu.vector, origins.vector)[..]
  claim body(result[..], :timer) == timer.encode(vcpu.timer, origins.timer)[..]

  general_body = general.encode(vcpu.general, origins.general)
  control_body = control.encode(vcpu.control, origins.control)
  vector_body = vector.encode(vcpu.vector, origins.vector)
  timer_body = timer.encode(vcpu.timer, origins.timer)

  var out = [u8(0); snapshot_size]
  var at: Size = envelope.header_size
  write_header(edit out, vcpu.id)
  write_section(edit out, edit at, :general, general.version, general_body, host)
  write_section(edit out, edit at, :control, control.version, control_body, host)
  write_section(edit out, edit at, :vector, vector.version, vector_body, host)
  write_section(edit out, edit at, :timer, timer.version, timer_body, host)

  // Each section is still as it was written, once the later ones have been.
  prove out.load_le32(4) == vcpu.id
  prove start(out[..], :control) == control_at
  prove start(out[..], :vector) == vector_at
  prove start(out[..], :timer) == timer_at
  prove version_at(out[..], general_at) == general.version
  prove version_at(out[..], control_at) == control.version
  prove version_at(out[..], vector_at) == vector.version
  prove body_at(out[..], general_at) == general_body[..]
  prove body_at(out[..], control_at) == control_body[..]
  prove body_at(out[..], vector_at) == vector_body[..]
  out
}

// Frames and tags four sections, which are given in the order that they're stored.
fn write_previous(id: u32, sections: [Untagged; 4], host: HostSecret) -> RolledBack {
  proved require sections[0].body.size
      + sections[1].body.size
      + sections[2].body.size
      + sections[3].body.size
    <= previous_bodies_size
  claim is_genuine(result.bytes(), host) and result.bytes().le32(4) == id
  claim has_section(result.bytes(), :general, sections[0])
  claim has_section(result.bytes(), :control, sections[1])
  claim has_section(result.bytes(), :vector, sections[2])
  claim has_section(result.bytes(), :timer, sections[3])

  var out = [u8(0); previous_size]
  var at: Size = envelope.header_size
  write_header(edit out, id)
  write_section(edit out, edit at, :general, sections[0].version, sections[0].body, host)
  write_section(edit out, edit at, :control, sections[1].version, sections[1].body, host)
  write_section(edit out, edit at, :vector, sections[2].version, sections[2].body, host)
  write_section(edit out, edit at, :timer, sections[3].version, sections[3].body, host)
  RolledBack { buffer: out, size: at }
}

fn decode(saved: Contents) -> Vcpu fails Refusal {
  Vcpu {
    id: saved.id,
    general: general.decode(saved.general),
    control: control.decode(saved.control),
    vector: vector.decode(saved.vector),
    timer: timer.decode(saved.timer),
  }
}

fn read_origins(saved: Contents) -> Versions {
  Versions {
    general: general.origin(saved.general),
    control: control.origin(saved.control),
    vector: vector.origin(saved.vector),
    timer: timer.origin(saved.timer),
  }
}
