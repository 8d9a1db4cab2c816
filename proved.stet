// Laws that involve several of the package's calls.
import ./envelope { body_at, end, start, tag_matches, version_at }
import ./sections/control
import ./sections/general
import ./sections/vector
import ./vcpusnap { Control, General, HostSecret, Section, Timer, Vcpu, Vector, Versions }
import ./vcpusnap { current_versions, load, power_on, save, upgrade, versions }
import ./vcpusnap { is_upgraded_from, origins_of, write }

// A vCPU comes back exactly as it was saved.
pub proof fn reads_back(vcpu: Vcpu, host: HostSecret) {
  claim load(save(vcpu, host), host) == vcpu

  writes_read_back(vcpu, current_versions, host)
}

// A guest can't tell whether its snapshot was upgraded while it was stored.
pub proof fn upgrade_keeps_registers(snapshot: [u8], host: HostSecret) {
  claim if upgrade(snapshot, host) returns upgraded { load(upgraded, host) == load(snapshot, host) }

  if load(snapshot, host) returns vcpu { writes_read_back(vcpu, origins_of(snapshot), host) }
}

// No section comes out of an upgrade at a lower version than it went in.
pub proof fn upgrade_never_lowers(snapshot: [u8], host: HostSecret) {
  claim if upgrade(snapshot, host) returns upgraded {
    before = versions(snapshot, host)
    after = versions(upgraded, host)
    after.general >= before.general
      and after.control >= before.control
      and after.vector >= before.vector
      and after.timer >= before.timer
  }
}

// An upgrade gives each field that it adds the value that `power_on` does. Each arm names only the
// fields that its version had, so it covers any that are added later. The last arm of each match
// fails if an old version has no arm.
pub proof fn upgrade_fills_power_on_values(snapshot: [u8], host: HostSecret, id: u32, khz: u32) {
  spec fresh = power_on(id, khz)

  claim if load(snapshot, host) returns vcpu {
    General { registers, rip, rflags, fs_base, gs_base, kernel_gs_base, .. } = vcpu.general
    match versions(snapshot, host).general {
      1 => vcpu.general == General { ..fresh.general, registers, rip, rflags }
      2 => vcpu.general
        == General { ..fresh.general, registers, rip, rflags, fs_base, gs_base, kernel_gs_base }
      saved_at => saved_at == current_versions.general
    }
  }

  claim if load(snapshot, host) returns vcpu {
    Control { cr0, cr2, cr3, cr4, cr8, efer, pat, xcr0, pkru, .. } = vcpu.control
    match versions(snapshot, host).control {
      1 => vcpu.control == Control { ..fresh.control, cr0, cr2, cr3, cr4, cr8, efer }
      2 => vcpu.control == Control { ..fresh.control, cr0, cr2, cr3, cr4, cr8, efer, pat }
      3 => vcpu.control
        == Control { ..fresh.control, cr0, cr2, cr3, cr4, cr8, efer, pat, xcr0, pkru }
      saved_at => saved_at == current_versions.control
    }
  }

  claim if load(snapshot, host) returns vcpu {
    Vector { xmm, mxcsr, ymm_high, .. } = vcpu.vector
    match versions(snapshot, host).vector {
      1 => vcpu.vector == Vector { ..fresh.vector, xmm }
      2 => vcpu.vector == Vector { ..fresh.vector, xmm, mxcsr }
      3 => vcpu.vector == Vector { ..fresh.vector, xmm, mxcsr, ymm_high }
      saved_at => saved_at == current_versions.vector
    }
  }

  claim if load(snapshot, host) returns vcpu {
    Timer { tsc, tsc_khz, tsc_deadline, tsc_aux, .. } = vcpu.timer
    match versions(snapshot, host).timer {
      1 => vcpu.timer == Timer { ..fresh.timer, tsc, tsc_khz }
      2 => vcpu.timer == Timer { ..fresh.timer, tsc, tsc_khz, tsc_deadline, tsc_aux }
      saved_at => saved_at == current_versions.timer
    }
  }
}

// The secret affects nothing in a snapshot but its four tags.
pub proof fn only_tags_depend_on_the_secret(vcpu: Vcpu, host: HostSecret, other: HostSecret) {
  spec one = save(vcpu, host)
  spec two = save(vcpu, other)

  // These ranges are all that lies between the tags.
  claim one[..315] == two[..315]
  claim one[323..3543] == two[323..3543]
  claim one[3551..4180] == two[3551..4180]
  claim one[4188..4222] == two[4188..4222]
}

// ## What a reader of snapshots can learn
// Each law compares two worlds, in which both the secret and the snapshot's tags may be anything.
// If the same tags match in both, a caller sees the same thing. So all that a call tells of the
// secret is whether tags match, and a near miss looks like any other wrong tag.

pub proof fn load_hides_the_secret(one: [u8], host: HostSecret, two: [u8], other: HostSecret) {
  require are_alike(one, host, two, other)

  claim if load(one, host) returns vcpu { load(two, other) == vcpu }
  claim if load(one, host) fails refusal { load(two, other) fails refusal }

  same_sections(one, two)
  prove envelope.first_fault(one, host) == envelope.first_fault(two, other)
  prove envelope.is_genuine(one, host) == envelope.is_genuine(two, other)
}

pub proof fn versions_hides_the_secret(one: [u8], host: HostSecret, two: [u8], other: HostSecret) {
  require are_alike(one, host, two, other)

  claim if versions(one, host) returns found { versions(two, other) == found }
  claim if versions(one, host) fails refusal { versions(two, other) fails refusal }

  same_sections(one, two)
}

pub proof fn upgrade_hides_the_secret(one: [u8], host: HostSecret, two: [u8], other: HostSecret) {
  require are_alike(one, host, two, other)

  claim if upgrade(one, host) returns upgraded {
    differ_only_in_tags(upgraded[..], upgrade(two, other)[..])
  }

  claim if upgrade(one, host) fails refusal { upgrade(two, other) fails refusal }

  load_hides_the_secret(one, host, two, other)
  same_sections(one, two)
  prove origins_of(one) == origins_of(two)
  if load(one, host) returns vcpu {
    writes_differ_only_in_tags(vcpu, origins_of(one), host, other)
  }
}

// The laws above aren't empty. One vCPU that's saved under any two secrets makes two such worlds.
pub proof fn saves_are_alike(vcpu: Vcpu, host: HostSecret, other: HostSecret) {
  claim are_alike(save(vcpu, host)[..], host, save(vcpu, other)[..], other)

  writes_differ_only_in_tags(vcpu, current_versions, host, other)
}

// Whether two snapshots differ only in their tags, and the same ones match under their secrets.
spec fn are_alike(one: [u8], host: HostSecret, two: [u8], other: HostSecret) -> Bool {
  differ_only_in_tags(one, two) and every section: Section {
    tag_matches(one, start(one, section), host) == tag_matches(two, start(one, section), other)
  }
}

spec fn differ_only_in_tags(one: [u8], two: [u8]) -> Bool {
  one.size == two.size and every at in 0..one.size { one[at] == two[at] or is_in_a_tag(one, at) }
}

spec fn is_in_a_tag(snapshot: [u8], at: Int) -> Bool {
  any section: Section {
    tag_end = end(snapshot, start(snapshot, section))
    tag_end - 8 <= at < tag_end
  }
}

// ## Lemmas

proof fn writes_read_back(vcpu: Vcpu, origins: Versions, host: HostSecret) {
  require is_upgraded_from(origins, vcpu)

  claim load(write(vcpu, origins, host), host) == vcpu

  snapshot = write(vcpu, origins, host)
  loaded = load(snapshot, host)
  one_general(body_at(snapshot[..], start(snapshot[..], :general)), loaded.general, vcpu.general)
  one_control(body_at(snapshot[..], start(snapshot[..], :control)), loaded.control, vcpu.control)
  one_vector(body_at(snapshot[..], start(snapshot[..], :vector)), loaded.vector, vcpu.vector)
}

// A body holds only one state.
proof fn one_general(body: [u8], one: General, two: General) {
  require general.holds(body, general.version, one), general.holds(body, general.version, two)

  claim one == two
}

proof fn one_control(body: [u8], one: Control, two: Control) {
  require control.holds(body, control.version, one), control.holds(body, control.version, two)

  claim one == two
}

proof fn one_vector(body: [u8], one: Vector, two: Vector) {
  require vector.holds(body, vector.version, one), vector.holds(body, vector.version, two)

  claim one == two
}

proof fn writes_differ_only_in_tags(
  vcpu: Vcpu,
  origins: Versions,
  host: HostSecret,
  other: HostSecret,
) {
  require is_upgraded_from(origins, vcpu)

  spec one = write(vcpu, origins, host)
  spec two = write(vcpu, origins, other)
  claim differ_only_in_tags(one[..], two[..])

  prove one[..315] == two[..315]
  prove one[323..3543] == two[323..3543]
  prove one[3551..4180] == two[3551..4180]
  prove one[4188..4222] == two[4188..4222]
}

// Tags don't overlap the header or any section's framing or body, so those are the same in both.
proof fn same_sections(one: [u8], two: [u8]) {
  require differ_only_in_tags(one, two)

  claim if one.size >= 8 { one[..8] == two[..8] }
  claim is_same_section(one, two, start(one, :general))
  claim is_same_section(one, two, start(one, :control))
  claim is_same_section(one, two, start(one, :vector))
  claim is_same_section(one, two, start(one, :timer))
}

spec fn is_same_section(one: [u8], two: [u8], at: Int) -> Bool {
  end(one, at) == end(two, at)
    and version_at(one, at) == version_at(two, at)
    and body_at(one, at) == body_at(two, at)
    and if 0 <= at <= one.size - 8 and one.size == two.size {
      one.load_le16(at) == two.load_le16(at)
    }
}
