// Laws that involve several of the package's calls.
import ./envelope { body_at, end, start, tag_matches, version_at }
import ./sections/control
import ./sections/general
import ./sections/vector
import ./vcpusnap { Control, Field, General, HostSecret, Section, Timer, Vcpu, Vector, Versions }
import ./vcpusnap { current_versions, load, power_on, save, saved_fields, upgrade, versions }
import ./vcpusnap { is_upgraded_from, origins_of, write }

// A vCPU comes back exactly as it was saved.
pub proof fn reads_back(vcpu: Vcpu, host: HostSecret) {
  claim load(save(vcpu, host), host) == vcpu

  writes_read_back(vcpu, current_versions, host)
}

// A guest can't tell whether its snapshot was upgraded while it was stored.
pub proof fn upgrade_keeps_registers(snapshot: [u8], host: HostSecret) {
  claim if upgrade(snapshot, host) returns upgraded { load(upgraded, host) == load(snapshot, host) }

  if load(snapshot, host) returns vcpu { writes_read_back(vcpu, origins_of(snapshot), host) }
}

// No section comes out of an upgrade at a lower version than it went in.
pub proof fn upgrade_never_lowers(snapshot: [u8], host: HostSecret) {
  claim if upgrade(snapshot, host) returns upgraded {
    before = versions(snapshot, host)
    after = versions(upgraded, host)
    after.general >= before.general
      and after.control >= before.control
      and after.vector >= before.vector
      and after.timer >= before.timer
  }
}

// An upgrade gives each field that it adds the value that `power_on` does. Each arm names only the
// fields that its version had, so it covers any that are added later. The last arm of each match
// fails if an old version has no arm.
pub proof fn upgrade_fills_power_on_values(snapshot: [u8], host: HostSecret, id: u32, khz: u32) {
  spec fresh = power_on(id, khz)

  claim if load(snapshot, host) returns vcpu {
    General { registers, rip, rflags, fs_base, gs_base, kernel_gs_base, .. } = vcpu.general
    match versions(snapshot, host).general {
      1 => vcpu.general == General { ..fresh.general, registers, rip, rflags }
      2 => vcpu.general
        == General { ..fresh.general, registers, rip, rflags, fs_base, gs_base, kernel_gs_base }
      saved_at => saved_at == current_versions.general
    }
  }

  claim if load(snapshot, host) returns vcpu {
    Control { cr0, cr2, cr3, cr4, cr8, efer, pat, xcr0, pkru, .. } = vcpu.control
    match versions(snapshot, host).control {
      1 => vcpu.control == Control { ..fresh.control, cr0, cr2, cr3, cr4, cr8, efer }
      2 => vcpu.control == Control { ..fresh.control, cr0, cr2, cr3, cr4, cr8, efer, pat }
      3 => vcpu.control
        == Control { ..fresh.control, cr0, cr2, cr3, cr4, cr8, efer, pat, xcr0, pkru }
      saved_at => saved_at == current_versions.control
    }
  }

  claim if load(snapshot, host) returns vcpu {
    Vector { xmm, mxcsr, ymm_high, .. } = vcpu.vector
    match versions(snapshot, host).vector {
      1 => vcpu.vector == Vector { ..fresh.vector, xmm }
      2 => vcpu.vector == Vector { ..fresh.vector, xmm, mxcsr }
      3 => vcpu.vector == Vector { ..fresh.vector, xmm, mxcsr, ymm_high }
      saved_at => saved_at == current_versions.vector
    }
  }

  claim if load(snapshot, host) returns vcpu {
    Timer { tsc, tsc_khz, tsc_deadline, tsc_aux, .. } = vcpu.timer
    match versions(snapshot, host).timer {
      1 => vcpu.timer == Timer { ..fresh.timer, tsc, tsc_khz }
      2 => vcpu.timer == Timer { ..fresh.timer, tsc, tsc_khz, tsc_deadline, tsc_aux }
      saved_at => saved_at == current_versions.timer
    }
  }
}

// No snapshot loads with two values for one MSR. All that `save` and `upgrade` write does load, by
// the first two laws, so none is written either.
pub proof fn each_msr_has_one_value(snapshot: [u8], host: HostSecret) {
  claim if load(snapshot, host) returns vcpu {
    listed = vcpu.control.msrs.entries()
    every i in 0..listed.size {
      listed[i].index is not 0x10 | 0x277 | 0x6e0 | 0xc000_0080
        and not (0xc000_0100 <= listed[i].index <= 0xc000_0103)
        and every j in 0..listed.size { i == j or listed[i].index != listed[j].index }
    }
  }
}

// The secret affects nothing in a snapshot but its four tags.
pub proof fn only_tags_depend_on_the_secret(vcpu: Vcpu, host: HostSecret, other: HostSecret) {
  spec one = save(vcpu, host)
  spec two = save(vcpu, other)

  // These ranges are all that lies between the tags.
  claim one[..315] == two[..315]
  claim one[323..3543] == two[323..3543]
  claim one[3551..4180] == two[3551..4180]
  claim one[4188..4222] == two[4188..4222]
}

// ## Which fields were saved

pub proof fn saved_fields_refuses_what_load_does(snapshot: [u8], host: HostSecret) {
  claim if load(snapshot, host) returns _ { saved_fields(snapshot, host) succeeds }
  claim if load(snapshot, host) fails refusal { saved_fields(snapshot, host) fails refusal }
}

// Whatever a caller saves counts as given, even a power-on value or one that came from a load.
pub proof fn save_gives_every_field(vcpu: Vcpu, host: HostSecret, field: Field) {
  claim saved_fields(save(vcpu, host), host).has(field)
}

// A section that an earlier release wrote was saved with exactly the fields of its version.
pub proof fn old_sections_have_their_own_fields(snapshot: [u8], host: HostSecret, field: Field) {
  claim if saved_fields(snapshot, host) returns saved {
    Versions { general: g, control: c, vector: v, timer: t } = versions(snapshot, host)
    match field {
      :id | :registers | :rip | :rflags | :xmm | :tsc | :tsc_khz => saved.has(field)
      :cr0 | :cr2 | :cr3 | :cr4 | :cr8 | :efer => saved.has(field)
      :fs_base | :gs_base | :kernel_gs_base => g > 2 or saved.has(field) == (g == 2)
      :pat => c > 3 or saved.has(field) == (c >= 2)
      :xcr0 | :pkru => c > 3 or saved.has(field) == (c == 3)
      :mxcsr => v > 3 or saved.has(field) == (v >= 2)
      :ymm_high => v > 3 or saved.has(field) == (v == 3)
      :tsc_deadline | :tsc_aux => t > 2 or saved.has(field) == (t == 2)
      :cs | :ds | :es | :fs | :gs | :ss | :tr | :ldtr | :run_state => g > 2 or not saved.has(field)
      :gdtr | :idtr | :msrs => c > 3 or not saved.has(field)
      :dr0 | :dr1 | :dr2 | :dr3 | :dr6 | :dr7 => c > 3 or not saved.has(field)
      :x87 => v > 3 or not saved.has(field)
    }
  }
}

// An upgrade keeps the answer, and a second one changes nothing at all.
pub proof fn upgrade_keeps_saved_fields(snapshot: [u8], host: HostSecret, field: Field) {
  claim if upgrade(snapshot, host) returns upgraded {
    saved_fields(upgraded, host).has(field) == saved_fields(snapshot, host).has(field)
  }

  claim if upgrade(snapshot, host) returns upgraded { upgrade(upgraded, host) == upgraded }

  upgrade_keeps_registers(snapshot, host)
}

// A hypervisor that replaces a field that was never saved loses nothing of the guest's, since that
// field only holds what `power_on` gives it.
pub proof fn unsaved_fields_hold_power_on_values(snapshot: [u8], host: HostSecret, field: Field) {
  claim if load(snapshot, host) returns vcpu {
    saved_fields(snapshot, host).has(field) or was_filled_in(field, vcpu, power_on(0, 0))
  }
}

// Whether a field is one that an upgrade can fill in, and is the same in both.
spec fn was_filled_in(field: Field, vcpu: Vcpu, fresh: Vcpu) -> Bool {
  match field {
    :id | :registers | :rip | :rflags | :xmm | :tsc | :tsc_khz => false
    :cr0 | :cr2 | :cr3 | :cr4 | :cr8 | :efer => false
    :fs_base => vcpu.general.fs_base == fresh.general.fs_base
    :gs_base => vcpu.general.gs_base == fresh.general.gs_base
    :kernel_gs_base => vcpu.general.kernel_gs_base == fresh.general.kernel_gs_base
    :cs => vcpu.general.cs == fresh.general.cs
    :ds => vcpu.general.ds == fresh.general.ds
    :es => vcpu.general.es == fresh.general.es
    :fs => vcpu.general.fs == fresh.general.fs
    :gs => vcpu.general.gs == fresh.general.gs
    :ss => vcpu.general.ss == fresh.general.ss
    :tr => vcpu.general.tr == fresh.general.tr
    :ldtr => vcpu.general.ldtr == fresh.general.ldtr
    :run_state => vcpu.general.run_state == fresh.general.run_state
    :pat => vcpu.control.pat == fresh.control.pat
    :xcr0 => vcpu.control.xcr0 == fresh.control.xcr0
    :pkru => vcpu.control.pkru == fresh.control.pkru
    :gdtr => vcpu.control.gdtr == fresh.control.gdtr
    :idtr => vcpu.control.idtr == fresh.control.idtr
    :dr0 => vcpu.control.dr0 == fresh.control.dr0
    :dr1 => vcpu.control.dr1 == fresh.control.dr1
    :dr2 => vcpu.control.dr2 == fresh.control.dr2
    :dr3 => vcpu.control.dr3 == fresh.control.dr3
    :dr6 => vcpu.control.dr6 == fresh.control.dr6
    :dr7 => vcpu.control.dr7 == fresh.control.dr7
    :msrs => vcpu.control.msrs == fresh.control.msrs
    :mxcsr => vcpu.vector.mxcsr == fresh.vector.mxcsr
    :ymm_high => vcpu.vector.ymm_high == fresh.vector.ymm_high
    :x87 => vcpu.vector.x87 == fresh.vector.x87
    :tsc_deadline => vcpu.timer.tsc_deadline == fresh.timer.tsc_deadline
    :tsc_aux => vcpu.timer.tsc_aux == fresh.timer.tsc_aux
  }
}

// ## What a reader of snapshots can learn
// Each law compares two worlds, in which both the secret and the snapshot's tags may be anything.
// If the same tags match in both, a caller sees the same thing. So all that a call tells of the
// secret is whether tags match, and a near miss looks like any other wrong tag.

pub proof fn load_hides_the_secret(one: [u8], host: HostSecret, two: [u8], other: HostSecret) {
  require are_alike(one, host, two, other)

  claim if load(one, host) returns vcpu { load(two, other) == vcpu }
  claim if load(one, host) fails refusal { load(two, other) fails refusal }

  same_sections(one, two)
  prove envelope.first_fault(one, host) == envelope.first_fault(two, other)
  prove envelope.is_genuine(one, host) == envelope.is_genuine(two, other)
}

pub proof fn versions_hides_the_secret(one: [u8], host: HostSecret, two: [u8], other: HostSecret) {
  require are_alike(one, host, two, other)

  claim if versions(one, host) returns found { versions(two, other) == found }
  claim if versions(one, host) fails refusal { versions(two, other) fails refusal }

  same_sections(one, two)
}

pub proof fn saved_fields_hides_the_secret(
  one: [u8],
  host: HostSecret,
  two: [u8],
  other: HostSecret,
) {
  require are_alike(one, host, two, other)

  claim if saved_fields(one, host) returns saved { identical(saved_fields(two, other), saved) }
  claim if saved_fields(one, host) fails refusal { saved_fields(two, other) fails refusal }

  load_hides_the_secret(one, host, two, other)
  same_sections(one, two)
}

pub proof fn upgrade_hides_the_secret(one: [u8], host: HostSecret, two: [u8], other: HostSecret) {
  require are_alike(one, host, two, other)

  claim if upgrade(one, host) returns upgraded {
    differ_only_in_tags(upgraded[..], upgrade(two, other)[..])
  }

  claim if upgrade(one, host) fails refusal { upgrade(two, other) fails refusal }

  load_hides_the_secret(one, host, two, other)
  same_sections(one, two)
  if load(one, host) returns vcpu {
    writes_differ_only_in_tags(vcpu, origins_of(one), host, other)
  }
}

// The laws above aren't empty. One vCPU that's saved under any two secrets makes two such worlds.
pub proof fn saves_are_alike(vcpu: Vcpu, host: HostSecret, other: HostSecret) {
  claim are_alike(save(vcpu, host)[..], host, save(vcpu, other)[..], other)

  writes_differ_only_in_tags(vcpu, current_versions, host, other)
}

// Whether two snapshots differ only in their tags, and the same ones match under their secrets.
spec fn are_alike(one: [u8], host: HostSecret, two: [u8], other: HostSecret) -> Bool {
  differ_only_in_tags(one, two) and every section: Section {
    tag_matches(one, start(one, section), host) == tag_matches(two, start(one, section), other)
  }
}

spec fn differ_only_in_tags(one: [u8], two: [u8]) -> Bool {
  one.size == two.size and every at in 0..one.size { one[at] == two[at] or is_in_a_tag(one, at) }
}

spec fn is_in_a_tag(snapshot: [u8], at: Int) -> Bool {
  any section: Section {
    tag_end = end(snapshot, start(snapshot, section))
    tag_end - 8 <= at < tag_end
  }
}

// ## Lemmas

proof fn writes_read_back(vcpu: Vcpu, origins: Versions, host: HostSecret) {
  require is_upgraded_from(origins, vcpu)

  claim load(write(vcpu, origins, host), host) == vcpu

  snapshot = write(vcpu, origins, host)
  loaded = load(snapshot, host)
  one_general(body_at(snapshot[..], start(snapshot[..], :general)), loaded.general, vcpu.general)
  one_control(body_at(snapshot[..], start(snapshot[..], :control)), loaded.control, vcpu.control)
  one_vector(body_at(snapshot[..], start(snapshot[..], :vector)), loaded.vector, vcpu.vector)
}

// A body holds only one state.
proof fn one_general(body: [u8], one: General, two: General) {
  require general.holds(body, general.version, one), general.holds(body, general.version, two)

  claim one == two
}

proof fn one_control(body: [u8], one: Control, two: Control) {
  require control.holds(body, control.version, one), control.holds(body, control.version, two)

  claim one == two
}

proof fn one_vector(body: [u8], one: Vector, two: Vector) {
  require vector.holds(body, vector.version, one), vector.holds(body, vector.version, two)

  claim one == two
}

proof fn writes_differ_only_in_tags(
  vcpu: Vcpu,
  origins: Versions,
  host: HostSecret,
  other: HostSecret,
) {
  require is_upgraded_from(origins, vcpu)

  spec one = write(vcpu, origins, host)
  spec two = write(vcpu, origins, other)
  claim differ_only_in_tags(one[..], two[..])

  prove one[..315] == two[..315]
  prove one[323..3543] == two[323..3543]
  prove one[3551..4180] == two[3551..4180]
  prove one[4188..4222] == two[4188..4222]
}

// Tags don't overlap the header or any section's framing or body, so those are the same in both.
proof fn same_sections(one: [u8], two: [u8]) {
  require differ_only_in_tags(one, two)

  claim if one.size >= 8 { one[..8] == two[..8] }
  claim is_same_section(one, two, start(one, :general))
  claim is_same_section(one, two, start(one, :control))
  claim is_same_section(one, two, start(one, :vector))
  claim is_same_section(one, two, start(one, :timer))
}

spec fn is_same_section(one: [u8], two: [u8], at: Int) -> Bool {
  end(one, at) == end(two, at)
    and version_at(one, at) == version_at(two, at)
    and body_at(one, at) == body_at(two, at)
    and if 0 <= at <= one.size - 8 and one.size == two.size {
      one.load_le16(at) == two.load_le16(at)
    }
}
