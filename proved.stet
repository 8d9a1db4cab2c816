// Laws that involve several of the package's calls.
import ./envelope { body_at, end, start, tag_matches, version_at }
import ./sections/control
import ./sections/general
import ./sections/timer
import ./sections/vector
import ./vcpusnap { Control, Field, General, HostSecret, Section, Timer, Vcpu, Vector, Versions }
import ./vcpusnap { current_versions, load, power_on, save, saved_fields, upgrade, versions }
import ./vcpusnap { Refusal, WouldLoseState, roll_back }
import ./vcpusnap { body, holds, is_upgraded_from, origins_of, previous_versions, version, write }

// A vCPU comes back exactly as it was saved.
pub proof fn reads_back(vcpu: Vcpu, host: HostSecret) {
  claim load(save(vcpu, host), host) == vcpu

  writes_read_back(vcpu, current_versions, host)
}

// A guest can't tell whether its snapshot was upgraded while it was stored.
pub proof fn upgrade_keeps_registers(snapshot: [u8], host: HostSecret) {
  claim if upgrade(snapshot, host) returns upgraded { load(upgraded, host) == load(snapshot, host) }

  if load(snapshot, host) returns vcpu { writes_read_back(vcpu, origins_of(snapshot), host) }
}

// No section comes out of an upgrade at a lower version than it went in.
pub proof fn upgrade_never_lowers(snapshot: [u8], host: HostSecret) {
  claim if upgrade(snapshot, host) returns upgraded {
    before = versions(snapshot, host)
    after = versions(upgraded, host)
    after.general >= before.general
      and after.control >= before.control
      and after.vector >= before.vector
      and after.timer >= before.timer
  }
}

// An upgrade gives each field that it adds the value that `power_on` does. Each arm names only the
// fields that its version had, so it covers any that are added later. The last arm of each match
// fails if an old version has no arm.
pub proof fn upgrade_fills_power_on_values(snapshot: [u8], host: HostSecret, id: u32, khz: u32) {
  spec fresh = power_on(id, khz)

  claim if load(snapshot, host) returns vcpu {
    General { registers, rip, rflags, fs_base, gs_base, kernel_gs_base, .. } = vcpu.general
    match versions(snapshot, host).general {
      1 => vcpu.general == General { ..fresh.general, registers, rip, rflags }
      2 => vcpu.general
        == General { ..fresh.general, registers, rip, rflags, fs_base, gs_base, kernel_gs_base }
      saved_at => saved_at == current_versions.general
    }
  }

  claim if load(snapshot, host) returns vcpu {
    Control { cr0, cr2, cr3, cr4, cr8, efer, pat, xcr0, pkru, .. } = vcpu.control
    match versions(snapshot, host).control {
      1 => vcpu.control == Control { ..fresh.control, cr0, cr2, cr3, cr4, cr8, efer }
      2 => vcpu.control == Control { ..fresh.control, cr0, cr2, cr3, cr4, cr8, efer, pat }
      3 => vcpu.control
        == Control { ..fresh.control, cr0, cr2, cr3, cr4, cr8, efer, pat, xcr0, pkru }
      saved_at => saved_at == current_versions.control
    }
  }

  claim if load(snapshot, host) returns vcpu {
    Vector { xmm, mxcsr, ymm_high, .. } = vcpu.vector
    match versions(snapshot, host).vector {
      1 => vcpu.vector == Vector { ..fresh.vector, xmm }
      2 => vcpu.vector == Vector { ..fresh.vector, xmm, mxcsr }
      3 => vcpu.vector == Vector { ..fresh.vector, xmm, mxcsr, ymm_high }
      saved_at => saved_at == current_versions.vector
    }
  }

  claim if load(snapshot, host) returns vcpu {
    Timer { tsc, tsc_khz, tsc_deadline, tsc_aux, .. } = vcpu.timer
    match versions(snapshot, host).timer {
      1 => vcpu.timer == Timer { ..fresh.timer, tsc, tsc_khz }
      2 => vcpu.timer == Timer { ..fresh.timer, tsc, tsc_khz, tsc_deadline, tsc_aux }
      saved_at => saved_at == current_versions.timer
    }
  }
}

// No snapshot loads with two values for one MSR. All that `save` and `upgrade` write does load, by
// the first two laws, so none is written either.
pub proof fn each_msr_has_one_value(snapshot: [u8], host: HostSecret) {
  claim if load(snapshot, host) returns vcpu {
    listed = vcpu.control.msrs.entries()
    every i in 0..listed.size {
      listed[i].index is not 0x10 | 0x277 | 0x6e0 | 0xc000_0080
        and not (0xc000_0100 <= listed[i].index <= 0xc000_0103)
        and every j in 0..listed.size { i == j or listed[i].index != listed[j].index }
    }
  }
}

// ## Which fields were saved

pub proof fn saved_fields_refuses_what_load_does(snapshot: [u8], host: HostSecret) {
  claim if load(snapshot, host) returns _ { saved_fields(snapshot, host) succeeds }
  claim if load(snapshot, host) fails refusal { saved_fields(snapshot, host) fails refusal }
}

// Whatever a caller saves counts as given, even a power-on value or one that came from a load.
pub proof fn save_gives_every_field(vcpu: Vcpu, host: HostSecret, field: Field) {
  claim saved_fields(save(vcpu, host), host).has(field)
}

// A section that an earlier release wrote was saved with exactly the fields of its version.
pub proof fn old_sections_have_their_own_fields(snapshot: [u8], host: HostSecret, field: Field) {
  claim if saved_fields(snapshot, host) returns saved {
    Versions { general: g, control: c, vector: v, timer: t } = versions(snapshot, host)
    match field {
      :id | :registers | :rip | :rflags | :xmm | :tsc | :tsc_khz => saved.has(field)
      :cr0 | :cr2 | :cr3 | :cr4 | :cr8 | :efer => saved.has(field)
      :fs_base | :gs_base | :kernel_gs_base => g > 2 or saved.has(field) == (g == 2)
      :pat => c > 3 or saved.has(field) == (c >= 2)
      :xcr0 | :pkru => c > 3 or saved.has(field) == (c == 3)
      :mxcsr => v > 3 or saved.has(field) == (v >= 2)
      :ymm_high => v > 3 or saved.has(field) == (v == 3)
      :tsc_deadline | :tsc_aux => t > 2 or saved.has(field) == (t == 2)
      :cs | :ds | :es | :fs | :gs | :ss | :tr | :ldtr | :run_state => g > 2 or not saved.has(field)
      :gdtr | :idtr | :msrs => c > 3 or not saved.has(field)
      :dr0 | :dr1 | :dr2 | :dr3 | :dr6 | :dr7 => c > 3 or not saved.has(field)
      :x87 => v > 3 or not saved.has(field)
    }
  }
}

// An upgrade keeps the answer, and a second one changes nothing at all.
pub proof fn upgrade_keeps_saved_fields(snapshot: [u8], host: HostSecret, field: Field) {
  claim if upgrade(snapshot, host) returns upgraded {
    saved_fields(upgraded, host).has(field) == saved_fields(snapshot, host).has(field)
  }

  claim if upgrade(snapshot, host) returns upgraded { upgrade(upgraded, host) == upgraded }

  upgrade_keeps_registers(snapshot, host)
}

// A hypervisor that replaces a field that was never saved loses nothing of the guest's, since that
// field only holds what `power_on` gives it.
pub proof fn unsaved_fields_hold_power_on_values(snapshot: [u8], host: HostSecret, field: Field) {
  claim if load(snapshot, host) returns vcpu {
    saved_fields(snapshot, host).has(field) or was_filled_in(field, vcpu, power_on(0, 0))
  }
}

// Whether a field is one that an upgrade can fill in, and is the same in both.
spec fn was_filled_in(field: Field, vcpu: Vcpu, fresh: Vcpu) -> Bool {
  match field {
    :id | :registers | :rip | :rflags | :xmm | :tsc | :tsc_khz => false
    :cr0 | :cr2 | :cr3 | :cr4 | :cr8 | :efer => false
    :fs_base => vcpu.general.fs_base == fresh.general.fs_base
    :gs_base => vcpu.general.gs_base == fresh.general.gs_base
    :kernel_gs_base => vcpu.general.kernel_gs_base == fresh.general.kernel_gs_base
    :cs => vcpu.general.cs == fresh.general.cs
    :ds => vcpu.general.ds == fresh.general.ds
    :es => vcpu.general.es == fresh.general.es
    :fs => vcpu.general.fs == fresh.general.fs
    :gs => vcpu.general.gs == fresh.general.gs
    :ss => vcpu.general.ss == fresh.general.ss
    :tr => vcpu.general.tr == fresh.general.tr
    :ldtr => vcpu.general.ldtr == fresh.general.ldtr
    :run_state => vcpu.general.run_state == fresh.general.run_state
    :pat => vcpu.control.pat == fresh.control.pat
    :xcr0 => vcpu.control.xcr0 == fresh.control.xcr0
    :pkru => vcpu.control.pkru == fresh.control.pkru
    :gdtr => vcpu.control.gdtr == fresh.control.gdtr
    :idtr => vcpu.control.idtr == fresh.control.idtr
    :dr0 => vcpu.control.dr0 == fresh.control.dr0
    :dr1 => vcpu.control.dr1 == fresh.control.dr1
    :dr2 => vcpu.control.dr2 == fresh.control.dr2
    :dr3 => vcpu.control.dr3 == fresh.control.dr3
    :dr6 => vcpu.control.dr6 == fresh.control.dr6
    :dr7 => vcpu.control.dr7 == fresh.control.dr7
    :msrs => vcpu.control.msrs == fresh.control.msrs
    :mxcsr => vcpu.vector.mxcsr == fresh.vector.mxcsr
    :ymm_high => vcpu.vector.ymm_high == fresh.vector.ymm_high
    :x87 => vcpu.vector.x87 == fresh.vector.x87
    :tsc_deadline => vcpu.timer.tsc_deadline == fresh.timer.tsc_deadline
    :tsc_aux => vcpu.timer.tsc_aux == fresh.timer.tsc_aux
  }
}

// ## Rolling back

// What the previous release's `load` was proved to accept. Its framing and tags are the same.
spec fn previous_release_loads(snapshot: [u8], host: HostSecret) -> Bool {
  envelope.is_genuine(snapshot, host)
    and shape(snapshot, :general) is (1, 144) | (2, 168)
    and shape(snapshot, :control) is (1, 48) | (2, 56) | (3, 68)
    and shape(snapshot, :vector) is (1, 256) | (2, 260) | (3, 516)
    and shape(snapshot, :timer) is (1, 12) | (2, 24)
}

// A section's version, and the size of its body.
spec fn shape(snapshot: [u8], section: Section) -> (u16, Int) {
  (version(snapshot, section), body(snapshot, section).size)
}

pub proof fn previous_release_loads_every_rollback(snapshot: [u8], host: HostSecret) {
  claim if roll_back(snapshot, host) returns older { previous_release_loads(older.bytes(), host) }
}

// Nothing gets fresh tags unless all four of its own match.
pub proof fn only_genuine_snapshots_roll_back(snapshot: [u8], host: HostSecret) {
  claim if roll_back(snapshot, host) returns _ { envelope.is_genuine(snapshot, host) }
}

// A guest can't tell whether its snapshot was rolled back, or upgraded again after that.
pub proof fn roll_back_keeps_registers(snapshot: [u8], host: HostSecret) {
  claim if roll_back(snapshot, host) returns older {
    load(older.bytes(), host) == load(snapshot, host)
      and load(upgrade(older.bytes(), host), host) == load(snapshot, host)
  }

  if roll_back(snapshot, host) returns older {
    snapshot_settles_vcpu(older.bytes(), load(older.bytes(), host), load(snapshot, host))
    upgrade_keeps_registers(older.bytes(), host)
  }
}

// A field that an upgrade filled in never comes to count as saved. One that was saved still does,
// if the previous release has it.
pub proof fn roll_back_keeps_saved_fields(snapshot: [u8], host: HostSecret, field: Field) {
  spec is_new = field is :cs | :ds | :es | :fs | :gs | :ss | :tr | :ldtr | :run_state
    or field is :gdtr | :idtr | :dr0 | :dr1 | :dr2 | :dr3 | :dr6 | :dr7 | :msrs | :x87

  claim if roll_back(snapshot, host) returns older {
    saved_fields(older.bytes(), host).has(field)
      == (saved_fields(snapshot, host).has(field) and not is_new)
  }
}

// So a mixed store can be rolled back, and rolled back twice.
pub proof fn roll_back_leaves_old_snapshots_alone(snapshot: [u8], host: HostSecret) {
  require previous_release_loads(snapshot, host)

  claim roll_back(snapshot, host).bytes() == snapshot

  contents_settle_snapshot(roll_back(snapshot, host).bytes(), snapshot, host)
}

pub proof fn roll_back_undoes_an_upgrade(snapshot: [u8], host: HostSecret) {
  require previous_release_loads(snapshot, host)

  claim roll_back(upgrade(snapshot, host), host).bytes() == snapshot

  upgrade_keeps_registers(snapshot, host)
  older = roll_back(upgrade(snapshot, host), host)
  vcpu_settles_contents(older.bytes(), snapshot, load(snapshot, host))
  contents_settle_snapshot(older.bytes(), snapshot, host)
}

// ## What a reader of snapshots can learn
// Each law compares two worlds, in which both the secret and the snapshot's tags may be anything.
// If the same tags match in both, a caller sees the same thing. So all that a call tells of the
// secret is whether tags match, and a near miss looks like any other wrong tag.

pub proof fn load_hides_the_secret(one: [u8], host: HostSecret, two: [u8], other: HostSecret) {
  require are_alike(one, host, two, other)

  claim if load(one, host) returns vcpu { load(two, other) == vcpu }
  claim if load(one, host) fails refusal { load(two, other) fails refusal }

  tags_overlap_nothing(one, two)
  prove envelope.first_fault(one, host) == envelope.first_fault(two, other)
  prove envelope.is_genuine(one, host) == envelope.is_genuine(two, other)
}

pub proof fn versions_hides_the_secret(one: [u8], host: HostSecret, two: [u8], other: HostSecret) {
  require are_alike(one, host, two, other)

  claim if versions(one, host) returns found { versions(two, other) == found }
  claim if versions(one, host) fails refusal { versions(two, other) fails refusal }

  tags_overlap_nothing(one, two)
}

pub proof fn saved_fields_hides_the_secret(
  one: [u8],
  host: HostSecret,
  two: [u8],
  other: HostSecret,
) {
  require are_alike(one, host, two, other)

  claim if saved_fields(one, host) returns saved { identical(saved_fields(two, other), saved) }
  claim if saved_fields(one, host) fails refusal { saved_fields(two, other) fails refusal }

  load_hides_the_secret(one, host, two, other)
  tags_overlap_nothing(one, two)
}

pub proof fn upgrade_hides_the_secret(one: [u8], host: HostSecret, two: [u8], other: HostSecret) {
  require are_alike(one, host, two, other)

  claim if upgrade(one, host) returns upgraded {
    differ_only_in_tags(upgraded[..], upgrade(two, other)[..])
  }

  claim if upgrade(one, host) fails refusal { upgrade(two, other) fails refusal }

  load_hides_the_secret(one, host, two, other)
  tags_overlap_nothing(one, two)
  if load(one, host) returns vcpu {
    writes_differ_only_in_tags(vcpu, origins_of(one), host, other)
  }
}

pub proof fn roll_back_hides_the_secret(one: [u8], host: HostSecret, two: [u8], other: HostSecret) {
  require are_alike(one, host, two, other)

  claim if roll_back(one, host) returns older {
    differ_only_in_tags(older.bytes(), roll_back(two, other).bytes())
  }

  claim if roll_back(one, host) fails Refusal(refusal) {
    roll_back(two, other) fails Refusal(same) and same == refusal
  }

  claim if roll_back(one, host) fails WouldLoseState(lost) {
    roll_back(two, other) fails WouldLoseState(same) and same == lost
  }

  load_hides_the_secret(one, host, two, other)
  tags_overlap_nothing(one, two)
  if roll_back(one, host) returns older {
    contents_settle_all_but_tags(older.bytes(), host, roll_back(two, other).bytes(), other)
  }
}

// The secret affects nothing that `save` writes but the four tags. This also shows that the laws
// above aren't empty, since one vCPU that's saved under any two secrets makes two such worlds.
pub proof fn saves_are_alike(vcpu: Vcpu, host: HostSecret, other: HostSecret) {
  claim are_alike(save(vcpu, host)[..], host, save(vcpu, other)[..], other)

  writes_differ_only_in_tags(vcpu, current_versions, host, other)
}

// Whether two snapshots differ only in their tags, and the same ones match under their secrets.
spec fn are_alike(one: [u8], host: HostSecret, two: [u8], other: HostSecret) -> Bool {
  differ_only_in_tags(one, two) and every section: Section {
    tag_matches(one, start(one, section), host) == tag_matches(two, start(one, section), other)
  }
}

spec fn differ_only_in_tags(one: [u8], two: [u8]) -> Bool {
  one.size == two.size and every at in 0..one.size { one[at] == two[at] or is_in_a_tag(one, at) }
}

spec fn is_in_a_tag(snapshot: [u8], at: Int) -> Bool {
  any section: Section {
    tag_end = end(snapshot, start(snapshot, section))
    tag_end - 8 <= at < tag_end
  }
}

// ## Lemmas

proof fn writes_read_back(vcpu: Vcpu, origins: Versions, host: HostSecret) {
  require is_upgraded_from(origins, vcpu)

  claim load(write(vcpu, origins, host), host) == vcpu

  snapshot = write(vcpu, origins, host)
  snapshot_settles_vcpu(snapshot[..], load(snapshot, host), vcpu)
}

// A snapshot holds only one vCPU.
proof fn snapshot_settles_vcpu(snapshot: [u8], one: Vcpu, two: Vcpu) {
  require holds(snapshot, one), holds(snapshot, two)

  claim one == two

  body_settles_control(
    body(snapshot, :control),
    version(snapshot, :control),
    one.control,
    two.control,
  )
  body_settles_vector(body(snapshot, :vector), version(snapshot, :vector), one.vector, two.vector)
}

proof fn body_settles_control(bytes: [u8], saved_at: u16, one: Control, two: Control) {
  require control.holds(bytes, saved_at, one), control.holds(bytes, saved_at, two)

  claim one == two
}

proof fn body_settles_vector(bytes: [u8], saved_at: u16, one: Vector, two: Vector) {
  require vector.holds(bytes, saved_at, one), vector.holds(bytes, saved_at, two)

  claim one == two
}

// A vCPU has only one body at each of the previous release's versions.
proof fn vcpu_settles_contents(one: [u8], two: [u8], vcpu: Vcpu) {
  require holds(one, vcpu), holds(two, vcpu)
  require version(one, :general) == version(two, :general) <= previous_versions.general
  require version(one, :control) == version(two, :control) <= previous_versions.control
  require version(one, :vector) == version(two, :vector) <= previous_versions.vector
  require version(one, :timer) == version(two, :timer) <= previous_versions.timer

  claim have_same_contents(one, two)

  general_settles_body(
    body(one, :general),
    body(two, :general),
    version(one, :general),
    vcpu.general,
  )
  control_settles_body(
    body(one, :control),
    body(two, :control),
    version(one, :control),
    vcpu.control,
  )
  vector_settles_body(body(one, :vector), body(two, :vector), version(one, :vector), vcpu.vector)
  timer_settles_body(body(one, :timer), body(two, :timer), version(one, :timer), vcpu.timer)
}

proof fn general_settles_body(one: [u8], two: [u8], saved_at: u16, state: General) {
  require saved_at <= previous_versions.general
  require general.holds(one, saved_at, state), general.holds(two, saved_at, state)

  claim one == two
}

proof fn control_settles_body(one: [u8], two: [u8], saved_at: u16, state: Control) {
  require saved_at <= previous_versions.control
  require control.holds(one, saved_at, state), control.holds(two, saved_at, state)

  claim one == two
}

proof fn vector_settles_body(one: [u8], two: [u8], saved_at: u16, state: Vector) {
  require saved_at <= previous_versions.vector
  require vector.holds(one, saved_at, state), vector.holds(two, saved_at, state)

  claim one == two

  bank_settles_bytes(one, two, 0, state.xmm)

  // Version 3 added `ymm_high`, after version 2's 260 bytes.
  if saved_at >= 3 { bank_settles_bytes(one, two, 260, state.ymm_high) }
}

proof fn bank_settles_bytes(one: [u8], two: [u8], at: Int, bank: vector.Bank) {
  require vector.has_bank(one, at, bank), vector.has_bank(two, at, bank)

  claim every k in at..at + 256 { one[k] == two[k] } by {
    spec i = (k - at) / 16
    prove bank[i].low == one.load_le64(at + 16 * i)
  }
}

proof fn timer_settles_body(one: [u8], two: [u8], saved_at: u16, state: Timer) {
  require saved_at <= previous_versions.timer
  require timer.holds(one, saved_at, state), timer.holds(two, saved_at, state)

  claim one == two
}

proof fn writes_differ_only_in_tags(
  vcpu: Vcpu,
  origins: Versions,
  host: HostSecret,
  other: HostSecret,
) {
  require is_upgraded_from(origins, vcpu)

  spec one = write(vcpu, origins, host)
  spec two = write(vcpu, origins, other)
  claim differ_only_in_tags(one[..], two[..])

  contents_settle_all_but_tags(one[..], host, two[..], other)
}

// The id, the sections and the secret settle every byte of a snapshot.
proof fn contents_settle_snapshot(one: [u8], two: [u8], host: HostSecret) {
  require envelope.is_genuine(one, host), envelope.is_genuine(two, host)
  require have_same_contents(one, two)

  claim one == two

  contents_settle_tagged_section(one, two, start(one, :general), :general, host)
  contents_settle_tagged_section(one, two, start(one, :control), :control, host)
  contents_settle_tagged_section(one, two, start(one, :vector), :vector, host)
  contents_settle_tagged_section(one, two, start(one, :timer), :timer, host)
}

proof fn contents_settle_tagged_section(
  one: [u8],
  two: [u8],
  at: Int,
  section: Section,
  host: HostSecret,
) {
  require envelope.is_tagged(one, at, section, host), envelope.is_tagged(two, at, section, host)
  require version_at(one, at) == version_at(two, at), body_at(one, at) == body_at(two, at)
  require one[..at] == two[..at]

  claim end(one, at) == end(two, at) and one[..end(one, at)] == two[..end(one, at)]
}

proof fn contents_settle_section_up_to_tag(one: [u8], two: [u8], at: Int) {
  require 0 <= at, end(one, at) <= one.size, end(two, at) <= two.size
  require one.load_le16(at) == two.load_le16(at)
  require version_at(one, at) == version_at(two, at), body_at(one, at) == body_at(two, at)

  claim end(one, at) == end(two, at) and one[at..end(one, at) - 8] == two[at..end(one, at) - 8]
}

// Under any two secrets, the id and the sections settle every byte but the tags.
proof fn contents_settle_all_but_tags(one: [u8], host: HostSecret, two: [u8], other: HostSecret) {
  require envelope.is_genuine(one, host), envelope.is_genuine(two, other)
  require have_same_contents(one, two)

  claim differ_only_in_tags(one, two)

  contents_settle_section_up_to_tag(one, two, start(one, :general))
  contents_settle_section_up_to_tag(one, two, start(one, :control))
  contents_settle_section_up_to_tag(one, two, start(one, :vector))

  // The header and these are all but the tags.
  contents_settle_section_up_to_tag(one, two, start(one, :timer))
}

// Whether two snapshots have the same id, and the same version and body in each section.
spec fn have_same_contents(one: [u8], two: [u8]) -> Bool {
  one.le32(4) == two.le32(4) and every section: Section {
    version(one, section) == version(two, section) and body(one, section) == body(two, section)
  }
}

// Tags don't overlap the header or any section's framing or body, so those are the same in both.
proof fn tags_overlap_nothing(one: [u8], two: [u8]) {
  require differ_only_in_tags(one, two)

  claim if one.size >= 8 { one[..8] == two[..8] }
  claim agree_on_section_at(one, two, start(one, :general))
  claim agree_on_section_at(one, two, start(one, :control))
  claim agree_on_section_at(one, two, start(one, :vector))
  claim agree_on_section_at(one, two, start(one, :timer))
}

spec fn agree_on_section_at(one: [u8], two: [u8], at: Int) -> Bool {
  end(one, at) == end(two, at)
    and version_at(one, at) == version_at(two, at)
    and body_at(one, at) == body_at(two, at)
    and if 0 <= at <= one.size - 8 and one.size == two.size {
      one.load_le16(at) == two.load_le16(at)
    }
}
