// Laws on which fields count as saved.

part of proved

pub proof fn saved_fields_refuses_what_load_does(snapshot: [u8], host: HostSecret) {
  claim if load(snapshot, host) returns _ { saved_fields(snapshot, host) succeeds }
  claim if load(snapshot, host) fails refusal { saved_fields(snapshot, host) fails refusal }
}

// Whatever a caller saves counts as given, even a power-on value or one that came from a load.
pub proof fn save_gives_every_field(vcpu: Vcpu, host: HostSecret, field: Field) {
  claim saved_fields(save(vcpu, host), host).has(field)
}

// A section that an earlier release wrote was saved with exactly the fields of its version.
pub proof fn old_sections_have_their_own_fields(snapshot: [u8], host: HostSecret, field: Field) {
  claim if saved_fields(snapshot, host) returns saved {
    Versions { general: g, control: c, vector: v, timer: t } = versions(snapshot, host)
    match field {
      :id | :registers | :rip | :rflags | :xmm | :tsc | :tsc_khz => saved.has(field)
      :cr0 | :cr2 | :cr3 | :cr4 | :cr8 | :efer => saved.has(field)
      :fs_base | :gs_base | :kernel_gs_base => g > 2 or saved.has(field) == (g == 2)
      :pat => c > 3 or saved.has(field) == (c >= 2)
      :xcr0 | :pkru => c > 3 or saved.has(field) == (c == 3)
      :mxcsr => v > 3 or saved.has(field) == (v >= 2)
      :ymm_high => v > 3 or saved.has(field) == (v == 3)
      :tsc_deadline | :tsc_aux => t > 2 or saved.has(field) == (t == 2)
      :cs | :ds | :es | :fs | :gs | :ss | :tr | :ldtr | :run_state => g > 2 or not saved.has(field)
      :gdtr | :idtr | :msrs => c > 3 or not saved.has(field)
      :dr0 | :dr1 | :dr2 | :dr3 | :dr6 | :dr7 => c > 3 or not saved.has(field)
      :x87 => v > 3 or not saved.has(field)
    }
  }
}

// An upgrade keeps the answer, and a second one changes nothing at all.
pub proof fn upgrade_keeps_saved_fields(snapshot: [u8], host: HostSecret, field: Field) {
  claim if upgrade(snapshot, host) returns upgraded {
    saved_fields(upgraded, host).has(field) == saved_fields(snapshot, host).has(field)
  }

  claim if upgrade(snapshot, host) returns upgraded { upgrade(upgraded, host) == upgraded }

  upgrade_keeps_registers(snapshot, host)
}

// A hypervisor that replaces a field that was never saved loses nothing of the guest's, since that
// field only holds what `power_on` gives it.
pub proof fn unsaved_fields_hold_power_on_values(snapshot: [u8], host: HostSecret, field: Field) {
  claim if load(snapshot, host) returns vcpu {
    saved_fields(snapshot, host).has(field) or was_filled_in(field, vcpu, power_on(0, 0))
  }
}

// Whether a field is one that an upgrade can fill in, and is the same in both.
spec fn was_filled_in(field: Field, vcpu: Vcpu, fresh: Vcpu) -> Bool {
  match field {
    :id | :registers | :rip | :rflags | :xmm | :tsc | :tsc_khz => false
    :cr0 | :cr2 | :cr3 | :cr4 | :cr8 | :efer => false
    :fs_base => vcpu.general.fs_base == fresh.general.fs_base
    :gs_base => vcpu.general.gs_base == fresh.general.gs_base
    :kernel_gs_base => vcpu.general.kernel_gs_base == fresh.general.kernel_gs_base
    :cs => vcpu.general.cs == fresh.general.cs
    :ds => vcpu.general.ds == fresh.general.ds
    :es => vcpu.general.es == fresh.general.es
    :fs => vcpu.general.fs == fresh.general.fs
    :gs => vcpu.general.gs == fresh.general.gs
    :ss => vcpu.general.ss == fresh.general.ss
    :tr => vcpu.general.tr == fresh.general.tr
    :ldtr => vcpu.general.ldtr == fresh.general.ldtr
    :run_state => vcpu.general.run_state == fresh.general.run_state
    :pat => vcpu.control.pat == fresh.control.pat
    :xcr0 => vcpu.control.xcr0 == fresh.control.xcr0
    :pkru => vcpu.control.pkru == fresh.control.pkru
    :gdtr => vcpu.control.gdtr == fresh.control.gdtr
    :idtr => vcpu.control.idtr == fresh.control.idtr
    :dr0 => vcpu.control.dr0 == fresh.control.dr0
    :dr1 => vcpu.control.dr1 == fresh.control.dr1
    :dr2 => vcpu.control.dr2 == fresh.control.dr2
    :dr3 => vcpu.control.dr3 == fresh.control.dr3
    :dr6 => vcpu.control.dr6 == fresh.control.dr6
    :dr7 => vcpu.control.dr7 == fresh.control.dr7
    :msrs => vcpu.control.msrs == fresh.control.msrs
    :mxcsr => vcpu.vector.mxcsr == fresh.vector.mxcsr
    :ymm_high => vcpu.vector.ymm_high == fresh.vector.ymm_high
    :x87 => vcpu.vector.x87 == fresh.vector.x87
    :tsc_deadline => vcpu.timer.tsc_deadline == fresh.timer.tsc_deadline
    :tsc_aux => vcpu.timer.tsc_aux == fresh.timer.tsc_aux
  }
}
