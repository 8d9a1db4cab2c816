// Laws on saving, loading and upgrading.

part of proved

// A vCPU comes back exactly as it was saved.
pub proof fn reads_back(vcpu: Vcpu, host: HostSecret) {
  claim load(save(vcpu, host), host) == vcpu

  writes_read_back(vcpu, current_versions, host)
}

// A guest can't tell whether its snapshot was upgraded while it was stored.
pub proof fn upgrade_keeps_registers(snapshot: [u8], host: HostSecret) {
  claim if upgrade(snapshot, host) returns upgraded { load(upgraded, host) == load(snapshot, host) }

  if load(snapshot, host) returns vcpu { writes_read_back(vcpu, origins_of(snapshot), host) }
}

// No section comes out of an upgrade at a lower version than it went in.
pub proof fn upgrade_never_lowers(snapshot: [u8], host: HostSecret) {
  claim if upgrade(snapshot, host) returns upgraded {
    before = versions(snapshot, host)
    after = versions(upgraded, host)
    after.general >= before.general
      and after.control >= before.control
      and after.vector >= before.vector
      and after.timer >= before.timer
  }
}

// An upgrade gives each field that it adds the value that `power_on` does. Each arm names only the
// fields that its version had, so it covers any that are added later. The last arm of each match
// fails if an old version has no arm.
pub proof fn upgrade_fills_power_on_values(snapshot: [u8], host: HostSecret, id: u32, khz: u32) {
  spec fresh = power_on(id, khz)

  claim if load(snapshot, host) returns vcpu {
    General { registers, rip, rflags, fs_base, gs_base, kernel_gs_base, .. } = vcpu.general
    match versions(snapshot, host).general {
      1 => vcpu.general == General { ..fresh.general, registers, rip, rflags }
      2 => vcpu.general
        == General { ..fresh.general, registers, rip, rflags, fs_base, gs_base, kernel_gs_base }
      saved_at => saved_at == current_versions.general
    }
  }

  claim if load(snapshot, host) returns vcpu {
    Control { cr0, cr2, cr3, cr4, cr8, efer, pat, xcr0, pkru, .. } = vcpu.control
    match versions(snapshot, host).control {
      1 => vcpu.control == Control { ..fresh.control, cr0, cr2, cr3, cr4, cr8, efer }
      2 => vcpu.control == Control { ..fresh.control, cr0, cr2, cr3, cr4, cr8, efer, pat }
      3 => vcpu.control
        == Control { ..fresh.control, cr0, cr2, cr3, cr4, cr8, efer, pat, xcr0, pkru }
      saved_at => saved_at == current_versions.control
    }
  }

  claim if load(snapshot, host) returns vcpu {
    Vector { xmm, mxcsr, ymm_high, .. } = vcpu.vector
    match versions(snapshot, host).vector {
      1 => vcpu.vector == Vector { ..fresh.vector, xmm }
      2 => vcpu.vector == Vector { ..fresh.vector, xmm, mxcsr }
      3 => vcpu.vector == Vector { ..fresh.vector, xmm, mxcsr, ymm_high }
      saved_at => saved_at == current_versions.vector
    }
  }

  claim if load(snapshot, host) returns vcpu {
    Timer { tsc, tsc_khz, tsc_deadline, tsc_aux, .. } = vcpu.timer
    match versions(snapshot, host).timer {
      1 => vcpu.timer == Timer { ..fresh.timer, tsc, tsc_khz }
      2 => vcpu.timer == Timer { ..fresh.timer, tsc, tsc_khz, tsc_deadline, tsc_aux }
      saved_at => saved_at == current_versions.timer
    }
  }
}

// No snapshot loads with two values for one MSR. All that `save` and `upgrade` write does load, by
// the first two laws, so none is written either.
pub proof fn each_msr_has_one_value(snapshot: [u8], host: HostSecret) {
  claim if load(snapshot, host) returns vcpu {
    listed = vcpu.control.msrs.entries()
    every i in 0..listed.size {
      listed[i].index is not 0x10 | 0x277 | 0x6e0 | 0xc000_0080
        and not (0xc000_0100 <= listed[i].index <= 0xc000_0103)
        and every j in 0..listed.size { i == j or listed[i].index != listed[j].index }
    }
  }
}

// ## Lemmas

proof fn writes_read_back(vcpu: Vcpu, origins: Versions, host: HostSecret) {
  require is_upgraded_from(origins, vcpu)

  claim load(write(vcpu, origins, host), host) == vcpu

  snapshot = write(vcpu, origins, host)
  snapshot_settles_vcpu(snapshot[..], load(snapshot, host), vcpu)
}

// A snapshot holds only one vCPU.
proof fn snapshot_settles_vcpu(snapshot: [u8], one: Vcpu, two: Vcpu) {
  require holds(snapshot, one), holds(snapshot, two)

  claim one == two

  body_settles_control(
    body(snapshot, :control),
    version(snapshot, :control),
    one.control,
    two.control,
  )
  body_settles_vector(body(snapshot, :vector), version(snapshot, :vector), one.vector, two.vector)
}

proof fn body_settles_control(bytes: [u8], saved_at: u16, one: Control, two: Control) {
  require control.holds(bytes, saved_at, one), control.holds(bytes, saved_at, two)

  claim one == two
}

proof fn body_settles_vector(bytes: [u8], saved_at: u16, one: Vector, two: Vector) {
  require vector.holds(bytes, saved_at, one), vector.holds(bytes, saved_at, two)

  claim one == two
}
