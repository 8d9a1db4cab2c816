// The state of a CPU that hasn't run.
import u128
import vcpusnap { Control, General, HostSecret, MsrList, Timer, Vcpu, Vector }
import vcpusnap { load, power_on, save }
import vcpusnap { DescriptorTable, Segment, SegmentWithoutBase, X87, X87Register }
import ./plain { key, with_defaults }

fn documented(id: u32, tsc_khz: u32) -> Vcpu {
  Vcpu {
    id,
    general: General {
      registers: [0; 16],
      rip: 0xfff0,
      rflags: 2,
      fs_base: 0,
      gs_base: 0,
      kernel_gs_base: 0,
      cs: Segment { selector: 0xf000, base: 0xffff_0000, limit: 0xffff, attributes: 0x9b },
      ds: Segment { selector: 0, base: 0, limit: 0xffff, attributes: 0x93 },
      es: Segment { selector: 0, base: 0, limit: 0xffff, attributes: 0x93 },
      fs: SegmentWithoutBase { selector: 0, limit: 0xffff, attributes: 0x93 },
      gs: SegmentWithoutBase { selector: 0, limit: 0xffff, attributes: 0x93 },
      ss: Segment { selector: 0, base: 0, limit: 0xffff, attributes: 0x93 },
      tr: Segment { selector: 0, base: 0, limit: 0xffff, attributes: 0x8b },
      ldtr: Segment { selector: 0, base: 0, limit: 0xffff, attributes: 0x82 },
      run_state: :running,
    },
    control: Control {
      cr0: 0x6000_0010,
      cr2: 0,
      cr3: 0,
      cr4: 0,
      cr8: 0,
      efer: 0,
      pat: 0x0007_0406_0007_0406,
      xcr0: 1,
      pkru: 0,
      gdtr: DescriptorTable { base: 0, limit: 0xffff },
      idtr: DescriptorTable { base: 0, limit: 0xffff },
      dr0: 0,
      dr1: 0,
      dr2: 0,
      dr3: 0,
      dr6: 0xffff_0ff0,
      dr7: 0x400,
      msrs: MsrList([]),
    },
    vector: Vector {
      xmm: [u128.zero; 16],
      mxcsr: 0x1f80,
      ymm_high: [u128.zero; 16],
      x87: X87 {
        st: [X87Register { sign_and_exponent: 0, significand: 0 }; 8],
        control_word: 0x037f,
        status_word: 0,
        last_opcode: 0,
        abridged_tag: 0,
        instruction_pointer: 0,
        data_pointer: 0,
      },
    },
    timer: Timer { tsc: 0, tsc_khz, tsc_deadline: 0, tsc_aux: 0 },
  }
}

expect power_on(3, 2_400_000) == documented(3, 2_400_000)
expect power_on(4_294_967_295, 0) == documented(4_294_967_295, 0)

test "only the id and the frequency vary" (id: u32, tsc_khz: u32) {
  expect power_on(id, tsc_khz) == documented(id, tsc_khz)
}

test "it has the default of every field that version 1 lacked" {
  expect with_defaults(power_on(0, 1), [1, 1, 1, 1]) == power_on(0, 1)
}

test "a CPU that hasn't run is saved and loaded like any other" {
  host = HostSecret(key)
  snapshot = save(power_on(3, 2_400_000), host)
  expect snapshot.size == 4230
  expect load(snapshot, host) == power_on(3, 2_400_000)
}

test "a caller can take the other fields from it" {
  control = Control { ..power_on(0, 1).control, cr3: 0x1000 }
  expect (control.cr3, control.cr0, control.xcr0) == (0x1000, 0x6000_0010, 1)
}
