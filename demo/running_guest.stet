// How to describe a guest that has run. It gives every field, and takes none from `power_on`, so it
// stops compiling if a later version adds one. In your own program, import local/vcpusnap.
import u128
import vcpusnap { Control, General, Msr, MsrList, Timer, Vcpu, Vector }
import vcpusnap { DescriptorTable, Segment, SegmentWithoutBase, X87, X87Register }

pub fn running_guest() -> Vcpu {
  Vcpu {
    id: 0,
    general: General {
      registers: [0; 16],
      rip: 0xffff_ffff_8100_0000,
      rflags: 0x246,
      fs_base: 0x7f00_1234_5740,
      gs_base: 0xffff_8881_0000_0000,
      kernel_gs_base: 0x7f00_5555_0000,
      cs: Segment { selector: 0x10, base: 0, limit: 0xffff_ffff, attributes: 0xa09b },
      ds: Segment { selector: 0, base: 0, limit: 0, attributes: 0x1_0000 },
      es: Segment { selector: 0, base: 0, limit: 0, attributes: 0x1_0000 },
      fs: SegmentWithoutBase { selector: 0, limit: 0, attributes: 0x1_0000 },
      gs: SegmentWithoutBase { selector: 0, limit: 0, attributes: 0x1_0000 },
      ss: Segment { selector: 0x18, base: 0, limit: 0xffff_ffff, attributes: 0xc093 },
      tr: Segment { selector: 0x40, base: 0xffff_fe00_0000_3000, limit: 0x4087, attributes: 0x8b },
      ldtr: Segment { selector: 0, base: 0, limit: 0, attributes: 0x1_0000 },
      run_state: :halted,
    },
    control: Control {
      cr0: 0x8005_0033,
      cr2: 0,
      cr3: 0x1_0a2c_4000,
      cr4: 0x37_06f0,
      cr8: 0,
      efer: 0xd01,
      pat: 0x0407_0506_0007_0106,
      xcr0: 7,
      pkru: 0,
      gdtr: DescriptorTable { base: 0xffff_fe00_0000_1000, limit: 0x7f },
      idtr: DescriptorTable { base: 0xffff_fe00_0000_0000, limit: 0xfff },
      dr0: 0,
      dr1: 0,
      dr2: 0,
      dr3: 0,
      dr6: 0xffff_0ff0,
      dr7: 0x400,
      msrs: MsrList([Msr { index: 0xc000_0082, value: 0xffff_ffff_81e0_0080 }]),
    },
    vector: Vector {
      xmm: [u128.max_value; 16],
      mxcsr: 0x1f80,
      ymm_high: [u128.zero; 16],
      x87: X87 {
        st: [X87Register { sign_and_exponent: 0, significand: 0 }; 8],
        control_word: 0x037f,
        status_word: 0,
        last_opcode: 0,
        abridged_tag: 0,
        instruction_pointer: 0,
        data_pointer: 0,
      },
    },
    timer: Timer { tsc: 9_000_000, tsc_khz: 2_400_000, tsc_deadline: 11_400_000, tsc_aux: 0 },
  }
}
