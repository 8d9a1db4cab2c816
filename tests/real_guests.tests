// Whole guests, with all the state that it takes to resume them.
import vcpusnap { DescriptorTable, Segment, SegmentWithoutBase, X87, X87Register }
import vcpusnap { Field, HostSecret, Msr, MsrList, load, power_on, save, saved_fields }
import ./plain { key, parts, tagged }

test "a halted 64-bit guest comes back, with every field saved" {
  var vcpu = power_on(0, 2_400_000)
  edit general = vcpu.general
  general.run_state = :halted
  general.cs = Segment { selector: 0x10, base: 0, limit: 0xffff_ffff, attributes: 0xa09b }
  general.tr = Segment {
    selector: 0x40,
    base: 0xffff_fe00_0000_3000,
    limit: 0x4087,
    attributes: 0x8b,
  }

  vcpu.control.gdtr = DescriptorTable { base: 0xffff_fe00_0000_1000, limit: 0x7f }
  vcpu.control.dr7 = 0x401
  vcpu.vector.x87.st[0] = X87Register {
    sign_and_exponent: 0x4000,
    significand: 0xc90f_daa2_2168_c235,
  }

  lstar = Msr { index: 0xc000_0082, value: 0xffff_ffff_81e0_0080 }
  sysenter_cs = Msr { index: 0x174, value: 0x10 }
  vcpu.control.msrs = MsrList([lstar, sysenter_cs])

  host = HostSecret(key)
  snapshot = save(vcpu, host)
  loaded = load(snapshot, host)
  expect loaded == vcpu
  expect loaded.control.msrs.entries() == [lstar, sysenter_cs]
  saved = saved_fields(snapshot, host)
  expect Field.all.all(field => saved.has(field))
}

test "a waiting guest with all ones and a full list comes back, but can't have another MSR" {
  (ones16, ones32, ones) = (u16.max_value(), u32.max_value(), u64.max_value())
  segment = Segment { selector: ones16, base: ones, limit: ones32, attributes: ones32 }
  entries = List.filled_by(256, i => Msr { index: 0x4000_00ff - u32(i), value: ones })

  var vcpu = power_on(1, 2_400_000)
  edit general = vcpu.general
  general.run_state = :waiting_for_startup
  (general.cs, general.ds, general.es) = (segment, segment, segment)
  (general.ss, general.tr, general.ldtr) = (segment, segment, segment)
  general.fs = SegmentWithoutBase { selector: ones16, limit: ones32, attributes: ones32 }
  general.gs = general.fs

  edit control = vcpu.control
  control.gdtr = DescriptorTable { base: ones, limit: ones16 }
  control.idtr = control.gdtr
  (control.dr0, control.dr1, control.dr2, control.dr3) = (ones, ones, ones, ones)
  (control.dr6, control.dr7) = (ones, ones)
  control.msrs = MsrList(entries)

  vcpu.vector.x87 = X87 {
    st: [X87Register { sign_and_exponent: ones16, significand: ones }; 8],
    control_word: ones16,
    status_word: ones16,
    last_opcode: ones16,
    abridged_tag: 0xff,
    instruction_pointer: ones,
    data_pointer: ones,
  }

  host = HostSecret(key)
  snapshot = save(vcpu, host)
  expect snapshot[..] == tagged(1, parts(vcpu))
  expect load(snapshot, host) == vcpu
  expect load(snapshot, host).control.msrs.entries() == entries
  expect MsrList(entries + [Msr { index: 0x174, value: 0x10 }]) fails :too_many(0x174)
}
