// A slow and obvious writer of the format, which calls none of the package's code. A round trip
// alone would still pass if `save` and `load` shared a mistake.
import siphash
import u128 { U128 }
import vcpusnap { Control, General, Msr, MsrList, Timer, Vcpu, Vector }
import vcpusnap { DescriptorTable, Segment, SegmentWithoutBase, X87, X87Register }

pub const key: [u8; 16] = [0, 1, 2, 3, 4, 5, 6, 7, 8, 9, 10, 11, 12, 13, 14, 15]

pub data Part { code: u16, version: u16, body: List<u8> }

// A version for each section, in the order that they're stored.
pub type VersionArray = [u16; 4]

pub const newest: VersionArray = [3, 4, 4, 3]

// The newest that the previous release reads.
pub const previous: VersionArray = [2, 3, 3, 2]

// Returns the sections of a vCPU, before they're framed and tagged. `origins` are the versions that
// they were first saved at, which only the newest versions store.
pub fn parts(
  vcpu: Vcpu,
  versions: VersionArray = newest,
  origins: VersionArray = newest,
) -> List<Part> {
  added = additions(vcpu, origins)
  List.filled_by(4, i => {
    body = added[i][..Int(versions[i])].flatten()
    Part { code: u16(i + 1), version: versions[i], body }
  })
}

// For each section, returns the bytes that each of its versions added.
fn additions(vcpu: Vcpu, origins: VersionArray) -> List<List<List<u8>>> {
  Vcpu { general, control, vector, timer, .. } = vcpu
  [
    [
      words(general.registers) + words([general.rip, general.rflags]),
      words([general.fs_base, general.gs_base, general.kernel_gs_base]),
      segments_and_run_state(general) + quarter_word(origins[0]),
    ],
    [
      words([control.cr0, control.cr2, control.cr3, control.cr4, control.cr8, control.efer]),
      words([control.pat]),
      words([control.xcr0]) + half_word(control.pkru),
      concat([
        [control.gdtr, control.idtr].flat_map(it => words([it.base]) + quarter_word(it.limit)),
        words([control.dr0, control.dr1, control.dr2, control.dr3, control.dr6, control.dr7]),
        msr_bytes(control.msrs.entries()),
        quarter_word(origins[1]),
      ]),
    ],
    [
      wide_words(vector.xmm),
      half_word(vector.mxcsr),
      wide_words(vector.ymm_high),
      x87_bytes(vector.x87) + quarter_word(origins[2]),
    ],
    [
      words([timer.tsc]) + half_word(timer.tsc_khz),
      words([timer.tsc_deadline]) + half_word(timer.tsc_aux),
      quarter_word(origins[3]),
    ],
  ]
}

fn segments_and_run_state(general: General) -> List<u8> {
  var out = [general.cs, general.ds, general.es].flat_map(segment_bytes)
  for segment in [general.fs, general.gs] {
    out += quarter_word(segment.selector) + half_word(segment.limit) + half_word(segment.attributes)
  }

  out += [general.ss, general.tr, general.ldtr].flat_map(segment_bytes)
  out.push(match general.run_state {
    :running => 0
    :halted => 1
    :waiting_for_startup => 2
  })

  out
}

fn segment_bytes(segment: Segment) -> List<u8> {
  Segment { selector, base, limit, attributes } = segment
  quarter_word(selector) + words([base]) + half_word(limit) + half_word(attributes)
}

// Writes any entries at all, even ones that no host would.
pub fn msr_bytes(entries: [Msr]) -> List<u8> {
  var out = quarter_word(u16(entries.size))
  for msr in entries { out += half_word(msr.index) + words([msr.value]) }
  out.grow_to(2 + 256 * 12, 0)
  out
}

fn x87_bytes(x87: X87) -> List<u8> {
  concat([
    x87.st.flat_map(st => words([st.significand]) + quarter_word(st.sign_and_exponent)),
    [x87.control_word, x87.status_word, x87.last_opcode].flat_map(quarter_word),
    [x87.abridged_tag],
    words([x87.instruction_pointer, x87.data_pointer]),
  ])
}

// Returns what should be loaded if `vcpu` was saved at those versions.
pub fn with_defaults(vcpu: Vcpu, versions: VersionArray) -> Vcpu {
  var out = vcpu
  if versions[0] < 2 { (out.general.fs_base, out.general.gs_base) = (0, 0) }
  if versions[0] < 2 { out.general.kernel_gs_base = 0 }
  if versions[0] < 3 {
    edit general = out.general
    usual = Segment { selector: 0, base: 0, limit: 0xffff, attributes: 0x93 }
    (general.ds, general.es, general.ss) = (usual, usual, usual)
    general.fs = SegmentWithoutBase { selector: 0, limit: 0xffff, attributes: 0x93 }
    general.gs = general.fs
    general.cs = Segment { ..usual, selector: 0xf000, base: 0xffff_0000, attributes: 0x9b }
    general.tr = Segment { ..usual, attributes: 0x8b }
    general.ldtr = Segment { ..usual, attributes: 0x82 }
    general.run_state = :running
  }

  if versions[1] < 2 { out.control.pat = 0x0007_0406_0007_0406 }
  if versions[1] < 3 { (out.control.xcr0, out.control.pkru) = (1, 0) }
  if versions[1] < 4 {
    edit control = out.control
    control.gdtr = DescriptorTable { base: 0, limit: 0xffff }
    control.idtr = control.gdtr
    (control.dr0, control.dr1, control.dr2, control.dr3) = (0, 0, 0, 0)
    (control.dr6, control.dr7) = (0xffff_0ff0, 0x400)
    control.msrs = list_of([])
  }

  if versions[2] < 2 { out.vector.mxcsr = 0x1f80 }
  if versions[2] < 3 { out.vector.ymm_high = [u128.zero; 16] }
  if versions[2] < 4 {
    edit x87 = out.vector.x87
    x87.st = [X87Register { sign_and_exponent: 0, significand: 0 }; 8]
    (x87.control_word, x87.status_word, x87.last_opcode, x87.abridged_tag) = (0x037f, 0, 0, 0)
    (x87.instruction_pointer, x87.data_pointer) = (0, 0)
  }

  if versions[3] < 2 { (out.timer.tsc_deadline, out.timer.tsc_aux) = (0, 0) }
  out
}

// Returns every combination of the sections' versions.
pub fn all_versions() -> List<VersionArray> {
  var all = List<VersionArray>()
  for general in 1..=newest[0] {
    for control in 1..=newest[1] {
      for vector in 1..=newest[2] {
        for timer in 1..=newest[3] { all.push([general, control, vector, timer]) }
      }
    }
  }

  all
}

// Frames the sections and gives them genuine tags, whether or not they make sense.
pub fn tagged(id: u32, sections: [Part], secret_key: [u8; 16] = key) -> List<u8> {
  var out = concat(["VCPU", half_word(id)])
  for part in sections {
    covered_from = out.size - 8
    out.put_le16(part.code)
    out.put_le16(part.version)
    out.put_le32(u32(part.body.size))
    out.extend(part.body)
    out.put_le64(siphash.siphash(secret_key, out[covered_from..]))
  }

  out
}

// A vCPU whose fields all differ, so that swapping two of them shows.
pub fn sample() -> Vcpu {
  var registers = [u64(0); 16], xmm = [u128.zero; 16], ymm_high = [u128.zero; 16]
  for i in 0..16 {
    registers[i] = 0x1111_0000_0000_0000 + u64(i)
    xmm[i] = U128 { high: 0xf222_0000_0000_0000 + u64(i), low: 0x8333_0000_0000_0000 + u64(i) }
    ymm_high[i] = U128 { high: 0xc444_0000_0000_0000 + u64(i), low: 0x9555_0000_0000_0000 + u64(i) }
  }

  var st = [X87Register { sign_and_exponent: 0x4000, significand: 0xc90f_daa2_2168_c235 }; 8]
  for i in 1..8 {
    st[i].sign_and_exponent = 0xc660 + u16(i)
    st[i].significand = 0xa777_0000_0000_0000 + u64(i)
  }

  Vcpu {
    id: 3,
    general: General {
      registers,
      rip: 0xffff_ffff_8100_0000,
      rflags: 0x246,
      fs_base: 0x7f00_1234_5740,
      gs_base: 0xffff_8881_0000_0000,
      kernel_gs_base: 0x7f00_5555_0000,
      cs: Segment { selector: 0x10, base: 0, limit: 0xffff_ffff, attributes: 0xa09b },
      ds: Segment { selector: 0x2b, base: 0x1000, limit: 0xffff_1fff, attributes: 0xc0f3 },
      es: Segment { selector: 0x3b, base: 0x2000, limit: 0xffff_2fff, attributes: 0xc0f1 },
      fs: SegmentWithoutBase { selector: 0x53, limit: 0xffff_3fff, attributes: 0x1_c000 },
      gs: SegmentWithoutBase { selector: 0x63, limit: 0xffff_4fff, attributes: 0x1_4000 },
      ss: Segment { selector: 0x18, base: 0x5000, limit: 0xffff_5fff, attributes: 0xc093 },
      tr: Segment { selector: 0x40, base: 0xffff_fe00_0000_3000, limit: 0x4087, attributes: 0x8b },
      ldtr: Segment { selector: 0x50, base: 0xffff_8800_0000_6000, limit: 0x6f, attributes: 0xe2 },
      run_state: :halted,
    },
    control: Control {
      cr0: 0x8005_0033,
      cr2: 0x7f00_dead_b000,
      cr3: 0x1_0a2c_4000,
      cr4: 0x37_06f0,
      cr8: 2,
      efer: 0xd01,
      pat: 0x0407_0506_0007_0106,
      xcr0: 0x207,
      pkru: 0x5555_5554,
      gdtr: DescriptorTable { base: 0xffff_fe00_0000_1000, limit: 0x7f },
      idtr: DescriptorTable { base: 0xffff_fe00_0000_0000, limit: 0xfff },
      dr0: 0xffff_ffff_8100_0d00,
      dr1: 0xffff_ffff_8100_0d10,
      dr2: 0xffff_ffff_8100_0d20,
      dr3: 0xffff_ffff_8100_0d30,
      dr6: 0xffff_0ff1,
      dr7: 0x401,
      msrs: list_of([
        Msr { index: 0xc000_0082, value: 0xffff_ffff_81e0_0080 },
        Msr { index: 0x174, value: 0x10 },
      ]),
    },
    vector: Vector {
      xmm,
      mxcsr: 0x9fc0,
      ymm_high,
      x87: X87 {
        st,
        control_word: 0x027f,
        status_word: 0x3820,
        last_opcode: 0x01eb,
        abridged_tag: 0x80,
        instruction_pointer: 0x5555_0040_1136,
        data_pointer: 0x7ffc_0000_2468,
      },
    },
    timer: Timer {
      tsc: 9_000_000_000_123,
      tsc_khz: 2_400_000,
      tsc_deadline: 9_000_002_400_000,
      tsc_aux: 0x1003,
    },
  }
}

fn list_of(entries: [Msr]) -> MsrList {
  MsrList(entries) catch e { panic("{e}") }
}

fn quarter_word(value: u16) -> List<u8> { copy value.le_bytes()[..] }
fn half_word(value: u32) -> List<u8> { copy value.le_bytes()[..] }
fn words(values: [u64]) -> List<u8> { values.flat_map(value => copy value.le_bytes()[..]) }
fn wide_words(values: [U128]) -> List<u8> { values.flat_map(value => copy value.le_bytes()[..]) }
