// A slow and obvious writer of the format, which calls none of the package's code. A round trip
// alone would still pass if `save` and `load` shared a mistake.
import siphash
import u128 { U128 }
import vcpusnap { Control, General, Timer, Vcpu, Vector }

pub const key: [u8; 16] = [0, 1, 2, 3, 4, 5, 6, 7, 8, 9, 10, 11, 12, 13, 14, 15]

pub data Part { code: u16, version: u16, body: List<u8> }

// Returns the sections of a vCPU, before they're framed and tagged.
pub fn parts(vcpu: Vcpu) -> List<Part> {
  Vcpu { general, control, vector, timer, .. } = vcpu
  bodies = [
    words(general.registers) + words([general.rip, general.rflags]),
    words([control.cr0, control.cr2, control.cr3, control.cr4, control.cr8, control.efer]),
    wide_words(vector.xmm),
    words([timer.tsc]) + half_word(timer.tsc_khz),
  ]

  List.filled_by(4, i => Part { code: u16(i + 1), version: 1, body: bodies[i] })
}

// Frames the sections and gives them genuine tags, whether or not they make sense.
pub fn tagged(id: u32, sections: [Part], secret_key: [u8; 16] = key) -> List<u8> {
  var out = concat(["VCPU", half_word(id)])
  for part in sections {
    covered_from = out.size - 8
    out.put_le16(part.code)
    out.put_le16(part.version)
    out.put_le32(u32(part.body.size))
    out.extend(part.body)
    out.put_le64(siphash.siphash(secret_key, out[covered_from..]))
  }

  out
}

// A vCPU whose fields all differ, so that swapping two of them shows.
pub fn sample() -> Vcpu {
  var registers = [u64(0); 16], xmm = [u128.zero; 16]
  for i in 0..16 {
    registers[i] = 0x1111_0000_0000_0000 + u64(i)
    xmm[i] = U128 { high: 0xf222_0000_0000_0000 + u64(i), low: 0x8333_0000_0000_0000 + u64(i) }
  }

  Vcpu {
    id: 3,
    general: General { registers, rip: 0xffff_ffff_8100_0000, rflags: 0x246 },
    control: Control {
      cr0: 0x8005_0033,
      cr2: 0x7f00_dead_b000,
      cr3: 0x1_0a2c_4000,
      cr4: 0x37_06f0,
      cr8: 2,
      efer: 0xd01,
    },
    vector: Vector { xmm },
    timer: Timer { tsc: 9_000_000_000_123, tsc_khz: 2_400_000 },
  }
}

fn half_word(value: u32) -> List<u8> { copy value.le_bytes()[..] }
fn words(values: [u64]) -> List<u8> { values.flat_map(value => copy value.le_bytes()[..]) }
fn wide_words(values: [U128]) -> List<u8> { values.flat_map(value => copy value.le_bytes()[..]) }
