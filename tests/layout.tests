// Where the things that tests alter are, in a snapshot at the current versions. They're worked out
// from the format, and not taken from the package's constants.
import vcpusnap { Section }
import ./plain { parts, sample }

// A section's code, version and size come before its body, and its tag comes after.
const section_header_size = 8
const section_overhead = section_header_size + 8

// In the general body, this follows version 2's fields, six whole segments and two without a base.
pub const run_state_at = 168 + 6 * 18 + 2 * 10

// In the control body, the list follows version 3's fields, two descriptor tables and six debug
// registers. It's a count and 256 slots.
pub const msrs_at = 68 + 2 * 10 + 6 * 8
pub const msrs_end = msrs_at + 2 + 256 * 12

// In the vector body, this follows version 3's fields and the eight x87 registers.
pub const x87_control_word_at = 516 + 8 * 10

// Returns where a section begins and ends in the snapshot.
pub fn extent(section: Section) -> (Int, Int) {
  sizes = parts(sample()).map(part => part.body.size + section_overhead)
  start = 8 + sizes[..Int(section)].sum()
  (start, start + sizes[Int(section)])
}

// Returns where a section's body begins in the snapshot.
pub fn body_start(section: Section) -> Int { extent(section).0 + section_header_size }
