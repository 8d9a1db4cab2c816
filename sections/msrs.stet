// The control section's list of model-specific registers, for those with no field of their own.

pub const capacity = 256

pub data Msr { index: u32, value: u64 }

// Why a list was refused, with the index of the first MSR in it that's at fault.
pub type MsrFault = too_many(u32) | repeated(u32) | has_own_field(u32)

MsrFault is Shown {
  fn text(self) -> Text {
    match self {
      :too_many(index) => "MSR 0x{index.hex(1)} doesn't fit, since a list holds at most {capacity}"
      :repeated(index) => "MSR 0x{index.hex(1)} is in the list twice"
      :has_own_field(index) => "MSR 0x{index.hex(1)} has its own field, so it can't be in the list"
    }
  }
}

type Count = Int where 0 <= it <= capacity

pub const unused: Msr = Msr { index: 0, value: 0 }

// MSRs in the order that they're to be restored. It's an array, so that it needs no heap.
pub type MsrList { slots: [Msr; capacity], size: Count }
  claim is_allowed(@slots[..@size])

  // This makes lists with the same entries equal.
  claim every at in @size..capacity { @slots[at] == unused }

MsrList is Equal

MsrList is Shown {
  fn text(self) -> Text { "{@entries()}" }
}

// A caller's own formats, such as JSON, write the entries, and can't read back a list at fault.
pub MsrList is StandIn {
  fn stand_in(self) -> List<Msr> { copy @entries() }
  fn from_stand_in(take entries: List<Msr>) -> MsrList? {
    MsrList(entries) catch _ { none }
  }
}

pub const empty: MsrList = MsrList { slots: [unused; capacity], size: 0 }

// Makes a list of up to 256 MSRs, unless that would give one of them two values.
pub fn MsrList.new(entries: [Msr]) -> MsrList fails MsrFault {
  claim succeeds == is_allowed(entries)
  claim if succeeds { result.entries() == entries }
  claim if fails fault {
    any at in 0..entries.size {
      is_allowed(entries[..at]) and is_fault_at(entries, at, fault)
    }
  }

  claim never allocates

  var slots = [unused; capacity]
  for at, msr in entries {
    if at >= capacity { fail :too_many(msr.index) }
    if entries[..at].any(earlier => earlier.index == msr.index) { fail :repeated(msr.index) }
    if has_own_field(msr.index) { fail :has_own_field(msr.index) }
    slots[at] = msr
  }

  MsrList { slots, size: entries.size }
}

// Returns the MSRs in the order that they were given.
pub fn MsrList.entries(self) -> [Msr] { @slots[..@size] }

table has_own_field(index: u32) -> Bool {
  0x10        => true  // tsc
  0x277       => true  // pat
  0x6e0       => true  // tsc_deadline
  0xc000_0080 => true  // efer
  0xc000_0100 => true  // fs_base
  0xc000_0101 => true  // gs_base
  0xc000_0102 => true  // kernel_gs_base
  0xc000_0103 => true  // tsc_aux
  else        => false
}

// Whether no entry is at fault.
pub spec fn is_allowed(entries: [Msr]) -> Bool {
  entries.size <= 256 and every at in 0..entries.size {
    not is_reserved(entries[at].index) and not is_repeat(entries, at)
  }
}

spec fn is_fault_at(entries: [Msr], at: Int, fault: MsrFault) -> Bool {
  0 <= at < entries.size and match fault {
    :too_many(index) => entries[at].index == index and at == 256
    :repeated(index) => entries[at].index == index and at < 256 and is_repeat(entries, at)
    :has_own_field(index) => entries[at].index == index and at < 256 and is_reserved(index)
  }
}

spec fn is_repeat(entries: [Msr], at: Int) -> Bool {
  0 <= at < entries.size and any earlier in 0..at { entries[earlier].index == entries[at].index }
}

pub spec fn is_reserved(index: u32) -> Bool {
  index is 0x10 | 0x277 | 0x6e0 | 0xc000_0080 | 0xc000_0100..=0xc000_0103
}
