// The plain writer's `sample()` in the format of each version. These were made outside Stet, with
// another SipHash. They stand for snapshots that operators have kept, so never change one.

pub const saved_by_v1: [u8] = embed "golden/v1.snap"
pub const saved_by_v2: [u8] = embed "golden/v2.snap"
pub const saved_by_v3: [u8] = embed "golden/v3.snap"
pub const saved_by_v4: [u8] = embed "golden/v4.snap"
pub const upgraded_by_v4: [u8] = embed "golden/v4_from_v1.snap"
