import local/vcpusnap
pub type HostSecret = host_secret.HostSecret
pub type WrongSecretSize = host_secret.WrongSecretSize
pub type Section = envelope.Section
pub type Refusal = envelope.Refusal
pub type General = general.General
pub type Control = control.Control
pub type Vector = vector.Vector
pub type Timer = timer.Timer
pub type Segment = general.Segment
pub type SegmentWithoutBase = general.SegmentWithoutBase
pub type RunState = general.RunState
pub type DescriptorTable = control.DescriptorTable
pub type X87 = vector.X87
pub type X87Register = vector.X87Register
pub type Msr = msrs.Msr
pub type MsrList = msrs.MsrList
pub type MsrFault = msrs.MsrFault
pub data Vcpu { id: u32, general: General, control: Control, vector: Vector, timer: Timer }
pub data Versions { general: u16, control: u16, vector: u16, timer: u16 }
pub type Field = fields.Field
pub type SavedFields { origins: Versions }
pub fn SavedFields.has(self, field: Field) -> Bool
pub const current_versions: Versions = Versions {
pub const snapshot_size = envelope.header_size + 4 * envelope.section_overhead + bodies_size
pub type RolledBack { buffer: [u8; previous_size], size: Size } where size <= previous_size
pub fn RolledBack.bytes(self) -> [u8]
pub data WouldLoseState { section: Section }
WouldLoseState is Shown
pub fn power_on(id: u32, tsc_khz: u32) -> Vcpu
pub fn save(vcpu: Vcpu, host: HostSecret) -> [u8; snapshot_size]
pub fn load(snapshot: [u8], host: HostSecret) -> Vcpu fails Refusal
pub fn upgrade(snapshot: [u8], host: HostSecret) -> [u8; snapshot_size] fails Refusal
pub fn roll_back(snapshot: [u8], host: HostSecret) -> RolledBack fails Refusal | WouldLoseState
pub fn saved_fields(snapshot: [u8], host: HostSecret) -> SavedFields fails Refusal
pub fn versions(snapshot: [u8], host: HostSecret) -> Versions fails Refusal
pub type HostSecret { key: Hidden<[u8; key_size]> }
pub data WrongSecretSize {}
WrongSecretSize is Shown
pub fn HostSecret.new(bytes: [u8]) -> HostSecret fails WrongSecretSize
pub table Section | code: u16 {
pub type Refusal =
Refusal is Shown
pub data Segment { selector: u16, base: u64, limit: u32, attributes: u32 }
pub data SegmentWithoutBase { selector: u16, limit: u32, attributes: u32 }
pub table RunState    | code: u8 {
pub data General {
pub data DescriptorTable { base: u64, limit: u16 }
pub data Control {
pub data X87Register { sign_and_exponent: u16, significand: u64 }
pub data X87 {
pub data Vector {
pub data Timer {
pub data Msr { index: u32, value: u64 }
pub type MsrFault = too_many(u32) | repeated(u32) | has_own_field(u32)
MsrFault is Shown
pub type MsrList { slots: [Msr; capacity], size: Count }
MsrList is Shown
pub MsrList is StandIn
pub fn MsrList.new(entries: [Msr]) -> MsrList fails MsrFault
pub fn MsrList.entries(self) -> [Msr]
pub table Field | section: Section | added_in: u16 { … }
