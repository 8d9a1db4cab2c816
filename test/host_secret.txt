host_secret.stet
const key_size = 16
sealed Hidden
pub type HostSecret { key: Hidden<[u8; key_size]> }
pub data WrongSecretSize {}
WrongSecretSize is Shown {
  fn text(self) -> Text
}
pub fn HostSecret.new(bytes: [u8]) -> HostSecret fails WrongSecretSize
internal fn HostSecret.tag(self, message: [u8]) -> u64
fn HostSecret.revealed_key(self) -> [u8; key_size]
