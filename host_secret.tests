fn counting(size: Size) -> List<u8> { List.filled_by(size, i => u8(i)) }

test "tags match the test vectors that SipHash's authors published" {
  host = HostSecret(counting(16))
  expect host.tag([]) == 0x726f_db47_dd0e_0e31
  expect host.tag(counting(15)) == 0xa129_ca61_49be_45e5
}

test "every bit of the secret affects a tag" {
  var key = counting(16)
  key[each(0..16)] ^= u8(1) << each(0..8)
  expect HostSecret(key).tag([]) != HostSecret(counting(16)).tag([])
}

test "a secret of another size is refused" {
  expect HostSecret(counting(each(0, 15, 17, 32))) fails WrongSecretSize {}
  expect "{WrongSecretSize {}}" == "a host secret has to be exactly 16 bytes"
}
