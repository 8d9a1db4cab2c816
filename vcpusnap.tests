import u128 { U128 }

test "a vCPU comes back as it was saved" (vcpu: Vcpu, key: [u8; 16]) {
  host = HostSecret(key)
  expect load(save(vcpu, host), host) == vcpu
}

test "each bit of each vector register comes back" (blank: Vcpu) {
  host = HostSecret("0123456789abcdef")
  for bit in 0..128 {
    var vcpu = blank
    vcpu.vector.xmm[bit % 16] = U128 { low: 1 }.shl(bit)
    vcpu.vector.xmm[(bit + 1) % 16] = u128.max_value
    expect load(save(vcpu, host), host) == vcpu
  }
}
