import u128 { U128 }

test "a vCPU comes back as it was saved" (vcpu: Vcpu, key: [u8; 16]) {
  host = HostSecret(key)
  expect load(save(vcpu, host), host) == vcpu
}

test "each bit of each vector register comes back" (blank: Vcpu) {
  host = HostSecret("0123456789abcdef")
  for bit in 0..128 {
    var vcpu = blank
    vcpu.vector.xmm = [U128 { low: 1 }.shl(bit); 16]
    vcpu.vector.ymm_high = [U128 { low: 1 }.shl(bit).bit_not(); 16]
    expect load(save(vcpu, host), host) == vcpu
  }
}

test "each of the 80 bits of each x87 register comes back" {
  host = HostSecret("0123456789abcdef")
  register = each(0..8)
  for bit in 0..80 {
    value = U128 { low: 1 }.shl(bit)
    var vcpu = power_on(0, 1)
    vcpu.vector.x87.st[register] = X87Register {
      sign_and_exponent: u16(value.high),
      significand: value.low,
    }

    expect load(save(vcpu, host), host) == vcpu
  }
}
