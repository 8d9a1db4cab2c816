// The bytes that `save` writes, which every later version has to go on reading.
import vcpusnap { HostSecret, Vcpu, load, save, upgrade }
import ./golden { saved_by_v1, saved_by_v2, saved_by_v3, saved_by_v4, upgraded_by_v4 }
import ./plain { all_versions, key, parts, sample, tagged, with_defaults }

test "save agrees with the plain writer" (vcpu: Vcpu, any_key: [u8; 16]) {
  expect save(vcpu, HostSecret(any_key))[..] == tagged(vcpu.id, parts(vcpu), any_key)
}

test "the current format hasn't changed" {
  expect save(sample(), HostSecret(key))[..] == saved_by_v4
  expect load(saved_by_v4, HostSecret(key)) == sample()
  expect upgrade(saved_by_v1, HostSecret(key))[..] == upgraded_by_v4
}

test "snapshots from past versions still load" {
  expect load(saved_by_v1, HostSecret(key)) == with_defaults(sample(), [1, 1, 1, 1])
  expect load(saved_by_v2, HostSecret(key)) == with_defaults(sample(), [2, 2, 2, 2])
  expect load(saved_by_v3, HostSecret(key)) == with_defaults(sample(), [2, 3, 3, 2])
}

test "a current snapshot that's loaded and saved again is the same bytes" {
  host = HostSecret(key)
  expect save(load(saved_by_v4, host), host)[..] == saved_by_v4
}

test "any mix of versions keeps what was saved, and gets defaults for the rest" (vcpu: Vcpu) {
  for versions in all_versions() {
    snapshot = tagged(vcpu.id, parts(vcpu, versions))
    expect load(snapshot, HostSecret(key)) == with_defaults(vcpu, versions)
  }
}

test "a snapshot holds no half of the secret" (vcpu: Vcpu) {
  secret_key = "Zq8#vL1!xW4$nB7&"
  snapshot = save(vcpu, HostSecret(secret_key))
  expect not snapshot.contains(secret_key[..8]) and not snapshot.contains(secret_key[8..])
}
