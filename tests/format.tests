// The bytes that `save` writes, which every later version has to go on reading.
import vcpusnap { HostSecret, Vcpu, load, save }
import ./plain { all_versions, key, parts, sample, tagged, with_defaults }

// `sample()` in the format of each version. These were made outside Stet, with another SipHash.
// They stand for snapshots that operators have kept, so never change one.
const saved_by_v1: [u8] = embed "golden/v1.snap"
const saved_by_v2: [u8] = embed "golden/v2.snap"
const saved_by_v3: [u8] = embed "golden/v3.snap"

test "save agrees with the plain writer" (vcpu: Vcpu, any_key: [u8; 16]) {
  expect save(vcpu, HostSecret(any_key))[..] == tagged(vcpu.id, parts(vcpu), any_key)
}

test "the current format hasn't changed" {
  expect save(sample(), HostSecret(key))[..] == saved_by_v3
  expect load(saved_by_v3, HostSecret(key)) == sample()
}

test "snapshots from past versions still load" {
  expect load(saved_by_v1, HostSecret(key)) == with_defaults(sample(), [1, 1, 1, 1])
  expect load(saved_by_v2, HostSecret(key)) == with_defaults(sample(), [2, 2, 2, 2])
}

test "any mix of versions keeps what was saved, and gets defaults for the rest" (vcpu: Vcpu) {
  for versions in all_versions() {
    snapshot = tagged(vcpu.id, parts(vcpu, versions))
    expect load(snapshot, HostSecret(key)) == with_defaults(vcpu, versions)
  }
}

test "a snapshot holds no half of the secret" (vcpu: Vcpu) {
  secret_key = "Zq8#vL1!xW4$nB7&"
  snapshot = save(vcpu, HostSecret(secret_key))
  expect not snapshot.contains(secret_key[..8]) and not snapshot.contains(secret_key[8..])
}
