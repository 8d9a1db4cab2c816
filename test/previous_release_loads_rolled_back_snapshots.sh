#!/bin/sh
# Runs this release beside the previous one, which it takes from git, and passes snapshots between
# them. It starts in the package's folder.
set -eu
. test/lib/scratch.sh

copy_previous_release
add_package
cp tests/golden/v1.snap tests/golden/v2.snap "$project"
cd "$project"
cat > releases.tests <<'END'
import local/vcpusnap as this
import u128
import vcpusnap as previous

const key: [u8; 16] = [0, 1, 2, 3, 4, 5, 6, 7, 8, 9, 10, 11, 12, 13, 14, 15]
const saved_by_v1: [u8] = embed "v1.snap"
const saved_by_v2: [u8] = embed "v2.snap"

fn upgraded(snapshot: [u8]) -> List<u8> { copy this.upgrade(snapshot, this.HostSecret(key))[..] }

fn rolled_back(snapshot: [u8]) -> List<u8> {
  copy this.roll_back(snapshot, this.HostSecret(key)).bytes()
}

fn comes_back(vcpu: previous.Vcpu) -> Bool {
  host = previous.HostSecret(key)
  original = previous.save(vcpu, host)
  back = rolled_back(upgraded(original))
  back == original[..]
    and rolled_back(original) == original[..]
    and previous.load(back, host) == vcpu
}

test "a guest that the previous release saved comes back" {
  var vcpu = previous.power_on(3, 2_400_000)
  vcpu.general.rip = 0xffff_ffff_8100_0000
  vcpu.general.fs_base = 0x7f00_1234_5740
  vcpu.control.xcr0 = 7
  vcpu.vector.ymm_high[15] = u128.max_value
  vcpu.timer.tsc_deadline = 11_400_000
  expect comes_back(vcpu)
}

test "so does any other" (vcpu: previous.Vcpu) { expect comes_back(vcpu) }

test "a power-on vCPU becomes what the previous release saves for its own" {
  var ours = this.power_on(1, 2_400_000), theirs = previous.power_on(1, 2_400_000)
  ours.general.registers[0] = 5
  theirs.general.registers[0] = 5
  expect rolled_back(this.save(ours, this.HostSecret(key)))
    == previous.save(theirs, previous.HostSecret(key))[..]
}

test "the previous release loads a snapshot that goes back to older versions than its own" {
  host = previous.HostSecret(key)
  for snapshot in [saved_by_v1, saved_by_v2] {
    expect previous.load(rolled_back(upgraded(snapshot)), host) == previous.load(snapshot, host)
  }
}
END

stet test releases.tests
