// Times each call beside one SipHash of a whole snapshot, which is about the least that it can
// cost.
import siphash
import vcpusnap { HostSecret, Msr, MsrList }
import extra/timing

const old_snapshot: [u8] = embed "../tests/golden/v1.snap"
const previous_snapshot: [u8] = embed "../tests/golden/v3.snap"
const key: [u8; 16] = [0, 1, 2, 3, 4, 5, 6, 7, 8, 9, 10, 11, 12, 13, 14, 15]

// The vCPUs of one very large machine.
const vcpu_count = 4096

fn main() {
  host = HostSecret(key)
  first = vcpusnap.load(old_snapshot, host)
  machine = List.filled_by(vcpu_count, i => vcpusnap.Vcpu { ..first, id: u32(i) })
  vcpus = timing.inputs(machine)
  snapshots = timing.inputs(machine.map(vcpu => vcpusnap.save(vcpu, host)))
  old_snapshots = timing.inputs(List.filled(vcpu_count, copy old_snapshot))

  // Looking for a repeated MSR costs the most when the list is full.
  var busiest = copy first
  busiest.control.msrs = MsrList(List.filled_by(256, i => Msr { index: 0x1000 + u32(i), value: 1 }))
  full_snapshots = timing.inputs(List.filled(vcpu_count, vcpusnap.save(busiest, host)))

  // A snapshot that the previous release saved has the most to tag again.
  upgraded = timing.inputs(List.filled(vcpu_count, vcpusnap.upgrade(previous_snapshot, host)))

  report = timing.run((edit bench) => {
    bench.time("siphash", snapshots, snapshot => siphash.siphash(key, snapshot))
    bench.time("save", vcpus, vcpu => vcpusnap.save(vcpu, host))
    bench.time("load", snapshots, snapshot => vcpusnap.load(snapshot, host))
    bench.time("load 256 MSRs", full_snapshots, snapshot => vcpusnap.load(snapshot, host))
    bench.time("load from 1", old_snapshots, snapshot => vcpusnap.load(snapshot, host))
    bench.time("upgrade from 1", old_snapshots, snapshot => vcpusnap.upgrade(snapshot, host))
    bench.time("roll back", upgraded, snapshot => vcpusnap.roll_back(snapshot, host))
  })

  Console.print(report.comparison_text("siphash"))
}
