// A program that uses the package. It resumes a vCPU that an old host saved, saves it again, and
// then tries a snapshot that someone has altered.
import vcpusnap { HostSecret, Versions }

// A snapshot from a host that only knew version 1 of each section, and the key that it used. A real
// host's key is 16 random bytes, from a file that only it can read.
const old_snapshot: [u8] = embed "old.snap"
const demo_key: [u8; 16] = [0, 1, 2, 3, 4, 5, 6, 7, 8, 9, 10, 11, 12, 13, 14, 15]

fn describe(versions: Versions) -> Text {
  Versions { general, control, vector, timer } = versions
  "general {general}, control {control}, vector {vector}, timer {timer}"
}

fn main() {
  host = HostSecret(demo_key)
  Console.print("old snapshot: {describe(vcpusnap.versions(old_snapshot, host))}")

  var vcpu = vcpusnap.load(old_snapshot, host)
  Console.print("vCPU {vcpu.id} resumes at {vcpu.general.rip.hex(16)}")
  Console.print("xmm15 was saved as {vcpu.vector.xmm[15].hex(32)}")
  Console.print("mxcsr wasn't saved, and defaults to {vcpu.vector.mxcsr.hex(4)}")

  vcpu.general.rip += 2  // The guest runs an instruction.
  var snapshot = vcpusnap.save(vcpu, host)
  Console.print("new snapshot: {describe(vcpusnap.versions(snapshot, host))}")

  snapshot[347] ^= 0x10  // This byte is in CR3, which points at the guest's page tables.
  { vcpu = vcpusnap.load(snapshot, host) } catch e { Console.print("refused: {e}") }
  Console.print("vCPU {vcpu.id} is still at {vcpu.general.rip.hex(16)}")
}
