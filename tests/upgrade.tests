// Rewriting a stored snapshot at the current versions.
import vcpusnap { HostSecret, Section, Vcpu, Versions, current_versions, upgrade, versions }
import ./plain { all_versions, key, newest, parts, sample, tagged, with_defaults }

test "an upgrade writes what the current version would have saved, and each section's origin" (
  vcpu: Vcpu,
) {
  host = HostSecret(key)
  for saved_at in all_versions() {
    upgraded = upgrade(tagged(vcpu.id, parts(vcpu, saved_at)), host)
    expect upgraded[..] == tagged(vcpu.id, parts(with_defaults(vcpu, saved_at), origins: saved_at))
    expect upgrade(upgraded, host) == upgraded
  }
}

test "an upgrade takes every section to its current version" {
  host = HostSecret(key)
  saved_at = each(all_versions())
  [general, control, vector, timer] = saved_at
  snapshot = tagged(3, parts(sample(), saved_at))
  expect versions(snapshot, host) == Versions { general, control, vector, timer }
  expect versions(upgrade(snapshot, host), host) == current_versions
}

test "an altered old snapshot never gets a fresh tag" {
  host = HostSecret(key)
  var snapshot = tagged(3, parts(sample(), [1, 1, 1, 1]))
  for at in 0..snapshot.size {
    snapshot[at] ^= 1
    expect upgrade(snapshot, host) fails _
    expect versions(snapshot, host) fails _
    snapshot[at] ^= 1
  }

  expect upgrade(snapshot, host) succeeds
}

test "a newer host's section is reported, and is never taken down to this version" {
  host = HostSecret(key)
  var sections = parts(sample())
  sections[Int(Section.vector)].version += 1
  snapshot = tagged(3, sections)
  expect versions(snapshot, host) == Versions { ..current_versions, vector: newest[2] + 1 }
  expect upgrade(snapshot, host) fails :too_new(:vector, _)
}
