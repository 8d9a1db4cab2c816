// Laws that involve several of the package's calls.
import ./vcpusnap { HostSecret, Vcpu, load, save, upgrade, versions }

// A vCPU comes back exactly as it was saved.
pub proof fn reads_back(vcpu: Vcpu, host: HostSecret) { claim load(save(vcpu, host), host) == vcpu }

// A guest can't tell whether its snapshot was upgraded while it was stored.
pub proof fn upgrade_keeps_registers(snapshot: [u8], host: HostSecret) {
  claim if upgrade(snapshot, host) returns upgraded { load(upgraded, host) == load(snapshot, host) }
}

// No section comes out of an upgrade at a lower version than it went in.
pub proof fn upgrade_never_lowers(snapshot: [u8], host: HostSecret) {
  claim if upgrade(snapshot, host) returns upgraded {
    before = versions(snapshot, host)
    after = versions(upgraded, host)
    after.general >= before.general
      and after.control >= before.control
      and after.vector >= before.vector
      and after.timer >= before.timer
  }
}

// The secret affects nothing in a snapshot but its four tags.
pub proof fn only_tags_depend_on_the_secret(vcpu: Vcpu, host: HostSecret, other: HostSecret) {
  spec one = save(vcpu, host)
  spec two = save(vcpu, other)

  // These ranges are all that lies between the tags.
  claim one[..184] == two[..184]
  claim one[192..268] == two[192..268]
  claim one[276..800] == two[276..800]
  claim one[808..840] == two[808..840]
}
