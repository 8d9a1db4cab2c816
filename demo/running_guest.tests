import vcpusnap { Field, HostSecret }

test "the guest comes back, with every field saved" {
  host = HostSecret("0123456789abcdef")
  snapshot = vcpusnap.save(running_guest(), host)
  expect vcpusnap.load(snapshot, host) == running_guest()
  expect Field.all.all(field => vcpusnap.saved_fields(snapshot, host).has(field))
}
