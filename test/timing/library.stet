// What a program that's built as JavaScript would do with the package.

must terminate

import vcpusnap { HostSecret }

// Returns why a snapshot is refused, or none if it loads.
export fn refusal(snapshot: [u8], key: [u8]) -> Text? {
  host = HostSecret(key) catch e { return "{e}" }
  _ = vcpusnap.load(snapshot, host) catch e { return "{e}" }
  none
}
