// Saves a virtual CPU's registers as a snapshot whose sections are versioned and tagged.

pub module

must not panic

import ./host_secret

// The secret that a host tags its snapshots with. Make one with `HostSecret(bytes)`.
pub type HostSecret = host_secret.HostSecret

// The failure of `HostSecret(bytes)`, when it isn't given exactly 16 bytes.
pub type WrongSecretSize = host_secret.WrongSecretSize
