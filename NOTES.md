# Notes

## Open questions
- **Which processor, and which registers?** SPEC.md names four sections, and no architecture or fields. The package takes x86-64, with its main registers in each section. Segment descriptors, x87 and debug registers, most MSRs and the interrupt controller aren't in a snapshot, so a hypervisor has to save those itself until a later version adds them.
- **Should a snapshot be tied to one machine and one moment?** SPEC.md only asks that altered sections are caught. So a whole, unaltered snapshot loads under its secret, even if it's stale or another machine's.
- **How does the secret reach another host?** A snapshot loads only under the secret that saved it, so hosts that exchange machines have to share one. Sharing and replacing it are left to the operator.
- **Is a 64-bit tag enough?** SPEC.md suggests SipHash, so the package uses it. Its documentation advises against signing messages with it, because of that size. A forger has to try each guess on a host, but a longer tag would take a new format.
- **Should a caller have to give every field?** A field that has a default may be left out, and is then saved as that default. So when a version adds a register, a hypervisor that hasn't been changed still compiles, and loses the guest's value. Requiring every field would catch that, but would break callers at each new version.
- **Does the key have to be wiped from memory?** SPEC.md only keeps it out of output and errors, so the package doesn't wipe it, and a core dump can hold it. Only the importing program can ask for wiping, as README.md says.

## Rules that must always hold
1. A vCPU comes back with exactly the register values that it was saved with, down to all 128 bits of each vector register.
2. A section whose tag doesn't match is never loaded or upgraded.
3. A load that's refused leaves no partial state behind, and no input crashes it.
4. An upgrade never lowers a section's version.
5. An upgrade keeps every value that was saved, and every field that it adds holds its declared default.
6. The host secret never appears in a snapshot, in printed output or in an error. A refusal tells nothing of it but whether a tag matched, either by what it says or by the branches that lead to it.
7. No caller can read the key back from a `HostSecret`, or have it tag anything but a snapshot that `save` or `upgrade` writes.

## Other rules
- Any 16 bytes are accepted as a secret, even zeros or a password.
- Register values aren't judged. One that a processor would reject is saved and loaded as it is.
- A snapshot is only ever written at the current versions, so a machine can't move back to an older host.
- If a snapshot has several faults, the first one in its framing or tags is reported before any about a version. Framing covers the header, a section that's cut short or of the wrong kind, and trailing bytes. A section's tag is checked before its kind.
- If several genuine sections are too new, or the wrong size for their versions, the first one that's stored is reported.
