# Notes

## Rules that must always hold
1. A vCPU comes back with exactly the register values that it was saved with, down to all 128 bits of each vector register and all 80 of each x87 register, and with its MSRs in order. So a snapshot isn't rolled back if that would lose one of them, and no call drops state to let it be.
2. A section whose tag doesn't match is never loaded, upgraded or rolled back.
3. A load that's refused leaves no partial state behind, and no input crashes it.
4. An upgrade never lowers a section's version.
5. A snapshot that an earlier release wrote loads and upgrades with every value that it had then. Each field that it lacked holds what `power_on` gives that field, which is its declared default.
6. The host secret never gets out. No caller can read the key back from a `HostSecret`, or have it tag anything but a snapshot that `save`, `upgrade` or `roll_back` writes. It never appears in a snapshot, in printed output or in an error, and a refusal tells nothing of it but whether a tag matched, either by what it says or by the branches that lead to it.
7. Every value that `save` writes is one that the caller gave, or took from another value on purpose. So no field of a `Vcpu`, or of any record of ours inside one, has a default of its own, and a program that leaves one out doesn't compile.
8. An earlier release refuses every snapshot that `save` or `upgrade` writes as too new. The previous release loads every one that `roll_back` gives.
9. A field is reported as never saved exactly when this release fills it in, however often the snapshot is upgraded or rolled back afterwards. So a section is never rolled back to a version that's newer than the one it was first saved at. Tags protect that answer as they do the registers.
10. No snapshot is written or loaded with two values for one MSR, whether both are in the list or one has a field of its own.
11. No call uses the heap.
12. After the rollback program has run with the hosts stopped, each entry of the store either is a snapshot that the previous release loads, or was named and left as it was. It exits with 0 only if it named nothing.
13. That program never writes a file that needs no change, and never leaves one half written. Every file keeps its owner, mode and modification time.

## Other rules
- Register values aren't judged. One that a processor would reject is saved and loaded as it is.
- Of several faults in a snapshot, one in its framing or tags is reported first, then a section that's too new or malformed, and last any state that `roll_back` would lose. Within each of those, it's the first one that's stored. Framing covers the header, a section that's cut short or of the wrong kind, and trailing bytes. A section's tag is checked before its kind.
- A 257th MSR fails for being one too many, even if its index is also repeated or has a field of its own.
- The rollback program names entries on standard output, in order of name, but with any that are named like a save's hidden draft last. It doesn't name a killed run's draft, which goes when its snapshot is replaced.
- A snapshot counts as read-only if the user who runs that program may not write it, so root rolls it back whatever its mode. One that needs no change is never named for being read-only.
- A snapshot's other hard links keep the bytes that it had. Those in the store are rolled back in their turn, as separate files.
