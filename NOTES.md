# Notes

## Open questions
- **Is it enough that the error for a missing field names it only in a copied folder?** The owner asked that it always does. But Stet's errors don't name the fields of any package that `stet add` installed, and I found nothing that a package can do about it. Such a program still doesn't compile, and the error gives the line and the type. README.md says how to get the name.
- **Should both halves of a vector register have to be given?** Each is std's `U128`, whose `high` and `low` default to 0. So `U128 { low: x }` compiles, and the package takes it as the number that the caller meant. Refusing it would take a register type of our own, in place of the one that SPEC.md suggests.

## Rules that must always hold
1. A vCPU comes back with exactly the register values that it was saved with, down to all 128 bits of each vector register.
2. A section whose tag doesn't match is never loaded or upgraded.
3. A load that's refused leaves no partial state behind, and no input crashes it.
4. An upgrade never lowers a section's version.
5. An upgrade keeps every value that was saved, and every field that it adds holds what `power_on` gives that field. Those values are the declared defaults.
6. The host secret never appears in a snapshot, in printed output or in an error. A refusal tells nothing of it but whether a tag matched, either by what it says or by the branches that lead to it.
7. No caller can read the key back from a `HostSecret`, or have it tag anything but a snapshot that `save` or `upgrade` writes.
8. Every value that `save` writes is one that the caller gave, or took from another value on purpose. So no field of `Vcpu`, `General`, `Control`, `Vector` or `Timer` has a default of its own, and a program that leaves one out doesn't compile.
9. A snapshot that an earlier release wrote loads exactly as it did then.

## Other rules
- Register values aren't judged. One that a processor would reject is saved and loaded as it is.
- A snapshot is only ever written at the current versions, so a machine can't move back to an older host.
- If a snapshot has several faults, the first one in its framing or tags is reported before any about a version. Framing covers the header, a section that's cut short or of the wrong kind, and trailing bytes. A section's tag is checked before its kind.
- If several genuine sections are too new, or the wrong size for their versions, the first one that's stored is reported.
