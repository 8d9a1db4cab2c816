# vcpusnap
vcpusnap is a Stet package for hosts that move virtual machines, or keep them to resume later. It saves an x86-64 virtual CPU's registers as a snapshot that later releases can still load.

A snapshot has general, control, vector and timer sections. Each has its own version, and a tag that's computed under a host secret. An altered section is refused, and an old one is upgraded, with a default in each field that it lacked. The last two parts of this page say [what's proved](#whats-proved) and [what's only tested](#whats-only-tested).

## Saving, loading and upgrading
You describe a CPU as a `Vcpu`. `save` turns that into a snapshot, `load` turns it back, and `upgrade` rewrites an old snapshot at the current versions.

In your project's folder, add the package and make a secret. A new project only needs a package.stet that says `stet 55`. Hosts that exchange snapshots need the same secret.

    stet add PATH/TO/THIS/FOLDER local/vcpusnap
    (umask 077; head -c 16 /dev/urandom > host.key)

Let your program read that secret, by putting these lines in your package.stet:

    limits
      may read host.key

Then save this as main.stet, and run it with `stet run main.stet`:

```stet
import io
import local/vcpusnap { HostSecret }

fn main() {
  host = HostSecret(io.read("host.key"))

  // This is CPU 0, at 2.4 GHz. It hasn't run. For one that has, you give every field yourself.
  vcpu = vcpusnap.power_on(0, 2_400_000)
  snapshot = vcpusnap.save(vcpu, host)
  Console.print("saved {snapshot.size} bytes")
  Console.print("loaded the same vCPU: {vcpusnap.load(snapshot, host) == vcpu}")

  // This stands in for a snapshot that the previous release wrote.
  older = vcpusnap.roll_back(snapshot, host)
  upgraded = vcpusnap.upgrade(older.bytes(), host)
  Console.print("upgraded {older.bytes().size} bytes to {upgraded.size}")

  // An old snapshot lacks some fields. Find out which before you resume the guest.
  saved = vcpusnap.saved_fields(upgraded, host)
  Console.print("rip was saved: {saved.has(:rip)}, and cs: {saved.has(:cs)}")
}
```

It prints:

```text
saved 4230 bytes
loaded the same vCPU: true
upgraded 848 bytes to 4230
rip was saved: true, and cs: false
```

**An old snapshot of a 64-bit guest loads with power-on segments, which would crash it.** So ask `saved_fields` about each of `Field.all`, and take those that were never saved from your side file, which is wherever you kept the state that an old snapshot had no place for. A `Field` is `:id` or the name of a section's field, such as `:cs`, `:fs_base` or `:x87`, and covers all of that field's parts. A value that was given counts as saved, even if it equals the power-on value. To rewrite a stored snapshot, use `upgrade`, since loading and saving it would count every field as saved.

**Don't build a running guest's state from `power_on`.** You can take fields from another value, as in `Control { ..vcpusnap.power_on(0, 1).control, cr3: 0x1000 }`, but that also takes any field that's added later. Give every field instead, as [demo/running_guest.stet](demo/running_guest.stet) does. Then your program doesn't compile if you leave one out, or if a later version adds one.
- Each vector register is std's `U128`, which takes a half that you leave out as 0, so give both `high` and `low`.
- An x87 register is its top 16 bits and its low 64.
- `fs` and `gs` have no base, since those are `fs_base` and `gs_base`.
- The run state is `:running`, `:halted` or `:waiting_for_startup`.

## The calls
| Call | What it does |
|-|-|
| `HostSecret(bytes)` | Seals a key, which has to be exactly 16 bytes. |
| `MsrList(entries)` | Makes a list of up to 256 MSRs, which `entries()` returns in the same order. |
| `power_on(id, tsc_khz)` | Returns a `Vcpu` that hasn't run, with that id and frequency. It has `rip` 0xfff0, `rflags` 2, `cr0` 0x60000010, `pat` 0x0007040600070406, `xcr0` 1, `mxcsr` 0x1f80, the defaults below for the other fields that an upgrade adds, and zero in all else. |
| `save(vcpu, host)` | Returns a snapshot at `current_versions`, in which every field counts as saved. |
| `load(snapshot, host)` | Checks every tag, upgrades old sections and returns the `Vcpu`. |
| `upgrade(snapshot, host)` | Does the same, and returns a current snapshot to keep, which remembers the fields that were never saved. |
| `roll_back(snapshot, host)` | Refuses what `load` does, and any state that the previous release can't hold. The result's `bytes()` are a snapshot for that release. |
| `saved_fields(snapshot, host)` | Refuses just what `load` does. The result's `has(field)` is true if that field was saved, and false if an upgrade filled it in. |
| `versions(snapshot, host)` | Checks every tag, and returns each section's version, even one that's too new to load. |

The last five fail with a `Refusal`, which prints as a sentence:

| Refusal | Meaning |
|-|-|
| `not_a_snapshot` | The header is missing. |
| `truncated(section)` | The bytes end before the section does, or its size was damaged. |
| `bad_tag(section)` | It was altered, or saved under another secret. An altered id is blamed on `general`. A section from another snapshot may be blamed on the one after it. |
| `too_new(section, version)` | It's genuine, but a newer host wrote it. |
| `malformed(section)` | Its tag matches, but its kind, version, size or contents aren't what a host writes. That includes an unknown run state, and a list of MSRs that's at fault. |
| `trailing_bytes` | Something follows the last section. |

`MsrList(entries)` fails with an `MsrFault`, which gives the MSR index of the first entry at fault. So there's never such a list to save.

| MsrFault | Meaning |
|-|-|
| `too_many(index)` | It's the 257th entry. |
| `repeated(index)` | An earlier entry has that index. |
| `has_own_field(index)` | It's 0x10 (`tsc`), 0x277 (`pat`), 0x6e0 (`tsc_deadline`), 0xc0000080 (`efer`), or 0xc0000100 to 0xc0000103 (`fs_base`, `gs_base`, `kernel_gs_base` and `tsc_aux`). |

Saving or loading a vCPU takes about 3 µs on a recent Xeon, most of it in SipHash. With all 256 MSRs, a load takes about 20 µs, since it looks for repeats. A rollback takes about 5 µs. bench/main.stet measures that.

The demo resumes an old snapshot and refuses an altered one. Run it in this package's folder:

    stet build demo/main.stet -o tmp/demo && tmp/demo

If you leave out a field, the compiler gives the line and the type, and `stet doc General` lists a type's fields. It names the field only if you copy the package in, instead of using `stet add`. To do that, copy vcpusnap.stet, encoding.stet, specs.stet, envelope.stet, host_secret.stet and sections/ into a folder vcpusnap/ of your project. Then add `folder vcpusnap restricted` to your package.stet, which keeps the package's insides private, and write `import vcpusnap`.

## Rolling back
A snapshot can be rolled back for the previous release, if that loses nothing. That release reads versions up to general 2, control 3, vector 3 and timer 2, so it refuses what `save` and `upgrade` write. Before your hosts go back to it, **stop them from saving,** and then roll their snapshots back with this release. The program in rollback/main.stet does that to a whole store. Build it in this package's folder:

    stet build rollback/main.stet -o tmp/roll_back

Then go to the folder that holds your host.key and your store, which has to be named snapshots/, and run it with no arguments:

    PATH/TO/THIS/FOLDER/tmp/roll_back

The program doesn't look inside folders or follow links. If an entry is a folder, a link, a pipe, a socket, a snapshot that's refused, or a file that it can't read or replace, it names that entry once, with a reason, leaves it as it is and goes on. A file of over 4,230 bytes, such as a guest's memory image, is named as too large without being read in.

It exits with 1 if it named any entry, even a stray one, and otherwise with 0. But if it can't use host.key, or list or sync the folder, it prints that error and exits with 1. So only downgrade your hosts after a 0. If it's interrupted, run it again.

Every file keeps its owner, mode and modification time, so run it as root or as the snapshots' owner, since it names a file whose owner or group it can't keep.

It never writes a file that needs no change. It replaces any other in one step, so none is left half written, and only after a last check that it hasn't changed since it was read. If it has, it's named and left. But that doesn't make it safe for hosts to go on saving:
- **A save can still be lost, with no warning,** if it lands in the instant from that check to the replacement, or if a host has the file open and writes to it afterwards. The file then has the older state, with tags that match, and the guest would resume from that.
- A snapshot that's saved after its turn, or under a new name, stays too new. It isn't named, so the exit code may be 0.

| A snapshot that | Comes back |
|-|-|
| An earlier release wrote | Unchanged, so you can roll back a mixed store, or do it twice. |
| An earlier release wrote, and this one upgraded | As the very bytes that it began as. That's 848, or fewer if its versions were older than the previous release's. |
| This release saved | As the 848 bytes that the previous release saves for those registers, unless that would lose state. |

**A guest that ran and was then saved by this release is usually refused.** The previous release has no place for the segments, `run_state`, `gdtr`, `idtr`, the debug registers, `msrs` or `x87`. If one of those isn't at its power-on value, `roll_back` fails with `WouldLoseState`, whose `section` is the first that has one. To move such a guest anyway, load it, put those fields in your side file, set them to what `power_on` gives, and then save it and roll that back.

This release loads and upgrades a snapshot that was rolled back like any other old one. So those fields then count as never saved, as do any that an upgrade had filled in.

## Versions and defaults
| Section | Version | Fields that it added | Default in an upgrade | Body size |
|-|-|-|-|-|
| general | 1 | `registers` (16), `rip`, `rflags` | | 144 |
| | 2 | `fs_base`, `gs_base`, `kernel_gs_base` | 0 | 168 |
| | 3 | `cs`, `ds`, `es`, `fs`, `gs`, `ss`, `tr`, `ldtr` | Selector 0, base 0, limit 0xffff and attributes 0x93. But `cs` has selector 0xf000, base 0xffff0000 and attributes 0x9b, `tr` has attributes 0x8b, and `ldtr` 0x82. | |
| | | `run_state`, the origin | `:running` | 299 |
| control | 1 | `cr0`, `cr2`, `cr3`, `cr4`, `cr8`, `efer` | | 48 |
| | 2 | `pat` | 0x0007040600070406 | 56 |
| | 3 | `xcr0`, `pkru` | 1, 0 | 68 |
| | 4 | `gdtr`, `idtr` | Base 0 and limit 0xffff | |
| | | `dr0` to `dr3`, `dr6`, `dr7` | 0, but 0xffff0ff0 in `dr6` and 0x400 in `dr7` | |
| | | `msrs`, the origin | Empty | 3212 |
| vector | 1 | `xmm` (16) | | 256 |
| | 2 | `mxcsr` | 0x1f80 | 260 |
| | 3 | `ymm_high` (16) | 0 | 516 |
| | 4 | `x87`, the origin | 0, but 0x037f in `control_word` | 621 |
| timer | 1 | `tsc`, `tsc_khz` | | 12 |
| | 2 | `tsc_deadline`, `tsc_aux` | 0 | 24 |
| | 3 | The origin | | 26 |

Each default is what `power_on` gives that field. A body has its fields in this order, little-endian and with no padding. `xmm` and `ymm_high` have 128-bit items, `pkru`, `mxcsr`, `tsc_khz` and `tsc_aux` have 32 bits, and the other numbers have 64. A record's parts are in the order and widths that its type declares, except that an x87 register has its low 64 bits first. The run state is a byte: 0 for running, 1 for halted and 2 for waiting. `msrs` is a 16-bit count and 256 slots, of which the unused ones have to be zero, so every snapshot at the current versions is the same size. The framing is described at the top of envelope.stet.

A section's *origin* is the version that it was first saved at, in 16 bits. `save` writes the current version there, and `upgrade` keeps the one that it found. The fields that were added after the origin were never saved, and the section is malformed unless they hold their defaults.

A tag is a 64-bit SipHash-2-4 of its section and of the header or tag before it, so sections of different snapshots can't be mixed. Tags don't hide anything: whoever can read a snapshot can read the guest's registers.

## Limits
- The processor is x86-64, and a snapshot holds only the fields above. You have to save the rest of its state yourself:
  - AVX-512 and AMX registers, and any other XSAVE state that isn't above
  - any MSR that has no field and that you don't put in the list, which has room for 256
  - the interrupt controller, pending interrupts and exceptions, and the blocking of interrupts and NMIs
  - the page-directory pointers that a PAE guest has cached
  - the state of system management mode and of nested virtualization
  - the CPUID values that the guest sees
- An earlier release's upgrade left no trace, so the fields that it filled in count as saved.
- Earlier releases refuse what `save` and `upgrade` write as too new. `roll_back` only aims at the previous release, and only takes a snapshot that loses no state by it.
- A snapshot isn't tied to a machine or a moment, so a stale one or another machine's loads, and keeping track of that is the operator's job.
- A snapshot loads only under the secret that saved it, and getting that to another host is the operator's job too.
- Tags are 64-bit SipHash-2-4, so a forger's guess at one succeeds once in 2^64 tries.
- Any 16 bytes are a secret, even zeros, since the package can't judge a key's strength.
- Wiping the key from memory is up to your program: put `must wipe memory` at its top to have memory zeroed when it's freed, including the bytes that you made the secret from.

## What's proved
The compiler proves these rules for every input.

**Saving and loading**
- A saved vCPU loads with identical values, including every bit of its vector and x87 registers, and its MSRs in order.
- Each field that's loaded is the value in the snapshot, or the default above if its section's version lacked it. Each default is what `power_on` gives that field.
- `power_on` returns the id and frequency that you gave.
- `MsrList(entries)` accepts exactly the lists with no entry at fault, and keeps their order. Otherwise it gives the MSR index of the first entry at fault, and why.
- No snapshot is written or loaded with an MSR that's listed twice, or that's listed and has a field of its own.
- No input makes a call panic or run forever.

**Refusals**
- `load` accepts a snapshot exactly when it's correctly framed, its four tags match, and each section fits a known version. To fit, a section needs that version's size, and a run state, MSRs and origin that are allowed as above.
- `upgrade` and `saved_fields` refuse just what `load` does, with the same refusal. `versions` needs only the framing and the tags.
- A tag matches only if it's the SipHash-2-4 of the bytes that it covers, under the very key that you gave.
- A refusal names the first fault in the framing or tags, reading from the front. If there's none, it names the first section that's too new or doesn't fit.

**Upgrading**
- An upgrade takes each section to its current version, and never lowers one. The result loads as the same vCPU, and upgrading it again gives the same bytes.
- In what `save` writes, every field counts as saved. In an earlier release's snapshot, exactly the fields of its sections' versions do, even any that an earlier release filled in. `upgrade` keeps that answer.
- A field that's reported as never saved loads with its power-on value.

**Rolling back**
- `roll_back` refuses whatever `load` does, with the same refusal. So it never takes a snapshot with a tag that doesn't match.
- It takes every other snapshot, unless a field that the previous release lacks isn't at its default. Then it names the first section with such a field.
- The result is correctly framed and tagged, and its sections are at most general 2, control 3, vector 3 and timer 2, each with its version's size. That the previous release's own code loads it is only tested.
- This release loads the result as the same vCPU, and still does after an upgrade.
- A field counts as saved in the result exactly if it did before and the previous release has that field.
- A snapshot that loads, and is no newer than those versions, rolls back to its very own bytes, whether or not it was upgraded first.

**The rollback program**
- A run that gets to its end exits with 1 if it named anything, and otherwise with 0. That it names the right entries is only tested.
- It asks for at most 4,230 bytes each time that it reads the file that it's rolling back.

**The secret**
- It affects no byte that `save`, `upgrade` or `roll_back` writes but the four tags.
- Besides those tags, all that `load`, `upgrade`, `roll_back`, `saved_fields` and `versions` tell of it is which of a snapshot's tags match. So a near miss gets the same refusal as any other wrong tag.

The package's proofs stop at what a call returns or fails with. They say nothing of how long it takes, or of copies of the key that stay in memory. No proof covers how a program replaces files, even the rollback program. And they take SipHash's strength on trust: that a tag doesn't give the key away, and that an altered section or a guessed tag gets through once in 2^64 tries.

The compiler enforces four more rules:
- A program has to give every field of a `Vcpu`, down to the parts of a segment or an x87 register, or take it from another value with `..`. The exception is a vector register, where a half that you leave out is saved as 0.
- `load` can't change anything, and returns a whole vCPU or none, so a refusal leaves no partial state.
- No call can print, log or write a file.
- `MsrList`, `power_on`, `save`, `load`, `upgrade`, `roll_back`, `saved_fields`, `has` and `versions` don't use the heap. That's only checked in this package's own native build, and a JavaScript build does allocate.

## What's only tested
Tests check these rules on some inputs, and `stet test --scripts` runs them.

- The key stays inside the package. A caller in a new project can't open, print, compare or encode a `HostSecret`, or tag bytes of its own choosing, and the package offers no function that isn't on a reviewed list. The bytes that you made the secret from are still yours to protect.
- No field has a default for a caller to fall back on, and `Field` lists every field of the four sections.
- The previous release's own code refuses what `save` and `upgrade` write as too new, loads what `roll_back` gives, and saves the same bytes. Those tests are skipped without the git history.
- An `MsrList` prints, and goes through a caller's JSON, as its entries.
- `power_on` gives `rip`, `rflags`, `cr0` and the other fields of version 1 the values above.
- Altering a snapshot makes a tag fail, for every single flipped bit, for mixed sections and for other secrets. In general that rests on SipHash.
- A near miss takes the same path through the code as any other wrong tag, so a forger has no branch to time. That test counts the branches of a JavaScript build, for each wrong bit of a tag or the key. It's skipped without `nodejs`, and nothing checks the machine code.
- Stet's SipHash is the standard one, by its published vectors and by snapshots of each version that another implementation wrote.
- `WrongSecretSize` holds nothing, and each failure is worded as intended.
- The rollback program does the rest of what this page says. It's run on a simulated disk, with drawn stores, a host that saves at each moment of the run, kills, power cuts and failing calls. It's also run on a real store, with a folder, a link, a pipe and a 32 GB file. Files that it may not read or write, and users other than root, are only tried on the simulated disk.
- The example above, and the steps to build and run the rollback program, work as shown.
