# Reviews

## 2027-01-07, at 20b47be
I found no bug in the package's calls, and two in the program that README.md gives under "Rolling back".

### What I tried
- 17,103 snapshots, against a model in Python with its own SipHash. They had every mix of versions, random origins, lists of up to 256 MSRs, registers that spell "VCPU", and genuine tags on bad contents. One snapshot was also cut at each length, altered in each byte and joined to itself. `load`, `save`, `upgrade`, `roll_back` and `saved_fields` gave the model's bytes or refusal every time. So did the first four in a JavaScript build.
- The previous release, built from git, loaded all 5,588 of those that rolled back, with the right values. A snapshot from each of the three earlier formats' own code came back exactly after an upgrade and a rollback.
- A section of 200 MB, and one that gives its size as 4 GB. Both were refused. The benchmark agrees with README.md's times.
- As a caller, printing, hashing and encoding the secret, editing an `MsrList` in place, and reading a `Vcpu` from JSON with missing fields or bad MSRs. All were refused.
- README.md's rollback program, on a store with stray, short, hidden and oddly named files, a folder, links, and a file that's replaced during the run.

### Bugs
1. **README.md's rollback program can replace a newer snapshot with an older one, and says nothing.**
   - Input: snapshots/vm.snap is the previous release's 848 bytes, with `tsc` 1. While the program runs, a host saves that vCPU again with `tsc` 2, by renaming a new file over it. I did that at a random moment in the first 5 ms of each of 200 runs.
   - Right answer: the file ends with `tsc` 2, or the program says that it couldn't roll it back. README.md has operators run it "before your hosts go back", and doesn't say that hosts have to stop saving first. It also says that such a snapshot comes back unchanged.
   - What it did: in 15 runs the file ended with `tsc` 1, and the program printed nothing and exited with 0. The newer state is lost, and the stale snapshot's tags match, so the guest would resume from it.
2. **That program stops at the first folder or symbolic link in the store.**
   - Input: snapshots/ holds a.snap, a folder lost+found, and vm1.snap. Both files are copies of tests/golden/v4_from_v1.snap. Or put a link, latest, to a.snap in place of the folder.
   - Right answer: both files become 532 bytes, since README.md says that it "does that to each file in snapshots/". It does report a stray file and carry on.
   - What it did: it rolled back a.snap, printed `"snapshots/lost+found": it's a folder` or `"snapshots/latest": access is denied`, and exited with 1. vm1.snap stayed at 4,230 bytes, which the previous release refuses, and wasn't named. Nothing is lost.

### For the owner to decide
README.md or NOTES.md names each of these gaps. I tried them, and each could hurt a user.
- **A guest that ran and was saved by this release can't be rolled back.** tests/golden/v4.snap fails with `WouldLoseState`. So of the snapshots that were "saved or upgraded in the meantime", as the ticket puts it, the call rescues the upgraded ones and few of the saved ones. This is the open question in NOTES.md.
- **An old snapshot of a 64-bit guest loads with power-on segments, and no error.** Only a caller that asks `saved_fields` finds out.
- **A filled-in field can come to count as saved.** Once the previous release has rewritten tests/golden/v1.snap, its `fs_base` of 0 counts as saved, though no guest had it. If this release loads and saves it, every field does. A host would then pass over the true values in its side file.
- **A saved field can come to count as never saved.** Roll back a power-on vCPU that this release saved, and its segments and MSRs do. A host that follows README.md then takes them from its side file, which may date from before the guest was reset.
- **Half of a vector register can be left out.** `U128 { low: 5 }` compiles, and is saved with a high half of 0. Rule 8 says that every value is one that the caller gave.
- **A stale snapshot loads,** which is what hides bug 1. **And 16 zero bytes are accepted as a secret,** under which anyone can forge a snapshot.
