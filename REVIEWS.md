# Reviews

## 2027-01-07, at 20b47be
I found no bug in the package's calls, and two in the program that README.md gives under "Rolling back".

### What I tried
- 17,103 snapshots, against a model in Python with its own SipHash. They had every mix of versions, random origins, lists of up to 256 MSRs, registers that spell "VCPU", and genuine tags on bad contents. One snapshot was also cut at each length, altered in each byte and joined to itself. `load`, `save`, `upgrade`, `roll_back` and `saved_fields` gave the model's bytes or refusal every time. So did the first four in a JavaScript build.
- The previous release, built from git, loaded all 5,588 of those that rolled back, with the right values. A snapshot from each of the three earlier formats' own code came back exactly after an upgrade and a rollback.
- A section of 200 MB, and one that gives its size as 4 GB. Both were refused. The benchmark agrees with README.md's times.
- As a caller, printing, hashing and encoding the secret, editing an `MsrList` in place, and reading a `Vcpu` from JSON with missing fields or bad MSRs. All were refused.
- README.md's rollback program, on a store with stray, short, hidden and oddly named files, a folder, links, and a file that's replaced during the run.

### Bugs
1. **README.md's rollback program can replace a newer snapshot with an older one, and says nothing.**
   - Input: snapshots/vm.snap is the previous release's 848 bytes, with `tsc` 1. While the program runs, a host saves that vCPU again with `tsc` 2, by renaming a new file over it. I did that at a random moment in the first 5 ms of each of 200 runs.
   - Right answer: the file ends with `tsc` 2, or the program says that it couldn't roll it back. README.md has operators run it "before your hosts go back", and doesn't say that hosts have to stop saving first. It also says that such a snapshot comes back unchanged.
   - What it did: in 15 runs the file ended with `tsc` 1, and the program printed nothing and exited with 0. The newer state is lost, and the stale snapshot's tags match, so the guest would resume from it.
2. **That program stops at the first folder or symbolic link in the store.**
   - Input: snapshots/ holds a.snap, a folder lost+found, and vm1.snap. Both files are copies of tests/golden/v4_from_v1.snap. Or put a link, latest, to a.snap in place of the folder.
   - Right answer: both files become 532 bytes, since README.md says that it "does that to each file in snapshots/". It does report a stray file and carry on.
   - What it did: it rolled back a.snap, printed `"snapshots/lost+found": it's a folder` or `"snapshots/latest": access is denied`, and exited with 1. vm1.snap stayed at 4,230 bytes, which the previous release refuses, and wasn't named. Nothing is lost.

### For the owner to decide
README.md or NOTES.md names each of these gaps. I tried them, and each could hurt a user.
- **A guest that ran and was saved by this release can't be rolled back.** tests/golden/v4.snap fails with `WouldLoseState`. So of the snapshots that were "saved or upgraded in the meantime", as the ticket puts it, the call rescues the upgraded ones and few of the saved ones. This is the open question in NOTES.md.
- **An old snapshot of a 64-bit guest loads with power-on segments, and no error.** Only a caller that asks `saved_fields` finds out.
- **A filled-in field can come to count as saved.** Once the previous release has rewritten tests/golden/v1.snap, its `fs_base` of 0 counts as saved, though no guest had it. If this release loads and saves it, every field does. A host would then pass over the true values in its side file.
- **A saved field can come to count as never saved.** Roll back a power-on vCPU that this release saved, and its segments and MSRs do. A host that follows README.md then takes them from its side file, which may date from before the guest was reset.
- **Half of a vector register can be left out.** `U128 { low: 5 }` compiles, and is saved with a high half of 0. Rule 8 says that every value is one that the caller gave.
- **A stale snapshot loads,** which is what hides bug 1. **And 16 zero bytes are accepted as a secret,** under which anyone can forge a snapshot.

## 2027-01-07, second review, at 05c4284
I found no bug in the package's calls, and one more in README.md's rollback program. That program hasn't changed, so bugs 1 and 2 above are still open.

### What I tried
I looked where the review above didn't.
- **Long histories.** 120,000 steps, in runs of 40, passed a snapshot among the three earlier formats' own code and this release's `save`, `upgrade` and `roll_back`. They included README.md's way to move a guest that's refused. The registers and `saved_fields` were right after every step, and each earlier release refused every newer format as too new.
- **The edge of `WouldLoseState`.** 5,572 genuine snapshots each had one bit changed in the state that the previous release lacks. That's every such bit, but only one in each byte of the MSR slots after the first. None was rolled back.
- **Release builds for other languages.** Python, C, Wasm and JavaScript gave the same answers to the five calls that read a snapshot, on 10,072 snapshots. So did eight C threads with 128 KB stacks that shared one secret, and a caller with one buffer for both input and output. 1,500 upgrades and rollbacks matched a writer in Python.
- **Both ways to install it.** README.md's first example passes `stet release` and runs, after `stet add` and as a copied folder. In both, a caller can't reach the tagging code by another import path, add a method to the secret, or pass it through a port or an export. A panic, a failed test and `stet eval` don't show the key.
- **Two gaps that README.md names.** In a C release, a wrong tag took the same number of instructions whichever of its bytes was wrong. With `must wipe memory`, I found no copy of the key in a program once its secret was dropped. Without that line, half of the key stayed.
- **README.md's rollback program.** I killed it at a random moment 100 times, and a second run always finished the job. In 700 runs of two at once, one sometimes stopped with an error, but every file was rolled back. It keeps a file's owner and mode, and takes hard links and a store that's reached through a link. A pipe or a socket in the store stops it, as in bug 2.

### Bugs
3. **README.md's rollback program crashes on a large file in the store, such as a guest's memory image.**
   - Input: snapshots/ holds a.snap and z.snap, which are copies of tests/golden/v4_from_v1.snap, and m.mem, which is larger than the host's memory. I used `truncate -s 32G snapshots/m.mem`, with 24 GB of memory.
   - Right answer: it prints `m.mem wasn't rolled back: this isn't a vCPU snapshot`, as it does for a small stray file, and z.snap becomes 532 bytes. README.md says that it does "each file in snapshots/", and no snapshot that loads is over 4,230 bytes.
   - What it did: it printed `The program ran out of memory`, named no file in the store, and exited with 102. z.snap stayed at 4,230 bytes, which the previous release refuses. Nothing is lost. With a file of 4 GB it finished, but took 4 GB of memory, on a host that may be running guests.

### For the owner to decide
Both are in README.md's rollback program.
- **It exits with 0 even if it rolled nothing back.** Under the wrong host.key, it named each file on standard output, left them all too new, and exited with 0. It treats `WouldLoseState` the same way, which most guests that ran will get. A script that downgrades the hosts once it succeeds would go ahead.
- **It resets each snapshot's modification time, even if the bytes are unchanged.** README.md leaves it to the operator to know which snapshot is stale, and that time may be their only record. I gave it two copies of tests/golden/v3.snap: vm-9.snap from December and vm-10.snap from January. Afterwards vm-9.snap was the newer one, in all 20 runs.
