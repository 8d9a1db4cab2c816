#!/bin/sh
# Checks that the previous release refuses what `save` and `upgrade` write as too new, and doesn't
# misread it or call it damaged. It takes that release from git. It starts in the package's folder.
set -eu
. test/lib/scratch.sh

copy_previous_release

# tests/format.tests checks that `save` and `upgrade` write exactly the two v4 files.
cp tests/golden/v3.snap tests/golden/v4.snap tests/golden/v4_from_v1.snap "$project"
cd "$project"
cat > main.stet <<'END'
import vcpusnap { HostSecret }

const its_own: [u8] = embed "v3.snap"
const saved: [u8] = embed "v4.snap"
const upgraded: [u8] = embed "v4_from_v1.snap"

fn main() {
  host = HostSecret(List.filled_by(16, i => u8(i)))
  for snapshot in [its_own, saved, upgraded] {
    { Console.print("vCPU {vcpusnap.load(snapshot, host).id}") } catch e { Console.print("{e}") }
  }
}
END

stet run main.stet > printed.txt
diff -u - printed.txt <<'END'
vCPU 3
the general section's version, 3, is too new
the general section's version, 3, is too new
END
