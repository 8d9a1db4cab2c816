#!/bin/sh
# Checks that the last release refuses what `save` and `upgrade` write as too new, and doesn't
# misread it or call it damaged. It takes that release from git. It starts in the package's folder.
set -eu

last_release=af0066b919e3a4ed5679ced87aa057f6eb705191

if ! git cat-file -e "$last_release" 2> /dev/null; then
  echo "It needs the project's git history." > "$SKIP_FILE"
  exit 0
fi

project=$(mktemp -d)
trap 'rm -rf "$project"' EXIT

mkdir "$project/vcpusnap"
git archive "$last_release" vcpusnap.stet envelope.stet host_secret.stet sections |
  tar -x -C "$project/vcpusnap"
{ head -n 1 package.stet; echo 'folder vcpusnap restricted'; } > "$project/package.stet"

# tests/format.tests checks that `save` and `upgrade` write exactly the two v4 files.
cp tests/golden/v3.snap tests/golden/v4.snap tests/golden/v4_from_v1.snap "$project"
cd "$project"
cat > main.stet <<'END'
import vcpusnap { HostSecret }

const its_own: [u8] = embed "v3.snap"
const saved: [u8] = embed "v4.snap"
const upgraded: [u8] = embed "v4_from_v1.snap"

fn main() {
  host = HostSecret(List.filled_by(16, i => u8(i)))
  for snapshot in [its_own, saved, upgraded] {
    { Console.print("vCPU {vcpusnap.load(snapshot, host).id}") } catch e { Console.print("{e}") }
  }
}
END

stet run main.stet > printed.txt
diff -u - printed.txt <<'END'
vCPU 3
the general section's version, 3, is too new
the general section's version, 3, is too new
END
