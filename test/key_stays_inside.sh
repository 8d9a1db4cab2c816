#!/bin/sh
# Checks that nothing outside the package can read a HostSecret's key, or tag bytes of its own
# choosing. Only the compiler can say that, so this adds the package to a new project, as a user
# would. It starts in the package's folder.
set -eu
. test/lib/scratch.sh

# Compares a listing on standard input with the one that has been reviewed, in test/.
is_reviewed() {
  diff -u "$package/test/$1" - ||
    fail "If this change lets nobody read the key or forge a tag, make it in test/$1 too."
}

# Checks a caller's function, whose body is $1, with the extra import $2 if there is one.
compiles() {
  cat > caller.stet <<END
${2:+import $2}
import local/vcpusnap { HostSecret }

pub fn use(host: HostSecret) {
  $1
}
END
  stet check caller.stet > check.log 2>&1
}

# Expects the error code $1, so that a misuse can't pass here by having a typo.
is_rejected() {
  code=$1
  shift
  if compiles "$@"; then fail "A caller can write: $1"; fi
  grep -q "^caller.stet:.*error: $code:" check.log || fail "Expected $code: $(cat check.log)"
}

# Even the package's other modules get only what host_secret.stet marks `pub` or `internal`.
stet doc host_secret.stet --quiet | is_reviewed host_secret.txt

cd "$project"
add_package

# The proofs cover the calls in this list. A new one, under any name, could give the key away.
stet doc local/vcpusnap --quiet | sed -n '/^| deps\//d; s/^| //p' | is_reviewed interface.txt

# That list leaves out a .fakes file, whose functions a caller's tests can use.
for fakes in deps/local.vcpusnap/*.fakes; do
  [ ! -e "$fakes" ] || fail "A caller's tests could read the key or forge a tag through $fakes."
done

compiles '_ = vcpusnap.versions("", host) catch _ { return }' || fail "$(cat check.log)"
is_rejected not-public '_ = host.revealed_key()'
is_rejected not-public '_ = host.tag("forged")'
is_rejected not-listed '_ = vcpusnap.write(vcpusnap.power_on(0, 1), vcpusnap.current_versions, host)'
is_rejected private-field '_ = reveal host.key'
is_rejected private-field 'HostSecret { key } = host'
is_rejected not-printable '_ = "{host}"'
is_rejected not-comparable '_ = host == host'
is_rejected unmet-trait '_ = json.encode(host)' json
is_rejected not-listed \
  'var out = [u8(0); 24], at: Size = 8
  envelope.write_section(edit out, edit at, :general, 1, "", host)' local/vcpusnap/envelope

# A debug print shows private fields, so only the seal hides the key from it.
cat > debug.stet <<'END'
import local/vcpusnap { HostSecret }

fn show(host: HostSecret) { _ = trace(host) }
fn main() { show(HostSecret("0123456789abcdef")) }
END
stet run debug.stet > run.log 2>&1 || fail "$(cat run.log)"
grep -qx 'host = HostSecret { \.\. }' run.log || fail "A trace shows more: $(cat run.log)"
