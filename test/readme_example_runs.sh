#!/bin/sh
# Follows README.md's steps in a new project, and runs its examples as shown. It starts in the
# package's folder.
set -eu
. test/lib/scratch.sh

# Prints the example whose number is $1.
example() {
  awk -v wanted="$1" '/^```/ { inside = $0 == "```stet" && ++seen == wanted; next } inside' \
    "$package/README.md"
}

cd "$project"
printf 'limits\n  may read host.key\n' >> package.stet
add_package
(umask 077; head -c 16 /dev/urandom > host.key)
example 1 > main.stet

stet run main.stet > printed.txt
echo true | diff -u - printed.txt

# The second rolls a mixed store back past entries that it can't use, and doing that again changes
# nothing.
golden=$package/tests/golden
awk '{ print } /may read host.key/ { print "  may edit snapshots" }' package.stet > widened
mv widened package.stet
printf '\0\1\2\3\4\5\6\7\10\11\12\13\14\15\16\17' > host.key
mkdir snapshots
cp "$golden/v3.snap" "$golden/v4.snap" "$golden/v4_from_v1.snap" snapshots
touch -d "2026-10-26 09:30:00.123456789" snapshots/*
modified=$(stat -c %y snapshots/*.snap)
mkdir snapshots/lost+found
ln -s v4_from_v1.snap snapshots/latest
truncate -s 32G snapshots/m.mem  # It's sparse, so it takes no room.
mkfifo snapshots/pipe
example 2 > main.stet

# It's the program that rollback/ tests and proves.
sed 's|^import vcpusnap|import local/vcpusnap|' "$package/rollback/main.stet" | diff -u - main.stet
stet build main.stet -o roll_back

for _ in 1 2; do
  status=0
  ./roll_back > printed.txt || status=$?
  [ "$status" = 1 ] || { echo "It exited with $status." >&2; exit 1; }
  diff -u - printed.txt <<'END'
latest wasn't rolled back: it's a symbolic link, which isn't followed
lost+found wasn't rolled back: it's a folder
m.mem wasn't rolled back: it's too large
pipe wasn't rolled back: it's a pipe, a socket or a device that can't be used here
v4.snap wasn't rolled back: the general section has state that the previous release can't hold
END
  cmp snapshots/v3.snap "$golden/v3.snap"
  cmp snapshots/v4.snap "$golden/v4.snap"
  cmp snapshots/v4_from_v1.snap "$golden/v1.snap"
  [ "$(stat -c %y snapshots/*.snap)" = "$modified" ]
  [ "$(wc -c < snapshots/m.mem)" -eq $((32 << 30)) ]
done
