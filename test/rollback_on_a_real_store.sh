#!/bin/sh
# Builds and runs the rollback program as README.md says to. It has to roll a mixed store back past
# entries that it can't use, and a second run changes nothing. It starts in the package's folder.
set -eu
. test/lib/scratch.sh

build='stet build rollback/main.stet -o tmp/roll_back'
grep -qxF "    $build" README.md || fail "README.md has to give this command: $build"
$build

cd "$project"
golden=$package/tests/golden
printf '\0\1\2\3\4\5\6\7\10\11\12\13\14\15\16\17' > host.key
mkdir snapshots
cp "$golden/v3.snap" "$golden/v4.snap" "$golden/v4_from_v1.snap" snapshots
touch -d "2026-10-26 09:30:00.123456789" snapshots/*
modified=$(stat -c %y snapshots/*.snap)
mkdir snapshots/lost+found
ln -s v4_from_v1.snap snapshots/latest
truncate -s 32G snapshots/m.mem  # It's sparse, so it takes no room.
mkfifo snapshots/pipe

for _ in 1 2; do
  status=0
  "$package/tmp/roll_back" > printed.txt || status=$?
  [ "$status" = 1 ] || fail "It exited with $status."
  diff -u - printed.txt <<'END'
latest wasn't rolled back: it's a symbolic link, which isn't followed
lost+found wasn't rolled back: it's a folder
m.mem wasn't rolled back: it's too large
pipe wasn't rolled back: it's a pipe, a socket or a device that can't be used here
v4.snap wasn't rolled back: the general section has state that the previous release can't hold
END
  cmp snapshots/v3.snap "$golden/v3.snap"
  cmp snapshots/v4.snap "$golden/v4.snap"
  cmp snapshots/v4_from_v1.snap "$golden/v1.snap"
  [ "$(stat -c %y snapshots/*.snap)" = "$modified" ]
  [ "$(wc -c < snapshots/m.mem)" -eq $((32 << 30)) ]
done
