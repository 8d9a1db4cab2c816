#!/bin/sh
# Follows README.md's steps in a new project, and runs its example as shown. It starts in the
# package's folder.
set -eu
. test/lib/scratch.sh

cd "$project"
printf 'limits\n  may read host.key\n' >> package.stet
add_package
(umask 077; head -c 16 /dev/urandom > host.key)
awk '/^```/ { inside = $0 == "```stet"; next } inside' "$package/README.md" > main.stet

stet run main.stet > printed.txt
echo true | diff -u - printed.txt
