#!/bin/sh
# Follows README.md's steps in a new project, and runs its example as shown. It starts in the
# package's folder.
set -eu

package=$PWD
project=$(mktemp -d)
trap 'rm -rf "$project"' EXIT

cd "$project"
{ head -n 1 "$package/package.stet"; printf 'limits\n  may read host.key\n'; } > package.stet
stet add "$package" local/vcpusnap
(umask 077; head -c 16 /dev/urandom > host.key)
sed -n '/^```stet$/,/^```$/p' "$package/README.md" | grep -v '^```' > main.stet

stet run main.stet > printed.txt
echo true | diff -u - printed.txt
