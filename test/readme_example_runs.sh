#!/bin/sh
# Follows README.md's steps in a new project, and runs its example as shown. It starts in the
# package's folder.
set -eu
. test/lib/scratch.sh

# Prints README.md's block that's fenced as $1.
block() {
  awk -v fence='```'"$1" '/^```/ { inside = $0 == fence; next } inside' "$package/README.md"
}

cd "$project"
printf 'limits\n  may read host.key\n' >> package.stet
add_package
(umask 077; head -c 16 /dev/urandom > host.key)
block stet > main.stet

stet run main.stet > printed.txt
block text | diff -u - printed.txt
