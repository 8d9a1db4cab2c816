#!/bin/sh
# Checks that a near miss at a tag takes the same path through the code as any other wrong tag, or
# else a forger could time their guesses. It looks at a JavaScript build, where a u64 is two numbers
# and `==` stops at the first that differs. It starts in the package's folder.
set -eu
. test/lib/scratch.sh

command -v nodejs > /dev/null || skip "It needs Node.js, as nodejs on the PATH."

stet build test/timing/library.stet --lib js -o "$project/library"

# The JIT stops counting a function's calls once it has inlined them.
nodejs --jitless test/timing/paths.mjs "$project/library/index.js" tests/golden/v4.snap
