#!/bin/sh
# Runs the first example in README.md, and compares what it prints with what's shown there.
set -eu

# Prints what's inside the README's fenced block of this kind.
block() {
  sed -n "/^\`\`\`$1\$/,/^\`\`\`\$/p" "$(dirname "$0")/../README.md" | sed '1d;$d'
}

mkdir tmp
ln -s "$PROGRAM" tmp/groom
block sh > example.sh
block text > expected
test -s expected

# A pet is left off, so it exits with 1.
code=0
sh example.sh > printed || code=$?
diff expected printed
test "$code" = 1
