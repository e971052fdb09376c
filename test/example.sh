#!/bin/sh
# Runs README.md's example just as it's printed, and compares the output with what README.md shows.
set -eu
readme=$(dirname "$0")/../README.md
mkdir bin
printf '#!/bin/sh\nexec "$PROGRAM" "$@"\n' > bin/mandates
chmod +x bin/mandates
PATH=$PWD/bin:$PATH

# Prints the example's block of code that's marked with $1.
block() {
  sed -n '/^## An example/,/^## /p' "$readme" | sed -n '/^```'"$1"'$/,/^```$/p' | grep -v '^```'
}

block sh > commands
block text > expected
sh -e commands > printed 2>&1
diff expected printed
