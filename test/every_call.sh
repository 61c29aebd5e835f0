#!/bin/sh
# A program has to be proved and released with no proofs of its own, whichever of the package's
# calls it makes. The package's own proofs don't show that, so this releases a program that makes
# them all.
set -eu
. test/helpers.sh

strict=test/every_call/main.stet

# A call that's added to the package has to be added to the program too.
stet doc gravimeter.stet --quiet | sed -n 's/^pub fn \([A-Za-z0-9_.]*\).*/\1/p' > "$work/calls"
grep -qx reduce_survey "$work/calls"
while read -r call; do
  if ! grep -qF ".${call#*.}(" "$strict"; then
    echo "$strict doesn't call $call" >&2
    exit 1
  fi
done < "$work/calls"

# A program that says `must not panic` proves more of the package again than one that doesn't.
grep -v '^must not panic$' "$strict" > "$work/plain.stet"
check_release "$work/plain.stet" test/every_call/expected test/every_call/input
check_release "$strict" test/every_call/expected test/every_call/input
