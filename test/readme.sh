#!/bin/sh
# README.md's example has to be proved and released, and to print what README.md shows.
set -eu
. test/helpers.sh

# Prints README.md's block of code in this language.
block() {
  awk -v fence='```'"$1" '/^```/ { inside = $0 == fence; next } inside' README.md
}

if [ "$(grep -c '^```stet' README.md)" != 1 ]; then
  echo "README.md has an example that isn't checked here" >&2
  exit 1
fi

block stet > "$work/example.stet"
block text > "$work/expected"
check_release "$work/example.stet" "$work/expected"
