#!/bin/sh
# Adds the package to a new program, as README.md says to, and runs README.md's own examples there.
set -eu

package=$PWD
work=$(mktemp -d)
trap 'rm -rf "$work"' EXIT

mkdir "$work/src"
cp package.stet "$work"
cd "$work"

# Makes the README's example with this number the program.
use_example() {
  awk -v wanted="$1" '/^```/ { inside = /stet/ && ++seen == wanted; next } inside' \
    "$package/README.md" > src/main.stet
}

use_example 1
stet add "$package" survey/gravimeter
stet run src/main.stet > printed
use_example 2
stet run src/main.stet >> printed
use_example 3
stet run src/main.stet > survey

diff - printed <<'END'
2159.990
Base 2139.010 0.000
Ridge 2159.982 20.972
Base 2139.016 -20.966
misclosure 0.006
2149.245000000
2353.894
END

# README.md shows what the survey prints.
awk '/^```/ { inside = /text/; next } inside' "$package/README.md" | diff - survey
