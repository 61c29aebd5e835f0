#!/bin/sh
# Adds the package to a new program, as README.md says to, and runs README.md's own example there.
set -eu

package=$PWD
work=$(mktemp -d)
trap 'rm -rf "$work"' EXIT

mkdir "$work/src"
cp package.stet "$work"
sed -n '/^```stet$/,/^```$/{/^```/!p;}' README.md > "$work/src/main.stet"

cd "$work"
stet add "$package" survey/gravimeter
stet run src/main.stet > printed

diff - printed <<'END'
2159.990
Base 2139.010 0.000
Ridge 2159.982 20.972
Base 2139.016 -20.966
misclosure 0.006
END
