#!/bin/sh
# A program has to be proved and released with no proofs of its own, whichever of the package's
# calls it makes. The package's own proofs don't show that, so this releases a program that makes
# them all.
set -eu

package=$PWD
work=$(mktemp -d)
trap 'rm -rf "$work"' EXIT

# A call that's added to the package has to be added to the program too.
stet doc gravimeter.stet --quiet | sed -n 's/^pub fn \([A-Za-z0-9_.]*\).*/\1/p' > "$work/calls"
grep -qx reduce_survey "$work/calls"
while read -r call; do
  if ! grep -qF ".${call#*.}(" tests/every_call.stet; then
    echo "tests/every_call.stet doesn't call $call" >&2
    exit 1
  fi
done < "$work/calls"

cat > "$work/input" <<'END'
places 3
row 2000 2046.90 1.02345
row 2100 2149.24 1.02331
exact 2200
row 2200 2251.58 1.02318
printed 2300 0.004
printed 2300 0.005
printed 23000 0.005 2353.89
printed 2300 0.005 2353.89
convert 2300
convert 2910.5
seen Base 2026-06-01T08:00:00Z 2090 0.02
seen Ridge 2026-06-01T09:00:00Z 2210.5 0.045
loop
seen Base 2026-06-01T10:00:00Z 2090.03 0.06
loop
loop 0.015
loop closure
survey
known Base 979812.345
survey
END

cat > "$work/expected" <<'END'
refused: the intervals disagree at boundary 2100: the one below gives 2149.245 mGal, and the one above gives 2149.24 mGal
refused: the base at boundary 2100 works out to 2149.245 mGal, and the printed 2149.24 mGal is further from that than the allowance
refused: the base at boundary 23000 works out to 23533.72 mGal, and the printed 2353.89 mGal is further from that than the allowance
2353.894
refused: reading 2910.5 is outside the table, which covers 2000 to 2300
refused: the loop starts at Base, but ends at Ridge
Base 2139.010 0.000
Ridge 2262.319 123.309
Base 2139.041 -123.278
misclosure 0.031, raw 0.031
Base 2139.010 0.000
Ridge 2262.304 123.294
Base 2139.011 -123.293
misclosure 0.001, raw 0.031
Base 2139.010 0.000
Ridge 2262.304 123.294
Base 2139.010 -123.294
misclosure 0.000, raw 0.031
refused: observation 1, at Base, isn't at a known station, and a survey has to start and end at one
Base 979812.345 0.000
Ridge 979935.644 123.299
Base 979812.345 -123.299
0 to 2: 0.070
misclosure 0.070
Base, 2, 979812.345, 0.000
Ridge, 1, 979935.644, 0.000
END

# Releases the program on standard input, in a new folder with this name.
check_program() {
  mkdir -p "$work/$1/src"
  cd "$work/$1"
  sed 's|^import gravimeter|import survey/gravimeter|' > src/main.stet
  cp "$package/package.stet" .
  stet add "$package" survey/gravimeter
  stet prove
  stet release
  out/main < ../input > printed
  diff ../expected printed
}

# A program that says `must not panic` proves more of the package again than one that doesn't.
grep -v '^must not panic$' "$package/tests/every_call.stet" | check_program plain
check_program strict < "$package/tests/every_call.stet"
