#!/bin/sh
# Puts each of README.md's examples in a new program that adds the package, as README.md says to.
# Each has to be proved and released, and the released program has to print what it should.
set -eu

package=$PWD
work=$(mktemp -d)
trap 'rm -rf "$work"' EXIT

# Releases the README's example with this number, and compares what it prints with standard input.
check_example() {
  mkdir -p "$work/$1/src"
  cd "$work/$1"
  cat > expected
  cp "$package/package.stet" .
  awk -v wanted="$1" '/^```/ { inside = /stet/ && ++seen == wanted; next } inside' \
    "$package/README.md" > src/main.stet
  stet add "$package" survey/gravimeter
  stet prove
  stet release
  out/main > printed
  diff expected printed
}

if [ "$(grep -c '^```stet' README.md)" != 3 ]; then
  echo "README.md has an example that isn't checked here" >&2
  exit 1
fi

check_example 1 <<'END'
2159.990
Base 2139.010 0.000
Ridge 2159.982 20.972
Base 2139.016 -20.966
misclosure 0.006
END

check_example 2 <<'END'
2149.245000000
2353.894
END

# README.md shows what the survey prints.
awk '/^```/ { inside = /text/; next } inside' "$package/README.md" | check_example 3
