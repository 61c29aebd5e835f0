#!/bin/sh
# Puts each of README.md's examples in a new program that adds the package, as README.md says to.
# Each has to be proved and released, and the released program has to print what it should.
set -eu
. test/helpers.sh

# Releases the README's example with this number, and compares what it prints with standard input.
check_example() {
  cat > "$work/expected"
  awk -v wanted="$1" '/^```/ { inside = /stet/ && ++seen == wanted; next } inside' \
    README.md > "$work/example.stet"
  check_release "$work/example.stet" "$work/expected"
}

if [ "$(grep -c '^```stet' README.md)" != 3 ]; then
  echo "README.md has an example that isn't checked here" >&2
  exit 1
fi

check_example 1 <<'END'
2159.990
Base 2139.010 0.000
Ridge 2159.982 20.972
Base 2139.016 -20.966
misclosure 0.006
END

check_example 2 <<'END'
2149.245000000
2353.894
END

# README.md shows what the survey prints.
awk '/^```/ { inside = /text/; next } inside' README.md | check_example 3
