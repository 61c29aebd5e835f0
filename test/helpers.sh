# What the scripts that release a caller share. They read it in with `.`, from the project's top.

package=$PWD
work=$(mktemp -d)
trap 'rm -rf "$work"' EXIT

# Usage: check_release SOURCE EXPECTED [INPUT]
# Puts SOURCE in a new program that adds the package, as README.md says to. It has to be proved and
# released, and the released program has to print what's in EXPECTED.
check_release() {
  program=$(mktemp -d "$work/programXXXXXX")
  mkdir "$program/src"
  cp package.stet "$program"
  sed 's|^import gravimeter|import survey/gravimeter|' "$1" > "$program/src/main.stet"
  (
    cd "$program"
    stet add "$package" survey/gravimeter
    stet prove
    stet release
  )
  "$program/out/main" < "${3:-/dev/null}" > "$program/printed"
  diff "$2" "$program/printed"
}
