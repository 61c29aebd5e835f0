#!/bin/sh
# A release proves only what its program uses, so this releases programs that make just a few calls.
set -eu
. test/helpers.sh

for source in test/some_calls/*.stet; do
  check_release "$source" "${source%.stet}.expected"
done
