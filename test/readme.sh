#!/bin/sh
# Runs the example in README.md, and compares what it prints with the summary that's shown there.
set -e

readme=$(dirname "$0")/../README.md
block() { awk -v start="\`\`\`$1" '/^```/ { inside = ($0 == start); next } inside' "$readme"; }
manuscript() { "$PROGRAM" "$@"; }

block sh > example
block text > expected
. ./example > printed
diff expected printed
grep -qx 'More fear here.' novel/3-gale.notes
