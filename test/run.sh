#!/bin/sh
# Runs the built program, $PROGRAM, on a real disk. It starts in an empty folder.
set -e

mkdir novel inbox
printf 'Rain fell.\n\nShe left.\n' > novel/1-storm.md
cp novel/1-storm.md inbox/2-gale.md
"$PROGRAM" preview novel inbox > out
grep -qx '  1-storm.md -> 2-gale.md' out
