#!/bin/sh
# Saves a book from a shell inside the folder around it, which a save of that folder takes away.
set -e

if ! strace -o /dev/null true; then
  echo 'strace is needed to hold up a rename' > "$SKIP_FILE"
  exit 0
fi

top=$PWD
mkdir outer inner
touch outer/saved
echo 'New series.' > outer/1.md
echo 'New book.' > inner/1.md

# The inner save starts after the outer's renames, between them, and before them. Each moment is
# the rename to hold up, and a path to wait for.
for moment in 2:../series/saved 2:1 1:1-summary.txt; do
  cd "$top"
  rm -rf series series.versions
  mkdir -p series/book
  echo 'Old series.' > series/1.md
  echo 'Old book.' > series/book/1.md
  cd series

  strace -f -o /dev/null -e "inject=renameat2:delay_enter=500000:when=${moment%%:*}" \
    "$PROGRAM" save "$top/series" "$top/outer" > /dev/null &
  timeout 30 sh -c 'until [ -e "$1" ]; do sleep 0.01; done' - "$top/series.versions/${moment#*:}"
  code=0
  "$PROGRAM" save book "$top/inner" > /dev/null || code=$?
  wait $!

  case "$code $(cat "$top/series/book/1.md")" in
    '0 New book.' | '1 Old book.') ;;
    *) echo "the save exited with $code, at $moment"; exit 1 ;;
  esac
  grep -qx 'Old book.' "$top/series.versions/1/book/1.md"
done

# A shell that's been left behind is refused, at the top of the earlier submission or below it.
for place in .:book book:../book; do
  cd "$top/series.versions/1/${place%:*}"
  "$PROGRAM" recover "${place#*:}" 2>&1 | grep -q 'working in an earlier submission'
done

# It works once she has entered the folder again, or if she names the earlier submission.
cd "$top/series"
"$PROGRAM" save book ../inner > /dev/null
cd "$top/series.versions/1"
"$PROGRAM" save "$PWD/book" "$top/inner" > /dev/null
cmp "$top/inner/1.md" "$top/series/book/1.md"
cmp "$top/inner/1.md" book/1.md
