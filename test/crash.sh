#!/bin/sh
# Kills the built program at each of its two renames, and makes each of them fail.
set -e

if ! strace -o /dev/null true; then
  echo 'strace is needed to interrupt a rename' > "$SKIP_FILE"
  exit 0
fi

mkdir -p original/legal inbox
echo 'Old.' > original/1.md
echo '15%' > original/legal/contract
echo 'New.' > inbox/1.md
cp -a original revised
cp inbox/1.md revised

# Saves into a new copy of the folder, with the fault $1 at rename number $2.
interrupt_save() {
  rm -rf novel novel.versions
  cp -a original novel
  if strace -f -o /dev/null -e "inject=renameat2:$1:when=$2" "$PROGRAM" save novel inbox; then
    echo "the save succeeded despite $1 at rename $2"
    exit 1
  fi
}

expect_untouched() {
  diff -r original novel
  [ -z "$(ls -A novel.versions)" ]
}

interrupt_save signal=KILL 1
"$PROGRAM" recover novel > out
grep -q '^Cleared away' out
expect_untouched

interrupt_save signal=KILL 2
[ ! -e novel ]
"$PROGRAM" recover novel > out
grep -q '^Finished' out
diff -r revised novel
diff -r original novel.versions/1

for rename in 1 2; do
  interrupt_save error=EIO "$rename"
  expect_untouched
done
