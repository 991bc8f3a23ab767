#!/bin/sh
# Runs the built program, $PROGRAM, on a real disk. It starts in an empty folder.
set -e
umask 022

mkdir -p novel/legal/empty inbox
printf 'Rain fell.\n\nShe left.\n' > novel/1-storm.md
printf 'He dreamed.\n' > novel/2-dream.md
echo 'Too long.' > novel/1-storm.notes.md
echo 'Cut this?' > novel/2-dream.notes.md
printf 'They met.\n' > inbox/1-arrival.md
cp novel/1-storm.md inbox/2-gale.md

not_utf8=$(printf 'caf\351')
echo '15%' > "novel/legal/$not_utf8"
ln -s /no/such/file novel/shortcut
mkfifo novel/pipe
chmod 640 novel/1-storm.md novel/1-storm.notes.md
chmod 2750 novel
chmod 4755 inbox/1-arrival.md
touch -d '2020-01-02 03:04:05' novel/1-storm.md novel/1-storm.notes.md novel/legal

details() { stat -c '%F %a %u %g %y' "$@"; }
details novel/1-storm.* novel/legal novel/legal/* novel/shortcut novel/pipe > before

"$PROGRAM" preview novel inbox > out
grep -qx '  1-storm.md -> 2-gale.md' out
[ ! -e novel.versions ]

"$PROGRAM" save "$PWD/novel/" inbox > /dev/null
cmp out novel.versions/1-summary.txt
cmp inbox/1-arrival.md novel/1-arrival.md
cmp inbox/2-gale.md novel/2-gale.md
[ "$(stat -c %a novel)" = 2750 ]
[ "$(stat -c %a novel.versions)" = 750 ]
[ "$(stat -c %a novel/1-arrival.md)" = 644 ]
details novel/2-gale.* novel/legal novel/legal/* novel/shortcut novel/pipe | diff before -
[ "$(readlink novel/shortcut)" = /no/such/file ]
grep -qx '15%' "novel/legal/$not_utf8"
grep -qx 'Cut this?' novel/unplaced-notes/2-dream.notes.md
grep -qx 'He dreamed.' novel.versions/1/2-dream.md
[ ! -e novel/2-dream.md ]

# Working in the folder leaves the previous submission alone.
for file in novel/2-gale.md novel/2-gale.notes.md "novel/legal/$not_utf8"; do
  echo 'Better.' >> "$file"
  chmod 600 "$file"
done
(cd novel.versions/1 && details 1-storm.* legal legal/* shortcut pipe) | diff before -
cmp inbox/2-gale.md novel.versions/1/1-storm.md
[ "$(cat "novel.versions/1/legal/$not_utf8")" = '15%' ]
[ "$(cat novel.versions/1/1-storm.notes.md)" = 'Too long.' ]
