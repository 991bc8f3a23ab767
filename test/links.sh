#!/bin/sh
# Tries notes that are symbolic links on a real disk, where the kernel says what each one opens.
set -e

mkdir novel inbox mine
echo 'Rain fell.' > novel/1.md
echo 'Too long.' > novel/1.notes
cp novel/1.md inbox/1-storm.md

refused() {
  for command in preview save; do
    code=0
    "$PROGRAM" $command novel inbox 2> error || code=$?
    [ $code = 1 ]
    grep -q "$1" error
    [ ! -e novel.versions ]
  done
}

# A name that isn't UTF-8, on the way to a note that's renamed.
not_utf8=$(printf 'caf\351')
ln -s ../novel "mine/$not_utf8"
ln -s "../mine/$not_utf8/1.notes" novel/plot.notes
refused 'plot.notes would then open something else'
rm novel/plot.notes

# Where this leads depends on who opens it. That only matters if there's something to save.
echo 'Whose boat?' > mine/0
ln -s /proc/self/cwd/mine/0 novel/plot.notes
refused "can't tell where the link plot.notes"
mkdir same
cp novel/1.md same
"$PROGRAM" save novel same | grep -q 'already holds'
rm novel/plot.notes

# One that dangles is followed as far as it can be, and only refused if it would open another note.
for way in "../mine/$not_utf8" "$PWD/novel" /proc/self/cwd/novel; do
  ln -s "$way/1-storm.notes" novel/plot.notes
  refused 'would then show another note'
  rm novel/plot.notes
done
ln -s /proc/self/cwd/nowhere novel/gone.notes
ln -s "../mine/$(printf '%0300d' 0)" novel/too-long.notes

# The longest chain that opens is 40 links.
for link in $(seq 39); do ln -s $((link - 1)) "mine/$link"; done
ln -s ../mine/39 novel/1.notes.long
ln -sf ../novel/1.notes mine/1
refused '1.notes.long would then open something else'
ln -sf 0 mine/1

# From the shelf, this one would reach the same file, but by 41.
mkdir novel/unplaced-notes
echo 'He dreamed.' > novel/2.md
ln -s latest novel/2.notes
ln -s ../mine/38 novel/latest
ln -s ../latest novel/unplaced-notes/latest
refused '2.notes would then open something else'
ln -sf ../mine/37 novel/latest

ln -s "../mine/$not_utf8/../mine/0" novel/plot.notes
"$PROGRAM" save novel inbox > /dev/null
grep -qx 'Whose boat?' novel/1-storm.notes.long
grep -qx 'Whose boat?' novel/plot.notes
grep -qx 'Whose boat?' novel/unplaced-notes/2.notes
[ "$(readlink novel/1-storm.notes.long)" = ../mine/39 ]
