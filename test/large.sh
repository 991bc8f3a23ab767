#!/bin/sh
# Saves a serial of 2,000 chapters and 3 million words, with a note on each and 5,000 other files.
set -e

mkdir -p novel/research inbox
awk 'BEGIN {
  for (word = 0; word < 28; word++) filler = filler " words"
  for (chapter = 1; chapter <= 2000; chapter++) {
    old = "novel/" chapter ".md"
    note = "novel/" chapter ".notes"
    new = "inbox/" (chapter * 7 % 2001) "-retitled.md"
    for (paragraph = 1; paragraph <= 50; paragraph++) {
      text = "Chapter " chapter filler " paragraph " paragraph ".\n"
      print text > old
      print (chapter % 2 && paragraph <= 5 ? "Revised. " : "") text > new
    }
    print "On " chapter > note
    close(old); close(new); close(note)
  }
  for (file = 1; file <= 5000; file++) {
    path = "novel/research/" file
    print file > path
    close(path)
  }
}'

"$PROGRAM" save novel inbox > out
grep -qx '2,000 chapters, 1,000 with unchanged text.' out
grep -qx 'On 301' novel/106-retitled.notes
[ ! -e novel/unplaced-notes ]
diff -r novel/research novel.versions/1/research

# Then the author sends just one chapter.
mkdir one
{ cat novel/106-retitled.md; echo 'The end.'; } > one/106-again.md
"$PROGRAM" save --partial novel one > out
grep -qx '2,000 chapters, 1,999 with unchanged text.' out
grep -qx 'On 301' novel/106-again.notes
cmp one/106-again.md novel/106-again.md
[ ! -e novel/106-retitled.md ]
diff -r -x '106-*' novel novel.versions/2
