# manuscript

`manuscript` is for a literary agent who keeps each submission as a folder of chapter files, with her own
notes beside them. When the author sends a revision, it swaps the new chapters in, moves each note to follow
its chapter, and prints a summary of what changed. It recognizes a chapter by its paragraphs, whatever its
new title or position, and it keeps the previous submission. It runs on Linux.

## Saving a revision

Build the program with `stet release -o out/manuscript`, and put `out/` on your PATH. Then run
`manuscript save FOLDER REVISION`. This example makes a book with two chapters and a note, and a revision
that adds an opening chapter and extends the storm. Run it in an empty folder.

```sh
mkdir novel inbox
printf 'The ferry left at dawn.\n\nMara counted the lamps.\n' > novel/1-ferry.md
printf 'The storm broke.\n\nWater stood in the bilge.\n' > novel/2-storm.md
echo 'More fear here.' > novel/2-storm.notes

printf 'A letter came with no stamp.\n' > inbox/1-letter.md
cp novel/1-ferry.md inbox/2-ferry.md
printf 'The storm broke.\n\nWater stood in the bilge.\n\nShe prayed.\n' > inbox/3-gale.md

manuscript save novel inbox
```

It prints this summary.

```text
3 chapters, 1 with unchanged text.

Added:
  1-letter.md

Revised:
  3-gale.md (1 paragraph new, 0 gone)

Renamed:
  1-ferry.md -> 2-ferry.md
  2-storm.md -> 3-gale.md

Notes that followed their chapters:
  2-storm.notes -> 3-gale.notes

The previous submission is in novel.versions/1
```

Now `novel/` holds the three new chapters and your note. If a chapter is cut, or its match is uncertain,
its notes are kept in `novel/unplaced-notes/`.

- To see the summary without changing anything, run `manuscript preview novel inbox`.
- If the author sent only some of the chapters, give `save` or `preview` the option `--partial`.
- After a crash, run `manuscript recover novel`. A save also does that first.

The exit code is 1 for a refusal or a failure, 2 for a wrong command line, and 3 if the work was done but
its summary couldn't be printed. A pipe that's closed, as by `| head`, gives 141.

## What is proved, and what is only tested

A save reads both folders, makes a plan of what goes where, builds the new folder and swaps it in. These
things are proved of those steps, for every input.

- **Matching.** Matched chapters share a paragraph, or have the same name and bytes. An untouched file
  matches itself, and no two old chapters match the same new one.
- **Notes.** The plan gives a note the name of its chapter's match, unless either name fits two chapters.
  Whatever it names exactly as a note on a chapter was your note on the one that it matches, or your copy of
  that one. A note that would only fit a chapter if ASCII case were ignored goes in `unplaced-notes/`.
- **Your files.** The plan includes all that was listed at the top of your folder and wasn't taken for a
  chapter, and of those it renames only notes. It gives no two things the same path. Each margin comment
  that was found is in its chapter's match, in a note on that match, or in `unplaced-notes/`.
- **Chapters.** The plan includes every chapter that was read from the revision. With `--partial`, it also
  keeps each one that would have been cut, unless a sent chapter has its name.
- **The summary.** It has an entry for each chapter that was found to be added, cut, kept, moved, revised,
  renamed or uncertain.
- **The swap.** Your folder is only moved after its replacement has been built and synced. Recovery never
  discards a replacement when it finds the folder missing, and no rename replaces anything.
- **Word files.** No bytes make the reader panic or loop forever.

The rest is only tested, or is proved only in part. In particular, these things are only tested:

- which names are chapters, their order, and how a chapter is split into paragraphs and compared, so it
  isn't proved that a revised chapter is recognized
- which names differ only in their encoding, or in case outside ASCII
- what is read from a Word file, on files that the tests write and none from Word itself
- which of the author's other files arrive, and what a linked note opens after a save
- the summary's counts, and its lists of notes and other files
- listing the folders, handing each step's answer to the next, and the bytes and permissions of the copies
- that one whole submission and the previous one are left after a crash. The tests kill a save or cut the
  power at each file operation on a simulated disk, and kill the real program at both renames.

Each save also checks that neither folder has changed since it was read, going by names, sizes, times,
permissions and attributes, and that no folder around yours has been moved. If one has, the save backs out,
and you can run it again. That check is only tested too.

## The folder

| Path | What it is |
|-|-|
| `novel/03-storm.md` | A chapter: a .md, .markdown, .txt or .docx file at the top, whose name starts with a number (or `Chapter 3`, `ch3`), or with the word `prologue` or `epilogue` |
| `novel/03-storm.notes.md` | Your note on it: the chapter's name, with or without its extension, and then `.notes` or `.notes.ANYTHING` |
| `novel/03-storm.notes.comments.docx` | Your earlier copy of the chapter, kept as a note for its margin comments |
| `novel/unplaced-notes/` | Notes whose chapter was cut or has no sure match, as after a split or a merge |
| `novel/from-revision/` | The author's other files, where they'd displace yours or pass for yours |
| anything else in `novel/` | Carried over unchanged |
| `novel.versions/1/` | The whole folder as it was before save 1. Delete it when you no longer want it |
| `novel.versions/1-summary.txt` | That save's summary |

A save's number follows the highest that starts a name in `novel.versions/`, alone or before a hyphen. So a
stray `2026-notes.txt` there makes it 2027.

Each version has its own copy of every file. Unchanged chapters, notes and unrecognized files keep the
bytes, permissions, modification time and extended attributes of your copy. If there isn't the room or the
permission for that, the save fails and changes nothing. Only symbolic links and special files, such as
pipes, are shared between versions, by hard links.

If the author sends back `unplaced-notes/` or `from-revision/`, a file in it is left out if you already
have the same bytes at the same path, in your own folder of that name or in an earlier returned copy,
such as `from-revision/unplaced-notes (2)/`. Any other files arrive in a new copy in `from-revision/`.

A save renames the old folder, so a shell that's inside it, or a program that holds one of its files
open, is then working in the previous submission. Enter the folder or open the file again. From
such a shell, `save` and `recover` refuse a book in that submission, unless you give its full path.

A book may be inside another's folder, at any depth. If both are saved at once, one waits for the other.
Each save either lands in the folder that you named, or exits with 1 and leaves its book as it was.

## Where notes go

A note follows its chapter in the form that you used: if `1.md` becomes `2.txt`, then `1.notes` becomes
`2.notes`, and `1.md.notes` becomes `2.txt.notes`. A save fails, changing nothing, if a note's new name
would be too long for the disk.

A note on no chapter keeps its name, unless a new chapter would inherit it. Then it's kept in
`unplaced-notes/`, as is a note whose old or new name fits two chapters: `1.notes` fits `1.md` and `1.txt`,
and `1.md.notes` fits `1.md` and `1.md.txt`.

A note also goes there if it would only fit an old or new chapter with case, in any alphabet, or the
encoding of accents ignored. That's so of `ch1.notes` beside `Ch1.md`, or of an `í` that's one character in
one name and two in the other. An exact fit comes first, and `e` isn't `é`.

A file of yours that's named like a chapter is read and matched as one. If it has no sure match, and
its name has the word `note` or `notes` (in any case, with no ASCII letter next to it), as
`03-storm-notes.md` does, it's kept in `unplaced-notes/`. It's still listed as cut or uncertain.
**Any other such file, like `10 editors.txt`, is taken for a cut chapter, and stays only in the previous
submission. That covers Word files too, unless the file has a margin comment.**

## Limits of matching

When a chapter isn't matched for one of these reasons, its notes are kept separately.
- A chapter with only headings matches only if its name and bytes are unchanged.
- Verse is matched by stanza, so a poem that gains its first stanza break, or an edit in each stanza, is
  cut and added.
- A refrain or a running header counts toward a chapter's length, so a revised chapter that's half
  boilerplate is uncertain or cut.
- Among a text chapter's lines with no blank line or heading between them, each that's indented more than
  the least indented one starts a paragraph. So where a chapter has blank lines between its paragraphs, a
  block of short, equally indented lines is one paragraph, even if it's dialogue. And a wrapped passage
  with every line indented, next to a less indented line, is a paragraph to each line. A chapter that's
  mostly like that may be uncertain or cut once it's edited or wrapped again.

## A revision with only the changed chapters

With `--partial`, chapters are matched as usual, between your whole folder and what was sent. But one that
would have been cut is kept under its own name, with its notes beside it under theirs. It doesn't become a
note, whatever its name or margin comments. **An uncertain chapter still goes, even if it wasn't sent,** and
a revision with no chapter is still refused.

A sent chapter may have exactly the name, extension included, of one that would be kept. If it's the sure
match of another of your chapters, the author has renumbered, and the save or preview is refused, naming the
file. Rename the sent file, or ask for the whole book. Otherwise it's a rewrite, and yours is cut as usual.

The summary describes the whole book after the save. Kept chapters are listed under `Not sent, and kept:`,
and count in its first line, in positions and in moves, as untouched ones do.

**A kept chapter's note still goes in `unplaced-notes/` if there's doubt whose it is,** as when `1.notes`
fits both a kept `1.md` and a sent `1.docx`, or a note's name only fits in another case or encoding.

## Word chapters

A .docx chapter is matched with Word and text chapters alike, and is never rewritten. Other Word files,
such as `2.notes.docx` or `contract.docx`, are never opened as documents.

The paragraphs of the body are read, including those in tables, as if all tracked changes were accepted.
One whose style has the ID `Title` or `Heading1` to `Heading9` is a heading. A heading whose style has a
translated ID, such as `berschrift1`, counts as prose.

**Footnotes, endnotes, headers, footers, text boxes, pictures, field codes, formatting and empty paragraphs
aren't read,** and comments aren't part of the text. If two matched Word files differ, but their paragraphs
and headings don't, the chapter is listed under `Same text, in a changed file:`. So that's where you'll find
one with only a new footnote. The author's file still replaces yours.

If your chapter has a margin comment, by anyone, and no sure match with a comment of exactly that text,
your whole file is kept as a note. If its match is `2.docx` or `2.md`, it's named `2.notes.comments.docx`,
or `2.notes.comments (2).docx` if another note has that name. It goes in `unplaced-notes/` under its own
name if the chapter is cut or uncertain, or the new name would fit two chapters. **Your tracked changes
alone don't make a note, and stay only in the previous submission.**

A save or a preview is refused, naming the file and changing nothing, if a Word chapter in either folder:
- isn't a Word document, is cut short or needs a password
- has a part that has to be read, and is malformed, fails its checksum or unpacks to over 50,000,000
  bytes. Those parts are the body, the comments and the two lists that lead to them
- imports its text from another file, as some converters' output does. Save it in Word first
- has a subdocument, as a master document does, even if it has text of its own. The subdocument is never
  opened for it. Unlink it in Word first, which brings its text in.

## Notes that are symbolic links

A link's target is never rewritten. So a save or a preview is refused, naming the link and changing
nothing, if a note at the top of the folder is a link that:
- opens now, and would then open something else or nothing, through however many links
- dangles or loops now, and would then open another of your notes, by whatever path. That includes one in
  `unplaced-notes/`, or in the submission that the save replaces
- points straight to a name that another note would take, or ends at a file or in a folder that has one
- opens now, but the program can't tell where it would lead. That's so if it goes through `/proc`,
  reaches your folder by a second mount, or passes something that can't be looked at by its full path,
  such as one of over 4,095 bytes. On a disk that ignores case, a link is also refused if it spells your
  folder, or a name in it, in another case.

Replace the link with a copy, or point it somewhere that won't move, and save again. Any other link is
carried over as it is. That includes a dangling one whose way passes something that can't be looked at by
its full path, goes through `/proc` without naming your folder, or only works because the disk ignores
case. A relative link may not open from an earlier version. Links are checked once, so the check misses
one outside the folder that's changed during the save.

## After a crash

A save builds and syncs `novel.versions/1-replacement`, renames `novel` to `novel.versions/1`, and
renames the replacement to `novel`. If it stopped before the first rename, recovery clears the
replacement away. If it stopped between the two, `novel` is missing, and recovery finishes the swap.
An edit that you made in the instant before the first rename is then only in the previous submission.

## Size and speed

A save of 2,000 chapters and 3 million words takes about a second. Time grows with the square of the number
of files at the top of the folder, and 40,000 of them take about 15 seconds. Both submissions' chapters are
held in memory, at about three times their size, and a Word chapter is held both packed and as text. The
worst 50 MB parts that were tried took 4 seconds each, and up to 1 GB. Chapters that don't fit in memory end
the program with 102, before a save has changed anything.

[NOTES.md](NOTES.md) has the rules that must always hold, and the finest details.
