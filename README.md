# manuscript

Swaps an author's revision into a folder of chapters, on Linux. It matches chapters by their shared
paragraphs, whatever their new titles or order, moves your notes to follow them, and keeps the
previous submission.

Build it with `stet release -o out/manuscript`.

    manuscript preview novel inbox   # print the summary, and change nothing
    manuscript save novel inbox      # swap the chapters in inbox/ into novel/
    manuscript recover novel         # after a crash; `save` also does this first

If the author sent only some of the chapters, give `save` or `preview` the option `--partial`.

The summary lists the chapters added, cut, moved, revised, renamed or uncertain, and where each note
went. The exit code is 1 for a refusal or a failure, 2 for a wrong command line, and 3 if the work
was done but its summary couldn't be printed. A pipe that's closed, as by `| head`, gives 141.

In a text chapter, among lines with no blank line or heading between them, every line that's indented
more than the least indented one starts a paragraph.

Matching has three limits. In each case, the chapter's notes are kept separately.
- Verse is matched by stanza, so a poem that gains its first stanza break, or an edit in each stanza, is
  cut and added.
- A refrain or a running header counts toward a chapter's length, so a revised chapter that's half
  boilerplate is uncertain or cut.
- An indent only shows against a line that has less. So in a chapter that has blank lines between its
  paragraphs, a run of short, equally indented lines with a blank line or a heading on each side is one
  paragraph, even if it's dialogue. And a wrapped passage with every line indented, straight after or
  before a less indented line, is a paragraph to each line. A chapter that's mostly like that may be
  uncertain or cut once it's edited or wrapped again.

## The folder

| Path | What it is |
|-|-|
| `novel/03-storm.md` | A chapter: a .md, .markdown, .txt or .docx file at the top, whose name starts with a number (or `Chapter 3`, `ch3`), or with the word `prologue` or `epilogue` |
| `novel/03-storm.notes.md` | Your note on it: the chapter's name, with or without its extension, and then `.notes` or `.notes.ANYTHING` |
| `novel/03-storm.notes.comments.docx` | Your earlier copy of the chapter, kept as a note for its margin comments |
| `novel/unplaced-notes/` | Notes whose chapter was cut or has no sure match, as after a split or a merge |
| `novel/from-revision/` | The author's other files, where they'd displace yours or pass for yours |
| anything else in `novel/` | Carried over unchanged |
| `novel.versions/1/` | The whole folder as it was before save 1. Delete it when you no longer want it |
| `novel.versions/1-summary.txt` | That save's summary |

A note follows its chapter in the form that you used: if `1.md` becomes `2.txt`, then `1.notes` becomes
`2.notes`, and `1.md.notes` becomes `2.txt.notes`. A note on no chapter keeps its name, unless a new chapter
would inherit it. Then it's kept in `unplaced-notes/`, as is a note whose old or new name fits two chapters:
`1.notes` fits `1.md` and `1.txt`, and `1.md.notes` fits `1.md` and `1.md.txt`.

A note that would only fit an old or new chapter if
case, in any alphabet, or the encoding of accents were ignored is kept in `unplaced-notes/`. That's so of
`ch1.notes` beside `Ch1.md`, or of an `í` that's one character in one name and two in the other. An exact
fit comes first, and `e` isn't `é`.

A file of yours that's named like a chapter is read and matched as one. If it has no sure match, and
its name has the word `note` or `notes` (in any case, with no ASCII letter next to it), as
`03-storm-notes.md` does, it's kept in `unplaced-notes/`. It's still listed as cut or uncertain.
**Any other file of yours that's named like a chapter, such as `10 editors.txt`, is taken for a cut
chapter, and stays only in the previous submission. That covers Word files too, such as
`10 editors.docx`, unless the file has a margin comment.** With `--partial`, a file that would be cut
is kept like any unsent chapter.

If the author sends back `unplaced-notes/` or `from-revision/`, a file in it is left out if you already
have the same bytes at the same path, in your own folder of that name or in an earlier returned copy,
such as `from-revision/unplaced-notes (2)/`. Any other files arrive in a new copy in `from-revision/`.

Each version has its own copy of every file, so changing a file's contents or permissions in one
leaves the others as they were. Unchanged chapters, notes and unrecognized files keep the bytes,
permissions, modification time and extended attributes of your copy. If there isn't the room or the
permission for that, the save fails and changes nothing. Only symbolic links and special files, such
as pipes, are shared between versions, by hard links.

A save renames the old folder, so a shell that's inside it, or a program that holds one of its files
open, is then working in the previous submission. Enter the folder or open the file again. From
such a shell, `save` and `recover` refuse a book in that submission, unless you give its full path.

A book may be inside another's folder, at any depth. If both are saved at once, one waits for the other.
Each save either lands in the folder that you named, or exits with 1 and leaves its book as it was.

## A revision with only the changed chapters

    manuscript save --partial novel inbox

Chapters are matched as usual, between your whole folder and what was sent. But one that would have been
cut is kept under its own name, with its notes beside it under theirs. It doesn't become a note, whatever
its name or margin comments. An uncertain chapter still goes, and a revision with no chapter is still refused.

If a sent chapter has exactly the name, extension included, of one that would be kept:
- and it's the sure match of another of your chapters, the author has renumbered. The save or preview is
  refused, naming the file and changing nothing. Rename the sent file, or ask for the whole book.
- and it isn't, it's a rewrite, and yours is cut as usual.

The summary describes the whole book after the save. Kept chapters are listed under `Not sent, and kept:`,
and count in its first line, in positions and in moves, as untouched ones do.

**A kept chapter's note still goes in `unplaced-notes/` if there's doubt whose it is,** as when `1.notes`
fits both a kept `1.md` and a sent `1.docx`, or a note's name only fits in another case or encoding.

## Word chapters

A .docx chapter is matched with Word and text chapters alike, and is never rewritten. Other Word files,
such as `2.notes.docx` or `contract.docx`, are never opened as documents.

The paragraphs of the body are read, including those in tables, as if all tracked changes were accepted.
One that's styled `Title` or `Heading1` to `Heading9` is a heading. **Footnotes, endnotes, headers,
footers, text boxes, pictures, field codes, formatting and empty paragraphs aren't read,** and comments
aren't part of the text. If two matched Word files differ, but their paragraphs and headings don't, the
chapter is listed under `Same text, in a changed file:`. So that's where you'll find one with only a new
footnote. The author's file still replaces yours.

If your chapter has a margin comment, by anyone, and no sure match with a comment of exactly that text,
your whole file is kept as a note. If its match is `2.docx` or `2.md`, it's named `2.notes.comments.docx`,
or `2.notes.comments (2).docx` if another note has that name. It goes in `unplaced-notes/` under its own
name if the chapter is cut or uncertain, or the new name would fit two chapters. **Your tracked changes
alone don't make a note, and stay only in the previous submission.**

A save or a preview is refused, naming the file and changing nothing, if a Word chapter in either folder:
- isn't a Word document, is cut short or needs a password
- has a part that has to be read, and is malformed, fails its checksum or unpacks to over 50,000,000
  bytes. Those parts are the body, the comments and the two lists that lead to them
- imports its text from another file, as some converters' output does. Save it in Word first
- has a subdocument, as a master document does, even if it has text of its own. The subdocument is never
  opened for it. Unlink it in Word first, which brings its text in.

## Notes that are symbolic links

A link's target is never rewritten. So a save or a preview is refused, naming the link and changing
nothing, if a note at the top of the folder is a link that:
- opens now, and would then open something else or nothing, through however many links
- dangles or loops now, and would then open another of your notes, by whatever path. That includes one in
  `unplaced-notes/`, or in the submission that the save replaces
- points straight to a name that another note would take, or ends at a file or in a folder that has one
- opens now, but the program can't tell where it would lead. That's so if it goes through `/proc`,
  reaches your folder by a second mount, or passes something that can't be looked at by its full path,
  such as one of over 4,095 bytes. On a disk that ignores case, a link is also refused if it spells your
  folder, or a name in it, in another case.

Replace the link with a copy, or point it somewhere that won't move, and save again. Any other link is
carried over as it is. That includes a dangling one whose way passes something that can't be looked at by
its full path, goes through `/proc` without naming your folder, or only works because the disk ignores
case. A relative link may not open from an earlier version.

## After a crash

A save builds and syncs `novel.versions/1-replacement`, renames `novel` to `novel.versions/1`, and
renames the replacement to `novel`. If it stopped before the first rename, recovery clears the
replacement away. If it stopped between the two, `novel` is missing, and recovery finishes the swap.
An edit that you made in the instant before the first rename is then only in the previous submission.

## How sure it is

**Proved,** for every input. Each item ends with where its proof stops. "The plan" is the list that a save
makes of what goes in your new folder, and under which names.
- **Names.** The chapters are the regular files at the top that were found to have a chapter's name,
  and none can be taken for a note. A note's name is read as the table says. Which names are a
  chapter's, where an extension starts, and the order of the chapters are only tested.
- **Word files.** No bytes make the reader panic or loop forever, and it can use nothing but those bytes.
  A Word file that it refuses never becomes a chapter. Which files it refuses, and the paragraphs and
  comments that it finds, are only tested, on files that the tests write and none from Word itself. Its
  time and memory are only measured.
- **Matching.** Matched chapters share a paragraph, or have the same name and bytes. An untouched file
  matches itself, and no two old chapters match the same new one. Call an old and a new chapter related
  if they were found to share a good part of their text. Two that share most of it match just if neither
  is related to another chapter. Two with all the same paragraphs match unless another is as close or
  closer. An old chapter with no match is uncertain if it's related to an unmatched new one, and else is
  cut. Splitting a chapter into paragraphs and measuring what's shared are only tested, so it isn't proved
  that a revised chapter is recognized.
- **Partial revisions.** A chapter is kept exactly when it would have been cut and no sent chapter has its
  name. Any other is matched, uncertain or cut as it would be without `--partial`, so **an uncertain chapter
  isn't kept, even if it wasn't sent.** The book is the sent chapters and the kept ones. A revision is
  refused as renumbered exactly when another chapter's match has the name of one that would be cut. The
  plan has your own file for each kept chapter, under its own name. Its notes keep their names too, unless
  they also fit another chapter, old or new. The order of the book and of the kept chapters' list, and that
  a kept chapter isn't also made a note, are only tested.
- **Your notes.** In the plan, a note takes the name of its chapter's match, in the form that you
  used, unless the old name or the new one fits two chapters. A note that fits no old or
  new chapter, and wasn't found to fit one in another case or encoding, keeps its name, and any other
  goes in `unplaced-notes/`. Whatever is then named exactly as a note on a chapter, in either form, was
  your note on the chapter that it matches, or your copy of that chapter. No two things get the same
  path, and none gets a path that's in use in `unplaced-notes/` or `from-revision/`. How they're named and
  numbered there, which names differ only in case or encoding, the reasons that are given, and what a note
  that's a symbolic link then shows, are only tested.
- **Other files.** The plan includes every chapter that was read from the revision, and reuses an old
  one only if the bytes are identical. It includes all that was listed at the top of your folder and
  wasn't taken for a chapter, and of those it renames only notes. It gives none of the author's other
  files a path that you use. Which of those are brought in, and which are left out as ones that you have,
  is only tested.
- **Notes that are named like chapters.** The plan keeps each file at the top whose name was found to
  have the word "note" or "notes", unless it's a chapter with a sure match. Finding the word, and where
  the file goes, are only tested.
- **Margin comments.** For each comment that was found in your chapter, the plan has the chapter's match
  with a comment of that text, or your file as a note on that match, or your file in `unplaced-notes/`.
  The rest of that note's name, the reason that's given, and that no needless note is made are only tested.
- **The summary.** It has an entry for each chapter that was found to be added, cut, kept, moved, revised,
  renamed or uncertain, under that heading. An uncertain one's entry names the chapters that it may have
  become. A matched chapter whose bytes differ is listed as the same text if both are Word files in which
  the same paragraphs and headings were found, and else as revised. If two have changed places, at least
  one is called moved. That as few as possible are, the counts, the lists of notes and other files, and
  printing each entry as a line are only tested.
- **Copying.** Building the new folder skips no regular file in the plan, yours or the author's, at any
  depth: it only succeeds if the step that copies each to its planned path does. Nothing that was listed as
  a regular file is hard-linked, and no symbolic link is created. That the step writes the right bytes,
  permissions, time and attributes, and that links and empty folders come through, are only tested.
- **The swap.** A save recovers first. It moves your folder only after building the replacement, syncing
  it and checking both folders for edits have succeeded, and it checks yours again afterward. Recovery
  discards a replacement only if it judged the save to be still building, which it never does when it
  finds the folder missing. It installs one only if it judged the first rename done, and always tries
  to if it judged the save to be between its renames. No rename replaces anything, and all that's ever
  removed is an empty folder, or a path that ends in `-replacement` or `-summary.txt`. That such a path is
  the save's own, in `novel.versions/`, what the checks for edits see, and what's on the disk after a crash
  are only tested.

**Only tested, from end to end:** listing the folders, handing each step's answer to the next, that an
edit to one version reaches no other, that saving a revision again changes nothing, and that one whole
submission and the previous one are left after recovery. Tests on a simulated disk kill the save or cut
the power at each file operation, fail the disk, run two commands at once, on one book or on one inside
another, and edit files during a save. Scripts kill the real program at both renames, and save 2,000
chapters of 3 million words in all, which takes about a second. Both submissions' chapters are held in
memory, at about three times their size. A Word chapter is held both packed and as text. The worst 50 MB
parts that were tried took 4 seconds each, and up to 1 GB. Chapters that don't fit in memory end the
program with 102, before a save has changed anything. Time grows with the square of the number of files at
the top of the folder: 40,000 of them take about 15 seconds.

**Checked on every save:** that neither folder has changed since it was read, going by names, sizes and
times, and by the permissions and attributes of files and folders, and that no folder around yours has
been moved. If one has, the save backs out, and you can run it again. Also that each linked note at the
top will open what it does now, or if it dangles, no other note. Working that out is only tested, against
what the links open after a save, and it's done once, so it misses a link outside the folder that's
changed during the save.
