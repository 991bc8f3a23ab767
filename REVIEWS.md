# Reviews

## 2027-01-08, at a746df0

Two bugs were seen, both in how a chapter is read. `--partial` itself did as its ticket says.

### Bug 1: a one-line indented paragraph isn't a paragraph, so a chapter with dialogue is cut
In each case, `novel/` has `1.txt` and `1.notes`, `inbox/` has `1.txt`, and the command is
`manuscript save novel inbox`. The texts are given as for `printf`.

**a. Only the layout changes.** No word differs.

    novel: '  "Who is it?"\n  Nobody answered, and the\nrain went on.\n  "Come in."\n  The door opened, and a\nman stood there.\n'
    inbox: '"Who is it?"\n\nNobody answered, and the rain went on.\n\n"Come in."\n\nThe door opened, and a man stood there.\n'

**b. One word changes, in one of five paragraphs.** The inbox has the same text, with `Just` for `Only`.

    novel: 'Rain fell.\n\t"Who is it?"\n\t"Only me."\n\t"Come in."\n\t"Thank you."\n'

**c. The chapter only gains a title.** The inbox has the same text, after the line `The Door`.

    novel: '\t"Who is it?"\n\t"Only me."\n\t"Come in."\n\t"Thank you."\n'

**The right answer:** the chapter is matched and listed as revised, and `1.notes` stays beside it. SPEC.md
matches chapters by their shared paragraphs, despite new titles, and NOTES.md says that indents separate
paragraphs. Neither of README.md's two limits on matching applies. Case b is matched if the tabs are left out.

**What it did:** it exited with 0, listed `1.txt` under both `Added:` and `Cut:`, and moved the note to
`unplaced-notes/` because "its chapter was cut". Case a goes the same way if the inbox has those four
paragraphs as `1.docx`, or with 20 paragraphs wrapped at 72 columns, every other one a line of dialogue.

With `--partial` and a new title, **the book ends up with the chapter twice.** Given case a as
`novel/1-door.txt` and `inbox/1-the-door.txt`, it says "2 chapters", adds the new file, and keeps the old
one, with the note, under `Not sent, and kept:`.

### Bug 2: a Word master document, whose text is in another file, is taken for an empty chapter
This one should be rare. The file was written by hand, and not by Word.

**The input:** `novel/` has a two-paragraph `1.docx` and `1.notes`. `inbox/storm.docx` is a copy of that
chapter, and `inbox/1.docx` has the body `<w:p><w:subDoc r:id="r2"/></w:p>`. Its `r2` is a relationship of
the type `…/relationships/subDocument`, with `Target="storm.docx" TargetMode="External"`. The command is
`manuscript save --partial novel inbox`.

**The right answer:** a refusal that names `inbox/1.docx` and changes nothing, as there is for `w:altChunk`.
README.md says that a chapter is refused if it "imports its text from another file", and rule 13 of NOTES.md
says that one that can't be read is never taken for an empty or a cut one.

**What it did:** it exited with 0, listed `1.docx` under both `Added:` and `Cut:`, replaced the chapter with
the file that has no text, and moved the note to `unplaced-notes/`.

### For the owner to decide
Each of these was tried, and follows the ticket, README.md or NOTES.md. Whatever leaves the folder is still
in the previous submission.
1. **Should `--partial` drop an unsent chapter that's only uncertain?** A two-paragraph `prologue.md` quotes
   one paragraph of `3.md`, and the author sends only a lightly edited `3.md`. The prologue leaves the book.
   So does a six-paragraph `2.md`, if two of its paragraphs turn up in a sent `1.md`. The summary says only
   "prologue.md shares paragraphs with 3.md", under `Uncertain:`, and not that it's gone.
2. **Should more kinds of renumbering be refused?** In a book of `1.md` to `3.md`, the author splits chapter
   3 and sends the halves as `2.md` and `3.md`. Your unrelated `2.md` is cut as a rewrite, as it is if the
   sent `2.md` is an inserted chapter, or an empty file. And where names have titles, `3-c.md` sent as `2-c.md`
   is saved beside a kept `2-b.md`, so there are two chapters 2.
3. **Should a kept chapter's note ever be moved?** This is the open question in NOTES.md. If a rewrite of
   `2.md` comes as `2.docx`, the book has both, and `2.notes` goes in `unplaced-notes/`. `ch1.notes` goes
   there from beside a kept `Ch1.md`, even if the sent chapters have nothing to do with it.
4. **Should a full save keep more of your own work in the folder?** `10 editors.txt` is cut as a chapter. Your
   tracked insertion in a Word chapter is dropped, and the summary says only "0 paragraphs new, 1 gone".
5. **Should Windows-1252 be read as such?** It's read as Latin-1, so a chapter with `cœur` in most paragraphs
   was uncertain when the same text came back in that encoding.

### What else was tried, with nothing found
- 2,500 drawn partial saves, with text and Word chapters, twins, splits, comments, clashing names, notes in
  both forms and returned shelves. Each was checked against the ticket's rules applied to the full preview,
  for every file being where the summary says, and for a second save changing nothing.
- Partial saves of up to 10,000 chapters with a note each, which took 6 seconds. With up to 2,500 shuffled,
  as few as possible were called moved.
- A kill at each of 102 system calls of a partial save, and then recovery. Two partial saves at once.
- Byte-order marks, UTF-16, decomposed accents, odd spaces, and names that are very long, have a line break
  or aren't UTF-8. Linked notes and chapters, a Word file cut short, a book inside the revision, and an
  earlier submission as the revision.

Not tried: files from Word itself, a real power cut, or running as anyone but root.

## 2027-01-08, at 93c5569

A second look at the same code, so the two bugs above are still open. Three more were seen, and none of them
destroys a file. The numbers go on from the review above.

### Bug 3: a note is left on the wrong chapter, unlisted, if its name differs in a non-ASCII letter's form or case
The author puts a new chapter first, and the command is `manuscript save novel inbox`.

    novel/1-NAME.md      Rain fell.        inbox/1-NAME.md   They met.
    novel/1-NOTE.notes   Cut the rain.     inbox/2-NAME.md   Rain fell.

**a. The names look identical.** NAME is `capítulo` with `i` and U+0301, as in files from a Mac, and NOTE is
`capítulo` with U+00ED, as it's typed on Linux.

**b. The names differ in case.** NAME is `Глава`, and NOTE is `глава`.

**The right answer:** the note follows its chapter to `2-NAME.notes`, or goes in `unplaced-notes/`, and the summary
says so. Rule 4 of NOTES.md says that a note never lands on the wrong chapter, even if it's named "in another
case", and that one in doubt is kept separately. With `Storm` and `storm`, it is. README.md promises that only
for ASCII case, but the rule has no such limit, and in case a she can't see any difference.

**What it did:** it exited with 0, and left the note as `1-NOTE.notes`, beside the unrelated new chapter 1. The
summary doesn't mention the note at all.

### Bug 4: a save reports success but goes into an earlier submission, if the folder around it is saved meanwhile
This one should be rare, since it takes one book inside another.

**The input:** `series/` has `1.md`, and also the folder `book/`, with `1.docx` to `30.docx` of 5,000 words each.
`in1/` has an edited `1.md`. `in2/` has the same 30 chapters, and a new `31.docx`.

    manuscript save series/book in2 & manuscript save series in1; wait

**The right answer:** `series/book/` has 31 chapters, or else one of the saves fails, so that she can run it again.
A save that succeeds has to leave the revision in the folder that was named, and by rules 2 and 7,
`series.versions/1/` has to stay as it was when it was replaced. README.md warns that a shell or another program
can be left working in the previous submission, but doesn't say that a save can.

**What it did,** in 100 runs of 100: both exited with 0, but `series/book/` still had the old 30 chapters. The new
one was in `series.versions/1/book/`, which README.md tells her that she may delete. `recover series/book` said
that there was nothing to recover.

### Bug 5: chapter 3a is put before chapter 3 if a long dash follows the number, so moves are reported wrongly
The command is `manuscript preview novel inbox`. Storm's text is `Rain fell.`, and Calm's is `It stopped.`

| | `novel/` | `inbox/` | The right answer | What it did |
|-|-|-|-|-|
| a | `3—Storm.md`, `3a—Calm.md` | `3—Calm.md`, `4—Storm.md` | One has moved | Listed both as renamed, and neither as moved |
| b | `3 Storm.md`, `3a Calm.md` | `3—Storm.md`, `3a—Calm.md` | Neither has moved | Listed `3—Storm.md, from position 1 to 2` |

NOTES.md gives the order as "3, 3a", and its rule 6 says that the summary accounts for every move. Case b goes
the same way with an en dash, and is right with a hyphen.

### For the owner to decide
Each of these was tried, and follows README.md or NOTES.md. Whatever leaves the folder is still in the previous
submission.

6. **Should a file of your notes ever be replaced by a chapter?** Your `3-storm-notes.md` has a private remark and
   a scene that you suggest, and the author sends that scene as `4-wreck.md`. It's a sure match, so your file and
   its remark leave the folder. The summary calls that a renamed and revised chapter.
7. **Should a note that's on no chapter be listed?** `03.notes` isn't a note on `03-storm.md`. When that becomes
   `04-storm.md`, the note stays beside a new `03-ball.md`, and no section of the summary names it.
8. **Should a comment count as returned if nothing in the text refers to it?** The author's file has your comment
   in its comments part, but no longer has its anchor. Your copy isn't kept as a note. The files were hand-made.
9. **Should matching survive these?** In each, a chapter whose paragraphs are still there is cut and added, and its
   note is kept separately.
   - A UTF-8 chapter with curly quotes gains one Latin-1 byte, or loses the last byte of its closing quote. The
     whole file is then read as Latin-1.
   - It comes back as a Word file with two line breaks, and no paragraph break, between its paragraphs.
   - You have it three times, as `3.md`, `3 (copy).md` and `3.docx`, and it comes back as `4.md`.
10. **Should two placeholders match?** With `--partial`, a sent `12-funeral.md` takes the place and the note of an
    unsent `7-wedding.md`, if each has only its own heading and `To come.`
11. **Should chapters that are numbered in words be recognized?** If the book has a `prologue.md`, a revision of
    `Chapter One.md` isn't refused. It goes in `from-revision/`, and the old text stays at the top.
12. **Should a revised chapter stay private?** One that you had set to mode 600 gets the mode of the author's, 644.

### What else was tried, with nothing found
- 3,800 saves of the built program, with an I/O error, a full disk, a denial or Ctrl-C at each of 950 system calls.
  Each success was exact, each failure changed nothing or asked for recovery, and recovery left one whole submission.
- Read-only and unreadable files, subfolders, shelves, revisions and parents, as root without the right to override
  modes. A read-only `novel/`, or `unplaced-notes/` when it's needed, fails the save and changes nothing.
- 1,000 chapters beside 100,000 other files (8 seconds), a 4.4 GB file, 600 nested folders, 3,000 folders with 64
  descriptors, a socket, a pipe, and times from 1906 to 2445. With 10,000 chapters shuffled, the moves were fewest.
- Paths with links, `..` and trailing slashes, a linked `novel.versions`, and terminal codes in a refused name.
- Word files with long runs of combining marks, digits, open fields, namespaces or deleted breaks. Each took under
  a second.

Still not tried: files from Word itself, a real power cut, a second user, or a network or FAT disk.

## Since these reviews
Bugs 1 to 5 are mended. The owner has settled all twelve questions as the program stands.
