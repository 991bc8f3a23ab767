# Reviews

## 2027-01-08, at a746df0

Two bugs were seen, both in how a chapter is read. `--partial` itself did as its ticket says.

### Bug 1: a one-line indented paragraph isn't a paragraph, so a chapter with dialogue is cut
In each case, `novel/` has `1.txt` and `1.notes`, `inbox/` has `1.txt`, and the command is
`manuscript save novel inbox`. The texts are given as for `printf`.

**a. Only the layout changes.** No word differs.

    novel: '  "Who is it?"\n  Nobody answered, and the\nrain went on.\n  "Come in."\n  The door opened, and a\nman stood there.\n'
    inbox: '"Who is it?"\n\nNobody answered, and the rain went on.\n\n"Come in."\n\nThe door opened, and a man stood there.\n'

**b. One word changes, in one of five paragraphs.** The inbox has the same text, with `Just` for `Only`.

    novel: 'Rain fell.\n\t"Who is it?"\n\t"Only me."\n\t"Come in."\n\t"Thank you."\n'

**c. The chapter only gains a title.** The inbox has the same text, after the line `The Door`.

    novel: '\t"Who is it?"\n\t"Only me."\n\t"Come in."\n\t"Thank you."\n'

**The right answer:** the chapter is matched and listed as revised, and `1.notes` stays beside it. SPEC.md
matches chapters by their shared paragraphs, despite new titles, and NOTES.md says that indents separate
paragraphs. Neither of README.md's two limits on matching applies. Case b is matched if the tabs are left out.

**What it did:** it exited with 0, listed `1.txt` under both `Added:` and `Cut:`, and moved the note to
`unplaced-notes/` because "its chapter was cut". Case a goes the same way if the inbox has those four
paragraphs as `1.docx`, or with 20 paragraphs wrapped at 72 columns, every other one a line of dialogue.

With `--partial` and a new title, **the book ends up with the chapter twice.** Given case a as
`novel/1-door.txt` and `inbox/1-the-door.txt`, it says "2 chapters", adds the new file, and keeps the old
one, with the note, under `Not sent, and kept:`.

### Bug 2: a Word master document, whose text is in another file, is taken for an empty chapter
This one should be rare. The file was written by hand, and not by Word.

**The input:** `novel/` has a two-paragraph `1.docx` and `1.notes`. `inbox/storm.docx` is a copy of that
chapter, and `inbox/1.docx` has the body `<w:p><w:subDoc r:id="r2"/></w:p>`. Its `r2` is a relationship of
the type `…/relationships/subDocument`, with `Target="storm.docx" TargetMode="External"`. The command is
`manuscript save --partial novel inbox`.

**The right answer:** a refusal that names `inbox/1.docx` and changes nothing, as there is for `w:altChunk`.
README.md says that a chapter is refused if it "imports its text from another file", and rule 13 of NOTES.md
says that one that can't be read is never taken for an empty or a cut one.

**What it did:** it exited with 0, listed `1.docx` under both `Added:` and `Cut:`, replaced the chapter with
the file that has no text, and moved the note to `unplaced-notes/`.

### For the owner to decide
Each of these was tried, and follows the ticket, README.md or NOTES.md. Whatever leaves the folder is still
in the previous submission.
1. **Should `--partial` drop an unsent chapter that's only uncertain?** A two-paragraph `prologue.md` quotes
   one paragraph of `3.md`, and the author sends only a lightly edited `3.md`. The prologue leaves the book.
   So does a six-paragraph `2.md`, if two of its paragraphs turn up in a sent `1.md`. The summary says only
   "prologue.md shares paragraphs with 3.md", under `Uncertain:`, and not that it's gone.
2. **Should more kinds of renumbering be refused?** In a book of `1.md` to `3.md`, the author splits chapter
   3 and sends the halves as `2.md` and `3.md`. Your unrelated `2.md` is cut as a rewrite, as it is if the
   sent `2.md` is an inserted chapter, or an empty file. And where names have titles, `3-c.md` sent as `2-c.md`
   is saved beside a kept `2-b.md`, so there are two chapters 2.
3. **Should a kept chapter's note ever be moved?** This is the open question in NOTES.md. If a rewrite of
   `2.md` comes as `2.docx`, the book has both, and `2.notes` goes in `unplaced-notes/`. `ch1.notes` goes
   there from beside a kept `Ch1.md`, even if the sent chapters have nothing to do with it.
4. **Should a full save keep more of your own work in the folder?** `10 editors.txt` is cut as a chapter. Your
   tracked insertion in a Word chapter is dropped, and the summary says only "0 paragraphs new, 1 gone".
5. **Should Windows-1252 be read as such?** It's read as Latin-1, so a chapter with `cœur` in most paragraphs
   was uncertain when the same text came back in that encoding.

### What else was tried, with nothing found
- 2,500 drawn partial saves, with text and Word chapters, twins, splits, comments, clashing names, notes in
  both forms and returned shelves. Each was checked against the ticket's rules applied to the full preview,
  for every file being where the summary says, and for a second save changing nothing.
- Partial saves of up to 10,000 chapters with a note each, which took 6 seconds. With up to 2,500 shuffled,
  as few as possible were called moved.
- A kill at each of 102 system calls of a partial save, and then recovery. Two partial saves at once.
- Byte-order marks, UTF-16, decomposed accents, odd spaces, and names that are very long, have a line break
  or aren't UTF-8. Linked notes and chapters, a Word file cut short, a book inside the revision, and an
  earlier submission as the revision.

Not tried: files from Word itself, a real power cut, or running as anyone but root.
