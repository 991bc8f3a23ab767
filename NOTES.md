# Notes

## Rules that must always hold
1. Whenever the power fails, after recovery my folder holds one whole submission, never a mix. With
   `--partial`, that's the whole book as it was before the save, or as the summary describes it.
2. The submission that was replaced is still there for me to open, and nothing that I later do to the
   files in my folder changes it.
3. None of my notes is ever lost, overwritten, split or rewritten. A file with the word "note" or "notes" in
   its name stays somewhere in my folder, unless it's a chapter that the revision surely replaces. So does
   every margin comment in my Word chapters: in its chapter's match, in a note on that, or kept separately.
4. A note never lands on the wrong chapter, whether I've named it with the chapter's extension, without
   it, and however its name is cased or encoded. If the chapter was cut, or there's doubt, the note is
   kept separately.
5. A linked note at the top that opens before a save opens the same note after it, and one that doesn't
   never comes to open another note.
6. Files that the program doesn't recognize come through unchanged, and each Word file is, byte for byte,
   mine or the author's.
7. The summary accounts for every chapter that was added, cut, moved or revised.
8. A file that comes back unchanged in `unplaced-notes/` or `from-revision/` is never added again, and
   saving the same revision twice changes nothing.
9. A Word chapter that can't be read is never taken for an empty or a cut one. No Word file can crash or
   hang the program, or make it read anything outside that file. But a whole file has no size limit, so
   one that's larger than memory ends the program with 102, changing nothing.
10. With `--partial`, a chapter of mine stays in my folder, byte for byte, unless it has a sure match, is
    uncertain, or was rewritten under its own name.
11. A save that succeeds leaves the revision in the folder that I named, even if a folder around it is
    saved meanwhile.

## Other rules

### Reading chapters
- A name that starts like a date, `2026-11…`, isn't a chapter. Nor is a link, a folder or a hidden file.
- Chapters are in the order of their numbers: 3, 3a, 3.2, 3.2a, 3.10, 4, whatever space, punctuation or
  symbol sets off their titles.
- Text chapters may be in UTF-8, UTF-16 with a byte-order mark, or Latin-1. Lines may end in LF, CR LF,
  CR, or a Unicode line or paragraph separator.
- Blank lines or indents separate paragraphs, and an indent is a count of ASCII spaces and tabs, in which a
  tab counts as one. Line breaks separate them too, where there's neither, or in a block that has a line of
  over 120 characters. A blank line that only sets off a title doesn't count. A title is a first line that
  doesn't end in a full stop.
- In a text chapter, a heading is a line like `# One` or `## One`, and `#1 fan` is prose. In a Word chapter,
  `# One` is prose too, as is a style that's only based on a heading's.
- Word's hidden text, a field's result and the characters of an equation count. A pronunciation guide
  (ruby) doesn't, nor does a deleted table row or cell, or a paragraph of nothing but spaces. A deleted
  paragraph break joins nothing across the edge of a cell.
- A subdocument that a tracked change deletes doesn't count. One in a text box does.
- A comment's text is its paragraphs, read as the body's are. Its author, its place and whether it's
  resolved don't matter, and a reply is a comment too. Comments with the same text count as one.
- A part of a Word file is malformed if it has a DOCTYPE, isn't UTF-8 or UTF-16, is there twice, or is
  named but isn't in the file.

### Matching
- Matching ignores case, spacing, punctuation and headings. A paragraph that's in more than two
  chapters of a submission never counts as shared. A chapter whose every paragraph is reworded is cut and
  added.
- Two chapters are related if they share a quarter of the shorter one, by length. They match if they share
  over half of the shorter and a third of the longer, and neither is related to another. Chapters with all
  the same paragraphs match despite lesser rivals. An old chapter with no match is uncertain if it's related
  to a new one that has none, and else is cut.
- A matched chapter is revised if any byte differs, unless it's a Word file with the same text, where a
  heading's level doesn't matter. As few chapters as possible are called moved.
- With `--partial`, a sent chapter that has the name of one that would be kept is a rewrite even if it's a
  candidate for an uncertain one. A name that differs in case is another name.

### Notes and other files
- Where a note's case is ignored, `ß` is `ss`, and Turkish `ı` and `İ` are both `i`. A name that isn't UTF-8
  is read as Latin-1. If a note nearly fits two chapters, and one only in case, the reason given is case.
- A name that's taken in `unplaced-notes/` or `from-revision/` gets a number, as in `map (2).png`.
  Notes in `unplaced-notes/` stay there, even if their chapter comes back.
- The revision's hidden files and notes go in `from-revision/`. A file that's already there isn't added
  again.
- Of a returned `unplaced-notes/` or `from-revision/`, an empty folder doesn't arrive. Only a copy directly
  in `from-revision/` counts as an earlier returned copy, and a link of mine doesn't count as having a file.
- A linked note opens if it leads to a file or a folder. One that loops, or goes through a folder that I
  can't enter, counts as dangling. A revised chapter isn't the same file as the one it replaces.
- A dangling linked note may come to open a chapter or another file, even an author's note in
  `from-revision/`, unless it gets there through another of my notes.
- Links inside `unplaced-notes/` aren't checked, and no link is if the folder already holds the revision.

### Saving and recovering
- A revision is refused if it has no chapter, holds a link or a special file, or overlaps the folder. So is
  a save if an unrecognized file has a name that it needs.
- The folder has to be given by its own name, not as `.` or by a link. It may be empty.
- Commands on folders that have the same parent wait for each other. A save or a recovery also takes turns
  with one on any folder whose parent is further up its own path, as `a/novel` does with `poems`.
- If a new folder of that name appears between the renames, recovery replaces it only if it's empty.
- Two names for one file in the folder become two files. Files that an old release hard-linked between
  versions are separated by the next save of a new revision, and not by recovery.
- Another user's file becomes mine if I can't keep its owner, but the save fails if that would change who
  a set-ID program runs as.
- A sparse file is copied at its full size. An extended attribute whose name isn't UTF-8 fails the save.
- A first save that fails may leave an empty `FOLDER.versions/`.
- A summary can be read by those who could list the folder when it was saved.
