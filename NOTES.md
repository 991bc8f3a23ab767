# Notes

## Open questions about the spec
- **What is a chapter file?** I chose a plain-text or Markdown file with a numbered name, since the
  order has to come from somewhere. Word files aren't read, so they count as unrecognized. A file of
  her own that's named like a chapter, such as `10 editors.txt` or `03-storm-notes.md`, is taken for
  one: it's listed as cut, and stays in the previous submission.
- **How does a note say which chapter it's on?** I chose its name: `03-storm.notes.md` is on
  `03-storm.md`. A note is moved whole, and its text is never rewritten.
- **How long does the previous submission stay available?** I chose until she deletes it.
- **What does reusing a chapter mean?** I chose a hard link, so an edit in place shows in both versions.
- **Is a revised synopsis part of the submission, or an unrecognized file?** The old one can't be told
  from her own files, so it stays, and the new one goes in `from-revision/`.

## Rules that must always hold
1. Whenever the power fails, after recovery my folder holds one whole submission, never a mix.
2. The submission that was replaced is still there for me to open.
3. None of my notes is ever lost or overwritten.
4. A note never lands on the wrong chapter. If the chapter was cut, or there's doubt, the note is
   kept separately.
5. Files that the program doesn't recognize come through unchanged.
6. The summary accounts for every chapter that was added, cut, moved or revised.

## Other rules
- A name that starts like a date, `2026-11…`, isn't a chapter. Nor is a link, a folder or a hidden file.
- Chapters may be in UTF-8, UTF-16 with a byte-order mark, or Latin-1.
- Blank lines or indents separate paragraphs. Line breaks do too, in a chapter with no blank line
  between its paragraphs, or in a block that has a line of over 120 characters.
- Matching ignores case, spacing, punctuation, Markdown headings, and any paragraph that's in more than
  two chapters of a submission. A chapter whose every paragraph is reworded is cut and added.
- Two chapters are related if they share a quarter of the shorter one, by length. They match if they
  share over half of the shorter and a third of the longer, and neither is related to another.
- Chapters with all the same paragraphs match despite lesser rivals, and an untouched file matches itself.
- A chapter is revised if any byte differs. As few chapters as possible are called moved.
- A note on no chapter keeps its name, unless a new chapter would inherit it. Then it's kept separately,
  as is a note whose name fits two chapters, such as `1.md` and `1.txt`.
- A name that's taken in `unplaced-notes/` or `from-revision/` gets a number, as in `map (2).png`.
  Notes in `unplaced-notes/` stay there, even if their chapter comes back.
- The revision's hidden files and notes go in `from-revision/`. A file that's already there isn't added
  again, and saving the same revision twice changes nothing.
- A revision is refused if it has no chapter, holds a link or a special file, or overlaps the folder.
- A save is refused if an unrecognized file has a name that it needs.
- The folder has to be given by its own name, not as `.` or by a link. It may be empty.
- If a new folder of that name appears between the renames, recovery replaces it only if it's empty.
- Commands on folders that have the same parent wait for each other.
- Where hard links aren't possible, files are copied.
