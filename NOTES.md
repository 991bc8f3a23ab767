# Notes

## Open questions about the spec
- **What is a chapter file?** I chose a plain-text or Markdown file with a numbered name, since the
  order has to come from somewhere. Word files aren't read, so they count as unrecognized.
- **How does a note say which chapter it's on?** I chose its name: `03-storm.notes.md` is on
  `03-storm.md`. A note is moved whole, and its text is never rewritten.
- **How long does the previous submission stay available?** I chose until she deletes it.

## Rules that must always hold
1. Whenever the power fails, after recovery my folder holds one whole submission, never a mix.
2. The submission that was replaced is still there for me to open.
3. None of my notes is ever lost or overwritten.
4. A note never lands on the wrong chapter. If the chapter was cut, or there's doubt, the note is
   kept separately.
5. Files that the program doesn't recognize come through unchanged.
6. The summary accounts for every chapter that was added, cut, moved or revised.
