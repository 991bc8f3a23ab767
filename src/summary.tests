import ./samples { book }

test "the summary names each kind of change" {
  changes = Comparison(book("abc def ghi jkl mnop"), book("ghi abc dex mn op uvw"))
  expect of_chapters(changes) == """
    6 chapters, 2 with unchanged text.

    Added:
      6.md

    Cut:
      4.md

    Moved:
      1.md, from position 3 to 1

    Revised:
      3.md (1 paragraph new, 1 gone)

    Renamed:
      1.md -> 2.md
      2.md -> 3.md
      3.md -> 1.md

    Uncertain:
      5.md shares paragraphs with 4.md, 5.md

    """
}

test "an identical submission has no changes" {
  expect of_chapters(Comparison(book("a b"), book("a b"))) == "2 chapters, 2 with unchanged text.\n"
}

test "reordering a chapter's paragraphs revises it" {
  expect of_chapters(Comparison(book("ab"), book("ba"))).contains("1.md (no paragraph reworded)")
}

test "a name can't add a line to the summary" {
  expect of_chapters(Comparison([], [Chapter("1\nCut:.md", [])])).ends_with("  1\u{fffd}Cut:.md\n")
}

test "a shelf that gains a note isn't called unchanged" {
  shelf = Item { role: :unrecognized, from: "shelf", to: "shelf" }
  note = Item { role: :note(:set_aside(:cut)), from: "1.notes", to: "shelf/1.notes" }
  expect of_other_files([shelf]) == "\nCarried over unchanged:\n  shelf\n"
  expect not of_other_files([shelf, note]).contains("unchanged")
}

test "a chapter that's moved, revised and renamed is listed under each" {
  text = of_chapters(Comparison(book("abc def ghi"), book("ghxy abc def")))
  expect text.starts_with("3 chapters, 2 with unchanged text.\n")
  expect text.contains("Moved:\n  1.md, from position 3 to 1\n\n")
  expect text.contains("Revised:\n  1.md (2 paragraphs new, 1 gone)\n\n")
  expect text.ends_with("  3.md -> 1.md\n")
}
