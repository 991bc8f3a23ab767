import ./samples { book, named }
import ./word/markup { docx, paragraph, style }

test "the summary names each kind of change" {
  changes = Comparison(book("abc def ghi jkl mnop"), book("ghi abc dex mn op uvw"))
  expect of_chapters(changes) == """
    6 chapters, 2 with unchanged text.

    Added:
      6.md

    Cut:
      4.md

    Moved:
      1.md, from position 3 to 1

    Revised:
      3.md (1 paragraph new, 1 gone)

    Renamed:
      1.md -> 2.md
      2.md -> 3.md
      3.md -> 1.md

    Uncertain:
      5.md shares paragraphs with 4.md, 5.md

    """
}

test "kept chapters are counted, take up positions and can be moved, as untouched ones are" {
  changes = Comparison.partial(book("abc def ghi"), named("0.md:def 0a.md:ghi"))
  expect of_chapters(changes) == """
    3 chapters, 3 with unchanged text.

    Not sent, and kept:
      1.md

    Moved:
      1.md, from position 1 to 3

    Renamed:
      2.md -> 0.md
      3.md -> 0a.md

    """
}

test "an identical submission has no changes" {
  expect of_chapters(Comparison(book("a b"), book("a b"))) == "2 chapters, 2 with unchanged text.\n"
}

test "reordering a chapter's paragraphs revises it" {
  expect of_chapters(Comparison(book("ab"), book("ba"))).contains("1.md (no paragraph reworded)")
}

test "a name can't add a line to the summary" {
  expect of_chapters(Comparison([], [Chapter("1\nCut:.md", [])])).ends_with("  1\u{fffd}Cut:.md\n")
}

test "a shelf that gains a note isn't called unchanged" {
  shelf = Item { role: :unrecognized, from: "shelf", to: "shelf" }
  note = Item { role: :note(:set_aside(:cut)), from: "1.notes", to: "shelf/1.notes" }
  expect of_other_files([shelf]) == "\nCarried over unchanged:\n  shelf\n"
  expect not of_other_files([shelf, note]).contains("unchanged")
}

test "a chapter that's moved, revised and renamed is listed under each" {
  text = of_chapters(Comparison(book("abc def ghi"), book("ghxy abc def")))
  expect text.starts_with("3 chapters, 2 with unchanged text.\n")
  expect text.contains("Moved:\n  1.md, from position 3 to 1\n\n")
  expect text.contains("Revised:\n  1.md (2 paragraphs new, 1 gone)\n\n")
  expect text.ends_with("  3.md -> 1.md\n")
}

fn of_word_chapter(before: [Text], after: [Text]) -> Text {
  (was, now) = (docx(before.join("")), docx(after.join("")))
  of_chapters(Comparison([Chapter("1.docx", was)], [Chapter("1.docx", now)]))
}

test "a Word chapter's text is the same only if every paragraph and heading is, in order" {
  title = paragraph("One", style("Heading1"))
  (rain, stars, wind) = (paragraph("Rain fell."), paragraph("***"), paragraph("The wind rose."))
  was = [title, rain, stars, wind]
  expect of_word_chapter(was, was) == "1 chapter, 1 with unchanged text.\n"
  expect of_word_chapter(was, [paragraph("One", style("Title")), rain, stars, "<w:p/>", wind])
    == "1 chapter, 1 with unchanged text.\n\nSame text, in a changed file:\n  1.docx\n"

  revisions: List<List<Text>> = [
    [paragraph("Two", style("Heading1")), rain, stars, wind],
    [paragraph("One"), rain, stars, wind],
    [title, paragraph("Rain  fell."), stars, wind],
    [title, paragraph("rain fell."), stars, wind],
    [title, wind, stars, rain],
    [title, rain, wind],
    [title, rain, stars, wind, wind],
  ]
  for now in revisions {
    text = of_word_chapter(was, now)
    expect text.starts_with("1 chapter, 0 with unchanged text.\n\nRevised:\n")
    expect not text.contains("Same text")
  }
}
