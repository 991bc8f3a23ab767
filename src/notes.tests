import ./samples { book, prose }
import ./word/markup

test "a note follows its chapter's text, and not its name" {
  changes = Comparison(book("abc defg hij"), book("de xyz abc fg"))
  expect place("1", changes) == :follows(2, :without_extension)
  expect place("2", changes) == :set_aside(:uncertain)
  expect place("3", changes) == :set_aside(:cut)
}

test "a note on no chapter stays, unless a new chapter would inherit it" {
  changes = Comparison(book("abc"), book("abc def"))
  expect place("general", changes) == :stays
  expect place("2", changes) == :set_aside(:stem_taken)
}

test "a note whose name would fit two chapters is kept separately" {
  twins = book("abc") + [Chapter("1.txt", prose("def").into_bytes())]
  expect place("1", Comparison(twins, book("abc def"))) == :set_aside(:shared_stem)
  expect place("2", Comparison(book("abc def"), twins)) == :set_aside(:shared_stem)
}

test "one chapter's whole name may be another's without its extension" {
  twins = book("abc") + [Chapter("1.md.txt", prose("def").into_bytes())]
  expect place("1.md", Comparison(twins, book("abc def"))) == :set_aside(:shared_stem)
  expect place(each("1.md", "2"), Comparison(book("abc def"), twins)) == :set_aside(:shared_stem)
}

test "case is only the reason if a note fits no chapter, old or new" {
  changes = Comparison(book("abc"), [Chapter("1.MD", prose("abc").into_bytes())])
  expect place("1.md", changes) == :follows(0, :with_extension)
  expect place("1.MD", changes) == :set_aside(:stem_taken)
  expect place("1.Md", changes) == :set_aside(:other_case)
}

test "a note doesn't follow a signature, when the rest of each chapter starts with #" {
  rules = "#1 Never lend the boat to anybody.\n\n#2 Always keep the lamp lit.\n\nMara\n"
  posts = "#blessed what a night out with the girls\n\nMara\n"
  changes = Comparison([Chapter("1.md", rules.bytes)], [Chapter("7.md", posts.bytes)])
  expect place("1", changes) == :set_aside(:cut)
}

test "a note follows a plain-text chapter that has only gained a title" {
  text = "  The boat came in at dawn, and\nnobody was aboard.\n  Mara lit the lamp and\nwaited.\n"
  titled = "The Boat\n\n{text}"
  changes = Comparison([Chapter("1.txt", text.bytes)], [Chapter("1.txt", titled.bytes)])
  expect place("1", changes) == :follows(0, :without_extension)
}

test "a note follows a chapter whose lines end in carriage returns" {
  before = Chapter("1.txt", "Rain fell.\r\rShe left.\r\rHe stayed.\r".bytes)
  after = Chapter("1.txt", "Rain fell.\r\rShe left.\r\rHe went.\r".bytes)
  expect place("1", Comparison([before], [after])) == :follows(0, :without_extension)
}

fn commented(name: Str, letters: Str, comments: [Text]) -> Chapter {
  body = prose(letters).lines().map(line => markup.paragraph(line)).join("")
  Chapter(name, markup.docx(body, comments))
}

test "a chapter is kept beside its match, unless that has exactly the text of each comment" {
  hers = [commented("1.docx", "abc", ["Why?", "Cut."])]
  expect keeping(0, Comparison(hers, [commented("2.docx", "abx", ["Cut.", "No.", "Why?"])]))
    == :not_needed
  altered = commented("2.docx", "abc", ["Why?", each("cut.", "Cut", "Cut. ", "Cut. No.")])
  expect keeping(0, Comparison(hers, [altered])) == :beside(0)

  // It's no help that another chapter has them.
  elsewhere = [commented("0.docx", "xyz", ["Why?", "Cut."])] + book("abc")
  expect keeping(0, Comparison(hers, elsewhere)) == :beside(1)
}

test "a commented chapter is kept separately for the usual reasons" {
  hers = [commented("1.docx", "abcd", [each("Why?", "")])]
  expect keeping(0, Comparison(hers, book("xyz"))) == :separately(:cut)
  halves = [commented("1.docx", "ab", ["Why?"]), commented("2.docx", "cd", ["Why?"])]
  expect keeping(0, Comparison(hers, halves)) == :separately(:uncertain)
  twins = book("abcd") + [Chapter("1.txt", [])]
  expect keeping(0, Comparison(hers, twins)) == :separately(:shared_stem)
}

test "there's no doubt whose the comments are, even if another old chapter has the same stem" {
  twins = [commented("1.docx", "abc", ["Why?"])] + book("def")
  expect keeping(0, Comparison(twins, book("def abc"))) == :beside(1)
}

test "a commented chapter that's named like a note is kept for its name, if it has no match" {
  hers = [commented("7-field-notes.docx", "abc", ["Why?"])]
  expect keeping(0, Comparison(hers, book("xyz"))) == :separately(:named_as_note)
  expect keeping(0, Comparison(hers, book("abc"))) == :beside(0)
}

test "tracked changes alone don't make a note" {
  hers = Chapter("1.docx", markup.docx(markup.tag("p", markup.tag("ins", markup.run(prose("a"))))))
  expect keeping(0, Comparison([hers], book(each("a", "x")))) == :not_needed
}
