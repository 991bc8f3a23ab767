import system
import ./samples { book, prose }
import ./word/markup

test "a note follows its chapter's text, and not its name" {
  changes = Comparison(book("abc defg hij"), book("de xyz abc fg"))
  expect place("1", changes) == :follows(2, :without_extension)
  expect place("2", changes) == :set_aside(:uncertain)
  expect place("3", changes) == :set_aside(:cut)
}

test "a note on no chapter stays, unless a new chapter would inherit it" {
  changes = Comparison(book("abc"), book("abc def"))
  expect place("general", changes) == :stays
  expect place("2", changes) == :set_aside(:stem_taken)
}

test "a note whose name would fit two chapters is kept separately" {
  twins = book("abc") + [Chapter("1.txt", prose("def").into_bytes())]
  expect place("1", Comparison(twins, book("abc def"))) == :set_aside(:shared_stem)
  expect place("2", Comparison(book("abc def"), twins)) == :set_aside(:shared_stem)
}

test "one chapter's whole name may be another's without its extension" {
  twins = book("abc") + [Chapter("1.md.txt", prose("def").into_bytes())]
  expect place("1.md", Comparison(twins, book("abc def"))) == :set_aside(:shared_stem)
  expect place(each("1.md", "2"), Comparison(book("abc def"), twins)) == :set_aside(:shared_stem)
}

test "case is only the reason if a note fits no chapter, old or new" {
  changes = Comparison(book("abc"), [Chapter("1.MD", prose("abc").into_bytes())])
  expect place("1.md", changes) == :follows(0, :with_extension)
  expect place("1.MD", changes) == :set_aside(:stem_taken)
  expect place("1.Md", changes) == :set_aside(:other_case)
}

// Each title is typed by hand, in small letters and capitals, and again with its accents apart.
table Title  | spellings: [Str; 4] {
  latin      | ["é", "É", "e\u{301}", "E\u{301}"]
  unaccented | ["e", "E", "e", "E"]
  grave      | ["è", "È", "e\u{300}", "E\u{300}"]
  spaced     | ["e ", "E ", "e ", "E "]
  vietnamese | ["ệ", "Ệ", "e\u{302}\u{323}", "E\u{302}\u{323}"]
  german     | ["größe", "GRÖSSE", "gro\u{308}ße", "GRO\u{308}ẞE"]
  turkish    | ["ışık ii", "IŞIK II", "ıs\u{327}ık ii", "IS\u{327}IK I\u{307}I\u{307}"]
  dotted     | ["içki", "İÇKİ", "ic\u{327}ki", "I\u{307}C\u{327}KI\u{307}"]
  cyrillic   | ["бой", "БОЙ", "бои\u{306}", "БОИ\u{306}"]
  no_breve   | ["бои", "БОИ", "бои", "БОИ"]
  greek      | ["οδός", "ΟΔΌΣ", "οδο\u{301}ς", "ΟΔΟ\u{301}Σ"]
  japanese   | ["が", "が", "か\u{3099}", "か\u{3099}"]
}

// Returns the verdicts on a note when a chapter with that stem is in just one of the submissions.
fn verdicts(note: Str, stem: Str) -> List<Verdict> {
  chapters = [Chapter("{stem}.md", [])]
  [Comparison(chapters, []), Comparison([], chapters)].flat_map(changes => [
    place(note, changes),
    place("{note}.MD", changes),
  ])
}

test "a note is kept separately just if it has a chapter's title, however that's cased or encoded" {
  (hers, theirs) = (each(Title.all), each(Title.all))
  for at, note in hers.spellings {
    for other, stem in theirs.spellings {
      if note == stem { continue }
      is_encoded_alike = at / 2 == other / 2 or hers.spellings[0] == hers.spellings[2]
      for verdict in verdicts("1-{note}", "1-{stem}") {
        if hers != theirs {
          expect verdict == :stays
        } else {
          expect verdict is :set_aside(reason)
            and reason.explanation.ends_with(if is_encoded_alike { "case" } else { "encoding" })
        }
      }
    }
  }
}

test "an accent may be encoded in Latin-1 too" {
  latin1 = system.decode_file_name(['1', each(0xe9, 0xc9)])
  other = each("1é", "1E\u{301}")
  for verdict in verdicts(latin1, other) + verdicts(other, latin1) {
    expect verdict is :set_aside(reason) and reason.explanation.ends_with("encoding")
  }

  expect verdicts(latin1, each("1e", "1è")).all(verdict => verdict == :stays)
}

test "an exact fit comes first, however many chapters nearly fit" {
  stems = Title.latin.spellings
  chapters = List.filled_by(4, at => Chapter("1{stems[at]}.md", []))
  at = each(0..4)
  expect place("1{stems[at]}", Comparison(chapters, chapters)) == :follows(at, :without_extension)
}

test "a note doesn't follow a signature, when the rest of each chapter starts with #" {
  rules = "#1 Never lend the boat to anybody.\n\n#2 Always keep the lamp lit.\n\nMara\n"
  posts = "#blessed what a night out with the girls\n\nMara\n"
  changes = Comparison([Chapter("1.md", rules.bytes)], [Chapter("7.md", posts.bytes)])
  expect place("1", changes) == :set_aside(:cut)
}

test "a note follows a plain-text chapter that has only gained a title" {
  text = "  The boat came in at dawn, and\nnobody was aboard.\n  Mara lit the lamp and\nwaited.\n"
  titled = "The Boat\n\n{text}"
  changes = Comparison([Chapter("1.txt", text.bytes)], [Chapter("1.txt", titled.bytes)])
  expect place("1", changes) == :follows(0, :without_extension)
}

test "a note follows a chapter whose lines end in carriage returns" {
  before = Chapter("1.txt", "Rain fell.\r\rShe left.\r\rHe stayed.\r".bytes)
  after = Chapter("1.txt", "Rain fell.\r\rShe left.\r\rHe went.\r".bytes)
  expect place("1", Comparison([before], [after])) == :follows(0, :without_extension)
}

fn commented(name: Str, letters: Str, comments: [Text]) -> Chapter {
  body = prose(letters).lines().map(line => markup.paragraph(line)).join("")
  Chapter(name, markup.docx(body, comments))
}

test "a chapter is kept beside its match, unless that has exactly the text of each comment" {
  hers = [commented("1.docx", "abc", ["Why?", "Cut."])]
  answered = commented("2.docx", "abx", ["Cut.", "No.", "Why?"])
  expect note_from_chapter(0, Comparison(hers, [answered])) == :not_needed
  altered = commented("2.docx", "abc", ["Why?", each("cut.", "Cut", "Cut. ", "Cut. No.")])
  expect note_from_chapter(0, Comparison(hers, [altered])) == :beside(0)

  // It's no help that another chapter has them.
  elsewhere = [commented("0.docx", "xyz", ["Why?", "Cut."])] + book("abc")
  expect note_from_chapter(0, Comparison(hers, elsewhere)) == :beside(1)
}

test "a commented chapter is kept separately for the usual reasons" {
  hers = [commented("1.docx", "abcd", [each("Why?", "")])]
  expect note_from_chapter(0, Comparison(hers, book("xyz"))) == :separately(:cut)
  halves = [commented("1.docx", "ab", ["Why?"]), commented("2.docx", "cd", ["Why?"])]
  expect note_from_chapter(0, Comparison(hers, halves)) == :separately(:uncertain)
  twins = book("abcd") + [Chapter("1.txt", [])]
  expect note_from_chapter(0, Comparison(hers, twins)) == :separately(:shared_stem)
}

test "there's no doubt whose the comments are, even if another old chapter has the same stem" {
  twins = [commented("1.docx", "abc", ["Why?"])] + book("def")
  expect note_from_chapter(0, Comparison(twins, book("def abc"))) == :beside(1)
}

test "a commented chapter that's named like a note is kept for its name, if it has no match" {
  hers = [commented("7-field-notes.docx", "abc", ["Why?"])]
  expect note_from_chapter(0, Comparison(hers, book("xyz"))) == :separately(:named_as_note)
  expect note_from_chapter(0, Comparison(hers, book("abc"))) == :beside(0)
}

test "tracked changes alone don't make a note" {
  hers = Chapter("1.docx", markup.docx(markup.tag("p", markup.tag("ins", markup.run(prose("a"))))))
  expect note_from_chapter(0, Comparison([hers], book(each("a", "x")))) == :not_needed
}
