// Sample chapters for other tests.
import ./matching { Chapter }

// Returns a text with one paragraph for each letter. The paragraphs all have the same length.
pub fn prose(letters: Str) -> Text {
  letters.char_list().map(letter => "This is paragraph {letter}.\n").join("\n")
}

// "abc def" is 1.md with the paragraphs a, b and c, and 2.md with d, e and f.
pub fn book(outline: Str) -> List<Chapter> {
  var chapters = List<Chapter>()
  for letters in outline.words() {
    chapters.push(Chapter("{chapters.size + 1}.md", prose(letters).into_bytes()))
  }

  chapters
}

// "2.md:abc 5.txt:def" is those two chapters, with the paragraphs that come after each name.
pub fn named(outline: Str) -> List<Chapter> {
  outline.words().map(word => {
    (name, letters) = word.cut(':')
    Chapter(name, prose(letters else panic("no paragraphs")).into_bytes())
  })
}
