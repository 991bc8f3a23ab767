test "a chapter is a text file with a numbered name" {
  expect is_chapter(
    each("01-arrival.md", "7.txt", "Chapter 12.TXT", "ch03_storm.markdown", "07-field-notes.md")
  )
  expect is_chapter(each("Prologue.md", "epilogue - after.txt", "2026-the-end.md"))
}

test "a Word file is a chapter if it's named like one" {
  expect is_chapter(each("01-arrival.docx", "2.DOCX", "Prologue.Docx"))
  expect not is_chapter(
    each("contract.docx", "2.notes.docx", "2.notes.comments (2).docx", "~$2.docx")
  )
}

test "anything but a letter can come between a chapter's label and its title" {
  mark = each(" !\"#$%&'()*+,-.2:;<=>?@[]^_|~—\u{a0}：".char_list())
  expect is_chapter("{each("3", "Chapter 3", "Prologue", "epilogue")}{mark}Rain.md")
}

expect not is_chapter(each("prologues.md", "epiloguée.txt"))

test "the agent's other files aren't chapters" {
  expect not is_chapter(each("contract.txt", "characters.md", "01-arrival.doc", "01", "", ".md"))
  expect not is_chapter(each("01.md~", ".01.md", "2026-11-03 call.txt", "01-arrival.notes.md"))
}

test "a note names its chapter" {
  expect parse_note("03-storm.notes.md") == NoteName { stem: "03-storm", suffix: ".notes.md" }
  expect parse_note("3. Été.Notes") == NoteName { stem: "3. Été", suffix: ".Notes" }
  expect parse_note(each("notes.md", "03.notestand.md", ".03-storm.notes.md.swp")) is none
}

test "a name mentions notes only by a whole word" {
  word = each("note", "notes", "NOTE", "NoTeS")
  (start, end) = (each("", "3", "3 ", "banknotes_", "3é"), each("", ".md", "2.txt", "'d", "é"))
  expect mentions_notes(start + word + end)
  expect not mentions_notes("{start}X{word}{end}") and not mentions_notes("{start}{word}d{end}")
}

expect not mentions_notes(each("", "1-not.md", "1-no-tes.md", "1-notess.md", "1-notebook.md"))

test "every letter has one key, in either case and either encoding" {
  for code in 0..0x20000 {
    char = Char.of(u32(code)) else continue
    if not unicode.is_letter(char) { continue }
    name = "1{char}x.md"
    for other in [unicode.upper(name), unicode.lower(name), unicode.nfc(name), unicode.nfd(name)] {
      expect loose_key(other) == loose_key(name)
    }
  }
}

test "lowering ASCII first makes no difference to a key" (start: List<u8>, end: Text) {
  name = system.decode_file_name(start) + each("I", "I\u{307}", "E\u{301}", "J\u{30c}", "SS") + end
  expect loose_key(name) == unicode_key(name)
}

test "any name can be read, and a note's parts make up its name" (start: Text, end: Text) {
  name = start + each("", ".notes.", "1.md") + end
  if parse_note(name) is some(note) { expect note.stem + note.suffix == name }
  if is_chapter(name) { _ = reading_order(name) }
}

test "chapters are read in the order of their numbers" {
  book: List<Text> = [
    "prologue.md",
    "00.md",
    "Chapter 2.txt",
    "3.2.md",
    "3.10.md",
    "04-b.md",
    "4a.md",
    "10-a.md",
    "99999999999999999999999.md",
    "epilogue.md",
  ]
  expect book.reversed().sorted_by(name => reading_order(name)) == book
}

test "an interlude comes after the chapter whose number it extends" {
  expect reading_order("3. Storm.md") < reading_order("3.5 Lull.md")
}

type Level = Int where 0 <= it <= 11
type Numbering = List<Level> where 1 <= it.size <= 3

fn titled(numbers: [Level], title: Str) -> Text {
  numbers.map(number => "{number}").join(".") + "{title}.md"
}

test "numbers decide the order, whatever the titles" (a: Numbering, b: Numbering) {
  titles = ["", " Zoo", ". Zoo", "_zoo", "-9 lives", ": Ant", "b"]
  (first, second) = (titles[each(0..titles.size)], titles[each(0..titles.size)])
  expect reading_order(titled(a, first)) < reading_order(titled(a + b, second))
  if a < b {
    expect reading_order(titled(a, first)) < reading_order(titled(b, second))
  }
}

test "a number comes before the same one lettered, whatever sets off their titles" {
  (number, letter) = (each("3", "Chapter 03", "3.2"), each("a", "Z", "б"))
  for code in 1..0x20000 {
    mark = Char.of(u32(code)) else continue
    if not (mark.is_space() or unicode.is_punctuation_or_symbol(mark)) { continue }
    lettered = reading_order("{number}{letter}{mark}Ant.md")
    expect reading_order("{number}{mark}Zoo.md") < lettered
    expect lettered < reading_order("{number}.1{mark}Ant.md")
  }
}

test "so it does with a space that has no width, or a dash in Windows-1252" {
  mark: Text = each("\u{200b}", system.decode_file_name([0x97]))
  expect reading_order("3{mark}Zoo.md") < reading_order("3a{mark}Ant.md")
}

test "titles are in the order of their bytes, apart from their numbers" {
  book: List<Text> = [
    "3 Part 2a.md", "3 Part 2—b.md", "3 Part 10.md", "3—Ant.md", "3ab.md", "3a—b.md", "3½.md",
  ]
  expect book.reversed().sorted_by(name => reading_order(name)) == book
}
