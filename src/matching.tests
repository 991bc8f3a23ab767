import ./samples { book, prose }

fn matches(before: [Chapter], after: [Chapter]) -> Text {
  sure_pairs(related_pairs(before, after))
    .map(pair => "{pair.before + 1}>{pair.after + 1}")
    .join(" ")
}

test "chapters are matched despite new names, order and edits" {
  expect matches(book("abc def ghi"), book("ghi xyz abcw dev")) == "1>3 2>4 3>1"
}

test "a paragraph can move between chapters" {
  expect matches(book("abcdef ghijkl"), book("abcde fghijkl")) == "1>1 2>2"
}

test "a split, a merge or a tie is uncertain" {
  expect matches(book("abcdefgh"), book("abcdefg h")) == ""
  expect matches(book("abcdefg h"), book("abcdefgh")) == ""
  expect matches(book("abc"), book("xyz abc abc")) == ""
  expect matches(book("abcd efgh"), book("abch efgd")) == ""
}

test "a match needs over half of the shorter chapter, and a third of the longer" {
  expect matches(book("abcd"), book("abxy")) == ""
  expect matches(book("abcde"), book("abcxy")) == "1>1"
  expect matches(book("ab"), book("abwxyz")) == "1>1"
  expect matches(book("ab"), book("abvwxyz")) == ""
}

test "a chapter that's intact is matched, even if another quotes it" {
  expect matches(book("abcd"), book("ab abcd")) == "1>2"
}

test "a refrain or a short line doesn't relate two chapters" {
  expect related_pairs(book("rsa rsb rsc"), book("rsx")).is_empty()
  before = Chapter("1.md", "Yes.\n\nNo.\n\n{prose("ab")}".into_bytes())
  after = Chapter("1.md", "Yes.\n\nNo.\n\n{prose("xy")}".into_bytes())
  expect related_pairs([before], [after]).is_empty()
}

test "an empty chapter only matches under its own name" {
  expect matches([Chapter("1.md", [])], [Chapter("1.md", [])]) == "1>1"
  expect matches([Chapter("1.md", [])], [Chapter("2.md", [])]) == ""
  expect matches([], book("abc")) == "" and matches(book("abc"), []) == ""
}

type Letter = a | b | c | d

test "every book matches itself, however much it repeats" (outline: List<List<Letter>>) {
  chapters = book(outline.map(letters => letters.map(letter => letter.name).join("")).join(" "))
  sure = sure_pairs(related_pairs(chapters, chapters))
  expect sure.size == chapters.size and sure.all(pair => pair.before == pair.after)
}
