import ./samples { book, prose }

fn matches(before: [Chapter], after: [Chapter]) -> Text {
  sure_pairs(related_pairs(before, after))
    .map(pair => "{pair.before + 1}>{pair.after + 1}")
    .join(" ")
}

test "chapters are matched despite new names, order and edits" {
  expect matches(book("abc def ghi"), book("ghi xyz abcw dev")) == "1>3 2>4 3>1"
}

test "a paragraph can move between chapters" {
  expect matches(book("abcdef ghijkl"), book("abcde fghijkl")) == "1>1 2>2"
}

test "a split, a merge or a tie is uncertain" {
  expect matches(book("abcdefgh"), book("abcdefg h")) == ""
  expect matches(book("abcdefg h"), book("abcdefgh")) == ""
  expect matches(book("abc"), book("xyz abc abc")) == ""
  expect matches(book("abcd efgh"), book("abch efgd")) == ""
}

test "a match needs over half of the shorter chapter, and a third of the longer" {
  expect matches(book("abcd"), book("abxy")) == ""
  expect matches(book("abcde"), book("abcxy")) == "1>1"
  expect matches(book("ab"), book("abwxyz")) == "1>1"
  expect matches(book("ab"), book("abvwxyz")) == ""
}

test "a chapter that's intact is matched, even if another quotes it" {
  expect matches(book("abcd"), book("ab abcd")) == "1>2"
}

test "a refrain or a short line doesn't relate two chapters" {
  expect related_pairs(book("rsa rsb rsc"), book("rsx")).is_empty()
  before = Chapter("1.md", "Yes.\n\nNo.\n\n{prose("ab")}".into_bytes())
  after = Chapter("1.md", "Yes.\n\nNo.\n\n{prose("xy")}".into_bytes())
  expect related_pairs([before], [after]).is_empty()
}

test "an empty chapter only matches under its own name" {
  expect matches([Chapter("1.md", [])], [Chapter("1.md", [])]) == "1>1"
  expect matches([Chapter("1.md", [])], [Chapter("2.md", [])]) == ""
  expect matches([], book("abc")) == "" and matches(book("abc"), []) == ""
}

type Letter = a | b | c | d

test "every book matches itself, however much it repeats" (outline: List<List<Letter>>) {
  chapters = book(outline.map(letters => letters.map(letter => letter.name).join("")).join(" "))
  sure = sure_pairs(related_pairs(chapters, chapters))
  expect sure.size == chapters.size and sure.all(pair => pair.before == pair.after)
}

// With so few paragraphs, chapters often share some. Each is as long as its number.
type Paragraph = Int where 1 <= it <= 7
type Draft = List<Paragraph> where it.size <= 4
type Outline = List<Draft> where it.size <= 4

fn written_out(outline: Outline) -> List<Chapter> {
  List.filled_by(outline.size, at => {
    text = outline[at].map(length => "a".repeat(length)).join("\n\n")
    Chapter("{at}.md", text.into_bytes())
  })
}

// The rules of NOTES.md, for one pair of chapters.
fn plain_evidence(before: Outline, after: Outline, source: Size, target: Size) -> Evidence? {
  if source == target and before[source] == after[target] { return :same_file }

  var before_length = 0, after_length = 0, shared = 0
  for paragraph in 1..=7 {
    if before[source].has(paragraph) { before_length += paragraph }
    if after[target].has(paragraph) { after_length += paragraph }
    is_refrain = [before, after].any(outline => outline.count(draft => draft.has(paragraph)) > 2)
    if before[source].has(paragraph) and after[target].has(paragraph) and not is_refrain {
      shared += paragraph
    }
  }

  if shared == 0 { return none }
  if Set.of(before[source]) == Set.of(after[target]) { return :same_paragraphs }
  shares = [F64(shared) / F64(before_length), F64(shared) / F64(after_length)]
  if shares.any(share => share > 0.5) and shares.all(share => share >= 1.0 / 3.0) { return :most }
  if shares.any(share => share >= 0.25) { :part } else { none }
}

test "pairs are found and weighed as a plain model says" (before: Outline, after: Outline) {
  var expected = List<Pair>()
  for source in 0..before.size {
    for target in 0..after.size {
      evidence = plain_evidence(before, after, source, target) else continue
      expected.push(Pair { before: source, after: target, evidence })
    }
  }

  expect related_pairs(written_out(before), written_out(after)) == expected
}

test "chapters are related if they share a quarter of the shorter" {
  expect related_pairs(book("abcd"), book("auvwxyz")).size == 1
  expect related_pairs(book("abcde"), book("auvwxyz")).is_empty()
}

test "a refrain counts toward a chapter's length, though never as shared" {
  expect matches(book("rsab rscd rsef"), book("rsabx")) == ""
  expect matches(book("ab cd ef"), book("abx")) == "1>1"
}
