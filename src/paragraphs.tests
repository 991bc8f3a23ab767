import ./word/markup

test "wrapping, quotes, case and line endings don't change a paragraph" {
  text = each(
    "\"It's late,\" she said.\n\nRain fell.\n",
    "“It’s late,”\r\nshe said.\r\n \r\nRAIN\r\n*fell*…",
    "\u{feff}It's late -- she said.\nRain\u{a0}fell.",
    "  It's late,\nshe said.\n  Rain\nfell.\n\n* * *",
  )
  expect split(text) == ["itslateshesaid", "rainfell"]
}

test "titles and scene breaks aren't paragraphs" {
  expect split("# One\nRain.\n\n* * *\n\n## Later\n\nSun.") == ["rain", "sun"]
  expect split(each("", "\n\n", "# Only a title")).is_empty()
}

table Layout | start: Str | middle: Str | end: Str {
  by_line    | ""         | " "         | "\n"
  spaced     | ""         | "\n"        | "\n\n"
  indented   | "  "       | "\n"        | "\n"
}

// It takes two paragraphs to show how they're separated.
type ParagraphCount = Int where 2 <= it <= 6

fn laid_out(layout: Layout, count: ParagraphCount) -> List<Text> {
  List.filled_by(count, at => "{layout.start}Rain{layout.middle}fell {at}.{layout.end}")
}

test "a title or a heading leaves the paragraphs as they were" (
  layout: Layout,
  count: ParagraphCount,
) {
  var parts = laid_out(layout, count)
  expected = List.filled_by(count, at => "rainfell{at}")
  expect split(parts.join("")) == expected

  title = each("One", "ONE?", "    One", "One\n===", "\n#One")
  expect split("{title}\n\n{parts.join("")}")[1..] == expected

  parts.insert(each(0..=count), "## Later\n")
  expect split(parts.join("")) == expected
}

type LineCount = Int where 1 <= it <= 3

// The test plays the typist, so it knows where each paragraph starts.
test "indented paragraphs are found, however many lines each has" (typed: List<(LineCount, Bool)>) {
  margin = each("", "    ", "\t")
  step = each(" ", "\t")

  // As in print, the first paragraph is flush with the margin, unless it's wrapped.
  var text = each("{margin}Rain fell.\n", "{margin}{step}Rain\n{margin}fell.\n")
  var expected: List<Text> = ["rainfell"]
  for at, (line_count, is_deeper) in typed {
    lines = List.filled_by(line_count, line => "said{at}x{line}")
    text += margin + step.repeat(if is_deeper { 2 } else { 1 }) + lines.join("\n{margin}") + "\n"
    expected.push(lines.join(""))
  }

  // What comes after a blank line or a heading has its own margin.
  expect split(text) == expected
  expect split("{text}{each("", "# Later")}\nThe end.") == expected + ["theend"]
}

test "every line ending gives the same paragraphs" (layout: Layout, count: ParagraphCount) {
  text = "# One\n" + laid_out(layout, count).join("")
  expect split(text.replace("\n", each("\r\n", "\r\r\n", "\r", "\u{2028}", "\u{2029}")))
    == split(text)
}

table Mark | spelling: Str {
  nothing  | ""
  hash     | "#"
  star     | "*"
  quote    | ">"
  dash     | "-"
  rule     | "="
  fence    | "`"
}

test "no word is lost, whatever marks it starts with" (lines: List<(Mark, Mark, Bool)>) {
  var text = "", words = ""
  for at, (first, second, is_spaced) in lines {
    text += "{first.spelling}{second.spelling}rain {at}\n"
    if is_spaced { text += "\n" }
    words += "rain{at}"
  }

  expect split(text).join("") == words
}

test "long lines are paragraphs, even with no blank line between them" {
  long = "a".repeat(121)
  expect split("Title\n\n{long}\nYes.\nNo.") == ["title", long, "yes", "no"]
}

test "the encoding doesn't change a paragraph" {
  expected = split("Café")
  expect split("Cafe\u{301}") == expected
  expect split([0x93, 'C', 'a', 'f', 0xe9, 0x94]) == expected
  expect split([0xff, 0xfe, 'C', 0, 'a', 0, 'f', 0, 0xe9, 0]) == expected
  expect split([0xfe, 0xff, 0, 'C', 0, 'a', 0, 'f', 0, 0xe9]) == expected
  expect split("Cafe") != expected
}

test "other scripts have wording too" {
  expect split("雨が降る。\n\nДождь!") == split("雨が降る\nдождь")
  expect split("雨が降る。") != split("雪が降る。")
}

test "any bytes can be split" (bytes: List<u8>) {
  expect split(bytes).all(paragraph => not paragraph.is_empty())
  expect split(concat([[0xff, 0xfe], bytes])).all(paragraph => not paragraph.is_empty())
}

test "a Word document's headings and scene breaks are left out, and # is no heading there" {
  body = markup.paragraph("The Storm", markup.style("Title"))
    + markup.paragraph("# One")
    + markup.paragraph("* * *")
    + markup.paragraph("“Rain\u{a0}FELL!”")
  expect of_document(Document.read(markup.docx(body))) == split("One\n\nRain fell.\n")
}
