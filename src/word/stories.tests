import ./markup {
  comments_part, deleted_break, field, field_mark, main_part, paragraph, run, style, tag,
}

// Joins the paragraphs with |, and marks each heading with #.
fn outline(contents: Str) -> Text {
  body(main_part(contents))
    .map(found => if found.is_heading { "#{found.text}" } else { found.text })
    .join("|")
}

fn table_of(rows: [Text]) -> Text { tag("tbl", rows.map(row => tag("tr", row)).join("")) }

test "a paragraph is one, however it's divided" {
  wrapper = each("hyperlink", "fldSimple", "smartTag", "sdtContent", "ins", "moveTo")
  italic = "<w:r>\n <w:rPr><w:i/></w:rPr>\n <w:t>ll.</w:t></w:r>"
  expect outline(tag("p", run("Ra") + tag(wrapper, run("in fe")) + italic)) == "Rain fell."
}

test "a tab or a line break is a space, and a tab stop is nothing" {
  gap = each("<w:tab/>", "<w:ptab/>", "<w:br/>", "<w:cr/>", "<w:t>\t</w:t>", "<w:t>\r\n</w:t>")
  stops = tag("pPr", tag("tabs", `<w:tab w:pos="720"/>`))
  expect outline(tag("p", stops + run("a") + tag("r", gap) + run("b"))) == "a b"
}

test "special characters and equations count, and a pronunciation guide doesn't" {
  special = `<w:r><w:noBreakHyphen/><w:softHyphen/><w:sym w:char="F04A"/></w:r>`
  math = `<r xmlns="http://schemas.openxmlformats.org/officeDocument/2006/math"><t>x=1</t></r>`
  ruby = tag("ruby", tag("rt", run("あめ")) + tag("rubyBase", run("雨")))
  expect outline(tag("p", special + math + ruby)) == "\u{2011}\u{ad}\u{f04a}x=1雨"
}

test "empty paragraphs don't count, and those in tables do" {
  empty = "<w:p/>" + paragraph(" ") + tag("p", `<w:r><w:br w:type="page"/></w:r>`)
  inner = table_of([tag("tc", paragraph("c"))])
  outer = table_of([tag("tc", paragraph("b") + inner + empty) + tag("tc", paragraph("d"))])
  expect outline(empty) == ""
  expect outline(paragraph("a") + empty + outer + paragraph("e")) == "a|b|c|d|e"
}

test "only a style makes a heading" {
  expect outline(paragraph("a", style(each("Title", "Heading1", "Heading9"))) + paragraph("b"))
    == "#a|b"
  expect outline(paragraph("a", style(each("Subtitle", "Heading", "Heading0", "Heading10")))) == "a"
}

test "a field's code doesn't count, even the result of a field inside it" {
  code = tag("r", tag("instrText", "IF"))
  inner = field(code, run("b"))
  expect outline(tag("p", run("a") + field(code + inner, inner + run("c")) + run("d"))) == "abcd"
  expect outline(tag("p", field_mark("begin") + inner + field_mark("end") + run("d"))) == "d"
}

test "a field that's never closed or opened hides no text" {
  stray = field_mark(each("begin", "separate", "end"))
  expect outline(tag("p", run("a") + stray + run("b")) + paragraph("c")) == "ab|c"
}

test "a text box doesn't count, or change the paragraph that it's in" {
  box = tag("txbxContent", paragraph("A map.", style("Title") + deleted_break))
  holder = tag("r", tag(each("drawing", "pict", "other"), box))
  expect outline(tag("p", run("a") + holder + run("b")) + paragraph("c")) == "ab|c"
}

test "text that's given in two ways counts once" {
  both = """
    <AlternateContent xmlns="http://schemas.openxmlformats.org/markup-compatibility/2006">
    <Choice Requires="w14">{run("a")}</Choice><Fallback>{run("a")}</Fallback></AlternateContent>
    """
  expect outline(tag("p", both)) == "a"
}

test "deleted text doesn't count, even if it was inserted first" {
  gone = tag(each("del", "moveFrom"), run("x") + tag("r", "<w:tab/>" + tag("delText", "y")))
  expect outline(tag("p", run("a") + gone + tag("ins", gone + run("b")))) == "ab"
}

test "a deleted break joins two paragraphs, in the second's style" {
  gone = each(deleted_break, "<w:rPr><w:moveFrom/></w:rPr>", "<w:rPr><w:ins/><w:del/></w:rPr>")
  title = style("Title")
  expect outline(paragraph("a", title + gone) + paragraph("b", gone) + paragraph("c")) == "abc"
  expect outline(paragraph("a", gone) + paragraph("b", title) + paragraph("c")) == "#ab|c"
  expect outline(paragraph("a", title + gone) + "<w:p/>" + paragraph("b")) == "a|b"
}

test "a deleted break with nothing to join loses no text" {
  cells = tag("tc", paragraph("b", deleted_break)) + tag("tc", paragraph("c", deleted_break))
  last = paragraph("d", style("Title") + deleted_break)
  expect outline(paragraph("a", deleted_break) + table_of([cells]) + last) == "a|b|c|#d"
}

test "an inserted break stands, and properties from before a change don't" {
  earlier = tag("rPr", "<w:ins/>" + tag("rPrChange", deleted_break))
    + tag("pPrChange", tag("pPr", style("Title")))
  expect outline(paragraph("a", earlier) + paragraph("b")) == "a|b"
}

test "a deleted row or cell doesn't count" {
  expect outline(table_of([
    tag("trPr", "<w:del/>") + tag("tc", paragraph("a")),
    tag("trPr", "<w:ins/>")
      + tag("tc", tag("tcPr", "<w:cellDel/>") + paragraph("b"))
      + tag("tc", paragraph("c")),
  ])) == "c"
}

type Key = a | b | space | paragraph_break | heading_break
type Tracking = untracked | inserted | deleted | moved_here | moved_away

// The test plays the author, so it knows what's left of her typing.
test "tracked changes are read as if all were accepted" (keys: List<(Key, Tracking)>) {
  var typed = "", runs = "", line = "", accepted = List<Text>()
  for (key, tracking) in keys + [(Key.paragraph_break, Tracking.untracked)] {
    wrapper = ["smartTag", "ins", "del", "moveTo", "moveFrom"][Int(tracking)]
    is_kept = tracking is not :deleted | :moved_away
    if key is :paragraph_break | :heading_break {
      id = if key is :heading_break { "Heading2" } else { "Normal" }
      typed += tag("p", tag("pPr", style(id) + tag("rPr", "<w:{wrapper}/>")) + runs)
      runs = ""
      if not is_kept { continue }
      if line.trim() != "" {
        accepted.push(if key is :heading_break { "#{line}" } else { line })
      }

      line = ""
    } else {
      letter = if key is :space { " " } else { key.name }
      runs += tag(wrapper, run(letter))
      if is_kept { line += letter }
    }
  }

  expect outline(typed) == accepted.join("|")
}

const compatibility = `xmlns="http://schemas.openxmlformats.org/markup-compatibility/2006"`

type Holder =
  | link
  | control
  | insertion
  | cell
  | field_code
  | text_box
  | choice
  | unknown
  | deletion
  | move
  | deleted_row

fn held_in(holder: Holder, contents: Str) -> Text {
  match holder {
    :link => tag("hyperlink", contents)
    :control => tag("sdt", tag("sdtContent", contents))
    :insertion => tag("ins", contents)
    :cell => table_of([tag("tc", tag("p", contents))])
    :field_code => field(contents, run("b"))
    :text_box => tag("r", tag("pict", tag("txbxContent", tag("p", contents))))
    :choice => "<AlternateContent {compatibility}><Choice>{contents}</Choice></AlternateContent>"
    :unknown => tag("other", contents)
    :deletion => tag("del", contents)
    :move => tag("moveFrom", contents)
    :deleted_row => table_of([tag("trPr", "<w:del/>") + tag("tc", tag("p", contents))])
  }
}

test "a subdocument is refused wherever it is, unless it has been deleted" (holders: List<Holder>) {
  var contents = Text(markup.subdocument), is_deleted = false
  for holder in holders {
    contents = held_in(holder, contents)
    if holder is :deletion | :move | :deleted_row { is_deleted = true }

    // Changes aren't looked for in what isn't read.
    if holder is :text_box | :choice { is_deleted = false }
  }

  is_read = {
    _ = outline(paragraph("a") + tag("p", contents))
    true
  } catch _ {
    false
  }

  expect is_read == is_deleted
}

test "a comment is its paragraphs, and may be empty" {
  part = comments_part([tag("p", run("Wh") + run("y?")) + paragraph("Cut."), "<w:p/>"])
  expect comments(part).keys() == ["Why?\nCut.", ""]
}

test "a part that isn't what it should be is never read as an empty one" {
  expect body(each("<workbook/>", "<document><body/></document>")) fails Flaw.not_word
  expect body(main_part("").replace("w:body", "w:other")) fails Flaw.malformed
  expect outline("<w:altChunk/>") fails Flaw.imported_text
  expect comments(main_part("")) fails Flaw.malformed
}
