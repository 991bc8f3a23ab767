import ./archives { Packing }
import ./markup { docx, packed, paragraph, parts_of, relationship, relationships_part }

fn sample_parts() -> Map<Text, Text> { parts_of(paragraph("Rain."), ["Why?"]) }

fn sample() -> Document {
  Document {
    paragraphs: [Paragraph { text: "Rain.", is_heading: false }],
    comments: Set.of([Text("Why?")]),
  }
}

test "a document has its paragraphs and comments, however it's packed" {
  expect Document.read(docx(paragraph("Rain."), ["Why?"], each(Packing.all))) == sample()
  expect Document.read(docx("")) == Document { paragraphs: [], comments: Set() }
}

test "parts are found by their relationships, and no other is read" {
  var parts = sample_parts()
  parts["text/main.xml"] = replace(edit parts["word/document.xml"], "<")
  parts["margin.xml"] = replace(edit parts["word/comments.xml"], "<")
  parts["_rels/.rels"] =
    relationships_part(relationship("officeDocument", each("/text/main.xml", "./Text/main.xml")))
  parts["text/_rels/main.xml.rels"] = relationships_part(
    relationship("footnotes", "/word/comments.xml")
      + relationship("comments", each("../margin.xml", "/margin.xml"))
  )
  expect Document.read(packed(parts)) == sample()
}

test "a document may be in the Strict format" {
  var parts = sample_parts()
  for name in parts.keys() {
    parts[name] = parts[name]
      .replace(
        "schemas.openxmlformats.org/officeDocument/2006",
        "purl.oclc.org/ooxml/officeDocument",
      )
      .replace(
        "schemas.openxmlformats.org/wordprocessingml/2006",
        "purl.oclc.org/ooxml/wordprocessingml",
      )
  }

  expect Document.read(packed(parts)) == sample()
}

test "a document is refused if a part that it needs is malformed or of another kind" {
  var parts = sample_parts()
  name = each(parts.keys())
  parts[name] = each(parts[name] + "<", "<other/>", "")
  expect Document.read(packed(parts)) fails Flaw.malformed | Flaw.not_word
}

test "a document is refused if a part that it names is missing" {
  var parts = sample_parts()
  _ = parts.swap_remove(each("word/document.xml", "word/comments.xml"))
  expect Document.read(packed(parts)) fails Flaw.malformed
  _ = parts.swap_remove("_rels/.rels")
  expect Document.read(packed(parts)) fails Flaw.not_word
}

test "comments that are outside the file, or in two parts, aren't taken for none" {
  usual = relationship("comments", "comments.xml")
  var parts = sample_parts()
  parts["word/_rels/document.xml.rels"] = relationships_part(
    each(
      usual + usual,
      usual.replace("/>", ` TargetMode="External"/>`),
      relationship("comments", "../../../etc/passwd"),
    )
  )
  expect Document.read(packed(parts)) fails Flaw.malformed
}

test "damage to any byte is refused, or changes nothing that's read" {
  var file = packed(sample_parts(), each(Packing.all))
  flipped: u8 = each(1, 0x20, 0xff)
  for at in 0..file.size {
    file[at] ^= flipped
    expect (Document.read(file) catch _ { sample() }) == sample()
    file[at] ^= flipped
  }
}
