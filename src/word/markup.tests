// Writes Word files, and the XML in them, for other tests.
import ./archives { Packing, zipped }

const declaration = `xmlns:w="http://schemas.openxmlformats.org/wordprocessingml/2006/main"`

pub fn tag(name: Str, contents: Str) -> Text { "<w:{name}>{contents}</w:{name}>" }

pub fn run(text: Str) -> Text { "<w:r><w:t xml:space=\"preserve\">{text}</w:t></w:r>" }

pub fn paragraph(text: Str, properties: Str = "") -> Text {
  tag("p", if properties.is_empty() { run(text) } else { tag("pPr", properties) + run(text) })
}

pub fn style(id: Str) -> Text { "<w:pStyle w:val=\"{id}\"/>" }

pub const deleted_break = `<w:rPr><w:del w:id="1" w:author="A"/></w:rPr>`

pub const subdocument = `<w:subDoc r:id="r1" `
  + `xmlns:r="http://schemas.openxmlformats.org/officeDocument/2006/relationships"/>`

pub fn field_mark(kind: Str) -> Text { "<w:r><w:fldChar w:fldCharType=\"{kind}\"/></w:r>" }

pub fn field(code: Str, shown: Str) -> Text {
  field_mark("begin") + code + field_mark("separate") + shown + field_mark("end")
}

pub fn main_part(body: Str) -> Text { "<w:document {declaration}>{tag("body", body)}</w:document>" }

// Each comment is given as its paragraphs' XML.
pub fn comments_part(comments: [Text]) -> Text {
  var all = ""
  for id, comment in comments {
    all += "<w:comment w:id=\"{id}\" w:author=\"B\">{comment}</w:comment>"
  }

  "<w:comments {declaration}>{all}</w:comments>"
}

pub fn relationship(kind: Str, target: Str) -> Text {
  address = "http://schemas.openxmlformats.org/officeDocument/2006/relationships/{kind}"
  "<Relationship Id=\"r1\" Type=\"{address}\" Target=\"{target}\"/>"
}

pub fn relationships_part(contents: Str) -> Text {
  address = "http://schemas.openxmlformats.org/package/2006/relationships"
  "<Relationships xmlns=\"{address}\">{contents}</Relationships>"
}

pub fn parts_of(body: Str, comments: [Text]) -> Map<Text, Text> {
  var parts = Map<Text, Text>()
  parts["_rels/.rels"] = relationships_part(relationship("officeDocument", "word/document.xml"))
  parts["word/document.xml"] = main_part(body)
  if not comments.is_empty() {
    parts["word/_rels/document.xml.rels"] =
      relationships_part(relationship("comments", "comments.xml"))
    parts["word/comments.xml"] = comments_part(comments.map(comment => paragraph(comment)))
  }

  parts
}

pub fn packed(parts: Map<Text, Text>, packing: Packing = :deflated) -> List<u8> {
  zipped(parts.map((name, text) => (name, text)), packing)
}

pub fn docx(body: Str, comments: [Text] = [], packing: Packing = :deflated) -> List<u8> {
  packed(parts_of(body, comments), packing)
}
