// Writes Word's XML for other tests.

const declaration = `xmlns:w="http://schemas.openxmlformats.org/wordprocessingml/2006/main"`

pub fn tag(name: Str, contents: Str) -> Text { "<w:{name}>{contents}</w:{name}>" }

pub fn run(text: Str) -> Text { "<w:r><w:t xml:space=\"preserve\">{text}</w:t></w:r>" }

pub fn paragraph(text: Str, properties: Str = "") -> Text {
  tag("p", if properties.is_empty() { run(text) } else { tag("pPr", properties) + run(text) })
}

pub fn style(id: Str) -> Text { "<w:pStyle w:val=\"{id}\"/>" }

pub const deleted_break = `<w:rPr><w:del w:id="1" w:author="A"/></w:rPr>`

pub fn field_mark(kind: Str) -> Text { "<w:r><w:fldChar w:fldCharType=\"{kind}\"/></w:r>" }

pub fn field(code: Str, shown: Str) -> Text {
  field_mark("begin") + code + field_mark("separate") + shown + field_mark("end")
}

pub fn main_part(body: Str) -> Text { "<w:document {declaration}>{tag("body", body)}</w:document>" }

// Each comment is given as its paragraphs' XML.
pub fn comments_part(comments: [Text]) -> Text {
  var all = ""
  for id, comment in comments {
    all += "<w:comment w:id=\"{id}\" w:author=\"B\">{comment}</w:comment>"
  }

  "<w:comments {declaration}>{all}</w:comments>"
}
