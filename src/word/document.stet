// Reads what a Word file says. Its parts are found as Word finds them, by following its
// relationships, since not every program gives them the usual names.
must not panic

import ./flaw { Flaw }
import ./stories { Paragraph }
import ./xml
import ./zip { Archive }

pub data Document { paragraphs: List<Paragraph>, comments: Set<Text> }

fn is_relationship_type(address: Str, kind: Str) -> Bool {
  address == "http://schemas.openxmlformats.org/officeDocument/2006/relationships/{kind}"
    or address == "http://purl.oclc.org/ooxml/officeDocument/relationships/{kind}"
}

// Returns the name of the part that `target` means, when it's written in the part `source`.
fn resolve(source: Str, target: Str) -> Text {
  path: Text = if target.starts_with("/") { target } else { "{source}/../{target}" }
  var names = List<Str>()
  for name in path.split('/') {
    match name {
      "" | "." => {}
      ".." => _ = names.pop()
      else => names.push(name)
    }
  }

  names.join("/")
}

// Returns the name of the part of that kind that `source` refers to. The file itself is "".
fn related_part(archive: Archive, source: Str, kind: Str) -> Text? {
  file_name = source.cut_last('/').1 else source
  relationships = try archive.part(resolve(source, "_rels/{file_name}.rels"))
  var found: Text? = none, is_root = true
  xml.read(relationships, event => {
    :open(element) = event else return
    if replace(edit is_root, false) {
      if (element.space, element.name) != (:relationships, "Relationships") { fail Flaw.malformed }
    } else if element.attribute(:unqualified, "Type") is some(address)
        and is_relationship_type(address, kind) {
      is_external = element.attribute(:unqualified, "TargetMode") == "External"
      if is_external or found is not none { fail Flaw.malformed }
      found = resolve(source, element.attribute(:unqualified, "Target") else fail Flaw.malformed)
    }
  })

  found
}

pub fn Document.read(bytes: [u8]) -> Document uses nothing {
  claim never panics
  claim terminates

  archive = Archive(bytes)
  main = related_part(archive, "", "officeDocument") else fail Flaw.not_word
  paragraphs = stories.body(archive.part(main) else fail Flaw.malformed)
  comments = match related_part(archive, main, "comments") {
    some(name) => stories.comments(archive.part(name) else fail Flaw.malformed)
    none => Set<Text>()
  }

  Document { paragraphs, comments }
}
