// Splits a chapter into paragraphs, and reduces each to its wording, so that it's still recognized
// after a trip through another editor.
import unicode
import ./word/document { Document }

// Editors wrap text at a narrower width than this, so a longer line is a whole paragraph.
const widest_wrapped_line = 120

// Reads UTF-16 that has a byte-order mark, UTF-8, or else Latin-1. The last also serves for
// Windows-1252, which differs mostly in punctuation.
fn decode(bytes: [u8]) -> Text {
  match bytes.be16(0) {
    some(0xfeff) => Text.from_utf16(bytes.chunks(2).filter_map(unit => unit.be16(0)))
    some(0xfffe) => Text.from_utf16(bytes.chunks(2).filter_map(unit => unit.le16(0)))
    else => if bytes.utf8() is some(text) { text } else { Text.from_latin1(bytes) }
  }
}

fn with_plain_line_endings(take text: Text) -> Text {
  // A file that was converted to CR LF twice has the first of these.
  for ending in ["\r\r\n", "\r\n", "\r", "\u{2028}", "\u{2029}"] {
    text = text.replace(ending, "\n")
  }

  text
}

// Drops case, spacing and punctuation.
fn wording(line: Str) -> Text {
  var letters = ""
  for char in line.chars {
    is_wording = unicode.is_printable(char) and not unicode.is_punctuation_or_symbol(char)
    if is_wording and char != ' ' { letters.push_char(char) }
  }

  unicode.name_key(letters)
}

// As in Markdown, the marks have to stand apart, so "#1 fan" is prose.
fn is_heading(line: Str) -> Bool {
  line.starts_with("#") and line.trim_start_chars("#").first_chars(1).is_blank()
}

fn indent(line: Str) -> Int { line.size - line.trim_start().size }

// One line with no full stop at its end, which may be underlined.
fn is_title(block: [Str]) -> Bool {
  not block[0].trim_end().ends_with(".") and block[1..].all(line => wording(line).is_empty())
}

// True if there's a blank line between two paragraphs. One that only sets off a title doesn't
// count.
fn has_spaced_paragraphs(lines: [Str]) -> Bool {
  prose = lines.filter(line => not is_heading(line))
  blocks = prose.split_where(line => line.is_blank()).filter(block => not block.is_empty())
  blocks.size > 2 or (blocks.size == 2 and not is_title(blocks[0]))
}

// Returns the wording of each paragraph, in order. Markdown headings and scene breaks are left out.
pub fn split(bytes: [u8]) -> List<Text> {
  text = with_plain_line_endings(decode(bytes))
  lines = text.lines()
  blocks = lines
    .split_where(line => line.is_blank() or is_heading(line))
    .filter(block => not block.is_empty())

  is_spaced = has_spaced_paragraphs(lines)
  var paragraphs = List<Text>()
  for block in blocks {
    margin = block.map(line => indent(line)).min() else panic("no block is empty")

    // A text with no blank lines or indents can only be separating its paragraphs by line breaks.
    has_indents = block.any(line => indent(line) > margin)
    is_wrapped =
      (is_spaced or has_indents) and block.all(line => line.char_count() <= widest_wrapped_line)
    for at, line in block {
      if is_wrapped and at > 0 and indent(line) == margin {
        paragraphs[paragraphs.size - 1].add(wording(line))
      } else {
        paragraphs.push(wording(line))
      }
    }
  }

  paragraphs.retain(paragraph => not paragraph.is_empty())
  paragraphs
}

// The same for a Word document, which says for itself where its paragraphs and headings are.
pub fn of_document(word: Document) -> List<Text> {
  var paragraphs = List<Text>()
  for paragraph in word.paragraphs {
    if not paragraph.is_heading { paragraphs.push(wording(paragraph.text)) }
  }

  paragraphs.retain(paragraph => not paragraph.is_empty())
  paragraphs
}
