// What a file's name says: whether it's a chapter, where it comes in the book, and which chapter a
// note is on.

const digits = ascii_set("0123456789")
const separators = ascii_set(" -_.")

type Section = prologue | numbered | epilogue

// A note's name is its chapter's stem and then a suffix, as in "03-storm" and ".notes.md".
pub data NoteName { stem: Text, suffix: Text }

// Returns the name without its extension.
pub fn stem(name: Str) -> Str {
  (before, _) = name.cut_last('.')
  if before.is_empty() { name } else { before }
}

pub fn is_hidden(name: Str) -> Bool { name.starts_with(".") }

// Recognizes STEM.notes and STEM.notes.ANYTHING. A hidden file, such as an editor's swap file,
// isn't a note.
pub fn parse_note(name: Str) -> NoteName? {
  if is_hidden(name) { return none }
  at = try "{name.lower_ascii()}.".bytes.find_bytes(".notes.")
  NoteName { stem: name[..at], suffix: name[at..] }
}

// True if the name has the word "note" or "notes", in any case, with no ASCII letter next to it.
pub fn mentions_notes(name: Str) -> Bool {
  lower = name.lower_ascii()
  lower.bytes
    .split_where(byte => not byte.is_letter())
    .any(word => word == "note".bytes or word == "notes".bytes)
}

// Returns the stem in lower case, without a leading word for "chapter".
fn label(name: Str) -> Text {
  lower = stem(name).lower_ascii()
  for word in ["chapter", "chap", "ch"] {
    if lower.strip_prefix(word) is some(rest) { return rest.trim_start_chars(separators) }
  }

  lower
}

// "2026-11-03 call with the author.txt" begins with a number, but it isn't chapter 2026.
fn starts_with_date(text: Str) -> Bool {
  text.bytes.skip(0, digits) == 4 and text.get(4) == '-' and text.bytes.skip(5, digits) == 7
}

fn section(name: Str) -> Section? {
  text = label(name)
  match text.cut_in(separators).0 {
    "prologue" => :prologue
    "epilogue" => :epilogue
    _ if text.bytes.skip(0, digits) > 0 and not starts_with_date(text) => :numbered
    else => none
  }
}

pub fn is_chapter(name: Str) -> Bool {
  extension = name[stem(name).size..].lower_ascii()
  extension is ".txt" | ".md" | ".markdown"
    and section(name) is not none
    and parse_note(name) is none
}

// A key that sorts chapters into reading order. A run of digits is compared as a number, however
// long it is, so 2 comes before 10, and 3.2 before 3.10.
pub fn reading_order(name: Str) -> (Int, List<(Int, Text)>) {
  place = section(name) else panic("only a chapter has a place in the book")
  var runs = List<(Int, Text)>()
  text = label(name)
  for run in text.bytes.chunks_by(byte => byte.is_digit()) {
    number = run[run.skip(0, "0")..].utf8_lossy()
    runs.push(if run[0].is_digit() { (number.size, number) } else { (-1, run.utf8_lossy()) })
  }

  (Int(place), runs)
}
