// What a file's name says: whether it's a chapter, where it comes in the book, and which chapter a
// note is on.
import system
import unicode

const digits = ascii_set("0123456789")
const separators = ascii_set(" -_.")

type Section = prologue | numbered | epilogue

// A note's stem names its chapter, as "03-storm" or "03-storm.md" does. Its suffix is the rest,
// such as ".notes.md".
pub data NoteName { stem: Text, suffix: Text }

// Returns the name without its extension.
pub fn stem(name: Str) -> Str {
  claim name.starts_with(result)
  claim if is_plain(name) { is_plain(result) }

  (before, _) = name.cut_last('.')
  if before.is_empty() { name } else { before }
}

// A listing has paths at every depth. Only those at the top of the folder are chapters or notes.
pub fn is_at_top(path: Str) -> Bool { not path.has('/') }

pub fn is_hidden(name: Str) -> Bool { name.starts_with(".") }

// True if ".notes" is at `at`, in any case, and a dot or nothing comes after it.
spec fn has_mark_at(name: [u8], at: Int) -> Bool {
  0 <= at <= name.size - 6
    and (at + 6 == name.size or name[at + 6] == '.')
    and every offset in 0..6 { name[at + offset].lower_ascii() == ".notes"[offset] }
}

// The stem of a note of this name, or none if it isn't a note's name.
pub spec fn note_stem(name: [u8]) -> [u8]? {
  opaque

  claim if result is some(found) { name.starts_with(found + ".") }

  if name.starts_with(".") { return none }
  at = try range_list(0, name.size).find_where(place => has_mark_at(name, place))
  name[..at]
}

// A name or a stem that's neither hidden nor a note's.
pub spec fn is_plain(name: [u8]) -> Bool {
  name.size > 0 and name[0] != '.' and note_stem(name) is none
}

// Recognizes STEM.notes and STEM.notes.ANYTHING. A hidden file, such as an editor's swap file,
// isn't a note.
pub fn parse_note(name: Str) -> NoteName? {
  claim match result {
    some(note) => note_stem(name) == some(note.stem.bytes) and note.stem + note.suffix == name
    none => note_stem(name) is none
  }

  prove every place in 0..=name.size + 1 {
    appears_at(name.lower_ascii().bytes + ".", ".notes.", place) == has_mark_at(name, place)
  }

  proof first_mark(name)
  if is_hidden(name) { return none }
  at = try "{name.lower_ascii()}.".bytes.find_bytes(".notes.")
  NoteName { stem: name[..at], suffix: name[at..] }
}

proof fn first_mark(name: [u8]) {
  claim match note_stem(name) {
    some(found) => name[0] != '.'
      and name.starts_with(found)
      and has_mark_at(name, found.size)
      and every at in 0..found.size { not has_mark_at(name, at) }
    none => name.starts_with(".") or every at in 0..name.size { not has_mark_at(name, at) }
  }
}

// A note that's given another chapter's stem is then read as a note on that chapter.
pub proof fn renamed_note_reads_back(name: [u8], old_stem: [u8], new_stem: [u8]) {
  require note_stem(name) == some(old_stem), is_plain(new_stem)
  claim name.starts_with(old_stem)
  claim note_stem(new_stem + name[old_stem.size..]) == some(new_stem)

  first_mark(name)
  renamed = new_stem + name[old_stem.size..]
  prove has_mark_at(renamed, new_stem.size)
  prove every at in 0..new_stem.size { not has_mark_at(renamed, at) }
}

// Names the note that holds a chapter's margin comments. Later attempts are numbered.
pub fn comments_note(chapter_stem: Str, attempt: Int) -> Text {
  claim if is_plain(chapter_stem) { note_stem(result) == some(chapter_stem.bytes) }
  claim if not chapter_stem.has('/') { not result.has('/') }

  number: Text = if attempt == 1 { "" } else { " ({attempt})" }
  name = "{chapter_stem}.notes.comments{number}.docx"
  proof first_mark(chapter_stem)
  prove if is_plain(chapter_stem) {
    every at in 0..chapter_stem.size { not has_mark_at(name, at) }
  }

  name
}

// True if the name has the word "note" or "notes", in any case, with no ASCII letter next to it.
pub fn mentions_notes(name: Str) -> Bool {
  lower = name.lower_ascii()
  lower.bytes
    .split_where(byte => not byte.is_letter())
    .any(word => word == "note".bytes or word == "notes".bytes)
}

// Like a chapter's text, a name that isn't UTF-8 is read as Latin-1.
fn as_written(name: Str) -> Text {
  bytes = system.encode_file_name(name) else return name
  if bytes.utf8() is none { Text.from_latin1(bytes) } else { name }
}

// Turkish pairs I with ı and İ with i, and other alphabets pair I with i, so all four count as one.
fn without_case(name: Str) -> Text {
  unicode.fold_full(name).replace("ı", "i").replace("i\u{307}", "i")
}

// `unicode.name_key` would ignore spaces at the ends too, and miss Turkish capitals.
fn unicode_key(name: [u8]) -> Text {
  unicode.nfd(without_case(unicode.nfd(as_written(name.utf8_lossy()))))
}

// A key that ignores case and how accents are encoded, and nothing else. Lowering ASCII first makes
// no difference to the key, but lets that much be proved without Unicode's tables.
pub fn loose_key(name: [u8]) -> Text { unicode_key(name.lower_ascii()) }

pub proof fn loose_key_ignores_ascii_case(a: [u8], b: [u8]) {
  claim if a.equals_no_case_ascii(b) { loose_key(a) == loose_key(b) }

  prove if a.equals_no_case_ascii(b) { a.lower_ascii() == b.lower_ascii() }
}

// Folding takes a few accented letters apart, so it can hide a difference that's only of encoding.
pub fn differ_only_in_case(a: Str, b: Str) -> Bool {
  without_case(a) == without_case(b) and unicode.nfd(a) != unicode.nfd(b)
}

// Returns the stem in lower case, without a leading word for "chapter".
fn label(name: Str) -> Text {
  lower = stem(name).lower_ascii()
  for word in ["chapter", "chap", "ch"] {
    if lower.strip_prefix(word) is some(rest) { return rest.trim_start_chars(separators) }
  }

  lower
}

// "2026-11-03 call with the author.txt" begins with a number, but it isn't chapter 2026.
fn starts_with_date(text: Str) -> Bool {
  text.bytes.skip(0, digits) == 4 and text.get(4) == '-' and text.bytes.skip(5, digits) == 7
}

fn section(name: Str) -> Section? {
  text = label(name)
  match unicode.split_prefix_where(text, unicode.is_letter).0 {
    "prologue" => :prologue
    "epilogue" => :epilogue
    _ if text.bytes.skip(0, digits) > 0 and not starts_with_date(text) => :numbered
    else => none
  }
}

fn extension(name: Str) -> Text { name[stem(name).size..].lower_ascii() }

pub fn is_word_file(name: Str) -> Bool { extension(name) == ".docx" }

pub fn is_chapter(name: Str) -> Bool {
  // No name is both a chapter's and a note's.
  claim if result { is_plain(name) }
  claim if result { stem(name) != name }

  (extension(name) is ".txt" | ".md" | ".markdown" or is_word_file(name))
    and section(name) is not none
    and not is_hidden(name)
    and parse_note(name) is none
}

fn starts_with_separator(text: Str) -> Bool {
  (first, _) = as_written(text).decode_char(0) else return false
  first == ' ' or not unicode.is_printable(first) or unicode.is_punctuation_or_symbol(first)
}

// A name is compared run by run, first by each run's rank and then by its text. A number's rank is
// its count of digits without leading zeros, so a longer one comes later. Any other run has one of
// these ranks, which put "3 Storm" before "3a", and that before "3.2".
const title_rank = -2  // what sets off the title, straight after the chapter's number
const text_rank = -1   // a letter after the number, or any later text
const point_rank = 0   // a lone dot, which may lead to another part of the number

// A key that sorts chapters into reading order. A run of digits is compared as a number, however
// long it is, so 2 comes before 10, and 3.2 before 3.10. Both come after 3a, and that after 3,
// whatever their titles.
pub fn reading_order(name: Str) -> (Int, List<(Int, Text)>) {
  place = section(name) else panic("only a chapter has a place in the book")
  var runs = List<(Int, Text)>()
  text = label(name)
  for run in text.bytes.chunks_by(byte => byte.is_digit()) {
    is_first_text = not runs.any(((rank, _)) => rank == title_rank or rank == text_rank)
    runs.push(match run {
      ['0'..='9', ..] => {
        number = run[run.skip(0, "0")..].utf8_lossy()
        (number.size, number)
      }
      ['.'] => (point_rank, "")
      _ if is_first_text and starts_with_separator(run.utf8_lossy()) =>
        (title_rank, run.utf8_lossy())
      else => (text_rank, run.utf8_lossy())
    })
  }

  (Int(place), runs)
}
