// Finds the paragraphs of a story, which is Word's term for a document's body or for one comment.
// Tracked changes are read as if all were accepted.
must not panic

import ./flaw { Flaw }
import ./xml { Element }

pub data Paragraph { text: Text, is_heading: Bool }

// The break that ends a paragraph, which is where Word keeps its style.
type Break { is_heading: Bool = false, is_deleted: Bool = false }

// A piece of text, and the position of its paragraph.
type Run { paragraph: Size, text: Text }

// A field's code may hold other fields, and their results are then code too.
type Field = in_code(first_run: Size) | in_result

// A story that's being read.
type Story {
  runs: List<Run> = [],
  breaks: List<Break> = [],
  next_break: Break = Break {},
  fields: List<Field> = [],  // the open ones, with the innermost last
}

fn Story.add(edit self, text: Str) { @runs.push(Run { paragraph: @breaks.size, text }) }

fn Story.end_paragraph(edit self) { @breaks.push(@next_break) }

// Code is dropped only once it ends, so that a field that's never closed can't hide the rest.
fn Story.mark_field(edit self, mark: Str) {
  if mark == "begin" { return @fields.push(:in_code(@runs.size)) }
  field = @fields.pop() else return
  if field is :in_code(first_run) { @runs.truncate(first_run) }
  if mark == "separate" { @fields.push(:in_result) }
}

fn Story.paragraphs(self) -> List<Paragraph> {
  var paragraphs = List<Paragraph>(), text = ""
  for at, run in @runs {
    text.add(run.text)
    if @runs.get(at + 1)?.paragraph == run.paragraph { continue }

    // The last break may have been deleted.
    ending = @breaks.get(run.paragraph) else @next_break
    if not text.is_blank() {
      paragraphs.push(Paragraph { text, is_heading: ending.is_heading })
    }

    text = ""
  }

  paragraphs
}

// What an open element is, as far as it matters here.
type Place =
  | root
  | story
  | content  // anything that only wraps more of the story, such as a run, a link or an insertion
  | paragraph
  | paragraph_properties
  | break_properties
  | row
  | cell
  | row_or_cell_properties(is_deleted: Bool)
  | text
  | deleted
  | ignored

fn place_of_content(element: Element) -> Place {
  match (element.space, element.name) {
    (:word, "p") => :paragraph
    (:word | :math, "t") => :text
    (:word, "pPr") => :paragraph_properties
    (:word, "tr") => :row
    (:word, "tc") => :cell
    (:word, "trPr" | "tcPr") => :row_or_cell_properties(false)
    (:word, "del" | "moveFrom") => :deleted
    (:word, "drawing" | "pict" | "object" | "txbxContent") => :ignored
    (:word, "rt") => :ignored               // a pronunciation guide
    (:compatibility, "Choice") => :ignored  // The Fallback beside it says the same more simply.
    else => :content
  }
}

fn is_heading_style(id: Str) -> Bool {
  id == "Title" or id.bytes.strip_prefix("Heading") is some(['1'..='9'])
}

// Returns the character that an element stands for, if any.
fn char_of(element: Element) -> Char? {
  match element.name {
    "tab" | "ptab" | "br" | "cr" => ' '
    "noBreakHyphen" => '\u{2011}'
    "softHyphen" => '\u{ad}'
    "sym" => {
      code = try element.attribute(:word, "char")?.parse_digits(16)
      Char.of(try u32.of(code))
    }
    else => none
  }
}

fn Story.open_content(edit self, element: Element) -> Place {
  match (element.space, element.name) {
    (:word, "p") => @next_break = Break {}
    (:word, "fldChar") =>
      @mark_field(element.attribute(:word, "fldCharType") else fail Flaw.malformed)
    (:word, "tc") => @end_paragraph()  // in case the break before its table was deleted
    (:word, "altChunk") => fail Flaw.imported_text
    (:word, _) => if char_of(element) is some(char) { @add("{char}") }
    else => {}
  }

  place_of_content(element)
}

// Among properties, only these exact paths count. Deeper ones are from before a tracked change.
fn Story.open(edit self, element: Element, edit parent: Place) -> Place {
  match (parent, element.space, element.name) {
    (:deleted, _, _) => return :deleted
    (_, :word, "subDoc") => fail Flaw.subdocument
    (:story | :content | :paragraph | :row | :cell, _, _) => return @open_content(element)
    (:paragraph_properties, :word, "rPr") => return :break_properties
    (:paragraph_properties, :word, "pStyle") =>
      @next_break.is_heading = element.attribute(:word, "val") is some(id) and is_heading_style(id)
    (:break_properties, :word, "del" | "moveFrom") => @next_break.is_deleted = true
    (:row_or_cell_properties(_), :word, "del" | "cellDel") => parent = :row_or_cell_properties(true)
    else => {}
  }

  :ignored
}

fn Story.close(edit self, place: Place, edit parent: Place) {
  match place {
    :paragraph => if not @next_break.is_deleted { @end_paragraph() }
    :cell => @end_paragraph()
    :row_or_cell_properties(true) if parent is :row | :cell => parent = :deleted
    else => {}
  }
}

// The elements that make up each kind of part, and what's wrong if it has another root.
table Part | root: Str  | story: Str | mismatch: Flaw {
  main     | "document" | "body"     | :not_word
  comments | "comments" | "comment"  | :malformed
}

fn read(bytes: [u8], part: Part) -> List<List<Paragraph>> {
  var stories = List<List<Paragraph>>(), story = Story {}, places = List<Place>()
  xml.read(bytes, event => match event {
    :open(element) => {
      name = (element.space, element.name)
      place: Place = match places.last() {
        none => if name == (:word, part.root) { :root } else { fail part.mismatch }
        some(:root) => if name == (:word, part.story) { :story } else { :ignored }
        some(_) => story.open(element, edit places[places.size - 1])
      }

      places.push(place)
    }
    :text(text) => if places.last() == :text {
      story.add(text.replace("\t", " ").replace("\n", " "))
    }
    :close => match places.pop() {
      some(:story) => stories.push(replace(edit story, Story {}).paragraphs())
      some(place) if not places.is_empty() => story.close(place, edit places[places.size - 1])
      else => {}
    }
  })

  stories
}

pub fn body(main_part: [u8]) -> List<Paragraph> {
  var bodies = read(main_part, :main)
  if bodies.size != 1 { fail Flaw.malformed }
  bodies.remove(0)
}

// Returns the text of each comment, with a line for each of its paragraphs.
pub fn comments(comments_part: [u8]) -> Set<Text> {
  Set.of(
    read(comments_part, :comments).map(story => story.map(paragraph => paragraph.text).join("\n"))
  )
}
