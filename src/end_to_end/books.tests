// Sample chapters and books for the end-to-end tests.
import server/scenarios { write_file }
import ../main { with_machine }
import ../samples { prose }
import ../word/archives { Packing }
import ../word/markup { docx, paragraph }

pub const boat = "The boat came in at dawn.\n\nNobody was aboard.\n"
pub const storm = "The storm broke over the harbour.\n\nMara lit the lamp.\n"
pub const money = "She counted the money twice.\n\nIt was all there.\n"
pub const crossing = "The ferry left before dawn.\n\nMara counted the lamps on the quay.\n"
pub const bilge = "The storm broke over the sound.\n\nWater stood in the bilge.\n"

pub const ferry = "The ferry left before dawn.\n\nMara counted the lamps on the quay.\n\n"
  + "Nobody came to see her off.\n"

// Returns a Word file that has the paragraphs of a text.
pub fn in_word(text: Str, comments: [Text] = [], packing: Packing = :deflated) -> List<u8> {
  docx(text.trim().split_text("\n\n").map(line => paragraph(line)).join(""), comments, packing)
}

// The author has moved the ferry to the front, revised the storm, cut the dream and added an
// ending.
pub fn with_novel(scene: fn()) {
  with_machine(() => {
    write_file("novel/1-arrival.md", prose("abc"))
    write_file("novel/2-storm.md", prose("def"))
    write_file("novel/2-storm.notes.md", "Too long.")
    write_file("novel/3-dream.md", prose("ghi"))
    write_file("novel/3-dream.notes.md", "Cut this?")
    write_file("novel/4-ferry.md", prose("jkl"))
    write_file("novel/legal/contract.pdf", "15%")
    write_file("inbox/1-crossing.md", prose("jkl"))
    write_file("inbox/2-arrival.md", prose("abc"))
    write_file("inbox/3-gale.md", prose("dex"))
    write_file("inbox/4-home.md", prose("mno"))
    scene()
  })
}

// What a save of that novel prints.
pub const novel_summary = """
  4 chapters, 2 with unchanged text.

  Added:
    4-home.md

  Cut:
    3-dream.md

  Moved:
    1-crossing.md, from position 4 to 1

  Revised:
    3-gale.md (1 paragraph new, 1 gone)

  Renamed:
    1-arrival.md -> 2-arrival.md
    2-storm.md -> 3-gale.md
    4-ferry.md -> 1-crossing.md

  Notes that followed their chapters:
    2-storm.notes.md -> 3-gale.notes.md

  Notes kept separately:
    3-dream.notes.md -> unplaced-notes/3-dream.notes.md (its chapter was cut)

  Carried over unchanged:
    legal

  """

// What the folder holds after that save.
pub fn revised_novel() -> Map<Text, Text> {
  Map.of_pairs([
    ("1-crossing.md", prose("jkl")),
    ("2-arrival.md", prose("abc")),
    ("3-gale.md", prose("dex")),
    ("3-gale.notes.md", "Too long."),
    ("4-home.md", prose("mno")),
    ("legal", "/"),
    ("legal/contract.pdf", "15%"),
    ("unplaced-notes", "/"),
    ("unplaced-notes/3-dream.notes.md", "Cut this?"),
  ])
}

// What the author does to a chapter, in the tests that play the author.
pub type Edit = keep | revise | split | cut
