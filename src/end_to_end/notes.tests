// Where her notes go, including the ones that are named like chapters.
import server/scenarios { read_file, run_command, write_file }
import ../main { with_machine }
import ../samples { prose }
import ./books { Edit, boat, money, storm, with_novel }
import ./machine {
  expect_first_save, expect_nothing_to_save, expect_refusal, files_in, tree, write_files,
}

// The test plays the author, so it knows where each note belongs without matching anything.
test "notes end up where the author's edits say" (edits: [(Edit, u8); 5]) with scenarios {
  with_machine(() => {
    var revision = Map<Text, Text>(), expected = Map<Text, Text>()
    for number, (change, position) in edits {
      start = "Rain {number}.\n\nWind {number}.\n\n"
      end = "Calm {number}.\n"
      write_file("novel/{number}.md", start + end)
      write_file("novel/{number}.notes", "On {number}.")

      stem = "{Int(position) * 5 + (number + 1) % 5}"
      match change {
        :keep => revision["{stem}.md"] = start + end
        :revise => revision["{stem}.md"] = "# A new title\n\n{start}Snow {number}."
        :split => {
          revision["{stem}.md"] = start
          revision["{stem}b.md"] = end
        }
        :cut => {}
      }

      if change is :keep | :revise {
        expected["{stem}.notes"] = "On {number}."
      } else {
        expected["unplaced-notes"] = "/"
        expected["unplaced-notes/{number}.notes"] = "On {number}."
      }
    }

    revision["epilogue.md"] = "The end."
    for name, text in revision {
      write_file("inbox/{name}", text)
      expected[name] = text
    }

    before = tree("novel")
    expect run_command("save novel inbox").exit_code == 0
    expect tree("novel") == expected and tree("novel.versions/1") == before
  })
}

test "a note follows its chapter with or without the extension, as she named it" with scenarios {
  with_machine(() => {
    write_files([
      ("novel/1.md", boat),
      ("novel/2.md", storm),
      ("novel/1.md.notes", "Whose boat?\n"),
      ("novel/1.notes", "Good opening.\n"),
      ("novel/2.md.notes.txt", "More rain.\n"),
      ("inbox/1.md", storm),
      ("inbox/2.txt", boat),
    ])
    expect_first_save("""
      2 chapters, 2 with unchanged text.

      Moved:
        2.txt, from position 1 to 2

      Renamed:
        1.md -> 2.txt
        2.md -> 1.md

      Notes that followed their chapters:
        1.md.notes -> 2.txt.notes
        1.notes -> 2.notes
        2.md.notes.txt -> 1.md.notes.txt

      """)
    expect tree("novel") == Map.of_pairs([
      ("1.md", storm),
      ("1.md.notes.txt", "More rain.\n"),
      ("2.notes", "Good opening.\n"),
      ("2.txt", boat),
      ("2.txt.notes", "Whose boat?\n"),
    ])
  })
}

test "a save fails, changing nothing, if a note's new name would be too long" with scenarios {
  with_machine(() => {
    longest_name = "1-{"a".repeat(250)}.md"
    write_files([("novel/1.md", boat), ("novel/1.notes", "Whose boat?")])
    write_file("inbox/{longest_name}", boat)
    before = tree("novel")
    expect_refusal("save novel inbox", "a.notes")
    expect tree("novel") == before and tree("novel.versions").is_empty()
  })
}

test "a note with its chapter's extension is kept separately for the same reasons" with scenarios {
  with_machine(() => {
    write_files([
      ("novel/1.md", boat),
      ("novel/1.txt", storm),
      ("novel/1.md.notes", "Whose boat?\n"),
      ("novel/1.notes", "Which one?\n"),
      ("novel/1.txt.notes", "More rain.\n"),
      ("novel/3.md.notes", "Still to come.\n"),
      ("novel/9.md.notes", "An ending?\n"),
      ("inbox/2.md", storm),
      ("inbox/3.md", money),
    ])
    expect_first_save("""
      2 chapters, 1 with unchanged text.

      Added:
        3.md

      Cut:
        1.md

      Renamed:
        1.txt -> 2.md

      Notes that followed their chapters:
        1.txt.notes -> 2.md.notes

      Notes kept separately:
        1.md.notes -> unplaced-notes/1.md.notes (its chapter was cut)
        1.notes -> unplaced-notes/1.notes (two chapters' names differ only in their extensions)
        3.md.notes -> unplaced-notes/3.md.notes (it was on no chapter, and a chapter has now taken its name)

      """)
    expect tree("novel") == Map.of_pairs([
      ("2.md", storm),
      ("2.md.notes", "More rain.\n"),
      ("3.md", money),
      ("9.md.notes", "An ending?\n"),
      ("unplaced-notes", "/"),
      ("unplaced-notes/1.md.notes", "Whose boat?\n"),
      ("unplaced-notes/1.notes", "Which one?\n"),
      ("unplaced-notes/3.md.notes", "Still to come.\n"),
    ])
  })
}

test "a note whose name differs from a chapter's in case is kept separately" with scenarios {
  with_machine(() => {
    write_files([
      ("novel/Ch1.md", boat),
      ("novel/Ch1.notes", "Good opening.\n"),
      ("novel/ch1.notes", "Whose boat?\n"),
      ("novel/ch2.MD.notes", "Still to come.\n"),
      ("novel/ch9.notes", "An ending?\n"),
      ("inbox/Ch1.md", money),
      ("inbox/Ch2.md", boat),
    ])
    expect_first_save("""
      2 chapters, 1 with unchanged text.

      Added:
        Ch1.md

      Renamed:
        Ch1.md -> Ch2.md

      Notes that followed their chapters:
        Ch1.notes -> Ch2.notes

      Notes kept separately:
        ch1.notes -> unplaced-notes/ch1.notes (its name differs from a chapter's in case)
        ch2.MD.notes -> unplaced-notes/ch2.MD.notes (its name differs from a chapter's in case)

      """)
    expect tree("novel") == Map.of_pairs([
      ("Ch1.md", money),
      ("Ch2.md", boat),
      ("Ch2.notes", "Good opening.\n"),
      ("ch9.notes", "An ending?\n"),
      ("unplaced-notes", "/"),
      ("unplaced-notes/ch1.notes", "Whose boat?\n"),
      ("unplaced-notes/ch2.MD.notes", "Still to come.\n"),
    ])
  })
}

test "a note that differs from its chapter in another alphabet's case is kept separately"
    with scenarios {
  with_machine(() => {
    write_files([
      ("novel/1-Глава.md", "Rain fell.\n"),
      ("novel/1-глава.notes", "Cut the rain."),
      ("novel/1-Глава.notes.md", "Or keep it."),
      ("inbox/1-Глава.md", "They met.\n"),
      ("inbox/2-Глава.md", "Rain fell.\n"),
    ])
    expect_first_save("""
      2 chapters, 1 with unchanged text.

      Added:
        1-Глава.md

      Renamed:
        1-Глава.md -> 2-Глава.md

      Notes that followed their chapters:
        1-Глава.notes.md -> 2-Глава.notes.md

      Notes kept separately:
        1-глава.notes -> unplaced-notes/1-глава.notes (its name differs from a chapter's in case)

      """)
    var expected = tree("inbox")
    expected["2-Глава.notes.md"] = "Or keep it."
    expected["unplaced-notes/1-глава.notes"] = "Cut the rain."
    expect files_in("novel") == expected
  })
}

test "a note that differs from its chapter in an accent's encoding is kept separately"
    with scenarios {
  with_machine(() => {
    write_files([
      ("novel/1-capi\u{301}tulo.md", "Rain fell.\n"),
      ("novel/1-capítulo.notes", "Cut the rain."),
      ("novel/2-CAPÍTULO.md.notes", "Still to come."),
      ("novel/1-capitulo.notes", "On no chapter."),
      ("inbox/1-capi\u{301}tulo.md", "They met.\n"),
      ("inbox/2-capi\u{301}tulo.md", "Rain fell.\n"),
    ])
    expect_first_save("""
      2 chapters, 1 with unchanged text.

      Added:
        1-capi\u{301}tulo.md

      Renamed:
        1-capi\u{301}tulo.md -> 2-capi\u{301}tulo.md

      Notes kept separately:
        1-capítulo.notes -> unplaced-notes/1-capítulo.notes (its name differs from a chapter's in encoding)
        2-CAPÍTULO.md.notes -> unplaced-notes/2-CAPÍTULO.md.notes (its name differs from a chapter's in encoding)

      """)
    var expected = tree("inbox")
    expected["1-capitulo.notes"] = "On no chapter."
    expected["unplaced-notes/1-capítulo.notes"] = "Cut the rain."
    expected["unplaced-notes/2-CAPÍTULO.md.notes"] = "Still to come."
    expect files_in("novel") == expected
  })
}

test "a note that's named like a chapter is kept separately" with scenarios {
  with_machine(() => {
    write_file("novel/03-storm.md", storm)
    write_file("novel/03-storm-notes.md", "Slow start.\n")
    write_file("inbox/03-storm.md", storm)
    expect_first_save("""
      1 chapter, 1 with unchanged text.

      Cut:
        03-storm-notes.md

      Notes kept separately:
        03-storm-notes.md -> unplaced-notes/03-storm-notes.md (its name says that it may be a note)

      """)
    expect read_file("novel/unplaced-notes/03-storm-notes.md") == "Slow start.\n"
    expect_nothing_to_save()
  })
}

test "a note that's named like a chapter is numbered and listed like the others" with scenarios {
  with_machine(() => {
    write_file("novel/1.md", boat)
    write_file("novel/2.md", storm)
    write_file("novel/2.notes", "Cut this?\n")
    write_file("novel/Chapter 3 NOTE.txt", "Still to come.\n")
    write_file("novel/unplaced-notes/Chapter 3 NOTE.txt", "An older thought.\n")
    write_file("inbox/1.md", boat)
    expect_first_save("""
      1 chapter, 1 with unchanged text.

      Cut:
        2.md
        Chapter 3 NOTE.txt

      Notes kept separately:
        2.notes -> unplaced-notes/2.notes (its chapter was cut)
        Chapter 3 NOTE.txt -> unplaced-notes/Chapter 3 NOTE (2).txt (its name says that it may be a note)

      """)
    expect tree("novel/unplaced-notes") == Map.of_pairs([
      ("2.notes", "Cut this?\n"),
      ("Chapter 3 NOTE (2).txt", "Still to come.\n"),
      ("Chapter 3 NOTE.txt", "An older thought.\n"),
    ])
  })
}

test "a note that's named like a chapter, and quotes one, is kept separately" with scenarios {
  with_machine(() => {
    note = "The storm broke over the harbour.\n\nToo plain.\n"
    write_file("novel/1.md", storm)
    write_file("novel/1_notes2.txt", note)
    write_file("inbox/1.md", "{storm}\nIt went out.\n")
    expect_first_save("""
      1 chapter, 0 with unchanged text.

      Uncertain:
        1.md shares paragraphs with 1.md
        1_notes2.txt shares paragraphs with 1.md

      Notes kept separately:
        1_notes2.txt -> unplaced-notes/1_notes2.txt (its name says that it may be a note)

      """)
    expect read_file("novel/unplaced-notes/1_notes2.txt") == note
  })
}

test "a chapter that's named like a note isn't kept separately if it has a match" with scenarios {
  with_machine(() => {
    write_file("novel/04-banknotes.md", "She counted the money twice.\n\nIt was all there.\n")
    write_file("novel/07-field-notes.md", boat)
    write_file("inbox/06-field-notes.md", boat)
    expect_first_save("""
      1 chapter, 1 with unchanged text.

      Cut:
        04-banknotes.md

      Renamed:
        07-field-notes.md -> 06-field-notes.md

      """)
    expect tree("novel") == tree("inbox")
  })
}

test "notes of both kinds are listed by name, even if a new chapter takes the name of one"
    with scenarios {
  with_novel(() => {
    for name in ["2-notes.md", "4-notes.md"] { write_file("novel/{name}", "Mine.") }
    write_file("inbox/2-notes.md", prose("uvw"))
    expect run_command("save novel inbox").stdout.contains("""
      Notes kept separately:
        2-notes.md -> unplaced-notes/2-notes.md (its name says that it may be a note)
        3-dream.notes.md -> unplaced-notes/3-dream.notes.md (its chapter was cut)
        4-notes.md -> unplaced-notes/4-notes.md (its name says that it may be a note)
      """)
    expect read_file("novel/2-notes.md") == prose("uvw")
    expect read_file("novel/unplaced-notes/2-notes.md") == "Mine."
  })
}
