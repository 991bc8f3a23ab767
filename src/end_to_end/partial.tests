// Revisions that have only some of the chapters.
import server/scenarios { CommandResult, check_concurrent, read_file, run_command, write_file }
import ../main { with_machine }
import ./books { ferry, in_word }
import ./machine {
  bytes_in, expect_first_save, expect_nothing_to_save, expect_refusal, files_in, tree, write_files,
}

const sound = "The storm broke over the sound.\n\nWater stood in the bilge.\n\n"
  + "The mate would not turn back.\n"

const island = "The island smelled of tar.\n\nHer brother had sold the house.\n\n"
  + "She slept in the net loft.\n"

const winter =
  "Winter closed the harbour.\n\nA letter came with no stamp.\n\nShe burned it unread.\n"

const gull = "A gull followed them out.\n"
const bell = "The cook told of a drowned bell.\n"
const partial_save = "save --partial novel inbox"

fn with_three_chapters(scene: fn()) {
  with_machine(() => {
    write_files([("novel/1.md", ferry), ("novel/2.md", sound), ("novel/3.md", island)])
    scene()
  })
}

test "a partial save keeps the chapters that weren't sent, with their notes" with scenarios {
  with_three_chapters(() => {
    write_files([
      ("novel/1.notes", "Start later.\n"),
      ("novel/2.notes", "More fear.\n"),
      ("novel/3.md.notes", "Who bought it?\n"),
      ("inbox/2.md", "{sound}\n{gull}"),
    ])
    before = tree("novel")
    summary = """
      3 chapters, 2 with unchanged text.

      Not sent, and kept:
        1.md
        3.md

      Revised:
        2.md (1 paragraph new, 0 gone)

      """
    expect_first_save(summary, partial_save)
    var expected = copy before
    expected["2.md"] = "{sound}\n{gull}"
    expect tree("novel") == expected and tree("novel.versions/1") == before

    saved = tree(".")
    expect_nothing_to_save(partial_save)
    expect run_command("preview novel inbox") == CommandResult {
      stdout: """
        1 chapter, 1 with unchanged text.

        Cut:
          1.md
          3.md

        Notes kept separately:
          1.notes -> unplaced-notes/1.notes (its chapter was cut)
          3.md.notes -> unplaced-notes/3.md.notes (its chapter was cut)

        """,
    }

    expect tree(".") == saved
  })
}

test "a partial preview describes the whole book" with scenarios {
  with_three_chapters(() => {
    write_files([
      ("novel/10.md", winter),
      ("novel/1.notes", "Better as a flashback?\n"),
      ("novel/10.notes", "Good ending.\n"),
      ("inbox/2a.md", "{gull}\n{bell}"),
      ("inbox/5.md", ferry),
    ])
    before = tree(".")
    expect run_command("preview --partial novel inbox") == CommandResult {
      stdout: """
        5 chapters, 4 with unchanged text.

        Added:
          2a.md

        Not sent, and kept:
          2.md
          3.md
          10.md

        Moved:
          5.md, from position 1 to 4

        Renamed:
          1.md -> 5.md

        Notes that followed their chapters:
          1.notes -> 5.notes

        """,
    }

    expect tree(".") == before
  })
}

test "a rewritten chapter and an uncertain one go, even in a partial save" with scenarios {
  with_three_chapters(() => {
    write_files([
      ("novel/3.md", "{island}\n{winter}"),
      ("novel/1.notes", "Start again.\n"),
      ("novel/2.notes", "More fear.\n"),
      ("novel/3.notes", "Too long.\n"),
      ("inbox/1.md", "It began with a debt.\n\nThe bank wrote twice.\n"),
      ("inbox/3a.md", island),
      ("inbox/3b.md", winter),
    ])
    summary = """
      4 chapters, 1 with unchanged text.

      Added:
        1.md

      Cut:
        1.md

      Not sent, and kept:
        2.md

      Uncertain:
        3.md shares paragraphs with 3a.md, 3b.md

      Notes kept separately:
        1.notes -> unplaced-notes/1.notes (its chapter was cut)
        3.notes -> unplaced-notes/3.notes (its chapter's match is uncertain)

      """
    expect_first_save(summary, partial_save)
    var expected = tree("inbox")
    expected["2.md"] = sound
    expected["2.notes"] = "More fear.\n"
    expected["unplaced-notes"] = "/"
    expected["unplaced-notes/1.notes"] = "Start again.\n"
    expected["unplaced-notes/3.notes"] = "Too long.\n"
    expect tree("novel") == expected
  })
}

test "a kept chapter doesn't become a note, whatever its name or comments" with scenarios {
  with_machine(() => {
    write_file("novel/1.docx", in_word(ferry, ["Start later."], :stored))
    write_file("novel/2.docx", in_word(sound, ["More fear."], :stored))
    write_files([
      ("novel/2-notes.md", "Ask about the tides.\n"),
      ("novel/10 editors.txt", "Try the small presses first.\n"),
      ("novel/contract.pdf", "Signed.\n"),
      ("inbox/1.md", "{ferry}\n{gull}"),
      ("inbox/letter.txt", "Only the opening this time.\n"),
    ])
    before = bytes_in("novel")
    summary = """
      4 chapters, 3 with unchanged text.

      Not sent, and kept:
        2.docx
        2-notes.md
        10 editors.txt

      Revised:
        1.md (1 paragraph new, 0 gone)

      Renamed:
        1.docx -> 1.md

      Notes that followed their chapters:
        1.docx -> 1.notes.comments.docx

      Other files from the revision:
        letter.txt

      Carried over unchanged:
        contract.pdf

      """
    expect_first_save(summary, partial_save)
    var expected = bytes_in("inbox")
    for name, bytes in before {
      expected[name.replace("1.docx", "1.notes.comments.docx")] = bytes
    }

    expect bytes_in("novel") == expected
  })
}

test "a retitled chapter with indented dialogue isn't there twice after a partial save"
    with scenarios {
  with_machine(() => {
    indented = "  \"Who is it?\"\n  Nobody answered, and the\nrain went on.\n"
      + "  \"Come in.\"\n  The door opened, and a\nman stood there.\n"
    spaced = "\"Who is it?\"\n\nNobody answered, and the rain went on.\n\n"
      + "\"Come in.\"\n\nThe door opened, and a man stood there.\n"
    write_files([
      ("novel/1-door.txt", indented),
      ("novel/1-door.notes", "Who is he?"),
      ("novel/2.txt", "They met.\n"),
      ("inbox/1-the-door.txt", spaced),
    ])
    summary = """
      2 chapters, 1 with unchanged text.

      Not sent, and kept:
        2.txt

      Revised:
        1-the-door.txt (no paragraph reworded)

      Renamed:
        1-door.txt -> 1-the-door.txt

      Notes that followed their chapters:
        1-door.notes -> 1-the-door.notes

      """
    expect_first_save(summary, partial_save)
    expect tree("novel") == Map.of_pairs([
      ("1-the-door.notes", "Who is he?"),
      ("1-the-door.txt", spaced),
      ("2.txt", "They met.\n"),
    ])
  })
}

test "a kept chapter's note is kept separately if it would fit a sent chapter too" with scenarios {
  with_three_chapters(() => {
    write_files([
      ("novel/1.notes", "Start later."),
      ("novel/1.md.notes", "Whose ferry?"),
      ("novel/2.notes", "More fear."),
      ("inbox/1.txt", sound),
    ])
    expect run_command(partial_save).stdout.contains("""
      Notes kept separately:
        1.notes -> unplaced-notes/1.notes (two chapters' names differ only in their extensions)
        2.notes -> unplaced-notes/2.notes (two chapters' names differ only in their extensions)
      """)
    expect files_in("novel") == Map.of_pairs([
      ("1.md", ferry),
      ("1.md.notes", "Whose ferry?"),
      ("1.txt", sound),
      ("3.md", island),
      ("unplaced-notes/1.notes", "Start later."),
      ("unplaced-notes/2.notes", "More fear."),
    ])
  })
}

test "the author's folder arrives even if it's named like a kept chapter" with scenarios {
  with_three_chapters(() => {
    write_files([("inbox/1.md", ferry), ("inbox/3.md/map.png", "PNG")])
    expect run_command(partial_save).stdout.contains("  3.md -> from-revision/3.md\n")
    expect read_file("novel/3.md") == island
    expect read_file("novel/from-revision/3.md/map.png") == "PNG"
    expect_nothing_to_save(partial_save)
  })
}

test "a partial revision is refused if the author has renumbered" with scenarios {
  with_three_chapters(() => {
    write_files([
      ("novel/3.notes", "Who bought it?\n"),
      ("inbox/2.md", "{gull}\n{bell}"),
      ("inbox/3.md", sound),
    ])
    before = tree(".")
    expect_refusal("{each("save", "preview")} --partial novel inbox", "the revision's 3.md")
    expect tree(".") == before
  })
}

test "a partial revision with no chapter is refused" with scenarios {
  with_machine(() => {
    write_files([
      ("novel/1.md", ferry),
      ("novel/1.notes", "Start later.\n"),
      ("inbox/letter.txt", "The chapters will follow.\n"),
    ])
    before = tree(".")
    expect_refusal(partial_save, "has no chapters")
    expect tree(".") == before
  })
}

type Sending = nothing | same | revised | halves | new_text
type Number = Int where 0 <= it <= 6

// The test plays the author, who sends something for each chapter under any number that's free.
test "a partial save is a whole one in which the unsent chapters came back untouched" (
  sendings: [(Sending, Number); 5],
) with scenarios {
  set_time_limit(120s)
  with_machine(() => {
    var sent = Map.of_pairs([(Text("epilogue.md"), Text("The end."))])
    var matches = Set<Text>(), unrelated = List<Int>()
    for at, (drawn, number) in sendings {
      (start, end) = ("Rain {at}.\n\nWind {at}.\n\n", "Calm {at}.\n")
      for folder in ["novel", "whole/novel"] {
        write_file("{folder}/{at}.md", start + end)
        write_file("{folder}/{at}.notes", "On {at}.")
      }

      name = "{number}.md"
      sending = if sent.has(name) { Sending.nothing } else { drawn }
      match sending {
        :nothing => {}
        :same => sent[name] = start + end
        :revised => sent[name] = "{start}Snow {at}."
        :halves => {
          sent[name] = start
          sent["{number}b.md"] = end
        }
        :new_text => sent[name] = "Something else, {at}."
      }

      if sending is :same | :revised { matches.add(name) }
      if sending is :nothing | :new_text { unrelated.push(at) }
    }

    for name, text in sent {
      for folder in ["inbox", "whole/inbox"] { write_file("{folder}/{name}", text) }
    }

    before = tree("novel")
    if unrelated.first_where(at => matches.has("{at}.md")) is some(at) {
      expect_refusal(partial_save, "the revision's {at}.md")
      expect tree("novel") == before
      return
    }

    result = run_command(partial_save)
    after = tree("novel")
    var listed = ""
    for at in unrelated.filter(at => not sent.has("{at}.md")) {
      expect after.get("{at}.md") == before["{at}.md"] and after.get("{at}.notes") == "On {at}."
      write_file("whole/inbox/{at}.md", before["{at}.md"])
      listed += "  {at}.md\n"
    }

    section: Text = if listed == "" { "" } else { "\nNot sent, and kept:\n{listed}" }
    expect result.exit_code == 0 and result.stdout.contains(section)
    expect result.stdout.replace("\nNot sent, and kept:\n{listed}", "")
      == run_command("save whole/novel whole/inbox").stdout
    expect after == tree("whole/novel") and tree("novel.versions/1") == before
    expect_nothing_to_save(partial_save)
  })
}

test "whatever fails in a partial save, the whole book is left" with scenarios {
  set_time_limit(120s)
  with_three_chapters(() => {
    write_file("inbox/4.md", sound)
    before = tree("novel")
    exit_code = simulate(() => run_command(partial_save).exit_code)
    expect run_command("recover novel").exit_code == 0
    if exit_code == 0 or tree("novel") != before {
      expect tree("novel") == Map.of_pairs([("1.md", ferry), ("3.md", island), ("4.md", sound)])
      expect tree("novel.versions/1") == before
    }
  })
}

test "two partial saves at once act as if one ran after the other" with scenarios {
  set_time_limit(120s)
  with_three_chapters(() => {
    write_files([("inbox/1.md", "{ferry}\n{gull}"), ("other/3.md", "{island}\n{bell}")])
    check_concurrent(partial_save, "save --partial novel other")
  })
}
