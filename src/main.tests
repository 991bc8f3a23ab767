// These tests run the real main on a simulated machine.
import system
import server/scenarios {
  CommandResult, check_concurrent, main_host, power_loss, read_file, run_command, start_command,
  write_file,
}
import ./end_to_end/books {
  Edit, boat, ferry, in_word, money, novel_summary, revised_novel, storm, with_novel,
}
import ./end_to_end/machine {
  bytes_in, expect_first_save, expect_nothing_to_save, expect_refusal, files_in, interrupt,
  make_links, mode, on_machine, overwrite, tree, write_files,
}
import ./samples { prose }
import ./word/archives { Packing }
import ./word/markup { deleted_break, docx, paragraph, style, tag }

// Only this file can name `main`.
pub fn with_machine(scene: fn()) { scenarios.run(main, autostart: false, scene) }

test "Word chapters match text ones, and no other Word file is opened" with scenarios {
  with_machine(() => {
    write_files([
      ("novel/1.md", boat),
      ("novel/2.md", storm + "\nSalt & rope.\n"),
      ("novel/1.md.notes", "Whose boat?\n"),
      ("novel/2.notes.docx", "Never opened.\n"),
      ("novel/contract.docx", "Never opened.\n"),
    ])
    packing = each(Packing.stored, Packing.deflated)
    divided = markup.run("The storm bro")
      + "<w:r><w:rPr><w:i/></w:rPr><w:t>ke over</w:t></w:r><w:r><w:br/></w:r>"
      + markup.run("the harbour.")
    body = paragraph("The Storm", style("Heading1"))
      + tag("p", divided)
      + tag("tbl", tag("tr", tag("tc", paragraph("Mara lit the lamp."))))
      + paragraph("&#83;alt &amp; rope.")
    write_file("inbox/1.docx", docx(body, packing: packing))
    write_file("inbox/2.DOCX", in_word(boat, packing: packing))
    expect_first_save("""
      2 chapters, 0 with unchanged text.

      Moved:
        2.DOCX, from position 1 to 2

      Revised:
        2.DOCX (no paragraph reworded)
        1.docx (no paragraph reworded)

      Renamed:
        1.md -> 2.DOCX
        2.md -> 1.docx

      Notes that followed their chapters:
        1.md.notes -> 2.DOCX.notes
        2.notes.docx -> 1.notes.docx

      Carried over unchanged:
        contract.docx

      """)

    var expected = bytes_in("inbox")
    expected["2.DOCX.notes"] = "Whose boat?\n".bytes
    expected["1.notes.docx"] = "Never opened.\n".bytes
    expected["contract.docx"] = "Never opened.\n".bytes
    expect bytes_in("novel") == expected
  })
}

test "a Word chapter is matched as if its tracked changes were accepted" with scenarios {
  with_machine(() => {
    box = tag("r", tag("pict", tag("txbxContent", paragraph("A map goes here."))))
    edited = markup.field(tag("r", tag("instrText", "REF heroine")), markup.run("Mara"))
      + tag("del", tag("r", tag("delText", " dropped")))
      + tag("ins", markup.run(" lit"))
      + markup.run(" the lamp.")
      + tag("moveFrom", markup.run(" She waited."))
    body = paragraph("The storm broke ", deleted_break)
      + tag("p", markup.run("over the harbour.") + box)
      + tag("p", edited)
      + tag("p", tag("pPr", deleted_break) + tag("del", tag("r", tag("delText", "It went out."))))
      + tag("p", tag("moveTo", markup.run("She waited.")))
    write_file("novel/1.md", storm + "\nIt went out.\n")
    write_file("inbox/1.docx", docx(body, packing: each(Packing.stored, Packing.deflated)))
    expect run_command("preview novel inbox") == CommandResult {
      stdout: """
        1 chapter, 0 with unchanged text.

        Revised:
          1.docx (1 paragraph new, 1 gone)

        Renamed:
          1.md -> 1.docx

        """,
    }
  })
}

test "a Word chapter that can't be read is refused, in either folder" with scenarios {
  with_machine(() => {
    write_files([
      ("novel/1.md", boat),
      ("novel/2.md", storm),
      ("novel/2.notes", "More rain.\n"),
      ("inbox/1.md", boat),
    ])
    whole = in_word(storm, packing: :stored)
    flawed: List<(List<u8>, Str)> = [
      (whole[..200], "it's cut short"),
      (whole.replace("Mara", "Sara"), "a part of it fails its checksum"),
      ([], "it isn't a Word document"),
      (storm.bytes, "it isn't a Word document"),
      ([0xd0, 0xcf, 0x11, 0xe0, 0xa1, 0xb1, 0x1a, 0xe1], "it needs a password"),
      (docx("<w:p>"), "a part of it is malformed"),
      (in_word(storm, ["&"]), "a part of it is malformed"),
    ]
    path = each("inbox/2.docx", "novel/1.docx")
    for (bytes, reason) in flawed {
      write_file(path, bytes)
      before = bytes_in(".")
      for command in ["save", "preview"] {
        expect_refusal("{command} novel inbox", "can't read the chapter {path}: {reason}")
      }

      expect bytes_in(".") == before
    }
  })
}

test "a master document is refused in either folder, even with text of its own" with scenarios {
  with_machine(() => {
    for path in ["novel/1.docx", "inbox/1.docx", "inbox/storm.docx"] {
      write_file(path, in_word(storm))
    }

    write_file("novel/1.notes", "Cut the rain.")
    body = each("", paragraph("She looked up.")) + tag("p", markup.subdocument)
    var parts = markup.parts_of(body, [])
    parts["word/_rels/document.xml.rels"] = markup.relationships_part(
      markup.relationship("subDocument", "storm.docx").replace("/>", ` TargetMode="External"/>`)
    )
    path = each("inbox/1.docx", "novel/2.docx")
    write_file(path, markup.packed(parts))
    before = bytes_in(".")
    for command in ["save", "save --partial", "preview"] {
      expect_refusal("{command} novel inbox", "can't read the chapter {path}: it has a subdocument")
    }

    expect bytes_in(".") == before
  })
}

test "a Word chapter that was only saved again isn't revised, but replaces hers" with scenarios {
  with_machine(() => {
    bold = "<w:r><w:rPr><w:b/></w:rPr><w:t>came in at dawn.</w:t></w:r>"
    body = tag("p", markup.run("The boat ") + bold) + "<w:p/>" + paragraph("Nobody was aboard.")
    write_file("novel/1.docx", in_word(boat))
    write_file("novel/2.docx", in_word(storm))
    write_file("inbox/1-boat.docx", docx(body))
    write_file("inbox/2.docx", in_word(storm.replace("lamp.", "lamp!")))
    expect_first_save("""
      2 chapters, 1 with unchanged text.

      Revised:
        2.docx (no paragraph reworded)

      Same text, in a changed file:
        1-boat.docx

      Renamed:
        1.docx -> 1-boat.docx

      """)
    expect bytes_in("novel") == bytes_in("inbox")
  })
}

test "her commented chapters are kept as notes, and only once" with scenarios {
  with_machine(() => {
    packing = each(Packing.stored, Packing.deflated)
    write_file("novel/1.docx", in_word(boat, ["Whose boat?"], packing))
    write_file("novel/1.notes.comments.docx", "From the last round.\n")
    write_file("novel/2.docx", in_word(storm, ["More rain."], packing))
    write_file("inbox/1.md", money)
    write_file("inbox/2.docx", in_word(boat + "\nIt was hers.", [], packing))
    before = bytes_in("novel")
    expect_first_save("""
      2 chapters, 0 with unchanged text.

      Added:
        1.md

      Cut:
        2.docx

      Revised:
        2.docx (1 paragraph new, 0 gone)

      Renamed:
        1.docx -> 2.docx

      Notes that followed their chapters:
        1.docx -> 2.notes.comments (2).docx
        1.notes.comments.docx -> 2.notes.comments.docx

      Notes kept separately:
        2.docx -> unplaced-notes/2.docx (its chapter was cut)

      """)

    var expected = bytes_in("inbox")
    expected["2.notes.comments (2).docx"] = before["1.docx"]
    expected["2.notes.comments.docx"] = before["1.notes.comments.docx"]
    expected["unplaced-notes"] = "/".bytes
    expected["unplaced-notes/2.docx"] = before["2.docx"]
    expect bytes_in("novel") == expected and bytes_in("novel.versions/1") == before
    expect_nothing_to_save()

    // Afterward it's an ordinary note.
    on_machine(() => io.rename("inbox/2.docx", "inbox/3.docx"))
    expect run_command("save novel inbox").exit_code == 0
    expect bytes_in("novel").get("3.notes.comments (2).docx") == before["1.docx"]
  })
}

test "no note is made if her comments come back" with scenarios {
  with_machine(() => {
    write_file("novel/1.docx", in_word(boat, ["Whose boat?"]))
    write_file("inbox/1.docx", in_word(boat, ["Hers.", "Whose boat?"]))
    expect_first_save(
      "1 chapter, 1 with unchanged text.\n\nSame text, in a changed file:\n  1.docx\n"
    )
    expect bytes_in("novel") == bytes_in("inbox")
  })
}

type Return = as_text | without_comments | with_one_comment | with_both_comments

test "each comment is in its chapter's match, in a note on that, or kept separately" (
  edits: [(Edit, Return, Bool); 3],
) with scenarios {
  set_time_limit(120s)
  with_machine(() => {
    var notes = Map<Text, List<u8>>(), lines = List<Text>()
    for number, (change, returned, has_earlier_round) in edits {
      (start, end) = ("Rain {number}.\n\nWind {number}.\n\n", "Calm {number}.")
      comments: List<Text> = ["Why?", "On {number}."]
      hers = in_word(start + end, comments)
      write_file("novel/{number}.docx", hers)

      stem = (number + 1) % 3
      text = match change {
        :keep => start + end
        :revise => start + "Snow {number}."
        :split => start
        :cut => "Something else, {number}."
      }

      if change is :split { write_file("inbox/{stem}b.md", end) }
      if returned is :as_text {
        write_file("inbox/{stem}.md", text)
      } else {
        write_file("inbox/{stem}.docx", in_word(text, comments[..Int(returned) - 1]))
      }

      is_matched = change is :keep | :revise
      place = if is_matched { "{stem}.notes.comments" } else { "unplaced-notes/{number}" }
      if has_earlier_round {
        was = if is_matched { "{number}.notes.comments" } else { place }
        write_file("novel/{was}.docx", "Earlier {number}.")
        notes["{place}.docx"] = "Earlier {number}.".bytes
      }

      if not (is_matched and returned is :with_both_comments) {
        path = if has_earlier_round { "{place} (2).docx" } else { "{place}.docx" }
        notes[path] = hers
        lines.push("  {number}.docx -> {path}")
      }

      if not is_matched { notes["unplaced-notes"] = "/".bytes }
    }

    summary = run_command("save novel inbox").stdout
    expect lines.all(line => summary.contains(line))
    var expected = bytes_in("inbox")
    for path, bytes in notes { expected[path] = bytes }
    expect bytes_in("novel") == expected
    expect_nothing_to_save()
  })
}

const sound = "The storm broke over the sound.\n\nWater stood in the bilge.\n\n"
  + "The mate would not turn back.\n"

const island = "The island smelled of tar.\n\nHer brother had sold the house.\n\n"
  + "She slept in the net loft.\n"

const winter =
  "Winter closed the harbour.\n\nA letter came with no stamp.\n\nShe burned it unread.\n"

const gull = "A gull followed them out.\n"
const bell = "The cook told of a drowned bell.\n"
const partial_save = "save --partial novel inbox"

fn with_three_chapters(scene: fn()) {
  with_machine(() => {
    write_files([("novel/1.md", ferry), ("novel/2.md", sound), ("novel/3.md", island)])
    scene()
  })
}

test "a partial save keeps the chapters that weren't sent, with their notes" with scenarios {
  with_three_chapters(() => {
    write_files([
      ("novel/1.notes", "Start later.\n"),
      ("novel/2.notes", "More fear.\n"),
      ("novel/3.md.notes", "Who bought it?\n"),
      ("inbox/2.md", "{sound}\n{gull}"),
    ])
    before = tree("novel")
    summary = """
      3 chapters, 2 with unchanged text.

      Not sent, and kept:
        1.md
        3.md

      Revised:
        2.md (1 paragraph new, 0 gone)

      """
    expect_first_save(summary, partial_save)
    var expected = copy before
    expected["2.md"] = "{sound}\n{gull}"
    expect tree("novel") == expected and tree("novel.versions/1") == before

    saved = tree(".")
    expect_nothing_to_save(partial_save)
    expect run_command("preview novel inbox") == CommandResult {
      stdout: """
        1 chapter, 1 with unchanged text.

        Cut:
          1.md
          3.md

        Notes kept separately:
          1.notes -> unplaced-notes/1.notes (its chapter was cut)
          3.md.notes -> unplaced-notes/3.md.notes (its chapter was cut)

        """,
    }

    expect tree(".") == saved
  })
}

test "a partial preview describes the whole book" with scenarios {
  with_three_chapters(() => {
    write_files([
      ("novel/10.md", winter),
      ("novel/1.notes", "Better as a flashback?\n"),
      ("novel/10.notes", "Good ending.\n"),
      ("inbox/2a.md", "{gull}\n{bell}"),
      ("inbox/5.md", ferry),
    ])
    before = tree(".")
    expect run_command("preview --partial novel inbox") == CommandResult {
      stdout: """
        5 chapters, 4 with unchanged text.

        Added:
          2a.md

        Not sent, and kept:
          2.md
          3.md
          10.md

        Moved:
          5.md, from position 1 to 4

        Renamed:
          1.md -> 5.md

        Notes that followed their chapters:
          1.notes -> 5.notes

        """,
    }

    expect tree(".") == before
  })
}

test "a rewritten chapter and an uncertain one go, even in a partial save" with scenarios {
  with_three_chapters(() => {
    write_files([
      ("novel/3.md", "{island}\n{winter}"),
      ("novel/1.notes", "Start again.\n"),
      ("novel/2.notes", "More fear.\n"),
      ("novel/3.notes", "Too long.\n"),
      ("inbox/1.md", "It began with a debt.\n\nThe bank wrote twice.\n"),
      ("inbox/3a.md", island),
      ("inbox/3b.md", winter),
    ])
    summary = """
      4 chapters, 1 with unchanged text.

      Added:
        1.md

      Cut:
        1.md

      Not sent, and kept:
        2.md

      Uncertain:
        3.md shares paragraphs with 3a.md, 3b.md

      Notes kept separately:
        1.notes -> unplaced-notes/1.notes (its chapter was cut)
        3.notes -> unplaced-notes/3.notes (its chapter's match is uncertain)

      """
    expect_first_save(summary, partial_save)
    var expected = tree("inbox")
    expected["2.md"] = sound
    expected["2.notes"] = "More fear.\n"
    expected["unplaced-notes"] = "/"
    expected["unplaced-notes/1.notes"] = "Start again.\n"
    expected["unplaced-notes/3.notes"] = "Too long.\n"
    expect tree("novel") == expected
  })
}

test "a kept chapter doesn't become a note, whatever its name or comments" with scenarios {
  with_machine(() => {
    write_file("novel/1.docx", in_word(ferry, ["Start later."], :stored))
    write_file("novel/2.docx", in_word(sound, ["More fear."], :stored))
    write_files([
      ("novel/2-notes.md", "Ask about the tides.\n"),
      ("novel/10 editors.txt", "Try the small presses first.\n"),
      ("novel/contract.pdf", "Signed.\n"),
      ("inbox/1.md", "{ferry}\n{gull}"),
      ("inbox/letter.txt", "Only the opening this time.\n"),
    ])
    before = bytes_in("novel")
    summary = """
      4 chapters, 3 with unchanged text.

      Not sent, and kept:
        2.docx
        2-notes.md
        10 editors.txt

      Revised:
        1.md (1 paragraph new, 0 gone)

      Renamed:
        1.docx -> 1.md

      Notes that followed their chapters:
        1.docx -> 1.notes.comments.docx

      Other files from the revision:
        letter.txt

      Carried over unchanged:
        contract.pdf

      """
    expect_first_save(summary, partial_save)
    var expected = bytes_in("inbox")
    for name, bytes in before {
      expected[name.replace("1.docx", "1.notes.comments.docx")] = bytes
    }

    expect bytes_in("novel") == expected
  })
}

test "a partial revision is refused if the author has renumbered" with scenarios {
  with_three_chapters(() => {
    write_files([
      ("novel/3.notes", "Who bought it?\n"),
      ("inbox/2.md", "{gull}\n{bell}"),
      ("inbox/3.md", sound),
    ])
    before = tree(".")
    expect_refusal("{each("save", "preview")} --partial novel inbox", "the revision's 3.md")
    expect tree(".") == before
  })
}

test "a partial revision with no chapter is refused" with scenarios {
  with_machine(() => {
    write_files([
      ("novel/1.md", ferry),
      ("novel/1.notes", "Start later.\n"),
      ("inbox/letter.txt", "The chapters will follow.\n"),
    ])
    before = tree(".")
    expect_refusal(partial_save, "has no chapters")
    expect tree(".") == before
  })
}

test "a kept chapter's note is kept separately if it would fit a sent chapter too" with scenarios {
  with_three_chapters(() => {
    write_files([
      ("novel/1.notes", "Start later."),
      ("novel/1.md.notes", "Whose ferry?"),
      ("novel/2.notes", "More fear."),
      ("inbox/1.txt", sound),
    ])
    expect run_command(partial_save).stdout.contains("""
      Notes kept separately:
        1.notes -> unplaced-notes/1.notes (two chapters' names differ only in their extensions)
        2.notes -> unplaced-notes/2.notes (two chapters' names differ only in their extensions)
      """)
    expect files_in("novel") == Map.of_pairs([
      ("1.md", ferry),
      ("1.md.notes", "Whose ferry?"),
      ("1.txt", sound),
      ("3.md", island),
      ("unplaced-notes/1.notes", "Start later."),
      ("unplaced-notes/2.notes", "More fear."),
    ])
  })
}

test "the author's folder arrives even if it's named like a kept chapter" with scenarios {
  with_three_chapters(() => {
    write_files([("inbox/1.md", ferry), ("inbox/3.md/map.png", "PNG")])
    expect run_command(partial_save).stdout.contains("  3.md -> from-revision/3.md\n")
    expect read_file("novel/3.md") == island
    expect read_file("novel/from-revision/3.md/map.png") == "PNG"
    expect_nothing_to_save(partial_save)
  })
}

type Sending = nothing | same | revised | halves | new_text
type Number = Int where 0 <= it <= 6

// The test plays the author, who sends something for each chapter under any number that's free.
test "a partial save is a whole one in which the unsent chapters came back untouched" (
  sendings: [(Sending, Number); 5],
) with scenarios {
  set_time_limit(120s)
  with_machine(() => {
    var sent = Map.of_pairs([(Text("epilogue.md"), Text("The end."))])
    var matches = Set<Text>(), unrelated = List<Int>()
    for at, (drawn, number) in sendings {
      (start, end) = ("Rain {at}.\n\nWind {at}.\n\n", "Calm {at}.\n")
      for folder in ["novel", "whole/novel"] {
        write_file("{folder}/{at}.md", start + end)
        write_file("{folder}/{at}.notes", "On {at}.")
      }

      name = "{number}.md"
      sending = if sent.has(name) { Sending.nothing } else { drawn }
      match sending {
        :nothing => {}
        :same => sent[name] = start + end
        :revised => sent[name] = "{start}Snow {at}."
        :halves => {
          sent[name] = start
          sent["{number}b.md"] = end
        }
        :new_text => sent[name] = "Something else, {at}."
      }

      if sending is :same | :revised { matches.add(name) }
      if sending is :nothing | :new_text { unrelated.push(at) }
    }

    for name, text in sent {
      for folder in ["inbox", "whole/inbox"] { write_file("{folder}/{name}", text) }
    }

    before = tree("novel")
    if unrelated.first_where(at => matches.has("{at}.md")) is some(at) {
      expect_refusal(partial_save, "the revision's {at}.md")
      expect tree("novel") == before
      return
    }

    result = run_command(partial_save)
    after = tree("novel")
    var listed = ""
    for at in unrelated.filter(at => not sent.has("{at}.md")) {
      expect after.get("{at}.md") == before["{at}.md"] and after.get("{at}.notes") == "On {at}."
      write_file("whole/inbox/{at}.md", before["{at}.md"])
      listed += "  {at}.md\n"
    }

    section: Text = if listed == "" { "" } else { "\nNot sent, and kept:\n{listed}" }
    expect result.exit_code == 0 and result.stdout.contains(section)
    expect result.stdout.replace("\nNot sent, and kept:\n{listed}", "")
      == run_command("save whole/novel whole/inbox").stdout
    expect after == tree("whole/novel") and tree("novel.versions/1") == before
    expect_nothing_to_save(partial_save)
  })
}

test "whatever fails in a partial save, the whole book is left" with scenarios {
  set_time_limit(120s)
  with_three_chapters(() => {
    write_file("inbox/4.md", sound)
    before = tree("novel")
    exit_code = simulate(() => run_command(partial_save).exit_code)
    expect run_command("recover novel").exit_code == 0
    if exit_code == 0 or tree("novel") != before {
      expect tree("novel") == Map.of_pairs([("1.md", ferry), ("3.md", island), ("4.md", sound)])
      expect tree("novel.versions/1") == before
    }
  })
}

test "two partial saves at once act as if one ran after the other" with scenarios {
  set_time_limit(120s)
  with_three_chapters(() => {
    write_files([("inbox/1.md", "{ferry}\n{gull}"), ("other/3.md", "{island}\n{bell}")])
    check_concurrent(partial_save, "save --partial novel other")
  })
}

test "a retitled chapter with indented dialogue isn't there twice after a partial save"
    with scenarios {
  with_machine(() => {
    indented = "  \"Who is it?\"\n  Nobody answered, and the\nrain went on.\n"
      + "  \"Come in.\"\n  The door opened, and a\nman stood there.\n"
    spaced = "\"Who is it?\"\n\nNobody answered, and the rain went on.\n\n"
      + "\"Come in.\"\n\nThe door opened, and a man stood there.\n"
    write_files([
      ("novel/1-door.txt", indented),
      ("novel/1-door.notes", "Who is he?"),
      ("novel/2.txt", "They met.\n"),
      ("inbox/1-the-door.txt", spaced),
    ])
    summary = """
      2 chapters, 1 with unchanged text.

      Not sent, and kept:
        2.txt

      Revised:
        1-the-door.txt (no paragraph reworded)

      Renamed:
        1-door.txt -> 1-the-door.txt

      Notes that followed their chapters:
        1-door.notes -> 1-the-door.notes

      """
    expect_first_save(summary, partial_save)
    expect tree("novel") == Map.of_pairs([
      ("1-the-door.notes", "Who is he?"),
      ("1-the-door.txt", spaced),
      ("2.txt", "They met.\n"),
    ])
  })
}

test "a save that runs out of room changes nothing" with scenarios {
  with_novel(() => {
    before = tree("novel")
    main_host().edit_disk(disk => { disk.free_bytes = 80 })
    expect_refusal("save novel inbox", "full")
    expect tree("novel") == before and tree("novel.versions").is_empty()
  })
}

test "a save that can't copy one of her files changes nothing" with scenarios {
  with_novel(() => {
    write_file("novel/legal/scan.pdf", "x".repeat(10_000))
    before = tree("novel")
    if each(true, false) {
      main_host().edit_disk(disk => { disk.free_bytes = 5_000 })
      expect_refusal("save novel inbox", "full")
    } else {
      on_machine(() => file_details.chmod("novel/legal/scan.pdf", 0o200))
      expect_refusal("save novel inbox", "denied")
      on_machine(() => file_details.chmod("novel/legal/scan.pdf", 0o600))
    }

    expect tree("novel") == before and tree("novel.versions").is_empty()
  })
}

// Recovers, and checks that the folder holds one whole submission, and that a save can still
// finish.
fn expect_recoverable(before: Map<Text, Text>) {
  expect run_command("recover novel").exit_code == 0
  if tree("novel") != before {
    expect tree("novel") == revised_novel() and tree("novel.versions/1") == before
  }

  expect run_command("save novel inbox").exit_code == 0
  power_loss()
  expect tree("novel") == revised_novel() and tree("novel.versions/1") == before
  expect read_file("novel.versions/1-summary.txt") == novel_summary
  expect tree("novel.versions").size == before.size + 2
}

test "whatever fails in a save or its recovery, one whole submission is left" with scenarios {
  set_time_limit(120s)
  with_novel(() => {
    before = tree("novel")
    exit_code = simulate(() => {
      result = run_command("save novel inbox")
      if result.exit_code != 0 { _ = run_command("recover novel") }
      result.exit_code
    })

    if exit_code == 0 { expect tree("novel") == revised_novel() }
    expect_recoverable(before)
  })
}

test "a kill or a power cut at any file operation leaves one whole submission" with scenarios {
  set_time_limit(120s)
  with_novel(() => {
    before = tree("novel")
    loses_power = each(false, true)
    _ = interrupt("save novel inbox", () => if loses_power {
      power_loss()
    } else {
      scenarios.kill()
    })

    expect_recoverable(before)
  })
}

// `outcome` is none if she didn't get to make her edit.
data EditedSave<T> { is_saved: Bool, outcome: T? }

// Tries an edit of hers at each moment of a save of the novel, which either lands or backs out.
fn edit_during_save<T: Owned>(make_edit: concurrent fn() -> T) -> EditedSave<T> {
  (result, outcome) = interrupt("save novel inbox", () => {
    // In the gap, her editor finds no folder to save in, and tells her so.
    if read_file("novel/legal/contract.pdf") is none { none } else { some(make_edit()) }
  })

  if result.exit_code != 0 {
    expect result.stderr.contains("changed") and tree("novel.versions").is_empty()
  }

  EditedSave { is_saved: result.exit_code == 0, outcome: outcome else none }
}

test "a file that she saves during a save is never left behind" with scenarios {
  set_time_limit(120s)
  with_novel(() => {
    path = each("novel/2-storm.notes.md", "novel/legal/offer.txt")
    save = edit_during_save(() => {
      write_file(path, "A second thought.")

      // Only a note that's saved before the swap can follow its chapter.
      is_swapped = read_file("novel/3-gale.md") is not none
      if is_swapped { Text(path) } else { path.replace("2-storm", "3-gale") }
    })

    if not save.is_saved { expect run_command("save novel inbox").exit_code == 0 }
    if save.outcome is some(place) { expect read_file(place) == "A second thought." }
  })
}

fn expect_stays_private(path: Path, private_mode: Int) {
  save = edit_during_save(() => {
    scenarios.wait(1s)
    on_machine(() => file_details.chmod(path, private_mode))
  })

  if save.outcome is not none { expect mode(path) == private_mode }
}

test "a file that she makes private during a save stays private" with scenarios {
  set_time_limit(120s)
  with_novel(() => {
    expect_stays_private("novel/legal/contract.pdf", 0o600)
    expect tree("novel/legal").keys() == ["contract.pdf"]
  })
}

test "a folder that she makes private during a save stays private" with scenarios {
  set_time_limit(120s)
  with_novel(() => expect_stays_private("novel/legal", 0o700))
}

test "a link that she replaces with a file during a save isn't shared between versions"
    with scenarios {
  set_time_limit(120s)
  with_novel(() => {
    make_links([("novel/shortcut", "legal")])
    save = edit_during_save(() => {
      on_machine(() => io.remove("novel/shortcut"))
      write_file("novel/shortcut", "A file now.")
    })

    if save.is_saved and save.outcome is not none {
      on_machine(() => overwrite("novel/shortcut", "Edited."))
      expect read_file("novel.versions/1/shortcut") != "Edited."
    }
  })
}

test "a revision that's still arriving is never saved as a mix" with scenarios {
  set_time_limit(120s)
  with_novel(() => {
    before = tree("novel")
    (result, _) = interrupt("save novel inbox", () => {
      for name in ["1-crossing.md", "4-home.md"] { write_file("inbox/{name}", "Later.") }
    })

    if result.exit_code == 0 {
      expect (read_file("novel/1-crossing.md") == "Later.")
        == (read_file("novel/4-home.md") == "Later.")
    } else {
      expect tree("novel") == before
    }
  })
}

test "two commands at once act as if one ran after the other" with scenarios {
  set_time_limit(120s)
  with_novel(() => {
    write_file("other/1-storm.md", prose("def"))
    check_concurrent(
      "save novel inbox",
      each("save novel other", "recover novel", "preview novel other"),
    )
  })
}

// `series` is a book, with another inside it. Their revisions are `outer` and `inner`.
fn with_series(book: Path, scene: fn()) {
  with_machine(() => {
    write_files([("series/1.md", boat), ("outer/1.md", ferry), ("inner/1.md", money)])
    write_file("{book.display()}/1.md", storm)
    scene()
  })
}

fn expect_landed_or_untouched(book: Path, inner: Int, outer: Int) {
  expect (inner, outer) is (0, 0) | (0, 1) | (1, 0)
  expect tree(book) == Map.of_pairs([("1.md", if inner == 0 { money } else { storm })])
  expect read_file("series/1.md") == if outer == 0 { ferry } else { boat }
}

table Nesting | book: Str         | given: Str {
  next_level  | "series/book"     | "series/book"
  deep        | "series/a/b/book" | "/here/series/a/b/book"
  by_link     | "series/a/book"   | "alias/book"
}

test "a save lands in the folder that was named, whenever the one around it is saved"
    with scenarios {
  set_time_limit(120s)
  nesting = each(Nesting.all)
  book = system.any_path(nesting.book)
  with_series(book, () => {
    make_links([("alias", "series/a")])
    var first = "save {nesting.given} inner", second = "save series outer"
    is_outer_first = each(false, true)
    if is_outer_first { swap(edit first, edit second) }

    (result, meanwhile) = interrupt(first, pause: 1s, () => run_command(second).exit_code)
    (paused, other) = (result.exit_code, meanwhile else return)
    (inner, outer) = if is_outer_first { (other, paused) } else { (paused, other) }
    expect_landed_or_untouched(book, inner, outer)
  })
}

test "a save backs out if a folder around it is moved, though no lock could be taken"
    with scenarios {
  set_time_limit(120s)
  with_series("series/book", () => {
    on_machine(() => file_details.chmod("/here", 0o300))
    (result, was_still_old) = interrupt("save series/book inner", () => {
      on_machine(() => io.rename("series", "moved", durable: false))
      read_file("moved/book/1.md") == storm
    })

    if was_still_old is none { expect result.exit_code == 0 }
    if was_still_old == true { expect result.exit_code == 1 }
    if result.exit_code != 0 { expect tree("moved/book") == Map.of_pairs([("1.md", storm)]) }
  })
}

test "recovery undoes a save that was still building" with scenarios {
  with_novel(() => {
    before = tree("novel")
    write_file("novel.versions/1-replacement/1-crossing.md", "This is par")
    expect_refusal("preview novel inbox", "run `manuscript recover`")
    expect run_command("recover novel").stdout.starts_with("Cleared away")
    expect tree("novel") == before and tree("novel.versions").is_empty()
    expect run_command("recover novel") == CommandResult { stdout: "There's nothing to recover.\n" }
  })
}

fn leave_gap() {
  write_file("poems.versions/7/1.md", "Old.")
  write_file("poems.versions/7-replacement/1.md", "New.")
  write_file("poems.versions/7-summary.txt", "1 chapter.\n")
}

test "recovery finishes a save that stopped between its renames" with scenarios {
  with_novel(() => {
    leave_gap()
    is_recreated_empty = each(false, true)
    if is_recreated_empty {
      main_host().edit_disk(disk => { disk.folders["poems"] = true })
    }

    expect run_command("recover poems/").stdout
      == "Finished an interrupted save.\n1 chapter.\n\nThe previous submission is in poems.versions/7\n"
    expect read_file("poems/1.md") == "New." and read_file("poems.versions/7/1.md") == "Old."
  })
}

test "a save first finishes the one that was interrupted, and keeps both earlier submissions"
    with scenarios {
  with_novel(() => {
    leave_gap()
    result = run_command("save poems inbox")
    expect result.exit_code == 0 and result.stdout.starts_with("Finished an interrupted save.")
    expect tree("poems") == tree("inbox")
    expect read_file("poems.versions/7/1.md") == "Old."
    expect read_file("poems.versions/8/1.md") == "New."
  })
}

test "recovery finishes a save whose summary is gone" with scenarios {
  with_novel(() => {
    leave_gap()
    scenarios.remove_file("poems.versions/7-summary.txt")
    expect run_command("recover poems").stdout.contains("Its summary has been removed.")
    expect read_file("poems/1.md") == "New."
  })
}

test "recovery finishes a save whose summary isn't UTF-8" with scenarios {
  with_novel(() => {
    leave_gap()
    write_file("poems.versions/7-summary.txt", [0xe9])
    expect run_command("recover poems").exit_code == 0
    expect read_file("poems/1.md") == "New."
  })
}

test "recovery touches nothing if someone else has made or removed the folder" with scenarios {
  with_novel(() => {
    leave_gap()
    write_file("poems/1.notes", "Saved by an editor during the gap.")
    write_file("essays.versions/1-replacement/1.md", "The only copy.")
    before = tree(".")
    expect_refusal("recover poems", "has appeared")
    expect_refusal("recover essays", "has been moved")
    expect_refusal("recover nowhere", "no such file or folder")
    expect tree(".") == before
  })
}

test "the folder has to be given by its own name" with scenarios {
  with_novel(() => {
    make_links([("link", "novel")])
    expect_refusal("recover {each("link", "link/", ".", "novel/legal/..")}", "by its own name")
  })
}

test "a wrong command line exits with 2" with scenarios {
  with_novel(() => {
    expect run_command("preview novel").exit_code == 2
    expect run_command("recover --partial novel").exit_code == 2
    expect run_command("--help").stdout.contains("usage")
  })
}

test "a reader that goes away ends the tool with 141" with scenarios {
  with_novel(() => {
    process = start_command("preview novel inbox")
    process.close_output()
    expect process.wait_for_exit(1m) == 141
  })
}
