// Word chapters, and her margin comments in them.
import io
import server/scenarios { CommandResult, run_command, write_file }
import ../main { with_machine }
import ../word/archives { Packing }
import ../word/markup { deleted_break, docx, paragraph, style, tag }
import ./books { Edit, boat, in_word, money, storm }
import ./machine {
  bytes_in, expect_first_save, expect_nothing_to_save, expect_refusal, on_machine, write_files,
}

test "Word chapters match text ones, and no other Word file is opened" with scenarios {
  with_machine(() => {
    write_files([
      ("novel/1.md", boat),
      ("novel/2.md", storm + "\nSalt & rope.\n"),
      ("novel/1.md.notes", "Whose boat?\n"),
      ("novel/2.notes.docx", "Never opened.\n"),
      ("novel/contract.docx", "Never opened.\n"),
    ])
    packing = each(Packing.stored, Packing.deflated)
    divided = markup.run("The storm bro")
      + "<w:r><w:rPr><w:i/></w:rPr><w:t>ke over</w:t></w:r><w:r><w:br/></w:r>"
      + markup.run("the harbour.")
    body = paragraph("The Storm", style("Heading1"))
      + tag("p", divided)
      + tag("tbl", tag("tr", tag("tc", paragraph("Mara lit the lamp."))))
      + paragraph("&#83;alt &amp; rope.")
    write_file("inbox/1.docx", docx(body, packing: packing))
    write_file("inbox/2.DOCX", in_word(boat, packing: packing))
    expect_first_save("""
      2 chapters, 0 with unchanged text.

      Moved:
        2.DOCX, from position 1 to 2

      Revised:
        2.DOCX (no paragraph reworded)
        1.docx (no paragraph reworded)

      Renamed:
        1.md -> 2.DOCX
        2.md -> 1.docx

      Notes that followed their chapters:
        1.md.notes -> 2.DOCX.notes
        2.notes.docx -> 1.notes.docx

      Carried over unchanged:
        contract.docx

      """)

    var expected = bytes_in("inbox")
    expected["2.DOCX.notes"] = "Whose boat?\n".bytes
    expected["1.notes.docx"] = "Never opened.\n".bytes
    expected["contract.docx"] = "Never opened.\n".bytes
    expect bytes_in("novel") == expected
  })
}

test "a Word chapter is matched as if its tracked changes were accepted" with scenarios {
  with_machine(() => {
    box = tag("r", tag("pict", tag("txbxContent", paragraph("A map goes here."))))
    edited = markup.field(tag("r", tag("instrText", "REF heroine")), markup.run("Mara"))
      + tag("del", tag("r", tag("delText", " dropped")))
      + tag("ins", markup.run(" lit"))
      + markup.run(" the lamp.")
      + tag("moveFrom", markup.run(" She waited."))
    body = paragraph("The storm broke ", deleted_break)
      + tag("p", markup.run("over the harbour.") + box)
      + tag("p", edited)
      + tag("p", tag("pPr", deleted_break) + tag("del", tag("r", tag("delText", "It went out."))))
      + tag("p", tag("moveTo", markup.run("She waited.")))
    write_file("novel/1.md", storm + "\nIt went out.\n")
    write_file("inbox/1.docx", docx(body, packing: each(Packing.stored, Packing.deflated)))
    expect run_command("preview novel inbox") == CommandResult {
      stdout: """
        1 chapter, 0 with unchanged text.

        Revised:
          1.docx (1 paragraph new, 1 gone)

        Renamed:
          1.md -> 1.docx

        """,
    }
  })
}

test "a heading whose style has a translated ID counts as prose" with scenarios {
  with_machine(() => {
    (id, change) = each(("Heading1", "no paragraph reworded"), ("berschrift1", "1 paragraph new"))
    write_file("novel/1.docx", docx(paragraph("Rain fell.")))
    write_file("inbox/1.docx", docx(paragraph("Eins", style(id)) + paragraph("Rain fell.")))
    expect run_command("preview novel inbox").stdout.contains("Revised:\n  1.docx ({change}")
  })
}

test "a Word chapter that was only saved again isn't revised, but replaces hers" with scenarios {
  with_machine(() => {
    bold = "<w:r><w:rPr><w:b/></w:rPr><w:t>came in at dawn.</w:t></w:r>"
    body = tag("p", markup.run("The boat ") + bold) + "<w:p/>" + paragraph("Nobody was aboard.")
    write_file("novel/1.docx", in_word(boat))
    write_file("novel/2.docx", in_word(storm))
    write_file("inbox/1-boat.docx", docx(body))
    write_file("inbox/2.docx", in_word(storm.replace("lamp.", "lamp!")))
    expect_first_save("""
      2 chapters, 1 with unchanged text.

      Revised:
        2.docx (no paragraph reworded)

      Same text, in a changed file:
        1-boat.docx

      Renamed:
        1.docx -> 1-boat.docx

      """)
    expect bytes_in("novel") == bytes_in("inbox")
  })
}

test "a Word chapter that can't be read is refused, in either folder" with scenarios {
  with_machine(() => {
    write_files([
      ("novel/1.md", boat),
      ("novel/2.md", storm),
      ("novel/2.notes", "More rain.\n"),
      ("inbox/1.md", boat),
    ])
    whole = in_word(storm, packing: :stored)
    flawed: List<(List<u8>, Str)> = [
      (whole[..200], "it's cut short"),
      (whole.replace("Mara", "Sara"), "a part of it fails its checksum"),
      ([], "it isn't a Word document"),
      (storm.bytes, "it isn't a Word document"),
      ([0xd0, 0xcf, 0x11, 0xe0, 0xa1, 0xb1, 0x1a, 0xe1], "it needs a password"),
      (docx("<w:p>"), "a part of it is malformed"),
      (in_word(storm, ["&"]), "a part of it is malformed"),
    ]
    path = each("inbox/2.docx", "novel/1.docx")
    for (bytes, reason) in flawed {
      write_file(path, bytes)
      before = bytes_in(".")
      for command in ["save", "preview"] {
        expect_refusal("{command} novel inbox", "can't read the chapter {path}: {reason}")
      }

      expect bytes_in(".") == before
    }
  })
}

test "a master document is refused in either folder, even with text of its own" with scenarios {
  with_machine(() => {
    for path in ["novel/1.docx", "inbox/1.docx", "inbox/storm.docx"] {
      write_file(path, in_word(storm))
    }

    write_file("novel/1.notes", "Cut the rain.")
    body = each("", paragraph("She looked up.")) + tag("p", markup.subdocument)
    var parts = markup.parts_of(body, [])
    parts["word/_rels/document.xml.rels"] = markup.relationships_part(
      markup.relationship("subDocument", "storm.docx").replace("/>", ` TargetMode="External"/>`)
    )
    path = each("inbox/1.docx", "novel/2.docx")
    write_file(path, markup.packed(parts))
    before = bytes_in(".")
    for command in ["save", "save --partial", "preview"] {
      expect_refusal("{command} novel inbox", "can't read the chapter {path}: it has a subdocument")
    }

    expect bytes_in(".") == before
  })
}

test "her commented chapters are kept as notes, and only once" with scenarios {
  with_machine(() => {
    packing = each(Packing.stored, Packing.deflated)
    write_file("novel/1.docx", in_word(boat, ["Whose boat?"], packing))
    write_file("novel/1.notes.comments.docx", "From the last round.\n")
    write_file("novel/2.docx", in_word(storm, ["More rain."], packing))
    write_file("inbox/1.md", money)
    write_file("inbox/2.docx", in_word(boat + "\nIt was hers.", [], packing))
    before = bytes_in("novel")
    expect_first_save("""
      2 chapters, 0 with unchanged text.

      Added:
        1.md

      Cut:
        2.docx

      Revised:
        2.docx (1 paragraph new, 0 gone)

      Renamed:
        1.docx -> 2.docx

      Notes that followed their chapters:
        1.docx -> 2.notes.comments (2).docx
        1.notes.comments.docx -> 2.notes.comments.docx

      Notes kept separately:
        2.docx -> unplaced-notes/2.docx (its chapter was cut)

      """)

    var expected = bytes_in("inbox")
    expected["2.notes.comments (2).docx"] = before["1.docx"]
    expected["2.notes.comments.docx"] = before["1.notes.comments.docx"]
    expected["unplaced-notes"] = "/".bytes
    expected["unplaced-notes/2.docx"] = before["2.docx"]
    expect bytes_in("novel") == expected and bytes_in("novel.versions/1") == before
    expect_nothing_to_save()

    // Afterward it's an ordinary note.
    on_machine(() => io.rename("inbox/2.docx", "inbox/3.docx"))
    expect run_command("save novel inbox").exit_code == 0
    expect bytes_in("novel").get("3.notes.comments (2).docx") == before["1.docx"]
  })
}

test "no note is made if her comments come back" with scenarios {
  with_machine(() => {
    write_file("novel/1.docx", in_word(boat, ["Whose boat?"]))
    write_file("inbox/1.docx", in_word(boat, ["Hers.", "Whose boat?"]))
    expect_first_save(
      "1 chapter, 1 with unchanged text.\n\nSame text, in a changed file:\n  1.docx\n"
    )
    expect bytes_in("novel") == bytes_in("inbox")
  })
}

type Return = as_text | without_comments | with_one_comment | with_both_comments

test "each comment is in its chapter's match, in a note on that, or kept separately" (
  edits: [(Edit, Return, Bool); 3],
) with scenarios {
  set_time_limit(120s)
  with_machine(() => {
    var notes = Map<Text, List<u8>>(), lines = List<Text>()
    for number, (change, returned, has_earlier_round) in edits {
      (start, end) = ("Rain {number}.\n\nWind {number}.\n\n", "Calm {number}.")
      comments: List<Text> = ["Why?", "On {number}."]
      hers = in_word(start + end, comments)
      write_file("novel/{number}.docx", hers)

      stem = (number + 1) % 3
      text = match change {
        :keep => start + end
        :revise => start + "Snow {number}."
        :split => start
        :cut => "Something else, {number}."
      }

      if change is :split { write_file("inbox/{stem}b.md", end) }
      if returned is :as_text {
        write_file("inbox/{stem}.md", text)
      } else {
        write_file("inbox/{stem}.docx", in_word(text, comments[..Int(returned) - 1]))
      }

      is_matched = change is :keep | :revise
      place = if is_matched { "{stem}.notes.comments" } else { "unplaced-notes/{number}" }
      if has_earlier_round {
        was = if is_matched { "{number}.notes.comments" } else { place }
        write_file("novel/{was}.docx", "Earlier {number}.")
        notes["{place}.docx"] = "Earlier {number}.".bytes
      }

      if not (is_matched and returned is :with_both_comments) {
        path = if has_earlier_round { "{place} (2).docx" } else { "{place}.docx" }
        notes[path] = hers
        lines.push("  {number}.docx -> {path}")
      }

      if not is_matched { notes["unplaced-notes"] = "/".bytes }
    }

    summary = run_command("save novel inbox").stdout
    expect lines.all(line => summary.contains(line))
    var expected = bytes_in("inbox")
    for path, bytes in notes { expected[path] = bytes }
    expect bytes_in("novel") == expected
    expect_nothing_to_save()
  })
}
