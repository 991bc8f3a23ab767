// These tests run the real main on a simulated machine.
import system
import server/scenarios {
  CommandResult, check_concurrent, main_host, power_loss, read_file, run_command, start_command,
  write_file,
}
import ./end_to_end/books {
  boat, ferry, in_word, money, novel_summary, revised_novel, storm, with_novel,
}
import ./end_to_end/machine {
  bytes_in, expect_first_save, expect_nothing_to_save, expect_refusal, files_in, interrupt,
  make_links, mode, on_machine, overwrite, tree, write_files,
}
import ./samples { prose }

// Only this file can name `main`.
pub fn with_machine(scene: fn()) { scenarios.run(main, autostart: false, scene) }

const sound = "The storm broke over the sound.\n\nWater stood in the bilge.\n\n"
  + "The mate would not turn back.\n"

const island = "The island smelled of tar.\n\nHer brother had sold the house.\n\n"
  + "She slept in the net loft.\n"

const winter =
  "Winter closed the harbour.\n\nA letter came with no stamp.\n\nShe burned it unread.\n"

const gull = "A gull followed them out.\n"
const bell = "The cook told of a drowned bell.\n"
const partial_save = "save --partial novel inbox"

fn with_three_chapters(scene: fn()) {
  with_machine(() => {
    write_files([("novel/1.md", ferry), ("novel/2.md", sound), ("novel/3.md", island)])
    scene()
  })
}

test "a partial save keeps the chapters that weren't sent, with their notes" with scenarios {
  with_three_chapters(() => {
    write_files([
      ("novel/1.notes", "Start later.\n"),
      ("novel/2.notes", "More fear.\n"),
      ("novel/3.md.notes", "Who bought it?\n"),
      ("inbox/2.md", "{sound}\n{gull}"),
    ])
    before = tree("novel")
    summary = """
      3 chapters, 2 with unchanged text.

      Not sent, and kept:
        1.md
        3.md

      Revised:
        2.md (1 paragraph new, 0 gone)

      """
    expect_first_save(summary, partial_save)
    var expected = copy before
    expected["2.md"] = "{sound}\n{gull}"
    expect tree("novel") == expected and tree("novel.versions/1") == before

    saved = tree(".")
    expect_nothing_to_save(partial_save)
    expect run_command("preview novel inbox") == CommandResult {
      stdout: """
        1 chapter, 1 with unchanged text.

        Cut:
          1.md
          3.md

        Notes kept separately:
          1.notes -> unplaced-notes/1.notes (its chapter was cut)
          3.md.notes -> unplaced-notes/3.md.notes (its chapter was cut)

        """,
    }

    expect tree(".") == saved
  })
}

test "a partial preview describes the whole book" with scenarios {
  with_three_chapters(() => {
    write_files([
      ("novel/10.md", winter),
      ("novel/1.notes", "Better as a flashback?\n"),
      ("novel/10.notes", "Good ending.\n"),
      ("inbox/2a.md", "{gull}\n{bell}"),
      ("inbox/5.md", ferry),
    ])
    before = tree(".")
    expect run_command("preview --partial novel inbox") == CommandResult {
      stdout: """
        5 chapters, 4 with unchanged text.

        Added:
          2a.md

        Not sent, and kept:
          2.md
          3.md
          10.md

        Moved:
          5.md, from position 1 to 4

        Renamed:
          1.md -> 5.md

        Notes that followed their chapters:
          1.notes -> 5.notes

        """,
    }

    expect tree(".") == before
  })
}

test "a rewritten chapter and an uncertain one go, even in a partial save" with scenarios {
  with_three_chapters(() => {
    write_files([
      ("novel/3.md", "{island}\n{winter}"),
      ("novel/1.notes", "Start again.\n"),
      ("novel/2.notes", "More fear.\n"),
      ("novel/3.notes", "Too long.\n"),
      ("inbox/1.md", "It began with a debt.\n\nThe bank wrote twice.\n"),
      ("inbox/3a.md", island),
      ("inbox/3b.md", winter),
    ])
    summary = """
      4 chapters, 1 with unchanged text.

      Added:
        1.md

      Cut:
        1.md

      Not sent, and kept:
        2.md

      Uncertain:
        3.md shares paragraphs with 3a.md, 3b.md

      Notes kept separately:
        1.notes -> unplaced-notes/1.notes (its chapter was cut)
        3.notes -> unplaced-notes/3.notes (its chapter's match is uncertain)

      """
    expect_first_save(summary, partial_save)
    var expected = tree("inbox")
    expected["2.md"] = sound
    expected["2.notes"] = "More fear.\n"
    expected["unplaced-notes"] = "/"
    expected["unplaced-notes/1.notes"] = "Start again.\n"
    expected["unplaced-notes/3.notes"] = "Too long.\n"
    expect tree("novel") == expected
  })
}

test "a kept chapter doesn't become a note, whatever its name or comments" with scenarios {
  with_machine(() => {
    write_file("novel/1.docx", in_word(ferry, ["Start later."], :stored))
    write_file("novel/2.docx", in_word(sound, ["More fear."], :stored))
    write_files([
      ("novel/2-notes.md", "Ask about the tides.\n"),
      ("novel/10 editors.txt", "Try the small presses first.\n"),
      ("novel/contract.pdf", "Signed.\n"),
      ("inbox/1.md", "{ferry}\n{gull}"),
      ("inbox/letter.txt", "Only the opening this time.\n"),
    ])
    before = bytes_in("novel")
    summary = """
      4 chapters, 3 with unchanged text.

      Not sent, and kept:
        2.docx
        2-notes.md
        10 editors.txt

      Revised:
        1.md (1 paragraph new, 0 gone)

      Renamed:
        1.docx -> 1.md

      Notes that followed their chapters:
        1.docx -> 1.notes.comments.docx

      Other files from the revision:
        letter.txt

      Carried over unchanged:
        contract.pdf

      """
    expect_first_save(summary, partial_save)
    var expected = bytes_in("inbox")
    for name, bytes in before {
      expected[name.replace("1.docx", "1.notes.comments.docx")] = bytes
    }

    expect bytes_in("novel") == expected
  })
}

test "a partial revision is refused if the author has renumbered" with scenarios {
  with_three_chapters(() => {
    write_files([
      ("novel/3.notes", "Who bought it?\n"),
      ("inbox/2.md", "{gull}\n{bell}"),
      ("inbox/3.md", sound),
    ])
    before = tree(".")
    expect_refusal("{each("save", "preview")} --partial novel inbox", "the revision's 3.md")
    expect tree(".") == before
  })
}

test "a partial revision with no chapter is refused" with scenarios {
  with_machine(() => {
    write_files([
      ("novel/1.md", ferry),
      ("novel/1.notes", "Start later.\n"),
      ("inbox/letter.txt", "The chapters will follow.\n"),
    ])
    before = tree(".")
    expect_refusal(partial_save, "has no chapters")
    expect tree(".") == before
  })
}

test "a kept chapter's note is kept separately if it would fit a sent chapter too" with scenarios {
  with_three_chapters(() => {
    write_files([
      ("novel/1.notes", "Start later."),
      ("novel/1.md.notes", "Whose ferry?"),
      ("novel/2.notes", "More fear."),
      ("inbox/1.txt", sound),
    ])
    expect run_command(partial_save).stdout.contains("""
      Notes kept separately:
        1.notes -> unplaced-notes/1.notes (two chapters' names differ only in their extensions)
        2.notes -> unplaced-notes/2.notes (two chapters' names differ only in their extensions)
      """)
    expect files_in("novel") == Map.of_pairs([
      ("1.md", ferry),
      ("1.md.notes", "Whose ferry?"),
      ("1.txt", sound),
      ("3.md", island),
      ("unplaced-notes/1.notes", "Start later."),
      ("unplaced-notes/2.notes", "More fear."),
    ])
  })
}

test "the author's folder arrives even if it's named like a kept chapter" with scenarios {
  with_three_chapters(() => {
    write_files([("inbox/1.md", ferry), ("inbox/3.md/map.png", "PNG")])
    expect run_command(partial_save).stdout.contains("  3.md -> from-revision/3.md\n")
    expect read_file("novel/3.md") == island
    expect read_file("novel/from-revision/3.md/map.png") == "PNG"
    expect_nothing_to_save(partial_save)
  })
}

type Sending = nothing | same | revised | halves | new_text
type Number = Int where 0 <= it <= 6

// The test plays the author, who sends something for each chapter under any number that's free.
test "a partial save is a whole one in which the unsent chapters came back untouched" (
  sendings: [(Sending, Number); 5],
) with scenarios {
  set_time_limit(120s)
  with_machine(() => {
    var sent = Map.of_pairs([(Text("epilogue.md"), Text("The end."))])
    var matches = Set<Text>(), unrelated = List<Int>()
    for at, (drawn, number) in sendings {
      (start, end) = ("Rain {at}.\n\nWind {at}.\n\n", "Calm {at}.\n")
      for folder in ["novel", "whole/novel"] {
        write_file("{folder}/{at}.md", start + end)
        write_file("{folder}/{at}.notes", "On {at}.")
      }

      name = "{number}.md"
      sending = if sent.has(name) { Sending.nothing } else { drawn }
      match sending {
        :nothing => {}
        :same => sent[name] = start + end
        :revised => sent[name] = "{start}Snow {at}."
        :halves => {
          sent[name] = start
          sent["{number}b.md"] = end
        }
        :new_text => sent[name] = "Something else, {at}."
      }

      if sending is :same | :revised { matches.add(name) }
      if sending is :nothing | :new_text { unrelated.push(at) }
    }

    for name, text in sent {
      for folder in ["inbox", "whole/inbox"] { write_file("{folder}/{name}", text) }
    }

    before = tree("novel")
    if unrelated.first_where(at => matches.has("{at}.md")) is some(at) {
      expect_refusal(partial_save, "the revision's {at}.md")
      expect tree("novel") == before
      return
    }

    result = run_command(partial_save)
    after = tree("novel")
    var listed = ""
    for at in unrelated.filter(at => not sent.has("{at}.md")) {
      expect after.get("{at}.md") == before["{at}.md"] and after.get("{at}.notes") == "On {at}."
      write_file("whole/inbox/{at}.md", before["{at}.md"])
      listed += "  {at}.md\n"
    }

    section: Text = if listed == "" { "" } else { "\nNot sent, and kept:\n{listed}" }
    expect result.exit_code == 0 and result.stdout.contains(section)
    expect result.stdout.replace("\nNot sent, and kept:\n{listed}", "")
      == run_command("save whole/novel whole/inbox").stdout
    expect after == tree("whole/novel") and tree("novel.versions/1") == before
    expect_nothing_to_save(partial_save)
  })
}

test "whatever fails in a partial save, the whole book is left" with scenarios {
  set_time_limit(120s)
  with_three_chapters(() => {
    write_file("inbox/4.md", sound)
    before = tree("novel")
    exit_code = simulate(() => run_command(partial_save).exit_code)
    expect run_command("recover novel").exit_code == 0
    if exit_code == 0 or tree("novel") != before {
      expect tree("novel") == Map.of_pairs([("1.md", ferry), ("3.md", island), ("4.md", sound)])
      expect tree("novel.versions/1") == before
    }
  })
}

test "two partial saves at once act as if one ran after the other" with scenarios {
  set_time_limit(120s)
  with_three_chapters(() => {
    write_files([("inbox/1.md", "{ferry}\n{gull}"), ("other/3.md", "{island}\n{bell}")])
    check_concurrent(partial_save, "save --partial novel other")
  })
}

test "a retitled chapter with indented dialogue isn't there twice after a partial save"
    with scenarios {
  with_machine(() => {
    indented = "  \"Who is it?\"\n  Nobody answered, and the\nrain went on.\n"
      + "  \"Come in.\"\n  The door opened, and a\nman stood there.\n"
    spaced = "\"Who is it?\"\n\nNobody answered, and the rain went on.\n\n"
      + "\"Come in.\"\n\nThe door opened, and a man stood there.\n"
    write_files([
      ("novel/1-door.txt", indented),
      ("novel/1-door.notes", "Who is he?"),
      ("novel/2.txt", "They met.\n"),
      ("inbox/1-the-door.txt", spaced),
    ])
    summary = """
      2 chapters, 1 with unchanged text.

      Not sent, and kept:
        2.txt

      Revised:
        1-the-door.txt (no paragraph reworded)

      Renamed:
        1-door.txt -> 1-the-door.txt

      Notes that followed their chapters:
        1-door.notes -> 1-the-door.notes

      """
    expect_first_save(summary, partial_save)
    expect tree("novel") == Map.of_pairs([
      ("1-the-door.notes", "Who is he?"),
      ("1-the-door.txt", spaced),
      ("2.txt", "They met.\n"),
    ])
  })
}

test "a save that runs out of room changes nothing" with scenarios {
  with_novel(() => {
    before = tree("novel")
    main_host().edit_disk(disk => { disk.free_bytes = 80 })
    expect_refusal("save novel inbox", "full")
    expect tree("novel") == before and tree("novel.versions").is_empty()
  })
}

test "a save that can't copy one of her files changes nothing" with scenarios {
  with_novel(() => {
    write_file("novel/legal/scan.pdf", "x".repeat(10_000))
    before = tree("novel")
    if each(true, false) {
      main_host().edit_disk(disk => { disk.free_bytes = 5_000 })
      expect_refusal("save novel inbox", "full")
    } else {
      on_machine(() => file_details.chmod("novel/legal/scan.pdf", 0o200))
      expect_refusal("save novel inbox", "denied")
      on_machine(() => file_details.chmod("novel/legal/scan.pdf", 0o600))
    }

    expect tree("novel") == before and tree("novel.versions").is_empty()
  })
}

// Recovers, and checks that the folder holds one whole submission, and that a save can still
// finish.
fn expect_recoverable(before: Map<Text, Text>) {
  expect run_command("recover novel").exit_code == 0
  if tree("novel") != before {
    expect tree("novel") == revised_novel() and tree("novel.versions/1") == before
  }

  expect run_command("save novel inbox").exit_code == 0
  power_loss()
  expect tree("novel") == revised_novel() and tree("novel.versions/1") == before
  expect read_file("novel.versions/1-summary.txt") == novel_summary
  expect tree("novel.versions").size == before.size + 2
}

test "whatever fails in a save or its recovery, one whole submission is left" with scenarios {
  set_time_limit(120s)
  with_novel(() => {
    before = tree("novel")
    exit_code = simulate(() => {
      result = run_command("save novel inbox")
      if result.exit_code != 0 { _ = run_command("recover novel") }
      result.exit_code
    })

    if exit_code == 0 { expect tree("novel") == revised_novel() }
    expect_recoverable(before)
  })
}

test "a kill or a power cut at any file operation leaves one whole submission" with scenarios {
  set_time_limit(120s)
  with_novel(() => {
    before = tree("novel")
    loses_power = each(false, true)
    _ = interrupt("save novel inbox", () => if loses_power {
      power_loss()
    } else {
      scenarios.kill()
    })

    expect_recoverable(before)
  })
}

// `outcome` is none if she didn't get to make her edit.
data EditedSave<T> { is_saved: Bool, outcome: T? }

// Tries an edit of hers at each moment of a save of the novel, which either lands or backs out.
fn edit_during_save<T: Owned>(make_edit: concurrent fn() -> T) -> EditedSave<T> {
  (result, outcome) = interrupt("save novel inbox", () => {
    // In the gap, her editor finds no folder to save in, and tells her so.
    if read_file("novel/legal/contract.pdf") is none { none } else { some(make_edit()) }
  })

  if result.exit_code != 0 {
    expect result.stderr.contains("changed") and tree("novel.versions").is_empty()
  }

  EditedSave { is_saved: result.exit_code == 0, outcome: outcome else none }
}

test "a file that she saves during a save is never left behind" with scenarios {
  set_time_limit(120s)
  with_novel(() => {
    path = each("novel/2-storm.notes.md", "novel/legal/offer.txt")
    save = edit_during_save(() => {
      write_file(path, "A second thought.")

      // Only a note that's saved before the swap can follow its chapter.
      is_swapped = read_file("novel/3-gale.md") is not none
      if is_swapped { Text(path) } else { path.replace("2-storm", "3-gale") }
    })

    if not save.is_saved { expect run_command("save novel inbox").exit_code == 0 }
    if save.outcome is some(place) { expect read_file(place) == "A second thought." }
  })
}

fn expect_stays_private(path: Path, private_mode: Int) {
  save = edit_during_save(() => {
    scenarios.wait(1s)
    on_machine(() => file_details.chmod(path, private_mode))
  })

  if save.outcome is not none { expect mode(path) == private_mode }
}

test "a file that she makes private during a save stays private" with scenarios {
  set_time_limit(120s)
  with_novel(() => {
    expect_stays_private("novel/legal/contract.pdf", 0o600)
    expect tree("novel/legal").keys() == ["contract.pdf"]
  })
}

test "a folder that she makes private during a save stays private" with scenarios {
  set_time_limit(120s)
  with_novel(() => expect_stays_private("novel/legal", 0o700))
}

test "a link that she replaces with a file during a save isn't shared between versions"
    with scenarios {
  set_time_limit(120s)
  with_novel(() => {
    make_links([("novel/shortcut", "legal")])
    save = edit_during_save(() => {
      on_machine(() => io.remove("novel/shortcut"))
      write_file("novel/shortcut", "A file now.")
    })

    if save.is_saved and save.outcome is not none {
      on_machine(() => overwrite("novel/shortcut", "Edited."))
      expect read_file("novel.versions/1/shortcut") != "Edited."
    }
  })
}

test "a revision that's still arriving is never saved as a mix" with scenarios {
  set_time_limit(120s)
  with_novel(() => {
    before = tree("novel")
    (result, _) = interrupt("save novel inbox", () => {
      for name in ["1-crossing.md", "4-home.md"] { write_file("inbox/{name}", "Later.") }
    })

    if result.exit_code == 0 {
      expect (read_file("novel/1-crossing.md") == "Later.")
        == (read_file("novel/4-home.md") == "Later.")
    } else {
      expect tree("novel") == before
    }
  })
}

test "two commands at once act as if one ran after the other" with scenarios {
  set_time_limit(120s)
  with_novel(() => {
    write_file("other/1-storm.md", prose("def"))
    check_concurrent(
      "save novel inbox",
      each("save novel other", "recover novel", "preview novel other"),
    )
  })
}

// `series` is a book, with another inside it. Their revisions are `outer` and `inner`.
fn with_series(book: Path, scene: fn()) {
  with_machine(() => {
    write_files([("series/1.md", boat), ("outer/1.md", ferry), ("inner/1.md", money)])
    write_file("{book.display()}/1.md", storm)
    scene()
  })
}

fn expect_landed_or_untouched(book: Path, inner: Int, outer: Int) {
  expect (inner, outer) is (0, 0) | (0, 1) | (1, 0)
  expect tree(book) == Map.of_pairs([("1.md", if inner == 0 { money } else { storm })])
  expect read_file("series/1.md") == if outer == 0 { ferry } else { boat }
}

table Nesting | book: Str         | given: Str {
  next_level  | "series/book"     | "series/book"
  deep        | "series/a/b/book" | "/here/series/a/b/book"
  by_link     | "series/a/book"   | "alias/book"
}

test "a save lands in the folder that was named, whenever the one around it is saved"
    with scenarios {
  set_time_limit(120s)
  nesting = each(Nesting.all)
  book = system.any_path(nesting.book)
  with_series(book, () => {
    make_links([("alias", "series/a")])
    var first = "save {nesting.given} inner", second = "save series outer"
    is_outer_first = each(false, true)
    if is_outer_first { swap(edit first, edit second) }

    (result, meanwhile) = interrupt(first, pause: 1s, () => run_command(second).exit_code)
    (paused, other) = (result.exit_code, meanwhile else return)
    (inner, outer) = if is_outer_first { (other, paused) } else { (paused, other) }
    expect_landed_or_untouched(book, inner, outer)
  })
}

test "a save backs out if a folder around it is moved, though no lock could be taken"
    with scenarios {
  set_time_limit(120s)
  with_series("series/book", () => {
    on_machine(() => file_details.chmod("/here", 0o300))
    (result, was_still_old) = interrupt("save series/book inner", () => {
      on_machine(() => io.rename("series", "moved", durable: false))
      read_file("moved/book/1.md") == storm
    })

    if was_still_old is none { expect result.exit_code == 0 }
    if was_still_old == true { expect result.exit_code == 1 }
    if result.exit_code != 0 { expect tree("moved/book") == Map.of_pairs([("1.md", storm)]) }
  })
}

test "recovery undoes a save that was still building" with scenarios {
  with_novel(() => {
    before = tree("novel")
    write_file("novel.versions/1-replacement/1-crossing.md", "This is par")
    expect_refusal("preview novel inbox", "run `manuscript recover`")
    expect run_command("recover novel").stdout.starts_with("Cleared away")
    expect tree("novel") == before and tree("novel.versions").is_empty()
    expect run_command("recover novel") == CommandResult { stdout: "There's nothing to recover.\n" }
  })
}

fn leave_gap() {
  write_file("poems.versions/7/1.md", "Old.")
  write_file("poems.versions/7-replacement/1.md", "New.")
  write_file("poems.versions/7-summary.txt", "1 chapter.\n")
}

test "recovery finishes a save that stopped between its renames" with scenarios {
  with_novel(() => {
    leave_gap()
    is_recreated_empty = each(false, true)
    if is_recreated_empty {
      main_host().edit_disk(disk => { disk.folders["poems"] = true })
    }

    expect run_command("recover poems/").stdout
      == "Finished an interrupted save.\n1 chapter.\n\nThe previous submission is in poems.versions/7\n"
    expect read_file("poems/1.md") == "New." and read_file("poems.versions/7/1.md") == "Old."
  })
}

test "a save first finishes the one that was interrupted, and keeps both earlier submissions"
    with scenarios {
  with_novel(() => {
    leave_gap()
    result = run_command("save poems inbox")
    expect result.exit_code == 0 and result.stdout.starts_with("Finished an interrupted save.")
    expect tree("poems") == tree("inbox")
    expect read_file("poems.versions/7/1.md") == "Old."
    expect read_file("poems.versions/8/1.md") == "New."
  })
}

test "recovery finishes a save whose summary is gone" with scenarios {
  with_novel(() => {
    leave_gap()
    scenarios.remove_file("poems.versions/7-summary.txt")
    expect run_command("recover poems").stdout.contains("Its summary has been removed.")
    expect read_file("poems/1.md") == "New."
  })
}

test "recovery finishes a save whose summary isn't UTF-8" with scenarios {
  with_novel(() => {
    leave_gap()
    write_file("poems.versions/7-summary.txt", [0xe9])
    expect run_command("recover poems").exit_code == 0
    expect read_file("poems/1.md") == "New."
  })
}

test "recovery touches nothing if someone else has made or removed the folder" with scenarios {
  with_novel(() => {
    leave_gap()
    write_file("poems/1.notes", "Saved by an editor during the gap.")
    write_file("essays.versions/1-replacement/1.md", "The only copy.")
    before = tree(".")
    expect_refusal("recover poems", "has appeared")
    expect_refusal("recover essays", "has been moved")
    expect_refusal("recover nowhere", "no such file or folder")
    expect tree(".") == before
  })
}

test "the folder has to be given by its own name" with scenarios {
  with_novel(() => {
    make_links([("link", "novel")])
    expect_refusal("recover {each("link", "link/", ".", "novel/legal/..")}", "by its own name")
  })
}

test "a wrong command line exits with 2" with scenarios {
  with_novel(() => {
    expect run_command("preview novel").exit_code == 2
    expect run_command("recover --partial novel").exit_code == 2
    expect run_command("--help").stdout.contains("usage")
  })
}

test "a reader that goes away ends the tool with 141" with scenarios {
  with_novel(() => {
    process = start_command("preview novel inbox")
    process.close_output()
    expect process.wait_for_exit(1m) == 141
  })
}
