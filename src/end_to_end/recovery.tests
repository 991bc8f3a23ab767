// Saves that fail or are cut off, and what recovery makes of them.
import file_details
import server/scenarios { CommandResult, main_host, power_loss, read_file, run_command, write_file }
import ../main { with_machine }
import ./books { bilge, crossing, novel_summary, revised_novel, with_novel }
import ./machine { expect_refusal, interrupt, on_machine, tree, write_files }

test "a save that runs out of room changes nothing" with scenarios {
  with_novel(() => {
    before = tree("novel")
    main_host().edit_disk(disk => { disk.free_bytes = 80 })
    expect_refusal("save novel inbox", "full")
    expect tree("novel") == before and tree("novel.versions").is_empty()
  })
}

test "a save that can't copy one of her files changes nothing" with scenarios {
  with_novel(() => {
    write_file("novel/legal/scan.pdf", "x".repeat(10_000))
    before = tree("novel")
    if each(true, false) {
      main_host().edit_disk(disk => { disk.free_bytes = 5_000 })
      expect_refusal("save novel inbox", "full")
    } else {
      on_machine(() => file_details.chmod("novel/legal/scan.pdf", 0o200))
      expect_refusal("save novel inbox", "denied")
      on_machine(() => file_details.chmod("novel/legal/scan.pdf", 0o600))
    }

    expect tree("novel") == before and tree("novel.versions").is_empty()
  })
}

// Recovers, and checks that the folder holds one whole submission, and that a save can still
// finish.
fn expect_recoverable(before: Map<Text, Text>) {
  expect run_command("recover novel").exit_code == 0
  if tree("novel") != before {
    expect tree("novel") == revised_novel() and tree("novel.versions/1") == before
  }

  expect run_command("save novel inbox").exit_code == 0
  power_loss()
  expect tree("novel") == revised_novel() and tree("novel.versions/1") == before
  expect read_file("novel.versions/1-summary.txt") == novel_summary
  expect tree("novel.versions").size == before.size + 2
}

test "whatever fails in a save or its recovery, one whole submission is left" with scenarios {
  set_time_limit(120s)
  with_novel(() => {
    before = tree("novel")
    exit_code = simulate(() => {
      result = run_command("save novel inbox")
      if result.exit_code != 0 { _ = run_command("recover novel") }
      result.exit_code
    })

    if exit_code == 0 { expect tree("novel") == revised_novel() }
    expect_recoverable(before)
  })
}

test "a kill or a power cut at any file operation leaves one whole submission" with scenarios {
  set_time_limit(120s)
  with_novel(() => {
    before = tree("novel")
    loses_power = each(false, true)
    _ = interrupt("save novel inbox", () => if loses_power {
      power_loss()
    } else {
      scenarios.kill()
    })

    expect_recoverable(before)
  })
}

test "recovery undoes a save that was still building" with scenarios {
  with_novel(() => {
    before = tree("novel")
    write_file("novel.versions/1-replacement/1-crossing.md", "This is par")
    expect_refusal("preview novel inbox", "run `manuscript recover`")
    expect run_command("recover novel").stdout.starts_with("Cleared away")
    expect tree("novel") == before and tree("novel.versions").is_empty()
    expect run_command("recover novel") == CommandResult { stdout: "There's nothing to recover.\n" }
  })
}

test "recovery says that a half-built replacement hadn't changed the folder" with scenarios {
  with_machine(() => {
    write_files([
      ("novel/1.md", crossing),
      ("novel/1.notes", "Start later.\n"),
      ("novel.versions/1-replacement/1.md", "The ferry le"),
    ])
    before = tree("novel")
    expect run_command("recover novel") == CommandResult {
      stdout: "Cleared away an interrupted save, which hadn't changed the folder.\n",
    }

    expect run_command("recover novel") == CommandResult { stdout: "There's nothing to recover.\n" }
    expect tree("novel") == before and tree("novel.versions").is_empty()
  })
}

fn leave_gap() {
  write_file("poems.versions/7/1.md", "Old.")
  write_file("poems.versions/7-replacement/1.md", "New.")
  write_file("poems.versions/7-summary.txt", "1 chapter.\n")
}

test "recovery finishes a save that stopped between its renames" with scenarios {
  with_novel(() => {
    leave_gap()
    is_recreated_empty = each(false, true)
    if is_recreated_empty {
      main_host().edit_disk(disk => { disk.folders["poems"] = true })
    }

    expect run_command("recover poems/").stdout
      == "Finished an interrupted save.\n1 chapter.\n\nThe previous submission is in poems.versions/7\n"
    expect read_file("poems/1.md") == "New." and read_file("poems.versions/7/1.md") == "Old."
  })
}

test "a save first finishes the one that was interrupted, and keeps both earlier submissions"
    with scenarios {
  with_novel(() => {
    leave_gap()
    result = run_command("save poems inbox")
    expect result.exit_code == 0 and result.stdout.starts_with("Finished an interrupted save.")
    expect tree("poems") == tree("inbox")
    expect read_file("poems.versions/7/1.md") == "Old."
    expect read_file("poems.versions/8/1.md") == "New."
  })
}

// Save 7 stopped between its renames, and its revision had added a paragraph.
fn with_novel_in_gap(scene: fn()) {
  with_machine(() => {
    write_files([
      ("novel.versions/7/1.md", crossing),
      ("novel.versions/7/1.notes", "Start later.\n"),
      ("novel.versions/7-replacement/1.md", "{crossing}\nA gull followed them out.\n"),
      ("novel.versions/7-replacement/1.notes", "Start later.\n"),
      (
        "novel.versions/7-summary.txt",
        "1 chapter, 0 with unchanged text.\n\nRevised:\n  1.md (1 paragraph new, 0 gone)\n",
      ),
    ])
    scene()
  })
}

test "in the gap, a preview is refused, and a save prints both summaries" with scenarios {
  with_novel_in_gap(() => {
    (seventh, eighth) = (tree("novel.versions/7"), tree("novel.versions/7-replacement"))
    write_files([("inbox/1.md", bilge), ("inbox/2.md", eighth["1.md"])])
    before = tree(".")
    expect_refusal("preview novel inbox", "interrupted")
    expect tree(".") == before

    expect run_command("save novel inbox") == CommandResult {
      stdout: """
        Finished an interrupted save.
        1 chapter, 0 with unchanged text.

        Revised:
          1.md (1 paragraph new, 0 gone)

        The previous submission is in novel.versions/7

        2 chapters, 1 with unchanged text.

        Added:
          1.md

        Renamed:
          1.md -> 2.md

        Notes that followed their chapters:
          1.notes -> 2.notes

        The previous submission is in novel.versions/8

        """,
    }

    var expected = tree("inbox")
    expected["2.notes"] = "Start later.\n"
    expect tree("novel") == expected
    expect tree("novel.versions/7") == seventh and tree("novel.versions/8") == eighth
  })
}

test "recovery leaves the gap open if her editor has saved a note there" with scenarios {
  with_novel_in_gap(() => {
    write_file("novel/1.notes", "Saved by an editor meanwhile.\n")
    before = tree(".")
    expect_refusal("recover novel", "appeared")
    expect tree(".") == before
  })
}

test "recovery finishes a save whose summary is gone" with scenarios {
  with_novel(() => {
    leave_gap()
    scenarios.remove_file("poems.versions/7-summary.txt")
    expect run_command("recover poems").stdout.contains("Its summary has been removed.")
    expect read_file("poems/1.md") == "New."
  })
}

test "recovery finishes a save whose summary isn't UTF-8" with scenarios {
  with_novel(() => {
    leave_gap()
    write_file("poems.versions/7-summary.txt", [0xe9])
    expect run_command("recover poems").exit_code == 0
    expect read_file("poems/1.md") == "New."
  })
}

test "recovery touches nothing if someone else has made or removed the folder" with scenarios {
  with_novel(() => {
    leave_gap()
    write_file("poems/1.notes", "Saved by an editor during the gap.")
    write_file("essays.versions/1-replacement/1.md", "The only copy.")
    before = tree(".")
    expect_refusal("recover poems", "has appeared")
    expect_refusal("recover essays", "has been moved")
    expect_refusal("recover nowhere", "no such file or folder")
    expect tree(".") == before
  })
}
