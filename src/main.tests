// These tests run the real main on a simulated machine.
import system
import server/scenarios {
  CommandResult, check_concurrent, main_host, power_loss, read_file, run_command, start_command,
  write_file,
}
import ./end_to_end/books { boat, ferry, money, novel_summary, revised_novel, storm, with_novel }
import ./end_to_end/machine {
  expect_refusal, interrupt, make_links, mode, on_machine, overwrite, tree, write_files,
}
import ./samples { prose }

// Only this file can name `main`.
pub fn with_machine(scene: fn()) { scenarios.run(main, autostart: false, scene) }

test "a save that runs out of room changes nothing" with scenarios {
  with_novel(() => {
    before = tree("novel")
    main_host().edit_disk(disk => { disk.free_bytes = 80 })
    expect_refusal("save novel inbox", "full")
    expect tree("novel") == before and tree("novel.versions").is_empty()
  })
}

test "a save that can't copy one of her files changes nothing" with scenarios {
  with_novel(() => {
    write_file("novel/legal/scan.pdf", "x".repeat(10_000))
    before = tree("novel")
    if each(true, false) {
      main_host().edit_disk(disk => { disk.free_bytes = 5_000 })
      expect_refusal("save novel inbox", "full")
    } else {
      on_machine(() => file_details.chmod("novel/legal/scan.pdf", 0o200))
      expect_refusal("save novel inbox", "denied")
      on_machine(() => file_details.chmod("novel/legal/scan.pdf", 0o600))
    }

    expect tree("novel") == before and tree("novel.versions").is_empty()
  })
}

// Recovers, and checks that the folder holds one whole submission, and that a save can still
// finish.
fn expect_recoverable(before: Map<Text, Text>) {
  expect run_command("recover novel").exit_code == 0
  if tree("novel") != before {
    expect tree("novel") == revised_novel() and tree("novel.versions/1") == before
  }

  expect run_command("save novel inbox").exit_code == 0
  power_loss()
  expect tree("novel") == revised_novel() and tree("novel.versions/1") == before
  expect read_file("novel.versions/1-summary.txt") == novel_summary
  expect tree("novel.versions").size == before.size + 2
}

test "whatever fails in a save or its recovery, one whole submission is left" with scenarios {
  set_time_limit(120s)
  with_novel(() => {
    before = tree("novel")
    exit_code = simulate(() => {
      result = run_command("save novel inbox")
      if result.exit_code != 0 { _ = run_command("recover novel") }
      result.exit_code
    })

    if exit_code == 0 { expect tree("novel") == revised_novel() }
    expect_recoverable(before)
  })
}

test "a kill or a power cut at any file operation leaves one whole submission" with scenarios {
  set_time_limit(120s)
  with_novel(() => {
    before = tree("novel")
    loses_power = each(false, true)
    _ = interrupt("save novel inbox", () => if loses_power {
      power_loss()
    } else {
      scenarios.kill()
    })

    expect_recoverable(before)
  })
}

// `outcome` is none if she didn't get to make her edit.
data EditedSave<T> { is_saved: Bool, outcome: T? }

// Tries an edit of hers at each moment of a save of the novel, which either lands or backs out.
fn edit_during_save<T: Owned>(make_edit: concurrent fn() -> T) -> EditedSave<T> {
  (result, outcome) = interrupt("save novel inbox", () => {
    // In the gap, her editor finds no folder to save in, and tells her so.
    if read_file("novel/legal/contract.pdf") is none { none } else { some(make_edit()) }
  })

  if result.exit_code != 0 {
    expect result.stderr.contains("changed") and tree("novel.versions").is_empty()
  }

  EditedSave { is_saved: result.exit_code == 0, outcome: outcome else none }
}

test "a file that she saves during a save is never left behind" with scenarios {
  set_time_limit(120s)
  with_novel(() => {
    path = each("novel/2-storm.notes.md", "novel/legal/offer.txt")
    save = edit_during_save(() => {
      write_file(path, "A second thought.")

      // Only a note that's saved before the swap can follow its chapter.
      is_swapped = read_file("novel/3-gale.md") is not none
      if is_swapped { Text(path) } else { path.replace("2-storm", "3-gale") }
    })

    if not save.is_saved { expect run_command("save novel inbox").exit_code == 0 }
    if save.outcome is some(place) { expect read_file(place) == "A second thought." }
  })
}

fn expect_stays_private(path: Path, private_mode: Int) {
  save = edit_during_save(() => {
    scenarios.wait(1s)
    on_machine(() => file_details.chmod(path, private_mode))
  })

  if save.outcome is not none { expect mode(path) == private_mode }
}

test "a file that she makes private during a save stays private" with scenarios {
  set_time_limit(120s)
  with_novel(() => {
    expect_stays_private("novel/legal/contract.pdf", 0o600)
    expect tree("novel/legal").keys() == ["contract.pdf"]
  })
}

test "a folder that she makes private during a save stays private" with scenarios {
  set_time_limit(120s)
  with_novel(() => expect_stays_private("novel/legal", 0o700))
}

test "a link that she replaces with a file during a save isn't shared between versions"
    with scenarios {
  set_time_limit(120s)
  with_novel(() => {
    make_links([("novel/shortcut", "legal")])
    save = edit_during_save(() => {
      on_machine(() => io.remove("novel/shortcut"))
      write_file("novel/shortcut", "A file now.")
    })

    if save.is_saved and save.outcome is not none {
      on_machine(() => overwrite("novel/shortcut", "Edited."))
      expect read_file("novel.versions/1/shortcut") != "Edited."
    }
  })
}

test "a revision that's still arriving is never saved as a mix" with scenarios {
  set_time_limit(120s)
  with_novel(() => {
    before = tree("novel")
    (result, _) = interrupt("save novel inbox", () => {
      for name in ["1-crossing.md", "4-home.md"] { write_file("inbox/{name}", "Later.") }
    })

    if result.exit_code == 0 {
      expect (read_file("novel/1-crossing.md") == "Later.")
        == (read_file("novel/4-home.md") == "Later.")
    } else {
      expect tree("novel") == before
    }
  })
}

test "two commands at once act as if one ran after the other" with scenarios {
  set_time_limit(120s)
  with_novel(() => {
    write_file("other/1-storm.md", prose("def"))
    check_concurrent(
      "save novel inbox",
      each("save novel other", "recover novel", "preview novel other"),
    )
  })
}

// `series` is a book, with another inside it. Their revisions are `outer` and `inner`.
fn with_series(book: Path, scene: fn()) {
  with_machine(() => {
    write_files([("series/1.md", boat), ("outer/1.md", ferry), ("inner/1.md", money)])
    write_file("{book.display()}/1.md", storm)
    scene()
  })
}

fn expect_landed_or_untouched(book: Path, inner: Int, outer: Int) {
  expect (inner, outer) is (0, 0) | (0, 1) | (1, 0)
  expect tree(book) == Map.of_pairs([("1.md", if inner == 0 { money } else { storm })])
  expect read_file("series/1.md") == if outer == 0 { ferry } else { boat }
}

table Nesting | book: Str         | given: Str {
  next_level  | "series/book"     | "series/book"
  deep        | "series/a/b/book" | "/here/series/a/b/book"
  by_link     | "series/a/book"   | "alias/book"
}

test "a save lands in the folder that was named, whenever the one around it is saved"
    with scenarios {
  set_time_limit(120s)
  nesting = each(Nesting.all)
  book = system.any_path(nesting.book)
  with_series(book, () => {
    make_links([("alias", "series/a")])
    var first = "save {nesting.given} inner", second = "save series outer"
    is_outer_first = each(false, true)
    if is_outer_first { swap(edit first, edit second) }

    (result, meanwhile) = interrupt(first, pause: 1s, () => run_command(second).exit_code)
    (paused, other) = (result.exit_code, meanwhile else return)
    (inner, outer) = if is_outer_first { (other, paused) } else { (paused, other) }
    expect_landed_or_untouched(book, inner, outer)
  })
}

test "a save backs out if a folder around it is moved, though no lock could be taken"
    with scenarios {
  set_time_limit(120s)
  with_series("series/book", () => {
    on_machine(() => file_details.chmod("/here", 0o300))
    (result, was_still_old) = interrupt("save series/book inner", () => {
      on_machine(() => io.rename("series", "moved", durable: false))
      read_file("moved/book/1.md") == storm
    })

    if was_still_old is none { expect result.exit_code == 0 }
    if was_still_old == true { expect result.exit_code == 1 }
    if result.exit_code != 0 { expect tree("moved/book") == Map.of_pairs([("1.md", storm)]) }
  })
}

test "recovery undoes a save that was still building" with scenarios {
  with_novel(() => {
    before = tree("novel")
    write_file("novel.versions/1-replacement/1-crossing.md", "This is par")
    expect_refusal("preview novel inbox", "run `manuscript recover`")
    expect run_command("recover novel").stdout.starts_with("Cleared away")
    expect tree("novel") == before and tree("novel.versions").is_empty()
    expect run_command("recover novel") == CommandResult { stdout: "There's nothing to recover.\n" }
  })
}

fn leave_gap() {
  write_file("poems.versions/7/1.md", "Old.")
  write_file("poems.versions/7-replacement/1.md", "New.")
  write_file("poems.versions/7-summary.txt", "1 chapter.\n")
}

test "recovery finishes a save that stopped between its renames" with scenarios {
  with_novel(() => {
    leave_gap()
    is_recreated_empty = each(false, true)
    if is_recreated_empty {
      main_host().edit_disk(disk => { disk.folders["poems"] = true })
    }

    expect run_command("recover poems/").stdout
      == "Finished an interrupted save.\n1 chapter.\n\nThe previous submission is in poems.versions/7\n"
    expect read_file("poems/1.md") == "New." and read_file("poems.versions/7/1.md") == "Old."
  })
}

test "a save first finishes the one that was interrupted, and keeps both earlier submissions"
    with scenarios {
  with_novel(() => {
    leave_gap()
    result = run_command("save poems inbox")
    expect result.exit_code == 0 and result.stdout.starts_with("Finished an interrupted save.")
    expect tree("poems") == tree("inbox")
    expect read_file("poems.versions/7/1.md") == "Old."
    expect read_file("poems.versions/8/1.md") == "New."
  })
}

test "recovery finishes a save whose summary is gone" with scenarios {
  with_novel(() => {
    leave_gap()
    scenarios.remove_file("poems.versions/7-summary.txt")
    expect run_command("recover poems").stdout.contains("Its summary has been removed.")
    expect read_file("poems/1.md") == "New."
  })
}

test "recovery finishes a save whose summary isn't UTF-8" with scenarios {
  with_novel(() => {
    leave_gap()
    write_file("poems.versions/7-summary.txt", [0xe9])
    expect run_command("recover poems").exit_code == 0
    expect read_file("poems/1.md") == "New."
  })
}

test "recovery touches nothing if someone else has made or removed the folder" with scenarios {
  with_novel(() => {
    leave_gap()
    write_file("poems/1.notes", "Saved by an editor during the gap.")
    write_file("essays.versions/1-replacement/1.md", "The only copy.")
    before = tree(".")
    expect_refusal("recover poems", "has appeared")
    expect_refusal("recover essays", "has been moved")
    expect_refusal("recover nowhere", "no such file or folder")
    expect tree(".") == before
  })
}

test "the folder has to be given by its own name" with scenarios {
  with_novel(() => {
    make_links([("link", "novel")])
    expect_refusal("recover {each("link", "link/", ".", "novel/legal/..")}", "by its own name")
  })
}

test "a wrong command line exits with 2" with scenarios {
  with_novel(() => {
    expect run_command("preview novel").exit_code == 2
    expect run_command("recover --partial novel").exit_code == 2
    expect run_command("--help").stdout.contains("usage")
  })
}

test "a reader that goes away ends the tool with 141" with scenarios {
  with_novel(() => {
    process = start_command("preview novel inbox")
    process.close_output()
    expect process.wait_for_exit(1m) == 141
  })
}
