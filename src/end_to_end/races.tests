// What she, the author or another command may do while a save is running.
import file_details
import io
import server/scenarios { check_concurrent, read_file, run_command, write_file }
import ../samples { prose }
import ./books { with_novel }
import ./machine { interrupt, make_links, mode, on_machine, overwrite, tree }

// `outcome` is none if she didn't get to make her edit.
data EditedSave<T> { is_saved: Bool, outcome: T? }

// Tries an edit of hers at each moment of a save of the novel, which either lands or backs out.
fn edit_during_save<T: Owned>(make_edit: concurrent fn() -> T) -> EditedSave<T> {
  (result, outcome) = interrupt("save novel inbox", () => {
    // In the gap, her editor finds no folder to save in, and tells her so.
    if read_file("novel/legal/contract.pdf") is none { none } else { some(make_edit()) }
  })

  if result.exit_code != 0 {
    expect result.stderr.contains("changed") and tree("novel.versions").is_empty()
  }

  EditedSave { is_saved: result.exit_code == 0, outcome: outcome else none }
}

test "a file that she saves during a save is never left behind" with scenarios {
  set_time_limit(120s)
  with_novel(() => {
    path = each("novel/2-storm.notes.md", "novel/legal/offer.txt")
    save = edit_during_save(() => {
      write_file(path, "A second thought.")

      // Only a note that's saved before the swap can follow its chapter.
      is_swapped = read_file("novel/3-gale.md") is not none
      if is_swapped { Text(path) } else { path.replace("2-storm", "3-gale") }
    })

    if not save.is_saved { expect run_command("save novel inbox").exit_code == 0 }
    if save.outcome is some(place) { expect read_file(place) == "A second thought." }
  })
}

fn expect_stays_private(path: Path, private_mode: Int) {
  save = edit_during_save(() => {
    scenarios.wait(1s)
    on_machine(() => file_details.chmod(path, private_mode))
  })

  if save.outcome is not none { expect mode(path) == private_mode }
}

test "a file that she makes private during a save stays private" with scenarios {
  set_time_limit(120s)
  with_novel(() => {
    expect_stays_private("novel/legal/contract.pdf", 0o600)
    expect tree("novel/legal").keys() == ["contract.pdf"]
  })
}

test "a folder that she makes private during a save stays private" with scenarios {
  set_time_limit(120s)
  with_novel(() => expect_stays_private("novel/legal", 0o700))
}

test "a link that she replaces with a file during a save isn't shared between versions"
    with scenarios {
  set_time_limit(120s)
  with_novel(() => {
    make_links([("novel/shortcut", "legal")])
    save = edit_during_save(() => {
      on_machine(() => io.remove("novel/shortcut"))
      write_file("novel/shortcut", "A file now.")
    })

    if save.is_saved and save.outcome is not none {
      on_machine(() => overwrite("novel/shortcut", "Edited."))
      expect read_file("novel.versions/1/shortcut") != "Edited."
    }
  })
}

test "a revision that's still arriving is never saved as a mix" with scenarios {
  set_time_limit(120s)
  with_novel(() => {
    before = tree("novel")
    (result, _) = interrupt("save novel inbox", () => {
      for name in ["1-crossing.md", "4-home.md"] { write_file("inbox/{name}", "Later.") }
    })

    if result.exit_code == 0 {
      expect (read_file("novel/1-crossing.md") == "Later.")
        == (read_file("novel/4-home.md") == "Later.")
    } else {
      expect tree("novel") == before
    }
  })
}

test "two commands at once act as if one ran after the other" with scenarios {
  set_time_limit(120s)
  with_novel(() => {
    write_file("other/1-storm.md", prose("def"))
    check_concurrent(
      "save novel inbox",
      each("save novel other", "recover novel", "preview novel other"),
    )
  })
}
