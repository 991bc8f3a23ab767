// These tests run the real main on a simulated machine.
import file_details
import server/scenarios {
  CommandResult, main_host, read_file, run_command, start_command, write_file,
}
import ./samples { prose }

// The author has moved the ferry to the front, revised the storm, cut the dream and added an
// ending.
fn with_novel(scene: fn()) {
  scenarios.run(main, autostart: false, () => {
    write_file("novel/1-arrival.md", prose("abc"))
    write_file("novel/2-storm.md", prose("def"))
    write_file("novel/2-storm.notes.md", "Too long.")
    write_file("novel/3-dream.md", prose("ghi"))
    write_file("novel/3-dream.notes.md", "Cut this?")
    write_file("novel/4-ferry.md", prose("jkl"))
    write_file("novel/legal/contract.pdf", "15%")
    write_file("inbox/1-crossing.md", prose("jkl"))
    write_file("inbox/2-arrival.md", prose("abc"))
    write_file("inbox/3-gale.md", prose("dex"))
    write_file("inbox/4-home.md", prose("mno"))
    scene()
  })
}

// Returns the contents of each file below a folder, and "/" for each folder.
fn tree(path: Path) -> Map<Text, Text> {
  main_host().run_function(() => {
    Map.of(
      io.walk(path, enter: _ => true),
      entry => (
        entry.name,
        if entry.stat.kind is :folder { Text("/") } else { io.read_text(entry.path) },
      ),
    ) catch e {
      panic("{e}")
    }
  })
}

fn expect_refusal(arguments: Str, message: Str) {
  result = run_command(arguments)
  expect result.exit_code == 1 and result.stdout == "" and result.stderr.contains(message)
}

const novel_summary = """
  4 chapters, 2 with unchanged text.

  Added:
    4-home.md

  Cut:
    3-dream.md

  Moved:
    1-crossing.md, from position 4 to 1

  Revised:
    3-gale.md (1 paragraph new, 1 gone)

  Renamed:
    1-arrival.md -> 2-arrival.md
    2-storm.md -> 3-gale.md
    4-ferry.md -> 1-crossing.md

  Notes that followed their chapters:
    2-storm.notes.md -> 3-gale.notes.md

  Notes kept separately:
    3-dream.notes.md -> unplaced-notes/3-dream.notes.md (its chapter was cut)

  Carried over unchanged:
    legal

  """

test "a preview prints the summary" with scenarios {
  with_novel(() => {
    expect run_command("preview novel inbox") == CommandResult { stdout: novel_summary }
  })
}

test "an unsuitable revision is refused" with scenarios {
  with_novel(() => {
    write_file("word/1.docx", "PK")
    expect_refusal("preview novel word", "has no chapters")
    expect_refusal("preview novel nowhere", "no such file or folder")
    expect_refusal("preview nowhere inbox", "no such file or folder")
    expect_refusal("preview novel {each("novel/", "novel/legal", ".")}", "have to be apart")

    main_host().run_function(() => {
      file_details.make_symlink("/etc/passwd", "inbox/5.md") catch e { panic("{e}") }
    })

    expect_refusal("preview novel inbox", "is a link")
  })
}

test "recovery undoes a save that was still building" with scenarios {
  with_novel(() => {
    before = tree("novel")
    write_file("novel.versions/1-replacement/1-crossing.md", "This is par")
    expect_refusal("preview novel inbox", "run `manuscript recover`")
    expect run_command("recover novel").stdout.starts_with("Cleared away")
    expect tree("novel") == before and tree("novel.versions").is_empty()
    expect run_command("recover novel") == CommandResult { stdout: "There's nothing to recover.\n" }
  })
}

fn leave_gap() {
  write_file("poems.versions/7/1.md", "Old.")
  write_file("poems.versions/7-replacement/1.md", "New.")
  write_file("poems.versions/7-summary.txt", "1 chapter.\n")
}

test "recovery finishes a save that stopped between its renames" with scenarios {
  with_novel(() => {
    leave_gap()
    is_recreated_empty = each(false, true)
    if is_recreated_empty {
      main_host().edit_disk(disk => { disk.folders["poems"] = true })
    }

    expect run_command("recover poems/").stdout
      == "Finished an interrupted save.\n1 chapter.\n\nThe previous submission is in poems.versions/7\n"
    expect read_file("poems/1.md") == "New." and read_file("poems.versions/7/1.md") == "Old."
  })
}

test "recovery touches nothing if someone else has made or removed the folder" with scenarios {
  with_novel(() => {
    leave_gap()
    write_file("poems/1.notes", "Saved by an editor during the gap.")
    write_file("essays.versions/1-replacement/1.md", "The only copy.")
    before = tree(".")
    expect_refusal("recover poems", "has appeared")
    expect_refusal("recover essays", "has been moved")
    expect_refusal("recover nowhere", "no such file or folder")
    expect tree(".") == before
  })
}

test "the folder has to be given by its own name" with scenarios {
  with_novel(() => {
    main_host().run_function(() => {
      file_details.make_symlink("novel", "link") catch e { panic("{e}") }
    })

    expect_refusal("recover {each("link", "link/", ".", "novel/legal/..")}", "by its own name")
  })
}

test "a wrong command line exits with 2" with scenarios {
  with_novel(() => {
    expect run_command("preview novel").exit_code == 2
    expect run_command("--help").stdout.contains("usage")
  })
}

test "a reader that goes away ends the tool with 141" with scenarios {
  with_novel(() => {
    process = start_command("preview novel inbox")
    process.close_output()
    expect process.wait_for_exit(1m) == 141
  })
}
