// What a save leaves in the folder and in its earlier versions, and which revisions it refuses.
import file_details
import io
import server/scenarios { CommandResult, read_file, run_command, write_file }
import ../main { with_machine }
import ./books { bilge, boat, crossing, novel_summary, revised_novel, storm, with_novel }
import ./machine {
  expect_first_save, expect_nothing_to_save, expect_refusal, make_links, mode, modes, on_machine,
  overwrite, tree, write_files,
}

test "a preview prints the summary" with scenarios {
  with_novel(() => {
    expect run_command("preview novel inbox") == CommandResult { stdout: novel_summary }
  })
}

test "a save swaps the revision in, and keeps the previous submission" with scenarios {
  with_novel(() => {
    (before, inbox) = (tree("novel"), tree("inbox"))
    expect run_command("save novel/ inbox/") == CommandResult {
      stdout: "{novel_summary}\nThe previous submission is in novel.versions/1\n",
    }

    expect tree("novel") == revised_novel() and tree("novel.versions/1") == before
    expect tree("inbox") == inbox
    expect read_file("novel.versions/1-summary.txt") == novel_summary

    saved = tree(".")
    expect_nothing_to_save()
    expect tree(".") == saved
  })
}

test "a revision that only cuts a chapter is saved as the next version" with scenarios {
  with_novel(() => {
    before = tree("novel")
    expect run_command("save novel inbox").exit_code == 0
    scenarios.remove_file("inbox/4-home.md")
    expect run_command("save novel inbox").stdout.contains("Cut:\n  4-home.md\n")
    expect read_file("novel/4-home.md") is none
    expect tree("novel.versions/1") == before and tree("novel.versions/2") == revised_novel()
  })
}

test "versions are numbered past 9" with scenarios {
  with_novel(() => {
    for number in [9, 10] {
      write_file("novel.versions/{number}/1.md", "Draft {number}.")
    }

    before = tree("novel")
    expect run_command("save novel inbox").exit_code == 0
    expect tree("novel.versions/11") == before
      and read_file("novel.versions/10/1.md") == "Draft 10."
  })
}

test "a save's number follows the highest that starts a name among the versions" with scenarios {
  with_novel(() => {
    write_file("novel.versions/2026-notes.txt", "A stray.")
    expect run_command("save novel inbox").stdout.ends_with(" is in novel.versions/2027\n")
  })
}

test "a summary is private once she has made the folder private" with scenarios {
  with_novel(() => {
    expect run_command("save novel inbox").exit_code == 0
    on_machine(() => file_details.chmod("novel", 0o700))
    write_file("inbox/epilogue.md", "The end.")
    expect run_command("save novel inbox").exit_code == 0
    expect mode("novel.versions/2-summary.txt") == 0o600
  })
}

test "a summary can be read by just those who can list the folder" with scenarios {
  with_novel(() => {
    (group, others) = (each(0..8), each(0..8))
    folder_mode = 0o700 + group * 8 + others
    on_machine(() => file_details.chmod("novel", folder_mode))
    expect run_command("save novel inbox").exit_code == 0
    expect mode("novel.versions/1-summary.txt") == (folder_mode & 0o644)
  })
}

test "writing over a reused chapter leaves the previous submission alone" with scenarios {
  with_machine(() => {
    write_file("novel/1.md", boat)
    write_file("novel/2.md", storm)
    write_file("inbox/1.md", boat)
    write_file("inbox/2.md", "{storm}\nIt went out.\n")
    summary = "2 chapters, 1 with unchanged text.\n\nRevised:\n  2.md (1 paragraph new, 0 gone)\n"
    expect_first_save(summary)

    on_machine(() => overwrite("novel/1.md", "mine\n"))
    expect read_file("novel/1.md") == "mine\n"
    expect tree("novel.versions/1")["1.md"] == boat
    expect run_command("preview novel.versions/1 inbox") == CommandResult { stdout: summary }
  })
}

table Place    | prefix: Str {
  top          | ""
  nested       | "research/maps/"
  notes_shelf  | "unplaced-notes/"
  extras_shelf | "from-revision/"
}

table Kind     | file: Str {
  chapter      | "9.md"
  note         | "9.notes"
  unrecognized | "log.csv"
  hidden       | ".settings"
}

type Holder = agent | author | both

// Each file holds its own path.
fn write_drawn_files(files: [(Place, Kind, Holder)]) {
  for (place, kind, holder) in files {
    path = place.prefix + kind.file
    if holder is :agent | :both { write_file("novel/{path}", path) }
    if holder is :author | :both { write_file("inbox/{path}", path) }
  }
}

test "no edit to one submission reaches another" (
  files: [(Place, Kind, Holder); 4],
  is_recovered: Bool,
) with scenarios {
  set_time_limit(120s)
  with_novel(() => {
    write_drawn_files(files)
    expect run_command("save novel inbox").exit_code == 0
    write_file("inbox/epilogue.md", "The end.")
    expect run_command("save novel inbox").exit_code == 0
    if is_recovered {
      on_machine(() => io.rename("novel", "novel.versions/2-replacement"))  // back into the gap
      expect run_command("recover novel").stdout.starts_with("Finished")
    }

    submissions: List<Path> = ["novel", "novel.versions/1", "novel.versions/2"]
    for edited, folder in submissions {
      before = submissions.map(path => (tree(path), modes(path)))
      on_machine(
        () => for entry in io.walk(folder, enter: _ => true) {
          if entry.stat.kind is :file { overwrite(entry.path, "Edit {edited}.") }
          file_details.chmod(entry.path, 0o700 + edited)
        }
      )

      for at, path in submissions {
        if at != edited { expect (tree(path), modes(path)) == before[at] }
      }
    }
  })
}

test "a save keeps all her files but the chapters, and saving again changes nothing" (
  files: [(Place, Kind, Holder); 5],
) with scenarios {
  set_time_limit(120s)
  with_novel(() => {
    write_drawn_files(files)
    before = tree("novel")
    expect run_command("save novel inbox").exit_code == 0

    after = tree("novel")
    for (place, kind, _) in files {
      path = place.prefix + kind.file
      if not before.has(path) or (place, kind) == (:top, :chapter) { continue }
      is_set_aside = path == "9.notes" and before.has("9.md") != after.has("9.md")
      if is_set_aside {
        expect not after.has(path)
        expect after.count((name, text) => name.starts_with("unplaced-notes/") and text == path)
          == 1
      } else {
        expect after.get(path) == path
      }
    }

    expect_nothing_to_save()
  })
}

test "an unsuitable revision is refused" with scenarios {
  with_novel(() => {
    write_file("word/1.doc", "PK")
    expect_refusal("preview novel word", "has no chapters")
    expect_refusal("preview novel nowhere", "no such file or folder")
    expect_refusal("preview nowhere inbox", "no such file or folder")
    expect_refusal("preview novel {each("novel/", "novel/legal", ".")}", "have to be apart")

    make_links([("inbox/5.md", "/etc/passwd")])
    expect_refusal("preview novel inbox", "is a link")
  })
}

test "a save that needs the name of one of her files changes nothing" with scenarios {
  with_novel(() => {
    write_file(each("novel/unplaced-notes", "novel/4-home.md/map.png"), "Mine.")
    before = tree(".")
    expect_refusal("save novel inbox", "the save needs the name")
    expect tree(".") == before
  })
}

test "the refusal names the shelf that one of her files is in the way of" with scenarios {
  with_machine(() => {
    write_files([
      ("novel/1.md", crossing),
      ("novel/2.md", bilge),
      ("novel/2.notes", "More fear.\n"),
      ("novel/unplaced-notes", "A file of mine.\n"),
      ("inbox/1.md", crossing),
    ])
    before = tree(".")
    expect_refusal("save novel inbox", "the save needs the name unplaced-notes")
    expect tree(".") == before
  })
}
