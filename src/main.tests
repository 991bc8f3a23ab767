// These tests run the real main on a simulated machine.
import file_details
import server/scenarios { CommandResult, main_host, run_command, start_command, write_file }
import ./samples { prose }

// The author has moved the ferry to the front, revised the storm, cut the dream and added an
// ending.
fn with_novel(scene: fn()) {
  scenarios.run(main, autostart: false, () => {
    write_file("novel/1-arrival.md", prose("abc"))
    write_file("novel/2-storm.md", prose("def"))
    write_file("novel/2-storm.notes.md", "Too long.")
    write_file("novel/3-dream.md", prose("ghi"))
    write_file("novel/3-dream.notes.md", "Cut this?")
    write_file("novel/4-ferry.md", prose("jkl"))
    write_file("novel/legal/contract.pdf", "15%")
    write_file("inbox/1-crossing.md", prose("jkl"))
    write_file("inbox/2-arrival.md", prose("abc"))
    write_file("inbox/3-gale.md", prose("dex"))
    write_file("inbox/4-home.md", prose("mno"))
    scene()
  })
}

fn expect_refusal(arguments: Str, message: Str) {
  result = run_command(arguments)
  expect result.exit_code == 1 and result.stdout == "" and result.stderr.contains(message)
}

const novel_summary = """
  4 chapters, 2 with unchanged text.

  Added:
    4-home.md

  Cut:
    3-dream.md

  Moved:
    1-crossing.md, from position 4 to 1

  Revised:
    3-gale.md (1 paragraph new, 1 gone)

  Renamed:
    1-arrival.md -> 2-arrival.md
    2-storm.md -> 3-gale.md
    4-ferry.md -> 1-crossing.md

  Notes that followed their chapters:
    2-storm.notes.md -> 3-gale.notes.md

  Notes kept separately:
    3-dream.notes.md -> unplaced-notes/3-dream.notes.md (its chapter was cut)

  Carried over unchanged:
    legal

  """

test "a preview prints the summary" with scenarios {
  with_novel(() => {
    expect run_command("preview novel inbox") == CommandResult { stdout: novel_summary }
  })
}

test "an unsuitable revision is refused" with scenarios {
  with_novel(() => {
    write_file("word/1.docx", "PK")
    expect_refusal("preview novel word", "has no chapters")
    expect_refusal("preview novel nowhere", "no such file or folder")
    expect_refusal("preview nowhere inbox", "no such file or folder")
    expect_refusal("preview novel {each("novel/", "novel/legal", ".")}", "have to be apart")

    main_host().run_function(() => {
      file_details.make_symlink("/etc/passwd", "inbox/5.md") catch e { panic("{e}") }
    })

    expect_refusal("preview novel inbox", "is a link")
  })
}

test "a wrong command line exits with 2" with scenarios {
  with_novel(() => {
    expect run_command("preview novel").exit_code == 2
    expect run_command("--help").stdout.contains("usage")
  })
}

test "a reader that goes away ends the tool with 141" with scenarios {
  with_novel(() => {
    process = start_command("preview novel inbox")
    process.close_output()
    expect process.wait_for_exit(1m) == 141
  })
}
