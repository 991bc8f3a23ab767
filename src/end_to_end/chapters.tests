// How text chapters are recognized, matched and put in order.
import server/scenarios { CommandResult, read_file, run_command, write_file }
import ../main { with_machine }
import ../samples { prose }
import ./books { bilge, boat, crossing, ferry, money, storm, with_novel }
import ./machine { expect_first_save, tree, write_files }

test "a prologue with a subtitle is replaced like any other chapter" with scenarios {
  with_novel(() => {
    write_file("novel/Prologue: Before.md", prose("pqr"))
    write_file("inbox/Prologue: Before.md", prose("pqs"))
    expect run_command("save novel inbox").exit_code == 0
    expect read_file("novel/Prologue: Before.md") == prose("pqs")
  })
}

test "a chapter with indented dialogue is revised, and keeps its note" with scenarios {
  with_machine(() => {
    door = "Rain fell.\n\t\"Who is it?\"\n\t\"Only me.\"\n\t\"Come in.\"\n\t\"Thank you.\"\n"
    road = "\t\"Is it far?\"\n\t\"A mile.\"\n\t\"Then walk.\"\n\t\"In this wind?\"\n"
    letter = "    The letter came on a\n    Monday in March.\n\n"
      + "    She read it twice, and\n    put it in the stove.\n"
    unwrapped =
      "The letter came on a Monday in March.\n\nShe read it twice, and put it in the stove.\n"
    write_files([
      ("novel/1.txt", door),
      ("novel/2.txt", road),
      ("novel/3.txt", letter),
      ("inbox/1.txt", door.replace("Only", "Just")),
      ("inbox/2.txt", "The Road\n{road}"),
      ("inbox/3.txt", unwrapped),
    ])
    var expected = tree("inbox")
    for number in 1..=3 {
      write_file("novel/{number}.notes", "On {number}.")
      expected["{number}.notes"] = "On {number}."
    }

    expect_first_save("""
      3 chapters, 0 with unchanged text.

      Revised:
        1.txt (1 paragraph new, 1 gone)
        2.txt (1 paragraph new, 0 gone)
        3.txt (no paragraph reworded)

      """)
    expect tree("novel") == expected
  })
}

test "a chapter hasn't moved if only the dash before its title has changed" with scenarios {
  with_machine(() => {
    write_files([
      ("novel/3 Storm.md", storm),
      ("novel/3a Calm.md", boat),
      ("novel/3.2 Ball.md", money),
      ("novel/3.2a Wreck.md", ferry),
      ("inbox/3—Storm.md", storm),
      ("inbox/3a—Calm.md", boat),
      ("inbox/3.2–Ball.md", money),
      ("inbox/3.2a–Wreck.md", ferry),
    ])
    expect run_command("preview novel inbox") == CommandResult {
      stdout: """
        4 chapters, 4 with unchanged text.

        Renamed:
          3 Storm.md -> 3—Storm.md
          3a Calm.md -> 3a—Calm.md
          3.2 Ball.md -> 3.2–Ball.md
          3.2a Wreck.md -> 3.2a–Wreck.md

        """,
    }
  })
}

test "a chapter that moves past its lettered sequels is listed" with scenarios {
  with_machine(() => {
    write_files([
      ("novel/3~Storm.md", storm),
      ("novel/3a~Calm.md", boat),
      ("novel/3b~Ball.md", money),
      ("inbox/3~Calm.md", boat),
      ("inbox/3a~Ball.md", money),
      ("inbox/4~Storm.md", storm),
    ])
    expect_first_save("""
      3 chapters, 3 with unchanged text.

      Moved:
        4~Storm.md, from position 1 to 3

      Renamed:
        3~Storm.md -> 4~Storm.md
        3a~Calm.md -> 3~Calm.md
        3b~Ball.md -> 3a~Ball.md

      """)
    expect tree("novel") == tree("inbox")
  })
}

test "the epilogue can become the prologue, and a renamed page of headings is cut and added"
    with scenarios {
  with_machine(() => {
    island = "The island smelled of tar.\n\nHer brother had sold the house.\n"
    winter = "Winter closed the harbour.\n\nA letter came with no stamp.\n"
    write_files([
      ("novel/Prologue.md", crossing),
      ("novel/Chapter 2.md", bilge),
      ("novel/5.md", "# Part Two\n"),
      ("novel/ch10.md", island),
      ("novel/Epilogue.md", winter),
      ("novel/Epilogue.notes", "Open with this?\n"),
      ("novel/2026-11-03 call.txt", "She agrees.\n"),
      ("novel.versions/9/1.md", "Draft nine.\n"),
      ("novel.versions/10/1.md", "Draft ten.\n"),
      ("inbox/Prologue.md", winter),
      ("inbox/Chapter 2.md", crossing),
      ("inbox/6.md", "# Part Two\n"),
      ("inbox/ch10.md", bilge),
      ("inbox/Epilogue.md", island),
    ])
    before = tree("novel")
    expect run_command("save novel inbox") == CommandResult {
      stdout: """
        5 chapters, 4 with unchanged text.

        Added:
          6.md

        Cut:
          5.md

        Moved:
          Prologue.md, from position 5 to 1

        Renamed:
          Prologue.md -> Chapter 2.md
          Chapter 2.md -> ch10.md
          ch10.md -> Epilogue.md
          Epilogue.md -> Prologue.md

        Notes that followed their chapters:
          Epilogue.notes -> Prologue.notes

        Carried over unchanged:
          2026-11-03 call.txt

        The previous submission is in novel.versions/11

        """,
    }

    var expected = tree("inbox")
    expected["Prologue.notes"] = "Open with this?\n"
    expected["2026-11-03 call.txt"] = "She agrees.\n"
    expect tree("novel") == expected and tree("novel.versions/11") == before
  })
}

test "a chapter with only headings matches just if its name and bytes are unchanged"
    with scenarios {
  with_machine(() => {
    (name, text) = (each("5.md", "6.md"), each("# Part Two\n", "# Part Two\n\n"))
    write_files([("novel/5.md", "# Part Two\n"), ("inbox/{name}", text)])
    is_untouched = name == "5.md" and text == "# Part Two\n"
    expect run_command("preview novel inbox").stdout
      == if is_untouched {
        "1 chapter, 1 with unchanged text.\n"
      } else {
        "1 chapter, 0 with unchanged text.\n\nAdded:\n  {name}\n\nCut:\n  5.md\n"
      }
  })
}
