// The author's files that aren't chapters, including any shelf of hers that's sent back.
import io
import server/scenarios { CommandResult, read_file, run_command, write_file }
import ../main { with_machine }
import ./books { boat, crossing, revised_novel, storm, with_novel }
import ./machine {
  expect_first_save, expect_nothing_to_save, files_in, on_machine, tree, write_files,
}

test "the author's other files arrive once, and never displace or pass for hers" with scenarios {
  with_novel(() => {
    write_file("novel/synopsis.txt", "First.")
    write_file("inbox/synopsis.txt", "Second.")
    write_file("inbox/maps/island.png", "PNG")
    write_file("inbox/legal/contract.pdf", "15%")
    write_file("inbox/3-gale.notes.md", "The author's own.")
    write_file("inbox/.envrc", "Planted.")
    expect run_command("save novel inbox").stdout
      .contains("synopsis.txt -> from-revision/synopsis.txt")

    var expected = revised_novel()
    expected["synopsis.txt"] = "First."
    expected["maps"] = "/"
    expected["maps/island.png"] = "PNG"
    expected["from-revision"] = "/"
    expected["from-revision/synopsis.txt"] = "Second."
    expected["from-revision/3-gale.notes.md"] = "The author's own."
    expected["from-revision/.envrc"] = "Planted."
    expect tree("novel") == expected
    expect_nothing_to_save()

    write_file("inbox/synopsis.txt", "Third.")
    expected["from-revision/synopsis (2).txt"] = "Third."
    expect run_command("save novel inbox").exit_code == 0 and tree("novel") == expected
  })
}

test "the summary says where each of the author's other files went" with scenarios {
  with_machine(() => {
    write_files([
      ("novel/1.md", crossing),
      ("novel/synopsis.txt", "First.\n"),
      ("novel/from-revision/synopsis.txt", "Second.\n"),
      ("novel/contract.pdf", "Signed.\n"),
      ("inbox/1.md", crossing),
      ("inbox/synopsis.txt", "Third.\n"),
      ("inbox/1.notes", "The author's own.\n"),
      ("inbox/.settings", "wide\n"),
      ("inbox/contract.pdf", "Signed.\n"),
      ("inbox/letter.txt", "Here it is.\n"),
    ])
    var expected = tree("novel")
    expect_first_save("""
      1 chapter, 1 with unchanged text.

      Other files from the revision:
        .settings -> from-revision/.settings
        1.notes -> from-revision/1.notes
        letter.txt
        synopsis.txt -> from-revision/synopsis (2).txt

      Carried over unchanged:
        contract.pdf
        synopsis.txt

      """)
    expected["from-revision/.settings"] = "wide\n"
    expected["from-revision/1.notes"] = "The author's own.\n"
    expected["letter.txt"] = "Here it is.\n"
    expected["from-revision/synopsis (2).txt"] = "Third.\n"
    expect tree("novel") == expected
  })
}

test "the author's file isn't added again once she has deleted an older one" with scenarios {
  with_novel(() => {
    for text in ["First.", "Second.", "Third."] {
      write_file("inbox/synopsis.txt", text)
      expect run_command("save novel inbox").exit_code == 0
    }

    scenarios.remove_file("novel/from-revision/synopsis.txt")
    expect_nothing_to_save()
  })
}

type Difference = renamed | more | fewer | other_kind

test "the author's folder is only taken for a copy of hers if all of it is the same"
    with scenarios {
  with_novel(() => {
    match each(Difference.all) {
      :renamed => write_file("inbox/legal/deal.pdf", "15%")
      :more => for name in ["contract.pdf", "rider.pdf"] { write_file("inbox/legal/{name}", "15%") }
      :fewer => on_machine(() => io.make_folders("inbox/legal"))
      :other_kind => on_machine(() => io.make_folders("inbox/legal/contract.pdf"))
    }

    expect run_command("save novel inbox").exit_code == 0
    expect tree("novel/from-revision/legal") == tree("inbox/legal")
  })
}

test "the author's folder can't take a name that a later chapter may need" with scenarios {
  with_novel(() => {
    write_file("inbox/5.md/map.png", "PNG")
    expect run_command("save novel inbox").exit_code == 0
    expect read_file("novel/from-revision/5.md/map.png") == "PNG"
  })
}

test "a shelf that comes back unchanged doesn't arrive, even as the save adds to hers"
    with scenarios {
  with_novel(() => {
    shelf = each("unplaced-notes", "from-revision")
    for folder in ["novel", "inbox"] { write_file("{folder}/{shelf}/7.notes", "Earlier.") }
    write_file("inbox/2-storm.notes.md", "Too long.")
    expect run_command("save novel inbox").exit_code == 0
    expect read_file("novel/{shelf}/7.notes") == "Earlier."
    expect not tree("novel").has("from-revision/{shelf}")
    expect_nothing_to_save()
  })
}

test "nothing is added when the author sends her whole folder back" with scenarios {
  with_machine(() => {
    for folder in ["novel", "inbox"] {
      write_file("{folder}/1.notes.md", "More rain.\n")
      write_file("{folder}/from-revision/1.notes.md", "More rain.\n")
      write_file("{folder}/from-revision/art/map.txt", "North is up.\n")
      write_file("{folder}/unplaced-notes/9.notes", "An ending?\n")
    }

    write_file("novel/1.md", storm)
    write_file("inbox/1.md", "{storm}\nIt went out.\n")
    expect_first_save("""
      1 chapter, 0 with unchanged text.

      Revised:
        1.md (1 paragraph new, 0 gone)

      Carried over unchanged:
        from-revision
        unplaced-notes

      """)
    expect tree("novel") == tree("inbox")
  })
}

test "her folder stays at three files, however often it comes back" with scenarios {
  with_machine(() => {
    write_files([("novel/1.md", storm), ("novel/1.notes.md", "More rain.\n")])
    for draft in 1..=6 {
      for path, text in files_in("novel") { write_file("inbox/{path}", text) }
      write_file("inbox/1.md", "{storm}\nDraft {draft}.\n")
      expect run_command("save novel inbox").exit_code == 0
      expect files_in("novel").size == 3
    }
  })
}

test "of a shelf that comes back, only the file that the author changed arrives" with scenarios {
  with_machine(() => {
    for folder in ["novel", "inbox"] {
      write_file("{folder}/1.md", boat)
      write_file("{folder}/unplaced-notes/7.notes", "Too slow.\n")
      write_file("{folder}/unplaced-notes/8.notes", "Who is Mara?\n")
    }

    write_files([("novel/2.md", storm), ("novel/2.notes", "Cut this?\n")])
    expect_first_save("""
      1 chapter, 1 with unchanged text.

      Cut:
        2.md

      Notes kept separately:
        2.notes -> unplaced-notes/2.notes (its chapter was cut)

      """)
    expect read_file("novel/unplaced-notes/2.notes") == "Cut this?\n"
    expect not tree("novel").has("from-revision")
    expect_nothing_to_save()

    answer = "Who is Mara?\n\nHis sister.\n"
    write_file("inbox/unplaced-notes/8.notes", answer)
    summary = """
      1 chapter, 1 with unchanged text.

      Other files from the revision:
        unplaced-notes -> from-revision/unplaced-notes

      Carried over unchanged:
        unplaced-notes

      The previous submission is in novel.versions/2

      """
    expect run_command("save novel inbox") == CommandResult { stdout: summary }
    expect tree("novel/from-revision/unplaced-notes") == Map.of_pairs([("8.notes", answer)])

    write_file("inbox/unplaced-notes/2.notes", "Cut this?\n")
    expect_nothing_to_save()
  })
}

test "only files arrive from a returned shelf, even where she has a folder" with scenarios {
  with_novel(() => {
    write_files([("novel/from-revision/art/map", ""), ("inbox/from-revision/art", "")])
    on_machine(() => {
      io.make_folders("inbox/from-revision/empty")
      io.make_folders("inbox/unplaced-notes/empty")
    })

    expect run_command("save novel inbox").exit_code == 0
    expect tree("novel/from-revision").keys()
      == ["art", "art/map", "from-revision", "from-revision/art"]
  })
}

table Leaf    | path: Str {
  shallow     | "7.notes"
  deep        | "art/maps/north.txt"
  beside_deep | "art/cover.txt"
}

// The same size, so that only their bytes tell them apart.
type Wording = this | that

// Where she has a file. Only the first three are the shelf, or a returned copy of it.
type Store = own | first_copy | third_copy | other_shelf | lookalike

test "a returned file arrives just if neither her shelf nor a copy of it has it at that path" (
  hers: [(Store, Leaf, Wording); 6],
  returned: [(Leaf, Wording); 3],
  is_notes_shelf: Bool,
) with scenarios {
  set_time_limit(120s)
  with_machine(() => {
    var shelf = "from-revision", other = "unplaced-notes"
    if is_notes_shelf { swap(edit shelf, edit other) }
    stores = [
      shelf,
      "from-revision/{shelf}",
      "from-revision/{shelf} (3)",
      other,
      "from-revision/{shelf} (old)",
    ]
    for (store, leaf, wording) in hers {
      write_file("novel/{stores[Int(store)]}/{leaf.path}", wording.name)
    }

    for (leaf, wording) in returned { write_file("inbox/{shelf}/{leaf.path}", wording.name) }
    write_files([("novel/1.md", boat), ("inbox/1.md", boat)])

    before = tree("novel")
    arrival = if before.has(stores[1]) { "{stores[1]} (2)" } else { stores[1] }
    var expected = files_in("novel")
    for path, text in files_in("inbox/{shelf}") {
      if not stores[..3].any(store => before.get("{store}/{path}") == text) {
        expected["{arrival}/{path}"] = text
      }
    }

    is_any_new = expected != files_in("novel")
    result = run_command("save novel inbox")
    expect result.exit_code == 0 and files_in("novel") == expected
    expect result.stdout.contains("  {shelf} -> {arrival}\n") == is_any_new
    expect tree("novel").all((path, _) => expected.any((file, _) => file.starts_with(path)))
    expect_nothing_to_save()
  })
}
