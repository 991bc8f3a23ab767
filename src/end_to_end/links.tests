// Notes that are symbolic links. test/links.sh tries them on a real disk.
import io
import system
import server/scenarios { run_command, write_file }
import ../main { with_machine }
import ../samples { prose }
import ./books { boat, in_word, money, storm, with_novel }
import ./machine { expect_refusal, make_links, on_machine, shown, tree, write_files }

// She has two chapters, and a note that she keeps outside the folder.
fn with_outside_note(scene: fn()) {
  with_machine(() => {
    write_files([("novel/1.md", boat), ("novel/2.md", storm), ("mine/n.md", "Whose boat?")])
    scene()
  })
}

fn expect_link_refused(message: Str) {
  expect_refusal("preview novel inbox", message)
  expect_refusal("save novel inbox", message)
  on_machine(() => { expect not io.exists("novel.versions") })
}

test "links that would open what they do now are carried over as they are" with scenarios {
  with_outside_note(() => {
    write_files([("novel/2.notes", "More rain."), ("inbox/1-boat.md", boat)])
    make_links([
      ("novel/1.notes", "../mine/n.md"),
      ("novel/2.notes.absolute", "/../here//mine/./n.md"),
      ("novel/2.notes.beside", "2.notes"),
      ("novel/2.notes.dangling", "../mine/n.md/"),
    ])
    expect run_command("save novel inbox").exit_code == 0
    expect shown("novel/1-boat.notes") == "Whose boat?"
    expect shown("novel/unplaced-notes/2.notes.absolute") == "Whose boat?"
    expect shown("novel/unplaced-notes/2.notes.beside") == "More rain."
  })
}

test "a note may link to a chapter for as long as that's unchanged" with scenarios {
  with_outside_note(() => {
    make_links([("novel/general.notes", "1.md")])
    write_file("inbox/1.md", "{boat}\nIt sank.\n")
    expect_link_refused("general.notes would then open something else")
    write_file("inbox/1.md", boat)
    expect run_command("save novel inbox").exit_code == 0 and shown("novel/general.notes") == boat
  })
}

test "a note that links to another never comes to show the wrong chapter's" with scenarios {
  with_novel(() => {
    write_file("novel/1-arrival.notes.md", "On the arrival and the ferry.")
    make_links([("novel/4-ferry.notes.md", "1-arrival.notes.md")])
    write_file("inbox/1-arrival.md", prose("ghi"))  // The dream takes the arrival's old name.
    before = tree("novel")
    expect_refusal("{each("preview", "save")} novel inbox", "would then show another note")
    expect tree("novel") == before
  })
}

test "a save is refused just when a linked note would mislead, however it's spelled"
    with scenarios {
  with_machine(() => {
    targets = [
      "../vault/1.notes",
      "nowhere",
      "1.md/below",
      "3.notes",
      "1.notes",
      "./1.notes",
      "../novel/1.notes",
      "/here/novel/1.notes",
      "latest",
      "1.notes.d/plot",
      "1.notes.link",
    ]
    choice = each(0..targets.size)
    is_reordered = each(false, true)
    for number in 1..=3 {
      write_file("novel/{number}.md", "Chapter {number}.")
      write_file(
        "inbox/{if is_reordered { (number + 1) % 3 + 1 } else { number }}.md",
        "Chapter {number}!",
      )
    }

    for number in 1..=2 {
      for path in ["vault/{number}.notes", "novel/{number}.notes", "novel/{number}.notes.d/plot"] {
        write_file(path, "On {number}.")
      }
    }

    make_links([
      ("novel/latest", "1.notes"),
      ("novel/1.notes.link", "../vault/1.notes"),
      ("novel/2.notes.link", "../vault/2.notes"),
      ("novel/3.notes", targets[choice]),
    ])

    // Every note is renamed, and all but the first three targets lead to a name that another takes.
    if is_reordered and choice >= 3 {
      expect_refusal("save novel inbox", "would then show another note")
    } else {
      expect run_command("save novel inbox").exit_code == 0
    }
  })
}

test "a save is refused if a chain of links would end at another note" with scenarios {
  with_outside_note(() => {
    write_files([("novel/2.notes", "More rain."), ("inbox/1.md", storm), ("inbox/2.md", boat)])
    write_files([("novel/3.md", money), ("inbox/3.md", money)])
    make_links([("novel/1.notes", "../mine/n.md"), ("novel/3.notes", "../novel/1.notes")])
    expect_link_refused("3.notes")
  })
}

test "a save is refused if a linked note wouldn't open from the shelf" with scenarios {
  with_outside_note(() => {
    write_file("inbox/2.md", storm)
    make_links([("novel/1.notes", "../mine/n.md")])
    expect_link_refused("1.notes")
  })
}

test "a save is refused if a note links to one that would be renamed" with scenarios {
  with_outside_note(() => {
    write_files([("novel/1.notes", "On both."), ("inbox/1-boat.md", boat), ("inbox/2.md", storm)])
    make_links([("novel/2.notes", "1.notes")])
    expect_link_refused("2.notes")
  })
}

test "a save is refused if a dangling note would open one that's renamed" with scenarios {
  with_outside_note(() => {
    write_files([("novel/1.notes", "On the boat."), ("inbox/5.md", boat), ("inbox/2.md", storm)])
    target = each("5.notes", "../novel/5.notes", "/here/novel/5.notes", "latest")
    make_links([("novel/3.notes", target), ("novel/latest", "5.notes")])
    expect_link_refused("\"3.notes\" links to")
  })
}

test "a save is refused if a dangling note would open one that's kept separately" with scenarios {
  with_outside_note(() => {
    write_files([("novel/1.notes", "On the boat."), ("inbox/2.md", storm)])
    make_links([("novel/2.notes", "unplaced-notes/1.notes")])
    expect_link_refused("\"2.notes\" links to")
  })
}

test "the refusal gives the name that's taken, or else the dangling link's whole target"
    with scenarios {
  with_outside_note(() => {
    write_files([("novel/1.notes", "On the boat."), ("inbox/5.md", boat), ("inbox/2.md", storm)])
    (target, given) = each(("./5.notes", "5.notes"), ("../novel/5.notes", "../novel/5.notes"))
    make_links([("novel/general.notes", target)])
    expect_link_refused(
      "manuscript: \"general.notes\" links to {given}, which would then show another note: "
        + "replace the link with a copy\n"
    )
  })
}

test "a linked note can't come to show a chapter's comments" with scenarios {
  with_machine(() => {
    write_file("novel/1.docx", in_word(boat, ["Whose boat?"]))
    write_file("inbox/2.md", boat)
    make_links([("novel/general.notes", "2.notes.comments.docx")])
    expect_refusal("save novel inbox", "would then show another note")
  })
}

test "a kept chapter's linked note opens what it did" with scenarios {
  with_outside_note(() => {
    write_file("inbox/2.md", "{storm}\nIt went out.\n")
    make_links([("novel/1.notes", "../mine/n.md"), ("novel/general.notes", "1.md")])
    expect run_command("save --partial novel inbox").exit_code == 0
    expect shown("novel/1.notes") == "Whose boat?" and shown("novel/general.notes") == boat
  })
}

// The ways in which a link can reach one file. The last five pass through another link.
type Spelling =
  | direct
  | from_parent
  | absolute
  | by_alias
  | by_absolute_alias
  | up_from_link
  | by_inner_link
  | by_outer_link

// Returns the target for a link in the folder `from` that leads to `file` in the folder `to`. If it
// has to pass through another link, this makes that one, under the name `via`.
fn spell_target(from: Str, to: Str, file: Str, spelling: Spelling, via: Str) -> Text {
  up = "../".repeat(from.split('/').count())
  direct: Text = if from == to { file } else { "{up}{to}/{file}" }
  match spelling {
    :direct => direct
    :from_parent => "{up}{to}/{file}"
    :absolute => "/here/{to}/{file}"
    :by_alias | :by_absolute_alias => {
      make_links([(via, "novel")])
      "{if spelling is :by_alias { up } else { "/here/" }}{to.replace("novel", via)}/{file}"
    }
    :up_from_link => {
      make_links([(via, "novel/unplaced-notes")])
      "{up}{via}/../../{to}/{file}"
    }
    :by_inner_link => {
      make_links([("{from}/{via}", direct)])
      via
    }
    :by_outer_link => {
      make_links([("mine/{via}", "../{to}/{file}")])
      "/here/mine/{via}"
    }
  }
}

// Each of these is a file or a link. The first three are the notes on chapters 1 to 3.
table Site    | folder: Str            | file: Str {
  first_note  | "novel"                | "1.notes"
  second_note | "novel"                | "2.notes"
  third_note  | "novel"                | "3.notes"
  at_top      | "novel"                | "n.md"
  shelved     | "novel/unplaced-notes" | "n.md"
  outside     | "mine"                 | "n.md"
}

type Outcome = kept | retitled | cut

test "a save goes ahead just if each linked note that opens would open the same text" (
  links: [(Site, Site, Spelling); 4],
  outcomes: [Outcome; 3],
  is_reordered: Bool,
) with scenarios {
  set_time_limit(120s)
  with_machine(() => {
    for site in Site.all { write_file("{site.folder}/{site.file}", site.name) }
    for at, (from, to, spelling) in links {
      path = "{from.folder}/{from.file}"
      on_machine(() => io.remove(system.any_path(path)))
      make_links([(path, spell_target(from.folder, to.folder, to.file, spelling, "via-{at}"))])
    }

    write_file("inbox/epilogue.md", "The end.")
    var new_paths = List<Text>()
    for at, outcome in outcomes {
      number = if is_reordered { 3 - at } else { at + 1 }
      stem = if outcome is :retitled { "{number}-new" } else { "{number}" }
      write_file("novel/{at + 1}.md", "Chapter {at}.")
      if outcome is :cut {
        new_paths.push("novel/unplaced-notes/{at + 1}.notes")
      } else {
        write_file("inbox/{stem}.md", "Chapter {at}.")
        new_paths.push("novel/{stem}.notes")
      }
    }

    before = List.filled_by(3, at => shown("novel/{at + 1}.notes"))
    result = run_command("save novel inbox")
    if result.exit_code != 0 {
      // Move the notes by hand, to see what the save would have done.
      on_machine(() => {
        for at in 0..3 { io.rename("novel/{at + 1}.notes", "mine/{at}") }
        for at, path in new_paths { io.rename("mine/{at}", system.any_path(path)) }
      })
    }

    harmed = [0, 1, 2].filter(at => before[at] is not none and shown(new_paths[at]) != before[at])
    awakened = [0, 1, 2].filter(at => before[at] is none and shown(new_paths[at]) is not none)
    if result.stderr.contains("would then show another note") {
      // A link to a name that another note takes is refused whether it opens or not.
      expect result.exit_code == 1
        and (is_reordered or awakened.any(at => result.stderr.contains("{at + 1}.notes\" links")))
    } else if harmed.first() is some(at) {
      expect result.exit_code == 1 and result.stderr.contains("{at + 1}.notes")
    } else {
      expect result.exit_code == 0
      expect awakened.all(at => shown(new_paths[at]) is some("at_top" | "outside"))
    }
  })
}

// Where a link in the folder may point. Most of these only appear with the save.
table Aim            | path: Str {
  renamed_note       | "5.notes"
  in_renamed_folder  | "5.notes.d/plot"
  renamed_link       | "5.notes.link"
  renamed_dead_link  | "5.notes.dead"
  newly_shelved      | "unplaced-notes/2.notes"
  already_shelved    | "unplaced-notes/7.notes"
  beside_on_shelf    | "7.notes"
  up_from_shelf      | "../general.notes"
  previous_note      | "../novel.versions/1/1.notes"
  previous_chapter   | "../novel.versions/1/1.md"
  past_new_folder    | "maps/../5.notes"
  below_renamed_note | "5.notes/plot"
  new_chapter        | "5.md"
  authors_file       | "maps/island"
  nowhere            | "9.notes"
}

// The link is added to one save's result by hand, so the disk says what it would open.
test "a save is refused just if a dangling note would open another, whatever its path"
    with scenarios {
  set_time_limit(120s)
  (aim, spelling) = (each(Aim.all), each(Spelling.all))
  (link, is_shelved) = each(("3.notes", false), ("2.notes.link", true))
  var would_show: Text? = none
  for is_rehearsal in [true, false] {
    with_machine(() => {
      write_files([("novel/1.md", boat), ("novel/2.md", storm), ("mine/n.md", "A note.")])
      write_files([("inbox/5.md", boat), ("inbox/maps/island", "A map.")])
      for path in [
        "1.notes", "1.notes.d/plot", "2.notes", "general.notes", "unplaced-notes/7.notes",
      ] {
        write_file("novel/{path}", "A note.")
      }

      make_links([("novel/1.notes.link", "../mine/n.md"), ("novel/1.notes.dead", "nowhere")])
      target = spell_target("novel", "novel", aim.path, spelling, "via")
      if is_rehearsal {
        expect run_command("save novel inbox").exit_code == 0
        moved = if is_shelved { "novel/unplaced-notes/{link}" } else { "novel/{link}" }
        make_links([(moved, target)])
        would_show = shown(moved)
        return
      }

      make_links([("novel/{link}", target)])
      if shown("novel/{link}") is not none { return }

      // A link that gives a renamed note's new name is refused even if it wouldn't open.
      if would_show == "A note." or (spelling is :direct and aim.path.starts_with("5.notes")) {
        expect_link_refused("\"{link}\" links to")
      } else {
        expect run_command("save novel inbox").exit_code == 0
      }
    })
  }
}
