// A book inside another book's folder. test/nested.sh tries that on a real disk.
import file_details
import io
import system
import server/scenarios { read_file, run_command, write_file }
import ../main { with_machine }
import ./books { boat, ferry, money, storm }
import ./machine { interrupt, make_links, on_machine, tree, write_files }

// `series` is a book, with another inside it. Their revisions are `outer` and `inner`.
fn with_series(book: Path, scene: fn()) {
  with_machine(() => {
    write_files([("series/1.md", boat), ("outer/1.md", ferry), ("inner/1.md", money)])
    write_file("{book.display()}/1.md", storm)
    scene()
  })
}

fn expect_landed_or_untouched(book: Path, inner: Int, outer: Int) {
  expect (inner, outer) is (0, 0) | (0, 1) | (1, 0)
  expect tree(book) == Map.of_pairs([("1.md", if inner == 0 { money } else { storm })])
  expect read_file("series/1.md") == if outer == 0 { ferry } else { boat }
}

table Nesting | book: Str         | given: Str {
  next_level  | "series/book"     | "series/book"
  deep        | "series/a/b/book" | "/here/series/a/b/book"
  by_link     | "series/a/book"   | "alias/book"
}

test "a save lands in the folder that was named, whenever the one around it is saved"
    with scenarios {
  set_time_limit(120s)
  nesting = each(Nesting.all)
  book = system.any_path(nesting.book)
  with_series(book, () => {
    make_links([("alias", "series/a")])
    var first = "save {nesting.given} inner", second = "save series outer"
    is_outer_first = each(false, true)
    if is_outer_first { swap(edit first, edit second) }

    (result, meanwhile) = interrupt(first, pause: 1s, () => run_command(second).exit_code)
    (paused, other) = (result.exit_code, meanwhile else return)
    (inner, outer) = if is_outer_first { (other, paused) } else { (paused, other) }
    expect_landed_or_untouched(book, inner, outer)
  })
}

test "a save backs out if a folder around it is moved, though no lock could be taken"
    with scenarios {
  set_time_limit(120s)
  with_series("series/book", () => {
    on_machine(() => file_details.chmod("/here", 0o300))
    (result, was_still_old) = interrupt("save series/book inner", () => {
      on_machine(() => io.rename("series", "moved", durable: false))
      read_file("moved/book/1.md") == storm
    })

    if was_still_old is none { expect result.exit_code == 0 }
    if was_still_old == true { expect result.exit_code == 1 }
    if result.exit_code != 0 { expect tree("moved/book") == Map.of_pairs([("1.md", storm)]) }
  })
}
