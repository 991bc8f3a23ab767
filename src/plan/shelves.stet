// A shelf is a subfolder for things that have no place at the top.
part of plan

const notes_shelf = "unplaced-notes"
const extras_shelf = "from-revision"

fn is_shelf(name: Str) -> Bool { name == notes_shelf or name == extras_shelf }

// Returns the path of an entry on a shelf. Later attempts are numbered, as in "map (2).png".
fn shelf_path(shelf: Str, name: Str, attempt: Int) -> Text {
  claim is_on_shelf(result, shelf) and result[shelf.size] == '/'

  stem = names.stem(name)
  if attempt == 1 { "{shelf}/{name}" } else { "{shelf}/{stem} ({attempt}){name[stem.size..]}" }
}

fn reserve_on_shelf(shelf: Str, name: Str, edit taken: Listing) -> Text {
  claim if succeeds { is_on_shelf(result, shelf) and is_below_top(result) }
  claim fails == is_blocked(shelf, old taken)
  claim taken.get(shelf) == (old taken).get(shelf)

  // Nothing that's already on the shelf is displaced.
  claim if succeeds { not (old taken).has(result) and taken.has(result) }
  claim every path, _ in old taken { taken.has(path) }

  if taken.get(shelf) is some(kind) and kind is not :folder { fail Refusal.in_the_way(shelf) }
  var attempt = 1
  loop {
    path = shelf_path(shelf, name, attempt)
    if not taken.has(path) {
      taken[path] = :file
      return path
    }

    attempt += 1
  }
}
