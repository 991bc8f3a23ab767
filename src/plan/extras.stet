// Plans for the author's files that aren't chapters.
part of plan

// At the top of the folder, these would pass for the agent's own notes, settings or shelves.
fn is_reserved(name: Str) -> Bool {
  names.is_hidden(name)
    or names.is_chapter(name)
    or names.parse_note(name) is not none
    or is_shelf(name)
}

// Returns the paths at which an earlier copy of an extra may be, and would be carried over.
fn earlier_places(name: Str, listing: Listing) -> List<Text> {
  var places = List<Text>()

  // This save may move a note or add to a shelf, and the next would then find no whole copy.
  may_change = names.parse_note(name) is not none or is_shelf(name)
  if listing.has(name) and not may_change { places.push(name) }

  // She may have deleted some, so the numbers can have gaps.
  start = "{extras_shelf}/{names.stem(name)}"
  for path, _ in listing {
    rest = path.strip_prefix(start) else continue
    attempt = rest.trim_prefix(" (").cut(')').0.to_int() else 1
    if path == shelf_path(extras_shelf, name, attempt) { places.push(path) }
  }

  places
}

// Plans for the extras that the folder doesn't have yet.
fn extras<E>(
  changes: Comparison,
  listing: Listing,
  revision: Listing,
  is_copy: fn(Str, Str) -> Bool fails E,
) -> List<Item> fails E | Refusal {
  proved require every chapter in changes.before { listing.has(chapter.name) }

  // The author's files never take the place of the agent's.
  claim if succeeds {
    every item in result { not listing.has(item.to) }
  }

  claim if succeeds { have_distinct_paths(result) }
  claim if succeeds {
    every item in result { is_out_of_the_way(item, changes) }
  }

  var items = List<Item>(), taken = copy listing
  for name, kind in revision {
    invariant every item in items {
      if goes_on_a_shelf(item) { taken.has(item.to) } else { not _rest.has(item.to) }
    }

    invariant every path, _ in listing { taken.has(path) }

    if not names.is_at_top(name) or changes.has_sent_chapter(name) { continue }
    var left_out = Set<Text>()
    if is_shelf(name) and kind is :folder {
      left_out = redundant_paths(name, listing, revision, is_copy)
      if left_out.has(name) { continue }
    } else if earlier_places(name, listing).any(path => is_copy(name, path)) {
      continue
    }

    to: Text = if listing.has(name) or is_reserved(name) {
      reserve_on_shelf(extras_shelf, name, edit taken)
    } else {
      name
    }

    items.push(Item { role: :extra(left_out), from: name, to })
  }

  items
}
