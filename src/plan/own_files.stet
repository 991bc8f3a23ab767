// Plans for the book's chapters, and for the agent's own files.
part of plan

// Only the chapter's own match is reused, so that two identical chapters never become one file.
fn chapter_item(changes: Comparison, target: Size) -> Item {
  require target < changes.after.size
  proved require matching.are_well_named(changes.before), matching.are_well_named(changes.after)
  claim supplies(result, changes.after[target], changes.before)
  claim is_in_its_place(result, changes)
  claim every source, fate in changes.fates {
    if fate == :matched(target)
        and matching.is_same_file(changes.before[source], changes.after[target]) {
      keeps_chapter(result, changes.before[source].name)
    }
  }

  chapter = changes.after[target]
  if changes.fates.find(:matched(target)) is some(source)
      and changes.before[source].bytes == chapter.bytes {
    return Item { role: :reused_chapter, from: changes.before[source].name, to: chapter.name }
  }

  Item { role: :new_chapter, from: chapter.name, to: chapter.name }
}

// Plans for one of the agent's own files.
fn carried_item(name: Str, changes: Comparison, edit taken: Listing) -> Item {
  proved require matching.are_well_named(changes.before)
  claim if succeeds { carries(result, name) and is_in_its_place(result, changes) }

  note = names.parse_note(name) else {
    if changes.after.any(chapter => chapter.name == name) { fail Refusal.in_the_way(name) }
    return Item { role: :unrecognized, from: name, to: name }
  }

  verdict = notes.place(note.stem, changes)
  to: Text = match verdict {
    :follows(target, form) => notes.stem_for(changes.after[target], form) + note.suffix
    :set_aside(_) => reserve_on_shelf(notes_shelf, name, edit taken)
    :stays => name
  }

  Item { role: :note(verdict), from: name, to }
}

// Plans for a file that was read as a chapter, if it's to be set aside as a note.
fn shelved_chapter_item(source: Size, changes: Comparison, edit taken: Listing) -> Item? {
  require source < changes.before.size
  proved require matching.are_well_named(changes.before)
  claim if succeeds and result is some(item) { is_in_its_place(item, changes) }

  :separately(reason) = notes.note_from_chapter(source, changes) else return none
  name = changes.before[source].name
  to = reserve_on_shelf(notes_shelf, name, edit taken)
  Item { role: :note(:set_aside(reason)), from: name, to }
}

// Plans for anything at the top of the agent's folder. Returns none for a chapter that isn't set
// aside as a note.
fn own_file_item(name: Str, changes: Comparison, edit taken: Listing) -> Item? {
  proved require matching.are_well_named(changes.before), matching.are_well_named(changes.after)
  proved require not is_below_top(name)
  claim if succeeds {
    match result {
      some(item) => carries(item, name)
        and is_in_its_place(item, changes)
        and is_reserved_for(item, old taken, taken)
      none => changes.before.any(chapter => chapter.name == name)
        and (is_surely_replaced(name, changes) or not names.mentions_notes(name))
    }
  }

  claim if succeeds and matching.have_distinct_names(changes.before) {
    every source, chapter in changes.before {
      if chapter.name == name and has_comments_to_shelve(source, changes) {
        result is some(item) and shelves(item, name)
      }
    }
  }

  claim if fails {
    is_blocked(notes_shelf, old taken) or is_in_a_chapters_way(name, changes)
  }

  claim every path, _ in old taken { taken.has(path) }
  claim taken.get(notes_shelf) == (old taken).get(notes_shelf)

  match changes.before.find_where(chapter => chapter.name == name) {
    some(source) => shelved_chapter_item(source, changes, edit taken)
    none => carried_item(name, changes, edit taken)
  }
}

// The book's chapters come first in the result, and then the agent's files.
fn chapters_and_own_files(changes: Comparison, listing: Listing) -> List<Item> {
  proved require matching.are_well_named(changes.before), matching.are_well_named(changes.after)
  proved require matching.have_distinct_names(changes.after)

  // Each note takes the stem of its chapter's match, goes on the shelf, or keeps a name that's no
  // chapter's, as its verdict says.
  claim if succeeds {
    every item in result { is_in_its_place(item, changes) }
  }

  // Whatever will be read as a note on a new chapter was a note on the chapter that it matches.
  claim if succeeds {
    every item in result { is_on_no_wrong_chapter(item, changes) }
  }

  // A note on no old chapter goes on the shelf if it fits any chapter when ASCII case is ignored.
  claim if succeeds {
    every item in result { is_shelved_if_in_other_case(item, changes) }
  }

  // Nothing overwrites anything else, or a note that was already on the shelf.
  claim if succeeds { have_distinct_paths(result) }
  claim if succeeds {
    every item in result { not (goes_on_a_shelf(item) and listing.has(item.to)) }
  }

  // Nothing is made up.
  claim if succeeds {
    every item in result { has_a_source(item, changes, listing) }
  }

  // It only refuses if something of the agent's has a name that it may need.
  claim if fails {
    is_blocked(notes_shelf, listing)
      or any name, _ in listing { is_in_a_chapters_way(name, changes) }
  }

  // Each of the revision's chapters is included, and an old file only stands in for identical
  // bytes.
  claim if succeeds {
    every chapter in changes.after {
      any item in result { supplies(item, chapter, changes.before) }
    }
  }

  // A kept chapter is her own file, under its own name.
  claim if succeeds {
    every name in changes.kept {
      any item in result { keeps_chapter(item, name) }
    }
  }

  // A note on it keeps its name too, unless that fits another chapter.
  claim if succeeds {
    every item in result { stays_if_on_kept_chapter(item, changes) }
  }

  // Nothing but the old chapters is left behind, and only a note can change its name.
  claim if succeeds {
    every name, _ in listing {
      is_below_top(name)
        or changes.before.any(chapter => chapter.name == name)
        or any item in result { carries(item, name) }
    }
  }

  // Whatever has "note" or "notes" in its name is carried, unless the revision surely replaces it.
  claim if succeeds {
    every name, _ in listing {
      if not is_below_top(name) and names.mentions_notes(name) {
        is_surely_replaced(name, changes) or any item in result { carries(item, name) }
      }
    }
  }

  // So is a chapter whose comments would be lost, if it can't be a note on its match.
  claim if succeeds and matching.have_distinct_names(changes.before) {
    every source, chapter in changes.before {
      if listing.has(chapter.name) and has_comments_to_shelve(source, changes) {
        any item in result { shelves(item, chapter.name) }
      }
    }
  }

  var items = List.filled_by(changes.after.size, target => chapter_item(changes, target))
  var taken = copy listing
  for name, _ in listing {
    invariant is_partial_plan(items, changes, taken)
    invariant every item in items { has_a_source(item, changes, listing) }
    invariant every item in items { not (carries(item, item.from) and _rest.has(item.from)) }
    invariant every item in items { not (goes_on_a_shelf(item) and listing.has(item.to)) }
    invariant every path, _ in listing { taken.has(path) }
    invariant taken.get(notes_shelf) == listing.get(notes_shelf)
    invariant if matching.have_distinct_names(changes.before) {
      every source, chapter in changes.before {
        if listing.has(chapter.name) and has_comments_to_shelve(source, changes) {
          _rest.has(chapter.name) or any item in items { shelves(item, chapter.name) }
        }
      }
    }

    if not names.is_at_top(name) { continue }
    spec was_taken = taken
    item = own_file_item(name, changes, edit taken) else continue
    proof one_more_file(items, item, changes, was_taken, taken)
    items.push(item)
  }

  prove every item in items { is_on_no_wrong_chapter(item, changes) } by {
    lands_on_no_wrong_chapter(item, changes)
  }

  prove every item in items { is_shelved_if_in_other_case(item, changes) } by {
    other_case_is_shelved(item, changes)
  }

  prove every item in items { stays_if_on_kept_chapter(item, changes) } by {
    stays_beside_kept_chapter(item, changes)
  }

  items
}
