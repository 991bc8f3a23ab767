// The terms in which the plan's claims are stated. The code doesn't use them.
part of plan

// Paths and shelves.

spec fn is_below_top(path: Str) -> Bool { path.has('/') }

// A shelf is the only folder that the plan puts an item in.
spec fn goes_on_a_shelf(item: Item) -> Bool { is_below_top(item.to) }

spec fn is_on_shelf(path: [u8], shelf: [u8]) -> Bool { path.starts_with(shelf + "/") }

spec fn is_blocked(shelf: Str, listing: Listing) -> Bool {
  listing.get(shelf) is some(kind) and kind is not :folder
}

spec fn is_reserved_for(item: Item, was_taken: Listing, taken: Listing) -> Bool {
  if goes_on_a_shelf(item) { taken.has(item.to) and not was_taken.has(item.to) } else { true }
}

pub spec fn have_distinct_paths(items: [Item]) -> Bool {
  every second in 0..items.size {
    every first in 0..second { items[first].to != items[second].to }
  }
}

// What an item brings, and from where.

spec fn supplies(item: Item, chapter: Chapter, before: [Chapter]) -> Bool {
  item.to == chapter.name and match item.role {
    :new_chapter => item.from == chapter.name
    :reused_chapter => any other in before {
      other.name == item.from and other.bytes == chapter.bytes
    }
    else => false
  }
}

spec fn keeps_chapter(item: Item, name: Str) -> Bool {
  item.role is :reused_chapter and item.from == name and item.to == name
}

spec fn carries(item: Item, name: Str) -> Bool {
  item.from == name and (item.role is :note(_) or (item.role is :unrecognized and item.to == name))
}

spec fn shelves(item: Item, name: Str) -> Bool {
  item.role is :note(_) and item.from == name and is_on_shelf(item.to, notes_shelf)
}

spec fn has_a_source(item: Item, changes: Comparison, listing: Listing) -> Bool {
  (carries(item, item.from) and listing.has(item.from) and not is_below_top(item.from))
    or any chapter in changes.after { supplies(item, chapter, changes.before) }
}

spec fn is_surely_replaced(name: Str, changes: Comparison) -> Bool {
  any source, fate in changes.fates { changes.before[source].name == name and fate is :matched(_) }
}

// Where an item may go.

spec fn is_in_a_chapters_way(name: Str, changes: Comparison) -> Bool {
  changes.after.any(chapter => chapter.name == name)
    and not changes.before.any(chapter => chapter.name == name)
}

// A note has the right verdict, and the path that goes with it. Nothing else gets a note's name.
spec fn is_in_its_place(item: Item, changes: Comparison) -> Bool {
  opaque
  match (item.role, names.note_stem(item.from)) {
    (:note(verdict), some(stem)) => notes.is_right(verdict, stem, changes) and match verdict {
      :follows(target, form) => target < changes.after.size
        and stem.size <= item.from.size
        and item.to.bytes
          == notes.stem_for(changes.after[target], form).bytes + item.from.bytes[stem.size..]
      :set_aside(_) => is_on_shelf(item.to, notes_shelf)
      :stays => item.to == item.from
    }
    (:note(:set_aside(reason)), none) => is_on_shelf(item.to, notes_shelf)
      and any source, chapter in changes.before {
        chapter.name == item.from
          and notes.note_from_chapter(source, changes) == :separately(reason)
      }
    (:unrecognized, none) => item.to == item.from
      and every chapter in changes.after { chapter.name != item.to }
    (:new_chapter | :reused_chapter, none) => names.is_plain(item.to)
    else => false
  }
}

// An extra is on its shelf, or else has a name that's no note's, chapter's or shelf's.
spec fn is_out_of_the_way(item: Item, changes: Comparison) -> Bool {
  item.role is :extra(_)
    and (is_on_shelf(item.to, extras_shelf)
      or (not goes_on_a_shelf(item)
        and names.note_stem(item.to) is none
        and item.to != notes_shelf
        and item.to != extras_shelf
        and every chapter in changes.after { chapter.name != item.to }))
}

// What comes before ".notes" is the chapter's name, with or without its extension.
spec fn is_note_on(name: [u8], chapter: Chapter) -> Bool {
  names.note_stem(name) is some(stem) and (stem == chapter.stem.bytes or stem == chapter.name.bytes)
}

spec fn is_on_no_wrong_chapter(item: Item, changes: Comparison) -> Bool {
  every target, chapter in changes.after {
    if is_note_on(item.to, chapter) {
      item.role is :note(_) and any source, fate in changes.fates {
        (is_note_on(item.from, changes.before[source]) or item.from == changes.before[source].name)
          and fate == :matched(target)
      }
    }
  }
}

spec fn is_shelved_if_in_other_case(item: Item, changes: Comparison) -> Bool {
  if names.note_stem(item.from) is some(stem)
      and notes.fits_one_in_any_ascii_case(stem, changes)
      and every chapter in changes.before { not notes.fits(stem, chapter) } {
    is_on_shelf(item.to, notes_shelf)
  } else {
    true
  }
}

spec fn fits_only(name: Str, stem: [u8], chapters: [Chapter]) -> Bool {
  every chapter in chapters { notes.fits(stem, chapter) == (chapter.name == name) }
}

spec fn stays_if_on_kept_chapter(item: Item, changes: Comparison) -> Bool {
  every name in changes.kept {
    if names.note_stem(item.from) is some(stem)
        and matching.have_distinct_names(changes.before)
        and fits_only(name, stem, changes.before)
        and fits_only(name, stem, changes.after) {
      item.to == item.from
    }
  }
}

// Nothing overwrites anything else, or will be read as a note on the wrong chapter.
pub spec fn is_harmless(items: [Item], changes: Comparison, listing: Listing) -> Bool {
  have_distinct_paths(items) and every item in items {
    is_on_no_wrong_chapter(item, changes) and not (goes_on_a_shelf(item) and listing.has(item.to))
  }
}

// Margin comments.

spec fn has_comments_to_shelve(source: Int, changes: Comparison) -> Bool {
  notes.would_lose_a_comment(source, changes) and not notes.can_go_beside_match(source, changes)
}

spec fn makes_a_note(item: Item, before: Chapter, after: Chapter) -> Bool {
  item.role is :note(_)
    and item.from == before.name
    and is_note_on(item.to, after)
    and not goes_on_a_shelf(item)
}

spec fn has_note_if_needed(source: Int, items: [Item], changes: Comparison) -> Bool {
  if notes.would_lose_a_comment(source, changes)
      and notes.can_go_beside_match(source, changes)
      and changes.fates[source] is :matched(target) {
    any item in items {
      makes_a_note(item, changes.before[source], changes.after[target])
    }
  } else {
    true
  }
}

// A comment on an old chapter is in its match, in a note on that match, or on the shelf.
spec fn preserves_comment(
  items: [Item],
  text: Text,
  chapter: Chapter,
  fate: Fate,
  changes: Comparison,
) -> Bool {
  any item in items {
    shelves(item, chapter.name)
      or (fate is :matched(target)
        and target < changes.after.size
        and (makes_a_note(item, chapter, changes.after[target])
          or (notes.has_comment(changes.after[target], text)
            and supplies(item, changes.after[target], changes.before))))
  }
}
