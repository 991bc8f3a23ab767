// Lemmas about the paths in a plan.
part of plan

proof fn lands_on_no_wrong_chapter(item: Item, changes: Comparison) {
  require is_in_its_place(item, changes), matching.are_well_named(changes.after)
  claim is_on_no_wrong_chapter(item, changes)

  if item.role is :note(:follows(target, form)) and names.note_stem(item.from) is some(stem) {
    names.renamed_note_reads_back(item.from, stem, notes.stem_for(changes.after[target], form))
  }
}

proof fn other_case_is_shelved(item: Item, changes: Comparison) {
  require is_in_its_place(item, changes)
  claim is_shelved_if_in_other_case(item, changes)

  if names.note_stem(item.from) is some(stem) { notes.ascii_case_is_covered(stem, changes) }
}

proof fn stays_beside_kept_chapter(item: Item, changes: Comparison) {
  require is_in_its_place(item, changes), matching.have_distinct_names(changes.after)
  claim stays_if_on_kept_chapter(item, changes)
}

// What an item's name at the top of the replacement is read as.
proof fn name_shows_role(item: Item, changes: Comparison) {
  require is_in_its_place(item, changes), matching.are_well_named(changes.after)
  require not goes_on_a_shelf(item)
  claim match item.role {
    :note(:follows(target, form)) =>
      names.note_stem(item.to) == some(notes.stem_for(changes.after[target], form).bytes)
    :note(:stays) => item.to == item.from
      and names.note_stem(item.to) is some(stem)
      and every chapter in changes.after { not notes.fits(stem, chapter) }
    :note(:set_aside(_)) => false
    else => names.note_stem(item.to) is none
  }

  if item.role is :note(:follows(target, form)) and names.note_stem(item.from) is some(stem) {
    names.renamed_note_reads_back(item.from, stem, notes.stem_for(changes.after[target], form))
  }
}

// Two of the agent's files never get one name at the top.
proof fn stay_apart(a: Item, b: Item, changes: Comparison) {
  require is_in_its_place(a, changes), is_in_its_place(b, changes)
  require matching.are_well_named(changes.after)
  claim if carries(a, a.from) and carries(b, b.from) and a.to == b.to and not goes_on_a_shelf(a) {
    a.from == b.from
  }

  if a.to == b.to and not goes_on_a_shelf(a) {
    name_shows_role(a, changes)
    name_shows_role(b, changes)
    if a.role is :note(:follows(target, form))
        and b.role is :note(:follows(other, other_form))
        and names.note_stem(a.from) is some(stem)
        and names.note_stem(b.from) is some(other_stem) {
      prove notes.leads_to(stem, target, form, changes)
        and notes.leads_to(other_stem, other, other_form, changes)

      // They follow the same chapter, so they came from the same one.
      prove target == other and form == other_form and stem == other_stem
    }
  }
}

// None of the agent's files gets the name of a new chapter.
proof fn avoids_chapters(item: Item, changes: Comparison) {
  require is_in_its_place(item, changes),
    carries(item, item.from),
    matching.are_well_named(changes.after)
  claim every chapter in changes.after { chapter.name != item.to }

  if not goes_on_a_shelf(item) { name_shows_role(item, changes) }
}

// The revision's chapters, and then some of the agent's files, whose paths on a shelf are `taken`.
spec fn is_partial_plan(items: [Item], changes: Comparison, taken: Listing) -> Bool {
  opaque
  have_distinct_paths(items) and every item in items {
    is_in_its_place(item, changes)
      and (carries(item, item.from) or any chapter in changes.after { chapter.name == item.to })
      and (taken.has(item.to) or not goes_on_a_shelf(item))
  }
}

proof fn one_more_file(
  items: [Item],
  item: Item,
  changes: Comparison,
  was_taken: Listing,
  taken: Listing,
) {
  require is_partial_plan(items, changes, was_taken), matching.are_well_named(changes.after)
  require is_in_its_place(item, changes),
    carries(item, item.from),
    is_reserved_for(item, was_taken, taken)
  require every other in items { not carries(other, item.from) }
  require every path, _ in was_taken { taken.has(path) }
  claim is_partial_plan(items + [item], changes, taken)

  avoids_chapters(item, changes)
  prove every other in items { other.to != item.to } by { stay_apart(other, item, changes) }
}

proof fn extra_stays_apart(extra: Item, item: Item, changes: Comparison, listing: Listing) {
  require is_out_of_the_way(extra, changes), not listing.has(extra.to)
  require is_in_its_place(item, changes), has_a_source(item, changes, listing)
  require matching.are_well_named(changes.after)
  claim extra.to != item.to

  if not goes_on_a_shelf(item) { name_shows_role(item, changes) }
}

proof fn extras_are_harmless(items: [Item], others: [Item], changes: Comparison, listing: Listing) {
  require matching.are_well_named(changes.after)
  require is_harmless(items, changes, listing), have_distinct_paths(others)
  require every item in items {
    is_in_its_place(item, changes) and has_a_source(item, changes, listing)
  }

  require every extra in others {
    is_out_of_the_way(extra, changes) and not listing.has(extra.to)
  }

  claim is_harmless(items + others, changes, listing)

  prove every extra in others {
    every item in items { extra.to != item.to }
  } by {
    prove every each_item in items { extra.to != each_item.to } by {
      extra_stays_apart(extra, each_item, changes, listing)
    }
  }
}
