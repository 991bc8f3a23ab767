// Plans for the notes that are made from chapters whose margin comments would be lost.
part of plan

// Makes a commented chapter a note on its match, under the first name that's free.
fn comments_item(source: Size, target: Size, changes: Comparison, planned: [Item]) -> Item {
  require source < changes.before.size, target < changes.after.size
  proved require matching.are_well_named(changes.after)
  claim makes_a_note(result, changes.before[source], changes.after[target])
  claim names.note_stem(result.to) == some(changes.after[target].stem.bytes)
  claim every item in planned { item.to != result.to }

  var attempt = 1
  loop {
    to = names.comments_note(changes.after[target].stem, attempt)
    if not planned.any(item => item.to == to) {
      role: Role = :note(:follows(target, :without_extension))
      return Item { role, from: changes.before[source].name, to }
    }

    attempt += 1
  }
}

// These notes come last, so that her other notes get their names first.
fn with_comments_notes(planned: [Item], changes: Comparison) -> List<Item> {
  proved require matching.are_well_named(changes.after)
  claim planned.is_prefix_of(result)
  claim if have_distinct_paths(planned) { have_distinct_paths(result) }
  claim every at in planned.size..result.size {
    is_on_no_wrong_chapter(result[at], changes) and not goes_on_a_shelf(result[at])
  }

  claim every source in 0..changes.before.size { has_note_if_needed(source, result, changes) }

  var items = copy planned
  for source in 0..changes.before.size {
    :beside(target) = notes.note_from_chapter(source, changes) else continue
    items.push(comments_item(source, target, changes, items))
  }

  items
}
