// Lists what goes into the replacement folder, and where each thing comes from.
part plan/rules, proofs/plan

import system { FileKind }
import ./comparison { Comparison, Fate }
import ./matching { Chapter }
import ./names
import ./notes { Verdict }
import ./refusal { Refusal }

// A shelf is a subfolder for things that have no place at the top.
const notes_shelf = "unplaced-notes"
const extras_shelf = "from-revision"

// Every path in the agent's folder, at any depth.
pub type Listing = Map<Text, FileKind>

// An `extra` is anything in the revision that isn't a chapter, such as a cover letter. It holds the
// paths in the revision that are left out of it, which only a returned shelf has.
pub type Role = new_chapter | reused_chapter | note(Verdict) | unrecognized | extra(Set<Text>)

// A file, or a folder with all that's in it. `from` is its name at the top of the revision or of
// the agent's folder, and `to` is its path in the replacement.
pub data Item { role: Role, from: Text, to: Text }

pub fn Item.is_from_revision(self) -> Bool { @role is :new_chapter | :extra(_) }

// Returns the shelf that the item goes on, or none if it goes at the top.
pub fn Item.shelf(self) -> Str? {
  if @to.cut('/') is (shelf, some(_)) { shelf } else { none }
}

pub fn Item.leaves_out(self, path: Str) -> Bool { @role is :extra(left_out) and left_out.has(path) }

// True if one of the item's paths is a note of hers, or in one, or on the shelf for them.
pub fn Item.carries_note(self, path: Str) -> Bool {
  @role is :note(_) or (@role is :unrecognized and path.starts_with("{notes_shelf}/"))
}

// Only the chapter's own match is reused, so that two identical chapters never become one file.
fn chapter_item(changes: Comparison, target: Size) -> Item {
  require target < changes.after.size
  proved require matching.are_well_named(changes.before), matching.are_well_named(changes.after)
  claim supplies(result, changes.after[target], changes.before)
  claim is_in_its_place(result, changes)
  claim every source, fate in changes.fates {
    if fate == :matched(target)
        and matching.is_same_file(changes.before[source], changes.after[target]) {
      keeps_chapter(result, changes.before[source].name)
    }
  }

  chapter = changes.after[target]
  if changes.fates.find(:matched(target)) is some(source)
      and changes.before[source].bytes == chapter.bytes {
    return Item { role: :reused_chapter, from: changes.before[source].name, to: chapter.name }
  }

  Item { role: :new_chapter, from: chapter.name, to: chapter.name }
}

// Returns the path of an entry on a shelf. Later attempts are numbered, as in "map (2).png".
fn shelf_path(shelf: Str, name: Str, attempt: Int) -> Text {
  claim is_on_shelf(result, shelf) and result[shelf.size] == '/'

  stem = names.stem(name)
  if attempt == 1 { "{shelf}/{name}" } else { "{shelf}/{stem} ({attempt}){name[stem.size..]}" }
}

fn reserve_on_shelf(shelf: Str, name: Str, edit taken: Listing) -> Text {
  claim if succeeds { is_on_shelf(result, shelf) and is_below_top(result) }
  claim fails == is_blocked(shelf, old taken)
  claim taken.get(shelf) == (old taken).get(shelf)

  // Nothing that's already on the shelf is displaced.
  claim if succeeds { not (old taken).has(result) and taken.has(result) }
  claim every path, _ in old taken { taken.has(path) }

  if taken.get(shelf) is some(kind) and kind is not :folder { fail Refusal.in_the_way(shelf) }
  var attempt = 1
  loop {
    path = shelf_path(shelf, name, attempt)
    if not taken.has(path) {
      taken[path] = :file
      return path
    }

    attempt += 1
  }
}

// Plans for one of the agent's own files.
fn carried_item(name: Str, changes: Comparison, edit taken: Listing) -> Item {
  proved require matching.are_well_named(changes.before)
  claim if succeeds { carries(result, name) and is_in_its_place(result, changes) }

  note = names.parse_note(name) else {
    if changes.after.any(chapter => chapter.name == name) { fail Refusal.in_the_way(name) }
    return Item { role: :unrecognized, from: name, to: name }
  }

  verdict = notes.place(note.stem, changes)
  to: Text = match verdict {
    :follows(target, form) => notes.stem_for(changes.after[target], form) + note.suffix
    :set_aside(_) => reserve_on_shelf(notes_shelf, name, edit taken)
    :stays => name
  }

  Item { role: :note(verdict), from: name, to }
}

// Plans for a file that was read as a chapter, if it's to be set aside as a note.
fn shelved_chapter_item(source: Size, changes: Comparison, edit taken: Listing) -> Item? {
  require source < changes.before.size
  proved require matching.are_well_named(changes.before)
  claim if succeeds and result is some(item) { is_in_its_place(item, changes) }

  :separately(reason) = notes.note_from_chapter(source, changes) else return none
  name = changes.before[source].name
  to = reserve_on_shelf(notes_shelf, name, edit taken)
  Item { role: :note(:set_aside(reason)), from: name, to }
}

// Plans for anything at the top of the agent's folder. Returns none for a chapter that isn't set
// aside as a note.
fn own_file_item(name: Str, changes: Comparison, edit taken: Listing) -> Item? {
  proved require matching.are_well_named(changes.before), matching.are_well_named(changes.after)
  proved require not is_below_top(name)
  claim if succeeds {
    match result {
      some(item) => carries(item, name)
        and is_in_its_place(item, changes)
        and is_reserved_for(item, old taken, taken)
      none => changes.before.any(chapter => chapter.name == name)
        and (is_surely_replaced(name, changes) or not names.mentions_notes(name))
    }
  }

  claim if succeeds and matching.have_distinct_names(changes.before) {
    every source, chapter in changes.before {
      if chapter.name == name and has_comments_to_shelve(source, changes) {
        result is some(item) and shelves(item, name)
      }
    }
  }

  claim if fails {
    is_blocked(notes_shelf, old taken) or is_in_a_chapters_way(name, changes)
  }

  claim every path, _ in old taken { taken.has(path) }
  claim taken.get(notes_shelf) == (old taken).get(notes_shelf)

  match changes.before.find_where(chapter => chapter.name == name) {
    some(source) => shelved_chapter_item(source, changes, edit taken)
    none => carried_item(name, changes, edit taken)
  }
}

// Plans for the revision's chapters and the agent's files.
fn chapters_and_own_files(changes: Comparison, listing: Listing) -> List<Item> {
  proved require matching.are_well_named(changes.before), matching.are_well_named(changes.after)
  proved require matching.have_distinct_names(changes.after)

  // Each note takes the stem of its chapter's match, goes on the shelf, or keeps a name that's no
  // chapter's, as its verdict says.
  claim if succeeds {
    every item in result { is_in_its_place(item, changes) }
  }

  // Whatever will be read as a note on a new chapter was a note on the chapter that it matches.
  claim if succeeds {
    every item in result { is_on_no_wrong_chapter(item, changes) }
  }

  // Nothing overwrites anything else, or a note that was already on the shelf.
  claim if succeeds { have_distinct_paths(result) }
  claim if succeeds {
    every item in result { not (goes_on_a_shelf(item) and listing.has(item.to)) }
  }

  // Nothing is made up.
  claim if succeeds {
    every item in result { has_a_source(item, changes, listing) }
  }

  // It only refuses if something of the agent's has a name that it may need.
  claim if fails {
    is_blocked(notes_shelf, listing)
      or any name, _ in listing { is_in_a_chapters_way(name, changes) }
  }

  // Each of the revision's chapters is included, and an old file only stands in for identical
  // bytes.
  claim if succeeds {
    every chapter in changes.after {
      any item in result { supplies(item, chapter, changes.before) }
    }
  }

  // A kept chapter is her own file, under its own name.
  claim if succeeds {
    every name in changes.kept {
      any item in result { keeps_chapter(item, name) }
    }
  }

  // A note on it keeps its name too, unless that fits another chapter.
  claim if succeeds {
    every item in result { stays_if_on_kept_chapter(item, changes) }
  }

  // Nothing but the old chapters is left behind, and only a note can change its name.
  claim if succeeds {
    every name, _ in listing {
      is_below_top(name)
        or changes.before.any(chapter => chapter.name == name)
        or any item in result { carries(item, name) }
    }
  }

  // Whatever has "note" or "notes" in its name is carried, unless the revision surely replaces it.
  claim if succeeds {
    every name, _ in listing {
      if not is_below_top(name) and names.mentions_notes(name) {
        is_surely_replaced(name, changes) or any item in result { carries(item, name) }
      }
    }
  }

  // So is a chapter whose comments would be lost, if it can't be a note on its match.
  claim if succeeds and matching.have_distinct_names(changes.before) {
    every source, chapter in changes.before {
      if listing.has(chapter.name) and has_comments_to_shelve(source, changes) {
        any item in result { shelves(item, chapter.name) }
      }
    }
  }

  var items = List.filled_by(changes.after.size, target => chapter_item(changes, target))
  var taken = copy listing
  for name, _ in listing {
    invariant is_partial_plan(items, changes, taken)
    invariant every item in items { has_a_source(item, changes, listing) }
    invariant every item in items { not (carries(item, item.from) and _rest.has(item.from)) }
    invariant every item in items { not (goes_on_a_shelf(item) and listing.has(item.to)) }
    invariant every path, _ in listing { taken.has(path) }
    invariant taken.get(notes_shelf) == listing.get(notes_shelf)
    invariant if matching.have_distinct_names(changes.before) {
      every source, chapter in changes.before {
        if listing.has(chapter.name) and has_comments_to_shelve(source, changes) {
          _rest.has(chapter.name) or any item in items { shelves(item, chapter.name) }
        }
      }
    }

    if not names.is_at_top(name) { continue }
    spec was_taken = taken
    item = own_file_item(name, changes, edit taken) else continue
    proof one_more_file(items, item, changes, was_taken, taken)
    items.push(item)
  }

  prove every item in items { is_on_no_wrong_chapter(item, changes) } by {
    lands_on_no_wrong_chapter(item, changes)
  }

  prove every item in items { stays_if_on_kept_chapter(item, changes) } by {
    stays_beside_kept_chapter(item, changes)
  }

  items
}

// Makes a commented chapter a note on its match, under the first name that's free.
fn comments_item(source: Size, target: Size, changes: Comparison, planned: [Item]) -> Item {
  require source < changes.before.size, target < changes.after.size
  proved require matching.are_well_named(changes.after)
  claim makes_a_note(result, changes.before[source], changes.after[target])
  claim names.note_stem(result.to) == some(changes.after[target].stem.bytes)
  claim every item in planned { item.to != result.to }

  var attempt = 1
  loop {
    to = names.comments_note(changes.after[target].stem, attempt)
    if not planned.any(item => item.to == to) {
      role: Role = :note(:follows(target, :without_extension))
      return Item { role, from: changes.before[source].name, to }
    }

    attempt += 1
  }
}

// These notes come last, so that her other notes get their names first.
fn with_comments_notes(planned: [Item], changes: Comparison) -> List<Item> {
  proved require matching.are_well_named(changes.after)
  claim planned.is_prefix_of(result)
  claim if have_distinct_paths(planned) { have_distinct_paths(result) }
  claim every at in planned.size..result.size {
    is_on_no_wrong_chapter(result[at], changes) and not goes_on_a_shelf(result[at])
  }

  claim every source in 0..changes.before.size { has_note_if_needed(source, result, changes) }

  var items = copy planned
  for source in 0..changes.before.size {
    :beside(target) = notes.note_from_chapter(source, changes) else continue
    items.push(comments_item(source, target, changes, items))
  }

  items
}

fn is_shelf(name: Str) -> Bool { name == notes_shelf or name == extras_shelf }

// At the top of the folder, these would pass for the agent's own notes, settings or shelves.
fn is_reserved(name: Str) -> Bool {
  names.is_hidden(name)
    or names.is_chapter(name)
    or names.parse_note(name) is not none
    or is_shelf(name)
}

// Returns the paths at which an earlier copy of an extra may be, and would be carried over.
fn earlier_places(name: Str, listing: Listing) -> List<Text> {
  var places = List<Text>()

  // This save may move a note or add to a shelf, and the next would then find no whole copy.
  may_change = names.parse_note(name) is not none or is_shelf(name)
  if listing.has(name) and not may_change { places.push(name) }

  // She may have deleted some, so the numbers can have gaps.
  start = "{extras_shelf}/{names.stem(name)}"
  for path, _ in listing {
    rest = path.strip_prefix(start) else continue
    attempt = rest.trim_prefix(" (").cut(')').0.to_int() else 1
    if path == shelf_path(extras_shelf, name, attempt) { places.push(path) }
  }

  places
}

// Returns the paths to leave out of a shelf that the author has sent back: each file that she has
// in her own shelf or in an earlier copy, and each folder that holds no other, even the shelf
// itself.
fn redundant_paths<E>(
  shelf: Str,
  listing: Listing,
  revision: Listing,
  is_copy: fn(Str, Str) -> Bool fails E,
) -> Set<Text> fails E {
  places = [Text(shelf)] + earlier_places(shelf, listing)
  paths = revision.keys().filter(path => path.cut('/').0 == shelf)
  var redundant = Set.of(paths)
  for path in paths {
    if revision[path] is :folder { continue }
    twins = places.map(place => place + path[shelf.size..])
    if twins.any(twin => listing.get(twin) == :file and is_copy(path, twin)) { continue }

    // A new file needs the folders above it too.
    var needed: Str = path
    while redundant.has(needed) {
      _ = redundant.swap_remove(needed)
      needed = needed.cut_last('/').0
    }
  }

  redundant
}

// Plans for the extras that the folder doesn't have yet.
fn extras<E>(
  changes: Comparison,
  listing: Listing,
  revision: Listing,
  is_copy: fn(Str, Str) -> Bool fails E,
) -> List<Item> fails E | Refusal {
  proved require every chapter in changes.before { listing.has(chapter.name) }

  // The author's files never take the place of the agent's.
  claim if succeeds {
    every item in result { not listing.has(item.to) }
  }

  claim if succeeds { have_distinct_paths(result) }
  claim if succeeds {
    every item in result { is_out_of_the_way(item, changes) }
  }

  var items = List<Item>(), taken = copy listing
  for name, kind in revision {
    invariant every item in items {
      if goes_on_a_shelf(item) { taken.has(item.to) } else { not _rest.has(item.to) }
    }

    invariant every path, _ in listing { taken.has(path) }

    if not names.is_at_top(name) or changes.has_sent_chapter(name) { continue }
    var left_out = Set<Text>()
    if is_shelf(name) and kind is :folder {
      left_out = redundant_paths(name, listing, revision, is_copy)
      if left_out.has(name) { continue }
    } else if earlier_places(name, listing).any(path => is_copy(name, path)) {
      continue
    }

    to: Text = if listing.has(name) or is_reserved(name) {
      reserve_on_shelf(extras_shelf, name, edit taken)
    } else {
      name
    }

    items.push(Item { role: :extra(left_out), from: name, to })
  }

  items
}

// `is_copy` says whether a name in the revision has the same contents as a path in the folder.
pub fn make<E>(
  changes: Comparison,
  listing: Listing,
  revision: Listing,
  is_copy: fn(Str, Str) -> Bool fails E,
) -> List<Item> fails E | Refusal {
  proved require matching.are_well_named(changes.before), matching.are_well_named(changes.after)
  proved require matching.have_distinct_names(changes.after)
  proved require matching.have_distinct_names(changes.before)
  proved require every chapter in changes.before { listing.has(chapter.name) }
  claim if succeeds {
    chapters_and_own_files(changes, listing).is_prefix_of(result)
  }

  claim if succeeds { is_harmless(result, changes, listing) }

  // No margin comment is lost.
  claim if succeeds {
    every source, chapter in changes.before {
      every text: Text {
        if notes.has_comment(chapter, text) {
          preserves_comment(result, text, chapter, changes.fates[source], changes)
        }
      }
    }
  }

  others = extras(changes, listing, revision, is_copy)
  items = chapters_and_own_files(changes, listing)
  proof extras_are_harmless(items, others, changes, listing)
  with_comments_notes(items + others, changes)
}
