// What has happened to each chapter between two submissions.
import diff
import ./matching { Chapter, Pair }
import ./names
import ./refusal { Refusal }

// What became of an old chapter. The numbers are positions in `after`.
pub type Fate = matched(Size) | uncertain(List<Size>) | cut

// `after` is the whole book after the save. That's the revision's chapters, and any that are `kept`
// though they weren't sent. Each of those is matched with itself, as an untouched one is.
pub type Comparison {
  pub readonly before: List<Chapter>,
  pub readonly after: List<Chapter>,
  pub readonly fates: List<Fate>,
  pub readonly kept: List<Text>,  // their names, in reading order
} where fates.size == before.size
  // A chapter is never taken for one that it has nothing in common with.
  claim every source, fate in @fates {
    if fate is :matched(target) {
      target < @after.size
        and (matching.shares_a_paragraph(@before[source], @after[target])
          or matching.is_same_file(@before[source], @after[target]))
    }
  }

  // No two old chapters are matched with the same new one.
  claim every first, fate in @fates {
    every second, other in @fates {
      if fate is :matched(_) and other == fate { first == second }
    }
  }

  claim every fate in @fates {
    if fate is :uncertain(candidates) {
      not candidates.is_empty() and every target in candidates { target < @after.size }
    }
  }

  // A kept chapter is in the book just as it was.
  claim every name in @kept {
    any source, fate in @fates {
      @before[source].name == name
        and fate is :matched(target)
        and target < @after.size
        and identical(@before[source], @after[target])
    }
  }

spec fn is_paired(source: Int, target: Int, pairs: [Pair]) -> Bool {
  any pair in pairs { pair.before == source and pair.after == target }
}

spec fn is_sure_match(source: Int, target: Int, related: [Pair]) -> Bool {
  any pair in related {
    pair.before == source and pair.after == target and matching.is_beyond_doubt(pair, related)
  }
}

fn fate_of(source: Size, sure: [Pair], related: [Pair]) -> Fate {
  claim (result is :matched(_)) == sure.any(pair => pair.before == source)
  claim if result is :matched(target) {
    sure.any(pair => pair.before == source and pair.after == target)
  }

  claim if result is not :matched(_) {
    every target: Size {
      result.leads_to(target)
        == (is_paired(source, target, related) and every pair in sure { pair.after != target })
    }
  }

  if sure.first_where(pair => pair.before == source) is some(found) { return :matched(found.after) }
  candidates = related
    .filter(pair => pair.before == source and not sure.any(other => other.after == pair.after))
    .map(pair => pair.after)
  if candidates.is_empty() { :cut } else { :uncertain(candidates) }
}

pub fn Comparison.new(take before: List<Chapter>, take after: List<Chapter>) -> Comparison {
  claim identical(result.before, before) and identical(result.after, after)
  claim result.kept.is_empty()

  // Two chapters are matched exactly when their pair is beyond doubt.
  claim every source, fate in result.fates {
    every target in 0..after.size {
      (fate == :matched(target))
        == is_sure_match(source, target, matching.related_pairs(before, after))
    }
  }

  // Any other chapter's candidates are the related ones that have no match. With none, it's cut.
  claim every source, fate in result.fates {
    every target in 0..after.size {
      if fate is not :matched(_) {
        fate.leads_to(target)
          == (is_paired(source, target, matching.related_pairs(before, after))
            and not result.fates.has(:matched(target)))
      }
    }
  }

  // An untouched file is matched with itself, whatever else the author has done.
  claim if matching.have_distinct_names(before) and matching.have_distinct_names(after) {
    every source, fate in result.fates {
      every target in 0..after.size {
        if matching.is_same_file(before[source], after[target]) { fate == :matched(target) }
      }
    }
  }

  related = matching.related_pairs(before, after)
  sure = matching.sure_pairs(related)
  fates = List.filled_by(before.size, source => fate_of(source, sure, related))
  prove every pair in sure {
    pair.before < fates.size and fates[pair.before] == :matched(pair.after)
  }

  prove if matching.have_distinct_names(before) and matching.have_distinct_names(after) {
    every pair in related {
      if pair.evidence is :same_file { matching.is_beyond_doubt(pair, related) }
    }
  }

  Comparison { before, after, fates, kept: [] }
}

// True if an old chapter is cut, and the revision doesn't use its name.
spec fn is_unsent(source: Int, changes: Comparison) -> Bool {
  changes.fates.get(source) is some(:cut)
    and every chapter in changes.after { chapter.name != changes.before[source].name }
}

// True if a cut chapter's name has gone to another chapter's sure match.
spec fn is_renumbered(changes: Comparison) -> Bool {
  any source, fate in changes.fates {
    fate is :cut and any other in changes.fates {
      other is :matched(target) and changes.after[target].name == changes.before[source].name
    }
  }
}

fn Comparison.unsent(self) -> List<Chapter> {
  proved require matching.have_distinct_names(@before), matching.have_distinct_names(@after)
  claim fails == is_renumbered(self)
  claim if succeeds { matching.have_distinct_names(result) }
  claim if succeeds {
    every found in result {
      any source, chapter in @before { is_unsent(source, self) and identical(chapter, found) }
    }
  }

  claim if succeeds {
    every source, chapter in @before {
      if is_unsent(source, self) { has_file(result, chapter) }
    }
  }

  var unsent = List<Chapter>()
  for source, chapter in @before {
    invariant every found in unsent {
      every later in source..@before.size { found.name != @before[later].name }
    }

    if @fates[source] is not :cut { continue }
    match @after.find_where(sent => sent.name == chapter.name) {
      none => unsent.push(chapter)
      some(target) => if @fates.has(:matched(target)) { fail Refusal.renumbered(chapter.name) }
    }
  }

  unsent
}

fn position_in(book: [Chapter], name: Str) -> Size {
  claim result < book.size and book[result].name == name

  book.find_where(chapter => chapter.name == name) else panic("the book has each of its chapters")
}

// True if `fate` leads to the same files in `book` as `was` does in `sent`.
spec fn is_same_fate(fate: Fate, book: [Chapter], was: Fate, sent: [Chapter]) -> Bool {
  match (fate, was) {
    (:matched(place), :matched(target)) =>
      place < book.size and target < sent.size and identical(book[place], sent[target])
    (:uncertain(places), :uncertain(targets)) => places.size == targets.size
      and every at, place in places {
        place < book.size and targets[at] < sent.size and identical(book[place], sent[targets[at]])
      }
    (:cut, :cut) => true
    else => false
  }
}

spec fn has_file(book: [Chapter], chapter: Chapter) -> Bool {
  any other in book { identical(chapter, other) }
}

spec fn is_fate_in(book: [Chapter], fate: Fate, source: Int, changes: Comparison) -> Bool {
  if is_unsent(source, changes) {
    fate is :matched(place) and place < book.size and identical(book[place], changes.before[source])
  } else {
    changes.fates.get(source) is some(was) and is_same_fate(fate, book, was, changes.after)
  }
}

// Returns an old chapter's fate, with its positions counted in the whole book.
fn Comparison.fate_in(self, book: [Chapter], source: Size, kept: [Text]) -> Fate {
  require source < @before.size
  proved require matching.have_distinct_names(book)
  proved require every chapter in @after { has_file(book, chapter) }
  proved require kept.has(@before[source].name) == is_unsent(source, self)
  proved require if is_unsent(source, self) { has_file(book, @before[source]) }
  claim is_fate_in(book, result, source, self)

  name = @before[source].name
  match @fates[source] {
    :matched(target) => :matched(position_in(book, @after[target].name))
    :uncertain(candidates) =>
      :uncertain(candidates.map(target => position_in(book, @after[target].name)))
    :cut => if kept.has(name) { :matched(position_in(book, name)) } else { :cut }
  }
}

proof fn stay_distinct(changes: Comparison, book: [Chapter], fates: [Fate]) {
  require matching.have_distinct_names(changes.before), matching.have_distinct_names(changes.after)
  require every source, fate in fates { is_fate_in(book, fate, source, changes) }
  claim every first, fate in fates {
    every second, other in fates {
      if fate is :matched(_) and other == fate { first == second }
    }
  }
}

// Compares the folder with a revision that has only some of the chapters. The others join the book
// after the matching, so that they have no say in it.
pub fn Comparison.partial(take before: List<Chapter>, take sent: List<Chapter>) -> Comparison {
  proved require matching.are_well_named(before), matching.have_distinct_names(before)
  proved require matching.are_well_named(sent), matching.have_distinct_names(sent)
  spec whole = Comparison(old before, old sent)
  claim fails == is_renumbered(whole)
  claim if succeeds { identical(result.before, before) }
  claim if succeeds {
    matching.are_well_named(result.after) and matching.have_distinct_names(result.after)
  }

  // The book is what was sent and what's kept.
  claim if succeeds {
    every chapter in sent { has_file(result.after, chapter) }
  }

  claim if succeeds {
    every chapter in result.after { result.kept.has(chapter.name) or has_file(sent, chapter) }
  }

  // Just the unsent chapters are kept, and the others fare as they would in a whole revision.
  claim if succeeds {
    every source, chapter in before { result.kept.has(chapter.name) == is_unsent(source, whole) }
  }

  claim if succeeds {
    every source, fate in result.fates {
      is_unsent(source, whole) or is_same_fate(fate, result.after, whole.fates[source], sent)
    }
  }

  // No chapter is cut unless a sent one has its name.
  claim if succeeds {
    every source, fate in result.fates {
      if fate is :cut {
        any chapter in sent { chapter.name == before[source].name }
      }
    }
  }

  changes = Comparison(before, sent)
  unsent = changes.unsent()
  kept = unsent.map(chapter => chapter.name)

  // A tie goes by name, as it does in a folder's listing.
  var book = unsent + changes.after
  book.sort_by(chapter => (names.reading_order(chapter.name), chapter.name[..]))
  fates = List.filled_by(changes.fates.size, source => changes.fate_in(book, source, kept))
  proof stay_distinct(changes, book, fates)
  Comparison { before: changes.before, after: book, fates, kept }
}

fn Fate.leads_to(self, position: Size) -> Bool {
  match self {
    :matched(target) => target == position
    :uncertain(candidates) => candidates.has(position)
    :cut => false
  }
}

pub fn Comparison.has_sent_chapter(self, name: Str) -> Bool {
  @after.any(chapter => chapter.name == name) and not @kept.has(name)
}

pub fn Comparison.is_added(self, target: Size) -> Bool {
  not @fates.any(fate => fate.leads_to(target))
}

spec fn explains_order(moved: Set<Size>, fates: [Fate], count: Int) -> Bool {
  every second in 0..min(count, fates.size) {
    every first in 0..second {
      if fates[first] is :matched(a) and fates[second] is :matched(b) and a > b {
        moved.has(a) or moved.has(b)
      }
    }
  }
}

// Returns the new positions of the chapters that have left their order. One that has only shifted,
// because others were added, cut or moved past it, hasn't moved.
pub fn Comparison.moved(self) -> Set<Size> {
  // If two chapters have changed places, at least one of them has moved.
  claim explains_order(result, @fates, @fates.size)

  targets = @fates.filter_map(fate => if fate is :matched(target) { some(target) } else { none })
  var moved = Set<Size>()
  for change in diff.items(targets, targets.sorted()) {
    if change is :removed(at) { moved.add(targets[at]) }
  }

  // The diff picks as few as it can, but isn't proved, so this adds any that it left out of order.
  var furthest = 0
  for source, fate in @fates {
    invariant explains_order(moved, @fates, source)
    invariant every earlier in 0..source {
      if @fates[earlier] is :matched(position) { moved.has(position) or position <= furthest }
    }

    :matched(target) = fate else continue
    if target < furthest { moved.add(target) }
    if not moved.has(target) { furthest = target }
  }

  moved
}
