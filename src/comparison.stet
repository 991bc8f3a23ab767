// What has happened to each chapter between two submissions.
import diff
import ./matching { Chapter, Pair }

// What became of an old chapter. The numbers are positions in the revision.
pub type Fate = matched(Size) | uncertain(List<Size>) | cut

pub type Comparison {
  pub readonly before: List<Chapter>,
  pub readonly after: List<Chapter>,
  pub readonly fates: List<Fate>,
} where fates.size == before.size

fn fate_of(source: Size, sure: [Pair], related: [Pair]) -> Fate {
  claim (result is :matched(_)) == sure.any(pair => pair.before == source)
  claim if result is :matched(target) {
    sure.any(pair => pair.before == source and pair.after == target)
  }

  if sure.first_where(pair => pair.before == source) is some(found) { return :matched(found.after) }
  candidates = related
    .filter(pair => pair.before == source and not sure.any(other => other.after == pair.after))
    .map(pair => pair.after)
  if candidates.is_empty() { :cut } else { :uncertain(candidates) }
}

pub fn Comparison.new(take before: List<Chapter>, take after: List<Chapter>) -> Comparison {
  // No two old chapters are matched with the same new one.
  claim every first, fate in result.fates {
    every second, other in result.fates {
      if fate is :matched(_) and other == fate { first == second }
    }
  }

  related = matching.related_pairs(before, after)
  sure = matching.sure_pairs(related)
  fates = List.filled_by(before.size, source => fate_of(source, sure, related))
  Comparison { before, after, fates }
}

fn Fate.leads_to(self, position: Size) -> Bool {
  match self {
    :matched(target) => target == position
    :uncertain(candidates) => candidates.has(position)
    :cut => false
  }
}

pub fn Comparison.is_added(self, target: Size) -> Bool {
  not @fates.any(fate => fate.leads_to(target))
}

// Returns the new positions of the chapters that have left their order. One that has only shifted,
// because others were added, cut or moved past it, hasn't moved.
pub fn Comparison.moved(self) -> Set<Size> {
  targets = @fates.filter_map(fate => if fate is :matched(target) { some(target) } else { none })
  var moved = Set<Size>()
  for change in diff.items(targets, targets.sorted()) {
    if change is :removed(at) { moved.add(targets[at]) }
  }

  moved
}
