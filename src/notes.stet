// Decides where each of the agent's notes belongs once the revision is in.
import ./comparison { Comparison }
import ./matching { Chapter }

// Why a note is kept separately.
pub table Reason | explanation: Str {
  cut            | "its chapter was cut"
  uncertain      | "its chapter's match is uncertain"
  shared_stem    | "two chapters' names differ only in their extensions"
  stem_taken     | "it was on no chapter, and a chapter has now taken its name"
  named_as_note  | "its name says that it may be a note"
}

// `follows` holds a position in the revision. A note that's on no chapter `stays`.
pub type Verdict = follows(Size) | set_aside(Reason) | stays

spec fn is_only_owner(chapters: [Chapter], at: Int, stem: [u8]) -> Bool {
  0 <= at < chapters.size
    and every other, chapter in chapters { (chapter.stem == stem) == (other == at) }
}

fn only_owner(chapters: [Chapter], stem: Str) -> Size? {
  claim every at in 0..chapters.size { (result == at) == is_only_owner(chapters, at, stem) }

  first = try chapters.find_where(chapter => chapter.stem == stem)
  if chapters.find_last_where(chapter => chapter.stem == stem) == first { first } else { none }
}

// True if `stem` names just one old chapter, whose match is `target`, and no other new chapter has
// that one's stem.
pub spec fn leads_to(stem: [u8], target: Int, changes: Comparison) -> Bool {
  0 <= target < changes.after.size
    and is_only_owner(changes.after, target, changes.after[target].stem)
    and any source, fate in changes.fates {
      is_only_owner(changes.before, source, stem) and fate is :matched(found) and found == target
    }
}

spec fn is_on_no_chapter(stem: [u8], changes: Comparison) -> Bool {
  every chapter in changes.before { chapter.stem != stem }
    and every chapter in changes.after { chapter.stem != stem }
}

pub spec fn is_right(verdict: Verdict, stem: [u8], changes: Comparison) -> Bool {
  opaque
  match verdict {
    :follows(target) => leads_to(stem, target, changes)
    :stays => is_on_no_chapter(stem, changes)
    :set_aside(_) => not is_on_no_chapter(stem, changes)
      and every target in 0..changes.after.size { not leads_to(stem, target, changes) }
  }
}

pub fn place(stem: Str, changes: Comparison) -> Verdict {
  claim is_right(result, stem, changes)

  // A note only follows the match of its own chapter, and its new name fits no other chapter.
  claim if result is :follows(target) {
    is_only_owner(changes.after, target, changes.after[target].stem)
      and any source, fate in changes.fates {
        is_only_owner(changes.before, source, stem) and fate == :matched(target)
      }
  }

  // It does follow whenever that's so.
  claim every source, fate in changes.fates {
    if fate is :matched(target)
        and is_only_owner(changes.before, source, stem)
        and is_only_owner(changes.after, target, changes.after[target].stem) {
      result == :follows(target)
    }
  }

  // A note on a cut or uncertain chapter is kept separately.
  claim every source, fate in changes.fates {
    if changes.before[source].stem == stem and fate is not :matched(_) { result is :set_aside(_) }
  }

  // A note that keeps its place can't be mistaken for a note on one of the new chapters.
  claim if result is :stays {
    every chapter in changes.after { chapter.stem != stem }
  }

  if not changes.before.any(chapter => chapter.stem == stem) {
    is_taken = changes.after.any(chapter => chapter.stem == stem)
    return if is_taken { :set_aside(:stem_taken) } else { :stays }
  }

  source = only_owner(changes.before, stem) else return :set_aside(:shared_stem)
  match changes.fates[source] {
    :cut => :set_aside(:cut)
    :uncertain(_) => :set_aside(:uncertain)
    :matched(target) if only_owner(changes.after, changes.after[target].stem) == target =>
      :follows(target)
    :matched(_) => :set_aside(:shared_stem)
  }
}
