// Decides where each of the agent's notes belongs once the revision is in. A note's stem is what
// comes before ".notes".
import ./comparison { Comparison }
import ./matching { Chapter }
import ./names

// Why a note is kept separately.
pub table Reason | explanation: Str {
  cut            | "its chapter was cut"
  uncertain      | "its chapter's match is uncertain"
  shared_stem    | "two chapters' names differ only in their extensions"
  stem_taken     | "it was on no chapter, and a chapter has now taken its name"
  other_case     | "its name differs from a chapter's in case"
  other_encoding | "its name differs from a chapter's in encoding"
  named_as_note  | "its name says that it may be a note"
}

// How a note names its chapter: as 1.notes does, or as 1.md.notes does.
pub type Form = without_extension | with_extension

// `follows` holds a position in the revision. A note that's on no chapter `stays`.
pub type Verdict = follows(Size, Form) | set_aside(Reason) | stays

pub fn stem_for(chapter: Chapter, form: Form) -> Str {
  match form {
    :without_extension => chapter.stem
    :with_extension => chapter.name
  }
}

pub fn fits(stem: [u8], chapter: Chapter) -> Bool { chapter.stem == stem or chapter.name == stem }

fn fits_loosely(key: Str, chapter: Chapter) -> Bool {
  chapter.loose_stem == key or chapter.loose_name == key
}

fn fits_in_other_case(stem: Str, chapter: Chapter) -> Bool {
  names.differ_only_in_case(stem, chapter.stem) or names.differ_only_in_case(stem, chapter.name)
}

spec fn could_be_on(stem: [u8], chapter: Chapter) -> Bool {
  fits(stem, chapter) or fits_loosely(names.loose_key(stem), chapter)
}

fn any_chapter(changes: Comparison, is_wanted: fn(Chapter) -> Bool) -> Bool {
  changes.before.any(is_wanted) or changes.after.any(is_wanted)
}

spec fn is_only_owner(chapters: [Chapter], at: Int, stem: [u8]) -> Bool {
  0 <= at < chapters.size and every other, chapter in chapters {
    (chapter.stem == stem or chapter.name == stem) == (other == at)
  }
}

fn only_owner(chapters: [Chapter], stem: Str) -> Size? {
  claim every at in 0..chapters.size { (result == at) == is_only_owner(chapters, at, stem) }

  first = try chapters.find_where(chapter => fits(stem, chapter))
  if chapters.find_last_where(chapter => fits(stem, chapter)) == first { first } else { none }
}

// True if `stem` names just one old chapter, in that form, and the same form of its match,
// `target`, fits no other new chapter.
pub spec fn leads_to(stem: [u8], target: Int, form: Form, changes: Comparison) -> Bool {
  0 <= target < changes.after.size
    and is_only_owner(changes.after, target, stem_for(changes.after[target], form))
    and any source, fate in changes.fates {
      is_only_owner(changes.before, source, stem)
        and stem_for(changes.before[source], form) == stem
        and fate is :matched(found)
        and found == target
    }
}

spec fn is_on_no_chapter(stem: [u8], changes: Comparison) -> Bool {
  every chapter in changes.before { not could_be_on(stem, chapter) }
    and every chapter in changes.after { not could_be_on(stem, chapter) }
}

spec fn fits_in_any_ascii_case(stem: [u8], chapter: Chapter) -> Bool {
  stem.equals_no_case_ascii(chapter.stem) or stem.equals_no_case_ascii(chapter.name)
}

pub spec fn fits_one_in_any_ascii_case(stem: [u8], changes: Comparison) -> Bool {
  any chapter in changes.before { fits_in_any_ascii_case(stem, chapter) }
    or any chapter in changes.after { fits_in_any_ascii_case(stem, chapter) }
}

pub proof fn ascii_case_is_covered(stem: [u8], changes: Comparison) {
  claim if fits_one_in_any_ascii_case(stem, changes) { not is_on_no_chapter(stem, changes) }

  // Names that differ only in ASCII case have one key, and a chapter holds its own names' keys.
  prove every chapter in changes.before {
    if fits_in_any_ascii_case(stem, chapter) { could_be_on(stem, chapter) }
  }

  prove every chapter in changes.after {
    if fits_in_any_ascii_case(stem, chapter) { could_be_on(stem, chapter) }
  }
}

pub spec fn is_right(verdict: Verdict, stem: [u8], changes: Comparison) -> Bool {
  opaque
  match verdict {
    :follows(target, form) => leads_to(stem, target, form, changes)
    :stays => is_on_no_chapter(stem, changes)
    :set_aside(_) => not is_on_no_chapter(stem, changes) and every target in 0..changes.after.size {
      every form: Form { not leads_to(stem, target, form, changes) }
    }
  }
}

// Returns how a note's name differs from a chapter's, old or new, if it nearly fits one.
fn near_fit(stem: Str, changes: Comparison) -> Reason? {
  key = names.loose_key(stem)
  if not any_chapter(changes, chapter => fits_loosely(key, chapter)) { return none }
  is_case = any_chapter(
    changes,
    chapter => fits_loosely(key, chapter) and fits_in_other_case(stem, chapter),
  )
  if is_case { :other_case } else { :other_encoding }
}

// A stray note fits no old chapter. It stays, unless it could be mistaken for a note on a chapter.
fn place_stray(stem: Str, changes: Comparison) -> Verdict {
  if changes.after.any(chapter => fits(stem, chapter)) { return :set_aside(:stem_taken) }
  if near_fit(stem, changes) is some(reason) { :set_aside(reason) } else { :stays }
}

// A note follows its chapter's match. It's set aside if there's no match, or doubt whose it is.
pub fn place(stem: Str, changes: Comparison) -> Verdict {
  proved require matching.are_well_named(changes.before)
  claim is_right(result, stem, changes)

  // A note only follows the match of its own chapter, and its new name fits no other chapter.
  claim if result is :follows(target, form) {
    is_only_owner(changes.after, target, stem_for(changes.after[target], form))
      and any source, fate in changes.fates {
        is_only_owner(changes.before, source, stem) and fate == :matched(target)
      }
  }

  // It does follow whenever that's so, in the form that she used.
  claim every source, fate in changes.fates {
    every form: Form {
      if fate is :matched(target)
          and is_only_owner(changes.before, source, stem)
          and stem_for(changes.before[source], form) == stem
          and is_only_owner(changes.after, target, stem_for(changes.after[target], form)) {
        result == :follows(target, form)
      }
    }
  }

  // A note on a cut or uncertain chapter is kept separately.
  claim every source, fate in changes.fates {
    if fits(stem, changes.before[source]) and fate is not :matched(_) { result is :set_aside(_) }
  }

  // A note keeps its place just if it can't be mistaken for a note on a chapter, old or new.
  claim (result is :stays) == every chapter in changes.before + changes.after {
    stem != chapter.stem
      and stem != chapter.name
      and names.loose_key(stem) != chapter.loose_stem
      and names.loose_key(stem) != chapter.loose_name
  }

  // So it never stays if it fits one when ASCII case is ignored, whatever else the key does.
  claim if fits_one_in_any_ascii_case(stem, changes) { result is not :stays } by {
    ascii_case_is_covered(stem, changes)
  }

  if not changes.before.any(chapter => fits(stem, chapter)) { return place_stray(stem, changes) }
  source = only_owner(changes.before, stem) else return :set_aside(:shared_stem)
  form: Form = if stem == changes.before[source].name {
    :with_extension
  } else {
    :without_extension
  }

  match changes.fates[source] {
    :cut => :set_aside(:cut)
    :uncertain(_) => :set_aside(:uncertain)
    :matched(target) => {
      owner = only_owner(changes.after, stem_for(changes.after[target], form))
      if owner == target { :follows(target, form) } else { :set_aside(:shared_stem) }
    }
  }
}

pub spec fn has_comment(chapter: Chapter, text: Text) -> Bool {
  chapter.word is some(word) and word.comments.has(text)
}

// True if an old chapter has a margin comment, and no sure match with a comment of that text.
pub spec fn would_lose_a_comment(source: Int, changes: Comparison) -> Bool {
  0 <= source < changes.before.size
    and changes.before[source].word is some(word)
    and any text in word.comments {
      not (changes.fates[source] is :matched(target) and has_comment(changes.after[target], text))
    }
}

// True if an old chapter has a sure match, whose stem fits no other chapter.
pub spec fn can_go_beside_match(source: Int, changes: Comparison) -> Bool {
  changes.fates.get(source) is some(:matched(target))
    and is_only_owner(changes.after, target, changes.after[target].stem)
}

fn has_comments(chapter: Chapter) -> Bool {
  chapter.word is some(word) and not word.comments.is_empty()
}

fn has_every_comment(before: Chapter, after: Chapter) -> Bool {
  hers = before.word else return true
  hers.comments.all(text => after.word is some(theirs) and theirs.comments.has(text))
}

// Whether an old chapter's own file becomes a note. `beside` holds a position in the revision.
pub type ChapterNote = not_needed | beside(Size) | separately(Reason)

// A name can't tell "03-storm-notes.md" from "07-field-notes.md", so either becomes a note
// unless the revision surely replaces it.
pub fn note_from_chapter(source: Size, changes: Comparison) -> ChapterNote {
  require source < changes.before.size
  spec fate = changes.fates[source]
  spec may_be_a_note = fate is not :matched(_) and names.mentions_notes(changes.before[source].name)
  claim (result is not :not_needed) == (may_be_a_note or would_lose_a_comment(source, changes))
  claim (result == :separately(:named_as_note)) == may_be_a_note

  // It goes beside its own match and no other chapter, unless its name there would fit two.
  claim if result is :beside(target) { fate == :matched(target) }
  claim (result is :beside(_))
    == (would_lose_a_comment(source, changes) and can_go_beside_match(source, changes))

  chapter = changes.before[source]
  match changes.fates[source] {
    :matched(target) if has_every_comment(chapter, changes.after[target]) => :not_needed
    :matched(target) => {
      owner = only_owner(changes.after, changes.after[target].stem)
      if owner == target { :beside(target) } else { :separately(:shared_stem) }
    }
    _ if names.mentions_notes(chapter.name) => :separately(:named_as_note)
    _ if not has_comments(chapter) => :not_needed
    :cut => :separately(:cut)
    :uncertain(_) => :separately(:uncertain)
  }
}
