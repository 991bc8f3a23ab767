// Lists what goes into the replacement folder, and where each thing comes from. `make` is the way
// in. A "kept" chapter is always one of `changes.kept`, which a partial revision didn't send.
part plan/own_files, plan/extras, plan/returned_shelves, plan/comments, plan/shelves
part plan/rules, proofs/plan

import system { FileKind }
import ./comparison { Comparison, Fate }
import ./matching { Chapter }
import ./names
import ./notes { Verdict }
import ./refusal { Refusal }

// Every path in the agent's folder, at any depth.
pub type Listing = Map<Text, FileKind>

// An `extra` is anything in the revision that isn't a chapter, such as a cover letter. It holds the
// paths in the revision that are left out of it, which only a returned shelf has.
pub type Role = new_chapter | reused_chapter | note(Verdict) | unrecognized | extra(Set<Text>)

// A file, or a folder with all that's in it. `from` is its name at the top of the revision or of
// the agent's folder, and `to` is its path in the replacement.
pub data Item { role: Role, from: Text, to: Text }

pub fn Item.is_from_revision(self) -> Bool { @role is :new_chapter | :extra(_) }

// Returns the shelf that the item goes on, or none if it goes at the top.
pub fn Item.shelf(self) -> Str? {
  if @to.cut('/') is (shelf, some(_)) { shelf } else { none }
}

pub fn Item.leaves_out(self, path: Str) -> Bool { @role is :extra(left_out) and left_out.has(path) }

// True if one of the item's paths is a note of hers, or in one, or on the shelf for them.
pub fn Item.carries_note(self, path: Str) -> Bool {
  @role is :note(_) or (@role is :unrecognized and path.starts_with("{notes_shelf}/"))
}

// `is_copy` says whether a name in the revision has the same contents as a path in the folder.
pub fn make<E>(
  changes: Comparison,
  listing: Listing,
  revision: Listing,
  is_copy: fn(Str, Str) -> Bool fails E,
) -> List<Item> fails E | Refusal {
  proved require matching.are_well_named(changes.before), matching.are_well_named(changes.after)
  proved require matching.have_distinct_names(changes.after)
  proved require matching.have_distinct_names(changes.before)
  proved require every chapter in changes.before { listing.has(chapter.name) }
  claim if succeeds {
    chapters_and_own_files(changes, listing).is_prefix_of(result)
  }

  claim if succeeds { is_harmless(result, changes, listing) }

  // No margin comment is lost.
  claim if succeeds {
    every source, chapter in changes.before {
      every text: Text {
        if notes.has_comment(chapter, text) {
          preserves_comment(result, text, chapter, changes.fates[source], changes)
        }
      }
    }
  }

  others = extras(changes, listing, revision, is_copy)
  items = chapters_and_own_files(changes, listing)
  proof extras_are_harmless(items, others, changes, listing)
  with_comments_notes(items + others, changes)
}
