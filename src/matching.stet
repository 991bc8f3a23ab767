// Decides which chapter of the revision each old chapter has become. Throughout, `before` is about
// the submission in the folder, and `after` is about the revision.
import ./names
import ./paragraphs
import ./word/document { Document }

// A paragraph that's in more chapters of one submission than this is a refrain or a header. It says
// nothing about which chapter is which.
const max_chapters_per_paragraph = 2

pub type Chapter {
  pub readonly name: Text,
  pub readonly stem: Text,
  pub readonly loose_name: Text,
  pub readonly loose_stem: Text,
  pub readonly bytes: List<u8>,
  pub readonly paragraphs: Set<Text>,
  pub readonly word: Document?,  // none for a text file
}
  // Every stray note is compared with these two keys, so they're worked out once.
  claim @loose_name == names.loose_key(@name) and @loose_stem == names.loose_key(@stem)

pub fn Chapter.new(name: Str, take bytes: List<u8>) -> Chapter {
  claim if succeeds {
    result.name == name and result.stem == names.stem(name) and result.bytes == bytes
  }

  claim if succeeds {
    result.loose_name == names.loose_key(name) and result.loose_stem == names.loose_key(result.stem)
  }

  // A Word file that can't be read never becomes a chapter, and no other file is refused.
  claim fails == (names.is_word_file(name) and Document.read(bytes) fails _)
  claim if succeeds {
    if names.is_word_file(name) { result.word == Document.read(bytes) } else { result.word is none }
  }

  word = if names.is_word_file(name) { some(Document.read(bytes)) } else { none }
  wordings = match word {
    some(contents) => paragraphs.of_document(contents)
    none => paragraphs.split(bytes)
  }

  stem = names.stem(name)
  (loose_name, loose_stem) = (names.loose_key(name), names.loose_key(stem))
  Chapter { name, stem, loose_name, loose_stem, bytes, paragraphs: Set.of(wordings), word }
}

// Each chapter is at the top of its folder, has an extension, and can't be taken for a note.
pub spec fn are_well_named(chapters: [Chapter]) -> Bool {
  every chapter in chapters {
    names.is_plain(chapter.name)
      and not chapter.name.has('/')
      and names.is_plain(chapter.stem)
      and not chapter.stem.has('/')
      and chapter.stem != chapter.name
  }
}

// Paragraphs count by their length, so that a shared "Yes." means little.
fn Chapter.length(self) -> Int { @paragraphs.map(paragraph => paragraph.size).sum() }

// Why two chapters may be the same one. `part` and `most` have the same rank, so that the smaller
// piece of a split or a merge casts doubt on the larger.
pub table Evidence | rank: Int {
  part             | 0
  most             | 0
  same_paragraphs  | 1
  same_file        | 2
}

// Two related chapters, by their positions.
pub data Pair { before: Size, after: Size, evidence: Evidence }

fn weigh(shared: Int, before_length: Int, after_length: Int) -> Evidence? {
  shorter = min(before_length, after_length)
  longer = max(before_length, after_length)
  if shared * 2 > shorter and shared * 3 >= longer { return :most }
  if shared * 4 >= shorter { :part } else { none }
}

fn positions_by_paragraph(chapters: [Chapter]) -> Map<Text, List<Size>> {
  claim every paragraph, found in result {
    every at in found {
      at < chapters.size and chapters[at].paragraphs.has(paragraph)
    }
  }

  var positions = Map<Text, List<Size>>()
  for at, chapter in chapters {
    for paragraph in chapter.paragraphs { positions.get_or_insert(paragraph, []).push(at) }
  }

  positions.retain((_, found) => found.size <= max_chapters_per_paragraph)
  positions
}

pub spec fn shares_a_paragraph(before: Chapter, after: Chapter) -> Bool {
  any paragraph in before.paragraphs { after.paragraphs.has(paragraph) }
}

pub spec fn is_same_file(before: Chapter, after: Chapter) -> Bool {
  before.name == after.name and before.bytes == after.bytes
}

pub spec fn have_distinct_names(chapters: [Chapter]) -> Bool {
  every second in 0..chapters.size {
    every first in 0..second { chapters[first].name != chapters[second].name }
  }
}

spec fn is_true_of(evidence: Evidence, before: Chapter, after: Chapter) -> Bool {
  match evidence {
    :part | :most => shares_a_paragraph(before, after)
    :same_paragraphs => shares_a_paragraph(before, after) and before.paragraphs == after.paragraphs
    :same_file => is_same_file(before, after)
  }
}

spec fn are_all_true(
  found: Map<(Size, Size), Evidence>,
  before: [Chapter],
  after: [Chapter],
) -> Bool {
  every (source, target), evidence in found {
    source < before.size
      and target < after.size
      and is_true_of(evidence, before[source], after[target])
  }
}

// Returns the length of what's shared, for each old and new position that share anything.
fn shared_lengths(before: [Chapter], after: [Chapter]) -> Map<(Size, Size), Int> {
  claim every (source, target), _ in result {
    source < before.size
      and target < after.size
      and shares_a_paragraph(before[source], after[target])
  }

  var shared = Map<(Size, Size), Int>()
  in_revision = positions_by_paragraph(after)
  for paragraph, sources in positions_by_paragraph(before) {
    targets = in_revision.get(paragraph) else continue
    for source in sources {
      for target in targets { shared.get_or_insert((source, target), 0) += paragraph.size }
    }
  }

  shared
}

pub fn related_pairs(before: [Chapter], after: [Chapter]) -> List<Pair> {
  // Two chapters are only related by what they really have in common.
  claim every pair in result {
    pair.before < before.size
      and pair.after < after.size
      and is_true_of(pair.evidence, before[pair.before], after[pair.after])
  }

  // No untouched file is missed.
  claim every source in 0..before.size {
    every target in 0..after.size {
      if have_distinct_names(after) and is_same_file(before[source], after[target]) {
        result.has(Pair { before: source, after: target, evidence: :same_file })
      }
    }
  }

  var found = Map<(Size, Size), Evidence>()
  before_lengths = before.map(chapter => chapter.length())
  after_lengths = after.map(chapter => chapter.length())
  for (source, target), shared in shared_lengths(before, after) {
    invariant are_all_true(found, before, after)

    if before[source].paragraphs == after[target].paragraphs {
      found[(source, target)] = :same_paragraphs
    } else if weigh(shared, before_lengths[source], after_lengths[target]) is some(evidence) {
      found[(source, target)] = evidence
    }
  }

  // A file that hasn't been touched is itself, even if it's empty or has a twin.
  for source, chapter in before {
    invariant are_all_true(found, before, after)
    invariant every done in 0..source {
      every twin in 0..after.size {
        if have_distinct_names(after) and is_same_file(before[done], after[twin]) {
          found.get((done, twin)) == :same_file
        }
      }
    }

    target = after.find_where(other => other.name == chapter.name) else continue
    if after[target].bytes == chapter.bytes { found[(source, target)] = :same_file }
  }

  found
    .map(((source, target), evidence) => Pair { before: source, after: target, evidence })
    .sorted_by(pair => (pair.before, pair.after))
}

fn is_rival(other: Pair, pair: Pair) -> Bool {
  shares_one_chapter = (other.before == pair.before) != (other.after == pair.after)
  shares_one_chapter and other.evidence.rank >= pair.evidence.rank
}

// A pair is beyond doubt if it shares more than a part, and any other pair that has one of its
// chapters has weaker evidence.
pub spec fn is_beyond_doubt(pair: Pair, related: [Pair]) -> Bool {
  pair.evidence is not :part and every other in related {
    (other.before == pair.before) == (other.after == pair.after)
      or (pair.evidence is :same_file and other.evidence is not :same_file)
      or (pair.evidence is :same_paragraphs and other.evidence is :part | :most)
  }
}

// Returns the pairs that are certain enough for a note to follow.
pub fn sure_pairs(related: [Pair]) -> List<Pair> {
  // No chapter is taken for two others.
  claim every a in result {
    every b in result { (a.before == b.before) == (a.after == b.after) }
  }

  // Sharing only a part is never enough.
  claim every pair in result { related.has(pair) and pair.evidence is not :part }

  claim every pair in related { result.has(pair) == is_beyond_doubt(pair, related) }

  // A reworded chapter is matched exactly when neither side is related to any other chapter.
  claim every pair in related {
    if pair.evidence is :most {
      result.has(pair)
        == every other in related { (other.before == pair.before) == (other.after == pair.after) }
    }
  }

  related.filter(
    pair => pair.evidence is not :part and not related.any(other => is_rival(other, pair))
  )
}
