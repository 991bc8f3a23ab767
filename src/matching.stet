// Decides which chapter of the revision each old chapter has become. Throughout, `before` is about
// the submission in the folder, and `after` is about the revision.
import ./names
import ./paragraphs

// A paragraph that's in more chapters of one submission than this is a refrain or a header. It says
// nothing about which chapter is which.
const max_chapters_per_paragraph = 2

pub data Chapter { name: Text, stem: Text, bytes: List<u8>, paragraphs: Set<Text> }

pub fn Chapter.new(name: Str, take bytes: List<u8>) -> Chapter {
  Chapter { name, stem: names.stem(name), paragraphs: Set.of(paragraphs.split(bytes)), bytes }
}

// Paragraphs count by their length, so that a shared "Yes." means little.
fn Chapter.length(self) -> Int { @paragraphs.map(paragraph => paragraph.size).sum() }

// Why two chapters may be the same one. `part` and `most` have the same rank, so that the smaller
// piece of a split or a merge casts doubt on the larger.
pub table Evidence | rank: Int {
  part             | 0
  most             | 0
  same_paragraphs  | 1
  same_file        | 2
}

// Two related chapters, by their positions.
pub data Pair { before: Size, after: Size, evidence: Evidence }

fn weigh(shared: Int, before_length: Int, after_length: Int) -> Evidence? {
  shorter = min(before_length, after_length)
  longer = max(before_length, after_length)
  if shared * 2 > shorter and shared * 3 >= longer { return :most }
  if shared * 4 >= shorter { :part } else { none }
}

fn positions_by_paragraph(chapters: [Chapter]) -> Map<Text, List<Size>> {
  var positions = Map<Text, List<Size>>()
  for at, chapter in chapters {
    for paragraph in chapter.paragraphs { positions.get_or_insert(paragraph, []).push(at) }
  }

  positions.retain((_, found) => found.size <= max_chapters_per_paragraph)
  positions
}

// Returns the length of what's shared, for each old and new position that share anything.
fn shared_lengths(before: [Chapter], after: [Chapter]) -> Map<(Size, Size), Int> {
  var shared = Map<(Size, Size), Int>()
  in_revision = positions_by_paragraph(after)
  for paragraph, sources in positions_by_paragraph(before) {
    targets = in_revision.get(paragraph) else continue
    for source in sources {
      for target in targets { shared.get_or_insert((source, target), 0) += paragraph.size }
    }
  }

  shared
}

pub fn related_pairs(before: [Chapter], after: [Chapter]) -> List<Pair> {
  var found = Map<(Size, Size), Evidence>()
  before_lengths = before.map(chapter => chapter.length())
  after_lengths = after.map(chapter => chapter.length())
  for (source, target), shared in shared_lengths(before, after) {
    if before[source].paragraphs == after[target].paragraphs {
      found[(source, target)] = :same_paragraphs
    } else if weigh(shared, before_lengths[source], after_lengths[target]) is some(evidence) {
      found[(source, target)] = evidence
    }
  }

  // A file that hasn't been touched is itself, even if it's empty or has a twin.
  for source, chapter in before {
    target = after.find_where(other => other.name == chapter.name) else continue
    if after[target].bytes == chapter.bytes { found[(source, target)] = :same_file }
  }

  found
    .map(((source, target), evidence) => Pair { before: source, after: target, evidence })
    .sorted_by(pair => (pair.before, pair.after))
}

fn is_rival(other: Pair, pair: Pair) -> Bool {
  shares_one_chapter = (other.before == pair.before) != (other.after == pair.after)
  shares_one_chapter and other.evidence.rank >= pair.evidence.rank
}

// Returns the pairs that are certain enough for a note to follow.
pub fn sure_pairs(related: [Pair]) -> List<Pair> {
  // No chapter is taken for two others.
  claim every a in result {
    every b in result { (a.before == b.before) == (a.after == b.after) }
  }

  // Sharing only a part is never enough.
  claim every pair in result { related.has(pair) and pair.evidence is not :part }

  // A reworded chapter is matched exactly when neither side is related to any other chapter.
  claim every pair in related {
    if pair.evidence is :most {
      result.has(pair)
        == every other in related { (other.before == pair.before) == (other.after == pair.after) }
    }
  }

  related.filter(
    pair => pair.evidence is not :part and not related.any(other => is_rival(other, pair))
  )
}
