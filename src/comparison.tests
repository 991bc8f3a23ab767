import random
import ./samples { book, named }

test "each old chapter is matched, uncertain or cut" {
  changes = Comparison(book("abc defg hij"), book("de xyz abc fg"))
  expect changes.fates == [:matched(2), :uncertain([0, 3]), :cut]
  target = each(0..4)
  expect changes.is_added(target) == (target == 1)
}

test "a chapter that has only shifted hasn't moved" {
  expect Comparison(book("a b c d"), book("x y a c d")).moved().is_empty()
  expect Comparison(book("a b c d"), book("d a b c")).moved().keys() == [0]
}

test "as few chapters as possible are called moved" (ranks: [u8; 8]) {
  order = List.filled_by(8, at => at).sorted_by(at => ranks[at])
  moved = Comparison(book(order.map(n => "{n}").join(" ")), book("0 1 2 3 4 5 6 7")).moved()
  expect order.filter(target => not moved.has(target)).is_sorted()
  for subset in 0..256 {
    staying = order.filter(target => ((subset >> target) & 1) == 1)
    if staying.is_sorted() { expect moved.size <= 8 - staying.size }
  }
}

// Returns the size of the longest rising subsequence, the slow way.
fn most_in_order(order: [Int]) -> Int {
  var ending_at = List<Int>()
  for at, target in order {
    ending_at.push(1)
    for earlier in 0..at {
      if order[earlier] < target { ending_at[at] = max(ending_at[at], ending_at[earlier] + 1) }
    }
  }

  ending_at.max() else 0
}

// The diff only promises to be the shortest for up to 500 changes.
test "as few as possible are called moved in a long serial too" {
  size = 1000
  var rng = random.new(each(1, 2, 3))
  var order = List.filled_by(size, at => at)
  for _ in 0..each(200, 2000) { order.swap(rng.below(size), rng.below(size)) }
  outlines = [order, order.sorted()].map(
    numbers => numbers.map(n => "{Char.of(u32(0x4e00 + n)) else 'x'}").join(" ")
  )
  moved = Comparison(book(outlines[0]), book(outlines[1])).moved()
  expect moved.size == size - most_in_order(order)
}

test "a chapter that a partial revision would have cut is kept, and matched with itself" {
  changes = Comparison.partial(book("abc def ghij klm"), named("0.md:klx 3a.md:gh 10.md:ij"))
  expect changes.after == named("0.md:klx 1.md:abc 2.md:def 3a.md:gh 10.md:ij")
  expect changes.fates == [:matched(1), :matched(2), :uncertain([3, 4]), :matched(0)]
  expect changes.kept == ["1.md", "2.md"]
}

test "a sent chapter with the name of one that would be kept is a rewrite, unless it's a match" {
  hers = book("abc defg")
  expect Comparison.partial(hers, named("1.md:xyz")).fates == [:cut, :matched(1)]
  expect Comparison.partial(hers, named("1.md:de 2.md:fg")).fates == [:cut, :uncertain([0, 1])]
  expect Comparison.partial(hers, named("1.md:defx")) fails Refusal.renumbered("1.md")

  // Neither of these would be kept, so their names are free.
  expect Comparison.partial(hers, book("defg abc")).fates == [:matched(1), :matched(0)]
  expect Comparison.partial(hers, named("2.md:abc 3.md:de 4.md:fg")).kept.is_empty()
}

test "a name that differs in case or extension is another name" {
  for name in ["01.md", "1.MD", "1.txt"] {
    changes = Comparison.partial(book("abc def"), named("{name}:{each("def", "xyz")}"))
    expect changes.kept.has("1.md")
    expect changes.after[..2].map(chapter => chapter.name) == [Text(name), "1.md"].sorted()
  }
}

test "kept chapters have no say in the matching" {
  // Had 2.md been sent too, a, b and c would be in three chapters, and wouldn't count as shared.
  hers = book("abc abcdefghijklmnop")
  changes = Comparison.partial(hers, named("0.md:abc 0a.md:abcqrstuvwxyz"))
  expect changes.fates[0] == :matched(0)

  // A copy of her chapter that she didn't get back is no rival to the one that she did.
  expect Comparison.partial(book("abc abc"), named("2.md:abc")).fates == [:matched(0), :matched(1)]
}
