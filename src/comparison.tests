import ./samples { book }

test "each old chapter is matched, uncertain or cut" {
  changes = Comparison(book("abc defg hij"), book("de xyz abc fg"))
  expect changes.fates == [:matched(2), :uncertain([0, 3]), :cut]
  target = each(0..4)
  expect changes.is_added(target) == (target == 1)
}

test "a chapter that has only shifted hasn't moved" {
  expect Comparison(book("a b c d"), book("x y a c d")).moved().is_empty()
  expect Comparison(book("a b c d"), book("d a b c")).moved().keys() == [0]
}

test "as few chapters as possible are called moved" (ranks: [u8; 8]) {
  order = List.filled_by(8, at => at).sorted_by(at => ranks[at])
  moved = Comparison(book(order.map(n => "{n}").join(" ")), book("0 1 2 3 4 5 6 7")).moved()
  expect order.filter(target => not moved.has(target)).is_sorted()
  for subset in 0..256 {
    staying = order.filter(target => ((subset >> target) & 1) == 1)
    if staying.is_sorted() { expect moved.size <= 8 - staying.size }
  }
}
