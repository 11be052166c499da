type Author = Int where 0 <= it < 3
type Serial = Int where 0 <= it < 10

test "holdings have just what was added, in any order and with repeats" (
  added: List<(Author, Serial)>,
) {
  var holdings = Holdings.new()
  for (author, serial) in added { holdings.add(author, serial) }
  for author in 0..=3 {
    for serial in 0..=10 {
      expect holdings.has(author, serial) == added.any(((a, s)) => a == author and s == serial)
    }
  }
}

test "a gap takes one entry however long it is, and none once it's filled" {
  var serials = Serials {}
  for serial in [4, 0, 1, 3, 7] { serials.add(serial) }
  expect serials.gaps.map(gap => (gap.first, gap.end)) == [(2, 3), (5, 7)]

  for serial in [2, 6, 5] { serials.add(serial) }
  expect serials == Serials { end: 8 }
}
