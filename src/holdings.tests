import ./helpers { Who }

type Serial = Int where 0 <= it < 10

test "holdings have just what was added, in any order and with repeats" (
  added: List<(Who, Serial)>,
) {
  var holdings = Holdings.new()
  for (author, serial) in added { holdings.add(author, serial) }
  for author in 0..=3 {
    for serial in 0..=10 {
      expect holdings.has(author, serial) == added.any(((a, s)) => a == author and s == serial)
    }
  }
}

test "a gap takes one entry however long it is, and none once it's filled" {
  var serials = Serials {}
  for serial in [4, 0, 1, 3, 7] { serials.add(serial) }
  expect serials.gaps.map(gap => (gap.first, gap.end)) == [(2, 3), (5, 7)]

  for serial in [2, 6, 5] { serials.add(serial) }
  expect serials == Serials { end: 8 }
}

test "the spans that one has without another have just those serials, once each and in order" (
  added: List<(Who, Serial, Bool)>,
) {
  var ours = Holdings.new(), theirs = Holdings.new()
  for (author, serial, is_ours) in added {
    if is_ours { ours.add(author, serial) } else { theirs.add(author, serial) }
  }

  serials: List<Size> = List.filled_by(10, serial => serial)
  for author in 0..=3 {
    expect ours.without(theirs, author).flat_map(span => copy serials[span.first..span.end])
      == serials.filter(serial => ours.has(author, serial) and not theirs.has(author, serial))
  }
}
