// Exactly which moves a node has, by author and serial. Every move carries a copy, so it has to
// stay small and be cheap to copy, however many moves there are. A node also sends it to its peers
// as a summary. It's exact even past a gap, or they would send the later moves again and again.
import ./moves { NodeId }

// The serials from `first` up to `end`, which is left out.
pub data Span { first: Size, end: Size }

// The serials of one author's moves: all those below `end`, apart from the gaps. There are usually
// no gaps, and copies share them until they change.
type Serials { end: Size = 0, gaps: Frozen<List<Span>> = Frozen.of([]) }
  claim every gap in @gaps { gap.first < gap.end <= @end }
  claim every j in 0..@gaps.size {
    every i in 0..j { @gaps[i].end <= @gaps[j].first }
  }

pub spec fn is_in(spans: [Span], serial: Int) -> Bool {
  any span in spans { span.first <= serial < span.end }
}

spec fn Serials.covers(self, serial: Size) -> Bool { serial < @end and not is_in(@gaps, serial) }

fn Serials.find_gap(self, serial: Size) -> Size? {
  claim (result is not none) == is_in(@gaps, serial)
  claim if result is some(at) {
    at < @gaps.size and @gaps[at].first <= serial < @gaps[at].end
  }

  at = @gaps.partition_point(gap => gap.end <= serial)
  if at < @gaps.size and @gaps[at].first <= serial { at } else { none }
}

fn Serials.has(self, serial: Size) -> Bool {
  claim result == @covers(serial)

  serial < @end and @find_gap(serial) is none
}

fn Serials.add(edit self, serial: Size) {
  claim every other: Size {
    @covers(other) == (other == serial or (old self).covers(other))
  }

  if serial >= @end {
    gap = Span { first: @end, end: serial }
    if gap.first < gap.end { @gaps.edit_value(gaps => gaps.push(gap)) }
    @end = serial + 1
  } else if @find_gap(serial) is some(at) {
    @gaps.edit_value(gaps => {
      gap = gaps.remove(at)
      if serial + 1 < gap.end { gaps.insert(at, Span { first: serial + 1, end: gap.end }) }
      if gap.first < serial { gaps.insert(at, Span { first: gap.first, end: serial }) }
    })
  }
}

// Returns the end of the gap, or of the stretch between gaps, that this serial is in. Past the last
// move there's no such end.
fn Serials.next_edge(self, serial: Size) -> Size? {
  claim if result is some(edge) { serial < edge }
  claim every other: Size {
    if serial <= other and (result is not some(edge) or other < edge) {
      @covers(other) == @covers(serial)
    }
  }

  if serial >= @end { return none }
  next = @gaps.get(@gaps.partition_point(gap => gap.end <= serial)) else return @end
  if serial < next.first { next.first } else { next.end }
}

fn Serials.without(self, other: Serials) -> List<Span> {
  claim every serial: Size {
    is_in(result, serial) == (@covers(serial) and not other.covers(serial))
  }

  // Devices that have caught up with each other ask this all the time, and may have many gaps.
  if self == other { return [] }

  var spans = List<Span>(), first: Size = 0
  while first < @end {
    end = min(@next_edge(first) else @end, other.next_edge(first) else @end)
    if @has(first) and not other.has(first) { spans.push(Span { first, end }) }
    first = end
  }

  spans
}

pub type Holdings { by_author: List<Serials> = [] }

pub fn Holdings.new() -> Holdings {
  claim every author: NodeId {
    every serial: Size { not result.covers(author, serial) }
  }

  Holdings {}
}

pub fn Holdings.has(self, author: NodeId, serial: Size) -> Bool {
  claim result == @covers(author, serial)

  author < @by_author.size and @by_author[author].has(serial)
}

// Returns a serial that's past all of this author's moves that are here.
pub fn Holdings.end_of(self, author: NodeId) -> Size {
  claim every serial: Size { serial < result or not @covers(author, serial) }

  @by_author.get(author)?.end else 0
}

// Returns the serials of this author's moves that are here and not in `other`. The time that it
// takes depends on the gaps, and not on the number of moves.
pub fn Holdings.without(self, other: Holdings, author: NodeId) -> List<Span> {
  claim every serial: Size {
    is_in(result, serial) == (@covers(author, serial) and not other.covers(author, serial))
  }

  ours = @by_author.get(author) else return []
  theirs = other.by_author.get(author) else return ours.without(Serials {})
  ours.without(theirs)
}

pub fn Holdings.add(edit self, author: NodeId, serial: Size) {
  claim every other_author: NodeId {
    every other: Size {
      @covers(other_author, other)
        == ((other_author == author and other == serial) or (old self).covers(other_author, other))
    }
  }

  if author >= @by_author.size { @by_author.grow_to(author + 1, Serials {}) }
  @by_author[author].add(serial)
}

// The term that claims use for `has`.
pub spec fn Holdings.covers(self, author: NodeId, serial: Size) -> Bool {
  author < @by_author.size and @by_author[author].covers(serial)
}
