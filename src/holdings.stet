// Exactly which moves a node has, by author and serial. Every move carries a copy, so it has to
// stay small and be cheap to copy, however many moves there are.
import ./moves { NodeId }

// The serials from `first` up to `end`, which is left out.
data Span { first: Size, end: Size }

// The serials of one author's moves. There's one span, and another for each gap.
type Serials { spans: List<Span> = [] }
  claim every span in @spans { span.first < span.end }
  claim every j in 0..@spans.size {
    every i in 0..j { @spans[i].end < @spans[j].first }
  }

spec fn Serials.covers(self, serial: Int) -> Bool {
  any span in @spans { span.first <= serial < span.end }
}

fn Serials.has(self, serial: Size) -> Bool {
  claim result == @covers(serial)

  at = @spans.partition_point(span => span.end <= serial)
  at < @spans.size and @spans[at].first <= serial
}

fn Serials.add(edit self, serial: Size) {
  claim every other: Size {
    @covers(other) == (other == serial or (old self).covers(other))
  }

  // This is the first span that has the serial, touches it or comes after it.
  at = @spans.partition_point(span => span.end < serial)
  if at == @spans.size or serial + 1 < @spans[at].first {
    @spans.insert(at, Span { first: serial, end: serial + 1 })
  } else if serial < @spans[at].end {
    @spans[at].first = min(@spans[at].first, serial)
  } else if at + 1 < @spans.size and @spans[at + 1].first == serial + 1 {
    @spans[at].end = @spans[at + 1].end
    _ = @spans.remove(at + 1)
  } else {
    @spans[at].end = serial + 1
  }
}

// Copies share an author's serials until those change.
pub type Holdings { by_author: List<Frozen<Serials>> = [] }

pub fn Holdings.new() -> Holdings {
  claim every author: NodeId {
    every serial: Size { not result.covers(author, serial) }
  }

  Holdings {}
}

pub fn Holdings.has(self, author: NodeId, serial: Size) -> Bool {
  claim result == @covers(author, serial)

  author < @by_author.size and @by_author[author].has(serial)
}

// Returns a serial that's past all of this author's moves that are here.
pub fn Holdings.end_of(self, author: NodeId) -> Size {
  claim every serial: Size { serial < result or not @covers(author, serial) }

  serials = @by_author.get(author) else return 0
  serials.spans.last()?.end else 0
}

pub fn Holdings.add(edit self, author: NodeId, serial: Size) {
  claim every other_author: NodeId {
    every other: Size {
      @covers(other_author, other)
        == ((other_author == author and other == serial) or (old self).covers(other_author, other))
    }
  }

  if author >= @by_author.size { @by_author.grow_to(author + 1, Frozen.of(Serials {})) }
  @by_author[author].edit_value(serials => serials.add(serial))
}

// The term that claims use for `has`.
pub spec fn Holdings.covers(self, author: NodeId, serial: Size) -> Bool {
  author < @by_author.size and @by_author[author].covers(serial)
}
