// A node's moves, filed by author and serial, so that it can tell cheaply what a peer is missing.
import ./holdings { Holdings, Span, is_in }
import ./moves { Move, NodeId, is_consistent }

// What a node tells its peers that it has. It's exact, even past a gap, or they would send it the
// later moves again and again.
pub type Summary = Holdings

const page_size = 64

// The moves of one author, by serial. They may arrive in any order, so there can be gaps. Copies of
// a run share its pages, so adding a move copies one page at most.
type Run { pages: List<Frozen<Map<Size, Move>>> = [] }
  claim every page in @pages {
    every serial, move in page.value { move.serial == serial }
  }

spec fn Run.find(self, serial: Size) -> Move? { (try @pages.get(serial / page_size)).get(serial) }

fn Run.add(edit self, move: Move) {
  claim @find(move.serial) == move
  claim every other: Size {
    other == move.serial or @find(other) == (old self).find(other)
  }

  at = move.serial / page_size
  if at >= @pages.size { @pages.grow_to(at + 1, Frozen.of(Map())) }
  @pages[at].edit_value(page => { page[move.serial] = move })
}

fn Run.moves_in(self, spans: [Span]) -> List<Move> {
  claim every serial: Size {
    if is_in(spans, serial) and @find(serial) is some(move) { result.has(move) }
  }

  claim every move in result { is_in(spans, move.serial) and @find(move.serial) == move }

  var found = List<Move>()
  for span in spans {
    for serial in span.first..span.end {
      page = @pages[serial / page_size]
      found.push(page.get(serial) else panic("a run has each move that's in the holdings"))
    }
  }

  found
}

pub type Inventory { runs: Map<NodeId, Frozen<Run>> = Map(), pub readonly holdings: Holdings }
  claim every author, run in @runs {
    every serial: Size {
      if run.find(serial) is some(move) { move.stamp.node == author }
    }
  }
  claim every author: NodeId {
    every serial: Size {
      @holdings.covers(author, serial)
        == (@runs.get(author) is some(run) and run.find(serial) is not none)
    }
  }

pub fn Inventory.new() -> Inventory {
  claim result.holds_just([])

  Inventory { holdings: Holdings.new() }
}

pub spec fn Inventory.find(self, author: NodeId, serial: Size) -> Move? {
  claim if result is some(move) { move.stamp.node == author and move.serial == serial }

  run = @runs.get(author) else return none
  run.find(serial)
}

pub spec fn Inventory.has(self, move: Move) -> Bool { @find(move.stamp.node, move.serial) == move }

// It has each of these moves, and no other.
pub spec fn Inventory.holds_just(self, moves: [Move]) -> Bool {
  (every move in moves { @has(move) }) and every author: NodeId {
    every serial: Size {
      if @find(author, serial) is some(move) { moves.has(move) }
    }
  }
}

pub fn Inventory.add(edit self, move: Move) {
  claim @find(move.stamp.node, move.serial) == move
  claim every author: NodeId {
    every serial: Size {
      (author == move.stamp.node and serial == move.serial)
        or @find(author, serial) == (old self).find(author, serial)
    }
  }

  @runs.get_or_insert_by(move.stamp.node, () => Frozen.of(Run {})).edit_value(run => run.add(move))
  @holdings.add(move.stamp.node, move.serial)
}

pub fn Inventory.add_all(edit self, moves: [Move]) {
  claim if is_consistent(moves) {
    every move in moves { @has(move) }
  }

  // Nothing else comes in, and a move only goes if one of these takes its place.
  claim every author: NodeId {
    every serial: Size {
      @find(author, serial) == (old self).find(author, serial)
        or (@find(author, serial) is some(move) and moves.has(move))
    }
  }

  for move in moves { @add(move) }
}

pub fn Inventory.next_serial(self, author: NodeId) -> Size {
  claim @find(author, result) is none

  @holdings.end_of(author)
}

// Returns every move that the summary doesn't cover. That includes those past a gap, so that they
// spread even while their author is away.
pub fn Inventory.not_covered_by(self, summary: Summary) -> List<Move> {
  claim every author: NodeId {
    every serial: Size {
      if @find(author, serial) is some(move) { covers(summary, move) or result.has(move) }
    }
  }

  claim every move in result { @has(move) and not covers(summary, move) }

  var found = List<Move>()
  for author, run in @runs {
    found.append(run.moves_in(@holdings.without(summary, author)))
  }

  found
}

pub fn Inventory.count_not_covered_by(self, summary: Summary) -> Int {
  var count = 0
  for author, _ in @runs {
    count += @holdings.without(summary, author).sum(span => span.end - span.first)
  }

  count
}

pub fn Inventory.is_covered_by(self, summary: Summary) -> Bool {
  claim if result {
    every move: Move { not @has(move) or covers(summary, move) }
  }

  @holdings == summary or @runs.all((author, _) => @holdings.without(summary, author).is_empty())
}

// The summary says that its sender has this move already.
pub spec fn covers(summary: Summary, move: Move) -> Bool {
  summary.covers(move.stamp.node, move.serial)
}

pub spec fn has_serial(moves: [Move], author: NodeId, serial: Size) -> Bool {
  any move in moves { move.stamp.node == author and move.serial == serial }
}

// All that the summary covers is among these moves.
pub spec fn is_honest(summary: Summary, moves: [Move]) -> Bool {
  every author: NodeId {
    every serial: Size {
      not summary.covers(author, serial) or has_serial(moves, author, serial)
    }
  }
}

// The answer to one summary has every move that the asker lacks and the peer has.
pub proof fn one_answer_catches_up(
  asker: Inventory,
  peer: Inventory,
  author: NodeId,
  serial: Size,
) {
  claim if peer.find(author, serial) is some(move) and asker.find(author, serial) is none {
    peer.not_covered_by(asker.holdings).has(move)
  }
}
