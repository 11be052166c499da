// A node's moves, filed by author and serial, so that it can tell cheaply what a peer is missing.
import ./holdings { Holdings, Span, is_in }
import ./moves { Move, NodeId, is_consistent }

const page_size = 64

// The moves of one author, by serial. They may arrive in any order, so there can be gaps. Copies
// share their pages, so adding a move copies one page at most.
type AuthorMoves { pages: List<Frozen<Map<Size, Move>>> = [] }
  claim every page in @pages {
    every serial, move in page.value { move.serial == serial }
  }

spec fn AuthorMoves.find(self, serial: Size) -> Move? {
  (try @pages.get(serial / page_size)).get(serial)
}

fn AuthorMoves.add(edit self, move: Move) {
  claim @find(move.serial) == move
  claim every other: Size {
    other == move.serial or @find(other) == (old self).find(other)
  }

  at = move.serial / page_size
  if at >= @pages.size { @pages.grow_to(at + 1, Frozen.of(Map())) }
  @pages[at].edit_value(page => { page[move.serial] = move })
}

fn AuthorMoves.moves_in(self, spans: [Span]) -> List<Move> {
  claim every serial: Size {
    if is_in(spans, serial) and @find(serial) is some(move) { result.has(move) }
  }

  claim every move in result { is_in(spans, move.serial) and @find(move.serial) == move }

  var found = List<Move>()
  for span in spans {
    for serial in span.first..span.end {
      page = @pages[serial / page_size]
      found.push(page.get(serial) else panic("each move in the holdings is filed"))
    }
  }

  found
}

// Both fields cover the same moves. `by_author` has the moves themselves, for answers. `holdings`
// only says which they are, so it's small enough to go in every summary and every new move, and
// comparing it with a peer's takes no walk through the moves.
pub type Inventory {
  by_author: Map<NodeId, Frozen<AuthorMoves>> = Map(),
  pub readonly holdings: Holdings,
}
  claim every author, filed in @by_author {
    every serial: Size {
      if filed.find(serial) is some(move) { move.stamp.node == author }
    }
  }
  claim every author: NodeId {
    every serial: Size {
      @holdings.covers(author, serial)
        == (@by_author.get(author) is some(filed) and filed.find(serial) is not none)
    }
  }

pub fn Inventory.new() -> Inventory {
  claim result.holds_just([])

  Inventory { holdings: Holdings.new() }
}

pub spec fn Inventory.find(self, author: NodeId, serial: Size) -> Move? {
  claim if result is some(move) { move.stamp.node == author and move.serial == serial }

  filed = @by_author.get(author) else return none
  filed.find(serial)
}

pub spec fn Inventory.has(self, move: Move) -> Bool { @find(move.stamp.node, move.serial) == move }

// It has each of these moves, and no other.
pub spec fn Inventory.holds_just(self, moves: [Move]) -> Bool {
  (every move in moves { @has(move) }) and every author: NodeId {
    every serial: Size {
      if @find(author, serial) is some(move) { moves.has(move) }
    }
  }
}

pub fn Inventory.add(edit self, move: Move) {
  claim @find(move.stamp.node, move.serial) == move
  claim every author: NodeId {
    every serial: Size {
      (author == move.stamp.node and serial == move.serial)
        or @find(author, serial) == (old self).find(author, serial)
    }
  }

  @by_author
    .get_or_insert_by(move.stamp.node, () => Frozen.of(AuthorMoves {}))
    .edit_value(filed => filed.add(move))
  @holdings.add(move.stamp.node, move.serial)
}

pub fn Inventory.add_all(edit self, moves: [Move]) {
  claim if is_consistent(moves) {
    every move in moves { @has(move) }
  }

  // Nothing else comes in, and a move only goes if one of these takes its place.
  claim every author: NodeId {
    every serial: Size {
      @find(author, serial) == (old self).find(author, serial)
        or (@find(author, serial) is some(move) and moves.has(move))
    }
  }

  for move in moves { @add(move) }
}

pub fn Inventory.next_serial(self, author: NodeId) -> Size {
  claim @find(author, result) is none

  @holdings.end_of(author)
}

// Returns every move that's here and not in `other`. That includes those past a gap, so that they
// spread even while their author is away.
pub fn Inventory.missing_from(self, other: Holdings) -> List<Move> {
  claim every author: NodeId {
    every serial: Size {
      if @find(author, serial) is some(move) { covers(other, move) or result.has(move) }
    }
  }

  claim every move in result { @has(move) and not covers(other, move) }

  var found = List<Move>()
  _ = @walk_missing_from(other, (filed, spans) => {
    found.append(filed.moves_in(spans))
    :go_on
  })

  found
}

pub fn Inventory.count_missing_from(self, other: Holdings) -> Int {
  var count = 0
  _ = @walk_missing_from(other, (_, spans) => {
    count += spans.sum(span => span.end - span.first)
    :go_on
  })

  count
}

pub fn Inventory.is_covered_by(self, other: Holdings) -> Bool {
  claim if result {
    every move: Move { not @has(move) or covers(other, move) }
  }

  @holdings == other or @walk_missing_from(other, (_, _) => :stop) is not :stop
}

type Walk = go_on | stop

// Visits each author who has moves here that `other` lacks, with the serials of those moves, until
// a visit says to stop. Authors come in the order that they were first filed, which is the order in
// which an answer's moves are saved.
inline fn Inventory.walk_missing_from(
  self,
  other: Holdings,
  visit: fn(AuthorMoves, [Span]) -> Walk,
) -> Walk {
  for author, filed in @by_author {
    spans = @holdings.without(other, author)
    if not spans.is_empty() and visit(filed, spans) is :stop { return :stop }
  }

  :go_on
}

// The terms that claims use for holdings.

pub spec fn covers(held: Holdings, move: Move) -> Bool { held.covers(move.stamp.node, move.serial) }

pub spec fn has_serial(moves: [Move], author: NodeId, serial: Size) -> Bool {
  any move in moves { move.stamp.node == author and move.serial == serial }
}

// All that the holdings cover is among these moves.
pub spec fn is_honest(held: Holdings, moves: [Move]) -> Bool {
  every author: NodeId {
    every serial: Size {
      not held.covers(author, serial) or has_serial(moves, author, serial)
    }
  }
}
