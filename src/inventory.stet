// A node's moves, filed by author and serial, so that it can tell cheaply what a peer is missing.
import ./holdings { Holdings }
import ./moves { Move, NodeId, is_consistent }

// For each author, by its id, how many of its first moves a node has with no gap. One that's past
// the end has 0.
pub type Summary = List<Size>

// The moves of one author. They may arrive in any order, so there can be gaps.
type Run { by_serial: Map<Size, Move> = Map(), first_gap: Size = 0, end: Size = 0 }
  claim every serial in 0..@first_gap { @by_serial.has(serial) }
  claim not @by_serial.has(@first_gap)
  claim every serial, move in @by_serial { serial < @end and move.serial == serial }

fn Run.add(edit self, move: Move) {
  claim @by_serial.get(move.serial) == move
  claim every other: Size {
    other == move.serial or @by_serial.get(other) == (old @by_serial).get(other)
  }

  @by_serial[move.serial] = move
  @end = max(@end, move.serial + 1)
  while @by_serial.has(@first_gap) { @first_gap += 1 }
}

fn Run.starting_at(self, first: Size) -> List<Move> {
  claim every serial, move in @by_serial { serial < first or result.has(move) }
  claim every move in result { move.serial >= first and @by_serial.get(move.serial) == move }

  var found = List<Move>()
  for serial in min(first, @end)..@end {
    invariant every earlier, move in @by_serial { not first <= earlier < serial or found.has(move) }

    if @by_serial.get(serial) is some(move) { found.push(move) }
  }

  found
}

pub type Inventory { runs: Map<NodeId, Run> = Map(), pub readonly holdings: Holdings }
  claim every author, run in @runs {
    every _, move in run.by_serial { move.stamp.node == author }
  }
  claim every author: NodeId {
    every serial: Size {
      @holdings.covers(author, serial)
        == (@runs.get(author) is some(run) and run.by_serial.has(serial))
    }
  }

pub fn Inventory.new() -> Inventory {
  claim result.holds_just([])

  Inventory { holdings: Holdings.new() }
}

pub spec fn Inventory.find(self, author: NodeId, serial: Size) -> Move? {
  claim if result is some(move) { move.stamp.node == author and move.serial == serial }

  run = @runs.get(author) else return none
  run.by_serial.get(serial)
}

pub spec fn Inventory.has(self, move: Move) -> Bool { @find(move.stamp.node, move.serial) == move }

// It has each of these moves, and no other.
pub spec fn Inventory.holds_just(self, moves: [Move]) -> Bool {
  (every move in moves { @has(move) }) and every author: NodeId {
    every serial: Size {
      if @find(author, serial) is some(move) { moves.has(move) }
    }
  }
}

pub fn Inventory.add(edit self, move: Move) {
  claim @find(move.stamp.node, move.serial) == move
  claim every author: NodeId {
    every serial: Size {
      (author == move.stamp.node and serial == move.serial)
        or @find(author, serial) == (old self).find(author, serial)
    }
  }

  @runs.get_or_insert_by(move.stamp.node, () => Run {}).add(move)
  @holdings.add(move.stamp.node, move.serial)
}

pub fn Inventory.add_all(edit self, moves: [Move]) {
  claim if is_consistent(moves) {
    every move in moves { @has(move) }
  }

  // Nothing else comes in, and a move only goes if one of these takes its place.
  claim every author: NodeId {
    every serial: Size {
      @find(author, serial) == (old self).find(author, serial)
        or (@find(author, serial) is some(move) and moves.has(move))
    }
  }

  for move in moves { @add(move) }
}

pub fn Inventory.next_serial(self, author: NodeId) -> Size {
  claim @find(author, result) is none

  @runs.get(author)?.end else 0
}

pub fn Inventory.summary(self) -> Summary {
  // It never says that this node has a move that it lacks.
  claim every author, count in result {
    every serial in 0..count { @find(author, serial) is not none }
  }

  // Nor does it stop short, which would have peers send the same moves again and again.
  claim every author: NodeId { @find(author, result.get(author) else 0) is none }

  var summary = Summary()
  for author, run in @runs {
    summary.grow_to(author + 1, 0)
    summary[author] = run.first_gap
  }

  summary
}

// Returns every move that the summary doesn't cover. That includes those past a gap, so that they
// spread even while their author is away.
pub fn Inventory.not_covered_by(self, summary: Summary) -> List<Move> {
  claim every author: NodeId {
    every serial: Size {
      if @find(author, serial) is some(move) {
        serial < (summary.get(author) else 0) or result.has(move)
      }
    }
  }

  claim every move in result { @has(move) and not covers(summary, move) }

  var found = List<Move>()
  for author, run in @runs { found.append(run.starting_at(summary.get(author) else 0)) }
  found
}

// The summary says that its sender has this move already.
pub spec fn covers(summary: Summary, move: Move) -> Bool {
  move.serial < (summary.get(move.stamp.node) else 0)
}

pub spec fn has_serial(moves: [Move], author: NodeId, serial: Size) -> Bool {
  any move in moves { move.stamp.node == author and move.serial == serial }
}

// All that the summary covers is among these moves.
pub spec fn is_honest(summary: Summary, moves: [Move]) -> Bool {
  every author, count in summary {
    every serial in 0..count { has_serial(moves, author, serial) }
  }
}

// The answer to one summary has every move that the asker lacks and the peer has.
pub proof fn one_answer_catches_up(
  asker: Inventory,
  peer: Inventory,
  author: NodeId,
  serial: Size,
) {
  claim if peer.find(author, serial) is some(move) and asker.find(author, serial) is none {
    peer.not_covered_by(asker.summary()).has(move)
  }
}
