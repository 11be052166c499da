// A move, as it's saved and sent, and the timestamps that put all moves in one order.
import ./arrangement { Item, Place }
import ./holdings { Holdings }

// Nodes are numbered from 0.
pub type NodeId = Size

// A logical timestamp. No node uses a counter twice, so a stamp identifies one move.
pub data Stamp { counter: Int, node: NodeId }

pub fn Stamp.is_before(self, other: Stamp) -> Bool {
  claim result == is_older(self, other)

  @counter < other.counter or (@counter == other.counter and @node < other.node)
}

pub data Move {
  stamp: Stamp,
  // How many moves the same node made before this one. Counters jump, so they can't show a gap.
  serial: Size,
  item: Item,
  place: Place,
  // The moves that its device had when recording it. It's saved and sent with the move, since a
  // node that lacks some of them couldn't work it out.
  holdings: Frozen<Holdings> = Frozen.of(Holdings.new()),
}

// The terms that claims use.

// The spec's order: "a counter with ties broken by node". Claims use this and not `is_before`, so
// that a slip in the code can't change them too.
pub spec fn is_older(a: Stamp, b: Stamp) -> Bool {
  if a.counter == b.counter { a.node < b.node } else { a.counter < b.counter }
}

// Whatever the order is, it leaves no tie or circle for two nodes to settle in different ways.
pub proof fn stamps_have_one_order(a: Stamp, b: Stamp, c: Stamp) {
  claim a == b or a.is_before(b) or b.is_before(a)
  claim not (a.is_before(b) and b.is_before(a))
  claim if a.is_before(b) and b.is_before(c) { a.is_before(c) }
}

// The move's device had the other move when recording it.
pub spec fn had(move: Move, other: Move) -> Bool {
  move.holdings.covers(other.stamp.node, other.serial)
}

// Two different moves go by one stamp, or by one author's serial, so a node could keep only one.
pub spec fn clash(a: Move, b: Move) -> Bool {
  a != b
    and a.stamp.node == b.stamp.node
    and (a.stamp.counter == b.stamp.counter or a.serial == b.serial)
}

// A move may be there twice, but no two clash.
pub spec fn is_consistent(moves: [Move]) -> Bool {
  every a in moves {
    every b in moves { not clash(a, b) }
  }
}

pub proof fn consistent_parts(first: [Move], second: [Move]) {
  claim if is_consistent(first + second) {
    is_consistent(first) and is_consistent(second) and every a in first {
      every b in second { not clash(a, b) }
    }
  }
}

test "the counter orders stamps, and the node breaks a tie" {
  expect Stamp { counter: 1, node: 9 }.is_before(Stamp { counter: 2, node: 0 })
  expect Stamp { counter: 2, node: 0 }.is_before(Stamp { counter: 2, node: 1 })
  expect not Stamp { counter: 2, node: 1 }.is_before(Stamp { counter: 2, node: 1 })
  expect not Stamp { counter: 2, node: 0 }.is_before(Stamp { counter: 1, node: 9 })
}
