// A move, as it's saved and sent, and the timestamps that put all moves in one order.
import ./arrangement { Item, Place }

// Nodes are numbered from 0.
pub type NodeId = Size

// A logical timestamp. No node uses a counter twice, so a stamp identifies one move.
pub data Stamp { counter: Int, node: NodeId }

pub fn Stamp.is_before(self, other: Stamp) -> Bool {
  @counter < other.counter or (@counter == other.counter and @node < other.node)
}

pub data Move {
  stamp: Stamp,
  // How many moves the same node made before this one. Counters jump, so they can't show a gap.
  serial: Size,
  item: Item,
  place: Place,
}

test "the counter orders stamps, and the node breaks a tie" {
  expect Stamp { counter: 1, node: 9 }.is_before(Stamp { counter: 2, node: 0 })
  expect Stamp { counter: 2, node: 0 }.is_before(Stamp { counter: 2, node: 1 })
  expect not Stamp { counter: 2, node: 1 }.is_before(Stamp { counter: 2, node: 1 })
  expect not Stamp { counter: 2, node: 0 }.is_before(Stamp { counter: 1, node: 9 })
}
