import ./helpers { inventory_of }
import ./moves { Stamp }

fn move_by(node: NodeId, serial: Size) -> Move {
  Move { stamp: Stamp { counter: 10 * serial, node }, serial, item: "vase", place: "tray" }
}

test "an answer fills the asker's gaps, and has none of the later moves that it has" {
  peer = inventory_of([move_by(0, 0), move_by(0, 1), move_by(0, 2), move_by(1, 0), move_by(1, 1)])
  var asker = inventory_of([move_by(0, 0), move_by(0, 2), move_by(1, 1)])
  expect peer.missing_from(asker.holdings) == [move_by(0, 1), move_by(1, 0)]

  asker.add(move_by(0, 1))
  expect peer.missing_from(asker.holdings) == [move_by(1, 0)]
  expect asker.next_serial(0) == 3 and asker.next_serial(2) == 0
}

test "a summary covers nothing by an author that the node never heard of" {
  known = [move_by(2, 0), move_by(0, 0), move_by(0, 1)]
  peer = inventory_of(known + [move_by(1, 0)])
  expect peer.missing_from(inventory_of(known).holdings) == [move_by(1, 0)]
}

test "an answer has what the asker lacks, even past a gap or by an author it never heard of" {
  peer = inventory_of([move_by(0, 0), move_by(0, 1), move_by(0, 3), move_by(1, 0)])
  asker = inventory_of([move_by(0, 0)])
  expect peer.missing_from(asker.holdings) == [move_by(0, 1), move_by(0, 3), move_by(1, 0)]
}

test "a node that's level or ahead is sent nothing" {
  peer = inventory_of([move_by(0, 0)])
  expect peer.missing_from(peer.holdings).is_empty()
  expect peer.missing_from(inventory_of([move_by(0, 0), move_by(0, 1)]).holdings).is_empty()
}
