import ./moves { Stamp }

fn move_by(node: NodeId, serial: Size) -> Move {
  Move { stamp: Stamp { counter: 10 * serial, node }, serial, item: "vase", place: "tray" }
}

fn holding(held: [Move]) -> Inventory {
  var inventory = Inventory.new()
  for move in held { inventory.add(move) }
  inventory
}

test "an answer fills the asker's gaps, and has none of the later moves that it has" {
  peer = holding([move_by(0, 0), move_by(0, 1), move_by(0, 2), move_by(1, 0), move_by(1, 1)])
  var asker = holding([move_by(0, 0), move_by(0, 2), move_by(1, 1)])
  expect peer.not_covered_by(asker.holdings) == [move_by(0, 1), move_by(1, 0)]

  asker.add(move_by(0, 1))
  expect peer.not_covered_by(asker.holdings) == [move_by(1, 0)]
  expect asker.next_serial(0) == 3 and asker.next_serial(2) == 0
}

test "a summary covers nothing by an author that the node never heard of" {
  known = [move_by(2, 0), move_by(0, 0), move_by(0, 1)]
  peer = holding(known + [move_by(1, 0)])
  expect peer.not_covered_by(holding(known).holdings) == [move_by(1, 0)]
}

test "an answer has what the asker lacks, even past a gap or by an author it never heard of" {
  peer = holding([move_by(0, 0), move_by(0, 1), move_by(0, 3), move_by(1, 0)])
  asker = holding([move_by(0, 0)])
  expect peer.not_covered_by(asker.holdings) == [move_by(0, 1), move_by(0, 3), move_by(1, 0)]
}

test "a node that's level or ahead is sent nothing" {
  peer = holding([move_by(0, 0)])
  expect peer.not_covered_by(peer.holdings).is_empty()
  expect peer.not_covered_by(holding([move_by(0, 0), move_by(0, 1)]).holdings).is_empty()
}
