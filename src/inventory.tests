import ./moves { Stamp }

fn move_by(node: NodeId, serial: Size) -> Move {
  Move { stamp: Stamp { counter: 10 * serial, node }, serial, item: "vase", place: "tray" }
}

fn holding(held: [Move]) -> Inventory {
  var inventory = Inventory.new()
  for move in held { inventory.add(move) }
  inventory
}

test "a summary stops at a gap, until the gap is filled" {
  var inventory = holding([move_by(0, 0), move_by(0, 2), move_by(1, 1)])
  expect inventory.summary() == [1, 0]

  inventory.add(move_by(0, 1))
  expect inventory.summary() == [3, 0]
  expect inventory.next_serial(0) == 3 and inventory.next_serial(2) == 0
}

test "a summary has 0 for an author that the node never heard of" {
  expect holding([move_by(2, 0), move_by(0, 0), move_by(0, 1)]).summary() == [2, 0, 1]
}

test "an answer has what the asker lacks, even past a gap or by an author it never heard of" {
  peer = holding([move_by(0, 0), move_by(0, 1), move_by(0, 3), move_by(1, 0)])
  asker = holding([move_by(0, 0)])
  expect peer.not_covered_by(asker.summary()) == [move_by(0, 1), move_by(0, 3), move_by(1, 0)]
}

test "a node that's level or ahead is sent nothing" {
  peer = holding([move_by(0, 0)])
  expect peer.not_covered_by(peer.summary()).is_empty()
  expect peer.not_covered_by(holding([move_by(0, 0), move_by(0, 1)]).summary()).is_empty()
}
