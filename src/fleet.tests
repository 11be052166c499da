// These show that the model does what its claims take it to, so they aren't true for want of moves.

fn Fleet.items_on(self, id: NodeId) -> List<Item> {
  @devices[id].node.history.moves.map(move => move.item)
}

test "a crash cuts a move short before its save, its confirmation or its message" {
  action_count = each(0..=3)
  var fleet = Fleet.new(2)
  fleet.record(0, "vase", "tray", crash: action_count)
  expect fleet.items_on(0).has("vase") == (action_count >= 1)
  expect fleet.confirmed.size == if action_count >= 2 { 1 } else { 0 }
  expect fleet.sent.size == if action_count >= 3 { 1 } else { 0 }
}

test "messages arrive out of order, twice, and after their sender has restarted" {
  var fleet = Fleet.new(2)
  for item in ["vase", "lamp"] { fleet.record(0, item, "tray", crash: none) }
  fleet.restart(0)
  for _ in 0..2 { fleet.deliver(1, crash: none) }
  expect fleet.items_on(1) == ["lamp"]

  fleet.deliver(0, crash: 0)
  expect fleet.items_on(1) == ["lamp"]

  fleet.deliver(0, crash: 1)
  expect fleet.items_on(1) == ["vase", "lamp"]
}
