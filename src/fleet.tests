// These show that the model does what its claims take it to, so they aren't true for want of moves.

fn Fleet.items_on(self, id: NodeId) -> List<Item> {
  @devices[id].node.history.moves.map(move => move.item)
}

test "a crash cuts a move short before its save, its confirmation or its message" {
  action_count = each(0..=3)
  var fleet = Fleet.new(2)
  fleet.record(0, "vase", "tray", crash: action_count)
  expect fleet.items_on(0).has("vase") == (action_count >= 1)
  expect fleet.confirmed.size == if action_count >= 2 { 1 } else { 0 }
  expect fleet.sent.size == if action_count >= 3 { 1 } else { 0 }
}

test "messages arrive out of order, twice, and after their sender has restarted" {
  var fleet = Fleet.new(2)
  for item in ["vase", "lamp"] { fleet.record(0, item, "tray", crash: none) }
  fleet.restart(0)
  for _ in 0..2 { fleet.deliver(1, crash: none) }
  expect fleet.items_on(1) == ["lamp"]

  fleet.deliver(0, crash: 0)
  expect fleet.items_on(1) == ["lamp"]

  fleet.deliver(0, crash: 1)
  expect fleet.items_on(1) == ["vase", "lamp"]
}

test "settling spreads a move that was saved, but never confirmed or sent" {
  var fleet = Fleet.new(3)
  fleet.record(0, "tray", "crate", crash: 1)
  fleet.record(2, "crate", "tray", crash: none)
  fleet.fire_timer(1, crash: none)
  fleet.settle()
  for id, device in fleet.devices {
    expect fleet.items_on(id) == ["tray", "crate"]
    expect device.node.history.outcomes == [:applied(from: none), :skipped]
  }
}

test "a summary that's out of date is still answered with what its sender lacks" {
  var fleet = Fleet.new(2)
  fleet.fire_timer(0, crash: none)
  fleet.restart(0)
  fleet.record(1, "vase", "tray", crash: 2)
  fleet.deliver(0, crash: none)
  fleet.deliver(1, crash: none)
  expect fleet.items_on(0) == ["vase"]
}

test "two devices that meet swap their moves, and hear from no other" {
  var fleet = Fleet.new(4)
  for id, item in ["vase", "lamp", "mask", "urn"] { fleet.record(id, item, "tray", crash: 1) }
  fleet.meet(0, 2)
  for id in [0, 2] { expect fleet.items_on(id) == ["vase", "mask"] }
  expect fleet.items_on(1) == ["lamp"] and fleet.items_on(3) == ["urn"]
}

test "a copy adds its source's moves to the device's own, and they outlast a restart" {
  var fleet = Fleet.new(3)
  for id, item in ["vase", "lamp", "mask"] { fleet.record(id, item, "tray", crash: 2) }
  fleet.copy_device(0, 1)
  fleet.restart(1)
  expect fleet.items_on(0) == ["vase"] and fleet.items_on(1) == ["vase", "lamp"]
  expect fleet.items_on(2) == ["mask"] and fleet.sent.is_empty()
}
