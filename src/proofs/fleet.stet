// Why a fleet's claims survive a crash between any two actions.
part of fleet

// What a host relies on when a node has become `next` and asked for these actions.
spec fn is_safe_turn(devices: [Device], id: NodeId, next: Node, actions: [Action]) -> Bool {
  if id >= devices.size { return false }
  journal = devices[id].journal
  next.id == id
    and next.node_count == devices.size
    and next.is_in_step()
    and (every move in journal { next.history.moves.has(move) })
    and (every move in next.history.moves { journal.has(move) or actions.has(:save(move)) })
    and (every at in 0..actions.size { is_safe_action(devices, id, next, actions, at) })
}

// An action may rely on the saves before it, since no crash can come between and undo them.
spec fn is_safe_action(
  devices: [Device],
  id: NodeId,
  next: Node,
  actions: [Action],
  at: Int,
) -> Bool {
  if id >= devices.size or not 0 <= at < actions.size { return false }
  journal = devices[id].journal
  match actions[at] {
    :save(move) =>
      next.history.moves.has(move) and (move.stamp.node == id or author_has(devices, move))
    :confirm(move, _) => move.stamp.node == id and actions[..at].has(:save(move))
    :report(_, _) | :warn(_, _) => true
    :send(to, :moves(carried)) => to < devices.size
      and every move in carried { journal.has(move) or actions[..at].has(:save(move)) }
    :send(to, :summary(summary)) => to < devices.size and is_honest(summary, journal)
    :send(to, :answer(answer)) => to < devices.size
      and every move: Move { not answer.has(move) or journal.has(move) }
  }
}

// Two moves that clash would have the same author, whose history can't hold both.
proof fn authors_rule_out_clashes(fleet: Fleet, made: [Move]) {
  require every move in made { author_has(fleet.devices, move) }
  claim is_consistent(made)

  prove every device in fleet.devices { is_consistent(device.node.history.moves) }
}

proof fn can_take_any_packet(fleet: Fleet, packet: Packet) {
  require is_truthful(packet, fleet.devices)
  claim fleet.devices[packet.to].node.can_take(packet.message)

  held = fleet.devices[packet.to].node.history.moves
  sent = fleet.devices[packet.from].journal
  authors_rule_out_clashes(fleet, held + sent)
}

proof fn stays_truthful(packet: Packet, before: [Device], after: [Device]) {
  require is_truthful(packet, before), keeps_journals(before, after)
  claim is_truthful(packet, after)
}

proof fn is_sent_truthfully(
  packet: Packet,
  before: [Device],
  after: [Device],
  next: Node,
  actions: [Action],
  done: Size,
) {
  require is_safe_turn(before, packet.from, next, actions), keeps_journals(before, after)
  require done <= actions.size, actions[..done].has(:send(packet.to, packet.message))
  require every action in actions[..done] {
    if action is :save(move) { after[packet.from].journal.has(move) }
  }

  claim is_truthful(packet, after)
}

// The asker has a move with that author and serial, and no other move can have them.
proof fn covered_means_held(fleet: Fleet, asker: NodeId, summary: Holdings, move: Move) {
  require asker < fleet.devices.size, is_honest(summary, fleet.devices[asker].journal)
  require author_has(fleet.devices, move), covers(summary, move)
  claim fleet.devices[asker].journal.has(move)

  prove every held in fleet.devices[asker].journal { not moves.clash(held, move) } by {
    authors_rule_out_clashes(fleet, [held, move])
  }
}

proof fn caught_up_devices_agree(before: Fleet, after: Fleet) {
  require makes_no_move(before.devices, after.devices)
  require every device in after.devices {
    every peer in before.devices { has_all_of(device, peer) }
  }

  claim every device in after.devices {
    every move: Move { device.node.history.moves.has(move) == before.has_seen(move) }
  }

  claim every a in after.devices {
    every b in after.devices { show_the_same(a.node.history, b.node.history) }
  }

  prove every move: Move { before.has_seen(move) == author_has(before.devices, move) }
  prove every a in after.devices {
    every b in after.devices { show_the_same(a.node.history, b.node.history) }
  } by {
    history.same_moves_same_arrangement(a.node.history, b.node.history)
  }
}
