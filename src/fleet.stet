// A model of any number of nodes on the worst network, for the rules that no node can keep alone.
// It runs the real Node, and isn't part of the built program.
//
// Any message that was ever sent may arrive at any time, any number of times, or never. A device
// may crash between any two actions. It restarts at once, since one that stays down or offline is
// just one that takes no steps. The model assumes that a host does a node's actions in order, that
// its disk keeps each save whole, and that no message is altered.
part proofs/fleet

import ./arrangement { Item, Place }
import ./inventory { is_honest }
import ./moves { Move, NodeId, is_consistent }
import ./network { Packet }
import ./node { Action, Node }

pub data Device { node: Node, journal: List<Move> }

pub type Fleet {
  pub readonly devices: List<Device>,
  pub readonly sent: List<Packet>,
  pub readonly confirmed: List<Move>,
}
  claim every id, device in @devices { is_sound(device, id, @devices.size) }
  // No move gets anywhere before its author has saved it.
  claim every device in @devices {
    every move in device.journal { author_has(@devices, move) }
  }
  claim every move in @confirmed { author_has(@devices, move) }
  claim every packet in @sent { is_truthful(packet, @devices) }
  // Nothing is taken back, even by a crash.
  claim every method {
    keeps_journals(old @devices, @devices)
      and (old @sent).is_prefix_of(@sent)
      and (old @confirmed).is_prefix_of(@confirmed)
  }

// The number of actions that a device finishes before it crashes, or none if it keeps running.
pub type Crash = Size?

pub fn Fleet.new(node_count: Size) -> Fleet {
  claim result.devices.size == node_count

  var devices = List<Device>()
  for id in 0..node_count {
    invariant devices.size == id
    invariant every at, device in devices {
      is_sound(device, at, node_count) and device.journal.is_empty()
    }

    devices.push(Device { node: Node.start(id, node_count, []), journal: [] })
  }

  Fleet { devices, sent: [], confirmed: [] }
}

pub fn Fleet.record(edit self, id: NodeId, item: Item, place: Place, crash: Crash) {
  proved require id < @devices.size

  var next = @devices[id].node
  actions = next.record(item, place)
  @carry_out(id, next, actions, crash)
}

pub fn Fleet.fire_timer(edit self, id: NodeId, crash: Crash) {
  proved require id < @devices.size

  var next = @devices[id].node
  actions = next.on_timer()
  @carry_out(id, next, actions, crash)
}

// Delivers a copy of the packet at this position in `sent`.
pub fn Fleet.deliver(edit self, at: Size, crash: Crash) {
  proved require at < @sent.size

  packet = copy @sent[at]
  var next = @devices[packet.to].node
  if packet.message is :moves(arrivals) {
    proof authors_rule_out_clashes(self, next.history.moves + arrivals)
  }

  actions = next.receive(packet.from, packet.message)
  @carry_out(packet.to, next, actions, crash)
}

pub fn Fleet.restart(edit self, id: NodeId) {
  proved require id < @devices.size

  @carry_out(id, @devices[id].node, [], crash: 0)
}

// Does what a node asked for. `next` is that node after the event, which a crash throws away.
fn Fleet.carry_out(edit self, id: NodeId, take next: Node, actions: [Action], crash: Crash) {
  proved require id < @devices.size and is_safe_turn(@devices, id, next, actions)

  done = actions.first_items(crash else actions.size)
  journal = @devices[id].journal + saves_in(done)
  proof node.in_step_is_consistent(next)
  prove every move in journal { next.history.moves.has(move) }
  prove is_consistent(journal)
  running = if crash is none { next } else { Node.start(id, @devices.size, journal) }
  spec before = @devices
  @devices[id] = Device { node: running, journal }
  prove keeps_journals(before, @devices)
  prove every packet in @sent { is_truthful(packet, @devices) } by {
    stays_truthful(packet, before, @devices)
  }

  packets = packets_in(done, id)
  prove every packet in packets { is_truthful(packet, @devices) } by {
    is_sent_truthfully(packet, before, @devices, old next, actions, done.size)
  }

  @confirmed.append(confirmations_in(done))
  @sent.append(packets)
}

fn saves_in(actions: [Action]) -> List<Move> {
  claim every move: Move { result.has(move) == actions.has(:save(move)) }

  actions.filter_map(action => if action is :save(move) { move } else { none })
}

fn confirmations_in(actions: [Action]) -> List<Move> {
  actions.filter_map(action => if action is :confirm(move, _) { move } else { none })
}

fn packets_in(actions: [Action], from: NodeId) -> List<Packet> {
  claim every packet in result {
    packet.from == from and actions.has(:send(packet.to, packet.message))
  }

  actions.filter_map(action => {
    if action is :send(to, message) { Packet { from, to, message } } else { none }
  })
}

// The terms that claims use.

// Between events, a device's history and its journal have the same moves.
pub spec fn is_sound(device: Device, id: Int, node_count: Int) -> Bool {
  device.node.id == id
    and device.node.node_count == node_count
    and device.node.is_in_step()
    and (every move in device.journal { device.node.history.moves.has(move) })
    and (every move in device.node.history.moves { device.journal.has(move) })
}

pub spec fn author_has(devices: [Device], move: Move) -> Bool {
  move.stamp.node < devices.size and devices[move.stamp.node].journal.has(move)
}

// Its sender has saved all the moves that it carries or says that it has.
pub spec fn is_truthful(packet: Packet, devices: [Device]) -> Bool {
  packet.from < devices.size and packet.to < devices.size and match packet.message {
    :moves(carried) => every move in carried { devices[packet.from].journal.has(move) }
    :summary(summary) => is_honest(summary, devices[packet.from].journal)
  }
}

pub spec fn keeps_journals(before: [Device], after: [Device]) -> Bool {
  before.size == after.size and every id in 0..before.size {
    every move in before[id].journal { after[id].journal.has(move) }
  }
}

// The move is in a history, a journal or a message, or was confirmed to someone.
pub spec fn Fleet.has_seen(self, move: Move) -> Bool {
  @confirmed.has(move)
    or (any device in @devices {
      device.node.history.moves.has(move) or device.journal.has(move)
    })
    or (any packet in @sent { packet.message is :moves(carried) and carried.has(move) })
}

// A timestamp names one move for good: no journal loses a move, so this spans every crash.
pub proof fn a_stamp_names_one_move(fleet: Fleet, a: Move, b: Move) {
  require fleet.has_seen(a), fleet.has_seen(b), a.stamp == b.stamp
  claim a == b

  authors_rule_out_clashes(fleet, [a, b])
}

// Rule 5: a confirmed move is in its device's history, whatever has happened since.
pub proof fn confirmed_moves_stay(fleet: Fleet, move: Move) {
  require fleet.confirmed.has(move)
  claim move.stamp.node < fleet.devices.size
    and fleet.devices[move.stamp.node].node.history.moves.has(move)
}
