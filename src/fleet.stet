// A model of any number of nodes on the worst network, for the rules that no node can keep alone.
// It runs the real Node, and isn't part of the built program.
//
// Any message that was ever sent may arrive at any time, any number of times, or never. A device
// may crash between any two actions. It restarts at once, since one that stays down or offline is
// just one that takes no steps. The model assumes that a host does a node's actions in order, that
// its disk keeps each save whole, and that no message is altered.
part proofs/fleet

import ./arrangement { Item, Place }
import ./history { History }
import ./holdings { Holdings }
import ./inventory { covers, is_honest }
import ./moves { Move, NodeId, is_consistent }
import ./network { Packet }
import ./node { Action, Node, carries }

pub data Device { node: Node, journal: List<Move> }

pub type Fleet {
  pub readonly devices: List<Device>,
  pub readonly sent: List<Packet>,
  pub readonly confirmed: List<Move>,
}
  claim every id, device in @devices { is_sound(device, id, @devices.size) }
  // No move gets anywhere before its author has saved it.
  claim every device in @devices {
    every move in device.journal { author_has(@devices, move) }
  }
  claim every move in @confirmed { author_has(@devices, move) }
  claim every packet in @sent { is_truthful(packet, @devices) }
  // Nothing is taken back, even by a crash.
  claim every method {
    keeps_journals(old @devices, @devices)
      and (old @sent).is_prefix_of(@sent)
      and (old @confirmed).is_prefix_of(@confirmed)
  }

// The number of actions that a device finishes before it crashes, or none if it keeps running.
pub type Crash = Size?

pub fn Fleet.new(node_count: Size) -> Fleet {
  claim result.devices.size == node_count

  var devices = List<Device>()
  for id in 0..node_count {
    invariant devices.size == id
    invariant every at, device in devices {
      is_sound(device, at, node_count) and device.journal.is_empty()
    }

    devices.push(Device { node: Node.start(id, node_count, []), journal: [] })
  }

  Fleet { devices, sent: [], confirmed: [] }
}

pub fn Fleet.record(edit self, id: NodeId, item: Item, place: Place, crash: Crash) {
  proved require id < @devices.size

  // No move is refused.
  claim if crash is none {
    any move in @confirmed[(old @confirmed).size..] { move.item == item and move.place == place }
  }

  var next = @devices[id].node
  actions = next.record(item, place)
  @carry_out(id, next, actions, crash)
}

pub fn Fleet.fire_timer(edit self, id: NodeId, crash: Crash) {
  proved require id < @devices.size
  claim makes_no_move(old @devices, @devices)

  // Every peer is asked.
  claim if crash is none {
    every peer in 0..@devices.size {
      peer == id or any question in @sent[(old @sent).size..] { asks(question, id, peer) }
    }
  }

  next = copy @devices[id].node
  actions = next.on_timer()

  // The summaries are true of the history, and so of the journal, which has the same moves.
  prove every action in actions {
    action is :send(_, :summary(summary)) and is_honest(summary, @devices[id].journal)
  }

  @carry_out(id, next, actions, crash)
}

// Delivers a copy of the packet at this position in `sent`.
pub fn Fleet.deliver(edit self, at: Size, crash: Crash) {
  proved require at < @sent.size
  claim makes_no_move(old @devices, @devices)

  // Moves that get through are kept.
  claim every move: Move {
    if crash is none and carries((old @sent)[at].message, move) {
      @devices[(old @sent)[at].to].journal.has(move)
    }
  }

  // A summary that gets through, however late, is answered with all that its sender still lacks.
  claim if crash is none and (old @sent)[at].message is :summary(_) {
    every move in (old @devices)[(old @sent)[at].to].journal {
      @devices[(old @sent)[at].from].journal.has(move)
        or (@sent.size > (old @sent).size
          and brings(@sent[@sent.size - 1], move, (old @sent)[at].from))
    }
  }

  packet = copy @sent[at]
  var next = @devices[packet.to].node
  proof can_take_any_packet(self, packet)
  if packet.message is :summary(summary) {
    prove every move in next.history.moves {
      if covers(summary, move) { @devices[packet.from].journal.has(move) }
    } by {
      covered_means_held(self, packet.from, summary, move)
    }
  }

  actions = next.receive(packet.from, packet.message)
  @carry_out(packet.to, next, actions, crash)
}

pub fn Fleet.restart(edit self, id: NodeId) {
  proved require id < @devices.size

  @carry_out(id, @devices[id].node, [], crash: 0)
}

// Copies by cable. No crash cuts it short, and no method takes a move out of a journal afterward.
pub fn Fleet.copy_device(edit self, from: NodeId, to: NodeId) {
  proved require from < @devices.size and to < @devices.size

  // Rule 12: the copy has saved every move that its source had.
  claim has_all_of(@devices[to], (old @devices)[from])

  // Rule 12: each of its moves, stamp and all, is one that it or its source had before.
  claim every move in @devices[to].journal {
    (old @devices)[to].journal.has(move) or (old @devices)[from].journal.has(move)
  }

  // Nothing else changes, and no message is sent.
  claim every other in 0..@devices.size {
    other == to or identical(@devices[other], (old @devices)[other])
  }

  claim @sent == old @sent and @confirmed == old @confirmed

  // The copy is exact, unless that would erase a move.
  claim if has_all_of((old @devices)[from], (old @devices)[to]) {
    show_the_same(@devices[to].node.history, @devices[from].node.history)
  }

  var next = @devices[to].node
  proof authors_rule_out_clashes(self, next.history.moves + @devices[from].node.history.moves)
  copied = next.copy_from(@devices[from].node)
  @carry_out(to, next, copied.map(move => Action.save(move)), crash: none)
  prove if has_all_of(@devices[from], @devices[to]) {
    show_the_same(@devices[to].node.history, @devices[from].node.history)
  } by {
    history.same_moves_same_arrangement(@devices[to].node.history, @devices[from].node.history)
  }
}

// Gets a question through, and then its answer.
fn Fleet.exchange(edit self, at: Size) {
  proved require at < @sent.size and @sent[at].message is :summary(_)
  claim makes_no_move(old @devices, @devices)
  claim has_all_of(@devices[(old @sent)[at].from], (old @devices)[(old @sent)[at].to])

  end = @sent.size
  @deliver(at, crash: none)
  if @sent.size > end { @deliver(@sent.size - 1, crash: none) }
}

// Fires a device's timer once. Only its messages to and from these peers get through.
fn Fleet.ask(edit self, id: NodeId, in_reach: [NodeId]) {
  proved require id < @devices.size
  claim makes_no_move(old @devices, @devices)
  claim every peer in 0..@devices.size {
    if in_reach.has(peer) { has_all_of(@devices[id], (old @devices)[peer]) }
  }

  first = @sent.size
  @fire_timer(id, crash: none)
  questions = copy @sent[first..]
  spec asked = @sent
  for offset, question in questions {
    invariant keeps_journals(old @devices, @devices) and makes_no_move(old @devices, @devices)
    invariant asked.is_prefix_of(@sent)
    invariant every done in questions[..offset] {
      if asks(done, id, done.to) and in_reach.has(done.to) {
        has_all_of(@devices[id], (old @devices)[done.to])
      }
    }

    if question.message is :summary(_) and in_reach.has(question.to) { @exchange(first + offset) }
  }
}

// Rule 6: one timer each is enough for two devices to get each other's moves, with no help from any
// other device, and whatever went wrong before.
pub fn Fleet.meet(edit self, a: NodeId, b: NodeId) {
  proved require a < @devices.size and b < @devices.size
  claim has_all_of(@devices[a], (old @devices)[b]) and has_all_of(@devices[b], (old @devices)[a])

  @ask(a, in_reach: [b])
  @ask(b, in_reach: [a])
}

// Rule 1: whatever went wrong before, once messages get through, every device has every move, and
// they all show the same arrangement and skip the same moves.
pub fn Fleet.settle(edit self) {
  claim every device in @devices {
    every move: Move {
      device.node.history.moves.has(move) == (old self).has_seen(move)
    }
  }

  claim every a in @devices {
    every b in @devices { show_the_same(a.node.history, b.node.history) }
  }

  everyone: List<NodeId> = List.filled_by(@devices.size, id => id)
  for id in 0..@devices.size {
    invariant keeps_journals(old @devices, @devices) and makes_no_move(old @devices, @devices)
    invariant every done in 0..id {
      every peer in old @devices { has_all_of(@devices[done], peer) }
    }

    @ask(id, in_reach: everyone)
  }

  proof caught_up_devices_agree(old self, self)
}

// Does what a node asked for. `next` is that node after the event, which a crash throws away.
fn Fleet.carry_out(edit self, id: NodeId, take next: Node, actions: [Action], crash: Crash) {
  proved require id < @devices.size and is_safe_turn(@devices, id, next, actions)
  claim every other in 0..@devices.size {
    other == id or identical(@devices[other], (old @devices)[other])
  }

  claim every move in @devices[id].journal { (old next).history.moves.has(move) }
  claim if crash is none {
    identical(@devices[id].node, old next)
      and identical(@sent, old @sent + packets_in(actions, id))
      and @confirmed == old @confirmed + confirmations_in(actions)
  }

  done = actions.first_items(crash else actions.size)
  journal = @devices[id].journal + saves_in(done)
  proof node.in_step_is_consistent(next)
  prove every move in journal { next.history.moves.has(move) }
  prove is_consistent(journal)
  running = if crash is none { next } else { Node.start(id, @devices.size, journal) }
  spec before = @devices
  @devices[id] = Device { node: running, journal }
  prove keeps_journals(before, @devices)
  prove every packet in @sent { is_truthful(packet, @devices) } by {
    stays_truthful(packet, before, @devices)
  }

  packets = packets_in(done, id)
  prove every packet in packets { is_truthful(packet, @devices) } by {
    is_sent_truthfully(packet, before, @devices, old next, actions, done.size)
  }

  // A confirmation follows its save. This step makes the proof quick and steady.
  prove every move: Move {
    if done.has(:save(move)) { @devices[id].journal.has(move) }
  }

  prove every move in confirmations_in(done) { move.stamp.node == id and done.has(:save(move)) }
  @confirmed.append(confirmations_in(done))
  @sent.append(packets)
}

fn saves_in(actions: [Action]) -> List<Move> {
  claim every move: Move { result.has(move) == actions.has(:save(move)) }

  actions.filter_map(action => if action is :save(move) { move } else { none })
}

fn confirmations_in(actions: [Action]) -> List<Move> {
  actions.filter_map(action => if action is :confirm(move, _) { move } else { none })
}

fn packets_in(actions: [Action], from: NodeId) -> List<Packet> {
  claim every packet in result {
    packet.from == from and actions.has(:send(packet.to, packet.message))
  }

  claim if actions.size == 1 and actions[0] is :send(to, message) {
    result.size == 1 and identical(result[0], Packet { from, to, message })
  }

  actions.filter_map(action => {
    if action is :send(to, message) { Packet { from, to, message } } else { none }
  })
}

// The terms that claims use.

// Between events, a device's history and its journal have the same moves.
pub spec fn is_sound(device: Device, id: Int, node_count: Int) -> Bool {
  device.node.id == id
    and device.node.node_count == node_count
    and device.node.is_in_step()
    and (every move in device.journal { device.node.history.moves.has(move) })
    and (every move in device.node.history.moves { device.journal.has(move) })
}

pub spec fn author_has(devices: [Device], move: Move) -> Bool {
  move.stamp.node < devices.size and devices[move.stamp.node].journal.has(move)
}

// Its sender has saved all the moves that it carries or says that it has.
pub spec fn is_truthful(packet: Packet, devices: [Device]) -> Bool {
  packet.from < devices.size and packet.to < devices.size and match packet.message {
    :moves(carried) => every move in carried { devices[packet.from].journal.has(move) }
    :summary(summary) => is_honest(summary, devices[packet.from].journal)
    :answer(answer) => every move: Move {
      not answer.has(move) or devices[packet.from].journal.has(move)
    }
  }
}

pub spec fn keeps_journals(before: [Device], after: [Device]) -> Bool {
  before.size == after.size and every id in 0..before.size {
    every move in before[id].journal { after[id].journal.has(move) }
  }
}

pub spec fn makes_no_move(before: [Device], after: [Device]) -> Bool {
  every device in after {
    every move in device.journal { author_has(before, move) }
  }
}

pub spec fn has_all_of(device: Device, peer: Device) -> Bool {
  every move in peer.journal { device.journal.has(move) }
}

pub spec fn brings(packet: Packet, move: Move, to: NodeId) -> Bool {
  packet.to == to and carries(packet.message, move)
}

pub spec fn asks(packet: Packet, asker: NodeId, peer: NodeId) -> Bool {
  packet.from == asker and packet.to == peer and packet.message is :summary(_)
}

pub spec fn show_the_same(a: History, b: History) -> Bool {
  a.moves == b.moves
    and (every item: Item {
      a.arrangement.layout().get(item) == b.arrangement.layout().get(item)
    })
    and (every i in 0..a.moves.size { a.outcomes[i] == b.outcomes[i] })
}

// The move is in a history, a journal or a message, or was confirmed to someone.
pub spec fn Fleet.has_seen(self, move: Move) -> Bool {
  @confirmed.has(move)
    or (any device in @devices {
      device.node.history.moves.has(move) or device.journal.has(move)
    })
    or (any packet in @sent { carries(packet.message, move) })
}

// A timestamp names one move for good: no journal loses a move, so this spans every crash.
pub proof fn a_stamp_names_one_move(fleet: Fleet, a: Move, b: Move) {
  require fleet.has_seen(a), fleet.has_seen(b), a.stamp == b.stamp
  claim a == b

  authors_rule_out_clashes(fleet, [a, b])
}

// Rule 3: a confirmed move is in its device's history, whatever has happened since.
pub proof fn confirmed_moves_stay(fleet: Fleet, move: Move) {
  require fleet.confirmed.has(move)
  claim move.stamp.node < fleet.devices.size
    and fleet.devices[move.stamp.node].node.history.moves.has(move)
}
