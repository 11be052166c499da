import ./counts { MoveCounts }
import ./disputes { disputed_items, open_positions }
import ./helpers { OneOfFourThings, Thing, Who }
import ./holdings { Holdings }
import ./moves { Stamp }

// Notes each confirmation, as a staff member would, and all else that happens.
type Staff { confirmed: List<Move> = [], events: List<Event> = [] }

Staff is Watcher {
  fn see(edit self, _now: Int, event: Event) {
    if event is :confirmed(_, move, _) { @confirmed.push(move) }
    @events.push(event)
  }
}

with Watcher = Staff {}

fn Simulation.history_on(self, id: NodeId) -> History {
  @history_of(id) else panic("the device is down")
}

fn Simulation.place_on(self, id: NodeId, item: Str) -> Place {
  @history_on(id).arrangement.place_of(item)
}

type Mishap = none_at_all | offline | down | restarted_while_offline

fn Simulation.suffer(edit self, id: NodeId, mishap: Mishap) {
  match mishap {
    :none_at_all => {}
    :offline => @set_online(id, false)
    :down => @crash(id)
    :restarted_while_offline => {
      @set_online(id, false)
      @restart(id)
    }
  }
}

fn on_bad_network(node_count: Size, seed: Int) -> Simulation {
  var simulation = Simulation.new(node_count, seed)
  simulation.set_conditions(Conditions { loss: 30, repeat: 30, max_delay: 60 })
  simulation
}

type Step =
  | put(Who, OneOfFourThings, into: OneOfFourThings)
  | take_out(Who, OneOfFourThings)
  | wait(seconds: u8)
  | set_online(Who, Bool)
  | crash(Who)
  | crash_after(Who, Who)
  | restart(Who)
  | cable(from: Who, to: Who)
  | weather(loss: network.Percent, repeat: network.Percent, max_delay: u8)

// A step counts its device from `first`, so that it can reach any device of a larger fleet.
fn Simulation.take_step(edit self, step: Step, first: Size = 0) {
  ids = List.filled_by(3, who => NodeId((first + who) % @devices.size))
  match step {
    :put(who, thing, into) => @record(ids[who], thing.name, into.name)
    :take_out(who, thing) => @record(ids[who], thing.name, none)
    :wait(seconds) => @wait(seconds)
    :set_online(who, is_online) => @set_online(ids[who], is_online)
    :crash(who) => @crash(ids[who])
    :crash_after(who, count) => @crash_after(ids[who], count)
    :restart(who) => @restart(ids[who])
    // A script that copies a device to itself is refused.
    :cable(from, to) => if ids[from] != ids[to] { _ = @copy_device(ids[from], ids[to]) }
    :weather(loss, repeat, max_delay) => @set_conditions(Conditions { loss, repeat, max_delay })
  }
}

// Catching up.

test "a device that was offline for hours catches up by its timer, and its peers do too" {
  var simulation = Simulation.new(3, 1)
  simulation.set_online(2, false)
  simulation.record(0, "tray", "crate")
  simulation.record(2, "crate", "tray")
  simulation.wait(3 * 3600)
  expect simulation.place_on(1, "tray") == "crate" and simulation.place_on(2, "crate") == "tray"

  simulation.set_online(2, true)
  simulation.wait(20)
  for id in 0..3 {
    expect simulation.history_on(id).outcomes == [:applied(from: none), :skipped]
    expect simulation.place_on(id, "tray") == "crate" and simulation.place_on(id, "crate") is none
  }
}

test "a move spreads through a third device while its author is down" {
  var simulation = Simulation.new(3, 1)
  simulation.set_online(2, false)
  simulation.record(0, "vase", "tray")
  simulation.wait(1)
  simulation.crash(0)
  simulation.set_online(2, true)
  simulation.wait(20)
  expect simulation.place_on(2, "vase") == "tray"
}

test "devices that lack the same move don't keep sending each other the later ones" {
  var simulation = Simulation.new(3, 1)
  simulation.set_online(0, false)
  simulation.record(0, "vase", "tray")
  simulation.set_online(0, true)
  simulation.record(0, "cup", "tray")
  simulation.wait(1)
  simulation.set_online(0, false)
  heard = Watcher.events.size

  simulation.wait(60)
  expect Watcher.events[heard..].count(event => delivers_moves(event)) == 0
}

fn delivers_moves(event: Event) -> Bool {
  event is :delivered(packet) and packet.message is not :summary(_)
}

test "whatever came before, devices that have caught up with each other send no more moves" (
  recorded: List<(Who, Bool)>,
  steps: List<Step>,
  away: Who,
  seed: Int,
) {
  // The moves that are made offline leave gaps, which last while their device is away.
  var simulation = on_bad_network(4, seed)
  for step in steps { simulation.take_step(step) }
  for (id, is_online) in recorded {
    simulation.set_online(id, is_online)
    simulation.record(id, "vase", "tray")
  }

  simulation.set_online(away, false)
  simulation.set_conditions(Conditions {})
  simulation.wait(300)  // This outlasts any delay that a step can set.
  heard = Watcher.events.size
  simulation.wait(10)
  expect not Watcher.events[heard..].any(event => delivers_moves(event))
}

type FleetSize = Int where 2 <= it <= 12

// Gives a device good signal, and restarts it only if it's down or about to be.
fn Simulation.bring_back(edit self, id: NodeId) {
  @set_online(id, true)
  if @devices[id].node is none or @devices[id].actions_before_crash is not none { @restart(id) }
}

test "whatever the others do, two devices get each other's moves in 10 seconds of good signal" (
  node_count: FleetSize,
  before: List<(Step, u8)>,
  pair: (u8, u8),
  meanwhile: [(Mishap, u8); 10],
  repeat: network.Percent,
  seed: Int,
) {
  // Each device starts with a move that no other has.
  var simulation = Simulation.new(node_count, seed)
  simulation.set_conditions(Conditions { loss: 100 })
  for id in 0..node_count { simulation.record(id, "item{id}", "tray") }
  for (step, first) in before { simulation.take_step(step, first) }

  a = Int(pair.0) % node_count
  b = (a + 1 + Int(pair.1) % (node_count - 1)) % node_count
  simulation.set_conditions(Conditions { repeat })
  for id in [a, b] { simulation.bring_back(id) }
  had = simulation.history_on(a).moves + simulation.history_on(b).moves

  hits_all = each(true, false)
  others = List.filled_by(node_count, id => id).filter(id => id != a and id != b)
  for (mishap, which) in meanwhile {
    if hits_all {
      for other in others { simulation.suffer(other, mishap) }
    } else if not others.is_empty() {
      simulation.suffer(others[Int(which) % others.size], mishap)
    }

    simulation.wait(1)
  }

  for id in [a, b] {
    expect had.all(move => simulation.history_on(id).moves.has(move))
  }
}

test "the timers alone bring nodes to agree, on a network that stays bad" {
  var simulation = Simulation.new(5, each(0..20))
  simulation.set_conditions(Conditions { loss: 60, repeat: 50, max_delay: 120 })
  for turn in 0..40 {
    simulation.record(turn % 5, Thing.all[turn % 4].name, Thing.all[turn / 3 % 4].name)
    simulation.wait(3)
  }

  simulation.wait(3600)
  expect simulation.history_on(0).moves.size == 40
  for id in 1..5 { expect simulation.history_on(id) == simulation.history_on(0) }
}

// Lost messages, and settling.

test "a message on its way needs its receiver, and not its sender" {
  (sender, receiver) = (each(Mishap.all), each(Mishap.all))
  var simulation = Simulation.new(2, 1)
  simulation.record(0, "vase", "tray")
  simulation.suffer(0, sender)
  simulation.suffer(1, receiver)
  simulation.wait(1)
  expect simulation.devices[1].journal.size == if receiver == :none_at_all { 1 } else { 0 }
}

test "what's sent while offline is lost, even if the sender is back before it would arrive" {
  var simulation = Simulation.new(2, 1)
  simulation.set_online(0, false)
  simulation.record(0, "vase", "tray")
  simulation.set_online(0, true)
  simulation.wait(9)
  expect simulation.history_on(1).moves.is_empty()
}

test "settling leaves every device online, and the network as bad as it was" {
  var simulation = Simulation.new(2, 1)
  simulation.set_conditions(Conditions { loss: 100 })
  simulation.set_online(1, false)
  simulation.settle()
  expect simulation.devices.all(device => device.is_online)
  expect simulation.network.conditions == Conditions { loss: 100 }
}

test "settling waits for every message that's still on its way" {
  var simulation = Simulation.new(2, 1)
  simulation.set_conditions(Conditions { max_delay: 3600 })
  for _ in 0..10 { simulation.record(0, "vase", "tray") }
  simulation.settle()
  expect simulation.network.take_due(Int.max_value()) is none

  // The ten moves, and then a summary each way, which needs no answer.
  expect Watcher.events.count(event => event is :delivered(_)) == 12
}

// Crashes.

test "a crash at any point of a move keeps it if it was confirmed" {
  action_count = each(0..5)
  var simulation = Simulation.new(3, 1)
  simulation.crash_after(0, action_count)
  simulation.record(0, "vase", "tray")
  expect (simulation.devices[0].node is none) == (action_count < 4)
  expect Watcher.confirmed.size == if action_count >= 2 { 1 } else { 0 }

  // The next move mustn't reuse a stamp that a peer has.
  simulation.restart(0)
  simulation.record(0, "lamp", "tray")
  simulation.settle()
  for id in 0..3 {
    expect (simulation.place_on(id, "vase") == "tray") == (action_count >= 1)
    expect simulation.place_on(id, "lamp") == "tray"
  }
}

test "a crash in the middle of catching up is made good" {
  var simulation = Simulation.new(2, 1)
  simulation.set_online(1, false)
  for item in ["vase", "lamp", "mask"] { simulation.record(0, item, "tray") }
  simulation.wait(1)
  simulation.set_online(1, true)
  simulation.crash_after(1, 3)  // It asks, and saves two of the three moves.
  simulation.wait(10)
  simulation.restart(1)
  expect simulation.history_on(1).moves.size == 2

  simulation.wait(10)
  expect simulation.history_on(1) == simulation.history_on(0)
}

test "a device that's down records nothing" {
  var simulation = Simulation.new(1, 1)
  simulation.crash(0)
  simulation.record(0, "vase", "tray")
  simulation.settle()
  expect Watcher.confirmed.is_empty() and simulation.history_on(0).moves.is_empty()
}

test "a restart crashes a running device first" {
  var simulation = Simulation.new(1, 1)
  simulation.restart(0)
  counted = Counts { moves: MoveCounts { total: 0, skipped: 0 }, disputes: 0 }
  expect Watcher.events == [:crashed(0), :restarted(0, counted)]
}

test "a crash, a restart and settling each cancel a crash that's still to come" {
  var simulation = Simulation.new(1, 1)
  simulation.crash_after(0, 0)
  match each("crash", "restart", "settle") {
    "crash" => simulation.crash(0)
    "restart" => simulation.restart(0)
    else => simulation.settle()
  }

  expect simulation.devices[0].actions_before_crash is none
}

fn has_loop(history: History) -> Bool {
  Thing.all.any(thing => {
    var place: Place = thing.name
    for _ in Thing.all {
      if place is some(item) { place = history.arrangement.place_of(item) }
    }

    place is not none
  })
}

test "whatever fails, no node shows a loop or loses a confirmed move, and all agree in the end" (
  steps: List<Step>,
  seed: Int,
) {
  var simulation = on_bad_network(3, seed)
  for step in steps {
    simulation.take_step(step)
    for id, device in simulation.devices {
      running = device.node else continue
      expect not has_loop(running.history)
      expect Watcher.confirmed.all(move => move.stamp.node != id or running.history.moves.has(move))
      expect device.journal.size == running.history.moves.size
    }
  }

  simulation.settle()
  for id in 0..3 {
    expect simulation.history_on(id) == simulation.history_on(0)
    expect Watcher.confirmed.all(move => simulation.history_on(id).moves.has(move))
  }
}

// The proofs in fleet.stet assume this of a host.
test "whatever fails, a journal has just its node's moves, and a stamp names one move" (
  steps: List<Step>,
  seed: Int,
) {
  var simulation = on_bad_network(3, seed), named = Map<Stamp, Move>()
  for step in steps {
    journals = simulation.devices.map(device => device.journal)
    simulation.take_step(step)
    for id, device in simulation.devices {
      expect device.journal.first_items(journals[id].size) == journals[id]
      for move in device.journal { expect named.get_or_insert(move.stamp, move) == move }
      running = device.node else continue
      expect device.journal.sorted_by(move => (move.stamp.counter, move.stamp.node))
        == running.history.moves
    }
  }

  for event in Watcher.events {
    if event is :delivered(packet) | :lost(packet) {
      expect moves_in(packet).all(move => simulation.devices[packet.from].journal.has(move))
    }
  }
}

fn moves_in(packet: Packet) -> List<Move> {
  match packet.message {
    :moves(carried) => carried
    :summary(_) => []
    :answer(answer) => answer.still_needed(Holdings.new())
  }
}

// Copying by cable.

test "a copy needs no signal, and neither counts toward a crash nor cancels it" {
  (source_is_online, target_is_online) = (each(true, false), each(true, false))
  var simulation = Simulation.new(2, 1)
  simulation.set_conditions(Conditions { loss: 100, max_delay: 3600 })
  simulation.record(0, "box", "box")
  simulation.set_online(0, source_is_online)
  simulation.set_online(1, target_is_online)
  for id in 0..2 { simulation.crash_after(id, 0) }
  heard = Watcher.events.size

  expect simulation.copy_device(0, 1) == :copied
  expect simulation.history_on(1) == simulation.history_on(0)
  expect simulation.devices.map(device => device.is_online) == [source_is_online, target_is_online]
  expect simulation.devices.all(device => device.actions_before_crash == 0)
  counted = Counts { moves: MoveCounts { total: 1, skipped: 1 }, disputes: 1 }
  expect simulation.now == 0 and Watcher.events[heard..] == [:copied(from: 0, to: 1, counted)]
  expect simulation.network.take_due(Int.max_value()) is none
}

test "a copy changes nothing if a device is down, and names the source if both are" {
  down: List<NodeId> = each([0], [1], [0, 1])
  var simulation = Simulation.new(2, 1)
  simulation.record(0, "vase", "tray")
  for id in down { simulation.crash(id) }
  expect simulation.copy_device(0, 1) == :down(down[0])
  expect simulation.devices[1].journal.is_empty()
}

test "whatever came before, a copy adds just the source's moves, and they outlast a crash" (
  steps: List<Step>,
  seed: Int,
) {
  var simulation = on_bad_network(3, seed)
  for step in steps { simulation.take_step(step) }
  for id in 0..3 {
    if simulation.devices[id].node is none { simulation.restart(id) }
  }

  before = List.filled_by(3, id => simulation.history_on(id))
  expected = (
    before[0].moves + before[1].moves.filter(move => not before[0].moves.has(move))
  ).sorted_by(move => (move.stamp.counter, move.stamp.node))
  expect simulation.copy_device(0, 1) == :copied
  expect simulation.history_on(1).moves == expected
  for id in [0, 2] { expect simulation.history_on(id) == before[id] }

  simulation.restart(1)
  expect simulation.history_on(1).moves == expected

  // Now one has all of the other's moves, so a copy back is exact.
  expect simulation.copy_device(1, 0) == :copied
  expect simulation.history_on(0) == simulation.history_on(1)
}

// Reports, warnings and disputes.

fn skipped_stamps(history: History) -> Set<Stamp> {
  var stamps = Set<Stamp>()
  for at, move in history.moves {
    if history.outcomes[at] is :skipped { _ = stamps.add(move.stamp) }
  }

  stamps
}

// What the staff of one device believe that it skips and disputes.
data Beliefs { skipped: Set<Stamp> = Set(), disputed: Set<Item> = Set() }

fn Beliefs.read_from(known: History) -> Beliefs {
  Beliefs { skipped: skipped_stamps(known), disputed: Set.of(disputed_items(known)) }
}

test "staff who follow the reports and warnings know just what their device skips and disputes" (
  steps: List<Step>,
  seed: Int,
) {
  var simulation = on_bad_network(3, seed), told = List.filled(3, Beliefs {}), heard = 0
  for step in steps {
    simulation.take_step(step)
    for event in Watcher.events[heard..] {
      match event {
        :rejudged(id, move, :skipped) => expect told[id].skipped.add(move.stamp)
        :rejudged(id, move, :applied(_)) => expect told[id].skipped.swap_remove(move.stamp)
        :warned(id, item, true) => expect told[id].disputed.add(item)
        :warned(id, item, false) => expect told[id].disputed.swap_remove(item)
        // Their own move settles a dispute, or starts one if it's skipped.
        :confirmed(id, move, :applied(_)) => told[id].disputed.swap_remove(move.item)
        :confirmed(id, move, :skipped) => {
          expect told[id].skipped.add(move.stamp)
          told[id].disputed.add(move.item)
        }
        // A crash may have cut a report or a warning off, and a copy makes none.
        :restarted(id, _) | :copied(_, id, _) =>
          told[id] = Beliefs.read_from(simulation.history_on(id))
        else => {}
      }
    }

    heard = Watcher.events.size
    for id, device in simulation.devices {
      if device.node is some(running) { expect told[id] == Beliefs.read_from(running.history) }
    }
  }
}

test "a report follows the saves, and a restart doesn't make it again" {
  action_count = each(0..=3)
  var simulation = Simulation.new(2, 1)
  simulation.set_online(0, false)
  simulation.record(0, "box", "box")
  simulation.record(0, "vase", "tray")
  simulation.set_online(0, true)
  simulation.crash_after(1, 1 + action_count)  // Its question comes first.
  simulation.wait(10)
  simulation.restart(1)
  expect simulation.history_on(1).moves.size == min(action_count, 2)
  expect Watcher.events.count(event => event is :rejudged(1, _, _))
    == if action_count == 3 { 1 } else { 0 }
}

test "each warning is an action, and a restart doesn't make one that was cut off" {
  action_count = each(0..=2)
  var simulation = Simulation.new(2, 1)
  simulation.set_online(0, false)
  for item in ["vase", "lamp"] {
    simulation.record(0, item, "tray")
    simulation.record(1, item, "crate")
  }

  simulation.wait(1)
  simulation.set_online(0, true)
  simulation.crash_after(1, 4 + action_count)  // It first asks, answers and saves two moves.
  simulation.wait(10)
  simulation.restart(1)
  simulation.settle()
  warned =
    Watcher.events.filter_map(event => if event is :warned(1, item, _) { item } else { none })
  expect warned == ["lamp", "vase"][..action_count]
  expect disputed_items(simulation.history_on(1)) == ["lamp", "vase"]
}

test "whatever fails, no move is overruled in silence" (steps: List<Step>, seed: Int) {
  // `had` has each move's device's journal, as it was just before that move.
  var simulation = on_bad_network(3, seed), had = Map<Stamp, List<Move>>()
  for step in steps {
    simulation.take_step(step)
    for id, device in simulation.devices {
      for at, move in device.journal {
        if move.stamp.node == id and not had.has(move.stamp) {
          had[move.stamp] = device.journal[..at]
        }
      }
    }

    for device in simulation.devices {
      known = device.node?.history else continue
      (skipped, disputed) = (skipped_stamps(known), disputed_items(known))
      for at, move in known.moves {
        is_replaced = known.moves.any(other => {
          other.item == move.item and not skipped.has(other.stamp) and had[other.stamp].has(move)
        })

        expect open_positions(known, move.item).has(at) == not is_replaced
        expect is_replaced
          or move.place == known.arrangement.place_of(move.item)
          or disputed.has(move.item)
      }
    }
  }
}

// The audit.

test "the audit notices a confirmed move that a disk has lost" {
  var simulation = Simulation.new(2, 1)
  simulation.record(1, "vase", "tray")
  simulation.devices[1].journal.clear()
  expect simulation.restart(1) fails :lost_move(1, _)
}

test "the audit notices nodes that disagree" {
  // Each journal is given a different move with the same stamp.
  var simulation = Simulation.new(2, 1)
  for id, item in ["vase", "lamp"] {
    stamp = Stamp { counter: 1, node: 0 }
    simulation.devices[id].journal.push(Move { stamp, serial: 0, item, place: "tray" })
    simulation.restart(id)
  }

  expect simulation.settle() fails :disagreement(0, 1)
}

test "the audit notices a confirmed move that every node lacks" {
  var simulation = Simulation.new(2, 1)
  stamp = Stamp { counter: 1, node: 1 }
  simulation.devices[1].confirmed.push(Move { stamp, serial: 0, item: "vase", place: "tray" })
  expect simulation.settle() fails :lost_move(0, _)
}
