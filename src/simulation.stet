// Runs several nodes on the simulated network, and plays each one's host: its disk, its timer and
// its power supply.
import ./arrangement { Item, Place }
import ./audit
import ./counts { Counts }
import ./history { History, Outcome }
import ./moves { Move, NodeId }
import ./network { Conditions, Network, Packet, Seconds }
import ./node { Action, Node }

const timer_seconds = 10

pub type Event =
  | confirmed(NodeId, Move, Outcome)
  | rejudged(NodeId, Move, Outcome)
  | warned(NodeId, Item, is_disputed: Bool)
  | not_recorded(NodeId, Item, Place)  // The device was down.
  | crashed(NodeId)
  | restarted(NodeId, Counts)
  | copied(from: NodeId, to: NodeId, Counts)
  | delivered(Packet)
  | lost(Packet)

// Sees all that happens, with the time in seconds since the start.
pub port Watcher {
  see(now: Int, event: Event)
}

type Device {
  node: Node?,                 // none while the device is down
  journal: List<Move> = [],    // all that survives a crash
  confirmed: List<Move> = [],  // what its staff were told, which only the audit reads
  is_online: Bool = true,
  actions_before_crash: Size? = none,
}

pub type Simulation { pub readonly now: Int = 0, devices: List<Device>, network: Network }

pub fn Simulation.new(node_count: Size, seed: Int) -> Simulation {
  require node_count >= 1

  Simulation {
    devices: List.filled_by(node_count, id => Device { node: Node.start(id, node_count, []) }),
    network: Network.new(seed),
  }
}

pub fn Simulation.set_conditions(edit self, conditions: Conditions) {
  @network.conditions = conditions
}

// An offline device still records moves, but what it sends and what reaches it are lost.
pub fn Simulation.set_online(edit self, id: NodeId, is_online: Bool) {
  @devices[id].is_online = is_online
}

pub fn Simulation.record(edit self, id: NodeId, item: Item, place: Place) {
  edit running = @devices[id].node else return Watcher.see(@now, :not_recorded(id, item, place))
  actions = running.record(item, place)
  @carry_out(id, actions)
}

pub fn Simulation.crash(edit self, id: NodeId) {
  edit device = @devices[id]
  device.actions_before_crash = none
  if device.node.take() is not none { Watcher.see(@now, :crashed(id)) }
}

// Lets a device finish this many more actions, and cuts its power as it begins the next.
pub fn Simulation.crash_after(edit self, id: NodeId, action_count: Size) {
  @devices[id].actions_before_crash = action_count
}

// A device that's still running crashes first.
pub fn Simulation.restart(edit self, id: NodeId) {
  @crash(id)
  started = Node.start(id, @devices.size, @devices[id].journal)
  Watcher.see(@now, :restarted(id, started.counts()))
  audit.check_kept(id, started.history, @devices[id].confirmed)
  @devices[id].node = started
}

pub type CopyOutcome = copied | down(NodeId)

// Copies by cable, so the network plays no part. Its saves aren't actions, and no crash cuts them
// short.
pub fn Simulation.copy_device(edit self, from: NodeId, to: NodeId) -> CopyOutcome {
  require from != to

  @devices.edit_two(from, to, (source, target) => {
    original = source.node else return :down(from)
    edit running = target.node else return :down(to)
    target.journal.append(running.copy_from(original))
    Watcher.see(@now, :copied(from, to, running.counts()))
    :copied
  })
}

pub fn Simulation.wait(edit self, seconds: Seconds) {
  end = @now + seconds
  loop {
    next_timer = (@now / timer_seconds + 1) * timer_seconds
    if next_timer > end { break }
    @deliver_until(next_timer)
    @now = next_timer
    @fire_timers()
  }

  @deliver_until(end)
  @now = end
}

// Lets all messages get through. Every device comes back, what's in flight arrives, and each node
// asks each of its peers once, over a perfect network.
pub fn Simulation.settle(edit self) {
  conditions = replace(edit @network.conditions, Conditions {})
  for id in 0..@devices.size {
    @devices[id].is_online = true
    @devices[id].actions_before_crash = none
    if @devices[id].node is none { @restart(id) }
  }

  @deliver_until(Int.max_value())
  @fire_timers()
  @deliver_until(@now)

  @network.conditions = conditions
  @check_settled()
}

fn Simulation.check_settled(self) {
  first = @history_of(0) else panic("settle restarts every device")
  for id, device in @devices {
    audit.check_agreement(0, first, id, @history_of(id) else panic("settle restarts every device"))
    audit.check_kept(0, first, device.confirmed)
  }
}

// Returns none while the device is down.
pub fn Simulation.history_of(self, id: NodeId) -> read History? { @devices[id].node?.history }

fn Simulation.fire_timers(edit self) {
  for id in 0..@devices.size {
    running = @devices[id].node else continue
    actions = running.on_timer()
    @carry_out(id, actions)
  }
}

fn Simulation.deliver_until(edit self, deadline: Int) {
  while @network.take_due(deadline) is some(delivery) {
    @now = delivery.due
    @deliver(delivery.packet)
  }
}

fn Simulation.deliver(edit self, packet: Packet) {
  if not @devices[packet.to].is_online { return Watcher.see(@now, :lost(packet)) }
  edit running = @devices[packet.to].node else return Watcher.see(@now, :lost(packet))
  Watcher.see(@now, :delivered(packet))
  actions = running.receive(packet.from, packet.message)
  @carry_out(packet.to, actions)
}

fn Simulation.carry_out(edit self, id: NodeId, take actions: List<Action>) {
  for action in take actions {
    if @devices[id].actions_before_crash is some(count) {
      if count == 0 { return @crash(id) }
      @devices[id].actions_before_crash = count - 1
    }

    match take action {
      :save(move) => @devices[id].journal.push(move)
      :confirm(move, outcome) => {
        Watcher.see(@now, :confirmed(id, move, outcome))
        @devices[id].confirmed.push(move)
      }
      :report(move, outcome) => Watcher.see(@now, :rejudged(id, move, outcome))
      :warn(item, is_disputed) => Watcher.see(@now, :warned(id, item, is_disputed))
      :send(to, message) => @send(Packet { from: id, to, message })
    }
  }
}

fn Simulation.send(edit self, packet: Packet) {
  is_lost = not @devices[packet.from].is_online or @network.send(@now, packet) is :lost
  if is_lost { Watcher.see(@now, :lost(packet)) }
}
