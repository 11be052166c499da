// Plays a script on a simulation, and prints what happens as it goes.
import ./history { History }
import ./moves { NodeId }
import ./report { Listing }
import ./script { Command, Script }
import ./simulation { Event, Simulation, Watcher }

type Printer { names: List<Text>, shows_packets: Bool }

Printer is Watcher {
  fn see(self, now: Int, event: Event) {
    if event is :delivered(_) | :lost(_) and not @shows_packets { return }
    print_at(now, report.event(event, @names))
  }
}

// Fails with an audit.Violation if the nodes break a promise.
pub fn play(played: Script, seed: Int, shows_packets: Bool) {
  var world = Simulation.new(played.names.size, seed)
  with Watcher = Printer { names: played.names, shows_packets } {
    for command in played.commands { obey(edit world, command, played.names) }
  }
}

fn obey(edit world: Simulation, command: Command, names: [Text]) {
  match command {
    :network(conditions) => world.set_conditions(conditions)
    :move(id, item, place) => world.record(id, item, place)
    :offline(id) => world.set_online(id, false)
    :online(id) => world.set_online(id, true)
    :crash(id) => world.crash(id)
    :crash_after(id, action_count) => world.crash_after(id, action_count)
    :restart(id) => world.restart(id)
    :copy_device(from, to) => if world.copy_device(from, to) is :down(id) {
      print_down(world.now, names[id])
    }
    :wait(seconds) => world.wait(seconds)
    :settle => {
      world.settle()
      agreed = world.history_of(0) else panic("settle restarts every device")
      print_at(world.now, report.settled(agreed))
    }
    :show(id) => print_listing(world, id, names[id], known => report.tree_listing(known))
    :history(id) =>
      print_listing(world, id, names[id], known => report.history_listing(known, names))
    :item_history(id, item) =>
      print_listing(world, id, names[id], known => report.item_listing(known, item, names))
    :locate(id, item) =>
      print_listing(world, id, names[id], known => report.location_listing(known, item))
    :disputes(id) =>
      print_listing(world, id, names[id], known => report.dispute_listing(known, names))
  }
}

fn print_listing(world: Simulation, id: NodeId, name: Str, listing_of: fn(History) -> Listing) {
  known = world.history_of(id) else return print_down(world.now, name)
  listing = listing_of(known)
  print_at(world.now, "{name} {listing.heading}")
  for line in listing.lines { Console.print("  {line}") }
}

fn print_down(now: Int, name: Str) { print_at(now, "{name} is down") }

fn print_at(now: Int, line: Str) { Console.print("{report.time(now)} {line}") }
