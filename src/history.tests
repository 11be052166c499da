import ./helpers { OneOfFourThings, Thing, merged_one_by_one }

// A history uses serials to find which moves replace which. These moves have no holdings, so they
// replace nothing, and can all have one serial.
fn move_at(counter: Int, node: Size, item: Str, place: Place) -> Move {
  Move { stamp: Stamp { counter, node }, serial: 0, item, place }
}

test "the later move of an item wins, whichever arrives first" {
  var arrivals = [move_at(1, 1, "vase", "tray"), move_at(2, 0, "vase", "crate")]
  if each(false, true) { arrivals.reverse() }
  expect merged_one_by_one(arrivals).arrangement.place_of("vase") == "crate"
}

test "of two moves that make a loop together, the later is skipped but remembered" {
  var arrivals = [move_at(1, 0, "tray", "crate"), move_at(1, 1, "crate", "tray")]
  if each(false, true) { arrivals.reverse() }
  history = merged_one_by_one(arrivals)
  expect history.outcomes == [:applied(from: none), :skipped]
  expect history.arrangement.place_of("tray") == "crate"
  expect history.arrangement.place_of("crate") is none
}

test "a skipped move takes effect once an older move clears its way" {
  var history = merged_one_by_one([move_at(1, 0, "tray", "crate"), move_at(3, 0, "crate", "tray")])
  expect history.outcomes[1] is :skipped

  older = move_at(2, 1, "tray", "room")
  expect history.merge([history.moves[0], older]) == Merged { fresh: [older], rejudged: [2] }
  expect history.outcomes[2] is :applied(_) and history.arrangement.place_of("crate") == "tray"
}

test "counters at the ends of their range keep their order" {
  history = merged_one_by_one([
    move_at(Int.max_value(), 0, "vase", "crate"),
    move_at(Int.min_value(), 1, "vase", "tray"),
  ])
  expect history.arrangement.place_of("vase") == "crate"
}

// With so few items, many moves make loops.
data Wish { thing: OneOfFourThings, into: OneOfFourThings? }

// The spec's rule with no undo: a move is skipped if its target is among all that it would carry.
fn model_places(wishes: [Wish]) -> (List<Thing?>, List<Bool>) {
  var places: List<Thing?> = List.filled(Thing.all.size, none), is_skipped = List<Bool>()
  for wish in wishes {
    var carried: List<Thing> = [wish.thing]
    for _ in Thing.all {
      for thing in Thing.all {
        if places[Int(thing)] is some(holder) and carried.has(holder) {
          _ = carried.push_unique(thing)
        }
      }
    }

    loops = wish.into is some(target) and carried.has(target)
    if not loops { places[Int(wish.thing)] = wish.into }
    is_skipped.push(loops)
  }

  (places, is_skipped)
}

fn place_named(thing: Thing?) -> Place { (try thing).name }

test "any batches, in any order and with repeats, give what the model does" (
  wishes: List<Wish>,
  batches: List<List<u8>>,
) {
  if wishes.is_empty() { return }
  made = List.filled_by(wishes.size, i => {
    move_at(i / 3, i % 3, wishes[i].thing.name, place_named(wishes[i].into))
  })

  var history = History.new(), arrived = List<Int>()
  for batch in batches {
    positions = batch.map(choice => Int(choice) % made.size)
    _ = history.merge(positions.map(at => made[at]))
    arrived.extend(positions)
    arrived.sort()
    arrived.dedup()

    (places, is_skipped) = model_places(arrived.map(at => wishes[at]))
    expect history.moves == arrived.map(at => made[at])
    expect history.outcomes.map(outcome => outcome is :skipped) == is_skipped
    for thing in Thing.all {
      expect history.arrangement.place_of(thing.name) == place_named(places[Int(thing)])
    }
  }
}
