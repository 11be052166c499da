import ./arrangement { Place }
import ./helpers { OneOfThreeThings, Who, merged_one_by_one }
import ./holdings { Holdings }
import ./moves { Move, NodeId, Stamp }

// Returns the move that a device would record if it had just these moves.
fn move_after(held: [Move], node: NodeId, item: Str, place: Place) -> Move {
  var holdings = Holdings.new()
  for move in held { holdings.add(move.stamp.node, move.serial) }
  Move {
    stamp: Stamp { counter: (held.map(move => move.stamp.counter).max() else 0) + 1, node },
    serial: held.count(move => move.stamp.node == node),
    item,
    place,
    holdings: Frozen.of(holdings),
  }
}

fn open_on(known: History, item: Str) -> List<Move> {
  open_positions(known, item).map(at => known.moves[at])
}

test "two moves that are unaware of each other are a dispute, unless they name one place" {
  (first, second) = (each(some("tray"), none), each(some("tray"), some("crate"), none))
  made = [move_after([], 0, "vase", first), move_after([], 1, "vase", second)]
  known = merged_one_by_one(made)
  expect open_on(known, "vase") == made
  expect is_disputed(known, "vase") == (first != second)
  expect not is_disputed(known, "tray") and open_on(known, "tray").is_empty()
}

test "a move replaces just what its device had, and not what that had in turn" {
  first = move_after([], 0, "vase", "tray")
  second = move_after([first], 0, "vase", "crate")
  third = move_after([second], 1, "vase", "room")
  expect open_on(merged_one_by_one([first, third]), "vase") == [first, third]
  expect open_on(merged_one_by_one([first, third, second]), "vase") == [third]
}

test "a move replaces nothing while it's skipped" {
  shelved = move_after([], 0, "crate", "room")
  packed = move_after([shelved], 1, "tray", "crate")
  unpacked = move_after([shelved], 2, "tray", none)
  aside = move_after([shelved], 0, "urn", "room")
  contested = move_after([shelved, aside], 0, "crate", "tray")

  var known = merged_one_by_one([shelved, contested])
  expect open_on(known, "crate") == [contested] and disputed_items(known).is_empty()

  _ = known.merge([packed])
  expect open_on(known, "crate") == [shelved, contested] and disputed_items(known) == ["crate"]

  _ = known.merge([unpacked])
  expect open_on(known, "crate") == [contested] and disputed_items(known) == ["tray"]
}

type Step = record(Who, OneOfThreeThings, into: OneOfThreeThings?) | hear(Who, which: List<u8>)

// A move, and a plain list of all that its device had.
data Made { move: Move, had: List<Stamp> }

// Rule 8 as it's worded, with no index and no undo.
fn model_open(known: History, made: [Made], item: Str) -> List<Move> {
  known.moves.filter(move => {
    move.item == item and not made.any(other => {
      other.move.item == item
        and other.had.has(move.stamp)
        and known.moves.find(other.move) is some(at)
        and known.outcomes[at] is not :skipped
    })
  })
}

test "whichever moves each device hears of, its disputes are the model's" (steps: List<Step>) {
  var devices = List.filled(3, History.new()), made = List<Made>()
  for step in steps {
    match step {
      :record(who, thing, into) => {
        held = copy devices[who].moves
        move = move_after(held, who, thing.name, into.map(container => "{container.name}"))
        made.push(Made { move, had: held.map(other => other.stamp) })
        devices[who].append(move)
      }
      :hear(who, which) => if not made.is_empty() {
        _ = devices[who].merge(which.map(choice => made[Int(choice) % made.size].move))
      }
    }

    for known in devices {
      var disputed = List<Item>()
      for item in ["crate", "tray", "vase"] {
        open = model_open(known, made, item)
        expect open_on(known, item) == open
        if open.any(move => move.place != known.arrangement.place_of(item)) { disputed.push(item) }
      }

      expect disputed_items(known) == disputed
      expect merged_one_by_one(known.moves.reversed()) == known
    }
  }
}
