import ./helpers { Who, inventory_of }
import ./moves { Stamp }

// A move, and who has it: the sender, the asker when it asked, and the asker now.
data Spread { author: Who, serial: u8, sender_has: Bool, asker_had: Bool, asker_has: Bool }

fn moves_where(spreads: [Spread], is_wanted: fn(Spread) -> Bool) -> List<Move> {
  var found = List<Move>()
  for spread in spreads.filter(is_wanted) {
    stamp = Stamp { counter: spread.serial, node: spread.author }
    _ = found.push_unique(Move { stamp, serial: spread.serial, item: "vase", place: "tray" })
  }

  found
}

test "an answer counts the moves that were asked for, and gives those that are still missing" (
  spreads: List<Spread>,
) {
  held = moves_where(spreads, spread => spread.sender_has)
  had = moves_where(spreads, spread => spread.asker_had)
  arrived = moves_where(spreads, spread => spread.asker_has)
  answer = Answer {
    sender_had: Frozen.of(inventory_of(held)),
    asker_had: Frozen.of(inventory_of(had).holdings),
  }

  carried = held.filter(move => not had.has(move))
  expect answer.move_count() == carried.size
  expect answer.sender_had.is_covered_by(answer.asker_had) == carried.is_empty()

  missing = carried.filter(move => not arrived.has(move))
  given = answer.still_needed(inventory_of(arrived).holdings)
  expect given.size == missing.size and missing.all(move => given.has(move))
}
