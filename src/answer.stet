// What a node sends back for a summary: each of its moves that the summary doesn't cover.
//
// On a slow network, a device asks hundreds of times before the first answer arrives, so most
// answers are long and bring no news. An answer therefore shares its sender's inventory, as it was
// at the time, and its receiver copies out only what it still lacks.
import ./holdings { Holdings }
import ./inventory { Inventory, covers }
import ./moves { Move }

pub data Answer {
  sender_had: Frozen<Inventory>,  // when it answered
  asker_had: Frozen<Holdings>,    // when it asked
}

pub fn Answer.move_count(self) -> Int { @sender_had.count_missing_from(@asker_had) }

// Returns the answer's moves, apart from those that have reached the asker since it asked.
pub fn Answer.still_needed(self, asker_has: Holdings) -> List<Move> {
  claim every move: Move {
    result.has(move) == (@has(move) and not covers(asker_has, move))
  }

  var found = @sender_had.missing_from(asker_has)
  found.retain(move => not @asker_had.has(move.stamp.node, move.serial))
  found
}

pub spec fn Answer.has(self, move: Move) -> Bool {
  @sender_had.has(move) and not covers(@asker_had, move)
}
