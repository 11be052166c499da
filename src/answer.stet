// What a node sends back for a summary: each of its moves that the summary doesn't cover.
//
// On a slow network, a device asks hundreds of times before the first answer arrives, so most
// answers are long and bring no news. An answer therefore shares its sender's inventory, as it was
// at the time, and its receiver copies out only what it still lacks.
import ./inventory { Inventory, Summary, covers }
import ./moves { Move }

pub data Answer { held: Frozen<Inventory>, asked: Frozen<Summary> }

pub fn Answer.move_count(self) -> Int { @held.count_not_covered_by(@asked) }

pub fn Answer.not_covered_by(self, summary: Summary) -> List<Move> {
  claim every move: Move {
    result.has(move) == (@has(move) and not covers(summary, move))
  }

  var found = @held.not_covered_by(summary)
  found.retain(move => not @asked.has(move.stamp.node, move.serial))
  found
}

pub spec fn Answer.has(self, move: Move) -> Bool { @held.has(move) and not covers(@asked, move) }
