// What a node has just learned from other devices, and the saves, reports and warnings that follow.
import ./arrangement { Item }
import ./disputes { are_in_name_order, in_dispute }
import ./history { History, are_rising, is_rejudged }
import ./moves { Move }
import ./node { Action, reports_come_last, warnings_come_last }

pub data News {
  fresh: List<Move> = [],             // the new moves, in the order that they came
  rejudged: List<Size> = [],          // the positions of moves that are newly or no longer skipped
  changed_disputes: List<Item> = [],  // the items whose dispute began or ended
}

// Rule 10: the saves come first, then the reports, and then the warnings. `known` and `disputed`
// are the node's, with this news in them.
pub fn News.actions(self, known: History, disputed: Set<Item>) -> List<Action> {
  claim every action in result { action is :save(_) | :report(_, _) | :warn(_, _) }
  claim result.size == @fresh.size + @rejudged.size + @changed_disputes.size
  claim every move: Move { result.has(:save(move)) == @fresh.has(move) }
  claim every at in @rejudged {
    at < known.moves.size and result.has(:report(known.moves[at], known.outcomes[at]))
  }

  claim every action in result {
    if action is :report(move, outcome) {
      any at in @rejudged {
        at < known.moves.size and known.moves[at] == move and known.outcomes[at] == outcome
      }
    }
  }

  claim every item: Item {
    every is_disputed: Bool {
      result.has(:warn(item, is_disputed))
        == (@changed_disputes.has(item) and disputed.has(item) == is_disputed)
    }
  }

  claim if @is_in_order() { reports_come_last(result) and warnings_come_last(result) }

  saves = @fresh.map(move => Action.save(move))
  reports = @rejudged.map(at => Action.report(known.moves[at], known.outcomes[at]))
  warnings = @changed_disputes.map(item => Action.warn(item, is_disputed: disputed.has(item)))
  saves + reports + warnings
}

// The terms that claims use.

// It names each move that's rejudged and each item whose dispute began or ended, and no other.
pub spec fn News.names_changes(self, before: History, after: History) -> Bool {
  (every at: Size { @rejudged.has(at) == is_rejudged(before, after, at) }) and every item: Item {
    @changed_disputes.has(item) == (in_dispute(before, item) != in_dispute(after, item))
  }
}

pub spec fn News.is_in_order(self) -> Bool {
  are_rising(@rejudged) and are_in_name_order(@changed_disputes)
}
