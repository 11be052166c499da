// The terms that a node's claims use.
part of node

// The inventory has just the moves of the history. Only moves that clash can break this.
pub spec fn Node.is_in_step(self) -> Bool { @inventory.holds_just(@history.moves) }

pub spec fn carries(message: Message, move: Move) -> Bool {
  match message {
    :moves(carried) => carried.has(move)
    :summary(_) => false
    :answer(answer) => answer.has(move)
  }
}

// The message's moves clash neither with each other nor with this node's. An answer is read with
// the help of the inventory, so that has to be in step too. In a fleet, all this always holds.
pub spec fn Node.can_take(self, message: Message) -> Bool {
  match message {
    :moves(arrivals) => is_consistent(@history.moves + arrivals)
    :summary(_) => true
    :answer(answer) => @is_in_step() and every a: Move {
      every b: Move {
        if answer.has(a) and (answer.has(b) or @history.moves.has(b)) { not moves.clash(a, b) }
      }
    }
  }
}

// One message to the asker, or none if there's nothing to send.
pub spec fn is_answer(actions: [Action], asker: NodeId, summary: Holdings, held: [Move]) -> Bool {
  if actions.is_empty() {
    return every move in held { covers(summary, move) }
  }

  actions.size == 1
    and actions[0] is :send(to, :answer(sent))
    and to == asker
    and every move: Move {
      sent.has(move) == (held.has(move) and not covers(summary, move))
    }
}

// Each move that's rejudged is reported, with its new outcome, and no other is.
pub spec fn reports_changes(actions: [Action], before: History, after: History) -> Bool {
  (every at in 0..after.moves.size {
    if is_rejudged(before, after, at) { actions.has(:report(after.moves[at], after.outcomes[at])) }
  })
    and every action in actions {
      if action is :report(move, outcome) {
        any at in 0..after.moves.size {
          after.moves[at] == move
            and after.outcomes[at] == outcome
            and is_rejudged(before, after, at)
        }
      }
    }
}

// Only reports of later moves, and warnings, follow a report. So each is made once, and after all
// the saves, when a crash can no longer take back what it says.
pub spec fn reports_come_last(actions: [Action]) -> Bool {
  every j in 0..actions.size {
    every i in 0..j {
      if actions[i] is :report(earlier, _) {
        actions[j] is :warn(_, _)
          or (actions[j] is :report(later, _) and is_older(earlier.stamp, later.stamp))
      }
    }
  }
}

// Each item that comes into dispute or out of it gets a warning that says which, and no other does.
pub spec fn warns_of_changes(actions: [Action], before: History, after: History) -> Bool {
  every item: Item {
    every is_disputed: Bool {
      actions.has(:warn(item, is_disputed))
        == (in_dispute(after, item) == is_disputed and in_dispute(before, item) != is_disputed)
    }
  }
}

// Only warnings about items that are later by name follow a warning.
pub spec fn warnings_come_last(actions: [Action]) -> Bool {
  every j in 0..actions.size {
    every i in 0..j {
      if actions[i] is :warn(earlier, _) { actions[j] is :warn(later, _) and earlier < later }
    }
  }
}

// Nodes that are in step have no clash within their own history.
pub proof fn in_step_is_consistent(node: Node) {
  require node.is_in_step()
  claim is_consistent(node.history.moves)
}

pub spec fn Node.is_news(self, message: Message) -> Bool {
  any arrival: Move {
    carries(message, arrival) and every move in @history.moves { move.stamp != arrival.stamp }
  }
}
