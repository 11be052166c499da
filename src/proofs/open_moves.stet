// Why the open moves stay true of a history as moves are made and undone.
part of open_moves

spec fn OpenMoves.has_just_open(self, moves: [Move], outcomes: [Outcome]) -> Bool {
  every item: Item {
    every entry: Entry {
      @has(item, entry)
        == (stands_for(entry, moves, item) and is_open_until(moves, outcomes, entry.at, moves.size))
    }
  }
}

spec fn OpenMoves.closed(self, later: Int, entry: Entry) -> Bool {
  0 <= later < @closed_by.size and @closed_by[later].has(entry)
}

spec fn OpenMoves.can_undo(self, moves: [Move], outcomes: [Outcome]) -> Bool {
  every later in 0..moves.size {
    every entry: Entry {
      @closed(later, entry)
        == (stands_for(entry, moves, moves[later].item)
          and replaces(moves, outcomes, later, entry.at)
          and is_open_until(moves, outcomes, entry.at, later))
    }
  }
}

spec fn is_entry_of(entry: Entry, move: Move, at: Int) -> Bool {
  entry.author == move.stamp.node and entry.serial == move.serial and entry.at == at
}

pub spec fn is_pushed(before: OpenMoves, after: OpenMoves, move: Move, is_skipped: Bool) -> Bool {
  last = before.closed_by.size
  after.closed_by.size == last + 1
    and before.closed_by.is_prefix_of(after.closed_by)
    and (every entry: Entry {
      after.closed(last, entry)
        == (not is_skipped
          and before.has(move.item, entry)
          and move.holdings.covers(entry.author, entry.serial))
    })
    and (every item: Item {
      every entry: Entry {
        after.has(item, entry)
          == if item == move.item {
            is_entry_of(entry, move, last)
              or (before.has(item, entry) and not after.closed(last, entry))
          } else {
            before.has(item, entry)
          }
      }
    })
}

pub spec fn is_popped(before: OpenMoves, after: OpenMoves, move: Move) -> Bool {
  last = after.closed_by.size
  before.closed_by.size == last + 1
    and after.closed_by.is_prefix_of(before.closed_by)
    and (every item: Item {
      every entry: Entry {
        after.has(item, entry)
          == if item == move.item {
            before.closed(last, entry)
              or (before.has(item, entry) and not is_entry_of(entry, move, last))
          } else {
            before.has(item, entry)
          }
      }
    })
}

pub proof fn push_keeps_true(
  before: OpenMoves,
  after: OpenMoves,
  moves: [Move],
  outcomes: [Outcome],
  move: Move,
  outcome: Outcome,
) {
  require before.is_true_of(moves, outcomes), is_pushed(before, after, move, outcome is :skipped)
  claim after.is_true_of(moves + [move], outcomes + [outcome])

  longer = moves + [move]
  judged = outcomes + [outcome]
  prove every item: Item {
    every entry: Entry {
      after.has(item, entry)
        == (stands_for(entry, longer, item)
          and is_open_until(longer, judged, entry.at, longer.size))
    }
  }
}

pub proof fn pop_keeps_true(
  before: OpenMoves,
  after: OpenMoves,
  moves: [Move],
  outcomes: [Outcome],
  move: Move,
  outcome: Outcome,
) {
  require before.is_true_of(moves + [move], outcomes + [outcome]), is_popped(before, after, move)
  claim after.is_true_of(moves, outcomes)
}

// What `is_true_of` says about one item, in terms of positions.
pub proof fn has_each_open_move(open: OpenMoves, moves: [Move], outcomes: [Outcome], item: Item) {
  require open.is_true_of(moves, outcomes)
  claim every entry: Entry {
    open.has(item, entry)
      == (stands_for(entry, moves, item) and is_open_until(moves, outcomes, entry.at, moves.size))
  }

  claim every at: Size {
    if at < moves.size
        and moves[at].item == item
        and is_open_until(moves, outcomes, at, moves.size) {
      open.has(item, Entry { author: moves[at].stamp.node, serial: moves[at].serial, at })
    }
  }
}
