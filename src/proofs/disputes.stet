// Why an item's dispute depends on its own moves alone, and on which of them are skipped.
part of disputes

import ../moves

// The move at this position is the item's last that isn't skipped, of those before `end`.
spec fn is_last_applied(known: History, item: Item, at: Int, end: Int) -> Bool {
  is_applied(known, item, at)
    and at < end
    and every later in at + 1..end { not is_applied(known, item, later) }
}

spec fn is_applied(known: History, item: Item, at: Int) -> Bool {
  0 <= at < known.moves.size and known.moves[at].item == item and known.outcomes[at] is not :skipped
}

// Returns where that move is, or -1 if there's none.
spec fn last_applied(known: History, item: Item, end: Int) -> Int {
  decreases end
  claim if result == -1 {
    every at in 0..end { not is_applied(known, item, at) }
  } else {
    is_last_applied(known, item, result, end)
  }

  if end <= 0 { return -1 }
  if is_applied(known, item, end - 1) { end - 1 } else { last_applied(known, item, end - 1) }
}

proof fn is_where_last_put(known: History, item: Item, end: Size) {
  require end <= known.moves.size
  claim replayed(known.moves[..end]).get(item)
    == known.moves.get(last_applied(known, item, end))?.place

  if end > 0 { is_where_last_put(known, item, end - 1) }
}

proof fn is_shown_alike(a: History, b: History, item: Item) {
  require are_alike_for(a, b, item)
  claim a.arrangement.layout().get(item) == b.arrangement.layout().get(item)

  is_where_last_put(a, item, a.moves.size)
  is_where_last_put(b, item, b.moves.size)
}

proof fn stays_in_dispute(a: History, b: History, item: Item) {
  require are_alike_for(a, b, item), in_dispute(a, item)
  claim in_dispute(b, item)

  is_shown_alike(a, b, item)
  prove every i in 0..a.moves.size {
    every j in 0..b.moves.size {
      if a.moves[i] == b.moves[j] and is_open_move_of(a, item, i) { is_open_move_of(b, item, j) }
    }
  }
}

pub proof fn depends_on_own_moves(a: History, b: History, item: Item) {
  require are_alike_for(a, b, item)
  claim in_dispute(a, item) == in_dispute(b, item)

  if in_dispute(a, item) { stays_in_dispute(a, b, item) }

  // The other way around is the same.
  if in_dispute(b, item) { stays_in_dispute(b, a, item) }
}

// They have the same moves of this item, and skip the same ones.
pub spec fn are_alike_for(a: History, b: History, item: Item) -> Bool {
  has_moves_of(a, b, item) and has_moves_of(b, a, item)
}

pub spec fn has_moves_of(holder: History, other: History, item: Item) -> Bool {
  every i in 0..other.moves.size {
    other.moves[i].item != item or any j in 0..holder.moves.size {
      holder.moves[j] == other.moves[i]
        and (holder.outcomes[j] is :skipped) == (other.outcomes[i] is :skipped)
    }
  }
}

// A last move that isn't skipped, and whose device had all the others, is its item's only open
// move.
pub proof fn is_settled_by_last(known: History) {
  claim if known.moves.last() is some(last)
      and known.outcomes.last() is not :skipped
      and (every at in 0..known.moves.size - 1 { moves.had(last, known.moves[at]) }) {
    not in_dispute(known, last.item)
  }
}
