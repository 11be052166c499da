// Which items are in doubt, because an open move names a place other than where they're shown.
part proofs/disputes

import ./arrangement { Item }
import ./history { History, replayed }
import ./open_moves { is_open_until, replaces }

pub fn is_disputed(known: History, item: Item) -> Bool {
  claim result == in_dispute(known, item)

  proof open_moves.has_each_open_move(known.open, known.moves, known.outcomes, item)
  shown = known.arrangement.place_of(item)
  known.open.of(item).any(entry => known.moves[entry.at].place != shown)
}

// In order of name.
pub fn disputed_items(known: History) -> List<Item> {
  claim every item: Item { result.has(item) == in_dispute(known, item) }
  claim are_in_name_order(result)

  moved = known.open.items()
  prove every item: Item {
    if in_dispute(known, item) { moved.has(item) }
  } by {
    open_moves.has_each_open_move(known.open, known.moves, known.outcomes, item)
  }

  moved.filter(item => is_disputed(known, item)).sorted()
}

// Returns the positions of an item's open moves, oldest first.
pub fn open_positions(known: History, item: Item) -> List<Size> {
  claim every at: Size { result.has(at) == is_open_move_of(known, item, at) }
  claim every j in 0..result.size {
    every i in 0..j { result[i] < result[j] }
  }

  proof open_moves.has_each_open_move(known.open, known.moves, known.outcomes, item)
  known.open.of(item).map(entry => entry.at).sorted()
}

// Brings a set of disputed items up to date for these items. Returns those that came into dispute
// or out of it, in order of name.
pub fn refresh(edit disputed: Set<Item>, known: History, items: [Item]) -> List<Item> {
  claim every item: Item {
    disputed.has(item)
      == if items.has(item) { in_dispute(known, item) } else { (old disputed).has(item) }
  }

  claim every item: Item {
    result.has(item) == (disputed.has(item) != (old disputed).has(item))
  }

  claim are_in_name_order(result)

  var changed = List<Item>()
  distinct = Set.of(items)
  for item in distinct {
    invariant every other: Item {
      disputed.has(other)
        == if items.has(other) and not _rest.has(other) {
          in_dispute(known, other)
        } else {
          (old disputed).has(other)
        }
    }

    invariant every other: Item {
      changed.has(other) == (disputed.has(other) != (old disputed).has(other))
    }

    invariant every j in 0..changed.size {
      every i in 0..j { changed[i] != changed[j] }
    }

    has_changed = if is_disputed(known, item) {
      disputed.add(item)
    } else {
      disputed.swap_remove(item)
    }

    if has_changed { changed.push(item) }
  }

  changed.sort()
  changed
}

// The terms that claims use.

// The move at this position is of this item, and no move replaces it.
pub spec fn is_open_move_of(known: History, item: Item, at: Int) -> Bool {
  0 <= at < known.moves.size
    and known.moves[at].item == item
    and is_open_until(known.moves, known.outcomes, at, known.moves.size)
}

// Rule 9: one of its open moves names a place other than where it's shown.
pub spec fn in_dispute(known: History, item: Item) -> Bool {
  opaque
  any at in 0..known.moves.size {
    is_open_move_of(known, item, at)
      and known.moves[at].place != known.arrangement.layout().get(item)
  }
}

// No item is there twice.
pub spec fn are_in_name_order(items: [Item]) -> Bool {
  every j in 0..items.size {
    every i in 0..j { items[i] < items[j] }
  }
}

// Rule 9: no move is overruled in silence.
pub proof fn no_move_is_overruled_in_silence(known: History, at: Size) {
  require at < known.moves.size
  claim (any later in 0..known.moves.size { replaces(known.moves, known.outcomes, later, at) })
    or known.moves[at].place == known.arrangement.place_of(known.moves[at].item)
    or (disputed_items(known).has(known.moves[at].item)
      and open_positions(known, known.moves[at].item).has(at))
}

// Rule 1: two nodes that know the same moves list the same disputes.
pub proof fn same_moves_same_disputes(a: History, b: History, item: Item) {
  require every move in a.moves { b.moves.has(move) }
  require every move in b.moves { a.moves.has(move) }
  claim in_dispute(a, item) == in_dispute(b, item)
  claim disputed_items(a) == disputed_items(b)
  claim open_positions(a, item) == open_positions(b, item)

  history.same_moves_same_arrangement(a, b)
  prove a.outcomes == b.outcomes
  prove every other: Item { in_dispute(a, other) == in_dispute(b, other) }
  same_members_sorted(disputed_items(a), disputed_items(b), (x, y) => x < y)
}
