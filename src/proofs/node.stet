// The lemmas behind a node's claims.
part of node

// Why catching up can leave out the moves that a node's holdings cover.
proof fn covered_is_known(node: Node, move: Move) {
  claim if node.is_in_step() and covers(node.inventory.holdings, move) {
    any known in node.history.moves { known == move or moves.clash(known, move) }
  }
}

// Why a node can keep its disputes up to date by looking at just the items whose moves changed.

proof fn merging_spares_other_items(before: History, after: History, items: [Item]) {
  require every move in before.moves { after.moves.has(move) }
  require every move in after.moves { before.moves.has(move) or items.has(move.item) }
  require every at in 0..after.moves.size {
    if is_rejudged(before, after, at) { items.has(after.moves[at].item) }
  }

  claim every item: Item {
    items.has(item) or in_dispute(before, item) == in_dispute(after, item)
  }

  prove every item: Item {
    if not items.has(item) { in_dispute(before, item) == in_dispute(after, item) }
  } by {
    prove every at in 0..after.moves.size {
      if after.moves[at].item == item {
        before.moves.has(after.moves[at]) and not is_rejudged(before, after, at)
      }
    }

    disputes.depends_on_own_moves(before, after, item)
  }
}

proof fn appending_spares_other_items(before: History, after: History, move: Move) {
  require after.moves == before.moves + [move], before.outcomes.is_prefix_of(after.outcomes)
  claim every item: Item {
    item == move.item or in_dispute(before, item) == in_dispute(after, item)
  }

  prove every item: Item {
    if item != move.item { in_dispute(before, item) == in_dispute(after, item) }
  } by {
    disputes.depends_on_own_moves(before, after, item)
  }
}
