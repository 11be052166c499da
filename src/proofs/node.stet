// Why `learn` can work out its reports from just the moves that it replayed, and its warnings from
// just the items in its news.
part of node

spec fn is_untouched(before: History, after: History, at: Int) -> Bool {
  0 <= at < min(before.moves.size, after.moves.size)
    and after.moves[at] == before.moves[at]
    and after.outcomes[at] == before.outcomes[at]
}

// These are the stamps of the skipped moves, from one position up to another.
spec fn are_skipped_in(stamps: Set<Stamp>, history: History, first: Int, end: Int) -> Bool {
  every stamp: Stamp {
    stamps.has(stamp) == any at in 0..history.moves.size {
      first <= at < end and history.moves[at].stamp == stamp and history.outcomes[at] is :skipped
    }
  }
}

spec fn differs(history: History, at: Int, was_skipped: Set<Stamp>) -> Bool {
  0 <= at < history.moves.size
    and (history.outcomes[at] is :skipped) != was_skipped.has(history.moves[at].stamp)
}

proof fn only_replayed_are_rejudged(
  before: History,
  after: History,
  first: Size,
  was_skipped: Set<Stamp>,
  at: Int,
) {
  require every i in 0..first { is_untouched(before, after, i) }
  require are_skipped_in(was_skipped, before, first, before.moves.size)
  claim is_rejudged(before, after, at) == (at >= first and differs(after, at, was_skipped))
}

spec fn has_items_in(items: [Item], actions: [Action]) -> Bool {
  every action in actions {
    if action is :save(move) | :report(move, _) { items.has(move.item) }
  }
}

proof fn news_names_every_change(before: History, after: History, news: [Action], items: [Item]) {
  require every move in before.moves { after.moves.has(move) }
  require every move in after.moves { before.moves.has(move) or news.has(:save(move)) }
  require reports_changes(news, before, after), has_items_in(items, news)
  claim every item: Item {
    items.has(item) or in_dispute(before, item) == in_dispute(after, item)
  }

  prove every item: Item {
    if not items.has(item) { in_dispute(before, item) == in_dispute(after, item) }
  } by {
    prove every at in 0..after.moves.size {
      if after.moves[at].item == item {
        before.moves.has(after.moves[at]) and not is_rejudged(before, after, at)
      }
    }

    disputes.depends_on_own_moves(before, after, item)
  }
}

proof fn appending_spares_other_items(before: History, after: History, move: Move) {
  require after.moves == before.moves + [move], before.outcomes.is_prefix_of(after.outcomes)
  claim every item: Item {
    item == move.item or in_dispute(before, item) == in_dispute(after, item)
  }

  prove every item: Item {
    if item != move.item { in_dispute(before, item) == in_dispute(after, item) }
  } by {
    disputes.depends_on_own_moves(before, after, item)
  }
}
