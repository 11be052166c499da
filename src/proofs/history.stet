// Why `merge` can find the rejudged moves among just those that it replayed.
part of history

spec fn is_untouched(before: History, after: History, at: Int) -> Bool {
  0 <= at < min(before.moves.size, after.moves.size)
    and after.moves[at] == before.moves[at]
    and after.outcomes[at] == before.outcomes[at]
}

// These are the stamps of the skipped moves, from one position up to another.
spec fn are_skipped_in(stamps: Set<Stamp>, history: History, first: Int, end: Int) -> Bool {
  every stamp: Stamp {
    stamps.has(stamp) == any at in 0..history.moves.size {
      first <= at < end and history.moves[at].stamp == stamp and history.outcomes[at] is :skipped
    }
  }
}

spec fn differs(history: History, at: Int, was_skipped: Set<Stamp>) -> Bool {
  0 <= at < history.moves.size
    and (history.outcomes[at] is :skipped) != was_skipped.has(history.moves[at].stamp)
}

proof fn only_replayed_are_rejudged(
  before: History,
  after: History,
  first: Size,
  was_skipped: Set<Stamp>,
  at: Int,
) {
  require every i in 0..first { is_untouched(before, after, i) }
  require are_skipped_in(was_skipped, before, first, before.moves.size)
  claim is_rejudged(before, after, at) == (at >= first and differs(after, at, was_skipped))
}
