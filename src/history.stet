// The moves that a node knows, in timestamp order, and the arrangement that they give.
part proofs/history

import ./arrangement { Arrangement, Item, Layout, Place, is_within, moved }
import ./counts { MoveCounts }
import ./moves { Move, Stamp, is_older }
import ./open_moves { OpenMoves }

// What came of a move when it was last replayed. `from` is where an undo puts the item back.
pub type Outcome = applied(from: Place) | skipped

pub type History {
  pub readonly moves: List<Move>,
  pub readonly outcomes: List<Outcome>,  // There's one for each move.
  pub readonly arrangement: Arrangement,
  pub readonly open: OpenMoves,
}
  claim in_order(@moves)
  // The arrangement depends on the moves alone, and not on when they arrived.
  claim @arrangement.layout() == replayed(@moves)
  // Each outcome is a judgment against all the older moves that are known now.
  claim @outcomes.size == @moves.size
  claim every i in 0..@moves.size { is_judged(@outcomes[i], replayed(@moves[..i]), @moves[i]) }
  claim @open.is_true_of(@moves, @outcomes)

pub fn History.new() -> History {
  claim result.moves.is_empty()

  History { moves: [], outcomes: [], arrangement: Arrangement.new(), open: OpenMoves.new() }
}

// The moves may be in any order.
pub fn History.of(saved: [Move]) -> History {
  claim every move in result.moves { saved.has(move) }
  claim every wanted in saved {
    any move in result.moves { move.stamp == wanted.stamp }
  }

  var known = History.new()
  known.replay(saved)
  known
}

pub fn History.has(self, stamp: Stamp) -> Bool {
  claim result == any move in @moves { move.stamp == stamp }

  at = @count_before(stamp)
  at < @moves.size and @moves[at].stamp == stamp
}

pub fn History.count_before(self, stamp: Stamp) -> Size {
  claim result <= @moves.size
  claim every i in 0..@moves.size { (i < result) == is_older(@moves[i].stamp, stamp) }

  @moves.partition_point(move => move.stamp.is_before(stamp))
}

pub fn History.move_counts(self) -> MoveCounts {
  MoveCounts { total: @moves.size, skipped: @outcomes.count(outcome => outcome is :skipped) }
}

// Adds a move that's later than all the others, so nothing has to be undone.
pub fn History.append(edit self, take move: Move) {
  proved require every held in @moves { is_older(held.stamp, move.stamp) }
  claim @moves == old @moves + [old move]
  claim (old @outcomes).is_prefix_of(@outcomes)

  proof arrangement.same_within(@arrangement.layout(), replayed(@moves), move.place, move.item)
  is_skipped = @arrangement.would_loop(move.item, move.place)
  if is_skipped {
    @outcomes.push(:skipped)
  } else {
    @outcomes.push(:applied(from: @arrangement.place_of(move.item)))
    @arrangement.put(move.item, move.place)
  }

  @open.push(move, is_skipped)
  proof open_moves.push_keeps_true(
    old @open,
    @open,
    @moves,
    old @outcomes,
    move,
    @outcomes[@moves.size],
  )
  @moves.push(move)
}

// What a merge changed.
pub data Merged {
  fresh: List<Move> = [],     // the arrivals that were new, in the order that they came
  rejudged: List<Size> = [],  // the positions of the moves that are newly or no longer skipped
}

// Undoes every move that's later than the oldest arrival, and replays those along with the
// arrivals, which may be in any order. A batch costs one replay, however many moves it has.
pub fn History.merge(edit self, arrivals: [Move]) -> Merged {
  // No move is lost or made up, and each arrival is remembered, even if it's skipped.
  claim every move in old @moves { @moves.has(move) }
  claim every move in @moves { (old @moves).has(move) or arrivals.has(move) }
  claim every arrival in arrivals {
    any move in @moves { move.stamp == arrival.stamp }
  }

  // A move that's older than every arrival keeps its position and its outcome.
  claim every i in 0..(old @moves).size {
    if every arrival in arrivals { is_older((old @moves)[i].stamp, arrival.stamp) } {
      i < @moves.size and @moves[i] == (old @moves)[i] and @outcomes[i] == (old @outcomes)[i]
    }
  }

  // Repeats change nothing.
  claim if arrivals.all(move => (old self).has(move.stamp)) { identical(self, old self) }

  // The result says just what changed.
  claim every move: Move {
    result.fresh.has(move) == (arrivals.has(move) and not (old self).has(move.stamp))
  }

  claim every at: Size { result.rejudged.has(at) == is_rejudged(old self, self, at) }
  claim are_rising(result.rejudged)

  fresh = arrivals.filter(move => not @has(move.stamp))
  oldest = fresh.min_by(move => order(move))?.stamp else return Merged {}
  first_replayed = @count_before(oldest)
  was_skipped = @skipped_from(first_replayed)
  undone = @undo_back_to(oldest)
  @replay(undone + fresh)

  prove every at: Size {
    is_rejudged(old self, self, at) == (at >= first_replayed and differs(self, at, was_skipped))
  } by {
    only_replayed_are_rejudged(old self, self, first_replayed, was_skipped, at)
  }

  Merged { fresh, rejudged: @rejudged_from(first_replayed, was_skipped) }
}

fn History.skipped_from(self, first: Size) -> Set<Stamp> {
  claim are_skipped_in(result, self, first, @moves.size)

  var skipped = Set<Stamp>()
  for at in first..@moves.size {
    if @outcomes[at] is :skipped { _ = skipped.add(@moves[at].stamp) }
  }

  skipped
}

fn History.rejudged_from(self, first: Size, was_skipped: Set<Stamp>) -> List<Size> {
  claim every at: Size {
    result.has(at) == (at >= first and differs(self, at, was_skipped))
  }

  claim are_rising(result)

  var positions = List<Size>()
  for at in first..@moves.size {
    if (@outcomes[at] is :skipped) != was_skipped.has(@moves[at].stamp) { positions.push(at) }
  }

  positions
}

// Returns the moves that it undid, oldest first.
fn History.undo_back_to(edit self, stamp: Stamp) -> List<Move> {
  claim old @moves == @moves + result
  claim @outcomes.is_prefix_of(old @outcomes)
  claim @ends_before(stamp)
  claim every move in result { not is_older(move.stamp, stamp) }

  var undone = List<Move>()
  while not @ends_before(stamp) {
    // Each move is either still in the history or on the stack.
    invariant old @moves == @moves + undone.reversed()

    undone.push(@undo_last())
  }

  undone.reverse()
  undone
}

fn History.replay(edit self, take pending: List<Move>) {
  proved require every move in pending { @ends_before(move.stamp) }
  claim (old @moves).is_prefix_of(@moves) and (old @outcomes).is_prefix_of(@outcomes)
  claim every move in @moves { (old @moves).has(move) or (old pending).has(move) }
  claim every wanted in old pending {
    any move in @moves { move.stamp == wanted.stamp }
  }

  pending.sort_by(move => order(move))
  spec sorted = pending
  for at, move in take pending {
    invariant every held in @moves { (old @moves).has(held) or sorted[..at].has(held) }
    invariant every wanted in sorted[..at] {
      any held in @moves { held.stamp == wanted.stamp }
    }

    // This is only false for a move that's in the batch twice.
    if @ends_before(move.stamp) { @append(move) }
  }
}

fn order(move: Move) -> (Int, Int) { (move.stamp.counter, move.stamp.node) }

fn History.ends_before(self, stamp: Stamp) -> Bool {
  claim result == every move in @moves { is_older(move.stamp, stamp) }

  @moves.last() is not some(last) or last.stamp.is_before(stamp)
}

fn History.undo_last(edit self) -> Move {
  require not @moves.is_empty()
  claim old @moves == @moves + [result]
  claim @outcomes.is_prefix_of(old @outcomes)

  move = @moves.remove(@moves.size - 1)
  outcome = @outcomes.remove(@outcomes.size - 1)
  if outcome is :applied(from) { @arrangement.put(move.item, from) }
  @open.pop(move)
  proof open_moves.pop_keeps_true(old @open, @open, @moves, @outcomes, move, outcome)
  move
}

// The terms that claims use.

pub spec fn History.skips(self, stamp: Stamp) -> Bool {
  any i in 0..@moves.size { @moves[i].stamp == stamp and @outcomes[i] is :skipped }
}

// The move at this position is skipped and wasn't before, or the other way around. One that's new
// wasn't skipped before.
pub spec fn is_rejudged(before: History, after: History, at: Int) -> Bool {
  0 <= at < after.moves.size
    and (after.outcomes[at] is :skipped) != before.skips(after.moves[at].stamp)
}

// Oldest first, with no stamp twice.
pub spec fn in_order(moves: [Move]) -> Bool {
  every j in 0..moves.size {
    every i in 0..j { is_older(moves[i].stamp, moves[j].stamp) }
  }
}

pub spec fn are_rising(positions: [Size]) -> Bool {
  every j in 0..positions.size {
    every i in 0..j { positions[i] < positions[j] }
  }
}

// Makes each move in turn, apart from those that would put a container inside itself.
pub spec fn replayed(moves: [Move]) -> Layout {
  last = moves.last() else return SpecMap<Item, Item>()
  before = replayed(moves[..moves.size - 1])
  if is_within(before, last.place, last.item) {
    before
  } else {
    moved(before, last.item, last.place)
  }
}

pub spec fn is_judged(outcome: Outcome, before: Layout, move: Move) -> Bool {
  match outcome {
    :skipped => is_within(before, move.place, move.item)
    :applied(from) => not is_within(before, move.place, move.item) and from == before.get(move.item)
  }
}

// Rule 1: two nodes that know the same moves show the same arrangement, and skip the same moves.
pub proof fn same_moves_same_arrangement(a: History, b: History) {
  require every move in a.moves { b.moves.has(move) }
  require every move in b.moves { a.moves.has(move) }
  claim a.moves == b.moves
  claim every item: Item { a.arrangement.place_of(item) == b.arrangement.place_of(item) }
  claim every i in 0..a.moves.size { a.outcomes[i] == b.outcomes[i] }
}

// Rule 2: every item can be reached from the top level, and none is inside itself.
pub proof fn nothing_is_inside_itself(history: History, item: Item) {
  claim arrangement.reaches_top(history.arrangement.layout(), item)
  claim not is_within(history.arrangement.layout(), history.arrangement.place_of(item), item)

  replayed_is_tree(history.moves)
  arrangement.same_within(history.arrangement.layout(), replayed(history.moves), item, item)
  arrangement.top_means_no_loop(history.arrangement.layout(), item)
}

proof fn replayed_is_tree(moves: [Move]) {
  claim arrangement.is_tree(replayed(moves))

  if moves.last() is some(last) {
    earlier = moves[..moves.size - 1]
    replayed_is_tree(earlier)
    if not is_within(replayed(earlier), last.place, last.item) {
      arrangement.move_keeps_tree(replayed(earlier), last.item, last.place)
    }
  } else {
    // The induction starts from an empty museum.
    arrangement.empty_is_tree()
  }
}
