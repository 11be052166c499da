// The moves of a history that no other move replaces. They're kept up to date as moves are made and
// undone, so that finding an item's open moves takes no search through all its earlier ones.
part proofs/open_moves

import ./arrangement { Item }
import ./history { Outcome }
import ./holdings { Holdings }
import ./moves { Move, NodeId, had }

// Stands for the move at position `at` in the history.
pub data Entry { author: NodeId, serial: Size, at: Size }

fn Entry.of(move: Move, at: Size) -> Entry {
  Entry { author: move.stamp.node, serial: move.serial, at }
}

fn Entry.is_before(self, other: Entry) -> Bool {
  (@author, @serial, @at) < (other.author, other.serial, other.at)
}

// One item's open moves, by author and then by serial. Skipped moves replace nothing, so there can
// be any number.
type Entries { sorted: List<Entry> = [] }
  claim every j in 0..@sorted.size {
    every i in 0..j { @sorted[i].is_before(@sorted[j]) }
  }

fn Entries.add(edit self, entry: Entry) {
  claim every other: Entry {
    @sorted.has(other) == (other == entry or (old @sorted).has(other))
  }

  at = @sorted.partition_point(other => other.is_before(entry))
  if @sorted.get(at) != entry { @sorted.insert(at, entry) }
}

fn Entries.remove(edit self, entry: Entry) {
  claim every other: Entry {
    @sorted.has(other) == (other != entry and (old @sorted).has(other))
  }

  at = @sorted.partition_point(other => other.is_before(entry))
  if @sorted.get(at) == entry { _ = @sorted.remove(at) }
}

fn Entries.among(self, holdings: Holdings) -> List<Entry> {
  claim every entry: Entry {
    result.has(entry) == (@sorted.has(entry) and holdings.covers(entry.author, entry.serial))
  }

  var found = List<Entry>(), next = 0
  while @sorted.get(next) is some(entry) {
    invariant 0 <= next <= @sorted.size

    // The jump below passes over none that's held.
    invariant every i in 0..next {
      if holdings.covers(@sorted[i].author, @sorted[i].serial) { found.has(@sorted[i]) }
    }

    if holdings.has(entry.author, entry.serial) { found.push(entry) }
    next += 1

    // Without this, each move would look at all that an offline device had skipped meanwhile.
    if entry.serial >= holdings.end_of(entry.author) {
      next += @sorted[next..].partition_point(other => other.author == entry.author)
    }
  }

  found
}

pub type OpenMoves {
  by_item: Map<Item, Entries> = Map(),
  // For each move, those that it was the first to replace, which an undo opens again.
  closed_by: List<List<Entry>> = [],
}

pub fn OpenMoves.new() -> OpenMoves {
  claim result.is_true_of([], [])

  OpenMoves {}
}

// Every item that has been moved.
pub fn OpenMoves.items(self) -> List<Item> {
  claim every item: Item {
    every entry: Entry {
      if @has(item, entry) { result.has(item) }
    }
  }

  claim every j in 0..result.size {
    every i in 0..j { result[i] != result[j] }
  }

  @by_item.keys()
}

pub fn OpenMoves.of(self, item: Item) -> [Entry] {
  claim every entry: Entry { result.has(entry) == @has(item, entry) }
  claim every j in 0..result.size {
    every i in 0..j { result[i] != result[j] }
  }

  entries = @by_item.get(item) else return []
  entries.sorted
}

// Adds the move that comes after all the others.
pub fn OpenMoves.push(edit self, move: Move, is_skipped: Bool) {
  claim is_pushed(old self, self, move, is_skipped)

  edit entries = @by_item.get_or_insert_by(move.item, () => Entries {})
  closed = if is_skipped { List<Entry>() } else { entries.among(move.holdings) }
  spec before = entries.sorted
  for done, entry in reverse closed {
    invariant every other: Entry {
      entries.sorted.has(other) == (before.has(other) and not closed[done..].has(other))
    }

    entries.remove(entry)
  }

  entries.add(Entry.of(move, @closed_by.size))
  @closed_by.push(closed)
}

// Undoes the last `push`, which was of this move.
pub fn OpenMoves.pop(edit self, move: Move) {
  claim is_popped(old self, self, move)

  closed = @closed_by.remove(@closed_by.size - 1)
  edit entries = @by_item.get(move.item) else panic("an item that has been moved has entries")
  entries.remove(Entry.of(move, @closed_by.size))
  spec before = entries.sorted
  for done, entry in closed {
    invariant every other: Entry {
      entries.sorted.has(other) == (before.has(other) or closed[..done].has(other))
    }

    entries.add(entry)
  }
}

// The terms that claims use. A history's moves and outcomes are given apart.

// Rule 8: the later move is of the same item, its device had the earlier, and it isn't skipped now.
pub spec fn replaces(moves: [Move], outcomes: [Outcome], later: Int, earlier: Int) -> Bool {
  0 <= earlier < later < min(moves.size, outcomes.size)
    and moves[later].item == moves[earlier].item
    and had(moves[later], moves[earlier])
    and outcomes[later] is not :skipped
}

// No move before the position `end` replaces the one at `at`.
pub spec fn is_open_until(moves: [Move], outcomes: [Outcome], at: Int, end: Int) -> Bool {
  every later in 0..end { not replaces(moves, outcomes, later, at) }
}

pub spec fn stands_for(entry: Entry, moves: [Move], item: Item) -> Bool {
  entry.at < moves.size
    and moves[entry.at].item == item
    and moves[entry.at].stamp.node == entry.author
    and moves[entry.at].serial == entry.serial
}

pub spec fn OpenMoves.has(self, item: Item, entry: Entry) -> Bool {
  @by_item.get(item) is some(entries) and entries.sorted.has(entry)
}

// It has just the open moves, and all that's needed to undo each move.
pub spec fn OpenMoves.is_true_of(self, moves: [Move], outcomes: [Outcome]) -> Bool {
  opaque
  @closed_by.size == moves.size
    and outcomes.size == moves.size
    and @has_just_open(moves, outcomes)
    and @can_undo(moves, outcomes)
}
