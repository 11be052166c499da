// The moves of a history that no other move replaces. They're kept up to date as moves are made and
// undone, so that finding an item's open moves takes no search through all its earlier ones.
import ./arrangement { Item }
import ./holdings { Holdings }
import ./moves { Move, NodeId }

// Stands for the move at position `at` in the history.
pub data Entry { author: NodeId, serial: Size, at: Size }

fn Entry.of(move: Move, at: Size) -> Entry {
  Entry { author: move.stamp.node, serial: move.serial, at }
}

fn Entry.is_before(self, other: Entry) -> Bool {
  (@author, @serial, @at) < (other.author, other.serial, other.at)
}

// One item's open moves, by author and then by serial. Skipped moves replace nothing, so there can
// be any number.
type Entries { sorted: List<Entry> = [] }

fn Entries.add(edit self, entry: Entry) {
  at = @sorted.partition_point(other => other.is_before(entry))
  if @sorted.get(at) != entry { @sorted.insert(at, entry) }
}

fn Entries.remove(edit self, entry: Entry) {
  at = @sorted.partition_point(other => other.is_before(entry))
  if @sorted.get(at) == entry { _ = @sorted.remove(at) }
}

fn Entries.among(self, holdings: Holdings) -> List<Entry> {
  var found = List<Entry>(), next = 0
  while @sorted.get(next) is some(entry) {
    if holdings.has(entry.author, entry.serial) { found.push(entry) }
    next += 1

    // Without this, each move would look at all that an offline device had skipped meanwhile.
    if entry.serial >= holdings.end_of(entry.author) {
      next += @sorted[next..].partition_point(other => other.author == entry.author)
    }
  }

  found
}

pub type OpenMoves {
  by_item: Map<Item, Entries> = Map(),
  // For each move, those that it was the first to replace, which an undo opens again.
  closed_by: List<List<Entry>> = [],
}

pub fn OpenMoves.new() -> OpenMoves { OpenMoves {} }

// Every item that has been moved.
pub fn OpenMoves.items(self) -> List<Item> { @by_item.keys() }

pub fn OpenMoves.of(self, item: Item) -> [Entry] {
  entries = @by_item.get(item) else return []
  entries.sorted
}

// Adds the move that comes after all the others.
pub fn OpenMoves.push(edit self, move: Move, is_skipped: Bool) {
  edit entries = @by_item.get_or_insert_by(move.item, () => Entries {})
  closed = if is_skipped { List<Entry>() } else { entries.among(move.holdings) }
  for entry in reverse closed { entries.remove(entry) }
  entries.add(Entry.of(move, @closed_by.size))
  @closed_by.push(closed)
}

// Undoes the last `push`, which was of this move.
pub fn OpenMoves.pop(edit self, move: Move) {
  closed = @closed_by.remove(@closed_by.size - 1)
  edit entries = @by_item.get(move.item) else panic("an item that has been moved has entries")
  entries.remove(Entry.of(move, @closed_by.size))
  for entry in closed { entries.add(entry) }
}
