// Which items are in doubt, because an open move names a place other than where they're shown.
import ./arrangement { Item }
import ./history { History }

pub fn is_disputed(known: History, item: Item) -> Bool {
  shown = known.arrangement.place_of(item)
  known.open.of(item).any(entry => known.moves[entry.at].place != shown)
}

// In order of name.
pub fn disputed_items(known: History) -> List<Item> {
  known.open.items().filter(item => is_disputed(known, item)).sorted()
}

// Returns the positions of an item's open moves, oldest first.
pub fn open_positions(known: History, item: Item) -> List<Size> {
  known.open.of(item).map(entry => entry.at).sorted()
}

// Brings a set of disputed items up to date for these items. Returns those that came into dispute
// or out of it, in order of name.
pub fn refresh(edit disputed: Set<Item>, known: History, items: [Item]) -> List<Item> {
  var changed = List<Item>()
  for item in Set.of(items) {
    has_changed = if is_disputed(known, item) {
      disputed.add(item)
    } else {
      disputed.swap_remove(item)
    }

    if has_changed { changed.push(item) }
  }

  changed.sort()
  changed
}
