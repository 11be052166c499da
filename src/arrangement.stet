// Where each item is, and the one rule for moving it: nothing may end up inside itself.
part proofs/arrangement

// An object, a tray, a crate or a room. Any item can hold others.
pub type Item = Text

// The container that an item is directly in, or none for the top level.
pub type Place = Item?

// An item has one entry at most, so it can't be in two places. One with no entry is at the top
// level.
pub type Arrangement { containers: Map<Item, Item> = Map() }

pub fn Arrangement.new() -> Arrangement {
  claim result.layout() == SpecMap<Item, Item>()

  Arrangement {}
}

pub fn Arrangement.place_of(self, item: Item) -> Place {
  claim result == @layout().get(item)

  @containers.get(item)
}

// Returns whether `place` is `item` itself, or anything inside it.
pub fn Arrangement.would_loop(self, item: Item, place: Place) -> Bool {
  claim result == is_within(@layout(), place, item)

  var at = place
  while at is some(container) {
    // Going out one level doesn't change the answer.
    invariant is_within(@layout(), at, item) == is_within(@layout(), place, item)

    proof within_one_level(@layout(), at, item)
    if container == item { return true }
    at = @containers.get(container)
  }

  false
}

// Moves an item along with all that it holds. The caller asks `would_loop` first, unless it's
// undoing a move.
pub fn Arrangement.put(edit self, item: Item, place: Place) {
  claim @layout() == moved((old self).layout(), item, place)

  if place is some(container) {
    @containers[item] = container
  } else {
    _ = @containers.swap_remove(item)
  }
}

// The terms that claims use.

pub type Layout = SpecMap<Item, Item>
pub spec data Levels { count: Int }

pub spec fn Arrangement.layout(self) -> Layout { SpecMap.of(@containers) }

pub spec fn moved(layout: Layout, item: Item, place: Place) -> Layout {
  if place is some(container) { layout.with_entry(item, container) } else { layout.without(item) }
}

// Where you get to by going outward from `place` this many times.
pub spec fn outward(layout: Layout, place: Place, levels: Int) -> Place {
  decreases levels

  if levels <= 0 { return place }
  container = place else return none
  outward(layout, layout.get(container), levels - 1)
}

// Going outward from `place` meets `item`, at once or after any number of levels.
pub spec fn is_within(layout: Layout, place: Place, item: Item) -> Bool {
  any levels: Levels { outward(layout, place, levels.count) == item }
}

// Going outward from `place` comes to the top level in the end.
pub spec fn reaches_top(layout: Layout, place: Place) -> Bool {
  any levels: Levels { outward(layout, place, levels.count) is none }
}

pub spec fn is_tree(layout: Layout) -> Bool {
  every item: Item { reaches_top(layout, item) }
}
