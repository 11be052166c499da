// Why moves that pass `would_loop` keep an arrangement a tree.
part of arrangement

proof fn is_within_at(layout: Layout, place: Place, item: Item, levels: Levels) {
  require outward(layout, place, levels.count) == item
  claim is_within(layout, place, item)
}

proof fn reaches_top_at(layout: Layout, place: Place, levels: Levels) {
  require outward(layout, place, levels.count) is none
  claim reaches_top(layout, place)
}

proof fn within_one_level(layout: Layout, place: Place, item: Item) {
  claim is_within(layout, place, item)
    == (place is some(container)
      and (container == item or is_within(layout, layout.get(container), item)))

  container = place else return
  if container == item { is_within_at(layout, place, item, Levels { count: 0 }) }
  prove every levels: Levels {
    if outward(layout, layout.get(container), levels.count) == item {
      is_within(layout, place, item)
    }
  } by {
    is_within_at(layout, place, item, Levels { count: max(levels.count, 0) + 1 })
  }

  prove every levels: Levels {
    if levels.count > 0 and outward(layout, place, levels.count) == item {
      is_within(layout, layout.get(container), item)
    }
  } by {
    is_within_at(layout, layout.get(container), item, Levels { count: levels.count - 1 })
  }
}

proof fn top_one_level(layout: Layout, item: Item) {
  require reaches_top(layout, layout.get(item))
  claim reaches_top(layout, item)

  prove every levels: Levels {
    if outward(layout, layout.get(item), levels.count) is none { reaches_top(layout, item) }
  } by {
    reaches_top_at(layout, item, Levels { count: max(levels.count, 0) + 1 })
  }
}

proof fn same_outward(a: Layout, b: Layout, place: Place, levels: Int) {
  require a == b
  claim outward(a, place, levels) == outward(b, place, levels)
  decreases levels

  if levels > 0 and place is some(container) { same_outward(a, b, a.get(container), levels - 1) }
}

// The order of a layout's entries makes no difference.
pub proof fn same_within(a: Layout, b: Layout, place: Place, item: Item) {
  require a == b
  claim is_within(a, place, item) == is_within(b, place, item)
  claim reaches_top(a, place) == reaches_top(b, place)

  prove every levels: Levels {
    outward(a, place, levels.count) == outward(b, place, levels.count)
  } by {
    same_outward(a, b, place, levels.count)
  }
}

// A way to the top survives a move of `item`, if it avoids `item` or the new place has one too.
proof fn still_reaches_top(layout: Layout, item: Item, place: Place, start: Place, levels: Int) {
  require outward(layout, start, levels) is none
  require not is_within(layout, start, item) or reaches_top(moved(layout, item, place), place)
  claim reaches_top(moved(layout, item, place), start)
  decreases levels

  within_one_level(layout, start, item)
  if start is some(container) {
    if container != item {
      still_reaches_top(layout, item, place, layout.get(container), levels - 1)
    }

    top_one_level(moved(layout, item, place), container)
  }
}

pub proof fn empty_is_tree() {
  claim is_tree(SpecMap<Item, Item>())

  prove every item: Item { reaches_top(SpecMap<Item, Item>(), item) } by {
    reaches_top_at(SpecMap<Item, Item>(), item, Levels { count: 1 })
  }
}

pub proof fn move_keeps_tree(layout: Layout, item: Item, place: Place) {
  require is_tree(layout), not is_within(layout, place, item)
  claim is_tree(moved(layout, item, place))

  prove every levels: Levels {
    if outward(layout, place, levels.count) is none {
      reaches_top(moved(layout, item, place), place)
    }
  } by {
    still_reaches_top(layout, item, place, place, levels.count)
  }

  prove every other: Item { reaches_top(moved(layout, item, place), other) } by {
    prove every levels: Levels {
      if outward(layout, other, levels.count) is none {
        reaches_top(moved(layout, item, place), other)
      }
    } by {
      still_reaches_top(layout, item, place, other, levels.count)
    }
  }
}

// Going outward from somewhere inside a loop never leaves it.
proof fn loop_never_ends(layout: Layout, item: Item, start: Place, levels: Int) {
  require is_within(layout, layout.get(item), item), is_within(layout, start, item)
  claim outward(layout, start, levels) is not none
  decreases levels

  if levels > 0 and start is some(container) {
    loop_never_ends(layout, item, layout.get(container), levels - 1)
  }
}

pub proof fn top_means_no_loop(layout: Layout, item: Item) {
  require reaches_top(layout, item)
  claim not is_within(layout, layout.get(item), item)

  if is_within(layout, layout.get(item), item) {
    prove every levels: Levels { outward(layout, item, levels.count) is not none } by {
      loop_never_ends(layout, item, item, levels.count)
    }
  }
}
