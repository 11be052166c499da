import ./helpers { Thing }
import ./node { Node }

fn recorded_by_ann(wishes: [(Text, Place)]) -> History {
  var ann = Node.start(0, 1, [])
  for (item, place) in wishes { _ = ann.record(item, place) }
  ann.history
}

expect time(0) == "0:00:00" and time(100 * 3600 + 61) == "100:01:01"

test "a tree is indented and sorted, and a history marks what's skipped" {
  known = recorded_by_ann([
    ("vase", "tray"),
    ("tray", "room"),
    ("lamp", "room"),
    ("room", "vase"),
    ("bin", none),
  ])
  expect tree_lines(known) == ["bin", "room (disputed)", "  lamp", "  tray", "    vase"]
  expect tree_listing(known).heading == "has 5 moves, 1 skipped"
  expect history_lines(known, ["ann"])[3..]
    == ["4@ann room into vase (skipped: room would be inside itself)", "5@ann bin out"]
}

test "disputes are listed by name, each with where it's shown and all its open moves" {
  known = recorded_by_ann([
    ("vase", "crate"),
    ("vase", "tray"),
    ("vase", "vase"),
    ("lamp", "tray"),
    ("tray", "lamp"),
  ])
  expect dispute_listing(known, ["ann"]) == Listing {
    heading: "has 2 disputes",
    lines: [
      "tray, shown at the top level",
      "  5@ann tray into lamp (skipped: tray would be inside itself)",
      "vase, shown in tray",
      "  2@ann vase into tray",
      "  3@ann vase into vase (skipped: vase would be inside itself)",
    ],
  }

  expect dispute_listing(recorded_by_ann([]), ["ann"])
    == Listing { heading: "has 0 disputes", lines: [] }
}

test "an item's history has just its own moves, and counts those that are skipped" {
  known = recorded_by_ann([("tray", "room"), ("vase", "tray"), ("tray", "vase"), ("bin", "bin")])
  expect item_listing(known, "tray", ["ann"]) == Listing {
    heading: "has 2 moves of tray, 1 skipped",
    lines: ["1@ann tray into room", "3@ann tray into vase (skipped: tray would be inside itself)"],
  }

  expect item_listing(known, "vase", ["ann"]).heading == "has 1 move of vase, 0 skipped"
  expect item_listing(known, "room", ["ann"])
    == Listing { heading: "has 0 moves of room, 0 skipped", lines: [] }
}

test "a broken promise names the nodes and the move" {
  move = recorded_by_ann([("vase", "tray")]).moves[0]
  expect violation(:lost_move(1, move), ["ann", "bob"])
    == "bob lacks the confirmed move 1@ann vase into tray"
  expect violation(:disagreement(0, 1), ["ann", "bob"]) == "ann and bob disagree after settling"
}

test "a tree shows each item exactly once, below its container" (wishes: List<(Thing, Thing)>) {
  known = recorded_by_ann(wishes.map(((item, into)) => ("{item.name}", some("{into.name}"))))
  lines = tree_lines(known).map(line => "{line.trim_suffix(" (disputed)")}")
  for thing in Thing.all {
    is_named = wishes.any(((item, into)) => item == thing or into == thing)
    expect lines.count(line => line.trim() == thing.name) == if is_named { 1 } else { 0 }
  }

  var path = List<Text>()
  for line in lines {
    path.truncate((line.size - line.trim().size) / 2)
    expect known.arrangement.place_of(line.trim()) == path.last()
    path.push(line.trim())
  }
}

test "a tree marks just the items in dispute" (wishes: List<(Thing, Thing)>) {
  known = recorded_by_ann(wishes.map(((item, into)) => ("{item.name}", some("{into.name}"))))
  marked = tree_lines(known).filter_map(line => "{try line.trim().strip_suffix(" (disputed)")}")
  expect marked.sorted() == disputed_items(known)
}

test "an item's location is its line of the tree, below those of its containers" (
  wishes: List<(Thing, Thing)>,
) {
  known = recorded_by_ann(wishes.map(((item, into)) => ("{item.name}", some("{into.name}"))))
  var path = List<Text>(), unnamed = Set.of(Thing.all.map(thing => "{thing.name}"))
  for line in tree_lines(known) {
    path.truncate((line.size - line.trim().size) / 2)
    path.push(line)
    item = line.trim().trim_suffix(" (disputed)")
    expect location_listing(known, item) == Listing { heading: "finds {item}", lines: path }
    unnamed.swap_remove(item)
  }

  for item in unnamed {
    expect location_listing(known, item) == Listing { heading: "doesn't know {item}", lines: [] }
  }
}
