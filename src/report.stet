// Words the events, histories and arrangements that a simulation prints. `names` has each node's
// name, by its id.
import ./arrangement { Item, Place }
import ./audit { Violation }
import ./counts { Counts, MoveCounts }
import ./disputes { disputed_items, is_disputed, open_positions }
import ./history { History, Outcome }
import ./moves { Move }
import ./network { Packet }
import ./simulation { Event }

pub fn time(seconds: Int) -> Text {
  "{seconds / 3600}:{(seconds / 60 % 60).zero_pad(2)}:{(seconds % 60).zero_pad(2)}"
}

pub fn event(happened: Event, names: [Text]) -> Text {
  match happened {
    :confirmed(id, move, outcome) => "{names[id]} confirms {judged_move(move, outcome, names)}"
    :rejudged(id, move, :skipped) => "{names[id]} now skips {stamped_move(move, names)}"
    :rejudged(id, move, :applied(_)) => "{names[id]} now applies {stamped_move(move, names)}"
    :warned(id, item, true) => "{names[id]} now disputes {item}"
    :warned(id, item, false) => "{names[id]} no longer disputes {item}"
    :not_recorded(id, item, place) => "{names[id]} is down, and can't record {wish(item, place)}"
    :crashed(id) => "{names[id]} crashes"
    :restarted(id, counted) => "{names[id]} restarts with {moves_skips_and_disputes(counted)}"
    :copied(from, to, counted) =>
      "{names[to]} copies {names[from]}: {moves_skips_and_disputes(counted)}"
    :delivered(packet) => "delivered: {describe(packet, names)}"
    :lost(packet) => "lost: {describe(packet, names)}"
  }
}

pub fn violation(broken: Violation, names: [Text]) -> Text {
  match broken {
    :lost_move(id, move) => "{names[id]} lacks the confirmed move {stamped_move(move, names)}"
    :disagreement(a, b) => "{names[a]} and {names[b]} disagree after settling"
  }
}

pub fn settled(agreed: History) -> Text {
  "settled: all nodes agree on {moves_and_skips(agreed.move_counts())}"
}

// As in "3 moves, 1 skipped", or "3 moves of vase, 1 skipped".
fn moves_and_skips(counted: MoveCounts, of_item: Item? = none) -> Text {
  subject = if of_item is some(item) { " of {item}" } else { "" }
  "{counted.total.with_noun("move", "moves")}{subject}, {counted.skipped.with_commas()} skipped"
}

fn moves_skips_and_disputes(counted: Counts) -> Text {
  "{moves_and_skips(counted.moves)}, {counted.disputes.with_noun("dispute", "disputes")}"
}

// What a device says when it's asked. The heading follows its name.
pub data Listing { heading: Text, lines: List<Text> }

pub fn tree_listing(known: History) -> Listing {
  Listing { heading: "has {moves_and_skips(known.move_counts())}", lines: tree_lines(known) }
}

pub fn history_listing(known: History, names: [Text]) -> Listing {
  Listing {
    heading: "has {moves_and_skips(known.move_counts())}",
    lines: history_lines(known, names),
  }
}

fn history_lines(known: History, names: [Text]) -> List<Text> {
  List.filled_by(known.moves.size, at => judged_move(known.moves[at], known.outcomes[at], names))
}

pub fn item_listing(known: History, item: Item, names: [Text]) -> Listing {
  var lines = List<Text>(), skipped = 0
  for at, move in known.moves {
    if move.item != item { continue }
    lines.push(judged_move(move, known.outcomes[at], names))
    if known.outcomes[at] is :skipped { skipped += 1 }
  }

  counted = MoveCounts { total: lines.size, skipped }
  Listing { heading: "has {moves_and_skips(counted, of_item: item)}", lines }
}

// Gives the lines of the tree for an item and the containers around it.
pub fn location_listing(known: History, item: Item) -> Listing {
  if not known.moves.any(move => move.item == item or move.place == item) {
    return Listing { heading: "doesn't know {item}", lines: [] }
  }

  var path = List<Item>(), at: Place = item
  while at is some(inner) {
    path.push(inner)
    at = known.arrangement.place_of(inner)
  }

  path.reverse()
  lines = List.filled_by(path.size, depth => tree_line(known, path[depth], depth))
  Listing { heading: "finds {item}", lines }
}

// Lists each item in dispute with where it's shown, and its open moves below it.
pub fn dispute_listing(known: History, names: [Text]) -> Listing {
  items = disputed_items(known)
  var lines = List<Text>()
  for item in items {
    lines.push(match known.arrangement.place_of(item) {
      some(container) => "{item}, shown in {container}"
      none => "{item}, shown at the top level"
    })

    for at in open_positions(known, item) {
      lines.push("  {judged_move(known.moves[at], known.outcomes[at], names)}")
    }
  }

  Listing { heading: "has {items.size.with_noun("dispute", "disputes")}", lines }
}

// Lists every item that a move names, indented below its container, and in order of name.
fn tree_lines(known: History) -> List<Text> {
  var contents = Map<Place, List<Item>>()
  for item in items_named(known.moves) {
    contents.get_or_insert(known.arrangement.place_of(item), []).push(item)
  }

  // This keeps its own stack, since a script sets how deep the containers go.
  var lines = List<Text>(), to_list = List<(Item, Int)>()
  push_contents(edit to_list, contents, none, 0)
  while to_list.pop() is some((item, depth)) {
    lines.push(tree_line(known, item, depth))
    push_contents(edit to_list, contents, item, depth + 1)
  }

  lines
}

fn tree_line(known: History, item: Item, depth: Int) -> Text {
  "{"  ".repeat(depth)}{item}{if is_disputed(known, item) { " (disputed)" } else { "" }}"
}

fn push_contents(
  edit to_list: List<(Item, Int)>,
  contents: Map<Place, List<Item>>,
  place: Place,
  depth: Int,
) {
  items = contents.get(place) else return
  for item in reverse items { to_list.push((item, depth)) }
}

fn items_named(made: [Move]) -> List<Item> {
  var items = Set<Item>()
  for move in made {
    _ = items.add(move.item)
    if move.place is some(container) { _ = items.add(container) }
  }

  items.keys().sorted()
}

fn wish(item: Item, place: Place) -> Text {
  if place is some(container) { "{item} into {container}" } else { "{item} out" }
}

fn stamped_move(move: Move, names: [Text]) -> Text {
  "{move.stamp.counter}@{names[move.stamp.node]} {wish(move.item, move.place)}"
}

fn judged_move(move: Move, outcome: Outcome, names: [Text]) -> Text {
  match outcome {
    :applied(_) => stamped_move(move, names)
    :skipped => "{stamped_move(move, names)} (skipped: {move.item} would be inside itself)"
  }
}

fn describe(packet: Packet, names: [Text]) -> Text {
  contents = match packet.message {
    :moves(sent) => sent.size.with_noun("move", "moves")
    :summary(_) => "a summary"
    :answer(answer) => answer.move_count().with_noun("move", "moves")
  }

  "{contents} from {names[packet.from]} to {names[packet.to]}"
}
