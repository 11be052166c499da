fn fresh_node(id: NodeId) -> Node { Node.start(id, 3, []) }

fn saved(actions: [Action]) -> List<Move> {
  actions.filter_map(action => if action is :save(move) { move } else { none })
}

// Records a move, and returns it.
fn Node.make(edit self, item: Str, place: Place) -> Move { saved(@record(item, place))[0] }

// Returns whether this move's device had the other move when recording it.
fn Move.knew_of(self, other: Move) -> Bool { @holdings.has(other.stamp.node, other.serial) }

test "a move is saved, then confirmed, then sent to each peer" {
  var node = fresh_node(1)
  move = Move { stamp: Stamp { counter: 1, node: 1 }, serial: 0, item: "vase", place: "tray" }
  expect node.record("vase", "tray") == [
    :save(move),
    :confirm(move, :applied(from: none)),
    :send(to: 0, :moves([move])),
    :send(to: 2, :moves([move])),
  ]
}

test "a move that makes a loop at once is confirmed as skipped" {
  var node = fresh_node(0)
  expect node.record("crate", "crate")[1] is :confirm(_, :skipped)
  expect node.history.moves.size == 1
}

test "a new move is later than all that the node has heard of, even after a restart" {
  var ann = fresh_node(0), bob = fresh_node(1)
  own = ann.make("lamp", "tray")
  theirs = [bob.make("vase", "tray"), bob.make("vase", "crate")]
  journal = [own] + saved(ann.receive(1, :moves(theirs)))
  if each(false, true) { ann = Node.start(0, 3, journal) }

  move = ann.make("vase", "room")
  expect move.stamp == Stamp { counter: 3, node: 0 } and move.serial == 1
}

test "a move says exactly what its device had, even past a gap and after a restart" {
  var ann = fresh_node(0), bob = fresh_node(1)
  own = ann.make("lamp", "tray")
  theirs = ["tray", "crate", "room", "shelf"].map(container => bob.make("vase", container))
  journal = [own] + saved(ann.receive(1, :moves([theirs[2], theirs[0]])))
  if each(false, true) { ann = Node.start(0, 3, journal) }

  move = ann.make("vase", "bin")
  _ = ann.receive(1, :moves(theirs))
  expect move.knew_of(own) and not move.knew_of(move)
  expect theirs.map(other => move.knew_of(other)) == [true, false, true, false]
}

test "a repeated message changes nothing" {
  var ann = fresh_node(0), bob = fresh_node(1)
  message = Message.moves([bob.make("vase", "tray")])
  _ = ann.receive(1, message)
  _ = ann.make("vase", "crate")

  before = ann
  expect ann.receive(1, message).is_empty()
  expect ann.history == before.history
}

test "a replay reports each move that it newly skips or stops skipping, and no other" {
  var ann = fresh_node(0), bob = fresh_node(1)
  older = [ann.make("tray", "crate"), ann.make("tray", "room")]
  _ = bob.make("box", "box")
  contested = bob.make("crate", "tray")

  expect bob.receive(0, :moves([older[0]]))
    == [:save(older[0]), :report(contested, :skipped), :warn("crate", is_disputed: true)]
  expect bob.receive(0, :moves([older[1]])) == [
    :save(older[1]),
    :report(contested, :applied(from: none)),
    :warn("crate", is_disputed: false),
  ]
}

test "a message's warnings come last, by name, and compare only its start with its end" {
  var ann = fresh_node(0), bob = fresh_node(1)
  for item in ["vase", "lamp", "urn"] { _ = bob.make(item, "tray") }
  _ = bob.receive(0, :moves([ann.make("mask", "mask")]))
  _ = ann.receive(1, :moves([bob.history.moves[3]]))

  // Alone, cy's move would put urn in dispute. But ann's has both it and bob's, and replaces them.
  var cy = fresh_node(2)
  early = cy.make("urn", "crate")
  _ = ann.receive(2, :moves([early]))
  sent = [early] + ["vase", "mask", "lamp", "urn"].map(item => ann.make(item, none))
  expect bob.receive(0, :moves(sent))
    == sent.map(move => Action.save(move)) + [
      :warn("lamp", is_disputed: true),
      :warn("mask", is_disputed: false),
      :warn("vase", is_disputed: true),
    ]
}

test "the timer asks every peer" {
  question = Message.summary(Frozen.of(Holdings.new()))
  expect fresh_node(1).on_timer() == [:send(to: 0, question), :send(to: 2, question)]

  alone = Node.start(0, 1, [])
  expect alone.on_timer().is_empty()
}

test "a summary is answered with what its sender lacks, whoever made it" {
  var ann = fresh_node(0), bob = fresh_node(1), cy = fresh_node(2)
  made = [bob.make("vase", "tray"), bob.make("tray", "crate")]
  _ = ann.receive(1, :moves(made))
  _ = cy.receive(1, :moves([made[0]]))

  [:send(0, question), _] = cy.on_timer() else panic("cy asks ann first")
  [:send(2, :answer(answer))] = ann.receive(2, question) else panic("ann only answers cy")
  expect answer.still_needed(Holdings.new()) == [made[1]] and answer.move_count() == 1
}

test "a late answer brings what its receiver still lacks, and nothing from after it was sent" {
  var ann = fresh_node(0), bob = fresh_node(1)
  made = List.filled_by(each(3, 64, 150), number => ann.make("object{number}", "crate"))
  [:send(0, question), _] = bob.on_timer() else panic("bob asks ann first")
  [:send(1, answer)] = ann.receive(1, question) else panic("ann only answers bob")

  _ = ann.make("vase", "tray")
  _ = bob.receive(0, :moves([made[1]]))
  expect saved(bob.receive(0, answer)) == [made[0]] + made[2..]
  expect bob.receive(0, answer).is_empty()
}

test "a copy brings each missing move once, whoever made it, and even past a gap" {
  var ann = fresh_node(0), bob = fresh_node(1), cy = fresh_node(2)
  theirs = ["tray", "crate", "room", "shelf"].map(container => cy.make("vase", container))
  own = ann.make("box", "box")
  _ = ann.receive(2, :moves(theirs[1..]))
  _ = bob.receive(2, :moves([theirs[2]]))

  expect bob.copy_from(ann) == [own, theirs[1], theirs[3]]
  expect bob.history == ann.history
  expect bob.copy_from(ann).is_empty()
}

test "the move after a copy is the node's own, is later than the copied moves, and had them" {
  var ann = fresh_node(0), bob = fresh_node(1)
  theirs = [ann.make("cup", "trolley"), ann.make("vase", "trolley")]
  journal = bob.copy_from(ann)
  if each(false, true) { bob = Node.start(1, 3, journal) }

  move = bob.make("vase", "shelf")
  expect move.stamp == Stamp { counter: 3, node: 1 } and move.serial == 0
  expect theirs.all(other => move.knew_of(other))
}

test "a copy keeps the moves that its source lacks, so no stamp is used again" {
  var ann = fresh_node(0), bob = fresh_node(1), cy = fresh_node(2)
  own = [bob.make("lamp", "tray"), bob.make("lamp", "crate")]
  heard = cy.make("urn", "room")
  _ = bob.receive(2, :moves([heard]))
  copied = ann.make("vase", "tray")

  expect bob.copy_from(ann) == [copied]
  expect bob.history.moves == [copied, own[0], heard, own[1]]
  expect bob.make("lamp", "room").stamp == Stamp { counter: 3, node: 1 }
  expect bob.receive(2, :moves([heard])).is_empty()
}
