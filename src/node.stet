// The rules that each device follows. A node touches no disk, radio or clock itself: each event
// returns a list of actions, which its host carries out in order. The power may fail between any
// two of them, and then the host makes a new node from the journal, with `Node.start`.
part node_terms, proofs/node

import ./answer { Answer }
import ./arrangement { Item, Place }
import ./counts { Counts }
import ./disputes { in_dispute }
import ./history { History, Merged, Outcome, is_rejudged }
import ./holdings { Holdings }
import ./inventory { Inventory, covers, has_serial, is_honest }
import ./moves { Move, NodeId, Stamp, had, is_consistent, is_older }
import ./news { News }

pub type Message =
  | moves(List<Move>)
  | summary(Frozen<Holdings>)  // asks for all that the sender lacks
  | answer(Answer)

pub type Action =
  | save(Move)  // add it to the journal, and don't go on until it's durable
  | confirm(Move, Outcome)  // tell the staff member that their move is recorded
  | report(Move, Outcome)  // tell the staff that a move is newly skipped, or no longer skipped
  | warn(Item, is_disputed: Bool)  // tell the staff that a dispute has begun or ended
  | send(to: NodeId, Message)

pub type Node {
  pub readonly id: NodeId,
  pub readonly node_count: Size,
  pub readonly history: History,
  inventory: Frozen<Inventory>,  // shared with the answers that are on their way
  disputed: Set<Item>,           // what a message's warnings compare with
}
  claim @id < @node_count
  claim every item: Item { @disputed.has(item) == in_dispute(@history, item) }
  claim every method { @id == old @id and @node_count == old @node_count }

// Starts a node with the moves that it has saved, which are none the first time. The journal is all
// that it needs, since its clock is the latest counter in its history.
pub fn Node.start(id: NodeId, node_count: Size, journal: [Move]) -> Node {
  require id < node_count
  claim result.id == id and result.node_count == node_count
  claim every saved in journal { result.history.has(saved.stamp) }
  claim every move in result.history.moves { journal.has(move) }

  // Each move comes back whole, with its item and its place.
  claim if is_consistent(journal) {
    every saved in journal { result.history.moves.has(saved) }
  }

  claim if is_consistent(journal) { result.is_in_step() }

  history = History.of(journal)
  var inventory = Inventory.new()
  inventory.add_all(journal)
  disputed = Set.of(disputes.disputed_items(history))
  Node { id, node_count, history, inventory: Frozen.of(inventory), disputed }
}

// Records a staff member's move. It needs no network.
pub fn Node.record(edit self, item: Item, place: Place) -> List<Action> {
  // The move goes at the end of the history, so its stamp is new.
  claim @history.moves.last() is some(made)
    and @history.moves == old @history.moves + [made]
    and made.item == item
    and made.place == place
    and made.stamp.node == @id

  claim if (old self).is_in_step() { @is_in_step() }

  // It says exactly which moves this node had.
  claim if (old self).is_in_step() and @history.moves.last() is some(made) {
    every other: Move {
      had(made, other) == has_serial(old @history.moves, other.stamp.node, other.serial)
    }
  }

  // What a staff member does now is never overruled by a move that their device already had.
  claim @history.outcomes.last() is :skipped or @history.arrangement.place_of(item) == place

  // Staff who find an object and record where it is are never sent to look for it again.
  claim if (old self).is_in_step() and @history.outcomes.last() is not :skipped {
    not in_dispute(@history, item)
  }

  // It's saved, then confirmed, and only then sent. If it were sent first, a crash could make this
  // node forget a stamp that its peers know, and use that stamp again.
  claim @history.moves.last() is some(made)
    and @history.outcomes.last() is some(outcome)
    and result.size >= 2
    and result[0] == :save(made)
    and result[1] == :confirm(made, outcome)
  claim every i in 2..result.size {
    result[i] is :send(to, :moves(sent))
      and to < @node_count
      and sent.size == 1
      and sent[0] == @history.moves.last()
  }

  // Every peer is sent the move at once.
  claim @history.moves.last() is some(made)
    and every peer in 0..@node_count { peer == @id or result.has(:send(to: peer, :moves([made]))) }

  counter = (@history.moves.last()?.stamp.counter else 0) + 1
  move = Move {
    stamp: Stamp { counter, node: @id },
    serial: @inventory.next_serial(@id),
    item,
    place,
    holdings: Frozen.of(@inventory.holdings),
  }

  @history.append(move)
  @inventory.edit_value(held => held.add(move))
  proof disputes.is_settled_by_last(@history)
  proof appending_spares_other_items(old @history, @history, move)
  _ = disputes.refresh(edit @disputed, @history, [item])  // A node's own move causes no warning.

  outcome = @history.outcomes[@history.outcomes.size - 1]
  var actions: List<Action> = [:save(move), :confirm(move, outcome)]
  for peer in 0..@node_count {
    if peer != @id { actions.push(:send(to: peer, :moves([move]))) }
  }

  actions
}

// Asks every peer for what this node lacks, since it can't tell which are in reach, and may not be
// online for another timer. This alone makes up for every lost message, so nothing is acknowledged
// or sent again.
pub fn Node.on_timer(self) -> List<Action> {
  // It sends only summaries, which never say that this node has a move that its history lacks.
  claim result.size == @node_count - 1
  claim every action in result {
    action is :send(to, :summary(summary))
      and to < @node_count
      and to != @id
      and (not @is_in_step() or is_honest(summary, @history.moves))
  }

  // Nor does it leave one out, which peers would then send again and again.
  claim every action in result {
    if @is_in_step() and action is :send(_, :summary(summary)) {
      every move in @history.moves { covers(summary, move) }
    }
  }

  // No peer is passed over.
  claim every peer in 0..@node_count {
    peer == @id or any action in result { action is :send(to, _) and to == peer }
  }

  // This is only for speed. A lone node would copy its holdings for nobody all through a long wait.
  if @node_count == 1 { return [] }

  // The messages share one summary, or a copy each would fill the memory of a large simulation.
  summary = Frozen.of(@inventory.holdings)
  var actions = List<Action>()
  for peer in 0..@node_count {
    invariant actions.size == if peer > @id { peer - 1 } else { peer }
    invariant every action in actions {
      action is :send(to, :summary(sent)) and to < peer and to != @id and identical(sent, summary)
    }

    if peer != @id { actions.push(:send(to: peer, :summary(summary))) }
  }

  actions
}

pub fn Node.receive(edit self, from: NodeId, message: Message) -> List<Action> {
  // No move is lost, and each new one came in the message and is saved.
  claim every move in old @history.moves { @history.moves.has(move) }
  claim every move in @history.moves {
    (old @history.moves).has(move) or (carries(message, move) and result.has(:save(move)))
  }

  // Each move that arrives is remembered whole, with its item and its place.
  claim if (old self).can_take(message) {
    every move: Move { not carries(message, move) or @history.moves.has(move) }
  }

  claim if (old self).is_in_step() and (old self).can_take(message) { @is_in_step() }

  // It only saves moves that arrived, so a restart can't bring back one that nobody made.
  claim every action in result {
    if action is :save(move) { carries(message, move) }
  }

  claim not result.any(action => action is :confirm(_, _))
  claim if message is not :summary(_) { not result.any(action => action is :send(_, _)) }

  claim reports_changes(result, old @history, @history)
  claim reports_come_last(result)
  claim warns_of_changes(result, old @history, @history)
  claim warnings_come_last(result)

  // A summary is answered, with just those moves of the history that it doesn't cover.
  claim if message is :summary(summary) and @is_in_step() {
    is_answer(result, from, summary, @history.moves)
  }

  // A message leaves the node with no news in it, and one with no news changes nothing.
  claim if message is not :answer(_) or (old self).can_take(message) { not @is_news(message) }
  claim if not (old self).is_news(message) {
    identical(self, old self) and result.all(action => action is :send(_, _))
  }

  news = match message {
    :moves(arrivals) => @learn(arrivals)
    :answer(answer) => {
      needed = answer.still_needed(@inventory.holdings)
      prove if @can_take(message) { is_consistent(@history.moves + needed) }
      prove every move: Move {
        if @can_take(message) and answer.has(move) { needed.has(move) or @history.moves.has(move) }
      } by {
        covered_is_known(self, move)
      }

      @learn(needed)
    }
    :summary(summary) if @inventory.is_covered_by(summary) => return []
    :summary(summary) =>
      return [:send(to: from, :answer(Answer { sender_had: @inventory, asker_had: summary }))]
  }

  // Any fresh move shows that the message had news. Without this step the search is slow, and may
  // fail on another machine.
  prove if news.fresh.first() is some(move) {
    carries(message, move) and (old self).is_news(message)
  }

  news.actions(@history, @disputed)
}

// Takes in moves from other devices, however they came, and returns what that changed.
fn Node.learn(edit self, arrivals: [Move]) -> News {
  claim every move in old @history.moves { @history.moves.has(move) }
  claim every move in @history.moves { (old @history.moves).has(move) or result.fresh.has(move) }
  claim every move in result.fresh { arrivals.has(move) }
  claim every arrival in arrivals {
    any move in @history.moves { move.stamp == arrival.stamp }
  }

  claim if is_consistent(old @history.moves + arrivals) {
    every arrival in arrivals { @history.moves.has(arrival) }
  }

  claim if (old self).is_in_step() and is_consistent(old @history.moves + arrivals) {
    @is_in_step()
  }

  claim result.names_changes(old @history, @history) and result.is_in_order()

  // Repeats change nothing.
  claim every move in result.fresh {
    every known in old @history.moves { known.stamp != move.stamp }
  }

  claim if result.fresh.is_empty() {
    identical(self, old self) and result.rejudged.is_empty() and result.changed_disputes.is_empty()
  }

  proof moves.consistent_parts(@history.moves, arrivals)
  Merged { fresh, rejudged } = @history.merge(arrivals)
  if fresh.is_empty() { return News {} }
  prove if is_consistent(old @history.moves + arrivals) {
    is_consistent(fresh) and every move in fresh { @history.moves.has(move) }
  }

  prove every move in @history.moves { (old @history.moves).has(move) or fresh.has(move) }
  @inventory.edit_value(held => held.add_all(fresh))

  // A dispute can only begin or end if one of its item's moves is new, or is judged differently.
  touched = fresh.map(move => move.item) + rejudged.map(at => @history.moves[at].item)
  proof merging_spares_other_items(old @history, @history, touched)
  News { fresh, rejudged, changed_disputes: disputes.refresh(edit @disputed, @history, touched) }
}

// Takes every move of another device, by cable, and tells the staff nothing. Returns the moves that
// are new here, which the host saves before it does anything else.
//
// The node keeps any moves that the source lacks. Some may have been confirmed and be nowhere else,
// and without them it could use their stamps again.
pub fn Node.copy_from(edit self, source: Node) -> List<Move> {
  // No move is lost, and each new one is to be saved.
  claim every move in old @history.moves { @history.moves.has(move) }
  claim every move in @history.moves { (old @history.moves).has(move) or result.has(move) }

  // Just the source's moves are added, each of them whole, with its stamp.
  claim if source.is_in_step() {
    every move in result { source.history.moves.has(move) }
  }

  claim if (old self).is_in_step()
      and source.is_in_step()
      and is_consistent(old @history.moves + source.history.moves) {
    @is_in_step() and every move in source.history.moves { @history.moves.has(move) }
  }

  missing = source.inventory.missing_from(@inventory.holdings)
  prove if source.is_in_step() {
    every move in missing { source.history.moves.has(move) }
  }

  prove every move in source.history.moves {
    if @is_in_step()
        and source.is_in_step()
        and is_consistent(@history.moves + source.history.moves) {
      missing.has(move) or @history.moves.has(move)
    }
  } by {
    covered_is_known(self, move)
  }

  // The staff are given counts in place of reports and warnings, so the rest of the news is
  // dropped.
  @learn(missing).fresh
}

pub fn Node.counts(self) -> Counts {
  Counts { moves: @history.move_counts(), disputes: @disputed.size }
}
