// Checks the promises that no node can check alone, on every simulation that's run.
import ./history { History }
import ./moves { Move, NodeId }

// One of these means that the nodes' rules have a bug.
pub type Violation = lost_move(NodeId, Move) | disagreement(NodeId, NodeId)

pub fn check_kept(id: NodeId, history: History, confirmed: [Move]) {
  claim succeeds == every move in confirmed { history.moves.has(move) }

  for move in confirmed {
    if history.moves.get(history.count_before(move.stamp)) != move {
      fail Violation.lost_move(id, move)
    }
  }
}

// Compares the moves, their outcomes and the arrangement.
pub fn check_agreement(a: NodeId, a_history: History, b: NodeId, b_history: History) {
  claim if succeeds { a_history.moves == b_history.moves }

  if a_history != b_history { fail Violation.disagreement(a, b) }
}
