// What a device tells its staff after a restart or a copy, in place of reports and warnings.
import ./disputes { disputed_items }
import ./history { History }

pub data Counts { moves: Size, skipped: Size, disputes: Size }

pub fn Counts.of(known: History) -> Counts {
  Counts {
    moves: known.moves.size,
    skipped: known.skipped_count(),
    disputes: disputed_items(known).size,
  }
}
