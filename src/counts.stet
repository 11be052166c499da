// The numbers that a device gives its staff.

// Counts all of a device's moves, or those of one item.
pub data MoveCounts { total: Size, skipped: Size }

// What a device tells its staff after a restart or a copy, in place of reports and warnings.
pub data Counts { moves: MoveCounts, disputes: Size }
