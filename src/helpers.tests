// What the tests of several modules share.
import ./history { History }
import ./inventory { Inventory }
import ./moves { Move }

// One of three devices.
pub type Who = Int where 0 <= it < 3

// The fewer things a test draws from, the more of its moves conflict or make loops.
pub type Thing = vase | tray | crate | room | shelf
pub type OneOfThreeThings = Thing where it is :vase | :tray | :crate
pub type OneOfFourThings = Thing where it is not :shelf

pub fn inventory_of(held: [Move]) -> Inventory {
  var filed = Inventory.new()
  filed.add_all(held)
  filed
}

pub fn merged_one_by_one(arrivals: [Move]) -> History {
  var known = History.new()
  for move in arrivals { _ = known.merge([move]) }
  known
}
