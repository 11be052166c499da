// Writes a random script, with moves that often conflict and devices that often fail.
import random { Rng }

pub type Count = Int where it >= 1

type Trouble = offline | crashed

// Passes the script to `add` a line at a time. The same arguments give the same script.
pub fn generate(seed: Int, node_count: Count, item_count: Count, move_count: Size, add: fn(Str)) {
  var rng = random.new(seed), troubles = Map<Int, Trouble>()
  add("nodes {List.filled_by(node_count, id => node_name(id)).join(" ")}")
  add("network loss 25% repeat 20% delay 40s")

  for _ in 0..move_count {
    id = rng.below(node_count)
    name = node_name(id)

    // A device is restarted for its next move, but it stays offline for several.
    if troubles.get(id) == :crashed {
      add("restart {name}")
      _ = troubles.swap_remove(id)
    } else if troubles.get(id) == :offline and rng.chance(0.15) {
      add("online {name}")
      _ = troubles.swap_remove(id)
    }

    if not troubles.has(id) and rng.chance(0.1) {
      add("offline {name}")
      troubles[id] = :offline
    } else if not troubles.has(id) and rng.chance(0.15) {
      // The crash may come at any point in this move, or in whatever the device does next.
      add("crash {name} after {rng.below(node_count + 4)}")
      troubles[id] = :crashed
    }

    add(random_move(edit rng, name, item_count))
    add("wait {rng.between(1, 20)}s")
  }

  add("settle")
  add("show {node_name(0)}")
}

// The container is always another item, since a move into itself is skipped whatever the order.
fn random_move(edit rng: Rng, name: Str, item_count: Count) -> Text {
  item = rng.below(item_count)
  if item_count == 1 or rng.chance(0.1) { return "move {name} {item_name(item)} out" }

  other = rng.below(item_count - 1)
  "move {name} {item_name(item)} into {item_name(if other < item { other } else { other + 1 })}"
}

fn node_name(id: Int) -> Text { "device{id + 1}" }

fn item_name(number: Int) -> Text { "box{number + 1}" }
