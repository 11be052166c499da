// Sends 1,000 packets at time 100, each with its number as its sender, and returns what arrives.
fn deliveries(conditions: Conditions, seed: Int = 1) -> List<Delivery> {
  var network = Network.new(seed), arrived = List<Delivery>()
  network.conditions = conditions
  for from in 0..1000 {
    _ = network.send(100, Packet { from, to: 0, message: :moves([]) })
  }

  while network.take_due(Int.max_value()) is some(delivery) { arrived.push(delivery) }
  arrived
}

fn senders(arrived: [Delivery]) -> List<Int> { arrived.map(delivery => Int(delivery.packet.from)) }

test "a perfect network delivers each packet once, in order" {
  expect senders(deliveries(Conditions {})) == List.filled_by(1000, i => Int(i))
}

test "packets are lost and repeated at the given rates" {
  expect deliveries(Conditions { loss: 100 }).is_empty()
  expect 650 < deliveries(Conditions { loss: 30 }).size < 750
  expect deliveries(Conditions { repeat: 100 }).size == 2000
  expect 1250 < deliveries(Conditions { repeat: 30 }).size < 1350
}

test "delays reorder packets, within the longest delay" {
  arrived = deliveries(Conditions { max_delay: 5 })
  times = arrived.map(delivery => delivery.due)
  expect times.is_sorted() and times.first() == 100 and times.last() == 105
  expect not senders(arrived).is_sorted()
}

test "each packet arrives once, and those that are due together keep their order" {
  arrived = deliveries(Conditions { max_delay: each(1, 30, 100_000) })
  expect arrived.map(delivery => (delivery.due, delivery.packet.from)).is_sorted()
  expect senders(arrived).sorted() == List.filled_by(1000, i => Int(i))
}

test "a packet isn't delivered before it's due" {
  var network = Network.new(1)
  _ = network.send(100, Packet { from: 0, to: 1, message: :moves([]) })
  expect network.take_due(99) is none
  expect network.take_due(100) is not none
}

test "the seed decides what happens" {
  rough = Conditions { loss: 30, repeat: 30, max_delay: 60 }
  expect deliveries(rough, 7) == deliveries(rough, 7)
  expect deliveries(rough, 7) != deliveries(rough, 8)
}
