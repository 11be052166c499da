// A simulated network that loses, delays and repeats messages. A seed decides which.
import random
import ./moves { NodeId }
import ./node { Message }

pub type Percent = Int where 0 <= it <= 100
pub type Seconds = Int where 0 <= it <= 0xffff_ffff

// Each copy of a message has its own delay, so messages overtake each other.
pub data Conditions { loss: Percent = 0, repeat: Percent = 0, max_delay: Seconds = 0 }

pub data Packet { from: NodeId, to: NodeId, message: Message }
pub type Fate = lost | sent

// `number` keeps the packets that are due together in the order that they were sent.
pub data Delivery { due: Int, number: Int, packet: Packet }

fn is_sooner(a: Delivery, b: Delivery) -> Bool { (a.due, a.number) < (b.due, b.number) }

pub type Network {
  pub conditions: Conditions = Conditions {},
  rng: random.Rng,
  in_flight: Heap<Delivery> = Heap(),
  next_number: Int = 0,
}

pub fn Network.new(seed: Int) -> Network { Network { rng: random.new(seed) } }

pub fn Network.send(edit self, now: Int, take packet: Packet) -> Fate {
  if @rng.below(100) < @conditions.loss { return :lost }

  if @rng.below(100) < @conditions.repeat { @schedule(now, packet) }
  @schedule(now, packet)
  :sent
}

fn Network.schedule(edit self, now: Int, take packet: Packet) {
  due = now + @rng.between(0, @conditions.max_delay)
  @in_flight.push(Delivery { due, number: @next_number, packet }, is_sooner)
  @next_number += 1
}

// Takes the next delivery, unless it's due after the deadline.
pub fn Network.take_due(edit self, deadline: Int) -> Delivery? {
  if (try @in_flight.peek()).due > deadline { return none }
  @in_flight.pop(is_sooner)
}
