// A simulated network that loses, delays and repeats messages. A seed decides which.
import random
import ./moves { NodeId }
import ./node { Message }

pub type Percent = Int where 0 <= it <= 100
pub type Seconds = Int where 0 <= it <= 0xffff_ffff

// Each copy of a message has its own delay, so messages overtake each other.
pub data Conditions { loss: Percent = 0, repeat: Percent = 0, max_delay: Seconds = 0 }

pub data Packet { from: NodeId, to: NodeId, message: Message }
pub type Fate = lost | sent

pub data Delivery { due: Int, packet: Packet }

fn is_sooner(a: Int, b: Int) -> Bool { a < b }

pub type Network {
  pub conditions: Conditions = Conditions {},
  rng: random.Rng,
  // The packets that are due in each second, in the order that they were sent. No queue is empty.
  in_flight: Map<Int, Deque<Packet>> = Map(),
  due_times: Heap<Int> = Heap(),  // the keys of in_flight
}

pub fn Network.new(seed: Int) -> Network { Network { rng: random.new(seed) } }

pub fn Network.send(edit self, now: Int, take packet: Packet) -> Fate {
  if @rng.below(100) < @conditions.loss { return :lost }

  if @rng.below(100) < @conditions.repeat { @schedule(now, packet) }
  @schedule(now, packet)
  :sent
}

fn Network.schedule(edit self, now: Int, take packet: Packet) {
  due = now + @rng.between(0, @conditions.max_delay)
  edit queue = @in_flight.get_or_insert_by(due, () => Deque())
  if queue.is_empty() { @due_times.push(due, is_sooner) }
  queue.push_back(packet)
}

// Takes the next delivery, unless it's due after the deadline.
pub fn Network.take_due(edit self, deadline: Int) -> Delivery? {
  due = try @due_times.peek()
  if due > deadline { return none }

  edit queue = @in_flight.get(due) else panic("each due time has a queue")
  packet = queue.pop_front() else panic("no queue is empty")
  if queue.is_empty() {
    _ = @in_flight.swap_remove(due)
    @due_times.pop(is_sooner)
  }

  Delivery { due, packet }
}
