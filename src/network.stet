// A simulated network, which delays, reorders, loses and duplicates packets.
import random
import ./scenario { Conditions }

type InFlight<P> { arrives: Duration, packet: P }

pub type Network<P: Copy + Owned> {
  conditions: Conditions,
  rng: random.Rng,
  in_flight: Heap<InFlight<P>>,
}

pub fn Network.new<P: Copy + Owned>(conditions: Conditions, seed: u64) -> Network<P> {
  Network { conditions, rng: random.new(seed), in_flight: Heap() }
}

pub fn Network.send(edit self, now: Duration, take packet: P) {
  if @rng.chance(@conditions.loss) { return }
  if @rng.chance(@conditions.duplicates) { @launch(now, packet) }
  @launch(now, packet)
}

fn Network.launch(edit self, now: Duration, take packet: P) {
  delay =
    @rng.between(@conditions.shortest_delay.micros(), @conditions.longest_delay.micros()) * 1us
  @in_flight.push(InFlight { arrives: now + delay, packet }, (a, b) => a.arrives < b.arrives)
}

// Returns the next packet and the time at which it arrives, unless that's after the deadline.
pub fn Network.next_by(edit self, deadline: Duration) -> (Duration, P)? {
  if (try @in_flight.peek()).arrives > deadline { return none }
  InFlight { arrives, packet } = try @in_flight.pop((a, b) => a.arrives < b.arrives)
  (arrives, packet)
}
