// Makes up faults at random, in addition to a scenario's own.
import random
import ./scenario { ClusterSize, Drift, Fault, Target }

pub type Interval = Duration where it > 0s, "has to be more than 0s"

const longest_outage = 1m
const largest_skew = 12h
const largest_drift = 20_000  // 2%

pub type Chaos { interval: Interval, servers: ClusterSize, rng: random.Rng, next_fault: Duration }

pub fn Chaos.new(interval: Interval, servers: ClusterSize, seed: u64) -> Chaos {
  var chaos = Chaos { interval, servers, rng: random.new(seed), next_fault: 0s }
  chaos.next_fault = chaos.up_to(2 * interval)
  chaos
}

// Returns a fault about once in each interval. Half of them are for the leader.
pub fn Chaos.poll(edit self, now: Duration) -> (Target, Fault)? {
  if now < @next_fault { return none }
  @next_fault = now + @up_to(2 * @interval)
  target: Target = if @rng.chance(0.5) { :leader } else { :server(@rng.below(@servers)) }

  // Outages are shorter than the interval, so that there's usually a majority.
  outage = @up_to(min(@interval, longest_outage))
  fault: Fault = match @rng.below(5) {
    0 | 1 => :crash(outage)
    2 => :isolate(outage)
    3 => :skew(@rng.between(-largest_skew.seconds(), largest_skew.seconds()) * 1s)
    else => :drift(Drift(@rng.between(-largest_drift, largest_drift)))
  }

  (target, fault)
}

fn Chaos.up_to(edit self, longest: Duration) -> Duration { @rng.between(0, longest.micros()) * 1us }

test "faults come at about the given rate" {
  var chaos = Chaos.new(10s, 3, 1), faults = 0
  for second in 0..10_000 {
    if chaos.poll(second * 1s) is not none { faults += 1 }
  }

  expect 900 < faults < 1100
}
