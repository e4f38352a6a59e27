// Sends the numbers below 1,000 at 1s.
fn arrivals(conditions: Conditions) -> List<(Duration, Int)> {
  var network = Network.new<Int>(conditions, 1), arrived = List<(Duration, Int)>()
  for number in 0..1000 { network.send(1s, number) }
  while network.next_by(1h) is some(arrival) { arrived.push(arrival) }
  arrived
}

test "packets arrive within their delay, in order of time and not of sending" {
  arrived = arrivals(Conditions { shortest_delay: 5ms, longest_delay: 30ms })
  expect arrived.size == 1000 and arrived.all(((at, _)) => 1005ms <= at <= 1030ms)
  expect arrived.map(((at, _)) => at).is_sorted()
  expect not arrived.map(((_, number)) => number).is_sorted()
}

test "packets are lost and duplicated at the given rates" {
  expect arrivals(Conditions { loss: 1.0 }).is_empty()
  expect 700 < arrivals(Conditions { loss: 0.25 }).size < 800
  expect arrivals(Conditions { duplicates: 1.0 }).size == 2000
}

test "a packet doesn't arrive early" {
  var network = Network.new<Int>(Conditions { shortest_delay: 5ms, longest_delay: 5ms }, 1)
  network.send(0s, 7)
  expect network.next_by(4ms) is none
  expect network.next_by(5ms) == (5ms, 7)
}
