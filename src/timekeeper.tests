import ./network { Network }
import ./scenario { Conditions }

// A leader and its followers, whose reports arrive at once.
type Room { keepers: List<Timekeeper> }

fn Room.new(size: Size) -> Room {
  Room { keepers: List.filled_by(size, id => Timekeeper.new(id, size, 0)) }
}

// Runs each clock at its percentage of the true rate, and returns the time that the first counts.
fn Room.run(edit self, time: Duration, rates: [Int]) -> Duration {
  var counted = 0s
  for _ in 0..time / 20ms {
    counted += @keepers[0].count(20ms * rates[0] / 100, is_leader: true)
    for id in 1..rates.size {
      @keepers[id].report_to(0)
      _ = @keepers[id].count(20ms * rates[id] / 100, is_leader: false)
      if @keepers[id].take_report() is some(report) { @keepers[0].hear(report) }
    }
  }

  counted
}

fn seconds_in_a_minute(size: Size, rates: [Int]) -> Int {
  var room = Room.new(size)
  _ = room.run(5s, rates)
  (room.run(1m, rates) + 500ms).seconds()
}

test "a majority overrules its leader" {
  rate = each(0, 10, 98, 102, 200, 500)
  expect seconds_in_a_minute(3, [rate, 100, 100]) == 60
  expect seconds_in_a_minute(5, [rate, 100, each(0, 50, 200), 100, 100]) == 60
}

type Rate = Int where 0 <= it <= 200
type Delay = Int where 0 <= it <= 1000

test "reports that are up to 1s late put a leader no further ahead as time goes on" (
  rate: Rate,
  longest_delay: Delay,
  seed: u64,
) {
  conditions = Conditions { shortest_delay: 0s, longest_delay: longest_delay * 1ms }
  var keepers = Room.new(3).keepers, network = Network.new<ClockReport>(conditions, seed)
  var counted = 0s
  for lap in 1..=30m / 20ms {
    now = lap * 20ms
    counted += keepers[0].count(20ms * rate / 100, is_leader: true)
    expect counted - now <= 4s
    for id in 1..3 {
      keepers[id].report_to(0)
      _ = keepers[id].count(20ms, is_leader: false)
      if keepers[id].take_report() is some(report) { network.send(now, report) }
    }

    while network.next_by(now) is some((_, report)) { keepers[0].hear(report) }
  }
}

test "half of the servers can't, nor can a majority that's out in both directions" {
  expect seconds_in_a_minute(2, [100, 200]) == 60
  expect seconds_in_a_minute(4, [100, 50, 50]) == 60
  expect seconds_in_a_minute(3, [100, 50, 200]) == 60
}

test "clocks that have stopped, or nearly, don't hold back a good leader" {
  expect seconds_in_a_minute(3, [100, each(0, 1, 15), each(0, 1, 15)]) == 60
}

test "a clock that has been mended is soon trusted again" {
  var room = Room.new(3)
  _ = room.run(10m, [100, 200, 100])
  expect (room.run(1m, [200, 100, 100]) - 1m).abs() <= 3s
}

test "time that wasn't logged excuses a fast leader, but isn't made up by a good one" {
  (rate, next_minute) = each((200, 60500ms), (100, 60s))
  var room = Room.new(3)
  _ = room.run(1m, [rate, 100, 100])
  room.keepers[0].discount(10s)
  expect (room.run(1m, [rate, 100, 100]) - next_minute).abs() <= 100ms
}

test "a follower's restart isn't taken for a slow clock, and it has its say afterward" {
  var room = Room.new(3)
  _ = room.run(300ms, [100, 100, 100])
  _ = room.run(900ms, [100])
  for id in 1..3 { room.keepers[id] = Timekeeper.new(id, 3, 1) }
  expect room.run(10s, [100, 100, 100]) == 10s
  expect (room.run(1m, [200, 100, 100]) - 1m).abs() <= 1s
}

test "a leader is stuck only while its time stands still and a follower's passes" {
  var room = Room.new(3)
  for _ in 0..500 {
    _ = room.run(20ms, [100, 200, 100])
    expect not room.keepers[0].is_stuck()
  }

  _ = room.run(5s, [0, 0, 0])
  expect not room.keepers[0].is_stuck()
  _ = room.run(2s, [0, 100, 0])
  expect room.keepers[0].is_stuck()
  _ = room.run(100ms, [100, 100, 0])
  expect not room.keepers[0].is_stuck()
}

test "a report that was repeated or overtaken changes nothing" {
  var keeper = Timekeeper.new(0, 3, 0)
  keeper.hear(ClockReport { from: 1, to: 0, boot: 1, uptime: 5s })
  _ = keeper.count(20ms, is_leader: true)
  before = copy keeper.witnesses
  (boot, uptime) = each((Size(1), 5s), (Size(1), 4s), (Size(0), 9s))
  keeper.hear(ClockReport { from: 1, to: 0, boot, uptime })
  expect keeper.witnesses == before
}

// The witness was 300ms ahead at its last report, of 10s, which the leader heard at 20s.
fn verdict_on(boot: Size, uptime: Duration, now: Duration) -> Verdict {
  latest = ClockReport { from: 1, to: 0, boot: 1, uptime: 10s }
  witness = Witness { latest, heard_at: 20s, gain: 300ms }
  witness.judge(ClockReport { ..latest, boot, uptime }, now)
}

test verdict_on {
  1, 10s, 21s         => :ignore
  0, 11s, 21s         => :ignore
  2, 11s, 21s         => :start_afresh
  1, 10200ms, 20100ms => :count(400ms)
  1, 10200ms, 21200ms => :count(-700ms)
  1, 10200ms, 21201ms => :put_off
  1, 10200ms, 27200ms => :put_off
  1, 10200ms, 27201ms => :start_afresh
}
