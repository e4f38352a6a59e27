// Agreed time keeps the pace of the majority's good clocks.
import /src/raft { ServerId }
import /src/scenario { Conditions }
import /src/simulation { Rig }
import ./helpers { ClockRate, Minutes, Tenths, Weather, egg, play, true_length }

type ThreeOrMore = Int where 3 <= it <= 9
type Seat = Int where 0 <= it <= 8

// In milliseconds.
type DelayUpTo<longest> = Int where 0 <= it <= longest

fn delays_between(one: Int, other: Int) -> Conditions {
  Conditions { shortest_delay: min(one, other) * 1ms, longest_delay: max(one, other) * 1ms }
}

fn Rig.lag(self) -> Duration { @now() - @agreed_time() }

// With no drift, neither requests nor followers' outages cost any time.

test "on a slow network, one table's requests don't make another's timer late" {
  requests = "at 21s cancel 8\nat 22s cancel 8\nat 23s cancel 8\nat 24s cancel 8"
  expect true_length(play("delay 400ms 400ms\nat 20s order 7 steak\n{requests}"), 0) <= 8s
}

type Percent = Int where 0 <= it <= 100

test "with a steady leader and round trips of up to 0.8s, requests cost no agreed time" (
  delay: DelayUpTo<400>,
  duplicates: Percent,
  request_times: List<Tenths>,
  seed: u64,
) {
  var text = "delay {delay}ms {delay}ms\nduplicates {duplicates}%\nstep stew simmer 30s\n"
  text.add("at 1m order 7 stew\n")
  for tenths in request_times { text.add("at {600 + tenths}00ms cancel 8\n") }
  expect true_length(play(text, seed), 0) <= 30s
}

type Outages = List<(Bool, Tenths)> where it.size <= 8

test "with no drift, uneven delays and followers' outages never change a leader's pace" (
  outages: Outages,
  seed: u64,
) {
  var rig = Rig.new(3, Conditions {}, seed)
  ids = rig.settled_servers()

  // It only turns uneven now, so that the test begins with a settled leader. Servers that were set
  // up for it would have no more room in their backlog than these.
  uneven = Conditions { shortest_delay: 0s, longest_delay: 300ms, duplicates: 0.2 }
  rig.change_network(uneven, seed)

  // The leader's log has a tick for each 100ms, whenever those are committed.
  start = rig.now()
  logged = rig.log_size(ids[0])
  for i, (is_crash, tenths) in outages {
    length = tenths * 100ms
    rig.strike(:server(ids[1 + i % 2]), if is_crash { :crash(length) } else { :isolate(length) })
    rig.wait(length + 5s)
    expect rig.log_size(ids[0]) - logged == (rig.now() - start) / 100ms
  }
}

test "a bare majority keeps time, however long some of it was away" (
  servers: ThreeOrMore,
  first_away: Seat,
  is_crash: Bool,
  outage: Minutes,
  delay: DelayUpTo<150>,
  seed: u64,
) {
  var rig = Rig.new(servers, Conditions {}, seed)
  ids = rig.settled_servers()

  // The servers aren't told of the slower network, so they have to keep time with no more room in
  // their backlog than the usual one gives them.
  rig.change_network(delays_between(delay, delay), seed)

  // One minority fails just as another returns. Either may have the leader.
  minority = (servers - 1) / 2
  away = List.filled_by(2 * minority, i => ids[(first_away + i) % servers])
  length = outage * 1m
  for id in away[..minority] {
    rig.strike(:server(id), if is_crash { :crash(length) } else { :isolate(length) })
  }

  rig.wait(length)
  for id in away[minority..] { rig.strike(:server(id), :crash(none)) }

  // An election's time isn't made up, so this counts from when there's a leader.
  while rig.leader() is none { rig.step() }
  lag = rig.lag()
  rig.wait(10s)
  expect rig.lag() - lag <= 2s
}

// With drift, the good clocks overrule the bad ones.

test "an egg boils for about a minute, however the leader's clock runs" {
  drift = each("+100%", "-90%", "-100%")
  history = play("{egg}\nat 4s drift leader {drift}\nat 5s order 1 egg", u64(each(0..20)))
  expect (true_length(history, 0) - 60s).abs() <= 5600ms
}

test "a drift of a few percent doesn't add up over a long step" {
  drift = each("+2%", "-2%")
  history = play("step stew simmer 20m\nat 4s drift leader {drift}\nat 5s order 1 stew")
  expect (true_length(history, 0) - 20m).abs() <= 17s
}

test "on an uneven network, a fast leader neither takes the lamb off early nor leaves it on" {
  (delays, drift) = each(("2ms 500ms", "+100%"), ("2ms 800ms", "+100%"), ("2ms 1s", "+30%"))
  faults = "at 30s drift leader {drift}\nat 40s order 1 lamb"
  history = play("delay {delays}\nstep lamb roast 1h\n{faults}", u64(each(1..=3)))
  expect (true_length(history, 0) - 1h).abs() <= 36s + 5s
}

test "a network that's always slow doesn't overcook an egg, even once every server has restarted" {
  restarts = "at 1m crash s1 for 0s\nat 1m crash s2 for 0s\nat 1m crash s3 for 0s"
  faults = "{each("", restarts)}\nat 10m drift leader {each("0%", "+100%")}"
  history = play("delay 800ms 800ms\n{egg}\n{faults}\nat 11m order 1 egg")
  expect (true_length(history, 0) - 60s).abs() <= 600ms
}

test "followers that have restarted still correct their leader" {
  faults =
    "at 2m crash s1 for 5s\nat 3m crash s2 for 5s\nat 4m crash s3 for 5s\nat 5m drift leader +100%"
  history = play("{egg}\n{faults}\nat 5m order 1 egg", u64(each(0..5)))
  expect (true_length(history, 0) - 60s).abs() <= 1s
}

test "a leader whose clock keeps being set forward a little is corrected too" {
  var text = "{egg}\nat 5s order 1 egg\n"
  for lap in 300..1500 { text.add("at {lap * 20}ms skew leader +80ms\n") }
  expect (true_length(play(text), 0) - 60s).abs() <= 1s
}

type Seconds = Int where 0 <= it <= 30

// The leader's clock is set to a new rate, or else a given server's is. That lasts `held` or more.
data RateChange { seat: Seat?, clock: ClockRate, held: Seconds }
type RateChanges = List<RateChange> where 1 <= it.size <= 5

// Checks that no step could be early by more than 1% plus 5s for each change, nor that late.
fn Rig.check_majority_sets_pace(edit self, changes: [RateChange], may_be_late: Bool = false) {
  servers = @server_count()
  var bad_clocks = List<ServerId>(), lines = 0
  _ = @settled_servers()
  start = @now()
  var least_lag = @lag(), most_lag = @lag()
  for i, change in changes {
    id = change.seat.map(seat => seat % servers) else @leader() else 0
    bad_clocks.retain(other => other != id)
    bad_clocks.push(id)

    // The clock that has been bad the longest is mended, if the good ones would lose their
    // majority.
    if 2 * bad_clocks.size >= servers {
      @strike(:server(bad_clocks.remove(0)), :drift(0))
      lines += 1
    }

    @strike(:server(id), change.clock.fault())
    lines += 1

    // A step could begin and end at any two of these moments.
    end = @now() + change.held * 1s + (if i == changes.size - 1 { 3m } else { 0s })
    while @now() < end {
      @step()
      least_lag = min(least_lag, @lag())
      most_lag = max(most_lag, @lag())
      allowed = (@now() - start) / 100 + lines * 5s
      expect most_lag - @lag() <= allowed
      expect may_be_late or @lag() - least_lag <= allowed
    }
  }
}

test "agreed time keeps the pace of a majority's good clocks, however the others run" (
  servers: ThreeOrMore,
  changes: RateChanges,
  seed: u64,
) {
  var rig = Rig.new(servers, Conditions {}, seed)
  rig.check_majority_sets_pace(changes)
}

// The shortest delay stops at 800ms, as a network that's much slower elects nobody.
test "with delays of up to 1s, no minority's clocks make a step early" (
  servers: ThreeOrMore,
  delays: (DelayUpTo<800>, DelayUpTo<1000>),
  changes: RateChanges,
  seed: u64,
) {
  var rig = Rig.new(servers, delays_between(delays.0, delays.1), seed)
  rig.check_majority_sets_pace(changes, may_be_late: true)
}

type Haste = Int where 1 <= it <= 1_000_000

test "with delays of up to 800ms, a fast leader makes no step early or late" (
  servers: ThreeOrMore,
  delays: (DelayUpTo<800>, DelayUpTo<800>),
  drift: Haste,
  seed: u64,
) {
  var rig = Rig.new(servers, delays_between(delays.0, delays.1), seed)
  rig.check_majority_sets_pace([RateChange { seat: none, clock: :drifting(drift), held: 0 }])
}

test "on a bad network too, agreed time keeps the majority's pace" (clock: ClockRate, seed: u64) {
  var rig = Rig.new(3, Weather.lossy.conditions(), seed)
  rig.strike(:server(rig.settled_servers()[0]), clock.fault())
  lag = rig.lag()
  rig.wait(3m)
  expect (rig.lag() - lag).abs() <= 7s
}

type BadClocks = List<ClockRate> where 1 <= it.size <= 4

test "a minority's bad clocks cost a good leader nothing, even if they're most of its followers" (
  clocks: BadClocks,
  are_others_up: Bool,
  seed: u64,
) {
  var rig = Rig.new(2 * clocks.size + 1, Conditions {}, seed)
  ids = rig.settled_servers()
  for i, clock in clocks { rig.strike(:server(ids[i + 1]), clock.fault()) }
  if not are_others_up {
    for id in ids[clocks.size + 1..] { rig.strike(:server(id), :crash(none)) }
  }

  lag = rig.lag()
  for _ in 0..30 {
    rig.wait(1s)
    expect (rig.lag() - lag).abs() <= 100ms
  }
}
