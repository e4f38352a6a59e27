// One good clock in a majority gets the kitchen a leader, and a leader that works is left alone.
import /src/history { History }
import /src/scenario { Drift }
import /src/simulation { Rig }
import /src/stopwatch
import ./helpers { ClockRate, Weather, egg, play, shown, was_shown }

// Returns the true times at which leaders were elected.
fn elections(history: History) -> List<Duration> {
  history.events.filter_map(event => if event.sight is :incident(:elected(_, _, _)) {
    event.at
  } else {
    none
  })
}

// How long after its order the egg was served.
fn wait_for_egg(history: History) -> Duration? {
  (served, _) = try shown(history).first_where(((_, prompt)) => prompt.wording() == "serve egg")
  served - history.requests_made_at[0]
}

test "a stopped clock doesn't keep a server with a good one from being elected" {
  order = "at 3s order 7 steak"
  expect was_shown(play("{order}\nat 0s drift s2 -100%\nat 5s crash leader"), "serve steak")
  expect was_shown(play("servers 2\n{order}\nat 5s drift leader -100%"), "serve steak")
}

type Drifts = List<Drift> where 1 <= it.size <= 4

test "one good clock in a majority soon replaces a leader, however the other clocks run" (
  drifts: Drifts,
  seed: u64,
) {
  // s1 leads first, since the other clocks are stopped until then. s2 has the good clock.
  servers = drifts.size + 2
  var text = "servers {servers}\nat 3s order 7 salad\nat 3s drift s2 0%\n"
  for number in 2..=servers { text.add("at 0s drift s{number} -100%\n") }
  for i, drift in drifts { text.add("at 4s drift s{i + 3} {F64(drift) / 1e4}%\n") }

  // Only a bare majority stays up, so all of it has to back the winner.
  (fault, crashed) = each(("crash s1", 1), ("drift s1 -100%", 0))
  text.add("at 5s {fault}\n")
  for i in 0..(servers - 1) / 2 - crashed { text.add("at 5s crash s{servers - i}\n") }

  expect elections(play(text + "at 20s resume 7", seed)).any(at => 5s < at < 20s)
}

test "followers that return don't depose a working leader, however often they're heard to ask" (
  seed: u64,
) {
  history = play(
    """
      servers 5
      duplicates 100%
      at 0s isolate s4 for 9s
      at 0s isolate s5 for 9s
      at 3s order 7 steak
      """,
    seed,
  )
  expect elections(history).all(at => at < 9s) and was_shown(history, "serve steak")
}

test "the egg is served though only a server with a stopped clock has the latest entries" {
  faults = "at 0s drift s2 -100%\nat 19s isolate s3 for 2s\nat 20s crash s1"
  history = play("{egg}\nat 5s order 1 egg\n{faults}", u64(each(0..40)))
  expect wait_for_egg(history) is some(wait) and 59s <= wait <= 75s
}

// A server that outlasts the leader, having missed this many of the leader's last ticks.
data Survivor { clock: ClockRate, missed: MissedTicks }
type MissedTicks = Int where 0 <= it <= 3
type Survivors = List<Survivor> where 1 <= it.size <= 4

fn Rig.time_goes_on_within(edit self, limit: Duration) -> Bool {
  deadline = @now() + limit
  goal = @agreed_time() + 1s
  while @agreed_time() < goal and @now() < deadline { @step() }
  @agreed_time() >= goal
}

test "one good clock in a majority keeps time going, whoever has the latest entries" (
  others: Survivors,
  missed_by_good_clock: MissedTicks,
  weather: Weather,
  seed: u64,
) {
  // They're a bare majority, so a leader needs every one of them.
  survivors = others + [Survivor { clock: :drifting(0), missed: missed_by_good_clock }]
  var rig = Rig.new(2 * survivors.size - 1, weather.conditions(), seed)
  ids = rig.settled_servers()
  for i, survivor in survivors { rig.strike(:server(ids[i + 1]), survivor.clock.fault()) }
  for ticks_left in reverse 1..=3 {
    for i, survivor in survivors {
      if survivor.missed == ticks_left { rig.strike(:server(ids[i + 1]), :isolate(1s)) }
    }

    rig.wait(100ms)
  }

  for id in [ids[0]] + ids[survivors.size + 1..] { rig.strike(:server(id), :crash(none)) }
  rig.wait(1s)
  for _ in 0..3 { expect rig.time_goes_on_within(1m) }
}

test "a stream of requests doesn't keep a leader whose clock has stopped" {
  var text = "servers 2\n{egg}\nat 5s order 1 egg\nat 10s drift leader -100%\n"
  for halves in 20..240 { text.add("at {halves * 500}ms cancel 8\n") }
  expect wait_for_egg(play(text, u64(each(0..10)))) is some(wait) and 59s <= wait <= 75s
}

type Laps = Int where 1 <= it <= 150
type FewClocks = List<ClockRate> where it.size <= 3

test "one good clock in a majority keeps time going, whatever the leader's does and staff ask" (
  leaders_clock: ClockRate,
  others: FewClocks,
  laps_per_request: Laps,
  weather: Weather,
  seed: u64,
) {
  // The leader, these others and the good clock are a bare majority.
  var rig = Rig.new(2 * others.size + 3, weather.conditions(), seed)
  ids = rig.settled_servers()
  for i, clock in [leaders_clock] + others { rig.strike(:server(ids[i]), clock.fault()) }
  for id in ids[others.size + 2..] { rig.strike(:server(id), :crash(none)) }

  goal = rig.agreed_time() + 1s
  deadline = rig.now() + 1m
  while rig.agreed_time() < goal and rig.now() < deadline {
    rig.ask("8", :control(:cancel, none))
    rig.wait(laps_per_request * stopwatch.reading_interval)
  }

  expect rig.agreed_time() >= goal
}
