import ./parser
import ./prompts { Prompt }
import ./report
import ./requests { Control }

const menu = """
  step steak sear 8s
  step steak sauce 3s
  step steak rest 6s after sear sauce
  step salad toss 4s
  """

fn play(text: Str, seed: u64 = 1) -> History { run(parser.parse("{menu}\n{text}"), seed) }

fn shown(history: History) -> List<(Duration, Prompt)> {
  history.events.filter_map(event => if event.sight is :prompt(prompt) {
    (event.at, prompt)
  } else {
    none
  })
}

// Returns each prompt with its agreed time since the first.
fn agreed_timeline(history: History) -> List<Text> {
  all = shown(history)
  all.map(((_, prompt)) => "{prompt.at - all[0].1.at} {prompt.wording()}")
}

fn was_shown(history: History, wording: Str) -> Bool {
  shown(history).any(((_, prompt)) => prompt.wording() == wording)
}

test "crashes, isolation and wild clocks don't change a table's agreed timeline" (seed: u64) {
  calm = play("at 3s order 7 steak salad", seed)
  stormy = play(
    """
      loss 10%
      duplicates 10%
      at 0s skew s1 +3h
      at 0s skew s2 -11h
      at 0s drift s3 +20%
      at 3s order 7 steak salad
      at 6s crash leader for 4s
      at 11s skew leader +1h
      at 12s isolate leader for 5s
      at 19s crash s1 for 2s
      at 19s crash s2 for 1s
      at 19s crash s3 for 30s
      """,
    seed,
  )
  expect agreed_timeline(calm).last() == "14s serve steak, salad"
  expect agreed_timeline(stormy) == agreed_timeline(calm)
  expect stormy.ended_at > calm.ended_at and stormy.ending is :finished
}

test "a race between cancellation and expiry can go either way, but never both" {
  var wins = 0
  for seed in 0..40 {
    history = play("delay 1ms 90ms\nat 5s order 7 salad\nat 8950ms cancel 7", u64(seed))
    was_dropped = was_shown(history, "salad: drop toss")
    expect was_dropped != was_shown(history, "salad: finish toss")
    if was_dropped { wins += 1 }
  }

  expect 0 < wins < 40
}

test "a seed repeats its history" {
  text = "loss 20%\nat 0s order 7 steak\nat 5s crash leader"
  expect play(text, 1) == play(text, 1) and play(text, 1) != play(text, 2)
}

test "the simulation waits out a long outage, but gives up on one with no end" {
  crashes = "at 3s order 7 steak\nat 5s crash s1\nat 5s crash s2"
  expect was_shown(play("{crashes} for 10m"), "serve steak")
  expect play(crashes).ending is :stalled
  expect play("servers 1\nloss 100%\nat 0s order 7 steak").ending is :stalled
}

test "a long step or a dish that stays paused isn't a stall" {
  expect was_shown(play("servers 1\nstep stew simmer 10m\nat 0s order 7 stew"), "serve stew")
  history = play("at 3s order 7 steak\nat 4s pause 7")
  expect history.ending is :finished and history.ended_at < 5s
}

test "a fault misses if it's for the leader and there's none" {
  expect play("at 0s crash leader").events
    == [Event { at: 0s, sight: :incident(:missed(:crash(none))) }]
}

type TableNumber = Int where 1 <= it <= 2
type Dish = steak | salad
type Wish = order(Dish) | control(Control, Dish?)
type Tenths = Int where 0 <= it <= 300
type Wishes = List<(Tenths, TableNumber, Wish)> where it.size <= 12
type Servers = Int where 1 <= it <= 5
type Loss = Int where 0 <= it <= 30

fn service(wishes: Wishes) -> Text {
  var text = "at 0s order 1 steak salad\nat 5s order 2 steak steak\n"
  for (tenths, table_number, wish) in wishes {
    text.add(match wish {
      :order(dish) => "at {tenths}00ms order {table_number} {dish.name}\n"
      :control(control, dish) =>
        "at {tenths}00ms {control.name} {table_number} {dish?.name else ""}\n"
    })
  }

  text + "at 31s resume 1\nat 31s resume 2\n"
}

// A cook who follows the screen with a true stopwatch, and knows only the menu.
fn check_as_a_cook(history: History) {
  var on_heat = Map<Int, Duration>(), ended = Set<Int>(), finished = Set<Int>(), agreed = 0s
  for (at, prompt) in shown(history) {
    expect agreed <= prompt.at <= at + at / 50
    agreed = prompt.at
    :timer(id, change, task) = prompt.news else continue
    expect not ended.has(id)
    if change is :started {
      expect not on_heat.has(id)

      // A steak's timers are numbered in the menu's order.
      if task.step == "rest" { expect finished.has(id - 1) and finished.has(id - 2) }
    }

    match change {
      :held | :blocked => {}
      :started | :resumed => on_heat.get_or_insert(id, 0s) -= at
      :paused => on_heat.get_or_insert(id, 0s) += at
      :canceled => ended.add(id)
      :expired => {
        ended.add(id)
        finished.add(id)

        // Each time that a step is put on the heat, the leader may be a backlog and a tick ahead.
        spells = shown(history)
          .count(((_, told)) => told.news is :timer(timer, :started | :resumed, _) and timer == id)
        expect on_heat.get(id) is some(time)
          and time + at >= task.length - task.length / 50 - spells * 1100ms
      }
    }
  }

  expect on_heat.all((id, _) => ended.has(id))
}

test "under chaos, servers agree, every request is answered, and no step is cut short" (
  wishes: Wishes,
  servers: Servers,
  loss: Loss,
  seed: u64,
) {
  text =
    "{menu}\nservers {servers}\nloss {loss}%\nduplicates 10%\ndelay 1ms 150ms\n{service(wishes)}"
  history = run(parser.parse(text), seed, 3s)
  expect history.ending is :finished
  answers = shown(history).filter_map(((_, prompt)) => prompt.answers())
  expect answers == List.filled_by(wishes.size + 4, number => Size(number))
  check_as_a_cook(history)
}

const menu_with_stations = """
  station grill 2
  station counter 1
  step steak sear 8s on grill
  step steak sauce 3s on counter
  step steak rest 6s after sear sauce
  step salad toss 4s on counter
  """

// A cook who follows the screen is never told to start a step where there's no room for it.
fn check_places(history: History) {
  places = Map.of_pairs([("sear", "grill"), ("sauce", "counter"), ("toss", "counter")])
  var cooking = Map<Int, Text>()
  for (_, prompt) in shown(history) {
    :timer(id, change, task) = prompt.news else continue
    station = places.get(task.step) else continue
    is_full = cooking.count((_, other) => other == station)
      == if station == "grill" { 2 } else { 1 }
    match change {
      :started => {
        expect not is_full
        cooking[id] = station
      }
      :blocked => expect is_full
      :expired | :canceled => { _ = cooking.swap_remove(id) }
      :held | :paused | :resumed => {}
    }
  }
}

test "under chaos, no station is overfilled, and every table is served in the end" (
  wishes: Wishes,
  servers: Servers,
  loss: Loss,
  seed: u64,
) {
  more = "at 6s order 3 salad steak\nat 7s order 4 salad"
  text = "{menu_with_stations}\nservers {servers}\nloss {loss}%\n{service(wishes)}{more}"
  history = run(parser.parse(text), seed, 3s)
  expect history.ending is :finished and not report.write(history).contains("wasn't served")
  check_as_a_cook(history)
  check_places(history)
}

type QueuedTable = Int where 1 <= it <= 5
type Rushes = List<QueuedTable> where it.size <= 6

test "under chaos, each rush is answered once, and rushed tables are served first, in turn" (
  rushes: Rushes,
  servers: Servers,
  loss: Loss,
  seed: u64,
) {
  // The stock keeps every salad queued until all the servers have restarted. By then the first
  // rushes are usually in a checkpoint, and the last only in the log.
  var text = "{menu_with_stations}\nstep stock simmer 10h on counter\n"
  text.add("servers {servers}\nloss {loss}%\nduplicates 30%\nat 0s order 0 stock\n")
  for number in 1..=5 { text.add("at {number}s order {number} salad\n") }
  for i, number in rushes { text.add("at {10 + i * 20}s rush {number}\n") }
  for number in 1..=servers { text.add("at 112s crash s{number} for 1s\n") }
  history = run(parser.parse(text + "at 2m cancel 0"), seed, 10s)
  expect history.ending is :finished

  rushed = rushes.map(number => "{number}")
  expect tables_told(history, "rushed salad") == rushed
  expect tables_told(history, "serve salad") == Set.of(rushed + ["1", "2", "3", "4", "5"]).keys()
}

fn tables_told(history: History, wording: Str) -> List<Text> {
  shown(history)
    .filter(((_, prompt)) => prompt.wording() == wording)
    .map(((_, prompt)) => "{prompt.table_name()}")
}

test "a lone server that's cut off still prompts on time" {
  check_as_a_cook(play("servers 1\nat 3s order 7 steak\nat 4s isolate s1 for 20s"))
}

fn World.wait(edit self, time: Duration) {
  end = @now + time
  while @now < end { @step() }
}

fn World.log_size(self, id: ServerId) -> Int {
  (@machines[id].server() else panic("it's on")).node.saved.log.size
}

test "an isolated server neither hears nor is heard" {
  var world = World.new(3, Conditions {}, seed: 1)
  world.wait(3s)
  leader = world.leader() else panic("there's a leader by now")
  follower = (leader + 1) % 3
  world.strike(:server(follower), :isolate(none))
  heard = world.log_size(follower)
  world.wait(2s)
  expect world.log_size(follower) == heard and world.log_size(leader) > heard

  world.strike(:leader, :isolate(none))
  world.wait(20ms)  // What it had already sent still arrives.
  heard_by_other = world.log_size((leader + 2) % 3)
  world.wait(2s)
  expect world.log_size((leader + 2) % 3) == heard_by_other
}

test "what a server rebuilds after a restart is compared with what the cooks were shown" {
  var world = World.new(1, Conditions {}, seed: 1)
  world.terminal.ask(0s, "7", :control(:pause, none))
  world.wait(70s)
  expect world.screen.shown.size == 1

  // The screen is made to have shown something else, and to believe that the server did too.
  world.screen = Screen.new(1)
  world.screen.report(0, [Prompt { at: 0s, news: :notice(:ready("7", [])) }])
  world.wait(1s)
  world.strike(:leader, :crash(1s))
  expect world.wait(2s) fails screen.Disagreement { server: 0, position: 0 }
}

type Jump = Int where 81 <= it <= 86_400_000
type Round = Int where 0 <= it <= 15
type Jumps = List<(Round, Bool, Jump)> where it.size <= 12

test "however a leader's clock is set, agreed time never gets ahead of true time" (
  jumps: Jumps,
  seed: u64,
) {
  var text = "at 0s order 7 steak\nat 8s crash leader for 2s\n"
  for i, (round, is_forward, ms) in jumps {
    // Each falls in a lap of its own, since two in one could cancel out to a small one.
    text.add(
      "at {round * 1200 + i * 100}ms skew leader {if is_forward { "+" } else { "-" }}{ms}ms\n"
    )
  }

  history = play(text, seed)
  expect was_shown(history, "serve steak") and history.agreed_time < history.ended_at
  check_as_a_cook(history)
}

test "a stopped clock doesn't keep a server with a good one from being elected" {
  order = "at 3s order 7 steak"
  expect was_shown(play("{order}\nat 0s drift s2 -100%\nat 5s crash leader"), "serve steak")
  expect was_shown(play("servers 2\n{order}\nat 5s drift leader -100%"), "serve steak")
}

type Drifts = List<scenario.Drift> where 1 <= it.size <= 4

// Returns the true times at which leaders were elected.
fn elections(history: History) -> List<Duration> {
  history.events.filter_map(event => if event.sight is :incident(:elected(_, _, _)) {
    event.at
  } else {
    none
  })
}

test "one good clock in a majority soon replaces a leader, however the other clocks run" (
  drifts: Drifts,
  seed: u64,
) {
  // s1 leads first, since the other clocks are stopped until then. s2 has the good clock.
  servers = drifts.size + 2
  var text = "servers {servers}\nat 3s order 7 salad\nat 3s drift s2 0%\n"
  for number in 2..=servers { text.add("at 0s drift s{number} -100%\n") }
  for i, drift in drifts { text.add("at 4s drift s{i + 3} {F64(drift) / 1e4}%\n") }

  // Only a bare majority stays up, so all of it has to back the winner.
  (fault, crashed) = each(("crash s1", 1), ("drift s1 -100%", 0))
  text.add("at 5s {fault}\n")
  for i in 0..(servers - 1) / 2 - crashed { text.add("at 5s crash s{servers - i}\n") }

  expect elections(play(text + "at 20s resume 7", seed)).any(at => 5s < at < 20s)
}

test "followers that return don't depose a working leader, however often they're heard to ask" (
  seed: u64,
) {
  history = play(
    """
      servers 5
      duplicates 100%
      at 0s isolate s4 for 9s
      at 0s isolate s5 for 9s
      at 3s order 7 steak
      """,
    seed,
  )
  expect elections(history).all(at => at < 9s) and was_shown(history, "serve steak")
}

test "a run whose work is done doesn't wait for a server that can't catch up" {
  crashes = "at 9s crash s1 for 1h\nat 9s crash s2\nat 9s crash s3 for 1s\nat 11s skew s3 1h"
  expect play("at 3s order 7 salad\n{crashes}").ended_at <= 21s
}

type Minutes = Int where 0 <= it <= 20
type Trouble = crash(Minutes?) | isolate(Minutes?) | stop_clock
type Troubles = List<Trouble> where it.size <= 4

test "a run ends within 10s of its work and its last line, whatever state the servers are in" (
  troubles: Troubles,
  seed: u64,
) {
  var plan = parser.parse("{menu}\nservers {troubles.size + 1}\nat 3s order 7 salad")
  for id, trouble in troubles {
    fault: Fault = match trouble {
      :crash(minutes) => :crash(minutes.map(count => count * 1m))
      :isolate(minutes) => :isolate(minutes.map(count => count * 1m))
      :stop_clock => :drift(-1_000_000)
    }

    plan.cues.push(Cue { at: 19s, happening: :fault(:server(id), fault) })
  }

  // The last server restarts, and so has to catch up.
  plan.cues.push(Cue { at: 19s, happening: :fault(:server(troubles.size), :crash(0s)) })
  plan.cues.push(Cue { at: 20s, happening: :fault(:leader, :skew(1h)) })
  history = run(plan, seed)
  expect was_shown(history, "serve salad") and history.ending is :finished
  expect 20s <= history.ended_at <= 30s
}

test "a skew that no clock could show is refused" {
  expect play("servers 1\nat 0s skew s1 +20000y\nat 3s order 7 salad") fails parser.BadLine { .. }
}

type Centuries = Int where -300 <= it <= 300
type Skews = List<Centuries> where it.size <= 4

test "no skews that are accepted keep a clock from running" (skews: Skews) {
  lines = skews.map(centuries => "at 0s skew s1 {centuries * 100}y\n").join("")
  history = play("servers 1\n{lines}at 3s order 7 salad") catch parser.BadLine(_) {
    expect skews.sum(centuries => centuries.abs()) > 100
    return
  }

  expect agreed_timeline(history).last() == "4s serve salad"
}

// Returns how long the cooks had a step on the heat, if it was never paused.
fn true_length(history: History, id: Int) -> Duration {
  times = shown(history).filter_map(((at, prompt)) => {
    if prompt.news is :timer(timer, :started | :expired, _) and timer == id { at } else { none }
  })

  times[1] - times[0]
}

test "on a slow network, one table's requests don't make another's timer late" {
  requests = "at 21s cancel 8\nat 22s cancel 8\nat 23s cancel 8\nat 24s cancel 8"
  expect true_length(play("delay 400ms 400ms\nat 20s order 7 steak\n{requests}"), 0) <= 8s
}

// In milliseconds.
type DelayUpTo<longest> = Int where 0 <= it <= longest
type Percent = Int where 0 <= it <= 100

test "with a steady leader and round trips of up to 0.8s, requests cost no agreed time" (
  delay: DelayUpTo<400>,
  duplicates: Percent,
  request_times: List<Tenths>,
  seed: u64,
) {
  var text = "delay {delay}ms {delay}ms\nduplicates {duplicates}%\nstep stew simmer 30s\n"
  text.add("at 1m order 7 stew\n")
  for tenths in request_times { text.add("at {600 + tenths}00ms cancel 8\n") }
  expect true_length(play(text, seed), 0) <= 30s
}

const egg = "step egg boil 60s"

// How long after its order the egg was served.
fn wait_for_egg(history: History) -> Duration? {
  (served, _) = try shown(history).first_where(((_, prompt)) => prompt.wording() == "serve egg")
  served - history.requests_made_at[0]
}

test "the egg is served though only a server with a stopped clock has the latest entries" {
  faults = "at 0s drift s2 -100%\nat 19s isolate s3 for 2s\nat 20s crash s1"
  history = play("{egg}\nat 5s order 1 egg\n{faults}", u64(each(0..40)))
  expect wait_for_egg(history) is some(wait) and 59s <= wait <= 75s
}

type ClockRate = stopped | drifting(scenario.Drift)

fn ClockRate.fault(self) -> Fault {
  match self {
    :stopped => :drift(-1_000_000)
    :drifting(drift) => :drift(drift)
  }
}

// A server that outlasts the leader, having missed this many of the leader's last ticks.
data Survivor { clock: ClockRate, missed: MissedTicks }
type MissedTicks = Int where 0 <= it <= 3
type Survivors = List<Survivor> where 1 <= it.size <= 4
type Weather = usual | even_delays | lossy

fn Weather.conditions(self) -> Conditions {
  match self {
    :usual => Conditions {}
    :even_delays => Conditions { shortest_delay: 10ms }  // Nothing here breaks a tie.
    :lossy => Conditions { loss: 0.05, duplicates: 0.2 }
  }
}

// The network changes under servers that stay set up for the old one, as they can't measure it.
// Packets that are on their way are lost.
fn World.change_network(edit self, conditions: Conditions, seed: u64) {
  @network = Network.new<Packet>(conditions, seed)
}

// Returns the leader and then its followers, once they've settled down.
fn World.settled_servers(edit self) -> List<ServerId> {
  while @agreed_time < 1s { @step() }
  leader = @leader() else panic("agreed time needs a leader")
  List.filled_by(@machines.size, i => (leader + i) % @machines.size)
}

fn World.time_goes_on_within(edit self, limit: Duration) -> Bool {
  deadline = @now + limit
  goal = @agreed_time + 1s
  while @agreed_time < goal and @now < deadline { @step() }
  @agreed_time >= goal
}

test "one good clock in a majority keeps time going, whoever has the latest entries" (
  others: Survivors,
  missed_by_good_clock: MissedTicks,
  weather: Weather,
  seed: u64,
) {
  // They're a bare majority, so a leader needs every one of them.
  survivors = others + [Survivor { clock: :drifting(0), missed: missed_by_good_clock }]
  var world = World.new(2 * survivors.size - 1, weather.conditions(), seed)
  ids = world.settled_servers()
  for i, survivor in survivors { world.strike(:server(ids[i + 1]), survivor.clock.fault()) }
  for ticks_left in reverse 1..=3 {
    for i, survivor in survivors {
      if survivor.missed == ticks_left { world.strike(:server(ids[i + 1]), :isolate(1s)) }
    }

    world.wait(100ms)
  }

  for id in [ids[0]] + ids[survivors.size + 1..] { world.strike(:server(id), :crash(none)) }
  world.wait(1s)
  for _ in 0..3 { expect world.time_goes_on_within(1m) }
}

test "an egg boils for about a minute, however the leader's clock runs" {
  drift = each("+100%", "-90%", "-100%")
  history = play("{egg}\nat 4s drift leader {drift}\nat 5s order 1 egg", u64(each(0..20)))
  expect (true_length(history, 0) - 60s).abs() <= 5600ms
}

fn World.lag(self) -> Duration { @now - @agreed_time }

type Seat = Int where 0 <= it <= 8
type Seconds = Int where 0 <= it <= 30
type ThreeOrMore = Int where 3 <= it <= 9

// The leader's clock is set to a new rate, or else a given server's is. That lasts `held` or more.
data RateChange { seat: Seat?, clock: ClockRate, held: Seconds }
type RateChanges = List<RateChange> where 1 <= it.size <= 5

// Checks that no step could be early by more than 1% plus 5s for each change, nor that late.
fn World.check_majority_sets_pace(edit self, changes: [RateChange], may_be_late: Bool = false) {
  servers = @machines.size
  var bad_clocks = List<ServerId>(), lines = 0
  _ = @settled_servers()
  start = @now
  var least_lag = @lag(), most_lag = @lag()
  for i, change in changes {
    id = change.seat.map(seat => seat % servers) else @leader() else 0
    bad_clocks.retain(other => other != id)
    bad_clocks.push(id)

    // The clock that has been bad the longest is mended, if the good ones would lose their
    // majority.
    if 2 * bad_clocks.size >= servers {
      @strike(:server(bad_clocks.remove(0)), :drift(0))
      lines += 1
    }

    @strike(:server(id), change.clock.fault())
    lines += 1

    // A step could begin and end at any two of these moments.
    end = @now + change.held * 1s + (if i == changes.size - 1 { 3m } else { 0s })
    while @now < end {
      @step()
      least_lag = min(least_lag, @lag())
      most_lag = max(most_lag, @lag())
      allowed = (@now - start) / 100 + lines * 5s
      expect most_lag - @lag() <= allowed
      expect may_be_late or @lag() - least_lag <= allowed
    }
  }
}

test "agreed time keeps the pace of a majority's good clocks, however the others run" (
  servers: ThreeOrMore,
  changes: RateChanges,
  seed: u64,
) {
  var world = World.new(servers, Conditions {}, seed)
  world.check_majority_sets_pace(changes)
}

type Haste = Int where 1 <= it <= 1_000_000

fn delays_between(one: Int, other: Int) -> Conditions {
  Conditions { shortest_delay: min(one, other) * 1ms, longest_delay: max(one, other) * 1ms }
}

// The shortest delay stops at 800ms, as a network that's much slower elects nobody.
test "with delays of up to 1s, no minority's clocks make a step early" (
  servers: ThreeOrMore,
  delays: (DelayUpTo<800>, DelayUpTo<1000>),
  changes: RateChanges,
  seed: u64,
) {
  var world = World.new(servers, delays_between(delays.0, delays.1), seed)
  world.check_majority_sets_pace(changes, may_be_late: true)
}

test "with delays of up to 800ms, a fast leader makes no step early or late" (
  servers: ThreeOrMore,
  delays: (DelayUpTo<800>, DelayUpTo<800>),
  drift: Haste,
  seed: u64,
) {
  var world = World.new(servers, delays_between(delays.0, delays.1), seed)
  world.check_majority_sets_pace([RateChange { seat: none, clock: :drifting(drift), held: 0 }])
}

test "a drift of a few percent doesn't add up over a long step" {
  drift = each("+2%", "-2%")
  history = play("step stew simmer 20m\nat 4s drift leader {drift}\nat 5s order 1 stew")
  expect (true_length(history, 0) - 20m).abs() <= 17s
}

test "on an uneven network, a fast leader neither takes the lamb off early nor leaves it on" {
  (delays, drift) = each(("2ms 500ms", "+100%"), ("2ms 800ms", "+100%"), ("2ms 1s", "+30%"))
  faults = "at 30s drift leader {drift}\nat 40s order 1 lamb"
  history = play("delay {delays}\nstep lamb roast 1h\n{faults}", u64(each(1..=3)))
  expect (true_length(history, 0) - 1h).abs() <= 36s + 5s
}

test "a network that's always slow doesn't overcook an egg, even once every server has restarted" {
  restarts = "at 1m crash s1 for 0s\nat 1m crash s2 for 0s\nat 1m crash s3 for 0s"
  faults = "{each("", restarts)}\nat 10m drift leader {each("0%", "+100%")}"
  history = play("delay 800ms 800ms\n{egg}\n{faults}\nat 11m order 1 egg")
  expect (true_length(history, 0) - 60s).abs() <= 600ms
}

test "on a bad network too, agreed time keeps the majority's pace" (clock: ClockRate, seed: u64) {
  var world = World.new(3, Weather.lossy.conditions(), seed)
  world.strike(:server(world.settled_servers()[0]), clock.fault())
  lag = world.lag()
  world.wait(3m)
  expect (world.lag() - lag).abs() <= 7s
}

test "followers that have restarted still correct their leader" {
  faults =
    "at 2m crash s1 for 5s\nat 3m crash s2 for 5s\nat 4m crash s3 for 5s\nat 5m drift leader +100%"
  history = play("{egg}\n{faults}\nat 5m order 1 egg", u64(each(0..5)))
  expect (true_length(history, 0) - 60s).abs() <= 1s
}

test "a leader whose clock keeps being set forward a little is corrected too" {
  var text = "{egg}\nat 5s order 1 egg\n"
  for lap in 300..1500 { text.add("at {lap * 20}ms skew leader +80ms\n") }
  expect (true_length(play(text), 0) - 60s).abs() <= 1s
}

type Outages = List<(Bool, Tenths)> where it.size <= 8

test "with no drift, uneven delays and followers' outages never change a leader's pace" (
  outages: Outages,
  seed: u64,
) {
  var world = World.new(3, Conditions {}, seed)
  ids = world.settled_servers()

  // It only turns uneven now, so that the test begins with a settled leader. Servers that were set
  // up for it would have no more room in their backlog than these.
  uneven = Conditions { shortest_delay: 0s, longest_delay: 300ms, duplicates: 0.2 }
  world.change_network(uneven, seed)

  // The leader's log has a tick for each 100ms, whenever those are committed.
  start = world.now
  logged = world.log_size(ids[0])
  for i, (is_crash, tenths) in outages {
    length = tenths * 100ms
    world.strike(:server(ids[1 + i % 2]), if is_crash { :crash(length) } else { :isolate(length) })
    world.wait(length + 5s)
    expect world.log_size(ids[0]) - logged == (world.now - start) / 100ms
  }
}

test "a bare majority keeps time, however long some of it was away" (
  servers: ThreeOrMore,
  first_away: Seat,
  is_crash: Bool,
  outage: Minutes,
  delay: DelayUpTo<150>,
  seed: u64,
) {
  var world = World.new(servers, Conditions {}, seed)
  ids = world.settled_servers()

  // The servers aren't told of the slower network, so they have to keep time with no more room in
  // their backlog than the usual one gives them.
  world.change_network(delays_between(delay, delay), seed)

  // One minority fails just as another returns. Either may have the leader.
  minority = (servers - 1) / 2
  away = List.filled_by(2 * minority, i => ids[(first_away + i) % servers])
  length = outage * 1m
  for id in away[..minority] {
    world.strike(:server(id), if is_crash { :crash(length) } else { :isolate(length) })
  }

  world.wait(length)
  for id in away[minority..] { world.strike(:server(id), :crash(none)) }

  // An election's time isn't made up, so this counts from when there's a leader.
  while world.leader() is none { world.step() }
  lag = world.lag()
  world.wait(10s)
  expect world.lag() - lag <= 2s
}

type BadClocks = List<ClockRate> where 1 <= it.size <= 4

test "a minority's bad clocks cost a good leader nothing, even if they're most of its followers" (
  clocks: BadClocks,
  are_others_up: Bool,
  seed: u64,
) {
  var world = World.new(2 * clocks.size + 1, Conditions {}, seed)
  ids = world.settled_servers()
  for i, clock in clocks { world.strike(:server(ids[i + 1]), clock.fault()) }
  if not are_others_up {
    for id in ids[clocks.size + 1..] { world.strike(:server(id), :crash(none)) }
  }

  lag = world.lag()
  for _ in 0..30 {
    world.wait(1s)
    expect (world.lag() - lag).abs() <= 100ms
  }
}

test "a stream of requests doesn't keep a leader whose clock has stopped" {
  var text = "servers 2\n{egg}\nat 5s order 1 egg\nat 10s drift leader -100%\n"
  for halves in 20..240 { text.add("at {halves * 500}ms cancel 8\n") }
  expect wait_for_egg(play(text, u64(each(0..10)))) is some(wait) and 59s <= wait <= 75s
}

type Laps = Int where 1 <= it <= 150
type FewClocks = List<ClockRate> where it.size <= 3

test "one good clock in a majority keeps time going, whatever the leader's does and staff ask" (
  leaders_clock: ClockRate,
  others: FewClocks,
  laps_per_request: Laps,
  weather: Weather,
  seed: u64,
) {
  // The leader, these others and the good clock are a bare majority.
  var world = World.new(2 * others.size + 3, weather.conditions(), seed)
  ids = world.settled_servers()
  for i, clock in [leaders_clock] + others { world.strike(:server(ids[i]), clock.fault()) }
  for id in ids[others.size + 2..] { world.strike(:server(id), :crash(none)) }

  goal = world.agreed_time + 1s
  deadline = world.now + 1m
  while world.agreed_time < goal and world.now < deadline {
    world.terminal.ask(world.now, "8", :control(:cancel, none))
    world.wait(laps_per_request * stopwatch.reading_interval)
  }

  expect world.agreed_time >= goal
}

// No simulated time passes on the way, so the servers have their first election then.
fn World.shortly_before_the_limit(time_left: Duration) -> World {
  var world = World.new(3, Conditions {}, seed: 1)
  world.next_wake = longest_run - time_left
  _ = world.settled_servers()
  world
}

fn World.order_stew(edit self) {
  @play(Cue {
    at: @now,
    happening: parser.parse("step stew simmer 1h\nat 0s order 7 stew").cues[0].happening,
  })
}

test "a run with work left gives up at the limit, and blames the servers only if they were stuck" {
  (outage_starts, ending) = each((0s, Ending.stalled), (4m, Ending.out_of_time))
  var world = World.shortly_before_the_limit(6m)
  world.order_stew()
  world.wait(outage_starts + 1s)
  for id in 0..2 {
    world.play(Cue { at: world.now, happening: :fault(:server(id), :crash(1h)) })
  }

  expect world.finish() == ending and world.now == 240h
}

test "servers that were idle until just before the limit weren't stuck" {
  var world = World.shortly_before_the_limit(6m)
  world.wait(longest_run - world.now)
  world.order_stew()
  expect world.finish() == :out_of_time and world.now == 240h
}

test "followers get no time to catch up past the limit" {
  var world = World.shortly_before_the_limit(5s)
  world.terminal.ask(world.now, "7", :control(:pause, none))
  world.wait(1s)
  for id in 0..2 { world.strike(:server(id), :crash(none)) }
  world.strike(:server(2), :crash(0s))
  world.wait(1s)
  expect world.finish() == :finished and world.now == 240h
}
