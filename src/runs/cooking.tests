// Whatever befalls the servers, the cooks are told the same things, and nothing comes off early.
import /src/history { History }
import /src/parser
import /src/report
import /src/requests { Control }
import /src/simulation { run }
import ./helpers { Tenths, agreed_timeline, menu, play, shown, was_shown }

test "crashes, isolation and wild clocks don't change a table's agreed timeline" (seed: u64) {
  calm = play("at 3s order 7 steak salad", seed)
  stormy = play(
    """
      loss 10%
      duplicates 10%
      at 0s skew s1 +3h
      at 0s skew s2 -11h
      at 0s drift s3 +20%
      at 3s order 7 steak salad
      at 6s crash leader for 4s
      at 11s skew leader +1h
      at 12s isolate leader for 5s
      at 19s crash s1 for 2s
      at 19s crash s2 for 1s
      at 19s crash s3 for 30s
      """,
    seed,
  )
  expect agreed_timeline(calm).last() == "14s serve steak, salad"
  expect agreed_timeline(stormy) == agreed_timeline(calm)
  expect stormy.ended_at > calm.ended_at and stormy.ending is :finished
}

test "a race between cancellation and expiry can go either way, but never both" {
  var wins = 0
  for seed in 0..40 {
    history = play("delay 1ms 90ms\nat 5s order 7 salad\nat 8950ms cancel 7", u64(seed))
    was_dropped = was_shown(history, "salad: drop toss")
    expect was_dropped != was_shown(history, "salad: finish toss")
    if was_dropped { wins += 1 }
  }

  expect 0 < wins < 40
}

type TableNumber = Int where 1 <= it <= 2
type Dish = steak | salad
type Wish = order(Dish) | control(Control, Dish?)
type Wishes = List<(Tenths, TableNumber, Wish)> where it.size <= 12
type Servers = Int where 1 <= it <= 5
type Loss = Int where 0 <= it <= 30

fn service(wishes: Wishes) -> Text {
  var text = "at 0s order 1 steak salad\nat 5s order 2 steak steak\n"
  for (tenths, table_number, wish) in wishes {
    text.add(match wish {
      :order(dish) => "at {tenths}00ms order {table_number} {dish.name}\n"
      :control(control, dish) =>
        "at {tenths}00ms {control.name} {table_number} {dish?.name else ""}\n"
    })
  }

  text + "at 31s resume 1\nat 31s resume 2\n"
}

// A cook who follows the screen with a true stopwatch, and knows only the menu.
fn check_as_a_cook(history: History) {
  var on_heat = Map<Int, Duration>(), ended = Set<Int>(), finished = Set<Int>(), agreed = 0s
  for (at, prompt) in shown(history) {
    expect agreed <= prompt.at <= at + at / 50
    agreed = prompt.at
    :timer(id, change, task) = prompt.news else continue
    expect not ended.has(id)
    if change is :started {
      expect not on_heat.has(id)

      // A steak's timers are numbered in the menu's order.
      if task.step == "rest" { expect finished.has(id - 1) and finished.has(id - 2) }
    }

    match change {
      :held | :waiting_for_place => {}
      :started | :resumed => on_heat.get_or_insert(id, 0s) -= at
      :paused => on_heat.get_or_insert(id, 0s) += at
      :canceled => ended.add(id)
      :expired => {
        ended.add(id)
        finished.add(id)

        // Each time that a step is put on the heat, the leader may be a backlog and a tick ahead.
        spells = shown(history)
          .count(((_, told)) => told.news is :timer(timer, :started | :resumed, _) and timer == id)
        expect on_heat.get(id) is some(time)
          and time + at >= task.length - task.length / 50 - spells * 1100ms
      }
    }
  }

  expect on_heat.all((id, _) => ended.has(id))
}

test "under chaos, servers agree, every request is answered, and no step is cut short" (
  wishes: Wishes,
  servers: Servers,
  loss: Loss,
  seed: u64,
) {
  text =
    "{menu}\nservers {servers}\nloss {loss}%\nduplicates 10%\ndelay 1ms 150ms\n{service(wishes)}"
  history = run(parser.parse(text), seed, 3s)
  expect history.ending is :finished
  answers = shown(history).filter_map(((_, prompt)) => prompt.answers())
  expect answers == List.filled_by(wishes.size + 4, number => Size(number))
  check_as_a_cook(history)
}

const menu_with_stations = """
  station grill 2
  station counter 1
  step steak sear 8s on grill
  step steak sauce 3s on counter
  step steak rest 6s after sear sauce
  step salad toss 4s on counter
  """

// A cook who follows the screen is never told to start a step where there's no room for it.
fn check_places(history: History) {
  places = Map.of_pairs([("sear", "grill"), ("sauce", "counter"), ("toss", "counter")])
  var cooking = Map<Int, Text>()
  for (_, prompt) in shown(history) {
    :timer(id, change, task) = prompt.news else continue
    station = places.get(task.step) else continue
    is_full = cooking.count((_, other) => other == station)
      == if station == "grill" { 2 } else { 1 }
    match change {
      :started => {
        expect not is_full
        cooking[id] = station
      }
      :waiting_for_place => expect is_full
      :expired | :canceled => { _ = cooking.swap_remove(id) }
      :held | :paused | :resumed => {}
    }
  }
}

test "under chaos, no station is overfilled, and every table is served in the end" (
  wishes: Wishes,
  servers: Servers,
  loss: Loss,
  seed: u64,
) {
  more = "at 6s order 3 salad steak\nat 7s order 4 salad"
  text = "{menu_with_stations}\nservers {servers}\nloss {loss}%\n{service(wishes)}{more}"
  history = run(parser.parse(text), seed, 3s)
  expect history.ending is :finished and not report.write(history).contains("wasn't served")
  check_as_a_cook(history)
  check_places(history)
}

type QueuedTable = Int where 1 <= it <= 5
type Rushes = List<QueuedTable> where it.size <= 6

test "under chaos, each rush is answered once, and rushed tables are served first, in turn" (
  rushes: Rushes,
  servers: Servers,
  loss: Loss,
  seed: u64,
) {
  // The stock keeps every salad queued until all the servers have restarted. By then the first
  // rushes are usually in a checkpoint, and the last only in the log.
  var text = "{menu_with_stations}\nstep stock simmer 10h on counter\n"
  text.add("servers {servers}\nloss {loss}%\nduplicates 30%\nat 0s order 0 stock\n")
  for number in 1..=5 { text.add("at {number}s order {number} salad\n") }
  for i, number in rushes { text.add("at {10 + i * 20}s rush {number}\n") }
  for number in 1..=servers { text.add("at 112s crash s{number} for 1s\n") }
  history = run(parser.parse(text + "at 2m cancel 0"), seed, 10s)
  expect history.ending is :finished

  rushed = rushes.map(number => "{number}")
  expect tables_told(history, "rushed salad") == rushed
  expect tables_told(history, "serve salad") == Set.of(rushed + ["1", "2", "3", "4", "5"]).keys()
}

fn tables_told(history: History, wording: Str) -> List<Text> {
  shown(history)
    .filter(((_, prompt)) => prompt.wording() == wording)
    .map(((_, prompt)) => "{prompt.table_name()}")
}

test "a lone server that's cut off still prompts on time" {
  check_as_a_cook(play("servers 1\nat 3s order 7 steak\nat 4s isolate s1 for 20s"))
}

type Jump = Int where 81 <= it <= 86_400_000
type Round = Int where 0 <= it <= 15
type Jumps = List<(Round, Bool, Jump)> where it.size <= 12

test "however a leader's clock is set, agreed time never gets ahead of true time" (
  jumps: Jumps,
  seed: u64,
) {
  var text = "at 0s order 7 steak\nat 8s crash leader for 2s\n"
  for i, (round, is_forward, ms) in jumps {
    // Each falls in a lap of its own, since two in one could cancel out to a small one.
    text.add(
      "at {round * 1200 + i * 100}ms skew leader {if is_forward { "+" } else { "-" }}{ms}ms\n"
    )
  }

  history = play(text, seed)
  expect was_shown(history, "serve steak") and history.agreed_time < history.ended_at
  check_as_a_cook(history)
}
