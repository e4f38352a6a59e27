import ./prompts { Change, Task }
import ./requests { Action, Control, Recipe, Request, Station, Step }
import ./test_kitchen { TestKitchen }

fn answer(agreed: Duration, number: Size, table_name: Str = "7") -> Prompt {
  request = Request { number, table_name, action: :control(:resume, none) }
  Prompt { at: agreed, news: :notice(:accepted(Frozen.of(request), [])) }
}

// Every timer is for 60s.
fn timer(agreed: Duration, id: TimerId, change: Change) -> Prompt {
  task = Task { table_name: "7", dish: "steak", step: "sear", length: 60s }
  Prompt { at: agreed, news: :timer(id, change, task) }
}

test "an answer, and what follows from it, is late by the time since the request" {
  var judge = Judge.new([10s])
  expect judge.lateness(12s, answer(5s, 0)) == 2s
  expect judge.lateness(12s, timer(5s, 0, :started)) == 2s
}

test "a failover is charged to the prompts that it delayed, and not to later ones" {
  var judge = Judge.new([0s, 30s])
  _ = judge.lateness(0s, answer(0s, 0))
  _ = judge.lateness(0s, timer(0s, 0, :started))

  // Agreed time loses 3s here.
  _ = judge.lateness(30s, answer(27s, 1, "another table"))
  expect judge.lateness(43s, timer(40s, 1, :started)) == 3s
  expect judge.lateness(63s, timer(60s, 0, :expired)) == 3s
  expect judge.lateness(63s, timer(60s, 2, :started)) == 3s
  expect judge.lateness(103s, timer(100s, 1, :expired)) == 0s
}

test "a request that changes nothing doesn't hide a failover from the next start" {
  var judge = Judge.new([0s, 30s])
  _ = judge.lateness(0s, answer(0s, 0))
  _ = judge.lateness(0s, timer(0s, 0, :started))

  // Agreed time loses 20s here, and then someone resumes a table that isn't paused.
  _ = judge.lateness(30s, answer(10s, 1))
  expect judge.lateness(60s, timer(40s, 1, :started)) == 20s
}

test "a start counts from its table's wait, so an earlier failover isn't charged to it" {
  var judge = Judge.new([0s])
  _ = judge.lateness(0s, answer(0s, 0))
  _ = judge.lateness(0s, timer(0s, 0, :started))
  expect judge.lateness(23s, timer(20s, 1, :waiting_for_place)) == 3s
  expect judge.lateness(44s, timer(40s, 1, :started)) == 1s
}

test "a table's first start counts from its latest booking" {
  var judge = Judge.new([0s])
  _ = judge.lateness(0s, answer(0s, 0))
  expect judge.lateness(0s, Prompt { at: 0s, news: :notice(:queued("7", none)) }) == 0s
  expect judge.lateness(23s, Prompt { at: 20s, news: :notice(:queued("7", 20s)) }) == 3s
  expect judge.lateness(44s, timer(40s, 0, :started)) == 1s
}

test "a pause isn't lateness, even with an outage in it, and a fast clock is early" {
  var judge = Judge.new([0s, 20s, 500s])
  _ = judge.lateness(0s, answer(0s, 0))
  _ = judge.lateness(0s, timer(0s, 0, :started))
  _ = judge.lateness(20s, answer(20s, 1))
  _ = judge.lateness(20s, timer(20s, 0, :paused))
  _ = judge.lateness(500s, answer(100s, 2))
  _ = judge.lateness(500s, timer(100s, 0, :resumed))
  expect judge.lateness(539s, timer(140s, 0, :expired)) == -1s
}

test "serving is due when the last timer was, whichever expiry is listed first" {
  var judge = Judge.new([0s])
  _ = judge.lateness(0s, answer(0s, 0))
  _ = judge.lateness(0s, timer(0s, 0, :started))
  _ = judge.lateness(2s, timer(0s, 1, :started))
  first = each(0..2)
  _ = judge.lateness(63s, timer(60s, first, :expired))
  _ = judge.lateness(63s, timer(60s, 1 - first, :expired))
  expect judge.lateness(63s, Prompt { at: 60s, news: :notice(:ready("7", [])) }) == 1s
}

// A real kitchen, a true clock, and a judge of the kitchen's prompts.
type Shift {
  kitchen: TestKitchen = TestKitchen.new(),
  judge: Judge = Judge.new([]),
  now: Duration = 0s,
}

data Judged { prompt: Prompt, late: Duration }

// The request was made `delay` ago, and has just reached the log.
fn Shift.ask(
  edit self,
  table_name: Str,
  take action: Action,
  delay: Duration = 0s,
) -> List<Judged> {
  @judge.requests_made_at.push(@now - delay)
  @kitchen.ask(table_name, action)
  @judge_new_prompts()
}

fn Shift.pass_second(edit self) -> List<Judged> {
  @now += 1s
  @kitchen.wait(1)
  @judge_new_prompts()
}

fn Shift.stall(edit self, seconds: Int) { @now += seconds * 1s }

fn Shift.judge_new_prompts(edit self) -> List<Judged> {
  @kitchen.take_prompts().map(prompt => Judged { prompt, late: @judge.lateness(@now, prompt) })
}

// `lost` is how long agreed time has stood still since the last start.
fn check_late_starts(all: [Judged], edit lost: Duration) {
  starts = all.filter(judged => judged.prompt.news is :timer(_, :started, _))
  for start in starts { expect start.late == lost }
  if not starts.is_empty() { lost = 0s }
}

fn dish(name: Str, length: Duration) -> Recipe {
  Recipe { name, steps: [Step { name: "cook", length }] }
}

type Seconds = Int where 1 <= it <= 30
type Holds = List<Seconds> where 1 <= it.size <= 4
type Move = wait(Seconds) | outage(Seconds) | order_garnish | control_garnish(Control) | resume_all
type Moves = List<Move> where it.size <= 20

test "a start is late by the time lost since the one before, whatever else the table asks" (
  holds: Holds,
  moves: Moves,
) {
  var shift = Shift {}, lost = 0s
  dishes = [dish("roast", 1h)] + holds.map(hold => dish("side", 1h - hold * 1s))
  check_late_starts(shift.ask("7", :order(dishes)), edit lost)
  for move in moves + [:wait(30)] {
    match move {
      :wait(seconds) => for _ in 0..seconds { check_late_starts(shift.pass_second(), edit lost) }
      :outage(seconds) => {
        shift.stall(seconds)
        lost += seconds * 1s
      }
      :order_garnish => check_late_starts(shift.ask("7", :order([dish("garnish", 1s)])), edit lost)
      :control_garnish(control) =>
        check_late_starts(shift.ask("7", :control(control, "garnish")), edit lost)
      :resume_all => check_late_starts(shift.ask("7", :control(:resume, none)), edit lost)
    }
  }

  expect shift.kitchen.board().timers.count(timer => timer.phase is :running) == holds.size + 1
}

type TableNumber = Int where 1 <= it <= 3
type Wish = order | control(Control) | rush

// Before each request, agreed time runs and then stands still. The request is then slow to arrive.
data Turn { ran: Seconds, lost: Seconds, delay: Seconds, table_number: TableNumber, wish: Wish }
type Turns = List<Turn> where it.size <= 20

const grill = Station { name: "grill", places: 1 }
const steak = Recipe { name: "steak", steps: [Step { name: "sear", length: 1m, station: grill }] }

test "all that a request brings about, for any table, is as late as it is, and nothing else is" (
  turns: Turns,
) {
  // `undelayed` has the same log, but none of its requests had any delay.
  var shift = Shift {}, undelayed = Shift {}
  for turn in turns {
    for _ in 0..turn.ran { expect shift.pass_second() == undelayed.pass_second() }
    shift.stall(turn.lost)
    undelayed.stall(turn.lost)
    action: Action = match turn.wish {
      :order => :order([steak])
      :control(control) => :control(control, none)
      :rush => :rush
    }

    (table_name, delay) = ("{turn.table_number}", turn.delay * 1s)
    for judged in shift.ask(table_name, action, delay) { expect judged.late == delay }
    for judged in undelayed.ask(table_name, action) { expect judged.late == 0s }
  }
}
