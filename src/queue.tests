// These tests drive the queue through a kitchen, a second at a time.
import random
import ./prompts { Prompt }
import ./queue_model { Model }
import ./requests { Action, Recipe, Request, Step }
import ./test_kitchen { TestKitchen, fries, fryer, grill, random_action, random_menu, salad }

// Table 1 has the fryer for 3s, and table 2 is queued for it.
fn busy_kitchen() -> TestKitchen {
  var kitchen = TestKitchen.new()
  kitchen.ask("1", :order([fries]))
  kitchen.ask("2", :order([fries, salad]))
  kitchen
}

test "a queued table begins at once when the dish that needed a place is canceled, paused or not" {
  var kitchen = busy_kitchen()
  if each(false, true) { kitchen.ask("2", :control(:pause, "fries")) }
  kitchen.ask("2", :control(:cancel, "fries"))
  expect kitchen.told("2").ends_with("0 fries: drop fry\n0 salad: start toss")
}

test "a queued table that's canceled while paused leaves the queue, and can order again" {
  var kitchen = busy_kitchen()
  kitchen.ask("2", :control(:pause, none))
  kitchen.ask("2", :control(:cancel, none))
  kitchen.ask("2", :order([salad]))
  expect kitchen.told("2").ends_with("0 nothing to serve\n0 ordered salad\n0 salad: start toss")
}

test "a table has still begun when the only step that it started is dropped" {
  var kitchen = TestKitchen.new()
  kitchen.ask("1", :order([fries]))
  kitchen.ask("2", :order([salad]))
  kitchen.ask("2", :order([fries]))
  kitchen.ask("2", :control(:cancel, "salad"))
  kitchen.wait(3)
  expect kitchen.told("2").ends_with(
    "0 fries: wait fry for fryer\n0 canceled salad\n0 salad: drop toss\n3 fries: start fry"
  )
}

test "waiting on a pause is announced once, though the reason changes" {
  var kitchen = busy_kitchen()
  kitchen.ask("1", :control(:pause, none))
  kitchen.ask("2", :control(:pause, none))
  kitchen.ask("1", :control(:resume, none))
  kitchen.ask("3", :control(:cancel, none))
  kitchen.wait(1)
  kitchen.ask("2", :control(:resume, none))
  expect kitchen.told("2").lines().filter(line => line.contains("queued"))
    == ["0 queued: begins in 0:03.00", "0 queued: waits on a pause", "1 queued: begins in 0:02.00"]
}

test "a booking is announced once, whatever other tables then ask" {
  var kitchen = busy_kitchen()
  kitchen.wait(1)
  kitchen.ask("3", :order([fries]))
  kitchen.ask("4", :order([salad]))
  kitchen.ask("5", :rush)
  kitchen.ask("1", :control(:resume, none))
  kitchen.wait(1)
  expect kitchen.told().lines().filter(line => line.contains("queued"))
    == ["0 queued: begins in 0:03.00", "1 queued: begins in 0:05.00"]
}

test "a request that comes part of the way through a tick is looked ahead from" {
  var kitchen = busy_kitchen()
  kitchen.apply(:elapse(1ms))
  kitchen.ask("3", :order([fries]))
  kitchen.wait(10)
  expect kitchen.told("3").ends_with("9 serve fries")
}

const steak = Recipe { name: "steak", steps: [Step { name: "sear", length: 4s, station: grill }] }

test "a rushed table with a place to start on waits, if a later step would have none" {
  var kitchen = busy_kitchen()
  kitchen.ask("3", :order([steak, fries]))
  kitchen.ask("3", :rush)
  kitchen.wait(3)
  expect kitchen.told("3").lines().last_items(4) == [
    "0 rushed steak, fries",
    "0 queued: begins in 0:02.00",
    "2 steak: start sear",
    "3 fries: start fry",
  ]
}

test "a rushed table doesn't take a free place that a table which has begun is about to need" {
  var kitchen = TestKitchen.new()
  kitchen.ask("1", :order([steak, fries]))
  kitchen.ask("2", :order([fries]))
  kitchen.ask("2", :rush)
  kitchen.wait(4)
  expect kitchen.told("1").ends_with("4 serve steak, fries")
  expect kitchen.told("2").ends_with("0 rushed fries\n4 fries: start fry")
}

test "a rushed table waits on a pause that has a later step's place, and then goes first" {
  var kitchen = busy_kitchen()
  kitchen.ask("3", :order([steak, fries]))
  kitchen.ask("1", :control(:pause, none))
  kitchen.ask("3", :rush)
  kitchen.wait(5)
  kitchen.ask("1", :control(:resume, none))
  expect kitchen.told("3").ends_with("0 rushed steak, fries\n5 queued: begins in 0:02.00")
}

test "a second rush doesn't take a free place that the first is booked for" {
  var kitchen = TestKitchen.new()
  kitchen.ask("1", :order([steak]))
  kitchen.ask("2", :order([steak, steak]))
  kitchen.wait(1)
  kitchen.ask("3", :order([steak]))
  kitchen.ask("2", :rush)
  kitchen.ask("3", :rush)
  kitchen.wait(7)
  expect kitchen.told("2").ends_with("8 serve steak, steak/2")
  expect kitchen.told("3").ends_with("1 rushed steak\n8 steak: start sear")
}

test "once a rushed table is served, its next order isn't rushed" {
  var kitchen = busy_kitchen()
  kitchen.ask("2", :rush)
  kitchen.ask("3", :order([fries]))
  kitchen.ask("4", :order([fries]))
  kitchen.wait(6)
  kitchen.ask("2", :rush)
  kitchen.ask("2", :order([fries]))
  expect kitchen.told("2").lines().last_items(5) == [
    "6 serve fries, salad",
    "6 can't rush: the table has no open order",
    "6 ordered fries",
    "6 queued: begins in 0:06.00",
    "6 fries: hold fry",
  ]
}

fn is_scheduling(prompt: Prompt) -> Bool {
  prompt.news is :timer(_, :started | :held | :waiting_for_place, _) | :notice(:queued(_, _))
}

test "whatever the staff ask, the starts, holds, waits and bookings are the model's" (seed: u64) {
  var rng = random.new(seed), kitchen = TestKitchen.new(), model = Model.new()
  menu = random_menu(edit rng)
  may_rush = each(false, true)
  for request in 0..=20 {
    table_name = "{rng.below(6)}"
    action = random_action(edit rng, menu, may_rush)
    kitchen.ask(table_name, action)
    model.ask(table_name, action)
    seconds = if request == 20 { 60 } else { rng.below(3) }
    kitchen.wait(seconds)
    for _ in 0..seconds { model.pass_second() }
  }

  expect model.told == kitchen.board().timeline
    .filter(is_scheduling)
    .map(prompt => "{prompt.at.seconds()} {prompt.table_name()} {prompt.wording()}")
}

fn is_start_of(prompt: Prompt, table_name: Str) -> Bool {
  prompt.table_name() == table_name and prompt.news is :timer(_, :started, _)
}

fn TestKitchen.has_begun(self, table_name: Str) -> Bool {
  @board().timeline.any(prompt => is_start_of(prompt, table_name))
}

// Returns the table's starts, waits and finishes, timed from the first of them.
fn TestKitchen.cooking(self, table_name: Str) -> List<Text> {
  prompts = @board().timeline.filter(prompt => {
    prompt.table_name() == table_name
      and prompt.news is :timer(_, :started | :waiting_for_place | :expired, _)
  })

  prompts.map(prompt => "{prompt.at - prompts[0].at} {prompt.wording()}")
}

test "while begun tables are left alone, each cooks as it would in an empty kitchen" (seed: u64) {
  var rng = random.new(seed), kitchen = TestKitchen.new(), asked = Map<Text, List<Action>>()
  menu = random_menu(edit rng)
  may_rush = each(false, true)
  for _ in 0..30 {
    table_name = "{rng.below(10)}"
    if kitchen.has_begun(table_name) { continue }
    action = random_action(edit rng, menu, may_rush)
    kitchen.ask(table_name, action)
    asked.get_or_insert(table_name, []).push(action)
    kitchen.wait(rng.below(2))
  }

  for table_name, _ in asked { kitchen.ask(table_name, :control(:resume, none)) }
  while kitchen.board().is_counting_down() { kitchen.wait(1) }
  expect kitchen.board().timers.all(timer => timer.is_over())

  // Here a pause keeps every place from the table until it has made the same requests.
  for table_name, actions in asked {
    var alone = TestKitchen.new()
    blockers = [fryer, grill, grill].map(station => Recipe {
      name: "blocker",
      steps: [Step { name: "block", length: 1s, station }],
    })

    alone.ask("blockers", :order(blockers))
    alone.ask("blockers", :control(:pause, none))
    for action in actions { alone.ask(table_name, action) }
    alone.ask(table_name, :control(:resume, none))
    alone.ask("blockers", :control(:cancel, none))
    while alone.board().is_counting_down() { alone.wait(1) }
    expect kitchen.cooking(table_name) == alone.cooking(table_name)
  }
}

// Returns when the cooks were last told that the table would begin, unless it waits on a pause.
fn TestKitchen.booked_for(self, table_name: Str) -> Duration? {
  for _, prompt in reverse @board().timeline {
    if prompt.news is :notice(:queued(name, wait)) and name == table_name {
      return prompt.at + (try wait)
    }
  }

  none
}

// Eight tables order, and then the staff ask for anything at all.
fn crowded_kitchen(seed: u64) -> TestKitchen {
  var rng = random.new(seed), kitchen = TestKitchen.new()
  menu = random_menu(edit rng)
  for number in 0..8 { kitchen.ask("{number}", :order([menu[rng.below(3)]])) }
  for _ in 0..rng.below(20) {
    kitchen.ask("{rng.below(8)}", random_action(edit rng, menu, may_rush: true))
    kitchen.wait(rng.below(2))
  }

  kitchen
}

test "a rush never makes its table begin later than it was booked to" (seed: u64) {
  before = crowded_kitchen(seed)
  for number in 0..8 {
    table_name = "{number}"
    booked = before.booked_for(table_name) else continue
    var kitchen = copy before
    kitchen.ask(table_name, :rush)
    while kitchen.board().now < booked { kitchen.wait(1) }
    since = kitchen.board().timeline[before.board().timeline.size..]
    if since[0].news is :notice(:refused(_, _)) { continue }
    expect since.any(prompt => is_start_of(prompt, table_name))
  }
}

test "rushing a table again, or having its rush in the log twice, changes nothing" (seed: u64) {
  var once = crowded_kitchen(seed)
  var again = copy once
  first_repeat = once.real.next_request

  // These are the rushes of tables that are still open, which are repeated last first.
  var rushes = List<Frozen<Request>>()
  for prompt in once.board().timeline {
    match prompt.news {
      :notice(:accepted(request, _)) if request.action is :rush => rushes.push(request)
      :notice(:ready(table_name, _)) => rushes.retain(rush => rush.table_name != table_name)
      else => {}
    }
  }

  for rush in rushes.reversed() {
    again.apply(:request(rush))
    again.ask(rush.table_name, :rush)
  }

  once.wait(60)
  again.wait(60)
  expect again.board().timeline.size == once.board().timeline.size + rushes.size
  expect once.board().timeline == again.board().timeline
    .filter(prompt => not (prompt.answers() is some(number) and number >= first_repeat))
}
