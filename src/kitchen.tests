import random
import ./prompts { Prompt }
import ./requests { Control, Recipe, Step }
import ./test_kitchen { TestKitchen, fries, random_action, random_menu, salad }

const steak = Recipe {
  name: "steak",
  steps: [Step { name: "sear", length: 4s }, Step { name: "rest", length: 3s, needs: [0] }],
}

test "a quick dish is held, so that it finishes with a slow one" {
  var kitchen = TestKitchen.new()
  kitchen.ask("7", :order([steak, salad]))
  kitchen.wait(10)
  expect kitchen.told() == """
    0 ordered steak, salad
    0 steak: start sear
    0 salad: hold toss
    4 steak: finish sear
    4 steak: start rest
    5 salad: start toss
    7 steak: finish rest
    7 salad: finish toss
    7 serve steak, salad
    """
}

test "a second order joins its table, and holds up what hasn't started" {
  var kitchen = TestKitchen.new()
  kitchen.ask("7", :order([steak]))
  kitchen.wait(2)
  kitchen.ask("7", :order([steak]))
  kitchen.wait(10)
  expect kitchen.told() == """
    0 ordered steak
    0 steak: start sear
    2 ordered steak/2
    2 steak/2: start sear
    4 steak: finish sear
    4 steak: hold rest
    6 steak/2: finish sear
    6 steak: start rest
    6 steak/2: start rest
    9 steak: finish rest
    9 steak/2: finish rest
    9 serve steak, steak/2
    """
}

test "tables don't wait for each other, and can order again" {
  var kitchen = TestKitchen.new()
  kitchen.ask("1", :order([steak]))
  kitchen.ask("2", :order([salad]))
  kitchen.wait(3)
  kitchen.ask("2", :order([salad]))
  kitchen.wait(10)
  served = kitchen.board().timeline.filter(prompt => prompt.news is :notice(:ready(_, _)))
  expect served.map(prompt => "{prompt.at} {prompt.table_name()} {prompt.wording()}")
    == ["2s 2 serve salad", "5s 2 serve salad", "7s 1 serve steak"]
}

test "a request that's in the log twice is carried out once" {
  var kitchen = TestKitchen.new()
  order: Command =
    :request(Frozen.of(Request { number: 0, table_name: "7", action: :order([salad]) }))
  kitchen.apply(order)
  kitchen.apply(order)
  kitchen.wait(2)
  kitchen.apply(order)
  expect kitchen.board().timers.size == 1
}

test "a cancellation that's just before the expiry in the log wins" {
  var kitchen = TestKitchen.new()
  kitchen.ask("7", :order([salad]))
  kitchen.apply(:elapse(1999ms))
  kitchen.ask("7", :control(:cancel, "salad"))
  kitchen.wait(10)
  expect kitchen.told() == """
    0 ordered salad
    0 salad: start toss
    1 canceled salad
    1 salad: drop toss
    1 nothing to serve
    """
}

test "a cancellation that's just after the expiry in the log loses" {
  var kitchen = TestKitchen.new()
  kitchen.ask("7", :order([salad]))
  kitchen.wait(2)
  kitchen.ask("7", :control(:cancel, "salad"))
  expect kitchen.told() == """
    0 ordered salad
    0 salad: start toss
    2 salad: finish toss
    2 serve salad
    2 can't cancel salad: the table has no open order
    """
}

test "canceling the slowest dish releases the others at once" {
  var kitchen = TestKitchen.new()
  kitchen.ask("7", :order([steak, salad]))
  kitchen.wait(1)
  kitchen.ask("7", :control(:cancel, "steak"))
  kitchen.ask("7", :control(:cancel, "steak"))
  kitchen.ask("7", :control(:cancel, "soup"))
  kitchen.wait(10)
  expect kitchen.told() == """
    0 ordered steak, salad
    0 steak: start sear
    0 salad: hold toss
    1 canceled steak
    1 steak: drop sear
    1 steak: drop rest
    1 salad: start toss
    1 can't cancel steak: it's already finished or canceled
    1 can't cancel soup: the table has no such dish
    3 salad: finish toss
    3 serve salad
    """
}

test "canceling a table leaves other tables alone" {
  var kitchen = TestKitchen.new()
  kitchen.ask("1", :order([salad, salad]))
  kitchen.ask("2", :order([salad]))
  kitchen.ask("1", :control(:cancel, none))
  kitchen.wait(2)
  expect kitchen.board().timers.map(timer => timer.phase.name)
    == ["canceled", "canceled", "expired"]
}

test "each dish of one recipe has its own name, and is canceled alone" {
  var kitchen = TestKitchen.new()
  kitchen.ask("7", :order([salad, salad, salad]))
  kitchen.ask("7", :control(:cancel, "salad/2"))
  kitchen.wait(2)
  expect kitchen.told().ends_with("2 serve salad, salad/3")
}

test "a control for a table is announced for just its unfinished dishes" {
  var kitchen = TestKitchen.new()
  kitchen.ask("7", :order([steak, salad]))
  kitchen.ask("7", :control(:cancel, "salad"))
  kitchen.ask("7", :control(:pause, none))
  expect kitchen.told().ends_with("0 paused steak\n0 steak: pause sear")
}

test "an order that's just in time finishes with its table, and a later one doesn't" {
  (delay, salad_ends) = each((5, 7), (6, 8))
  var kitchen = TestKitchen.new()
  kitchen.ask("7", :order([steak]))
  kitchen.wait(delay)
  kitchen.ask("7", :order([salad]))
  kitchen.wait(10)
  expect kitchen.told().ends_with(
    "7 steak: finish rest\n{salad_ends} salad: finish toss\n{salad_ends} serve steak, salad"
  )
}

test "a pause stops a dish's timers, and holds the rest of its table" {
  var kitchen = TestKitchen.new()
  kitchen.ask("7", :order([steak, salad]))
  kitchen.wait(1)
  kitchen.ask("7", :control(:pause, "steak"))
  kitchen.ask("7", :control(:pause, "steak"))
  kitchen.wait(20)
  kitchen.ask("7", :control(:resume, none))
  kitchen.wait(10)
  expect kitchen.told() == """
    0 ordered steak, salad
    0 steak: start sear
    0 salad: hold toss
    1 paused steak
    1 steak: pause sear
    1 paused steak
    21 resumed steak, salad
    21 steak: resume sear
    24 steak: finish sear
    24 steak: start rest
    25 salad: start toss
    27 steak: finish rest
    27 salad: finish toss
    27 serve steak, salad
    """
}

test "a step that ties with a paused dish waits for it" {
  var kitchen = TestKitchen.new()
  kitchen.ask("7", :order([salad]))
  kitchen.ask("7", :control(:pause, "salad"))
  kitchen.ask("7", :order([salad]))
  kitchen.wait(5)
  kitchen.ask("7", :control(:resume, "salad"))
  kitchen.wait(2)
  expect kitchen.told()
    .ends_with("7 salad: finish toss\n7 salad/2: finish toss\n7 serve salad, salad/2")
}

test "a paused dish that's canceled no longer holds its table" {
  var kitchen = TestKitchen.new()
  kitchen.ask("7", :order([salad]))
  kitchen.ask("7", :control(:pause, "salad"))
  kitchen.ask("7", :order([salad]))
  kitchen.ask("7", :control(:cancel, "salad"))
  kitchen.wait(2)
  expect kitchen.told().ends_with("2 serve salad/2")
}

test "a step waits for a place, and holds what would get ahead of it" {
  var kitchen = TestKitchen.new()
  kitchen.ask("7", :order([fries, fries, salad]))
  kitchen.wait(10)
  expect kitchen.told() == """
    0 ordered fries, fries/2, salad
    0 fries: start fry
    0 fries/2: wait fry for fryer
    0 salad: hold toss
    3 fries: finish fry
    3 fries/2: start fry
    4 salad: start toss
    6 fries/2: finish fry
    6 salad: finish toss
    6 serve fries, fries/2, salad
    """
}

test "a paused step keeps its place, and a dropped one frees it at once" {
  var kitchen = TestKitchen.new()
  kitchen.ask("7", :order([fries, fries, fries]))
  kitchen.wait(1)
  kitchen.ask("7", :control(:pause, "fries"))
  kitchen.ask("7", :control(:cancel, "fries/2"))
  kitchen.wait(10)
  kitchen.ask("7", :control(:cancel, "fries"))
  expect kitchen.told().ends_with("""
    1 fries/2: drop fry
    11 canceled fries
    11 fries: drop fry
    11 fries/3: start fry
    """)
}

test "a step that has waited isn't announced again, though it stops being due for a while" {
  var kitchen = TestKitchen.new()
  kitchen.ask("7", :order([fries, fries]))
  kitchen.ask("7", :order([steak]))
  kitchen.wait(10)
  expect kitchen.told().lines().filter(line => line.contains("fries/2:"))
    == ["0 fries/2: wait fry for fryer", "4 fries/2: start fry", "7 fries/2: finish fry"]
}

test "a freed place goes to the oldest table, whichever has waited longest" {
  var kitchen = TestKitchen.new()
  for table_name in ["1", "2", "3"] { kitchen.ask(table_name, :order([salad])) }
  for table_name in ["3", "2", "1"] { kitchen.ask(table_name, :order([fries])) }
  kitchen.wait(10)
  served = kitchen.board().timeline.filter(prompt => prompt.news is :notice(:ready(_, _)))
  expect served.map(prompt => "{prompt.at} {prompt.table_name()}") == ["3s 3", "6s 1", "9s 2"]
}

type Seconds = Int where 1 <= it <= 9

// Bit n of `needs` says whether the step needs step n, if that's an earlier one.
data StepSketch { seconds: Seconds, needs: u8 }
type RecipeSketch = List<StepSketch> where 1 <= it.size <= 6
type OrderSketch = List<RecipeSketch> where 1 <= it.size <= 4

fn recipes_of(order: OrderSketch) -> List<Recipe> {
  List.filled_by(order.size, d => {
    steps = List.filled_by(order[d].size, i => {
      var needs = List<Size>()
      for n in 0..i {
        if ((order[d][i].needs >> n) & 1) == 1 { needs.push(n) }
      }

      Step { name: "step{i}", length: order[d][i].seconds * 1s, needs }
    })

    Recipe { name: "dish{d}", steps }
  })
}

// The model's time from the start of a step to the end of its dish.
fn longest_chain(recipe: Recipe, from: Size) -> Duration {
  var longest = 0s
  for i, step in recipe.steps {
    if step.needs.has(from) { longest = max(longest, longest_chain(recipe, i)) }
  }

  recipe.steps[from].length + longest
}

test "every step starts at the last moment that doesn't delay its table" (order: OrderSketch) {
  recipes = recipes_of(order)
  var kitchen = TestKitchen.new()
  kitchen.ask("7", :order(recipes))
  kitchen.wait(60)

  var end = 0s
  for recipe in recipes {
    for i in 0..recipe.steps.size { end = max(end, longest_chain(recipe, i)) }
  }

  told = kitchen.told().lines()
  for recipe in recipes {
    for i, step in recipe.steps {
      start = end - longest_chain(recipe, i)
      expect told.has("{start.seconds()} {recipe.name}: start {step.name}")
      expect told.has("{(start + step.length).seconds()} {recipe.name}: finish {step.name}")
    }
  }

  expect told.last() == "{end.seconds()} serve {recipes.map(recipe => recipe.name).join(", ")}"
}

type DishNumber = Int where 0 <= it <= 2
type Move = wait(Seconds) | control(Control, DishNumber?) | order

test "whatever the staff ask, each step cooks for its length or is dropped" (
  order: OrderSketch,
  moves: List<Move>,
) {
  var kitchen = TestKitchen.new()
  kitchen.ask("7", :order(recipes_of(order)))
  for move in moves {
    match move {
      :wait(seconds) => kitchen.wait(seconds)
      :control(control, dish) => kitchen.ask("7", :control(control, dish.map(d => "dish{d}")))
      :order => kitchen.ask("7", :order([steak, salad]))
    }
  }

  kitchen.ask("7", :control(:resume, none))
  kitchen.wait(60)
  expect kitchen.real.open_tickets.is_empty()

  // A cook who follows the prompts keeps each step on the heat for exactly its length.
  var on_heat = List.filled(kitchen.board().timers.size, 0s)
  var endings = List.filled(kitchen.board().timers.size, 0)
  for prompt in kitchen.board().timeline {
    :timer(id, change, task) = prompt.news else continue
    expect endings[id] == 0
    match change {
      :held | :waiting_for_place => {}
      :started | :resumed => on_heat[id] -= prompt.at
      :paused => on_heat[id] += prompt.at
      :canceled => endings[id] += 1
      :expired => {
        expect on_heat[id] + prompt.at == task.length
        endings[id] += 1
      }
    }
  }

  expect endings.all(count => count == 1)
}

// The model's time from now to the end of a timer's dish, by way of that timer.
fn time_needed(all: [Timer], id: Size) -> Duration {
  var following = 0s
  for later, timer in all {
    if timer.needs.has(id) { following = max(following, time_needed(all, later)) }
  }

  all[id].left + following
}

// Call this after each entry, with the timers as they were before it.
fn TestKitchen.check_starts(self, before: [Timer]) {
  all = @board().timers
  var unfinished = List<(Size, Duration)>()
  for id, timer in all {
    if not timer.is_over() { unfinished.push((id, time_needed(all, id))) }
  }

  longest = unfinished.map(((_, needed)) => needed).max() else 0s
  is_stalled = unfinished.any(((id, needed)) => all[id].is_paused and needed == longest)
  for (id, needed) in unfinished {
    if before.get(id) is some(was) and not was.is_unstarted() { continue }
    expect (all[id].phase is :running) == (needed == longest and not is_stalled)
  }
}

type Moves = List<Move> where it.size <= 20

test "after any pauses and late orders, a step starts just when it would get ahead of no other" (
  order: OrderSketch,
  moves: Moves,
) {
  var kitchen = TestKitchen.new()
  kitchen.ask("7", :order(recipes_of(order)))
  for move in moves {
    entries = if move is :wait(seconds) { seconds } else { 1 }
    for _ in 0..entries {
      before = copy kitchen.board().timers
      match move {
        :wait(_) => kitchen.wait(1)
        :control(control, dish) => kitchen.ask("7", :control(control, dish.map(d => "dish{d}")))
        :order => kitchen.ask("7", :order([steak, salad]))
      }

      kitchen.check_starts(before)
    }
  }
}

test "pausing a whole table delays all that's left of it by just that long" (
  order: OrderSketch,
  paused_at: Seconds,
  length: Seconds,
) {
  var calm = TestKitchen.new()
  calm.ask("7", :order(recipes_of(order)))
  calm.wait(paused_at)
  var paused = copy calm
  paused.ask("7", :control(:pause, none))
  paused.wait(length)
  paused.ask("7", :control(:resume, none))
  (calm_from, paused_from) = (calm.board().timeline.size, paused.board().timeline.size)
  calm.wait(60)
  paused.wait(60)
  expect paused.board().timeline[paused_from..]
    == calm.board().timeline[calm_from..].map(told => Prompt { ..told, at: told.at + length * 1s })
}

// What a waiter who follows the screen knows of an open table.
data Guests { wanted: List<Text> = [], have_left: Bool = false }

test "a table is served just the dishes that it still wants, and none once it's canceled" (
  seed: u64,
) {
  var rng = random.new(seed), kitchen = TestKitchen.new(), tables = Map<Text, Guests>()
  menu = random_menu(edit rng)
  for _ in 0..60 {
    kitchen.wait(rng.below(4))
    kitchen.ask("{rng.below(3)}", random_action(edit rng, menu, may_rush: true))
    for prompt in kitchen.take_prompts() {
      edit guests = tables.get_or_insert(prompt.table_name(), Guests {})
      match prompt.news {
        :notice(:accepted(request, dishes)) => match request.action {
          :order(_) => guests.wanted.extend(dishes)
          :control(:cancel, some(dish)) => guests.wanted.retain(other => other != dish)
          :control(:cancel, none) => guests = Guests { have_left: true }
          else => {}
        }
        :notice(:ready(_, dishes)) => {
          expect dishes == guests.wanted
          guests = Guests {}
        }
        else => {}
      }
    }

    // The cooks are told at once that there's nothing to serve.
    expect tables.all((_, guests) => not guests.have_left)
  }
}
