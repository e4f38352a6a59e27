// One table's dishes, and the scheduler that makes them finish together.
//
// A step's *time to go* is how long its dish still needs from that step on. The longest at a table
// is how long the table still needs, so each step is held until its own is the longest. No start
// time is ever stored, and so nothing has to be planned again when an order changes.
part pacing

import ./prompts { Refusal, Task, TimerId }
import ./requests { Control, Recipe, Step, horizon, is_in_ticks, tick, time_after }
import ./timers { Board, Timer, after, extends, keeps_steps }

// `following` is the length of the longest chain of steps that wait for this one.
type Stage { id: TimerId, following: Duration }
type Dish { name: Text, recipe_name: Text, stages: List<Stage> }

pub type Ticket { pub readonly table_name: Text, dishes: List<Dish> = [] }
  claim every a in @dishes {
    every b in @dishes {
      every first in a.stages {
        every second in b.stages { first.id != second.id or first.following == second.following }
      }
    }
  }

spec fn Dish.has(self, id: Int) -> Bool { @stages.any(stage => stage.id == id) }
pub spec fn Ticket.has(self, id: Int) -> Bool { @dishes.any(dish => dish.has(id)) }

// Each of its stages has a timer, which the cooks know by this table and that dish.
pub spec fn Ticket.is_on(self, timers: [Timer]) -> Bool {
  every dish in @dishes {
    dish.is_planned(timers) and every stage in dish.stages {
      stage.id < timers.size
        and timers[stage.id].task.table_name == @table_name
        and timers[stage.id].task.dish == dish.name
    }
  }
}

// Its steps need only each other, and each one's `following` is what those needs come to.
spec fn Dish.is_planned(self, timers: [Timer]) -> Bool {
  opaque
  @stages.size > 0
    and (every stage in @stages { stage.id < timers.size })
    and every stage in @stages {
      timer = timers[stage.id]
      timer.task.length > 0s
        and is_in_ticks(timer.task.length)
        and is_in_ticks(stage.following)
        and (every need in timer.needs { @has(need) })
        and (every later in @stages {
          next = timers[later.id]
          if next.needs.has(stage.id) { stage.following >= next.task.length + later.following }
        })
        and (stage.following == 0s or any later in @stages {
          next = timers[later.id]
          next.needs.has(stage.id) and stage.following == next.task.length + later.following
        })
    }
}

proof fn stays_planned(dish: Dish, earlier: [Timer], timers: [Timer]) {
  about dish.is_planned(earlier), dish.is_planned(timers)
  claim if dish.is_planned(earlier) and keeps_steps(timers, earlier) { dish.is_planned(timers) }
}

spec fn Dish.is_made_from(self, recipe: Recipe, first: Int) -> Bool {
  @stages.size == recipe.steps.size and every i, stage in @stages {
    stage.id == first + i and stage.following == time_after(recipe.steps, i, i + 1)
  }
}

proof fn new_dish_is_planned(
  dish: Dish,
  recipe: Recipe,
  timers: [Timer],
  first: Int,
  table_name: Str,
) {
  require dish.is_made_from(recipe, first), are_steps_of(timers, first, recipe, table_name)
  claim dish.is_planned(timers)

  steps = recipe.steps

  prove every i in 0..steps.size {
    every need in timers[first + i].needs {
      first <= need < first + i and dish.stages[need - first].id == need
    }
  }

  prove every i, stage in dish.stages {
    (every later in dish.stages {
      if timers[later.id].needs.has(stage.id) {
        stage.following >= timers[later.id].task.length + later.following
      }
    })
  } by {
    requests.time_after_is_longest(steps, i, i + 1)
  }

  prove every i, stage in dish.stages {
    stage.following == 0s or any later in dish.stages {
      timers[later.id].needs.has(stage.id)
        and stage.following == timers[later.id].task.length + later.following
    }
  } by {
    requests.time_after_is_longest(steps, i, i + 1)
  }
}

spec fn is_timer_for(timer: Timer, step: Step, first: Int, table_name: Str, dish: Str) -> Bool {
  timer.task.table_name == table_name
    and timer.task.dish == dish
    and timer.task.step == step.name
    and timer.task.length == step.length
    and timer.task.station == step.station
    and timer.needs.size == step.needs.size
    and every n, need in step.needs { timer.needs[n] == first + need }
}

// The timers from `first` on are one dish of this recipe, and need just what it says.
pub spec fn are_steps_of(timers: [Timer], first: Int, recipe: Recipe, table_name: Str) -> Bool {
  0 <= first <= timers.size - recipe.steps.size and every i, step in recipe.steps {
    is_timer_for(timers[first + i], step, first, table_name, timers[first].task.dish)
  }
}

pub fn Ticket.new(take table_name: Text) -> Ticket { Ticket { table_name } }

// Returns the dish's name, which is "steak" for a table's first steak and "steak/2" for its second.
pub fn Ticket.add(edit self, edit board: Board, recipe: Recipe) -> Text {
  spec first = old board.timers.size
  proved require @is_on(board.timers)
  claim board.now == old board.now and extends(board.timeline, old board.timeline)
  claim board.timers.size == first + recipe.steps.size and board.timers[..first] == old board.timers
  claim are_steps_of(board.timers, first, recipe, @table_name)
  claim @table_name == old @table_name and @is_on(board.timers)
  claim every id in 0..board.timers.size { @has(id) == (id >= first or (old self).has(id)) }

  spec time = (old self).time_left(old board.timers)
  spec is_fresh = (old self).is_unstarted(old board.timers)
  claim if (old self).is_in_step(old board.timers)
      and recipe.time() <= if is_fresh { horizon } else { time } {
    @is_in_step(board.timers) and @time_left(board.timers) == max(time, recipe.time())
  } by {
    adding_keeps_in_step(old self, self, old board.timers, board.timers, recipe)
  }

  claim if is_fresh { @is_unstarted(board.timers) }

  earlier = @dishes.count(dish => dish.recipe_name == recipe.name)
  name = if earlier == 0 { "{recipe.name}" } else { "{recipe.name}/{earlier + 1}" }
  first_id = board.timers.size
  var stages = List<Stage>()
  for i, following in time_following(recipe) {
    invariant board.timers.size == first_id + i and board.timers[..first_id] == old board.timers
    invariant stages.size == i and every k, stage in stages {
      stage.id == first_id + k and stage.following == time_after(recipe.steps, k, k + 1)
    }

    invariant every k in 0..i {
      is_timer_for(board.timers[first_id + k], recipe.steps[k], first_id, @table_name, name)
    }

    step = recipe.steps[i]
    task = Task {
      table_name: @table_name,
      dish: name,
      step: step.name,
      length: step.length,
      station: step.station,
    }

    board.add(task, step.needs.map(need => first_id + need))
    stages.push(Stage { id: first_id + i, following })
  }

  dish = Dish { name, recipe_name: recipe.name, stages }
  proof new_dish_is_planned(dish, recipe, board.timers, first_id, @table_name)
  @dishes.push(dish)
  name
}

fn time_following(recipe: Recipe) -> List<Duration> {
  claim result.size == recipe.steps.size
  claim every i, time in result { time == time_after(recipe.steps, i, i + 1) }

  var following = List.filled(recipe.steps.size, 0s)
  for i, step in reverse recipe.steps {
    invariant every k, time in following { time == time_after(recipe.steps, k, max(i, k + 1)) }

    spec before = following
    for n, need in step.needs {
      invariant every k, time in following {
        time
          == if step.needs[..n].any(done => done == k) {
            max(before[k], step.length + before[i])
          } else {
            before[k]
          }
      }

      following[need] = max(following[need], step.length + following[i])
    }
  }

  following
}

fn Dish.is_over(self, board: Board) -> Bool {
  @stages.all(stage => board.timers[stage.id].is_over())
}

fn Dish.is_cooked(self, board: Board) -> Bool {
  @stages.all(stage => board.timers[stage.id].phase is :expired)
}

// Returns the dishes that a control would act on: the named one, or else all that are unfinished.
pub fn Ticket.select(self, board: Board, name: Text?) -> List<Text> {
  proved require @is_on(board.timers)
  claim if succeeds {
    every dish in result { name is none or name == dish }
  }

  claim every id, timer in board.timers {
    if @has(id) and not timer.is_over() and (name is none or name == timer.task.dish) {
      succeeds and result.has(timer.task.dish)
    }
  }

  named = @dishes.filter(dish => name is none or name == dish.name)
  if named.is_empty() { fail Refusal.no_such_dish }
  unfinished = named.filter(dish => not dish.is_over(board))
  if unfinished.is_empty() { fail Refusal.already_over }
  unfinished.map(dish => dish.name)
}

pub spec fn controlled(timer: Timer, control: Control) -> Timer {
  match control {
    :pause => Timer { ..timer, is_paused: true }
    :resume => Timer { ..timer, is_paused: false }
    :cancel => if timer.phase is :expired { timer } else { Timer { ..timer, phase: :canceled } }
  }
}

pub fn Ticket.control(self, edit board: Board, control: Control, names: [Text]) {
  proved require @is_on(board.timers)
  claim board.now == old board.now and extends(board.timeline, old board.timeline)
  claim board.timers.size == old board.timers.size
  claim every id, was in old board.timers {
    board.timers[id]
      == if @has(id) and names.has(was.task.dish) { controlled(was, control) } else { was }
  }

  claim if control is not :pause and @is_in_step(old board.timers) {
    @is_in_step(board.timers)
      and @time_left(board.timers) <= @time_left(old board.timers)
      and (control is :cancel or @time_left(board.timers) == @time_left(old board.timers))
  } by {
    control_keeps_in_step(self, old board.timers, board.timers, control, names)
  }

  for d, dish in @dishes {
    invariant every id, was in old board.timers {
      is_done = @dishes[..d].any(earlier => earlier.has(id)) and names.has(was.task.dish)
      board.timers[id] == if is_done { controlled(was, control) } else { was }
    }

    if not names.has(dish.name) { continue }
    spec before = board.timers
    for s, stage in dish.stages {
      invariant every id, was in before {
        is_done = dish.stages[..s].any(earlier => earlier.id == id)
        board.timers[id] == if is_done { controlled(was, control) } else { was }
      }

      match control {
        :pause => board.set_paused(stage.id, true)
        :resume => board.set_paused(stage.id, false)
        :cancel => board.cancel(stage.id)
      }
    }
  }
}

// Cancels every dish. The guests have left, so even the cooked ones come off the ticket.
pub fn Ticket.call_off(edit self, edit board: Board) {
  proved require @is_on(board.timers)

  @control(edit board, :cancel, @dishes.map(dish => dish.name))
  @dishes.clear()
}

// Tells the cooks which dishes to take to the table, which leaves out any that were canceled.
pub fn Ticket.serve(self, edit board: Board) {
  proved require @is_on(board.timers) and @is_over(board)
  claim board.now == old board.now and extends(board.timeline, old board.timeline)
  claim board.timers == old board.timers and @is_under_way(board.timers)

  cooked = @dishes.filter(dish => dish.is_cooked(board))
  board.announce(:ready(@table_name, cooked.map(dish => dish.name)))
}

fn Stage.time_to_go(self, board: Board) -> Duration { board.timers[@id].left + @following }

// The longest time to go of the steps that aren't over, and of those that are paused.
data TimesToGo { longest: Duration?, longest_paused: Duration? }

fn Ticket.times_to_go(self, board: Board) -> TimesToGo {
  proved require @is_on(board.timers)
  claim (result.longest is none)
    == every id, timer in board.timers { not @has(id) or timer.is_over() }
  claim (result.longest else 0s) == @time_left(board.timers)
  claim if @is_in_step(board.timers) { result.longest_paused is none }

  var longest: Duration? = none, longest_paused: Duration? = none
  for d, dish in @dishes {
    for s, stage in dish.stages {
      invariant 0s <= (longest else 0s) <= @time_left(board.timers)
      invariant every done in @dishes[..d] { is_covered(done.stages, board.timers, longest) }
      invariant is_covered(dish.stages[..s], board.timers, longest)
      invariant longest is none
        or any id, timer in board.timers { @has(id) and not timer.is_over() }

      timer = board.timers[stage.id]
      if timer.is_over() { continue }
      longest = max(longest else 0s, stage.time_to_go(board))
      if timer.is_paused {
        longest_paused = max(longest_paused else 0s, stage.time_to_go(board))
      }
    }
  }

  TimesToGo { longest, longest_paused }
}

pub fn Ticket.has_paused_dish(self, board: Board) -> Bool {
  @dishes.any(dish => dish.stages.any(stage => {
    timer = board.timers[stage.id]
    timer.is_paused and not timer.is_over()
  }))
}

pub fn Ticket.is_over(self, board: Board) -> Bool {
  claim if @is_on(board.timers) {
    result == every id, timer in board.timers { not @has(id) or timer.is_over() }
  }

  @dishes.all(dish => dish.is_over(board))
}

// All that the scheduler does to a timer is to hold it, start it or have it wait, if it isn't
// paused.
pub spec fn is_scheduled(now: Timer, was: Timer) -> Bool {
  now == was
    or (was.is_unstarted()
      and not was.is_paused
      and now.phase is :held | :waiting_for_place | :running
      and now == Timer { ..was, phase: now.phase })
}

// Starts the steps that are due, and holds those that could start but would finish too soon. It's
// inline as it runs for each table at each tick.
pub inline fn Ticket.schedule(self, edit board: Board) {
  spec earlier = old board.timers
  proved require @is_on(earlier)
  claim board.now == old board.now and extends(board.timeline, old board.timeline)
  claim board.timers.size == earlier.size
  claim every id, was in earlier {
    is_scheduled(board.timers[id], was) and (@has(id) or board.timers[id] == was)
  }

  claim if @is_in_step(earlier) {
    @is_in_step(board.timers)
      and (@is_under_way(board.timers) or has_to_wait(board.timers, @table_name))
      and @time_left(board.timers) == @time_left(earlier)
  } by {
    scheduling_keeps_in_step(self, earlier, board.timers)
  }

  times = @times_to_go(board)
  longest = times.longest else return

  // While the table waits for a paused dish, anything that started would get ahead of it.
  is_stalled = times.longest_paused == longest
  spec in_step = @is_in_step(earlier)
  for d, dish in @dishes {
    invariant @is_partly_scheduled(board.timers, earlier)
    invariant if in_step {
      every done in @dishes[..d] {
        every stage in done.stages { not stage.is_overdue(board.timers, longest) }
      }
    }

    for s, stage in dish.stages {
      invariant @is_partly_scheduled(board.timers, earlier)
      invariant if in_step {
        every done in @dishes[..d] {
          every other in done.stages { not other.is_overdue(board.timers, longest) }
        }
      }

      invariant if in_step {
        every done in dish.stages[..s] { not done.is_overdue(board.timers, longest) }
      }

      prove if in_step and stage.is_overdue(board.timers, longest) {
        not board.timers[stage.id].is_paused
          and every need in board.timers[stage.id].needs { board.timers[need].phase is :expired }
      } by {
        prove board.timers[stage.id].left == board.timers[stage.id].task.length
        due_step_is_ready(dish, stage, earlier, longest)
      }

      if not board.can_start(stage.id) { continue }
      is_due = stage.time_to_go(board) == longest and not is_stalled
      if is_due { board.start_or_wait(stage.id) } else { board.hold(stage.id) }
    }
  }
}

pub spec fn Ticket.only_holds(self, timers: [Timer], earlier: [Timer]) -> Bool {
  timers.size == earlier.size and every id, was in earlier {
    timers[id] == was or (@has(id) and timers[id].phase is :held and is_scheduled(timers[id], was))
  }
}

// Holds the steps that a queued table would otherwise begin with.
pub fn Ticket.hold(self, edit board: Board) {
  spec earlier = old board.timers
  proved require @is_on(earlier)
  claim board.now == old board.now and extends(board.timeline, old board.timeline)
  claim @only_holds(board.timers, earlier)
  claim if @is_in_step(earlier) {
    @is_in_step(board.timers) and @time_left(board.timers) == @time_left(earlier)
  } by {
    scheduling_keeps_in_step(self, earlier, board.timers)
  }

  for dish in @dishes {
    invariant @only_holds(board.timers, earlier)

    for stage in dish.stages {
      if board.can_start(stage.id) { board.hold(stage.id) }
    }
  }
}

// Returns how long `schedule` is sure to have nothing new to do, unless another table frees a
// place. It's none if no timer is counting down.
pub fn Ticket.time_to_next_change(self, board: Board) -> Duration? {
  var soonest: Duration? = none, pace = 0s
  for dish in @dishes {
    for stage in dish.stages {
      timer = board.timers[stage.id]
      if timer.phase is not :running or timer.is_paused { continue }
      soonest = min(soonest else timer.left, timer.left)
      pace = max(pace, stage.time_to_go(board))
    }
  }

  // A step may come due when those that are running have caught up with it.
  var wait = try soonest
  for dish in @dishes {
    for stage in dish.stages {
      to_go = stage.time_to_go(board)
      if board.timers[stage.id].is_unstarted() and to_go < pace { wait = min(wait, pace - to_go) }
    }
  }

  wait
}

// Orders what's left of the table on another board, with the same steps running and paused.
pub fn Ticket.copy_rest(self, board: Board, edit other: Board) -> Ticket {
  claim result.is_on(other.timers) and keeps_steps(other.timers, old other.timers)

  var rest = Ticket.new(@table_name)
  for dish in @dishes {
    ids = dish.stages.map(stage => stage.id).filter(id => not board.timers[id].is_over())
    if ids.is_empty() { continue }
    first = other.timers.size
    steps = ids.map(id => rest_of_step(board.timers[id], ids))
    _ = rest.add(edit other, Recipe { name: dish.recipe_name, steps })
    for i, id in ids {
      // allow(slow-guard): it loops over a running step's unfinished needs, and there are none.
      if board.timers[id].phase is :running { other.start_or_wait(first + i) }
      other.set_paused(first + i, board.timers[id].is_paused)
    }
  }

  rest
}

// `unfinished` holds the timers of the dish that aren't over.
fn rest_of_step(timer: Timer, unfinished: [TimerId]) -> Step {
  Step {
    name: timer.task.step,
    length: timer.left.round_up(tick),
    needs: timer.needs.filter_map(need => unfinished.find(need).map(at => Size(at))),
    station: timer.task.station,
  }
}
