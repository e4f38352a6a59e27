// Proves that the scheduler keeps a table's dishes in step. Nothing here is compiled.
part of ticket

// A stage's time to go, or nothing once it's over.
spec fn Stage.time_left(self, timers: [Timer]) -> Duration {
  if timers.get(@id) is some(timer) and not timer.is_over() { timer.left + @following } else { 0s }
}

// How long the table still needs.
pub spec fn Ticket.time_left(self, timers: [Timer]) -> Duration {
  opaque

  claim result >= 0s and every dish in @dishes {
    every stage in dish.stages { stage.time_left(timers) <= result }
  }

  claim result == 0s or any dish in @dishes {
    any stage in dish.stages { stage.time_left(timers) == result }
  }

  var longest = 0s
  for dish in @dishes {
    for stage in dish.stages { longest = max(longest, stage.time_left(timers)) }
  }

  longest
}

// No step is paused or needs longer than this, each that's running needs just this long, and the
// dish isn't cooked while there's time left.
spec fn Dish.is_due_in(self, timers: [Timer], time: Duration) -> Bool {
  (every stage in @stages { stage.id < timers.size })
    and (every stage in @stages {
      timer = timers[stage.id]
      timer.is_over()
        or (not timer.is_paused
          and timer.left > 0s
          and is_in_ticks(timer.left)
          and stage.time_left(timers) <= time
          and (timer.phase is not :running or stage.time_left(timers) == time))
    })
    and (@stages.all(stage => timers[stage.id].phase is not :canceled)
      or @stages.all(stage => timers[stage.id].is_over()))
    and (time == 0s or @stages.any(stage => timers[stage.id].phase is not :expired))
}

pub spec fn Ticket.is_in_step(self, timers: [Timer]) -> Bool {
  opaque
  @time_left(timers) <= horizon
    and every dish in @dishes { dish.is_due_in(timers, @time_left(timers)) }
}

// Every step that's due has started.
pub spec fn Ticket.is_under_way(self, timers: [Timer]) -> Bool {
  opaque
  every dish in @dishes {
    every stage in dish.stages {
      if timers.get(stage.id) is some(timer) and timer.is_unstarted() {
        stage.time_left(timers) < @time_left(timers)
      }
    }
  }
}

// One of the table's steps has found its station full, and hasn't started since.
pub spec fn has_to_wait(timers: [Timer], table_name: Str) -> Bool {
  any timer in timers {
    timer.task.table_name == table_name and timer.phase is :waiting_for_place
  }
}

// This table's timers are as they were.
pub spec fn leaves_alone(timers: [Timer], earlier: [Timer], table_name: Str) -> Bool {
  timers.size >= earlier.size and every id, was in earlier {
    if was.task.table_name == table_name { timers[id] == was }
  }
}

pub proof fn other_tables_change_nothing(open: Ticket, earlier: [Timer], timers: [Timer]) {
  require open.is_on(earlier), leaves_alone(timers, earlier, open.table_name)
  claim open.time_left(timers) == open.time_left(earlier)
  claim open.is_in_step(timers) == open.is_in_step(earlier)
  claim open.is_under_way(timers) == open.is_under_way(earlier)

  prove every dish in open.dishes {
    every stage in dish.stages {
      timers[stage.id] == earlier[stage.id] and stage.time_left(timers) == stage.time_left(earlier)
    }
  }
}

pub proof fn time_is_left_until_all_is_over(open: Ticket, timers: [Timer]) {
  require open.is_on(timers), open.is_in_step(timers)
  claim (open.time_left(timers) == 0s)
    == every id, timer in timers { not open.has(id) or timer.is_over() }
}

// A step that needs all the time there is has nothing left to wait for.
proof fn due_step_is_ready(dish: Dish, stage: Stage, timers: [Timer], time: Duration) {
  require dish.is_planned(timers),
    dish.is_due_in(timers, time),
    time <= horizon,
    dish.stages.has(stage)
  require timers[stage.id].is_unstarted(), timers[stage.id].left == timers[stage.id].task.length
  require stage.time_left(timers) == time
  claim every need in timers[stage.id].needs {
    need < timers.size and timers[need].phase is :expired
  }

  prove every earlier in dish.stages {
    if timers[stage.id].needs.has(earlier.id) { timers[earlier.id].phase is :expired }
  }
}

proof fn tick_keeps_dish_due(dish: Dish, board: Board, timers: [Timer], time: Duration) {
  spec earlier = board.timers

  require dish.is_planned(earlier),
    dish.is_due_in(earlier, time),
    tick <= time <= horizon,
    time % tick == 0s
  require every stage in dish.stages {
    if earlier[stage.id].is_unstarted() { stage.time_left(earlier) < time }
  }

  require timers.size == earlier.size, every id, was in earlier { timers[id] == after(was, tick) }

  claim dish.is_due_in(timers, time - tick)
  claim if time > tick and dish.stages.any(stage => earlier[stage.id].phase is :running) {
    any stage in dish.stages { stage.time_left(timers) == time - tick }
  }

  prove every stage in dish.stages { stage.time_left(timers) <= time - tick }

  // A step that has just expired hands over to the one that its `following` comes from.
  prove every stage in dish.stages {
    if earlier[stage.id].phase is :running and time > tick {
      any next in dish.stages { next.time_left(timers) == time - tick }
    }
  }
}

pub proof fn tick_keeps_in_step(open: Ticket, board: Board, timers: [Timer]) {
  spec earlier = board.timers
  spec time = open.time_left(earlier)

  require open.is_on(earlier), open.is_in_step(earlier), open.is_under_way(earlier), time > 0s
  require timers.size == earlier.size, every id, was in earlier { timers[id] == after(was, tick) }

  claim open.is_in_step(timers) and open.time_left(timers) == time - tick

  prove time % tick == 0s

  prove every dish in open.dishes {
    dish.is_due_in(timers, time - tick)
      and if time > tick and dish.stages.any(stage => earlier[stage.id].phase is :running) {
        any stage in dish.stages { stage.time_left(timers) == time - tick }
      }
  } by {
    tick_keeps_dish_due(dish, board, timers, time)
  }

  prove open.time_left(timers) == time - tick
}

// Whether the dish that this is a step of has any that isn't over.
pub spec fn dish_is_unfinished(timers: [Timer], task: Task) -> Bool {
  any timer in timers {
    timer.task.table_name == task.table_name
      and timer.task.dish == task.dish
      and not timer.is_over()
  }
}

// While the table has time left after a tick, each dish that was unfinished still is.
pub proof fn no_dish_is_early(open: Ticket, earlier: [Timer], timers: [Timer], id: Int) {
  require open.is_on(earlier),
    open.is_in_step(earlier),
    open.is_in_step(timers),
    open.time_left(timers) > 0s
  require timers.size == earlier.size, every i, was in earlier { timers[i] == after(was, tick) }
  require 0 <= id < earlier.size, open.has(id), not earlier[id].is_over()
  claim dish_is_unfinished(timers, earlier[id].task)

  prove every dish in open.dishes {
    if dish.has(id) { dish.stages.any(stage => not timers[stage.id].is_over()) }
  }
}

spec fn Stage.is_overdue(self, timers: [Timer], time: Duration) -> Bool {
  timers.get(@id) is some(timer) and timer.phase is :pending | :held and @time_left(timers) == time
}

// Some of this table's steps have been held or started, and only those that are due have started.
spec fn Ticket.is_partly_scheduled(self, timers: [Timer], earlier: [Timer]) -> Bool {
  timers.size == earlier.size
    and (every id, was in earlier {
      is_scheduled(timers[id], was) and (@has(id) or timers[id] == was)
    })
    and every dish in @dishes {
      every stage in dish.stages {
        if stage.id < timers.size
            and timers[stage.id].phase is :running
            and earlier[stage.id].phase is not :running {
          stage.time_left(earlier) == @time_left(earlier)
        }
      }
    }
}

// Starting or holding steps, where only those that are due are started.
proof fn scheduling_keeps_in_step(open: Ticket, earlier: [Timer], timers: [Timer]) {
  spec time = open.time_left(earlier)

  require open.is_on(earlier), open.is_in_step(earlier), timers.size == earlier.size
  require every id, was in earlier { is_scheduled(timers[id], was) }
  require every dish in open.dishes {
    every stage in dish.stages {
      if timers[stage.id].phase is :running and earlier[stage.id].phase is not :running {
        stage.time_left(earlier) == time
      }
    }
  }

  claim open.time_left(timers) == time and open.is_in_step(timers)
  claim if every dish in open.dishes {
    every stage in dish.stages { not stage.is_overdue(timers, time) }
  } {
    open.is_under_way(timers) or has_to_wait(timers, open.table_name)
  }

  prove every dish in open.dishes {
    every stage in dish.stages { stage.time_left(timers) == stage.time_left(earlier) }
  }

  prove every dish in open.dishes { dish.is_due_in(timers, time) }
}

// A cancellation takes whole dishes, and a resume finds nothing paused.
proof fn control_keeps_in_step(
  open: Ticket,
  earlier: [Timer],
  timers: [Timer],
  control: Control,
  names: [Text],
) {
  require open.is_on(earlier),
    open.is_in_step(earlier),
    control is not :pause,
    timers.size == earlier.size
  require every id, was in earlier {
    timers[id]
      == if open.has(id) and names.has(was.task.dish) { controlled(was, control) } else { was }
  }

  claim open.is_in_step(timers) and open.time_left(timers) <= open.time_left(earlier)
  claim if control is :resume { open.time_left(timers) == open.time_left(earlier) }

  prove every dish in open.dishes {
    every stage in dish.stages {
      timers[stage.id]
        == if names.has(dish.name) {
          controlled(earlier[stage.id], control)
        } else {
          earlier[stage.id]
        }
    }
  }

  prove open.time_left(timers) <= open.time_left(earlier)
  prove every dish in open.dishes { dish.is_due_in(timers, open.time_left(timers)) }
}

spec fn is_covered(stages: [Stage], timers: [Timer], longest: Duration?) -> Bool {
  every stage in stages {
    stage.id < timers.size
      and (timers[stage.id].is_over()
        or (longest is some(time) and stage.time_left(timers) <= time))
  }
}

spec fn is_new(timer: Timer) -> Bool {
  timer.phase is :pending and not timer.is_paused and timer.left == timer.task.length
}

// None of its steps is cooking or cooked.
pub spec fn Ticket.is_unstarted(self, timers: [Timer]) -> Bool {
  every id, timer in timers { not @has(id) or timer.phase is not :running | :expired }
}

// A new dish can keep step if it needs no longer than the rest, or if they haven't started.
proof fn adding_keeps_in_step(
  was: Ticket,
  now: Ticket,
  earlier: [Timer],
  timers: [Timer],
  recipe: Recipe,
) {
  spec time = was.time_left(earlier)

  require was.is_on(earlier), was.is_in_step(earlier)
  require recipe.time() <= if was.is_unstarted(earlier) { horizon } else { time }
  require now.dishes.size == was.dishes.size + 1, now.dishes[..was.dishes.size] == was.dishes

  spec added = now.dishes[was.dishes.size]

  require added.is_made_from(recipe, earlier.size),
    are_steps_of(timers, earlier.size, recipe, now.table_name)
  require timers[..earlier.size] == earlier, every timer in timers[earlier.size..] { is_new(timer) }

  claim now.is_in_step(timers) and now.time_left(timers) == max(time, recipe.time())

  prove every i, stage in added.stages {
    stage.time_left(timers) == requests.time_from(recipe.steps, i)
  }

  prove every dish in was.dishes {
    every stage in dish.stages {
      timers[stage.id] == earlier[stage.id] and stage.time_left(timers) == stage.time_left(earlier)
    }
  }

  prove now.time_left(timers) == max(time, recipe.time())
  prove every dish in was.dishes { dish.stages.size > 0 and was.has(dish.stages[0].id) }
  prove if was.is_unstarted(earlier) {
    every dish in was.dishes { timers[dish.stages[0].id].phase is not :expired }
  }

  prove added.is_due_in(timers, now.time_left(timers))
  prove every dish in was.dishes { dish.is_due_in(timers, now.time_left(timers)) }
}

pub proof fn tick_finishes_together(open: Ticket, board: Board, timers: [Timer]) {
  spec earlier = board.timers

  require open.is_on(earlier),
    open.is_in_step(earlier),
    open.is_under_way(earlier),
    open.time_left(earlier) > 0s
  require timers.size == earlier.size, every id, was in earlier { timers[id] == after(was, tick) }

  claim (every id, timer in timers { not open.has(id) or timer.is_over() })
    or every id, was in earlier {
      if open.has(id) and not was.is_over() { dish_is_unfinished(timers, was.task) }
    }

  tick_keeps_in_step(open, board, timers)
  time_is_left_until_all_is_over(open, timers)
  if open.time_left(timers) > 0s {
    prove every id, was in earlier {
      if open.has(id) and not was.is_over() { dish_is_unfinished(timers, was.task) }
    } by {
      no_dish_is_early(open, earlier, timers, id)
    }
  }
}

// A tick changes nothing for a table that has nothing cooking.
pub proof fn queued_table_stands_still(open: Ticket, earlier: [Timer], timers: [Timer]) {
  require open.is_on(earlier), open.is_unstarted(earlier)
  require timers.size == earlier.size, every id, was in earlier { timers[id] == after(was, tick) }
  claim open.time_left(timers) == open.time_left(earlier)
  claim open.is_in_step(timers) == open.is_in_step(earlier)

  prove every dish in open.dishes {
    every stage in dish.stages {
      timers[stage.id] == earlier[stage.id] and stage.time_left(timers) == stage.time_left(earlier)
    }
  }
}
