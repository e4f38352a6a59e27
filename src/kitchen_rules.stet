// The words in which the kitchen's claims are written. Nothing here is compiled.
part of kitchen

// Whether the request is a control for this timer's dish.
spec fn names(request: Request, timer: Timer) -> Bool {
  request.action is :control(_, dish)
    and timer.task.table_name == request.table_name
    and (dish is none or dish == timer.task.dish)
}

// A pause, resume or cancellation reaches each unfinished timer that it names, and no request
// changes any that it doesn't name. Nor can it change how one ended.
spec fn is_as_requested(now: Timer, was: Timer, request: Request) -> Bool {
  if request.action is :control(control, _) and names(request, was) {
    if was.is_over() { now.phase == was.phase } else { is_scheduled(now, controlled(was, control)) }
  } else {
    is_scheduled(now, was)
  }
}

spec fn count_steps(recipes: [Recipe]) -> Int { recipes.sum(recipe => recipe.steps.size) }

// The timers from `first` on are just the steps that the request orders.
spec fn are_as_ordered(timers: [Timer], first: Int, request: Request) -> Bool {
  :order(recipes) = request.action else return timers.size == first
  timers.size == first + count_steps(recipes) and every d, recipe in recipes {
    are_steps_of(timers, first + count_steps(recipes[..d]), recipe, request.table_name)
  }
}

// How long it is until the table is served.
pub spec fn Kitchen.time_left(self, table_name: Text) -> Duration {
  if @open_tickets.get(table_name) is some(open) { open.time_left(@board.timers) } else { 0s }
}

spec fn Kitchen.is_in_step(self, table_name: Text) -> Bool {
  if @open_tickets.get(table_name) is some(open) { open.is_in_step(@board.timers) }
}

spec fn Kitchen.is_unstarted(self, table_name: Text) -> Bool {
  if @open_tickets.get(table_name) is some(open) { open.is_unstarted(@board.timers) }
}

// The table has no open order, or else its dishes are all set to finish when its time is up. That
// time stands still while it's queued.
pub spec fn Kitchen.is_on_course(self, table_name: Text) -> Bool {
  timers = @board.timers
  if @open_tickets.get(table_name) is some(open) {
    open.is_in_step(timers)
      and (@queue.has(table_name) or open.is_under_way(timers))
      and open.time_left(timers) > 0s
  }
}

// A table that was on course still is, unless one of its steps is waiting for a place.
spec fn Kitchen.keeps_course(self, table_name: Text) -> Bool {
  @is_on_course(table_name) or has_to_wait(@board.timers, table_name)
}

spec fn Kitchen.time_left_after_tick(self, table_name: Text) -> Duration {
  time = @time_left(table_name)
  if @queue.has(table_name) { time } else { max(time - tick, 0s) }
}

// Whether the request is a table's first order, and has a step that needs a place.
spec fn Kitchen.may_queue(self, request: Request, table_name: Text) -> Bool {
  request.table_name == table_name
    and not @open_tickets.has(table_name)
    and request.action is :order(recipes)
    and any recipe in recipes {
      any step in recipe.steps { step.station is not none }
    }
}

// A table opens with no rush, and only its own first rush gives it one.
spec fn Kitchen.rush_after(self, request: Request, table_name: Text) -> Size? {
  if @may_queue(request, table_name) { return none }
  was = @queue.rush_of(table_name)
  is_rushed = request.action is :rush
    and request.table_name == table_name
    and @open_tickets.has(table_name)
    and @queue.has(table_name)
  if is_rushed and was is none { request.number } else { was }
}

// An order is too late if its table is cooking, and will be ready before one of its dishes could
// be.
spec fn Kitchen.is_in_time(self, recipes: [Recipe], table_name: Text) -> Bool {
  time = @time_left(table_name)
  slowest(recipes) <= if time == 0s or @queue.has(table_name) { horizon } else { time }
}

// Whether this is a pause or a late order for the table.
spec fn Kitchen.is_upset_by(self, request: Request, table_name: Text) -> Bool {
  request.table_name == table_name and match request.action {
    :order(recipes) => not @is_in_time(recipes, table_name)
    :control(control, _) => control is :pause
    :rush => false
  }
}

// The orders that a table begins with set its time, and only a cancellation changes that.
spec fn is_time_after(request: Request, table_name: Text, was: Duration, now: Duration) -> Bool {
  if request.table_name != table_name { return now == was }
  match request.action {
    :order(recipes) => now == max(was, slowest(recipes))
    :control(control, _) => if control is :cancel { now <= was } else { now == was }
    :rush => now == was
  }
}

spec fn is_done(timers: [Timer], table_name: Text) -> Bool {
  every timer in timers { timer.task.table_name != table_name or timer.is_over() }
}

// None of the table's dishes has just finished, unless they all have.
spec fn finish_together(timers: [Timer], earlier: [Timer], table_name: Text) -> Bool {
  is_done(timers, table_name) or every was in earlier {
    if was.task.table_name == table_name and not was.is_over() {
      dish_is_unfinished(timers, was.task)
    }
  }
}

// A table whose ticket and timers are as they were is as far along as it was.
proof fn is_left_alone(was: Kitchen, now: Kitchen, table_name: Text) {
  claim if was.open_tickets.get(table_name) == now.open_tickets.get(table_name)
      and leaves_alone(now.board.timers, was.board.timers, table_name) {
    now.is_in_step(table_name) == was.is_in_step(table_name)
      and now.time_left(table_name) == was.time_left(table_name)
  }

  if was.open_tickets.get(table_name) is some(open)
      and leaves_alone(now.board.timers, was.board.timers, table_name) {
    ticket.other_tables_change_nothing(open, was.board.timers, now.board.timers)
  }
}

// A table that's on course is done when its time is up, and no sooner.
pub proof fn time_left_is_true(kitchen: Kitchen, table_name: Text) {
  require kitchen.is_on_course(table_name)

  spec timers = kitchen.board.timers
  claim (kitchen.time_left(table_name) == 0s) == is_done(timers, table_name)
}
