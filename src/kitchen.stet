// The state that every server derives from the log, and from nothing else.
part kitchen_rules

import ./prompts { Refusal }
import ./queue { Changes, Queue, Scope }
import ./requests { Control, Recipe, Request, horizon, slowest, tick }
import ./ticket {
  Ticket, are_steps_of, controlled, dish_is_unfinished, has_to_wait, is_scheduled, leaves_alone,
}
import ./timers { Board, Timer, extends, keeps_steps }

pub type Elapsed = Duration where it > 0s

// What the log holds.
pub type Command = elapse(Elapsed) | request(Frozen<Request>)

pub type Kitchen {
  pub readonly board: Board = Board.new(),
  open_tickets: Map<Text, Ticket> = Map(),  // The oldest comes first.
  queue: Queue = Queue.new(),
  pub readonly next_request: Size = 0,
}
  claim every name, open in @open_tickets { open.table_name == name and open.is_on(@board.timers) }

  // No unfinished step is forgotten.
  claim every id, timer in @board.timers {
    timer.is_over() or (@open_tickets.get(timer.task.table_name) is some(open) and open.has(id))
  }

  // A queued table has nothing cooking.
  claim every name, open in @open_tickets {
    not @queue.has(name) or open.is_unstarted(@board.timers)
  }

pub fn Kitchen.new() -> Kitchen {
  claim every table_name: Text {
    result.is_on_course(table_name) and not result.queue.has(table_name)
  }

  Kitchen {}
}

pub fn Kitchen.apply(edit self, command: Command) uses nothing {
  // Agreed time is the sum of the log's elapsed-time entries.
  claim @board.now == match command {
    :elapse(elapsed) => old @board.now + elapsed
    :request(_) => old @board.now
  }

  claim extends(@board.timeline, old @board.timeline)
    and keeps_steps(@board.timers, old @board.timers)

  claim if command is :elapse(elapsed) {
    @next_request == old @next_request
      and @board.timers.size == old @board.timers.size
      and every id, was in old @board.timers {
        is_scheduled(@board.timers[id], timers.after(was, elapsed))
      }
  }

  // Requests are carried out once each, in order.
  claim if command is :request(request) {
    if request.number == old @next_request {
      @next_request == request.number + 1
        and are_as_ordered(@board.timers, old @board.timers.size, request)
        and every id, was in old @board.timers { is_as_requested(@board.timers[id], was, request) }
    } else {
      identical(self, old self)
    }
  }

  // Only a table that opens with a step on a station is ever queued.
  claim every table_name: Text {
    if @queue.has(table_name) and not (old @queue).has(table_name) {
      command is :request(request) and (old self).may_queue(request, table_name)
    }
  }

  // While a table is queued, it keeps the first rush that it has had since it opened.
  claim every table_name: Text {
    if @queue.has(table_name) {
      @queue.rush_of(table_name) == match command {
        :request(request) if request.number == old @next_request =>
          (old self).rush_after(request, table_name)
        else => (old @queue).rush_of(table_name)
      }
    }
  }

  // A table stays on course, unless someone pauses a dish or orders it too late, or a step of it
  // finds its station full.
  claim every table_name: Text {
    time = (old self).time_left(table_name)
    if (old self).is_on_course(table_name) {
      match command {
        :elapse(elapsed) => if elapsed == tick {
          @keeps_course(table_name)
            and @time_left(table_name) == (old self).time_left_after_tick(table_name)
        }
        :request(request) => if request.number == old @next_request
            and not (old self).is_upset_by(request, table_name) {
          @keeps_course(table_name)
            and is_time_after(request, table_name, time, @time_left(table_name))
        }
      }
    }
  }

  // While it's on course, no dish is left waiting for the others.
  claim every table_name: Text {
    if command == :elapse(tick) and (old self).is_on_course(table_name) {
      finish_together(@board.timers, old @board.timers, table_name)
    }
  }

  // Once it's done, it's on course for its next order, whatever upset the last.
  claim identical(self, old self) or every table_name: Text {
    if is_done(@board.timers, table_name) { @is_on_course(table_name) }
  }

  match command {
    :elapse(elapsed) => {
      @advance(elapsed)
      @queue.release(@board.now)
      @schedule(none)
    }
    :request(request) => {
      // Nothing here relies on a leader to leave out a request's repeats.
      if request.number != @next_request { return }
      was_open = @open_tickets.has(request.table_name)
      @carry_out(request) catch refusal { @board.announce(:refused(request, refusal)) }
      @next_request += 1
      scope: Scope = if was_open { :everyone } else { :newcomer(request.table_name) }
      changes = @queue.rebook(scope, @open_tickets, @board)
      @schedule(changes)
    }
  }
}

// `apply` in the form that claims can call. To a proof, it's none if that call wouldn't return.
pub fn Kitchen.after(self, command: Command) -> Kitchen? {
  var next = copy self
  next.apply(command)
  next
}

fn Kitchen.advance(edit self, elapsed: Elapsed) {
  claim @board.now == old @board.now + elapsed and extends(@board.timeline, old @board.timeline)
  claim @next_request == old @next_request and @board.timers.size == old @board.timers.size
  claim identical(@queue, old @queue)
  claim every id, was in old @board.timers { @board.timers[id] == timers.after(was, elapsed) }
  claim every table_name: Text {
    if elapsed == tick and (old self).is_on_course(table_name) {
      @is_in_step(table_name)
        and @time_left(table_name) == (old self).time_left_after_tick(table_name)
    }
  } by {
    if @open_tickets.get(table_name) is some(open) {
      if @queue.has(table_name) {
        ticket.queued_table_stands_still(open, old @board.timers, @board.timers)
      } else {
        ticket.tick_keeps_in_step(open, old @board, @board.timers)
      }
    }
  }

  claim every table_name: Text {
    if elapsed == tick and (old self).is_on_course(table_name) {
      finish_together(@board.timers, old @board.timers, table_name)
    }
  } by {
    if @open_tickets.get(table_name) is some(open) and not @queue.has(table_name) {
      ticket.tick_finishes_together(open, old @board, @board.timers)
    }
  }

  @board.advance(elapsed)
}

fn Kitchen.carry_out(edit self, request: Frozen<Request>) {
  claim every table_name: Text {
    time = (old self).time_left(table_name)
    if (old self).is_on_course(table_name) and not (old self).is_upset_by(request, table_name) {
      @is_in_step(table_name) and is_time_after(request, table_name, time, @time_left(table_name))
    }
  } by {
    is_left_alone(old self, self, table_name)
  }

  claim @board.now == old @board.now and extends(@board.timeline, old @board.timeline)
  claim @next_request == old @next_request and keeps_steps(@board.timers, old @board.timers)
  claim are_as_ordered(@board.timers, old @board.timers.size, request)
  claim every table_name: Text {
    @queue.has(table_name)
      == ((old @queue).has(table_name) or (old self).may_queue(request, table_name))
  }

  claim every table_name: Text {
    @queue.rush_of(table_name) == (old self).rush_after(request, table_name)
  }

  claim every id, was in old @board.timers {
    now = @board.timers[id]
    if request.action is :control(control, _) and names(request, was) {
      now == controlled(was, control) or (was.is_over() and now == was)
    } else {
      now == was
    }
  }

  match request.action {
    :order(recipes) => @take_order(request, recipes)
    :control(:cancel, none) => @cancel_table(request)
    :control(control, dish) => @control_dishes(request, control, dish)
    :rush => @rush(request)
  }
}

fn Kitchen.cancel_table(edit self, request: Frozen<Request>) {
  edit open = @open_tickets.get(request.table_name) else fail Refusal.no_open_order
  @board.announce(:accepted(request, open.select(@board, none)))
  open.call_off(edit @board)
}

fn Kitchen.control_dishes(edit self, request: Frozen<Request>, control: Control, dish: Text?) {
  open = @open_tickets.get(request.table_name) else fail Refusal.no_open_order
  dishes = open.select(@board, dish)
  @board.announce(:accepted(request, dishes))
  open.control(edit @board, control, dishes)
}

fn Kitchen.rush(edit self, request: Frozen<Request>) {
  open = @open_tickets.get(request.table_name) else fail Refusal.no_open_order
  if not @queue.has(request.table_name) { fail Refusal.already_begun }
  @queue.rush(request.table_name, request.number)
  @board.announce(:accepted(request, open.select(@board, none)))
}

fn Kitchen.take_order(edit self, request: Frozen<Request>, recipes: [Recipe]) {
  // A table that needs no places has nothing to queue for.
  is_opening = not @open_tickets.has(request.table_name)
  if is_opening and recipes.any(recipe => recipe.uses_station()) {
    @queue.join(request.table_name, @board.now)
  }

  var dishes = List<Text>()
  for d, recipe in recipes {
    spec first = old @board.timers.size

    invariant @board.timers.size == first + count_steps(recipes[..d])

    spec name = request.table_name
    spec time = (old self).time_left(name)

    invariant every other: Text {
      other == name or @open_tickets.get(other) == (old @open_tickets).get(other)
    }

    invariant if (old self).is_unstarted(name) { @is_unstarted(name) }
    invariant if (old self).is_on_course(name) and (old self).is_in_time(recipes, name) {
      @is_in_step(name) and @time_left(name) == max(time, slowest(recipes[..d]))
    }

    invariant every k in 0..d {
      are_steps_of(@board.timers, first + count_steps(recipes[..k]), recipes[k], request.table_name)
    }

    dishes.push(@add_dish(request.table_name, recipe))
  }

  @board.announce(:accepted(request, dishes))
}

fn Kitchen.add_dish(edit self, table_name: Text, recipe: Recipe) -> Text {
  spec first = old @board.timers.size
  claim @board.now == old @board.now and extends(@board.timeline, old @board.timeline)
  claim @next_request == old @next_request and identical(@queue, old @queue)
  claim @board.timers.size == first + recipe.steps.size
    and @board.timers[..first] == old @board.timers
  claim are_steps_of(@board.timers, first, recipe, table_name)
  claim every other: Text {
    other == table_name or @open_tickets.get(other) == (old @open_tickets).get(other)
  }

  spec time = (old self).time_left(table_name)
  spec is_fresh = (old self).is_unstarted(table_name)
  claim if is_fresh { @is_unstarted(table_name) }
  claim if (old self).is_in_step(table_name)
      and recipe.time() <= if is_fresh { horizon } else { time } {
    @is_in_step(table_name) and @time_left(table_name) == max(time, recipe.time())
  }

  edit open = @open_tickets.get_or_insert(table_name, Ticket.new(table_name))
  open.add(edit @board, recipe)
}

// Gives each table its prompts, oldest first. `rebooked` is what a request did to the bookings. A
// tick has none, and leaves a table that's still queued with nothing to be told.
fn Kitchen.schedule(edit self, rebooked: Changes?) {
  spec earlier = old @board.timers
  claim @board.now == old @board.now and extends(@board.timeline, old @board.timeline)
  claim @next_request == old @next_request and @board.timers.size == earlier.size
  claim identical(@queue, old @queue)
  claim every id, was in earlier { is_scheduled(@board.timers[id], was) }
  claim every table_name: Text {
    if (old self).is_in_step(table_name) {
      @keeps_course(table_name) and @time_left(table_name) == (old self).time_left(table_name)
    }
  } by {
    if (old @open_tickets).get(table_name) is some(open) {
      ticket.time_is_left_until_all_is_over(open, @board.timers)
    }
  }

  claim every table_name: Text {
    if is_done(@board.timers, table_name) { @is_on_course(table_name) }
  }

  var has_served = false
  for _, open in @open_tickets {
    invariant every id, was in earlier { is_scheduled(@board.timers[id], was) }
    invariant every name, other in @open_tickets {
      if other.is_in_step(earlier) {
        other.is_in_step(@board.timers)
          and other.time_left(@board.timers) == other.time_left(earlier)
          and (_rest.has(name)
            or @queue.has(name)
            or other.is_under_way(@board.timers)
            or has_to_wait(@board.timers, name))
      }
    }

    invariant every name, other in @open_tickets {
      not @queue.has(name) or other.is_unstarted(@board.timers)
    }

    invariant has_served or every name, other in @open_tickets {
      _rest.has(name) or any id, was in earlier { other.has(id) and not was.is_over() }
    }

    spec before = @board.timers
    if open.is_over(@board) {
      open.serve(edit @board)
      has_served = true
    } else if not @queue.has(open.table_name) {
      open.schedule(edit @board)
    } else if rebooked is some(changes) {
      changes.announce(open.table_name, edit @board)
      open.hold(edit @board)
    }

    prove every name, other in @open_tickets {
      if name != open.table_name {
        other.time_left(@board.timers) == other.time_left(before)
          and other.is_in_step(@board.timers) == other.is_in_step(before)
          and other.is_under_way(@board.timers) == other.is_under_way(before)
          and has_to_wait(@board.timers, name) == has_to_wait(before, name)
      }
    } by {
      ticket.other_tables_change_nothing(other, before, @board.timers)
    }
  }

  if has_served { @close_finished_tickets() }
}

fn Kitchen.close_finished_tickets(edit self) {
  claim identical(self, Kitchen { ..old self, open_tickets: @open_tickets })
  claim every name: Text {
    @open_tickets.get(name) == match (old @open_tickets).get(name) {
      some(open) if any id, timer in @board.timers { open.has(id) and not timer.is_over() } => open
      else => none
    }
  }

  @open_tickets.retain((_, open) => not open.is_over(@board))
}
