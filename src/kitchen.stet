// The state that every server derives from the log, and from nothing else.
import ./prompts { Refusal }
import ./requests { Recipe, Request }
import ./ticket { Ticket, are_steps_of, controlled, is_scheduled }
import ./timers { Board, Timer, extends, keeps_steps }

pub type Elapsed = Duration where it > 0s

// What the log holds.
pub type Command = elapse(Elapsed) | request(Frozen<Request>)

pub type Kitchen {
  pub readonly board: Board = Board.new(),
  open_tickets: Map<Text, Ticket> = Map(),
  next_request: Size = 0,
}
  claim every name, open in @open_tickets { open.table_name == name and open.is_on(@board.timers) }

  // No unfinished step is forgotten.
  claim every id, timer in @board.timers {
    timer.is_over() or (@open_tickets.get(timer.task.table_name) is some(open) and open.has(id))
  }

pub fn Kitchen.new() -> Kitchen { Kitchen {} }

// Whether the request is a control for this timer's dish.
spec fn names(request: Request, timer: Timer) -> Bool {
  request.action is :control(_, dish)
    and timer.task.table_name == request.table_name
    and (dish is none or dish == timer.task.dish)
}

// A pause, resume or cancellation reaches each unfinished timer that it names, and no request
// changes any that it doesn't name. Nor can it change how one ended.
spec fn is_as_requested(now: Timer, was: Timer, request: Request) -> Bool {
  if request.action is :control(control, _) and names(request, was) {
    if was.is_over() { now.phase == was.phase } else { is_scheduled(now, controlled(was, control)) }
  } else {
    is_scheduled(now, was)
  }
}

spec fn count_steps(recipes: [Recipe]) -> Int { recipes.sum(recipe => recipe.steps.size) }

// The timers from `first` on are just the steps that the request orders.
spec fn are_as_ordered(timers: [Timer], first: Int, request: Request) -> Bool {
  :order(recipes) = request.action else return timers.size == first
  timers.size == first + count_steps(recipes) and every d, recipe in recipes {
    are_steps_of(timers, first + count_steps(recipes[..d]), recipe, request.table_name)
  }
}

pub fn Kitchen.apply(edit self, command: Command) uses nothing {
  // Agreed time is the sum of the log's elapsed-time entries.
  claim @board.now == match command {
    :elapse(elapsed) => old @board.now + elapsed
    :request(_) => old @board.now
  }

  claim extends(@board.timeline, old @board.timeline)
    and keeps_steps(@board.timers, old @board.timers)

  claim if command is :elapse(elapsed) {
    @next_request == old @next_request
      and @board.timers.size == old @board.timers.size
      and every id, was in old @board.timers {
        is_scheduled(@board.timers[id], timers.after(was, elapsed))
      }
  }

  // Requests are carried out once each, in order.
  claim if command is :request(request) {
    if request.number == old @next_request {
      @next_request == request.number + 1
        and are_as_ordered(@board.timers, old @board.timers.size, request)
        and every id, was in old @board.timers { is_as_requested(@board.timers[id], was, request) }
    } else {
      identical(self, old self)
    }
  }

  match command {
    :elapse(elapsed) => @board.advance(elapsed)
    :request(request) => {
      // A request that's sent again can be in the log twice.
      if request.number != @next_request { return }
      @next_request += 1
      @carry_out(request) catch refusal { @board.announce(:refused(request, refusal)) }
    }
  }

  @schedule()
}

// `apply` in the form that claims can call. To a proof, it's none if that call wouldn't return.
pub fn Kitchen.after(self, command: Command) -> Kitchen? {
  var next = copy self
  next.apply(command)
  next
}

fn Kitchen.carry_out(edit self, request: Frozen<Request>) {
  claim @board.now == old @board.now and extends(@board.timeline, old @board.timeline)
  claim @next_request == old @next_request and keeps_steps(@board.timers, old @board.timers)
  claim are_as_ordered(@board.timers, old @board.timers.size, request)
  claim every id, was in old @board.timers {
    now = @board.timers[id]
    if request.action is :control(control, _) and names(request, was) {
      now == controlled(was, control) or (was.is_over() and now == was)
    } else {
      now == was
    }
  }

  match request.action {
    :order(recipes) => {
      var dishes = List<Text>()
      for d, recipe in recipes {
        spec first = old @board.timers.size

        invariant @board.timers.size == first + count_steps(recipes[..d])
        invariant first <= @board.timers.size and @board.timers[..first] == old @board.timers
        invariant every k in 0..d {
          are_steps_of(
            @board.timers,
            first + count_steps(recipes[..k]),
            recipes[k],
            request.table_name,
          )
        }

        dishes.push(@add_dish(request.table_name, recipe))
      }

      @board.announce(:accepted(request, dishes))
    }
    :control(control, dish) => {
      open = @open_tickets.get(request.table_name) else fail Refusal.no_open_order
      dishes = open.select(@board, dish)
      @board.announce(:accepted(request, dishes))
      open.control(edit @board, control, dishes)
    }
  }
}

fn Kitchen.add_dish(edit self, table_name: Str, recipe: Recipe) -> Text {
  spec first = old @board.timers.size
  claim @board.now == old @board.now and extends(@board.timeline, old @board.timeline)
  claim @next_request == old @next_request
  claim @board.timers.size == first + recipe.steps.size
    and @board.timers[..first] == old @board.timers
  claim are_steps_of(@board.timers, first, recipe, table_name)

  edit open = @open_tickets.get_or_insert(table_name, Ticket.new(table_name))
  open.add(edit @board, recipe)
}

fn Kitchen.schedule(edit self) {
  claim @board.now == old @board.now and extends(@board.timeline, old @board.timeline)
  claim @next_request == old @next_request and @board.timers.size == old @board.timers.size
  claim every id, was in old @board.timers { is_scheduled(@board.timers[id], was) }

  for _, open in @open_tickets {
    invariant @board.timers.size == old @board.timers.size
    invariant every id, was in old @board.timers { is_scheduled(@board.timers[id], was) }

    open.schedule(edit @board)
  }

  @open_tickets.retain((_, open) => not open.is_over(@board))
}
