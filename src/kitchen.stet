// The state that every server derives from the log, and from nothing else.
import ./prompts { Refusal }
import ./requests { Request }
import ./ticket { Ticket }
import ./timers { Board, extends }

pub type Elapsed = Duration where it > 0s

// What the log holds.
pub type Command = elapse(Elapsed) | request(Frozen<Request>)

pub type Kitchen {
  pub readonly board: Board = Board.new(),
  open_tickets: Map<Text, Ticket> = Map(),
  next_request: Size = 0,
}

pub fn Kitchen.new() -> Kitchen { Kitchen {} }

pub fn Kitchen.apply(edit self, command: Command) uses nothing {
  // Agreed time is the sum of the log's elapsed-time entries.
  claim @board.now == match command {
    :elapse(elapsed) => old @board.now + elapsed
    :request(_) => old @board.now
  }

  claim extends(@board.timeline, old @board.timeline)

  match command {
    :elapse(elapsed) => @board.advance(elapsed)
    :request(request) => {
      // A request that's sent again can be in the log twice.
      if request.number != @next_request { return }
      @next_request += 1
      @carry_out(request) catch refusal { @board.announce(:refused(request, refusal)) }
    }
  }

  @open_tickets.retain((_, open) => open.schedule(edit @board))
}

// `apply` in the form that claims can call. To a proof, it's none if that call wouldn't return.
pub fn Kitchen.after(self, command: Command) -> Kitchen? {
  var next = copy self
  next.apply(command)
  next
}

fn Kitchen.carry_out(edit self, request: Frozen<Request>) {
  match request.action {
    :order(recipes) => {
      edit open = @open_tickets.get_or_insert(request.table_name, Ticket.new(request.table_name))
      dishes = recipes.map(recipe => open.add(edit @board, recipe))
      @board.announce(:accepted(request, dishes))
    }
    :control(control, dish) => {
      open = @open_tickets.get(request.table_name) else fail Refusal.no_open_order
      dishes = open.select(@board, dish)
      @board.announce(:accepted(request, dishes))
      open.control(edit @board, control, dishes)
    }
  }
}
