// The tables that haven't begun, and when each of them will.
//
// Bookings only change at a request. Between requests the kitchen does just what was forecast, as
// no booking takes a place that a table which has begun, or an earlier booking, is going to want.
import ./forecast { Forecast }
import ./load { Load }
import ./ticket { Ticket }
import ./timers { Board, extends }

// `begins` is an agreed time, or none if the table waits on a pause. `rush` is the number of the
// request that first rushed the table.
data Booking { begins: Duration?, rush: Size? = none }

// A table that opens is booked behind the rest, so it moves none of them. A request for a table
// that's already open may move any booking.
pub type Scope = newcomer(table_name: Text) | everyone

// The bookings that one request made or moved, each with its new `begins`.
pub type Changes { begins: Map<Text, Duration?> = Map() }

pub type Queue {
  bookings: Map<Text, Booking> = Map(),  // The oldest comes first.
  // The places that begun and booked tables take, by agreed time. It's only worked out once there's
  // a table to book.
  load: Load? = none,
}

pub fn Queue.new() -> Queue { Queue {} }
pub fn Queue.has(self, table_name: Text) -> Bool { @bookings.has(table_name) }

// The number of the request that rushed the table, if it's queued and one did.
pub spec fn Queue.rush_of(self, table_name: Text) -> Size? { (try @bookings.get(table_name)).rush }

// The table expects to begin at once, until it's booked.
pub fn Queue.join(edit self, table_name: Text, now: Duration) {
  claim every name: Text { @has(name) == (name == table_name or (old self).has(name)) }
  claim every name: Text {
    @rush_of(name) == if name == table_name { none } else { (old self).rush_of(name) }
  }

  @bookings[table_name] = Booking { begins: now }
}

// A table that's already rushed keeps its turn.
pub fn Queue.rush(edit self, table_name: Text, request_number: Size) {
  claim every name: Text { @has(name) == (old self).has(name) }
  claim every name: Text {
    was = (old self).rush_of(name)
    if name == table_name and was is none {
      @rush_of(name) == request_number
    } else {
      @rush_of(name) == was
    }
  }

  edit booking = @bookings.get(table_name) else panic("only a queued table is rushed")
  booking.rush = booking.rush else request_number
}

// Lets out the tables whose time has come.
pub fn Queue.release(edit self, now: Duration) {
  claim every name: Text { (old self).has(name) or not @has(name) }
  claim every name: Text { @rush_of(name) == (old self).rush_of(name) or not @has(name) }

  @bookings.retain((_, booking) => not (booking.begins is some(time) and time <= now))
}

// Brings the bookings up to date after a request, and lets out the tables that can begin at once.
// The tickets are in order of age, oldest first.
pub fn Queue.rebook(edit self, scope: Scope, tickets: Map<Text, Ticket>, board: Board) -> Changes {
  claim every name: Text { (old self).has(name) or not @has(name) }
  claim every name: Text { @rush_of(name) == (old self).rush_of(name) or not @has(name) }

  names: List<Text> = match scope {
    :newcomer(table_name) => if @has(table_name) { [table_name] } else { [] }
    :everyone => {
      @load = none
      @booking_order()
    }
  }

  changes = @book(names, tickets, board)
  @release(board.now)
  changes
}

// Books these tables in turn, into the places that the load leaves.
fn Queue.book(edit self, names: [Text], tickets: Map<Text, Ticket>, board: Board) -> Changes {
  claim every name: Text { @has(name) == (old self).has(name) }
  claim every name: Text { @rush_of(name) == (old self).rush_of(name) }

  var changes = Changes {}
  if names.is_empty() { return changes }
  var load = @load.take() else @load_of_begun(tickets, board)
  for name in names {
    edit booking = @bookings.get(name) else panic("only a queued table is booked")
    open = tickets.get(name) else panic("a queued table has an open order")
    begins = if open.has_paused_dish(board) {
      none
    } else {
      load.book(plan(open, board), board.now)
    }

    if begins != booking.begins { changes.begins[name] = begins }
    booking.begins = begins
  }

  @load = load
  changes
}

// Rushed tables come first, in the order of their rushes, and then the others, oldest first. That's
// all that a rush gains, as a table that began before its whole plan fitted would make a step wait.
fn Queue.booking_order(self) -> List<Text> {
  claim result.size == @bookings.size and every name, _ in @bookings { result.has(name) }
  claim every i, name in result {
    if @rush_of(name) is some(rush) {
      every ahead in result[..i] { @rush_of(ahead) is some(earlier) and earlier <= rush }
    }
  }

  @bookings.entry_list()
    .sorted_by(entry => (entry.value.rush is none, entry.value.rush else 0))
    .map(entry => entry.key)
}

fn Queue.load_of_begun(self, tickets: Map<Text, Ticket>, board: Board) -> Load {
  var begun = Forecast.new(board.now)
  for name, open in tickets {
    if not @has(name) { begun.add(open, board) }
  }

  begun.run()
}

// How the table would cook, from 0s, if it were alone in the kitchen.
fn plan(open: Ticket, board: Board) -> Load {
  var alone = Forecast.new(0s)
  alone.add(open, board)
  alone.run()
}

// Tells the cooks of the table's booking, if it's one of these.
pub fn Changes.announce(self, table_name: Text, edit board: Board) {
  claim board.now == old board.now and extends(board.timeline, old board.timeline)
  claim board.timers == old board.timers

  if @begins.get(table_name) is some(begins) {
    board.announce(:queued(table_name, begins.map(time => time - board.now)))
  }
}
