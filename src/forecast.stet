// Works out the places that tables will take if no more requests come. It cooks a copy of them on a
// board of its own, so a forecast follows the same rules as the kitchen.
import ./load { Load }
import ./ticket { Ticket }
import ./timers { Board }

pub type Forecast { board: Board, tickets: List<Ticket> = [] }
  claim every open in @tickets { open.is_on(@board.timers) }

pub fn Forecast.new(now: Duration) -> Forecast {
  var board = Board.new()
  board.advance(now)
  Forecast { board }
}

// Add the oldest table first.
pub fn Forecast.add(edit self, open: Ticket, board: Board) {
  @tickets.push(open.copy_rest(board, edit @board))
}

// Cooks until every table is served, or is held up for good by a pause.
pub fn Forecast.run(edit self) -> Load {
  var load = Load.new()
  loop {
    invariant every open in @tickets { open.is_on(@board.timers) }

    for open in @tickets {
      invariant every other in @tickets { other.is_on(@board.timers) }

      open.schedule(edit @board)
    }

    @tickets.retain(open => not open.is_over(@board))
    load.record(@board.now, @board.places_taken)
    wait = @tickets.filter_map(open => open.time_to_next_change(@board)).min() else return load
    @board.advance(wait)
  }
}
