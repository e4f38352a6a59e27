import ./requests { Recipe, Step }
import ./test_kitchen { fryer }

const fries = Recipe {
  name: "fries",
  steps: [
    Step { name: "cut", length: 2s },
    Step { name: "fry", length: 3s, needs: [0], station: fryer },
  ],
}

const stew = Recipe { name: "stew", steps: [Step { name: "simmer", length: 9s }] }

// Forecasts a table that has cooked for a while, and whose fries may then have been paused.
fn load_after(recipes: [Recipe], seconds: Int, is_paused: Bool = false) -> Load {
  var board = Board.new(), open = Ticket.new("7")
  for recipe in recipes { _ = open.add(edit board, recipe) }
  for _ in 0..seconds {
    open.schedule(edit board)
    board.advance(1s)
  }

  if is_paused { open.control(edit board, :pause, ["fries"]) }
  var forecast = Forecast.new(0s)
  forecast.add(open, board)
  forecast.run()
}

fn frying(from: Duration, until: Duration?) -> Load {
  var load = Load.new()
  load.record(from, Map.of_pairs([(fryer, 1)]))
  if until is some(end) { load.record(end, Map.of_pairs([(fryer, 0)])) }
  load
}

test "a forecast has a table's holds, and its waits for its own dishes" {
  expect load_after([stew, fries], 0) == frying(6s, 9s)
  expect load_after([fries, fries], 0) == frying(2s, 8s)
}

test "a forecast goes on from where a table has got to" {
  seconds = each(0..9)
  expect load_after([stew, fries], seconds) == frying(max(6 - seconds, 0) * 1s, (9 - seconds) * 1s)
}

test "a paused step keeps its place for good, or else never takes one" {
  expect load_after([stew, fries], 7, is_paused: true) == frying(0s, none)
  expect load_after([stew, fries], 5, is_paused: true) == Load.new()
}
