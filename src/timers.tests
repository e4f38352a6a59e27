// Timer 0 sears for 10s, and timer 1 then rests for 5s.
fn steak() -> Board {
  var board = Board {}
  board.add(Task { table_name: "7", dish: "steak", step: "sear", length: 10s }, [])
  board.add(Task { table_name: "7", dish: "steak", step: "rest", length: 5s }, [0])
  board
}

fn Board.told(self) -> List<Text> { @timeline.map(prompt => "{prompt.at} {prompt.wording()}") }

test "a timer expires once, when its time is used up" {
  var board = steak()
  board.advance(3s)
  board.start_or_wait(0)
  board.advance(9900ms)
  expect board.told() == ["3s steak: start sear"]
  board.advance(100ms)
  board.advance(1h)
  expect board.told() == ["3s steak: start sear", "13s steak: finish sear"]
}

test "a step can start only after the step it needs, and only once" {
  var board = steak()
  expect board.can_start(0) and not board.can_start(1)
  board.start_or_wait(0)
  expect not board.can_start(0) and not board.can_start(1)
  board.advance(10s)
  expect not board.can_start(0) and board.can_start(1)
}

test "a hold is announced once" {
  var board = steak()
  board.hold(0)
  board.hold(0)
  board.advance(1m)
  board.start_or_wait(0)
  board.hold(0)
  expect board.told() == ["0s steak: hold sear", "60s steak: start sear"]
}
