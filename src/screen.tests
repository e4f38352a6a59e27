fn served(tables: [Str]) -> List<Prompt> {
  tables.map(table_name => Prompt { at: 0s, news: :notice(:ready(table_name, [])) })
}

test "a prompt is shown once, however many servers report or replay it" {
  var screen = Screen.new(2)
  screen.report(0, served(["a", "b"]))
  screen.report(1, served(["a"]))
  expect screen.has_heard_all_from(0) and not screen.has_heard_all_from(1)
  screen.forget(0)
  screen.report(0, served(["a", "b", "c"]))
  expect screen.shown == served(["a", "b", "c"])
}

test "a server that differs is caught, even in a replay" {
  var screen = Screen.new(2)
  screen.report(0, served(["a", "b"]))
  expect screen.report(1, served(["a", "c"])) fails Disagreement { server: 1, position: 1 }
  screen.forget(0)
  expect screen.report(0, served(["b"])) fails Disagreement { server: 0, position: 0 }
}
