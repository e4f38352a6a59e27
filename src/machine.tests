const first_of_three = Setup { id: 0, cluster_size: 3 }

test "skews and drifts add up" {
  var machine = Machine.new(first_of_three, 1)
  machine.suffer(10s, :drift(20_000))
  machine.suffer(20s, :skew(-3h))
  machine.suffer(110s, :drift(-500_000))
  expect machine.clock_error(110s) == 2s - 3h
  expect machine.clock_error(120s) == -3s - 3h
}

test "overlapping crashes last until the last one ends" {
  var machine = Machine.new(first_of_three, 1)
  machine.suffer(0s, :crash(10s))
  machine.suffer(1s, :crash(2s))
  expect not machine.restart_if_due(9s) and machine.server() is none
  expect machine.restart_if_due(10s) and machine.is_reachable()
  machine.suffer(11s, :crash(none))
  expect not machine.restart_if_due(1_000_000h)
}

test "an isolated machine keeps running, and a restart doesn't reconnect it" {
  var machine = Machine.new(first_of_three, 1)
  machine.suffer(0s, :isolate(10s))
  machine.suffer(1s, :isolate(1s))
  expect machine.server() is not none and not machine.is_reachable()
  machine.suffer(2s, :crash(1s))
  expect machine.restart_if_due(3s) and not machine.reconnect_if_due(3s)
  expect machine.reconnect_if_due(10s) and machine.is_reachable()
}
