const grill = Station { name: "grill", places: 3 }
const fryer = Station { name: "fryer", places: 3 }

// The places that are taken in one second, at the grill and at the fryer.
type Taken = Int where 0 <= it <= 3
type Seconds = List<(Taken, Taken)> where it.size <= 6

fn load_of(seconds: [(Taken, Taken)]) -> Load {
  var load = Load.new()
  for second, (grilling, frying) in seconds {
    load.record(second * 1s, Map.of_pairs([(grill, Int(grilling)), (fryer, Int(frying))]))
  }

  load
}

test "a plan takes a gap that it just fits, and the next one goes after it" {
  var load = load_of([(3, 0), (1, 0), (1, 0), (3, 0), (0, 0)])
  plan = load_of([(2, 0), (2, 0), (0, 0)])
  expect load.book(plan, 0s) == 1s
  expect load.book(plan, 0s) == 4s
  expect load.book(Load.new(), 0s) == 0s
}

test "a plan that never fits takes no places" {
  var load = load_of([(0, 2)])
  expect load.book(load_of([(3, 2), (0, 0)]), 0s) is none
  expect load.book(load_of([(3, 1), (0, 0)]), 0s) == 0s
}

type Plans = List<Seconds> where it.size <= 6

test "each plan is booked for the first second from which it fits" (
  busy: Seconds,
  for_good: (Taken, Taken),
  plans: Plans,
) {
  var load = load_of(busy + [for_good])
  var model = List.filled_by(60, second => busy.get(second) else for_good)
  for now, plan in plans {
    expected = List
      .filled_by(50, start => start)
      .find_where(
        start => start >= now and every i, needed in plan {
          model[start + i].0 + needed.0 <= 3 and model[start + i].1 + needed.1 <= 3
        }
      )

    expect load.book(load_of(plan + [(0, 0)]), now * 1s) == expected.map(start => start * 1s)
    start = expected else continue
    for i, needed in plan {
      model[start + i] = (model[start + i].0 + needed.0, model[start + i].1 + needed.1)
    }
  }
}
