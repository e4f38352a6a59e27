// What the staff can ask of the kitchen.

// Time goes into the log in equal ticks. A step's length is a whole number of them, so no timer
// overshoots, and a table's dishes end on the same one.
pub const tick = 100ms

pub type Length = Duration where it > 0s and it % tick == 0s

pub const most_places = 1000

pub type Places = Size where 1 <= it <= most_places

// Each step carries its station with it, so that the log says all that a server needs to know.
pub data Station { name: Text, places: Places }

// `needs` holds the positions in the recipe of the steps that have to finish first.
pub data Step { name: Text, length: Length, needs: List<Size> = [], station: Station? = none }

// A step can only need earlier ones, so no recipe has a cycle.
pub data Recipe { name: Text, steps: List<Step> }
  where steps.size > 0,
    every i, step in steps {
      every need in step.needs { need < i }
    }

pub fn Recipe.uses_station(self) -> Bool { @steps.any(step => step.station is not none) }

// Durations stop growing at about 36,000 years, so claims that add them up stop well short of that.
pub const horizon = 1000 * 365 * 24h

pub spec fn is_in_ticks(time: Duration) -> Bool {
  time > horizon or (time >= 0s and time % tick == 0s)
}

// The longest chain of steps that waits for step `at`, and that begins at `from` or later.
pub spec fn time_after(steps: [Step], at: Int, from: Int) -> Duration {
  require from >= 0
  decreases steps.size - from
  claim is_in_ticks(result)

  if from >= steps.size { return 0s }
  rest = time_after(steps, at, from + 1)
  if not steps[from].needs.any(need => need == at) { return rest }
  max(rest, steps[from].length + time_after(steps, from, from + 1))
}

// How long a dish needs from the start of this step.
pub spec fn time_from(steps: [Step], at: Int) -> Duration {
  require 0 <= at < steps.size

  steps[at].length + time_after(steps, at, at + 1)
}

// How long a dish takes if nothing holds it up.
pub spec fn Recipe.time(self) -> Duration {
  opaque

  claim every i in 0..@steps.size { time_from(@steps, i) <= result }
  claim any i in 0..@steps.size { time_from(@steps, i) == result }

  range_list(0, @steps.size).map(i => time_from(@steps, i)).max() else 0s
}

// How long the slowest of these dishes takes.
pub spec fn slowest(recipes: [Recipe]) -> Duration {
  claim result >= 0s and every recipe in recipes { recipe.time() <= result }

  last = recipes.last() else return 0s
  max(slowest(recipes[..recipes.size - 1]), last.time())
}

pub proof fn time_after_is_longest(steps: [Step], at: Int, from: Int) {
  require from >= 0
  decreases steps.size - from

  spec time = time_after(steps, at, from)
  claim every i in from..steps.size {
    if steps[i].needs.any(need => need == at) { time >= time_from(steps, i) }
  }

  claim time == 0s or any i in from..steps.size {
    steps[i].needs.any(need => need == at) and time == time_from(steps, i)
  }

  if from < steps.size { time_after_is_longest(steps, at, from + 1) }
}

pub type Control = pause | resume | cancel

// A control without a dish's name is for the whole table.
pub type Action = order(List<Recipe>) | control(Control, dish: Text?) | rush

// Requests are numbered from 0, so that one which is sent twice is carried out once.
pub data Request { number: Size, table_name: Text, action: Action }

pub fn Request.wording(self) -> Text {
  match @action {
    :order(recipes) => "order {recipes.map(recipe => recipe.name).join(", ")}"
    :control(control, dish) => "{control.name} {dish else "everything"}"
    :rush => "rush"
  }
}
