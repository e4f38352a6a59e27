// One table's dishes, and the scheduler that makes them finish together.
//
// A step's *lead* is how long its dish still needs from that step on. The longest lead at a table
// is how long the table still needs, so each step is held until its own lead is the longest. No
// start time is ever stored, and so nothing has to be planned again when an order changes.
import ./prompts { Refusal, Task, TimerId }
import ./requests { Control, Recipe }
import ./timers { Board, extends }

// `following` is the length of the longest chain of steps that wait for this one.
type Stage { id: TimerId, following: Duration }
type Dish { name: Text, recipe_name: Text, stages: List<Stage> }

pub type Ticket { table_name: Text, dishes: List<Dish> = [] }

pub fn Ticket.new(take table_name: Text) -> Ticket { Ticket { table_name } }

// Returns the dish's name, which is "steak" for a table's first steak and "steak/2" for its second.
pub fn Ticket.add(edit self, edit board: Board, recipe: Recipe) -> Text {
  claim board.now == old board.now and extends(board.timeline, old board.timeline)

  earlier = @dishes.count(dish => dish.recipe_name == recipe.name)
  name = if earlier == 0 { "{recipe.name}" } else { "{recipe.name}/{earlier + 1}" }
  first_id = board.timers.size
  var stages = List<Stage>()
  for i, following in time_following(recipe) {
    step = recipe.steps[i]
    task = Task { table_name: @table_name, dish: name, step: step.name, length: step.length }
    board.add(task, step.needs.map(need => first_id + need))
    stages.push(Stage { id: first_id + i, following })
  }

  @dishes.push(Dish { name, recipe_name: recipe.name, stages })
  name
}

fn time_following(recipe: Recipe) -> List<Duration> {
  var following = List.filled(recipe.steps.size, 0s)
  for i, step in reverse recipe.steps {
    for need in step.needs {
      following[need] = max(following[need], step.length + following[i])
    }
  }

  following
}

fn Dish.is_over(self, board: Board) -> Bool {
  @stages.all(stage => board.timers[stage.id].is_over())
}

fn Dish.is_cooked(self, board: Board) -> Bool {
  @stages.all(stage => board.timers[stage.id].phase is :expired)
}

// Returns the dishes that a control would act on: the named one, or else all that are unfinished.
pub fn Ticket.select(self, board: Board, name: Text?) -> List<Text> {
  named = @dishes.filter(dish => name is none or name == dish.name)
  if named.is_empty() { fail Refusal.no_such_dish }
  unfinished = named.filter(dish => not dish.is_over(board))
  if unfinished.is_empty() { fail Refusal.already_over }
  unfinished.map(dish => dish.name)
}

pub fn Ticket.control(self, edit board: Board, control: Control, names: [Text]) {
  claim board.now == old board.now and extends(board.timeline, old board.timeline)

  for dish in @dishes {
    if not names.has(dish.name) { continue }
    for stage in dish.stages {
      match control {
        :pause => board.set_paused(stage.id, true)
        :resume => board.set_paused(stage.id, false)
        :cancel => board.cancel(stage.id)
      }
    }
  }
}

fn Stage.lead(self, board: Board) -> Duration { board.timers[@id].left + @following }

// Returns none when every step is over.
fn Ticket.longest_lead(self, board: Board) -> Duration? {
  var longest: Duration? = none
  for dish in @dishes {
    for stage in dish.stages {
      if not board.timers[stage.id].is_over() { longest = max(longest else 0s, stage.lead(board)) }
    }
  }

  longest
}

fn Ticket.has_paused_step(self, board: Board, lead: Duration) -> Bool {
  @dishes.any(dish => dish.stages.any(stage => {
    timer = board.timers[stage.id]
    timer.is_paused and not timer.is_over() and stage.lead(board) == lead
  }))
}

// Starts the steps that are due, and holds those that could start but would finish too soon.
// Returns false once the table has been served.
pub fn Ticket.schedule(self, edit board: Board) -> Bool {
  claim board.now == old board.now and extends(board.timeline, old board.timeline)

  longest = @longest_lead(board) else {
    cooked = @dishes.filter(dish => dish.is_cooked(board))
    board.announce(:ready(@table_name, cooked.map(dish => dish.name)))
    return false
  }

  // While the table waits for a paused dish, anything that started would get ahead of it.
  is_stalled = @has_paused_step(board, longest)
  for dish in @dishes {
    for stage in dish.stages {
      if not board.can_start(stage.id) { continue }
      is_due = stage.lead(board) == longest and not is_stalled
      if is_due { board.start(stage.id) } else { board.hold(stage.id) }
    }
  }

  true
}
