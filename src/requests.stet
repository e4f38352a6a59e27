// What the staff can ask of the kitchen.

// Time goes into the log in equal ticks. A step's length is a whole number of them, so no timer
// overshoots, and a table's dishes end on the same one.
pub const tick = 100ms

pub type Length = Duration where it > 0s and it % tick == 0s

// `needs` holds the positions in the recipe of the steps that have to finish first.
pub data Step { name: Text, length: Length, needs: List<Size> = [] }

// A step can only need earlier ones, so no recipe has a cycle.
pub data Recipe { name: Text, steps: List<Step> }
  where steps.size > 0,
    every i, step in steps {
      every need in step.needs { need < i }
    }

pub type Control = pause | resume | cancel

// A control without a dish's name is for the whole table.
pub type Action = order(List<Recipe>) | control(Control, dish: Text?)

// Requests are numbered from 0, so that one which is sent twice is carried out once.
pub data Request { number: Size, table_name: Text, action: Action }

pub fn Request.wording(self) -> Text {
  match @action {
    :order(recipes) => "order {recipes.map(recipe => recipe.name).join(", ")}"
    :control(control, dish) => "{control.name} {dish else "everything"}"
  }
}
