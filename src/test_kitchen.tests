// A kitchen that tests drive a second at a time, and the dishes that they share.
import random
import ./kitchen { Command, Kitchen }
import ./prompts { Prompt }
import ./requests { Action, Control, Recipe, Request, Station, Step }
import ./timers { Board }

pub type TestKitchen { pub readonly real: Kitchen = Kitchen.new(), prompts_taken: Size = 0 }

pub fn TestKitchen.new() -> TestKitchen { TestKitchen {} }
pub fn TestKitchen.board(self) -> read Board { @real.board }
pub fn TestKitchen.apply(edit self, command: Command) { @real.apply(command) }

pub fn TestKitchen.ask(edit self, table_name: Str, take action: Action) {
  @apply(:request(Frozen.of(Request { number: @real.next_request, table_name, action })))
}

pub fn TestKitchen.wait(edit self, seconds: Int) {
  for _ in 0..seconds { @apply(:elapse(1s)) }
}

// Returns the prompts that have come since the last call.
pub fn TestKitchen.take_prompts(edit self) -> List<Prompt> {
  first = replace(edit @prompts_taken, @real.board.timeline.size)
  copy @real.board.timeline[first..]
}

// Returns a line for each prompt, with its second. It's just the table's if one is named.
pub fn TestKitchen.told(self, table_name: Str? = none) -> Text {
  @board().timeline
    .filter(prompt => table_name is none or prompt.table_name() == table_name)
    .map(prompt => "{prompt.at.seconds()} {prompt.wording()}")
    .join("\n")
}

pub const fryer = Station { name: "fryer", places: 1 }
pub const grill = Station { name: "grill", places: 2 }

pub const fries = Recipe {
  name: "fries",
  steps: [Step { name: "fry", length: 3s, station: fryer }],
}

pub const salad = Recipe { name: "salad", steps: [Step { name: "toss", length: 2s }] }

// Each dish has up to three steps, which may need each other, and most of which need a place.
pub fn random_menu(edit rng: random.Rng) -> List<Recipe> {
  stations: List<Station?> = [fryer, grill, grill, none]
  List.filled_by(3, d => {
    steps = List.filled_by(rng.between(1, 3), i => Step {
      name: "step{i}",
      length: rng.between(1, 4) * 1s,
      needs: List.filled_by(i, n => Size(n)).filter(_ => rng.chance(0.6)),
      station: stations[rng.below(4)],
    })

    Recipe { name: "dish{d}", steps }
  })
}

// Apart from any rushes, half of them are orders.
pub fn random_action(edit rng: random.Rng, menu: [Recipe], may_rush: Bool) -> Action {
  if may_rush and rng.chance(0.3) { return :rush }
  if rng.chance(0.5) {
    return :order(List.filled_by(rng.between(1, 2), _ => menu[rng.below(3)]))
  }

  dish: Text? = if rng.chance(0.5) { menu[rng.below(3)].name } else { none }
  :control(Control.all[rng.below(3)], dish)
}
