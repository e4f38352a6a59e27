// What the tests of whole simulated runs share. Those that step through one by hand also use the
// Rig in simulation.tests.
import /src/history { History }
import /src/parser
import /src/prompts { Prompt }
import /src/scenario { Conditions, Drift, Fault }
import /src/simulation

pub const menu = """
  step steak sear 8s
  step steak sauce 3s
  step steak rest 6s after sear sauce
  step salad toss 4s
  """

pub const egg = "step egg boil 60s"

pub fn play(text: Str, seed: u64 = 1) -> History {
  simulation.run(parser.parse("{menu}\n{text}"), seed)
}

pub fn shown(history: History) -> List<(Duration, Prompt)> {
  history.events.filter_map(event => if event.sight is :prompt(prompt) {
    (event.at, prompt)
  } else {
    none
  })
}

// Returns each prompt with its agreed time since the first.
pub fn agreed_timeline(history: History) -> List<Text> {
  all = shown(history)
  all.map(((_, prompt)) => "{prompt.at - all[0].1.at} {prompt.wording()}")
}

pub fn was_shown(history: History, wording: Str) -> Bool {
  shown(history).any(((_, prompt)) => prompt.wording() == wording)
}

// Returns how long the cooks had a step on the heat, if it was never paused.
pub fn true_length(history: History, id: Int) -> Duration {
  times = shown(history).filter_map(((at, prompt)) => {
    if prompt.news is :timer(timer, :started | :expired, _) and timer == id { at } else { none }
  })

  times[1] - times[0]
}

pub type Tenths = Int where 0 <= it <= 300
pub type Minutes = Int where 0 <= it <= 20
pub type ClockRate = stopped | drifting(Drift)

pub fn ClockRate.fault(self) -> Fault {
  match self {
    :stopped => :drift(-1_000_000)
    :drifting(drift) => :drift(drift)
  }
}

pub type Weather = usual | even_delays | lossy

pub fn Weather.conditions(self) -> Conditions {
  match self {
    :usual => Conditions {}
    :even_delays => Conditions { shortest_delay: 10ms }  // Nothing here breaks a tie.
    :lossy => Conditions { loss: 0.05, duplicates: 0.2 }
  }
}
