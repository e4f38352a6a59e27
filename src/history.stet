// What happened in a simulation, as someone with a true clock would have seen it.
import ./prompts { Prompt }
import ./raft { ServerId, Term }
import ./scenario { Fault }

pub type Incident =
  | elected(ServerId, Term, clock_error: Duration)
  | struck(ServerId, Fault)
  | missed(Fault)  // It was meant for the leader, and there was none.
  | restarted(ServerId)
  | reconnected(ServerId)

pub type Sight = prompt(Prompt) | incident(Incident)

// `at` is true time.
pub data Event { at: Duration, sight: Sight }

// Unless it finished, the simulation gave up with requests unanswered or timers running.
pub type Ending = finished | stalled | out_of_time

pub data History {
  events: List<Event>,
  requests_made_at: List<Duration>,
  ended_at: Duration,
  agreed_time: Duration,
  ending: Ending,
}
