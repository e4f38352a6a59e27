// What a simulation is to do: the cluster, its network, and what happens when.
import ./raft { ServerId }
import ./requests { Action }

pub const most_servers = 9
pub const longest_run = 240h

pub type ClusterSize = Size where 1 <= it <= most_servers
pub type TimeInRun = Duration where 0s <= it <= longest_run
pub type Probability = F64 where 0.0 <= it <= 1.0

// In millionths, from a clock that has stopped to one that runs at twice the true rate.
pub type Drift = Int where -1_000_000 <= it <= 1_000_000

pub data Conditions {
  shortest_delay: Duration = 2ms,
  longest_delay: Duration = 10ms,
  loss: Probability = 0.0,
  duplicates: Probability = 0.0,
} where 0s <= shortest_delay <= longest_delay

pub fn Conditions.shortest_round_trip(self) -> Duration { 2 * @shortest_delay }

pub type Target = leader | server(ServerId)

// A crash or an isolation without a length lasts for good.
pub type Fault = crash(Duration?) | isolate(Duration?) | skew(Duration) | drift(Drift)

pub type Happening = request(table_name: Text, Action) | fault(Target, Fault)

// `at` is true time.
pub data Cue { at: TimeInRun, happening: Happening }

// The cues are in order of time.
pub data Scenario {
  servers: ClusterSize = 3,
  network: Conditions = Conditions {},
  cues: List<Cue> = [],
}

pub fn server_name(id: ServerId) -> Text { "s{id + 1}" }
