// These tests are of the simulator itself. Those of what happens in it are in runs/, by subject.
import ./parser
import ./prompts { Prompt }
import ./requests { Action }
import ./runs/helpers { agreed_timeline, play }

// Lets a test in any file step through a world by hand.
pub type Rig { world: World }

pub fn Rig.new(servers: ClusterSize, conditions: Conditions, seed: u64) -> Rig {
  Rig { world: World.new(servers, conditions, seed) }
}

pub fn Rig.now(self) -> Duration { @world.now }
pub fn Rig.agreed_time(self) -> Duration { @world.agreed_time }
pub fn Rig.server_count(self) -> Size { @world.machines.size }
pub fn Rig.leader(self) -> ServerId? { @world.leader() }
pub fn Rig.step(edit self) { @world.step() }
pub fn Rig.play(edit self, cue: Cue) { @world.play(cue) }
pub fn Rig.strike(edit self, target: Target, fault: Fault) { @world.strike(target, fault) }
pub fn Rig.finish(edit self) -> Ending { @world.finish() }

pub fn Rig.log_size(self, id: ServerId) -> Int {
  (@world.machines[id].server() else panic("it's on")).node.saved.log.size
}

pub fn Rig.ask(edit self, table_name: Str, take action: Action) {
  @world.terminal.ask(@now(), table_name, action)
}

pub fn Rig.wait(edit self, time: Duration) {
  end = @now() + time
  while @now() < end { @step() }
}

// The next step is at this time, and nothing happens on the way.
pub fn Rig.skip_to(edit self, time: Duration) { @world.next_wake = time }

// Returns the leader and then its followers, once they've settled down.
pub fn Rig.settled_servers(edit self) -> List<ServerId> {
  while @agreed_time() < 1s { @step() }
  leader = @leader() else panic("agreed time needs a leader")
  List.filled_by(@server_count(), i => (leader + i) % @server_count())
}

// The network changes under servers that stay set up for the old one, as they can't measure it.
// Packets that are on their way are lost.
pub fn Rig.change_network(edit self, conditions: Conditions, seed: u64) {
  @world.network = Network.new<Packet>(conditions, seed)
}

test "a seed repeats its history" {
  text = "loss 20%\nat 0s order 7 steak\nat 5s crash leader"
  expect play(text, 1) == play(text, 1) and play(text, 1) != play(text, 2)
}

test "a fault misses if it's for the leader and there's none" {
  expect play("at 0s crash leader").events
    == [Event { at: 0s, sight: :incident(:missed(:crash(none))) }]
}

test "an isolated server neither hears nor is heard" {
  var rig = Rig.new(3, Conditions {}, seed: 1)
  rig.wait(3s)
  leader = rig.leader() else panic("there's a leader by now")
  follower = (leader + 1) % 3
  rig.strike(:server(follower), :isolate(none))
  heard = rig.log_size(follower)
  rig.wait(2s)
  expect rig.log_size(follower) == heard and rig.log_size(leader) > heard

  rig.strike(:leader, :isolate(none))
  rig.wait(20ms)  // What it had already sent still arrives.
  heard_by_other = rig.log_size((leader + 2) % 3)
  rig.wait(2s)
  expect rig.log_size((leader + 2) % 3) == heard_by_other
}

test "what a server rebuilds after a restart is compared with what the cooks were shown" {
  var rig = Rig.new(1, Conditions {}, seed: 1)
  rig.ask("7", :control(:pause, none))
  rig.wait(70s)
  expect rig.world.screen.shown.size == 1

  // The screen is made to have shown something else, and to believe that the server did too.
  rig.world.screen = Screen.new(1)
  rig.world.screen.report(0, [Prompt { at: 0s, news: :notice(:ready("7", [])) }])
  rig.wait(1s)
  rig.strike(:leader, :crash(1s))
  expect rig.wait(2s) fails screen.Disagreement { server: 0, position: 0 }
}

test "a skew that no clock could show is refused" {
  expect play("servers 1\nat 0s skew s1 +20000y\nat 3s order 7 salad") fails parser.BadLine { .. }
}

type Centuries = Int where -300 <= it <= 300
type Skews = List<Centuries> where it.size <= 4

test "no skews that are accepted keep a clock from running" (skews: Skews) {
  lines = skews.map(centuries => "at 0s skew s1 {centuries * 100}y\n").join("")
  history = play("servers 1\n{lines}at 3s order 7 salad") catch parser.BadLine(_) {
    expect skews.sum(centuries => centuries.abs()) > 100
    return
  }

  expect agreed_timeline(history).last() == "4s serve salad"
}
