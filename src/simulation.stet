// Plays a scenario on simulated machines. The same scenario and seed always give the same history.
import random
import ./chaos { Chaos, Interval }
import ./history { Ending, Event, History, Incident }
import ./machine { Machine }
import ./network { Network }
import ./raft { ServerId, Term }
import ./requests { Request }
import ./scenario { ClusterSize, Conditions, Cue, Fault, Scenario, Target, longest_run }
import ./screen { Screen }
import ./server { Message, Setup }
import ./stopwatch
import ./terminal { Terminal }
import ./timekeeper { ClockReport }

// The simulation gives up when the kitchen has been stuck this long, with nothing left to wait for.
const patience = 5m

// Once the work is done, followers get this long to catch up. Without a leader they never would.
const time_to_catch_up = 10s

type Packet = peer(Message) | clock(ClockReport) | request(to: ServerId, Frozen<Request>)

type World {
  now: Duration = 0s,
  next_wake: Duration = stopwatch.reading_interval,
  machines: List<Machine>,
  network: Network<Packet>,
  chaos: Chaos?,
  terminal: Terminal = Terminal.new(),
  screen: Screen,
  events: List<Event> = [],
  latest_term: Term = 0,  // The latest that has had a leader.
  agreed_time: Duration = 0s,
  is_cooking: Bool = false,
  last_progress: Duration = 0s,
  hopeful_until: Duration = 0s,  // The time of the last line, or of the last planned recovery.
}

// Fails if two servers ever derive different prompts.
pub fn run(scenario: Scenario, seed: u64, chaos_interval: Interval? = none) -> History
    uses nothing {
  claim if succeeds { result.ended_at <= 240h }

  var world = World.new(scenario.servers, scenario.network, seed, chaos_interval)
  for cue in scenario.cues {
    while world.next_wake <= cue.at { world.step() }
    world.deliver_until(cue.at)
    world.play(cue)
  }

  ending = world.finish()
  History {
    ending,
    events: world.events,
    requests_made_at: world.terminal.made_at,
    ended_at: world.now,
    agreed_time: world.agreed_time,
  }
}

fn World.new(
  servers: ClusterSize,
  conditions: Conditions,
  seed: u64,
  chaos_interval: Interval? = none,
) -> World {
  var rng = random.new(seed)
  shortest_round_trip = conditions.shortest_round_trip()
  World {
    machines: List.filled_by(servers, id => {
      Machine.new(Setup { id, cluster_size: servers, shortest_round_trip }, rng.next())
    }),
    network: Network.new<Packet>(conditions, rng.next()),
    chaos: chaos_interval.map(interval => Chaos.new(interval, servers, rng.next())),
    screen: Screen.new(servers),
  }
}

fn World.has_work(self) -> Bool { @terminal.is_waiting() or @is_cooking }

// Runs until the work is done, or there's no more hope or time for it.
fn World.finish(edit self) -> Ending {
  claim if succeeds and old @now <= longest_run { @now <= longest_run }

  while @has_work()
      and @now < max(@last_progress, @hopeful_until) + patience
      and @next_wake <= longest_run {
    @step()
  }

  if @has_work() {
    return if @now < @last_progress + patience { :out_of_time } else { :stalled }
  }

  @wait_for_followers()
  :finished
}

// This is so that their last prompts are compared too.
fn World.wait_for_followers(edit self) {
  deadline = min(@now + time_to_catch_up, longest_run)
  while not @has_heard_from_all() and @next_wake <= deadline { @step() }
}

fn World.has_heard_from_all(self) -> Bool {
  every id, machine in @machines { not machine.is_reachable() or @screen.has_heard_all_from(id) }
}

fn World.note(edit self, incident: Incident) {
  @events.push(Event { at: @now, sight: :incident(incident) })
}

fn World.play(edit self, cue: Cue) {
  @hopeful_until = max(@hopeful_until, @now)
  match cue.happening {
    :request(table_name, action) => {
      @terminal.ask(@now, table_name, action)
      @send_request()
    }
    :fault(target, fault) => {
      @strike(target, fault)
      if fault is :crash(some(length)) | :isolate(some(length)) {
        @hopeful_until = max(@hopeful_until, @now + length)
      }
    }
  }
}

fn World.strike(edit self, target: Target, fault: Fault) {
  victim: ServerId? = match target {
    :leader => @leader()
    :server(id) => id
  }

  id = victim else return @note(:missed(fault))
  @machines[id].suffer(@now, fault)
  @note(:struck(id, fault))
}

// A leader that's cut off may not know that it's been replaced, so only the latest one counts.
fn World.leader(self) -> ServerId? {
  @machines.find_where(machine => {
    machine.server() is some(running)
      and running.node.is_leader()
      and running.node.saved.term == @latest_term
  })
}

// Delivers the packets that arrive before the servers next read their clocks, and then wakes them.
fn World.step(edit self) {
  @deliver_until(@next_wake)
  @next_wake += stopwatch.reading_interval
  if edit @chaos is some(source) and source.poll(@now) is some((target, fault)) {
    @strike(target, fault)
  }

  for id in 0..@machines.size {
    if @machines[id].restart_if_due(@now) {
      @note(:restarted(id))
      @screen.forget(id)
    }

    if @machines[id].reconnect_if_due(@now) { @note(:reconnected(id)) }
    @machines[id].wake(@now)
    @follow_up(id)
  }

  @send_request()
}

fn World.deliver_until(edit self, time: Duration) {
  while @network.next_by(time) is some((arrival, packet)) {
    @now = arrival
    @deliver(packet)
  }

  @now = time
}

fn World.deliver(edit self, take packet: Packet) {
  id = match packet {
    :peer(message) => message.to
    :clock(report) => report.to
    :request(to, _) => to
  }

  if not @machines[id].is_reachable() { return }
  edit running = @machines[id].server() else panic("a reachable machine is on")
  match take packet {
    :peer(message) => running.receive(message)
    :clock(report) => running.hear(report)
    :request(_, request) => running.submit(request)
  }

  @follow_up(id)
  @send_request()
}

fn World.send_request(edit self) {
  request = @terminal.poll(@now) else return
  for id in 0..@machines.size { @network.send(@now, :request(id, request)) }
}

// Carries what a server has just done to the network and the screen.
fn World.follow_up(edit self, id: ServerId) {
  edit running = @machines[id].server() else return
  outbox = running.take_outbox()
  clock_report = running.take_clock_report()
  term = running.node.saved.term
  if running.node.is_leader() and term > @latest_term {
    @latest_term = term
    @note(:elected(id, term, @machines[id].clock_error(@now)))
  }

  if @machines[id].is_reachable() {
    for message in take outbox { @network.send(@now, :peer(message)) }
    if clock_report is some(report) { @network.send(@now, :clock(report)) }
  }

  @update_screen(id)
}

// The screen is wired to each server, so a prompt is shown the moment that it's committed.
fn World.update_screen(edit self, id: ServerId) {
  running = @machines[id].server() else return
  board = running.kitchen().board
  already_shown = @screen.shown.size
  @screen.report(id, board.timeline)
  for prompt in @screen.shown[already_shown..] {
    @events.push(Event { at: @now, sight: :prompt(prompt) })
    @terminal.see(prompt)
  }

  // Passing time is no progress if all that's wanted is an answer.
  has_news = @screen.shown.size > already_shown
  if has_news or (board.now > @agreed_time and (@is_cooking or not @has_work())) {
    @last_progress = @now
  }

  if has_news { @is_cooking = board.is_counting_down() }
  @agreed_time = max(@agreed_time, board.now)
}
