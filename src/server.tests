import ./requests { Recipe, Step }

// Servers on an instant network. Each clock is 5 hours ahead of the one before.
type Rack { servers: List<Server>, now: Duration = 0s }

fn clock_of(id: Int, now: Duration) -> Moment { Moment.epoch() + id * 5h + now }

fn Rack.new(size: Size, shortest_round_trip: Duration = 0s) -> Rack {
  servers = List.filled_by(size, id => {
    setup = Setup { id, cluster_size: size, shortest_round_trip }
    Server.boot(setup, Disk.new(), clock_of(id, 0s), u64(id))
  })

  Rack { servers }
}

fn Rack.restart(edit self, id: ServerId) {
  setup = @servers[id].setup
  @servers[id] = Server.boot(setup, @servers[id].crash(), clock_of(id, @now), 1)
}

// Every server runs, but only those in `connected` hear each other.
fn Rack.run(edit self, time: Duration, connected: [Int]) {
  for _ in 0..time / stopwatch.reading_interval {
    @now += stopwatch.reading_interval
    for id in 0..@servers.size { @servers[id].wake(clock_of(id, @now)) }
    loop {
      var messages = List<Message>()
      for edit server in @servers { messages.append(server.take_outbox()) }
      if messages.is_empty() { break }
      for message in messages {
        if connected.has(message.from) and connected.has(message.to) {
          @servers[message.to].receive(message)
        }
      }
    }
  }
}

fn Rack.leader(self) -> ServerId {
  @servers.find_where(server => server.node.is_leader()) else panic("there's no leader")
}

fn Rack.agreed_time(self, id: ServerId) -> Duration { @servers[id].kitchen().board.now }

test "agreed time keeps pace with the leader's clock, and not with its time of day" {
  var rack = Rack.new(3)
  rack.run(3s, [0, 1, 2])
  leader = rack.leader()
  before = rack.agreed_time(leader)
  rack.run(10s, [0, 1, 2])
  expect before <= 2s and rack.agreed_time(leader) == before + 10s
}

test "a new leader goes on from the log, though its clock is hours from the old one's" {
  var rack = Rack.new(3)
  rack.run(5s, [0, 1, 2])
  first = rack.leader()
  before = rack.agreed_time(first)
  others = [(first + 1) % 3, (first + 2) % 3]
  rack.run(10s, others)
  expect rack.agreed_time(first) == before
  expect others.all(id => 7s < rack.agreed_time(id) - before <= 9s)
}

test "a leader that's cut off piles up no more than a second, and the shortest round trip" {
  (shortest_round_trip, piled_up) = each((0s, 1s), (99ms, 1s), (1600ms, 2600ms))
  var rack = Rack.new(3, shortest_round_trip)
  rack.run(3s, [0, 1, 2])
  leader = rack.leader()
  logged = rack.servers[leader].node.saved.log.size
  rack.run(1m, [])
  expect (rack.servers[leader].node.saved.log.size - logged) * tick == piled_up
}

test "a restarted server knows that the entries in its checkpoint are committed" {
  var rack = Rack.new(1)
  rack.run(70s, [0])
  rack.restart(0)
  restarted = rack.servers[0]
  expect restarted.replica.applied == 600 and restarted.node.committed == 600
}

test "a restart rebuilds the same timeline from the checkpoint and the log" {
  var rack = Rack.new(1)
  rack.run(2s, [0])
  steps = [Step { name: "soak", length: 30s }, Step { name: "boil", length: 40s, needs: [0] }]
  rice = Recipe { name: "rice", steps: copy steps[..] }
  rack.servers[0].submit(Frozen.of(Request { number: 0, table_name: "7", action: :order([rice]) }))
  rack.run(80s, [0])
  timeline = copy rack.servers[0].kitchen().board.timeline
  expect timeline.last()?.wording() == "serve rice"

  rack.restart(0)
  expect rack.servers[0].kitchen().board.timeline.last()?.wording() == "rice: start boil"
  rack.run(3s, [0])
  expect rack.servers[0].kitchen().board.timeline == timeline
}

test "checkpoints don't copy more as the history grows" {
  var rack = Rack.new(1), copied = 0
  rack.run(2s, [0])
  egg = Recipe { name: "egg", steps: [Step { name: "boil", length: 1s }] }
  for number in 0..1200 {
    saved_at = rack.servers[0].checkpoint.applied
    rack.servers[0].submit(Frozen.of(Request { number, table_name: "7", action: :order([egg]) }))
    rack.run(2s, [0])
    checkpoint = rack.servers[0].checkpoint
    if checkpoint.applied != saved_at { copied += checkpoint.kitchen.board.timeline.size }
  }

  expect 0 < copied <= rack.servers[0].replica.applied
}
