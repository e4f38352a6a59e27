// Servers that never committed anything would satisfy every claim, so these runs have to get food
// out.
import random
import /src/requests { Recipe, Step }

const soup = Recipe { name: "soup", steps: [Step { name: "simmer", length: 1s }] }

// Delivers each message once, unless it's lost. Each server has its own time of day.
type Driver { cluster: Cluster, rng: random.Rng, now: Duration = 0s, delivered: Size = 0 }

fn Driver.new(size: Size, seed: u64) -> Driver {
  starts = List.filled_by(size, id => (Moment.epoch() + id * 5h, seed +% u64(id)))
  Driver { cluster: Cluster.new(starts, shortest_round_trip: 0s), rng: random.new(seed) }
}

fn Driver.deliver(edit self, position: Size) {
  @cluster.play(@cluster.sent[position].to, :receive(position))
}

fn Driver.run(edit self, time: Duration, requests: [Request], trouble: F64) {
  for _ in 0..time / 100ms {
    @now += 100ms
    for id in 0..@cluster.servers.size {
      clock = Moment.epoch() + id * 5h + @now
      @cluster.play(id, :wake(clock))
      if @rng.choice(requests) is some(request) and @rng.chance(0.2) {
        @cluster.play(id, :submit(Frozen.of(request)))
      }

      if @rng.chance(trouble / 20.0) { @cluster.play(id, :restart(clock, @rng.next())) }
      @cluster.play(id, :send_outbox)
    }

    while @delivered < @cluster.sent.size {
      if not @rng.chance(trouble) { @deliver(@delivered) }
      if @rng.chance(trouble) { @deliver(@rng.below(@cluster.sent.size)) }
      @delivered += 1
    }
  }
}

type ClusterSize = Int where 1 <= it <= 5

test "after losses, stale messages and crashes, every server has the same winner of a race" (
  size: ClusterSize,
  seed: u64,
) {
  requests = [
    Request { number: 0, table_name: "7", action: :order([soup]) },
    Request { number: 1, table_name: "7", action: :control(:cancel, "soup") },
  ]

  var driver = Driver.new(size, seed)
  driver.run(10s, requests, trouble: 0.3)
  driver.run(40s, requests, trouble: 0.0)
  timeline = driver.cluster.servers[0].kitchen().board.timeline
  expect timeline.filter_map(prompt => prompt.answers()) == [0, 1]
  expect timeline.count(prompt => prompt.news is :timer(0, :expired | :canceled, _)) == 1
  expect driver.cluster.servers.all(server => server.kitchen().board.timeline == timeline)
}
