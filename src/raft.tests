// Nodes whose every message, timeout and crash the test chooses. Raft's promises are checked after
// each of those.
type Cluster {
  nodes: List<Node>,
  in_flight: List<Message> = [],
  leaders: Map<Term, ServerId> = Map(),
}

fn Cluster.new(size: Size) -> Cluster {
  Cluster { nodes: List.filled_by(size, id => Node.new(id, size, Saved {}, u64(id))) }
}

fn Cluster.check(edit self, id: ServerId) {
  @in_flight.append(@nodes[id].take_outbox())
  node = @nodes[id]
  if node.is_leader() { expect @leaders.get_or_insert(node.saved.term, id) == id }
}

fn Cluster.time_out(edit self, id: ServerId) {
  @nodes[id].pass_time(2 * shortest_election_timeout)
  @check(id)
}

fn Cluster.restart(edit self, id: ServerId) {
  @nodes[id] = Node.new(id, @nodes.size, @nodes[id].saved, u64(id))
}

fn Cluster.deliver(edit self, message: Message) {
  @nodes[message.to].receive(message)
  @check(message.to)
}

// Delivers messages among these servers until there are none, and loses all others.
fn Cluster.settle(edit self, connected: [Int]) {
  while not @in_flight.is_empty() {
    message = @in_flight.remove(0)
    if connected.has(message.from) and connected.has(message.to) { @deliver(message) }
  }
}

fn Cluster.elect(edit self, id: ServerId, connected: [Int]) {
  @time_out(id)
  @settle(connected)
}

test "a majority elects a leader, and half doesn't" {
  var cluster = Cluster.new(4)
  cluster.elect(0, [0, 1])
  expect not cluster.nodes[0].is_leader()
  cluster.elect(0, [0, 1, 2])
  expect cluster.nodes[0].is_leader()
}

test "a lone server elects itself" {
  var cluster = Cluster.new(1)
  cluster.time_out(0)
  expect cluster.nodes[0].is_leader()
}

test "a vote survives a crash" {
  var cluster = Cluster.new(3)
  cluster.elect(0, [0, 1])
  cluster.restart(1)
  cluster.elect(2, [1, 2])
  expect not cluster.nodes[2].is_leader()
}

test "a leader that was cut off steps down when it hears of a later term" {
  var cluster = Cluster.new(3)
  cluster.elect(0, [0, 1, 2])
  cluster.elect(1, [1, 2])
  cluster.time_out(0)
  cluster.settle([0, 2])
  expect cluster.nodes.map(node => node.is_leader()) == [false, true, false]
}

type ClusterSize = Int where 2 <= it <= 5

// Takes a random step. Messages are lost, repeated, and delivered long after they were sent.
fn Cluster.misbehave(edit self, edit rng: random.Rng) {
  id = rng.below(@nodes.size)
  match rng.below(100) {
    0..=3 => @time_out(id)
    4..=5 => @restart(id)
    else => {
      if @in_flight.is_empty() { return }
      at = rng.below(@in_flight.size)
      message = if rng.chance(0.15) { copy @in_flight[at] } else { @in_flight.swap_remove(at) }
      if rng.chance(0.8) { @deliver(message) }
    }
  }
}

test "Raft's promises hold on a hostile network" (size: ClusterSize, seed: u64) {
  var cluster = Cluster.new(size), rng = random.new(seed)
  for _ in 0..3000 { cluster.misbehave(edit rng) }
}
