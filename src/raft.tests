// Nodes whose every message, timeout and crash the test chooses. Raft's promises are checked after
// each of those.
type Cluster {
  nodes: List<Node<Int>>,
  in_flight: List<Message<Int>> = [],
  leaders: Map<Term, ServerId> = Map(),
  agreed: List<Entry<Int>> = [],  // Every entry that any node has ever called committed.
  agreed_by: List<Term> = [],     // The term in which each of those was first committed.
  proposals: Int = 0,
}

fn Cluster.new(size: Size) -> Cluster {
  Cluster { nodes: List.filled_by(size, id => Node.new(id, size, Saved<Int> {}, u64(id))) }
}

fn Cluster.check(edit self, id: ServerId) {
  @in_flight.append(@nodes[id].take_outbox())
  node = @nodes[id]
  for entry in node.saved.log[min(@agreed.size, node.committed)..node.committed] {
    @agreed.push(entry)
    @agreed_by.push(node.saved.term)
  }

  expect node.saved.log[..node.committed] == @agreed[..node.committed]
  if node.is_leader() {
    expect @leaders.get_or_insert(node.saved.term, id) == id
    inherited = @agreed_by.count(term => term < node.saved.term)
    expect node.saved.log.first_items(inherited) == @agreed[..inherited]
  }
}

// Proposes the next unused number.
fn Cluster.propose(edit self, id: ServerId) {
  @proposals += 1
  @nodes[id].propose(@proposals)
  @check(id)
}

fn Cluster.commands(self, id: ServerId) -> List<Int> {
  @nodes[id].saved.log[..@nodes[id].committed].filter_map(entry => entry.command)
}

fn Cluster.time_out(edit self, id: ServerId) {
  @nodes[id].pass_time(2 * shortest_election_timeout)
  @check(id)
}

// Skips the pre-vote, which Raft's promises mustn't depend on.
fn Cluster.stand(edit self, id: ServerId) {
  @nodes[id].stand_for_election()
  @check(id)
}

fn Cluster.restart(edit self, id: ServerId) {
  @nodes[id] = Node.new(id, @nodes.size, @nodes[id].saved, u64(id))
}

fn Cluster.deliver(edit self, message: Message<Int>) {
  @nodes[message.to].receive(message)
  @check(message.to)
}

// Delivers messages among these servers until there are none, and loses all others.
fn Cluster.settle(edit self, connected: [Int]) {
  while not @in_flight.is_empty() {
    message = @in_flight.remove(0)
    if connected.has(message.from) and connected.has(message.to) { @deliver(message) }
  }
}

fn Cluster.elect(edit self, id: ServerId, connected: [Int]) {
  @stand(id)
  @settle(connected)
}

test "a majority elects a leader, and half doesn't" {
  var cluster = Cluster.new(4)
  cluster.elect(0, [0, 1])
  expect not cluster.nodes[0].is_leader()
  cluster.elect(0, [0, 1, 2])
  expect cluster.nodes[0].is_leader()
}

test "a lone server elects itself" {
  var cluster = Cluster.new(1)
  cluster.time_out(0)
  expect cluster.nodes[0].is_leader()
}

test "a vote survives a crash" {
  var cluster = Cluster.new(3)
  cluster.elect(0, [0, 1])
  cluster.restart(1)
  cluster.elect(2, [1, 2])
  expect not cluster.nodes[2].is_leader()
}

test "a leader that was cut off steps down when it hears of a later term" {
  var cluster = Cluster.new(3)
  cluster.elect(0, [0, 1, 2])
  cluster.elect(1, [1, 2])
  cluster.time_out(0)
  cluster.settle([0, 2])
  expect cluster.nodes.map(node => node.is_leader()) == [false, true, false]
}

test "a follower that was cut off doesn't depose the leader when it returns" {
  var cluster = Cluster.new(3)
  cluster.elect(0, [0, 1, 2])
  for _ in 0..5 {
    cluster.time_out(2)
    cluster.settle([2])
  }

  cluster.time_out(2)
  cluster.settle([0, 1, 2])
  expect cluster.nodes[0].is_leader() and cluster.nodes.all(node => node.saved.term == 1)

  // It's backed once another follower has missed the leader too.
  cluster.nodes[1].pass_time(shortest_election_timeout)
  cluster.time_out(2)
  cluster.settle([1, 2])
  expect cluster.nodes[2].is_leader()
}

test "a hopeful that's behind nudges only the server that's furthest ahead" {
  var cluster = Cluster.new(5)
  cluster.elect(0, [0, 1, 2, 3, 4])
  cluster.propose(0)
  cluster.settle([0, 2, 3])
  cluster.propose(0)
  cluster.settle([0, 3])
  for _ in 0..2 {
    cluster.time_out(1)
    cluster.settle([1, 2, 3])
  }

  // No time passes for the other two.
  for id in 2..=3 {
    cluster.nodes[id].pass_time(0s)
    cluster.check(id)
  }

  expect cluster.in_flight.all(message => message.from == 3)
  cluster.settle([1, 2, 3])
  expect cluster.nodes[3].is_leader()
}

test "a nudge does nothing to a server that has just heard from a leader" {
  var cluster = Cluster.new(3)
  cluster.elect(0, [0, 1, 2])
  cluster.deliver(Message { from: 2, to: 1, term: 1, body: :nudge })
  cluster.nodes[1].pass_time(0s)
  expect cluster.nodes[1].take_outbox().is_empty()
}

test "a command is committed only once a majority has it" {
  var cluster = Cluster.new(3)
  cluster.elect(0, [0, 1, 2])
  cluster.propose(0)
  cluster.settle([0])
  expect cluster.commands(0).is_empty()
  cluster.time_out(0)
  cluster.settle([0, 2])
  expect cluster.commands(0) == [1]
}

test "a server that lacks a committed command can't be elected" {
  var cluster = Cluster.new(3)
  cluster.elect(0, [0, 1, 2])
  cluster.propose(0)
  cluster.settle([0, 1])
  cluster.elect(2, [1, 2])
  expect not cluster.nodes[2].is_leader()
}

test "an old leader's uncommitted commands are replaced, and it catches up" {
  var cluster = Cluster.new(3)
  cluster.elect(0, [0, 1, 2])
  for _ in 0..3 { cluster.propose(0) }
  cluster.elect(1, [1, 2])
  for _ in 0..250 { cluster.propose(1) }
  cluster.settle([1, 2])
  cluster.elect(2, [0, 1, 2])
  cluster.time_out(2)
  cluster.settle([0, 1, 2])
  expect cluster.commands(0) == List.filled_by(250, i => i + 4)
}

// Delivers the messages that are in flight among these servers, and then the answers to them.
fn Cluster.round_trip(edit self, connected: [Int]) {
  for _ in 0..2 {
    for message in replace(edit @in_flight, []) {
      if connected.has(message.from) and connected.has(message.to) { @deliver(message) }
    }
  }
}

type StaleEntries = Int where 0 <= it <= 30
type MissedEntries = Int where 0 <= it <= 1000

test "two round trips bring any follower up to date, whatever it has missed or has to drop" (
  stale: StaleEntries,
  missed: MissedEntries,
  has_restarted: Bool,
  is_leader_new: Bool,
) {
  // Server 0 leads, and is cut off while the others go on.
  var cluster = Cluster.new(3)
  cluster.elect(0, [0, 1, 2])
  for _ in 0..stale { cluster.propose(0) }
  cluster.elect(1, [1, 2])
  for _ in 0..missed {
    cluster.propose(1)
    cluster.settle([1, 2])
  }

  if has_restarted { cluster.restart(0) }
  if is_leader_new { cluster.elect(2, [1, 2]) }

  // From here on, the leader can commit nothing without it.
  leader = if is_leader_new { 2 } else { 1 }
  cluster.propose(leader)
  for _ in 0..2 { cluster.round_trip([0, leader]) }
  expect cluster.commands(leader).last() == cluster.proposals
}

test "half of an even cluster can't commit" {
  var cluster = Cluster.new(4)
  cluster.elect(0, [0, 1, 2])
  cluster.propose(0)
  cluster.settle([0, 1])
  expect cluster.commands(0).is_empty()
}

test "a leader's commits don't cover a follower's entries past those that it sent" {
  log: List<Entry<Int>> = [Entry { term: 1, command: 10 }, Entry { term: 1, command: 11 }]
  var node = Node.new(0, 3, Saved { term: 1, log }, 1)
  body: Body<Int> = :append(Prefix { last_term: 1, size: 1 }, [], 2)
  node.receive(Message { from: 1, to: 0, term: 2, body })
  expect node.committed == 1
}

// This is figure 8 of the Raft paper.
test "an earlier term's entry isn't committed just because a majority has it" {
  var cluster = Cluster.new(3)
  cluster.elect(0, [0, 1, 2])
  for _ in 0..entries_per_heartbeat { cluster.propose(0) }
  cluster.settle([0])
  cluster.restart(0)
  cluster.stand(0)
  for _ in 0..2 { cluster.round_trip([0, 1]) }

  // What would bring server 1 up to date is lost. It acknowledges a heartbeat of old commands, and
  // hasn't yet had the new term's opening entry.
  cluster.in_flight.clear()
  cluster.time_out(0)
  cluster.round_trip([0, 1])
  expect cluster.nodes[1].saved.log.size >= entries_per_heartbeat and cluster.commands(0).is_empty()
  cluster.settle([0, 1])
  expect cluster.commands(0).size == entries_per_heartbeat
}

type ClusterSize = Int where 2 <= it <= 5

// Takes a random step. Messages are lost, repeated, and delivered long after they were sent.
fn Cluster.misbehave(edit self, edit rng: random.Rng) {
  id = rng.below(@nodes.size)
  match rng.below(100) {
    0..=3 => @time_out(id)
    4..=5 => @restart(id)
    6 => @stand(id)
    7..=21 => if @nodes[id].is_leader() { @propose(id) }
    else => {
      if @in_flight.is_empty() { return }
      at = rng.below(@in_flight.size)
      message = if rng.chance(0.15) { copy @in_flight[at] } else { @in_flight.swap_remove(at) }
      if rng.chance(0.8) { @deliver(message) }
    }
  }
}

test "Raft's promises hold on a hostile network" (size: ClusterSize, seed: u64) {
  var cluster = Cluster.new(size), rng = random.new(seed)
  for _ in 0..3000 { cluster.misbehave(edit rng) }

  // Once the network heals, someone is elected, and everyone learns of a new command.
  everyone = List.filled_by(size, id => id)
  for id in 0..size { cluster.restart(id) }
  cluster.in_flight.clear()
  var id = 0
  while not cluster.nodes[id].is_leader() {
    id = rng.below(size)
    cluster.time_out(id)
    cluster.settle(everyone)
  }

  cluster.propose(id)
  cluster.settle(everyone)
  cluster.time_out(id)
  cluster.settle(everyone)
  expect everyone.all(each_id => cluster.commands(each_id).last() == cluster.proposals)
}
