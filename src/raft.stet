// The rules by which the servers agree on one log: Raft, with a fixed set of servers.
//
// A node has no clock and no network. It's told how much time has passed and which messages came,
// and it leaves its own in an outbox. Whoever runs it has to write `saved` to disk before sending
// those.
import random

const heartbeat_interval = 200ms
const shortest_election_timeout = 1s  // Each timeout is drawn from this up to twice this.

pub type ServerId = Size
pub type Term = Size

// What survives a crash.
pub data Saved { term: Term = 0, voted_for: ServerId? = none }

pub type Body =
  | ask_for_vote
  | vote
  | append
  | outdated  // This only tells the receiver that its term is over.

pub data Message { from: ServerId, to: ServerId, term: Term, body: Body }

type Role = follower | candidate(voters: Set<ServerId>) | leader

pub type Node {
  pub readonly id: ServerId,
  cluster_size: Size,
  pub readonly saved: Saved,
  role: Role = :follower,
  // A leader sends a heartbeat when this runs out, and others stand for election.
  countdown: Duration,
  rng: random.Rng,
  outbox: List<Message> = [],
}
  // A server never goes back to an earlier term, and never changes its vote within one.
  claim every method { keeps_its_word(old @saved, @saved) }

spec fn keeps_its_word(was: Saved, now: Saved) -> Bool {
  now.term > was.term
    or (now.term == was.term and (was.voted_for is none or now.voted_for == was.voted_for))
}

pub fn Node.new(id: ServerId, cluster_size: Size, take saved: Saved, seed: u64) -> Node {
  require id < cluster_size

  var rng = random.new(seed)
  Node { id, cluster_size, saved, countdown: election_timeout(edit rng), rng }
}

fn election_timeout(edit rng: random.Rng) -> Duration {
  shortest_election_timeout + rng.below(shortest_election_timeout.ms()) * 1ms
}

pub fn Node.is_leader(self) -> Bool { @role is :leader }
pub fn Node.take_outbox(edit self) -> List<Message> { replace(edit @outbox, []) }

pub fn Node.pass_time(edit self, elapsed: Duration) {
  @countdown -= elapsed
  if @countdown > 0s { return }
  if @is_leader() { @send_to_followers() } else { @stand_for_election() }
}

pub fn Node.receive(edit self, message: Message) {
  if message.term < @saved.term {
    if message.body is :ask_for_vote | :append { @send(message.from, :outdated) }
    return
  }

  if message.term > @saved.term { @enter_term(message.term) }
  match message.body {
    :ask_for_vote => @consider_candidate(message.from)
    :vote => @count_vote(message.from)
    :append => @follow()
    :outdated => {}
  }
}

fn Node.send(edit self, to: ServerId, take body: Body) {
  @outbox.push(Message { from: @id, to, term: @saved.term, body })
}

fn Node.is_majority(self, count: Int) -> Bool { count > @cluster_size / 2 }

fn Node.enter_term(edit self, term: Term) {
  require term > @saved.term

  if @is_leader() { @countdown = election_timeout(edit @rng) }
  @saved.term = term
  @saved.voted_for = none
  @role = :follower
}

fn Node.stand_for_election(edit self) {
  @saved.term += 1
  @saved.voted_for = @id
  @role = :candidate(Set())
  @countdown = election_timeout(edit @rng)
  for peer in 0..@cluster_size {
    if peer != @id { @send(peer, :ask_for_vote) }
  }

  @count_vote(@id)
}

fn Node.consider_candidate(edit self, candidate: ServerId) {
  if @saved.voted_for is some(chosen) and chosen != candidate { return }
  @saved.voted_for = candidate
  @countdown = election_timeout(edit @rng)
  @send(candidate, :vote)
}

fn Node.count_vote(edit self, voter: ServerId) {
  :candidate(voters) = edit @role else return
  voters.add(voter)
  votes = voters.size
  if @is_majority(votes) { @take_the_lead() }
}

fn Node.take_the_lead(edit self) {
  @role = :leader
  @send_to_followers()
}

fn Node.send_to_followers(edit self) {
  @countdown = heartbeat_interval
  for peer in 0..@cluster_size {
    if peer != @id { @send(peer, :append) }
  }
}

fn Node.follow(edit self) {
  @role = :follower
  @countdown = election_timeout(edit @rng)
}
