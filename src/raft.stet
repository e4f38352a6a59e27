// The rules by which the servers agree on one log: Raft, with pre-votes and a fixed set of servers.
//
// A node has no clock and no network. It's told how much time has passed and which messages came,
// and it leaves its own in an outbox. Whoever runs it has to write `saved` to disk before sending
// those.
import random

const heartbeat_interval = 200ms
const shortest_election_timeout = 1s  // Each timeout is drawn from this up to twice this.
const entries_per_message = 100

pub type ServerId = Size
pub type Term = Size

// Each leader opens its term with an entry that has no command. Committing that one commits
// whatever earlier leaders left behind.
pub data Entry<C> { term: Term, command: C? }

// What survives a crash.
pub data Saved<C> { term: Term = 0, voted_for: ServerId? = none, log: List<Entry<C>> = [] }

// Identifies the first `size` entries of a log, by the term of the last of them.
pub data Prefix { last_term: Term, size: Size }

pub type Body<C> =
  | ask_for_pre_vote(whole_log: Prefix)
  | pre_vote
  | ask_for_vote(whole_log: Prefix)
  | vote
  | append(after: Prefix, entries: List<Entry<C>>, committed: Size)
  | appended(matched: Size)
  | mismatched(retry_from: Size)
  | outdated  // This only tells the receiver that its term is over.

pub data Message<C> { from: ServerId, to: ServerId, term: Term, body: Body<C> }

// A leader knows that a follower has its first `matched` entries, and sends it those from `next`
// on.
data Progress { matched: Size, next: Size }

// A hopeful asks whether it could win before it begins a term. Otherwise a server that had been cut
// off would depose a good leader on its return, and agreed time would stop for an election.
type Role =
  | follower
  | hopeful(backers: Set<ServerId>)
  | candidate(voters: Set<ServerId>)
  | leader(followers: List<Progress>)

pub type Node<C: Copy + Owned> {
  pub readonly id: ServerId,
  cluster_size: Size,
  pub readonly saved: Saved<C>,
  pub readonly committed: Size = 0,  // This many entries are known to be final.
  role: Role = :follower,
  // A leader sends a heartbeat when this runs out, and others seek election.
  countdown: Duration,
  // It gives no pre-vote until this runs out, as it has heard from a leader.
  loyalty: Duration = 0s,
  rng: random.Rng,
  outbox: List<Message<C>> = [],
}
  // A server never goes back to an earlier term, and never changes its vote within one.
  claim every method { keeps_its_word(old @saved, @saved) }

  // It never changes or drops an entry that it knows to be committed.
  claim @committed <= @saved.log.size
  claim every method {
    @committed >= old @committed
      and every i in 0..old @committed { identical(@saved.log[i], (old @saved.log)[i]) }
  }

spec fn keeps_its_word<C>(was: Saved<C>, now: Saved<C>) -> Bool {
  now.term > was.term
    or (now.term == was.term and (was.voted_for is none or now.voted_for == was.voted_for))
}

// A leader's log is as it was, apart from the opening entry if it has just been elected.
spec fn keeps_log_if_leading<C: Copy + Owned>(was: Node<C>, now: Node<C>) -> Bool {
  opening = Entry<C> { term: now.saved.term, command: none }
  if now.is_leader() {
    identical(
      now.saved.log,
      if was.is_leader() { was.saved.log } else { was.saved.log + [opening] },
    )
  }
}

// `committed` is how many of the saved entries were known to be final before the crash.
pub fn Node.new<C: Copy + Owned>(
  id: ServerId,
  cluster_size: Size,
  take saved: Saved<C>,
  seed: u64,
  committed: Size = 0,
) -> Node<C> {
  require id < cluster_size, committed <= saved.log.size

  var rng = random.new(seed)
  Node { id, cluster_size, saved, committed, countdown: election_timeout(edit rng), rng }
}

fn election_timeout(edit rng: random.Rng) -> Duration {
  shortest_election_timeout + rng.below(shortest_election_timeout.ms()) * 1ms
}

pub fn Node.is_leader(self) -> Bool { @role is :leader(_) }
pub spec fn Node.is_follower(self) -> Bool { @role is :follower }
pub fn Node.into_saved(take self) -> Saved<C> { @saved }
pub fn Node.take_outbox(edit self) -> List<Message<C>> { replace(edit @outbox, []) }

pub fn Node.pass_time(edit self, elapsed: Duration) {
  claim keeps_log_if_leading(old self, self)
  claim if (old self).is_leader() { @is_leader() }

  @countdown -= elapsed
  @loyalty -= elapsed
  if @countdown > 0s { return }
  if @is_leader() { @send_to_followers() } else { @seek_backing() }
}

// The command may still be lost, until it's committed.
pub fn Node.propose(edit self, take command: C) {
  require @is_leader()

  @append_own(command)
}

pub fn Node.receive(edit self, message: Message<C>) {
  claim keeps_log_if_leading(old self, self)
  claim if (old self).is_leader() { @is_leader() or @is_follower() }
  claim if (old self).is_follower() { @is_follower() }

  if message.term < @saved.term {
    if message.body is :ask_for_pre_vote(_) | :ask_for_vote(_) | :append(_, _, _) {
      @send(message.from, :outdated)
    }

    return
  }

  if message.term > @saved.term { @enter_term(message.term) }
  match message.body {
    :ask_for_pre_vote(whole_log) => @consider_hopeful(message.from, whole_log)
    :pre_vote => @count_pre_vote(message.from)
    :ask_for_vote(whole_log) => @consider_candidate(message.from, whole_log)
    :vote => @count_vote(message.from)
    :append(after, entries, committed) => @follow(message.from, after, entries, committed)
    :appended(matched) => @note_match(message.from, matched)
    :mismatched(retry_from) => @note_mismatch(message.from, retry_from)
    :outdated => {}
  }
}

fn Node.send(edit self, to: ServerId, take body: Body<C>) {
  @outbox.push(Message { from: @id, to, term: @saved.term, body })
}

fn Node.is_majority(self, count: Int) -> Bool { count > @cluster_size / 2 }

fn Node.prefix(self, size: Size) -> Prefix {
  Prefix { last_term: if size == 0 { 0 } else { @saved.log[size - 1].term }, size }
}

fn Node.enter_term(edit self, term: Term) {
  require term > @saved.term

  if @is_leader() { @countdown = election_timeout(edit @rng) }
  @saved.term = term
  @saved.voted_for = none
  @role = :follower
}

// A server whose log is behind this one might lack a committed entry, and so mustn't lead.
fn Node.is_ahead_of(self, theirs: Prefix) -> Bool {
  ours = @prefix(@saved.log.size)
  (ours.last_term, ours.size) > (theirs.last_term, theirs.size)
}

fn Node.seek_backing(edit self) {
  @role = :hopeful(Set())
  @countdown = election_timeout(edit @rng)
  for peer in 0..@cluster_size {
    if peer != @id { @send(peer, :ask_for_pre_vote(@prefix(@saved.log.size))) }
  }

  @count_pre_vote(@id)
}

fn Node.consider_hopeful(edit self, hopeful: ServerId, theirs: Prefix) {
  has_leader = @is_leader() or @loyalty > 0s
  if not has_leader and not @is_ahead_of(theirs) { @send(hopeful, :pre_vote) }
}

fn Node.count_pre_vote(edit self, backer: ServerId) {
  :hopeful(backers) = edit @role else return
  backers.add(backer)
  pre_votes = backers.size
  if @is_majority(pre_votes) { @stand_for_election() }
}

fn Node.stand_for_election(edit self) {
  @saved.term += 1
  @saved.voted_for = @id
  @role = :candidate(Set())
  @countdown = election_timeout(edit @rng)
  for peer in 0..@cluster_size {
    if peer != @id { @send(peer, :ask_for_vote(@prefix(@saved.log.size))) }
  }

  @count_vote(@id)
}

fn Node.consider_candidate(edit self, candidate: ServerId, theirs: Prefix) {
  if @is_ahead_of(theirs) { return }
  if @saved.voted_for is some(chosen) and chosen != candidate { return }
  @saved.voted_for = candidate
  @countdown = election_timeout(edit @rng)
  @send(candidate, :vote)
}

fn Node.count_vote(edit self, voter: ServerId) {
  :candidate(voters) = edit @role else return
  voters.add(voter)
  votes = voters.size
  if @is_majority(votes) { @take_the_lead() }
}

fn Node.take_the_lead(edit self) {
  @role = :leader(List.filled(@cluster_size, Progress { matched: 0, next: @saved.log.size }))
  @append_own(none)
}

fn Node.append_own(edit self, take command: C?) {
  @saved.log.push(Entry { term: @saved.term, command })
  @note_match(@id, @saved.log.size)
  @send_to_followers()
}

fn Node.send_to_followers(edit self) {
  @countdown = heartbeat_interval
  for peer in 0..@cluster_size {
    if peer != @id { @send_entries(peer) }
  }
}

// Entries are sent again until they're acknowledged, so a lost message needs no timer of its own.
fn Node.send_entries(edit self, peer: ServerId) {
  :leader(followers) = @role else panic("only a leader sends entries")
  next = followers[peer].next
  entries = copy @saved.log[next..].first_items(entries_per_message)
  @send(peer, :append(@prefix(next), entries, @committed))
}

fn Node.note_match(edit self, peer: ServerId, matched: Size) {
  :leader(followers) = edit @role else return
  if matched <= followers[peer].matched { return }
  followers[peer] = Progress { matched, next: matched }
  on_a_majority = followers.map(follower => follower.matched).sorted()[(@cluster_size - 1) / 2]

  // An entry from an earlier term could still be replaced, even if a majority has it.
  if on_a_majority > @committed and @prefix(on_a_majority).last_term == @saved.term {
    @committed = on_a_majority
  }

  if matched < @saved.log.size { @send_entries(peer) }
}

fn Node.note_mismatch(edit self, peer: ServerId, retry_from: Size) {
  :leader(followers) = edit @role else return

  // Anything else answers an older message.
  if followers[peer].matched <= retry_from < followers[peer].next {
    followers[peer].next = retry_from
    @send_entries(peer)
  }
}

fn Node.follow(edit self, leader: ServerId, after: Prefix, entries: [Entry<C>], committed: Size) {
  @role = :follower
  @countdown = election_timeout(edit @rng)
  @loyalty = shortest_election_timeout
  if after.size > @saved.log.size or @prefix(after.size) != after {
    @send(leader, :mismatched(min(after.size - 1, @saved.log.size)))
    return
  }

  for offset, entry in entries { @store(after.size + offset, entry) }

  // Entries past these may be another leader's, so this leader's commits don't cover them.
  matched = after.size + entries.size
  @committed = max(@committed, min(committed, matched))
  @send(leader, :appended(matched))
}

fn Node.store(edit self, position: Size, entry: Entry<C>) {
  require position <= @saved.log.size
  claim position < @saved.log.size

  // A message that was delayed mustn't cut off the entries that overtook it.
  if position < @saved.log.size and @saved.log[position].term == entry.term { return }
  if position < @committed { panic("a leader has every committed entry") }
  @saved.log.truncate(position)
  @saved.log.push(entry)
}
