// The rules by which the servers agree on one log: Raft, with pre-votes and a fixed set of servers.
//
// A node has no clock and no network. It's told how much time has passed and which messages came,
// and it leaves its own in an outbox. Whoever runs it has to write `saved` to disk before sending
// those.
import random
import ./agreement/protocol { State, leads_to }

const heartbeat_interval = 200ms
const shortest_election_timeout = 1s  // Each timeout is drawn from this up to twice this.

// A follower may be down, so it's sent at most this many entries unless it has just answered.
const entries_per_heartbeat = 100

pub type ServerId = Size
pub type Term = Size

// Each leader opens its term with an entry that has no command. Committing that one commits
// whatever earlier leaders left behind.
pub data Entry<C> { term: Term, command: C? }

// What survives a crash.
pub data Saved<C> { term: Term = 0, voted_for: ServerId? = none, log: List<Entry<C>> = [] }

// Identifies the first `size` entries of a log, by the term of the last of them.
pub data Prefix { last_term: Term, size: Size }

fn Prefix.is_ahead_of(self, other: Prefix) -> Bool {
  (@last_term, @size) > (other.last_term, other.size)
}

pub type Body<C> =
  | ask_for_pre_vote(whole_log: Prefix)
  | pre_vote
  | ahead(whole_log: Prefix)  // This refuses a pre-vote, as the sender's log is ahead.
  | nudge                     // This tells the receiver to act as if its countdown had run out.
  | ask_for_vote(whole_log: Prefix)
  | vote
  | append(after: Prefix, entries: List<Entry<C>>, committed: Size)
  | appended(matched: Size)
  | mismatched(retry_from: Size)
  | outdated  // This only tells the receiver that its term is over.

pub data Message<C> { from: ServerId, to: ServerId, term: Term, body: Body<C> }

// A leader knows that a follower has its first `matched` entries, and sends it those from `next`
// on.
data Progress { matched: Size, next: Size }

// Of the servers that have told a hopeful that they're ahead of it, the one that's furthest ahead.
data Favorite { id: ServerId, whole_log: Prefix }

// A hopeful asks whether it could win before it begins a term. Otherwise a server that had been cut
// off would depose a good leader on its return, and agreed time would stop for an election.
type Role =
  | follower
  | hopeful(backers: Set<ServerId>, favorite: Favorite?)
  | candidate(voters: Set<ServerId>)
  | leader(followers: List<Progress>)

pub type Node<C: Copy + Owned> {
  pub readonly id: ServerId,
  cluster_size: Size,
  pub readonly saved: Saved<C>,
  pub readonly committed: Size = 0,  // This many entries are known to be final.
  role: Role = :follower,
  // A leader sends a heartbeat when this runs out, and others seek election.
  countdown: Duration,
  // It refuses a pre-vote until this runs out, as it has heard from a leader, or sent as one.
  loyalty: Duration = 0s,
  rng: random.Rng,
  outbox: List<Message<C>> = [],
}
  // A server never goes back to an earlier term, and never changes its vote within one.
  claim every method { keeps_its_word(old @saved, @saved) }

  claim @id < @cluster_size
  claim if @role is :leader(followers) { followers.size == @cluster_size }

  // It never changes or drops an entry that it knows to be committed.
  claim @committed <= @saved.log.size
  claim every method {
    @committed >= old @committed
      and every i in 0..old @committed { identical(@saved.log[i], (old @saved.log)[i]) }
  }

  // Only a proposal or an election adds to a leader's log.
  claim every method except [propose, take_the_lead, append_own, store] {
    keeps_log_if_leading(old self, self)
  }

  // Only passing time makes it seek election.
  claim every method except [pass_time, seek_backing, stand_for_election] {
    (not (old self).is_follower() or @is_follower())
      and (not (old self).is_leader() or @is_leader() or @is_follower())
  }

spec fn keeps_its_word<C>(was: Saved<C>, now: Saved<C>) -> Bool {
  now.term > was.term
    or (now.term == was.term and (was.voted_for is none or now.voted_for == was.voted_for))
}

// The node as the protocol sees it.
pub spec fn Node.state(self) -> State<C> {
  role: protocol.Role = match @role {
    :follower | :hopeful(_, _) => :follower
    :candidate(voters) => :candidate(voters)
    :leader(followers) => :leader(followers.map(follower => Int(follower.matched)))
  }

  State {
    id: @id,
    cluster_size: @cluster_size,
    term: @saved.term,
    voted_for: @saved.voted_for,
    log: @saved.log,
    committed: @committed,
    role,
    outbox: @outbox,
  }
}

// The node took only the protocol's steps, and none that needs a message.
pub spec fn obeys<C: Copy + Owned>(was: Node<C>, now: Node<C>) -> Bool {
  every heard: Message<C>? { leads_to(was.state(), now.state(), heard) }
}

spec fn Node.incoming(self, from: ServerId, body: Body<C>) -> Message<C> {
  Message { from, to: @id, term: @saved.term, body }
}

// A leader's log is as it was, apart from the opening entry if it has just been elected.
spec fn keeps_log_if_leading<C: Copy + Owned>(was: Node<C>, now: Node<C>) -> Bool {
  opening = Entry<C> { term: now.saved.term, command: none }
  if now.is_leader() {
    identical(
      now.saved.log,
      if was.is_leader() { was.saved.log } else { was.saved.log + [opening] },
    )
  }
}

// `committed` is how many of the saved entries were known to be final before the crash.
pub fn Node.new<C: Copy + Owned>(
  id: ServerId,
  cluster_size: Size,
  take saved: Saved<C>,
  seed: u64,
  committed: Size = 0,
) -> Node<C> {
  require id < cluster_size, committed <= saved.log.size

  var rng = random.new(seed)
  Node { id, cluster_size, saved, committed, countdown: election_timeout(edit rng), rng }
}

fn election_timeout(edit rng: random.Rng) -> Duration {
  shortest_election_timeout + rng.below(shortest_election_timeout.ms()) * 1ms
}

pub fn Node.is_leader(self) -> Bool { @role is :leader(_) }
pub spec fn Node.is_follower(self) -> Bool { @role is :follower }
pub fn Node.into_saved(take self) -> Saved<C> { @saved }

pub fn Node.take_outbox(edit self) -> List<Message<C>> {
  claim obeys(old self, self) and identical(result, (old self).state().outbox)

  replace(edit @outbox, [])
}

pub fn Node.pass_time(edit self, elapsed: Duration) {
  claim if (old self).is_leader() { @is_leader() }
  claim obeys(old self, self)

  @countdown -= elapsed
  @loyalty -= elapsed
  if @countdown > 0s { return }
  if @is_leader() { @send_to_followers() } else { @seek_backing() }
}

// The command may still be lost, until it's committed.
pub fn Node.propose(edit self, take command: C) {
  require @is_leader()
  claim obeys(old self, self)

  @append_own(command)
}

pub fn Node.receive(edit self, message: Message<C>) {
  require message.to == @id
  claim leads_to((old self).state(), @state(), message)

  if message.term < @saved.term {
    if message.body is :ask_for_pre_vote(_) | :ask_for_vote(_) | :append(_, _, _) {
      @send(message.from, :outdated)
    }

    return
  }

  if message.term > @saved.term { @enter_term(message.term) }
  match message.body {
    :ask_for_pre_vote(whole_log) => @consider_hopeful(message.from, whole_log)
    :pre_vote => @count_pre_vote(message.from)
    :ahead(whole_log) => @consider_favorite(message.from, whole_log)
    :nudge => if @loyalty <= 0s { @countdown = 0s }
    :ask_for_vote(whole_log) => @consider_candidate(message.from, whole_log)
    :vote => @count_vote(message.from)
    :append(after, entries, committed) => @follow(message.from, after, entries, committed)
    :appended(matched) => @note_match(message.from, matched)
    :mismatched(retry_from) => @note_mismatch(message.from, retry_from)
    :outdated => {}
  }
}

fn Node.send(edit self, to: ServerId, take body: Body<C>) {
  claim every heard: Message<C>? {
    if protocol.may_send((old self).state(), body, to, heard) {
      leads_to((old self).state(), @state(), heard)
    }
  }

  claim identical(self, Node { ..old self, outbox: @outbox })

  @outbox.push(Message { from: @id, to, term: @saved.term, body })
}

fn Node.is_majority(self, count: Int) -> Bool { count > @cluster_size / 2 }

fn Node.prefix(self, size: Size) -> Prefix {
  Prefix { last_term: if size == 0 { 0 } else { @saved.log[size - 1].term }, size }
}

fn Node.enter_term(edit self, term: Term) {
  require term > @saved.term
  claim obeys(old self, self)

  if @is_leader() { @countdown = election_timeout(edit @rng) }
  @saved.term = term
  @saved.voted_for = none
  @role = :follower
}

// A server whose log is behind this one might lack a committed entry, and so mustn't lead.
fn Node.is_ahead_of(self, theirs: Prefix) -> Bool { @prefix(@saved.log.size).is_ahead_of(theirs) }

fn Node.seek_backing(edit self) {
  proved require not @is_leader()
  claim obeys(old self, self)

  // Its favorite hasn't stood in a whole timeout, so that server's clock may have stopped. It
  // nudges only that one, since servers that stood all at once could split the vote every time.
  if @role is :hopeful(_, some(favorite)) { @send(favorite.id, :nudge) }

  @role = :hopeful(Set(), none)
  @countdown = election_timeout(edit @rng)
  for peer in 0..@cluster_size {
    invariant obeys(old self, self)

    if peer != @id { @send(peer, :ask_for_pre_vote(@prefix(@saved.log.size))) }
  }

  @count_pre_vote(@id)
}

fn Node.consider_hopeful(edit self, hopeful: ServerId, theirs: Prefix) {
  claim obeys(old self, self)

  // A refusal uses up its loyalty, which a slow clock could otherwise keep for ever. A leader
  // that's working soon renews it.
  is_loyal = replace(edit @loyalty, 0s) > 0s
  if @is_ahead_of(theirs) {
    @send(hopeful, :ahead(@prefix(@saved.log.size)))
  } else if not is_loyal {
    @send(hopeful, :pre_vote)
  }
}

fn Node.consider_favorite(edit self, id: ServerId, whole_log: Prefix) {
  claim obeys(old self, self)

  :hopeful(_, favorite) = edit @role else return
  if favorite is some(best) and not whole_log.is_ahead_of(best.whole_log) { return }
  favorite = Favorite { id, whole_log }
}

fn Node.count_pre_vote(edit self, backer: ServerId) {
  claim obeys(old self, self)

  :hopeful(backers, _) = edit @role else return
  backers.add(backer)
  pre_votes = backers.size
  if @is_majority(pre_votes) { @stand_for_election() }
}

fn Node.stand_for_election(edit self) {
  proved require not @is_leader()
  claim obeys(old self, self)

  @saved.term += 1
  @saved.voted_for = @id
  @role = :candidate(Set())
  @countdown = election_timeout(edit @rng)
  for peer in 0..@cluster_size {
    invariant obeys(old self, self)

    if peer != @id { @send(peer, :ask_for_vote(@prefix(@saved.log.size))) }
  }

  @count_vote(@id)
}

fn Node.consider_candidate(edit self, candidate: ServerId, theirs: Prefix) {
  claim leads_to(
    (old self).state(),
    @state(),
    (old self).incoming(candidate, :ask_for_vote(theirs)),
  )

  if @is_ahead_of(theirs) { return }
  if @saved.voted_for is some(chosen) and chosen != candidate { return }
  @saved.voted_for = candidate
  @countdown = election_timeout(edit @rng)
  prove leads_to((old self).state(), @state(), @incoming(candidate, :ask_for_vote(theirs)))
  @send(candidate, :vote)
}

fn Node.count_vote(edit self, voter: ServerId) {
  claim every heard: Message<C>? {
    if protocol.has_vote((old self).state(), voter, heard) {
      leads_to((old self).state(), @state(), heard)
    }
  }

  :candidate(voters) = edit @role else return
  voters.add(voter)
  votes = voters.size
  prove every heard: Message<C>? {
    if protocol.has_vote((old self).state(), voter, heard) {
      protocol.counts_votes((old self).state(), @state(), heard)
        and leads_to((old self).state(), @state(), heard)
    }
  }

  if @is_majority(votes) { @take_the_lead() }
}

fn Node.take_the_lead(edit self) {
  proved require @role is :candidate(voters) and 2 * voters.size > @cluster_size
  claim obeys(old self, self)

  @role = :leader(List.filled(@cluster_size, Progress { matched: 0, next: @saved.log.size }))
  prove obeys(old self, self)
  @append_own(none)
}

fn Node.append_own(edit self, take command: C?) {
  proved require @is_leader()
  claim obeys(old self, self)

  @saved.log.push(Entry { term: @saved.term, command })
  prove obeys(old self, self)
  @note_match(@id, @saved.log.size)
  @send_to_followers()
}

fn Node.send_to_followers(edit self) {
  claim obeys(old self, self)

  @countdown = heartbeat_interval
  @loyalty = shortest_election_timeout
  for peer in 0..@cluster_size {
    if peer != @id { @send_entries(peer, at_most: entries_per_heartbeat) }
  }
}

// Entries are sent again until they're acknowledged, so a lost message needs no timer of its own.
// With no limit it sends all that the follower lacks, since commits may be waiting for that one.
fn Node.send_entries(edit self, peer: ServerId, at_most: Size? = none) {
  claim obeys(old self, self)

  :leader(followers) = @role else panic("only a leader sends entries")
  next = followers[peer].next
  lacking = @saved.log[next..]
  entries = copy lacking.first_items(at_most else lacking.size)
  @send(peer, :append(@prefix(next), entries, @committed))
}

fn Node.note_match(edit self, peer: ServerId, matched: Size) {
  claim every heard: Message<C>? {
    if protocol.knows_of_match((old self).state(), peer, matched, heard) {
      leads_to((old self).state(), @state(), heard)
    }
  }

  :leader(followers) = edit @role else return
  if matched <= followers[peer].matched { return }
  followers[peer] = Progress { matched, next: matched }
  on_a_majority = lower_median(followers.map(follower => follower.matched))
  spec noted = @state()
  prove every heard: Message<C>? {
    if protocol.knows_of_match((old self).state(), peer, matched, heard) {
      protocol.notes_matches((old self).state(), noted, heard)
        and leads_to((old self).state(), noted, heard)
    }
  }

  // An entry from an earlier term could still be replaced, even if a majority has it.
  if on_a_majority > @committed and @prefix(on_a_majority).last_term == @saved.term {
    @committed = on_a_majority
    prove protocol.commits(noted, @state())
  }

  prove every heard: Message<C>? { leads_to(noted, @state(), heard) }

  if matched < @saved.log.size { @send_entries(peer) }
}

fn lower_median(take sizes: List<Size>) -> Size {
  claim 2 * sizes.count(size => size >= result) > sizes.size

  ordered = sizes.sorted()
  middle = (ordered.size - 1) / 2
  ordered[middle]
}

fn Node.note_mismatch(edit self, peer: ServerId, retry_from: Size) {
  claim obeys(old self, self)

  :leader(followers) = edit @role else return

  // Anything else answers an older message.
  if followers[peer].matched <= retry_from < followers[peer].next {
    followers[peer].next = retry_from
    @send_entries(peer)
  }
}

fn Node.follow(edit self, leader: ServerId, after: Prefix, entries: [Entry<C>], committed: Size) {
  claim leads_to(
    (old self).state(),
    @state(),
    (old self).incoming(leader, :append(after, entries, committed)),
  )

  @role = :follower
  @countdown = election_timeout(edit @rng)
  @loyalty = shortest_election_timeout
  prove obeys(old self, self)
  if after.size > @saved.log.size or @prefix(after.size) != after {
    // Every leader has what's committed, so there's no need to search for where the logs part.
    @send(leader, :mismatched(retry_from: @committed))
    return
  }

  spec heard = @incoming(leader, :append(after, entries, committed))
  for offset, entry in entries {
    invariant leads_to((old self).state(), @state(), heard)
    invariant protocol.seems_to_have(@saved.log, after, entries, offset)
    invariant protocol.is_for(heard, @state()) and @is_follower()

    spec before = @state()
    @store(after.size + offset, entry)
    prove leads_to(before, @state(), heard)
  }

  // Entries past these may be another leader's, so this leader's commits don't cover them.
  matched = after.size + entries.size
  spec stored = @state()
  @committed = max(@committed, min(committed, matched))
  prove leads_to(stored, @state(), heard)
  @send(leader, :appended(matched))
}

fn Node.store(edit self, position: Size, entry: Entry<C>) {
  require position <= @saved.log.size
  claim position < @saved.log.size
  claim identical(self, Node { ..old self, saved: Saved { ..old @saved, log: @saved.log } })
  claim identical(
    @saved.log,
    if position < old @saved.log.size and (old @saved.log)[position].term == entry.term {
      old @saved.log
    } else {
      (old @saved.log)[..position] + [entry]
    },
  )

  // A message that was delayed mustn't cut off the entries that overtook it.
  if position < @saved.log.size and @saved.log[position].term == entry.term { return }
  if position < @committed { panic("a leader has every committed entry") }
  @saved.log.truncate(position)
  @saved.log.push(entry)
}
