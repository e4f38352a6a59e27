// Raft as a few small steps, with no timers, pre-votes or retries. src/raft.stet proves that a node
// takes only these steps, and safety.stet proves that they keep one log. Nothing here is compiled.
import /src/raft { Body, Entry, Message, Prefix, ServerId, Term }

// A leader has been told that each server has its first `matched` entries.
pub spec type Role = follower | candidate(voters: Set<ServerId>) | leader(matched: [Int])

// All of a server that agreement depends on.
pub spec data State<C> {
  id: ServerId,
  cluster_size: Size,
  term: Term,
  voted_for: ServerId?,
  log: [Entry<C>],
  committed: Int,
  role: Role,
  outbox: [Message<C>],
}

// The term of the last of the log's first `size` entries.
pub spec fn last_term<C>(log: [Entry<C>], size: Int) -> Int {
  if 1 <= size <= log.size { log[size - 1].term } else { 0 }
}

pub spec fn has_prefix<C>(log: [Entry<C>], prefix: Prefix) -> Bool {
  prefix.size <= log.size and last_term(log, prefix.size) == prefix.last_term
}

// Whether `entries` come next after the prefix.
pub spec fn has_run<C>(log: [Entry<C>], after: Prefix, entries: [Entry<C>]) -> Bool {
  has_prefix(log, after)
    and after.size + entries.size <= log.size
    and every i, entry in entries { identical(log[after.size + i], entry) }
}

// The same for the first `count` of them, as far as a follower can tell from their terms.
pub spec fn seems_to_have<C>(
  log: [Entry<C>],
  after: Prefix,
  entries: [Entry<C>],
  count: Int,
) -> Bool {
  0 <= count <= entries.size
    and has_prefix(log, after)
    and after.size + count <= log.size
    and every i in 0..count { log[after.size + i].term == entries[i].term }
}

// A server heeds only what was sent to it in its own term.
pub spec fn is_for<C>(message: Message<C>, state: State<C>) -> Bool {
  message.to == state.id and message.term == state.term
}

// It stops leading or standing. In a crash it also forgets some of what's committed.
pub spec fn steps_down<C>(was: State<C>, now: State<C>) -> Bool {
  0 <= now.committed <= was.committed
    and identical(now, State { ..was, role: :follower, committed: now.committed })
}

pub spec fn empties_outbox<C>(was: State<C>, now: State<C>) -> Bool {
  identical(now, State { ..was, outbox: [] })
}

pub spec fn enters_term<C>(was: State<C>, now: State<C>) -> Bool {
  now.term > was.term
    and identical(now, State { ..was, term: now.term, voted_for: none, role: :follower })
}

pub spec fn stands<C>(was: State<C>, now: State<C>) -> Bool {
  now.term > was.term
    and now.role is :candidate(voters)
    and voters.is_empty()
    and identical(now, State { ..was, term: now.term, voted_for: was.id, role: now.role })
}

// It votes once in a term, for a candidate whose log isn't behind its own.
pub spec fn votes<C>(was: State<C>, now: State<C>, heard: Message<C>?) -> Bool {
  ours = last_term(was.log, was.log.size)
  heard is some(message)
    and is_for(message, was)
    and message.body is :ask_for_vote(theirs)
    and (theirs.last_term > ours or (theirs.last_term == ours and theirs.size >= was.log.size))
    and (was.voted_for is none or was.voted_for == message.from)
    and identical(now, State { ..was, voted_for: message.from })
}

pub spec fn has_vote<C>(state: State<C>, voter: ServerId, heard: Message<C>?) -> Bool {
  (voter == state.id and state.voted_for == state.id)
    or (heard is some(message)
      and is_for(message, state)
      and message.from == voter
      and message.body is :vote)
}

pub spec fn counts_votes<C>(was: State<C>, now: State<C>, heard: Message<C>?) -> Bool {
  was.role is :candidate(earlier)
    and now.role is :candidate(voters)
    and (every voter in voters { earlier.has(voter) or has_vote(was, voter, heard) })
    and identical(now, State { ..was, role: now.role })
}

pub spec fn takes_the_lead<C>(was: State<C>, now: State<C>) -> Bool {
  was.role is :candidate(voters)
    and 2 * voters.size > was.cluster_size
    and now.role is :leader(matched)
    and matched.size == was.cluster_size
    and (every size in matched { size == 0 })
    and identical(now, State { ..was, role: now.role })
}

pub spec fn appends<C>(was: State<C>, now: State<C>) -> Bool {
  was.role is :leader(_)
    and now.log.last() is some(entry)
    and entry.term == was.term
    and identical(now, State { ..was, log: was.log + [entry] })
}

pub spec fn knows_of_match<C>(state: State<C>, peer: Int, size: Int, heard: Message<C>?) -> Bool {
  (peer == state.id and size <= state.log.size)
    or (heard is some(message)
      and is_for(message, state)
      and message.from == peer
      and message.body is :appended(matched)
      and matched == size)
}

pub spec fn notes_matches<C>(was: State<C>, now: State<C>, heard: Message<C>?) -> Bool {
  was.role is :leader(earlier)
    and now.role is :leader(matched)
    and matched.size == earlier.size
    and (every peer, size in matched {
      size == earlier[peer] or knows_of_match(was, peer, size, heard)
    })
    and identical(now, State { ..was, role: now.role })
}

// A leader commits up to an entry of its own term that a majority has.
pub spec fn commits<C>(was: State<C>, now: State<C>) -> Bool {
  was.role is :leader(matched)
    and 2 * matched.count(size => size >= now.committed) > was.cluster_size
    and 1 <= now.committed <= was.log.size
    and last_term(was.log, now.committed) == was.term
    and identical(now, State { ..was, committed: now.committed })
}

// A follower stores the first of the leader's entries that it lacks, and drops any from there on.
pub spec fn stores<C>(was: State<C>, now: State<C>, heard: Message<C>?) -> Bool {
  position = now.log.size - 1
  was.role is :follower
    and heard is some(message)
    and is_for(message, was)
    and message.body is :append(after, entries, _)
    and position - after.size < entries.size
    and seems_to_have(was.log, after, entries, position - after.size)
    and (position == was.log.size or was.log[position].term != entries[position - after.size].term)
    and identical(now, State { ..was, log: was.log[..position] + [entries[position - after.size]] })
}

// Whether a follower has all that the leader has just sent, which ends at `size`.
pub spec fn has_caught_up<C>(state: State<C>, size: Int, heard: Message<C>?) -> Bool {
  heard is some(message)
    and is_for(message, state)
    and message.body is :append(after, entries, _)
    and seems_to_have(state.log, after, entries, entries.size)
    and size == after.size + entries.size
}

pub spec fn learns_of_commit<C>(was: State<C>, now: State<C>, heard: Message<C>?) -> Bool {
  heard is some(message)
    and message.body is :append(after, entries, committed)
    and has_caught_up(was, after.size + entries.size, heard)
    and 0 <= now.committed <= min(committed, after.size + entries.size)
    and identical(now, State { ..was, committed: now.committed })
}

pub spec fn may_send<C>(state: State<C>, body: Body<C>, to: ServerId, heard: Message<C>?) -> Bool {
  match body {
    :ask_for_vote(whole_log) =>
      whole_log.size == state.log.size and has_prefix(state.log, whole_log)
    :vote => state.voted_for == to
    :append(after, entries, committed) => state.role is :leader(_)
      and has_run(state.log, after, entries)
      and committed <= state.committed
    :appended(matched) => has_caught_up(state, matched, heard)
    :ask_for_pre_vote(_) | :pre_vote | :ahead(_) | :nudge | :mismatched(_) | :outdated => true
  }
}

pub spec fn sends<C>(was: State<C>, now: State<C>, heard: Message<C>?) -> Bool {
  now.outbox.last() is some(message)
    and message.from == was.id
    and message.term == was.term
    and may_send(was, message.body, message.to, heard)
    and identical(now, State { ..was, outbox: was.outbox + [message] })
}

// `heard` is the message that the server is handling, if any.
pub spec fn is_step<C>(was: State<C>, now: State<C>, heard: Message<C>?) -> Bool {
  opaque
  steps_down(was, now)
    or empties_outbox(was, now)
    or enters_term(was, now)
    or stands(was, now)
    or votes(was, now, heard)
    or counts_votes(was, now, heard)
    or takes_the_lead(was, now)
    or appends(was, now)
    or notes_matches(was, now, heard)
    or commits(was, now)
    or stores(was, now, heard)
    or learns_of_commit(was, now, heard)
    or sends(was, now, heard)
}

pub spec data Walk<C> { states: [State<C>] }

pub spec fn is_walk<C>(walk: Walk<C>, was: State<C>, now: State<C>, heard: Message<C>?) -> Bool {
  walk.states.size > 0
    and identical(walk.states[0], was)
    and identical(walk.states[walk.states.size - 1], now)
    and every i in 1..walk.states.size { is_step(walk.states[i - 1], walk.states[i], heard) }
}

// Whether any number of steps takes a server from one state to the other.
pub spec fn leads_to<C>(was: State<C>, now: State<C>, heard: Message<C>?) -> Bool {
  opaque
  any walk: Walk<C> { is_walk(walk, was, now, heard) }
}

proof fn walk_leads_to<C>(walk: Walk<C>, was: State<C>, now: State<C>, heard: Message<C>?) {
  require is_walk(walk, was, now, heard)
  claim leads_to(was, now, heard)
}

pub proof fn one_step<C>(was: State<C>, now: State<C>, heard: Message<C>?) {
  about leads_to(was, now, heard)
  claim if identical(was, now) or is_step(was, now, heard) { leads_to(was, now, heard) }

  if identical(was, now) { walk_leads_to(Walk { states: [was] }, was, now, heard) }
  if is_step(was, now, heard) { walk_leads_to(Walk { states: [was, now] }, was, now, heard) }
}

pub proof fn steps_join<C>(a: State<C>, b: State<C>, c: State<C>, heard: Message<C>?) {
  about leads_to(a, b, heard), leads_to(b, c, heard)
  claim if leads_to(a, b, heard) and leads_to(b, c, heard) { leads_to(a, c, heard) }

  prove every first: Walk<C> {
    every second: Walk<C> {
      if is_walk(first, a, b, heard) and is_walk(second, b, c, heard) { leads_to(a, c, heard) }
    }
  } by {
    walk_leads_to(Walk { states: first.states + second.states[1..] }, a, c, heard)
  }
}
