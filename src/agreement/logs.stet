// Proves that logs match, and that an entry which a majority may yet have is never lost.
import /src/raft { Entry, Message, ServerId, Term }
import ./elections { winner_is_first }
import ./protocol { State, last_term, seems_to_have }
import ./run { Mark, Run, agree, holds, step_is_recorded }

// A term's log is only ever added to.
pub proof fn term_logs_grow<C>(run: Run<C>, now: State<C>, heard: Message<C>?) {
  require run.allows(now, heard)
  claim every term: Int {
    agree(run.log(term), run.then(now).log(term), run.log(term).size)
  }

  winner_is_first(run, now.id)
}

pub proof fn term_log_is_genuine<C>(run: Run<C>, term: Int) {
  require run.has_sound_logs(), 0 <= term <= 1 << 56
  claim run.is_genuine(run.log(term), term)
}

// A log with this entry is the entry's leader's, up to there.
pub proof fn holder_agrees<C>(run: Run<C>, log: [Entry<C>], term: Int, mark: Mark) {
  require run.is_genuine(log, term), holds(log, mark)
  claim 0 <= mark.term <= term and agree(log, run.log(mark.term), mark.size)
}

// Log matching.
pub proof fn holders_agree<C>(run: Run<C>, a: [Entry<C>], b: [Entry<C>], term: Int, mark: Mark) {
  require run.is_genuine(a, term), run.is_genuine(b, term)
  claim if holds(a, mark) and holds(b, mark) { agree(a, b, mark.size) }
}

// A follower that has matched a message's first `count` entries has its leader's log up to there.
pub proof fn follower_agrees<C>(run: Run<C>, id: ServerId, message: Message<C>, count: Int) {
  require run.is_sound(), id < run.states.size, run.is_truthful(message)

  spec state = run.states[id]

  require message.term == state.term

  claim if message.body is :append(after, entries, _)
      and seems_to_have(state.log, after, entries, count) {
    agree(state.log, run.log(state.term), after.size + count)
  }

  if message.body is :append(after, entries, _)
      and seems_to_have(state.log, after, entries, count)
      and after.size + count > 0 {
    size = after.size + count
    mark = Mark { term: state.log[size - 1].term, size }
    holders_agree(run, state.log, run.log(state.term), state.term, mark)
  }
}

// A follower that stores an entry is left with the start of its leader's log, and has dropped
// nothing that it shared with that.
pub proof fn storing_follows_the_leader<C>(run: Run<C>, now: State<C>, heard: Message<C>?) {
  require run.allows(now, heard), protocol.stores(run.states[now.id], now, heard)

  spec was = run.states[now.id]
  claim run.leader(now.term) is not none and agree(now.log, run.log(now.term), now.log.size)
  claim agree(was.log, now.log, now.log.size - 1)
  claim not holds(was.log, Mark { term: last_term(now.log, now.log.size), size: now.log.size })

  if heard is some(message) and message.body is :append(after, _, _) {
    follower_agrees(run, now.id, message, now.log.size - 1 - after.size)
  }
}

proof fn stays_genuine<C>(
  run: Run<C>,
  now: State<C>,
  heard: Message<C>?,
  log: [Entry<C>],
  term: Int,
) {
  require run.allows(now, heard), run.is_genuine(log, term)
  claim run.then(now).is_genuine(log, term)

  term_logs_grow(run, now, heard)
}

proof fn new_log_is_genuine<C>(run: Run<C>, now: State<C>, heard: Message<C>?) {
  require run.allows(now, heard)
  claim run.then(now).is_genuine(now.log, now.term)

  was = run.states[now.id]
  stays_genuine(run, now, heard, was.log, was.term)
  if protocol.stores(was, now, heard) {
    stays_genuine(run, now, heard, run.log(now.term), now.term)
  }
}

pub proof fn logs_stay_sound<C>(run: Run<C>, now: State<C>, heard: Message<C>?) {
  require run.allows(now, heard)
  claim run.then(now).has_sound_logs()

  next = run.then(now)
  term_logs_grow(run, now, heard)
  new_log_is_genuine(run, now, heard)
  prove every id, state in next.states { next.is_genuine(state.log, state.term) } by {
    stays_genuine(run, now, heard, run.states[id].log, run.states[id].term)
  }

  prove now.term >= run.states[now.id].term
}

proof fn was_viable<C>(run: Run<C>, now: State<C>, heard: Message<C>?, mark: Mark) {
  require run.allows(now, heard), run.then(now).is_viable(mark)
  claim run.is_viable(mark)

  prove every server in 0..run.states.size {
    if run.then(now).may_store(server, mark) { run.may_store(server, mark) }
  }
}

// A viable entry is in the log of every leader from its own term on, if any log has it.
pub proof fn leader_shares<C>(run: Run<C>, log: [Entry<C>], term: Term, mark: Mark) {
  require run.is_sound(), run.is_viable(mark), run.leader(term) is not none
  require run.is_genuine(log, term), holds(log, mark)
  claim holds(run.log(term), mark) and agree(log, run.log(term), mark.size)

  holder_agrees(run, log, term, mark)
}

// A log that isn't behind one with a viable entry has that entry too.
proof fn fresher_log_holds<C>(
  run: Run<C>,
  ours: [Entry<C>],
  theirs: [Entry<C>],
  term: Term,
  mark: Mark,
) {
  spec (our_last, their_last) = (last_term(ours, ours.size), last_term(theirs, theirs.size))

  require run.is_sound(), run.is_viable(mark), holds(ours, mark)
  require run.is_genuine(ours, term), run.is_genuine(theirs, term)
  require their_last > our_last or (their_last == our_last and theirs.size >= ours.size)

  claim holds(theirs, mark)

  holder_agrees(run, ours, term, Mark { term: our_last, size: ours.size })
  holder_agrees(run, run.log(our_last), our_last, mark)
  if their_last > our_last {
    prove run.preserves(mark)
    term_log_is_genuine(run, their_last)
  }
}

// An elected candidate has a vote from a server that stored the entry.
proof fn winner_holds<C>(run: Run<C>, id: ServerId, mark: Mark) {
  require run.is_sound(), id < run.states.size, run.is_viable(mark)

  spec state = run.states[id]

  require state.role is :candidate(_), state.term > mark.term, run.is_elected(id, state.term)

  claim holds(state.log, mark)

  term = state.term

  // Two majorities overlap, so one of its voters is among those that may store the entry.
  counts_overlap(
    range_list(0, run.states.size),
    server => run.voted(server, term, id),
    server => run.may_store(server, mark),
  )

  // That voter is past the entry's term, so it must have stored the entry already.
  prove any server in 0..run.states.size {
    run.voted(server, term, id) and run.stored(server, mark)
  }
}

proof fn entry_is_preserved<C>(run: Run<C>, now: State<C>, heard: Message<C>?, mark: Mark) {
  require run.allows(now, heard), run.is_viable(mark)
  claim run.then(now).preserves(mark)

  was = run.states[now.id]
  next = run.then(now)
  step_is_recorded(run, now)
  prove run.preserves(mark)
  if protocol.stores(was, now, heard) {
    storing_follows_the_leader(run, now, heard)
    if holds(was.log, mark) {
      leader_shares(run, was.log, now.term, mark)
      prove holds(now.log, mark)
    }

    prove next.preserves(mark)
  } else if protocol.takes_the_lead(was, now) {
    winner_is_first(run, now.id)
    if was.term > mark.term { winner_holds(run, now.id, mark) }
    prove next.preserves(mark)
  } else if protocol.votes(was, now, heard) and heard is some(message) {
    candidate = run.states[message.from]
    if candidate.role is :candidate(_) and candidate.term == was.term and holds(was.log, mark) {
      fresher_log_holds(run, was.log, candidate.log, was.term, mark)
    }

    prove next.preserves(mark)
  } else {
    prove next.preserves(mark)
  }
}

pub proof fn viable_entries_stay_preserved<C>(run: Run<C>, now: State<C>, heard: Message<C>?) {
  require run.allows(now, heard)
  claim run.then(now).preserves_viable_entries()

  prove every mark: Mark {
    if run.then(now).is_viable(mark) { run.then(now).preserves(mark) }
  } by {
    was_viable(run, now, heard, mark)
    entry_is_preserved(run, now, heard, mark)
  }
}
