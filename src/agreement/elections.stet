// Proves that a term has at most one leader.
import /src/raft { Message, ServerId, Term }
import ./protocol { State }
import ./run { Run, step_is_recorded }

pub proof fn votes_stay_sound<C>(run: Run<C>, now: State<C>, heard: Message<C>?) {
  require run.allows(now, heard)
  claim run.then(now).has_sound_votes() and run.then(now).is_numbered()

  step_is_recorded(run, now)
}

// A set of numbers below `limit` that all pass a test is no larger than the count that do.
proof fn count_covers(members: [ServerId], limit: Int, passes: fn(Int) -> Bool) {
  require limit >= 0, members.all_distinct(member => member)
  require every member in members { member >= limit or passes(member) }
  decreases limit
  claim members.count(member => member < limit) <= range_list(0, limit).count(passes)

  if limit > 0 {
    count_covers(members, limit - 1, passes)
    prove members.count(member => member < limit)
      == members.count(member => member < limit - 1) + members.count(member => member == limit - 1)
  }
}

proof fn one_winner<C>(run: Run<C>, term: Term, a: ServerId, b: ServerId) {
  require run.has_sound_votes(), run.is_elected(a, term), run.is_elected(b, term)
  claim a == b

  counts_overlap(
    range_list(0, run.states.size),
    voter => run.voted(voter, term, a),
    voter => run.voted(voter, term, b),
  )
}

// A candidate that has counted a majority is its term's first leader.
pub proof fn winner_is_first<C>(run: Run<C>, id: ServerId) {
  require run.is_sound(), id < run.states.size

  spec state = run.states[id]
  claim if state.role is :candidate(voters) and 2 * voters.size > run.states.size {
    run.is_elected(id, state.term) and run.leader(state.term) is none
  }

  if state.role is :candidate(voters) and 2 * voters.size > run.states.size {
    members = voters.keys()
    prove every voter in members { run.voted(voter, state.term, id) and voter < run.states.size }
    term = state.term
    count_covers(members, run.states.size, voter => run.voted(voter, term, id))
    prove run.is_elected(id, state.term)
    if run.leader(state.term) is some(leader) { one_winner(run, state.term, id, leader.id) }
  }
}

proof fn stays_elected<C>(run: Run<C>, now: State<C>, id: ServerId, term: Term) {
  require now.id < run.states.size
  claim if run.is_elected(id, term) { run.then(now).is_elected(id, term) }

  step_is_recorded(run, now)
}

pub proof fn leaders_stay_sound<C>(run: Run<C>, now: State<C>, heard: Message<C>?) {
  require run.allows(now, heard)
  claim run.then(now).has_sound_leaders()

  step_is_recorded(run, now)
  winner_is_first(run, now.id)
  prove every id: ServerId {
    every term: Term {
      if run.is_elected(id, term) { run.then(now).is_elected(id, term) }
    }
  } by {
    stays_elected(run, now, id, term)
  }
}
