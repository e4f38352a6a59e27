// Proves that what any server calls committed is final, and that final entries never differ.
import /src/raft { Entry, Message, Term }
import ./logs { follower_agrees, leader_shares, term_logs_grow }
import ./protocol { State }
import ./run { Mark, Run, agree, holds, step_is_recorded }

// Fewer entries of a log that agrees are final too, and stay so in later terms.
pub proof fn still_final<C>(
  run: Run<C>,
  log: [Entry<C>],
  size: Int,
  term: Int,
  other: [Entry<C>],
  fewer: Int,
  later: Int,
) {
  require run.is_final(log, size, term), fewer <= size, agree(log, other, fewer), term <= later
  claim run.is_final(other, fewer, later)
}

proof fn stays_chosen<C>(run: Run<C>, now: State<C>, mark: Mark) {
  require now.id < run.states.size, run.is_chosen(mark)
  claim run.then(now).is_chosen(mark)

  step_is_recorded(run, now)
}

pub proof fn stays_final<C>(
  run: Run<C>,
  now: State<C>,
  heard: Message<C>?,
  log: [Entry<C>],
  size: Int,
  term: Int,
) {
  require run.allows(now, heard), run.is_final(log, size, term)
  claim run.then(now).is_final(log, size, term)

  term_logs_grow(run, now, heard)
  prove every mark: Mark {
    if mark.term <= term and run.settles(mark, log, size) {
      run.then(now).is_final(log, size, term)
    }
  } by {
    stays_chosen(run, now, mark)
  }
}

// Leader completeness.
proof fn leader_has_chosen<C>(run: Run<C>, mark: Mark, term: Term) {
  require run.is_sound(), run.is_chosen(mark), mark.term <= term, run.leader(term) is not none
  claim agree(run.log(mark.term), run.log(term), mark.size)

  leader_shares(run, run.log(mark.term), term, mark)
}

pub proof fn leader_has_final<C>(run: Run<C>, log: [Entry<C>], size: Int, term: Int, later: Term) {
  require run.is_sound(),
    run.is_final(log, size, term),
    term <= later,
    run.leader(later) is not none
  claim agree(log, run.log(later), size)

  prove every mark: Mark {
    if mark.term <= term and run.settles(mark, log, size) { agree(log, run.log(later), size) }
  } by {
    leader_has_chosen(run, mark, later)
  }
}

pub proof fn final_entries_agree<C>(
  run: Run<C>,
  a: [Entry<C>],
  b: [Entry<C>],
  size: Int,
  term: Int,
) {
  require run.is_sound(), run.is_final(a, size, term), run.is_final(b, size, term)
  claim agree(a, b, size)

  prove every first: Mark {
    every second: Mark {
      if run.settles(first, a, size) and run.settles(second, b, size) { agree(a, b, size) }
    }
  } by {
    later = Term(max(first.term, second.term))
    leader_has_chosen(run, first, later)
  }
}

proof fn commit_is_chosen<C>(run: Run<C>, now: State<C>) {
  require run.is_sound(), now.id < run.states.size, protocol.commits(run.states[now.id], now)
  claim run.is_final(now.log, now.committed, now.term)

  mark = Mark { term: now.term, size: now.committed }
  if now.role is :leader(matched) {
    prove holds(run.log(now.term), mark) and matched.size == run.states.size

    prove matched.count(size => size >= now.committed)
      <= range_list(0, run.states.size).count(server => run.stored(server, mark))
  }
}

proof fn new_commits_are_final<C>(run: Run<C>, now: State<C>, heard: Message<C>?) {
  require run.allows(now, heard)
  claim run.is_final(now.log, now.committed, now.term)

  was = run.states[now.id]
  if protocol.commits(was, now) {
    commit_is_chosen(run, now)
  } else if protocol.learns_of_commit(was, now, heard)
      and heard is some(message)
      and message.body is :append(_, entries, _) {
    follower_agrees(run, now.id, message, entries.size)
  } else if protocol.stores(was, now, heard) {
    leader_has_final(run, was.log, was.committed, was.term, now.term)
  }
}

pub proof fn commits_stay_sound<C>(run: Run<C>, now: State<C>, heard: Message<C>?) {
  require run.allows(now, heard)
  claim run.then(now).has_sound_commits()

  new_commits_are_final(run, now, heard)
  prove every state in run.then(now).states {
    run.then(now).is_final(state.log, state.committed, state.term)
  } by {
    stays_final(run, now, heard, state.log, state.committed, state.term)
  }
}
