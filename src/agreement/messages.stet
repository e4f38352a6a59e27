// Proves that a server sends nothing false, and that a message stays true however late it arrives.
import /src/raft { Message, ServerId, Term }
import ./commits { stays_final, still_final }
import ./logs { follower_agrees, term_logs_grow }
import ./protocol { State }
import ./run { Mark, Run, holds, step_is_recorded }

proof fn stays_acknowledged<C>(
  run: Run<C>,
  now: State<C>,
  heard: Message<C>?,
  server: ServerId,
  term: Term,
  size: Int,
) {
  require run.allows(now, heard)
  claim if run.has_acknowledged(server, term, size) {
    run.then(now).has_acknowledged(server, term, size)
  }

  step_is_recorded(run, now)
  term_logs_grow(run, now, heard)
}

pub proof fn stays_truthful<C>(
  run: Run<C>,
  now: State<C>,
  heard: Message<C>?,
  message: Message<C>,
) {
  require run.allows(now, heard), run.is_truthful(message)
  claim run.then(now).is_truthful(message)

  step_is_recorded(run, now)
  term_logs_grow(run, now, heard)
  if message.body is :append(_, _, committed) {
    stays_final(run, now, heard, run.log(message.term), committed, message.term)
    prove committed <= run.log(message.term).size
    still_final(
      run.then(now),
      run.log(message.term),
      committed,
      message.term,
      run.then(now).log(message.term),
      committed,
      message.term,
    )
  }

  if message.body is :appended(matched) {
    stays_acknowledged(run, now, heard, message.from, message.term, matched)
  }
}

proof fn new_message_is_truthful<C>(
  run: Run<C>,
  now: State<C>,
  heard: Message<C>?,
  message: Message<C>,
) {
  require run.allows(now, heard), protocol.sends(run.states[now.id], now, heard)
  require identical(now.outbox.last(), message)
  claim run.then(now).is_truthful(message)

  step_is_recorded(run, now)
  if message.body is :appended(matched)
      and heard is some(request)
      and request.body is :append(_, entries, _) {
    follower_agrees(run, now.id, request, entries.size)
    prove identical(run.then(now).log(now.term), run.log(now.term))
    prove run.then(now).has_acknowledged(now.id, now.term, matched)
  } else {
    if message.body is :append(_, _, committed) {
      prove run.is_final(now.log, now.committed, now.term)
      prove now.committed <= now.log.size
      still_final(run, now.log, now.committed, now.term, run.log(now.term), committed, now.term)
    }

    stays_truthful(run, now, heard, message)
  }
}

pub proof fn outboxes_stay_sound<C>(run: Run<C>, now: State<C>, heard: Message<C>?) {
  require run.allows(now, heard)
  claim run.then(now).has_sound_outboxes()

  was = run.states[now.id]
  prove every state in run.states {
    every message in state.outbox { run.then(now).is_truthful(message) }
  } by {
    stays_truthful(run, now, heard, message)
  }

  if protocol.sends(was, now, heard) and now.outbox.last() is some(message) {
    new_message_is_truthful(run, now, heard, message)
  } else {
    prove now.outbox.size == 0 or identical(now.outbox, was.outbox)
  }

  prove every message in now.outbox { run.then(now).is_truthful(message) }
}

proof fn new_matches_are_sound<C>(run: Run<C>, now: State<C>, heard: Message<C>?) {
  require run.allows(now, heard)
  claim if now.role is :leader(matched) {
    matched.size == run.states.size
      and every peer, size in matched { run.then(now).has_acknowledged(peer, now.term, size) }
  }

  step_is_recorded(run, now)
  if now.role is :leader(matched) {
    prove matched.size == run.states.size
    prove identical(run.then(now).log(now.term), now.log)
    prove every peer, size in matched {
      run.has_acknowledged(peer, now.term, size) or (peer == now.id and size <= now.log.size)
    }

    prove every peer, size in matched { run.then(now).has_acknowledged(peer, now.term, size) } by {
      stays_acknowledged(run, now, heard, ServerId(peer), now.term, size)
    }
  }
}

pub proof fn matches_stay_sound<C>(run: Run<C>, now: State<C>, heard: Message<C>?) {
  require run.allows(now, heard)
  claim run.then(now).has_sound_matches()

  new_matches_are_sound(run, now, heard)
  step_is_recorded(run, now)
  term_logs_grow(run, now, heard)
  prove every server: ServerId {
    every term: Term {
      every size: Int {
        if run.has_acknowledged(server, term, size) {
          run.then(now).has_acknowledged(server, term, size)
        }
      }
    }
  } by {
    stays_acknowledged(run, now, heard, server, term, size)
  }
}
