// Proves that a server sends nothing false, and that a message stays true however late it arrives.
import /src/raft { Message }
import ./commits { stays_final, still_final }
import ./logs { follower_agrees, term_logs_grow }
import ./protocol { State }
import ./run { Run, step_is_recorded }

pub proof fn stays_truthful<C>(
  run: Run<C>,
  now: State<C>,
  heard: Message<C>?,
  message: Message<C>,
) {
  require run.allows(now, heard), run.is_truthful(message)
  claim run.then(now).is_truthful(message)

  term_logs_grow(run, now, heard)
  if message.body is :append(_, _, committed) {
    stays_final(run, now, heard, run.log(message.term), committed, message.term)
  }
}

proof fn new_message_is_truthful<C>(
  run: Run<C>,
  now: State<C>,
  heard: Message<C>?,
  message: Message<C>,
) {
  require run.allows(now, heard), protocol.sends(run.states[now.id], now, heard)
  require identical(now.outbox.last(), message)
  claim run.then(now).is_truthful(message)

  if message.body is :appended(_)
      and heard is some(request)
      and request.body is :append(_, entries, _) {
    follower_agrees(run, now.id, request, entries.size)
  } else {
    stays_truthful(run, now, heard, message)
  }
}

pub proof fn outboxes_stay_sound<C>(run: Run<C>, now: State<C>, heard: Message<C>?) {
  require run.allows(now, heard)
  claim run.then(now).has_sound_outboxes()

  was = run.states[now.id]
  prove every state in run.states {
    every message in state.outbox { run.then(now).is_truthful(message) }
  } by {
    stays_truthful(run, now, heard, message)
  }

  if protocol.sends(was, now, heard) and now.outbox.last() is some(message) {
    new_message_is_truthful(run, now, heard, message)
  }
}

proof fn new_matches_are_sound<C>(run: Run<C>, now: State<C>, heard: Message<C>?) {
  require run.allows(now, heard)
  claim if now.role is :leader(matched) {
    matched.size == run.states.size
      and every peer, size in matched { run.then(now).has_acknowledged(peer, now.term, size) }
  }

  if now.role is :leader(matched) {
    prove every peer, size in matched {
      run.has_acknowledged(peer, now.term, size) or (peer == now.id and size <= now.log.size)
    }
  }
}

pub proof fn matches_stay_sound<C>(run: Run<C>, now: State<C>, heard: Message<C>?) {
  require run.allows(now, heard)
  claim run.then(now).has_sound_matches()

  new_matches_are_sound(run, now, heard)
  step_is_recorded(run, now)
  term_logs_grow(run, now, heard)
}
