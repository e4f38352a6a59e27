// Proves that no run of the protocol commits two different entries at one position.
import /src/kitchen { Command }
import /src/raft { ServerId }
import /src/server { Entry, Message }
import ./commits
import ./elections
import ./logs
import ./messages
import ./protocol { State, Walk, is_step, is_walk, leads_to }
import ./run { Run, agree }

proof fn step_is_safe(run: Run<Command>, now: State<Command>, heard: Message?) {
  require run.allows(now, heard)
  claim run.then(now).is_sound()

  elections.votes_stay_sound(run, now, heard)
  elections.leaders_stay_sound(run, now, heard)
  logs.logs_stay_sound(run, now, heard)
  logs.viable_entries_stay_preserved(run, now, heard)
  commits.commits_stay_sound(run, now, heard)
  messages.matches_stay_sound(run, now, heard)
  messages.outboxes_stay_sound(run, now, heard)
}

const any_term = 1 << 56

// A cluster's servers, every message that has left one, and the entries that they've committed.
pub spec data Snapshot { states: [State<Command>], sent: [Message], agreed: [Entry] }

spec fn explains(run: Run<Command>, snapshot: Snapshot) -> Bool {
  run.is_sound()
    and identical(run.states, snapshot.states)
    and (every message in snapshot.sent { run.is_truthful(message) })
    and run.is_final(snapshot.agreed, snapshot.agreed.size, any_term)
}

// Some sound run has led to this.
pub spec fn Snapshot.is_sound(self) -> Bool {
  opaque
  any run: Run<Command> { explains(run, self) }
}

pub spec fn Snapshot.with_state(self, id: Int, now: State<Command>) -> Snapshot {
  require 0 <= id < @states.size

  Snapshot { ..self, states: @states.with_item_at(id, now) }
}

pub spec fn Snapshot.can_deliver(self, heard: Message?) -> Bool {
  if heard is some(message) {
    any sent in @sent { identical(sent, message) }
  }
}

proof fn explained_is_sound(run: Run<Command>, snapshot: Snapshot) {
  require explains(run, snapshot)
  claim snapshot.is_sound()
}

pub spec fn is_new(state: State<Command>, id: Int, cluster_size: Int) -> Bool {
  state.id == id
    and state.cluster_size == cluster_size
    and state.voted_for is none
    and state.log.size == 0
    and state.committed == 0
    and state.role is :follower
    and state.outbox.size == 0
}

pub proof fn start_is_sound(states: [State<Command>]) {
  require every id, state in states { is_new(state, id, states.size) }
  claim Snapshot { states, sent: [], agreed: [] }.is_sound()

  explained_is_sound(Run { states, past: [] }, Snapshot { states, sent: [], agreed: [] })
}

proof fn step_keeps_sound(snapshot: Snapshot, id: ServerId, now: State<Command>, heard: Message?) {
  require snapshot.is_sound(), id < snapshot.states.size, snapshot.can_deliver(heard)
  require is_step(snapshot.states[id], now, heard)
  claim snapshot.with_state(id, now).is_sound()

  prove every run: Run<Command> {
    if explains(run, snapshot) { snapshot.with_state(id, now).is_sound() }
  } by {
    step_is_safe(run, now, heard)
    prove every message in snapshot.sent { run.then(now).is_truthful(message) } by {
      messages.stays_truthful(run, now, heard, message)
    }

    commits.stays_final(run, now, heard, snapshot.agreed, snapshot.agreed.size, any_term)
  }
}

proof fn walk_keeps_sound(
  snapshot: Snapshot,
  id: ServerId,
  walk: Walk<Command>,
  now: State<Command>,
  heard: Message?,
) {
  require snapshot.is_sound(), id < snapshot.states.size, snapshot.can_deliver(heard)
  require is_walk(walk, snapshot.states[id], now, heard)
  decreases walk.states.size
  claim snapshot.with_state(id, now).is_sound()

  size = walk.states.size
  if size > 1 {
    before = walk.states[size - 2]
    walk_keeps_sound(snapshot, id, Walk { states: walk.states[..size - 1] }, before, heard)
    step_keeps_sound(snapshot.with_state(id, before), id, now, heard)
  }
}

pub proof fn steps_keep_sound(
  snapshot: Snapshot,
  id: ServerId,
  now: State<Command>,
  heard: Message?,
) {
  require snapshot.is_sound(), id < snapshot.states.size, snapshot.can_deliver(heard)
  require leads_to(snapshot.states[id], now, heard)
  claim snapshot.with_state(id, now).is_sound()

  prove every walk: Walk<Command> {
    if is_walk(walk, snapshot.states[id], now, heard) { snapshot.with_state(id, now).is_sound() }
  } by {
    walk_keeps_sound(snapshot, id, walk, now, heard)
  }
}

pub proof fn sending_keeps_sound(snapshot: Snapshot, id: ServerId) {
  require snapshot.is_sound(), id < snapshot.states.size

  spec next = Snapshot { ..snapshot, sent: snapshot.sent + snapshot.states[id].outbox }
  claim next.is_sound()
}

// What a server has committed matches what was agreed, and can stand as what's agreed from now on.
pub proof fn commits_are_agreed(snapshot: Snapshot, id: ServerId) {
  require snapshot.is_sound(), id < snapshot.states.size

  spec state = snapshot.states[id]

  require 0 <= state.committed <= state.log.size

  spec shared = min(state.committed, snapshot.agreed.size)
  spec next = Snapshot { ..snapshot, agreed: state.log[..state.committed] }
  claim agree(state.log, snapshot.agreed, shared) and next.is_sound()

  prove every run: Run<Command> {
    if explains(run, snapshot) {
      agree(state.log, snapshot.agreed, shared) and next.is_sound()
    }
  } by {
    agreed = snapshot.agreed
    commits.still_final(run, state.log, state.committed, state.term, state.log, shared, any_term)
    commits.final_entries_agree(run, state.log, agreed, shared, any_term)
  }
}

// No two servers lead the same term.
pub spec fn has_one_leader_per_term(states: [State<Command>]) -> Bool {
  every i, a in states {
    every j, b in states {
      if a.role is :leader(_) and b.role is :leader(_) and a.term == b.term { i == j }
    }
  }
}

// A message that a server would heed never asks it to replace a committed entry.
pub spec fn respects_commits(message: Message, state: State<Command>) -> Bool {
  if message.term >= state.term and message.body is :append(after, entries, _) {
    every i, entry in entries {
      if after.size + i < state.committed { identical(state.log.get(after.size + i), entry) }
    }
  }
}

pub proof fn leaders_are_unique(snapshot: Snapshot) {
  require snapshot.is_sound()
  claim has_one_leader_per_term(snapshot.states)
}

pub proof fn commits_are_respected(snapshot: Snapshot, id: ServerId, message: Message) {
  require snapshot.is_sound(), id < snapshot.states.size, snapshot.can_deliver(message)

  spec state = snapshot.states[id]
  claim respects_commits(message, state)

  if message.term >= state.term and message.body is :append(_, _, _) {
    prove every run: Run<Command> {
      if explains(run, snapshot) { respects_commits(message, state) }
    } by {
      commits.leader_has_final(run, state.log, state.committed, state.term, message.term)
    }
  }
}

pub proof fn is_numbered(snapshot: Snapshot, id: ServerId) {
  require snapshot.is_sound(), id < snapshot.states.size
  claim snapshot.states[id].id == id and snapshot.states[id].cluster_size == snapshot.states.size
}
