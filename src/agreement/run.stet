// A run of the protocol, and what's true at every point in one. Nothing here is compiled.
import /src/raft { Entry, Message, ServerId, Term }
import ./protocol { State, has_run, is_step, last_term }

// Each server's state now, and every state that a step has ever led to.
pub spec data Run<C> { states: [State<C>], past: [State<C>] }

pub spec fn Run.then<C>(self, now: State<C>) -> Run<C> {
  require now.id < @states.size

  Run { states: @states.with_item_at(now.id, now), past: @past + [now] }
}

// Names an entry by its term, and by the size of a log that ends with it.
pub spec data Mark { term: Int, size: Int }

pub spec fn holds<C>(log: [Entry<C>], mark: Mark) -> Bool {
  1 <= mark.size <= log.size and log[mark.size - 1].term == mark.term
}

// Whether two logs have the same first `size` entries.
pub spec fn agree<C>(a: [Entry<C>], b: [Entry<C>], size: Int) -> Bool {
  size <= a.size and size <= b.size and every i in 0..size { identical(a[i], b[i]) }
}

// The latest state in which a server led this term.
pub spec fn Run.leader<C>(self, term: Int) -> State<C>? {
  opaque
  @past.last_where(state => state.role is :leader(_) and state.term == term)
}

pub spec fn Run.log<C>(self, term: Int) -> [Entry<C>] {
  if @leader(term) is some(leader) { leader.log } else { [] }
}

pub spec fn Run.voted<C>(self, voter: Int, term: Int, candidate: Int) -> Bool {
  opaque
  @past.any(
    state => state.id == voter
      and state.term == term
      and state.voted_for is some(chosen)
      and chosen == candidate
  )
}

// Whether the server had the entry while it was in the entry's own term.
pub spec fn Run.stored<C>(self, server: Int, mark: Mark) -> Bool {
  opaque
  @past.any(state => state.id == server and state.term == mark.term and holds(state.log, mark))
}

pub spec fn Run.is_elected<C>(self, candidate: Int, term: Int) -> Bool {
  opaque
  2 * range_list(0, @states.size).count(voter => @voted(voter, term, candidate)) > @states.size
}

// A majority has stored the entry.
pub spec fn Run.is_chosen<C>(self, mark: Mark) -> Bool {
  opaque
  2 * range_list(0, @states.size).count(server => @stored(server, mark)) > @states.size
}

pub spec fn Run.may_store<C>(self, server: Int, mark: Mark) -> Bool {
  0 <= server < @states.size and (@stored(server, mark) or @states[server].term <= mark.term)
}

// A majority has stored it, or still could. Once that's false it stays so, and the entry is never
// needed again.
pub spec fn Run.is_viable<C>(self, mark: Mark) -> Bool {
  opaque
  2 * range_list(0, @states.size).count(server => @may_store(server, mark)) > @states.size
}

pub spec fn Run.settles<C>(self, mark: Mark, log: [Entry<C>], size: Int) -> Bool {
  @is_chosen(mark) and size <= mark.size and agree(log, @log(mark.term), size)
}

// The log's first `size` entries lead up to one that was chosen by this term.
pub spec fn Run.is_final<C>(self, log: [Entry<C>], size: Int, term: Int) -> Bool {
  opaque
  size <= 0 or any mark: Mark { mark.term <= term and @settles(mark, log, size) }
}

// Each entry is from no later than this term, and the log up to there is that of its leader.
pub spec fn Run.is_genuine<C>(self, log: [Entry<C>], term: Int) -> Bool {
  opaque
  every i, entry in log { entry.term <= term and agree(log, @log(entry.term), i + 1) }
}

// What a leader may conclude from an acknowledgment.
pub spec fn Run.has_acknowledged<C>(self, server: Int, term: Int, size: Int) -> Bool {
  size <= @log(term).size and every mark: Mark {
    if mark.term == term and mark.size <= size and holds(@log(term), mark) { @stored(server, mark) }
  }
}

// What a message says is true, however late it arrives.
pub spec fn Run.is_truthful<C>(self, message: Message<C>) -> Bool {
  message.from < @states.size and match message.body {
    :ask_for_vote(whole_log) => {
      sender = @states[message.from]
      message.term <= sender.term
        and (message.term < sender.term
          or sender.role is not :candidate(_)
          or (whole_log.size == sender.log.size
            and whole_log.last_term == last_term(sender.log, sender.log.size)))
    }
    :vote => @voted(message.from, message.term, message.to)
    :append(after, entries, committed) => @leader(message.term) is not none
      and has_run(@log(message.term), after, entries)
      and @is_final(@log(message.term), committed, message.term)
    :appended(matched) => @has_acknowledged(message.from, message.term, matched)
    :ask_for_pre_vote(_) | :pre_vote | :ahead(_) | :nudge | :mismatched(_) | :outdated => true
  }
}

pub spec fn Run.is_numbered<C>(self) -> Bool {
  every id, state in @states { state.id == id and state.cluster_size == @states.size }
}

// Nobody votes twice in a term, or for a server that hasn't reached it.
pub spec fn Run.has_sound_votes<C>(self) -> Bool {
  opaque
  (every id, state in @states {
    if state.voted_for is some(chosen) { @voted(id, state.term, chosen) }
  })
    and every voter: ServerId {
      every term: Term {
        every candidate: ServerId {
          if @voted(voter, term, candidate) {
            voter < @states.size
              and candidate < @states.size
              and term <= @states[voter].term
              and term <= @states[candidate].term
              and (term < @states[voter].term or @states[voter].voted_for == candidate)
              and every other: ServerId { not @voted(voter, term, other) or other == candidate }
          }
        }
      }
    }
}

// A candidate has the votes that it has counted, and a term's one leader had a majority of them.
pub spec fn Run.has_sound_leaders<C>(self) -> Bool {
  opaque
  (every id, state in @states {
    match state.role {
      :follower => true
      :candidate(voters) => @leader(state.term)?.id != state.id
        and every voter in voters { @voted(voter, state.term, id) }
      :leader(_) =>
        @leader(state.term) is some(leader) and leader.id == id and identical(leader.log, state.log)
    }
  })
    and every term: Term {
      if @leader(term) is some(leader) {
        leader.id < @states.size
          and term <= @states[leader.id].term
          and @is_elected(leader.id, term)
      }
    }
}

// Logs that have an entry of one term at one position are the same up to there.
pub spec fn Run.has_sound_logs<C>(self) -> Bool {
  opaque
  (every state in @states { @is_genuine(state.log, state.term) })
    and (every term: Term { @is_genuine(@log(term), term) })
    and every server in 0..@states.size {
      every mark: Mark {
        if @stored(server, mark) {
          mark.term <= @states[server].term and holds(@log(mark.term), mark)
        }
      }
    }
}

// A viable entry is in the log of each later leader, of each server that stored it, and of each
// candidate that one of those has since voted for.
pub spec fn Run.preserves<C>(self, mark: Mark) -> Bool {
  (every term: Term {
    if term > mark.term and @leader(term) is not none { holds(@log(term), mark) }
  })
    and (every id, state in @states {
      if @stored(id, mark) { holds(state.log, mark) }
    })
    and every id, state in @states {
      every voter in 0..@states.size {
        if state.role is :candidate(_)
            and state.term > mark.term
            and @voted(voter, state.term, id)
            and @stored(voter, mark) {
          holds(state.log, mark)
        }
      }
    }
}

pub spec fn Run.preserves_viable_entries<C>(self) -> Bool {
  opaque
  every mark: Mark {
    if @is_viable(mark) { @preserves(mark) }
  }
}

// What a server calls committed is final.
pub spec fn Run.has_sound_commits<C>(self) -> Bool {
  opaque
  every state in @states { @is_final(state.log, state.committed, state.term) }
}

// A leader's followers have what it thinks they have.
pub spec fn Run.has_sound_matches<C>(self) -> Bool {
  opaque
  every state in @states {
    if state.role is :leader(matched) {
      matched.size == @states.size
        and every peer, size in matched { @has_acknowledged(peer, state.term, size) }
    }
  }
}

pub spec fn Run.has_sound_outboxes<C>(self) -> Bool {
  opaque
  every state in @states {
    every message in state.outbox { @is_truthful(message) }
  }
}

pub spec fn Run.is_sound<C>(self) -> Bool {
  @is_numbered()
    and @has_sound_votes()
    and @has_sound_leaders()
    and @has_sound_logs()
    and @preserves_viable_entries()
    and @has_sound_commits()
    and @has_sound_matches()
    and @has_sound_outboxes()
}

// In a sound run, a server takes a step to `now`, having heard nothing false.
pub spec fn Run.allows<C>(self, now: State<C>, heard: Message<C>?) -> Bool {
  @is_sound()
    and now.id < @states.size
    and is_step(@states[now.id], now, heard)
    and if heard is some(message) { @is_truthful(message) }
}

// What a step adds to the record.
pub proof fn step_is_recorded<C>(run: Run<C>, now: State<C>) {
  require now.id < run.states.size

  spec next = run.then(now)
  claim every term: Int {
    identical(
      next.leader(term),
      if now.role is :leader(_) and now.term == term { now } else { run.leader(term) },
    )
  }

  claim every voter: ServerId {
    every term: Term {
      every candidate: ServerId {
        next.voted(voter, term, candidate)
          == (run.voted(voter, term, candidate)
            or (now.id == voter and now.term == term and now.voted_for == candidate))
      }
    }
  }

  claim every server: ServerId {
    every mark: Mark {
      next.stored(server, mark)
        == (run.stored(server, mark)
          or (now.id == server and now.term == mark.term and holds(now.log, mark)))
    }
  }
}
