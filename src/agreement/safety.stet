// Proves that every step keeps a run sound.
import /src/kitchen { Command }
import /src/raft { Message }
import ./elections
import ./logs
import ./protocol { State }
import ./run { Run }

pub proof fn step_is_safe(run: Run<Command>, now: State<Command>, heard: Message<Command>?) {
  require run.allows(now, heard)
  claim run.then(now).has_sound_votes() and run.then(now).has_sound_leaders()
  claim run.then(now).has_sound_logs() and run.then(now).preserves_viable_entries()

  elections.votes_stay_sound(run, now, heard)
  elections.leaders_stay_sound(run, now, heard)
  logs.logs_stay_sound(run, now, heard)
  logs.viable_entries_stay_preserved(run, now, heard)
}
