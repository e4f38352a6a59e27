// Proves that every step keeps a run sound.
import /src/kitchen { Command }
import /src/raft { Message }
import ./commits
import ./elections
import ./logs
import ./messages
import ./protocol { State }
import ./run { Run }

pub proof fn step_is_safe(run: Run<Command>, now: State<Command>, heard: Message<Command>?) {
  require run.allows(now, heard)
  claim run.then(now).is_sound()

  elections.votes_stay_sound(run, now, heard)
  elections.leaders_stay_sound(run, now, heard)
  logs.logs_stay_sound(run, now, heard)
  logs.viable_entries_stay_preserved(run, now, heard)
  commits.commits_stay_sound(run, now, heard)
  messages.matches_stay_sound(run, now, heard)
  messages.outboxes_stay_sound(run, now, heard)
}
