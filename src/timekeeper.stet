// Holds a leader to the pace of the majority's clocks. Followers report how much time they've
// measured, and the leader goes by its own clock until a majority of all the servers say that it's
// out in the same direction. So good clocks overrule a bad leader, and bad ones can't if they're
// few.
import ./raft { ServerId }
import ./requests { tick }
import ./stopwatch { longest_lap }

const report_interval = 200ms

// A follower can seem this far out just because its reports were delayed by different amounts.
const slack = 500ms

// One report can be this much longer on its way than the last, on the slowest network that works.
const longest_delay = 1s

// Any more is forgotten, or a clock that had been bad for an hour would be misjudged for an hour.
// A lag has room for a delayed report too, as a fast leader gains whatever it forgets of one.
const largest_gain = 2s
const largest_lag = largest_gain + longest_delay

// No stopwatch measures more than five times the true time, even if its clock keeps being set. So
// one that's slower than the leader's by more than this factor is surely bad, and has no say.
const largest_credible_ratio = 6

// A leader is stuck if one follower reports this many times while it counts less than a tick.
const reports_when_stuck = 5

// `uptime` is the time that the sender has measured since it started for the `boot`th time.
pub data ClockReport { from: ServerId, to: ServerId, boot: Size, uptime: Duration }

// `gain` is how much more time a follower has measured than its leader has counted.
data Witness { latest: ClockReport, heard_at: Duration, gain: Duration = 0s }

pub type Timekeeper {
  id: ServerId,
  pub readonly cluster_size: Size,
  pub readonly boot: Size,
  uptime: Duration = 0s,
  next_report: Duration = 0s,
  leader: ServerId? = none,
  witnesses: Map<ServerId, Witness> = Map(),
  part_tick: Duration = 0s,
  reports_this_tick: Map<ServerId, Int> = Map(),
}

pub fn Timekeeper.new(id: ServerId, cluster_size: Size, boot: Size) -> Timekeeper {
  Timekeeper { id, cluster_size, boot }
}

pub fn Timekeeper.report_to(edit self, leader: ServerId) { @leader = leader }

// Returns the report to send now, if one is due.
pub fn Timekeeper.take_report(edit self) -> ClockReport? {
  to = try @leader
  if @uptime < @next_report { return none }
  @next_report = @uptime + report_interval
  ClockReport { from: @id, to, boot: @boot, uptime: @uptime }
}

pub fn Timekeeper.hear(edit self, report: ClockReport) {
  // A server speaks only for itself, however many reports it sends.
  claim every id: ServerId {
    if id != report.from { @witnesses.get(id) == (old @witnesses).get(id) }
  }

  verdict = @witnesses.get(report.from).map(was => was.judge(report, @uptime)) else :start_afresh
  gain = match verdict {
    :ignore | :put_off => return
    :count(gain) => gain
    :start_afresh => 0s
  }

  @witnesses[report.from] = Witness { latest: report, heard_at: @uptime, gain }
  @reports_this_tick.increment(report.from)
}

// What to do with a follower's report.
type Verdict =
  | ignore                 // It was repeated or overtaken.
  | put_off                // A later one will tell if it was delayed, or its clock has no say.
  | count(gain: Duration)  // It says how far ahead its sender is now.
  | start_afresh           // Its sender is new, has restarted or has no say.

// `now` is the leader's uptime.
fn Witness.judge(self, report: ClockReport, now: Duration) -> Verdict {
  if (report.boot, report.uptime) <= (@latest.boot, @latest.uptime) { return :ignore }
  if report.boot != @latest.boot { return :start_afresh }
  theirs = report.uptime - @latest.uptime
  ours = now - @heard_at
  if is_credible(theirs, ours) { return :count(remembered(@gain + theirs - ours)) }
  if is_credible(theirs + longest_delay, ours) { :put_off } else { :start_afresh }
}

// Whether a follower's clock has a say, if it measured `theirs` while the leader measured `ours`.
fn is_credible(theirs: Duration, ours: Duration) -> Bool { ours <= largest_credible_ratio * theirs }

// Whether its time is standing still while a follower's passes.
pub fn Timekeeper.is_stuck(self) -> Bool {
  @reports_this_tick.any((_, reports) => reports >= reports_when_stuck)
}

fn remembered(gain: Duration) -> Duration { gain.clamp(-largest_lag, largest_gain) }

// Returns how much time to count for a lap of this server's own clock.
pub fn Timekeeper.corrected(self, lap: Duration) -> Duration {
  // It takes a majority of all the servers, and not just of those that are up, to overrule it.
  spec ahead = @witnesses.count((_, witness) => witness.gain > 500ms)
  spec behind = @witnesses.count((_, witness) => witness.gain < -500ms)
  claim if 0s <= lap <= 100ms {
    0s <= result <= 100ms
      and (result <= lap or 2 * ahead > @cluster_size)
      and (result >= lap or 2 * behind > @cluster_size)
  }

  half = @cluster_size / 2
  if @witnesses.count((_, witness) => witness.gain > slack) > half { return longest_lap }
  if @witnesses.count((_, witness) => witness.gain < -slack) > half { return 0s }
  lap
}

// Call this for every lap. It returns how much time to count, which is none except as leader.
pub fn Timekeeper.count(edit self, lap: Duration, is_leader: Bool) -> Duration {
  claim result == if is_leader { (old self).corrected(lap) } else { 0s }

  // What it heard in an earlier term can't make a new leader count the time before its election.
  claim is_leader or @witnesses.is_empty()

  @uptime += lap
  if not is_leader {
    @witnesses.clear()
    @reports_this_tick.clear()
    return 0s
  }

  @leader = none
  counted = @corrected(lap)
  if counted != lap {
    for _, edit witness in @witnesses { witness.gain = remembered(witness.gain + lap - counted) }
  }

  @part_tick += counted
  if @part_tick >= tick {
    @part_tick -= tick
    @reports_this_tick.clear()
  }

  counted
}

// Call this with time that was counted but couldn't be logged, so that a fast leader isn't held
// back for it as well. It makes no follower seem ahead, since lost time isn't made up.
pub fn Timekeeper.discount(edit self, lost: Duration) {
  for _, edit witness in @witnesses {
    if witness.gain < 0s { witness.gain = min(witness.gain + lost, 0s) }
  }
}
