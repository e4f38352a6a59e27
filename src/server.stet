// The rules that each kitchen server follows. As leader, it puts time and requests into the log.
// In any role, it applies committed entries to its own copy of the kitchen.
import ./agreement/protocol { leads_to }
import ./kitchen { Command, Kitchen }
import ./raft { Node, Saved, ServerId }
import ./requests { Request, tick }
import ./stopwatch { Stopwatch, time_between }
import ./timekeeper { ClockReport, Timekeeper }
import ./timers { extends }

// A leader may have this many entries uncommitted, beyond the ticks in the shortest round trip.
const spare_backlog = 10

// The kitchen is saved after this many entries or more, so that a restart needn't replay them all.
const shortest_checkpoint_interval = 600

pub type Message = raft.Message<Command>
pub type Entry = raft.Entry<Command>

// The kitchen that comes of applying these entries to a new one, once each and in order. It's none
// only if one of them would panic.
pub spec fn replay(entries: [Entry]) -> Kitchen? {
  last = entries.last() else return Kitchen.new()
  before = try replay(entries[..entries.size - 1])
  if last.command is some(command) { before.after(command) } else { before }
}

// A kitchen that's behind another on the same log, as after a restart, has told the cooks the start
// of what that one has.
pub proof fn later_entries_only_add(entries: [Entry], size: Int) {
  require 0 <= size <= entries.size
  decreases entries.size
  claim if replay(entries) is some(later) {
    replay(entries[..size]) is some(earlier)
      and extends(later.board.timeline, earlier.board.timeline)
      and later.board.now >= earlier.board.now
  }

  if size < entries.size { later_entries_only_add(entries[..entries.size - 1], size) }
}

// The kitchen after the log's first `applied` entries.
data Replica { kitchen: Kitchen = Kitchen.new(), applied: Size = 0 }

spec fn is_replay_of(replica: Replica, log: [Entry]) -> Bool {
  replica.applied <= log.size
    and replay(log[..replica.applied]) is some(expected)
    and identical(replica.kitchen, expected)
}

// What a server is told of its cluster each time that it boots.
pub data Setup {
  id: ServerId,
  cluster_size: Size,
  shortest_round_trip: Duration = 0s,  // No commit can be quicker than this.
}

// A leader adds nothing while this many entries are uncommitted. Otherwise one that was cut off
// could pile up minutes of ticks, and a step would start and expire as they were committed at once.
fn Setup.longest_backlog(self) -> Int { @shortest_round_trip / tick + spare_backlog }

// What survives a crash.
pub type Disk { saved: Saved<Command>, checkpoint: Replica, boots: Size = 0 }
  claim is_replay_of(@checkpoint, @saved.log)

pub fn Disk.new() -> Disk { Disk { saved: Saved {}, checkpoint: Replica {} } }

// The time in these entries, in microseconds.
spec fn time_in(entries: [Entry]) -> Int {
  entries.sum(entry => if entry.command is some(:elapse(elapsed)) { elapsed.micros() } else { 0 })
}

// A leader was elected with `inherited` entries, and has since counted this many microseconds.
spec data Tenure { inherited: Int = 0, counted: Int = 0 }

pub type Server {
  pub readonly setup: Setup,
  pub readonly node: Node<Command>,
  stopwatch: Stopwatch,
  timekeeper: Timekeeper,
  unlogged: Duration = 0s,  // Time that this leader has counted, but that isn't yet a whole tick.
  replica: Replica,
  checkpoint: Replica,
  tenure: ProofOnly<Tenure> = proof_only(Tenure {}),
}
  // Its kitchen is exactly its committed entries, and its checkpoint is the first so many of them.
  claim @replica.applied == @node.committed and is_replay_of(@replica, @node.saved.log)
  claim @checkpoint.applied <= @node.committed and is_replay_of(@checkpoint, @node.saved.log)

  // It stays the server that it was set up as.
  claim every method { @setup == old @setup }
  claim @node.id == @setup.id and @node.state().cluster_size == @setup.cluster_size

  // Its timekeeper's majorities are of all the servers.
  claim @timekeeper.cluster_size == @node.state().cluster_size

  claim every method except [receive] { raft.obeys(old @node, @node) }

  // The time that it adds as leader comes in single ticks.
  claim every method {
    if @node.is_leader() {
      every i in (old @node.saved.log.size)..@node.saved.log.size {
        if @node.saved.log[i].command is some(:elapse(elapsed)) { elapsed == tick }
      }
    }
  }

  // A leader never adds an eleventh uncommitted entry, apart from one for each 100ms that every
  // commit has to take. That limits how early a step can end.
  claim every method {
    if (old @node).is_leader()
        and @node.is_leader()
        and @node.saved.log.size > old @node.saved.log.size {
      @node.saved.log.size - old @node.committed <= 10 + @setup.shortest_round_trip / 100ms
    }
  }

  // It makes up no request.
  claim every method except [submit] {
    if @node.is_leader() {
      every i in (old @node.saved.log.size)..@node.saved.log.size {
        @node.saved.log[i].command is not some(:request(_))
      }
    }
  }

  // A leader has logged no more time than it counted, in the laps that ended after its election.
  claim if @node.is_leader() {
    0 <= @tenure.inherited <= @node.saved.log.size
      and time_in(@node.saved.log[@tenure.inherited..]) + @unlogged.micros() <= @tenure.counted
  }

  claim every method except [wake] {
    @stopwatch == old @stopwatch
      and (not @node.is_leader() or @tenure == (old self).tenure_if_leading())
  }

  // What a deposed leader hadn't logged is gone before it can stand again.
  claim 0s <= @unlogged < tick and (@unlogged == 0s or @node.is_leader() or @node.is_follower())

// Its tenure so far, or the one that would begin if it were elected now.
spec fn Server.tenure_if_leading(self) -> Tenure {
  if @node.is_leader() { @tenure } else { Tenure { inherited: @node.saved.log.size } }
}

pub fn Server.boot(setup: Setup, take disk: Disk, clock: Moment, seed: u64) -> Server {
  claim result.stopwatch.last_reading == clock

  Disk { saved, checkpoint, boots } = take disk
  Server {
    setup,
    node: Node.new(setup.id, setup.cluster_size, saved, seed, committed: checkpoint.applied),
    stopwatch: Stopwatch.new(clock),
    timekeeper: Timekeeper.new(setup.id, setup.cluster_size, boot: boots),
    replica: checkpoint,
    checkpoint,
  }
}

pub fn Server.crash(take self) -> Disk {
  Disk { saved: @node.into_saved(), checkpoint: @checkpoint, boots: @timekeeper.boot + 1 }
}

pub fn Server.kitchen(self) -> read Kitchen { @replica.kitchen }
pub fn Server.take_outbox(edit self) -> List<Message> { @node.take_outbox() }
pub fn Server.take_clock_report(edit self) -> ClockReport? { @timekeeper.take_report() }
pub fn Server.hear(edit self, report: ClockReport) { @timekeeper.hear(report) }

// Call this every `stopwatch.reading_interval`.
pub fn Server.wake(edit self, clock: Moment) {
  spec measured = time_between(old @stopwatch.last_reading, clock)
  spec counted = (old @timekeeper).corrected(measured).micros()
  spec was = (old self).tenure_if_leading()
  spec tenure = if old @node.is_leader() {
    Tenure { ..was, counted: was.counted + counted }
  } else {
    was
  }

  claim @tenure == tenure and @stopwatch.last_reading == clock

  // A leader with no backlog loses none of it.
  claim if (old self).can_append() {
    time_in(@node.saved.log) + @unlogged.micros()
      == time_in(old @node.saved.log) + (old @unlogged).micros() + counted
  }

  lap = @stopwatch.lap(clock)
  elapsed = @timekeeper.count(lap, is_leader: @node.is_leader())

  // A new leader counts from the lap of its election. It can't know how long there was no leader.
  if @can_append() {
    @unlogged += elapsed
  } else {
    @timekeeper.discount(@unlogged + elapsed)
    @unlogged = 0s
  }

  @node.pass_time(lap)
  if @unlogged >= tick {
    @unlogged -= tick
    @node.propose(:elapse(tick))
  }

  @tenure = proof_only(tenure)
  apply_committed(@node, edit @replica, edit @checkpoint)
}

pub fn Server.receive(edit self, message: Message) {
  claim leads_to((old @node).state(), @node.state(), message)

  @tenure = proof_only(@tenure_if_leading())
  @node.receive(message)
  if message.body is :append(_, _, _) and message.term == @node.saved.term {
    @timekeeper.report_to(message.from)
  }

  apply_committed(@node, edit @replica, edit @checkpoint)
}

// A request is dropped unless this server can log it, so its sender has to repeat it.
pub fn Server.submit(edit self, take request: Frozen<Request>) {
  spec is_logged = (old self).takes_requests() and not (old self).has_request((old request).number)
  spec entry = Entry { term: old @node.saved.term, command: :request(old request) }
  claim identical(
    @node.saved.log,
    if is_logged { old @node.saved.log + [entry] } else { old @node.saved.log },
  )

  if @takes_requests() and not @has_request(request.number) { @node.propose(:request(request)) }
  apply_committed(@node, edit @replica, edit @checkpoint)
}

// Each entry serves as a heartbeat, so a leader whose time is stuck would never be replaced if it
// kept logging requests.
fn Server.takes_requests(self) -> Bool { @can_append() and not @timekeeper.is_stuck() }

// Logging a repeat would do no harm to the kitchen, but would take a tick's place in the backlog.
fn Server.has_request(self, number: Size) -> Bool {
  number < @replica.kitchen.next_request or @node.saved.log[@node.committed..].any(entry => {
    entry.command is some(:request(logged)) and logged.number == number
  })
}

fn Server.can_append(self) -> Bool {
  uncommitted = @node.saved.log.size - @node.committed
  @node.is_leader() and uncommitted < @setup.longest_backlog()
}

fn apply_committed(node: Node<Command>, edit replica: Replica, edit checkpoint: Replica) {
  proved require replica.applied <= node.committed and is_replay_of(replica, node.saved.log)
  claim replica.applied == node.committed and is_replay_of(replica, node.saved.log)
  claim identical(checkpoint, old checkpoint) or identical(checkpoint, replica)

  while replica.applied < node.committed {
    invariant replica.applied <= node.committed and is_replay_of(replica, node.saved.log)

    if node.saved.log[replica.applied].command is some(command) { replica.kitchen.apply(command) }
    replica.applied += 1
  }

  // A checkpoint copies every prompt so far, so they come less often as the timeline grows.
  interval = max(shortest_checkpoint_interval, replica.kitchen.board.timeline.size)
  if replica.applied - checkpoint.applied >= interval { checkpoint = copy replica }
}
