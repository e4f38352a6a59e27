// The rules that each kitchen server follows. As leader, it puts time and requests into the log.
// In any role, it applies committed entries to its own copy of the kitchen.
import ./kitchen { Command, Kitchen }
import ./raft { Node, Saved, ServerId }
import ./requests { Request }
import ./stopwatch { Stopwatch }

// Time goes into the log in equal ticks. A step's length is a whole number of them, so no timer
// overshoots, and a table's dishes end on the same one.
pub const tick = 100ms

// A leader adds nothing while this many entries are uncommitted. Otherwise one that was cut off
// could pile up minutes of ticks, and a step would start and expire as they were committed at once.
const longest_backlog = 10

// The kitchen is saved after this many entries, so that a restart needn't replay the whole day.
const checkpoint_interval = 600

pub type Message = raft.Message<Command>

// The kitchen after the log's first `applied` entries.
data Replica { kitchen: Kitchen = Kitchen.new(), applied: Size = 0 }

// What survives a crash.
pub type Disk { saved: Saved<Command>, checkpoint: Replica }

pub fn Disk.new() -> Disk { Disk { saved: Saved {}, checkpoint: Replica {} } }

pub type Server {
  pub readonly node: Node<Command>,
  stopwatch: Stopwatch,
  unlogged: Duration = 0s,  // Time that this leader has measured, but that isn't yet a whole tick.
  replica: Replica,
  checkpoint: Replica,
}

pub fn Server.boot(
  id: ServerId,
  cluster_size: Size,
  take disk: Disk,
  clock: Moment,
  seed: u64,
) -> Server {
  Disk { saved, checkpoint } = take disk
  Server {
    node: Node.new(id, cluster_size, saved, seed, committed: checkpoint.applied),
    stopwatch: Stopwatch.new(clock),
    replica: checkpoint,
    checkpoint,
  }
}

pub fn Server.crash(take self) -> Disk {
  Disk { saved: @node.into_saved(), checkpoint: @checkpoint }
}

pub fn Server.kitchen(self) -> read Kitchen { @replica.kitchen }
pub fn Server.take_outbox(edit self) -> List<Message> { @node.take_outbox() }

// Call this every `stopwatch.reading_interval`.
pub fn Server.wake(edit self, clock: Moment) {
  lap = @stopwatch.lap(clock)

  // A new leader counts from its election. It can't know how long there was no leader.
  @unlogged = if @can_append() { @unlogged + lap } else { 0s }
  @node.pass_time(lap)
  if @unlogged >= tick {
    @unlogged -= tick
    @node.propose(:elapse(tick))
  }

  @apply_committed()
}

pub fn Server.receive(edit self, message: Message) {
  @node.receive(message)
  @apply_committed()
}

// A request is dropped unless this server can log it, so its sender has to repeat it.
pub fn Server.submit(edit self, take request: Frozen<Request>) {
  if @can_append() { @node.propose(:request(request)) }
  @apply_committed()
}

fn Server.can_append(self) -> Bool {
  @node.is_leader() and @node.saved.log.size - @node.committed < longest_backlog
}

fn Server.apply_committed(edit self) {
  while @replica.applied < @node.committed {
    if @node.saved.log[@replica.applied].command is some(command) {
      @replica.kitchen.apply(command)
    }

    @replica.applied += 1
  }

  if @replica.applied - @checkpoint.applied >= checkpoint_interval { @checkpoint = @replica }
}
