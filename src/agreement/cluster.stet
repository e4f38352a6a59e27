// The real servers, on the worst network there could be. Its claims hold after any list of events,
// and a simulation is one such list. The command doesn't use this module.
import /src/kitchen { Command }
import /src/raft { ServerId }
import /src/requests { Request }
import /src/server { Disk, Entry, Message, Server, Setup, later_entries_only_add }
import /src/timekeeper { ClockReport }
import /src/timers { extends }
import ./protocol { State, leads_to }
import ./run { agree }
import ./safety { Snapshot }

// Any message that was ever sent can be delivered, any number of times or never. A server that's
// down or cut off just has no events. A clock report can say anything at all.
pub type Event =
  | wake(clock: Moment)
  | submit(Frozen<Request>)
  | send_outbox
  | receive(position: Size)
  | send_clock_report
  | hear(ClockReport)
  | restart(clock: Moment, seed: u64)

pub type Cluster {
  pub readonly servers: List<Server>,
  pub readonly sent: List<Message> = [],
  pub readonly agreed: List<Entry> = [],  // The most that any server has ever called committed.
}
  // There's one log. It only grows, and what each server has committed is the start of it.
  claim every method { agree(@agreed, old @agreed, old @agreed.size) }
  claim every server in @servers { agree(server.node.saved.log, @agreed, server.node.committed) }

  claim snapshot(@servers, @sent, @agreed).is_sound()

spec fn states_of(servers: [Server]) -> [State<Command>] {
  servers.map(server => server.node.state())
}

spec fn snapshot(servers: [Server], sent: [Message], agreed: [Entry]) -> Snapshot {
  Snapshot { states: states_of(servers), sent, agreed }
}

// Each server gets its own clock reading and seed.
pub fn Cluster.new(starts: [(Moment, u64)], shortest_round_trip: Duration) -> Cluster {
  claim result.servers.size == starts.size

  var servers = List<Server>()
  for id, (clock, seed) in starts {
    invariant servers.size == id
    invariant every i, server in servers { safety.is_new(server.node.state(), i, starts.size) }

    setup = Setup { id, cluster_size: starts.size, shortest_round_trip }
    servers.push(Server.boot(setup, Disk.new(), clock, seed))
  }

  proof safety.start_is_sound(states_of(servers))
  Cluster { servers }
}

pub fn Cluster.play(edit self, id: ServerId, event: Event) {
  require id < @servers.size

  spec start = snapshot(@servers, @sent, @agreed)
  spec was = @servers[id].node.state()
  spec heard: Message? = if event is :receive(position) { @sent.get(position) } else { none }
  proof safety.sending_keeps_sound(start, id)
  match event {
    :wake(clock) => @servers[id].wake(clock)
    :submit(request) => @servers[id].submit(request)
    :send_outbox => @sent.append(@servers[id].take_outbox())
    :receive(position) => @servers[id].receive(@sent[position])
    :send_clock_report => { _ = @servers[id].take_clock_report() }
    :hear(report) => @servers[id].hear(report)
    :restart(clock, seed) => @servers[id] = restarted(copy @servers[id], clock, seed)
  }

  spec before = Snapshot { ..start, sent: @sent }
  prove before.is_sound()
  prove leads_to(was, @servers[id].node.state(), heard)
  proof safety.steps_keep_sound(before, id, @servers[id].node.state(), heard)
  prove identical(
    snapshot(@servers, @sent, @agreed),
    before.with_state(id, @servers[id].node.state()),
  )
  proof safety.commits_are_agreed(snapshot(@servers, @sent, @agreed), id)
  node = @servers[id].node
  if node.committed > @agreed.size { @agreed = copy node.saved.log[..node.committed] }
}

fn restarted(take server: Server, clock: Moment, seed: u64) -> Server {
  spec was = (old server).node.state()
  claim leads_to(was, result.node.state(), none)

  setup = server.setup
  booted = Server.boot(setup, server.crash(), clock, seed)
  spec emptied = State { ..was, outbox: [] }
  prove leads_to(was, emptied, none) and leads_to(emptied, booted.node.state(), none)
  booted
}

// Every server tells the cooks the same things in the same order, so a race has one winner. That
// holds between any two points in a run, whatever crashes come between them.
pub proof fn timelines_agree(earlier: Cluster, later: Cluster, a: ServerId, b: ServerId) {
  require agree(later.agreed, earlier.agreed, earlier.agreed.size)
  require a < earlier.servers.size, b < later.servers.size

  spec (first, second) = (earlier.servers[a], later.servers[b])
  claim if first.node.committed <= second.node.committed {
    follows(second, first)
  } else {
    follows(first, second)
  }

  // The two cases mirror each other.
  if first.node.committed <= second.node.committed {
    is_ahead(second, first)
  } else {
    is_ahead(first, second)
  }
}

// One kitchen has all of the other's prompts, and is no earlier in agreed time.
pub spec fn follows(ahead: Server, behind: Server) -> Bool {
  (ours, theirs) = (ahead.kitchen().board, behind.kitchen().board)
  extends(ours.timeline, theirs.timeline) and ours.now >= theirs.now
}

proof fn is_ahead(ahead: Server, behind: Server) {
  require behind.node.committed <= ahead.node.committed
  require agree(ahead.node.saved.log, behind.node.saved.log, behind.node.committed)
  claim follows(ahead, behind)

  entries = ahead.node.saved.log[..ahead.node.committed]
  later_entries_only_add(entries, behind.node.committed)
}

pub proof fn a_term_has_one_leader(cluster: Cluster, a: ServerId, b: ServerId) {
  require a < cluster.servers.size, b < cluster.servers.size

  spec (first, second) = (cluster.servers[a].node, cluster.servers[b].node)
  claim if first.is_leader() and second.is_leader() and first.saved.term == second.saved.term {
    a == b
  }

  safety.leaders_are_unique(snapshot(cluster.servers, cluster.sent, cluster.agreed))
}

// So none of this is owed to the check in `Node.store`, which would panic if a message did.
pub proof fn no_message_contradicts_a_commit(cluster: Cluster, id: ServerId, position: Size) {
  require id < cluster.servers.size, position < cluster.sent.size
  claim safety.respects_commits(cluster.sent[position], cluster.servers[id].node.state())

  safety.commits_are_respected(
    snapshot(cluster.servers, cluster.sent, cluster.agreed),
    id,
    cluster.sent[position],
  )
}
