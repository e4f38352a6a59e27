// The agreed time, every cooking timer, and the timeline of prompts that they have given.
//
// Only this module can change those, so its claims hold whatever a scheduler asks of it.
import ./prompts { Change, Notice, Prompt, Task, TimerId }
import ./requests { Station }

pub type Phase =
  | pending            // The cooks haven't been told of it yet.
  | held               // The steps that it needs are done, but it's too early to start.
  | waiting_for_place  // It came due and found its station full, and hasn't started since.
  | running
  | expired
  | canceled

pub data Timer {
  task: Task,
  needs: List<TimerId>,
  left: Duration,
  phase: Phase = :pending,
  is_paused: Bool = false,
}

pub fn Timer.is_unstarted(self) -> Bool { @phase is :pending | :held | :waiting_for_place }
pub fn Timer.is_over(self) -> Bool { @phase is :expired | :canceled }

spec fn tells(prompt: Prompt, id: Int, change: Change) -> Bool {
  prompt.news is :timer(timer, told, _) and timer == id and told == change
}

spec fn times_told(timeline: [Prompt], id: Int, change: Change) -> Int {
  timeline.count(prompt => tells(prompt, id, change))
}

// No prompt is ever changed or taken back.
pub spec fn extends(timeline: [Prompt], earlier: [Prompt]) -> Bool {
  timeline.size >= earlier.size and timeline[..earlier.size] == earlier
}

// Each timer is still for the same step, with the same needs.
pub spec fn keeps_steps(timers: [Timer], earlier: [Timer]) -> Bool {
  timers.size >= earlier.size and every id, was in earlier {
    timers[id].task == was.task and timers[id].needs == was.needs
  }
}

// Agreed time never runs backward in the timeline.
spec fn is_in_order(timeline: [Prompt], now: Duration) -> Bool {
  every i, prompt in timeline {
    prompt.at <= now and (i == 0 or timeline[i - 1].at <= prompt.at)
  }
}

// The cooks are told of an expiry exactly once if it has happened, and otherwise never.
spec fn tells_each_expiry_once(timeline: [Prompt], timers: [Timer]) -> Bool {
  every id: TimerId {
    times_told(timeline, id, :expired)
      == if id < timers.size and timers[id].phase is :expired { 1 } else { 0 }
  }
}

// The same goes for a cancellation. A timer has one phase, so they're never told of both.
spec fn tells_each_cancellation_once(timeline: [Prompt], timers: [Timer]) -> Bool {
  every id: TimerId {
    times_told(timeline, id, :canceled)
      == if id < timers.size and timers[id].phase is :canceled { 1 } else { 0 }
  }
}

// They're told to start a step at most once, and none runs or expires without that.
spec fn tells_each_start_once(timeline: [Prompt], timers: [Timer]) -> Bool {
  every id: TimerId {
    told = times_told(timeline, id, :started)
    if id >= timers.size or timers[id].is_unstarted() {
      told == 0
    } else {
      told == 1 or (told == 0 and timers[id].phase is :canceled)
    }
  }
}

// A prompt gives the table, dish and step of the timer that it's about.
spec fn names_the_right_steps(timeline: [Prompt], timers: [Timer]) -> Bool {
  every prompt in timeline {
    if prompt.news is :timer(id, _, task) { id < timers.size and task == timers[id].task }
  }
}

// They're told to start a step only after they were told that each step it needs has finished.
spec fn starts_follow_needs(timeline: [Prompt], timers: [Timer]) -> Bool {
  every i, prompt in timeline {
    if prompt.news is :timer(id, :started, _) {
      id < timers.size
        and every need in timers[id].needs { times_told(timeline[..i], need, :expired) == 1 }
    }
  }
}

// The steps that have started at this station, and haven't finished or been dropped. A paused step
// is one of them.
pub spec fn steps_on(station: Station, timers: [Timer]) -> Int {
  timers.count(timer => timer.phase is :running and timer.task.station == station)
}

pub type Board {
  pub readonly now: Duration = 0s,
  pub readonly timers: List<Timer> = [],
  pub readonly timeline: List<Prompt> = [],
  running: List<TimerId> = [],  // This saves each tick from visiting the whole day's timers.
  pub readonly places_taken: Map<Station, Int> = Map(),
}
  claim every method { @now >= old @now and extends(@timeline, old @timeline) }
  claim is_in_order(@timeline, @now)

  // A prompt bears the agreed time at which it was given.
  claim every method {
    every i in (old @timeline.size)..@timeline.size { @timeline[i].at == @now }
  }

  claim tells_each_expiry_once(@timeline, @timers)
  claim tells_each_cancellation_once(@timeline, @timers)
  claim tells_each_start_once(@timeline, @timers)
  claim names_the_right_steps(@timeline, @timers)
  claim starts_follow_needs(@timeline, @timers)

  // A step keeps the needs that it was ordered with, and only passing time uses up its timer.
  claim every method { keeps_steps(@timers, old @timers) }
  claim every method except [advance] {
    every id, was in old @timers {
      id < @timers.size
        and @timers[id].left == was.left
        and (@timers[id].phase is :expired) == (was.phase is :expired)
    }
  }

  claim every id, timer in @timers {
    every need in timer.needs { need < id }
  }

  // A timer is untouched until it starts, and by then the steps that it needs have finished.
  claim every timer in @timers {
    if timer.is_unstarted() { timer.left == timer.task.length }
  }
  claim every timer in @timers {
    if timer.phase is :running | :expired {
      every need in timer.needs { @timers[need].phase is :expired }
    }
  }

  // No station ever has more steps on it than it has places.
  claim every station: Station { steps_on(station, @timers) <= station.places }
  claim every station: Station {
    (@places_taken.get(station) else 0) == steps_on(station, @timers)
  }
  claim every timer in @timers {
    timer.phase is not :waiting_for_place or timer.task.station is not none
  }

  claim every id in @running { id < @timers.size }
  claim every i, id in @running { not @running[..i].has(id) }
  claim every id, timer in @timers { @running.has(id) == (timer.phase is :running) }

pub fn Board.new() -> Board { Board {} }

pub fn Board.add(edit self, take task: Task, take needs: List<TimerId>) {
  require needs.all(need => need < @timers.size)
  claim @now == old @now
  claim @timers == old @timers + [Timer { task: old task, needs: old needs, left: old task.length }]

  left = task.length
  @timers.push(Timer { task, needs, left })
}

pub fn Board.announce(edit self, take notice: Notice) {
  claim @now == old @now and @timers == old @timers

  @timeline.push(Prompt { at: @now, news: :notice(notice) })
}

pub fn Board.is_counting_down(self) -> Bool { @running.any(id => not @timers[id].is_paused) }

pub fn Board.can_start(self, id: TimerId) -> Bool {
  timer = @timers[id]
  timer.is_unstarted()
    and not timer.is_paused
    and timer.needs.all(need => @timers[need].phase is :expired)
}

// Starts the step, or if its station is full, tells the cooks once that it has to wait.
pub fn Board.start_or_wait(edit self, id: TimerId) {
  require @can_start(id)
  claim @now == old @now

  spec was = (old @timers)[id]
  spec is_full =
    was.task.station is some(station) and steps_on(station, old @timers) >= station.places
  claim @timers == (old @timers).with_item_at(id, Timer {
    ..was,
    phase: if is_full { :waiting_for_place } else { :running },
  })

  if @timers[id].task.station is some(station) {
    taken = @places_taken.get(station) else 0
    if taken == station.places {
      if @timers[id].phase is :waiting_for_place { return }
      @timers[id].phase = :waiting_for_place
      @timeline.push(Prompt { at: @now, news: :timer(id, :waiting_for_place, @timers[id].task) })
      return
    }

    @places_taken[station] = taken + 1
  }

  @timers[id].phase = :running
  @running.push(id)
  @timeline.push(Prompt { at: @now, news: :timer(id, :started, @timers[id].task) })
}

// Tells the cooks, once, that a step has to wait for the rest of its table.
pub fn Board.hold(edit self, id: TimerId) {
  spec was = (old @timers)[id]
  claim @now == old @now
  claim @timers == (old @timers).with_item_at(
    id,
    if was.phase is :pending { Timer { ..was, phase: :held } } else { was },
  )

  if @timers[id].phase is not :pending { return }
  @timers[id].phase = :held
  @timeline.push(Prompt { at: @now, news: :timer(id, :held, @timers[id].task) })
}

// A paused timer neither starts nor runs down. The cooks only hear of it if it had started.
pub fn Board.set_paused(edit self, id: TimerId, is_paused: Bool) {
  claim @now == old @now
  claim @timers[id] == Timer { ..(old @timers)[id], is_paused }

  edit timer = @timers[id]
  if timer.is_paused == is_paused { return }
  timer.is_paused = is_paused
  if timer.phase is :running {
    change: Change = if is_paused { :paused } else { :resumed }
    @timeline.push(Prompt { at: @now, news: :timer(id, change, timer.task) })
  }
}

pub fn Board.cancel(edit self, id: TimerId) {
  claim @now == old @now

  // The cancellation wins unless the expiry came first.
  claim @timers[id].phase == if (old @timers)[id].phase is :expired { :expired } else { :canceled }

  if @timers[id].is_over() { return }
  if @timers[id].phase is :running { free_place(edit @places_taken, @timers[id].task) }
  @timers[id].phase = :canceled
  @running.retain(other => other != id)
  @timeline.push(Prompt { at: @now, news: :timer(id, :canceled, @timers[id].task) })
}

pub fn Board.advance(edit self, elapsed: Duration) {
  require elapsed >= 0s
  claim @now == old @now + elapsed

  // A running timer that isn't paused expires as soon as its time is used up, and no sooner. No
  // other timer changes.
  claim @timers.size == old @timers.size
  claim every id, was in old @timers { @timers[id] == after(was, elapsed) }

  @now += elapsed
  for at, id in @running {
    invariant every other, was in old @timers {
      @timers[other] == if @running[..at].has(other) { after(was, elapsed) } else { was }
    }

    invariant tells_each_cancellation_once(@timeline, @timers)
    invariant every station: Station {
      (@places_taken.get(station) else 0) == steps_on(station, @timers) <= station.places
    }

    edit timer = @timers[id]
    if timer.is_paused { continue }
    timer.left -= elapsed
    if timer.left <= 0s {
      timer.phase = :expired
      free_place(edit @places_taken, timer.task)
      @timeline.push(Prompt { at: @now, news: :timer(id, :expired, timer.task) })
    }
  }

  @running.retain(id => @timers[id].phase is :running)
}

fn free_place(edit places_taken: Map<Station, Int>, task: Task) {
  if task.station is some(station) { places_taken.get_or_insert(station, 0) -= 1 }
}

pub spec fn after(timer: Timer, elapsed: Duration) -> Timer {
  if timer.phase is not :running or timer.is_paused { return timer }
  phase: Phase = if elapsed >= timer.left { :expired } else { :running }
  Timer { ..timer, left: timer.left - elapsed, phase }
}

// However a cancellation and an expiry race, the cooks hear of at most one, and only once.
pub proof fn a_timer_ends_at_most_once(board: Board, id: TimerId) {
  claim times_told(board.timeline, id, :expired) + times_told(board.timeline, id, :canceled) <= 1
}
