// A slow, plain kitchen that's written from the rules in README.md and NOTES.md, and counts in
// whole seconds. It shares no scheduling with the real one.
import ./requests { Action, Control, Recipe, Station }

type State = unstarted | running | finished | dropped

// `needs` are positions among the table's jobs.
data Job {
  dish: Text,
  step: Text,
  station: Station?,
  needs: List<Int>,
  left: Int,
  state: State = :unstarted,
  is_paused: Bool = false,
  was_held: Bool = false,
  has_waited: Bool = false,
}

type Booking = not_yet | second(Int) | waits_on_pause

data Table {
  name: Text,
  jobs: List<Job> = [],
  ordered: List<Text> = [],
  has_begun: Bool = false,
  booking: Booking = :not_yet,
  announced: Booking = :not_yet,
}

// `told` has every start, hold, wait and booking. `rushed` has open tables, first rushed first.
pub type Model {
  now: Int = 0,
  tables: List<Table> = [],
  rushed: List<Text> = [],
  pub readonly told: List<Text> = [],
}

pub fn Model.new() -> Model { Model {} }

fn Job.is_live(self) -> Bool { @state is :unstarted | :running }

fn Table.time_needed(self, id: Int) -> Int {
  var following = 0
  for later, job in @jobs {
    if job.needs.has(id) { following = max(following, @time_needed(later)) }
  }

  @jobs[id].left + following
}

fn Table.is_due(self, id: Int) -> Bool {
  every other, job in @jobs {
    not job.is_live()
      or @time_needed(other) < @time_needed(id)
      or (@time_needed(other) == @time_needed(id) and not job.is_paused)
  }
}

fn Model.taken(self, station: Station) -> Int {
  @tables.sum(table => table.jobs.count(job => job.state is :running and job.station == station))
}

fn Model.tell(edit self, t: Int, words: Str) { @told.push("{@now} {@tables[t].name} {words}") }

fn Model.prompt(edit self) {
  @tables.retain(table => table.jobs.any(job => job.is_live()))
  @rushed.retain(name => @tables.any(table => table.name == name))
  for t in 0..@tables.size {
    if @tables[t].booking == :second(@now) { @tables[t].has_begun = true }
    if not @tables[t].has_begun { @announce_booking(t) }
    for id in 0..@tables[t].jobs.size { @prompt_job(t, id) }
  }
}

fn Model.announce_booking(edit self, t: Int) {
  if @tables[t].announced == @tables[t].booking { return }
  @tables[t].announced = @tables[t].booking
  :second(begins) = @tables[t].booking else return @tell(t, "queued: waits on a pause")
  wait = begins - @now
  @tell(t, "queued: begins in {wait / 60}:{(wait % 60).zero_pad(2)}.00")
}

fn Model.prompt_job(edit self, t: Int, id: Int) {
  job = copy @tables[t].jobs[id]
  if job.state is not :unstarted or job.is_paused { return }
  if job.needs.any(need => @tables[t].jobs[need].state is not :finished) { return }
  if not @tables[t].has_begun or not @tables[t].is_due(id) {
    if not job.was_held and not job.has_waited { @tell(t, "{job.dish}: hold {job.step}") }
    @tables[t].jobs[id].was_held = true
  } else if job.station is some(station) and @taken(station) >= station.places {
    if not job.has_waited { @tell(t, "{job.dish}: wait {job.step} for {station.name}") }
    @tables[t].jobs[id].has_waited = true
  } else {
    @tell(t, "{job.dish}: start {job.step}")
    @tables[t].jobs[id].state = :running
  }
}

pub fn Model.pass_second(edit self) {
  @now += 1
  for edit table in @tables {
    for edit job in table.jobs {
      if job.state is not :running or job.is_paused { continue }
      job.left -= 1
      if job.left == 0 { job.state = :finished }
    }
  }

  @prompt()
}

// The station of each step that's cooking, in each of the next so many seconds.
fn stations_in_use(take tables: List<Table>, seconds: Int) -> List<List<Station>> {
  var model = Model { tables }, usage = List<List<Station>>()
  for edit table in model.tables { table.has_begun = true }
  model.prompt()
  for _ in 0..seconds {
    running = model.tables.flat_map(table => table.jobs.filter(job => job.state is :running))
    usage.push(running.filter_map(job => job.station))
    model.pass_second()
  }

  usage
}

fn Table.work(self) -> Int {
  @jobs.sum(job => if job.is_live() { job.left } else { 0 })
}

fn Model.look_ahead(edit self) {
  // Even one step at a time, all that can be cooked is done within this.
  seconds = @tables.sum(table => table.work())
  var usage = stations_in_use(@tables.filter(table => table.has_begun), seconds)
  others = @tables.map(table => table.name).filter(name => not @rushed.has(name))
  for name in @rushed + others {
    edit table = @tables.first_where(table => table.name == name) else panic("it's open")
    if table.has_begun { continue }
    table.booking = :waits_on_pause
    if table.jobs.any(job => job.is_live() and job.is_paused) { continue }
    plan = stations_in_use([table], table.work())
    for start in 0..=seconds - plan.size {
      fits = every i, needed in plan {
        all = usage[start + i] + needed
        all.all(station => all.count(other => other == station) <= station.places)
      }

      if not fits { continue }
      for i, needed in plan { usage[start + i].extend(needed) }
      table.booking = :second(@now + start)
      break
    }
  }
}

fn Table.add(edit self, recipe: Recipe) {
  @ordered.push(recipe.name)
  count = @ordered.count(name => name == recipe.name)
  dish = if count == 1 { "{recipe.name}" } else { "{recipe.name}/{count}" }
  first = @jobs.size
  for step in recipe.steps {
    needs = step.needs.map(need => Int(first + need))
    @jobs.push(Job {
      dish,
      step: step.name,
      station: step.station,
      needs,
      left: step.length.seconds(),
    })
  }
}

fn Table.control(edit self, control: Control, dish: Text?) {
  for edit job in @jobs {
    if not job.is_live() or (dish is not none and dish != job.dish) { continue }
    if control is :cancel { job.state = :dropped } else { job.is_paused = control is :pause }
  }
}

pub fn Model.ask(edit self, name: Str, action: Action) {
  if not @tables.any(table => table.name == name) { @tables.push(Table { name }) }
  edit table = @tables.first_where(table => table.name == name) else panic("it's open")
  match action {
    :order(recipes) => for recipe in recipes { table.add(recipe) }
    :control(control, dish) => table.control(control, dish)
    :rush => if not table.has_begun and not @rushed.has(name) { @rushed.push(name) }
  }

  @look_ahead()
  @prompt()
}
