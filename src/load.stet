// How many places will be taken at each station, over time.
import ./requests { Station }

// This many places are taken until the next level begins. The last level lasts for good.
data Level { from: Duration, taken: Int }

// A station's levels are in order of time, and the first is from 0s.
type Levels { all: List<Level> = [Level { from: 0s, taken: 0 }] }

pub type Load { stations: Map<Station, Levels> = Map() }

// A time for which a plan needs some of a station's places.
data Spell { station: Station, from: Duration, until: Duration, places: Int }

pub fn Load.new() -> Load { Load {} }

// Says how many places are taken from this time on. Call it in order of time.
pub fn Load.record(edit self, from: Duration, places_taken: Map<Station, Int>) {
  for station, taken in places_taken {
    edit levels = @stations.get_or_insert(station, Levels {})
    if levels.all.last()?.taken != taken { levels.all[levels.split(from)].taken = taken }
  }
}

// Adds all of the plan to this load, at the earliest time from `now` on at which it fits, and
// returns that time. If there's none, it adds nothing.
pub fn Load.book(edit self, plan: Load, now: Duration) -> Duration? {
  spells = plan.spells()
  start = try @earliest_fit(spells, now)
  for spell in spells {
    edit levels = @stations.get_or_insert(spell.station, Levels {})
    first = levels.split(start + spell.from)
    end = levels.split(start + spell.until)
    for edit level in levels.all[first..end] { level.taken += spell.places }
  }

  start
}

fn Load.spells(self) -> List<Spell> {
  var spells = List<Spell>()
  for station, levels in @stations {
    for i, level in levels.all {
      if level.taken == 0 { continue }
      next = levels.all.get(i + 1) else panic("a plan has no pause, so it frees every place")
      spells.push(Spell { station, from: level.from, until: next.from, places: level.taken })
    }
  }

  spells
}

// Each spell puts the start off by as little as it needs, until none has to.
fn Load.earliest_fit(self, spells: [Spell], now: Duration) -> Duration? {
  var start = now
  loop {
    tried = start
    for spell in spells {
      levels = @stations.get(spell.station) else continue
      most_taken = spell.station.places - spell.places
      gap = try levels.next_gap(start + spell.from, spell.until - spell.from, most_taken)
      start = gap - spell.from
    }

    if start == tried { return start }
  }
}

fn Levels.position(self, time: Duration) -> Int {
  @all.partition_point(level => level.from <= time) - 1
}

// Returns the position of the level that begins at this time, and makes one if there's none.
fn Levels.split(edit self, time: Duration) -> Int {
  at = @position(time)
  if @all[at].from == time { return at }
  @all.insert(at + 1, Level { from: time, taken: @all[at].taken })
  at + 1
}

// Returns the first time, from `earliest` on, when at most `most_taken` stay taken for `length`.
fn Levels.next_gap(self, earliest: Duration, length: Duration, most_taken: Int) -> Duration? {
  var gap = earliest
  for at in @position(earliest)..@all.size {
    if @all[at].from >= gap + length { break }
    if @all[at].taken > most_taken { gap = (try @all.get(at + 1)).from }
  }

  gap
}
