// Measures passing time with a clock that may be hours out, and may be set at any moment.

// A server reads its clock this often, so a much longer lap means that the clock was set.
pub const reading_interval = 20ms
pub const longest_lap = 100ms

pub type Stopwatch { pub readonly last_reading: Moment }

pub fn Stopwatch.new(reading: Moment) -> Stopwatch { Stopwatch { last_reading: reading } }

// A clock that runs normally is counted in full, whatever time of day it shows, and one that has
// jumped isn't counted at all.
pub spec fn time_between(earlier: Moment, later: Moment) -> Duration {
  if earlier <= later and later - earlier <= 100ms { later - earlier } else { 0s }
}

// Returns the time since the last reading. A lap in which the clock was set counts for nothing,
// since a late prompt is safer than an early one.
pub fn Stopwatch.lap(edit self, reading: Moment) -> Duration {
  // Whatever the clock says, time doesn't go backward or leap forward.
  claim 0s <= result <= 100ms
  claim result == time_between(old @last_reading, reading) and @last_reading == reading

  lap = reading - replace(edit @last_reading, reading)
  if 0s <= lap <= longest_lap { lap } else { 0s }
}

test "setting the clock loses one lap, and no more" {
  noon = Moment.epoch() + 12h
  var stopwatch = Stopwatch.new(noon)
  expect stopwatch.lap(noon + 20ms) == 20ms
  expect stopwatch.lap(noon + 3h) == 0s
  expect stopwatch.lap(noon + 3h + 21ms) == 21ms
  expect stopwatch.lap(noon - 5h) == 0s
  expect stopwatch.lap(noon - 5h + 19ms) == 19ms
}
