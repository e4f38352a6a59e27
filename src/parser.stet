// Reads a scenario file. README.md describes the format.
import time
import ./requests { Control, Length, Places, Recipe, Station, Step, most_places, tick }
import ./scenario {
  ClusterSize, Conditions, Cue, Drift, Fault, Happening, Probability, Scenario, Target, TimeInRun,
  longest_run, most_servers,
}

pub data BadLine { number: Int, message: Text }

// A Moment stops at about 18,000 years from 1970, and so would a clock that was set that far.
const most_skew = 10_000 * 365 * 24h

type Mistake { message: Text }

type Parser {
  scenario: Scenario = Scenario {},
  stations: Map<Text, Station> = Map(),
  recipes: Map<Text, List<Step>> = Map(),
  total_skew: Duration = 0s,
}

pub fn parse(text: Str) -> Scenario {
  var parser = Parser {}
  for index, line in text.trim_prefix("\u{feff}").lines() {
    (content, _) = line.cut('#')
    parser.read_line(content.words().list()) catch mistake {
      fail BadLine { number: index + 1, message: mistake.message }
    }
  }

  parser.scenario.cues.sort_by(cue => cue.at)
  parser.scenario
}

fn Parser.read_line(edit self, words: [Str]) {
  match words {
    [] => {}
    ["at", at, _, ..] => @add_cue(Cue { at: time_in_run(at), happening: @happening(words[2..]) })
    ["at", ..] => fail expected("at TIME, and then what happens")
    _ if not @scenario.cues.is_empty() => fail expected("an `at` line, since those come last")
    ["station", name, count] => @add_station(name, count)
    ["station", ..] => fail expected("station NAME N")
    ["step", dish, name, length] => @add_step(dish, name, length, none, [])
    ["step", dish, name, length, "after", _, ..] => @add_step(dish, name, length, none, words[5..])
    ["step", dish, name, length, "on", station] => @add_step(dish, name, length, station, [])
    ["step", dish, name, length, "on", station, "after", _, ..] =>
      @add_step(dish, name, length, station, words[7..])
    ["step", ..] => fail expected("step DISH NAME LENGTH [on STATION] [after NAME...]")
    ["servers", count] => @scenario.servers = cluster_size(count)
    ["delay", shortest, longest] => @set_delay(duration(shortest), duration(longest))
    ["loss", share] => @scenario.network.loss = probability(share)
    ["duplicates", share] => @scenario.network.duplicates = probability(share)
    else => fail expected("servers N, delay MIN MAX, loss N%, duplicates N%, station, step or at")
  }
}

fn Parser.add_cue(edit self, take cue: Cue) {
  if cue.happening is :fault(_, :skew(offset)) { @total_skew += offset.abs() }
  if @total_skew > most_skew { fail expected("skews of at most 10,000 years in all") }
  @scenario.cues.push(cue)
}

fn Parser.set_delay(edit self, shortest_delay: Duration, longest_delay: Duration) {
  if shortest_delay > longest_delay { fail expected("the shorter delay first") }
  @scenario.network = Conditions { ..@scenario.network, shortest_delay, longest_delay }
}

fn Parser.add_station(edit self, name: Str, count: Str) {
  if @stations.has(name) { fail unexpected(name, "a new name for this station") }
  @stations[name] = Station { name, places: places(count) }
}

fn Parser.station(self, name: Str) -> Station {
  @stations.get(name) else fail unexpected(name, "a station that's declared above")
}

fn Parser.add_step(edit self, dish: Str, name: Str, length: Str, on: Str?, after: [Str]) {
  station = on.map(word => @station(word))

  // The kitchen calls a table's second steak "steak/2".
  if dish.has('/') { fail unexpected(dish, "a dish's name without a slash") }
  edit steps = @recipes.get_or_insert(dish, [])
  if steps.any(step => step.name == name) { fail unexpected(name, "a new name for this step") }
  needs = after.map(need => {
    position = steps.find_where(step => step.name == need)
    Size(position else fail unexpected(need, "an earlier step of {dish}"))
  })

  steps.push(Step { name, length: step_length(length), needs, station })
}

fn Parser.happening(self, words: [Str]) -> Happening {
  if Control.from_name(words[0]) is some(control) {
    return match words {
      [_, table_name] => :request(table_name, :control(control, none))
      [_, table_name, dish] => :request(table_name, :control(control, dish))
      else => fail expected("{control.name} TABLE [DISH]")
    }
  }

  match words {
    ["order", table_name, _, ..] =>
      :request(table_name, :order(words[2..].map(dish => @recipe(dish))))
    ["order", ..] => fail expected("order TABLE DISH...")
    ["rush", table_name] => :request(table_name, :rush)
    ["rush", ..] => fail expected("rush TABLE")
    else => {
      what = fault(words)
      :fault(@target(words[1]), what)
    }
  }
}

fn fault(words: [Str]) -> Fault {
  match words {
    ["crash", _] => :crash(none)
    ["crash", _, "for", length] => :crash(duration(length))
    ["isolate", _] => :isolate(none)
    ["isolate", _, "for", length] => :isolate(duration(length))
    ["crash" | "isolate", ..] => fail expected("{words[0]} SERVER [for LENGTH]")
    ["skew", _, offset] =>
      :skew(time.parse_duration(offset) else fail unexpected(offset, "an offset such as -3h"))
    ["skew", ..] => fail expected("skew SERVER OFFSET")
    ["drift", _, rate] => :drift(drift(rate))
    ["drift", ..] => fail expected("drift SERVER N%")
    else =>
      fail unexpected(words[0], "order, pause, resume, cancel, rush, crash, isolate, skew or drift")
  }
}

fn Parser.recipe(self, dish: Str) -> Recipe {
  steps = @recipes.get(dish) else fail unexpected(dish, "a dish that has steps")
  Recipe { name: dish, steps }
}

fn Parser.target(self, word: Str) -> Target {
  if word == "leader" { return :leader }
  if word.strip_prefix("s")?.parse_digits(10) is some(number) and 1 <= number <= @scenario.servers {
    return :server(Size(number - 1))
  }

  fail unexpected(word, "leader, or a server from s1 to s{@scenario.servers}")
}

fn duration(word: Str) -> Duration {
  if time.parse_duration(word) is some(parsed) and parsed >= 0s { return parsed }
  fail unexpected(word, "a time such as 0s, 250ms or 4m30s")
}

fn time_in_run(word: Str) -> TimeInRun {
  if time.parse_duration(word) is some(parsed) and TimeInRun.of(parsed) is some(at) { return at }
  fail unexpected(word, "a time such as 0s, 250ms or 4m30s, up to {longest_run / 1h}h")
}

fn step_length(word: Str) -> Length {
  Length.of(time_in_run(word)) else fail unexpected(word, "a positive multiple of {tick}")
}

fn cluster_size(word: Str) -> ClusterSize {
  if word.to_int() is some(count) and ClusterSize.of(count) is some(size) { return size }
  fail unexpected(word, "a number of servers from 1 to {most_servers}")
}

fn places(word: Str) -> Places {
  if word.to_int() is some(number) and Places.of(number) is some(count) { return count }
  fail unexpected(word, "a number of places from 1 to {most_places}")
}

fn fraction(word: Str) -> F64? { (try word.strip_suffix("%")?.to_float()) / 100.0 }

fn probability(word: Str) -> Probability {
  if fraction(word) is some(share) and 0.0 <= share <= 1.0 { return share }
  fail unexpected(word, "a share from 0% to 100%")
}

fn drift(word: Str) -> Drift {
  if fraction(word) is some(rate) and -1.0 <= rate <= 1.0 {
    return (rate * 1e6).round().to_int() else panic("the rate is in range")
  }

  fail unexpected(word, "a rate from -100% to +100%")
}

fn expected(what: Str) -> Mistake { Mistake { message: "expected {what}" } }
fn unexpected(word: Str, what: Str) -> Mistake { expected("{what}, but found `{word}`") }
