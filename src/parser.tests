test "every kind of line is read, and cues are sorted without reordering ties" {
  text = """
    servers 5  # A comment.
    delay 1ms 40ms
    loss 25%
    duplicates 50%

    step steak sear 4m
    step steak rest 1m30s after sear
    at 1m pause 7 steak
    at 1m cancel 7
    at 1m rush 8
    at 0s order 7 steak
    at 2m crash leader for 30s
    at 3m isolate s5
    at 4m skew s1 -3h
    at 5m drift s2 +1.5%
    """
  steak = Recipe {
    name: "steak",
    steps: [Step { name: "sear", length: 4m }, Step { name: "rest", length: 90s, needs: [0] }],
  }

  expect parse(text) == Scenario {
    servers: 5,
    network: Conditions { shortest_delay: 1ms, longest_delay: 40ms, loss: 0.25, duplicates: 0.5 },
    cues: [
      Cue { at: 0s, happening: :request("7", :order([steak])) },
      Cue { at: 1m, happening: :request("7", :control(:pause, "steak")) },
      Cue { at: 1m, happening: :request("7", :control(:cancel, none)) },
      Cue { at: 1m, happening: :request("8", :rush) },
      Cue { at: 2m, happening: :fault(:leader, :crash(30s)) },
      Cue { at: 3m, happening: :fault(:server(4), :isolate(none)) },
      Cue { at: 4m, happening: :fault(:server(0), :skew(-3h)) },
      Cue { at: 5m, happening: :fault(:server(1), :drift(15_000)) },
    ],
  }
}

fn complaint(text: Str) -> Text {
  _ = parse(text) catch e { return "{e.number}: {e.message}" }
  "none"
}

test "a mistake is reported with its line" {
  expect complaint("\nstep a b 1s after b") == "2: expected an earlier step of a, but found `b`"
  expect complaint("step a b 1s\nstep a b 2s")
    == "2: expected a new name for this step, but found `b`"
  expect complaint("step a b 0s") == "1: expected a positive multiple of 100ms, but found `0s`"
  expect complaint("step a b 150ms")
    == "1: expected a positive multiple of 100ms, but found `150ms`"
  expect complaint("step a/2 b 1s") == "1: expected a dish's name without a slash, but found `a/2`"
  expect complaint("at 0s order 7 soup") == "1: expected a dish that has steps, but found `soup`"
  expect complaint("at -1s cancel 7")
    == "1: expected a time such as 0s, 250ms or 4m30s, up to 240h, but found `-1s`"
  expect complaint("at 0s crash s4")
    == "1: expected leader, or a server from s1 to s3, but found `s4`"
  expect complaint("at 0s crash s3\nservers 2") == "2: expected an `at` line, since those come last"
  expect complaint("at 0s drift s1 101%")
    == "1: expected a rate from -100% to +100%, but found `101%`"
  expect complaint("at 0s skew s1 6000y\nat 0s skew s2 -6000y")
    == "2: expected skews of at most 10,000 years in all"
  expect complaint("servers 0") == "1: expected a number of servers from 1 to 9, but found `0`"
  expect complaint("delay 2s 1s") == "1: expected the shorter delay first"
  expect complaint("loss nan%") == "1: expected a share from 0% to 100%, but found `nan%`"
}

test "a step can be on a station, with or without needs" {
  text = """
    station fryer 2
    station after 1000
    step fries on 1m on after
    step fries fry 3m on fryer after on
    step fries salt 1s after on fry
    at 0s order 7 fries
    """
  fryer = Station { name: "fryer", places: 2 }
  oddly_named = Station { name: "after", places: 1000 }
  fries = Recipe {
    name: "fries",
    steps: [
      Step { name: "on", length: 1m, station: oddly_named },
      Step { name: "fry", length: 3m, needs: [0], station: fryer },
      Step { name: "salt", length: 1s, needs: [0, 1] },
    ],
  }

  expect parse(text).cues == [Cue { at: 0s, happening: :request("7", :order([fries])) }]
}

test "a repeated or unknown station is a mistake, and so is one in the wrong place" {
  expect complaint("station a 1\nstation a 1")
    == "2: expected a new name for this station, but found `a`"
  expect complaint("station grill 2\nstep fries fry 3m on fryer\nstation fryer 2")
    == "2: expected a station that's declared above, but found `fryer`"
  expect complaint("station grill 1000\nstation oven 1\nstation fryer 0")
    == "3: expected a number of places from 1 to 1000, but found `0`"
  expect complaint("station fryer") == "1: expected station NAME N"
  expect complaint("at 0s cancel 7\nstation a 1")
    == "2: expected an `at` line, since those come last"
  expect complaint("station s 1\nstep a b 1s {each("on", "on s s", "on s after")}")
    == "2: expected step DISH NAME LENGTH [on STATION] [after NAME...]"
  expect complaint("station s 1\nstep a b 1s\nstep a c 1s after b on s")
    == "3: expected an earlier step of a, but found `on`"
}

test "a number of places is accepted just if it's from 1 to 1000" (drawn: i128) {
  count = each(drawn, 1, 1000, 1001)
  answer = complaint("\nstation fryer {count}")
  if 1 <= count <= 1000 {
    expect answer == "none"
  } else {
    expect answer.starts_with("2: ") and answer.contains("from 1 to 1000")
  }
}

const openings: List<Text> = [
  "", "at", "at 1s", "at 1s order", "at 1s cancel", "at 1s crash", "at 1s crash s1 for",
  "at 1s skew", "at 1s skew s1", "at 1s drift leader", "step", "step a c", "step a c 1s after",
  "servers", "delay", "loss", "station", "step a c 1s on", "at 1s rush",
]

const odd_words: List<Text> = [
  "", "a", "b", "s0", "s99999999999999999999", "-1", "9223372036854775807", "1e999%", "5%", "-1s",
  "99999999y", "é",
]

test "an odd line is read or refused, with no panic" {
  answer = complaint("step a b 1s\n{each(openings)} {each(odd_words)} {each(odd_words)}")
  expect answer == "none" or answer.starts_with("2: expected ")
}

type Place = start_of_line | step_length

test "a time is accepted just if it's within 240h" (tenths: u64, place: Place) {
  // Small numbers are drawn most often, so these put some of them close to the limit.
  total = i128(tenths) + each(1, 8_640_000, 8_640_001)
  answer = match place {
    :start_of_line => complaint("\nat {total}00ms cancel 7")
    :step_length => complaint("\nstep a b {total}00ms")
  }

  if total <= 8_640_000 {
    expect answer == "none"
  } else {
    expect answer.starts_with("2: ") and answer.contains("up to 240h")
  }
}

test "a number of servers is accepted just if it's from 1 to 9" (count: i128) {
  answer = complaint("\nservers {count}")
  if 1 <= count <= 9 {
    expect answer == "none"
  } else {
    expect answer.starts_with("2: ") and answer.contains("from 1 to 9")
  }
}
