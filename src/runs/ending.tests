// When a run ends, and when it gives up.
import /src/history { Ending }
import /src/parser
import /src/scenario { Conditions, Cue, Fault, longest_run }
import /src/simulation { Rig, run }
import ./helpers { Minutes, menu, play, was_shown }

test "the simulation waits out a long outage, but gives up on one with no end" {
  crashes = "at 3s order 7 steak\nat 5s crash s1\nat 5s crash s2"
  expect was_shown(play("{crashes} for 10m"), "serve steak")
  expect play(crashes).ending is :stalled
  expect play("servers 1\nloss 100%\nat 0s order 7 steak").ending is :stalled
}

test "a long step or a dish that stays paused isn't a stall" {
  expect was_shown(play("servers 1\nstep stew simmer 10m\nat 0s order 7 stew"), "serve stew")
  history = play("at 3s order 7 steak\nat 4s pause 7")
  expect history.ending is :finished and history.ended_at < 5s
}

test "a run whose work is done doesn't wait for a server that can't catch up" {
  crashes = "at 9s crash s1 for 1h\nat 9s crash s2\nat 9s crash s3 for 1s\nat 11s skew s3 1h"
  expect play("at 3s order 7 salad\n{crashes}").ended_at <= 21s
}

type Trouble = crash(Minutes?) | isolate(Minutes?) | stop_clock
type Troubles = List<Trouble> where it.size <= 4

test "a run ends within 10s of its work and its last line, whatever state the servers are in" (
  troubles: Troubles,
  seed: u64,
) {
  var plan = parser.parse("{menu}\nservers {troubles.size + 1}\nat 3s order 7 salad")
  for id, trouble in troubles {
    fault: Fault = match trouble {
      :crash(minutes) => :crash(minutes.map(count => count * 1m))
      :isolate(minutes) => :isolate(minutes.map(count => count * 1m))
      :stop_clock => :drift(-1_000_000)
    }

    plan.cues.push(Cue { at: 19s, happening: :fault(:server(id), fault) })
  }

  // The last server restarts, and so has to catch up.
  plan.cues.push(Cue { at: 19s, happening: :fault(:server(troubles.size), :crash(0s)) })
  plan.cues.push(Cue { at: 20s, happening: :fault(:leader, :skew(1h)) })
  history = run(plan, seed)
  expect was_shown(history, "serve salad") and history.ending is :finished
  expect 20s <= history.ended_at <= 30s
}

// No simulated time passes on the way, so the servers have their first election then.
fn Rig.shortly_before_the_limit(time_left: Duration) -> Rig {
  var rig = Rig.new(3, Conditions {}, seed: 1)
  rig.skip_to(longest_run - time_left)
  _ = rig.settled_servers()
  rig
}

fn Rig.order_stew(edit self) {
  @play(Cue {
    at: @now(),
    happening: parser.parse("step stew simmer 1h\nat 0s order 7 stew").cues[0].happening,
  })
}

test "a run with work left gives up at the limit, and blames the servers only if they were stuck" {
  (outage_starts, ending) = each((0s, Ending.stalled), (4m, Ending.out_of_time))
  var rig = Rig.shortly_before_the_limit(6m)
  rig.order_stew()
  rig.wait(outage_starts + 1s)
  for id in 0..2 {
    rig.play(Cue { at: rig.now(), happening: :fault(:server(id), :crash(1h)) })
  }

  expect rig.finish() == ending and rig.now() == 240h
}

test "servers that were idle until just before the limit weren't stuck" {
  var rig = Rig.shortly_before_the_limit(6m)
  rig.wait(longest_run - rig.now())
  rig.order_stew()
  expect rig.finish() == :out_of_time and rig.now() == 240h
}

test "followers get no time to catch up past the limit" {
  var rig = Rig.shortly_before_the_limit(5s)
  rig.ask("7", :control(:pause, none))
  rig.wait(1s)
  for id in 0..2 { rig.strike(:server(id), :crash(none)) }
  rig.strike(:server(2), :crash(0s))
  rig.wait(1s)
  expect rig.finish() == :finished and rig.now() == 240h
}
