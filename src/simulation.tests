import ./parser
import ./prompts { Prompt }

const menu = """
  step steak sear 8s
  step steak sauce 3s
  step steak rest 6s after sear sauce
  step salad toss 4s
  """

fn play(text: Str, seed: u64 = 1) -> History { run(parser.parse("{menu}\n{text}"), seed) }

fn shown(history: History) -> List<(Duration, Prompt)> {
  history.events.filter_map(event => if event.sight is :prompt(prompt) {
    (event.at, prompt)
  } else {
    none
  })
}

// Returns each prompt with its agreed time since the first.
fn agreed_timeline(history: History) -> List<Text> {
  all = shown(history)
  all.map(((_, prompt)) => "{prompt.at - all[0].1.at} {prompt.wording()}")
}

fn was_shown(history: History, wording: Str) -> Bool {
  shown(history).any(((_, prompt)) => prompt.wording() == wording)
}

test "crashes, isolation and wild clocks don't change a table's agreed timeline" (seed: u64) {
  calm = play("at 3s order 7 steak salad", seed)
  stormy = play(
    """
      loss 10%
      duplicates 10%
      at 0s skew s1 +3h
      at 0s skew s2 -11h
      at 0s drift s3 +20%
      at 3s order 7 steak salad
      at 6s crash leader for 4s
      at 11s skew leader +1h
      at 12s isolate leader for 5s
      at 19s crash s1 for 2s
      at 19s crash s2 for 1s
      at 19s crash s3 for 30s
      """,
    seed,
  )
  expect agreed_timeline(calm).last() == "14s serve steak, salad"
  expect agreed_timeline(stormy) == agreed_timeline(calm)
  expect stormy.ended_at > calm.ended_at and not stormy.is_stalled
}

test "a race between cancellation and expiry can go either way, but never both" {
  var wins = 0
  for seed in 0..40 {
    history = play("delay 1ms 90ms\nat 5s order 7 salad\nat 8950ms cancel 7", u64(seed))
    was_dropped = was_shown(history, "salad: drop toss")
    expect was_dropped != was_shown(history, "salad: finish toss")
    if was_dropped { wins += 1 }
  }

  expect 0 < wins < 40
}

test "a seed repeats its history" {
  text = "loss 20%\nat 0s order 7 steak\nat 5s crash leader"
  expect play(text, 1) == play(text, 1) and play(text, 1) != play(text, 2)
}

test "the simulation waits out a long outage, but gives up on one with no end" {
  crashes = "at 3s order 7 steak\nat 5s crash s1\nat 5s crash s2"
  expect was_shown(play("{crashes} for 10m"), "serve steak")
  expect play(crashes).is_stalled
  expect play("servers 1\nloss 100%\nat 0s order 7 steak").is_stalled
}

test "a long step or a dish that stays paused isn't a stall" {
  expect was_shown(play("servers 1\nstep stew simmer 10m\nat 0s order 7 stew"), "serve stew")
  history = play("at 3s order 7 steak\nat 4s pause 7")
  expect not history.is_stalled and history.ended_at < 5s
}

test "a fault misses if it's for the leader and there's none" {
  expect play("at 0s crash leader").events
    == [Event { at: 0s, sight: :incident(:missed(:crash(none))) }]
}
