// These tests run the real main on a simulated machine.
import server/scenarios { CommandResult, run_command }

fn with_tool(scene: fn()) {
  scenarios.run(main, autostart: false, files: [("empty", "")], scene)
}

test "a failover is in the timeline, and makes the running timer late" with scenarios {
  input = """
    delay 10ms 10ms
    step egg boil 6s
    step toast grill 2s
    at 0s skew s1 -3h
    at 0s drift s2 -1.5%
    at 0s crash leader
    at 3s order 7 egg toast
    at 4s crash leader for 2s
    """
  with_tool(() => {
    expect run_command("-", input: input) == CommandResult {
      stdout: """
        true time   agreed    late  table  event
          0:00.00                          * s1's clock is set back 3h0m0s
          0:00.00                          * s2's clock runs 1.5% slow
          0:00.00                          * a fault is meant for the leader, but there's none
          0:01.24                          * s1 leads term 1, with its clock 3h0m0s behind
          0:03.03  0:01.70  +0.03s  7      ordered egg, toast
          0:03.03  0:01.70  +0.03s  7      egg: start boil
          0:03.03  0:01.70  +0.03s  7      toast: hold grill
          0:04.00                          * s1 crashes
          0:05.66                          * s3 leads term 2, with its clock right
          0:06.00                          * s1 restarts
          0:08.66  0:05.70  +1.63s  7      toast: start grill
          0:10.66  0:07.70  +1.63s  7      egg: finish boil
          0:10.66  0:07.70   0.00s  7      toast: finish grill
          0:10.66  0:07.70   0.00s  7      serve egg, toast

        7 prompts, late by +0.03s at the median, from 0.00s to +1.63s.
        Ended at 0:10.76, with agreed time at 0:07.80.

        """,
    }
  })
}

test "a cluster that loses its majority for good exits with 1, and says what's undone"
    with scenarios {
  input = "step egg boil 6s\nat 3s order 7 egg\nat 4s crash s1\nat 4s isolate s2\nat 5s cancel 7"
  with_tool(() => {
    outcome = run_command("-", input: input)
    expect outcome.exit_code == 1
      and outcome.stderr == "kitchen: the servers stopped making progress\n"
    expect outcome.stdout.contains("Gave up at 5:05.00")
    expect outcome.stdout.ends_with("Table 7 wasn't served.\n1 request got no answer.\n")
  })
}

test "an empty scenario has no prompts" with scenarios {
  with_tool(() => {
    expect run_command("empty").stdout
      .ends_with("No prompts.\nEnded at 0:00.00, with agreed time at 0:00.00.\n")
  })
}

test "bad input exits with 2" with scenarios {
  with_tool(() => {
    expect run_command("x")
      == CommandResult { exit_code: 2, stderr: "kitchen: \"x\": no such file or folder\n" }
    expect run_command("-", input: "\nat 0s order 7")
      == CommandResult { exit_code: 2, stderr: "kitchen: line 2: expected order TABLE DISH...\n" }
    expect run_command("empty --seed -1").exit_code == 2
    expect run_command("empty --chaos 0s").exit_code == 2
  })
}

test "too many servers, too long a step and too late a line are refused" with scenarios {
  (input, message) = each(
    (
      "servers 10\nstep egg boil 60s\nat 5s order 1 egg\n",
      "line 1: expected a number of servers from 1 to 9, but found `10`",
    ),
    (
      "servers 3\nstep egg boil 30d\n",
      "line 2: expected a time such as 0s, 250ms or 4m30s, up to 240h, but found `30d`",
    ),
    (
      "servers 3\nstep egg boil 60s\nat 240h0m1s order 1 egg\n",
      "line 3: expected a time such as 0s, 250ms or 4m30s, up to 240h, but found `240h0m1s`",
    ),
  )
  with_tool(() => {
    expect run_command("-", input: input)
      == CommandResult { exit_code: 2, stderr: "kitchen: {message}\n" }
  })
}

test "nine servers and a step of 240h are accepted" with scenarios {
  with_tool(() => {
    expect run_command("-", input: "servers 9\nstep ham cure 240h\n") == CommandResult {
      stdout: """
        true time  agreed  late  table  event

        No prompts.
        Ended at 0:00.00, with agreed time at 0:00.00.

        """,
    }
  })
}

const lone_egg = "servers 1\nstep egg boil 60s\nat 5s order 1 egg"

test "an outage of 100 years is accepted, and a run whose work is done doesn't wait for it"
    with scenarios {
  with_tool(() => {
    expect run_command("-", input: "{lone_egg}\nat 70s crash s1 for 100y\n") == CommandResult {
      stdout: """
        true time   agreed    late  table  event
          0:01.18                          * s1 leads term 1, with its clock right
          0:05.00  0:03.80   0.00s  1      ordered egg
          0:05.00  0:03.80   0.00s  1      egg: start boil
          1:04.98  1:03.80  -0.02s  1      egg: finish boil
          1:04.98  1:03.80  -0.02s  1      serve egg
          1:10.00                          * s1 crashes

        4 prompts, late by 0.00s at the median, from -0.02s to 0.00s.
        Ended at 1:10.00, with agreed time at 1:08.80.

        """,
    }
  })
}

test "a lone server goes by its own clock" with scenarios {
  with_tool(() => {
    expect run_command("-", input: "{lone_egg}\nat 4s drift s1 +100%\n") == CommandResult {
      stdout: """
        true time   agreed     late  table  event
          0:01.18                           * s1 leads term 1, with its clock right
          0:04.00                           * s1's clock runs 100% fast
          0:05.00  0:04.80    0.00s  1      ordered egg
          0:05.00  0:04.80    0.00s  1      egg: start boil
          0:35.00  1:04.80  -30.00s  1      egg: finish boil
          0:35.00  1:04.80  -30.00s  1      serve egg

        4 prompts, late by 0.00s at the median, from -30.00s to 0.00s.
        Ended at 0:35.00, with agreed time at 1:04.80.

        """,
    }
  })
}

// Runs the scenario on one server, with no delays.
fn expect_timeline(scenario: Str, stdout: Str) {
  with_tool(() => {
    expect run_command("-", input: "servers 1\ndelay 0ms 0ms\n{scenario}")
      == CommandResult { stdout }
  })
}

test "a table's third fries wait for the fryer" with scenarios {
  expect_timeline(
    """
      station fryer 2
      step fries cut 10s
      step fries fry 30s on fryer after cut
      step burger cook 50s
      step burger plate 10s after cook
      at 5s order 1 fries fries fries burger
      """,
    """
      true time   agreed    late  table  event
        0:01.18                          * s1 leads term 1, with its clock right
        0:05.00  0:03.80   0.00s  1      ordered fries, fries/2, fries/3, burger
        0:05.00  0:03.80   0.00s  1      fries: hold cut
        0:05.00  0:03.80   0.00s  1      fries/2: hold cut
        0:05.00  0:03.80   0.00s  1      fries/3: hold cut
        0:05.00  0:03.80   0.00s  1      burger: start cook
        0:24.98  0:23.80  -0.02s  1      fries: start cut
        0:24.98  0:23.80  -0.02s  1      fries/2: start cut
        0:24.98  0:23.80  -0.02s  1      fries/3: start cut
        0:34.98  0:33.80   0.00s  1      fries: finish cut
        0:34.98  0:33.80   0.00s  1      fries/2: finish cut
        0:34.98  0:33.80   0.00s  1      fries/3: finish cut
        0:34.98  0:33.80   0.00s  1      fries: start fry
        0:34.98  0:33.80   0.00s  1      fries/2: start fry
        0:34.98  0:33.80   0.00s  1      fries/3: wait fry for fryer
        0:54.98  0:53.80  -0.02s  1      burger: finish cook
        0:54.98  0:53.80  -0.02s  1      burger: hold plate
        1:04.98  1:03.80   0.00s  1      fries: finish fry
        1:04.98  1:03.80   0.00s  1      fries/2: finish fry
        1:04.98  1:03.80   0.00s  1      fries/3: start fry
        1:24.98  1:23.80   0.00s  1      burger: start plate
        1:34.98  1:33.80   0.00s  1      fries/3: finish fry
        1:34.98  1:33.80   0.00s  1      burger: finish plate
        1:34.98  1:33.80   0.00s  1      serve fries, fries/2, fries/3, burger

      23 prompts, late by 0.00s at the median, from -0.02s to 0.00s.
      Ended at 1:34.98, with agreed time at 1:33.80.

      """,
  )
}

test "tables are booked oldest first, and a small one slips into a gap" with scenarios {
  expect_timeline(
    """
      station fryer 1
      station grill 2
      step fries fry 30s on fryer
      step steak sear 60s on grill
      step steak rest 20s after sear
      step salad toss 5s
      at 5s order 1 steak fries
      at 10s order 2 steak fries
      at 15s order 3 fries
      at 20s order 4 fries
      at 21s order 5 salad
      """,
    """
      true time   agreed    late  table  event
        0:01.18                          * s1 leads term 1, with its clock right
        0:05.00  0:03.80   0.00s  1      ordered steak, fries
        0:05.00  0:03.80   0.00s  1      steak: start sear
        0:05.00  0:03.80   0.00s  1      fries: hold fry
        0:10.00  0:08.80   0.00s  2      ordered steak, fries
        0:10.00  0:08.80   0.00s  2      queued: begins in 0:25.00
        0:10.00  0:08.80   0.00s  2      steak: hold sear
        0:10.00  0:08.80   0.00s  2      fries: hold fry
        0:15.00  0:13.80   0.00s  3      ordered fries
        0:15.00  0:13.80   0.00s  3      fries: start fry
        0:20.00  0:18.80   0.00s  4      ordered fries
        0:20.00  0:18.80   0.00s  4      queued: begins in 1:35.00
        0:20.00  0:18.80   0.00s  4      fries: hold fry
        0:21.00  0:19.80   0.00s  5      ordered salad
        0:21.00  0:19.80   0.00s  5      salad: start toss
        0:25.98  0:24.80  -0.02s  5      salad: finish toss
        0:25.98  0:24.80  -0.02s  5      serve salad
        0:34.98  0:33.80  -0.02s  2      steak: start sear
        0:44.98  0:43.80  -0.02s  3      fries: finish fry
        0:44.98  0:43.80  -0.02s  3      serve fries
        0:54.98  0:53.80  -0.02s  1      fries: start fry
        1:04.98  1:03.80  -0.02s  1      steak: finish sear
        1:04.98  1:03.80  -0.02s  1      steak: start rest
        1:24.98  1:23.80   0.00s  1      fries: finish fry
        1:24.98  1:23.80   0.00s  1      steak: finish rest
        1:24.98  1:23.80   0.00s  1      serve steak, fries
        1:24.98  1:23.80   0.00s  2      fries: start fry
        1:34.98  1:33.80   0.00s  2      steak: finish sear
        1:34.98  1:33.80   0.00s  2      steak: start rest
        1:54.98  1:53.80   0.00s  2      fries: finish fry
        1:54.98  1:53.80   0.00s  2      steak: finish rest
        1:54.98  1:53.80   0.00s  2      serve steak, fries
        1:54.98  1:53.80  -0.02s  4      fries: start fry
        2:24.98  2:23.80   0.00s  4      fries: finish fry
        2:24.98  2:23.80   0.00s  4      serve fries

      34 prompts, late by 0.00s at the median, from -0.02s to 0.00s.
      Ended at 2:24.98, with agreed time at 2:23.80.

      """,
  )
}

test "a cancellation brings bookings forward" with scenarios {
  expect_timeline(
    """
      station fryer 1
      step fries fry 30s on fryer
      at 5s order 1 fries
      at 6s order 2 fries
      at 7s order 3 fries
      at 8s order 4 fries
      at 10s cancel 3
      at 20s cancel 1
      """,
    """
      true time   agreed    late  table  event
        0:01.18                          * s1 leads term 1, with its clock right
        0:05.00  0:03.80   0.00s  1      ordered fries
        0:05.00  0:03.80   0.00s  1      fries: start fry
        0:06.00  0:04.80   0.00s  2      ordered fries
        0:06.00  0:04.80   0.00s  2      queued: begins in 0:29.00
        0:06.00  0:04.80   0.00s  2      fries: hold fry
        0:07.00  0:05.80   0.00s  3      ordered fries
        0:07.00  0:05.80   0.00s  3      queued: begins in 0:58.00
        0:07.00  0:05.80   0.00s  3      fries: hold fry
        0:08.00  0:06.80   0.00s  4      ordered fries
        0:08.00  0:06.80   0.00s  4      queued: begins in 1:27.00
        0:08.00  0:06.80   0.00s  4      fries: hold fry
        0:10.00  0:08.80   0.00s  3      canceled fries
        0:10.00  0:08.80   0.00s  3      fries: drop fry
        0:10.00  0:08.80   0.00s  3      nothing to serve
        0:10.00  0:08.80   0.00s  4      queued: begins in 0:55.00
        0:20.00  0:18.80   0.00s  1      canceled fries
        0:20.00  0:18.80   0.00s  1      fries: drop fry
        0:20.00  0:18.80   0.00s  1      nothing to serve
        0:20.00  0:18.80   0.00s  2      fries: start fry
        0:20.00  0:18.80   0.00s  4      queued: begins in 0:30.00
        0:49.98  0:48.80  -0.02s  2      fries: finish fry
        0:49.98  0:48.80  -0.02s  2      serve fries
        0:49.98  0:48.80  -0.02s  4      fries: start fry
        1:19.98  1:18.80   0.00s  4      fries: finish fry
        1:19.98  1:18.80   0.00s  4      serve fries

      25 prompts, late by 0.00s at the median, from -0.02s to 0.00s.
      Ended at 1:19.98, with agreed time at 1:18.80.

      """,
  )
}

test "a pause that keeps a place leaves the queue waiting on it" with scenarios {
  expect_timeline(
    """
      station fryer 1
      step fries fry 30s on fryer
      at 5s order 1 fries
      at 6s order 2 fries
      at 10s pause 1
      at 12s order 3 fries
      at 50s resume 1
      at 90s pause 2
      """,
    """
      true time   agreed    late  table  event
        0:01.18                          * s1 leads term 1, with its clock right
        0:05.00  0:03.80   0.00s  1      ordered fries
        0:05.00  0:03.80   0.00s  1      fries: start fry
        0:06.00  0:04.80   0.00s  2      ordered fries
        0:06.00  0:04.80   0.00s  2      queued: begins in 0:29.00
        0:06.00  0:04.80   0.00s  2      fries: hold fry
        0:10.00  0:08.80   0.00s  1      paused fries
        0:10.00  0:08.80   0.00s  1      fries: pause fry
        0:10.00  0:08.80   0.00s  2      queued: waits on a pause
        0:12.00  0:10.80   0.00s  3      ordered fries
        0:12.00  0:10.80   0.00s  3      queued: waits on a pause
        0:12.00  0:10.80   0.00s  3      fries: hold fry
        0:50.00  0:48.80   0.00s  1      resumed fries
        0:50.00  0:48.80   0.00s  1      fries: resume fry
        0:50.00  0:48.80   0.00s  2      queued: begins in 0:25.00
        0:50.00  0:48.80   0.00s  3      queued: begins in 0:55.00
        1:14.98  1:13.80  -0.02s  1      fries: finish fry
        1:14.98  1:13.80  -0.02s  1      serve fries
        1:14.98  1:13.80  -0.02s  2      fries: start fry
        1:30.00  1:28.80   0.00s  2      paused fries
        1:30.00  1:28.80   0.00s  2      fries: pause fry
        1:30.00  1:28.80   0.00s  3      queued: waits on a pause

      21 prompts, late by 0.00s at the median, from -0.02s to 0.00s.
      Ended at 1:30.02, with agreed time at 1:28.80.
      Table 2 wasn't served.
      Table 3 wasn't served.

      """,
  )
}

test "a queued table can be paused, resumed and added to" with scenarios {
  expect_timeline(
    """
      station fryer 1
      step fries fry 30s on fryer
      step salad toss 5s
      at 5s order 1 fries
      at 6s order 2 fries salad
      at 7s order 3 fries
      at 10s pause 2 salad
      at 15s resume 2
      at 20s order 2 fries
      """,
    """
      true time   agreed    late  table  event
        0:01.18                          * s1 leads term 1, with its clock right
        0:05.00  0:03.80   0.00s  1      ordered fries
        0:05.00  0:03.80   0.00s  1      fries: start fry
        0:06.00  0:04.80   0.00s  2      ordered fries, salad
        0:06.00  0:04.80   0.00s  2      queued: begins in 0:29.00
        0:06.00  0:04.80   0.00s  2      fries: hold fry
        0:06.00  0:04.80   0.00s  2      salad: hold toss
        0:07.00  0:05.80   0.00s  3      ordered fries
        0:07.00  0:05.80   0.00s  3      queued: begins in 0:58.00
        0:07.00  0:05.80   0.00s  3      fries: hold fry
        0:10.00  0:08.80   0.00s  2      paused salad
        0:10.00  0:08.80   0.00s  2      queued: waits on a pause
        0:10.00  0:08.80   0.00s  3      queued: begins in 0:25.00
        0:15.00  0:13.80   0.00s  2      resumed fries, salad
        0:15.00  0:13.80   0.00s  2      queued: begins in 0:20.00
        0:15.00  0:13.80   0.00s  3      queued: begins in 0:50.00
        0:20.00  0:18.80   0.00s  2      ordered fries/2
        0:20.00  0:18.80   0.00s  2      fries/2: hold fry
        0:20.00  0:18.80   0.00s  3      queued: begins in 1:15.00
        0:34.98  0:33.80  -0.02s  1      fries: finish fry
        0:34.98  0:33.80  -0.02s  1      serve fries
        0:34.98  0:33.80  -0.02s  2      fries: start fry
        0:34.98  0:33.80  -0.02s  2      fries/2: wait fry for fryer
        1:04.98  1:03.80   0.00s  2      fries: finish fry
        1:04.98  1:03.80   0.00s  2      fries/2: start fry
        1:29.98  1:28.80   0.00s  2      salad: start toss
        1:34.98  1:33.80   0.00s  2      fries/2: finish fry
        1:34.98  1:33.80   0.00s  2      salad: finish toss
        1:34.98  1:33.80   0.00s  2      serve fries, salad, fries/2
        1:34.98  1:33.80  -0.02s  3      fries: start fry
        2:04.98  2:03.80   0.00s  3      fries: finish fry
        2:04.98  2:03.80   0.00s  3      serve fries

      31 prompts, late by 0.00s at the median, from -0.02s to 0.00s.
      Ended at 2:04.98, with agreed time at 2:03.80.

      """,
  )
}

test "pausing a table that has begun can make another wait" with scenarios {
  expect_timeline(
    """
      station fryer 1
      station grill 2
      step fries fry 30s on fryer
      step steak sear 60s on grill
      step steak rest 20s after sear
      at 5s order 1 steak fries
      at 6s order 2 steak fries
      at 40s pause 1 steak
      at 60s resume 1 steak
      """,
    """
      true time   agreed    late  table  event
        0:01.18                          * s1 leads term 1, with its clock right
        0:05.00  0:03.80   0.00s  1      ordered steak, fries
        0:05.00  0:03.80   0.00s  1      steak: start sear
        0:05.00  0:03.80   0.00s  1      fries: hold fry
        0:06.00  0:04.80   0.00s  2      ordered steak, fries
        0:06.00  0:04.80   0.00s  2      queued: begins in 0:29.00
        0:06.00  0:04.80   0.00s  2      steak: hold sear
        0:06.00  0:04.80   0.00s  2      fries: hold fry
        0:34.98  0:33.80  -0.02s  2      steak: start sear
        0:40.00  0:38.80   0.00s  1      paused steak
        0:40.00  0:38.80   0.00s  1      steak: pause sear
        1:00.00  0:58.80   0.00s  1      resumed steak
        1:00.00  0:58.80   0.00s  1      steak: resume sear
        1:14.98  1:13.80  -0.02s  1      fries: start fry
        1:24.98  1:23.80  -0.02s  1      steak: finish sear
        1:24.98  1:23.80  -0.02s  1      steak: start rest
        1:24.98  1:23.80   0.00s  2      fries: wait fry for fryer
        1:34.98  1:33.80   0.00s  2      steak: finish sear
        1:34.98  1:33.80   0.00s  2      steak: hold rest
        1:44.98  1:43.80   0.00s  1      fries: finish fry
        1:44.98  1:43.80   0.00s  1      steak: finish rest
        1:44.98  1:43.80   0.00s  1      serve steak, fries
        1:44.98  1:43.80   0.00s  2      fries: start fry
        1:54.98  1:53.80   0.00s  2      steak: start rest
        2:14.98  2:13.80   0.00s  2      fries: finish fry
        2:14.98  2:13.80   0.00s  2      steak: finish rest
        2:14.98  2:13.80   0.00s  2      serve steak, fries

      26 prompts, late by 0.00s at the median, from -0.02s to 0.00s.
      Ended at 2:14.98, with agreed time at 2:13.80.

      """,
  )
}

test "a rushed table takes a place that stands empty" with scenarios {
  expect_timeline(
    """
      station grill 2
      step steak sear 4m on grill
      step fries fry 3m
      at 5s order 1 steak
      at 10s order 2 steak steak
      at 20s order 3 steak fries
      at 1m rush 3
      """,
    """
      true time   agreed    late  table  event
        0:01.18                          * s1 leads term 1, with its clock right
        0:05.00  0:03.80   0.00s  1      ordered steak
        0:05.00  0:03.80   0.00s  1      steak: start sear
        0:10.00  0:08.80   0.00s  2      ordered steak, steak/2
        0:10.00  0:08.80   0.00s  2      queued: begins in 3:55.00
        0:10.00  0:08.80   0.00s  2      steak: hold sear
        0:10.00  0:08.80   0.00s  2      steak/2: hold sear
        0:20.00  0:18.80   0.00s  3      ordered steak, fries
        0:20.00  0:18.80   0.00s  3      queued: begins in 7:45.00
        0:20.00  0:18.80   0.00s  3      steak: hold sear
        0:20.00  0:18.80   0.00s  3      fries: hold fry
        1:00.00  0:58.80   0.00s  3      rushed steak, fries
        1:00.00  0:58.80   0.00s  2      queued: begins in 4:00.00
        1:00.00  0:58.80   0.00s  3      steak: start sear
        1:59.98  1:58.80  -0.02s  3      fries: start fry
        4:04.98  4:03.80  -0.02s  1      steak: finish sear
        4:04.98  4:03.80  -0.02s  1      serve steak
        4:59.98  4:58.80  -0.02s  3      steak: finish sear
        4:59.98  4:58.80   0.00s  3      fries: finish fry
        4:59.98  4:58.80  -0.02s  2      steak: start sear
        4:59.98  4:58.80  -0.02s  2      steak/2: start sear
        4:59.98  4:58.80  -0.02s  3      serve steak, fries
        8:59.98  8:58.80   0.00s  2      steak: finish sear
        8:59.98  8:58.80   0.00s  2      steak/2: finish sear
        8:59.98  8:58.80   0.00s  2      serve steak, steak/2

      24 prompts, late by 0.00s at the median, from -0.02s to 0.00s.
      Ended at 8:59.98, with agreed time at 8:58.80.

      """,
  )
}

test "a rushed table stays ahead through later orders, its own included" with scenarios {
  expect_timeline(
    """
      station grill 1
      step steak sear 4m on grill
      step salad toss 1m
      at 5s order 1 steak
      at 10s order 2 steak
      at 20s order 3 steak
      at 30s rush 3
      at 40s order 2 salad
      at 50s order 3 salad
      at 1m order 4 steak
      """,
    """
      true time    agreed    late  table  event
        0:01.18                           * s1 leads term 1, with its clock right
        0:05.00   0:03.80   0.00s  1      ordered steak
        0:05.00   0:03.80   0.00s  1      steak: start sear
        0:10.00   0:08.80   0.00s  2      ordered steak
        0:10.00   0:08.80   0.00s  2      queued: begins in 3:55.00
        0:10.00   0:08.80   0.00s  2      steak: hold sear
        0:20.00   0:18.80   0.00s  3      ordered steak
        0:20.00   0:18.80   0.00s  3      queued: begins in 7:45.00
        0:20.00   0:18.80   0.00s  3      steak: hold sear
        0:30.00   0:28.80   0.00s  3      rushed steak
        0:30.00   0:28.80   0.00s  2      queued: begins in 7:35.00
        0:30.00   0:28.80   0.00s  3      queued: begins in 3:35.00
        0:40.00   0:38.80   0.00s  2      ordered salad
        0:40.00   0:38.80   0.00s  2      salad: hold toss
        0:50.00   0:48.80   0.00s  3      ordered salad
        0:50.00   0:48.80   0.00s  3      salad: hold toss
        1:00.00   0:58.80   0.00s  4      ordered steak
        1:00.00   0:58.80   0.00s  4      queued: begins in 11:05.00
        1:00.00   0:58.80   0.00s  4      steak: hold sear
        4:04.98   4:03.80  -0.02s  1      steak: finish sear
        4:04.98   4:03.80  -0.02s  1      serve steak
        4:04.98   4:03.80  -0.02s  3      steak: start sear
        7:04.98   7:03.80   0.00s  3      salad: start toss
        8:04.98   8:03.80   0.00s  3      steak: finish sear
        8:04.98   8:03.80   0.00s  3      salad: finish toss
        8:04.98   8:03.80  -0.02s  2      steak: start sear
        8:04.98   8:03.80   0.00s  3      serve steak, salad
       11:04.98  11:03.80   0.00s  2      salad: start toss
       12:04.98  12:03.80   0.00s  2      steak: finish sear
       12:04.98  12:03.80   0.00s  2      salad: finish toss
       12:04.98  12:03.80   0.00s  2      serve steak, salad
       12:04.98  12:03.80  -0.02s  4      steak: start sear
       16:04.98  16:03.80   0.00s  4      steak: finish sear
       16:04.98  16:03.80   0.00s  4      serve steak

      33 prompts, late by 0.00s at the median, from -0.02s to 0.00s.
      Ended at 16:04.98, with agreed time at 16:03.80.

      """,
  )
}

test "the first table to be rushed goes first, and rushing it again changes nothing"
    with scenarios {
  expect_timeline(
    """
      station grill 1
      step steak sear 4m on grill
      at 5s order 1 steak
      at 10s order 2 steak
      at 20s order 3 steak
      at 30s order 4 steak
      at 40s rush 4
      at 50s rush 3
      at 1m rush 4
      """,
    """
      true time    agreed    late  table  event
        0:01.18                           * s1 leads term 1, with its clock right
        0:05.00   0:03.80   0.00s  1      ordered steak
        0:05.00   0:03.80   0.00s  1      steak: start sear
        0:10.00   0:08.80   0.00s  2      ordered steak
        0:10.00   0:08.80   0.00s  2      queued: begins in 3:55.00
        0:10.00   0:08.80   0.00s  2      steak: hold sear
        0:20.00   0:18.80   0.00s  3      ordered steak
        0:20.00   0:18.80   0.00s  3      queued: begins in 7:45.00
        0:20.00   0:18.80   0.00s  3      steak: hold sear
        0:30.00   0:28.80   0.00s  4      ordered steak
        0:30.00   0:28.80   0.00s  4      queued: begins in 11:35.00
        0:30.00   0:28.80   0.00s  4      steak: hold sear
        0:40.00   0:38.80   0.00s  4      rushed steak
        0:40.00   0:38.80   0.00s  2      queued: begins in 7:25.00
        0:40.00   0:38.80   0.00s  3      queued: begins in 11:25.00
        0:40.00   0:38.80   0.00s  4      queued: begins in 3:25.00
        0:50.00   0:48.80   0.00s  3      rushed steak
        0:50.00   0:48.80   0.00s  2      queued: begins in 11:15.00
        0:50.00   0:48.80   0.00s  3      queued: begins in 7:15.00
        1:00.00   0:58.80   0.00s  4      rushed steak
        4:04.98   4:03.80  -0.02s  1      steak: finish sear
        4:04.98   4:03.80  -0.02s  1      serve steak
        4:04.98   4:03.80  -0.02s  4      steak: start sear
        8:04.98   8:03.80   0.00s  4      steak: finish sear
        8:04.98   8:03.80  -0.02s  3      steak: start sear
        8:04.98   8:03.80   0.00s  4      serve steak
       12:04.98  12:03.80   0.00s  3      steak: finish sear
       12:04.98  12:03.80  -0.02s  2      steak: start sear
       12:04.98  12:03.80   0.00s  3      serve steak
       16:04.98  16:03.80   0.00s  2      steak: finish sear
       16:04.98  16:03.80   0.00s  2      serve steak

      30 prompts, late by 0.00s at the median, from -0.02s to 0.00s.
      Ended at 16:04.98, with agreed time at 16:03.80.

      """,
  )
}

test "a paused table keeps its rush for when it's resumed" with scenarios {
  expect_timeline(
    """
      station grill 1
      step steak sear 4m on grill
      at 5s order 1 steak
      at 10s order 2 steak
      at 20s order 3 steak
      at 30s pause 3
      at 40s rush 3
      at 1m resume 3
      """,
    """
      true time    agreed    late  table  event
        0:01.18                           * s1 leads term 1, with its clock right
        0:05.00   0:03.80   0.00s  1      ordered steak
        0:05.00   0:03.80   0.00s  1      steak: start sear
        0:10.00   0:08.80   0.00s  2      ordered steak
        0:10.00   0:08.80   0.00s  2      queued: begins in 3:55.00
        0:10.00   0:08.80   0.00s  2      steak: hold sear
        0:20.00   0:18.80   0.00s  3      ordered steak
        0:20.00   0:18.80   0.00s  3      queued: begins in 7:45.00
        0:20.00   0:18.80   0.00s  3      steak: hold sear
        0:30.00   0:28.80   0.00s  3      paused steak
        0:30.00   0:28.80   0.00s  3      queued: waits on a pause
        0:40.00   0:38.80   0.00s  3      rushed steak
        1:00.00   0:58.80   0.00s  3      resumed steak
        1:00.00   0:58.80   0.00s  2      queued: begins in 7:05.00
        1:00.00   0:58.80   0.00s  3      queued: begins in 3:05.00
        4:04.98   4:03.80  -0.02s  1      steak: finish sear
        4:04.98   4:03.80  -0.02s  1      serve steak
        4:04.98   4:03.80  -0.02s  3      steak: start sear
        8:04.98   8:03.80   0.00s  3      steak: finish sear
        8:04.98   8:03.80  -0.02s  2      steak: start sear
        8:04.98   8:03.80   0.00s  3      serve steak
       12:04.98  12:03.80   0.00s  2      steak: finish sear
       12:04.98  12:03.80   0.00s  2      serve steak

      22 prompts, late by 0.00s at the median, from -0.02s to 0.00s.
      Ended at 12:04.98, with agreed time at 12:03.80.

      """,
  )
}

test "a rush needs a queued table, and names the dishes that aren't canceled" with scenarios {
  expect_timeline(
    """
      station grill 1
      step steak sear 4m on grill
      step salad toss 1m
      at 3s rush 1
      at 5s order 1 steak
      at 10s rush 1
      at 20s order 2 salad steak
      at 30s cancel 2 salad
      at 40s rush 2
      at 5m rush 2
      """,
    """
      true time   agreed    late  table  event
        0:01.18                          * s1 leads term 1, with its clock right
        0:03.00  0:01.80   0.00s  1      can't rush: the table has no open order
        0:05.00  0:03.80   0.00s  1      ordered steak
        0:05.00  0:03.80   0.00s  1      steak: start sear
        0:10.00  0:08.80   0.00s  1      can't rush: the table has already begun
        0:20.00  0:18.80   0.00s  2      ordered salad, steak
        0:20.00  0:18.80   0.00s  2      queued: begins in 3:45.00
        0:20.00  0:18.80   0.00s  2      salad: hold toss
        0:20.00  0:18.80   0.00s  2      steak: hold sear
        0:30.00  0:28.80   0.00s  2      canceled salad
        0:30.00  0:28.80   0.00s  2      salad: drop toss
        0:40.00  0:38.80   0.00s  2      rushed steak
        4:04.98  4:03.80  -0.02s  1      steak: finish sear
        4:04.98  4:03.80  -0.02s  1      serve steak
        4:04.98  4:03.80  -0.02s  2      steak: start sear
        5:00.00  4:58.80   0.00s  2      can't rush: the table has already begun
        8:04.98  8:03.80   0.00s  2      steak: finish sear
        8:04.98  8:03.80   0.00s  2      serve steak

      17 prompts, late by 0.00s at the median, from -0.02s to 0.00s.
      Ended at 8:04.98, with agreed time at 8:03.80.

      """,
  )
}

test "a canceled table's next order isn't rushed" with scenarios {
  expect_timeline(
    """
      station grill 1
      step steak sear 4m on grill
      at 5s order 1 steak
      at 10s order 2 steak
      at 20s order 3 steak
      at 30s rush 3
      at 40s cancel 3
      at 50s order 3 steak
      """,
    """
      true time    agreed    late  table  event
        0:01.18                           * s1 leads term 1, with its clock right
        0:05.00   0:03.80   0.00s  1      ordered steak
        0:05.00   0:03.80   0.00s  1      steak: start sear
        0:10.00   0:08.80   0.00s  2      ordered steak
        0:10.00   0:08.80   0.00s  2      queued: begins in 3:55.00
        0:10.00   0:08.80   0.00s  2      steak: hold sear
        0:20.00   0:18.80   0.00s  3      ordered steak
        0:20.00   0:18.80   0.00s  3      queued: begins in 7:45.00
        0:20.00   0:18.80   0.00s  3      steak: hold sear
        0:30.00   0:28.80   0.00s  3      rushed steak
        0:30.00   0:28.80   0.00s  2      queued: begins in 7:35.00
        0:30.00   0:28.80   0.00s  3      queued: begins in 3:35.00
        0:40.00   0:38.80   0.00s  3      canceled steak
        0:40.00   0:38.80   0.00s  3      steak: drop sear
        0:40.00   0:38.80   0.00s  2      queued: begins in 3:25.00
        0:40.00   0:38.80   0.00s  3      nothing to serve
        0:50.00   0:48.80   0.00s  3      ordered steak
        0:50.00   0:48.80   0.00s  3      queued: begins in 7:15.00
        0:50.00   0:48.80   0.00s  3      steak: hold sear
        4:04.98   4:03.80  -0.02s  1      steak: finish sear
        4:04.98   4:03.80  -0.02s  1      serve steak
        4:04.98   4:03.80  -0.02s  2      steak: start sear
        8:04.98   8:03.80   0.00s  2      steak: finish sear
        8:04.98   8:03.80   0.00s  2      serve steak
        8:04.98   8:03.80  -0.02s  3      steak: start sear
       12:04.98  12:03.80   0.00s  3      steak: finish sear
       12:04.98  12:03.80   0.00s  3      serve steak

      26 prompts, late by 0.00s at the median, from -0.02s to 0.00s.
      Ended at 12:04.98, with agreed time at 12:03.80.

      """,
  )
}

test "a rush names one table and no dish" with scenarios {
  input = """
    station grill 1
    step steak sear 4m on grill
    at 5s order 1 steak
    at 6s rush 1
    at 7s {each("rush 1 steak", "rush", "rush 1 2")}
    """
  with_tool(() => {
    expect run_command("-", input: input)
      == CommandResult { exit_code: 2, stderr: "kitchen: line 5: expected rush TABLE\n" }
  })
}

test "a canceled table isn't served its cooked dishes" with scenarios {
  expect_timeline(
    """
      station grill 1
      step steak sear 4m on grill
      at 5s order 1 steak steak
      at 6m cancel 1
      """,
    """
      true time   agreed    late  table  event
        0:01.18                          * s1 leads term 1, with its clock right
        0:05.00  0:03.80   0.00s  1      ordered steak, steak/2
        0:05.00  0:03.80   0.00s  1      steak: start sear
        0:05.00  0:03.80   0.00s  1      steak/2: wait sear for grill
        4:04.98  4:03.80  -0.02s  1      steak: finish sear
        4:04.98  4:03.80  -0.02s  1      steak/2: start sear
        6:00.00  5:58.80   0.00s  1      canceled steak/2
        6:00.00  5:58.80   0.00s  1      steak/2: drop sear
        6:00.00  5:58.80   0.00s  1      nothing to serve

      8 prompts, late by 0.00s at the median, from -0.02s to 0.00s.
      Ended at 6:00.02, with agreed time at 5:58.80.

      """,
  )
}

test "canceling a dish by name still serves the rest" with scenarios {
  expect_timeline(
    """
      station grill 1
      step steak sear 4m on grill
      at 5s order 1 steak steak
      at 6m cancel 1 steak/2
      """,
    """
      true time   agreed    late  table  event
        0:01.18                          * s1 leads term 1, with its clock right
        0:05.00  0:03.80   0.00s  1      ordered steak, steak/2
        0:05.00  0:03.80   0.00s  1      steak: start sear
        0:05.00  0:03.80   0.00s  1      steak/2: wait sear for grill
        4:04.98  4:03.80  -0.02s  1      steak: finish sear
        4:04.98  4:03.80  -0.02s  1      steak/2: start sear
        6:00.00  5:58.80   0.00s  1      canceled steak/2
        6:00.00  5:58.80   0.00s  1      steak/2: drop sear
        6:00.00  5:58.80   0.00s  1      serve steak

      8 prompts, late by 0.00s at the median, from -0.02s to 0.00s.
      Ended at 6:00.02, with agreed time at 5:58.80.

      """,
  )
}

test "a canceled table's next order is served as usual" with scenarios {
  expect_timeline(
    """
      step chop sear 4m
      step pie bake 30m
      at 5s order 1 chop
      at 4m order 1 pie
      at 10m cancel 1
      at 11m order 1 chop
      at 16m cancel 1
      """,
    """
      true time    agreed    late  table  event
        0:01.18                           * s1 leads term 1, with its clock right
        0:05.00   0:03.80   0.00s  1      ordered chop
        0:05.00   0:03.80   0.00s  1      chop: start sear
        4:00.00   3:58.80   0.00s  1      ordered pie
        4:00.00   3:58.80   0.00s  1      pie: start bake
        4:04.98   4:03.80  -0.02s  1      chop: finish sear
       10:00.00   9:58.80   0.00s  1      canceled pie
       10:00.00   9:58.80   0.00s  1      pie: drop bake
       10:00.00   9:58.80   0.00s  1      nothing to serve
       11:00.00  10:58.80   0.00s  1      ordered chop
       11:00.00  10:58.80   0.00s  1      chop: start sear
       14:59.98  14:58.80  -0.02s  1      chop: finish sear
       14:59.98  14:58.80  -0.02s  1      serve chop
       16:00.00  15:58.80   0.00s  1      can't cancel everything: the table has no open order

      13 prompts, late by 0.00s at the median, from -0.02s to 0.00s.
      Ended at 16:00.02, with agreed time at 15:58.80.

      """,
  )
}

test "a start that another table's cancellation allows is due at that request" with scenarios {
  expect_timeline(
    """
      station grill 1
      step steak sear 4m on grill
      at 5s order 1 steak
      at 10s order 2 steak
      at 1m pause 1
      at 2m crash s1 for 10m
      at 30m cancel 1
      """,
    """
      true time    agreed    late  table  event
        0:01.18                           * s1 leads term 1, with its clock right
        0:05.00   0:03.80   0.00s  1      ordered steak
        0:05.00   0:03.80   0.00s  1      steak: start sear
        0:10.00   0:08.80   0.00s  2      ordered steak
        0:10.00   0:08.80   0.00s  2      queued: begins in 3:55.00
        0:10.00   0:08.80   0.00s  2      steak: hold sear
        1:00.00   0:58.80   0.00s  1      paused steak
        1:00.00   0:58.80   0.00s  1      steak: pause sear
        1:00.00   0:58.80   0.00s  2      queued: waits on a pause
        2:00.00                           * s1 crashes
       12:00.00                           * s1 restarts
       12:01.68                           * s1 leads term 2, with its clock right
       30:00.00  19:57.10   0.00s  1      canceled steak
       30:00.00  19:57.10   0.00s  1      steak: drop sear
       30:00.00  19:57.10   0.00s  1      nothing to serve
       30:00.00  19:57.10   0.00s  2      steak: start sear
       33:59.98  23:57.10  -0.02s  2      steak: finish sear
       33:59.98  23:57.10  -0.02s  2      serve steak

      14 prompts, late by 0.00s at the median, from -0.02s to 0.00s.
      Ended at 33:59.98, with agreed time at 23:57.10.

      """,
  )
}

test "a booking that a rush moves is due at the rush" with scenarios {
  expect_timeline(
    """
      station grill 1
      step steak sear 4m on grill
      at 5s order 1 steak
      at 10s order 2 steak
      at 20s order 3 steak
      at 1m crash s1 for 1m
      at 3m rush 3
      """,
    """
      true time    agreed     late  table  event
        0:01.18                            * s1 leads term 1, with its clock right
        0:05.00   0:03.80    0.00s  1      ordered steak
        0:05.00   0:03.80    0.00s  1      steak: start sear
        0:10.00   0:08.80    0.00s  2      ordered steak
        0:10.00   0:08.80    0.00s  2      queued: begins in 3:55.00
        0:10.00   0:08.80    0.00s  2      steak: hold sear
        0:20.00   0:18.80    0.00s  3      ordered steak
        0:20.00   0:18.80    0.00s  3      queued: begins in 7:45.00
        0:20.00   0:18.80    0.00s  3      steak: hold sear
        1:00.00                            * s1 crashes
        2:00.00                            * s1 restarts
        2:01.68                            * s1 leads term 2, with its clock right
        3:00.00   1:57.10    0.00s  3      rushed steak
        3:00.00   1:57.10    0.00s  2      queued: begins in 6:06.70
        3:00.00   1:57.10    0.00s  3      queued: begins in 2:06.70
        5:06.68   4:03.80  +61.68s  1      steak: finish sear
        5:06.68   4:03.80  +61.68s  1      serve steak
        5:06.68   4:03.80   -0.02s  3      steak: start sear
        9:06.68   8:03.80    0.00s  3      steak: finish sear
        9:06.68   8:03.80   -0.02s  2      steak: start sear
        9:06.68   8:03.80    0.00s  3      serve steak
       13:06.68  12:03.80    0.00s  2      steak: finish sear
       13:06.68  12:03.80    0.00s  2      serve steak

      19 prompts, late by 0.00s at the median, from -0.02s to +61.68s.
      Ended at 13:06.68, with agreed time at 12:03.80.

      """,
  )
}

test "a request that waits for a leader is late for every table that it affects" with scenarios {
  expect_timeline(
    """
      station grill 1
      step steak sear 4m on grill
      at 5s order 1 steak
      at 10s order 2 steak
      at 1m crash s1 for 1m
      at 1m50s cancel 1
      """,
    """
      true time   agreed     late  table  event
        0:01.18                           * s1 leads term 1, with its clock right
        0:05.00  0:03.80    0.00s  1      ordered steak
        0:05.00  0:03.80    0.00s  1      steak: start sear
        0:10.00  0:08.80    0.00s  2      ordered steak
        0:10.00  0:08.80    0.00s  2      queued: begins in 3:55.00
        0:10.00  0:08.80    0.00s  2      steak: hold sear
        1:00.00                           * s1 crashes
        2:00.00                           * s1 restarts
        2:01.68                           * s1 leads term 2, with its clock right
        2:01.70  0:58.80  +11.70s  1      canceled steak
        2:01.70  0:58.80  +11.70s  1      steak: drop sear
        2:01.70  0:58.80  +11.70s  1      nothing to serve
        2:01.70  0:58.80  +11.70s  2      steak: start sear
        6:01.68  4:58.80   -0.02s  2      steak: finish sear
        6:01.68  4:58.80   -0.02s  2      serve steak

      11 prompts, late by 0.00s at the median, from -0.02s to +11.70s.
      Ended at 6:01.68, with agreed time at 4:58.80.

      """,
  )
}

test "a start that an expiry allows is still charged for the outage" with scenarios {
  expect_timeline(
    """
      station grill 1
      step steak sear 4m on grill
      at 5s order 1 steak
      at 10s order 2 steak
      at 1m crash s1 for 1m
      """,
    """
      true time   agreed     late  table  event
        0:01.18                           * s1 leads term 1, with its clock right
        0:05.00  0:03.80    0.00s  1      ordered steak
        0:05.00  0:03.80    0.00s  1      steak: start sear
        0:10.00  0:08.80    0.00s  2      ordered steak
        0:10.00  0:08.80    0.00s  2      queued: begins in 3:55.00
        0:10.00  0:08.80    0.00s  2      steak: hold sear
        1:00.00                           * s1 crashes
        2:00.00                           * s1 restarts
        2:01.68                           * s1 leads term 2, with its clock right
        5:06.68  4:03.80  +61.68s  1      steak: finish sear
        5:06.68  4:03.80  +61.68s  1      serve steak
        5:06.68  4:03.80  +61.68s  2      steak: start sear
        9:06.68  8:03.80    0.00s  2      steak: finish sear
        9:06.68  8:03.80    0.00s  2      serve steak

      10 prompts, late by 0.00s at the median, from 0.00s to +61.68s.
      Ended at 9:06.68, with agreed time at 8:03.80.

      """,
  )
}

test "on three servers too, a start that a cancellation allows is as late as its answer"
    with scenarios {
  input = """
    station grill 1
    step steak sear 4m on grill
    at 5s order 1 steak
    at 10s order 2 steak
    at 1m pause 1
    at 2m crash s1 for 10m
    at 2m crash s2 for 10m
    at 30m cancel 1
    """
  with_tool(() => {
    stdout = run_command("-", input: input).stdout
    expect stdout.contains("+0.02s  1      canceled steak\n")
    expect stdout.contains("+0.02s  2      steak: start sear\n")
    expect stdout.contains(" to +0.02s.\n")
  })
}
