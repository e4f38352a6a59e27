// What the command prints when servers fail, or their clocks are wrong.
import server/scenarios { CommandResult, run_command }
import /src/main { expect_run, with_tool }

test "a failover is in the timeline, and makes the running timer late" with scenarios {
  input = """
    delay 10ms 10ms
    step egg boil 6s
    step toast grill 2s
    at 0s skew s1 -3h
    at 0s drift s2 -1.5%
    at 0s crash leader
    at 3s order 7 egg toast
    at 4s crash leader for 2s
    """
  with_tool(() => {
    expect run_command("-", input: input) == CommandResult {
      stdout: """
        true time   agreed    late  table  event
          0:00.00                          * s1's clock is set back 3h0m0s
          0:00.00                          * s2's clock runs 1.5% slow
          0:00.00                          * a fault is meant for the leader, but there's none
          0:01.24                          * s1 leads term 1, with its clock 3h0m0s behind
          0:03.03  0:01.70  +0.03s  7      ordered egg, toast
          0:03.03  0:01.70  +0.03s  7      egg: start boil
          0:03.03  0:01.70  +0.03s  7      toast: hold grill
          0:04.00                          * s1 crashes
          0:05.66                          * s3 leads term 2, with its clock right
          0:06.00                          * s1 restarts
          0:08.66  0:05.70  +1.63s  7      toast: start grill
          0:10.66  0:07.70  +1.63s  7      egg: finish boil
          0:10.66  0:07.70   0.00s  7      toast: finish grill
          0:10.66  0:07.70   0.00s  7      serve egg, toast

        7 prompts, late by +0.03s at the median, from 0.00s to +1.63s.
        Ended at 0:10.76, with agreed time at 0:07.80.

        """,
    }
  })
}

const lone_egg = "servers 1\nstep egg boil 60s\nat 5s order 1 egg"

test "an outage of 100 years is accepted, and a run whose work is done doesn't wait for it"
    with scenarios {
  with_tool(() => {
    expect run_command("-", input: "{lone_egg}\nat 70s crash s1 for 100y\n") == CommandResult {
      stdout: """
        true time   agreed    late  table  event
          0:01.18                          * s1 leads term 1, with its clock right
          0:05.00  0:03.80   0.00s  1      ordered egg
          0:05.00  0:03.80   0.00s  1      egg: start boil
          1:04.98  1:03.80  -0.02s  1      egg: finish boil
          1:04.98  1:03.80  -0.02s  1      serve egg
          1:10.00                          * s1 crashes

        4 prompts, late by 0.00s at the median, from -0.02s to 0.00s.
        Ended at 1:10.00, with agreed time at 1:08.80.

        """,
    }
  })
}

test "a lone server goes by its own clock" with scenarios {
  with_tool(() => {
    expect run_command("-", input: "{lone_egg}\nat 4s drift s1 +100%\n") == CommandResult {
      stdout: """
        true time   agreed     late  table  event
          0:01.18                           * s1 leads term 1, with its clock right
          0:04.00                           * s1's clock runs 100% fast
          0:05.00  0:04.80    0.00s  1      ordered egg
          0:05.00  0:04.80    0.00s  1      egg: start boil
          0:35.00  1:04.80  -30.00s  1      egg: finish boil
          0:35.00  1:04.80  -30.00s  1      serve egg

        4 prompts, late by 0.00s at the median, from -30.00s to 0.00s.
        Ended at 0:35.00, with agreed time at 1:04.80.

        """,
    }
  })
}

test "a table outlives two leaders, whose clocks are hours apart" with scenarios {
  expect_run(
    "-",
    """
      step steak sear 4m
      step steak sauce 2m
      step steak plate 30s after sear sauce
      step fries fry 3m
      at 0s skew s1 +3h
      at 0s skew s2 -40m
      at 5s order 7 steak fries
      at 2m crash leader for 1m
      at 3m30s isolate leader for 20s
      at 4m10s skew leader +2h
      """,
    """
      true time   agreed    late  table  event
        0:00.00                          * s1's clock is set forward 3h0m0s
        0:00.00                          * s2's clock is set back 40m0s
        0:01.22                          * s1 leads term 1, with its clock 3h0m0s ahead
        0:05.01  0:03.80  +0.01s  7      ordered steak, fries
        0:05.01  0:03.80  +0.01s  7      steak: start sear
        0:05.01  0:03.80  +0.01s  7      steak: hold sauce
        0:05.01  0:03.80  +0.01s  7      fries: hold fry
        1:35.01  1:33.80  -0.01s  7      fries: start fry
        2:00.00                          * s1 crashes
        2:01.24                          * s3 leads term 2, with its clock right
        2:06.25  2:03.80  +1.24s  7      steak: start sauce
        3:00.00                          * s1 restarts
        3:30.00                          * s3 is cut off
        3:31.81                          * s1 leads term 3, with its clock 3h0m0s ahead
        3:50.00                          * s3 is reconnected
        4:08.11  4:03.80  +3.10s  7      steak: finish sear
        4:08.11  4:03.80  +1.86s  7      steak: finish sauce
        4:08.11  4:03.80  +1.86s  7      steak: start plate
        4:10.00                          * s1's clock is set forward 2h0m0s
        4:38.13  4:33.80  +3.12s  7      fries: finish fry
        4:38.13  4:33.80  +0.02s  7      steak: finish plate
        4:38.13  4:33.80  +0.02s  7      serve steak, fries

      12 prompts, late by +0.02s at the median, from -0.01s to +3.12s.
      Ended at 4:38.24, with agreed time at 4:33.90.

      """,
  )
}

test "a fast leader on a slow network is held to its followers' pace" with scenarios {
  expect_run(
    "-",
    """
      delay 200ms 800ms
      step lamb roast 1h
      at 1m drift leader +100%
      at 2m order 1 lamb
      """,
    """
       true time      agreed    late  table  event
         0:02.46                             * s3 leads term 1, with its clock right
         1:00.00                             * s3's clock runs 100% fast
         2:01.32     1:59.20  +1.32s  1      ordered lamb
         2:01.32     1:59.20  +1.32s  1      lamb: start roast
      1:02:01.36  1:01:59.20  +0.04s  1      lamb: finish roast
      1:02:01.36  1:01:59.20  +0.04s  1      serve lamb

      4 prompts, late by +1.32s at the median, from +0.04s to +1.32s.
      Ended at 1:02:01.66, with agreed time at 1:01:59.50.

      """,
  )
}

test "a rushed table goes first through random faults" with scenarios {
  expect_run(
    "- --seed 4 --chaos 40s",
    """
      servers 5
      loss 5%
      duplicates 20%
      station grill 1
      step steak sear 1m on grill
      at 5s order 1 steak
      at 10s order 2 steak
      at 15s order 3 steak
      at 20s rush 3
      """,
    """
      true time   agreed    late  table  event
        0:01.30                          * s1 leads term 1, with its clock right
        0:05.02  0:03.70  +0.02s  1      ordered steak
        0:05.02  0:03.70  +0.02s  1      steak: start sear
        0:10.28  0:08.90  +0.28s  2      ordered steak
        0:10.28  0:08.90  +0.28s  2      queued: begins in 0:54.80
        0:10.28  0:08.90  +0.28s  2      steak: hold sear
        0:15.02  0:13.70  +0.02s  3      ordered steak
        0:15.02  0:13.70  +0.02s  3      queued: begins in 1:50.00
        0:15.02  0:13.70  +0.02s  3      steak: hold sear
        0:20.01  0:18.70  +0.01s  3      rushed steak
        0:20.01  0:18.70  +0.01s  2      queued: begins in 1:45.00
        0:20.01  0:18.70  +0.01s  3      queued: begins in 0:45.00
        0:41.04                          * s1 is cut off
        0:42.32                          * s5 leads term 2, with its clock right
        1:03.34                          * s1 is reconnected
        1:06.33  1:03.70  +1.31s  1      steak: finish sear
        1:06.33  1:03.70  +1.31s  1      serve steak
        1:06.33  1:03.70  +1.32s  3      steak: start sear
        1:44.72                          * s5 crashes
        1:45.82                          * s4 leads term 3, with its clock right
        1:58.60                          * s5 restarts
        2:07.53  2:03.70  +1.21s  3      steak: finish sear
        2:07.53  2:03.70  +2.52s  2      steak: start sear
        2:07.53  2:03.70  +1.21s  3      serve steak
        2:39.56                          * s4 crashes
        2:40.62                          * s5 leads term 4, with its clock right
        2:52.18                          * s4 restarts
        3:08.63  3:03.70  +1.10s  2      steak: finish sear
        3:08.63  3:03.70  +1.10s  2      serve steak

      19 prompts, late by +0.28s at the median, from +0.01s to +2.52s.
      Ended at 3:08.74, with agreed time at 3:03.80.

      """,
  )
}
