// Which prompts the command says were late, after an outage.
import server/scenarios { run_command }
import /src/main { expect_timeline, with_tool }

test "a start that another table's cancellation allows is due at that request" with scenarios {
  expect_timeline(
    """
      station grill 1
      step steak sear 4m on grill
      at 5s order 1 steak
      at 10s order 2 steak
      at 1m pause 1
      at 2m crash s1 for 10m
      at 30m cancel 1
      """,
    """
      true time    agreed    late  table  event
        0:01.18                           * s1 leads term 1, with its clock right
        0:05.00   0:03.80   0.00s  1      ordered steak
        0:05.00   0:03.80   0.00s  1      steak: start sear
        0:10.00   0:08.80   0.00s  2      ordered steak
        0:10.00   0:08.80   0.00s  2      queued: begins in 3:55.00
        0:10.00   0:08.80   0.00s  2      steak: hold sear
        1:00.00   0:58.80   0.00s  1      paused steak
        1:00.00   0:58.80   0.00s  1      steak: pause sear
        1:00.00   0:58.80   0.00s  2      queued: waits on a pause
        2:00.00                           * s1 crashes
       12:00.00                           * s1 restarts
       12:01.68                           * s1 leads term 2, with its clock right
       30:00.00  19:57.10   0.00s  1      canceled steak
       30:00.00  19:57.10   0.00s  1      steak: drop sear
       30:00.00  19:57.10   0.00s  1      nothing to serve
       30:00.00  19:57.10   0.00s  2      steak: start sear
       33:59.98  23:57.10  -0.02s  2      steak: finish sear
       33:59.98  23:57.10  -0.02s  2      serve steak

      14 prompts, late by 0.00s at the median, from -0.02s to 0.00s.
      Ended at 33:59.98, with agreed time at 23:57.10.

      """,
  )
}

test "on three servers too, a start that a cancellation allows is as late as its answer"
    with scenarios {
  input = """
    station grill 1
    step steak sear 4m on grill
    at 5s order 1 steak
    at 10s order 2 steak
    at 1m pause 1
    at 2m crash s1 for 10m
    at 2m crash s2 for 10m
    at 30m cancel 1
    """
  with_tool(() => {
    stdout = run_command("-", input: input).stdout
    expect stdout.contains("+0.02s  1      canceled steak\n")
    expect stdout.contains("+0.02s  2      steak: start sear\n")
    expect stdout.contains(" to +0.02s.\n")
  })
}

test "a booking that a rush moves is due at the rush" with scenarios {
  expect_timeline(
    """
      station grill 1
      step steak sear 4m on grill
      at 5s order 1 steak
      at 10s order 2 steak
      at 20s order 3 steak
      at 1m crash s1 for 1m
      at 3m rush 3
      """,
    """
      true time    agreed     late  table  event
        0:01.18                            * s1 leads term 1, with its clock right
        0:05.00   0:03.80    0.00s  1      ordered steak
        0:05.00   0:03.80    0.00s  1      steak: start sear
        0:10.00   0:08.80    0.00s  2      ordered steak
        0:10.00   0:08.80    0.00s  2      queued: begins in 3:55.00
        0:10.00   0:08.80    0.00s  2      steak: hold sear
        0:20.00   0:18.80    0.00s  3      ordered steak
        0:20.00   0:18.80    0.00s  3      queued: begins in 7:45.00
        0:20.00   0:18.80    0.00s  3      steak: hold sear
        1:00.00                            * s1 crashes
        2:00.00                            * s1 restarts
        2:01.68                            * s1 leads term 2, with its clock right
        3:00.00   1:57.10    0.00s  3      rushed steak
        3:00.00   1:57.10    0.00s  2      queued: begins in 6:06.70
        3:00.00   1:57.10    0.00s  3      queued: begins in 2:06.70
        5:06.68   4:03.80  +61.68s  1      steak: finish sear
        5:06.68   4:03.80  +61.68s  1      serve steak
        5:06.68   4:03.80   -0.02s  3      steak: start sear
        9:06.68   8:03.80    0.00s  3      steak: finish sear
        9:06.68   8:03.80   -0.02s  2      steak: start sear
        9:06.68   8:03.80    0.00s  3      serve steak
       13:06.68  12:03.80    0.00s  2      steak: finish sear
       13:06.68  12:03.80    0.00s  2      serve steak

      19 prompts, late by 0.00s at the median, from -0.02s to +61.68s.
      Ended at 13:06.68, with agreed time at 12:03.80.

      """,
  )
}

test "a request that waits for a leader is late for every table that it affects" with scenarios {
  expect_timeline(
    """
      station grill 1
      step steak sear 4m on grill
      at 5s order 1 steak
      at 10s order 2 steak
      at 1m crash s1 for 1m
      at 1m50s cancel 1
      """,
    """
      true time   agreed     late  table  event
        0:01.18                           * s1 leads term 1, with its clock right
        0:05.00  0:03.80    0.00s  1      ordered steak
        0:05.00  0:03.80    0.00s  1      steak: start sear
        0:10.00  0:08.80    0.00s  2      ordered steak
        0:10.00  0:08.80    0.00s  2      queued: begins in 3:55.00
        0:10.00  0:08.80    0.00s  2      steak: hold sear
        1:00.00                           * s1 crashes
        2:00.00                           * s1 restarts
        2:01.68                           * s1 leads term 2, with its clock right
        2:01.70  0:58.80  +11.70s  1      canceled steak
        2:01.70  0:58.80  +11.70s  1      steak: drop sear
        2:01.70  0:58.80  +11.70s  1      nothing to serve
        2:01.70  0:58.80  +11.70s  2      steak: start sear
        6:01.68  4:58.80   -0.02s  2      steak: finish sear
        6:01.68  4:58.80   -0.02s  2      serve steak

      11 prompts, late by 0.00s at the median, from -0.02s to +11.70s.
      Ended at 6:01.68, with agreed time at 4:58.80.

      """,
  )
}

test "a start that an expiry allows is still charged for the outage" with scenarios {
  expect_timeline(
    """
      station grill 1
      step steak sear 4m on grill
      at 5s order 1 steak
      at 10s order 2 steak
      at 1m crash s1 for 1m
      """,
    """
      true time   agreed     late  table  event
        0:01.18                           * s1 leads term 1, with its clock right
        0:05.00  0:03.80    0.00s  1      ordered steak
        0:05.00  0:03.80    0.00s  1      steak: start sear
        0:10.00  0:08.80    0.00s  2      ordered steak
        0:10.00  0:08.80    0.00s  2      queued: begins in 3:55.00
        0:10.00  0:08.80    0.00s  2      steak: hold sear
        1:00.00                           * s1 crashes
        2:00.00                           * s1 restarts
        2:01.68                           * s1 leads term 2, with its clock right
        5:06.68  4:03.80  +61.68s  1      steak: finish sear
        5:06.68  4:03.80  +61.68s  1      serve steak
        5:06.68  4:03.80  +61.68s  2      steak: start sear
        9:06.68  8:03.80    0.00s  2      steak: finish sear
        9:06.68  8:03.80    0.00s  2      serve steak

      10 prompts, late by 0.00s at the median, from 0.00s to +61.68s.
      Ended at 9:06.68, with agreed time at 8:03.80.

      """,
  )
}
