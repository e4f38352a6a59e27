// What the command prints when a table is rushed.
import server/scenarios
import /src/main { expect_timeline }

test "a rushed table takes a place that stands empty" with scenarios {
  expect_timeline(
    """
      station grill 2
      step steak sear 4m on grill
      step fries fry 3m
      at 5s order 1 steak
      at 10s order 2 steak steak
      at 20s order 3 steak fries
      at 1m rush 3
      """,
    """
      true time   agreed    late  table  event
        0:01.18                          * s1 leads term 1, with its clock right
        0:05.00  0:03.80   0.00s  1      ordered steak
        0:05.00  0:03.80   0.00s  1      steak: start sear
        0:10.00  0:08.80   0.00s  2      ordered steak, steak/2
        0:10.00  0:08.80   0.00s  2      queued: begins in 3:55.00
        0:10.00  0:08.80   0.00s  2      steak: hold sear
        0:10.00  0:08.80   0.00s  2      steak/2: hold sear
        0:20.00  0:18.80   0.00s  3      ordered steak, fries
        0:20.00  0:18.80   0.00s  3      queued: begins in 7:45.00
        0:20.00  0:18.80   0.00s  3      steak: hold sear
        0:20.00  0:18.80   0.00s  3      fries: hold fry
        1:00.00  0:58.80   0.00s  3      rushed steak, fries
        1:00.00  0:58.80   0.00s  2      queued: begins in 4:00.00
        1:00.00  0:58.80   0.00s  3      steak: start sear
        1:59.98  1:58.80  -0.02s  3      fries: start fry
        4:04.98  4:03.80  -0.02s  1      steak: finish sear
        4:04.98  4:03.80  -0.02s  1      serve steak
        4:59.98  4:58.80  -0.02s  3      steak: finish sear
        4:59.98  4:58.80   0.00s  3      fries: finish fry
        4:59.98  4:58.80  -0.02s  2      steak: start sear
        4:59.98  4:58.80  -0.02s  2      steak/2: start sear
        4:59.98  4:58.80  -0.02s  3      serve steak, fries
        8:59.98  8:58.80   0.00s  2      steak: finish sear
        8:59.98  8:58.80   0.00s  2      steak/2: finish sear
        8:59.98  8:58.80   0.00s  2      serve steak, steak/2

      24 prompts, late by 0.00s at the median, from -0.02s to 0.00s.
      Ended at 8:59.98, with agreed time at 8:58.80.

      """,
  )
}

test "a rushed table stays ahead through later orders, its own included" with scenarios {
  expect_timeline(
    """
      station grill 1
      step steak sear 4m on grill
      step salad toss 1m
      at 5s order 1 steak
      at 10s order 2 steak
      at 20s order 3 steak
      at 30s rush 3
      at 40s order 2 salad
      at 50s order 3 salad
      at 1m order 4 steak
      """,
    """
      true time    agreed    late  table  event
        0:01.18                           * s1 leads term 1, with its clock right
        0:05.00   0:03.80   0.00s  1      ordered steak
        0:05.00   0:03.80   0.00s  1      steak: start sear
        0:10.00   0:08.80   0.00s  2      ordered steak
        0:10.00   0:08.80   0.00s  2      queued: begins in 3:55.00
        0:10.00   0:08.80   0.00s  2      steak: hold sear
        0:20.00   0:18.80   0.00s  3      ordered steak
        0:20.00   0:18.80   0.00s  3      queued: begins in 7:45.00
        0:20.00   0:18.80   0.00s  3      steak: hold sear
        0:30.00   0:28.80   0.00s  3      rushed steak
        0:30.00   0:28.80   0.00s  2      queued: begins in 7:35.00
        0:30.00   0:28.80   0.00s  3      queued: begins in 3:35.00
        0:40.00   0:38.80   0.00s  2      ordered salad
        0:40.00   0:38.80   0.00s  2      salad: hold toss
        0:50.00   0:48.80   0.00s  3      ordered salad
        0:50.00   0:48.80   0.00s  3      salad: hold toss
        1:00.00   0:58.80   0.00s  4      ordered steak
        1:00.00   0:58.80   0.00s  4      queued: begins in 11:05.00
        1:00.00   0:58.80   0.00s  4      steak: hold sear
        4:04.98   4:03.80  -0.02s  1      steak: finish sear
        4:04.98   4:03.80  -0.02s  1      serve steak
        4:04.98   4:03.80  -0.02s  3      steak: start sear
        7:04.98   7:03.80   0.00s  3      salad: start toss
        8:04.98   8:03.80   0.00s  3      steak: finish sear
        8:04.98   8:03.80   0.00s  3      salad: finish toss
        8:04.98   8:03.80  -0.02s  2      steak: start sear
        8:04.98   8:03.80   0.00s  3      serve steak, salad
       11:04.98  11:03.80   0.00s  2      salad: start toss
       12:04.98  12:03.80   0.00s  2      steak: finish sear
       12:04.98  12:03.80   0.00s  2      salad: finish toss
       12:04.98  12:03.80   0.00s  2      serve steak, salad
       12:04.98  12:03.80  -0.02s  4      steak: start sear
       16:04.98  16:03.80   0.00s  4      steak: finish sear
       16:04.98  16:03.80   0.00s  4      serve steak

      33 prompts, late by 0.00s at the median, from -0.02s to 0.00s.
      Ended at 16:04.98, with agreed time at 16:03.80.

      """,
  )
}

test "the first table to be rushed goes first, and rushing it again changes nothing"
    with scenarios {
  expect_timeline(
    """
      station grill 1
      step steak sear 4m on grill
      at 5s order 1 steak
      at 10s order 2 steak
      at 20s order 3 steak
      at 30s order 4 steak
      at 40s rush 4
      at 50s rush 3
      at 1m rush 4
      """,
    """
      true time    agreed    late  table  event
        0:01.18                           * s1 leads term 1, with its clock right
        0:05.00   0:03.80   0.00s  1      ordered steak
        0:05.00   0:03.80   0.00s  1      steak: start sear
        0:10.00   0:08.80   0.00s  2      ordered steak
        0:10.00   0:08.80   0.00s  2      queued: begins in 3:55.00
        0:10.00   0:08.80   0.00s  2      steak: hold sear
        0:20.00   0:18.80   0.00s  3      ordered steak
        0:20.00   0:18.80   0.00s  3      queued: begins in 7:45.00
        0:20.00   0:18.80   0.00s  3      steak: hold sear
        0:30.00   0:28.80   0.00s  4      ordered steak
        0:30.00   0:28.80   0.00s  4      queued: begins in 11:35.00
        0:30.00   0:28.80   0.00s  4      steak: hold sear
        0:40.00   0:38.80   0.00s  4      rushed steak
        0:40.00   0:38.80   0.00s  2      queued: begins in 7:25.00
        0:40.00   0:38.80   0.00s  3      queued: begins in 11:25.00
        0:40.00   0:38.80   0.00s  4      queued: begins in 3:25.00
        0:50.00   0:48.80   0.00s  3      rushed steak
        0:50.00   0:48.80   0.00s  2      queued: begins in 11:15.00
        0:50.00   0:48.80   0.00s  3      queued: begins in 7:15.00
        1:00.00   0:58.80   0.00s  4      rushed steak
        4:04.98   4:03.80  -0.02s  1      steak: finish sear
        4:04.98   4:03.80  -0.02s  1      serve steak
        4:04.98   4:03.80  -0.02s  4      steak: start sear
        8:04.98   8:03.80   0.00s  4      steak: finish sear
        8:04.98   8:03.80  -0.02s  3      steak: start sear
        8:04.98   8:03.80   0.00s  4      serve steak
       12:04.98  12:03.80   0.00s  3      steak: finish sear
       12:04.98  12:03.80  -0.02s  2      steak: start sear
       12:04.98  12:03.80   0.00s  3      serve steak
       16:04.98  16:03.80   0.00s  2      steak: finish sear
       16:04.98  16:03.80   0.00s  2      serve steak

      30 prompts, late by 0.00s at the median, from -0.02s to 0.00s.
      Ended at 16:04.98, with agreed time at 16:03.80.

      """,
  )
}

test "a paused table keeps its rush for when it's resumed" with scenarios {
  expect_timeline(
    """
      station grill 1
      step steak sear 4m on grill
      at 5s order 1 steak
      at 10s order 2 steak
      at 20s order 3 steak
      at 30s pause 3
      at 40s rush 3
      at 1m resume 3
      """,
    """
      true time    agreed    late  table  event
        0:01.18                           * s1 leads term 1, with its clock right
        0:05.00   0:03.80   0.00s  1      ordered steak
        0:05.00   0:03.80   0.00s  1      steak: start sear
        0:10.00   0:08.80   0.00s  2      ordered steak
        0:10.00   0:08.80   0.00s  2      queued: begins in 3:55.00
        0:10.00   0:08.80   0.00s  2      steak: hold sear
        0:20.00   0:18.80   0.00s  3      ordered steak
        0:20.00   0:18.80   0.00s  3      queued: begins in 7:45.00
        0:20.00   0:18.80   0.00s  3      steak: hold sear
        0:30.00   0:28.80   0.00s  3      paused steak
        0:30.00   0:28.80   0.00s  3      queued: waits on a pause
        0:40.00   0:38.80   0.00s  3      rushed steak
        1:00.00   0:58.80   0.00s  3      resumed steak
        1:00.00   0:58.80   0.00s  2      queued: begins in 7:05.00
        1:00.00   0:58.80   0.00s  3      queued: begins in 3:05.00
        4:04.98   4:03.80  -0.02s  1      steak: finish sear
        4:04.98   4:03.80  -0.02s  1      serve steak
        4:04.98   4:03.80  -0.02s  3      steak: start sear
        8:04.98   8:03.80   0.00s  3      steak: finish sear
        8:04.98   8:03.80  -0.02s  2      steak: start sear
        8:04.98   8:03.80   0.00s  3      serve steak
       12:04.98  12:03.80   0.00s  2      steak: finish sear
       12:04.98  12:03.80   0.00s  2      serve steak

      22 prompts, late by 0.00s at the median, from -0.02s to 0.00s.
      Ended at 12:04.98, with agreed time at 12:03.80.

      """,
  )
}

test "a rush needs a queued table, and names the dishes that aren't canceled" with scenarios {
  expect_timeline(
    """
      station grill 1
      step steak sear 4m on grill
      step salad toss 1m
      at 3s rush 1
      at 5s order 1 steak
      at 10s rush 1
      at 20s order 2 salad steak
      at 30s cancel 2 salad
      at 40s rush 2
      at 5m rush 2
      """,
    """
      true time   agreed    late  table  event
        0:01.18                          * s1 leads term 1, with its clock right
        0:03.00  0:01.80   0.00s  1      can't rush: the table has no open order
        0:05.00  0:03.80   0.00s  1      ordered steak
        0:05.00  0:03.80   0.00s  1      steak: start sear
        0:10.00  0:08.80   0.00s  1      can't rush: the table has already begun
        0:20.00  0:18.80   0.00s  2      ordered salad, steak
        0:20.00  0:18.80   0.00s  2      queued: begins in 3:45.00
        0:20.00  0:18.80   0.00s  2      salad: hold toss
        0:20.00  0:18.80   0.00s  2      steak: hold sear
        0:30.00  0:28.80   0.00s  2      canceled salad
        0:30.00  0:28.80   0.00s  2      salad: drop toss
        0:40.00  0:38.80   0.00s  2      rushed steak
        4:04.98  4:03.80  -0.02s  1      steak: finish sear
        4:04.98  4:03.80  -0.02s  1      serve steak
        4:04.98  4:03.80  -0.02s  2      steak: start sear
        5:00.00  4:58.80   0.00s  2      can't rush: the table has already begun
        8:04.98  8:03.80   0.00s  2      steak: finish sear
        8:04.98  8:03.80   0.00s  2      serve steak

      17 prompts, late by 0.00s at the median, from -0.02s to 0.00s.
      Ended at 8:04.98, with agreed time at 8:03.80.

      """,
  )
}

test "a canceled table's next order isn't rushed" with scenarios {
  expect_timeline(
    """
      station grill 1
      step steak sear 4m on grill
      at 5s order 1 steak
      at 10s order 2 steak
      at 20s order 3 steak
      at 30s rush 3
      at 40s cancel 3
      at 50s order 3 steak
      """,
    """
      true time    agreed    late  table  event
        0:01.18                           * s1 leads term 1, with its clock right
        0:05.00   0:03.80   0.00s  1      ordered steak
        0:05.00   0:03.80   0.00s  1      steak: start sear
        0:10.00   0:08.80   0.00s  2      ordered steak
        0:10.00   0:08.80   0.00s  2      queued: begins in 3:55.00
        0:10.00   0:08.80   0.00s  2      steak: hold sear
        0:20.00   0:18.80   0.00s  3      ordered steak
        0:20.00   0:18.80   0.00s  3      queued: begins in 7:45.00
        0:20.00   0:18.80   0.00s  3      steak: hold sear
        0:30.00   0:28.80   0.00s  3      rushed steak
        0:30.00   0:28.80   0.00s  2      queued: begins in 7:35.00
        0:30.00   0:28.80   0.00s  3      queued: begins in 3:35.00
        0:40.00   0:38.80   0.00s  3      canceled steak
        0:40.00   0:38.80   0.00s  3      steak: drop sear
        0:40.00   0:38.80   0.00s  2      queued: begins in 3:25.00
        0:40.00   0:38.80   0.00s  3      nothing to serve
        0:50.00   0:48.80   0.00s  3      ordered steak
        0:50.00   0:48.80   0.00s  3      queued: begins in 7:15.00
        0:50.00   0:48.80   0.00s  3      steak: hold sear
        4:04.98   4:03.80  -0.02s  1      steak: finish sear
        4:04.98   4:03.80  -0.02s  1      serve steak
        4:04.98   4:03.80  -0.02s  2      steak: start sear
        8:04.98   8:03.80   0.00s  2      steak: finish sear
        8:04.98   8:03.80   0.00s  2      serve steak
        8:04.98   8:03.80  -0.02s  3      steak: start sear
       12:04.98  12:03.80   0.00s  3      steak: finish sear
       12:04.98  12:03.80   0.00s  3      serve steak

      26 prompts, late by 0.00s at the median, from -0.02s to 0.00s.
      Ended at 12:04.98, with agreed time at 12:03.80.

      """,
  )
}
