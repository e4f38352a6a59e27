// What the command prints when a dish or a whole table is canceled.
import server/scenarios
import /src/main { expect_timeline }

test "a canceled table isn't served its cooked dishes" with scenarios {
  expect_timeline(
    """
      station grill 1
      step steak sear 4m on grill
      at 5s order 1 steak steak
      at 6m cancel 1
      """,
    """
      true time   agreed    late  table  event
        0:01.18                          * s1 leads term 1, with its clock right
        0:05.00  0:03.80   0.00s  1      ordered steak, steak/2
        0:05.00  0:03.80   0.00s  1      steak: start sear
        0:05.00  0:03.80   0.00s  1      steak/2: wait sear for grill
        4:04.98  4:03.80  -0.02s  1      steak: finish sear
        4:04.98  4:03.80  -0.02s  1      steak/2: start sear
        6:00.00  5:58.80   0.00s  1      canceled steak/2
        6:00.00  5:58.80   0.00s  1      steak/2: drop sear
        6:00.00  5:58.80   0.00s  1      nothing to serve

      8 prompts, late by 0.00s at the median, from -0.02s to 0.00s.
      Ended at 6:00.02, with agreed time at 5:58.80.

      """,
  )
}

test "canceling a dish by name still serves the rest" with scenarios {
  expect_timeline(
    """
      station grill 1
      step steak sear 4m on grill
      at 5s order 1 steak steak
      at 6m cancel 1 steak/2
      """,
    """
      true time   agreed    late  table  event
        0:01.18                          * s1 leads term 1, with its clock right
        0:05.00  0:03.80   0.00s  1      ordered steak, steak/2
        0:05.00  0:03.80   0.00s  1      steak: start sear
        0:05.00  0:03.80   0.00s  1      steak/2: wait sear for grill
        4:04.98  4:03.80  -0.02s  1      steak: finish sear
        4:04.98  4:03.80  -0.02s  1      steak/2: start sear
        6:00.00  5:58.80   0.00s  1      canceled steak/2
        6:00.00  5:58.80   0.00s  1      steak/2: drop sear
        6:00.00  5:58.80   0.00s  1      serve steak

      8 prompts, late by 0.00s at the median, from -0.02s to 0.00s.
      Ended at 6:00.02, with agreed time at 5:58.80.

      """,
  )
}

test "a canceled table's next order is served as usual" with scenarios {
  expect_timeline(
    """
      step chop sear 4m
      step pie bake 30m
      at 5s order 1 chop
      at 4m order 1 pie
      at 10m cancel 1
      at 11m order 1 chop
      at 16m cancel 1
      """,
    """
      true time    agreed    late  table  event
        0:01.18                           * s1 leads term 1, with its clock right
        0:05.00   0:03.80   0.00s  1      ordered chop
        0:05.00   0:03.80   0.00s  1      chop: start sear
        4:00.00   3:58.80   0.00s  1      ordered pie
        4:00.00   3:58.80   0.00s  1      pie: start bake
        4:04.98   4:03.80  -0.02s  1      chop: finish sear
       10:00.00   9:58.80   0.00s  1      canceled pie
       10:00.00   9:58.80   0.00s  1      pie: drop bake
       10:00.00   9:58.80   0.00s  1      nothing to serve
       11:00.00  10:58.80   0.00s  1      ordered chop
       11:00.00  10:58.80   0.00s  1      chop: start sear
       14:59.98  14:58.80  -0.02s  1      chop: finish sear
       14:59.98  14:58.80  -0.02s  1      serve chop
       16:00.00  15:58.80   0.00s  1      can't cancel everything: the table has no open order

      13 prompts, late by 0.00s at the median, from -0.02s to 0.00s.
      Ended at 16:00.02, with agreed time at 15:58.80.

      """,
  )
}
