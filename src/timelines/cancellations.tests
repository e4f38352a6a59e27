// What the command prints when a dish or a whole table is canceled, or a request is refused.
import server/scenarios
import /src/main { expect_run, expect_timeline }

test "a canceled table isn't served its cooked dishes" with scenarios {
  expect_timeline(
    """
      station grill 1
      step steak sear 4m on grill
      at 5s order 1 steak steak
      at 6m cancel 1
      """,
    """
      true time   agreed    late  table  event
        0:01.18                          * s1 leads term 1, with its clock right
        0:05.00  0:03.80   0.00s  1      ordered steak, steak/2
        0:05.00  0:03.80   0.00s  1      steak: start sear
        0:05.00  0:03.80   0.00s  1      steak/2: wait sear for grill
        4:04.98  4:03.80  -0.02s  1      steak: finish sear
        4:04.98  4:03.80  -0.02s  1      steak/2: start sear
        6:00.00  5:58.80   0.00s  1      canceled steak/2
        6:00.00  5:58.80   0.00s  1      steak/2: drop sear
        6:00.00  5:58.80   0.00s  1      nothing to serve

      8 prompts, late by 0.00s at the median, from -0.02s to 0.00s.
      Ended at 6:00.02, with agreed time at 5:58.80.

      """,
  )
}

test "canceling a dish by name still serves the rest" with scenarios {
  expect_timeline(
    """
      station grill 1
      step steak sear 4m on grill
      at 5s order 1 steak steak
      at 6m cancel 1 steak/2
      """,
    """
      true time   agreed    late  table  event
        0:01.18                          * s1 leads term 1, with its clock right
        0:05.00  0:03.80   0.00s  1      ordered steak, steak/2
        0:05.00  0:03.80   0.00s  1      steak: start sear
        0:05.00  0:03.80   0.00s  1      steak/2: wait sear for grill
        4:04.98  4:03.80  -0.02s  1      steak: finish sear
        4:04.98  4:03.80  -0.02s  1      steak/2: start sear
        6:00.00  5:58.80   0.00s  1      canceled steak/2
        6:00.00  5:58.80   0.00s  1      steak/2: drop sear
        6:00.00  5:58.80   0.00s  1      serve steak

      8 prompts, late by 0.00s at the median, from -0.02s to 0.00s.
      Ended at 6:00.02, with agreed time at 5:58.80.

      """,
  )
}

test "a canceled table's next order is served as usual" with scenarios {
  expect_timeline(
    """
      step chop sear 4m
      step pie bake 30m
      at 5s order 1 chop
      at 4m order 1 pie
      at 10m cancel 1
      at 11m order 1 chop
      at 16m cancel 1
      """,
    """
      true time    agreed    late  table  event
        0:01.18                           * s1 leads term 1, with its clock right
        0:05.00   0:03.80   0.00s  1      ordered chop
        0:05.00   0:03.80   0.00s  1      chop: start sear
        4:00.00   3:58.80   0.00s  1      ordered pie
        4:00.00   3:58.80   0.00s  1      pie: start bake
        4:04.98   4:03.80  -0.02s  1      chop: finish sear
       10:00.00   9:58.80   0.00s  1      canceled pie
       10:00.00   9:58.80   0.00s  1      pie: drop bake
       10:00.00   9:58.80   0.00s  1      nothing to serve
       11:00.00  10:58.80   0.00s  1      ordered chop
       11:00.00  10:58.80   0.00s  1      chop: start sear
       14:59.98  14:58.80  -0.02s  1      chop: finish sear
       14:59.98  14:58.80  -0.02s  1      serve chop
       16:00.00  15:58.80   0.00s  1      can't cancel everything: the table has no open order

      13 prompts, late by 0.00s at the median, from -0.02s to 0.00s.
      Ended at 16:00.02, with agreed time at 15:58.80.

      """,
  )
}

const race = """
  servers 5
  delay 5ms 90ms
  step soup simmer 1m
  at 5s order 2 soup
  at 64950ms cancel 2 soup
  """

test "a cancellation that reaches the log before the expiry drops the step" with scenarios {
  expect_run("- --seed 2", race, """
    true time   agreed    late  table  event
      0:01.38                          * s3 leads term 1, with its clock right
      0:05.08  0:03.60  +0.08s  2      ordered soup
      0:05.08  0:03.60  +0.08s  2      soup: start simmer
      1:05.00  1:03.50  +0.05s  2      canceled soup
      1:05.00  1:03.50  +0.05s  2      soup: drop simmer
      1:05.00  1:03.50  +0.05s  2      nothing to serve

    5 prompts, late by +0.05s at the median, from +0.05s to +0.08s.
    Ended at 1:05.12, with agreed time at 1:03.60.

    """)
}

test "with another seed, the expiry comes first and the cancellation is refused" with scenarios {
  expect_run("- --seed 5", race, """
    true time   agreed    late  table  event
      0:01.22                          * s1 leads term 1, with its clock right
      0:05.13  0:03.80  +0.13s  2      ordered soup
      0:05.13  0:03.80  +0.13s  2      soup: start simmer
      1:05.07  1:03.80  -0.06s  2      soup: finish simmer
      1:05.07  1:03.80  -0.06s  2      serve soup
      1:05.08  1:03.80  +0.13s  2      can't cancel soup: the table has no open order

    5 prompts, late by +0.13s at the median, from -0.06s to +0.13s.
    Ended at 1:05.18, with agreed time at 1:03.90.

    """)
}

test "a missing or canceled dish is refused, and a pause doesn't cover a later order"
    with scenarios {
  expect_timeline(
    """
      step steak sear 4m
      step salad toss 1m
      at 5s order 1 steak salad
      at 10s pause 1 soup
      at 20s cancel 1 salad
      at 30s resume 1 salad
      at 40s pause 1
      at 50s pause 1 steak
      at 55s order 1 salad
      at 1m resume 1
      at 4m order 1 salad
      """,
    """
      true time   agreed    late  table  event
        0:01.18                          * s1 leads term 1, with its clock right
        0:05.00  0:03.80   0.00s  1      ordered steak, salad
        0:05.00  0:03.80   0.00s  1      steak: start sear
        0:05.00  0:03.80   0.00s  1      salad: hold toss
        0:10.00  0:08.80   0.00s  1      can't pause soup: the table has no such dish
        0:20.00  0:18.80   0.00s  1      canceled salad
        0:20.00  0:18.80   0.00s  1      salad: drop toss
        0:30.00  0:28.80   0.00s  1      can't resume salad: it's already finished or canceled
        0:40.00  0:38.80   0.00s  1      paused steak
        0:40.00  0:38.80   0.00s  1      steak: pause sear
        0:50.00  0:48.80   0.00s  1      paused steak
        0:55.00  0:53.80   0.00s  1      ordered salad/2
        0:55.00  0:53.80   0.00s  1      salad/2: hold toss
        1:00.00  0:58.80   0.00s  1      resumed steak, salad/2
        1:00.00  0:58.80   0.00s  1      steak: resume sear
        3:24.98  3:23.80  -0.02s  1      salad/2: start toss
        4:00.00  3:58.80   0.00s  1      ordered salad/3
        4:00.00  3:58.80   0.00s  1      salad/3: start toss
        4:24.98  4:23.80  -0.02s  1      steak: finish sear
        4:24.98  4:23.80   0.00s  1      salad/2: finish toss
        4:59.98  4:58.80  -0.02s  1      salad/3: finish toss
        4:59.98  4:58.80  -0.02s  1      serve steak, salad/2, salad/3

      21 prompts, late by 0.00s at the median, from -0.02s to 0.00s.
      Ended at 4:59.98, with agreed time at 4:58.80.

      """,
  )
}
