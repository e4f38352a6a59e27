// What the command prints when steps wait for places, and tables queue for them.
import server/scenarios
import /src/main { expect_timeline }

test "a table's third fries wait for the fryer" with scenarios {
  expect_timeline(
    """
      station fryer 2
      step fries cut 10s
      step fries fry 30s on fryer after cut
      step burger cook 50s
      step burger plate 10s after cook
      at 5s order 1 fries fries fries burger
      """,
    """
      true time   agreed    late  table  event
        0:01.18                          * s1 leads term 1, with its clock right
        0:05.00  0:03.80   0.00s  1      ordered fries, fries/2, fries/3, burger
        0:05.00  0:03.80   0.00s  1      fries: hold cut
        0:05.00  0:03.80   0.00s  1      fries/2: hold cut
        0:05.00  0:03.80   0.00s  1      fries/3: hold cut
        0:05.00  0:03.80   0.00s  1      burger: start cook
        0:24.98  0:23.80  -0.02s  1      fries: start cut
        0:24.98  0:23.80  -0.02s  1      fries/2: start cut
        0:24.98  0:23.80  -0.02s  1      fries/3: start cut
        0:34.98  0:33.80   0.00s  1      fries: finish cut
        0:34.98  0:33.80   0.00s  1      fries/2: finish cut
        0:34.98  0:33.80   0.00s  1      fries/3: finish cut
        0:34.98  0:33.80   0.00s  1      fries: start fry
        0:34.98  0:33.80   0.00s  1      fries/2: start fry
        0:34.98  0:33.80   0.00s  1      fries/3: wait fry for fryer
        0:54.98  0:53.80  -0.02s  1      burger: finish cook
        0:54.98  0:53.80  -0.02s  1      burger: hold plate
        1:04.98  1:03.80   0.00s  1      fries: finish fry
        1:04.98  1:03.80   0.00s  1      fries/2: finish fry
        1:04.98  1:03.80   0.00s  1      fries/3: start fry
        1:24.98  1:23.80   0.00s  1      burger: start plate
        1:34.98  1:33.80   0.00s  1      fries/3: finish fry
        1:34.98  1:33.80   0.00s  1      burger: finish plate
        1:34.98  1:33.80   0.00s  1      serve fries, fries/2, fries/3, burger

      23 prompts, late by 0.00s at the median, from -0.02s to 0.00s.
      Ended at 1:34.98, with agreed time at 1:33.80.

      """,
  )
}

test "tables are booked oldest first, and a small one slips into a gap" with scenarios {
  expect_timeline(
    """
      station fryer 1
      station grill 2
      step fries fry 30s on fryer
      step steak sear 60s on grill
      step steak rest 20s after sear
      step salad toss 5s
      at 5s order 1 steak fries
      at 10s order 2 steak fries
      at 15s order 3 fries
      at 20s order 4 fries
      at 21s order 5 salad
      """,
    """
      true time   agreed    late  table  event
        0:01.18                          * s1 leads term 1, with its clock right
        0:05.00  0:03.80   0.00s  1      ordered steak, fries
        0:05.00  0:03.80   0.00s  1      steak: start sear
        0:05.00  0:03.80   0.00s  1      fries: hold fry
        0:10.00  0:08.80   0.00s  2      ordered steak, fries
        0:10.00  0:08.80   0.00s  2      queued: begins in 0:25.00
        0:10.00  0:08.80   0.00s  2      steak: hold sear
        0:10.00  0:08.80   0.00s  2      fries: hold fry
        0:15.00  0:13.80   0.00s  3      ordered fries
        0:15.00  0:13.80   0.00s  3      fries: start fry
        0:20.00  0:18.80   0.00s  4      ordered fries
        0:20.00  0:18.80   0.00s  4      queued: begins in 1:35.00
        0:20.00  0:18.80   0.00s  4      fries: hold fry
        0:21.00  0:19.80   0.00s  5      ordered salad
        0:21.00  0:19.80   0.00s  5      salad: start toss
        0:25.98  0:24.80  -0.02s  5      salad: finish toss
        0:25.98  0:24.80  -0.02s  5      serve salad
        0:34.98  0:33.80  -0.02s  2      steak: start sear
        0:44.98  0:43.80  -0.02s  3      fries: finish fry
        0:44.98  0:43.80  -0.02s  3      serve fries
        0:54.98  0:53.80  -0.02s  1      fries: start fry
        1:04.98  1:03.80  -0.02s  1      steak: finish sear
        1:04.98  1:03.80  -0.02s  1      steak: start rest
        1:24.98  1:23.80   0.00s  1      fries: finish fry
        1:24.98  1:23.80   0.00s  1      steak: finish rest
        1:24.98  1:23.80   0.00s  1      serve steak, fries
        1:24.98  1:23.80   0.00s  2      fries: start fry
        1:34.98  1:33.80   0.00s  2      steak: finish sear
        1:34.98  1:33.80   0.00s  2      steak: start rest
        1:54.98  1:53.80   0.00s  2      fries: finish fry
        1:54.98  1:53.80   0.00s  2      steak: finish rest
        1:54.98  1:53.80   0.00s  2      serve steak, fries
        1:54.98  1:53.80  -0.02s  4      fries: start fry
        2:24.98  2:23.80   0.00s  4      fries: finish fry
        2:24.98  2:23.80   0.00s  4      serve fries

      34 prompts, late by 0.00s at the median, from -0.02s to 0.00s.
      Ended at 2:24.98, with agreed time at 2:23.80.

      """,
  )
}

test "a cancellation brings bookings forward" with scenarios {
  expect_timeline(
    """
      station fryer 1
      step fries fry 30s on fryer
      at 5s order 1 fries
      at 6s order 2 fries
      at 7s order 3 fries
      at 8s order 4 fries
      at 10s cancel 3
      at 20s cancel 1
      """,
    """
      true time   agreed    late  table  event
        0:01.18                          * s1 leads term 1, with its clock right
        0:05.00  0:03.80   0.00s  1      ordered fries
        0:05.00  0:03.80   0.00s  1      fries: start fry
        0:06.00  0:04.80   0.00s  2      ordered fries
        0:06.00  0:04.80   0.00s  2      queued: begins in 0:29.00
        0:06.00  0:04.80   0.00s  2      fries: hold fry
        0:07.00  0:05.80   0.00s  3      ordered fries
        0:07.00  0:05.80   0.00s  3      queued: begins in 0:58.00
        0:07.00  0:05.80   0.00s  3      fries: hold fry
        0:08.00  0:06.80   0.00s  4      ordered fries
        0:08.00  0:06.80   0.00s  4      queued: begins in 1:27.00
        0:08.00  0:06.80   0.00s  4      fries: hold fry
        0:10.00  0:08.80   0.00s  3      canceled fries
        0:10.00  0:08.80   0.00s  3      fries: drop fry
        0:10.00  0:08.80   0.00s  3      nothing to serve
        0:10.00  0:08.80   0.00s  4      queued: begins in 0:55.00
        0:20.00  0:18.80   0.00s  1      canceled fries
        0:20.00  0:18.80   0.00s  1      fries: drop fry
        0:20.00  0:18.80   0.00s  1      nothing to serve
        0:20.00  0:18.80   0.00s  2      fries: start fry
        0:20.00  0:18.80   0.00s  4      queued: begins in 0:30.00
        0:49.98  0:48.80  -0.02s  2      fries: finish fry
        0:49.98  0:48.80  -0.02s  2      serve fries
        0:49.98  0:48.80  -0.02s  4      fries: start fry
        1:19.98  1:18.80   0.00s  4      fries: finish fry
        1:19.98  1:18.80   0.00s  4      serve fries

      25 prompts, late by 0.00s at the median, from -0.02s to 0.00s.
      Ended at 1:19.98, with agreed time at 1:18.80.

      """,
  )
}

test "a pause that keeps a place leaves the queue waiting on it" with scenarios {
  expect_timeline(
    """
      station fryer 1
      step fries fry 30s on fryer
      at 5s order 1 fries
      at 6s order 2 fries
      at 10s pause 1
      at 12s order 3 fries
      at 50s resume 1
      at 90s pause 2
      """,
    """
      true time   agreed    late  table  event
        0:01.18                          * s1 leads term 1, with its clock right
        0:05.00  0:03.80   0.00s  1      ordered fries
        0:05.00  0:03.80   0.00s  1      fries: start fry
        0:06.00  0:04.80   0.00s  2      ordered fries
        0:06.00  0:04.80   0.00s  2      queued: begins in 0:29.00
        0:06.00  0:04.80   0.00s  2      fries: hold fry
        0:10.00  0:08.80   0.00s  1      paused fries
        0:10.00  0:08.80   0.00s  1      fries: pause fry
        0:10.00  0:08.80   0.00s  2      queued: waits on a pause
        0:12.00  0:10.80   0.00s  3      ordered fries
        0:12.00  0:10.80   0.00s  3      queued: waits on a pause
        0:12.00  0:10.80   0.00s  3      fries: hold fry
        0:50.00  0:48.80   0.00s  1      resumed fries
        0:50.00  0:48.80   0.00s  1      fries: resume fry
        0:50.00  0:48.80   0.00s  2      queued: begins in 0:25.00
        0:50.00  0:48.80   0.00s  3      queued: begins in 0:55.00
        1:14.98  1:13.80  -0.02s  1      fries: finish fry
        1:14.98  1:13.80  -0.02s  1      serve fries
        1:14.98  1:13.80  -0.02s  2      fries: start fry
        1:30.00  1:28.80   0.00s  2      paused fries
        1:30.00  1:28.80   0.00s  2      fries: pause fry
        1:30.00  1:28.80   0.00s  3      queued: waits on a pause

      21 prompts, late by 0.00s at the median, from -0.02s to 0.00s.
      Ended at 1:30.02, with agreed time at 1:28.80.
      Table 2 wasn't served.
      Table 3 wasn't served.

      """,
  )
}

test "a queued table can be paused, resumed and added to" with scenarios {
  expect_timeline(
    """
      station fryer 1
      step fries fry 30s on fryer
      step salad toss 5s
      at 5s order 1 fries
      at 6s order 2 fries salad
      at 7s order 3 fries
      at 10s pause 2 salad
      at 15s resume 2
      at 20s order 2 fries
      """,
    """
      true time   agreed    late  table  event
        0:01.18                          * s1 leads term 1, with its clock right
        0:05.00  0:03.80   0.00s  1      ordered fries
        0:05.00  0:03.80   0.00s  1      fries: start fry
        0:06.00  0:04.80   0.00s  2      ordered fries, salad
        0:06.00  0:04.80   0.00s  2      queued: begins in 0:29.00
        0:06.00  0:04.80   0.00s  2      fries: hold fry
        0:06.00  0:04.80   0.00s  2      salad: hold toss
        0:07.00  0:05.80   0.00s  3      ordered fries
        0:07.00  0:05.80   0.00s  3      queued: begins in 0:58.00
        0:07.00  0:05.80   0.00s  3      fries: hold fry
        0:10.00  0:08.80   0.00s  2      paused salad
        0:10.00  0:08.80   0.00s  2      queued: waits on a pause
        0:10.00  0:08.80   0.00s  3      queued: begins in 0:25.00
        0:15.00  0:13.80   0.00s  2      resumed fries, salad
        0:15.00  0:13.80   0.00s  2      queued: begins in 0:20.00
        0:15.00  0:13.80   0.00s  3      queued: begins in 0:50.00
        0:20.00  0:18.80   0.00s  2      ordered fries/2
        0:20.00  0:18.80   0.00s  2      fries/2: hold fry
        0:20.00  0:18.80   0.00s  3      queued: begins in 1:15.00
        0:34.98  0:33.80  -0.02s  1      fries: finish fry
        0:34.98  0:33.80  -0.02s  1      serve fries
        0:34.98  0:33.80  -0.02s  2      fries: start fry
        0:34.98  0:33.80  -0.02s  2      fries/2: wait fry for fryer
        1:04.98  1:03.80   0.00s  2      fries: finish fry
        1:04.98  1:03.80   0.00s  2      fries/2: start fry
        1:29.98  1:28.80   0.00s  2      salad: start toss
        1:34.98  1:33.80   0.00s  2      fries/2: finish fry
        1:34.98  1:33.80   0.00s  2      salad: finish toss
        1:34.98  1:33.80   0.00s  2      serve fries, salad, fries/2
        1:34.98  1:33.80  -0.02s  3      fries: start fry
        2:04.98  2:03.80   0.00s  3      fries: finish fry
        2:04.98  2:03.80   0.00s  3      serve fries

      31 prompts, late by 0.00s at the median, from -0.02s to 0.00s.
      Ended at 2:04.98, with agreed time at 2:03.80.

      """,
  )
}

test "pausing a table that has begun can make another wait" with scenarios {
  expect_timeline(
    """
      station fryer 1
      station grill 2
      step fries fry 30s on fryer
      step steak sear 60s on grill
      step steak rest 20s after sear
      at 5s order 1 steak fries
      at 6s order 2 steak fries
      at 40s pause 1 steak
      at 60s resume 1 steak
      """,
    """
      true time   agreed    late  table  event
        0:01.18                          * s1 leads term 1, with its clock right
        0:05.00  0:03.80   0.00s  1      ordered steak, fries
        0:05.00  0:03.80   0.00s  1      steak: start sear
        0:05.00  0:03.80   0.00s  1      fries: hold fry
        0:06.00  0:04.80   0.00s  2      ordered steak, fries
        0:06.00  0:04.80   0.00s  2      queued: begins in 0:29.00
        0:06.00  0:04.80   0.00s  2      steak: hold sear
        0:06.00  0:04.80   0.00s  2      fries: hold fry
        0:34.98  0:33.80  -0.02s  2      steak: start sear
        0:40.00  0:38.80   0.00s  1      paused steak
        0:40.00  0:38.80   0.00s  1      steak: pause sear
        1:00.00  0:58.80   0.00s  1      resumed steak
        1:00.00  0:58.80   0.00s  1      steak: resume sear
        1:14.98  1:13.80  -0.02s  1      fries: start fry
        1:24.98  1:23.80  -0.02s  1      steak: finish sear
        1:24.98  1:23.80  -0.02s  1      steak: start rest
        1:24.98  1:23.80   0.00s  2      fries: wait fry for fryer
        1:34.98  1:33.80   0.00s  2      steak: finish sear
        1:34.98  1:33.80   0.00s  2      steak: hold rest
        1:44.98  1:43.80   0.00s  1      fries: finish fry
        1:44.98  1:43.80   0.00s  1      steak: finish rest
        1:44.98  1:43.80   0.00s  1      serve steak, fries
        1:44.98  1:43.80   0.00s  2      fries: start fry
        1:54.98  1:53.80   0.00s  2      steak: start rest
        2:14.98  2:13.80   0.00s  2      fries: finish fry
        2:14.98  2:13.80   0.00s  2      steak: finish rest
        2:14.98  2:13.80   0.00s  2      serve steak, fries

      26 prompts, late by 0.00s at the median, from -0.02s to 0.00s.
      Ended at 2:14.98, with agreed time at 2:13.80.

      """,
  )
}
