// What the command prints when servers fail, or their clocks are wrong.
import server/scenarios { CommandResult, run_command }
import /src/main { with_tool }

test "a failover is in the timeline, and makes the running timer late" with scenarios {
  input = """
    delay 10ms 10ms
    step egg boil 6s
    step toast grill 2s
    at 0s skew s1 -3h
    at 0s drift s2 -1.5%
    at 0s crash leader
    at 3s order 7 egg toast
    at 4s crash leader for 2s
    """
  with_tool(() => {
    expect run_command("-", input: input) == CommandResult {
      stdout: """
        true time   agreed    late  table  event
          0:00.00                          * s1's clock is set back 3h0m0s
          0:00.00                          * s2's clock runs 1.5% slow
          0:00.00                          * a fault is meant for the leader, but there's none
          0:01.24                          * s1 leads term 1, with its clock 3h0m0s behind
          0:03.03  0:01.70  +0.03s  7      ordered egg, toast
          0:03.03  0:01.70  +0.03s  7      egg: start boil
          0:03.03  0:01.70  +0.03s  7      toast: hold grill
          0:04.00                          * s1 crashes
          0:05.66                          * s3 leads term 2, with its clock right
          0:06.00                          * s1 restarts
          0:08.66  0:05.70  +1.63s  7      toast: start grill
          0:10.66  0:07.70  +1.63s  7      egg: finish boil
          0:10.66  0:07.70   0.00s  7      toast: finish grill
          0:10.66  0:07.70   0.00s  7      serve egg, toast

        7 prompts, late by +0.03s at the median, from 0.00s to +1.63s.
        Ended at 0:10.76, with agreed time at 0:07.80.

        """,
    }
  })
}

const lone_egg = "servers 1\nstep egg boil 60s\nat 5s order 1 egg"

test "an outage of 100 years is accepted, and a run whose work is done doesn't wait for it"
    with scenarios {
  with_tool(() => {
    expect run_command("-", input: "{lone_egg}\nat 70s crash s1 for 100y\n") == CommandResult {
      stdout: """
        true time   agreed    late  table  event
          0:01.18                          * s1 leads term 1, with its clock right
          0:05.00  0:03.80   0.00s  1      ordered egg
          0:05.00  0:03.80   0.00s  1      egg: start boil
          1:04.98  1:03.80  -0.02s  1      egg: finish boil
          1:04.98  1:03.80  -0.02s  1      serve egg
          1:10.00                          * s1 crashes

        4 prompts, late by 0.00s at the median, from -0.02s to 0.00s.
        Ended at 1:10.00, with agreed time at 1:08.80.

        """,
    }
  })
}

test "a lone server goes by its own clock" with scenarios {
  with_tool(() => {
    expect run_command("-", input: "{lone_egg}\nat 4s drift s1 +100%\n") == CommandResult {
      stdout: """
        true time   agreed     late  table  event
          0:01.18                           * s1 leads term 1, with its clock right
          0:04.00                           * s1's clock runs 100% fast
          0:05.00  0:04.80    0.00s  1      ordered egg
          0:05.00  0:04.80    0.00s  1      egg: start boil
          0:35.00  1:04.80  -30.00s  1      egg: finish boil
          0:35.00  1:04.80  -30.00s  1      serve egg

        4 prompts, late by 0.00s at the median, from -30.00s to 0.00s.
        Ended at 0:35.00, with agreed time at 1:04.80.

        """,
    }
  })
}
