// These tests run the real main on a simulated machine, for its input and its exit codes. Those of
// the timelines that it prints are in timelines/, by subject.
import server/scenarios { CommandResult, run_command }

pub fn with_tool(scene: fn()) {
  scenarios.run(main, autostart: false, files: [("empty", "")], scene)
}

// Expects the run to succeed, and to print just this.
pub fn expect_run(args: Str, scenario: Str, stdout: Str) {
  with_tool(() => {
    expect run_command(args, input: scenario) == CommandResult { stdout }
  })
}

// Runs the scenario on one server, with no delays.
pub fn expect_timeline(scenario: Str, stdout: Str) {
  expect_run("-", "servers 1\ndelay 0ms 0ms\n{scenario}", stdout)
}

test "an empty scenario has no prompts" with scenarios {
  with_tool(() => {
    expect run_command("empty").stdout
      .ends_with("No prompts.\nEnded at 0:00.00, with agreed time at 0:00.00.\n")
  })
}

test "bad input exits with 2" with scenarios {
  with_tool(() => {
    expect run_command("x")
      == CommandResult { exit_code: 2, stderr: "kitchen: \"x\": no such file or folder\n" }
    expect run_command("-", input: "\nat 0s order 7")
      == CommandResult { exit_code: 2, stderr: "kitchen: line 2: expected order TABLE DISH...\n" }
    expect run_command("empty --seed -1").exit_code == 2
    expect run_command("empty --chaos 0s").exit_code == 2
  })
}

test "too many servers, too long a step and too late a line are refused" with scenarios {
  (input, message) = each(
    (
      "servers 10\nstep egg boil 60s\nat 5s order 1 egg\n",
      "line 1: expected a number of servers from 1 to 9, but found `10`",
    ),
    (
      "servers 3\nstep egg boil 30d\n",
      "line 2: expected a time such as 0s, 250ms or 4m30s, up to 240h, but found `30d`",
    ),
    (
      "servers 3\nstep egg boil 60s\nat 240h0m1s order 1 egg\n",
      "line 3: expected a time such as 0s, 250ms or 4m30s, up to 240h, but found `240h0m1s`",
    ),
  )
  with_tool(() => {
    expect run_command("-", input: input)
      == CommandResult { exit_code: 2, stderr: "kitchen: {message}\n" }
  })
}

test "a step can't come before one that it needs" with scenarios {
  input = "step steak rest 3m after sear\nstep steak sear 4m\nat 5s order 1 steak\n"
  with_tool(() => {
    expect run_command("-", input: input) == CommandResult {
      exit_code: 2,
      stderr: "kitchen: line 1: expected an earlier step of steak, but found `sear`\n",
    }
  })
}

test "nine servers and a step of 240h are accepted" with scenarios {
  with_tool(() => {
    expect run_command("-", input: "servers 9\nstep ham cure 240h\n") == CommandResult {
      stdout: """
        true time  agreed  late  table  event

        No prompts.
        Ended at 0:00.00, with agreed time at 0:00.00.

        """,
    }
  })
}

test "a rush names one table and no dish" with scenarios {
  input = """
    station grill 1
    step steak sear 4m on grill
    at 5s order 1 steak
    at 6s rush 1
    at 7s {each("rush 1 steak", "rush", "rush 1 2")}
    """
  with_tool(() => {
    expect run_command("-", input: input)
      == CommandResult { exit_code: 2, stderr: "kitchen: line 5: expected rush TABLE\n" }
  })
}

test "a cluster that loses its majority for good exits with 1, and says what's undone"
    with scenarios {
  input = "step egg boil 6s\nat 3s order 7 egg\nat 4s crash s1\nat 4s isolate s2\nat 5s cancel 7"
  with_tool(() => {
    outcome = run_command("-", input: input)
    expect outcome.exit_code == 1
      and outcome.stderr == "kitchen: the servers stopped making progress\n"
    expect outcome.stdout.contains("Gave up at 5:05.00")
    expect outcome.stdout.ends_with("Table 7 wasn't served.\n1 request got no answer.\n")
  })
}

test "a run that gives up still prints its whole timeline" with scenarios {
  input = """
    step egg boil 60s
    at 0s crash leader
    at 5s order 1 egg
    at 10s crash s1
    at 10s isolate s2
    at 20s cancel 1
    """
  with_tool(() => {
    expect run_command("-", input: input) == CommandResult {
      exit_code: 1,
      stdout: """
        true time   agreed    late  table  event
          0:00.00                          * a fault is meant for the leader, but there's none
          0:01.20                          * s1 leads term 1, with its clock right
          0:05.02  0:03.80  +0.02s  1      ordered egg
          0:05.02  0:03.80  +0.02s  1      egg: start boil
          0:10.00                          * s1 crashes
          0:10.00                          * s2 is cut off

        2 prompts, late by +0.02s at the median, from +0.02s to +0.02s.
        Gave up at 5:20.00, with agreed time at 0:08.80.
        Table 1 wasn't served.
        1 request got no answer.

        """,
      stderr: "kitchen: the servers stopped making progress\n",
    }
  })
}
