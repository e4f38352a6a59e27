# Reviews

## 2027-01-09, of daa9626

One bug was found. Each input below is a scenario for `tmp/main -`, with the default seed.

### Bug: after a server's long outage, a healthy majority's timers stop for minutes

    step steak sear 4m
    at 1m crash s3 for 12h
    at 12h order 7 steak
    at 12h1m5s crash leader

**The right answer:** the steak comes off about 2s late. From 12:01:00 on, a majority are always up
and in touch, with good clocks. So their timers go on (NOTES.md, rule 8), and README.md says that
agreed time keeps their pace, and that a failover makes timers "a second or two late". It's 1.65s
late if s3 was down for just the last minute.

**What it did:** s2 leads from 12:01:06.94, yet `finish sear` is +47.69s late. Seeds 1 to 10 all give
47s or 48s. No failover is needed: with `at 12h1m crash s2` as the last line, s1 leads throughout,
and it's +50.59s. `isolate s3` does the same as `crash s3`. An outage of 1h costs about 3s.

It's worse on a slower network, or after a longer outage:

    delay 20ms 100ms
    step steak sear 4m
    at 1m crash s3 for 12h
    at 12h order 7 steak
    at 12h2m crash leader

s2 leads from 12:02:01.75, but the steak never comes off. The run prints `Gave up at 12:07:00.00`,
`Table 7 wasn't served.` and `the servers stopped making progress`, and exits with 1, on each of
seeds 1 to 10. Add a line that does nothing, `at 13h skew s1 0s`, and it exits with 0, having served
the 4-minute steak +449.53s late. On the default network, the first input gives up too if each `12h`
is `96h`.

### For the owner to decide

These follow README.md or NOTES.md, but could hurt a user. Inputs 1 to 5 begin with these lines:

    station grill 1
    step steak sear 4m on grill
    step salad toss 1m
    step pie bake 6m
    step ribs prep 3m
    step ribs char 10m on grill after prep

1. **A rushed steak can wait while the grill stands empty** (NOTES.md, open question 1). Try
   `at 5s order 1 ribs`, `at 10s order 2 steak` and `at 20s rush 2`. The grill is free until 3:05,
   and the ticket says to begin at once. The answer is `rushed steak`, but it starts at 13:05, as it
   would have anyway. Beginning at once would have made the ribs wait 75s between their steps.
2. **A steak that's sent back can't be rushed while its table has anything cooking,** though a
   returned steak is the ticket's own example. Try `at 5s order 1 steak`, `at 6s order 2 pie`,
   `at 10s order 2 steak` and `at 15s rush 2`. The rush is refused, as the ticket asks, and the steak
   is served two minutes after the pie is done.
3. **Ordering a salad first gets a table past the whole queue, even a rushed table.** Try
   `at 5s order 1 steak`, `at 10s order 2 steak`, `at 15s rush 2`, `at 20s order 3 salad` and
   `at 25s order 3 steak`. Table 3 has begun, so it gets the grill first, and rushed table 2 is put
   off from 4:05 to 8:05.
4. **A second rush can gain nothing, though a place is free** (NOTES.md, open question 2). With
   `station grill 2`, try `at 5s order 1 steak`, `at 10s order 2 steak steak`, `at 20s order 3 steak`,
   `at 30s rush 2` and `at 40s rush 3`. One place is free until 4:05, and table 3 starts at 8:05.
5. **A prompt that's on time can be reported as minutes late, if another table's request caused it.**
   Try `at 5s order 1 steak`, `at 10s order 2 steak`, `at 1m pause 1`, `at 2m crash s1 for 10m`,
   `at 2m crash s2 for 10m` and `at 30m cancel 1`. Table 2 starts 0.02s after the cancellation that
   frees the grill, and is reported as +600.20s late, in the summary too. A booking that a rush moves
   is charged for an old failover in the same way. That's README.md's formula, but NOTES.md says
   that each prompt is measured from its own cause.
6. **With one of three servers down, one bad clock takes food off early.** With `step egg boil 60s`,
   `at 3s crash s3`, `at 4s drift leader +100%` and `at 5s order 1 egg`, it comes off after 30s. An
   earlier ticket allowed this.
7. **A very slow network overcooks food.** With `delay 900ms 1s`, that egg boils for 118s, with no
   faults at all.
8. **A table with thousands of dishes is slow to simulate,** which README.md doesn't say. A salad a
   minute for 48h takes about 50s if they're all for one table that never closes, and 2s if each has
   its own. One order of 900 dishes takes about 7s, and one of 3,000 about 80s.

### What else was tried, and was right

- 12,000 random kitchens with stations, orders, rushes, pauses, resumes and cancellations, many at
  the same moment. A separate model, written from the tickets and NOTES.md, gave the same prompts at
  the same agreed times. No rush put off its own table.
- 4,000 runs of 1 to 9 servers, with short crashes and isolations, skews, loss, duplicates, delays of
  up to 0.7s and `--chaos`. All ended with 0, answered each request once, and kept time in order.
- 4,000 runs in which a minority's clocks drift, which all kept to README.md's 1% and 5s. 6,000 with
  just one good clock in a majority, which all served their food.
- The edges of 240h, huge delays, skews and outages, names that are keywords, control characters and
  wide text, CR LF, an empty file, a link, a folder, a full disk, and its own output as input.
- 500 tables that order at once and are all rushed (5s), a dish of 2,000 steps, a station with 1,000
  places, and a table left paused through a service of 233h.

## 2027-01-09, of d4320ed

This review looked where the one above didn't, and found one more bug. The code is the same, so that
one's bug still stands. Inputs are again for `tmp/main -`, with the default seed.

### Bug: on an uneven network, one fast leader takes food off minutes early

    delay 2ms 500ms
    step lamb roast 1h
    at 30s drift leader +100%
    at 40s order 1 lamb

**The right answer:** the lamb roasts for an hour, give or take a few seconds. The other two servers
are up throughout with good clocks, and no packet is lost. So no other clock sets the pace (NOTES.md,
rule 9), and README.md says that agreed time keeps theirs, "whoever leads". The network can keep up:
without the `drift` line, the lamb is 0.02s early. README.md's figure of 1% is only for the default
network, but the rule isn't. NOTES.md warns that round trips of over 0.8s, which some of these are,
may lose agreed time, but not that they may gain it.

**What it did:** s3 leads throughout, `finish roast` is shown at 56:08.71, or -271.86s late, and the
exit code is 0. Seeds 1 to 10 are 231s to 294s early. The error grows with the step's length, and
`servers 4` and `servers 9` do it too.

| Longest delay | The leader's drift | How early, on seeds 1 to 10 |
|-|-|-|
| 400ms | +100% | under 1s |
| 450ms | +100% | 61s to 80s |
| 800ms | +100% | 818s to 869s, and a 4-minute step is 50s to 62s early |
| 1s | +30% | 42s to 82s |

A slow leader errs less, the other way. At 800ms and -50%, the lamb is 33s late, and it's under 1s
late with no drift.

### For the owner to decide

These follow README.md or NOTES.md, but could hurt a user. Inputs 1 to 4 begin with these lines:

    station grill 1
    step chop sear 4m on grill
    step pie bake 30m
    step ribs prep 3m
    step ribs char 10m on grill after prep
    step brisket smoke 1h on grill

1. **A pause of one second can cost a table an hour.** Try `at 5s order 1 ribs`,
   `at 10s order 2 brisket`, `at 2m pause 1` and `at 2m1s resume 1`. The queue supposes that the pause
   never ends, so the brisket takes the grill at once. The prepared ribs wait from 3:06 to 1:02:00.
2. **Ordering dessert just before the main course is ready holds the main course back.** Try
   `at 5s order 1 chop` and `at 4m order 1 pie`. The chop is done at 4:05, and is served at 34:00.
3. **Canceling a whole table can tell the cooks to serve it.** Try `at 5s order 1 chop chop` and
   `at 6m cancel 1`. The answer is `canceled chop/2`, and then comes `serve chop`. The first chop is
   cooked, so it can't be canceled by name either.
4. **A forgotten pause leaves other tables unserved, with exit code 0.** Try `at 5s order 1 chop`,
   `at 10s order 2 chop` and `at 1m pause 1`. The summary does name both tables.
5. **With one of three servers down, one slow clock overcooks food.** With `step egg boil 60s`,
   `at 3s crash s3`, `at 4s drift leader -90%` and `at 5s order 1 egg`, it boils for 10 minutes.
6. **A very slow clock can win election after election, though the other server's is good.** Try
   `servers 2`, `delay 300ms 400ms`, `step egg boil 60s`, `at 15s drift leader -95%` and
   `at 20s order 1 egg`. There are 100 elections, and the egg boils for 28 minutes, where the bad
   clock alone would take 20. With the clock stopped altogether, a good leader takes over.
7. **Each restart of a follower lets a fast leader gain over half a second.** Take the bug's input
   without its `delay` line, and add `at 1m crash s2 for 0s`, and so on for each minute up to 59. The
   lamb is 40s early, though a majority with good clocks are up for all but about a second.
8. **A failover can cost far more than README.md's "a second or two".** With three servers and one
   `crash leader`, over 200 seeds, a step was up to 3s late on the default network, 14s late with
   `loss 20%`, and 22s late with `delay 400ms 400ms`, where the median was 7s.

### What else was tried, and was right

- The tickets' promises that old scenarios print the same, against builds from before each ticket:
  2,000 random runs with no rush, 2,000 with no stations, and 2,000 with one server. All had random
  faults, and each printed the same timeline, with the same exit code.
- A leader's drift from -100% to +100% over an hour, on 3, 4 and 9 servers, with delays of up to
  0.4s, 10% loss, or every packet doubled. All were within 5s. So was a clock that's set every second.
- 3,000 runs in which a minority drift, crash and are cut off, on slow and lossy networks. None was
  more than 1.3s early. 6,000 with one good clock in a bare majority, on such networks, all served.
- Nine servers for 239h, with all up or four down (under 30s and 1.8 GB), a week's service with and
  without `--chaos 1m` (10s), a banquet of 450 dishes, and 120 tables queued behind one pause.
- The extremes of `--chaos` and `--seed`, tiny drifts and skews, and README.md's sample output.
