# Notes

## Rules that must always hold
1. Agreed time never runs backward.
2. Each timer expires at most once, however often servers crash and replay their logs.
3. When a cancellation races an expiry, whichever is first in the log wins, and the other never
   happens.
4. Every server tells the kitchen the same things in the same order, bookings included, from the log
   alone.
5. No step starts before the steps it depends on have finished.
6. A wrong time of day never takes food off early: setting a server's clock, or electing a leader
   whose clock is hours out, doesn't move agreed time by that much.
7. A table's dishes finish together, unless someone pauses one or orders it too late, or one of its
   steps has to wait for a place at a station.
8. While a majority of the servers are up and in touch, and one of them has a good clock, the
   kitchen gets a leader and its timers go on, so long as round trips take less than about 1s. A
   slower network may elect nobody, above all if a clock is fast.
9. While a majority with good clocks are up and in touch, the cooking keeps their pace, however long
   one of them was away. No other clock sets it.
10. No station ever has more steps on it than it has places, through any pause, cancellation, crash
    or replay.
11. So long as staff don't pause, cancel or add to any table that has begun, every table cooks, once
    it begins, exactly as it would alone. Its steps then wait only for its own dishes.
12. A rush never makes its own table begin later than it was booked to.
13. A rush is never lost or carried out twice, through any crash or replay.

## Other rules

### Steps and tables
- A step starts at the last moment that doesn't delay its table. One that could start sooner is
  announced as held just once. Cooks are unlimited, and so are steps that name no station.
- An order for a table that's still cooking joins it, and steps that haven't started wait for it.
  Once a table has been served, its next order begins afresh.
- A pause holds any other step of the table that would get ahead of the paused dish. Pausing or
  resuming twice changes nothing, and a table's pause doesn't cover dishes that are ordered later.
- A pause, resume or cancellation is refused if the table has no open order, has no such dish, or
  the dish is already finished or canceled. One for a whole table is answered with just its
  unfinished dishes.
- After a moment's answer or finishes, tables' prompts come oldest first, and a table's `queued`
  comes before its holds. A table's age is from the order that opened it, even if it's rushed.

### Stations and the queue
- Due steps get places by table, oldest first, and then in the order of dishes and steps. A freed
  place can be taken at the same moment.
- A step's wait for a place is announced once, and it's never announced as held afterward. Its
  table's other due steps still start.
- A table has begun from when one of its steps starts, even if that step is dropped. Until then, its
  plan is how it would cook alone, with any waits for its own dishes.
- After each request the kitchen looks ahead, supposing that no more will come, and so that no pause
  ends. Tables that have begun come first. Then each queued table in turn, rushed or not, is booked
  for the earliest moment from which its whole plan fits in the places that are left.
- A table that waits on a pause holds up nobody. That's announced once, even if the reason changes,
  and a paused dish that's canceled no longer counts.

### Clocks
- A leader with a bad clock is corrected, and usually stays leader. The half second that it was out
  by then isn't won back. Each change of drift can cost up to about 4s, even under a good leader,
  since a clock that has been mended is still remembered as up to 2s ahead or 3s behind.
- A clock at under a sixth of the leader's rate has no say in the pace.
- A clock that's set forward by 80ms or less looks like time passing, and is treated as drift.
- Time that passes while a leader has all the uncommitted entries that it may is lost. That counts
  against what it had gained, so a fast one isn't held back for it twice.
- Delays that vary by more than 0.4s may lose agreed time. On three servers, `delay 2ms 800ms` loses
  under 0.1%, or 1% if the leader runs at half speed. `delay 2ms 1s` loses 0.6%, or 4%.

### Elections and outages
- Elections time out after 1s to 2s, so the first leader comes about then.
- A leader takes no requests once its time has stood still for a second of a follower's, so that it
  falls silent and is replaced.
- A server whose clock has stopped stands for election when one that's behind it nudges it, so that
  failover can take two elections and about 10s, or longer if packets are lost.
- A crash keeps a server's log, term, vote, last checkpoint and count of restarts. Disks never fail.
- All that a returning server missed comes in one packet, which is no slower for being large. It
  only needs more than two round trips, from when it hears the leader, if packets are lost.

### The simulator
- Requests come from one terminal, which sends one at a time and repeats it until it's answered. So
  they're carried out in the order that they were made.
- The cooks' screen is wired to every server, and isn't on the simulated network. A prompt is shown
  when the first server applies its entry.
- A fault that's meant for the leader does nothing if there's none, and the timeline says so.
- A run ends when every line has been played, every request is answered and no timer is counting
  down, even if a table is left paused. Servers that are behind then get up to 10s to catch up.
- A run gives up after 5 minutes without progress, counted from the end of the scenario's last
  outage that has an end. At 240h, it blames the servers if they had made no progress for the last 5
  minutes, as in an outage of 100 years, and otherwise names the limit.
- Of an even number of prompts, the summary's median is the later of the middle two.
