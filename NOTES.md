# Notes

## Rules that must always hold
1. Agreed time never runs backward.
2. Each timer expires at most once, however often servers crash and replay their logs.
3. When a cancellation races an expiry, whichever is first in the log wins, and the other never
   happens.
4. Every server tells the kitchen the same things in the same order, bookings included, from the log
   alone.
5. No step starts before the steps it depends on have finished.
6. A wrong time of day never takes food off early: setting a server's clock, or electing a leader
   whose clock is hours out, doesn't move agreed time by that much.
7. A table's dishes finish together, unless someone pauses one or orders it too late, or one of its
   steps has to wait for a place at a station.
8. While a majority of the servers are up and in touch, and one of them has a good clock, the
   kitchen gets a leader and its timers go on, so long as round trips take less than about 1s. A
   slower network may elect nobody, above all if a clock is fast.
9. While a majority with good clocks are up and in touch, the cooking keeps their pace, however long
   one of them was away. No other clock sets it.
10. No station ever has more steps on it than it has places, through any pause, cancellation, crash
    or replay.
11. So long as staff don't pause, cancel or add to any table that has begun, every table cooks, once
    it begins, exactly as it would alone. Its steps then wait only for its own dishes.
12. A rush never makes its own table begin later than it was booked to.
13. A rush is never lost or carried out twice, through any crash or replay.

## Other rules
- Time without a leader isn't made up afterward. Agreed time stands still until a new leader counts
  again, so a failover makes running timers late.
- A server that returns is up to date within two round trips of hearing from the leader, unless
  packets are lost. All that it missed comes in one packet, which is no slower for being large.
- A new leader may count the lap in which it was elected, which is at most 100ms.
- Lateness is in true time, and each prompt is measured from its own cause, so one failover isn't
  charged to every later prompt. The cause of a prompt may be another table's request.
- Pauses and cancellations act on a dish or a whole table, and never on a single step.
- A leader with a bad clock is corrected, and usually stays leader. That begins once it's half a
  second out, and the half second isn't won back. Each change of drift can cost up to about 4s,
  even under a good leader, since a clock that has been mended is still remembered as up to 2s ahead
  or 3s behind.
- Time that a leader loses while it waits for commits counts against what it had gained, so a fast
  one isn't held back for it twice.
- A majority of bad clocks that are all fast, or all slow, overrule a good leader, since nobody can
  tell that from a bad leader. A clock at under a sixth of the leader's rate has no say.
- A leader takes no requests once its time has stood still for a second of a follower's, so that it
  falls silent and is replaced.
- A clock that's set forward by 80ms or less looks like time passing, and is treated as drift.
- Each server is set up with the network's shortest round trip. A leader may have ten entries
  uncommitted, and one more for each 100ms of that. Time that passes while it has so many is lost.
- A slow commit can end a step up to 1.1s early for each time that it's started or resumed, with or
  without drift. On the default network it's usually under 0.2s. If all that a step has left fits in
  the uncommitted entries, it can end as soon as it starts.
- A step starts at the last moment that doesn't delay its table. One that could start sooner is
  announced as held, once. Cooks are unlimited, and so are steps that name no station.
- A step takes one place at its station from its start until it finishes or is dropped, and keeps it
  while paused. A freed place can be taken at the same moment.
- Due steps get places by table, oldest first, and then in the order of dishes and steps. A table's
  age is from the order that opened it.
- A due step whose station is full waits. That's announced once, and it's never announced as held
  afterward. Its table's other due steps start, and any that would get ahead of it are held.
- A table is queued until one of its steps starts, and has begun from then on, even if that step is
  dropped. Its plan is how it would cook alone, with any waits for its own dishes.
- After each request the kitchen looks ahead, supposing that no more will come, and so that no pause
  ends. Tables that have begun come first. Then each queued table is booked for the earliest moment
  from which its whole plan fits in the places that are left. Rushed tables are booked first, in the
  order of their rushes, and then the others, oldest first.
- A rushed table begins at once only if its whole plan fits, and not just its first steps. That also
  holds after an earlier pause, cancellation or added dish, even if that pause is still on.
- A second rush never puts off the first, even if the second table has free places now.
- A rush changes no table's age, and ends no pause. Rushing a queued table again gets the same
  answer and changes nothing.
- A rush lasts while its table is queued, through any pause, and covers dishes that are added. Once
  the table is served or wholly canceled, its next order isn't rushed.
- A rush is refused if the table has no open order, or has begun, even if it was rushed before.
- A queued table has no booking, and holds up nobody, while it has a paused dish that isn't canceled
  or a pause elsewhere leaves it too few places.
- A booking is announced when it's made or changed, unless it's for now. So is the lack of one, but
  not a change in the reason for that.
- After a moment's answer or finishes, tables' prompts come oldest first, and a table's `queued`
  comes before its holds.
- An order for a table that's still cooking joins it, and steps that haven't started wait for it.
  It's too late if the table has begun, and one of its dishes takes longer than the table has left.
  Once a table has been served, its next order begins afresh.
- A pause stops a dish's timers, and holds any other step that would get ahead of it. Steps that are
  already running go on. Pausing or resuming twice changes nothing, and a table's pause doesn't
  cover dishes that are ordered later.
- Canceling a whole table ends with `nothing to serve`, even if some dishes are cooked. Its answer
  names only the unfinished ones. Canceling a dish by name leaves the rest to be served.
- A pause, resume or cancellation is refused if the table has no open order, has no such dish, or
  the dish is already finished or canceled.
- Requests come from one terminal, which sends one at a time and repeats it until it's answered. So
  they're carried out once each, in the order that they were made.
- The cooks' screen is wired to every server, and isn't on the simulated network. A prompt is shown
  when the first server applies its entry.
- A crash keeps a server's log, term, vote, last checkpoint and count of restarts. Disks never fail.
- A fault that's meant for the leader does nothing if there's none, and the timeline says so.
- Elections time out after 1s to 2s, so the first leader comes about then.
- Delays that vary by more than 0.4s may lose agreed time. On three servers, `delay 2ms 800ms` loses
  under 0.1%, or 1% if the leader runs at half speed. `delay 2ms 1s` loses 0.6%, or 4%.
- A server whose clock has stopped stands for election when one that's behind it nudges it, so that
  failover can take two elections and about 10s, or longer if packets are lost.
- Of an even number of prompts, the summary's median is the later of the middle two.
- A run ends when every line has been played, every request is answered and no timer is counting
  down, even if a table is left paused. Servers that are behind then get up to 10s to catch up. It
  gives up after 5 minutes without progress, counted from the end of the scenario's last outage that
  has an end.
- A run that gives up at 240h blames the servers if they had made no progress for the last 5 minutes,
  as in an outage of 100 years. Otherwise it names the limit.
