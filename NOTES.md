# Notes

## Open questions about the spec
- **Should time without a leader be made up afterward?** Here it isn't. Agreed time stands still
  until a new leader counts again, so a failover makes running timers late. Making it up would mean
  trusting a clock, and could end a step that the cooks had only just been told to start.
- **What is a prompt late against?** Here it's true time, which only the simulator knows, and each
  prompt is measured from its own cause, so one failover isn't charged to every later prompt.
- **What do pauses and cancellations act on?** Here it's a dish or a whole table. A single step
  can't be canceled, since the steps that depend on it could then never start.

## Rules that must always hold
1. Agreed time never runs backward.
2. Each timer expires at most once, however often servers crash and replay their logs.
3. When a cancellation races an expiry, whichever is first in the log wins, and the other never
   happens.
4. Every server tells the kitchen the same things in the same order.
5. No step starts before the steps it depends on have finished.
6. A wrong clock never takes food off early: setting a server's clock, or electing a leader whose
   clock is hours out, doesn't move agreed time by that much.
7. A table's dishes finish together, unless someone pauses one or orders it too late.
