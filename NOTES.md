# Notes

## Open questions about the spec
1. **What if a collection settles, and the bank returns it later?** "A returned collection never
   moves that date" could mean that the return leaves the date where the settlement put it, or
   that the collection stops counting. We chose the second: the lapse date goes back to what it
   would be without that collection. The first would keep a mandate alive on money that the
   customer took back.
2. **Can a settlement bring a lapsed mandate back?** We say no. A collection that was already under
   way can still be recorded as settled or returned, but the mandate stays lapsed. That holds even
   if the settlement is dated before the lapse and was only reported late, so record the bank's
   reports before the nightly run.
3. **Is the lapse date itself too late?** We say yes. The last day to submit or settle a collection
   that keeps the mandate alive is the day before.
4. **May a collection be recorded after the fact?** We say yes, and judge it by its own date, as long
   as the mandate hasn't been marked as lapsed or cancelled. That's how an old mandate's past
   collections are loaded, and how a job that runs after midnight records the day before.

## Rules that must always hold
1. A change that I was told is recorded survives any crash or power loss. After one, the register
   is what the changes up to some point made it, with no gap and no half of a batch.
2. A mandate's lapse date is 36 calendar months after its latest settled collection, or after
   signing if it has none, with the day clamped to the end of the month.
3. A returned collection never keeps a mandate alive.
4. A lapsed or cancelled mandate never accepts a new collection, and never becomes active again.
5. The nightly run marks every mandate whose lapse date has come, and none before its time.
6. A change that's refused changes nothing, and running a job again records nothing twice.
7. An auditor sees every change to a mandate, in the order in which it was recorded.
