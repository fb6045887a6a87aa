# Notes

## Open questions
- **Should a plan ever leave the fleet out of position?** The spec says to keep it in position, so
  that's a hard rule, and there are no ferry flights or one-way cancellations. A plane that's out
  for the day at an airport where none of its type is due overnight therefore has no plan.
- **How much worse is a cancellation than a delay?** The spec gives no weights. By default a
  canceled passenger counts as 300 minutes of delay, and the controller can change that.
- **May planes of different types trade?** Crews aren't in the input, so they may not.

## Rules that must always hold
1. Every flight is flown exactly once, or is explicitly canceled as part of a round trip.
2. A flight that has departed never changes.
3. Each aircraft leaves from where it last landed, after its full turnaround time.
4. Nothing takes off or lands during a curfew.
5. No aircraft misses its maintenance.
6. No flight leaves early, in the past, on a plane that's still grounded, or on a plane of the
   wrong type or with too few seats.
7. Tonight, every airport has as many aircraft of each type as the schedule would have left there.
