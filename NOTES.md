# Notes

## Open questions
There are none.

## Rules that must always hold
1. Every flight is flown exactly once, or is explicitly canceled.
2. A flight that has departed never changes.
3. Each aircraft leaves from where it last landed, after its full turnaround time.
4. Nothing takes off or lands during a curfew.
5. Every plan keeps what's left of every appointment that starts less than 12 hours after
   `day_ends`. A later one changes no plan, and is always named in the report. No plan is printed
   for a file whose departed flights show that a plane missed any of its maintenance.
6. No flight leaves early, in the past, on a plane that's still grounded, or on a plane with too few
   seats. It's only ever flown by a plane of its own type or of that type's family.
7. Exit 0 means that tonight, every airport has as many aircraft of each type as the schedule would
   have left there. Otherwise a plan names every shortage exactly, and lacks no more planes of a
   type than it leaves grounded ones standing.
8. Every ferry is on a listed route, and is printed. It keeps rules 3 to 5, takes its route's
   minutes and lands by `day_ends`. It doesn't leave in the past, before its route's `earliest`, or
   on a plane that's still grounded.
9. There's a plan whenever every plane that isn't grounded can keep the rules on its own flights,
   and each grounded one keeps its maintenance by standing still.
10. No wasteful plan, as README.md defines it, is ever printed. Leaving those out never loses a file
    its plan, or makes its first plan worse: that lacks no more planes and, if it lacks as many,
    scores no more.
11. If a file with `families` is accepted, its first plan is no worse, in that same sense, than the
    one that it would get without them.
12. No plan is printed for a file in which a flight left 12 hours or more early.
13. Plans are printed in order of score, then of canceled flights, and then of delays, swaps and
    ferries.
14. A file gets the same plans however fast the machine is. Rules 9 to 11 hold even if its search
    reaches the limit on work.

## Other rules
SPEC.md and README.md give the rest.

### The file
- A file that contradicts itself is refused: an unknown field or name, a repeated name, an aircraft
  whose flights don't connect, or a flight still to leave that's due in after `day_ends` or has more
  passengers than its aircraft has seats. A scheduled turnaround that's too short, or a flight
  that's scheduled in a curfew, isn't refused, and the plans mend it.
- Passengers and seats go up to 100,000, weights to 1,000,000, a turnaround to 24 hours, and a
  time's day from -9 to +9.
- An aircraft with no `seats` can carry any flight of its type.
- A family of one type changes nothing, if the file is accepted.
- A plane that's grounded while in the air is grounded where it lands.

### What a plan may do
- Other planes that are running late are recovered too, and their delays count in each plan's
  impact. If any plane can't keep the rules, there's no plan, even if it isn't the grounded one.
- A delayed flight keeps its scheduled flying time. It may go after flights that were due later.
- A curfew includes its first minute and not its last: with 23:00 to 06:00, nothing lands at 23:00,
  and a flight may leave at 06:00. It applies on every day, even if its times have a +1 or a -1, and
  one of 24 hours or more is refused. A departed flight is exempt, since it can't change.
- A canceled round trip is any chain of flights back to its first airport. It may have more than two
  flights, and they may have belonged to different aircraft of one type or family. A canceled flight
  is listed as one way only if no round trip can be made of those that are left.
- How early a ferry can leave depends on its place among its plane's flights and appointments. A
  plane isn't sent by way of another airport if a way that's no dearer gets it there as soon, even
  to fill a place among the three plans.
- Maintenance needs that very aircraft on the ground at that airport, from its start (or from now)
  to its end. The turnaround and a repair can run at the same time. Tomorrow's flights aren't in the
  input, so a plane has to spend the night at the airport of an appointment that starts in the 12
  hours after `day_ends`.
- Only the minutes of an appointment that are before now can have been missed. One that's over and
  wasn't missed is taken as done. If a plane is away for one that starts just now, or takes off just
  now in the middle of one, the file isn't refused, but there's no plan. If several were missed, the
  refusal names one.
- Tonight's count goes by type alone, even as a last resort. A plane that's still broken counts
  where it stands, whenever it will be repaired, and a smaller plane may take a larger one's place.
  An A321 doesn't take an A320's last flight out unless each type still ends up where it's due. A
  grounded plane may be left out of the count only if it flies nothing more today, not even a ferry,
  and only if no plan is found that keeps the fleet in position, whatever that plan would score.

### Which plans are shown
- A plan isn't shown if a better one delays, cancels and swaps only flights that it does,
  borrows only aircraft that it does, and has only ferries that it has. Ferries are the same if they
  have the same plane and route, whenever and however often they're flown. So if nothing has to
  change, there's one plan.
- A near twin of a better plan is shown only if there aren't three others. That's one that cancels
  the same flights, gives each grounded plane's next flight to the same aircraft, and scores within
  a tenth of it. If it's shown, it's ranked like any other plan, and comes after those that it ties
  with in every way.
- A wasteful plan counts as a better one in those two rules, though it isn't shown. A plan is
  wasteful too if the ferry's plane could take the canceled flight as one of its family.
- A flight that's both delayed and swapped counts twice in a tie.

### The report
- The opening lists the maintenance that's taken as done, and then all that's left for a later day.
  Each list is in the file's order of aircraft, then by start, then as listed.
- A ferry between two flights that a plane takes from the same aircraft doesn't split their "Swap"
  row.
- Shortages at one airport go by type alphabetically, whatever its case.

### Time
- On a machine where an ordinary day of 200 aircraft takes 3 seconds, these get their answers within
  30 seconds and 300 MB: 60 aircraft with the hub closing at any hour, any one of 500 out for the
  day, one of 300 booked where it can't get to, and 20 of 200 out until any hour.
- The limit on work is the same for every kind of day, even if a slow day that isn't a hub day loses
  more than 5% of its score to it. A day that takes under 5 seconds on that machine loses nothing.
