# Reviews

## 2027-01-07, a second review, at 9babf23
Three more bugs were found: two are slowness, and one is the order of tied plans. The first
review's bug is still open. These commands make the large days below, from test/large.sh's hub day:

    stet build
    sed -n '/^make_day()/,/^}$/p' test/large.sh > tmp/day.sh
    day() { (. tmp/day.sh; PLANES=$1 TYPES=$2 make_day ', "until": "17:00"'); }
    day 60 1 | sed 's/23:45/18:00/' > tmp/storm.json
    more=$(seq -f ',{"aircraft": "P%g", "until": "17:00"}' 1 19 | tr -d '\n')
    day 200 1 | sed "2s/\$/$more/" > tmp/twenty.json
    day 42 3 | sed 's/23:45/17:00/; 1s/{/{"families": [["A320", "A321", "A322"]], /' > tmp/missed.json

### Bug 1: a day of 60 aircraft takes 15 minutes or more if the hub closes for the evening
**Input.** `tmp/main tmp/storm.json`. It has 60 aircraft and 409 flights, with no ferries or
families. P0 is grounded until 17:00, and the hub's curfew starts at 18:00, as it might for a storm.

**The right answer** is a report within seconds, since flights are leaving while the controller
waits. With the curfew at 23:45 this day takes 3.5 seconds, and at 21:00 it takes 7. README.md's
worst for such a day is "several times as long".

**What it did.** It printed nothing for 889 seconds, and then three last-resort plans (exit 4, first
score 5,274,758). The first review's bug took 300 aircraft to pass a minute.

| Aircraft | Hub closes | Time |
|-|-|-|
| 55 | 19:00 | 49 s, exit 4 |
| 60 | 18:00 | 889 s, exit 4 |
| 60 | 19:00 | stopped after 25 minutes |
| 70 | 20:00 | 156 s, exit 4 |
| 100 or 200 | 18:00 | stopped after 280 s |

### Bug 2: twenty grounded planes take over a minute, and a gigabyte
**Input.** `tmp/main tmp/twenty.json`. Of 200 aircraft, 20 are grounded until 17:00, as they might
be for an inspection order.

**The right answer** comes in "several times" the 3.5 seconds that this day takes with one plane
grounded, as README.md says.

**What it did.** It printed three plans (exit 0) after 81 seconds, and used 1.0 GB, against 15 MB
with one plane grounded. With the 20 grounded until 20:00, it took 142 seconds and 1.2 GB. With 20
of 100 grounded until then, it took 76 seconds.

### Bug 3: a plan that cancels flights is ranked above one that cancels none, for the same score
**Input.**

    {"now": "12:00", "day_ends": "23:00", "grounded": [{"aircraft": "N1"}],
     "weights": {"swapped_flight": 3000},
     "airports": [{"code": "HUB"}, {"code": "AAA"}, {"code": "BBB"}],
     "aircraft": [{"tail": "N1", "type": "A320", "turnaround": 30, "starts_at": "HUB"},
                  {"tail": "N2", "type": "A320", "turnaround": 30, "starts_at": "HUB"},
                  {"tail": "N3", "type": "A320", "turnaround": 30, "starts_at": "AAA"},
                  {"tail": "N4", "type": "A320", "turnaround": 30, "starts_at": "AAA"}],
     "maintenance": [{"aircraft": "N2", "airport": "AAA", "from": "14:00", "to": "23:00"}],
     "flights": [
      {"id": "F1", "aircraft": "N1", "from": "HUB", "to": "AAA", "departs": "13:00", "arrives": "14:00", "passengers": 90},
      {"id": "F2", "aircraft": "N1", "from": "AAA", "to": "BBB", "departs": "15:00", "arrives": "16:00", "passengers": 10},
      {"id": "F3", "aircraft": "N1", "from": "BBB", "to": "AAA", "departs": "17:00", "arrives": "18:00", "passengers": 10}]}

**The right answer** has three plans that score 9,000, with the one that cancels F2 and F3 last.
NOTES.md says that "a tie in score goes to the plan with fewer canceled flights". Its rule for near
twins says only whether one is shown, and not where.

**What it did.** Plan 2 cancels 20 passengers, and plan 3, in which N4 flies them on time, cancels
nobody. This is minor: one of 7,000 random days had a tie out of order, and it wasn't for first
place.

### For the owner to decide
README.md or NOTES.md allows each of these, or doesn't rule it out, but they could hurt a user.

1. **Is it acceptable to get no plan on a storm day that has one?** tmp/missed.json (42 aircraft, one
   family, the hub closed from 17:00) exits with 1. A separate solver found a plan with the whole
   fleet in position. Given as a schedule, it gets "Nothing has to change", and leaves the same
   types at the same airports. Of 78 such days of 9 to 52 aircraft that had a plan in position, two
   got exit 1 and two got exit 4. One of those had no family, and got exit 0 once
   `canceled_passenger` was changed from 300 to 200.
2. **Should a closed outstation leave the whole airline with no plan?** In examples/noon.json, close
   DUB and ZRH from 14:00. Two planes can't reach their places for the night, and only the grounded
   one may be left out, so there's no plan for anybody (exit 1), not even a last resort.
3. **Should a takeoff that's a day early be believed?** At 00:20+1, a flight that was due out at
   23:50 has `"departed": "00:10"`, with the +1 forgotten. Its plane, which is in the air until
   01:30+1, is given a flight at 00:30+1, with exit 0 and no warning.
4. **Should types that differ only by case or a space be pointed out?** Write G-CHAR's type as
   `a320` or `A320 ` in examples/noon.json. It silently trades with nobody, and the first plan goes
   from 11,440 to 28,420.

### What was tried
- 7,000 random days of 2 to 6 planes, for the order of ties, repeated plans and plans that a better
  one should hide. Nothing panicked. On 2,334 of them, shifting every time left the scores alone,
  and adding later maintenance left the plans alone. On the 1,705 of those with no families, the
  report was the same as 49f0256's, from before families, and the same with a family of one.
- 1,193 days of 6 to 25 planes, made by crossing the tails of a day that worked. Each got a plan in
  position, and all but four scored as well as the known one.
- 700 days of 6 to 20 planes, against a separate solver. They agreed on which had a plan in position.
- Point-to-point and multi-base networks, files that span 3 or 7 days, spares, weights of 0, and
  closed airports. Families at most about doubled the time. A week's flights for 20 aircraft, with
  one out throughout, took two minutes.
- Odd arguments, closed input and output, nulls, and JSON nested a million deep.

## 2027-01-07, at aa19a0b
One bug was found, and it's slowness. No plan that was printed broke a rule.

### Bug: a large day takes minutes if the grounded plane can't be put in position
**Input.** The hub day of test/large.sh, with 500 aircraft and no ferries or families. P26 is out
for the day at S118. The only plane that's due there tonight, P129, has maintenance there, so the
two can't trade places.

    stet build
    sed -n '/^make_day()/,/^}$/p' test/large.sh > tmp/day.sh
    (. tmp/day.sh; PLANES=500; make_day '') | sed '2s/P0/P26/' > tmp/slow.json
    time tmp/main tmp/slow.json

**The right answer** is three last-resort plans within seconds, since the controller needs them
before the next flights leave. README.md gives about 25 seconds for twice as many aircraft, and
"several times as long" if there's no plan. If P129's type is changed to B738, the very same report
comes in 4 seconds. Without P129's appointment, the day takes 7.

**What it did.** It printed that report (exit 4, first score 248,997) after 335 to 354 seconds, with
no output until then. Other days with such a grounding grow the same way:

| Aircraft | Grounded | Time |
|-|-|-|
| 200 | P41 | 19 s |
| 300 | P12 | 72 s |
| 500 | P37 | 342 s |
| 1,000 | P26, or P37 | stopped after 7 minutes |

A day of 1,000 aircraft from another generator was left to finish, and took 21 minutes. A day with
no plan is slow too: with 300 aircraft, P0 out for the day, and an appointment for it at S1 from
23:30 to 04:00+1, exit 1 took 111 seconds.

### For the owner to decide
README.md or NOTES.md allows each of these, but they could hurt a user. The first three start from
examples/noon.json.

1. **Should one appointment that can't be kept leave the whole airline with no plan?** Book G-BRAV
   at LHR from 12:29 to 14:00, a minute before it lands, and there's no plan for G-ALFA's 481
   passengers (exit 1). The same goes if G-ALFA is out for the day and booked at ZRH tonight. The
   report names the appointment, so the controller can rebook it and run again.
2. **Should a plane that's broken for days count as in position for tomorrow?** Ground G-ALFA until
   12:00+5 and leave out XA13. The exit is 0, and no row says that LHR lacks a working plane.
3. **Should work at another airport, just before a plane's first takeoff, be trusted?** Book G-ALFA
   at LHR from 06:00 to 10:05. It took off from EDI at 10:05, yet that work "is taken as done", and
   there are plans.
4. **Should an A321 take an A320's place for the night?** This is NOTES.md's first open question.
   With an A320 out for the day, one flight left and a spare A321 of its family beside it, the only
   plan cancels 150 passengers (exit 4, score 45,000). A spare A320 flies them, for 500.
5. **Should the report say that a better plan may exist?** Small random days were run alone, and
   then among 20 or 60 more planes that were on time. On 40 of 2,041 the first plan got worse,
   though the old one still worked, and 36 of those had a family. The worst went from 11,300 to
   96,900. One was cut down to five planes, and still canceled 360 passengers as "Plan 1 of 1"
   (108,000), where two of those planes alone get a swap that cancels nobody (49,340).

### What was tried
- 15,900 random days of 2 to 9 planes, with families, ferries, curfews, maintenance, late planes and
  odd weights. A separate checker read each report back, and found no broken rule, wrong score or
  missing swap, cancellation or shortage. Nothing panicked, and families never made the first plan
  worse. On the days of up to 4 planes and 8 flights to go, that plan was as good as a separate
  exhaustive solver's best.
- 4,600 files made of two to five unrelated days. None lost its plan or lacked more planes, and 32
  scored worse than their parts, all with families.
- Hub days of up to 1,000 aircraft, with several hubs, many planes late or grounded, or ferries
  between all airports, and island hoppers with 40 flights each.
- Odd input: a byte order mark, UTF-16, a file cut short or given twice, repeated keys, odd times,
  numbers and names, the edge of the 12-hour rule, a link, a folder, a full disk, and the program
  piped into itself.
