# Reviews

## 2027-01-07, at aa19a0b
One bug was found, and it's slowness. No plan that was printed broke a rule.

### Bug: a large day takes minutes if the grounded plane can't be put in position
**Input.** The hub day of test/large.sh, with 500 aircraft and no ferries or families. P26 is out
for the day at S118. The only plane that's due there tonight, P129, has maintenance there, so the
two can't trade places.

    stet build
    sed -n '/^make_day()/,/^}$/p' test/large.sh > tmp/day.sh
    (. tmp/day.sh; PLANES=500; make_day '') | sed '2s/P0/P26/' > tmp/slow.json
    time tmp/main tmp/slow.json

**The right answer** is three last-resort plans within seconds, since the controller needs them
before the next flights leave. README.md gives about 25 seconds for twice as many aircraft, and
"several times as long" if there's no plan. If P129's type is changed to B738, the very same report
comes in 4 seconds. Without P129's appointment, the day takes 7.

**What it did.** It printed that report (exit 4, first score 248,997) after 335 to 354 seconds, with
no output until then. Other days with such a grounding grow the same way:

| Aircraft | Grounded | Time |
|-|-|-|
| 200 | P41 | 19 s |
| 300 | P12 | 72 s |
| 500 | P37 | 342 s |
| 1,000 | P26, or P37 | stopped after 7 minutes |

A day of 1,000 aircraft from another generator was left to finish, and took 21 minutes. A day with
no plan is slow too: with 300 aircraft, P0 out for the day, and an appointment for it at S1 from
23:30 to 04:00+1, exit 1 took 111 seconds.

### For the owner to decide
README.md or NOTES.md allows each of these, but they could hurt a user. The first three start from
examples/noon.json.

1. **Should one appointment that can't be kept leave the whole airline with no plan?** Book G-BRAV
   at LHR from 12:29 to 14:00, a minute before it lands, and there's no plan for G-ALFA's 481
   passengers (exit 1). The same goes if G-ALFA is out for the day and booked at ZRH tonight. The
   report names the appointment, so the controller can rebook it and run again.
2. **Should a plane that's broken for days count as in position for tomorrow?** Ground G-ALFA until
   12:00+5 and leave out XA13. The exit is 0, and no row says that LHR lacks a working plane.
3. **Should work at another airport, just before a plane's first takeoff, be trusted?** Book G-ALFA
   at LHR from 06:00 to 10:05. It took off from EDI at 10:05, yet that work "is taken as done", and
   there are plans.
4. **Should an A321 take an A320's place for the night?** This is NOTES.md's first open question.
   With an A320 out for the day, one flight left and a spare A321 of its family beside it, the only
   plan cancels 150 passengers (exit 4, score 45,000). A spare A320 flies them, for 500.
5. **Should the report say that a better plan may exist?** Small random days were run alone, and
   then among 20 or 60 more planes that were on time. On 40 of 2,041 the first plan got worse,
   though the old one still worked, and 36 of those had a family. The worst went from 11,300 to
   96,900. One was cut down to five planes, and still canceled 360 passengers as "Plan 1 of 1"
   (108,000), where two of those planes alone get a swap that cancels nobody (49,340).

### What was tried
- 15,900 random days of 2 to 9 planes, with families, ferries, curfews, maintenance, late planes and
  odd weights. A separate checker read each report back, and found no broken rule, wrong score or
  missing swap, cancellation or shortage. Nothing panicked, and families never made the first plan
  worse. On the days of up to 4 planes and 8 flights to go, that plan was as good as a separate
  exhaustive solver's best.
- 4,600 files made of two to five unrelated days. None lost its plan or lacked more planes, and 32
  scored worse than their parts, all with families.
- Hub days of up to 1,000 aircraft, with several hubs, many planes late or grounded, or ferries
  between all airports, and island hoppers with 40 flights each.
- Odd input: a byte order mark, UTF-16, a file cut short or given twice, repeated keys, odd times,
  numbers and names, the edge of the 12-hour rule, a link, a folder, a full disk, and the program
  piped into itself.
