# Reviews

## 2027-01-08, of 2b23213
One bug, in a very busy plan. No unsafe plan, lost booking or panic was seen.

### Bug: a single long delay can time out every time, so it can't be reported
Input, all within the limits in NOTES.md:
1. Set a line of 41 sections. The second from the mine takes 8 minutes loaded and 5 empty, and every
   other takes 1 minute either way. The sidings are S1 to S40, each of 3,000 m and on no slope. The
   margin is 1, and the penalty is 4.
2. Book T0 to T1999 in order, each of 2,000 m. T*i* is loaded if *i* is a multiple of 4, and otherwise
   empty. Its `not_before` is the next midnight plus 7*i* minutes.
3. Report T0's `arrival` at S2 as 10,080 minutes late.

The right answer is 200 and a revised plan. No train has started, so each can wait at its terminal.
NOTES.md gives 503 only to a change that has waited 30 s for another, and here there's no other.
README.md said that such a report took "about 4 s at most".

The program answered 503 `unavailable`, "it can't be done now", after 30.0 s, on each of three tries
on an otherwise idle 4-core machine. Nothing was saved, so the plan still sends trains through the
blocked section. Each try holds up every other change: a `PATCH` sent meanwhile took 29 s.

The times depend on the machine. These were on the same one:

| Sections, loaded/empty | Second section | Penalty | Trains | Delay to T0 at S2 | Answer |
|-|-|-|-|-|-|
| 1/1 | 8/5 | 4 | As above | 1 day | 200 in 8 s |
| 1/1 | 8/5 | 4 | As above | 5 days | 200 in 21 s |
| 2/1 | 12/6 | 2 | Every 9 minutes, 1 in 5 loaded | 7 days, then 7 more | 200 in 26 s, then 503 |
| 5/4 | 20/14 | 4 | Every 17 minutes, 1 in 5 loaded | 7 days | 200 in 14 s |

It timed out only where the plan had well over 100 trains a day.

### For the owner to decide
These follow README.md or NOTES.md, but could hurt a user. Each was tried, on README.md's example line
unless it says otherwise.
- **A minute's delay can cost a train a month.** L1 is booked from 10:00, and a crew has Birch to the
  port for 30 days from 11:35. L1's departure is reported 1 minute late. Crews go first, so L1 is put
  back 30 days, though starting the crew a minute later would do. That's saved at once, and can't be
  taken back. A planner has to cancel both and book them again.
- **A train can't outgrow a siding where it waits,** which is the open question in NOTES.md. With L1
  and E1 from 10:00, changing E1 to 3,001 m gets `siding_too_short`. It still does once L1 is canceled,
  when E1 is waiting for nothing.
- **A report sent twice counts twice,** unless it has an `Idempotency-Key`. So two controllers who each
  report the same 10 minutes put the train back 20, for good.

The owner has already accepted these limits, and they work as README.md and NOTES.md say:
- 6000 typed for 60 blocks a section for four days, and a crew that has started can't give up its track.
- A leader's true delay is refused if its follower left before the turnaround would end. This was
  tried on a line of one section.
- A delay that's reported after two trains were to have met is refused until both are reported.
- One open booking is enough to stop a running time from changing, or its siding from being shortened.
- A report between two pages of `GET /bookings` listed one train twice.

### What else was tried
- Odd times, names, ids, cursors and bodies, and strangers and the wrong roles.
- Reused keys, eight copies of one report at once, and a repeat after a restart. A kill while eight
  callers were booking, and a second server on the same data.
- About 220,000 random requests on 3,700 short lines, against a separate checker of safety, running
  times, best new paths, reported times, the past, links, lengths and meetings. That used a copy of
  the program whose only change was a clock that could be set, as did the two cases above of a started
  crew and a missed meeting.
- About 120 plans of 40 sidings and up to 2,000 trains, for time.

Not tried: data from older builds, damaged data files, and how often `no_safe_plan` misses a plan.
