# Reviews

## 2027-01-08, of 2b23213
One bug, in a very busy plan. No unsafe plan, lost booking or panic was seen.

### Bug: a single long delay can time out every time, so it can't be reported
Input, all within the limits in NOTES.md:
1. Set a line of 41 sections. The second from the mine takes 8 minutes loaded and 5 empty, and every
   other takes 1 minute either way. The sidings are S1 to S40, each of 3,000 m and on no slope. The
   margin is 1, and the penalty is 4.
2. Book T0 to T1999 in order, each of 2,000 m. T*i* is loaded if *i* is a multiple of 4, and otherwise
   empty. Its `not_before` is the next midnight plus 7*i* minutes.
3. Report T0's `arrival` at S2 as 10,080 minutes late.

The right answer is 200 and a revised plan. No train has started, so each can wait at its terminal.
NOTES.md gives 503 only to a change that has waited 30 s for another, and here there's no other.
README.md said that such a report took "about 4 s at most".

The program answered 503 `unavailable`, "it can't be done now", after 30.0 s, on each of three tries
on an otherwise idle 4-core machine. Nothing was saved, so the plan still sends trains through the
blocked section. Each try holds up every other change: a `PATCH` sent meanwhile took 29 s.

The times depend on the machine. These were on the same one:

| Sections, loaded/empty | Second section | Penalty | Trains | Delay to T0 at S2 | Answer |
|-|-|-|-|-|-|
| 1/1 | 8/5 | 4 | As above | 1 day | 200 in 8 s |
| 1/1 | 8/5 | 4 | As above | 5 days | 200 in 21 s |
| 2/1 | 12/6 | 2 | Every 9 minutes, 1 in 5 loaded | 7 days, then 7 more | 200 in 26 s, then 503 |
| 5/4 | 20/14 | 4 | Every 17 minutes, 1 in 5 loaded | 7 days | 200 in 14 s |

It timed out only where the plan had well over 100 trains a day.

### For the owner to decide
These follow README.md or NOTES.md, but could hurt a user. Each was tried, on README.md's example line
unless it says otherwise.
- **A minute's delay can cost a train a month.** L1 is booked from 10:00, and a crew has Birch to the
  port for 30 days from 11:35. L1's departure is reported 1 minute late. Crews go first, so L1 is put
  back 30 days, though starting the crew a minute later would do. That's saved at once, and can't be
  taken back. A planner has to cancel both and book them again.
- **A train can't outgrow a siding where it waits,** which is the open question in NOTES.md. With L1
  and E1 from 10:00, changing E1 to 3,001 m gets `siding_too_short`. It still does once L1 is canceled,
  when E1 is waiting for nothing.
- **A report sent twice counts twice,** unless it has an `Idempotency-Key`. So two controllers who each
  report the same 10 minutes put the train back 20, for good.

The owner has already accepted these limits, and they work as README.md and NOTES.md say:
- 6000 typed for 60 blocks a section for four days, and a crew that has started can't give up its track.
- A leader's true delay is refused if its follower left before the turnaround would end. This was
  tried on a line of one section.
- A delay that's reported after two trains were to have met is refused until both are reported.
- One open booking is enough to stop a running time from changing, or its siding from being shortened.
- A report between two pages of `GET /bookings` listed one train twice.

### What else was tried
- Odd times, names, ids, cursors and bodies, and strangers and the wrong roles.
- Reused keys, eight copies of one report at once, and a repeat after a restart. A kill while eight
  callers were booking, and a second server on the same data.
- About 220,000 random requests on 3,700 short lines, against a separate checker of safety, running
  times, best new paths, reported times, the past, links, lengths and meetings. That used a copy of
  the program whose only change was a clock that could be set, as did the two cases above of a started
  crew and a missed meeting.
- About 120 plans of 40 sidings and up to 2,000 trains, for time.

Not tried: data from older builds, damaged data files, and how often `no_safe_plan` misses a plan.

## 2027-01-08, of e43e9a1
A second review of the same code, where the first didn't look. One more bug, which needs the same very
busy plan. The bug above is still open. No unsafe plan or panic was seen.

### Bug: repeating a saved report under its key can get 503 every time
Input, all within the limits in NOTES.md:
1. Set the line of 41 sections from the bug above.
2. Book A, loaded and of 2,000 m, from the next midnight.
3. Book T0 to T1998 as above, except that T*i* has a `not_before` of 10,140 + 7*i* minutes after that
   midnight. So they begin a week and an hour after A.
4. Report A's `arrival` at S2 as 10,080 minutes late, with `Idempotency-Key: k1`. That gets 200 in
   0.1 s, is saved, and changes only A.
5. Send the same request with the same key, as a client would if the reply had been lost.

The right answer to step 5 is 409 `already_done`, at once. README.md promises that for a repeat whose
first reply was over 1 MB, and this one was 1.2 MB. There's nothing left to work out.

The program answered 503 `unavailable` with `Retry-After: 1`, after 30.0 s, on each of three tries. A
`PATCH` sent during each took 29 s. The delay wasn't counted twice, but the caller is told to try again
and never that it was saved. In the plan of the bug above, a saved delay of 5 days did get
`already_done` when it was repeated, but only after 17 to 20 s. The times depend on the machine.

### For the owner to decide
These follow README.md or NOTES.md, but could hurt a user.
- **A minute's delay can hold up every empty train for hours, with no crew involved.** On README.md's
  example line, book L1, E1, L2, E2 and so on to E20, in that order, each of 2,400 m and from 10:00
  tomorrow. Report E1's arrival at the mine 1 minute late. Loaded trains go first, so E1 is planned to
  stand in Ash for 18 hours, and arrives 19 hours late. No other empty train leaves the port until the
  next morning, and each is at least 8 hours late. That's saved, and can't be taken back. A minute each
  would do: if the 38 trains after E1 are reported as leaving 1 minute late in the same report, none
  arrives more than a minute late. With 200 trains, E1 loses four days.
- **`no_safe_plan` can miss a plan with only three trains out.** Take sections of 4/4, 3/1, 6/4 and 4/2
  minutes (loaded/empty), sidings S1 to S3 of 3,000 m on no slope, a margin of 1 and a penalty of 2.
  Book L1 from 10:06, E1 from 10:05 and L2 from 10:00, in that order and each of 2,400 m. At 10:08:30,
  report E1's arrival at S2 as 6 minutes late. That's refused, and names L2 and E1. It's accepted if L1
  is also reported 10 minutes late leaving S1. So the train to hold is the one that wasn't named.
- **Such misses were about three times as common as README.md's 1 in 4,000,** on lines of 4 to 40
  sidings. A separate search found a plan for 10 of 13,173 refusals, and gave up on 38 more. With 40
  sidings it found one for 2 of 191, and gave up on 13.
- **A report may have only one delay for each booking,** and otherwise gets 400. Neither README.md nor
  NOTES.md says so, though a refusal asks for all of the delays together.

### What else was tried
- Data from four older builds, one for each stored format, upgraded directly and step by step, after a
  stop or a kill. Every booking, meeting and account was shown as before, and later reports kept the
  earlier ones. The oldest build refuses the new data.
- Each data file removed, emptied, cut short or altered. After a clean stop, the server either refused
  to start or lost nothing. After a kill, a journal that was then cut short looks like a torn write, so
  it starts without the later bookings and logs a warning. That's the store's way.
- The data folder reached through a link, and swapped for a copy while in use. One more booking was
  confirmed into the moved folder, and from half a second later writes got 503.
- Two admins removing each other at once, accounts removed while their changes were waiting or being
  worked out, a change of password, odd account names, and a stop during a report.
- 24 plans of 2,000 trains at 11 to 46 a day, ten of them of round trips, with delays from a minute to a
  week. The slowest report took under 5 s, and `GET /meetings` and `PUT /line` about 0.2 s at most.

The count of misses came from a copy of the program that takes the time from the report, and saves no
revision. Everything else, including the three trains, was seen in the committed program.

Not tried: a full disk, and a clock that goes back.
