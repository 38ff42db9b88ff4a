# Notes

## Open questions
1. What should happen to a report that has no held plan, when revising by priority would take over
   30 s? There's no other plan to save, so it gets 503, and other changes wait until then.

README.md gives the other limits.

## Rules that must always hold
1. No two bookings are on one section at the same time, or within the safety margin of each other.
   The same goes for a siding.
2. A train waits only in a siding that's long enough to hold it.
3. A loaded train is never planned to stop on a forbidden slope.
4. A train is given the time that it needs, including the minutes that a loaded one loses by each
   stop.
5. A booking that was confirmed is never lost, and only a reported delay moves it. A move never
   changes a train's length or load, or gives a crew other track or less time.
6. No plan has an event earlier than a controller's accepted report put it, which is its time in the
   plan just before the report, plus the minutes.
7. A newly booked train has no other path that arrives as early, stops as seldom and leaves later.
8. A revision changes nothing that has happened, except from a reported event on. It never brings an
   event forward to a time that has gone by.
9. The list of meetings has every crossing and overtaking still to come, and nothing else.
10. Only planners book and cancel, only controllers report delays, and a stranger sees nothing.
11. No plan says that a train has made a stop which nobody planned or reported.
12. A report that fits the plan makes no other booking end later.
13. A booking's `overrun_minutes` always agrees with its current end and the `finish_by` that it was
    booked with.
14. No train is planned to leave before its leader has arrived and the turnaround has ended.
15. Every link joins two stored trains of opposite loads, shows at both ends, and is its leader's
    only one. It's made with its follower, is never altered, and lasts until either train is deleted.
16. Changing a train's length alters nothing else about that train, and no other booking.
17. Only a planner or an admin changes a length. A delay report never does.
18. A report that doesn't fit is never refused for want of a safe plan if it has a held plan, and
    never loses more minutes than that plan.
19. A held plan keeps every rule above, and moves nothing more than it must.
20. Repeating a saved report under its key changes nothing, and doesn't hold up other changes.
21. No train, crew or siding gets a new name with a control character. Stored names keep working.

## Other rules
Booking
- The heavy trains are the loaded ones. They run from the mine to the port, and empty ones run back.
- Trains run the whole line, and any number may stand at the mine or the port.
- A siding holds one train, and the main line beside it stays open. A forbidden slope is marked on a
  siding, since trains are never planned to stop anywhere else.
- A train gets the earliest arrival, then the fewest stops, and then the last departure. That goes
  for a new booking, and for a train that hasn't started when a revision gives it a new path, except
  in a held plan.
- The stop penalty is added to the section after the stop. Starting from the mine costs none.
- A crew takes its sections and the sidings between them. Its journey to the site isn't booked.
- Times are whole minutes. `not_before` is rounded up, and counts as now if it's past. `finish_by` is
  rounded down, and one that's past the year 9999 in UTC is shown as that year's last instant.
- A booking can't be canceled from when it starts until the margin after it ends. Canceling one moves
  no other. Finished bookings are kept until a planner deletes them.
- A request for a follower gets any 400 or 404 before `already_followed`, and that before `plan_full`
  or `no_path`.
- A leader can be canceled alone only once its follower has started, and `under_way` comes before
  `followed`. Canceling with followers takes the finished ones too.
- A train's length can be changed until its current departure time has passed. After that, even the
  length that it already has gets `already_started`, which comes before `siding_too_short`. A train that
  would outgrow a siding where it waits gets no new path.
- Bookings are listed in the order that they end, so a report between two pages can make the list
  repeat or skip one.

Delays
- A delay changes the stored bookings, so that later requests are planned around it. "For planning
  purposes only" means that the plan gives no train authority to move.
- A report that leaves a train on the line with nowhere safe to wait is refused, and names that
  train, though it may be another that the controller has to hold.
- A booking is taken to have run as planned until now, unless a report says otherwise.
- A late train's *way on*, from its event to its terminal, has only its planned stops. It cuts each
  short, to a minute at least, or runs through if that doesn't put it ahead of its plan. A late
  crew's is its period with the delay. Each is taken to have gone that way until now, and the report
  is refused if no plan is found from there.
- A late arrival is time lost in the section before that place. A late departure is a wait at that
  place, and is refused where the train may not wait.
- A train may make up time after the place where it was reported late. A needless wait is dropped
  where that breaks no report. A revision looks for one in each train that has kept its path, and is
  out within the margin of a late or displaced booking's old times. Any other train that has kept its
  path drops a wait only by using track that a dropped wait has freed.
- Old data (`LegV1`) has a late arrival's minutes but not its time. Such an arrival is held to the
  time that was planned when the data was upgraded.
- A report *fits* if the plan would be safe, and keep every turnaround, with each reported booking on
  its way on and every other as it stands. It's then accepted, whether or not its bookings have
  started. Nothing gives way, and each late train gets the best path through free track, so it ends
  no later than on its way on. If another train then frees track that it can use, it does so, which
  counts as dropping a wait.
- In the *held plan*, every booking keeps its planned or reported stops, each of a minute at least,
  and its turn on every section and siding. It only starts later, or leaves a stop later, by the least
  that keeps the delays, safety and every turnaround. If anything before now would have to change, or
  no such times exist, there's no held plan.
- Turns are those of the plan before the report, and a reported stop takes its turn in the siding from
  when the train was to pass it. A late train has gone its way on until now, so it keeps only the
  stops that it hasn't already run past.
- A report that doesn't fit gets its held plan if revising by priority is refused, or loses more
  minutes. Minutes lost are the sum, over all bookings, of the new end minus the old. The rules on
  priority, best new paths and needless waits don't apply to a held plan. If revising by priority
  hasn't finished after 5 s, the held plan is saved without comparing the two.
- In *revising by priority*, whatever is on the line is planned first, and then what hasn't started.
  Within each, the order is crews, loaded trains and empty ones, unless that would strand a train. A
  new path is the best one when its turn comes, and isn't looked at again if another train then drops
  a needless wait.
- A leader whose turn hasn't come takes it just before its follower. A follower that isn't reported
  late keeps its path if that's free and keeps the turnaround. Otherwise it gets the best path that
  leaves no sooner than planned, and no sooner than the turnaround's end.
- A report that cuts short the turnaround of a follower that has started is refused, before any clash
  on the track is looked for. The refusal names each such leader and follower, and nothing else. A
  follower whose reported departure is now or later hasn't started.
- If no order works, the stranded train goes first and gives up any wait that it can do without.
- A revision never makes a booking start earlier, so a delay can't be taken back. It never alters
  `finish_by` and takes no account of it, so it may push a booking past that.
- An event can be reported late until 24 hours after its planned time.

The line
- A booking is *open* until 26 hours after it ends. The line can change only if every open booking
  still fits it, with its exact running times.
- Sidings can be added, removed or renamed only while no bookings are stored.

Limits
- Changes to the plan take turns, so they wait while a report is worked out, and get 503 if that
  takes 30 s. Reads and logins go on. A report counts from the minute when its turn comes.
- 40 sidings, 2,000 open bookings, 100 delays in a report, and 60 characters in a name.
- Lengths up to 20 km, running times up to 600 minutes, a penalty up to 120, and a margin of 1 to 120.
- `not_before` and the end of a new follower's turnaround up to 366 days ahead, maintenance up to
  30 days, and each delay or turnaround up to 7 days.
