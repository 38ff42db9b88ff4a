# Notes

README.md explains the terms that are used here, and gives the service's limits.

## Rules that must always hold
1. No two bookings are on one section or siding at the same time, or within the safety margin of each
   other.
2. A train waits only in a siding that's long enough to hold it.
3. A loaded train is never planned to stop on a forbidden slope.
4. A train is given the time that it needs, including the minutes that a loaded one loses by each
   stop.
5. A confirmed booking is never lost. A stranger sees nothing, and only these people change the plan,
   apart from an admin, who may act as either:
   - A planner books, cancels, and changes a train's length. Changing a length alters nothing else about
     that train, and no other booking.
   - A controller reports delays, and nothing else moves a booking. A move never changes a train's
     length or load, or gives a crew other track or less time.
6. No plan has an event earlier than a controller's accepted report put it, which is its time in the
   plan just before the report, plus the minutes.
7. A newly booked train gets the *best path*, which has the earliest arrival, then the fewest stops,
   and then the last departure.
8. A revision changes nothing that has happened, except from a reported event on. It never brings an
   event forward to a time that has gone by, or says that a train has made a stop which nobody planned
   or reported.
9. The list of meetings has every crossing and overtaking still to come, and nothing else.
10. A report that fits the plan is accepted, and makes no other booking end later.
11. A report that doesn't fit is never refused for want of a safe plan if it has a held plan, and never
    loses more minutes than that plan. Minutes lost are the sum, over all bookings, of the new end minus
    the old. A held plan keeps every rule here, and moves nothing more than it must.
12. A booking's `overrun_minutes` always agrees with its current end and the `finish_by` that it was
    booked with.
13. No train is planned to leave before its leader has arrived and the turnaround has ended.
14. Every link joins two stored trains of opposite loads, shows at both ends, and is its leader's only
    one. It's made with its follower, is never altered, and lasts until either train is deleted.
15. Repeating a saved report under its key changes nothing, and doesn't hold up other changes.
16. No train, crew or siding gets a new name with a control character.

## Other rules
### Booking
- The heavy trains are the loaded ones. They run from the mine to the port, and empty ones run back.
- Trains run the whole line, and any number may stand at the mine or the port.
- A siding holds one train, and the main line beside it stays open. A forbidden slope is marked on a
  siding, since trains are never planned to stop anywhere else.
- The stop penalty is added to the section after the stop. Starting from the mine costs none.
- A crew takes its sections and the sidings between them. Its journey to the site isn't booked.
- Times are whole minutes. `not_before` is rounded up, and counts as now if it's past. A `finish_by`
  that's past the year 9999 in UTC is shown as that year's last instant.
- A request for a follower gets any 400 or 404 before `already_followed`, and that before `plan_full`
  or `no_path`.
- A booking can't be canceled from when it starts until the margin after it ends. That gets `under_way`,
  which comes before `followed`.
- Finished bookings are kept until a planner deletes them. Canceling with followers takes the finished
  ones too.
- A train's length can be changed until its current departure time has passed. After that, even the
  length that it already has gets `already_started`, which comes before `siding_too_short`.
- Bookings are listed in the order that they end, so a report between two pages can make the list
  repeat or skip one.

### Delays
Any report:
- A report counts from the minute when its turn comes. An event can be reported late until 24 hours
  after its planned time.
- A late arrival is time lost in the section before that place. A late departure is a wait at that
  place, and is refused where the train may not wait.
- A late train's *way on*, from its event to its terminal, has only its planned stops. It cuts each
  short, to a minute at least, or runs through if that doesn't put it ahead of its plan. A late
  crew's is its period with the delay. Each is taken to have gone that way until now, and any other
  booking to have run as planned.
- A report that cuts short the turnaround of a follower that has started is refused, before any clash
  on the track is looked for. The refusal names each such leader and follower, and nothing else. A
  follower whose reported departure is now or later hasn't started.
- A revision never makes a booking start earlier. It takes no account of `finish_by`, so it may push a
  booking past that.
- Old data (`LegV1`) has a late arrival's minutes but not its time. Such an arrival is never put sooner
  than it was planned for when the data was upgraded.

A report that fits:
- Whether a report fits is judged with each reported booking on its way on and every other as it
  stands, whether or not they've started.
- Nothing gives way, and each late train gets the best path through free track, so it ends no later
  than on its way on. If another train then frees track that it can use, it does so, which counts as
  dropping a wait.

The held plan:
- Every booking keeps its planned or reported stops, each of a minute at least. It only starts later,
  or leaves a stop later, by the least that keeps the delays, safety and every turnaround. If anything
  before now would have to change, or no such times exist, there's no held plan.
- Turns are those of the plan before the report, and a reported stop takes its turn in the siding from
  when the train was to pass it. A late train keeps only the stops that it hasn't already run past on
  its way on.

Revising by priority:
- Whatever is on the line is planned first, and then what hasn't started. Priority applies within each,
  unless it would strand a train. If no order works, the stranded train goes first and gives up any
  wait that it can do without.
- A new path is the best one when its turn comes, and isn't looked at again if another train then drops
  a needless wait.
- A leader whose turn hasn't come takes it just before its follower. A follower that isn't reported
  late keeps its path if that's free and keeps the turnaround. Otherwise it gets the best path that
  leaves no sooner than planned, and no sooner than the turnaround's end.

Needless waits, except in a held plan:
- A train may make up time after the place where it was reported late. A needless wait is dropped
  where that breaks no report.
- A revision looks for one in each train that has kept its path, and is out within the margin of a late
  or displaced booking's old times. Any other train that has kept its path drops a wait only by using
  track that a dropped wait has freed.

### The line
- The line can change only if every open booking still fits it, with its exact running times.
- Sidings can be added, removed or renamed only while no bookings are stored.

### Sizes and waits
- Changes to the plan take turns, so they wait while a report is worked out, and get 503 if that
  takes 30 s. Reads and logins go on.
- A report may have 100 delays, and a name 60 characters.
- A train or a siding may be 20 km long. A running time may be up to 600 minutes, the penalty up to
  120, and the margin 1 to 120.
- `not_before` and the end of a new follower's turnaround may be up to 366 days ahead. Maintenance may
  last up to 30 days, and a delay up to 7.
