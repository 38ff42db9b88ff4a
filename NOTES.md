# Notes

## Open questions
- **Does "for planning purposes only" mean that a delay isn't saved?** It's taken to mean that the
  plan gives no train authority to move. A delay does change the stored bookings, so that later
  requests are planned around it.
- **Which trains are heavy?** The loaded ones. They run from the mine to the port, and empty ones
  run back.
- **What if a delay leaves a train on the line with nowhere safe to wait?** The rules below win. The
  report is refused, and names that train, so that the controller can deal with it.

## Rules that must always hold
1. No two bookings are on one section at the same time, or within the safety margin of each other.
   The same goes for a siding.
2. A train waits only in a siding that's long enough to hold it.
3. A loaded train is never planned to stop on a forbidden slope.
4. A train is given the time that it needs, including the minutes that a loaded one loses by each
   stop.
5. A booking that was confirmed is never lost, and only a reported delay moves it.
6. Only planners book and cancel, only controllers report delays, and a stranger sees nothing.
