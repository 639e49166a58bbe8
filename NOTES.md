# Notes

## Open questions about the spec
- **Does a lost detection release the route?** The spec lists only timeout, cancellation and
  shutdown as releasing. A train may be on the points, so they stay reserved until the signaler
  cancels, and the signal never clears again by itself.
- **Is silence a lost detection?** Taken as yes. Detected points are checked at intervals, and one
  that answers none of its attempts has lost its detection.
- **Is a late reply stale if it brings bad news?** A late reply never confirms anything. But one that
  disagrees, and is no older than the confirmation that it contradicts, takes that confirmation
  away. Ignoring it would leave a signal clear over points that are known to be wrong.
- **What do the signals show at the start?** An earlier run may have left one clear, so none is taken
  to be at danger until it says so.

## Rules that must always hold
1. A signal is told to clear, and left clear, only while every point of its route is detected where
   the route needs it. Losing a detection sends it back to danger.
2. A stale reply never counts: only an answer to a device's latest command, in time, confirms it.
3. No point is released until its route's signal is confirmed at danger. Without that confirmation
   the points stay reserved, and an alarm is raised.
4. Two routes never hold the same point, or the same signal, together.
5. An unanswered command is sent only a limited number of times.
6. A request never waits for a route that it shares nothing with, unless it's behind an earlier
   request that it does, and a later request never takes what it's waiting for.
