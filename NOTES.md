# Notes

## Rules that must always hold
1. A board is never cleared for packing until every required test has passed since the last repair or oven pass that voids it.
2. A retransmitted result never counts as another oven pass.
3. Each board keeps the route version that it started with.
4. A board is never let into an oven once it has had all its oven passes, and never quarantined for that limit while it could still be finished.
5. A board is never let into a station before it has cooled, or ahead of a step that it still needs.
6. A result that the server has confirmed is never lost.
7. A RESULT that names a board is never passed over, however the rest is written. It's recorded or it holds the board, unless the history is full.
8. A visit is never ended by another scan, and while it's open, its result is recorded only for an operation on its PROCEED.
9. A hold ends only when its result is corrected or withdrawn. Every hold can be withdrawn by the words that its `held` line shows, unless the history is full.
10. A visit never lapses before its time is up, and until its lapse is final, its result counts as if there were no time limit. A lapse never counts as a pass or as a failure.
11. A stopped board is let in nowhere until it's released by a reviewer who has seen that stop, however requests are repeated or delayed. A scrapped board is never let in again.
12. A release lifts stops alone. It never gets a board past a test, a hold or its oven limit.
13. Boards and route versions that an earlier build saved still open, with their history and holds. An upgrade never lets a board past an open visit or a hold, under any spelling of its serial.

## Other rules
These are the ones that neither SPEC.md nor README.md gives.

### Steps and repairs
- A board starts, and takes its route version, at its first PROCEED, result or cancellation, even if that result only holds it. No other request starts it.
- Every step outside a branch is required, whether or not it's a test. A step that has passed can't be repeated until it's voided.
- A branch is entered by its first step, and only while no later step of the route stands as passed. A variant that must have extra steps gets a route of its own.
- After any failure, a board needs a repair before its next step. To allow a plain retest, give the route a repair that voids nothing. A repair without permission clears a failure too, and the failed step still has to be passed.
- A board may be repaired without having failed. Every repair voids packing, and a failed repair still voids its steps.

### Ovens
- A failed oven pass counts. A branch or a repair is offered only if it leaves enough oven passes to finish, and a board that can't finish goes to quarantine at once.
- An oven step with an empty `voids` still voids packing. Packing never voids itself, even if it's an oven step with `voids`. If packing is an oven step, a board needs a pass for it as soon as it's missing a step that will void it.
- Cooling runs from when a result's first copy arrives.

### Holds and lapses
- A result that has been corrected or withdrawn never holds the board again, and still counts toward a full history. Withdrawing one doesn't end a visit that had a PROCEED.
- A copy of a result that got `not_offered` is never recorded, even after its visit has been canceled or has lapsed. It gets `not_offered` again, or `conflict` once its scan has a recorded result.
- A hold whose operation is shown encoded can also be withdrawn by that operation's own bytes, followed by `pass` or `fail`.
- Two malformed results for a scan are copies if they have the same words, however those are spaced.
- A lapse counts once toward a full history, even if its CANCEL arrives too. A request that gets `unavailable` may not have made a lapse final.

### Stops and reviews
- A stop doesn't end an open visit, so that visit's result still counts as permitted. An ASK for a scan that has ended gets `scan_ended`, even if the board is stopped or scrapped.
- Nothing lets out a board that's in quarantine for a reason other than a stop. A SCRAP doesn't count toward a full history.
- A STOP, RELEASE or SCRAP for a serial that has no board gets `not_started`, even if no route matches it. A LOOK for a serial with neither gets `unknown_serial`.

### Datagrams
- A datagram that doesn't begin with a request's verb gets no reply. Nor does one that's over 1,024 bytes, unless it's a RESULT whose station, scan and serial can be read.
- `from` and `seen` are digits alone, of any length. `09` is the same as `9`, so it makes a copy and not a conflict.
- Full-width spaces around a serial don't count toward its 64 bytes.
