# Notes

## Rules that must always hold
1. A board is never cleared for packing until every required test has passed since the last repair or oven pass that voids it.
2. A retransmitted result never counts as another oven pass.
3. Each board keeps the route version that it started with.
4. A board is never let into an oven once it has had all its oven passes.
5. A board is never let into a station before it has cooled, or ahead of a step that it still needs.
6. A result that the server has confirmed is never lost.
7. A visit is never ended by another scan, and a hold ends only when its result is corrected or withdrawn.
8. A RESULT that names a board is never passed over, however the rest is written. It's recorded or it holds the board, unless the history is full.
9. A board is never quarantined for its oven limit while it could still be finished.
10. Boards and route versions that an earlier build saved still open, with their history and holds.
11. A stopped board is let in nowhere until it's released by a reviewer who has seen that stop, however requests are repeated or delayed.
12. A scrapped board is never let in again.
13. A release never gets a board past a test, a hold or its oven limit.
14. A visit never lapses before its time is up, and until its lapse is final, its result counts as if there were no time limit.
15. A lapse never counts as a pass or as a failure.
16. An open visit's result is recorded only for an operation on its PROCEED.
17. An upgrade never lets a board past an open visit or a hold, under any spelling of its serial.
18. Every hold can be withdrawn by the words that its `held` line shows, unless the history is full.

## Other rules
- There is no sign-in, so anyone who can reach the port can speak for any station.
- A branch may be skipped, and has to be finished once begun. A variant that must have extra steps gets a route of its own.
- Work without permission does its harm (an oven pass, what it voids, a failure), and a pass earns nothing. A repair without permission still clears a failure, and the failed step still has to be passed.
- A board is stopped by any station's STOP, and by each recorded failure of a step from its `max_failures` on. Nothing resets that count.
- Only the quarantine station of the board's own route version may RELEASE or SCRAP it, only if it's stopped, and only with `seen` equal to its total of entries. A full board may be scrapped without being stopped.
- A refused RELEASE or SCRAP is forgotten, so a late copy of one whose `seen` was too high is accepted if the total has reached it.
- A RELEASE lifts stops alone. Nothing lets out a board that's in quarantine for another reason.
- A stop doesn't end an open visit, so that visit's result still counts as permitted. An ASK for a scan that has ended gets `scan_ended`, even if the board is stopped or scrapped.
- A STOP, RELEASE or SCRAP for a serial that has no board gets `not_started`, even if no route matches it. A LOOK for a serial with neither gets `unknown_serial`.
- `from` and `seen` are digits alone, of any length. `09` is the same as `9`, so it makes a copy and not a conflict.
- A GOTO doesn't end its scan.
- A board starts, and takes its route version, at its first PROCEED, result or cancellation, even if that result is refused and holds it. A scan that's turned away doesn't start it, and nor does a LOOK.
- Every step outside a branch is required, whether or not it's a test. A step that has passed can't be repeated until it's voided.
- A branch is entered by its first step, and only while no later step of the route stands as passed.
- After any failure, a board needs a repair before its next step. To allow a plain retest, give the route a repair that voids nothing.
- A board may be repaired without having failed, but no repair is offered until it has a recorded result. Every repair voids packing, and a failed repair still voids its steps.
- An oven step with an empty `voids` still voids packing. Packing never voids itself, even if it's an oven step with `voids`. If packing is an oven step, a board needs a pass for it as soon as it's missing a step that will void it.
- GOTO names the station of the first repair in the route that the board can still have.
- A failed oven pass counts. A branch or a repair is offered only if it leaves enough oven passes to finish, and a board that can't finish goes to quarantine at once.
- Cooling runs from when a result first arrives, by the server's clock, so setting that clock forward shortens it.
- A visit is due to lapse, as if its CANCEL had arrived, once its route version's `visit_seconds` have passed since its first PROCEED. It doesn't lapse while its own result holds the board, or if the history is full, since a CANCEL would be refused then.
- Nor does a visit lapse while any operation on its PROCEED is an oven pass, needs cooling, or voids a step that stands as passed. Its result then counts as permitted, however late it is.
- A visit that lapses doesn't begin a branch. Its late result does.
- A lapse is saved by the board's next request other than a LOOK or that visit's own RESULT, even one that's refused, and is then final. A request that gets `unavailable` may not have saved it. Until then, setting the server's clock back lengthens the visit. Setting it forward shortens it.
- A result that arrives after its scan was canceled, or its lapse became final, is work without permission.
- A result that has been corrected or withdrawn never holds the board again. Withdrawing one doesn't end a visit that had a PROCEED.
- A copy of a result that got `not_offered` is never recorded, even after its visit has been canceled or has lapsed. It gets `not_offered` again, or `conflict` once its scan has a recorded result.
- A hold whose operation is shown encoded can also be withdrawn by that operation's own bytes, followed by `pass` or `fail`.
- Two malformed results for a scan are copies if they have the same words, however those are spaced.
- Full-width spaces around a serial don't count toward its 64 bytes.
- A board that an earlier build saved under a serial with full-width spaces around it is found by its plain serial. If it was saved under several spellings, the board is the one with the fewest spaces before it, and then the fewest after. The others' holds hold it, and so do their results, shown as `replace-chip pass misfiled`, until each is sent again or withdrawn.
- A misfiled result is its scan's result, even once it has been withdrawn. So a copy of it lifts no hold but its own, and a different result for that scan gets `conflict`.
- A visit that's open under another spelling holds the board too, shown as `visit misfiled`, unless its scan has a result or a cancellation under any of them. It can't be canceled, and doesn't lapse. Withdrawing it ends it, and so does a result that's on its PROCEED, which is work without permission.
- A hold from a build that had no WITHDRAW is shown, and withdrawn, as `? fail`.
- A route has at most 200 steps and repairs. A board with 1,000 results, cancellations, lapses, STOPs and RELEASEs, counting refused results, goes to quarantine, and takes no more of them. So a board that's full and stopped can't be released. A SCRAP doesn't count.
- A datagram that doesn't begin with a request's verb gets no reply. Nor does one that's over 1,024 bytes, unless it's a RESULT whose station, scan and serial can be read.
- The server won't start with a bad routes file, and exits with 2.
