# Assembly Station Gatekeeper
This is a UDP server that keeps a factory's circuit boards from skipping a test, or coming back from repair at the wrong point. Before a station works on a board, it asks the server, which tells it to proceed, to wait, or to send the board somewhere else. Afterward the station reports what it did. From those reports the server knows which steps each board still needs, whether it's hot, how often it has been in an oven, and which of its tests a repair or an oven pass has made worthless.

Before you rely on it, read [Known limits](#known-limits), [What's proved](#whats-proved) and [What's only tested](#whats-only-tested). Before you upgrade, read [Data from earlier builds](#data-from-earlier-builds).

## The words it uses
- A **route** is the customer's list of steps for a product, ending in packing, with the repairs that are allowed. Steps and repairs are both **operations**. An operation **voids** a step if the board has to pass that step again afterward.
- A **scan** is one reading of a board's serial number at a station. It's named by the station and an id that the station makes up.
- A **visit** begins when a scan is told to proceed, and ends when the station reports its result or cancels. While a visit is open, no other scan is let in.
- A **hold** is placed on a board when its result can't be recorded, such as one with a misspelled operation. That work may have been a repair, so the board is let in nowhere until the result is corrected or withdrawn.
- A **lapse** ends a visit that has been forgotten for too long, as if it had been canceled.
- **Work without permission** is a result that's reported with no visit open for its scan. It does all its harm, so it counts as an oven pass or a failure and voids steps as usual, but a step's pass earns nothing.
- **Quarantine** is the station for boards that quality staff have stopped or scrapped, and for those that can't be finished.

## Try it
Build the server, and start it on the sample route. It keeps the boards' histories in the folder `data`, which it creates.

    stet build
    tmp/main --listen 127.0.0.1:7400 --routes routes.json --data data

In a second terminal, in bash, make a command that sends one request and prints the reply:

    $ exec 3<> /dev/udp/127.0.0.1/7400
    $ send() { echo "$*" >&3; dd bs=64k count=1 status=none <&3; }

The station `smt` scans a new board, AR0001, and calls that scan `s1`. It's told to proceed with the step `place`, and the other lines say where the board stands:

    $ send ASK smt s1 AR0001
    PROCEED smt s1 AR0001 place
    route acme-router 4
    oven_passes 0 3
    missing place smt not_done
    missing reflow-top oven not_done
    missing reflow-bottom oven not_done
    missing circuit-test ict not_done
    missing function-test fct not_done
    missing pack packing not_done

That visit is now open, so the oven has to wait for its result:

    $ send ASK oven s2 AR0001 | head -1
    WAIT oven s2 AR0001 result smt s1

The result ends the visit:

    $ send RESULT smt s1 AR0001 place pass | head -1
    RECORDED smt s1 AR0001

If the board now skips the oven and turns up at the circuit tester, it's sent back:

    $ send ASK ict s3 AR0001 | head -1
    GOTO ict s3 AR0001 oven next_step

The server remembers AR0001 even after a restart, so use another serial, such as AR0002, to go through this again. Ctrl-C stops the server.

## The protocol
### Requests
Each request is one datagram of words. A name, an id or a reason is 1 to 64 bytes of UTF-8. Send a request again until it's answered.

| Request | What it does |
|-|-|
| `ASK station scan serial` | It asks whether the board belongs at this station. |
| `RESULT station scan serial operation pass`, or `fail` | It reports what was done. |
| `CANCEL station scan serial` | It ends a scan in which nothing was done. |
| `WITHDRAW station scan serial words…` | It takes back a result that holds the board. |
| `STOP station scan serial reason` | It stops a suspect board. |
| `LOOK station scan serial from` | It reads the board's history. |
| `RELEASE station scan serial seen` | It lets a stopped board go on. |
| `SCRAP station scan serial seen` | It takes a board off the line for good. |

For each visit, the station makes up a scan id that it has never used for that board. Machines that do the same job share a station's name, so they should put their own names in their ids. After PROCEED, do one of the operations once and send RESULT, or do nothing and send CANCEL.

### Replies
A reply's first line is a verb, the request's `station scan serial`, and then these words:

| Verb | Followed by | Meaning |
|-|-|-|
| PROCEED | `operation…` | Do any one of these. |
| WAIT | `cooling seconds` | The board is hot, so ask again then. |
| WAIT | `result station scan` | That visit hasn't ended. If its machine has died, and it doesn't lapse, find out what it did, and send its RESULT or CANCEL for it. If there's a `held` line, correct or withdraw that result. |
| GOTO | `station reason` | Take the board there. The reason is `next_step`, `needs_repair` or `packed`, or for quarantine, `scrapped`, `stopped`, `oven_limit`, `no_repair` or `history_full`. |
| RECORDED, CANCELED, WITHDRAWN, STOPPED, RELEASED, SCRAPPED | | The request is saved on disk. |
| HISTORY | `total` | The board has this many entries. |
| ERROR | a word from [src/refusal.stet](src/refusal.stet) | The next line explains it. Only `unavailable` is worth sending again. |

The other lines say where the board stands, and most errors leave them out.

| Line | Meaning |
|-|-|
| `route name version` | The board is on this version of this route. |
| `oven_passes count limit` | It has been through an oven this many times. |
| `scrapped`, `stopped failures step` or `stopped request reason` | It has been scrapped, or else this is the earliest stop in force. |
| `cooling seconds` | It's hot for this much longer. |
| `held station scan words…` | This is the first result that holds it. |
| `missing step station why` | It still needs this step. The why is `not_done`, `failed`, `not_permitted` or `voided_by operation`. |

A malformed request gets `ERROR - - - malformed` and changes nothing. The exception is a RESULT whose station and scan can be read, and whose serial has a board or a route, which holds that board.

### Lifting a hold
A RESULT holds the board if it gets one of these errors. A CANCEL doesn't lift the hold.
- After `unknown_operation` or `malformed`, send the right result for that scan, or WITHDRAW the wrong one.
- `not_offered` means that an open visit reported an operation that's in the route but wasn't on its PROCEED. The visit stays open, so correct or withdraw the result in the same way. If that work was really done, first send it under a new scan id.
- `conflict` means that the scan already has a different result, so WITHDRAW the second one. If that work was really done, first send it under a new scan id.

A WITHDRAW ends with the words that the `held` line has after its station and scan, which are those that followed the result's serial. A word that isn't printable text is shown percent-encoded, as in `%FF#sha256:a810…`, with a digest that tells it from any other. So is one that contains `#sha256:`. Words that would take over 800 bytes are cut short, and end in a digest too, so they always fit in a WITHDRAW's 1,024 bytes.

### When a visit lapses
On a route version with `visit_seconds`, a visit is due to lapse once that long has passed since its first PROCEED. That's by the server's clock, includes time when the server is down, and isn't extended by asking again.

A visit that's due to lapse is still open to its own RESULT, which is handled as if it were in time, however late it is. **Any other request for that board, except a LOOK, makes the lapse final,** even if that request is refused. That includes a copy of the visit's own ASK.

The board then stands as if the scan's CANCEL had arrived. Other scans don't wait for it, its ASK gets `scan_ended`, its CANCEL gets CANCELED, and its RESULT is work without permission. A lapse is neither a pass nor a failure, and a LOOK doesn't show it.

A visit doesn't lapse in these three cases:
- Its own result holds the board, so a correction still counts as permitted. If that's withdrawn and the time is up, it's due to lapse then.
- The history is full, since its CANCEL would be refused too.
- **Any operation on its PROCEED is an oven pass, needs cooling, or voids a step that the board has passed.** The work may have been done, and ignoring it could get the board overheated, let in hot or packed untested. Such a visit waits for its RESULT or CANCEL. On the sample route, that's `oven` and `bga`, and `rework` if the board has a passed test.

### Stopping and reviewing a board
Any station may STOP a board that has started, and a step's `max_failures` stops one too. An ASK then sends it to quarantine, ahead of any other GOTO or WAIT. RESULT, CANCEL and WITHDRAW work as usual. This review carries on from the example above, and only its times will differ from yours:

    $ send STOP qa q1 AR0001 bad-reel | head -1
    STOPPED qa q1 AR0001
    $ send ASK oven s4 AR0001 | head -1
    GOTO oven s4 AR0001 review stopped
    $ send LOOK review l1 AR0001 1 | grep -v missing
    HISTORY review l1 AR0001 2
    route acme-router 4
    oven_passes 0 3
    stopped request bad-reel
    entry 1 2027-01-07T08:30:00Z smt s1 place pass
    entry 2 2027-01-07T08:31:12Z qa q1 STOP bad-reel
    $ send RELEASE review d1 AR0001 2 | head -1
    RELEASED review d1 AR0001
    $ send ASK oven s5 AR0001 | head -1
    PROCEED oven s5 AR0001 reflow-top

A board's entries are its recorded results and its accepted STOPs, RELEASEs and SCRAPs, numbered from 1 in order of arrival. LOOK changes nothing, and shows up to 20 of them, starting at `from`. Times are in UTC, and work that had no permission ends in `not_permitted`.

Only the route's quarantine station may RELEASE or SCRAP, and only a stopped board, though one with a full history can always be scrapped. `seen` has to be the board's total. **Copy it from the LOOK that the reviewer read, and never guess it.**
- RELEASE lifts every stop in force. Failures still need repairs, and missing steps, holds, open visits and the oven limit stay.
- SCRAP is final. Results are still taken, but the board is never let in again.

STOP, RELEASE and SCRAP share scan ids with each other, but not with visits. A copy of one that was accepted gets the same first line and changes nothing, so go by the `stopped` line for how the board stands now. Otherwise the first error that applies is given:

| Error | When |
|-|-|
| `not_started` | The board hasn't started. |
| `conflict` | A different one of the three was accepted for this scan. |
| `not_allowed` | It's a decision from another station. |
| `scrapped` | The board has been scrapped. |
| `stale` | `seen` isn't the total. |
| `not_stopped` | It's a decision on a board that isn't stopped, other than a SCRAP of a full one. |
| `history_full` | It's a STOP or a RELEASE, and the board has no room for it. |

### Serial numbers
A serial has no fixed form, so any word with a route's prefix is a board. Full-width spaces (U+3000) at either end of a serial are ignored in finding the board, and the reply repeats the serial as it was sent. No repair is offered to a board that has no recorded result, so a bench that misreads a serial gets a GOTO, and should scan again.

## Routes
The routes file is a JSON list of routes, and [routes.json](routes.json) is an example with every field.

| Field | Where | Meaning |
|-|-|-|
| `name`, `version` | route | A board keeps the version that it started on. |
| `serial_prefix` | route | A new board gets the route with the longest prefix that matches its serial. |
| `max_oven_passes` | route | A board may go through an oven this many times. |
| `visit_seconds` | route | A visit has this long, as a whole number from 1 to 86,400. Without it, no visit lapses. |
| `quarantine`, `shipping` | route | These name the quarantine station, and the station for boards that are packed. |
| `steps`, `repairs` | route | Each has a `name` and a `station`. The steps are in order, and the last is packing. |
| `oven`, `cool_seconds` | step or repair | The operation is an oven pass, or the board has to cool for this long after it. |
| `branch` | step | The step is in this optional branch. A board may skip a branch, but has to finish one that it begins. |
| `voids` | repair | These steps have to be passed again afterward. |
| `voids` | oven step | It may list only later steps that aren't oven steps. Each result of the step, pass or fail, permitted or not, voids those and packing as a repair does, but doesn't clear a failure. |
| `max_failures` | step | It's 1 or more. The step's recorded failure that reaches this number stops the board, and so does each later one. Failures without permission count, and nothing resets the count. |

To change a route, give it a new `version`. The server rereads the file within about ten seconds. If anything in it is wrong, it logs why and keeps the routes that it had, but it won't start with such a file, and exits with 2. The data folder keeps the old versions, for the boards that are on them.

## Known limits
**The server believes what it's told.**
- There is no sign-in, so anyone who can reach the port can speak for any station, or cancel its visit. Keep the server on the factory's own network.
- Any operation on a visit's PROCEED corrects that scan's holds, so `reflash pass` lifts a hold for `replace-chip PASS`. A scan with no open visit may report any operation of the route, which corrects its holds too.

**A request that's slightly wrong can miss its board.**
- A STOP whose reason is two words, or over 64 bytes, gets `malformed` and stops nothing. That's as few as 22 Chinese characters.
- An invisible U+00A0 or U+200B after a serial names another board.
- A misread serial can't be caught if it names another real board, or comes in a RESULT with no ASK. The board that was really repaired then keeps its tests.
- A full-width space doesn't separate words. Typed in place of the space after a serial, it joins the next word to it, and so names another board. Such a RESULT gets `malformed`, and doesn't hold the real board. Nor does one whose station, scan id or serial can't be read, so put it right and send it again.

**Late requests and lapses can mislead it.**
- A GOTO doesn't end its scan, so a late copy of that ASK can take the board once it's due there. A station can CANCEL the scan to guard against that.
- A refused RELEASE or SCRAP is forgotten, so a late copy of one whose `seen` was too high is accepted if the total has reached that number.
- A lapse can hide a failure until after packing. The board can pass a retest and be packed before the first visit's failure arrives.
- A lapse can let a board out of its audit, since a visit that lapses doesn't begin a branch. Its late result does.
- A result counts from when the server handles it, and not from when the work was done. So a repair that's reported late clears a newer failure. And a result that's kept waiting by a busy server, a full disk or an outage loses its permission, if another request makes its visit lapse first.

**It trusts its own clock.**
- Setting the clock back lengthens cooling, even for a board that had cooled. It also lengthens a visit whose lapse isn't final. Setting the clock forward shortens both.

**A board's route may not be the one that you meant.**
- A route that's saved twice under one version stays as first saved, once the server has read it. Only the log says so, and the next restart exits with 2.
- A CANCEL starts a board, and so fixes its route, though no work has been done on it.
- Placing a board again needs no new reflow or test, since only a repair or an oven step can void anything.

**Sizes are limited.**
- A history is full at 1,000 results, holds, cancellations, lapses, STOPs and RELEASEs. The board then goes to quarantine for good, and takes no more of them. A station that cancels each WAIT and scans again can fill a good board's history.
- A full history takes no WITHDRAW of a hold.
- A route has at most 200 steps and repairs. On such extreme routes, with nearly full histories, an ASK takes seconds and delays other boards, and so does each copy of it.

**Some invisible characters are shown as they came.**
- A `held` line doesn't encode its station or its scan id, or U+200B in any word. A line with such a character can be copied into a WITHDRAW, but not retyped. A STOP's reason isn't encoded either.

**An upgrade can cost a good board.**
- A board that an old build saved under both a padded and a plain serial can end in quarantine, as the next section explains.

## Data from earlier builds
Today's build opens all that an earlier build saved. **Earlier builds may refuse today's data,** so back up the data folder before an upgrade if you might go back.

A hold from a build that had no WITHDRAW is shown, and withdrawn, as `? fail`.

Builds before commit 18f30c6 took a serial that was padded with full-width spaces for a board of its own. Such a board is now found by its plain serial. If it was saved under several spellings, the real board is the one with the fewest spaces before its serial, and then the fewest after. What's under the others is **misfiled**. It isn't part of the board's history, and holds the board instead:
- A hold under another spelling is shown and lifted as usual.
- A misfiled result is shown as, for example, `replace-chip pass misfiled`, until it's sent again or withdrawn. It's its scan's result even once it has been withdrawn. So a copy of it lifts no hold but its own, and a different result for that scan gets `conflict`.
- A misfiled open visit is shown as `visit misfiled`, unless its scan has a result or a cancellation under any spelling. It can't be canceled, and doesn't lapse. Withdrawing it ends it, and so does a result that's on its PROCEED, which is work without permission.

Permission that was given under another spelling doesn't count. So if most of a board's work is misfiled, sending it again uses up oven passes and earns no steps, which can leave the board in quarantine for its oven limit.

It's proved that each hold, result and open visit under the spellings that are found holds the real board, unless it has been dealt with there or the history is full. It's also proved that a copy of a misfiled result lifts only its own hold, and that a misfiled visit's result is recorded only for an operation on its PROCEED, while that visit holds the board. Reading old data, finding the other spellings, and saving their holds before the request is carried out are only tested. src/misfiled.tests draws an earlier build's requests under four spellings of a serial, and checks that no open visit, hold or recorded result is lost after the upgrade, whatever results are sent then.

## What's proved
The rules below hold for every route and every history, within these limits:
- **They cover only the results that the server has saved for that board.** They miss work that nobody reports, even if its visit has lapsed, work reported under a wrong serial, and a result that got `- - - malformed`, `unknown_serial` or `unavailable`. What's proved of misfiled work is in the section above.
- **Order and time are the server's,** and not those in which the work was done.
- They take a station's word when it cancels a visit, or corrects or withdraws a result, and a reviewer's word for `seen`.
- Any request but a LOOK or the visit's own RESULT first saves a lapse that's due, even if the request is then refused. "Changes nothing" and "ends no visit" mean apart from that.

**A board isn't let in too soon.**
- It's cleared for packing only if each required step has passed, on a permission that was given after the last repair or oven pass that voids it. It also has no unrepaired failure, and isn't over its oven limit.
- No step is let in ahead of an earlier one that the board needs. Nothing is let in while the board is cooling, while another visit is open, or while a result holds it.
- A board isn't let into an oven once it has had all its passes, or in for a repair before it has a recorded result.

**A stopped board waits for its review.**
- A board is stopped exactly when it has had a STOP, or a failure at or past its step's `max_failures`, since its last release. A stopped or scrapped board is let in nowhere.
- A new STOP, RELEASE or SCRAP is accepted exactly when none of the errors above applies. It adds one entry and changes nothing else, so all that's said here of tests, holds and the oven limit is as true after a release. A copy or a refusal changes nothing, and nor does a LOOK.

**A good board isn't turned away.**
- A new scan is let in for exactly what the route has for the board at that station: its next step, a branch that it can begin, and, once it has a recorded result, the repairs that it has the oven passes for. The exceptions are a board that's stopped, scrapped or cooling, has a visit open, is held, has a full history or can't be finished within its oven limit.
- The reason in each WAIT and GOTO is true. GOTO names the station of the next step, of a repair that the board can have, of shipping or of quarantine, as its reason says.
- `oven_limit` is given only to a board that no further results could finish within the limit. Passing an operation that was offered never puts a board in that position, if no other result arrives during the visit.

**Results and visits are kept straight.**
- If a RESULT's station, scan and serial are valid words, it's read as a result for them, whatever words follow, and however many. Reading its operation, and its `pass` or `fail`, is only tested.
- A new result is recorded or holds the board, unless the board's history is full. A full history stays full.
- Retransmitting a result changes nothing, whether it was recorded, holds the board, or has been corrected or withdrawn. No scan is in a board's history twice.
- A hold is lifted only by a WITHDRAW of that very result, or by its scan's first recorded result.
- A request ends no visit but its own scan's. An open visit's result is recorded only for an operation on its PROCEED.

**A visit lapses only when it should.**
- A visit lapses exactly when a request other than a LOOK or its own RESULT finds that its time is up, and none of the three exceptions under [When a visit lapses](#when-a-visit-lapses) applies. The board is then just as that scan's CANCEL would have left it, with no new pass or failure.
- Until then, its result is recorded as permitted, however late it is, if it's for an operation on its PROCEED, the history isn't full, and that scan has nothing misfiled.

**The replies are true of the saved board.**
- An ASK is decided by the rules above, from that serial's saved board and its route version. PROCEED means that the permission is saved.
- RECORDED means that the result is in that board's saved history. CANCELED, WITHDRAWN, STOPPED, RELEASED and SCRAPPED likewise mean that the request is saved.
- No request changes another board.
- A request that can be read and saved gets an ERROR only for an unknown serial or operation, an operation that its open visit wasn't offered, a copy of a refused result, a malformed result, a scan that has ended, a conflict, a full history, a CANCEL of a scan that holds the board, a WITHDRAW of a result that never did, or a STOP, RELEASE or SCRAP that's refused as above.
- The server sends nothing but replies. It sends one that isn't an ERROR only after the store has reported the change as saved.

**Every change to the saved data keeps these rules,** including one that's added later.
- It doesn't alter a board's route version, a published version, a recorded result or an accepted STOP, RELEASE or SCRAP.
- It doesn't drop an open visit, unless that scan has a result or a cancellation, which is how a lapse is saved.
- It gives a new visit exactly its route version's `visit_seconds`, or no limit if there's none, and never moves an open visit's deadline.
- It doesn't forget a result that has held the board.
- It counts work as permitted only if its permission had been saved.
- It records a result for the board's own open visit only if that's on its PROCEED, and then counts it as permitted.
- It gives permission only if the board isn't let in too soon, as above, and isn't stopped or scrapped.
- It leaves a scrapped board scrapped. It leaves a stopped one stopped, unless its one new entry is a RELEASE from the quarantine station whose `seen` counts all the others.

The proofs take the word of Stet's store that it keeps what it has reported as saved. They cover the calls that return, and don't rule out a panic, which would end that request with nothing saved and no reply.

## What's checked as it runs
The rules about changes are also checked at each write, except for three that are only proved: those on a visit's deadline, on giving permission, and on stopped and scrapped boards. Each ASK and RESULT checks that the board's saved route has the right name and version. A route's own rules, such as that no name is used twice, are checked when it's read.

## What's only tested
Tests check these, and no proof covers them:
- A request is received and read correctly. Only a RESULT's first four words are proved to be.
- A reply's text is right. The decision is proved, and so is the first word of a PROCEED or a confirmation, but not the rest. That includes the names on a PROCEED's line, the WAIT and GOTO lines, which word an ERROR has, the seconds left to cool and the `held` line. Which steps are missing is proved, but not their lines or the `why` on each.
- Two different malformed results are never taken for copies. A `held` line's words are printable and tell one hold from another, and a WITHDRAW of those words names that hold.
- Full-width spaces are taken off a serial. It's proved only that none is left at either end, and that a serial with none is unchanged.
- A LOOK shows the right entries, in order, and the `stopped` line names the earliest stop in force.
- GOTO names the station of the first repair in the route that the board can still have.
- The routes file is read and reloaded, and a new board gets the right route.
- A lapse that a refusal has shown stays final after a crash, or when the clock is set back.
- Nothing confirmed is lost, with simulated crashes, power failures and bad disks, and stations that race each other.

src/factory.tests also compares the replies with a model of the physical board, while datagrams are delayed and repeated and stations misbehave. It uses the sample route and hundreds of generated ones, with several branches, ovens in branches, oven steps that void later steps, and repairs that void oven steps. In some runs, careless reviewers stop, read, release and scrap the board too, and a logbook of the datagrams says what each reply should be. Operators also walk away from visits, and report operations that they weren't offered. Other runs hold results back past `visit_seconds`, and check that the real board is never overheated, let in hot, or packed without a step that's outside the branches.

## Finding your way in the code
A datagram goes from src/talk.stet to src/protocol.stet, which reads it, and then to src/requests.stet, which carries it out. src/gate.stet answers an ASK, src/review.stet decides on stops, and src/board.stet keeps a board's history. The rules for every saved change are in src/state.stet, and the words that the claims use are in src/terms/.

A module's tests are beside it, and those of the whole server are in src/scenes/, by subject. To check a change, run `stet prove --thorough` and then `stet test --thorough --scripts`.
