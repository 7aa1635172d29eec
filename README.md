# Assembly Station Gatekeeper
A UDP server that tells a factory station whether a scanned board belongs there. It checks the customer's route, with its optional branches, cooling waits and limit on oven passes, and tracks which tests each repair or oven pass has made worthless. Quality staff can stop a suspect board, read its history, and release or scrap it. It has no sign-in, so keep it on the factory's own network.

    stet build
    tmp/main --listen 127.0.0.1:7400 --routes routes.json --data data

Then, in bash, scan a new board at the wrong station:

    $ exec 3<> /dev/udp/127.0.0.1/7400
    $ echo ASK ict scan-1 AR0001 >&3; dd bs=64k count=1 status=none <&3
    GOTO ict scan-1 AR0001 smt next_step
    route acme-router 4
    oven_passes 0 3
    missing place smt not_done
    missing reflow-top oven not_done
    missing reflow-bottom oven not_done
    missing circuit-test ict not_done
    missing function-test fct not_done
    missing pack packing not_done

## The protocol
Each request is one datagram of words. A name, an id or a reason is 1 to 64 bytes of UTF-8. For each visit, the station makes up a scan id that it has never used for that board. Machines that do the same job share a station's name, so they should put their own names in their ids.

    ASK station scan serial
    RESULT station scan serial operation pass|fail
    CANCEL station scan serial
    WITHDRAW station scan serial words…
    STOP station scan serial reason
    LOOK station scan serial from
    RELEASE station scan serial seen
    SCRAP station scan serial seen

Send a request again until it's answered. After PROCEED, do one of the operations once, and send RESULT. If nothing was done, send CANCEL. **No other scan is let in until one of those arrives, or the visit lapses.**

A GOTO doesn't end its scan, so a late copy of that ASK can take the board once it's due there. A station can CANCEL the scan to guard against that.

A result that can't be recorded may have been a repair, so it **holds the board**. CANCEL doesn't lift a hold.
- After `unknown_operation` or `malformed`, send the right result for that scan, or WITHDRAW the wrong one.
- After `not_offered`, which is an open visit's result for an operation that's in the route but wasn't on its PROCEED, do the same. The visit stays open. If that work was really done, first send it under a new scan id.
- After `conflict`, which is a second, different result for a scan, WITHDRAW that result. If the work was really done, first send it under a new scan id.

The PROCEED only guards a visit that's open, and only so far. **Any operation on it corrects a hold,** so `reflash pass` lifts a hold for `replace-chip PASS`. **A scan with no open visit may report any operation of the route,** which is recorded as work without permission, and corrects that scan's holds too.

A WITHDRAW ends with the words that the `held` line has after its station and scan, which are those that followed the result's serial. A word that isn't printable text is shown percent-encoded, as in `%FF#sha256:a810…`, with a digest that tells it from any other. So is one that contains `#sha256:`. Words that would take over 800 bytes are cut short, and end in a digest too, so they always fit in a WITHDRAW's 1,024 bytes. A board with a full history takes no WITHDRAW of a hold.

A reply's first line is a verb, the request's `station scan serial`, and then:

| Verb | Followed by | Meaning |
|-|-|-|
| PROCEED | `operation…` | Do any one of these. |
| WAIT | `cooling seconds` | Ask again then. |
| WAIT | `result station scan` | That visit hasn't ended. If its machine has died, and it doesn't lapse, find out what it did, and send its RESULT or CANCEL for it. If there's a `held` line, correct or withdraw that result. |
| GOTO | `station reason` | The reason is `next_step`, `needs_repair` or `packed`, or for quarantine, `scrapped`, `stopped`, `oven_limit`, `no_repair` or `history_full`. |
| RECORDED, CANCELED, WITHDRAWN, STOPPED, RELEASED, SCRAPPED | | It's on disk. |
| HISTORY | `total` | The board has this many entries. |
| ERROR | a word from src/refusal.stet | The next line explains it. Only `unavailable` is worth sending again. A malformed request is named `- - -` and changes nothing, unless it's a RESULT whose station and scan can be read, and whose serial has a board or a route. |

The other lines, which most errors leave out, give the board's route and version, its oven passes and their limit, `scrapped` or else the earliest stop in force (`stopped failures step` or `stopped request reason`), `cooling seconds` if it's hot, `held station scan words…` for the first result that holds it, and `missing step station why` for each step that it still needs. The why is `not_done`, `failed`, `not_permitted` or `voided_by operation`.

### When a visit lapses
On a route version with `visit_seconds`, a visit is due to lapse once that long has passed since its first PROCEED. That's by the server's clock, includes time when the server is down, and isn't extended by asking again. Once it has lapsed, the board stands as if the scan's CANCEL had arrived. Other scans don't wait for it, its ASK gets `scan_ended`, its CANCEL gets CANCELED, and its RESULT is work without permission. A lapse is neither a pass nor a failure and adds no entry, but it counts once toward a history's limit of 1,000.

A visit that's due to lapse is still open to its own RESULT, which is handled as if it were in time, however late it is. **Any other request for that board, except a LOOK, makes the lapse final.** That includes a copy of the visit's own ASK. So a result that was sent in time, and kept waiting by a full disk or an outage, still loses its permission if such a request is handled first.

A visit doesn't lapse while:
- Its own result holds the board, so a correction still counts as permitted. If that's withdrawn and the time is up, it's due to lapse then.
- The history is full, since its CANCEL would be refused too.
- **Any operation on its PROCEED is an oven pass, needs cooling, or voids a step that the board has passed.** The work may have been done, and ignoring it could get the board overheated, let in hot or packed untested. Such a visit waits for its RESULT or CANCEL. On the sample route, that's `oven` and `bga`, and `rework` if the board has a passed test.

### Stopping and reviewing a board
Any station may STOP a board that has started, and a step's `max_failures` stops one too. An ASK then sends it to quarantine, ahead of any other GOTO or WAIT. RESULT, CANCEL and WITHDRAW work as usual. Here is a review, without the replies' `route`, `oven_passes` and `missing` lines:

    > STOP qa q1 AR0001 bad-reel
    STOPPED qa q1 AR0001
    stopped request bad-reel

    > ASK oven s2 AR0001
    GOTO oven s2 AR0001 review stopped
    stopped request bad-reel

    > LOOK review l1 AR0001 1
    HISTORY review l1 AR0001 2
    stopped request bad-reel
    entry 1 2027-01-07T08:30:00Z smt s1 place pass
    entry 2 2027-01-07T08:31:12Z qa q1 STOP bad-reel

    > RELEASE review d1 AR0001 2
    RELEASED review d1 AR0001

    > ASK oven s3 AR0001
    PROCEED oven s3 AR0001 reflow-top

A board's entries are its recorded results and its accepted STOPs, RELEASEs and SCRAPs, numbered from 1 in order of arrival. LOOK changes nothing, and shows up to 20 of them, starting at `from`. Times are in UTC, and work that had no permission ends in `not_permitted`.

Only the route's quarantine station may RELEASE or SCRAP, and only a stopped board, though one with a full history can always be scrapped. `seen` has to be the board's total. **Copy it from the LOOK that the reviewer read, and never guess it,** since a late copy of a request with too high a number is accepted if the total reaches it.
- RELEASE lifts every stop in force. Failures still need repairs, and missing steps, holds, open visits and the oven limit stay.
- SCRAP is final. Results are still taken, but the board is never let in again.

STOP, RELEASE and SCRAP share scan ids with each other, but not with visits. A copy of one that was accepted gets the same first line and changes nothing, so go by the `stopped` line for how the board stands now. Otherwise the first error that applies is given:

| Error | When |
|-|-|
| `not_started` | The board hasn't started. |
| `conflict` | A different one of the three was accepted for this scan. |
| `not_allowed` | It's a decision from another station. |
| `scrapped` | The board has been scrapped. |
| `stale` | `seen` isn't the total. |
| `not_stopped` | It's a decision on a board that isn't stopped, other than a SCRAP of a full one. |
| `history_full` | It's a STOP or a RELEASE, and the board has no room for it. |

### Serial numbers
A serial has no fixed form, so any word with a route's prefix is a board. Full-width spaces (U+3000) at either end of a serial are ignored in finding the board, and the reply repeats the serial as it was sent. No repair is offered to a board that has no recorded result, so a bench that misreads a serial gets a GOTO, and should scan again. **A misreading that names another real board, or comes with no ASK, can't be caught.**

**A full-width space doesn't separate words.** Typed in place of the space after a serial, it joins the next word to it, and so names another board. Such a RESULT gets `malformed`, and doesn't hold the real board, so send it again with a plain space.

## Routes
[routes.json](routes.json) is an example with every field. A new board gets the route with the longest `serial_prefix` that matches. The last step is packing. A step or a repair may have `oven` and `cool_seconds`, a step may be in an optional `branch`, and a repair lists the steps that it `voids`. An oven step may have `voids` too, which lists only later steps that aren't oven steps. Each result of that step, pass or fail, permitted or not, then voids those steps and packing as a repair does, but doesn't clear a failure. A step may have `max_failures`, of 1 or more. Its recorded failure that reaches that number stops the board, and so does each later one. Failures without permission count, and nothing resets the count. A route may have `visit_seconds`, a whole number from 1 to 86,400, and without it no visit lapses. `quarantine` names the station for boards that are stopped, scrapped or can't be finished, and `shipping` the one for boards that are packed.

To change a route, give it a new `version`. The server rereads the file within about ten seconds. If anything in it is wrong, it logs why and keeps the routes that it had. The data folder keeps the old versions, for the boards that are on them.

## Known limits
- A board with a full history takes no WITHDRAW of a hold. It's in quarantine for good either way.
- A `held` line doesn't encode its station or its scan id, or U+200B in any word. A line with such an invisible character can be copied into a WITHDRAW, but not retyped.

## What's proved
The rules below hold for every route and every history, within these limits:
- **They cover only the results that the server has saved for that board.** They miss work that nobody reports, even if its visit has lapsed, work reported under a wrong serial, and a result that got `- - - malformed`, `unknown_serial` or `unavailable`.
- **Order and time are the server's.** A result counts from when the server handles it, and not from when the work was done. So a repair that's reported late clears a newer failure, and a result that waits at a busy server can be overtaken by a request that makes its visit lapse.
- They take a station's word when it cancels a visit, or corrects or withdraws a result, and a reviewer's word for `seen`.
- What an earlier build saved under a second spelling of a serial (see NOTES.md) isn't part of the board's history, and holds the board instead. It's proved that each hold, result and open visit in the rows that are found holds the real board, unless it has been dealt with there or the history is full. Finding those rows, and saving those holds before the request is carried out, is only tested.
- Any request but a LOOK or the visit's own RESULT first saves a lapse that's due, even if the request is then refused. "Changes nothing" and "ends no visit" mean apart from that.

**A board isn't let in too soon.**
- It's cleared for packing only if each required step has passed, on a permission that was given after the last repair or oven pass that voids it. It also has no unrepaired failure, and isn't over its oven limit.
- No step is let in ahead of an earlier one that the board needs. Nothing is let in while the board is cooling, while another visit is open, or while a result holds it.
- A board isn't let into an oven once it has had all its passes, or in for a repair before it has a recorded result.

**A stopped board waits for its review.**
- A board is stopped exactly when it has had a STOP, or a failure at or past its step's `max_failures`, since its last release. A stopped or scrapped board is let in nowhere.
- A new STOP, RELEASE or SCRAP is accepted exactly when none of the errors above applies. It adds one entry and changes nothing else, so all that's said here of tests, holds and the oven limit is as true after a release. A copy or a refusal changes nothing, and nor does a LOOK.

**A good board isn't turned away.**
- A new scan is let in for exactly what the route has for the board at that station: its next step, a branch that it can begin, and, once it has a recorded result, the repairs that it has the oven passes for. The exceptions are a board that's stopped, scrapped or cooling, has a visit open, is held, has a full history or can't be finished within its oven limit.
- The reason in each WAIT and GOTO is true. GOTO names the station of the next step, of a repair that the board can have, of shipping or of quarantine, as its reason says.
- `oven_limit` is given only to a board that no further results could finish within the limit. Passing an operation that was offered never puts a board in that position, if no other result arrives during the visit.

**Results and visits are kept straight.**
- If a RESULT's station, scan and serial are valid words, it's read as a result for them, whatever words follow, and however many. Reading its operation, and its `pass` or `fail`, is only tested.
- A new result is recorded or holds the board, unless the board's history is full. A full history stays full.
- Retransmitting a result changes nothing, whether it was recorded, holds the board, or has been corrected or withdrawn. No scan is in a board's history twice.
- A hold is lifted only by a WITHDRAW of that very result, or by its scan's first recorded result. If that's a copy of a misfiled result, it lifts only its own hold.
- A request ends no visit but its own scan's. An open visit's result is recorded only for an operation on its PROCEED, even if that was given under a second spelling.

**A visit lapses only when it should.**
- A visit lapses exactly when a request other than a LOOK or its own RESULT finds that its time is up, and none of the three exceptions under [When a visit lapses](#when-a-visit-lapses) applies. The board is then just as that scan's CANCEL would have left it, with no new pass or failure.
- Until then, its result is recorded as permitted, however late it is, if it's for an operation on its PROCEED, the history isn't full, and that scan has no other result or visit under a second spelling.

**The replies are true of the saved board.**
- An ASK is decided by the rules above, from that serial's saved board and its route version. PROCEED means that the permission is saved.
- RECORDED means that the result is in that board's saved history. CANCELED, WITHDRAWN, STOPPED, RELEASED and SCRAPPED likewise mean that the request is saved.
- No request changes another board.
- A request that can be read and saved gets an ERROR only for an unknown serial or operation, an operation that its open visit wasn't offered, a copy of a refused result, a malformed result, a scan that has ended, a conflict, a full history, a CANCEL of a scan that holds the board, a WITHDRAW of a result that never did, or a STOP, RELEASE or SCRAP that's refused as above.
- The server sends nothing but replies. It sends one that isn't an ERROR only after the store has reported the change as saved.

**Every change to the saved data keeps these rules,** including one that's added later.
- It doesn't alter a board's route version, a published version, a recorded result or an accepted STOP, RELEASE or SCRAP.
- It doesn't drop an open visit, unless that scan has a result or a cancellation, which is how a lapse is saved.
- It gives a new visit exactly its route version's `visit_seconds`, or no limit if there's none, and never moves an open visit's deadline.
- It doesn't forget a result that has held the board.
- It counts work as permitted only if its permission had been saved.
- It records a result for the board's own open visit only if that's on its PROCEED, and then counts it as permitted.
- It gives permission only if the board isn't let in too soon, as above, and isn't stopped or scrapped.
- It leaves a scrapped board scrapped. It leaves a stopped one stopped, unless its one new entry is a RELEASE from the quarantine station whose `seen` counts all the others.

The proofs take the word of Stet's store that it keeps what it has reported as saved. They cover the calls that return, and don't rule out a panic, which would end that request with nothing saved and no reply.

## What's checked as it runs
The rules about changes are also checked at each write, except for three that are only proved: those on a visit's deadline, on giving permission, and on stopped and scrapped boards. Each ASK and RESULT checks that the board's saved route has the right name and version. A route's own rules, such as that no name is used twice, are checked when it's read.

## What's only tested
- That two different malformed results are never taken for copies, that a `held` line's words are printable and tell one hold from another, and that a WITHDRAW of those words is read as naming that hold.
- Receiving a request, and reading it, apart from a RESULT's first four words.
- Writing the reply. The decision is proved, and so is the first word of a PROCEED or a confirmation, but not the rest of the text. That includes the names on a PROCEED's line, the WAIT and GOTO lines, which word an ERROR has, the seconds left to cool and the `held` line. Which steps are missing is proved, but their lines and the `why` on each are only tested.
- Taking the full-width spaces off a serial. It's proved only that none is left at either end, and that a serial with none is unchanged.
- Which entries a LOOK shows, in what order, and their lines. That the `stopped` line names the earliest stop in force.
- That GOTO picks the first of the repairs that a board can have.
- Reading and reloading the routes file, choosing a new board's route, and reading boards that an earlier build saved. That includes finding those that it saved under a padded serial.
- That a lapse which a refusal has shown stays final after a crash, or when the clock is set back.
- That nothing confirmed is lost, with simulated crashes, power failures and bad disks, and stations that race each other.

src/requests.tests also compares the replies with a model of the physical board, while datagrams are delayed and repeated and stations misbehave. It uses the sample route and hundreds of generated ones, with several branches, ovens in branches, oven steps that void later steps, and repairs that void oven steps. In some runs, careless reviewers stop, read, release and scrap the board too, and a logbook of the datagrams says what each reply should be. Operators also walk away from visits, and report operations that they weren't offered. Other runs hold results back past `visit_seconds`, and check that the real board is never overheated, let in hot, or packed without a step that's outside the branches.

src/misfiled.tests draws an earlier build's requests under four spellings of a serial, and checks that no open visit, hold or recorded result is lost after the upgrade, whatever results are sent then.
