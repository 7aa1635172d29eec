# Reviews

## 2027-01-07, at cb25d79
Two bugs, both narrow, and some known gaps for the owner to decide. Everything here was seen on the built server. The sample route had its cooling waits set to 0 and `visit_seconds` to 2, to save waiting. A "tested" board has passed everything but packing, skipping the audit.

**Tried, with nothing else found:**
- Lapses at smt, xray, ict, rework and packing, across a restart, and with holds and late results.
- 6,000 results with odd endings, withdrawing each hold by its `held` line. Empty and 65 KB datagrams.
- Eight scans racing for each of 100 boards, and eight copies of each result at once.
- Eight kills under load, which lost none of 141,412 confirmed results.
- A second server on the same data, a linked data folder, one replaced in use, and each data file cut short, damaged or removed. None gave a wrong answer.
- 25 odd or bad routes files, reloads after bad edits, and data saved by four earlier builds.
- The largest routes and histories. The slowest request took 4.6 s (see bug 2).

Not tried: setting the clock, or a full disk.

### Bugs
**1. An upgrade loses a repair's open visit if its serial was padded, and the board is cleared for packing.** This needs data from a build before 18f30c6.
- Input: on the build at 836796a, AR4 is tested. `ASK rework r AR4`, with U+3000 after the serial, gets PROCEED. Before its result is sent, start today's build on that data, and send `ASK packing p AR4`.
- Right answer: `WAIT packing p AR4 result rework r`. Both spellings now name one board, the bench may have replaced a chip, and README.md says that no other scan is let in until that visit ends. That's the answer if the old build is f2322f9.
- It gave `PROCEED packing p AR4 pack`.

**2. A result that arrives in time loses its permission if the server is busy until the deadline.** With 900 seconds, this only hits a result in a visit's last moments, and costs a repeat of the step.
- Input: add a route with 100 oven steps, 99 repairs that void them all and one that voids nothing, all with 64-byte names, and `max_oven_passes` 1000. Board B1 passes 99 steps and has 890 results of that last repair. AR1's `ASK ict t1 AR1` gets PROCEED, with 2 seconds to go. At once send an ASK for B1 at its repair station, which takes 4.6 s, and 0.1 s later `RESULT ict t1 AR1 circuit-test pass`.
- Right answer: circuit-test has passed, by rule 14 in NOTES.md and the ticket's "a result that arrives in time counts as it does today".
- It gave RECORDED, with `missing circuit-test ict not_permitted`.

### For the owner to decide
README.md or NOTES.md names each of these, and each could hurt.

New with lapses:
1. **Some forgotten visits never lapse, though the ticket says that all do.** After its time was up, an oven visit still gave other scans `WAIT … result`, and so did a rework visit on a tested board. This is the open question in NOTES.md.
2. **A lapse can hide a failure until the board has shipped.** `ict t1` lapses, a retest passes, and the board is packed and gets `GOTO … dock packed`. Only when t1's late `circuit-test fail` arrives is it sent to rework.
3. **A lapse lets a board out of its audit.** `ASK xray` gets PROCEED and lapses. The board then passes its other tests and is cleared for packing, with no X-ray result or review.
4. **A lapsed repair's late result clears a newer failure.** A board fails circuit-test, and `rework r1` lapses. After another repair it fails again. r1's `no-fault-found pass` then arrives, and `ASK ict` gets PROCEED, with no repair since that failure.

Older:

5. **A repair sent with no ASK can miss its board, which is then cleared for packing.** There's no warning, just RECORDED, if the serial is misread (AR1O4 for AR104), or has an invisible U+00A0 or U+200B after it. The bench does get `malformed` if a full-width space joins the serial to the operation, a NUL follows the serial, the scan id is missing or over 64 bytes, or the RESULT is a datagram's second line. But the real board isn't held, though rule 8 in NOTES.md reads as if it would be.
6. **An upgrade can quarantine a good board for good.** On the build at 836796a, AR7 is tested with U+3000 after its serial, and is cleared for packing. One CANCEL names it without the space. Today's build takes that empty record as the board, and shows five `misfiled` holds. Sending each result again makes all five `not_permitted`, and the board gets `GOTO … review oven_limit`, which no RELEASE lifts.
7. **A late copy of an ASK that got GOTO can take the board.** At the oven, that visit never lapses, so the board waits for a CANCEL by hand.

Already settled by the owner, and still as described: anyone can CANCEL a bench's visit, after which packing gets PROCEED, and a late copy of a RELEASE whose `seen` was too high lifts a stop that nobody has read.

## 2027-01-07, second review, at ce56a43
Three more bugs, all narrow, and more gaps for the owner to decide. The code is the same as in the review above, whose findings aren't repeated. Everything here was seen on the built server, with `visit_seconds` at 900. Clock changes and disk errors were faked in that process's system calls. Runs that needed neither had the cooling waits set to 0.

**Tried, with nothing else found:**
- 60,000 random requests on 600 boards, with lapses, stops and work without permission. The reply lines, including each `why`, `stopped`, `cooling` and LOOK entry, matched a separate model. It had no holds, and didn't check the entries' times.
- The clock set forward, and back by 50 seconds, by 8 hours and to 1970. A lapse at 899 and 900 seconds.
- A full disk and failing syncs, recovery from each, and starting on a full disk.
- 300,000 boards and 3.6 million requests, in under 80 MB of memory. After a kill, every board's answer was right.
- That data damaged while in use. Some requests got no reply, none got a wrong one, and a restart exited with 4.
- Routes swapped through a linked folder, rolled back, emptied and reloaded by SIGHUP. Nested and Chinese prefixes, huge cooling waits, odd numbers in a LOOK, and a second server on the same port.

### Bugs
**1. After an upgrade, a copy of one result lifts another's hold, and a board with a new chip is cleared for packing without circuit-test.** Like bug 1 above, this needs a padded serial in an old build's data, but no visit is open.
- Input: on the build at 836796a, AR5 is tested. With U+3000 after the serial, `RESULT rework r5 AR5 reflash pass` is RECORDED, and `RESULT rework r5 AR5 replace-chip pass` gets `conflict`. Start today's build on that data, which shows `held rework r5 replace-chip pass`. Send the reflash's RESULT again, pass function-test, and send `ASK packing p AR5`.
- Right answer: every ASK gets `WAIT … result rework r5`, since the chip's result was never corrected or withdrawn (rules 1, 7 and 10 in NOTES.md). That's the answer if the serial wasn't padded, or if today's build took both results.
- The hold vanished, and it gave `PROCEED packing p AR5 pack`. Sending the chip's RESULT again doesn't help. Before the reflash's copy it gets `unknown_operation`, though the route has it, and afterward it gets `conflict` and doesn't hold the board.

**2. A result that arrives early in its visit loses its permission if the disk is full until the deadline.** This is akin to bug 2 above, but it needs no extreme route, and isn't limited to a visit's last moments.
- Input: `ASK ict t1 AR2` gets PROCEED, and the disk fills. From 10 seconds on, `RESULT ict t1 AR2 circuit-test pass` is sent every 10 seconds, and gets `unavailable`. At 910 seconds there's room, and it's sent again. Failing syncs do the same.
- Right answer: circuit-test has passed, as it has on a route with no `visit_seconds`. README.md's list of what the proofs miss names `unavailable`, but rule 14 and the ticket's "a result that arrives in time counts as it does today" make no such exception.
- It gave RECORDED, with `missing circuit-test ict not_permitted`.

**3. A `held` line shows an unprintable operation as it came, if `pass` or `fail` follows it.** Someone who types what they see can't withdraw it.
- Input: `RESULT rework r1 AR0 replace-chip pass`, with an invisible U+200E after `replace-chip`.
- Right answer: `held rework r1 replace-chip%E2%80%8E#sha256:… pass`. README.md says that a word that isn't printable is percent-encoded, and this one is if the result ends in `PASS`.
- It gave the raw character, so the line reads `held rework r1 replace-chip pass`, and a WITHDRAW of those words gets `not_held`. The control code U+009B and a word with `#sha256:` in it aren't encoded there either.

### For the owner to decide
1. **Any operation of the route ends a repair's visit, and counts as correcting its hold.** A tested board is let in as `rework r1`, and `replace-chip PASS` holds it. `RESULT rework r1 AR1 function-test pass`, which wasn't on the PROCEED, is RECORDED and lifts the hold, and packing gets PROCEED. In the other order, the same two results leave the board held. A `reflash pass` lifts the hold too, and the board is then cleared without circuit-test.
2. **Setting the clock back makes cold boards hot again.** It went back 8 hours, as when a clock on Shenzhen time is corrected to UTC. A tested board that had left the oven an hour before, and had been cleared for packing, got `WAIT … cooling 24957`. Neither a restart nor a RELEASE ends such a wait. NOTES.md only warns of setting it forward, which did let a hot board in at once.
3. **An outage of 15 minutes sends finished work back to be done again.** `smt` is let in, and the server is down for 900 seconds. Its `place pass` is then `not_permitted`, the oven says `GOTO … smt next_step`, and `smt` gets PROCEED to place a board that has its parts. The ticket asks for this.
4. **Placing a board again needs no reflow or retest.** A tested board gets a `place fail` with no ASK, then no-fault-found, and is let in for `place`. Once that passes, packing gets PROCEED. Only an oven step may have `voids`, so `place` can't be given any.
5. **A route that's saved twice in one edit stays as first saved.** Version 6 is picked up, and then a burn-in step is added to it. Only the log says that this was refused. New boards are cleared for packing with no burn-in, and the next restart exits with 2.
6. **The CANCEL that README.md suggests after a GOTO fixes a new board's route for good.** ARX1 is turned away and canceled before the route for `ARX` is published. It stays on the route for `AR`, with no work done, and is later cleared for packing without its own route's test.
7. **A station that cancels each WAIT and scans again can fill a good board's history.** After 995 rounds behind one open repair, which is 17 minutes at one a second, the repair's RESULT got `history_full`. The board can only be scrapped.
8. **A STOP whose reason is two words, or 22 Chinese characters, stops nothing.** It gets `ERROR - - - malformed`, and packing gets PROCEED. A reason may contain U+2028 or U+009B, though, which reach other stations as they came.
9. **Each copy of a slow ASK holds up the whole line again.** On an extreme route (132 branches, 67 repairs and 990 results), an ASK takes 2 s. Sent every 0.2 s until it was answered, it kept another board waiting for 44 s.
