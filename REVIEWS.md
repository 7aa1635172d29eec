# Reviews

## 2027-01-07, at cb25d79
Two bugs, both narrow, and some known gaps for the owner to decide. Everything here was seen on the built server. The sample route had its cooling waits set to 0 and `visit_seconds` to 2, to save waiting. A "tested" board has passed everything but packing, skipping the audit.

**Tried, with nothing else found:**
- Lapses at smt, xray, ict, rework and packing, across a restart, and with holds and late results.
- 6,000 results with odd endings, withdrawing each hold by its `held` line. Empty and 65 KB datagrams.
- Eight scans racing for each of 100 boards, and eight copies of each result at once.
- Eight kills under load, which lost none of 141,412 confirmed results.
- A second server on the same data, a linked data folder, one replaced in use, and each data file cut short, damaged or removed. None gave a wrong answer.
- 25 odd or bad routes files, reloads after bad edits, and data saved by four earlier builds.
- The largest routes and histories. The slowest request took 4.6 s (see bug 2).

Not tried: setting the clock, or a full disk.

### Bugs
**1. An upgrade loses a repair's open visit if its serial was padded, and the board is cleared for packing.** This needs data from a build before 18f30c6.
- Input: on the build at 836796a, AR4 is tested. `ASK rework r AR4`, with U+3000 after the serial, gets PROCEED. Before its result is sent, start today's build on that data, and send `ASK packing p AR4`.
- Right answer: `WAIT packing p AR4 result rework r`. Both spellings now name one board, the bench may have replaced a chip, and README.md says that no other scan is let in until that visit ends. That's the answer if the old build is f2322f9.
- It gave `PROCEED packing p AR4 pack`.

**2. A result that arrives in time loses its permission if the server is busy until the deadline.** With 900 seconds, this only hits a result in a visit's last moments, and costs a repeat of the step.
- Input: add a route with 100 oven steps, 99 repairs that void them all and one that voids nothing, all with 64-byte names, and `max_oven_passes` 1000. Board B1 passes 99 steps and has 890 results of that last repair. AR1's `ASK ict t1 AR1` gets PROCEED, with 2 seconds to go. At once send an ASK for B1 at its repair station, which takes 4.6 s, and 0.1 s later `RESULT ict t1 AR1 circuit-test pass`.
- Right answer: circuit-test has passed, by rule 14 in NOTES.md and the ticket's "a result that arrives in time counts as it does today".
- It gave RECORDED, with `missing circuit-test ict not_permitted`.

### For the owner to decide
README.md or NOTES.md names each of these, and each could hurt.

New with lapses:
1. **Some forgotten visits never lapse, though the ticket says that all do.** After its time was up, an oven visit still gave other scans `WAIT … result`, and so did a rework visit on a tested board. This is the open question in NOTES.md.
2. **A lapse can hide a failure until the board has shipped.** `ict t1` lapses, a retest passes, and the board is packed and gets `GOTO … dock packed`. Only when t1's late `circuit-test fail` arrives is it sent to rework.
3. **A lapse lets a board out of its audit.** `ASK xray` gets PROCEED and lapses. The board then passes its other tests and is cleared for packing, with no X-ray result or review.
4. **A lapsed repair's late result clears a newer failure.** A board fails circuit-test, and `rework r1` lapses. After another repair it fails again. r1's `no-fault-found pass` then arrives, and `ASK ict` gets PROCEED, with no repair since that failure.

Older:

5. **A repair sent with no ASK can miss its board, which is then cleared for packing.** There's no warning, just RECORDED, if the serial is misread (AR1O4 for AR104), or has an invisible U+00A0 or U+200B after it. The bench does get `malformed` if a full-width space joins the serial to the operation, a NUL follows the serial, the scan id is missing or over 64 bytes, or the RESULT is a datagram's second line. But the real board isn't held, though rule 8 in NOTES.md reads as if it would be.
6. **An upgrade can quarantine a good board for good.** On the build at 836796a, AR7 is tested with U+3000 after its serial, and is cleared for packing. One CANCEL names it without the space. Today's build takes that empty record as the board, and shows five `misfiled` holds. Sending each result again makes all five `not_permitted`, and the board gets `GOTO … review oven_limit`, which no RELEASE lifts.
7. **A late copy of an ASK that got GOTO can take the board.** At the oven, that visit never lapses, so the board waits for a CANCEL by hand.

Already settled by the owner, and still as described: anyone can CANCEL a bench's visit, after which packing gets PROCEED, and a late copy of a RELEASE whose `seen` was too high lifts a stop that nobody has read.
