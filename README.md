# Assembly Station Gatekeeper
A UDP server that tells a factory station whether a scanned board belongs there. It checks the customer's route, with its optional branches, cooling waits and limit on oven passes, and tracks which tests each repair has made worthless. It has no sign-in, so keep it on the factory's own network.

    stet build
    tmp/main --listen 127.0.0.1:7400 --routes routes.json --data data

Then, in bash, scan a new board at the wrong station:

    $ exec 3<> /dev/udp/127.0.0.1/7400
    $ echo ASK ict scan-1 AR0001 >&3; dd bs=64k count=1 status=none <&3
    GOTO ict scan-1 AR0001 smt next_step
    route acme-router 1
    oven_passes 0 3
    missing place smt not_done
    missing reflow-top oven not_done
    missing reflow-bottom oven not_done
    missing circuit-test ict not_done
    missing function-test fct not_done
    missing pack packing not_done

## The protocol
Each request is one datagram of words. A word is 1 to 64 bytes of UTF-8. For each visit, the station makes up a scan id that it has never used for that board. Machines that do the same job share a station's name, so they should put their own names in their ids.

    ASK station scan serial
    RESULT station scan serial operation pass|fail
    CANCEL station scan serial

Send a request again until it's answered. After PROCEED, do one of the operations once, and send RESULT. If nothing was done, send CANCEL. **No other scan is let in until one of those arrives.**

A reply's first line is a verb, the request's `station scan serial`, and then:

| Verb | Followed by | Meaning |
|-|-|-|
| PROCEED | `operation…` | Do any one of these. |
| WAIT | `cooling seconds` | Ask again then. |
| WAIT | `result station scan` | That visit hasn't ended. If its machine has died, find out what it did, and send its RESULT or CANCEL for it. |
| GOTO | `station reason` | The reason is `next_step`, `needs_repair` or `packed`, or for quarantine, `oven_limit`, `no_repair` or `history_full`. |
| RECORDED, CANCELED | | It's on disk. |
| ERROR | a word from src/refusal.stet | The next line explains it. Only `unavailable` is worth sending again. A malformed request is named `- - -`. |

The other lines, which most errors leave out, give the board's route and version, its oven passes and their limit, `cooling seconds` if it's hot, and `missing step station why` for each step that it still needs. The why is `not_done`, `failed`, `not_permitted` or `voided_by repair`.

## Routes
[routes.json](routes.json) is an example with every field. A new board gets the route with the longest `serial_prefix` that matches. The last step is packing. A step or a repair may have `oven` and `cool_seconds`, a step may be in an optional `branch`, and a repair lists the steps that it `voids`. `quarantine` and `shipping` name the stations for boards that can't be finished and boards that are packed.

To change a route, give it a new `version`. The server rereads the file within about ten seconds. If anything in it is wrong, it logs why and keeps the routes that it had. The data folder keeps the old versions, for the boards that are on them.

## What's proved
These are about the decision for a scan, given the results that have reached the server.
- A board is cleared for packing only if each required step has passed, on a permission that was given after the last repair affecting it. It also has no unrepaired failure, and isn't over its oven limit. A new scan at packing clears any board that meets all that and would stay within the limit, unless it's already packed, is still cooling, has a visit open or has a full history.
- No step is let in ahead of an earlier one that the board needs. Nothing is let in while the board is cooling, or while another visit is open.
- A board isn't let into an oven once it has had all its passes.
- Retransmitting a recorded result changes nothing, and no scan is in a board's history twice.
- No change to the saved data alters a board's route version, a published version or a recorded result. That each request is judged by the board's own version is checked on every call.

## What's only tested
Reading requests and writing replies, the station that GOTO names, the list of what's missing, when a branch or a repair is offered, CANCEL, choosing a new board's route, and reloading routes. So is the rule that nothing confirmed is lost, with simulated crashes, power failures and bad disks. One test compares the replies with a model of the physical board, while datagrams are delayed and repeated and stations misbehave.
