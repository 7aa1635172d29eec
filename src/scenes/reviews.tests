// Quality staff stop a board, read its history, and release or scrap it.
import tasks
import server/scenarios { power_loss, start }
import ../main {
  entries_from, exchange, pass, pass_circuit_test, pass_every_test, repair, send, with_server,
}

with scenarios

test "a stopped board goes to quarantine, even if it's hot, held and in another's visit" {
  with_server(() => {
    pass("smt", "s1", "place")
    expect send("ASK oven s2 AR1") == "PROCEED oven s2 AR1 reflow-top"
    expect send("RESULT bga s3 AR1 reball pass") == "RECORDED bga s3 AR1"
    expect send("RESULT bga s4 AR1 rebal pass") == "ERROR bga s4 AR1 unknown_operation"
    expect exchange("STOP qa q1 AR1 bad-reel").starts_with("""
      STOPPED qa q1 AR1
      route acme-router 4
      oven_passes 1 3
      stopped request bad-reel
      cooling 300
      held bga s4 rebal pass
      missing reflow-top oven not_done
      """)

    expect exchange("STOP qa q2 AR1 dropped").contains("\nstopped request bad-reel\n")
    for scan in ["oven s2", "rework s5", "review s6"] {
      expect send("ASK {scan} AR1") == "GOTO {scan} AR1 review stopped"
    }

    expect send("WITHDRAW bga s4 AR1 rebal pass") == "WITHDRAWN bga s4 AR1"
    expect send("CANCEL oven s2 AR1") == "CANCELED oven s2 AR1"
    expect send("ASK oven s2 AR1") == "ERROR oven s2 AR1 scan_ended"
  })
}

test "a stop needs a board that has started, and doesn't share its scan id with a visit" {
  with_server(() => {
    for serial in ["AR1", "ZZ1"] {
      expect send("STOP smt s1 {serial} bad-reel") == "ERROR smt s1 {serial} not_started"
    }

    expect send("ASK smt s1 AR1") == "PROCEED smt s1 AR1 place"
    expect send("STOP smt s1 AR1 bad-reel") == "STOPPED smt s1 AR1"
    reply = exchange("RESULT smt s1 AR1 place pass")
    expect reply.starts_with("RECORDED smt s1 AR1\n") and not reply.contains("missing place")
    expect send("STOP smt s1 AR1 bad-reel") == "STOPPED smt s1 AR1"
    expect exchange("STOP smt s1 AR1 dropped")
      == "ERROR smt s1 AR1 conflict\nThis scan already has another STOP, RELEASE or SCRAP.\n"
  })
}

test "a STOP's reason has to be one word, and a RELEASE with a leading zero is the same RELEASE" {
  with_server(() => {
    pass("smt", "s1", "place", "AR502")
    expect send("STOP qa q1 AR502 bad reel") == "ERROR - - - malformed"
    expect send("STOP qa q1 AR502 bad-reel") == "STOPPED qa q1 AR502"
    for seen in ["02", "2"] {
      expect send("RELEASE review d1 AR502 {seen}") == "RELEASED review d1 AR502"
    }

    expect send("RELEASE review d1 AR502 3") == "ERROR review d1 AR502 conflict"
    expect send("LOOK review l1 AR502 1") == "HISTORY review l1 AR502 3"
  })
}

// Returns a reply's first line, and any that says that the board is stopped or scrapped.
fn send_for_status(request: Str) -> List<Text> {
  lines = exchange(request).lines().map(line => Text(line))
  [lines[0]] + lines.filter(line => line.starts_with("stopped") or line == "scrapped")
}

test "a board that's stopped while it's being packed isn't shipped until it's released" {
  with_server(() => {
    pass_every_test("AR202")
    expect send("ASK packing p3 AR202") == "PROCEED packing p3 AR202 pack"
    stop = "STOP qa q3 AR202 bad-reel"
    expect send_for_status(stop) == ["STOPPED qa q3 AR202", "stopped request bad-reel"]
    expect send("ASK packing p3 AR202") == "GOTO packing p3 AR202 review stopped"
    expect send("RESULT packing p3 AR202 pack pass") == "RECORDED packing p3 AR202"
    expect send("ASK dock k3 AR202") == "GOTO dock k3 AR202 review stopped"

    expect send("RELEASE review d3 AR202 6") == "ERROR review d3 AR202 stale"
    expect send("RELEASE review d4 AR202 7") == "RELEASED review d4 AR202"
    expect send_for_status(stop) == ["STOPPED qa q3 AR202"]
    expect send("STOP qa q3 AR202 dropped") == "ERROR qa q3 AR202 conflict"
    expect send("ASK dock k3 AR202") == "GOTO dock k3 AR202 dock packed"
  })
}

fn fail_function_test(scan: Str, serial: Str) -> List<Text> {
  expect send("ASK fct {scan} {serial}") == "PROCEED fct {scan} {serial} function-test"
  send_for_status("RESULT fct {scan} {serial} function-test fail")
}

test "a third failure stops a board, and a fourth stops it again after its release" {
  with_server(() => {
    pass_circuit_test("AR201")
    for scan in ["t1", "t2"] {
      expect fail_function_test(scan, "AR201") == ["RECORDED fct {scan} AR201"]
      repair(scan, "no-fault-found", "AR201")
    }

    stopped: Text = "stopped failures function-test"
    expect send_for_status("RESULT fct t2 AR201 function-test fail") == ["RECORDED fct t2 AR201"]
    expect fail_function_test("t3", "AR201") == ["RECORDED fct t3 AR201", stopped]
    expect send("ASK rework r1 AR201") == "GOTO rework r1 AR201 review stopped"
    expect send("LOOK review l1 AR201 8") == "HISTORY review l1 AR201 9"
    expect entries_from("8", "AR201")
      == ["8 rework t2 no-fault-found pass", "9 fct t3 function-test fail"]

    expect send("RELEASE fct d1 AR201 9") == "ERROR fct d1 AR201 not_allowed"
    expect send("RELEASE review d1 AR201 8") == "ERROR review d1 AR201 stale"
    release = "RELEASE review d2 AR201 9"
    expect send_for_status(release) == ["RELEASED review d2 AR201"]
    expect send("ASK fct f2 AR201") == "GOTO fct f2 AR201 rework needs_repair"
    repair("r2", "reflash", "AR201")
    expect fail_function_test("t4", "AR201") == ["RECORDED fct t4 AR201", stopped]

    power_loss()
    start([])
    expect send_for_status(release) == ["RELEASED review d2 AR201", stopped]
    expect send("ASK rework r3 AR201") == "GOTO rework r3 AR201 review stopped"
    expect send("LOOK review l2 AR201 1") == "HISTORY review l2 AR201 12"
  })
}

test "a LOOK gives the total, the usual lines, and then up to 20 entries" {
  with_server(() => {
    pass_every_test()
    for i in 6..=25 {
      expect send("STOP qa q{i} AR1 bad-reel") == "STOPPED qa q{i} AR1"
    }

    expect exchange("LOOK qa l1 AR1 25") == """
      HISTORY qa l1 AR1 25
      route acme-router 4
      oven_passes 2 3
      stopped request bad-reel
      missing pack packing not_done
      entry 25 2027-03-01T09:04:00Z qa q25 STOP bad-reel

      """

    expect entries_from("5", "AR1")
      == ["5 fct s3 function-test pass"]
        + List.filled_by(19, i => Text("{i + 6} qa q{i + 6} STOP bad-reel"))
    for from in ["26", "9".repeat(40)] {
      expect send("LOOK qa l1 AR1 {from}") == "HISTORY qa l1 AR1 25"
      expect entries_from(from, "AR1").is_empty()
    }
  })
}

test "a LOOK doesn't start a board" {
  with_server(() => {
    expect send("LOOK qa l6 AR205 1") == "HISTORY qa l6 AR205 0"
    expect send("STOP qa q6 AR205 bad-reel") == "ERROR qa q6 AR205 not_started"
    expect send("LOOK qa l6 ZZ1 1") == "ERROR qa l6 ZZ1 unknown_serial"
    for request in ["LOOK qa l6 AR205 0", "STOP qa q6 AR205", "RELEASE review d1 AR205 all"] {
      expect send(request) == "ERROR - - - malformed"
    }
  })
}

test "a release excuses neither a hold nor the tests that a repair has voided" {
  with_server(() => {
    pass_every_test("AR203")
    expect send("STOP qa q4 AR203 bad-reel") == "STOPPED qa q4 AR203"
    expect send("RESULT rework r4 AR203 replace-chip pass") == "RECORDED rework r4 AR203"
    expect send("RESULT rework r5 AR203 reflsah pass") == "ERROR rework r5 AR203 unknown_operation"
    expect entries_from("7", "AR203") == ["7 rework r4 replace-chip pass not_permitted"]

    ask = "ASK packing p4 AR203"
    expect send(ask) == "GOTO packing p4 AR203 review stopped"
    expect send("RELEASE review d5 AR203 7") == "RELEASED review d5 AR203"
    expect entries_from("8", "AR203") == ["8 review d5 RELEASE"]
    expect send(ask) == "WAIT packing p4 AR203 result rework r5"
    expect send("WITHDRAW rework r5 AR203 reflsah pass") == "WITHDRAWN rework r5 AR203"
    expect send(ask) == "GOTO packing p4 AR203 ict next_step"
  })
}

test "a release doesn't excuse the oven limit, and a scrap is final" {
  with_server(() => {
    pass_every_test("AR204")
    for scan in ["oven h1", "oven h2"] {
      expect send("RESULT {scan} AR204 reflow-top pass") == "RECORDED {scan} AR204"
    }

    ask = "ASK ict t6 AR204"
    expect send(ask) == "GOTO ict t6 AR204 review oven_limit"
    expect send("SCRAP review d6 AR204 7") == "ERROR review d6 AR204 not_stopped"
    expect send("STOP qa q1 AR204 overheated") == "STOPPED qa q1 AR204"
    expect send("RELEASE review d7 AR204 8") == "RELEASED review d7 AR204"
    expect send(ask) == "GOTO ict t6 AR204 review oven_limit"

    expect send("STOP qa q2 AR204 overheated") == "STOPPED qa q2 AR204"
    scrap = "SCRAP review d8 AR204 10"
    expect send(scrap) == "SCRAPPED review d8 AR204"
    power_loss()
    start([])
    expect send_for_status(ask) == ["GOTO ict t6 AR204 review scrapped", "scrapped"]
    expect send("RELEASE review d9 AR204 11") == "ERROR review d9 AR204 scrapped"
    expect send(scrap) == "SCRAPPED review d8 AR204"
  })
}

test "a board with 1,000 results can't be stopped, but can be scrapped" {
  with_server(() => {
    for i in 0..1_000 {
      expect send("RESULT rework r{i} AR207 no-fault-found pass") == "RECORDED rework r{i} AR207"
    }

    expect send("STOP qa q8 AR207 worn") == "ERROR qa q8 AR207 history_full"
    expect send("SCRAP review d1 AR207 1000") == "SCRAPPED review d1 AR207"
    expect send("ASK smt s8 AR207") == "GOTO smt s8 AR207 review scrapped"
    expect entries_from("1001", "AR207") == ["1001 review d1 SCRAP"]
  })
}

test "when a release and its copy race a new stop, the board is left stopped" {
  with_server(() => {
    pass("smt", "s1", "place")
    expect send("STOP qa q1 AR1 bad-reel") == "STOPPED qa q1 AR1"
    requests: List<Text> = [
      "RELEASE review d1 AR1 2",
      "STOP qa q2 AR1 dropped",
      "RELEASE review d1 AR1 2",
    ]
    replies = simulate(only: [], () => tasks.map_index(3, i => send(requests[i], "sender-{i}")))
    expect replies[1] == "STOPPED qa q2 AR1" and replies[2] == replies[0]

    status = send_for_status("ASK oven s2 AR1")
    expect status[0] == "GOTO oven s2 AR1 review stopped"
    was_first = replies[0] == "RELEASED review d1 AR1" and status[1] == "stopped request dropped"
    was_late = replies[0] == "ERROR review d1 AR1 stale" and status[1] == "stopped request bad-reel"
    expect was_first or was_late
  })
}

test "when one reviewer releases a board as another scraps it, only one decision stands" {
  with_server(() => {
    pass("smt", "s1", "place")
    expect send("STOP qa q1 AR1 bad-reel") == "STOPPED qa q1 AR1"
    requests: List<Text> = ["RELEASE review d1 AR1 2", "SCRAP review d2 AR1 2"]
    replies = simulate(only: [], () => tasks.map_index(2, i => send(requests[i], "sender-{i}")))
    if send("ASK oven s2 AR1") == "PROCEED oven s2 AR1 reflow-top" {
      expect replies == ["RELEASED review d1 AR1", "ERROR review d2 AR1 stale"]
    } else {
      expect replies == ["ERROR review d1 AR1 scrapped", "SCRAPPED review d2 AR1"]
    }
  })
}

test "whatever fails, a confirmed stop is kept" {
  with_server(() => {
    pass("smt", "s1", "place")
    reply = simulate(() => send("STOP qa q1 AR1 bad-reel"))
    power_loss()
    start([])
    standing = send("ASK oven s2 AR1", "another machine")
    was_saved = standing == "GOTO oven s2 AR1 review stopped"
    was_dropped = standing == "PROCEED oven s2 AR1 reflow-top"
    expect was_saved or (was_dropped and not reply.starts_with("STOPPED"))
  })
}
