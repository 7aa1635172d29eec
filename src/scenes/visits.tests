// A board is let in for one visit at a time, which ends with its result or its CANCEL.
import tasks
import server/scenarios { power_loss, start, wait, write_file }
import ../main { exchange, next_version, pass, pass_every_test, routes_file, send, with_server }

with scenarios

test "a station is told what to do, and what's missing" {
  with_server(() => {
    expect send("ASK smt s1 AR1") == "PROCEED smt s1 AR1 place"
    expect send("ASK oven s2 AR1") == "WAIT oven s2 AR1 result smt s1"
    expect send("RESULT smt s1 AR1 place pass") == "RECORDED smt s1 AR1"
    expect send("ASK smt s1 AR1") == "ERROR smt s1 AR1 scan_ended"
    expect exchange("ASK fct s3 AR1") == """
      GOTO fct s3 AR1 oven next_step
      route acme-router 4
      oven_passes 0 3
      missing reflow-top oven not_done
      missing reflow-bottom oven not_done
      missing circuit-test ict not_done
      missing function-test fct not_done
      missing pack packing not_done

      """
  })
}

test "anyone can free a board from a station that has died" {
  with_server(() => {
    expect send("ASK smt s1 AR1") == "PROCEED smt s1 AR1 place"
    expect send("ASK smt s2 AR1") == "WAIT smt s2 AR1 result smt s1"
    for _ in 0..2 {
      expect send("CANCEL smt s1 AR1", "line lead") == "CANCELED smt s1 AR1"
    }

    expect send("ASK smt s2 AR1") == "PROCEED smt s2 AR1 place"
  })
}

test "a late copy of an ASK that got GOTO takes the board, unless its scan was canceled" {
  with_server(() => {
    for scan in ["oven o1", "oven o2"] {
      expect send("ASK {scan} AR503") == "GOTO {scan} AR503 smt next_step"
    }

    expect send("CANCEL oven o1 AR503") == "CANCELED oven o1 AR503"
    pass("smt", "s1", "place", "AR503")
    expect send("ASK oven o1 AR503") == "ERROR oven o1 AR503 scan_ended"
    expect send("ASK oven o2 AR503") == "PROCEED oven o2 AR503 reflow-top"
    expect send("ASK oven o3 AR503") == "WAIT oven o3 AR503 result oven o2"
  })
}

test "no repair is offered to a board that has no recorded result, as when a serial is misread" {
  with_server(() => {
    ask = "ASK rework r4 AR1O4"
    expect send(ask) == "GOTO rework r4 AR1O4 smt next_step"
    expect send("ASK smt s4 AR1O4") == "PROCEED smt s4 AR1O4 place"
    expect send("CANCEL smt s4 AR1O4") == "CANCELED smt s4 AR1O4"
    expect send(ask) == "GOTO rework r4 AR1O4 smt next_step"

    pass("smt", "s5", "place", "AR1O4")
    expect send(ask) == "PROCEED rework r4 AR1O4 no-fault-found reflash replace-chip"
    expect send("RESULT rework r6 AR1O6 reflash pass") == "RECORDED rework r6 AR1O6"
  })
}

test "a board goes on cooling through a restart" {
  with_server(() => {
    pass("smt", "s1", "place")
    pass("oven", "s2", "reflow-top")
    expect send("ASK oven s3 AR1") == "WAIT oven s3 AR1 cooling 120"
    power_loss()
    start([])
    wait(100s)
    expect send("ASK oven s3 AR1").starts_with("WAIT oven s3 AR1 cooling ")
    wait(20s)
    expect send("ASK oven s3 AR1") == "PROCEED oven s3 AR1 reflow-bottom"
  })
}

test "when two machines scan a board at once, only one gets it" {
  with_server(() => {
    replies = simulate(only: [], () => tasks.map_index(3, i => send("ASK smt s{i} AR1", "smt-{i}")))
    expect replies.count(reply => reply.starts_with("PROCEED")) == 1
    expect replies.count(reply => reply.starts_with("WAIT")) == 2
  })
}

test "when a repair and packing both scan a board at once, only one gets it" {
  with_server(() => {
    pass_every_test()
    replies = simulate(
      only: [],
      () => tasks.map(["packing", "rework"], station => send("ASK {station} s4 AR1", station)),
    )
    expect replies.map(reply => reply.cut(' ').0).sorted() == ["PROCEED", "WAIT"]
  })
}

test "when a result races its own cancellation, the work is recorded either way" {
  with_server(() => {
    pass("smt", "s1", "place")
    expect send("ASK oven s2 AR1") == "PROCEED oven s2 AR1 reflow-top"
    requests: List<Text> = ["RESULT oven s2 AR1 reflow-top pass", "CANCEL oven s2 AR1"]
    replies = simulate(only: [], () => tasks.map_index(2, i => send(requests[i], "sender-{i}")))
    expect replies[0] == "RECORDED oven s2 AR1"

    standing = exchange("ASK office s3 AR1")
    expect standing.contains("\noven_passes 1 3\n")
    if replies[1] == "CANCELED oven s2 AR1" {
      expect standing.contains("\nmissing reflow-top oven not_permitted\n")
    } else {
      expect replies[1] == "ERROR oven s2 AR1 conflict" and not standing.contains("reflow-top")
    }
  })
}

test "whatever fails, a board that was let in stays with that station, on that route version" {
  with_server(() => {
    reply = simulate(() => send("ASK smt s1 AR1"))
    power_loss()
    write_file("routes.json", routes_file(next_version()))
    start([])
    standing = exchange("ASK smt s2 AR1", "another machine")
    was_saved = standing.starts_with("WAIT smt s2 AR1 result smt s1\nroute acme-router 4\n")
    was_dropped = standing.starts_with("PROCEED smt s2 AR1 print\nroute acme-router 5\n")
    expect was_saved or (was_dropped and not reply.starts_with("PROCEED"))
  })
}

test "whatever fails, a confirmed cancellation is kept" {
  with_server(() => {
    expect send("ASK smt s1 AR1") == "PROCEED smt s1 AR1 place"
    reply = simulate(() => send("CANCEL smt s1 AR1"))
    power_loss()
    start([])
    late_copy = send("ASK smt s1 AR1", "another port")
    was_saved = late_copy == "ERROR smt s1 AR1 scan_ended"
    was_dropped = late_copy == "PROCEED smt s1 AR1 place"
    expect was_saved or (was_dropped and not reply.starts_with("CANCELED"))
  })
}
