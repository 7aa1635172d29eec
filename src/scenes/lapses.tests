// A forgotten visit lapses once its time is up, and its result may still arrive.
import tasks
import server/scenarios { move_clock, power_loss, set_disk_fault, start }
import ../main { entries_from, exchange, pass, pass_every_test, repair, send, solder, with_server }
import ../replies { held_line }

with scenarios

// Lets each of these new boards in as `ict t1`, all at the same time.
fn begin_circuit_tests(serials: [Text]) {
  for serial in serials { solder(serial) }
  for serial in serials {
    expect send("ASK ict t1 {serial}") == "PROCEED ict t1 {serial} circuit-test"
  }
}

test "a forgotten visit lapses as if it had been canceled, and adds no entry" {
  with_server(() => {
    begin_circuit_tests(["AR301"])
    move_clock(899s)
    expect send("ASK ict t2 AR301") == "WAIT ict t2 AR301 result ict t1"
    move_clock(1s)
    expect send("ASK ict t2 AR301") == "PROCEED ict t2 AR301 circuit-test"
    expect send("ASK ict t1 AR301") == "ERROR ict t1 AR301 scan_ended"
    expect send("CANCEL ict t1 AR301") == "CANCELED ict t1 AR301"

    expect send("RESULT ict t2 AR301 circuit-test pass") == "RECORDED ict t2 AR301"
    expect send("LOOK qa l1 AR301 1") == "HISTORY qa l1 AR301 4"
    expect send("ASK fct f1 AR301") == "PROCEED fct f1 AR301 function-test"
  })
}

test "a visit's time runs from its own first PROCEED, even while the server is down" {
  with_server(() => {
    begin_circuit_tests(["AR302"])
    move_clock(600s)
    expect send("ASK ict t1 AR302") == "PROCEED ict t1 AR302 circuit-test"
    move_clock(100s)
    power_loss()
    move_clock(100s)
    start([])

    move_clock(99s)
    expect send("ASK ict t2 AR302") == "WAIT ict t2 AR302 result ict t1"
    move_clock(1s)
    expect send("ASK ict t2 AR302") == "PROCEED ict t2 AR302 circuit-test"
    move_clock(899s)
    expect send("ASK ict t3 AR302") == "WAIT ict t3 AR302 result ict t2"
  })
}

test "a tested board isn't packed because its repair's result is late" {
  with_server(() => {
    pass_every_test()
    expect send("ASK rework r1 AR1").starts_with("PROCEED")
    power_loss()
    move_clock(1h)
    start([])
    expect send("ASK packing p1 AR1") == "WAIT packing p1 AR1 result rework r1"
    expect send("RESULT rework r1 AR1 replace-chip pass") == "RECORDED rework r1 AR1"
    expect entries_from("6", "AR1") == ["6 rework r1 replace-chip pass"]
    expect send("ASK packing p1 AR1") == "GOTO packing p1 AR1 ict next_step"
  })
}

test "a lapse lifts no stop, and doesn't make a reviewer's total stale" {
  with_server(() => {
    begin_circuit_tests(["AR308"])
    move_clock(10s)
    expect send("STOP qa q6 AR308 bad-reel") == "STOPPED qa q6 AR308"
    move_clock(890s)
    if each(true, false) {
      expect send("ASK ict t2 AR308") == "GOTO ict t2 AR308 review stopped"
    }

    expect send("RELEASE review d6 AR308 4") == "RELEASED review d6 AR308"
    expect send("ASK ict t2 AR308") == "PROCEED ict t2 AR308 circuit-test"
  })
}

test "a result counts if it's in time, or is the first request after its time is up" {
  with_server(() => {
    begin_circuit_tests(["AR303", "AR304"])
    move_clock(899s)
    in_time = exchange("RESULT ict t1 AR303 circuit-test pass")
    expect in_time.starts_with("RECORDED") and not in_time.contains("missing circuit-test")

    move_clock(1s)
    late = exchange("RESULT ict t1 AR304 circuit-test pass")
    expect late.starts_with("RECORDED") and not late.contains("missing circuit-test")
    expect entries_from("4", "AR304") == ["4 ict t1 circuit-test pass"]
  })
}

test "a result that a full disk has kept waiting past its visit's deadline still passes" {
  with_server(() => {
    begin_circuit_tests(["AR405"])
    set_disk_fault(:full)
    result = "RESULT ict t1 AR405 circuit-test pass"
    move_clock(10s)
    expect send(result) == "ERROR ict t1 AR405 unavailable"
    move_clock(900s)
    set_disk_fault(:ok)

    reply = exchange(result)
    expect reply.starts_with("RECORDED ict t1 AR405\n")
      and not reply.contains("missing circuit-test")
    expect send("ASK fct f1 AR405") == "PROCEED fct f1 AR405 function-test"
  })
}

test "a result that has waited out an outage still passes, even after a LOOK" {
  with_server(() => {
    expect send("ASK smt s1 AR406") == "PROCEED smt s1 AR406 place"
    power_loss()
    move_clock(2_000s)
    start([])
    expect send("LOOK qa l1 AR406 1") == "HISTORY qa l1 AR406 0"
    expect send("RESULT smt s1 AR406 place pass") == "RECORDED smt s1 AR406"
    expect send("ASK oven o1 AR406") == "PROCEED oven o1 AR406 reflow-top"
  })
}

test "another request makes a lapse final, and the visit's own result doesn't, even if it's refused" {
  with_server(() => {
    begin_circuit_tests(["AR407", "AR408"])
    move_clock(900s)
    expect send("ASK fct f1 AR407") == "GOTO fct f1 AR407 ict next_step"
    late = exchange("RESULT ict t1 AR407 circuit-test pass")
    expect late.starts_with("RECORDED") and late.contains("missing circuit-test ict not_permitted")
    expect entries_from("4", "AR407") == ["4 ict t1 circuit-test pass not_permitted"]

    (wrong, refusal) =
      each(("circuit-test PASS", "malformed"), ("function-test pass", "not_offered"))
    reply = exchange("RESULT ict t1 AR408 {wrong}")
    expect reply.starts_with("ERROR ict t1 AR408 {refusal}\n")
      and held_line(reply) == "ict t1 {wrong}"
    expect send("WITHDRAW ict t1 AR408 {wrong}") == "WITHDRAWN ict t1 AR408"
    expect send("RESULT ict t1 AR408 circuit-test pass") == "RECORDED ict t1 AR408"
    expect send("ASK fct f1 AR408") == "PROCEED fct f1 AR408 function-test"
  })
}

test "a visit that its own result holds can be corrected late, and lapses if that's withdrawn" {
  with_server(() => {
    serials: List<Text> = ["AR306", "AR307"]
    begin_circuit_tests(serials)
    move_clock(10s)
    for serial in serials {
      expect send("RESULT ict t1 {serial} circuit-test PASS") == "ERROR ict t1 {serial} malformed"
    }

    move_clock(1_990s)
    expect send("ASK ict t2 AR306") == "WAIT ict t2 AR306 result ict t1"
    expect send("WITHDRAW ict t1 AR306 circuit-test PASS") == "WITHDRAWN ict t1 AR306"
    expect send("ASK ict t2 AR306") == "PROCEED ict t2 AR306 circuit-test"

    expect send("RESULT ict t1 AR307 circuit-test pass") == "RECORDED ict t1 AR307"
    expect send("ASK fct f5 AR307") == "PROCEED fct f5 AR307 function-test"
  })
}

test "a withdrawn result that wasn't offered isn't recorded once its visit has lapsed" {
  with_server(() => {
    begin_circuit_tests(["AR507"])
    wrong = "ict t1 AR507 function-test fail"
    expect send("RESULT {wrong}") == "ERROR ict t1 AR507 not_offered"
    expect send("WITHDRAW {wrong}") == "WITHDRAWN ict t1 AR507"
    move_clock(900s)
    expect send("ASK ict t1 AR507") == "ERROR ict t1 AR507 scan_ended"

    late = exchange("RESULT {wrong}")
    expect late.starts_with("ERROR ict t1 AR507 not_offered\n") and held_line(late) is none
    expect send("ASK ict t2 AR507") == "PROCEED ict t2 AR507 circuit-test"
  })
}

test "a failure still counts when its visit has lapsed, and a retest has passed" {
  with_server(() => {
    begin_circuit_tests(["AR305"])
    move_clock(900s)
    pass("ict", "t2", "circuit-test", "AR305")
    expect send("RESULT ict t1 AR305 circuit-test fail") == "RECORDED ict t1 AR305"
    expect send("ASK fct f4 AR305") == "GOTO fct f4 AR305 rework needs_repair"
  })
}

test "a lapsed repair's late result clears a newer failure" {
  with_server(() => {
    begin_circuit_tests(["AR506"])
    expect send("RESULT ict t1 AR506 circuit-test fail") == "RECORDED ict t1 AR506"
    expect send("ASK rework r1 AR506").starts_with("PROCEED")
    move_clock(900s)
    repair("r2", "no-fault-found", "AR506")
    expect send("ASK ict t2 AR506") == "PROCEED ict t2 AR506 circuit-test"
    expect send("RESULT ict t2 AR506 circuit-test fail") == "RECORDED ict t2 AR506"

    ask = "ASK ict t9 AR506"
    expect send(ask) == "GOTO ict t9 AR506 rework needs_repair"
    expect send("RESULT rework r1 AR506 no-fault-found pass") == "RECORDED rework r1 AR506"
    expect send(ask) == "PROCEED ict t9 AR506 circuit-test"
  })
}

test "a visit that lapses doesn't begin a branch, and its late result does" {
  with_server(() => {
    solder("AR505")
    expect send("ASK xray x1 AR505") == "PROCEED xray x1 AR505 xray"
    move_clock(900s)
    pass("ict", "t1", "circuit-test", "AR505")
    pass("fct", "f1", "function-test", "AR505")
    expect send("ASK office a1 AR505") == "GOTO office a1 AR505 packing next_step"

    reply = exchange("RESULT xray x1 AR505 xray pass")
    expect reply.starts_with("RECORDED xray x1 AR505\n")
    expect reply.contains("\nmissing xray xray not_permitted\n")
    expect reply.contains("\nmissing xray-review microscope not_done\n")
    expect send("ASK packing p1 AR505") == "GOTO packing p1 AR505 xray next_step"
  })
}

test "when a late result races two new scans, either it passes or just one of them gets the board" {
  with_server(() => {
    begin_circuit_tests(["AR1"])
    move_clock(900s)
    requests: List<Text> = [
      "RESULT ict t1 AR1 circuit-test pass",
      "ASK ict t2 AR1",
      "ASK ict t3 AR1",
    ]
    replies = simulate(only: [], () => tasks.map_index(3, i => send(requests[i], "sender-{i}")))
    verbs = replies.map(reply => reply.cut(' ').0).sorted()
    if entries_from("4", "AR1") == ["4 ict t1 circuit-test pass"] {
      expect verbs == ["GOTO", "GOTO", "RECORDED"]
    } else {
      expect verbs == ["PROCEED", "RECORDED", "WAIT"]
      expect entries_from("4", "AR1") == ["4 ict t1 circuit-test pass not_permitted"]
    }
  })
}

test "a board whose visit has lapsed can be read on a full disk" {
  with_server(() => {
    begin_circuit_tests(["AR1"])
    move_clock(900s)
    set_disk_fault(:full)
    expect send("LOOK qa l1 AR1 1") == "HISTORY qa l1 AR1 3"
    expect send("ASK ict t1 AR1") == "ERROR ict t1 AR1 unavailable"
    set_disk_fault(:ok)
  })
}

test "whatever fails, a lapse that its station was told of is final, even if the clock goes back" {
  with_server(() => {
    ask = "ASK smt s1 AR1"
    expect send(ask) == "PROCEED smt s1 AR1 place"
    move_clock(900s)
    reply = simulate(() => send(ask))
    power_loss()
    move_clock(-24h)
    start([])
    late_copy = send(ask, "another port")
    was_saved = late_copy == "ERROR smt s1 AR1 scan_ended"
    was_dropped = late_copy == "PROCEED smt s1 AR1 place"
    expect was_saved or (was_dropped and not reply.ends_with("scan_ended"))
  })
}
