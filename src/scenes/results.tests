// A result is recorded once, on the right board, and voids the tests that its work has spoiled.
import tasks
import server/scenarios { move_clock, power_loss, set_disk_fault, start, wait }
import ../main { exchange, pass, pass_circuit_test, pass_every_test, send, with_server }

with scenarios

test "a result may be sent again, but not changed, even after a power failure" {
  with_server(() => {
    expect send("RESULT smt s1 AR1 place pass\n") == "RECORDED smt s1 AR1"
    power_loss()
    start([])
    expect send("RESULT smt s1 AR1 place fail") == "ERROR smt s1 AR1 conflict"
    expect send("RESULT smt s1 AR1 place pass") == "RECORDED smt s1 AR1"
  })
}

test "a result that's sent again is one oven pass, even from another port or after a restart" {
  with_server(() => {
    result = "RESULT oven s1 AR1 reflow-top pass"
    expect exchange(result).contains("\noven_passes 1 3\ncooling 120\n")
    wait(2m)
    first = exchange(result)
    expect first.contains("\noven_passes 1 3\n")
    expect exchange(result, "another port") == first
    power_loss()
    start([])
    expect exchange(result) == first
    expect exchange("RESULT oven s2 AR1 reflow-top pass").contains("\noven_passes 2 3\n")
  })
}

test "a repair reaches its board when the serial has a full-width space after it" {
  with_server(() => {
    pass_every_test("AR105")
    reply = exchange("RESULT rework r5 AR105\u{3000} replace-chip pass")
    expect reply.starts_with("RECORDED rework r5 AR105\u{3000}\n")
    expect reply.contains("\noven_passes 2 3\n")
    expect exchange("RESULT rework r5 AR105 replace-chip pass") == reply.replace("\u{3000}", "")
    expect send("ASK packing p5 AR105") == "GOTO packing p5 AR105 ict next_step"
  })
}

test "a tested board that's reflowed needs its tests again" {
  with_server(() => {
    pass_every_test("AR106")
    result = "RESULT oven h6 AR106 reflow-top pass"
    reply = exchange(result)
    expect reply.starts_with("RECORDED oven h6 AR106\n") and reply.contains("\noven_passes 3 3\n")
    expect reply.lines().filter(line => line.starts_with("missing ")) == [
      "missing circuit-test ict voided_by reflow-top",
      "missing function-test fct voided_by reflow-top",
      "missing pack packing not_done",
    ]
    expect send("ASK packing p6 AR106") == "GOTO packing p6 AR106 ict next_step"

    move_clock(2m)
    pass("ict", "t6", "circuit-test", "AR106")
    pass("fct", "f6", "function-test", "AR106")
    expect exchange(result).contains("\noven_passes 3 3\n")
    expect send("ASK packing p6 AR106") == "PROCEED packing p6 AR106 pack"
  })
}

test "a reflow voids a failed board's tests, and doesn't clear its failure" {
  with_server(() => {
    pass_circuit_test("AR107")
    expect send("ASK fct s3 AR107") == "PROCEED fct s3 AR107 function-test"
    expect send("RESULT fct s3 AR107 function-test fail") == "RECORDED fct s3 AR107"
    expect send("RESULT oven h7 AR107 reflow-bottom pass") == "RECORDED oven h7 AR107"
    move_clock(2m)
    expect send("ASK ict t7 AR107") == "GOTO ict t7 AR107 rework needs_repair"

    expect send("ASK rework r7 AR107").starts_with("PROCEED")
    expect send("RESULT rework r7 AR107 no-fault-found pass") == "RECORDED rework r7 AR107"
    expect send("ASK fct f7 AR107") == "GOTO fct f7 AR107 ict next_step"
  })
}

test "a result that can't be saved isn't confirmed, and can be sent again" {
  with_server(() => {
    result = "RESULT oven s1 AR1 reflow-top pass"
    set_disk_fault(:full)
    expect send(result) == "ERROR oven s1 AR1 unavailable"
    set_disk_fault(:ok)
    expect exchange("ASK office s2 AR1").contains("\noven_passes 0 3\n")
    expect exchange(result).contains("\noven_passes 1 3\n")
  })
}

// This runs many times, with a crash, a power loss or a bad disk at each write and sync in turn.
test "whatever fails, copies of a result are one oven pass, and a confirmed one is kept" {
  with_server(() => {
    pass("smt", "s1", "place")
    expect send("ASK oven s2 AR1") == "PROCEED oven s2 AR1 reflow-top"
    result = "RESULT oven s2 AR1 reflow-top pass"
    replies = simulate(() => tasks.map_index(2, i => send(result, "copy-{i}")))

    power_loss()
    start([])
    standing = exchange("ASK office s3 AR1")
    was_saved = standing.contains("\noven_passes 1 3\n")
    is_awaited = standing.starts_with("WAIT office s3 AR1 result oven s2\n")
    expect was_saved or (is_awaited and not replies.has("RECORDED oven s2 AR1"))

    reply = exchange(result)
    expect reply.starts_with("RECORDED") and reply.contains("\noven_passes 1 3\n")
    expect not reply.contains("missing reflow-top")
  })
}
