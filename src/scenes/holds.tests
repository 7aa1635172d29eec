// A result that can't be recorded holds its board until it's corrected or withdrawn.
import tasks
import server/scenarios { power_loss, start }
import ../main { exchange, pass, pass_every_test, send, with_server }
import ../replies { held_line, withdrawal }

with scenarios

test "a reply shows the first result that holds the board" {
  with_server(() => {
    expect send("RESULT rework s1 AR1 reflsah fail") == "ERROR rework s1 AR1 unknown_operation"
    expect send("RESULT bga s2 AR1 rebal pass") == "ERROR bga s2 AR1 unknown_operation"
    expect exchange("ASK smt s3 AR1").contains("\nheld rework s1 reflsah fail\nmissing ")
    expect exchange("RESULT rework s1 AR1 reflash fail").contains("\nheld bga s2 rebal pass\n")
    expect not exchange("RESULT bga s2 AR1 reball pass").contains("\nheld ")
  })
}

test "a withdrawal lifts the one hold that it names, and a late copy of the result is ignored" {
  with_server(() => {
    (first, second) = ("rework s1 AR1 reflsah fail", "rework s1 AR1 reflsah pass")
    expect send("RESULT {first}") == "ERROR rework s1 AR1 unknown_operation"
    expect send("WITHDRAW {second}") == "ERROR rework s1 AR1 not_held"
    expect send("RESULT {second}") == "ERROR rework s1 AR1 unknown_operation"
    for _ in 0..2 {
      expect send("WITHDRAW {first}") == "WITHDRAWN rework s1 AR1"
      expect send("ASK smt s2 AR1") == "WAIT smt s2 AR1 result rework s1"
    }

    expect send("WITHDRAW {second}") == "WITHDRAWN rework s1 AR1"
    power_loss()
    start([])
    expect send("RESULT {first}") == "ERROR rework s1 AR1 unknown_operation"
    expect send("ASK smt s2 AR1") == "PROCEED smt s2 AR1 place"
  })
}

test "a malformed result holds the board until it's corrected" {
  with_server(() => {
    pass_every_test("AR101")
    malformed = "RESULT rework m1 AR101 replace-chip PASS"
    expect exchange(malformed) == """
      ERROR rework m1 AR101 malformed
      The request has the wrong form.
      route acme-router 4
      oven_passes 2 3
      held rework m1 replace-chip PASS
      missing pack packing not_done

      """

    power_loss()
    start([])
    expect send("ASK packing p1 AR101") == "WAIT packing p1 AR101 result rework m1"
    expect send("CANCEL rework m1 AR101") == "ERROR rework m1 AR101 held"
    expect send("RESULT rework m1 AR101 replace-chip pass") == "RECORDED rework m1 AR101"

    reply = exchange(malformed)
    expect reply.starts_with("ERROR rework m1 AR101 malformed\n") and held_line(reply) is none
    expect send("ASK packing p1 AR101") == "GOTO packing p1 AR101 ict next_step"
  })
}

test "a malformed result can be withdrawn, and a different one is a new hold" {
  with_server(() => {
    pass_every_test("AR102")
    expect held_line(exchange("RESULT rework m2 AR102 reflash")) == "rework m2 reflash"
    expect send("WITHDRAW rework m2 AR102 reflash") == "WITHDRAWN rework m2 AR102"
    expect send("RESULT rework m2 AR102 replace-chip done") == "ERROR rework m2 AR102 malformed"

    reply = exchange("WITHDRAW rework m2 AR102 reflash")
    expect reply.starts_with("WITHDRAWN rework m2 AR102\n")
    expect held_line(reply) == "rework m2 replace-chip done"
    expect send("WITHDRAW rework m2 AR102 replace-chip done") == "WITHDRAWN rework m2 AR102"
    expect send("ASK packing p2 AR102") == "PROCEED packing p2 AR102 pack"
  })
}

test "any operation on a PROCEED corrects that visit's hold" {
  with_server(() => {
    pass_every_test("AR501")
    expect send("ASK rework r1 AR501").starts_with("PROCEED")
    expect send("RESULT rework r1 AR501 replace-chip PASS") == "ERROR rework r1 AR501 malformed"
    reply = exchange("RESULT rework r1 AR501 reflash pass")
    expect reply.starts_with("RECORDED rework r1 AR501\n") and held_line(reply) is none
    expect send("ASK packing p1 AR501") == "GOTO packing p1 AR501 fct next_step"
  })
}

test "a result that isn't text holds the board, and one that names no board changes nothing" {
  with_server(() => {
    pass_every_test("AR103")
    expect exchange("RESULT rework AR103 reflash pass")
      == "ERROR - - - malformed\nThe request has the wrong form.\n"

    results = [
      ("rework m3", concat([[0xbb, 0xbb, 0xd0, 0xbe, 0xc6, 0xac], " pass"])),
      ("rework m4", List.filled(900, u8(0xff))),
    ]
    for (scan, rest) in results {
      expect send(concat(["RESULT {scan} AR103 ", rest])) == "ERROR {scan} AR103 malformed"
    }

    for (scan, _) in results {
      reply = exchange("ASK packing p3 AR103")
      expect reply.starts_with("WAIT packing p3 AR103 result {scan}\n")
      expect send(withdrawal(reply, "AR103")) == "WITHDRAWN {scan} AR103"
    }

    expect send("ASK packing p3 AR103") == "PROCEED packing p3 AR103 pack"
  })
}

test "a result holds the board even if its extra words take it over 1,024 bytes" {
  notes = " note".repeat(each(200, 13_000))
  with_server(() => {
    pass_every_test()
    reply = exchange("RESULT rework m1 AR1 replace-chip pass{notes}")
    expect send("ASK packing p1 AR1") == "WAIT packing p1 AR1 result rework m1"
    expect reply.starts_with("ERROR rework m1 AR1 malformed\n")
    expect send(withdrawal(reply, "AR1")) == "WITHDRAWN rework m1 AR1"
  })
}

test "a result of any size that UDP can carry is recorded or holds the board" (size: u16) {
  with_server(() => {
    size_sent = min(Int(size), 65_507)
    expect send("RESULT smt s1 AR1 place pass".pad_end(size_sent)) == "RECORDED smt s1 AR1"
    expect send("RESULT smt s2 AR1 x".pad_end(size_sent, 'x')) == "ERROR smt s2 AR1 malformed"
    expect send("ASK oven s3 AR1") == "WAIT oven s3 AR1 result smt s2"
  })
}

test "a `held` line shows what's invisible in an operation, and its words withdraw the hold" {
  with_server(() => {
    result = "RESULT rework r1 AR0 replace-chip\u{200e} pass"
    digest = "abf3701477e9f5ed7a751ce2c5fd0ce65e70659d44547ce1e1f8c2e6adf072eb"
    shown = "replace-chip%E2%80%8E#sha256:{digest} pass"
    reply = exchange(result)
    expect reply.starts_with("ERROR rework r1 AR0 unknown_operation\n")
    expect held_line(reply) == "rework r1 {shown}"
    expect send("WITHDRAW rework r1 AR0 replace-chip pass") == "ERROR rework r1 AR0 not_held"
    for _ in 0..2 {
      expect send("WITHDRAW rework r1 AR0 {shown}") == "WITHDRAWN rework r1 AR0"
    }

    late = exchange(result)
    expect late.starts_with("ERROR rework r1 AR0 unknown_operation\n") and held_line(late) is none
  })
}

test "a result that wasn't on its PROCEED neither ends a repair's visit nor corrects its hold" {
  with_server(() => {
    pass_every_test("AR401")
    expect send("ASK rework r1 AR401").starts_with("PROCEED")
    expect send("RESULT rework r1 AR401 replace-chip PASS") == "ERROR rework r1 AR401 malformed"
    wrong = "RESULT rework r1 AR401 function-test pass"
    expect send(wrong) == "ERROR rework r1 AR401 not_offered"
    expect send("ASK packing p1 AR401") == "WAIT packing p1 AR401 result rework r1"

    reply = exchange("RESULT rework r1 AR401 replace-chip pass")
    expect reply.starts_with("RECORDED rework r1 AR401\n") and held_line(reply) is none
    expect send(wrong) == "ERROR rework r1 AR401 conflict"
    expect send("ASK packing p1 AR401") == "GOTO packing p1 AR401 ict next_step"
    expect send("LOOK qa l1 AR401 1") == "HISTORY qa l1 AR401 6"
  })
}

test "an oven pass that wasn't offered is counted once, under a new scan id" {
  with_server(() => {
    pass("smt", "s1", "place", "AR402")
    expect send("ASK oven o1 AR402") == "PROCEED oven o1 AR402 reflow-top"
    wrong = "RESULT oven o1 AR402 reflow-bottom pass"
    first = exchange(wrong)
    expect first.starts_with("ERROR oven o1 AR402 not_offered\n")
    expect first.contains("\noven_passes 0 3\n")
    expect held_line(first) == "oven o1 reflow-bottom pass"
    expect exchange(wrong) == first
    expect send("CANCEL oven o1 AR402") == "ERROR oven o1 AR402 held"

    moved = exchange("RESULT oven o2 AR402 reflow-bottom pass")
    expect moved.starts_with("RECORDED oven o2 AR402\n") and moved.contains("\noven_passes 1 3\n")
    expect send("WITHDRAW oven o1 AR402 reflow-bottom pass") == "WITHDRAWN oven o1 AR402"
    expect send("ASK oven o3 AR402") == "WAIT oven o3 AR402 result oven o1"
    expect send("CANCEL oven o1 AR402") == "CANCELED oven o1 AR402"

    late = exchange(wrong)
    expect late.starts_with("ERROR oven o1 AR402 not_offered\n")
    expect late.contains("\noven_passes 1 3\n") and held_line(late) is none
  })
}

test "a repair or a failure that's reported under a used scan id doesn't get the board packed" {
  with_server(() => {
    pass_every_test()
    expect send("ASK rework s4 AR1").starts_with("PROCEED")
    expect send("RESULT rework s4 AR1 reflash pass") == "RECORDED rework s4 AR1"
    pass("fct", "s5", "function-test")

    (scan, work) = each(
      ("rework s4", "replace-chip pass"),
      ("rework s4", "replace_chip pass"),
      ("fct s5", "function-test fail"),
    )
    expect send("RESULT {scan} AR1 {work}") == "ERROR {scan} AR1 conflict"
    power_loss()
    start([])
    expect send("ASK packing s6 AR1") == "WAIT packing s6 AR1 result {scan}"
  })
}

test "a cancellation that was sent before a repair doesn't get the board packed" {
  with_server(() => {
    pass_every_test()
    expect send("ASK rework s4 AR1").starts_with("PROCEED")

    // The line lead takes the station for dead. The first copy of that request may be lost.
    cancel = "CANCEL rework s4 AR1"
    if each(true, false) { expect send(cancel, "line lead") == "CANCELED rework s4 AR1" }
    expect send("RESULT rework s4 AR1 replace_chip pass") == "ERROR rework s4 AR1 unknown_operation"
    expect send(cancel, "line lead") == "ERROR rework s4 AR1 held"
    expect send("ASK packing s5 AR1") == "WAIT packing s5 AR1 result rework s4"

    expect send("RESULT rework s4 AR1 replace-chip pass") == "RECORDED rework s4 AR1"
    expect send("ASK packing s5 AR1") == "GOTO packing s5 AR1 ict next_step"
  })
}

test "when a misspelled result races a cancellation and a withdrawal of another, the board is held" {
  with_server(() => {
    pass("smt", "s0", "place")
    expect send("ASK rework s1 AR1").starts_with("PROCEED")
    expect send("RESULT rework s1 AR1 refalsh pass") == "ERROR rework s1 AR1 unknown_operation"
    requests: List<Text> = [
      "RESULT rework s1 AR1 reflsah pass",
      "CANCEL rework s1 AR1",
      "WITHDRAW rework s1 AR1 refalsh pass",
    ]
    _ = simulate(only: [], () => tasks.map_index(3, i => send(requests[i], "sender-{i}")))

    standing = exchange("ASK smt s2 AR1")
    expect standing.starts_with("WAIT smt s2 AR1 result rework s1\n")
    expect standing.contains("\nheld rework s1 reflsah pass\n")
  })
}

test "whatever fails, a board stays held once its station has been told of its mistake" {
  (rest, refusal) = each(("reflsah pass", "unknown_operation"), ("reflash PASS", "malformed"))
  with_server(() => {
    reply = simulate(() => send("RESULT rework s1 AR1 {rest}"))
    power_loss()
    start([])
    standing = send("ASK smt s2 AR1", "another machine")
    was_saved = standing == "WAIT smt s2 AR1 result rework s1"
    was_dropped = standing == "PROCEED smt s2 AR1 place"
    expect was_saved or (was_dropped and not reply.ends_with(refusal))
  })
}
