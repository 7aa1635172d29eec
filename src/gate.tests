import ./holds { Hold }
import ./samples { Bench, tested }

test "a board takes its steps in order, and then goes to shipping" {
  var bench = Bench()
  expect bench.ask("packing") == :go_to("smt", :next_step)
  bench.pass(["place", "reflow-top"])
  expect bench.peek("ict") == :go_to("oven", :next_step)
  expect bench.peek("oven") == :proceed(["reflow-bottom"])

  bench.pass(["reflow-bottom", "circuit-test"])
  expect bench.peek("ict") == :go_to("fct", :next_step)
  expect bench.peek("packing") == :go_to("fct", :next_step)

  bench.pass(["function-test", "pack"])
  expect bench.peek("packing") == :go_to("dock", :packed)
}

test "a board waits for the result from the station that has it" {
  var bench = Bench()
  scan = bench.enter("smt")
  expect bench.ask("oven") == :wait_for_result(scan)
  expect bench.ask("smt") == :wait_for_result(scan)
  expect bench.ask_as(scan) == :proceed(["place"])

  bench.report(scan, "place", :passed)
  expect bench.ask_as(scan) fails :scan_ended
  expect bench.peek("oven") == :proceed(["reflow-top"])
}

test "a pass without permission earns nothing, but a failure counts" {
  var bench = Bench()
  bench.sneak("place", :passed)
  expect bench.gap("place") == :not_permitted

  bench.pass(["place"])
  bench.sneak("reflow-bottom", :passed)
  expect bench.gap("reflow-top") == :not_done and bench.gap("reflow-bottom") == :not_permitted

  bench.sneak("place", :failed)
  expect bench.gap("place") == :failed
}

test "a canceled scan frees the board, and a late copy of its request doesn't take it again" {
  var bench = Bench()
  scan = bench.enter("smt")
  bench.board.cancel(scan)
  expect bench.ask_as(scan) fails :scan_ended

  overtaken = bench.new_scan("smt")
  bench.board.cancel(overtaken)
  expect bench.ask_as(overtaken) fails :scan_ended

  // A late copy of the cancellation leaves the next visit alone.
  next = bench.enter("smt")
  bench.board.cancel(scan)
  expect bench.peek("oven") == :wait_for_result(next)
}

test "a result that follows its scan's cancellation is work without permission" {
  var bench = Bench()
  scan = bench.enter("smt")
  bench.board.cancel(scan)
  bench.report(scan, "place", :passed)
  expect bench.gap("place") == :not_permitted
  expect bench.board.cancel(scan) fails :conflict
}

test "a repair voids just the tests that it affects" {
  var bench = tested()
  bench.pass(["no-fault-found"])
  expect bench.peek("packing") == :proceed(["pack"])

  bench.pass(["reflash"])
  expect bench.gap("circuit-test") is none and bench.gap("function-test") == :voided("reflash")
  expect bench.peek("packing") == :go_to("fct", :next_step)

  bench.pass(["function-test", "replace-chip"])
  expect bench.peek("fct") == :go_to("ict", :next_step)
  bench.pass(["circuit-test", "function-test"])
  expect bench.peek("packing") == :proceed(["pack"])
}

test "a board that fails goes to repair, and again if the repair fails" {
  var bench = Bench()
  bench.pass(["place", "reflow-top", "reflow-bottom", "circuit-test"])
  bench.report(bench.enter("fct"), "function-test", :failed)
  expect bench.peek("fct") == :go_to("rework", :needs_repair)

  bench.report(bench.enter("rework"), "replace-chip", :failed)
  expect bench.peek("ict") == :go_to("rework", :needs_repair)
  expect bench.gap("circuit-test") == :voided("replace-chip")

  bench.pass(["no-fault-found", "circuit-test"])
  expect bench.peek("fct") == :proceed(["function-test"])
}

test "a board that fails on a route with no repairs goes to quarantine" {
  var bench = Bench(Route { ..samples.router(), repairs: [] })
  bench.report(bench.enter("smt"), "place", :failed)
  expect bench.peek("smt") == :go_to("review", :no_repair)
}

test "a pass that arrives after a repair doesn't count if the test began before it" {
  var bench = tested()
  bench.pass(["reflash"])
  scan = bench.enter("fct")
  bench.sneak("reflash", :passed)
  bench.report(scan, "function-test", :passed)
  expect bench.gap("function-test") == :voided("reflash")
  expect bench.peek("packing") == :go_to("fct", :next_step)
}

test "a board isn't packed while a repair's result is on its way" {
  var bench = tested()
  scan = bench.enter("rework")
  expect bench.peek("packing") == :wait_for_result(scan)
}

test "a clearance for packing isn't repeated or honored after a repair" {
  var bench = tested()
  scan = bench.enter("packing")
  bench.sneak("reflash", :passed)
  expect bench.ask_as(scan) == :wait_for_result(scan)
  bench.report(scan, "pack", :passed)
  expect bench.gap("pack") == :voided("reflash")
}

test "any repair of a packed board means packing it again" {
  var bench = tested()
  bench.pass(["pack", "no-fault-found"])
  expect bench.peek("dock") == :go_to("packing", :next_step)
}

// A board that has reached the audit branch.
fn soldered(route: Route = samples.router()) -> Bench {
  var bench = Bench(route)
  bench.pass(["place", "reflow-top", "reflow-bottom"])
  bench
}

test "a branch can be entered only by its first step, at its place in the route" {
  expect Bench().peek("xray") == :go_to("smt", :next_step)

  var bench = soldered()
  expect bench.peek("xray") == :proceed(["xray"])
  expect bench.peek("microscope") == :go_to("ict", :next_step)

  bench.board.cancel(bench.enter("xray"))
  bench.pass(["circuit-test"])
  expect bench.peek("xray") == :go_to("fct", :next_step)
}

test "a board that begins a branch has to finish it, and repeat what a repair voids there" {
  var bench = soldered()
  bench.pass(["xray"])
  expect bench.peek("ict") == :go_to("microscope", :next_step)

  bench.pass(["xray-review", "circuit-test", "function-test", "replace-chip"])
  expect bench.peek("ict") == :go_to("xray", :next_step)
}

test "the X-ray that follows a new chip or a reball has to be reviewed" {
  var bench = soldered()
  bench.pass(["xray", "xray-review", each<Word>("replace-chip", "reball"), "xray"])
  expect bench.peek("ict") == :go_to("microscope", :next_step)
}

test "a failure in a branch that the board had skipped has to be put right" {
  var bench = tested()
  bench.sneak("xray-review", :failed)
  bench.pass(["no-fault-found"])
  expect bench.peek("packing") == :go_to("xray", :next_step)
}

test "a station that does both a branch and the next step may choose" {
  var bench = soldered()
  bench.route.steps[3].station = "ict"
  expect bench.peek("ict") == :proceed(["xray", "circuit-test"])
}

test "a repair in an oven uses a pass, and is refused when there are none left" {
  var bench = soldered()
  bench.pass(["reball"])
  expect bench.peek("bga") == :go_to("ict", :next_step)

  bench.route.repairs.reverse()
  bench.report(bench.enter("ict"), "circuit-test", :failed)
  expect bench.peek("bga") == :go_to("rework", :needs_repair)
}

test "a repair can't use a pass that a later step needs" {
  var bench = Bench()
  bench.pass(["place", "reball"])
  expect bench.peek("bga") == :go_to("oven", :next_step)
}

test "a branch, or a repair that voids oven steps, needs enough passes for all of them" {
  var bench = soldered(samples.first_router())
  bench.route.repairs[1].voids = ["reflow-top"]
  bench.route.repairs[2].voids = ["reflow-top", "reflow-bottom"]
  expect bench.peek("rework") == :proceed(["no-fault-found", "reflash"])

  bench.route.steps[3].oven = true
  expect bench.peek("xray") == :proceed(["xray"])
  bench.route.steps[4].oven = true
  expect bench.peek("xray") == :go_to("ict", :next_step)
}

test "a board goes to quarantine as soon as it can't be finished within the limit" {
  var bench = Bench()
  bench.pass(["place"])
  bench.report(bench.enter("oven"), "reflow-top", :failed)
  expect bench.peek("oven") == :go_to("rework", :needs_repair)

  bench.pass(["no-fault-found"])
  bench.report(bench.enter("oven"), "reflow-top", :failed)
  for station in ["oven", "rework"] { expect bench.peek(station) == :go_to("review", :oven_limit) }
}

test "a board that was overheated without permission isn't packed" {
  var bench = tested(samples.first_router())
  bench.sneak("reflow-top", :passed)
  expect bench.peek("packing") == :proceed(["pack"])
  bench.sneak("reflow-top", :passed)
  expect bench.peek("packing") == :go_to("review", :oven_limit)
}

test "an oven step's result voids its steps and packing, even if it failed" {
  var bench = soldered()
  bench.pass(["xray", "xray-review", "circuit-test", "function-test", "pack"])
  bench.sneak("reflow-bottom", each(:passed, :failed))
  for step in ["xray", "xray-review", "circuit-test", "function-test", "pack"] {
    expect bench.gap(step) == :voided("reflow-bottom")
  }

  expect bench.gap("place") is none and bench.gap("reflow-top") is none
}

test "an oven step with an empty `voids` voids just packing, and one with none voids nothing" {
  var bench = tested(Route { ..samples.first_router(), max_oven_passes: 4 })
  bench.route.steps[1].voids = some([])
  bench.pass(["pack"])
  bench.sneak("reflow-bottom", :passed)
  expect bench.peek("dock") == :go_to("dock", :packed)
  bench.sneak("reflow-top", :passed)
  expect bench.peek("packing") == :proceed(["pack"])
}

test "a board can be packed in an oven whose step has `voids`" {
  var bench = tested()
  bench.route.steps[7].oven = true
  bench.route.steps[7].voids = some([])
  bench.pass(["pack"])
  expect bench.peek("dock") == :go_to("dock", :packed)
}

test "an oven step that will void packing needs the pass to pack again, if packing takes one" {
  max_oven_passes = each(4, 5)
  var bench = tested(Route { ..samples.first_router(), max_oven_passes })
  for at in [3, 7] { bench.route.steps[at].oven = true }
  bench.route.steps[3].voids = some([])
  bench.pass(["pack"])
  bench.sneak("xray-review", :passed)
  if max_oven_passes == 4 {
    expect bench.peek("xray") == :go_to("review", :oven_limit)
  } else {
    // A repair voids packing too, but that pass is only needed once.
    bench.pass(["no-fault-found", "xray", "xray-review", "pack"])
  }
}

test "a board waits to cool, and a repeated result doesn't restart the wait" {
  var bench = Bench()
  bench.pass(["place"])
  scan = bench.enter("oven")
  bench.record(scan, "reflow-top", :passed)
  expect bench.peek("oven") == :wait_to_cool(2m)
  expect bench.peek("rework") == :wait_to_cool(2m)
  expect bench.peek("ict") == :go_to("oven", :next_step)

  bench.now += 2m - 1ms
  bench.record(scan, "reflow-top", :passed)
  expect bench.peek("oven") == :wait_to_cool(1ms)
  bench.now += 1ms
  expect bench.peek("oven") == :proceed(["reflow-bottom"])
}

test "a later, shorter wait doesn't cut a longer one short" {
  var bench = Bench(Route { ..samples.router(), max_oven_passes: 9 })
  bench.record(bench.new_scan("bga"), "reball", :passed)
  bench.record(bench.new_scan("oven"), "reflow-top", :passed)
  expect bench.peek("smt") == :wait_to_cool(5m)
}

test "a clock that's set back only holds up a board that has had to cool" {
  var bench = Bench()
  bench.pass(["place"])
  bench.now -= 24h
  bench.record(bench.enter("oven"), "reflow-top", :passed)
  bench.now -= 1h
  expect bench.peek("oven") == :wait_to_cool(62m)
}

test "an absurdly long wait doesn't wrap around" {
  var bench = Bench()
  bench.route.steps[0].cool_seconds = 1 << 55
  bench.pass(["place"])
  expect bench.peek("oven") is :wait_to_cool(time) and time > 1_000_000h
}

test "a board whose history is full goes to quarantine, since a repair could be missed" {
  var bench = tested()
  for _ in bench.board.reports.size..999 { bench.board.cancel(bench.new_scan("ict")) }
  last = bench.enter("rework")
  bench.report(last, "no-fault-found", :passed)
  bench.report(last, "no-fault-found", :passed)
  expect bench.sneak("reflash", :passed) fails :history_full
  expect bench.board.cancel(bench.new_scan("ict")) fails :history_full
  expect bench.peek("packing") == :go_to("review", :history_full)
}

test "a result that names an unknown operation holds the board until it's corrected or withdrawn" {
  var bench = tested()
  scan = bench.new_scan("rework")
  misspelled = board.Work { scan, operation: "reflsah", outcome: :passed }
  for work in [
    board.Work { ..misspelled, operation: "refalsh" },
    board.Work { ..misspelled, outcome: :failed },
  ] {
    bench.expect_not_recorded(work, :unknown_operation)
    expect bench.board.cancel(scan) fails :held
    expect bench.peek("packing") == :wait_for_result(scan)
    bench.board.withdraw(work.as_hold())
    bench.board.cancel(scan)
    expect bench.peek("packing") == :proceed(["pack"])
  }

  bench.expect_not_recorded(misspelled, :unknown_operation)
  bench.report(scan, "reflash", :passed)
  expect bench.peek("packing") == :go_to("fct", :next_step)
}

test "a second result for a scan holds the board until it's withdrawn, and is no oven pass" {
  var bench = Bench()
  bench.pass(["place"])
  scan = bench.enter("oven")
  bench.report(scan, "reflow-top", :passed)
  second = board.Work { scan, operation: "reflow-top", outcome: :failed }
  bench.expect_not_recorded(second, :conflict)

  bench.record(scan, "reflow-top", :passed)
  expect bench.board.cancel(scan) fails :conflict
  expect bench.peek("oven") == :wait_for_result(scan)

  bench.board.withdraw(second.as_hold())
  bench.expect_not_recorded(second, :conflict)
  expect bench.peek("oven") == :proceed(["reflow-bottom"])
  expect progress.oven_passes(bench.route, bench.board) == 1
}

test "a late copy of a result that has been corrected doesn't hold the board again" {
  var bench = Bench()
  scan = bench.enter("smt")
  misspelled = board.Work { scan, operation: "plaec", outcome: :passed }
  bench.expect_not_recorded(misspelled, :unknown_operation)
  bench.report(scan, "place", :passed)
  bench.expect_not_recorded(misspelled, :conflict)
  expect bench.peek("oven") == :proceed(["reflow-top"])
}

test "a withdrawal leaves its scan's permit, and can't make room in a full history" {
  var bench = Bench()
  scan = bench.enter("smt")
  misspelled = board.Work { scan, operation: "plaec", outcome: :passed }
  bench.expect_not_recorded(misspelled, :unknown_operation)
  bench.board.withdraw(misspelled.as_hold())
  expect bench.peek("smt") == :wait_for_result(scan)
  bench.report(scan, "place", :passed)
  expect bench.gap("place") is none

  for _ in 2..999 { bench.board.cancel(bench.new_scan("ict")) }
  last = board.Work { ..misspelled, scan: bench.new_scan("smt") }
  bench.expect_not_recorded(last, :unknown_operation)
  expect bench.board.withdraw(last.as_hold()) fails :history_full
  expect bench.peek("oven") == :go_to("review", :history_full)
}

test "ending one visit leaves another scan's visit open, and its hold in place" {
  var bench = tested()
  repairing = bench.enter("rework")
  held = bench.new_scan("bga")
  misspelled = board.Work { scan: held, operation: "rebal", outcome: :passed }
  bench.expect_not_recorded(misspelled, :unknown_operation)

  // These share a station or an id with each of those.
  for other in [
    bench.new_scan("rework"),
    bench.new_scan("bga"),
    Scan { station: "fct", id: repairing.id },
    Scan { station: "fct", id: held.id },
  ] {
    bench.board.cancel(other)
    bench.report(other, "function-test", :passed)
  }

  (first, second) = each((repairing, held), (held, repairing))
  if each(true, false) {
    if first == held { bench.board.withdraw(misspelled.as_hold()) }
    bench.board.cancel(first)
  } else {
    bench.report(first, "reflash", :passed)
  }

  expect bench.peek("packing") == :wait_for_result(second)
}

test "a malformed result counts once toward a full history" {
  var bench = tested()
  for _ in bench.board.reports.size..998 { bench.board.cancel(bench.new_scan("ict")) }
  first = Hold { scan: bench.new_scan("rework"), account: :malformed("reflash") }
  for _ in 0..2 { bench.board.add_hold(first) }
  expect bench.peek("packing") == :wait_for_result(first.scan)

  bench.board.withdraw(first)
  bench.board.add_hold(Hold { ..first, account: :malformed("reflash done") })
  expect bench.peek("packing") == :go_to("review", :history_full)
  bench.board.add_hold(first)
  expect bench.board.add_hold(Hold { ..first, account: :malformed("") }) fails :history_full
}
