import ./samples { Bench }

test "a board takes its steps in order, and then goes to shipping" {
  var bench = Bench()
  expect bench.ask("packing") == :go_to("smt", :next_step)
  bench.pass(["place", "reflow-top"])
  expect bench.peek("ict") == :go_to("oven", :next_step)
  expect bench.peek("oven") == :proceed(["reflow-bottom"])

  bench.pass(["reflow-bottom", "circuit-test"])
  expect bench.peek("ict") == :go_to("fct", :next_step)
  expect bench.peek("packing") == :go_to("fct", :next_step)

  bench.pass(["function-test", "pack"])
  expect bench.peek("packing") == :go_to("dock", :packed)
}

test "a board waits for the result from the station that has it" {
  var bench = Bench()
  scan = bench.enter("smt")
  expect bench.ask("oven") == :wait_for_result(scan)
  expect bench.ask("smt") == :wait_for_result(scan)
  expect bench.ask_as(scan) == :proceed(["place"])

  bench.report(scan, "place", :passed)
  expect bench.ask_as(scan) fails :scan_ended
  expect bench.peek("oven") == :proceed(["reflow-top"])
}

test "a pass without permission earns nothing, but a failure counts" {
  var bench = Bench()
  bench.sneak("place", :passed)
  expect bench.gap("place") == :not_permitted

  bench.pass(["place"])
  bench.report(bench.enter("oven"), "reflow-bottom", :passed)
  expect bench.gap("reflow-top") == :not_done and bench.gap("reflow-bottom") == :not_permitted

  bench.sneak("place", :failed)
  expect bench.gap("place") == :failed
}

test "a canceled scan frees the board, and a late copy of its request doesn't take it again" {
  var bench = Bench()
  scan = bench.enter("smt")
  bench.board.cancel(scan)
  expect bench.ask_as(scan) fails :scan_ended

  overtaken = bench.new_scan("smt")
  bench.board.cancel(overtaken)
  expect bench.ask_as(overtaken) fails :scan_ended

  // A late copy of the cancellation leaves the next visit alone.
  next = bench.enter("smt")
  bench.board.cancel(scan)
  expect bench.peek("oven") == :wait_for_result(next)
}

test "a result that follows its scan's cancellation is work without permission" {
  var bench = Bench()
  scan = bench.enter("smt")
  bench.board.cancel(scan)
  bench.report(scan, "place", :passed)
  expect bench.gap("place") == :not_permitted
  expect bench.board.cancel(scan) fails :conflict
}
