import ./samples { Bench }

// A board that has been placed, and has room for this many more results.
fn with_room(room: Size) -> Bench {
  var bench = Bench()
  bench.pass(["place"])
  for _ in 1..1_000 - room { bench.board.cancel(bench.new_scan("ict")) }
  bench
}

test "a release lifts every stop before it, and none after it" {
  var bench = Bench()
  bench.pass(["place"])
  bench.stop("first")
  bench.stop("second")
  expect earliest_stop(bench.route, bench.board) == :request("first")

  scan = bench.new_scan("review")
  bench.instruct(scan, :release(3))
  expect bench.peek("oven") == :proceed(["reflow-top"])
  bench.stop("third")
  bench.instruct(scan, :release(3))
  expect earliest_stop(bench.route, bench.board) == :request("third")
}

test "a release leaves a visit open" {
  var bench = Bench()
  scan = bench.enter("smt")
  bench.stop("bad-reel")
  bench.release()
  expect bench.peek("smt") == :wait_for_result(scan)
  expect bench.ask_as(scan) == :proceed(["place"])
}

test "a release is refused by the first error that applies" {
  var bench = with_room(2)
  bench.stop("bad-reel")
  bench.release()
  stop = bench.board.rulings[0].scan
  expect bench.instruct(stop, :release(0)) fails :conflict
  expect bench.instruct(bench.new_scan("qa"), :release(0)) fails :not_allowed
  expect bench.instruct(bench.new_scan("review"), :release(each(2, 4))) fails :stale
  expect bench.release() fails :not_stopped
}

test "stops and releases count toward a full history, and their copies don't" {
  var bench = with_room(3)
  scan = bench.new_scan("qa")
  for _ in 0..3 { bench.instruct(scan, :stop("bad-reel")) }
  bench.release()
  expect bench.peek("oven") == :proceed(["reflow-top"])

  bench.stop("dropped")
  expect bench.peek("oven") == :go_to("review", :stopped)
  expect bench.stop("bent") fails :history_full
  expect bench.release() fails :history_full
  expect bench.sneak("reflash", :passed) fails :history_full
  expect bench.instruct(scan, :stop("bad-reel")) succeeds
}

test "a full board can be scrapped, stopped or not, and that's final" {
  var bench = with_room(1)
  if each(true, false) { bench.stop("bad-reel") } else { bench.sneak("reflash", :passed) }
  scan = bench.new_scan("review")
  expect bench.instruct(scan, :scrap(1)) fails :stale
  bench.instruct(scan, :scrap(2))
  expect bench.peek("oven") == :go_to("review", :scrapped)

  expect bench.instruct(scan, :release(2)) fails :conflict
  expect bench.instruct(scan, :scrap(3)) fails :conflict
  expect bench.instruct(bench.new_scan("qa"), :scrap(0)) fails :not_allowed
  for instruction in [Instruction.stop("bent"), :release(0), :scrap(0), :scrap(3)] {
    expect bench.instruct(bench.new_scan("review"), instruction) fails :scrapped
  }
}

test "a scrapped board still takes results, and the scrap uses none of its room" {
  var bench = with_room(2)
  bench.stop("bad-reel")
  bench.scrap()
  bench.sneak("reflash", :passed)
  expect bench.sneak("reflash", :passed) fails :history_full
}

test "each step's failures are counted apart, with or without permission, and never reset" {
  var bench = Bench()
  bench.pass(["place", "reflow-top", "reflow-bottom"])
  for _ in 0..2 {
    bench.sneak("circuit-test", :failed)
    bench.sneak("function-test", :failed)
    bench.pass(["replace-chip", "circuit-test", "function-test"])
  }

  unlimited = each<Word>("place", "reflash")
  for _ in 0..5 { bench.sneak(unlimited, :failed) }
  expect earliest_stop(bench.route, bench.board) is none
  for _ in 0..2 {
    bench.sneak("circuit-test", :failed)
    expect earliest_stop(bench.route, bench.board) == :failures("circuit-test")
    bench.release()
    bench.sneak("circuit-test", :passed)
    expect earliest_stop(bench.route, bench.board) is none
  }
}

test "the stop that's shown is the one that came first" {
  var bench = Bench()
  for at in [5, 6] { bench.route.steps[at].max_failures = 1 }
  is_request_first = each(true, false)
  if is_request_first { bench.stop("bad-reel") }
  bench.sneak("function-test", :failed)
  bench.stop("dropped")
  bench.sneak("circuit-test", :failed)
  expect earliest_stop(bench.route, bench.board)
    == if is_request_first { Stop.request("bad-reel") } else { :failures("function-test") }

  bench.release()
  expect earliest_stop(bench.route, bench.board) is none
}
