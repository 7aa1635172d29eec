// These break each rule in `State.rules` on purpose. No request does, so nothing else would notice
// if a rule were weakened.
import ./board { Work }
import ./samples { Bench }
import ./route

// Returns the rule that's broken by saving one board in place of another, or "" if there's none.
fn broken_by(was: Board?, now: Board?) -> Text {
  var before = State {}
  before.catalog.publish([samples.router()])
  if was is some(board) { before.boards.put("AR1", board) }

  var after = copy before, tx = saved_state.fake_tx("", Moment.epoch())
  if now is some(board) { after.boards.put("AR1", board) } else { after.boards.remove("AR1") }
  saved_state.run_rules(before, after, edit tx)
  tx.broken_rule.map(rule => "{rule.text()}") else ""
}

// A board that has been let in for its first step.
fn admitted(route: route.Route = samples.router()) -> Board {
  var bench = Bench(route)
  _ = bench.enter("smt")
  bench.board
}

fn placed() -> Board {
  var bench = Bench()
  bench.pass(["place"])
  bench.board
}

test "a board may start, and be let in, and have its result saved" {
  expect broken_by(none, admitted()) == ""
  expect broken_by(admitted(), placed()) == ""
}

test "a board can't be removed, or moved to another route version" {
  other_version = admitted(route.Route { ..samples.router(), version: 5 })
  expect broken_by(admitted(), each(none, some(other_version))).contains("keeps the route version")
}

test "a result can't be removed or changed" {
  var bench = Bench()
  if each(true, false) { bench.report(bench.enter("smt"), "place", :failed) }
  expect broken_by(placed(), bench.board).contains("never changed or removed")
}

test "an open visit or a hold can't be dropped, or ended by another scan" {
  var held = Bench()
  misspelled = Work { scan: held.new_scan("rework"), operation: "reflsah", outcome: :passed }
  held.expect_not_recorded(misspelled, :unknown_operation)

  var other = Bench()
  scan = other.new_scan("ict")
  if each(true, false) { other.board.cancel(scan) } else { other.report(scan, "place", :passed) }
  expect broken_by(admitted(), other.board).contains("stays open")
  expect broken_by(held.board, other.board).contains("a hold stays")

  // Nor does a hold end with its own scan's cancellation.
  var canceled = Bench()
  canceled.board.cancel(misspelled.scan)
  expect broken_by(held.board, canceled.board).contains("a hold stays")
}

test "an open visit can't be given a result that wasn't on its PROCEED, or has no permission" {
  var other = Bench()
  other.report(other.new_scan("smt"), each<word.Word>("reflash", "place"), :passed)
  expect broken_by(admitted(), other.board).contains("on its PROCEED")
}

test "a withdrawn result can't be forgotten" {
  var bench = Bench()
  misspelled = Work { scan: bench.new_scan("rework"), operation: "reflsah", outcome: :passed }
  bench.expect_not_recorded(misspelled, :unknown_operation)
  held = bench.board
  bench.board.withdraw(misspelled.as_hold())
  expect broken_by(held, bench.board) == ""
  expect broken_by(bench.board, Bench().board).contains("a hold stays")
}

test "a stop can't be removed or changed" {
  var stopped = Bench(), other = Bench()
  scan = stopped.new_scan("qa")
  stopped.instruct(scan, :stop("bad-reel"))
  expect broken_by(other.board, stopped.board) == ""
  if each(true, false) { other.instruct(scan, :stop("dropped")) }

  expect broken_by(stopped.board, other.board).contains("never undone")
}

test "a pass can't bring its own permit, or use one that was saved for something else" {
  expect broken_by(none, placed()).contains("permit was saved")

  var other_step = samples.router()
  other_step.steps[0].name = "print"
  expect broken_by(admitted(other_step), placed()).contains("permit was saved")
}

test "a published version can't be changed" {
  var before = State {}, after = State {}, tx = saved_state.fake_tx("", Moment.epoch())
  before.catalog.publish([samples.router()])
  after.catalog.publish([route.Route { ..samples.router(), max_oven_passes: 9 }])
  saved_state.run_rules(before, after, edit tx)
  expect tx.broken_rule is some(rule) and "{rule.text()}".contains("published route version")
}
