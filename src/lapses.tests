import ./holds { Hold }
import ./replies { reply_to }
import ./samples { Bench }
import ./state { State }

fn after_passing(operations: [Word]) -> Bench {
  var bench = Bench()
  bench.pass(operations)
  bench
}

fn Bench.lapses_after(self, time: Duration) -> Bool { is_due(@route, @board, @now + time) }

test "a visit lapses as soon as its time is up, and no sooner" (seconds: route.VisitSeconds) {
  var bench = Bench(Route { ..samples.router(), visit_seconds: seconds })
  _ = bench.enter("smt")
  time = Duration.from_seconds(seconds)
  expect not bench.lapses_after(time - 1ms) and not bench.lapses_after(-48h)
  expect bench.lapses_after(time) and bench.lapses_after(1_000_000h)
}

test "a visit that may have heated the board doesn't lapse" {
  var bench = after_passing(["place"])
  (oven, cool_seconds) = (each(true, false), each<Size>(0, 1))
  bench.route.steps[1] = route.Step { name: "bake", station: "oven", oven, cool_seconds }
  _ = bench.enter("oven")
  expect bench.lapses_after(48h) == (not oven and cool_seconds == 0)
}

test "a repair's visit lapses only if the board has no pass that it could have voided" {
  var bench = after_passing(["place", "reflow-top", "reflow-bottom"])
  outcome = each(board.Outcome.all)
  bench.report(bench.enter("ict"), "circuit-test", outcome)
  _ = bench.enter("rework")
  expect bench.lapses_after(48h) == (outcome is :failed)
}

test "only a visit's own holds keep it from lapsing, until the last is withdrawn" {
  var bench = Bench()
  scan = bench.enter("smt")
  bench.board.add_hold(Hold { scan: bench.new_scan("smt"), account: :malformed("place") })
  holds = List.filled_by(2, i => Hold { scan, account: :malformed("place {i}") })
  for hold in holds { bench.board.add_hold(hold) }
  for hold in holds {
    expect not bench.lapses_after(900s)
    bench.board.withdraw(hold)
  }

  expect bench.lapses_after(900s)
}

test "a full history has no room for a lapse, as it has none for a cancellation" {
  var bench = Bench()
  _ = bench.enter("smt")
  for _ in 0..999 { bench.board.cancel(bench.new_scan("ict")) }
  expect bench.lapses_after(900s)
  bench.board.cancel(bench.new_scan("ict"))
  expect not bench.lapses_after(900s)
}

test "each lapse counts once toward a full history, even if its CANCEL arrives too" {
  var state = State {}, now = Moment.epoch()
  state.catalog.publish([samples.router()])
  for i in 0..1_000 {
    expect reply_to(edit state, "ASK smt s{i} AR1", now).starts_with("PROCEED")
    now += 900s
    if i % 2 == 0 {
      expect reply_to(edit state, "CANCEL smt s{i} AR1", now).starts_with("CANCELED")
    }
  }

  expect reply_to(edit state, "RESULT smt other AR1 place pass", now).contains(" history_full\n")
  expect reply_to(edit state, "RESULT smt s999 AR1 place pass", now).contains(" history_full\n")
  expect reply_to(edit state, "ASK smt last AR1", now - 1h).contains(" review history_full\n")
  expect reply_to(edit state, "CANCEL smt s999 AR1", now).starts_with("CANCELED")
}
