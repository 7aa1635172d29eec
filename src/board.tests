import bytes
import ./samples { Bench }

test "a board that was saved in the first layout keeps its history, its visits and its holds" {
  var bench = Bench()
  bench.pass(["place"])
  bench.board.cancel(bench.new_scan("oven"))
  _ = bench.enter("oven")
  was = bench.board
  held = bench.new_scan("rework")
  var saved = List<u8>()
  bytes.write_row(
    BoardV1 {
      route: was.route,
      reports: was.reports,
      permit: was.permit,
      canceled: was.canceled,
      unclear: [held],
    },
    edit saved,
  )
  expect bytes.read_row<Board>(saved)
    == Board { ..was, holds: [Hold { scan: held, account: :work("?", :failed) }] }
}

test "a board that was saved in the second layout keeps its history, its visits and its holds" {
  var bench = Bench()
  bench.pass(["place"])
  bench.board.cancel(bench.new_scan("oven"))
  _ = bench.enter("oven")
  held = Work { scan: bench.new_scan("rework"), operation: "reflsah", outcome: :passed }
  withdrawn = Work { ..held, outcome: :failed }
  for work in [held, withdrawn] { bench.expect_not_recorded(work, :unknown_operation) }
  bench.board.withdraw(withdrawn.as_hold())

  was = bench.board
  var saved = List<u8>()
  bytes.write_row(
    BoardV2 {
      route: was.route,
      reports: was.reports,
      permit: was.permit,
      canceled: was.canceled,
      unclear: [held],
      dismissed: [withdrawn],
    },
    edit saved,
  )
  expect bytes.read_row<Board>(saved) == was
}
