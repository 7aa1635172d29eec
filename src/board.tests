import bytes
import ./samples { Bench }

test "a board that was saved in the first layout keeps its history, its visits and its holds" {
  var bench = Bench()
  bench.pass(["place"])
  bench.board.cancel(bench.new_scan("oven"))
  _ = bench.enter("oven")
  was = bench.board
  held = bench.new_scan("rework")
  var saved = List<u8>()
  bytes.write_row(
    BoardV1 {
      route: was.route,
      reports: was.reports,
      permit: was.permit,
      canceled: was.canceled,
      unclear: [held],
    },
    edit saved,
  )
  expect bytes.read_row<Board>(saved)
    == Board { ..was, unclear: [Work { scan: held, operation: "?", outcome: :failed }] }
}
