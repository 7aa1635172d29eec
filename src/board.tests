import bytes
import ./samples { Bench }

test "a board that was saved in the first layout keeps its history, its visits and its holds" {
  var bench = Bench()
  bench.pass(["place"])
  bench.board.cancel(bench.new_scan("oven"))
  _ = bench.enter("oven")
  was = bench.board
  held = bench.new_scan("rework")
  var saved = List<u8>()
  bytes.write_row(
    BoardV1 {
      route: was.route,
      reports: was.reports,
      permit: was.permit,
      canceled: was.canceled,
      unclear: [held],
    },
    edit saved,
  )
  expect bytes.read_row<Board>(saved)
    == Board { ..was, holds: [Hold { scan: held, account: :work("?", :failed) }] }
}

test "a board that was saved in the second layout keeps its history, its visits and its holds" {
  var bench = Bench()
  bench.pass(["place"])
  bench.board.cancel(bench.new_scan("oven"))
  _ = bench.enter("oven")
  held = Work { scan: bench.new_scan("rework"), operation: "reflsah", outcome: :passed }
  withdrawn = Work { ..held, outcome: :failed }
  for work in [held, withdrawn] { bench.expect_not_recorded(work, :unknown_operation) }
  bench.board.withdraw(withdrawn.as_hold())

  was = bench.board
  var saved = List<u8>()
  bytes.write_row(
    BoardV2 {
      route: was.route,
      reports: was.reports,
      permit: was.permit,
      canceled: was.canceled,
      unclear: [held],
      dismissed: [withdrawn],
    },
    edit saved,
  )
  expect bytes.read_row<Board>(saved) == was
}

// This tested board has had every kind of hold.
const held_board: [u8] = embed "saved_rows/bc10a62_held_board.bin"

test "each hold that an earlier build saved has the cause that it was saved for" {
  board = bytes.read_row<Board>(held_board) else panic("the board still opens")
  expect (board.holds + board.dismissed).map(hold => hold.cause()) == [
    :misfiled_visit,
    :misfiled_result("replace-chip", :failed),
    :result(:malformed("reflash PASS")),
    :result(:work("reflsah", :passed)),
    :misfiled_result("reflash", :passed),
  ]
  expect board.holds.has(board.misfiled_visits[0].as_misfiled())
  expect board.dismissed.has(board.misfiled_results[0].as_misfiled())
}
