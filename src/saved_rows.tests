// Opens rows that earlier builds wrote. Each file's name begins with its build's commit. The first
// two layouts of a board are tested in board.tests, and padded serials in misfiled.tests.
import bytes
import time
import ./board { Board }
import ./replies { reply_to }
import ./route { Route }
import ./samples
import ./state { State }

// The last build without STOP wrote these. They're the sample at version 2, and a board on it that
// passed function-test after 20 failures. Its results came an hour apart.
const second_route: [u8] = embed "saved_rows/b6e44e1_route_v2.bin"
const retested_board: [u8] = embed "saved_rows/b6e44e1_retested_board.bin"

test "a board that was saved before there were stops can be read, stopped and released" {
  route = bytes.read_row<Route>(second_route) else panic("the route still opens")
  expect route == samples.second_router()
  var state = State {}
  state.catalog.publish([route])
  state.catalog.publish([samples.router()])
  state.boards.put("AR206", bytes.read_row<Board>(retested_board) else panic("so does the board"))

  began = time.parse("2027-01-07T08:30:00Z") else panic("it's a time")
  for (from, count) in [(1, 20), (41, 5), (46, 0)] {
    reply = reply_to(edit state, "LOOK review l7 AR206 {from}")
    expect reply.starts_with("HISTORY review l7 AR206 45\n") and not reply.contains("stopped")
    entries = reply.lines().filter(line => line.starts_with("entry "))
    expect entries.size == count
    for at, entry in entries {
      arrived = time.Timestamp.of(began + 1h * (from + at - 1))
      expect entry.starts_with("entry {from + at} {arrived} ")
    }
  }

  for (request, answer) in [
    ("STOP qa q7 AR206 flaky", "STOPPED qa q7 AR206\n"),
    ("ASK packing p7 AR206", "GOTO packing p7 AR206 review stopped\n"),
    ("RELEASE review d1 AR206 46", "RELEASED review d1 AR206\n"),
    ("ASK packing p7 AR206", "PROCEED packing p7 AR206 pack\n"),
  ] {
    expect reply_to(edit state, request, began + 48h).starts_with(answer)
  }
}

// The last build without lapses wrote these. They're the sample at version 3, and a board on it
// that was let in as `ict t1` at 08:36 on 2027-01-07.
const third_route: [u8] = embed "saved_rows/fcc2fbe_route_v3.bin"
const open_visit: [u8] = embed "saved_rows/fcc2fbe_open_visit.bin"

test "a visit that was saved on a version without `visit_seconds` never lapses" {
  route = bytes.read_row<Route>(third_route) else panic("the route still opens")
  expect route == samples.third_router()
  var state = State {}
  state.catalog.publish([route])
  state.catalog.publish([samples.router()])
  state.boards.put("AR309", bytes.read_row<Board>(open_visit) else panic("so does the board"))

  later = time.parse("2027-01-09T08:36:00Z") else panic("it's a time")
  for now in [later, later + 48h] {
    reply = reply_to(edit state, "ASK ict t2 AR309", now)
    expect reply.starts_with("WAIT ict t2 AR309 result ict t1\n")
    expect reply_to(edit state, "ASK ict t1 AR309", now).starts_with("PROCEED")
  }
}

// This tested board has had every kind of hold.
const held_board: [u8] = embed "saved_rows/bc10a62_held_board.bin"

test "each hold that an earlier build saved has the cause that it was saved for" {
  board = bytes.read_row<Board>(held_board) else panic("the board still opens")
  expect (board.holds + board.dismissed).map(hold => hold.cause()) == [
    :misfiled_visit,
    :misfiled_result("replace-chip", :failed),
    :result(:malformed("reflash PASS")),
    :result(:work("reflsah", :passed)),
    :misfiled_result("reflash", :passed),
  ]
  expect board.holds.has(board.misfiled_visits[0].as_misfiled())
  expect board.dismissed.has(board.misfiled_results[0].as_misfiled())
}
