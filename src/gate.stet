// Decides whether a board belongs at a station.
import ./board { Board, Scan }
import ./progress
import ./refusal { Refusal }
import ./route { Route }
import ./word { Word }

pub type Answer =
  | proceed(operations: List<Word>)  // The station may do any one of these.
  | wait_for_result(Scan)
  | go_to(station: Word, reason: Reason)

pub type Reason = next_step | packed

// Answers a scan. If it may proceed, the board is that station's until its result arrives.
pub fn ask(edit board: Board, route: Route, scan: Scan) -> Answer {
  // Otherwise a late copy of a request would begin a visit that no station will ever end.
  if board.has_ended(scan) { fail Refusal.scan_ended }

  answer = decide(board, route, scan)
  if answer is :proceed(operations) { board.admit(scan, operations) }
  answer
}

fn decide(board: Board, route: Route, scan: Scan) -> Answer {
  // A result that's still on its way could change the answer. The same scan may ask again, unless
  // something has happened to the board since it was let in.
  if board.permit is some(permit) and (permit.scan != scan or permit.after != board.reports.size) {
    return :wait_for_result(permit.scan)
  }

  next = progress.next_step(route, board) else return :go_to(route.shipping, :packed)
  step = route.steps[next]
  if step.station != scan.station { return :go_to(step.station, :next_step) }
  :proceed([step.name])
}
