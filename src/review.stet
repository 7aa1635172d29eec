// Stops a suspect board, and decides its fate.
import ./board { Board, Instruction, Scan }
import ./refusal { Refusal }
import ./route { Route }
import ./terms
import ./word { Word }

// Why a board is stopped.
pub type Stop = failures(step: Word) | request(reason: Word)

// Returns the first stop since the board's last release.
pub fn earliest_stop(route: Route, board: Board) -> Stop? {
  claim (result is not none) == terms.is_stopped(route, board)

  (first_ruling, first_report) = match board.rulings.find_last_where(
    ruling => ruling.instruction is :release(_)
  ) {
    some(at) => (at + 1, board.rulings[at].after)
    none => (0, 0)
  }

  var stop: Stop? = none, reports_before_stop = board.reports.size
  for ruling in board.rulings[first_ruling..] {
    if ruling.instruction is :stop(reason) {
      stop = :request(reason)
      reports_before_stop = ruling.after
      break
    }
  }

  for at in first_report..reports_before_stop {
    if is_failure_too_many(route, board, at) { return :failures(board.reports[at].work.operation) }
  }

  stop
}

fn is_failure_too_many(route: Route, board: Board, at: Size) -> Bool {
  require at < board.reports.size
  claim result == terms.is_stopping_failure(route, board, at)

  work = board.reports[at].work
  if work.outcome is :passed { return false }
  limit =
    route.steps.first_where(step => step.name == work.operation)?.max_failures else return false
  failures = board.reports[..at + 1].count(report => {
    report.work.outcome is :failed and report.work.operation == work.operation
  })

  failures >= limit
}

// Accepts an instruction for a board that has started, unless it has been accepted already.
pub fn instruct(
  edit board: Board,
  route: Route,
  scan: Scan,
  instruction: Instruction,
  now: Moment,
) {
  require route.key() == board.route

  claim if terms.has_accepted(old board, scan, instruction) {
    succeeds and identical(board, old board)
  } else if terms.objection(route, old board, scan, instruction) is some(refusal) {
    fails Refusal(given) and given == refusal and identical(board, old board)
  } else {
    succeeds and terms.adds_ruling(old board, board, scan, instruction, now)
  }

  if board.rulings.any(ruling => ruling.scan == scan and ruling.instruction == instruction) {
    return
  }

  if refusal_for(board, route, scan, instruction) is some(refusal) { fail refusal }
  board.add_ruling(route, scan, instruction, now)
}

fn refusal_for(board: Board, route: Route, scan: Scan, instruction: Instruction) -> Refusal? {
  claim result == terms.objection(route, board, scan, instruction)

  if board.rulings.any(ruling => ruling.scan == scan) { return :conflict }
  if instruction is not :stop(_) and scan.station != route.quarantine { return :not_allowed }
  if board.is_scrapped() { return :scrapped }
  if instruction is :release(seen) | :scrap(seen) {
    if seen != board.total_entries() { return :stale }

    // A full board has no room for a STOP, and this is all that can be done with it.
    if instruction is :scrap(_) and board.is_full() { return none }
    if earliest_stop(route, board) is none { return :not_stopped }
  }

  if board.is_full() { :history_full } else { none }
}
