// Visits and their results, and how many of them a history has room for.
part of terms

pub spec fn has_result(board: Board, scan: Scan) -> Bool {
  any report in board.reports { report.work.scan == scan }
}

pub spec fn has_work(board: Board, work: Work) -> Bool {
  any report in board.reports { report.work == work }
}

pub spec fn has_ended(board: Board, scan: Scan) -> Bool {
  has_result(board, scan) or board.canceled.has(scan)
}

// The scan was let in, or has a result that holds the board, and what it did isn't known yet.
pub spec fn is_awaited(board: Board, scan: Scan) -> Bool {
  board.permit?.scan == scan or is_held_by(board, scan)
}

pub spec fn is_full(board: Board) -> Bool {
  board.reports.size
      + board.canceled.size
      + board.holds.size
      + board.dismissed.size
      + board.rulings.count(ruling => ruling.instruction is :stop(_) | :release(_))
    >= 1_000
}

// The `after` of the permit that let this scan in for this operation, if there is one.
pub spec fn permission(board: Board, work: Work) -> Size? {
  permit = try board.permit
  if permit.scan == work.scan and permit.operations.has(work.operation) {
    permit.after
  } else {
    none
  }
}

pub spec fn is_operation(route: Route, name: Word) -> Bool {
  (any step in route.steps { step.name == name })
    or any repair in route.repairs { repair.name == name }
}

// If this work's scan has a visit open, under any spelling, the work was on its PROCEED.
pub spec fn fits_its_visit(board: Board, work: Work) -> Bool {
  (board.permit?.scan != work.scan or permission(board, work) is not none)
    and every visit in board.misfiled_visits {
      if visit.scan == work.scan and board.holds.has(visit.as_misfiled()) {
        visit.operations.has(work.operation)
      }
    }
}

// A scan has one result, under whatever spelling, which has to be one of the route's operations.
pub spec fn can_record(route: Route, board: Board, work: Work) -> Bool {
  is_operation(route, work.operation)
    and not has_result(board, work.scan)
    and (board.misfiled_results.has(work)
      or every other in board.misfiled_results { other.scan != work.scan })
    and fits_its_visit(board, work)
}

// Every scan but this one has the permit, the holds and the cancellation that it had.
pub spec fn leaves_other_visits(before: Board, after: Board, scan: Scan) -> Bool {
  (after.permit == before.permit or (before.permit?.scan == scan and after.permit is none))
    and (every other: Scan {
      if other != scan { after.canceled.has(other) == before.canceled.has(other) }
    })
    and every hold: Hold {
      if hold.scan != scan { after.holds.has(hold) == before.holds.has(hold) }
    }
}
