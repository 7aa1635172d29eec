// What a station is offered, and when it's safe to let a scan in.
part of terms

// This step opens a branch that the board has reached, hasn't gone past, and has the passes for.
pub spec fn can_begin_branch(route: Route, board: Board, at: Int) -> Bool {
  0 <= at < route.steps.size
    and not is_required(route, board, route.steps[at])
    and is_ready_for(route, board, at)
    and (every i in 0..at { route.steps[i].branch != route.steps[at].branch })
    and (every i in at + 1..route.steps.size { not has_passed(route, board, route.steps[i].name) })
    and passes_to_finish(route, board)
        + route.steps.count(step => step.oven and step.branch == route.steps[at].branch)
      <= route.max_oven_passes
}

pub spec fn is_step_offered(route: Route, board: Board, station: Word, name: Word) -> Bool {
  not has_unrepaired_failure(route, board) and any at in 0..route.steps.size {
    route.steps[at].name == name
      and route.steps[at].station == station
      and (is_due(route, board, at) or can_begin_branch(route, board, at))
  }
}

// Until some work on it has been recorded, a serial may be a misreading of another board's.
pub spec fn is_known_to_exist(board: Board) -> Bool { board.reports.size > 0 }

pub spec fn is_repair_offered(route: Route, board: Board, station: Word, name: Word) -> Bool {
  is_known_to_exist(board) and any repair in route.repairs {
    repair.name == name and repair.station == station and can_afford(route, board, repair)
  }
}

// The route has this operation for the board at this station, once the board is free and cool.
pub spec fn is_offered(route: Route, board: Board, station: Word, operation: Word) -> Bool {
  is_step_offered(route, board, station, operation)
    or is_repair_offered(route, board, station, operation)
}

// No result is outstanding. A scan may ask again, if nothing has been reported since it was let in.
pub spec fn is_free_for(board: Board, scan: Scan) -> Bool {
  board.holds.is_empty()
    and (board.permit is not some(permit)
      or (permit.scan == scan and permit.after == board.reports.size))
}

// Letting this scan in for any one of these operations breaks none of the rules in NOTES.md. It's
// about the harm, and doesn't depend on what the route offers.
pub spec fn is_safe_to_admit(
  route: Route,
  board: Board,
  scan: Scan,
  operations: [Word],
  now: Moment,
) -> Bool {
  is_free_for(board, scan)
    and not has_ended(board, scan)
    and not is_full(board)
    and not is_stopped(route, board)
    and not is_scrapped(board)
    and has_cooled(route, board, now)
    and oven_passes(route, board) <= route.max_oven_passes
    and (every operation in operations {
      if is_oven(route, operation) { oven_passes(route, board) < route.max_oven_passes }
    })
    and (every repair in route.repairs {
      if operations.has(repair.name) { is_known_to_exist(board) }
    })
    and every at in 0..route.steps.size {
      if operations.has(route.steps[at].name) {
        is_ready_for(route, board, at) and not has_unrepaired_failure(route, board)
      }
    }
}

// Nothing stands between this board and packing.
pub spec fn is_fit_to_pack(route: Route, board: Board, now: Moment) -> Bool {
  is_ready_for(route, board, route.steps.size - 1)
    and not has_passed(route, board, route.packing().name)
    and not has_unrepaired_failure(route, board)
    and oven_passes(route, board) + (if route.packing().oven { 1 } else { 0 })
      <= route.max_oven_passes
    and has_cooled(route, board, now)
    and board.permit is none
    and board.holds.is_empty()
    and not board.is_full()
    and not is_stopped(route, board)
    and not is_scrapped(board)
}

// The scan has a permit for these operations, which dates from now, and nothing else has changed.
pub spec fn is_admitted(before: Board, after: Board, scan: Scan, operations: [Word]) -> Bool {
  after.permit is some(permit)
    and permit.scan == scan
    and permit.operations == operations
    and permit.after == before.reports.size
    and after.reports == before.reports
    and after.canceled == before.canceled
    and after.holds == before.holds
    and after.dismissed == before.dismissed
}
