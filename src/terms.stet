// The spec's terms, for claims. They're worded apart from progress.stet, so that a slip there can't
// change them too.
import ./board { Board, Report, Scan }
import ./route { Route, Step }
import ./word { Word }

pub spec fn has_result(board: Board, scan: Scan) -> Bool {
  any report in board.reports { report.work.scan == scan }
}

pub spec fn has_ended(board: Board, scan: Scan) -> Bool {
  has_result(board, scan) or board.canceled.has(scan)
}

// The scan was let in, or has named an unknown operation, and what it did isn't known yet.
pub spec fn is_open(board: Board, scan: Scan) -> Bool {
  board.permit?.scan == scan or board.unclear.has(scan)
}

// Every scan but this one has the permit, the hold and the cancellation that it had.
pub spec fn leaves_other_visits(before: Board, after: Board, scan: Scan) -> Bool {
  (after.permit == before.permit or (before.permit?.scan == scan and after.permit is none))
    and every other: Scan {
      if other != scan {
        after.unclear.has(other) == before.unclear.has(other)
          and after.canceled.has(other) == before.canceled.has(other)
      }
    }
}

pub spec fn is_full(board: Board) -> Bool {
  board.reports.size + board.canceled.size + board.unclear.size >= 1_000
}

pub spec fn is_operation(route: Route, name: Word) -> Bool {
  (any step in route.steps { step.name == name })
    or any repair in route.repairs { repair.name == name }
}

pub spec fn is_required(route: Route, board: Board, step: Step) -> Bool {
  step.branch is none or any other in route.steps {
    other.branch == step.branch
      and any report in board.reports { report.work.operation == other.name }
  }
}

pub spec fn is_repair_affecting(route: Route, report: Report, step: Word) -> Bool {
  any repair in route.repairs {
    repair.name == report.work.operation
      and (repair.voids.has(step) or step == route.steps[route.steps.size - 1].name)
  }
}

pub spec fn is_failure_of(report: Report, step: Word) -> Bool {
  report.work.operation == step and report.work.outcome is :failed
}

// The step has passed, and since it was permitted, it hasn't failed or been affected by a repair.
pub spec fn has_passed(route: Route, board: Board, step: Word) -> Bool {
  any pass in board.reports {
    pass.work.operation == step
      and pass.work.outcome is :passed
      and pass.permitted_after is some(began)
      and every i in began..board.reports.size {
        not is_repair_affecting(route, board.reports[i], step)
          and not is_failure_of(board.reports[i], step)
      }
  }
}

pub spec fn is_ready_for(route: Route, board: Board, at: Int) -> Bool {
  every i in 0..route.steps.size {
    if i < at and is_required(route, board, route.steps[i]) {
      has_passed(route, board, route.steps[i].name)
    }
  }
}

pub spec fn is_oven(route: Route, operation: Word) -> Bool {
  (any step in route.steps { step.name == operation and step.oven })
    or any repair in route.repairs { repair.name == operation and repair.oven }
}

pub spec fn oven_passes(route: Route, board: Board) -> Int {
  board.reports.count(report => is_oven(route, report.work.operation))
}

pub spec fn has_cooled(route: Route, board: Board, now: Moment) -> Bool {
  every report in board.reports {
    (every step in route.steps {
      if step.name == report.work.operation { has_rested(report, step.cool_seconds, now) }
    })
      and every repair in route.repairs {
        if repair.name == report.work.operation { has_rested(report, repair.cool_seconds, now) }
      }
  }
}

spec fn has_rested(report: Report, seconds: Size, now: Moment) -> Bool {
  seconds == 0 or now >= report.at + Duration.from_seconds(seconds)
}

pub spec fn has_unrepaired_failure(route: Route, board: Board) -> Bool {
  any i in 0..board.reports.size {
    board.reports[i].work.outcome is :failed and every j in i + 1..board.reports.size {
      every repair in route.repairs { repair.name != board.reports[j].work.operation }
    }
  }
}

// The customer's view, which has no permits in it: no repair is the last word on a step it affects.
pub spec fn is_retested(route: Route, board: Board, step: Word) -> Bool {
  every i in 0..board.reports.size {
    if is_repair_affecting(route, board.reports[i], step) {
      any j in i + 1..board.reports.size {
        board.reports[j].work.operation == step and board.reports[j].work.outcome is :passed
      }
    }
  }
}

// Nothing stands between this board and packing.
pub spec fn is_fit_to_pack(route: Route, board: Board, now: Moment) -> Bool {
  is_ready_for(route, board, route.steps.size - 1)
    and not has_passed(route, board, route.packing().name)
    and not has_unrepaired_failure(route, board)
    and oven_passes(route, board) + (if route.packing().oven { 1 } else { 0 })
      <= route.max_oven_passes
    and has_cooled(route, board, now)
    and board.permit is none
    and board.unclear.is_empty()
    and not board.is_full()
}
