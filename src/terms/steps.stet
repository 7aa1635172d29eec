// Which steps a board needs, which it has passed, and what voids them.
part of terms

pub spec fn is_required(route: Route, board: Board, step: Step) -> Bool {
  step.branch is none or any other in route.steps {
    other.branch == step.branch
      and any report in board.reports { report.work.operation == other.name }
  }
}

pub spec fn is_voided_by(route: Route, repair: Repair, step: Word) -> Bool {
  repair.voids.has(step) or step == route.steps[route.steps.size - 1].name
}

// Packing may itself be an oven step with `voids`, and doesn't undo its own pass.
pub spec fn is_voided_by_oven(route: Route, oven: Step, step: Word) -> Bool {
  oven.voids is some(names)
    and step != oven.name
    and (names.has(step) or step == route.steps[route.steps.size - 1].name)
}

// The operation is a repair or an oven step that voids this step.
pub spec fn voids(route: Route, operation: Word, step: Word) -> Bool {
  (any repair in route.repairs {
    repair.name == operation and is_voided_by(route, repair, step)
  })
    or any oven in route.steps {
      oven.name == operation and is_voided_by_oven(route, oven, step)
    }
}

pub spec fn is_failure_of(report: Report, step: Word) -> Bool {
  report.work.operation == step and report.work.outcome is :failed
}

// The step has passed, and since it was permitted, it hasn't failed or been voided.
pub spec fn has_passed(route: Route, board: Board, step: Word) -> Bool {
  any pass in board.reports {
    pass.work.operation == step
      and pass.work.outcome is :passed
      and pass.permitted_after is some(began)
      and every i in began..board.reports.size {
        not voids(route, board.reports[i].work.operation, step)
          and not is_failure_of(board.reports[i], step)
      }
  }
}

pub spec fn is_missing(route: Route, board: Board, step: Step) -> Bool {
  is_required(route, board, step) and not has_passed(route, board, step.name)
}

pub spec fn is_ready_for(route: Route, board: Board, at: Int) -> Bool {
  every i in 0..route.steps.size {
    if i < at and is_required(route, board, route.steps[i]) {
      has_passed(route, board, route.steps[i].name)
    }
  }
}

// This is the first step that the board still needs.
pub spec fn is_due(route: Route, board: Board, at: Int) -> Bool {
  0 <= at < route.steps.size
    and is_missing(route, board, route.steps[at])
    and is_ready_for(route, board, at)
}

pub spec fn has_unrepaired_failure(route: Route, board: Board) -> Bool {
  any i in 0..board.reports.size {
    board.reports[i].work.outcome is :failed and every j in i + 1..board.reports.size {
      every repair in route.repairs { repair.name != board.reports[j].work.operation }
    }
  }
}

// The customer's view, which has no permits in it: whatever voids a step is followed by its pass.
pub spec fn is_retested(route: Route, board: Board, step: Word) -> Bool {
  every i in 0..board.reports.size {
    if voids(route, board.reports[i].work.operation, step) {
      any j in i + 1..board.reports.size {
        board.reports[j].work.operation == step and board.reports[j].work.outcome is :passed
      }
    }
  }
}
