// Oven passes and cooling.
part of terms

pub spec fn is_oven(route: Route, operation: Word) -> Bool {
  (any step in route.steps { step.name == operation and step.oven })
    or any repair in route.repairs { repair.name == operation and repair.oven }
}

pub spec fn oven_passes(route: Route, board: Board) -> Int {
  board.reports.count(report => is_oven(route, report.work.operation))
}

// It's an oven step that's missing, or that a missing step is going to void.
pub spec fn needs_oven_pass(route: Route, board: Board, step: Step) -> Bool {
  step.oven
    and (is_missing(route, board, step) or any other in route.steps {
      is_missing(route, board, other) and is_voided_by_oven(route, other, step.name)
    })
}

// The fewest oven passes that the board can have had by the time it's finished.
pub spec fn passes_to_finish(route: Route, board: Board) -> Int {
  oven_passes(route, board) + route.steps.count(step => needs_oven_pass(route, board, step))
}

// The board has the passes for this repair, and for the oven steps that it would have to repeat.
pub spec fn can_afford(route: Route, board: Board, repair: Repair) -> Bool {
  repeated = route.steps.count(step => {
    step.oven
      and is_voided_by(route, repair, step.name)
      and has_passed(route, board, step.name)
      and not needs_oven_pass(route, board, step)
  })

  passes_to_finish(route, board) + repeated + (if repair.oven { 1 } else { 0 })
    <= route.max_oven_passes
}

pub spec fn needs_cooling(route: Route, operation: Word) -> Bool {
  (any step in route.steps { step.name == operation and step.cool_seconds > 0 })
    or any repair in route.repairs { repair.name == operation and repair.cool_seconds > 0 }
}

pub spec fn has_cooled(route: Route, board: Board, now: Moment) -> Bool {
  every report in board.reports {
    (every step in route.steps {
      if step.name == report.work.operation { has_rested(report, step.cool_seconds, now) }
    })
      and every repair in route.repairs {
        if repair.name == report.work.operation { has_rested(report, repair.cool_seconds, now) }
      }
  }
}

spec fn has_rested(report: Report, seconds: Size, now: Moment) -> Bool {
  seconds == 0 or now >= report.at + Duration.from_seconds(seconds)
}
