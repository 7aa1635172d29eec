// What a board's history means under its route.
import ./board { Board, Report }
import ./route { Route, Step }
import ./word { Word }

// Why a step is still missing.
pub type Gap = not_done | failed | not_permitted

pub data Missing { step: Step, gap: Gap }

// Whether a report makes any earlier pass of this step worthless.
fn spoils(report: Report, step: Word) -> Bool {
  report.work.operation == step and report.work.outcome is :failed
}

// A pass counts from when it was permitted, and not from when its result arrived.
pub fn has_passed(board: Board, step: Word) -> Bool {
  spoiled_at = board.reports.find_last_where(report => spoils(report, step)) else -1
  board.reports.any(report => {
    report.work.operation == step
      and report.work.outcome is :passed
      and report.permitted_after is some(count)
      and count > spoiled_at
  })
}

fn is_missing(board: Board, step: Step) -> Bool { not has_passed(board, step.name) }

// Returns the position of the first step that's missing, or none if the board is packed.
pub fn next_step(route: Route, board: Board) -> Size? {
  route.steps.find_where(step => is_missing(board, step))
}

pub fn missing_steps(route: Route, board: Board) -> List<Missing> {
  route.steps
    .filter(step => is_missing(board, step))
    .map(step => Missing { step, gap: gap(board, step.name) })
}

fn gap(board: Board, step: Word) -> Gap {
  latest = board.reports.last_where(report => report.work.operation == step) else return :not_done
  if latest.work.outcome is :failed { :failed } else { :not_permitted }
}
