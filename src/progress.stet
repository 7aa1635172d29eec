// What a board's history means under its route.
import ./board { Board, Report }
import ./route { Route, Step }
import ./terms
import ./word { Word }

// Why a step is still missing.
pub type Gap = not_done | failed | not_permitted | voided(by: Word)

pub data Missing { step: Step, gap: Gap }

// Whether a report makes any earlier pass of this step worthless.
fn spoils(report: Report, step: Word, voiders: [Word]) -> Bool {
  (report.work.operation == step and report.work.outcome is :failed)
    or voiders.has(report.work.operation)
}

// A pass counts from when it was permitted, and not from when its result arrived.
pub fn has_passed(route: Route, board: Board, step: Word) -> Bool {
  claim result == terms.has_passed(route, board, step)

  voiders = route.voiders(step)
  spoiled_at = board.reports.find_last_where(report => spoils(report, step, voiders)) else -1
  board.reports.any(report => {
    report.work.operation == step
      and report.work.outcome is :passed
      and report.permitted_after is some(count)
      and count > spoiled_at
  })
}

pub fn is_required(route: Route, board: Board, step: Step) -> Bool {
  claim result == terms.is_required(route, board, step)

  step.branch is none
    or route.steps.any(other => { other.branch == step.branch and board.has_taken(other.name) })
}

pub fn is_missing(route: Route, board: Board, step: Step) -> Bool {
  claim result == terms.is_missing(route, board, step)

  is_required(route, board, step) and not has_passed(route, board, step.name)
}

// Returns the position of the first step that's missing, or none if the board is packed.
pub fn next_step(route: Route, board: Board) -> Size? {
  claim terms.is_ready_for(route, board, result else route.steps.size)
  claim if result is some(at) {
    at < route.steps.size and is_missing(route, board, route.steps[at])
  }

  route.steps.find_where(step => is_missing(route, board, step))
}

pub fn missing_steps(route: Route, board: Board) -> List<Missing> {
  claim result.map(missing => missing.step)
    == route.steps.filter(step => terms.is_missing(route, board, step))

  route.steps
    .filter(step => is_missing(route, board, step))
    .map(step => Missing { step, gap: gap(route, board, step.name) })
}

fn gap(route: Route, board: Board, step: Word) -> Gap {
  if not board.has_taken(step) { return :not_done }
  voiders = route.voiders(step)
  for _, report in reverse board.reports {
    if voiders.has(report.work.operation) { return :voided(report.work.operation) }
    if report.work.operation != step { continue }
    if report.work.outcome is :failed { return :failed }
    if report.permitted_after is none { return :not_permitted }
  }

  panic("a permitted pass is missing only if something has spoiled it")
}

// A board that has failed anything can't just be tried again until it passes.
pub fn needs_repair(route: Route, board: Board) -> Bool {
  claim result == terms.has_unrepaired_failure(route, board)

  failed_at =
    board.reports.find_last_where(report => report.work.outcome is :failed) else return false
  not board.reports[failed_at + 1..].any(report => route.is_repair(report.work.operation))
}

// A pass heats the board even if it fails, or had no permission.
pub fn oven_passes(route: Route, board: Board) -> Size {
  claim result == terms.oven_passes(route, board)

  board.reports.count(report => route.is_oven(report.work.operation))
}

// Whether the board has yet to go through an oven for this step. It may have passed it, if it's
// packing, and still need a step that will void it.
pub fn needs_oven_pass(route: Route, board: Board, step: Step) -> Bool {
  claim result == terms.needs_oven_pass(route, board, step)

  step.oven
    and (is_missing(route, board, step)
      or route.steps.any(
        other => route.step_voids(other, step.name) and is_missing(route, board, other)
      ))
}

// How many oven passes would be left once the board was finished. It can't be, if that's negative.
pub fn spare_oven_passes(route: Route, board: Board) -> Int {
  claim result == route.max_oven_passes - terms.passes_to_finish(route, board)

  needed = route.steps.count(step => needs_oven_pass(route, board, step))
  route.max_oven_passes - oven_passes(route, board) - needed
}

// It's zero once the board has cooled.
pub fn cooling_left(route: Route, board: Board, now: Moment) -> Duration {
  claim (result <= 0s) == terms.has_cooled(route, board, now)

  var longest = 0s
  for report in board.reports {
    cooling_time = route.cooling_time(report.work.operation)

    // If the clock is set back, a board that had nothing to cool from needn't wait for it.
    if cooling_time > 0s { longest = max(longest, report.at + cooling_time - now) }
  }

  longest
}
