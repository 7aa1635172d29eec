// Stops, releases and scraps.
part of terms

pub spec fn total_entries(board: Board) -> Int { board.reports.size + board.rulings.size }

// This report is the failure that reaches its step's limit, or a later one.
pub spec fn is_stopping_failure(route: Route, board: Board, at: Int) -> Bool {
  0 <= at < board.reports.size and any step in route.steps {
    is_failure_of(board.reports[at], step.name)
      and step.max_failures is some(limit)
      and board.reports[..at + 1].count(report => is_failure_of(report, step.name)) >= limit
  }
}

// It has had a STOP or a failure too many, and no release since.
pub spec fn is_stopped(route: Route, board: Board) -> Bool {
  (any i in 0..board.rulings.size {
    board.rulings[i].instruction is :stop(_)
      and every j in i + 1..board.rulings.size { board.rulings[j].instruction is not :release(_) }
  })
    or any i in 0..board.reports.size {
      is_stopping_failure(route, board, i) and every ruling in board.rulings {
        if ruling.instruction is :release(_) { ruling.after <= i }
      }
    }
}

pub spec fn is_scrapped(board: Board) -> Bool {
  any ruling in board.rulings { ruling.instruction is :scrap(_) }
}

pub spec fn has_accepted(board: Board, scan: Scan, instruction: Instruction) -> Bool {
  any ruling in board.rulings { ruling.scan == scan and ruling.instruction == instruction }
}

// The first error that applies to a new instruction, for a board that has started.
pub spec fn objection(
  route: Route,
  board: Board,
  scan: Scan,
  instruction: Instruction,
) -> Refusal? {
  if any ruling in board.rulings { ruling.scan == scan } { return :conflict }
  if instruction is not :stop(_) and scan.station != route.quarantine { return :not_allowed }
  if is_scrapped(board) { return :scrapped }
  if instruction is :release(seen) | :scrap(seen) and seen != total_entries(board) { return :stale }
  needs_stop = instruction is :release(_) or (instruction is :scrap(_) and not is_full(board))
  if needs_stop and not is_stopped(route, board) { return :not_stopped }
  if instruction is not :scrap(_) and is_full(board) { return :history_full }
  none
}

// The instruction is the board's latest entry, and nothing else has changed.
pub spec fn adds_ruling(
  before: Board,
  after: Board,
  scan: Scan,
  instruction: Instruction,
  now: Moment,
) -> Bool {
  after.rulings.size == before.rulings.size + 1
    and after.rulings[..before.rulings.size] == before.rulings
    and after.rulings[before.rulings.size].scan == scan
    and after.rulings[before.rulings.size].instruction == instruction
    and after.rulings[before.rulings.size].at == now
    and after.rulings[before.rulings.size].after == before.reports.size
    and leaves_all_but_rulings(before, after)
}

pub spec fn only_scraps(before: Board, after: Board) -> Bool {
  after.rulings.last() is some(added)
    and added.instruction is :scrap(_)
    and adds_ruling(before, after, added.scan, added.instruction, added.at)
}

spec fn leaves_all_but_rulings(before: Board, after: Board) -> Bool {
  after.route == before.route
    and after.reports == before.reports
    and after.permit == before.permit
    and after.canceled == before.canceled
    and after.holds == before.holds
    and after.dismissed == before.dismissed
}
