// The spec's terms, for claims. They're worded apart from progress.stet, so that a slip there can't
// change them too.
import ./board { Board, Instruction, Permit, Report, Scan, Work }
import ./holds { Hold }
import ./refusal { Refusal }
import ./route { Repair, Route, Step }
import ./word { Word }

pub spec fn has_result(board: Board, scan: Scan) -> Bool {
  any report in board.reports { report.work.scan == scan }
}

pub spec fn has_work(board: Board, work: Work) -> Bool {
  any report in board.reports { report.work == work }
}

pub spec fn has_ended(board: Board, scan: Scan) -> Bool {
  has_result(board, scan) or board.canceled.has(scan)
}

// The hold is in force, or has been corrected or withdrawn.
pub spec fn has_had_hold(board: Board, hold: Hold) -> Bool {
  board.holds.has(hold) or board.dismissed.has(hold)
}

pub spec fn can_withdraw(board: Board, hold: Hold) -> Bool {
  if board.holds.has(hold) { not is_full(board) } else { board.dismissed.has(hold) }
}

pub spec fn is_held_by(board: Board, scan: Scan) -> Bool {
  any held in board.holds { held.scan == scan }
}

// The scan was let in, or has a result that holds the board, and what it did isn't known yet.
pub spec fn is_awaited(board: Board, scan: Scan) -> Bool {
  board.permit?.scan == scan or is_held_by(board, scan)
}

// Every scan but this one has the permit, the holds and the cancellation that it had.
pub spec fn leaves_other_visits(before: Board, after: Board, scan: Scan) -> Bool {
  (after.permit == before.permit or (before.permit?.scan == scan and after.permit is none))
    and (every other: Scan {
      if other != scan { after.canceled.has(other) == before.canceled.has(other) }
    })
    and every hold: Hold {
      if hold.scan != scan { after.holds.has(hold) == before.holds.has(hold) }
    }
}

// Nothing about the board has changed, except whether this one result holds it.
pub spec fn leaves_all_but(before: Board, after: Board, hold: Hold) -> Bool {
  after.reports == before.reports
    and after.permit == before.permit
    and after.canceled == before.canceled
    and every other: Hold {
      if other != hold { after.holds.has(other) == before.holds.has(other) }
    }
}

// Every result that has held the board still does, or has been dismissed.
pub spec fn remembers_holds(before: Board, after: Board) -> Bool {
  (every held in before.holds { has_had_hold(after, held) })
    and after.dismissed.first_items(before.dismissed.size) == before.dismissed
}

pub spec fn adds_hold(before: Board, after: Board, hold: Hold) -> Bool {
  after.holds.has(hold) and leaves_all_but(before, after, hold)
}

// The scan has a permit for these operations, which dates from now, and nothing else has changed.
pub spec fn is_admitted(before: Board, after: Board, scan: Scan, operations: [Word]) -> Bool {
  after.permit is some(permit)
    and permit.scan == scan
    and permit.operations == operations
    and permit.after == before.reports.size
    and after.reports == before.reports
    and after.canceled == before.canceled
    and after.holds == before.holds
    and after.dismissed == before.dismissed
}

pub spec fn is_full(board: Board) -> Bool {
  board.reports.size
      + board.canceled.size
      + board.holds.size
      + board.dismissed.size
      + board.rulings.count(ruling => ruling.instruction is :stop(_) | :release(_))
    >= 1_000
}

pub spec fn is_operation(route: Route, name: Word) -> Bool {
  (any step in route.steps { step.name == name })
    or any repair in route.repairs { repair.name == name }
}

// If this work's scan has a visit open, under any spelling, the work was on its PROCEED.
pub spec fn fits_its_visit(board: Board, work: Work) -> Bool {
  (board.permit?.scan != work.scan or permission(board, work) is not none)
    and every visit in board.misfiled_visits {
      if visit.scan == work.scan and board.holds.has(visit.as_misfiled()) {
        visit.operations.has(work.operation)
      }
    }
}

// A scan has one result, under whatever spelling, which has to be one of the route's operations.
pub spec fn can_record(route: Route, board: Board, work: Work) -> Bool {
  is_operation(route, work.operation)
    and not has_result(board, work.scan)
    and (board.misfiled_results.has(work)
      or every other in board.misfiled_results { other.scan != work.scan })
    and fits_its_visit(board, work)
}

// A scan's first result lifts all of its holds. A copy of a misfiled one lifts just its own.
pub spec fn lifts_what_it_corrects(before: Board, after: Board, work: Work) -> Bool {
  if before.misfiled_results.has(work) {
    every hold: Hold {
      after.holds.has(hold) == (before.holds.has(hold) and hold != work.as_misfiled())
    }
  } else {
    not is_held_by(after, work.scan)
  }
}

// The `after` of the permit that let this scan in for this operation, if there is one.
pub spec fn permission(board: Board, work: Work) -> Size? {
  permit = try board.permit
  if permit.scan == work.scan and permit.operations.has(work.operation) {
    permit.after
  } else {
    none
  }
}

pub spec fn is_required(route: Route, board: Board, step: Step) -> Bool {
  step.branch is none or any other in route.steps {
    other.branch == step.branch
      and any report in board.reports { report.work.operation == other.name }
  }
}

pub spec fn is_voided_by(route: Route, repair: Repair, step: Word) -> Bool {
  repair.voids.has(step) or step == route.steps[route.steps.size - 1].name
}

// Packing may itself be an oven step with `voids`, and doesn't undo its own pass.
pub spec fn is_voided_by_oven(route: Route, oven: Step, step: Word) -> Bool {
  oven.voids is some(names)
    and step != oven.name
    and (names.has(step) or step == route.steps[route.steps.size - 1].name)
}

// The operation is a repair or an oven step that voids this step.
pub spec fn voids(route: Route, operation: Word, step: Word) -> Bool {
  (any repair in route.repairs {
    repair.name == operation and is_voided_by(route, repair, step)
  })
    or any oven in route.steps {
      oven.name == operation and is_voided_by_oven(route, oven, step)
    }
}

pub spec fn is_failure_of(report: Report, step: Word) -> Bool {
  report.work.operation == step and report.work.outcome is :failed
}

// The step has passed, and since it was permitted, it hasn't failed or been voided.
pub spec fn has_passed(route: Route, board: Board, step: Word) -> Bool {
  any pass in board.reports {
    pass.work.operation == step
      and pass.work.outcome is :passed
      and pass.permitted_after is some(began)
      and every i in began..board.reports.size {
        not voids(route, board.reports[i].work.operation, step)
          and not is_failure_of(board.reports[i], step)
      }
  }
}

pub spec fn is_ready_for(route: Route, board: Board, at: Int) -> Bool {
  every i in 0..route.steps.size {
    if i < at and is_required(route, board, route.steps[i]) {
      has_passed(route, board, route.steps[i].name)
    }
  }
}

pub spec fn is_oven(route: Route, operation: Word) -> Bool {
  (any step in route.steps { step.name == operation and step.oven })
    or any repair in route.repairs { repair.name == operation and repair.oven }
}

pub spec fn oven_passes(route: Route, board: Board) -> Int {
  board.reports.count(report => is_oven(route, report.work.operation))
}

pub spec fn has_cooled(route: Route, board: Board, now: Moment) -> Bool {
  every report in board.reports {
    (every step in route.steps {
      if step.name == report.work.operation { has_rested(report, step.cool_seconds, now) }
    })
      and every repair in route.repairs {
        if repair.name == report.work.operation { has_rested(report, repair.cool_seconds, now) }
      }
  }
}

spec fn has_rested(report: Report, seconds: Size, now: Moment) -> Bool {
  seconds == 0 or now >= report.at + Duration.from_seconds(seconds)
}

pub spec fn has_unrepaired_failure(route: Route, board: Board) -> Bool {
  any i in 0..board.reports.size {
    board.reports[i].work.outcome is :failed and every j in i + 1..board.reports.size {
      every repair in route.repairs { repair.name != board.reports[j].work.operation }
    }
  }
}

// The customer's view, which has no permits in it: whatever voids a step is followed by its pass.
pub spec fn is_retested(route: Route, board: Board, step: Word) -> Bool {
  every i in 0..board.reports.size {
    if voids(route, board.reports[i].work.operation, step) {
      any j in i + 1..board.reports.size {
        board.reports[j].work.operation == step and board.reports[j].work.outcome is :passed
      }
    }
  }
}

// Nothing stands between this board and packing.
pub spec fn is_fit_to_pack(route: Route, board: Board, now: Moment) -> Bool {
  is_ready_for(route, board, route.steps.size - 1)
    and not has_passed(route, board, route.packing().name)
    and not has_unrepaired_failure(route, board)
    and oven_passes(route, board) + (if route.packing().oven { 1 } else { 0 })
      <= route.max_oven_passes
    and has_cooled(route, board, now)
    and board.permit is none
    and board.holds.is_empty()
    and not board.is_full()
    and not is_stopped(route, board)
    and not is_scrapped(board)
}

pub spec fn is_missing(route: Route, board: Board, step: Step) -> Bool {
  is_required(route, board, step) and not has_passed(route, board, step.name)
}

// It's an oven step that's missing, or that a missing step is going to void.
pub spec fn needs_oven_pass(route: Route, board: Board, step: Step) -> Bool {
  step.oven
    and (is_missing(route, board, step) or any other in route.steps {
      is_missing(route, board, other) and is_voided_by_oven(route, other, step.name)
    })
}

// The fewest oven passes that the board can have had by the time it's finished.
pub spec fn passes_to_finish(route: Route, board: Board) -> Int {
  oven_passes(route, board) + route.steps.count(step => needs_oven_pass(route, board, step))
}

// This is the first step that the board still needs.
pub spec fn is_due(route: Route, board: Board, at: Int) -> Bool {
  0 <= at < route.steps.size
    and is_missing(route, board, route.steps[at])
    and is_ready_for(route, board, at)
}

// This step opens a branch that the board has reached, hasn't gone past, and has the passes for.
pub spec fn can_begin_branch(route: Route, board: Board, at: Int) -> Bool {
  0 <= at < route.steps.size
    and not is_required(route, board, route.steps[at])
    and is_ready_for(route, board, at)
    and (every i in 0..at { route.steps[i].branch != route.steps[at].branch })
    and (every i in at + 1..route.steps.size { not has_passed(route, board, route.steps[i].name) })
    and passes_to_finish(route, board)
        + route.steps.count(step => step.oven and step.branch == route.steps[at].branch)
      <= route.max_oven_passes
}

// The board has the passes for this repair, and for the oven steps that it would have to repeat.
pub spec fn can_afford(route: Route, board: Board, repair: Repair) -> Bool {
  repeated = route.steps.count(step => {
    step.oven
      and is_voided_by(route, repair, step.name)
      and has_passed(route, board, step.name)
      and not needs_oven_pass(route, board, step)
  })

  passes_to_finish(route, board) + repeated + (if repair.oven { 1 } else { 0 })
    <= route.max_oven_passes
}

pub spec fn is_step_offered(route: Route, board: Board, station: Word, name: Word) -> Bool {
  not has_unrepaired_failure(route, board) and any at in 0..route.steps.size {
    route.steps[at].name == name
      and route.steps[at].station == station
      and (is_due(route, board, at) or can_begin_branch(route, board, at))
  }
}

// Until some work on it has been recorded, a serial may be a misreading of another board's.
pub spec fn is_known_to_exist(board: Board) -> Bool { board.reports.size > 0 }

pub spec fn is_repair_offered(route: Route, board: Board, station: Word, name: Word) -> Bool {
  is_known_to_exist(board) and any repair in route.repairs {
    repair.name == name and repair.station == station and can_afford(route, board, repair)
  }
}

// The route has this operation for the board at this station, once the board is free and cool.
pub spec fn is_offered(route: Route, board: Board, station: Word, operation: Word) -> Bool {
  is_step_offered(route, board, station, operation)
    or is_repair_offered(route, board, station, operation)
}

// No result is outstanding. A scan may ask again, if nothing has been reported since it was let in.
pub spec fn is_free_for(board: Board, scan: Scan) -> Bool {
  board.holds.is_empty()
    and (board.permit is not some(permit)
      or (permit.scan == scan and permit.after == board.reports.size))
}

// Letting this scan in for any one of these operations breaks none of the rules in NOTES.md. It's
// about the harm, and doesn't depend on what the route offers.
pub spec fn is_safe_to_admit(
  route: Route,
  board: Board,
  scan: Scan,
  operations: [Word],
  now: Moment,
) -> Bool {
  is_free_for(board, scan)
    and not has_ended(board, scan)
    and not is_full(board)
    and not is_stopped(route, board)
    and not is_scrapped(board)
    and has_cooled(route, board, now)
    and oven_passes(route, board) <= route.max_oven_passes
    and (every operation in operations {
      if is_oven(route, operation) { oven_passes(route, board) < route.max_oven_passes }
    })
    and (every repair in route.repairs {
      if operations.has(repair.name) { is_known_to_exist(board) }
    })
    and every at in 0..route.steps.size {
      if operations.has(route.steps[at].name) {
        is_ready_for(route, board, at) and not has_unrepaired_failure(route, board)
      }
    }
}

pub spec fn needs_cooling(route: Route, operation: Word) -> Bool {
  (any step in route.steps { step.name == operation and step.cool_seconds > 0 })
    or any repair in route.repairs { repair.name == operation and repair.cool_seconds > 0 }
}

// A new visit gets exactly the route's `visit_seconds`, and asking again doesn't move its deadline.
pub spec fn deadline_for(route: Route, open: Permit?, scan: Scan, now: Moment) -> Moment? {
  if open is some(first) and first.scan == scan { return first.deadline }
  now + Duration.from_seconds(try route.visit_seconds)
}

// One of these operations would heat the board, or void a step that it has passed.
pub spec fn must_be_reported(route: Route, board: Board, operations: [Word]) -> Bool {
  any operation in operations {
    is_oven(route, operation) or needs_cooling(route, operation) or any step in route.steps {
      voids(route, operation, step.name) and has_passed(route, board, step.name)
    }
  }
}

// The open visit's time is up, its CANCEL would be accepted, and its result isn't needed.
pub spec fn must_lapse(route: Route, board: Board, now: Moment) -> Bool {
  board.permit is some(permit)
    and permit.deadline is some(deadline)
    and deadline <= now
    and not is_held_by(board, permit.scan)
    and not is_full(board)
    and not must_be_reported(route, board, permit.operations)
}

pub spec fn total_entries(board: Board) -> Int { board.reports.size + board.rulings.size }

// This report is the failure that reaches its step's limit, or a later one.
pub spec fn is_stopping_failure(route: Route, board: Board, at: Int) -> Bool {
  0 <= at < board.reports.size and any step in route.steps {
    is_failure_of(board.reports[at], step.name)
      and step.max_failures is some(limit)
      and board.reports[..at + 1].count(report => is_failure_of(report, step.name)) >= limit
  }
}

// It has had a STOP or a failure too many, and no release since.
pub spec fn is_stopped(route: Route, board: Board) -> Bool {
  (any i in 0..board.rulings.size {
    board.rulings[i].instruction is :stop(_)
      and every j in i + 1..board.rulings.size { board.rulings[j].instruction is not :release(_) }
  })
    or any i in 0..board.reports.size {
      is_stopping_failure(route, board, i) and every ruling in board.rulings {
        if ruling.instruction is :release(_) { ruling.after <= i }
      }
    }
}

pub spec fn is_scrapped(board: Board) -> Bool {
  any ruling in board.rulings { ruling.instruction is :scrap(_) }
}

pub spec fn has_accepted(board: Board, scan: Scan, instruction: Instruction) -> Bool {
  any ruling in board.rulings { ruling.scan == scan and ruling.instruction == instruction }
}

// The first error that applies to a new instruction, for a board that has started.
pub spec fn objection(
  route: Route,
  board: Board,
  scan: Scan,
  instruction: Instruction,
) -> Refusal? {
  if any ruling in board.rulings { ruling.scan == scan } { return :conflict }
  if instruction is not :stop(_) and scan.station != route.quarantine { return :not_allowed }
  if is_scrapped(board) { return :scrapped }
  if instruction is :release(seen) | :scrap(seen) and seen != total_entries(board) { return :stale }
  needs_stop = instruction is :release(_) or (instruction is :scrap(_) and not is_full(board))
  if needs_stop and not is_stopped(route, board) { return :not_stopped }
  if instruction is not :scrap(_) and is_full(board) { return :history_full }
  none
}

// The instruction is the board's latest entry, and nothing else has changed.
pub spec fn adds_ruling(
  before: Board,
  after: Board,
  scan: Scan,
  instruction: Instruction,
  now: Moment,
) -> Bool {
  after.rulings.size == before.rulings.size + 1
    and after.rulings[..before.rulings.size] == before.rulings
    and after.rulings[before.rulings.size].scan == scan
    and after.rulings[before.rulings.size].instruction == instruction
    and after.rulings[before.rulings.size].at == now
    and after.rulings[before.rulings.size].after == before.reports.size
    and leaves_all_but_rulings(before, after)
}

pub spec fn only_scraps(before: Board, after: Board) -> Bool {
  after.rulings.last() is some(added)
    and added.instruction is :scrap(_)
    and adds_ruling(before, after, added.scan, added.instruction, added.at)
}

spec fn leaves_all_but_rulings(before: Board, after: Board) -> Bool {
  after.route == before.route
    and after.reports == before.reports
    and after.permit == before.permit
    and after.canceled == before.canceled
    and after.holds == before.holds
    and after.dismissed == before.dismissed
}
