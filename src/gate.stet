// Decides whether a board belongs at a station.
import ./board { Board, Scan }
import ./progress
import ./refusal { Refusal }
import ./review
import ./route { Repair, Route }
import ./terms
import ./word { Word }

pub type Answer =
  | proceed(operations: List<Word>)  // The station may do any one of these.
  | wait_for_result(Scan)
  | wait_to_cool(Duration)
  | go_to(station: Word, reason: Reason)

pub type Reason =
  | next_step
  | needs_repair
  | no_repair
  | oven_limit
  | history_full
  | packed
  | stopped
  | scrapped

// Answers a scan. If it may proceed, the board is that station's until its result arrives.
pub fn ask(edit board: Board, route: Route, scan: Scan, now: Moment) -> Answer {
  require route.key() == board.route

  // A scan is let in only if that's safe, and then gets its permit. Nothing else changes the board.
  claim if succeeds and result is :proceed(operations) {
    terms.is_safe_to_admit(route, old board, scan, operations, now)
      and terms.is_admitted(old board, board, scan, operations)
      and board.permit?.deadline == terms.deadline_for(route, old board.permit, scan, now)
  } else {
    identical(board, old board)
  }

  // The customer never gets a board with an untested repair or reflow, a known fault or too much
  // heat.
  claim if succeeds and result is :proceed(operations) and operations.has(route.packing().name) {
    not terms.has_unrepaired_failure(route, old board)
      and terms.oven_passes(route, old board) <= route.max_oven_passes
      and every step in route.steps[..route.steps.size - 1] {
        if terms.is_required(route, old board, step) {
          terms.is_retested(route, old board, step.name)
        }
      }
  }

  // And a good board isn't turned away.
  claim fails == old board.has_ended(scan)
  claim if succeeds
      and scan.station == route.packing().station
      and terms.is_fit_to_pack(route, old board, now) {
    result is :proceed(operations) and operations.has(route.packing().name)
  }

  // All that `decide` promises is true of this answer too.
  claim if succeeds { result == decide(old board, route, scan, now) }

  // Otherwise a late copy of a request would begin a visit that no station will ever end.
  if board.has_ended(scan) { fail Refusal.scan_ended }

  answer = decide(board, route, scan, now)
  if answer is :proceed(operations) { board.admit(route, scan, operations, now) }
  answer
}

// Works out the answer to a scan, without giving it a permit.
pub fn decide(board: Board, route: Route, scan: Scan, now: Moment) -> Answer {
  // A scan is let in for all that the route offers at its station, and for nothing else.
  claim if result is :proceed(operations) {
    every operation: Word {
      operations.has(operation) == terms.is_offered(route, board, scan.station, operation)
    }
  }

  // Any other answer has a true reason. So a board that belongs here isn't turned away.
  claim is_justified(result, route, board, scan, now)

  if board.is_scrapped() { return :go_to(route.quarantine, :scrapped) }
  if review.earliest_stop(route, board) is not none { return :go_to(route.quarantine, :stopped) }

  // Such a board may have had repairs that couldn't be recorded.
  if board.is_full() { return :go_to(route.quarantine, :history_full) }

  // A result that's still on its way could change the answer. The same scan may ask again, unless
  // something has happened to the board since it was let in.
  if board.permit is some(permit) and (permit.scan != scan or permit.after != board.reports.size) {
    return :wait_for_result(permit.scan)
  }

  if board.holds.first() is some(held) { return :wait_for_result(held.scan) }

  spare = progress.spare_oven_passes(route, board)
  if spare < 0 { return :go_to(route.quarantine, :oven_limit) }

  operations =
    steps_at(board, route, scan.station, spare) + repairs_at(board, route, scan.station, spare)
  if operations.is_empty() { return directions(board, route, spare) }

  prove terms.is_offered(route, board, scan.station, operations[0])
  cooling = progress.cooling_left(route, board, now)
  if cooling > 0s { :wait_to_cool(cooling) } else { :proceed(operations) }
}

// When each answer is the right one. The cases don't overlap.
spec fn is_justified(answer: Answer, route: Route, board: Board, scan: Scan, now: Moment) -> Bool {
  belongs_here = any operation: Word { terms.is_offered(route, board, scan.station, operation) }
  if terms.is_scrapped(board) {
    answer is :go_to(station, :scrapped) and station == route.quarantine
  } else if terms.is_stopped(route, board) {
    answer is :go_to(station, :stopped) and station == route.quarantine
  } else if terms.is_full(board) {
    answer is :go_to(station, :history_full) and station == route.quarantine
  } else if not terms.is_free_for(board, scan) {
    answer is :wait_for_result(holder) and terms.is_awaited(board, holder)
  } else if terms.passes_to_finish(route, board) > route.max_oven_passes {
    answer is :go_to(station, :oven_limit) and station == route.quarantine
  } else if not belongs_here {
    are_directions_right(answer, route, board)
  } else if not terms.has_cooled(route, board, now) {
    answer is :wait_to_cool(_)
  } else {
    answer is :proceed(_)
  }
}

spec fn are_directions_right(answer: Answer, route: Route, board: Board) -> Bool {
  :go_to(station, reason) = answer else return false
  if terms.has_unrepaired_failure(route, board) {
    if every repair in route.repairs { not terms.can_afford(route, board, repair) } {
      reason is :no_repair and station == route.quarantine
    } else {
      reason is :needs_repair and any repair in route.repairs {
        repair.station == station and terms.can_afford(route, board, repair)
      }
    }
  } else if terms.is_ready_for(route, board, route.steps.size) {
    reason is :packed and station == route.shipping
  } else {
    reason is :next_step and any at in 0..route.steps.size {
      terms.is_due(route, board, at) and route.steps[at].station == station
    }
  }
}

fn steps_at(board: Board, route: Route, station: Word, spare: Size) -> List<Word> {
  proved require spare == route.max_oven_passes - terms.passes_to_finish(route, board)

  claim every name: Word {
    result.has(name) == terms.is_step_offered(route, board, station, name)
  }

  if progress.needs_repair(route, board) { return [] }
  next = progress.next_step(route, board) else return []
  var names = List<Word>()
  for at in 0..=next {
    step = route.steps[at]
    if step.station == station and (at == next or may_branch(board, route, at, spare)) {
      names.push(step.name)
    }
  }

  names
}

// A branch is entered by its first step, and only until the board has gone past that.
fn may_branch(board: Board, route: Route, at: Size, spare: Size) -> Bool {
  proved require spare == route.max_oven_passes - terms.passes_to_finish(route, board)
  proved require terms.is_ready_for(route, board, at)
  claim result == terms.can_begin_branch(route, board, at)

  step = route.steps[at]
  not progress.is_required(route, board, step)
    and route.steps[..at].all(earlier => earlier.branch != step.branch)
    and route.steps[at + 1..].all(later => not progress.has_passed(route, board, later.name))
    and route.steps.count(other => other.oven and other.branch == step.branch) <= spare
}

fn repairs_at(board: Board, route: Route, station: Word, spare: Size) -> List<Word> {
  proved require spare == route.max_oven_passes - terms.passes_to_finish(route, board)

  claim every name: Word {
    result.has(name) == terms.is_repair_offered(route, board, station, name)
  }

  // The serial may be a misreading, and the real board would then keep its tests.
  if board.reports.is_empty() { return [] }

  var names = List<Word>()
  for repair in route.repairs {
    if repair.station == station and may_repair(board, route, repair, spare) {
      names.push(repair.name)
    }
  }

  names
}

// A board may be repaired without failing, since damage isn't always found by a test. But it has to
// be left with enough oven passes to finish.
fn may_repair(board: Board, route: Route, repair: Repair, spare: Size) -> Bool {
  proved require spare == route.max_oven_passes - terms.passes_to_finish(route, board)
  proved require route.repairs.has(repair)
  claim result == terms.can_afford(route, board, repair)

  repeated = route.steps.count(step => {
    step.oven
      and route.repair_voids(repair, step.name)
      and progress.has_passed(route, board, step.name)
      and not progress.needs_oven_pass(route, board, step)
  })

  repeated + (if repair.oven { 1 } else { 0 }) <= spare
}

fn directions(board: Board, route: Route, spare: Size) -> Answer {
  proved require spare == route.max_oven_passes - terms.passes_to_finish(route, board)
  claim are_directions_right(result, route, board)

  if progress.needs_repair(route, board) {
    repair = route.repairs.first_where(repair => may_repair(board, route, repair, spare))
      else return :go_to(route.quarantine, :no_repair)
    return :go_to(repair.station, :needs_repair)
  }

  next = progress.next_step(route, board) else return :go_to(route.shipping, :packed)
  :go_to(route.steps[next].station, :next_step)
}
