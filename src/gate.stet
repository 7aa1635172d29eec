// Decides whether a board belongs at a station.
import ./board { Board, Scan }
import ./progress
import ./refusal { Refusal }
import ./route { Repair, Route }
import ./terms
import ./word { Word }

pub type Answer =
  | proceed(operations: List<Word>)  // The station may do any one of these.
  | wait_for_result(Scan)
  | wait_to_cool(Duration)
  | go_to(station: Word, reason: Reason)

pub type Reason = next_step | needs_repair | no_repair | oven_limit | history_full | packed

// Answers a scan. If it may proceed, the board is that station's until its result arrives.
pub fn ask(edit board: Board, route: Route, scan: Scan, now: Moment) -> Answer {
  require route.key() == board.route

  // No step is let in ahead of one that the board needs, and that includes packing.
  claim if succeeds and result is :proceed(operations) {
    every at in 0..route.steps.size {
      if operations.has(route.steps[at].name) { terms.is_ready_for(route, old board, at) }
    }
  }

  claim if succeeds and result is :proceed(operations) {
    every operation in operations {
      if terms.is_oven(route, operation) {
        terms.oven_passes(route, old board) < route.max_oven_passes
      }
    }
  }

  claim if succeeds and result is :proceed(_) { terms.has_cooled(route, old board, now) }

  // The customer never gets a board with an untested repair, a known fault or too much heat.
  claim if succeeds and result is :proceed(operations) and operations.has(route.packing().name) {
    not terms.has_unrepaired_failure(route, old board)
      and terms.oven_passes(route, old board) <= route.max_oven_passes
      and every step in route.steps[..route.steps.size - 1] {
        if terms.is_required(route, old board, step) {
          terms.is_retested(route, old board, step.name)
        }
      }
  }

  // And a good board isn't turned away.
  claim fails == old board.has_ended(scan)
  claim if succeeds
      and scan.station == route.packing().station
      and terms.is_fit_to_pack(route, old board, now) {
    result is :proceed(operations) and operations.has(route.packing().name)
  }

  // A board that's let in has no result outstanding elsewhere, and its permit dates from now.
  claim if succeeds and result is :proceed(operations) {
    (old board.permit is none or old board.permit?.scan == scan)
      and board.unclear.is_empty()
      and board.permit is some(permit)
      and permit.scan == scan
      and permit.operations == operations
      and permit.after == board.reports.size
  } else {
    identical(board, old board)
  }

  // Otherwise a late copy of a request would begin a visit that no station will ever end.
  if board.has_ended(scan) { fail Refusal.scan_ended }

  answer = decide(board, route, scan, now)
  if answer is :proceed(operations) { board.admit(scan, operations) }
  answer
}

fn decide(board: Board, route: Route, scan: Scan, now: Moment) -> Answer {
  claim if result is :proceed(operations) {
    every at in 0..route.steps.size {
      if operations.has(route.steps[at].name) { terms.is_ready_for(route, board, at) }
    }
  }

  claim if result is :proceed(operations) {
    every operation in operations {
      if terms.is_oven(route, operation) { terms.oven_passes(route, board) < route.max_oven_passes }
    }
  }

  claim if result is :proceed(operations) and operations.has(route.packing().name) {
    not terms.has_unrepaired_failure(route, board)
      and terms.oven_passes(route, board) <= route.max_oven_passes
  }

  claim if scan.station == route.packing().station and terms.is_fit_to_pack(route, board, now) {
    result is :proceed(operations) and operations.has(route.packing().name)
  }

  // Such a board may have had repairs that couldn't be recorded.
  if board.is_full() { return :go_to(route.quarantine, :history_full) }

  // A result that's still on its way could change the answer. The same scan may ask again, unless
  // something has happened to the board since it was let in.
  if board.permit is some(permit) and (permit.scan != scan or permit.after != board.reports.size) {
    return :wait_for_result(permit.scan)
  }

  if board.unclear.first() is some(unclear) { return :wait_for_result(unclear) }

  spare = progress.spare_oven_passes(route, board)
  if spare < 0 { return :go_to(route.quarantine, :oven_limit) }

  operations =
    steps_at(board, route, scan.station, spare) + repairs_at(board, route, scan.station, spare)
  if operations.is_empty() { return directions(board, route, spare) }

  cooling = progress.cooling_left(route, board, now)
  if cooling > 0s { :wait_to_cool(cooling) } else { :proceed(operations) }
}

fn steps_at(board: Board, route: Route, station: Word, spare: Size) -> List<Word> {
  claim every name in result {
    any at in 0..route.steps.size {
      route.steps[at].name == name
        and terms.is_ready_for(route, board, at)
        and (not route.steps[at].oven
          or spare > 0
          or progress.is_missing(route, board, route.steps[at]))
    }
  }

  claim if terms.has_unrepaired_failure(route, board) {
    result.is_empty()
  } else {
    if progress.next_step(route, board) is some(due) and route.steps[due].station == station {
      result.has(route.steps[due].name)
    }
  }

  if progress.needs_repair(route, board) { return [] }
  next = progress.next_step(route, board) else return []
  var names = List<Word>()
  for at in 0..=next {
    step = route.steps[at]
    if step.station == station and (at == next or may_branch(board, route, at, spare)) {
      names.push(step.name)
    }
  }

  names
}

// A branch is entered by its first step, and only until the board has gone past that.
fn may_branch(board: Board, route: Route, at: Size, spare: Size) -> Bool {
  step = route.steps[at]
  not progress.is_required(route, board, step)
    and route.steps[..at].all(earlier => earlier.branch != step.branch)
    and route.steps[at + 1..].all(later => not progress.has_passed(route, board, later.name))
    and route.steps.count(other => other.oven and other.branch == step.branch) <= spare
}

fn repairs_at(board: Board, route: Route, station: Word, spare: Size) -> List<Word> {
  claim every name in result {
    any repair in route.repairs { repair.name == name and (not repair.oven or spare > 0) }
  }

  route.repairs
    .filter(repair => repair.station == station and may_repair(board, route, repair, spare))
    .map(repair => repair.name)
}

// A board may be repaired at any point, since damage isn't always found by a test. But it has to be
// left with enough oven passes to finish.
fn may_repair(board: Board, route: Route, repair: Repair, spare: Size) -> Bool {
  repeated = route.steps.count(step => {
    step.oven
      and route.voids(repair.name, step.name)
      and progress.has_passed(route, board, step.name)
  })

  repeated + (if repair.oven { 1 } else { 0 }) <= spare
}

fn directions(board: Board, route: Route, spare: Size) -> Answer {
  if progress.needs_repair(route, board) {
    repair = route.repairs.first_where(repair => may_repair(board, route, repair, spare))
      else return :go_to(route.quarantine, :no_repair)
    return :go_to(repair.station, :needs_repair)
  }

  next = progress.next_step(route, board) else return :go_to(route.shipping, :packed)
  :go_to(route.steps[next].station, :next_step)
}
