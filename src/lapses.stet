// Decides when a forgotten visit ends by itself.
import ./board { Board }
import ./progress
import ./route { Route }
import ./terms
import ./word { Word }

pub fn is_due(route: Route, board: Board, now: Moment) -> Bool {
  claim result == terms.must_lapse(route, board, now)

  board.permit is some(permit)
    and permit.deadline is some(deadline)
    and now >= deadline
    and not board.holds.any(held => held.scan == permit.scan)
    and not board.is_full()
    and not must_be_reported(route, board, permit.operations)
}

// The station may have done one of these, with its result still to come. If that were taken as not
// done, the board could be let in hot, get an oven pass too many, or be packed on a voided test.
fn must_be_reported(route: Route, board: Board, operations: [Word]) -> Bool {
  claim result == terms.must_be_reported(route, board, operations)

  operations.any(operation => route.is_oven(operation) or route.cooling_time(operation) > 0s)
    or route.steps.any(step => {
      route.voiders(step.name).any(voider => operations.has(voider))
        and progress.has_passed(route, board, step.name)
    })
}
