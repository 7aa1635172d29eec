// A visit's deadline, and when the visit lapses.
part of terms

// A new visit gets exactly the route's `visit_seconds`, and asking again doesn't move its deadline.
pub spec fn deadline_for(route: Route, open: Permit?, scan: Scan, now: Moment) -> Moment? {
  if open is some(first) and first.scan == scan { return first.deadline }
  now + Duration.from_seconds(try route.visit_seconds)
}

// One of these operations would heat the board, or void a step that it has passed.
pub spec fn must_be_reported(route: Route, board: Board, operations: [Word]) -> Bool {
  any operation in operations {
    is_oven(route, operation) or needs_cooling(route, operation) or any step in route.steps {
      voids(route, operation, step.name) and has_passed(route, board, step.name)
    }
  }
}

// The open visit's time is up, its CANCEL would be accepted, and its result isn't needed.
pub spec fn must_lapse(route: Route, board: Board, now: Moment) -> Bool {
  board.permit is some(permit)
    and permit.deadline is some(deadline)
    and deadline <= now
    and not is_held_by(board, permit.scan)
    and not is_full(board)
    and not must_be_reported(route, board, permit.operations)
}
