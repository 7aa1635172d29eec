// The gate quarantines a board once `passes_to_finish` is over its oven limit. The two public
// lemmas show that this loses no good board. A slip that the gate shared with the terms would break
// them.
import ./board { Board, Report }
import ./route { Repair, Route, Step }
import ./terms { is_missing, needs_oven_pass, passes_to_finish }
import ./word { Word }

// No result lowers that number, and for a finished board it's just the oven passes that it has had.
// So a board that's over its limit couldn't have been finished within it.
pub proof fn is_never_too_soon(route: Route, before: Board, after: Board, added: Report) {
  require after.reports == before.reports + [added]

  claim passes_to_finish(route, after) >= passes_to_finish(route, before)
  claim if terms.is_ready_for(route, after, route.steps.size) {
    passes_to_finish(route, after) == terms.oven_passes(route, after)
  }

  // Only the step that was taken can stop being missing, and if it's in an oven, it used a pass.
  prove every step in route.steps {
    if step.name != added.work.operation and is_missing(route, before, step) {
      is_missing(route, after, step)
    }
  }
}

// A board that passes any operation that it was offered still has the oven passes to finish.
pub proof fn no_offer_leads_there(
  route: Route,
  before: Board,
  after: Board,
  added: Report,
  station: Word,
) {
  require is_permitted_pass(before, after, added)
  require terms.is_offered(route, before, station, added.work.operation)
  require passes_to_finish(route, before) <= route.max_oven_passes

  claim passes_to_finish(route, after) <= route.max_oven_passes

  if route.repairs.first_where(repair => repair.name == added.work.operation) is some(repair) {
    repair_leaves_enough(route, before, after, added, repair)
  } else if route.steps.find_where(step => step.name == added.work.operation) is some(at) {
    step_leaves_enough(route, before, after, added, at)
  }
}

pub spec fn is_permitted_pass(before: Board, after: Board, added: Report) -> Bool {
  after.reports == before.reports + [added]
    and added.work.outcome is :passed
    and added.permitted_after == before.reports.size
}

proof fn repair_leaves_enough(
  route: Route,
  before: Board,
  after: Board,
  added: Report,
  repair: Repair,
) {
  require is_permitted_pass(before, after, added)
  require route.repairs.has(repair), repair.name == added.work.operation
  require terms.can_afford(route, before, repair)

  claim passes_to_finish(route, after) <= route.max_oven_passes

  // The only steps that go missing are those that the repair voids, and `can_afford` counts them.
  prove every step in route.steps {
    if terms.has_passed(route, before, step.name)
        and not terms.is_voided_by(route, repair, step.name) {
      terms.has_passed(route, after, step.name)
    }
  }
}

proof fn step_leaves_enough(route: Route, before: Board, after: Board, added: Report, at: Size) {
  require is_permitted_pass(before, after, added)
  require at < route.steps.size, route.steps[at].name == added.work.operation
  require terms.is_due(route, before, at) or terms.can_begin_branch(route, before, at)
  require passes_to_finish(route, before) <= route.max_oven_passes

  claim passes_to_finish(route, after) <= route.max_oven_passes

  // The step is no longer missing. If it began a branch, the rest of that branch now is.
  spec taken = route.steps[at]
  if terms.is_due(route, before, at) {
    count_is_covered_but_one(
      route.steps,
      at,
      step => needs_oven_pass(route, after, step),
      step => needs_oven_pass(route, before, step),
      _ => false,
    )
  } else {
    count_is_covered_but_one(
      route.steps,
      at,
      step => needs_oven_pass(route, after, step),
      step => needs_oven_pass(route, before, step),
      step => step.oven and step.branch == taken.branch,
    )
  }
}

proof fn count_is_covered_but_one(
  steps: [Step],
  at: Size,
  f: fn(Step) -> Bool,
  g: fn(Step) -> Bool,
  h: fn(Step) -> Bool,
) {
  require every step in steps {
    if f(step) { g(step) or h(step) }
  }

  require at < steps.size, not f(steps[at])

  claim steps.count(f) + Int(g(steps[at]) or h(steps[at])) <= steps.count(g) + steps.count(h)
}
