// A customer's route: the steps that a board has to take, as the routes file gives them.
import json { Json }
import ./terms
import ./word { Word }

// With this many steps and repairs, the longest reply still fits in one datagram.
pub const max_operations = 200

pub type Version = Int where it >= 1
pub type FailureLimit = Int where it >= 1
pub type VisitSeconds = Int where 1 <= it <= 86_400

// A board may skip a branch, but once it has taken any of its steps, it needs them all.
pub data Step {
  name: Word,
  station: Word,
  branch: Word? = none,
  oven: Bool = false,
  cool_seconds: Size = 0,
  voids: List<Word>? = none,  // As for a repair. Without it, the step doesn't even void packing.

  // The failure that reaches this number stops the board, and so does each later one.
  max_failures: FailureLimit? = none,
}

// `voids` names the steps that have to be passed again afterward. Packing always has to be.
pub data Repair {
  name: Word,
  station: Word,
  voids: List<Word>,
  oven: Bool = false,
  cool_seconds: Size = 0,
}

pub data Route {
  name: Word,
  version: Version,
  serial_prefix: Word,
  max_oven_passes: Size,
  quarantine: Word,   // The station for a board that's stopped or can't be finished.
  shipping: Word,     // The station for a board that has been packed.
  steps: List<Step>,  // These are in order, and the last one is packing.
  repairs: List<Repair>,

  // How long a visit has, from its first PROCEED. Without it, no visit lapses.
  visit_seconds: VisitSeconds? = none,
}
  where steps.size > 0, "needs at least a packing step",
    steps.size + repairs.size <= max_operations, "has more than 200 steps and repairs",
    steps[steps.size - 1].branch is none, "can't have its packing step in a branch",
    every i in 0..steps.size {
      every j in 0..i { steps[i].name != steps[j].name }
    }, "gives one name to two steps",
    every i in 0..repairs.size {
      every j in 0..i { repairs[i].name != repairs[j].name }
    }, "gives one name to two repairs",
    every repair in repairs {
      every step in steps { step.name != repair.name }
    }, "gives one name to a step and a repair",
    every repair in repairs {
      every voided in repair.voids { steps.any(step => step.name == voided) }
    }, "has a repair that voids an unknown step",
    every step in steps { step.oven or step.voids is none },
    "has `voids` on a step that isn't an oven step",
    every at, step in steps {
      if step.voids is some(names) {
        every voided in names {
          steps[at + 1..].any(later => later.name == voided and not later.oven)
        }
      }
    }, "has an oven step that voids something other than a later step that isn't an oven step",
    steps.count(step => step.oven and step.branch is none) <= max_oven_passes,
    "needs more oven passes than it allows"

pub Route is Json

pub data RouteKey is Ordered { name: Word, version: Version }

pub fn Route.key(self) -> RouteKey { RouteKey { name: @name, version: @version } }

pub fn Route.packing(self) -> read Step { @steps[@steps.size - 1] }

pub fn Route.is_repair(self, name: Word) -> Bool { @repairs.any(repair => repair.name == name) }

pub fn Route.has_operation(self, name: Word) -> Bool {
  @steps.any(step => step.name == name) or @is_repair(name)
}

pub fn Route.is_oven(self, name: Word) -> Bool {
  @steps.any(step => step.oven and step.name == name)
    or @repairs.any(repair => repair.oven and repair.name == name)
}

// How long a board has to rest after this operation.
pub fn Route.cooling_time(self, name: Word) -> Duration {
  seconds = @steps.first_where(step => step.name == name)?.cool_seconds
    else @repairs.first_where(repair => repair.name == name)?.cool_seconds
    else panic("a report is only accepted for one of the route's operations")
  Duration.from_seconds(seconds)
}

// The repairs and oven steps that make an earlier pass of this step worthless.
pub fn Route.voiders(self, step: Word) -> List<Word> {
  claim every name: Word { result.has(name) == terms.voids(self, name, step) }

  var names = List<Word>()
  for repair in @repairs {
    if @repair_voids(repair, step) { names.push(repair.name) }
  }

  for oven in @steps {
    if @step_voids(oven, step) { names.push(oven.name) }
  }

  names
}

pub fn Route.repair_voids(self, repair: Repair, step: Word) -> Bool {
  repair.voids.has(step) or step == @packing().name
}

// Packing may itself be an oven step with `voids`, and could never be passed if it voided itself.
pub fn Route.step_voids(self, oven: Step, step: Word) -> Bool {
  oven.voids is some(names) and step != oven.name and (names.has(step) or step == @packing().name)
}
