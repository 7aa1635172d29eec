// A customer's route: the steps that a board has to take, as the routes file gives them.
import json { Json }
import ./word { Word }

pub type Version = Int where it >= 1

pub data Step { name: Word, station: Word }

pub data Route {
  name: Word,
  version: Version,
  serial_prefix: Word,
  shipping: Word,     // The station for a board that has been packed.
  steps: List<Step>,  // These are in order, and the last one is packing.
}
  where steps.size > 0, "needs at least a packing step",
    every i in 0..steps.size {
      every j in 0..i { steps[i].name != steps[j].name }
    }, "gives one name to two operations"

pub Route is Json

pub data RouteKey is Ordered { name: Word, version: Version }

pub fn Route.key(self) -> RouteKey { RouteKey { name: @name, version: @version } }

pub fn Route.has_operation(self, name: Word) -> Bool { @steps.any(step => step.name == name) }
