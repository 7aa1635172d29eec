// What the tests share: README.md's example route, and a bench to take a board through it.
import json
import ./board { Board, Instruction, Outcome, Scan, Work }
import ./gate { Answer }
import ./progress { Gap }
import ./refusal { Refusal }
import ./review
import ./route { Route, Step }
import ./word { Word }

pub const routes_json: Str = embed "../routes.json"

pub fn router() -> Route {
  routes = json.try_decode<List<Route>>(routes_json) else panic("the sample is valid")
  routes[0]
}

// The sample as it was before visits could lapse.
pub fn third_router() -> Route { Route { ..router(), version: 3, visit_seconds: none } }

// The sample as it was before failures could stop a board.
pub fn second_router() -> Route {
  var earlier = Route { ..third_router(), version: 2 }
  for edit step in earlier.steps { step.max_failures = none }
  for edit repair in earlier.repairs { repair.voids.retain(step => step != "xray-review") }
  earlier
}

// The sample as it was before oven steps could void anything.
pub fn first_router() -> Route {
  steps = second_router().steps.map(step => Step { ..step, voids: none })
  Route { ..second_router(), version: 1, steps }
}

pub data Bench { route: Route, board: Board, now: Moment = Moment.epoch(), scans: Int = 0 }

pub fn Bench.new(route: Route = router()) -> Bench { Bench { route, board: Board(route.key()) } }

// A board that only needs packing.
pub fn tested(route: Route = router()) -> Bench {
  var bench = Bench(route)
  bench.pass(["place", "reflow-top", "reflow-bottom", "circuit-test", "function-test"])
  bench
}

pub fn Bench.new_scan(edit self, station: Word) -> Scan {
  @scans += 1
  Scan { station, id: "s{@scans}" }
}

fn Bench.station_for(self, operation: Word) -> Word {
  @route.steps.first_where(step => step.name == operation)?.station
    else @route.repairs.first_where(repair => repair.name == operation)?.station
    else panic("no such operation")
}

pub fn Bench.ask_as(edit self, scan: Scan) -> Answer { gate.ask(edit @board, @route, scan, @now) }

pub fn Bench.ask(edit self, station: Word) -> Answer { @ask_as(@new_scan(station)) }

// Returns what a station would be told, and leaves the board as it is.
pub fn Bench.peek(self, station: Word) -> Answer {
  var other = copy self
  other.ask(station)
}

// Scans the board at a station that has to let it in.
pub fn Bench.enter(edit self, station: Word) -> Scan {
  scan = @new_scan(station)
  expect @ask_as(scan) is :proceed(_)
  scan
}

pub fn Bench.record(edit self, scan: Scan, operation: Word, outcome: Outcome) {
  receipt = @board.record(@route, Work { scan, operation, outcome }, @now)
  expect receipt == :recorded
}

pub fn Bench.expect_not_recorded(edit self, work: Work, reason: Refusal) {
  receipt = @board.record(@route, work, @now)
  expect receipt == :not_recorded(reason)
}

// Also gives the board time to cool.
pub fn Bench.report(edit self, scan: Scan, operation: Word, outcome: Outcome) {
  @record(scan, operation, outcome)
  @now += 1h
}

pub fn Bench.pass(edit self, operations: [Word]) {
  for operation in operations { @report(@enter(@station_for(operation)), operation, :passed) }
}

// Reports work that nobody asked permission for.
pub fn Bench.sneak(edit self, operation: Word, outcome: Outcome) {
  @report(@new_scan(@station_for(operation)), operation, outcome)
}

pub fn Bench.instruct(edit self, scan: Scan, instruction: Instruction) {
  review.instruct(edit @board, @route, scan, instruction, @now)
}

pub fn Bench.stop(edit self, reason: Word) { @instruct(@new_scan("qa"), :stop(reason)) }

pub fn Bench.release(edit self) {
  @instruct(@new_scan("review"), :release(@board.total_entries()))
}

pub fn Bench.scrap(edit self) {
  @instruct(@new_scan("review"), :scrap(@board.total_entries()))
}

pub fn Bench.gap(self, step: Word) -> Gap? {
  progress.missing_steps(@route, @board).first_where(missing => missing.step.name == step)?.gap
}
