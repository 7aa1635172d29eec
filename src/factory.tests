// Runs boards through a careless factory on a bad network, and compares the server's replies with
// what has physically happened to each board. The model only sees datagrams and a route's fields,
// and calls none of the server's code.
import random
import ./protocol
import ./replies { reply_to }
import ./requests
import ./route { FailureLimit, Repair, Route, Step }
import ./samples
import ./state { State }
import ./word { Word }

// The board itself.
data Truth {
  route: Route,
  good_steps: List<Text> = [],
  branches: List<Word> = [],  // Those that it has begun.
  has_been_worked_on: Bool = false,
  is_faulty: Bool = false,
  is_scrapped: Bool = false,
  oven_passes: Int = 0,
  cool_at: Moment = Moment.epoch(),
  has_oven_step_voided: Bool = false,
  has_been_reflowed: Bool = false,  // An oven step has voided a step that it had passed.
}

fn Truth.undergo(edit self, operation: Text, has_passed: Bool, is_permitted: Bool, now: Moment) {
  @has_been_worked_on = true
  for repair in @route.repairs.filter(repair => repair.name == operation) {
    if @route.steps.any(
      step => step.oven and repair.voids.has(step.name) and @good_steps.has(step.name)
    ) {
      @has_oven_step_voided = true
    }

    @good_steps.retain(step => step != "pack" and not repair.voids.any(voided => voided == step))
    @is_faulty = false
    @heat(repair.oven, repair.cool_seconds, now)
  }

  for step in @route.steps.filter(step => step.name == operation) {
    if step.branch is some(branch) { @branches.push_unique(branch) }
    if step.voids is some(voids) and operation != "pack" {
      if @good_steps.any(good => voids.any(voided => voided == good)) { @has_been_reflowed = true }
      @good_steps.retain(good => good != "pack" and not voids.any(voided => voided == good))
    }

    @heat(step.oven, step.cool_seconds, now)
  }

  if not has_passed {
    @good_steps.retain(step => step != operation)
    @is_faulty = true
  } else if is_permitted {
    @good_steps.push(operation)
  }
}

fn Truth.heat(edit self, is_oven: Bool, cool_seconds: Size, now: Moment) {
  if is_oven { @oven_passes += 1 }
  @cool_at = max(@cool_at, now + Duration.from_seconds(cool_seconds))
}

fn Truth.after_passing(self, operation: Text) -> Truth {
  var later = copy self
  later.undergo(operation, true, true, Moment.epoch())
  later
}

// Whether it would be dangerous not to know that this had been done.
fn Truth.is_marked_by(self, operation: Text) -> Bool {
  later = Truth { ..self, cool_at: Moment.epoch() }.after_passing(operation)
  later.oven_passes > @oven_passes
    or later.cool_at > Moment.epoch()
    or @route.steps.any(step => @good_steps.has(step.name) and not later.good_steps.has(step.name))
}

fn Truth.missing(self) -> List<Step> {
  @route.steps.filter(step => {
    (step.branch is not some(branch) or @branches.has(branch)) and not @good_steps.has(step.name)
  })
}

// Tries it, with every operation passing.
fn Truth.can_be_finished(self) -> Bool {
  if @is_faulty {
    return @route.repairs.any(repair => @after_passing(repair.name).can_be_finished())
  }

  if @missing().first() is some(step) { return @after_passing(step.name).can_be_finished() }
  @oven_passes <= @route.max_oven_passes
}

fn Truth.expect_fit_for(self, operation: Text, station: Word, now: Moment) {
  expect now >= @cool_at
  expect @after_passing(operation).can_be_finished()
  if @route.steps.find_where(step => step.name == operation) is some(at) {
    expect @route.steps[at].station == station
    expect not @is_faulty and not @good_steps.has(operation)
    expect not @missing().any(step => @route.steps[..at].has(step))
  } else {
    expect @has_been_worked_on
    expect @route.repairs.any(repair => repair.name == operation and repair.station == station)
  }
}

fn Truth.expect_belongs_at(self, station: Text) {
  if not @can_be_finished() {
    expect station == "review"
  } else if @is_faulty {
    repair = @route.repairs.first_where(repair => @after_passing(repair.name).can_be_finished())
    expect repair is some(first) and first.station == station
  } else {
    expect station == (@missing().first()?.station else "dock")
  }
}

// What a reviewer would know from the datagrams that have reached the server.
data Logbook {
  route: Route,
  entries: List<Text> = [],  // The datagrams themselves.
  stops: List<Text> = [],    // The line for each one that's in force.
  has_started: Bool = false,
}

fn Logbook.add_result(edit self, datagram: Text) {
  if @entries.has(datagram) { return }
  @entries.push(datagram)
  for step in @route.steps {
    failure = " {step.name} fail"
    if datagram.ends_with(failure)
        and step.max_failures is some(limit)
        and @entries.count(entry => entry.ends_with(failure)) >= limit {
      @stops.push("stopped failures {step.name}")
    }
  }
}

// The line that replies have after `oven_passes`, if the board is to be let in nowhere.
fn Logbook.status(self) -> Text? {
  if @entries.any(entry => entry.starts_with("SCRAP")) { "scrapped" } else { @stops.first() }
}

// Takes a STOP, a RELEASE or a SCRAP, and returns its error, if it should get one.
fn Logbook.add_instruction(edit self, datagram: Text) -> Text? {
  words = datagram.words().list()
  [verb, station, id, _, last] = words[..] else panic("it has five words")
  if @entries.has(datagram) { return none }
  if not @has_started { return "not_started" }
  if @entries.any(entry => not entry.starts_with("RESULT") and entry.contains(" {station} {id} ")) {
    return "conflict"
  }

  if verb != "STOP" and station != "review" { return "not_allowed" }
  if @status() == "scrapped" { return "scrapped" }
  if verb != "STOP" and last != "{@entries.size}" { return "stale" }
  if verb != "STOP" and @stops.is_empty() { return "not_stopped" }

  @entries.push(datagram)
  if verb == "STOP" { @stops.push("stopped request {last}") } else { @stops.clear() }
  none
}

fn Logbook.expect_history(self, datagram: Text, reply: [List<Text>]) {
  from = datagram.words().list()[4].to_int() else panic("it's a number")
  var expected = List<Text>()
  for at, entry in @entries {
    if at + 1 < from or expected.size == 20 { continue }
    words = entry.words().list()
    ending: Text = match words[0] {
      "RESULT" => "{words[4]} {words[5]}{if words[1] == "rogue" { " not_permitted" } else { "" }}"
      "STOP" => "STOP {words[4]}"
      else => words[0]
    }

    expected.push("{at + 1} {words[1]} {words[2]} {ending}")
  }

  expect reply[0][0] == "HISTORY" and reply[0][4] == "{@entries.size}"
  shown = reply.filter(line => line[0] == "entry")
  expect shown.map(line => Text("{line[1]} {line[3..].join(" ")}")) == expected
}

fn Logbook.expect_agrees(edit self, datagram: Text, reply: [List<Text>]) {
  verb = reply[0][0]
  if verb == "RECORDED" { @add_result(datagram) }
  if verb is "PROCEED" | "CANCELED" { @has_started = true }
  match datagram.cut(' ').0 {
    "RESULT" => @has_started = true
    "LOOK" => @expect_history(datagram, reply)
    "STOP" | "RELEASE" | "SCRAP" => {
      error = @add_instruction(datagram)
      expect reply[0].get(4) == error
    }
    else => {}
  }

  if verb == "ERROR" and reply.size == 2 { return }

  shown = reply.filter(line => line[0] is "stopped" | "scrapped")
  if @status() is some(status) {
    expect shown.size == 1 and shown[0].join(" ") == status
    expect reply.find(shown[0]) is some(at) and reply[at - 1][0] == "oven_passes"
    if datagram.starts_with("ASK") {
      expect verb == "GOTO" and reply[0][4] == "review" and reply[0][5] == shown[0][0]
    }
  } else {
    expect shown.is_empty()
  }
}

data Factory {
  state: State,
  rng: random.Rng,
  truth: Truth,
  logbook: Logbook,
  now: Moment = Moment.epoch(),
  sent: List<Text> = [],  // The network may deliver any of these again, at any time.
  lost: List<Text> = [],  // Results and withdrawals that haven't reached the server yet.
  scans: Int = 0,
}

fn Factory.new(route: Route, seed: Int) -> Factory {
  var state = State {}
  state.catalog.publish([route])
  Factory { state, rng: random.new(seed), truth: Truth { route }, logbook: Logbook { route } }
}

fn Factory.pick(edit self, choices: [Text]) -> Text { choices[@rng.below(choices.size)] }

// Some scanners put full-width spaces around a serial, and may put more than a word has room for.
fn Factory.padding(edit self) -> Text { "\u{3000}".repeat([0, 0, 0, 1, 2, 22][@rng.below(6)]) }

// Returns the reply's lines, as words.
fn Factory.deliver(edit self, datagram: Text) -> List<List<Text>> {
  @sent.push_unique(datagram)
  var sent = datagram.words().map(word => Text(word))
  sent[3] = "{@padding()}{sent[3]}{@padding()}"
  request = protocol.parse(sent.join(" ")) else panic("all of the factory's requests name a board")
  reply = requests.run(edit @state, request, @now) catch e { protocol.refused(request, e) }
  lines = reply.lines().map(line => line.words().map(word => Text(word)))
  expect lines[0][1..4] == sent[1..4]
  @logbook.expect_agrees(datagram, lines)

  // A station that has already done a scan's work ignores another reply to it.
  if lines[0][0] == "PROCEED" and @lost.all(result => not is_same_scan(result, datagram)) {
    for operation in lines[0][4..] { @truth.expect_fit_for(operation, request.scan.station, @now) }
  }

  if lines[0][0] == "GOTO" and @logbook.status() is none {
    @truth.expect_belongs_at(lines[0][4])
    expect lines[0][4] != request.scan.station or lines[0][4] is "review" | "dock"
  }

  lines
}

fn is_same_scan(first: Str, second: Str) -> Bool { first.words().get(2) == second.words().get(2) }

fn Factory.new_scan(edit self, station: Str) -> Text {
  @scans += 1
  "{station} s{@scans} AR1"
}

fn Factory.work(
  edit self,
  scan: Str,
  operation: Text,
  has_passed: Bool,
  is_permitted: Bool,
) -> Text {
  @truth.undergo(operation, has_passed, is_permitted, @now)
  "RESULT {scan} {operation} {if has_passed { "pass" } else { "fail" }}"
}

// The station gets this result wrong after its serial. The right one has yet to reach the server.
fn Factory.misspell(edit self, result: Text) {
  words = result.words().list()
  (operation, outcome) = (words[4], words[5])
  typo = "typo {outcome}"
  rest = @pick([typo, typo, "", operation, "{operation} DONE", "{operation} {outcome} \u{1b}"])
  answer = @deliver("{words[..4].join(" ")} {rest}")[0]
  expect answer[0] == "ERROR"
  expect answer[4] == if rest == typo { "unknown_operation" } else { "malformed" }
}

// The station names an operation that it wasn't let in for, and didn't do.
fn Factory.misname(edit self, scan: Str, offered: [Text]) {
  others = operations_of(@truth.route).filter(operation => not offered.has(operation))
  if others.is_empty() { return }
  answer = @deliver("RESULT {scan} {@pick(others)} {@pick(["pass", "fail"])}")[0]
  expect answer[0] == "ERROR" and answer[4] == "not_offered"
}

fn operations_of(route: Route) -> List<Text> {
  route.steps.map(step => Text(step.name)) + route.repairs.map(repair => Text(repair.name))
}

fn Factory.retransmit_results(edit self) {
  for request in replace(edit @lost, []) {
    expect @deliver(request)[0][0]
      == if request.starts_with("RESULT") { "RECORDED" } else { "WITHDRAWN" }
  }
}

// A station does more work, and reports it under a scan that already has a result. It puts that
// right later, with a new scan and a withdrawal.
fn Factory.reuse_scan(edit self, operation: Text, has_passed: Bool) {
  @retransmit_results()
  results = @sent.filter(datagram => datagram.starts_with("RESULT"))
  if results.is_empty() { return }
  scan = @pick(results).words().list()[1..4].join(" ")
  name = @pick([operation, "typo"])
  work = "{scan} {name} {if has_passed { "pass" } else { "fail" }}"
  if results.has("RESULT {work}") { return }  // No server could tell this from a retransmission.

  @lost = [@work(@new_scan("rogue"), operation, has_passed, false), "WITHDRAW {work}"]
  answer = @deliver("RESULT {work}")[0]
  expect answer[0] == "ERROR" and answer[4] == "conflict"
}

// Scans the board, and does as the reply says. Returns the station to try next. A careful station
// does the first operation that it's offered, and the board passes.
fn Factory.visit(edit self, station: Text, is_careful: Bool) -> Text {
  scan = @new_scan(station)
  answer = @deliver("ASK {scan}")[0]
  match answer[..] {
    ["GOTO", _, _, _, next, _] => return next
    ["WAIT", _, _, _, "cooling", seconds] =>
      @now += Duration.from_seconds(seconds.to_int() else panic("it's a number"))
    ["WAIT", _, _, _, "result", holder, id] => if @lost.is_empty() {
      // A late copy of a request has claimed the board for a station that doesn't have it.
      expect @deliver("CANCEL {holder} {id} AR1")[0][0] == "CANCELED"
    } else {
      @retransmit_results()
    }
    ["PROCEED", ..] => {
      operation = if is_careful { answer[4] } else { @pick(answer[4..]) }
      result = @work(scan, operation, is_careful or @rng.below(10) > 0, true)
      if not is_careful and @rng.below(10) == 0 { @misspell(result) }
      if not is_careful and @rng.below(10) == 0 { @misname(scan, answer[4..]) }
      @lost.push(result)
      return "office"  // A repair station would take the board again.
    }
    else => panic("an unexpected answer")
  }

  station
}

// An operator scans the board and walks away.
fn Factory.abandon(edit self, station: Text) {
  scan = @new_scan(station)
  answer = @deliver("ASK {scan}")[0]
  if answer[0] != "PROCEED" { return }
  @now += 900s - 1ms
  expect @deliver("ASK {scan}")[0][4..] == answer[4..]

  @now += 1ms
  is_awaited = answer[4..].any(operation => @truth.is_marked_by(operation))
  expect @deliver("ASK {@new_scan("office")}")[0][0] == if is_awaited { "WAIT" } else { "GOTO" }
  if is_awaited { expect @deliver("CANCEL {scan}")[0][0] == "CANCELED" }
  expect @deliver("ASK {scan}")[0][4] == "scan_ended"
}

// The board's result is stuck for an hour, and nothing else reaches the server until it arrives.
fn Factory.report_late(edit self, station: Text) {
  scan = @new_scan(station)
  answer = @deliver("ASK {scan}")[0]
  if answer[0] != "PROCEED" { return }
  @now += 1h
  expect @deliver(@work(scan, @pick(answer[4..]), true, true))[0][0] == "RECORDED"
}

// Quality staff may use the wrong station, an old scan id or old news, and the network may hold a
// request back until much later.
fn Factory.inspect(edit self) {
  station = @pick(["review", "review", "review", "qa"])
  scan = if @rng.below(4) == 0 { "{station} s1 AR1" } else { @new_scan(station) }
  total = @logbook.entries.size
  seen = if @rng.below(4) == 0 { @rng.below(total + 1) } else { total }
  request: Text = match @rng.below(20) {
    0 => "SCRAP {scan} {seen}"
    1..=5 => "STOP {scan} {@pick(["bad-reel", "dropped"])}"
    6..=9 => "LOOK {scan} {1 + @rng.below(total + 2)}"
    else => "RELEASE {scan} {seen}"
  }

  if @rng.below(4) == 0 { @sent.push_unique(request) } else { _ = @deliver(request) }
}

fn Factory.release_if_stopped(edit self) {
  if @logbook.stops.is_empty() { return }
  release = "RELEASE {@new_scan("review")} {@logbook.entries.size}"
  expect @deliver(release)[0][0] == "RELEASED"
}

fn Factory.expect_explanation_is_true(edit self) {
  @retransmit_results()
  lines = @deliver("ASK {@new_scan("office")}")
  expect lines.has(["oven_passes", "{@truth.oven_passes}", "{@truth.route.max_oven_passes}"])
  expect lines.filter(line => line[0] == "missing").map(line => line[1])
    == @truth.missing().map(step => Text(step.name))
}

// Returns the board as it leaves the factory.
fn make_board(route: Route, seed: Int, is_inspected: Bool = false) -> Truth {
  stations: List<Text> =
    route.steps.map(step => Text(step.station)) + route.repairs.map(repair => Text(repair.station))
  operations = operations_of(route)
  var factory = Factory(route, seed), station = stations[0]
  for _ in 0..80 {
    if is_inspected and factory.rng.below(2) == 0 { factory.inspect() }
    match factory.rng.below(40) {
      0..=7 => _ = factory.visit(factory.pick(stations), is_careful: false)
      8..=15 => if not factory.sent.is_empty() {
        _ = factory.deliver(factory.pick(copy factory.sent))
      }
      16 => {
        factory.expect_explanation_is_true()
        operation = factory.pick(operations)
        scan = factory.new_scan("rogue")
        result = factory.work(scan, operation, factory.rng.below(4) > 0, false)
        if factory.rng.below(2) == 0 {
          _ = factory.deliver(result)
        } else {
          // Somebody has canceled this scan. That may arrive before the result, after it, or both.
          cancel = "CANCEL {scan}"
          if factory.rng.below(3) == 0 { _ = factory.deliver(cancel) }
          factory.misspell(result)
          if factory.rng.below(3) == 0 { _ = factory.deliver(cancel) }
          factory.lost.push(result)
        }
      }
      17 => _ = factory.deliver("CANCEL {factory.new_scan(factory.pick(stations))}")
      18 => if factory.state.boards.has("AR1") {
        factory.state.catalog.publish([Route { ..random_route(seed), version: 5 }])
      }
      19 => factory.reuse_scan(factory.pick(operations), factory.rng.below(4) > 0)
      20 => factory.abandon(factory.pick([station, "rework"]))
      21 => factory.report_late(station)
      else => station = factory.visit(station, is_careful: false)
    }
  }

  // Once everyone behaves, the directions alone get the board out of the factory, and they lose no
  // board that could have been finished.
  factory.expect_explanation_is_true()
  if factory.logbook.status() == "scrapped" {
    for other in stations { expect factory.visit(other, is_careful: true) == "review" }
    return Truth { ..factory.truth, is_scrapped: true }
  }

  factory.release_if_stopped()
  could_be_finished = factory.truth.can_be_finished()
  for _ in 0..60 { station = factory.visit(station, is_careful: true) }
  factory.expect_explanation_is_true()

  expect station == if could_be_finished { "dock" } else { "review" }
  expect factory.truth.is_shipped() == could_be_finished
  factory.truth
}

fn Truth.is_shipped(self) -> Bool {
  @missing().is_empty()
    and not @is_faulty
    and not @is_scrapped
    and @oven_passes <= @route.max_oven_passes
}

test "the server's word is true of the real board, whatever the factory and the network do" {
  route = samples.router()
  boards = List.filled_by(300, seed => make_board(route, seed))
  expect 150 < boards.count(board => board.is_shipped()) < 300
}

// Any step may be in an oven or a branch, branches may interleave, a repair may void anything, an
// oven step may void what it's allowed to, and steps and repairs share stations.
fn random_route(seed: Int) -> Route {
  stations: List<Word> = ["north", "south", "east", "west"]
  branches: List<Word?> = [none, none, "a", "b"]
  waits: List<Size> = [0, 0, 60, 300]

  var rng = random.new(seed), steps = List<Step>(), repairs = List<Repair>()
  last = rng.below(8)
  for at in 0..=last {
    steps.push(Step {
      name: if at == last { "pack" } else { "step-{at}" },
      station: stations[rng.below(4)],
      branch: if at == last { none } else { branches[rng.below(4)] },
      oven: rng.below(3) == 0,
      cool_seconds: waits[rng.below(4)],
    })
  }

  for at in 0..rng.below(4) {
    var voids = List<Word>()
    for step in steps {
      if rng.below(3) == 0 { voids.push(step.name) }
    }

    repairs.push(Repair {
      name: "repair-{at}",
      station: if rng.below(3) == 0 { stations[rng.below(4)] } else { "rework" },
      voids,
      oven: rng.below(3) == 0,
      cool_seconds: waits[rng.below(4)],
    })
  }

  max_oven_passes = steps.count(step => step.oven and step.branch is none) + rng.below(5)
  for at in 0..=last {
    if not steps[at].oven or rng.below(3) == 0 { continue }
    var voids = List<Word>()
    for later in steps[at + 1..] {
      if not later.oven and rng.below(3) > 0 { voids.push(later.name) }
    }

    steps[at].voids = voids
  }

  Route { ..samples.router(), max_oven_passes, steps, repairs }
}

test "the server's word is true of the real board on any route" (route_seed: Int, seed: Int) {
  _ = make_board(random_route(route_seed), seed)
}

test "the server's word is true with two branches, ovens in branches, and voided oven steps" {
  boards = List.filled_by(1_000, seed => make_board(random_route(seed), seed + 1_000))
  shipped = boards.filter(board => board.is_shipped())
  expect 300 < shipped.size < 700
  expect shipped.count(board => board.branches.size == 2) >= 5
  expect shipped.count(board => board.has_used_oven_in_branch()) >= 20
  expect shipped.count(board => board.has_oven_step_voided) >= 20
  expect shipped.count(board => board.has_been_reflowed) >= 10
}

fn Truth.has_used_oven_in_branch(self) -> Bool {
  @route.steps.any(step => step.oven and step.branch is not none and @good_steps.has(step.name))
}

test "stops and decisions agree with a logbook, however they're repeated or delayed" {
  route = samples.router()
  boards = List.filled_by(150, seed => make_board(route, seed, is_inspected: true))
  expect boards.count(board => board.is_shipped()) >= 50
  expect boards.count(board => board.is_scrapped) >= 15
}

test "stops and decisions agree with a logbook on any route" (route_seed: Int, seed: Int) {
  var route = random_route(route_seed), rng = random.new(route_seed)
  for edit step in route.steps { step.max_failures = FailureLimit.of(rng.below(3)) }
  _ = make_board(route, seed, is_inspected: true)
}

// Every station asks first, but its result may take any time. Returns whether the board was cleared
// for packing after a result had missed its visit.
fn run_slow_line(route: Route, seed: Int) -> Bool {
  var state = State {}, truth = Truth { route }, rng = random.new(seed), now = Moment.epoch()
  var delayed = List<Text>(), was_late = false, was_cleared = false
  state.catalog.publish([route])
  stations = route.steps.map(step => step.station) + route.repairs.map(repair => repair.station)
  var station: Text = stations[0]
  for id in 0..300 {
    now += [0s, 1s, 450s, 899s][rng.below(4)]
    if not delayed.is_empty() and rng.below(2) == 0 {
      reply = reply_to(edit state, delayed.remove(rng.below(delayed.size)), now)
      expect reply.starts_with("RECORDED")
      if reply.contains(" not_permitted") { was_late = true }
    }

    if rng.below(5) == 0 { station = stations[rng.below(stations.size)] }
    scan = "{station} s{id} AR1"
    answer = reply_to(edit state, "ASK {scan}", now).cut('\n').0.words().map(word => Text(word))
    if answer[0] == "GOTO" { station = answer[4] }
    if answer[0] != "PROCEED" { continue }
    station = "office"
    offered = answer[4..]
    expect now >= truth.cool_at
    expect offered.all(work => truth.after_passing(work).oven_passes <= route.max_oven_passes)
    if offered.has("pack") {
      // A branch isn't begun by a visit that lapses.
      expect truth.missing().all(step => step.name == "pack" or step.branch is not none)
      was_cleared = was_late
    }

    (operation, has_passed) = (offered[rng.below(offered.size)], rng.below(10) > 0)
    now += [0s, 0s, 0s, 899s][rng.below(4)]
    truth.undergo(operation, has_passed, true, now)
    delayed.push("RESULT {scan} {operation} {if has_passed { "pass" } else { "fail" }}")
  }

  was_cleared
}

test "late results get no real board packed untested, overheated or let in hot" {
  route = samples.router()
  expect List.filled_by(100, seed => run_slow_line(route, seed)).count(packed => packed) >= 20
}

test "late results get no real board packed untested, overheated or let in hot on any route" (
  route_seed: Int,
  seed: Int,
) {
  _ = run_slow_line(random_route(route_seed), seed)
}
