// Runs boards through a careless factory on a bad network, and compares the server's replies with
// what has physically happened to each board. The model only sees datagrams, and has its own copy
// of the sample route's rules.
import random
import ./samples

const stations: List<Word> = [
  "smt", "oven", "xray", "microscope", "ict", "fct", "packing", "rework", "bga",
]

const steps: List<Text> = [
  "place", "reflow-top", "reflow-bottom", "xray", "xray-review", "circuit-test", "function-test",
  "pack",
]

const repairs: List<Text> = ["no-fault-found", "reflash", "replace-chip", "reball"]

table voided_by(repair: Str) -> List<Text> {
  "reflash"                  => ["function-test", "pack"]
  "replace-chip" or "reball" => ["xray", "circuit-test", "function-test", "pack"]
  else                       => ["pack"]
}

table heat_lasts(operation: Str) -> Duration {
  "reflow-top" or "reflow-bottom" => 2m
  "reball"                        => 5m
  else                            => 0s
}

// The board itself.
data Truth {
  good_steps: List<Text> = [],
  is_audited: Bool = false,
  is_faulty: Bool = false,
  oven_passes: Int = 0,
  cool_at: Moment = Moment.epoch(),
}

fn Truth.undergo(edit self, operation: Text, has_passed: Bool, is_permitted: Bool, now: Moment) {
  if repairs.has(operation) {
    @good_steps.retain(step => not voided_by(operation).has(step))
    @is_faulty = false
  }

  if not has_passed {
    @good_steps.retain(step => step != operation)
    @is_faulty = true
  } else if is_permitted {
    @good_steps.push(operation)
  }

  if operation.starts_with("xray") { @is_audited = true }
  if heat_lasts(operation) > 0s {
    @oven_passes += 1
    @cool_at = max(@cool_at, now + heat_lasts(operation))
  }
}

fn Truth.missing(self) -> List<Text> {
  steps.filter(step => (@is_audited or not step.starts_with("xray")) and not @good_steps.has(step))
}

fn Truth.expect_fit_for(self, operation: Text, now: Moment) {
  expect now >= @cool_at
  expect @oven_passes + (if heat_lasts(operation) > 0s { 1 } else { 0 }) <= 3
  if steps.find(operation) is some(at) {
    expect not @is_faulty
    expect not @missing().any(step => steps[..at].has(step))
  }
}

data Factory {
  state: State,
  rng: random.Rng,
  truth: Truth = Truth {},
  now: Moment = Moment.epoch(),
  sent: List<Text> = [],  // The network may deliver any of these again, at any time.
  lost: List<Text> = [],  // Results that haven't reached the server yet.
  scans: Int = 0,
}

fn Factory.new(seed: Int) -> Factory {
  var state = State {}
  state.catalog.publish([samples.router()])
  Factory { state, rng: random.new(seed) }
}

fn Factory.pick(edit self, choices: [Text]) -> Text { choices[@rng.below(choices.size)] }

// Returns the reply's lines, as words.
fn Factory.deliver(edit self, datagram: Text) -> List<List<Text>> {
  @sent.push_unique(datagram)
  request = protocol.parse(datagram) else panic("the factory sends only valid requests")
  reply = run(edit @state, request, @now) catch e { protocol.refused(request, e) }
  lines = reply.lines().map(line => line.words().map(word => Text(word)))

  // A station that has already done a scan's work ignores another reply to it.
  if lines[0][0] == "PROCEED" and @lost.all(result => not is_same_scan(result, datagram)) {
    for operation in lines[0][4..] { @truth.expect_fit_for(operation, @now) }
  }

  lines
}

fn is_same_scan(first: Str, second: Str) -> Bool { first.words().get(2) == second.words().get(2) }

fn Factory.new_scan(edit self, station: Str) -> Text {
  @scans += 1
  "{station} s{@scans} AR1"
}

fn Factory.work(
  edit self,
  scan: Str,
  operation: Text,
  has_passed: Bool,
  is_permitted: Bool,
) -> Text {
  @truth.undergo(operation, has_passed, is_permitted, @now)
  "RESULT {scan} {operation} {if has_passed { "pass" } else { "fail" }}"
}

fn Factory.retransmit_results(edit self) {
  for result in replace(edit @lost, []) { expect @deliver(result)[0][0] == "RECORDED" }
}

// Scans the board, and does as the reply says. Returns the station to try next.
fn Factory.visit(edit self, station: Text, failure_percent: Int) -> Text {
  scan = @new_scan(station)
  answer = @deliver("ASK {scan}")[0]
  match answer[..] {
    ["GOTO", _, _, _, next, _] => return next
    ["WAIT", _, _, _, "cooling", seconds] =>
      @now += Duration.from_seconds(seconds.to_int() else panic("it's a number"))
    ["WAIT", _, _, _, "result", holder, id] => if @lost.is_empty() {
      // A late copy of a request has claimed the board for a station that doesn't have it.
      expect @deliver("CANCEL {holder} {id} AR1")[0][0] == "CANCELED"
    } else {
      @retransmit_results()
    }
    ["PROCEED", ..] => {
      @lost.push(@work(scan, @pick(answer[4..]), @rng.below(100) >= failure_percent, true))
      return "office"  // A repair station would take the board again.
    }
    else => panic("an unexpected answer")
  }

  station
}

fn Factory.expect_explanation_is_true(edit self) {
  @retransmit_results()
  lines = @deliver("ASK {@new_scan("office")}")
  expect lines.has(["oven_passes", "{@truth.oven_passes}", "3"])
  expect lines.filter(line => line[0] == "missing").map(line => line[1]) == @truth.missing()
}

// Returns the station where the board ends up.
fn make_board(seed: Int) -> Text {
  var factory = Factory(seed), station: Text = "smt"
  for _ in 0..80 {
    match factory.rng.below(40) {
      0..=7 => _ = factory.visit(stations[factory.rng.below(stations.size)], 10)
      8..=15 => if not factory.sent.is_empty() {
        _ = factory.deliver(factory.pick(copy factory.sent))
      }
      16 => {
        factory.expect_explanation_is_true()
        operation = factory.pick(steps + repairs)
        _ = factory.deliver(
          factory.work(factory.new_scan("rogue"), operation, factory.rng.below(4) > 0, false)
        )
      }
      else => station = factory.visit(station, 10)
    }
  }

  // Once everyone behaves, the directions alone get the board out of the factory.
  factory.expect_explanation_is_true()
  for _ in 0..60 { station = factory.visit(station, 0) }
  factory.expect_explanation_is_true()

  truth = factory.truth
  passes_needed = truth.oven_passes + truth.missing().count(step => heat_lasts(step) > 0s)
  expect station == if passes_needed > 3 { "review" } else { "dock" }
  if station == "dock" { expect truth.missing().is_empty() and not truth.is_faulty }
  station
}

test "the server's word is true of the real board, whatever the factory and the network do" {
  endings = List.filled_by(300, seed => make_board(seed))
  expect endings.count(station => station == "dock") > 150 and endings.has("review")
}
