// Runs the real main on a simulated network, disk and clock. The tests here are of the server
// itself. Those in scenes/ use the same helpers, and have a file for each subject.
import json
import server/scenarios { checkpoint, move_clock, send_sigterm, udp_connect_to, write_bytes }
import ./route { Route }
import ./samples

with scenarios

pub const arguments = "--listen 127.0.0.1:8090 --routes routes.json --data data"

pub fn routes_file(route: Route = samples.router()) -> Text { json.encode([route]) }

pub fn with_server(scenario: fn()) {
  scenarios.run(
    main,
    settings: arguments.words().list(),
    files: [("routes.json", routes_file())],
    scenario,
  )
}

// Sends one datagram, and returns the reply, which is empty if there wasn't one.
pub fn exchange(request: [u8], client: Str = "station") -> Text {
  udp_connect_to(client, 8090)
  write_bytes(client, request, 10s).bytes().utf8() else panic("a reply is always UTF-8")
}

// Returns just the reply's first line.
pub fn send(request: [u8], client: Str = "station") -> Text {
  exchange(request, client).cut('\n').0
}

// Takes a board through one step.
pub fn pass(station: Str, scan: Str, step: Str, serial: Str = "AR1") {
  subject = "{station} {scan} {serial}"
  expect send("ASK {subject}") == "PROCEED {subject} {step}"
  expect send("RESULT {subject} {step} pass") == "RECORDED {subject}"
}

// Takes a new board through both reflows, and lets it cool.
pub fn solder(serial: Str) {
  pass("smt", "s1", "place", serial)
  for step in ["reflow-top", "reflow-bottom"] {
    pass("oven", step, step, serial)
    move_clock(2m)
  }
}

// Takes a new board as far as its first test.
pub fn pass_circuit_test(serial: Str) {
  solder(serial)
  pass("ict", "s2", "circuit-test", serial)
}

// Takes a board through all but packing.
pub fn pass_every_test(serial: Str = "AR1") {
  pass_circuit_test(serial)
  pass("fct", "s3", "function-test", serial)
}

pub fn next_version() -> Route {
  var route = Route { ..samples.router(), version: 5 }
  route.steps[0].name = "print"
  route
}

// Returns the entries that a LOOK shows, without their first word or their times.
pub fn entries_from(from: Str, serial: Str) -> List<Text> {
  exchange("LOOK review l1 {serial} {from}").lines().filter_map(line => {
    words = (try line.strip_prefix("entry ")).words().list()
    Text("{words[0]} {words[2..].join(" ")}")
  })
}

pub fn repair(scan: Str, operation: Str, serial: Str) {
  subject = "rework {scan} {serial}"
  expect send("ASK {subject}").starts_with("PROCEED")
  expect send("RESULT {subject} {operation} pass") == "RECORDED {subject}"
}

test "a malformed request gets an error, and any other datagram gets nothing" {
  with_server(() => {
    for request in ["RESULT", "RESULT smt s1", "ASK smt s1 AR1 place", "CANCEL smt s1 AR1 place"] {
      expect send(request) == "ERROR - - - malformed"
    }

    for rest in ["place", "place maybe"] {
      expect send("RESULT smt s1 ZZ1 {rest}") == "ERROR - - - malformed"
      expect send("RESULT smt s1 AR2 {rest}") == "ERROR smt s1 AR2 malformed"
    }

    expect send("RESULT smt s1 {"9".repeat(65)} place pass") == "ERROR - - - malformed"
    expect exchange("ERROR - - - malformed") == ""
    expect exchange([0, 1, 0xff]) == ""
    expect send("ASK smt s1 AR1") == "PROCEED smt s1 AR1 place"
  })
}

test "a datagram of over 1,024 bytes is dropped, and not cut short, unless it's a result" {
  with_server(() => {
    for request in ["ASK smt s2 AR1", "CANCEL smt s1 AR1", "WITHDRAW smt s1 AR1", "RESULT smt s1"] {
      expect exchange(request.pad_end(1_025)) == ""
    }

    expect send("ASK smt s1 AR1".pad_end(1_024)) == "PROCEED smt s1 AR1 place"
  })
}

test "the server stops promptly when it's told to" {
  with_server(() => {
    since = checkpoint()
    send_sigterm()
    expect since.exit_codes() == [0] and checkpoint().at - since.at < 1000
  })
}
