// Runs the real main on a simulated network, disk and clock. The tests here are of the server
// itself. Those in scenes/ use the same helpers, and have a file for each subject.
import json
import tasks
import server/scenarios {
  checkpoint, move_clock, power_loss, send_sigterm, set_disk_fault, start, udp_connect_to, wait,
  write_bytes,
}
import ./route { Route }
import ./samples

with scenarios

pub const arguments = "--listen 127.0.0.1:8090 --routes routes.json --data data"

pub fn routes_file(route: Route = samples.router()) -> Text { json.encode([route]) }

pub fn with_server(scenario: fn()) {
  scenarios.run(
    main,
    settings: arguments.words().list(),
    files: [("routes.json", routes_file())],
    scenario,
  )
}

// Sends one datagram, and returns the reply, which is empty if there wasn't one.
pub fn exchange(request: [u8], client: Str = "station") -> Text {
  udp_connect_to(client, 8090)
  write_bytes(client, request, 10s).bytes().utf8() else panic("a reply is always UTF-8")
}

// Returns just the reply's first line.
pub fn send(request: [u8], client: Str = "station") -> Text {
  exchange(request, client).cut('\n').0
}

// Takes a board through one step.
pub fn pass(station: Str, scan: Str, step: Str, serial: Str = "AR1") {
  subject = "{station} {scan} {serial}"
  expect send("ASK {subject}") == "PROCEED {subject} {step}"
  expect send("RESULT {subject} {step} pass") == "RECORDED {subject}"
}

// Takes a new board through both reflows, and lets it cool.
pub fn solder(serial: Str) {
  pass("smt", "s1", "place", serial)
  for step in ["reflow-top", "reflow-bottom"] {
    pass("oven", step, step, serial)
    move_clock(2m)
  }
}

// Takes a new board as far as its first test.
pub fn pass_circuit_test(serial: Str) {
  solder(serial)
  pass("ict", "s2", "circuit-test", serial)
}

// Takes a board through all but packing.
pub fn pass_every_test(serial: Str = "AR1") {
  pass_circuit_test(serial)
  pass("fct", "s3", "function-test", serial)
}

pub fn next_version() -> Route {
  var route = Route { ..samples.router(), version: 5 }
  route.steps[0].name = "print"
  route
}

// Returns the entries that a LOOK shows, without their first word or their times.
pub fn entries_from(from: Str, serial: Str) -> List<Text> {
  exchange("LOOK review l1 {serial} {from}").lines().filter_map(line => {
    words = (try line.strip_prefix("entry ")).words().list()
    Text("{words[0]} {words[2..].join(" ")}")
  })
}

pub fn repair(scan: Str, operation: Str, serial: Str) {
  subject = "rework {scan} {serial}"
  expect send("ASK {subject}").starts_with("PROCEED")
  expect send("RESULT {subject} {operation} pass") == "RECORDED {subject}"
}

test "a result may be sent again, but not changed, even after a power failure" {
  with_server(() => {
    expect send("RESULT smt s1 AR1 place pass\n") == "RECORDED smt s1 AR1"
    power_loss()
    start([])
    expect send("RESULT smt s1 AR1 place fail") == "ERROR smt s1 AR1 conflict"
    expect send("RESULT smt s1 AR1 place pass") == "RECORDED smt s1 AR1"
  })
}

test "a result that's sent again is one oven pass, even from another port or after a restart" {
  with_server(() => {
    result = "RESULT oven s1 AR1 reflow-top pass"
    expect exchange(result).contains("\noven_passes 1 3\ncooling 120\n")
    wait(2m)
    first = exchange(result)
    expect first.contains("\noven_passes 1 3\n")
    expect exchange(result, "another port") == first
    power_loss()
    start([])
    expect exchange(result) == first
    expect exchange("RESULT oven s2 AR1 reflow-top pass").contains("\noven_passes 2 3\n")
  })
}

test "a malformed request gets an error, and any other datagram gets nothing" {
  with_server(() => {
    for request in ["RESULT", "RESULT smt s1", "ASK smt s1 AR1 place", "CANCEL smt s1 AR1 place"] {
      expect send(request) == "ERROR - - - malformed"
    }

    for rest in ["place", "place maybe"] {
      expect send("RESULT smt s1 ZZ1 {rest}") == "ERROR - - - malformed"
      expect send("RESULT smt s1 AR2 {rest}") == "ERROR smt s1 AR2 malformed"
    }

    expect send("RESULT smt s1 {"9".repeat(65)} place pass") == "ERROR - - - malformed"
    expect exchange("ERROR - - - malformed") == ""
    expect exchange([0, 1, 0xff]) == ""
    expect send("ASK smt s1 AR1") == "PROCEED smt s1 AR1 place"
  })
}

test "a datagram of over 1,024 bytes is dropped, and not cut short, unless it's a result" {
  with_server(() => {
    for request in ["ASK smt s2 AR1", "CANCEL smt s1 AR1", "WITHDRAW smt s1 AR1", "RESULT smt s1"] {
      expect exchange(request.pad_end(1_025)) == ""
    }

    expect send("ASK smt s1 AR1".pad_end(1_024)) == "PROCEED smt s1 AR1 place"
  })
}

test "the server stops promptly when it's told to" {
  with_server(() => {
    since = checkpoint()
    send_sigterm()
    expect since.exit_codes() == [0] and checkpoint().at - since.at < 1000
  })
}

test "a result that can't be saved isn't confirmed, and can be sent again" {
  with_server(() => {
    result = "RESULT oven s1 AR1 reflow-top pass"
    set_disk_fault(:full)
    expect send(result) == "ERROR oven s1 AR1 unavailable"
    set_disk_fault(:ok)
    expect exchange("ASK office s2 AR1").contains("\noven_passes 0 3\n")
    expect exchange(result).contains("\noven_passes 1 3\n")
  })
}

// This runs many times, with a crash, a power loss or a bad disk at each write and sync in turn.
test "whatever fails, copies of a result are one oven pass, and a confirmed one is kept" {
  with_server(() => {
    pass("smt", "s1", "place")
    expect send("ASK oven s2 AR1") == "PROCEED oven s2 AR1 reflow-top"
    result = "RESULT oven s2 AR1 reflow-top pass"
    replies = simulate(() => tasks.map_index(2, i => send(result, "copy-{i}")))

    power_loss()
    start([])
    standing = exchange("ASK office s3 AR1")
    was_saved = standing.contains("\noven_passes 1 3\n")
    is_awaited = standing.starts_with("WAIT office s3 AR1 result oven s2\n")
    expect was_saved or (is_awaited and not replies.has("RECORDED oven s2 AR1"))

    reply = exchange(result)
    expect reply.starts_with("RECORDED") and reply.contains("\noven_passes 1 3\n")
    expect not reply.contains("missing reflow-top")
  })
}

test "a repair reaches its board when the serial has a full-width space after it" {
  with_server(() => {
    pass_every_test("AR105")
    reply = exchange("RESULT rework r5 AR105\u{3000} replace-chip pass")
    expect reply.starts_with("RECORDED rework r5 AR105\u{3000}\n")
    expect reply.contains("\noven_passes 2 3\n")
    expect exchange("RESULT rework r5 AR105 replace-chip pass") == reply.replace("\u{3000}", "")
    expect send("ASK packing p5 AR105") == "GOTO packing p5 AR105 ict next_step"
  })
}

test "a tested board that's reflowed needs its tests again" {
  with_server(() => {
    pass_every_test("AR106")
    result = "RESULT oven h6 AR106 reflow-top pass"
    reply = exchange(result)
    expect reply.starts_with("RECORDED oven h6 AR106\n") and reply.contains("\noven_passes 3 3\n")
    expect reply.lines().filter(line => line.starts_with("missing ")) == [
      "missing circuit-test ict voided_by reflow-top",
      "missing function-test fct voided_by reflow-top",
      "missing pack packing not_done",
    ]
    expect send("ASK packing p6 AR106") == "GOTO packing p6 AR106 ict next_step"

    move_clock(2m)
    pass("ict", "t6", "circuit-test", "AR106")
    pass("fct", "f6", "function-test", "AR106")
    expect exchange(result).contains("\noven_passes 3 3\n")
    expect send("ASK packing p6 AR106") == "PROCEED packing p6 AR106 pack"
  })
}

test "a reflow voids a failed board's tests, and doesn't clear its failure" {
  with_server(() => {
    pass_circuit_test("AR107")
    expect send("ASK fct s3 AR107") == "PROCEED fct s3 AR107 function-test"
    expect send("RESULT fct s3 AR107 function-test fail") == "RECORDED fct s3 AR107"
    expect send("RESULT oven h7 AR107 reflow-bottom pass") == "RECORDED oven h7 AR107"
    move_clock(2m)
    expect send("ASK ict t7 AR107") == "GOTO ict t7 AR107 rework needs_repair"

    expect send("ASK rework r7 AR107").starts_with("PROCEED")
    expect send("RESULT rework r7 AR107 no-fault-found pass") == "RECORDED rework r7 AR107"
    expect send("ASK fct f7 AR107") == "GOTO fct f7 AR107 ict next_step"
  })
}
