// Runs the real main on a simulated network, disk and clock. The tests here are of the server
// itself. Those in scenes/ use the same helpers, and have a file for each subject.
import json
import tasks
import server/scenarios {
  checkpoint, move_clock, power_loss, run_command, send_sigterm, set_disk_fault, start,
  udp_connect_to, wait, write_bytes, write_file,
}
import ./route { Route }
import ./samples

with scenarios

pub const arguments = "--listen 127.0.0.1:8090 --routes routes.json --data data"

pub fn routes_file(route: Route = samples.router()) -> Text { json.encode([route]) }

pub fn with_server(scenario: fn()) {
  scenarios.run(
    main,
    settings: arguments.words().list(),
    files: [("routes.json", routes_file())],
    scenario,
  )
}

// Sends one datagram, and returns the reply, which is empty if there wasn't one.
pub fn exchange(request: [u8], client: Str = "station") -> Text {
  udp_connect_to(client, 8090)
  write_bytes(client, request, 10s).bytes().utf8() else panic("a reply is always UTF-8")
}

// Returns just the reply's first line.
pub fn send(request: [u8], client: Str = "station") -> Text {
  exchange(request, client).cut('\n').0
}

// Takes a board through one step.
pub fn pass(station: Str, scan: Str, step: Str, serial: Str = "AR1") {
  subject = "{station} {scan} {serial}"
  expect send("ASK {subject}") == "PROCEED {subject} {step}"
  expect send("RESULT {subject} {step} pass") == "RECORDED {subject}"
}

// Takes a new board through both reflows, and lets it cool.
pub fn solder(serial: Str) {
  pass("smt", "s1", "place", serial)
  for step in ["reflow-top", "reflow-bottom"] {
    pass("oven", step, step, serial)
    move_clock(2m)
  }
}

// Takes a new board as far as its first test.
pub fn pass_circuit_test(serial: Str) {
  solder(serial)
  pass("ict", "s2", "circuit-test", serial)
}

// Takes a board through all but packing.
pub fn pass_every_test(serial: Str = "AR1") {
  pass_circuit_test(serial)
  pass("fct", "s3", "function-test", serial)
}

pub fn next_version() -> Route {
  var route = Route { ..samples.router(), version: 5 }
  route.steps[0].name = "print"
  route
}

// Returns the entries that a LOOK shows, without their first word or their times.
pub fn entries_from(from: Str, serial: Str) -> List<Text> {
  exchange("LOOK review l1 {serial} {from}").lines().filter_map(line => {
    words = (try line.strip_prefix("entry ")).words().list()
    Text("{words[0]} {words[2..].join(" ")}")
  })
}

// Returns a reply's first line, and any that says that the board is stopped or scrapped.
fn send_for_status(request: Str) -> List<Text> {
  lines = exchange(request).lines().map(line => Text(line))
  [lines[0]] + lines.filter(line => line.starts_with("stopped") or line == "scrapped")
}

fn fail_function_test(scan: Str, serial: Str) -> List<Text> {
  expect send("ASK fct {scan} {serial}") == "PROCEED fct {scan} {serial} function-test"
  send_for_status("RESULT fct {scan} {serial} function-test fail")
}

pub fn repair(scan: Str, operation: Str, serial: Str) {
  subject = "rework {scan} {serial}"
  expect send("ASK {subject}").starts_with("PROCEED")
  expect send("RESULT {subject} {operation} pass") == "RECORDED {subject}"
}

fn write_visit_seconds(seconds: Str) {
  file = routes_file(next_version())
  write_file("routes.json", file.replace(`"visit_seconds":900`, `"visit_seconds":` + seconds))
}

test "a station is told what to do, and what's missing" {
  with_server(() => {
    expect send("ASK smt s1 AR1") == "PROCEED smt s1 AR1 place"
    expect send("ASK oven s2 AR1") == "WAIT oven s2 AR1 result smt s1"
    expect send("RESULT smt s1 AR1 place pass") == "RECORDED smt s1 AR1"
    expect send("ASK smt s1 AR1") == "ERROR smt s1 AR1 scan_ended"
    expect exchange("ASK fct s3 AR1") == """
      GOTO fct s3 AR1 oven next_step
      route acme-router 4
      oven_passes 0 3
      missing reflow-top oven not_done
      missing reflow-bottom oven not_done
      missing circuit-test ict not_done
      missing function-test fct not_done
      missing pack packing not_done

      """
  })
}

test "anyone can free a board from a station that has died" {
  with_server(() => {
    expect send("ASK smt s1 AR1") == "PROCEED smt s1 AR1 place"
    expect send("ASK smt s2 AR1") == "WAIT smt s2 AR1 result smt s1"
    for _ in 0..2 {
      expect send("CANCEL smt s1 AR1", "line lead") == "CANCELED smt s1 AR1"
    }

    expect send("ASK smt s2 AR1") == "PROCEED smt s2 AR1 place"
  })
}

test "a result may be sent again, but not changed, even after a power failure" {
  with_server(() => {
    expect send("RESULT smt s1 AR1 place pass\n") == "RECORDED smt s1 AR1"
    power_loss()
    start([])
    expect send("RESULT smt s1 AR1 place fail") == "ERROR smt s1 AR1 conflict"
    expect send("RESULT smt s1 AR1 place pass") == "RECORDED smt s1 AR1"
  })
}

test "a result that's sent again is one oven pass, even from another port or after a restart" {
  with_server(() => {
    result = "RESULT oven s1 AR1 reflow-top pass"
    expect exchange(result).contains("\noven_passes 1 3\ncooling 120\n")
    wait(2m)
    first = exchange(result)
    expect first.contains("\noven_passes 1 3\n")
    expect exchange(result, "another port") == first
    power_loss()
    start([])
    expect exchange(result) == first
    expect exchange("RESULT oven s2 AR1 reflow-top pass").contains("\noven_passes 2 3\n")
  })
}

test "a board goes on cooling through a restart" {
  with_server(() => {
    pass("smt", "s1", "place")
    pass("oven", "s2", "reflow-top")
    expect send("ASK oven s3 AR1") == "WAIT oven s3 AR1 cooling 120"
    power_loss()
    start([])
    wait(100s)
    expect send("ASK oven s3 AR1").starts_with("WAIT oven s3 AR1 cooling ")
    wait(20s)
    expect send("ASK oven s3 AR1") == "PROCEED oven s3 AR1 reflow-bottom"
  })
}

test "a malformed request gets an error, and any other datagram gets nothing" {
  with_server(() => {
    for request in ["RESULT", "RESULT smt s1", "ASK smt s1 AR1 place", "CANCEL smt s1 AR1 place"] {
      expect send(request) == "ERROR - - - malformed"
    }

    for rest in ["place", "place maybe"] {
      expect send("RESULT smt s1 ZZ1 {rest}") == "ERROR - - - malformed"
      expect send("RESULT smt s1 AR2 {rest}") == "ERROR smt s1 AR2 malformed"
    }

    expect send("RESULT smt s1 {"9".repeat(65)} place pass") == "ERROR - - - malformed"
    expect exchange("ERROR - - - malformed") == ""
    expect exchange([0, 1, 0xff]) == ""
    expect send("ASK smt s1 AR1") == "PROCEED smt s1 AR1 place"
  })
}

test "a datagram of over 1,024 bytes is dropped, and not cut short, unless it's a result" {
  with_server(() => {
    for request in ["ASK smt s2 AR1", "CANCEL smt s1 AR1", "WITHDRAW smt s1 AR1", "RESULT smt s1"] {
      expect exchange(request.pad_end(1_025)) == ""
    }

    expect send("ASK smt s1 AR1".pad_end(1_024)) == "PROCEED smt s1 AR1 place"
  })
}

test "the server stops promptly when it's told to" {
  with_server(() => {
    since = checkpoint()
    send_sigterm()
    expect since.exit_codes() == [0] and checkpoint().at - since.at < 1000
  })
}

test "a board keeps its route version through a restart with a new one" {
  with_server(() => {
    expect send("RESULT smt s1 AR1 place pass") == "RECORDED smt s1 AR1"
    send_sigterm()
    write_file("routes.json", routes_file(next_version()))
    start([])
    expect send("RESULT smt s2 AR1 print pass") == "ERROR smt s2 AR1 unknown_operation"
    expect send("ASK smt s3 AR1") == "WAIT smt s3 AR1 result smt s2"
    expect send("RESULT smt s2 AR2 print pass") == "RECORDED smt s2 AR2"
    expect send("RESULT smt s2 ZZ1 print pass") == "ERROR smt s2 ZZ1 unknown_serial"
  })
}

test "the server won't start with a bad routes file, or with a version that has changed" {
  with_server(() => {
    send_sigterm()
    for (file, complaint) in [
      (routes_file(Route { ..next_version(), version: 4 }), "a version other than 4"),
      (routes_file().replace("station", "staton"), "staton"),
    ] {
      write_file("routes.json", file)
      result = run_command(arguments)
      expect result.exit_code == 2 and result.stderr.contains(complaint)
    }
  })
}

test "a new version is taken up while the server runs, and only by new boards" {
  with_server(() => {
    expect send("ASK smt s1 AR1") == "PROCEED smt s1 AR1 place"
    expect send("ASK ict s1 AR2") == "GOTO ict s1 AR2 smt next_step"  // This doesn't start AR2.
    write_file("routes.json", routes_file(next_version()))
    wait(15s)
    expect send("ASK smt s1 AR1") == "PROCEED smt s1 AR1 place"
    expect send("ASK smt s2 AR2") == "PROCEED smt s2 AR2 print"

    write_file("routes.json", "[]")
    wait(15s)
    expect exchange("RESULT smt s2 AR2 print pass").contains("\nroute acme-router 5\n")
    expect send("ASK smt s1 AR3") == "ERROR smt s1 AR3 unknown_serial"
  })
}

test "a bad edit of the routes file is logged, and none of it is published" {
  with_server(() => {
    since = checkpoint()
    other = Route { ..samples.router(), name: "other", serial_prefix: "B" }
    write_file("routes.json", json.encode([other, Route { ..next_version(), version: 4 }]))
    wait(15s)
    expect since.was_logged("a version other than 4")
    expect send("ASK smt s1 AR1") == "PROCEED smt s1 AR1 place"
    expect send("ASK smt s1 B1") == "ERROR smt s1 B1 unknown_serial"
  })
}

test "when two machines scan a board at once, only one gets it" {
  with_server(() => {
    replies = simulate(only: [], () => tasks.map_index(3, i => send("ASK smt s{i} AR1", "smt-{i}")))
    expect replies.count(reply => reply.starts_with("PROCEED")) == 1
    expect replies.count(reply => reply.starts_with("WAIT")) == 2
  })
}

test "when a repair and packing both scan a board at once, only one gets it" {
  with_server(() => {
    pass_every_test()
    replies = simulate(
      only: [],
      () => tasks.map(["packing", "rework"], station => send("ASK {station} s4 AR1", station)),
    )
    expect replies.map(reply => reply.cut(' ').0).sorted() == ["PROCEED", "WAIT"]
  })
}

test "a result that can't be saved isn't confirmed, and can be sent again" {
  with_server(() => {
    result = "RESULT oven s1 AR1 reflow-top pass"
    set_disk_fault(:full)
    expect send(result) == "ERROR oven s1 AR1 unavailable"
    set_disk_fault(:ok)
    expect exchange("ASK office s2 AR1").contains("\noven_passes 0 3\n")
    expect exchange(result).contains("\noven_passes 1 3\n")
  })
}

// This runs many times, with a crash, a power loss or a bad disk at each write and sync in turn.
test "whatever fails, copies of a result are one oven pass, and a confirmed one is kept" {
  with_server(() => {
    pass("smt", "s1", "place")
    expect send("ASK oven s2 AR1") == "PROCEED oven s2 AR1 reflow-top"
    result = "RESULT oven s2 AR1 reflow-top pass"
    replies = simulate(() => tasks.map_index(2, i => send(result, "copy-{i}")))

    power_loss()
    start([])
    standing = exchange("ASK office s3 AR1")
    was_saved = standing.contains("\noven_passes 1 3\n")
    is_awaited = standing.starts_with("WAIT office s3 AR1 result oven s2\n")
    expect was_saved or (is_awaited and not replies.has("RECORDED oven s2 AR1"))

    reply = exchange(result)
    expect reply.starts_with("RECORDED") and reply.contains("\noven_passes 1 3\n")
    expect not reply.contains("missing reflow-top")
  })
}

test "whatever fails, a board that was let in stays with that station, on that route version" {
  with_server(() => {
    reply = simulate(() => send("ASK smt s1 AR1"))
    power_loss()
    write_file("routes.json", routes_file(next_version()))
    start([])
    standing = exchange("ASK smt s2 AR1", "another machine")
    was_saved = standing.starts_with("WAIT smt s2 AR1 result smt s1\nroute acme-router 4\n")
    was_dropped = standing.starts_with("PROCEED smt s2 AR1 print\nroute acme-router 5\n")
    expect was_saved or (was_dropped and not reply.starts_with("PROCEED"))
  })
}

test "whatever fails, a confirmed cancellation is kept" {
  with_server(() => {
    expect send("ASK smt s1 AR1") == "PROCEED smt s1 AR1 place"
    reply = simulate(() => send("CANCEL smt s1 AR1"))
    power_loss()
    start([])
    late_copy = send("ASK smt s1 AR1", "another port")
    was_saved = late_copy == "ERROR smt s1 AR1 scan_ended"
    was_dropped = late_copy == "PROCEED smt s1 AR1 place"
    expect was_saved or (was_dropped and not reply.starts_with("CANCELED"))
  })
}

test "when a result races its own cancellation, the work is recorded either way" {
  with_server(() => {
    pass("smt", "s1", "place")
    expect send("ASK oven s2 AR1") == "PROCEED oven s2 AR1 reflow-top"
    requests: List<Text> = ["RESULT oven s2 AR1 reflow-top pass", "CANCEL oven s2 AR1"]
    replies = simulate(only: [], () => tasks.map_index(2, i => send(requests[i], "sender-{i}")))
    expect replies[0] == "RECORDED oven s2 AR1"

    standing = exchange("ASK office s3 AR1")
    expect standing.contains("\noven_passes 1 3\n")
    if replies[1] == "CANCELED oven s2 AR1" {
      expect standing.contains("\nmissing reflow-top oven not_permitted\n")
    } else {
      expect replies[1] == "ERROR oven s2 AR1 conflict" and not standing.contains("reflow-top")
    }
  })
}

test "no repair is offered to a board that has no recorded result, as when a serial is misread" {
  with_server(() => {
    ask = "ASK rework r4 AR1O4"
    expect send(ask) == "GOTO rework r4 AR1O4 smt next_step"
    expect send("ASK smt s4 AR1O4") == "PROCEED smt s4 AR1O4 place"
    expect send("CANCEL smt s4 AR1O4") == "CANCELED smt s4 AR1O4"
    expect send(ask) == "GOTO rework r4 AR1O4 smt next_step"

    pass("smt", "s5", "place", "AR1O4")
    expect send(ask) == "PROCEED rework r4 AR1O4 no-fault-found reflash replace-chip"
    expect send("RESULT rework r6 AR1O6 reflash pass") == "RECORDED rework r6 AR1O6"
  })
}

test "a repair reaches its board when the serial has a full-width space after it" {
  with_server(() => {
    pass_every_test("AR105")
    reply = exchange("RESULT rework r5 AR105\u{3000} replace-chip pass")
    expect reply.starts_with("RECORDED rework r5 AR105\u{3000}\n")
    expect reply.contains("\noven_passes 2 3\n")
    expect exchange("RESULT rework r5 AR105 replace-chip pass") == reply.replace("\u{3000}", "")
    expect send("ASK packing p5 AR105") == "GOTO packing p5 AR105 ict next_step"
  })
}

test "a tested board that's reflowed needs its tests again" {
  with_server(() => {
    pass_every_test("AR106")
    result = "RESULT oven h6 AR106 reflow-top pass"
    reply = exchange(result)
    expect reply.starts_with("RECORDED oven h6 AR106\n") and reply.contains("\noven_passes 3 3\n")
    expect reply.lines().filter(line => line.starts_with("missing ")) == [
      "missing circuit-test ict voided_by reflow-top",
      "missing function-test fct voided_by reflow-top",
      "missing pack packing not_done",
    ]
    expect send("ASK packing p6 AR106") == "GOTO packing p6 AR106 ict next_step"

    move_clock(2m)
    pass("ict", "t6", "circuit-test", "AR106")
    pass("fct", "f6", "function-test", "AR106")
    expect exchange(result).contains("\noven_passes 3 3\n")
    expect send("ASK packing p6 AR106") == "PROCEED packing p6 AR106 pack"
  })
}

test "a reflow voids a failed board's tests, and doesn't clear its failure" {
  with_server(() => {
    pass_circuit_test("AR107")
    expect send("ASK fct s3 AR107") == "PROCEED fct s3 AR107 function-test"
    expect send("RESULT fct s3 AR107 function-test fail") == "RECORDED fct s3 AR107"
    expect send("RESULT oven h7 AR107 reflow-bottom pass") == "RECORDED oven h7 AR107"
    move_clock(2m)
    expect send("ASK ict t7 AR107") == "GOTO ict t7 AR107 rework needs_repair"

    expect send("ASK rework r7 AR107").starts_with("PROCEED")
    expect send("RESULT rework r7 AR107 no-fault-found pass") == "RECORDED rework r7 AR107"
    expect send("ASK fct f7 AR107") == "GOTO fct f7 AR107 ict next_step"
  })
}

test "the server won't start if a step voids what it may not" {
  with_server(() => {
    send_sigterm()
    for (step, voided) in [
      ("reflow-top", "reflow-bottom"),
      ("reflow-top", "place"),
      ("reflow-top", "burn-in"),
      ("circuit-test", "function-test"),
    ] {
      route = Route { ..samples.first_router(), version: 5 }
      name = "\"name\":\"{step}\""
      write_file("routes.json", routes_file(route).replace(name, "{name},\"voids\":[\"{voided}\"]"))
      result = run_command(arguments)
      expect result.exit_code == 2 and result.stderr.contains("an oven step")
    }
  })
}

test "a board that started on a version without `voids` keeps its tests after a reflow" {
  with_server(() => {
    write_file("routes.json", routes_file(samples.first_router()))
    wait(15s)
    pass_every_test()
    send_sigterm()
    write_file("routes.json", routes_file())
    start([])
    expect send("RESULT oven h6 AR1 reflow-top pass") == "RECORDED oven h6 AR1"
    move_clock(2m)
    expect send("ASK packing p6 AR1") == "PROCEED packing p6 AR1 pack"
  })
}

test "a stopped board goes to quarantine, even if it's hot, held and in another's visit" {
  with_server(() => {
    pass("smt", "s1", "place")
    expect send("ASK oven s2 AR1") == "PROCEED oven s2 AR1 reflow-top"
    expect send("RESULT bga s3 AR1 reball pass") == "RECORDED bga s3 AR1"
    expect send("RESULT bga s4 AR1 rebal pass") == "ERROR bga s4 AR1 unknown_operation"
    expect exchange("STOP qa q1 AR1 bad-reel").starts_with("""
      STOPPED qa q1 AR1
      route acme-router 4
      oven_passes 1 3
      stopped request bad-reel
      cooling 300
      held bga s4 rebal pass
      missing reflow-top oven not_done
      """)

    expect exchange("STOP qa q2 AR1 dropped").contains("\nstopped request bad-reel\n")
    for scan in ["oven s2", "rework s5", "review s6"] {
      expect send("ASK {scan} AR1") == "GOTO {scan} AR1 review stopped"
    }

    expect send("WITHDRAW bga s4 AR1 rebal pass") == "WITHDRAWN bga s4 AR1"
    expect send("CANCEL oven s2 AR1") == "CANCELED oven s2 AR1"
    expect send("ASK oven s2 AR1") == "ERROR oven s2 AR1 scan_ended"
  })
}

test "a stop needs a board that has started, and doesn't share its scan id with a visit" {
  with_server(() => {
    for serial in ["AR1", "ZZ1"] {
      expect send("STOP smt s1 {serial} bad-reel") == "ERROR smt s1 {serial} not_started"
    }

    expect send("ASK smt s1 AR1") == "PROCEED smt s1 AR1 place"
    expect send("STOP smt s1 AR1 bad-reel") == "STOPPED smt s1 AR1"
    reply = exchange("RESULT smt s1 AR1 place pass")
    expect reply.starts_with("RECORDED smt s1 AR1\n") and not reply.contains("missing place")
    expect send("STOP smt s1 AR1 bad-reel") == "STOPPED smt s1 AR1"
    expect exchange("STOP smt s1 AR1 dropped")
      == "ERROR smt s1 AR1 conflict\nThis scan already has another STOP, RELEASE or SCRAP.\n"
  })
}

test "whatever fails, a confirmed stop is kept" {
  with_server(() => {
    pass("smt", "s1", "place")
    reply = simulate(() => send("STOP qa q1 AR1 bad-reel"))
    power_loss()
    start([])
    standing = send("ASK oven s2 AR1", "another machine")
    was_saved = standing == "GOTO oven s2 AR1 review stopped"
    was_dropped = standing == "PROCEED oven s2 AR1 reflow-top"
    expect was_saved or (was_dropped and not reply.starts_with("STOPPED"))
  })
}

test "a LOOK gives the total, the usual lines, and then up to 20 entries" {
  with_server(() => {
    pass_every_test()
    for i in 6..=25 {
      expect send("STOP qa q{i} AR1 bad-reel") == "STOPPED qa q{i} AR1"
    }

    expect exchange("LOOK qa l1 AR1 25") == """
      HISTORY qa l1 AR1 25
      route acme-router 4
      oven_passes 2 3
      stopped request bad-reel
      missing pack packing not_done
      entry 25 2027-03-01T09:04:00Z qa q25 STOP bad-reel

      """

    expect entries_from("5", "AR1")
      == ["5 fct s3 function-test pass"]
        + List.filled_by(19, i => Text("{i + 6} qa q{i + 6} STOP bad-reel"))
    for from in ["26", "9".repeat(40)] {
      expect send("LOOK qa l1 AR1 {from}") == "HISTORY qa l1 AR1 25"
      expect entries_from(from, "AR1").is_empty()
    }
  })
}

test "a LOOK doesn't start a board" {
  with_server(() => {
    expect send("LOOK qa l6 AR205 1") == "HISTORY qa l6 AR205 0"
    expect send("STOP qa q6 AR205 bad-reel") == "ERROR qa q6 AR205 not_started"
    expect send("LOOK qa l6 ZZ1 1") == "ERROR qa l6 ZZ1 unknown_serial"
    for request in ["LOOK qa l6 AR205 0", "STOP qa q6 AR205", "RELEASE review d1 AR205 all"] {
      expect send(request) == "ERROR - - - malformed"
    }
  })
}

test "a board that's stopped while it's being packed isn't shipped until it's released" {
  with_server(() => {
    pass_every_test("AR202")
    expect send("ASK packing p3 AR202") == "PROCEED packing p3 AR202 pack"
    stop = "STOP qa q3 AR202 bad-reel"
    expect send_for_status(stop) == ["STOPPED qa q3 AR202", "stopped request bad-reel"]
    expect send("ASK packing p3 AR202") == "GOTO packing p3 AR202 review stopped"
    expect send("RESULT packing p3 AR202 pack pass") == "RECORDED packing p3 AR202"
    expect send("ASK dock k3 AR202") == "GOTO dock k3 AR202 review stopped"

    expect send("RELEASE review d3 AR202 6") == "ERROR review d3 AR202 stale"
    expect send("RELEASE review d4 AR202 7") == "RELEASED review d4 AR202"
    expect send_for_status(stop) == ["STOPPED qa q3 AR202"]
    expect send("STOP qa q3 AR202 dropped") == "ERROR qa q3 AR202 conflict"
    expect send("ASK dock k3 AR202") == "GOTO dock k3 AR202 dock packed"
  })
}

test "a release excuses neither a hold nor the tests that a repair has voided" {
  with_server(() => {
    pass_every_test("AR203")
    expect send("STOP qa q4 AR203 bad-reel") == "STOPPED qa q4 AR203"
    expect send("RESULT rework r4 AR203 replace-chip pass") == "RECORDED rework r4 AR203"
    expect send("RESULT rework r5 AR203 reflsah pass") == "ERROR rework r5 AR203 unknown_operation"
    expect entries_from("7", "AR203") == ["7 rework r4 replace-chip pass not_permitted"]

    ask = "ASK packing p4 AR203"
    expect send(ask) == "GOTO packing p4 AR203 review stopped"
    expect send("RELEASE review d5 AR203 7") == "RELEASED review d5 AR203"
    expect entries_from("8", "AR203") == ["8 review d5 RELEASE"]
    expect send(ask) == "WAIT packing p4 AR203 result rework r5"
    expect send("WITHDRAW rework r5 AR203 reflsah pass") == "WITHDRAWN rework r5 AR203"
    expect send(ask) == "GOTO packing p4 AR203 ict next_step"
  })
}

test "when a release and its copy race a new stop, the board is left stopped" {
  with_server(() => {
    pass("smt", "s1", "place")
    expect send("STOP qa q1 AR1 bad-reel") == "STOPPED qa q1 AR1"
    requests: List<Text> = [
      "RELEASE review d1 AR1 2",
      "STOP qa q2 AR1 dropped",
      "RELEASE review d1 AR1 2",
    ]
    replies = simulate(only: [], () => tasks.map_index(3, i => send(requests[i], "sender-{i}")))
    expect replies[1] == "STOPPED qa q2 AR1" and replies[2] == replies[0]

    status = send_for_status("ASK oven s2 AR1")
    expect status[0] == "GOTO oven s2 AR1 review stopped"
    was_first = replies[0] == "RELEASED review d1 AR1" and status[1] == "stopped request dropped"
    was_late = replies[0] == "ERROR review d1 AR1 stale" and status[1] == "stopped request bad-reel"
    expect was_first or was_late
  })
}

test "a release doesn't excuse the oven limit, and a scrap is final" {
  with_server(() => {
    pass_every_test("AR204")
    for scan in ["oven h1", "oven h2"] {
      expect send("RESULT {scan} AR204 reflow-top pass") == "RECORDED {scan} AR204"
    }

    ask = "ASK ict t6 AR204"
    expect send(ask) == "GOTO ict t6 AR204 review oven_limit"
    expect send("SCRAP review d6 AR204 7") == "ERROR review d6 AR204 not_stopped"
    expect send("STOP qa q1 AR204 overheated") == "STOPPED qa q1 AR204"
    expect send("RELEASE review d7 AR204 8") == "RELEASED review d7 AR204"
    expect send(ask) == "GOTO ict t6 AR204 review oven_limit"

    expect send("STOP qa q2 AR204 overheated") == "STOPPED qa q2 AR204"
    scrap = "SCRAP review d8 AR204 10"
    expect send(scrap) == "SCRAPPED review d8 AR204"
    power_loss()
    start([])
    expect send_for_status(ask) == ["GOTO ict t6 AR204 review scrapped", "scrapped"]
    expect send("RELEASE review d9 AR204 11") == "ERROR review d9 AR204 scrapped"
    expect send(scrap) == "SCRAPPED review d8 AR204"
  })
}

test "a board with 1,000 results can't be stopped, but can be scrapped" {
  with_server(() => {
    for i in 0..1_000 {
      expect send("RESULT rework r{i} AR207 no-fault-found pass") == "RECORDED rework r{i} AR207"
    }

    expect send("STOP qa q8 AR207 worn") == "ERROR qa q8 AR207 history_full"
    expect send("SCRAP review d1 AR207 1000") == "SCRAPPED review d1 AR207"
    expect send("ASK smt s8 AR207") == "GOTO smt s8 AR207 review scrapped"
    expect entries_from("1001", "AR207") == ["1001 review d1 SCRAP"]
  })
}

test "when one reviewer releases a board as another scraps it, only one decision stands" {
  with_server(() => {
    pass("smt", "s1", "place")
    expect send("STOP qa q1 AR1 bad-reel") == "STOPPED qa q1 AR1"
    requests: List<Text> = ["RELEASE review d1 AR1 2", "SCRAP review d2 AR1 2"]
    replies = simulate(only: [], () => tasks.map_index(2, i => send(requests[i], "sender-{i}")))
    if send("ASK oven s2 AR1") == "PROCEED oven s2 AR1 reflow-top" {
      expect replies == ["RELEASED review d1 AR1", "ERROR review d2 AR1 stale"]
    } else {
      expect replies == ["ERROR review d1 AR1 scrapped", "SCRAPPED review d2 AR1"]
    }
  })
}

test "a third failure stops a board, and a fourth stops it again after its release" {
  with_server(() => {
    pass_circuit_test("AR201")
    for scan in ["t1", "t2"] {
      expect fail_function_test(scan, "AR201") == ["RECORDED fct {scan} AR201"]
      repair(scan, "no-fault-found", "AR201")
    }

    stopped: Text = "stopped failures function-test"
    expect send_for_status("RESULT fct t2 AR201 function-test fail") == ["RECORDED fct t2 AR201"]
    expect fail_function_test("t3", "AR201") == ["RECORDED fct t3 AR201", stopped]
    expect send("ASK rework r1 AR201") == "GOTO rework r1 AR201 review stopped"
    expect send("LOOK review l1 AR201 8") == "HISTORY review l1 AR201 9"
    expect entries_from("8", "AR201")
      == ["8 rework t2 no-fault-found pass", "9 fct t3 function-test fail"]

    expect send("RELEASE fct d1 AR201 9") == "ERROR fct d1 AR201 not_allowed"
    expect send("RELEASE review d1 AR201 8") == "ERROR review d1 AR201 stale"
    release = "RELEASE review d2 AR201 9"
    expect send_for_status(release) == ["RELEASED review d2 AR201"]
    expect send("ASK fct f2 AR201") == "GOTO fct f2 AR201 rework needs_repair"
    repair("r2", "reflash", "AR201")
    expect fail_function_test("t4", "AR201") == ["RECORDED fct t4 AR201", stopped]

    power_loss()
    start([])
    expect send_for_status(release) == ["RELEASED review d2 AR201", stopped]
    expect send("ASK rework r3 AR201") == "GOTO rework r3 AR201 review stopped"
    expect send("LOOK review l2 AR201 1") == "HISTORY review l2 AR201 12"
  })
}

test "the server won't start if `max_failures` is 0, or is on a repair" {
  with_server(() => {
    send_sigterm()
    for (before, after, complaint) in [
      (`"max_failures":3`, `"max_failures":0`, "max_failures must be at least 1"),
      (`"name":"reflash"`, `"name":"reflash","max_failures":3`, "isn't allowed here"),
    ] {
      write_file("routes.json", routes_file().replace(before, after))
      result = run_command(arguments)
      expect result.exit_code == 2 and result.stderr.contains(complaint)
    }
  })
}

test "the server starts only if `visit_seconds` is a whole number from 1 to 86,400" {
  with_server(() => {
    send_sigterm()
    for seconds in ["0", "86401", "1.5"] {
      write_visit_seconds(seconds)
      result = run_command(arguments)
      expect result.exit_code == 2 and result.stderr.contains("visit_seconds")
    }

    write_visit_seconds(each("1", "86400"))
    start([])
    expect send("ASK smt s1 AR1") == "PROCEED smt s1 AR1 print"
  })
}

test "a STOP's reason has to be one word, and a RELEASE with a leading zero is the same RELEASE" {
  with_server(() => {
    pass("smt", "s1", "place", "AR502")
    expect send("STOP qa q1 AR502 bad reel") == "ERROR - - - malformed"
    expect send("STOP qa q1 AR502 bad-reel") == "STOPPED qa q1 AR502"
    for seen in ["02", "2"] {
      expect send("RELEASE review d1 AR502 {seen}") == "RELEASED review d1 AR502"
    }

    expect send("RELEASE review d1 AR502 3") == "ERROR review d1 AR502 conflict"
    expect send("LOOK review l1 AR502 1") == "HISTORY review l1 AR502 3"
  })
}

test "a late copy of an ASK that got GOTO takes the board, unless its scan was canceled" {
  with_server(() => {
    for scan in ["oven o1", "oven o2"] {
      expect send("ASK {scan} AR503") == "GOTO {scan} AR503 smt next_step"
    }

    expect send("CANCEL oven o1 AR503") == "CANCELED oven o1 AR503"
    pass("smt", "s1", "place", "AR503")
    expect send("ASK oven o1 AR503") == "ERROR oven o1 AR503 scan_ended"
    expect send("ASK oven o2 AR503") == "PROCEED oven o2 AR503 reflow-top"
    expect send("ASK oven o3 AR503") == "WAIT oven o3 AR503 result oven o2"
  })
}

test "a CANCEL fixes a new board's route version, and a refused WITHDRAW doesn't" {
  with_server(() => {
    expect send("CANCEL ict c1 AR504") == "CANCELED ict c1 AR504"
    expect send("WITHDRAW ict c1 AR514 place pass") == "ERROR ict c1 AR514 not_held"
    send_sigterm()
    write_file("routes.json", routes_file(Route { ..samples.router(), version: 5 }))
    start([])
    for (serial, version) in [("AR504", 4), ("AR514", 5)] {
      expect exchange("ASK smt s1 {serial}")
        .starts_with("PROCEED smt s1 {serial} place\nroute acme-router {version}\n")
    }
  })
}
