// The routes file is checked and reloaded, and each board keeps the version that it started on.
import json
import server/scenarios {
  checkpoint, move_clock, run_command, send_sigterm, start, wait, write_file,
}
import ../main {
  arguments, exchange, next_version, pass_every_test, routes_file, send, with_server,
}
import ../route { Route }
import ../samples

with scenarios

test "a board keeps its route version through a restart with a new one" {
  with_server(() => {
    expect send("RESULT smt s1 AR1 place pass") == "RECORDED smt s1 AR1"
    send_sigterm()
    write_file("routes.json", routes_file(next_version()))
    start([])
    expect send("RESULT smt s2 AR1 print pass") == "ERROR smt s2 AR1 unknown_operation"
    expect send("ASK smt s3 AR1") == "WAIT smt s3 AR1 result smt s2"
    expect send("RESULT smt s2 AR2 print pass") == "RECORDED smt s2 AR2"
    expect send("RESULT smt s2 ZZ1 print pass") == "ERROR smt s2 ZZ1 unknown_serial"
  })
}

test "a new version is taken up while the server runs, and only by new boards" {
  with_server(() => {
    expect send("ASK smt s1 AR1") == "PROCEED smt s1 AR1 place"
    expect send("ASK ict s1 AR2") == "GOTO ict s1 AR2 smt next_step"  // This doesn't start AR2.
    write_file("routes.json", routes_file(next_version()))
    wait(15s)
    expect send("ASK smt s1 AR1") == "PROCEED smt s1 AR1 place"
    expect send("ASK smt s2 AR2") == "PROCEED smt s2 AR2 print"

    write_file("routes.json", "[]")
    wait(15s)
    expect exchange("RESULT smt s2 AR2 print pass").contains("\nroute acme-router 5\n")
    expect send("ASK smt s1 AR3") == "ERROR smt s1 AR3 unknown_serial"
  })
}

test "a CANCEL fixes a new board's route version, and a refused WITHDRAW doesn't" {
  with_server(() => {
    expect send("CANCEL ict c1 AR504") == "CANCELED ict c1 AR504"
    expect send("WITHDRAW ict c1 AR514 place pass") == "ERROR ict c1 AR514 not_held"
    send_sigterm()
    write_file("routes.json", routes_file(Route { ..samples.router(), version: 5 }))
    start([])
    for (serial, version) in [("AR504", 4), ("AR514", 5)] {
      expect exchange("ASK smt s1 {serial}")
        .starts_with("PROCEED smt s1 {serial} place\nroute acme-router {version}\n")
    }
  })
}

test "a board that started on a version without `voids` keeps its tests after a reflow" {
  with_server(() => {
    write_file("routes.json", routes_file(samples.first_router()))
    wait(15s)
    pass_every_test()
    send_sigterm()
    write_file("routes.json", routes_file())
    start([])
    expect send("RESULT oven h6 AR1 reflow-top pass") == "RECORDED oven h6 AR1"
    move_clock(2m)
    expect send("ASK packing p6 AR1") == "PROCEED packing p6 AR1 pack"
  })
}

test "the server won't start with a bad routes file, or with a version that has changed" {
  with_server(() => {
    send_sigterm()
    for (file, complaint) in [
      (routes_file(Route { ..next_version(), version: 4 }), "a version other than 4"),
      (routes_file().replace("station", "staton"), "staton"),
    ] {
      write_file("routes.json", file)
      result = run_command(arguments)
      expect result.exit_code == 2 and result.stderr.contains(complaint)
    }
  })
}

test "the server won't start if a step voids what it may not" {
  with_server(() => {
    send_sigterm()
    for (step, voided) in [
      ("reflow-top", "reflow-bottom"),
      ("reflow-top", "place"),
      ("reflow-top", "burn-in"),
      ("circuit-test", "function-test"),
    ] {
      route = Route { ..samples.first_router(), version: 5 }
      name = "\"name\":\"{step}\""
      write_file("routes.json", routes_file(route).replace(name, "{name},\"voids\":[\"{voided}\"]"))
      result = run_command(arguments)
      expect result.exit_code == 2 and result.stderr.contains("an oven step")
    }
  })
}

test "the server won't start if `max_failures` is 0, or is on a repair" {
  with_server(() => {
    send_sigterm()
    for (before, after, complaint) in [
      (`"max_failures":3`, `"max_failures":0`, "max_failures must be at least 1"),
      (`"name":"reflash"`, `"name":"reflash","max_failures":3`, "isn't allowed here"),
    ] {
      write_file("routes.json", routes_file().replace(before, after))
      result = run_command(arguments)
      expect result.exit_code == 2 and result.stderr.contains(complaint)
    }
  })
}

fn write_visit_seconds(seconds: Str) {
  file = routes_file(next_version())
  write_file("routes.json", file.replace(`"visit_seconds":900`, `"visit_seconds":` + seconds))
}

test "the server starts only if `visit_seconds` is a whole number from 1 to 86,400" {
  with_server(() => {
    send_sigterm()
    for seconds in ["0", "86401", "1.5"] {
      write_visit_seconds(seconds)
      result = run_command(arguments)
      expect result.exit_code == 2 and result.stderr.contains("visit_seconds")
    }

    write_visit_seconds(each("1", "86400"))
    start([])
    expect send("ASK smt s1 AR1") == "PROCEED smt s1 AR1 print"
  })
}

test "a bad edit of the routes file is logged, and none of it is published" {
  with_server(() => {
    since = checkpoint()
    other = Route { ..samples.router(), name: "other", serial_prefix: "B" }
    write_file("routes.json", json.encode([other, Route { ..next_version(), version: 4 }]))
    wait(15s)
    expect since.was_logged("a version other than 4")
    expect send("ASK smt s1 AR1") == "PROCEED smt s1 AR1 place"
    expect send("ASK smt s1 B1") == "ERROR smt s1 B1 unknown_serial"
  })
}
