// These tests run the real main on a simulated network, disk and clock.
import server/scenarios { checkpoint, power_loss, send_sigterm, start, udp_connect_to, write_bytes }

with scenarios

fn with_server(scenario: fn()) {
  scenarios.run(main, settings: ["--listen", "127.0.0.1:8090", "--data", "data"], scenario)
}

// Sends one datagram, and returns the reply, which is empty if there wasn't one.
fn exchange(request: [u8], client: Str = "station") -> Text {
  udp_connect_to(client, 8090)
  write_bytes(client, request, 10s).bytes().utf8_lossy()
}

// Returns just the reply's first line.
fn send(request: Str, client: Str = "station") -> Text { exchange(request, client).cut('\n').0 }

test "a result may be sent again, but not changed, even after a power failure" {
  with_server(() => {
    expect send("RESULT smt s1 AR1 place pass\n") == "RECORDED smt s1 AR1"
    power_loss()
    start([])
    expect send("RESULT smt s1 AR1 place fail") == "ERROR smt s1 AR1 conflict"
    expect send("RESULT smt s1 AR1 place pass") == "RECORDED smt s1 AR1"
  })
}

test "a malformed request gets an error, and any other datagram gets nothing" {
  with_server(() => {
    for request in ["RESULT", "RESULT smt s1 AR1 place", "RESULT smt s1 AR1 place maybe"] {
      expect send(request) == "ERROR - - - malformed"
    }

    expect send("RESULT smt s1 {"9".repeat(65)} place pass") == "ERROR - - - malformed"
    expect exchange("ERROR - - - malformed") == ""
    expect exchange([0, 1, 0xff]) == ""
  })
}

test "the server stops promptly when it's told to" {
  with_server(() => {
    since = checkpoint()
    send_sigterm()
    expect since.exit_codes() == [0] and checkpoint().at - since.at < 1000
  })
}
