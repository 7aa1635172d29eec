import ./samples { Bench }

test "a request's words are read back, in any script" (station: Word, id: Word, name: Word) {
  serial: Word = Word.of(serials.unpadded(name)) else return
  sent = each(Text(serial), "\u{3000}{serial}\u{3000}\u{3000}")
  ask = Request { scan: Scan { station, id }, serial, serial_as_sent: sent, action: :ask }
  expect parse("ASK {station} {id} {sent}\r\n") == ask
  expect parse("RESULT {station} {id} {sent} 回流焊 fail")
    == Request { ..ask, action: :result(:work("回流焊", :failed)) }
  expect parse("WITHDRAW {station} {id} {sent} 回流焊 pass")
    == Request { ..ask, action: :withdraw(:work("回流焊", :passed)) }
}

test "any bytes after a verb are read or refused" (rest: List<u8>) {
  datagram = concat([each("ASK ", "ASK smt s1 AR"), rest])
  expect is_request(datagram)
  if parse(datagram) is some(request) { expect request.action is :ask }
}

expect parse("ASK smt s1") is none and parse("ASK smt s1 \u{3000}") is none
expect parse("ASK smt s1 \u{3000}A\u{3000}R\u{3000}")?.serial == "A\u{3000}R"
expect parse("ASK smt s1 {"9".repeat(64)}\u{3000}")?.serial == "9".repeat(64)
expect parse("ASK smt s1 {"9".repeat(65)}\u{3000}") is none
expect parse("RESULT smt s1 AR1\u{3000}place pass")?.serial == "AR1\u{3000}place"
expect parse("ASK smt s1 AR1 AR2") is none
expect parse("CANCEL smt s1 AR1 place") is none
expect parse("WITHDRAW smt s1") is none and parse("RESULT smt s1") is none
expect parse("WITHDRAW smt s1 AR1")?.action == :withdraw(:malformed(""))
expect parse(concat(["WITHDRAW smt s1 AR1 ", [0xff], " pass"])) is none
expect parse("ASK smt s1 AR\u{1b}1") is none
expect parse(concat(["ASK smt s1 AR", [0xff]])) is none
expect not is_request("ASKED smt s1 AR1") and not is_request("")

expect whole_seconds(1ms) == 1 and whole_seconds(2s) == 2 and whole_seconds(2_001ms) == 3

expect parse("STOP qa q1 AR1 料盘\u{3000}不良")?.action == :instruct(:stop("料盘\u{3000}不良"))
expect parse("STOP qa q1 AR1") is none and parse("STOP qa q1 AR1 bad reel") is none

expect parse("LOOK qa l1 AR1 021")?.action == :look(21)

expect ["", "0", "-1", "+1", "1.0", "all", "1 2"].all(
  from => parse("LOOK qa l1 AR1 {from}") is none
)

test "entries are in order of arrival, whatever the clock does, with their first copies' times" {
  var bench = Bench()
  bench.now = time.parse("2027-01-07T08:30:00.999Z") else panic("it's a time")
  (stop, visit) = (bench.new_scan("qa"), bench.enter("smt"))
  for _ in 0..2 {
    bench.instruct(stop, :stop("bad-reel"))
    bench.record(visit, "place", :passed)
    bench.now -= 1h
  }

  bench.instruct(bench.new_scan("qa"), :stop("dropped"))
  bench.sneak("reflash", :failed)
  expect entry_lines(bench.board, 1) == """
    entry 1 2027-01-07T08:30:00Z qa s1 STOP bad-reel
    entry 2 2027-01-07T08:30:00Z smt s2 place pass
    entry 3 2027-01-07T06:30:00Z qa s3 STOP dropped
    entry 4 2027-01-07T06:30:00Z rework s4 reflash fail not_permitted

    """
}
