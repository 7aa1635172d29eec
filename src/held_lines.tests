// Whatever holds a board, its `held` line is printable, and has the words that withdraw it.
import ./board { Board, Scan, Work }
import ./replies { held_line, reply_to }
import ./route { Repair }
import ./samples
import ./state { State }
import ./word { Word }

// What a faulty station might put after a result's serial.
type Piece = operation | outcome | space | text(Text) | bytes(List<u8>) | run(u8, u8)

fn spelled(pieces: [Piece]) -> List<u8> {
  pieces.flat_map(piece => match piece {
    :operation => copy " reflsah".bytes
    :outcome => copy " pass".bytes
    :space => copy " ".bytes
    :text(text) => copy text.bytes
    :bytes(bytes) => copy bytes
    :run(byte, length) => List.filled(4 * Int(length), byte)
  })
}

test "however a result ends, it holds the board until the words that are shown for it are withdrawn" (
  first: List<Piece>,
  second: List<Piece>,
) {
  var state = State {}
  state.catalog.publish([samples.router()])
  (scan, serial) = ("{"s".repeat(64)} {"i".repeat(64)}", "AR{"1".repeat(62)}")
  subject = "{scan} {serial}"

  // Each is different from those before it, or else a copy. Later ones imitate what was shown.
  var rests: List<List<u8>> = [spelled(first), spelled(second)], seen = List<List<u8>>()
  for at in 0..4 {
    rest = rests.get(at) else break
    words = rest.words().list().join(" ")
    reply = reply_to(edit state, concat(["RESULT {subject} ", rest]))
    if reply.starts_with("RECORDED") { return }
    expect reply.starts_with("ERROR {subject} ")
    expect (held_line(reply) is none) == seen.has(words)
    seen.push(words)

    line = held_line(reply) else continue
    shown: Text = line.trim_prefix(scan).trim_start()
    expect reply_to(edit state, "ASK smt s1 {serial}").starts_with("WAIT")
    withdrawal = "WITHDRAW {subject} {shown}\r\n"
    expect withdrawal.size <= 1_024 and not shown.chars.any(char => char.is_unsafe_to_print())
    withdrawn = reply_to(edit state, withdrawal)
    expect withdrawn.starts_with("WITHDRAWN") and held_line(withdrawn) is none
    rests.push(shown.into_bytes())
  }
}

test "however a hold came about, its operation is shown as it would be before `PASS`" (name: Word) {
  odd = each("", "\u{200e}", "\u{9b}", "\u{2028}", "#sha256:", "%41")
  operation: Word = Word.of("{name.first_bytes(40)}{odd}!") else panic("it's short enough")
  var route = samples.router(), state = State {}
  refusal = each("unknown_operation", "not_offered", "conflict", "misfiled")
  if refusal != "unknown_operation" {
    route.repairs.push(Repair { name: operation, station: "rework", voids: [] })
  }

  state.catalog.publish([route])
  malformed = held_line(reply_to(edit state, "RESULT smt s1 AR2 {operation} PASS")) else ""
  expect not malformed.chars.any(char => char.is_unsafe_to_print())

  outcome = each("pass", "fail")
  var expected: Text = "{malformed.trim_prefix("smt s1 ").trim_suffix(" PASS")} {outcome}"
  result = "RESULT smt s1 AR1 {operation} {outcome}"
  if refusal == "misfiled" {
    var held = Board(route.key())
    scan = Scan { station: "smt", id: "s1" }
    held.add_misfiled_result(Work {
      scan,
      operation,
      outcome: if outcome == "pass" { :passed } else { :failed },
    })

    state.boards.put("AR1", held)
    expected += " misfiled"
  } else {
    _ = reply_to(edit state, "ASK smt s1 AR1")
    if refusal == "conflict" { _ = reply_to(edit state, "RESULT smt s1 AR1 place pass") }
    expect reply_to(edit state, result).starts_with("ERROR smt s1 AR1 {refusal}\n")
  }

  expect held_line(reply_to(edit state, "LOOK qa l1 AR1 1")) == "smt s1 {expected}"

  // A station's own program may send back the words that it sent.
  sent: Text = "{operation} {outcome}{if refusal == "misfiled" { " misfiled" } else { "" }}"
  for words in each([expected, sent], [sent, expected]) {
    reply = reply_to(edit state, "WITHDRAW smt s1 AR1 {words}")
    expect reply.starts_with("WITHDRAWN") and held_line(reply) is none
  }

  expect held_line(reply_to(edit state, result)) is none
}
