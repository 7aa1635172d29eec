import bytes
import random
import ./holds { Hold }
import ./protocol
import ./replies { held_line, reply_to }
import ./requests
import ./samples { Bench, tested }

fn state_with(boards: [(Word, Board)]) -> State {
  var state = State {}
  state.catalog.publish([samples.first_router()])
  state.catalog.publish([samples.router()])
  for (key, board) in boards { state.boards.put(key, board) }
  state
}

// Returns just the reply's first line.
fn send(edit state: State, datagram: Str) -> Text { reply_to(edit state, datagram).cut('\n').0 }

test "a board that was only ever saved with padding keeps its history, however it's named now" {
  var state = state_with([("AR1\u{3000}\u{3000}", tested().board)])
  serial = each("AR1", "AR1\u{3000}", "AR1\u{3000}\u{3000}")
  expect reply_to(edit state, "ASK packing p1 {serial}").starts_with("PROCEED")
  expect reply_to(edit state, "ASK packing p2 AR1").starts_with("WAIT packing p2 AR1 result")
  expect state.boards.size() == 1
}

test "a longer serial is another board" {
  var state = state_with([(each<Word>("AR1\u{3000}2", "AR12\u{3000}"), tested().board)])
  expect reply_to(edit state, "ASK packing p1 AR1").starts_with("GOTO packing p1 AR1 smt")
}

test "a repair and a hold that were saved with padding hold the real board until they're settled" {
  var stray = Bench()
  stray.report(board.Scan { station: "rework", id: "r1" }, "replace-chip", :passed)
  stray.board.add_hold(Hold { scan: stray.new_scan("bga"), account: :work("rebal", :passed) })
  var state = state_with([(each<Word>("AR1", "AR1\u{3000}"), tested().board)])
  state.boards.put("AR1\u{3000}\u{3000}", stray.board)

  expect reply_to(edit state, "ASK packing p1 AR1").contains("\nheld bga s1 rebal pass\n")
  expect reply_to(edit state, "WITHDRAW bga s1 AR1 rebal pass")
    .contains("\nheld rework r1 replace-chip pass misfiled\n")
  (request, answer) = each(
    ("RESULT rework r1 AR1 replace-chip pass", "GOTO packing p1 AR1 ict next_step\n"),
    ("WITHDRAW rework r1 AR1 replace-chip pass misfiled", "PROCEED packing p1 AR1 pack\n"),
  )
  _ = reply_to(edit state, request)
  expect reply_to(edit state, "ASK packing p1 AR1").starts_with(answer)
}

test "a result that was saved under both spellings doesn't hold the board" {
  var state = state_with([("AR1", tested().board), ("AR1\u{3000}", tested().board)])
  expect reply_to(edit state, "ASK packing p1 AR1").starts_with("PROCEED")
}

// The last build that saved padded serials apart wrote this. It's a board with no results, on the
// sample's first version, that was let in as `rework r`.
const open_repair: [u8] = embed "saved_rows/836796a_open_repair.bin"

// A tested board, whose repair was let in under another spelling.
fn with_open_repair(serial: Word) -> State {
  stray = bytes.read_row<Board>(open_repair) else panic("the board still opens")
  state_with([(serial, tested().board), ("{serial}\u{3000}", stray)])
}

test "a repair that was let in with padding holds the real board until its result arrives" {
  var state = with_open_repair("AR403")
  expect send(edit state, "ASK packing p AR403") == "WAIT packing p AR403 result rework r"
  expect send(edit state, "CANCEL rework r AR403") == "ERROR rework r AR403 held"
  if each(false, true) {
    expect send(edit state, "RESULT rework r AR403 function-test pass")
      == "ERROR rework r AR403 not_offered"
  }

  expect send(edit state, "RESULT rework r AR403 replace-chip pass") == "RECORDED rework r AR403"
  expect send(edit state, "ASK packing p AR403") == "GOTO packing p AR403 ict next_step"
}

test "a misfiled visit can be withdrawn by its `held` line, and then stays withdrawn" {
  var state = with_open_repair("AR404")
  reply = reply_to(edit state, "ASK packing p AR404")
  expect reply.starts_with("WAIT packing p AR404 result rework r\n")
  expect held_line(reply) == "rework r visit misfiled"
  expect send(edit state, "WITHDRAW rework r AR404 visit misfiled") == "WITHDRAWN rework r AR404"
  expect send(edit state, "ASK packing p AR404") == "PROCEED packing p AR404 pack"
  expect send(edit state, "RESULT rework r AR404 function-test fail") == "RECORDED rework r AR404"
}

test "a copy of a misfiled result doesn't lift the hold of its scan's second result" {
  var stray = Bench()
  scan = board.Scan { station: "rework", id: "r5" }
  stray.report(scan, "reflash", :passed)
  stray.board.add_hold(Hold { scan, account: :work("replace-chip", :passed) })
  var state = state_with([("AR5", tested().board), ("AR5\u{3000}", stray.board)])

  // The last build may have made these holds already, without noting the result.
  if each(false, true) {
    var held = tested().board
    for hold in stray.board.holds { held.add_hold(hold) }
    held.add_hold(Hold { scan, account: :malformed("reflash pass misfiled") })
    state.boards.put("AR5", held)
  }

  chip = "RESULT rework r5 AR5 replace-chip pass"
  if each(false, true) {
    expect send(edit state, chip) == "ERROR rework r5 AR5 conflict"
  }

  reply = reply_to(edit state, "RESULT rework r5 AR5 reflash pass")
  expect reply.starts_with("RECORDED rework r5 AR5\n")
  expect held_line(reply) == "rework r5 replace-chip pass"
  expect send(edit state, chip) == "ERROR rework r5 AR5 conflict"
  expect send(edit state, "ASK fct f1 AR5") == "WAIT fct f1 AR5 result rework r5"

  expect send(edit state, "RESULT rework r6 AR5 replace-chip pass") == "RECORDED rework r6 AR5"
  expect send(edit state, "WITHDRAW rework r5 AR5 replace-chip pass") == "WITHDRAWN rework r5 AR5"
  expect send(edit state, "ASK fct f1 AR5") == "GOTO fct f1 AR5 ict next_step"
}

// A tested board, with a pass by `rework r1` of each of these under a spelling of its own.
fn with_misfiled_repairs(serial: Word, operations: [Word]) -> State {
  var state = state_with([(serial, tested().board)])
  for at, operation in operations {
    var stray = Bench()
    stray.report(board.Scan { station: "rework", id: "r1" }, operation, :passed)
    state.boards.put("{serial}{serials.wide_space.repeat(at + 1)}", stray.board)
  }

  state
}

test "a misfiled result is still its scan's result once it has been withdrawn" {
  var state = with_misfiled_repairs("AR508", ["reflash"])
  expect send(edit state, "WITHDRAW rework r1 AR508 reflash pass misfiled")
    == "WITHDRAWN rework r1 AR508"

  other = reply_to(edit state, "RESULT rework r1 AR508 replace-chip pass")
  expect other.starts_with("ERROR rework r1 AR508 conflict\n")
  expect held_line(other) == "rework r1 replace-chip pass"

  again = reply_to(edit state, "RESULT rework r1 AR508 reflash pass")
  expect again.starts_with("RECORDED rework r1 AR508\n") and held_line(again) == held_line(other)
  expect again.contains("\nmissing function-test fct voided_by reflash\n")
}

test "of a scan's two misfiled results, the first to be sent again is recorded" {
  var state = with_misfiled_repairs("AR1", ["reflash", "replace-chip"])
  (first, second) = each(("reflash", "replace-chip"), ("replace-chip", "reflash"))
  expect send(edit state, "RESULT rework r1 AR1 {first} pass") == "RECORDED rework r1 AR1"
  reply = reply_to(edit state, "RESULT rework r1 AR1 {second} pass")
  expect reply.starts_with("ERROR rework r1 AR1 conflict\n")
  expect held_line(reply) == "rework r1 {second} pass misfiled"
}

test "a RESULT with the words of a misfiled hold is malformed, and is a copy of that hold" {
  var (state, scan, words) = each(
    (with_misfiled_repairs("AR1", ["reflash"]), "rework r1", "reflash pass misfiled"),
    (with_open_repair("AR1"), "rework r", "visit misfiled"),
  )
  expect send(edit state, "RESULT {scan} ZZ1 {words}") == "ERROR - - - malformed"
  expect send(edit state, "WITHDRAW {scan} AR1 {words}") == "WITHDRAWN {scan} AR1"
  reply = reply_to(edit state, "RESULT {scan} AR1 {words}")
  expect reply.starts_with("ERROR {scan} AR1 malformed\n") and held_line(reply) is none
}

// A request that an earlier build answered. The answer is its verb, or an error's word.
data Answered { scan: Text, serial: Word, words: Text, answer: Text }

// A bench has worked on a tested board, and each spelling has been taken for a board of its own.
fn random_past(edit rng: random.Rng) -> (State, List<Answered>) {
  spellings: List<Word> = ["AR1", "AR1\u{3000}", "AR1\u{3000}\u{3000}", "\u{3000}AR1"]
  var state = state_with(spellings.map(serial => (serial, tested().board))), past = List<Answered>()
  for _ in 0..rng.below(10) {
    (scan, serial) = (Text("rework r{rng.below(3)}"), spellings[rng.below(spellings.size)])
    verb = ["ASK", "ASK", "RESULT", "RESULT", "CANCEL"][rng.below(5)]
    words = if verb == "RESULT" { random_result(edit rng) } else { "" }
    is_copy = past.any(sent => sent.scan == scan and sent.serial == serial and sent.words == words)
    if verb == "RESULT" and is_copy { continue }
    parsed = protocol.parse("{verb} {scan} {serial} {words}") else panic("it's a request")
    request = protocol.Request { ..parsed, serial }
    reply = requests.run(edit state, request, Moment.epoch() + 24h) catch _ { continue }
    first = reply.words().list()
    past.push(Answered {
      scan,
      serial,
      words,
      answer: first[if first[0] == "ERROR" { 4 } else { 0 }],
    })
  }

  (state, past)
}

fn random_result(edit rng: random.Rng) -> Text {
  "{["no-fault-found", "reflash", "replace-chip", "typo"][rng.below(4)]} pass"
}

// The result was put right where it was sent, or a copy of it was on the real board.
fn was_corrected(past: [Answered], held: Answered) -> Bool {
  [held.serial, "AR1"].any(serial => {
    past.has(Answered { ..held, serial, answer: "unknown_operation" })
      and past.any(
        sent => sent.scan == held.scan and sent.serial == serial and sent.answer == "RECORDED"
      )
  })
}

// Withdraws every hold and cancels every visit. Returns their `held` lines, and their scans.
fn free_board(edit state: State) -> List<Text> {
  var cleared = List<Text>()
  loop {
    reply = reply_to(edit state, "ASK office o AR1")
    if not reply.starts_with("WAIT") { return cleared }
    line = held_line(reply) else reply.words().list()[5..7].join(" ")
    words = line.words().list()
    verb = if words.size > 2 { "WITHDRAW" } else { "CANCEL" }
    request = "{verb} {words[..2].join(" ")} AR1 {words[2..].join(" ")}"
    expect not send(edit state, request).starts_with("ERROR") and not cleared.has(line)
    cleared.push(line)
  }
}

test "a board waits for every open visit and every hold, however each request was spelled" {
  for seed in 0..500 {
    var rng = random.new(seed)
    var (state, past) = random_past(edit rng)
    cleared = free_board(edit state)
    for ask in past.filter(sent => sent.answer == "PROCEED") {
      has_ended = past.any(sent => sent.scan == ask.scan and sent.answer is "RECORDED" | "CANCELED")
      if ask.serial != "AR1" {
        expect cleared.has("{ask.scan} visit misfiled") == not has_ended
      } else if not has_ended {
        expect cleared.has(ask.scan)
      }
    }

    for held in past.filter(sent => sent.answer is "conflict" | "unknown_operation") {
      expect was_corrected(past, held) or cleared.has("{held.scan} {held.words}")
    }
  }
}

test "once a scan has a result, under any spelling, no later RESULT gets the board past its work" {
  for seed in 0..500 {
    var rng = random.new(seed)
    var (state, past) = random_past(edit rng)
    for _ in 0..4 {
      (scan, words) = (Text("rework r{rng.below(3)}"), random_result(edit rng))
      answer = send(edit state, "RESULT {scan} AR1 {words}").words().list().last()
      recorded = past.filter(sent => sent.scan == scan and sent.answer == "RECORDED")
      if not recorded.is_empty() and recorded.all(sent => sent.words != words) {
        expect answer == "conflict"
      }
    }

    history = reply_to(edit state, "LOOK qa l AR1 1")
    cleared = free_board(edit state)
    for sent in past {
      result = "{sent.scan} {sent.words}"
      if sent.answer == "RECORDED" {
        expect history.contains("Z {result}") or cleared.has("{result} misfiled")
      } else if sent.answer == "conflict" {
        expect was_corrected(past, sent) or cleared.has(result)
      }
    }
  }
}
