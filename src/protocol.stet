// Reads requests and writes replies. README.md describes both.
import time
import ./board { Board, Instruction, Scan }
import ./entries { Entry, EntryNumber }
import ./gate { Answer }
import ./holds { Account, Hold }
import ./printable
import ./refusal { Refusal }
import ./progress { Gap }
import ./review
import ./route { Route }
import ./serials
import ./word { Word }

pub type Action =
  | ask
  | cancel
  | result(Account)
  | withdraw(Account)
  | instruct(Instruction)
  | look(from: EntryNumber)

// `serial` finds the board, and the reply repeats `serial_as_sent`.
pub data Request { scan: Scan, serial: Word, serial_as_sent: Text, action: Action }

const max_request_size = 1_024

const verbs: List<Text> = [
  "ASK", "RESULT", "CANCEL", "WITHDRAW", "STOP", "LOOK", "RELEASE", "SCRAP",
]

// A result may be a repair, so it's never dropped for its size.
pub fn gets_reply(datagram: [u8]) -> Bool {
  claim every scan: Scan {
    every serial: Word {
      if is_result_for(datagram, scan, serial) { result }
    }
  }

  is_request(datagram)
    and (datagram.size <= max_request_size or parse(datagram)?.action is some(:result(_)))
}

// Anything else gets no reply, or two servers could answer each other's errors forever.
fn is_request(datagram: [u8]) -> Bool {
  datagram.words().first() is some(first) and verbs.any(verb => first == verb.bytes)
}

// The datagram begins as a RESULT of this scan for this serial, whatever comes after that.
spec fn is_result_for(datagram: [u8], scan: Scan, serial: Word) -> Bool {
  words = datagram.words().list()
  words.size >= 4
    and words[0] == "RESULT"
    and words[1] == scan.station.bytes
    and words[2] == scan.id.bytes
    and words[3].utf8() is some(sent)
    and serials.unpadded(sent) == serial
}

pub fn parse(datagram: [u8]) -> Request? {
  // A result that names a board always reaches it, since it may be a repair.
  claim every scan: Scan {
    every serial: Word {
      if is_result_for(datagram, scan, serial) {
        result is some(request)
          and request.scan == scan
          and request.serial == serial
          and request.action is :result(_)
      }
    }
  }

  words = datagram.words().list()
  [verb, station, id, serial, ..] = words[..] else return none
  rest = words[4..]
  action: Action = match try verb.utf8() {
    "ASK" if rest.is_empty() => :ask
    "CANCEL" if rest.is_empty() => :cancel
    "RESULT" => :result(read_work(rest) else :malformed(printable.show(rest)))
    "WITHDRAW" => :withdraw(read_work(rest) else :malformed(try rest.join(" ").into_text()))
    "STOP" if rest is [reason] => :instruct(:stop(try read_word(reason)))
    "LOOK" if rest is [from] => :look(try EntryNumber.of(try read_number(from)))
    "RELEASE" if rest is [seen] => :instruct(:release(try read_number(seen)))
    "SCRAP" if rest is [seen] => :instruct(:scrap(try read_number(seen)))
    else => return none
  }

  scan = Scan { station: try read_word(station), id: try read_word(id) }
  serial_as_sent = try serial.utf8()
  Request { scan, serial: try Word.of(serials.unpadded(serial_as_sent)), serial_as_sent, action }
}

fn read_word(bytes: [u8]) -> Word? { Word.of(try bytes.utf8()) }

// A number that's too large to hold is still well formed, and is beyond any board's total.
fn read_number(bytes: [u8]) -> Size? { bytes.parse_size_clamped() }

fn read_work(words: [[u8]]) -> Account? {
  [operation, outcome] = words else return none
  match try outcome.utf8() {
    "pass" => :work(try read_word(operation), :passed)
    "fail" => :work(try read_word(operation), :failed)
    else => none
  }
}

// A reply repeats these words, so that a station can tell it from a late reply to another request.
fn Request.subject(self) -> Text { "{@scan.station} {@scan.id} {@serial_as_sent}" }

pub fn answered(request: Request, answer: Answer) -> Text {
  subject = request.subject()
  match answer {
    :proceed(operations) => "PROCEED {subject} {operations.join(" ")}\n"
    :wait_for_result(scan) => "WAIT {subject} result {scan.station} {scan.id}\n"
    :wait_to_cool(time) => "WAIT {subject} cooling {whole_seconds(time)}\n"
    :go_to(station, reason) => "GOTO {subject} {station} {reason.name}\n"
  }
}

pub fn recorded(request: Request) -> Text { "RECORDED {request.subject()}\n" }

pub fn canceled(request: Request) -> Text { "CANCELED {request.subject()}\n" }

pub fn withdrawn(request: Request) -> Text { "WITHDRAWN {request.subject()}\n" }

pub fn accepted(request: Request, instruction: Instruction) -> Text {
  match instruction {
    :stop(_) => "STOPPED {request.subject()}\n"
    :release(_) => "RELEASED {request.subject()}\n"
    :scrap(_) => "SCRAPPED {request.subject()}\n"
  }
}

pub fn history(request: Request, total: Size) -> Text { "HISTORY {request.subject()} {total}\n" }

// The lines that follow a reply's opening.
pub fn details(request: Request, route: Route, board: Board, now: Moment) -> Text {
  standing = explanation(route, board, now)
  if request.action is :look(from) { standing + entry_lines(board, from) } else { standing }
}

// The lines that end the reply to a LOOK.
fn entry_lines(board: Board, from: EntryNumber) -> Text {
  var lines: Text = ""
  for at, entry in entries.page(board, from) {
    lines.add("entry {from + at} {describe_entry(entry)}\n")
  }

  lines
}

fn describe_entry(entry: Entry) -> Text {
  match entry {
    :report(report) => {
      work = report.work
      words = "{arrival(report.at, work.scan)} {work.operation} {work.outcome.word}"
      if report.permitted_after is none { "{words} not_permitted" } else { words }
    }
    :ruling(ruling) => "{arrival(ruling.at, ruling.scan)} {spell_instruction(ruling.instruction)}"
  }
}

fn arrival(at: Moment, scan: Scan) -> Text {
  "{time.Timestamp.of(at).format_fixed(0)} {scan.station} {scan.id}"
}

fn spell_instruction(instruction: Instruction) -> Text {
  match instruction {
    :stop(reason) => "STOP {reason}"
    :release(_) => "RELEASE"
    :scrap(_) => "SCRAP"
  }
}

// The lines that say where a board stands.
fn explanation(route: Route, board: Board, now: Moment) -> Text {
  var lines: Text = "route {route.name} {route.version}\n"
  lines.add("oven_passes {progress.oven_passes(route, board)} {route.max_oven_passes}\n")
  if board.is_scrapped() {
    lines.add("scrapped\n")
  } else if review.earliest_stop(route, board) is some(stop) {
    lines.add(match stop {
      :failures(step) => "stopped failures {step}\n"
      :request(reason) => "stopped request {reason}\n"
    })
  }

  cooling = progress.cooling_left(route, board, now)
  if cooling > 0s { lines.add("cooling {whole_seconds(cooling)}\n") }

  // There may be more holds than would fit in a datagram.
  if board.holds.first() is some(held) {
    line = "held {held.scan.station} {held.scan.id} {held_words(held)}"
    lines.add("{line.trim_end()}\n")
  }

  for missing in progress.missing_steps(route, board) {
    lines.add("missing {missing.step.name} {missing.step.station} {describe(missing.gap)}\n")
  }

  lines
}

// An operation is saved as it came. A hold's other words are printable already.
fn held_words(hold: Hold) -> Text { hold.cause().spell(operation => printable.show([operation])) }

// The result that a WITHDRAW is for. It may give that result's own words, or its `held` line's.
pub fn named_hold(board: Board, scan: Scan, account: Account) -> Hold {
  claim result.scan == scan
  claim result.account == account or account == :malformed(held_words(result))
  claim every held in board.holds {
    if held.scan == scan and account == :malformed(held_words(held)) { board.holds.has(result) }
  }

  (board.holds + board.dismissed).first_where(
    held => held.scan == scan and account == :malformed(held_words(held))
  ) else Hold { scan, account }
}

// Rounds up, so that a station that waits this long won't be early.
fn whole_seconds(time: Duration) -> Int { time.micros().ceil_div(1_000_000) }

fn describe(gap: Gap) -> Text {
  match gap {
    :not_done => "not_done"
    :failed => "failed"
    :not_permitted => "not_permitted"
    :voided(operation) => "voided_by {operation}"
  }
}

// `request` is none if it couldn't be read.
pub fn refused(request: Request?, refusal: Refusal) -> Text {
  match request {
    none => error_reply("- - -", refusal)

    // If its fourth word names no board, a malformed result may have no serial at all.
    some(known) if refusal is :unknown_serial and known.action is :result(:malformed(_)) =>
      error_reply("- - -", :malformed)
    some(known) if refusal is :conflict and known.action is :instruct(_) =>
      "ERROR {known.subject()} conflict\nThis scan already has another STOP, RELEASE or SCRAP.\n"
    some(known) => error_reply(known.subject(), refusal)
  }
}

fn error_reply(subject: Str, refusal: Refusal) -> Text {
  "ERROR {subject} {refusal.name}\n{refusal.advice}\n"
}
