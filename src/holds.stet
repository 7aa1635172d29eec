// A hold keeps a board from being let in anywhere, until someone says what was really done to it.
import ./board { Outcome, Scan }
import ./word { Word }

// What a RESULT or a WITHDRAW says after its serial. Anything but an operation and its outcome is
// `:malformed`, including the words that withdraw a misfiled hold.
pub type Account = work(operation: Word, outcome: Outcome) | malformed(words: Text)

// Why a board is held.
pub type Cause =
  | result(Account)  // It couldn't be recorded. If it's malformed, its words are printable.

  // An earlier build saved this result, or this open visit, under another spelling of the serial.
  | misfiled_result(operation: Word, outcome: Outcome)
  | misfiled_visit

// A hold is saved and compared as the account that withdraws it, whatever its cause. So a RESULT
// with a misfiled hold's words is a copy of that hold. Saving the Cause itself would leave earlier
// builds unable to open the data.
pub data Hold { scan: Scan, account: Account }

pub fn Hold.new(scan: Scan, cause: Cause) -> Hold {
  if cause is :result(account) { return Hold { scan, account } }
  Hold { scan, account: :malformed(cause.spell(operation => operation)) }
}

pub fn Hold.cause(self) -> Cause {
  if @account is :malformed(words) and read_misfiled(words) is some(cause) { return cause }
  :result(@account)
}

// Returns the cause's words, with any operation as `show` writes it.
pub fn Cause.spell(self, show: fn(Word) -> Text) -> Text {
  match self {
    :result(:work(operation, outcome)) => "{show(operation)} {outcome.word}"
    :result(:malformed(words)) => words
    :misfiled_result(operation, outcome) => "{show(operation)} {outcome.word} misfiled"
    :misfiled_visit => "visit misfiled"
  }
}

fn read_misfiled(words: Str) -> Cause? {
  match (try words.strip_suffix(" misfiled")).words().list()[..] {
    [operation, "pass"] => :misfiled_result(try Word.of(operation), :passed)
    [operation, "fail"] => :misfiled_result(try Word.of(operation), :failed)
    ["visit"] => :misfiled_visit
    else => none
  }
}
