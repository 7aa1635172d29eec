// Stops a suspect board, and decides its fate.
import ./board { Board, Instruction, Scan }
import ./refusal { Refusal }
import ./terms
import ./word { Word }

// Why a board is stopped.
pub type Stop = request(reason: Word)

pub fn earliest_stop(board: Board) -> Stop? {
  claim (result is not none) == terms.is_stopped(board)

  :stop(reason) = (try board.rulings.first()).instruction
  :request(reason)
}

// Accepts an instruction for a board that has started, unless it has been accepted already.
pub fn instruct(edit board: Board, scan: Scan, instruction: Instruction, now: Moment) {
  claim if terms.has_accepted(old board, scan, instruction) {
    succeeds and identical(board, old board)
  } else if terms.objection(old board, scan) is some(refusal) {
    fails Refusal(given) and given == refusal and identical(board, old board)
  } else {
    succeeds and terms.adds_ruling(old board, board, scan, instruction, now)
  }

  if board.rulings.any(ruling => ruling.scan == scan and ruling.instruction == instruction) {
    return
  }

  if board.rulings.any(ruling => ruling.scan == scan) { fail Refusal.conflict }
  if board.is_full() { fail Refusal.history_full }
  board.add_ruling(scan, instruction, now)
}
