// Stops a suspect board, and decides its fate.
import ./board { Board, Instruction, Scan }
import ./refusal { Refusal }
import ./route { Route }
import ./terms
import ./word { Word }

// Why a board is stopped.
pub type Stop = request(reason: Word)

pub fn earliest_stop(board: Board) -> Stop? {
  claim (result is not none) == terms.is_stopped(board)

  released_at = board.rulings.find_last_where(ruling => ruling.instruction is :release(_)) else -1
  for ruling in board.rulings[released_at + 1..] {
    if ruling.instruction is :stop(reason) { return :request(reason) }
  }

  none
}

// Accepts an instruction for a board that has started, unless it has been accepted already.
pub fn instruct(
  edit board: Board,
  route: Route,
  scan: Scan,
  instruction: Instruction,
  now: Moment,
) {
  require route.key() == board.route

  claim if terms.has_accepted(old board, scan, instruction) {
    succeeds and identical(board, old board)
  } else if terms.objection(route, old board, scan, instruction) is some(refusal) {
    fails Refusal(given) and given == refusal and identical(board, old board)
  } else {
    succeeds and terms.adds_ruling(old board, board, scan, instruction, now)
  }

  if board.rulings.any(ruling => ruling.scan == scan and ruling.instruction == instruction) {
    return
  }

  if refusal_for(board, route, scan, instruction) is some(refusal) { fail refusal }
  board.add_ruling(route, scan, instruction, now)
}

fn refusal_for(board: Board, route: Route, scan: Scan, instruction: Instruction) -> Refusal? {
  claim result == terms.objection(route, board, scan, instruction)

  if board.rulings.any(ruling => ruling.scan == scan) { return :conflict }
  if instruction is not :stop(_) and scan.station != route.quarantine { return :not_allowed }
  if board.is_scrapped() { return :scrapped }
  if instruction is :release(seen) | :scrap(seen) {
    if seen != board.total_entries() { return :stale }

    // A full board has no room for a STOP, and this is all that can be done with it.
    if instruction is :scrap(_) and board.is_full() { return none }
    if earliest_stop(board) is none { return :not_stopped }
  }

  if board.is_full() { :history_full } else { none }
}
