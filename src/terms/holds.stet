// Holds, and what adding or lifting one may change.
part of terms

// The hold is in force, or has been corrected or withdrawn.
pub spec fn has_had_hold(board: Board, hold: Hold) -> Bool {
  board.holds.has(hold) or board.dismissed.has(hold)
}

pub spec fn is_held_by(board: Board, scan: Scan) -> Bool {
  any held in board.holds { held.scan == scan }
}

pub spec fn can_withdraw(board: Board, hold: Hold) -> Bool {
  if board.holds.has(hold) { not is_full(board) } else { board.dismissed.has(hold) }
}

// Nothing about the board has changed, except whether this one result holds it.
pub spec fn leaves_all_but(before: Board, after: Board, hold: Hold) -> Bool {
  after.reports == before.reports
    and after.permit == before.permit
    and after.canceled == before.canceled
    and every other: Hold {
      if other != hold { after.holds.has(other) == before.holds.has(other) }
    }
}

pub spec fn adds_hold(before: Board, after: Board, hold: Hold) -> Bool {
  after.holds.has(hold) and leaves_all_but(before, after, hold)
}

// Every result that has held the board still does, or has been dismissed.
pub spec fn remembers_holds(before: Board, after: Board) -> Bool {
  (every held in before.holds { has_had_hold(after, held) })
    and after.dismissed.first_items(before.dismissed.size) == before.dismissed
}

// A scan's first result lifts all of its holds. A copy of a misfiled one lifts just its own.
pub spec fn lifts_what_it_corrects(before: Board, after: Board, work: Work) -> Bool {
  if before.misfiled_results.has(work) {
    every hold: Hold {
      after.holds.has(hold) == (before.holds.has(hold) and hold != work.as_misfiled())
    }
  } else {
    not is_held_by(after, work.scan)
  }
}
