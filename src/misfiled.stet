// An earlier build saved a serial with full-width spaces around it as a board of its own.
import ./board { Board, Work }
import ./serials
import ./state { State }
import ./terms
import ./word { Word }

// Returns the key that this serial's board is saved under. If it was saved under several, one is
// the board, and the results and open visits under the others hold it.
pub fn gather(edit state: State, serial: Word) -> Word {
  claim identical(state.catalog, old state.catalog)
  claim state.boards.differs_only_at(old state.boards, result)
  claim result == serial
    or (serials.unpadded(result) == serial and state.boards.row(serial) is none)
  claim match (old state).boards.row(result) {
    some(before) => state.boards.row(result) is some(after) and only_gains_holds(before, after)
    none => result == serial and state.boards.row(result) is none
  }

  padded = padded_keys(state, serial)
  if padded.is_empty() { return serial }
  key = if state.boards.has(serial) { serial } else { padded[0] }
  saved = state.boards.get(key) else panic("the key was just found")
  strays = padded
    .filter(other => other != key)
    .map(other => state.boards.get(other) else panic("the key was just found"))

  var board = copy saved
  take_over(edit board, strays) catch _ {
    prove board.is_full()  // So it's in quarantine for good, and needs no hold.
  }

  if board != saved { state.boards.put(key, board) }
  key
}

// Those with spaces only after the serial come first, beginning with the least padded.
fn padded_keys(state: State, serial: Word) -> List<Word> {
  var keys = keys_with_prefix(state, serial + serials.wide_space)
  var padding: Text = serials.wide_space

  // There are usually none of these, since a route's prefix had to begin with the spaces too.
  while Word.of(padding) is some(prefix)
      and state.boards.all().with_prefix(prefix).first() is not none {
    keys.append(keys_with_prefix(state, padding + serial))
    padding += serials.wide_space
  }

  keys.filter(key => serials.unpadded(key) == serial)
}

fn keys_with_prefix(state: State, prefix: Str) -> List<Word> {
  state.boards.all().with_prefix(Word.of(prefix) else return []).keys()
}

// Holds the board for all that's unsettled under its other spellings.
fn take_over(edit board: Board, strays: [Board]) {
  claim only_gains_holds(old board, board)
  claim if fails {
    board.is_full()
  } else {
    every stray in strays { knows_all_of(board, stray, strays) }
  }

  for at, stray in strays {
    for hold in stray.holds {
      invariant every done in strays[..at] { knows_all_of(board, done, strays) }

      board.add_hold(hold)
    }

    for i, report in stray.reports {
      invariant every done in strays[..at] { knows_all_of(board, done, strays) }
      invariant every known in stray.holds { terms.has_had_hold(board, known) }
      invariant every known in stray.reports[..i] { knows_of(board, known.work) }

      if not board.has_work(report.work) { board.add_misfiled_result(report.work) }
    }

    if stray.permit is some(visit)
        and not board.has_ended(visit.scan)
        and not strays.any(other => other.has_ended(visit.scan)) {
      board.add_misfiled_visit(visit)
    }
  }
}

// Each of the stray's holds, results and open visits holds the board, or has been dealt with there.
spec fn knows_all_of(board: Board, stray: Board, strays: [Board]) -> Bool {
  (every hold in stray.holds { terms.has_had_hold(board, hold) })
    and (every report in stray.reports { knows_of(board, report.work) })
    and (stray.permit is not some(visit)
      or terms.has_ended(board, visit.scan)
      or (any other in strays { terms.has_ended(other, visit.scan) })
      or (board.misfiled_visits.has(visit) and terms.has_had_hold(board, visit.as_misfiled())))
}

spec fn knows_of(board: Board, work: Work) -> Bool {
  terms.has_work(board, work)
    or (board.misfiled_results.has(work) and terms.has_had_hold(board, work.as_misfiled()))
}

spec fn only_gains_holds(before: Board, after: Board) -> Bool {
  after.route == before.route
    and after.reports == before.reports
    and after.permit == before.permit
    and after.canceled == before.canceled
    and after.dismissed == before.dismissed
    and after.rulings == before.rulings
    and (after.is_full() or not before.is_full())
    and every hold in before.holds { after.holds.has(hold) }
}
