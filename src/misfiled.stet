// An earlier build saved a serial with full-width spaces after it as a board of its own.
import ./board { Board, Hold }
import ./protocol
import ./serials
import ./state { State }
import ./word { Word }

// Returns the key that this serial's board is saved under. If it was saved under several, the one
// with the least padding is the board, and the results under the others hold it.
pub fn gather(edit state: State, serial: Word) -> Word {
  claim identical(state.catalog, old state.catalog)
  claim state.boards.differs_only_at(old state.boards, result)
  claim result == serial
    or (serials.unpadded(result) == serial and state.boards.row(serial) is none)
  claim match (old state).boards.row(result) {
    some(before) => state.boards.row(result) is some(after) and only_gains_holds(before, after)
    none => result == serial and state.boards.row(result) is none
  }

  padded = padded_keys(state, serial)
  if padded.is_empty() { return serial }
  key = if state.boards.has(serial) { serial } else { padded[0] }
  saved = state.boards.get(key) else panic("the key was just found")
  var holds = List<Hold>()
  for other in padded.filter(other => other != key) {
    holds.append(as_holds(state.boards.get(other) else panic("the key was just found"), saved))
  }

  var board = copy saved
  for hold in holds {
    board.refuse(hold) catch _ {
      prove board.is_full()  // So it's in quarantine for good, and needs no hold.
    }
  }

  if board != saved { state.boards.put(key, board) }
  key
}

fn padded_keys(state: State, serial: Word) -> List<Word> {
  prefix = Word.of(serial + serials.wide_space) else return []
  state.boards.all().with_prefix(prefix).keys().filter(key => serials.unpadded(key) == serial)
}

// The extra word makes each hold differ from the result, so that can be sent again and recorded.
fn as_holds(stray: Board, board: Board) -> List<Hold> {
  unheard = stray.reports.filter(report => not board.reports.any(own => own.work == report.work))
  stray.unclear + unheard.map(report => {
    hold = report.work.as_hold()
    Hold { ..hold, account: :malformed("{protocol.spell(hold.account)} misfiled") }
  })
}

spec fn only_gains_holds(before: Board, after: Board) -> Bool {
  after.route == before.route
    and after.reports == before.reports
    and after.permit == before.permit
    and after.canceled == before.canceled
    and after.dismissed == before.dismissed
    and after.rulings == before.rulings
    and (after.is_full() or not before.is_full())
    and every hold in before.unclear { after.unclear.has(hold) }
}
