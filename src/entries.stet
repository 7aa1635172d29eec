// A board's history as a reviewer reads it: its results and rulings, in order of arrival.
import ./board { Board, Report, Ruling }
import ./terms

pub type Entry = report(Report) | ruling(Ruling)

pub type EntryNumber = Size where it >= 1

const page_size = 20

// Returns the entries that one LOOK shows. The first is number `from`.
pub fn page(board: Board, from: EntryNumber) -> List<Entry> {
  entries = in_order(board)
  if from > entries.size { [] } else { copy entries[from - 1..].first_items(page_size) }
}

// This doesn't go by their times, since the clock may have been set back.
fn in_order(board: Board) -> List<Entry> {
  claim result.size == terms.total_entries(board)

  var entries = board.reports.map(report => Entry.report(report))
  for at, ruling in board.rulings { entries.insert(ruling.after + at, :ruling(ruling)) }
  entries
}
