// The saved data, and the rules that every change to it has to follow.
import server/saved_state
import server/store
import ./board { Board }
import ./catalog { Catalog }
import ./route { Route }
import ./terms
import ./word { Word }

pub type State {
  pub catalog: Catalog = Catalog(),

  // By serial number. A board is never removed, so these are kept on disk.
  pub boards: store.Table<Word, Board, store.OnDisk> = store.Table(),
}

pub State is store.Tables

pub const database = saved_state.Database<State>.new()

pub State is saved_state.Stored {
  fn rules(before: State, after: State, edit tx: saved_state.Tx) {
    enforce(
      edit tx,
      "a published route version is never changed or removed",
      after.catalog.versions.all_old_rows(before.catalog.versions, _ => false),
    )
    enforce(
      edit tx,
      "a board keeps the route version that it started with",
      each_old_board(before, after, keeps_route),
    )
    enforce(
      edit tx,
      "a result is never changed or removed",
      each_old_board(before, after, keeps_results),
    )
    enforce(
      edit tx,
      "a stop or a decision is never undone",
      each_old_board(before, after, keeps_rulings),
    )
    enforce(
      edit tx,
      "a visit stays open until its own result, CANCEL or lapse",
      each_old_board(before, after, keeps_visits),
    )
    enforce(
      edit tx,
      "a hold stays until it's corrected or withdrawn",
      each_old_board(before, after, keeps_holds),
    )
    enforce(
      edit tx,
      "work counts as permitted only if its permit was saved",
      after.boards.all_changes(
        before.boards,
        (_, was, now) => now is not some(later) or had_permits(was, later),
      ),
    )
    enforce(
      edit tx,
      "an open visit's result is on its PROCEED, and counts as permitted",
      each_old_board(before, after, answers_permit),
    )

    // These are only proved, since they're in the spec's terms, which don't run.
    if not tx.skips_proof {
      proved require gives_only_safe_permits(before, after, tx.now)
      proved require times_visits_from_first_proceed(before, after, tx.now)
      proved require lifts_only_reviewed_stops(before, after, tx.now)
    }
  }
}

// Checks a rule at each write, and has it proved of every change. The checker needs both lines.
inline fn enforce(edit tx: saved_state.Tx, rule: Literal, is_met: Bool) {
  is_kept = tx.keeps_rule(rule, is_met)
  proved require is_kept
}

// Whether each board that was there before the change is still there, and passes `rule` if it has
// been edited.
inline fn each_old_board(before: State, after: State, rule: fn(Board, Board) -> Bool) -> Bool {
  after.boards.all_changes(
    before.boards,
    (_, was, now) => was is not some(earlier) or (now is some(later) and rule(earlier, later)),
  )
}

fn keeps_route(earlier: Board, later: Board) -> Bool { later.route == earlier.route }

fn keeps_results(earlier: Board, later: Board) -> Bool {
  later.reports.first_items(earlier.reports.size) == earlier.reports
}

fn keeps_rulings(earlier: Board, later: Board) -> Bool {
  later.rulings.first_items(earlier.rulings.size) == earlier.rulings
}

fn keeps_visits(earlier: Board, later: Board) -> Bool {
  earlier.permit is not some(permit)
    or later.permit?.scan == permit.scan
    or later.has_ended(permit.scan)
}

// If a dismissed result were forgotten, a late copy of it would hold the board again.
fn keeps_holds(earlier: Board, later: Board) -> Bool {
  earlier.holds.all(held => later.holds.has(held) or later.dismissed.has(held))
    and later.dismissed.first_items(earlier.dismissed.size) == earlier.dismissed
}

fn had_permits(earlier: Board?, later: Board) -> Bool {
  known = earlier?.reports.size else 0
  every at in known..later.reports.size {
    report = later.reports[at]
    report.permitted_after is none
      or (earlier?.permit is some(permit)
        and permit.scan == report.work.scan
        and permit.operations.has(report.work.operation)
        and report.permitted_after == permit.after)
  }
}

// The time doesn't matter, so a visit can't lapse in the change that saves its result.
fn answers_permit(earlier: Board, later: Board) -> Bool {
  earlier.permit is not some(permit) or every at in earlier.reports.size..later.reports.size {
    report = later.reports[at]
    report.work.scan != permit.scan
      or (permit.operations.has(report.work.operation) and report.permitted_after == permit.after)
  }
}

// Each new permit is safe for the board that it's saved with, on that board's own route version.
spec fn gives_only_safe_permits(before: State, after: State, now: Moment) -> Bool {
  every serial: Word {
    if after.boards.row(serial) is some(board)
        and board.permit is some(permit)
        and before.boards.row(serial)?.permit != permit {
      after.catalog.versions.row(board.route) is some(route)
        and terms.is_safe_to_admit(route, board, permit.scan, permit.operations, now)
    }
  }
}

spec fn times_visits_from_first_proceed(before: State, after: State, now: Moment) -> Bool {
  every serial: Word {
    if after.boards.row(serial) is some(board) and board.permit is some(permit) {
      open = before.boards.row(serial)?.permit
      open == permit
        or (after.catalog.versions.row(board.route) is some(route)
          and permit.deadline == terms.deadline_for(route, open, permit.scan, now))
    }
  }
}

// A scrapped board stays scrapped, and a stopped one stays stopped until it has been reviewed.
spec fn lifts_only_reviewed_stops(before: State, after: State, now: Moment) -> Bool {
  every serial: Word {
    if before.boards.row(serial) is some(earlier)
        and after.boards.row(serial) is some(later)
        and after.catalog.versions.row(later.route) is some(route) {
      (terms.is_scrapped(later) or not terms.is_scrapped(earlier))
        and (terms.is_stopped(route, later)
          or not terms.is_stopped(route, earlier)
          or is_informed_release(route, earlier, later, now))
    }
  }
}

// The one new entry is a release by a reviewer who has seen all the others, and it excuses nothing.
spec fn is_informed_release(route: Route, earlier: Board, later: Board, now: Moment) -> Bool {
  later.rulings.size == earlier.rulings.size + 1
    and later.rulings[earlier.rulings.size].scan.station == route.quarantine
    and later.rulings[earlier.rulings.size].instruction is :release(seen)
    and seen == terms.total_entries(earlier)
    and later.reports == earlier.reports
    and (later.permit == earlier.permit
      or (later.permit is none and terms.must_lapse(route, earlier, now)))
    and every hold in earlier.holds { later.holds.has(hold) }
}
