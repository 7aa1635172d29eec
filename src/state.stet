// The saved data, and the rules that every change to it has to follow.
import server/saved_state
import server/store
import ./board { Board }
import ./catalog { Catalog }
import ./route { Route }
import ./terms
import ./word { Word }

pub type State {
  pub catalog: Catalog = Catalog(),

  // By serial number. A board is never removed, so these are kept on disk.
  pub boards: store.Table<Word, Board, store.OnDisk> = store.Table(),
}

pub State is store.Tables

pub const database = saved_state.Database<State>.new()

pub State is saved_state.Stored {
  fn rules(before: State, after: State, edit tx: saved_state.Tx) {
    versions_are_fixed = after.catalog.versions.all_old_rows(before.catalog.versions, _ => false)
    kept_versions_are_fixed =
      tx.keeps_rule("a published route version is never changed or removed", versions_are_fixed)
    proved require kept_versions_are_fixed

    boards_keep_routes = after.boards.all_changes(
      before.boards,
      (_, was, now) => was is none or now?.route == was?.route,
    )
    kept_boards_keep_routes =
      tx.keeps_rule("a board keeps the route version that it started with", boards_keep_routes)
    proved require kept_boards_keep_routes

    history_only_grows = after.boards.all_changes(
      before.boards,
      (_, was, now) => was is not some(earlier) or (now is some(later) and extends(later, earlier)),
    )
    kept_history_only_grows =
      tx.keeps_rule("a result is never changed or removed", history_only_grows)
    proved require kept_history_only_grows

    rulings_stay = after.boards.all_changes(
      before.boards,
      (_, was, now) => was is not some(earlier)
        or (now is some(later) and keeps_rulings(later, earlier)),
    )
    kept_rulings_stay = tx.keeps_rule("a stop or a decision is never undone", rulings_stay)
    proved require kept_rulings_stay

    visits_stay_open = after.boards.all_changes(
      before.boards,
      (_, was, now) => was is not some(earlier)
        or (now is some(later) and keeps_visits(later, earlier)),
    )
    kept_visits_stay_open =
      tx.keeps_rule("a visit stays open until its own result, CANCEL or lapse", visits_stay_open)
    proved require kept_visits_stay_open

    holds_stay = after.boards.all_changes(
      before.boards,
      (_, was, now) => was is not some(earlier)
        or (now is some(later) and keeps_holds(later, earlier)),
    )
    kept_holds_stay = tx.keeps_rule("a hold stays until it's corrected or withdrawn", holds_stay)
    proved require kept_holds_stay

    work_had_permits = after.boards.all_changes(
      before.boards,
      (_, was, now) => now is not some(later) or had_permits(later, was),
    )
    kept_work_had_permits =
      tx.keeps_rule("work counts as permitted only if its permit was saved", work_had_permits)
    proved require kept_work_had_permits

    results_answer_permits = after.boards.all_changes(
      before.boards,
      (_, was, now) => was is not some(earlier)
        or (now is some(later) and answers_permit(later, earlier)),
    )
    kept_results_answer_permits = tx.keeps_rule(
      "an open visit's result is on its PROCEED, and counts as permitted",
      results_answer_permits,
    )
    proved require kept_results_answer_permits

    // These are only proved, since they're in the spec's terms, which don't run.
    if not tx.skips_proof {
      proved require gives_only_safe_permits(before, after, tx.now)
      proved require times_visits_from_first_proceed(before, after, tx.now)
      proved require lifts_only_reviewed_stops(before, after, tx.now)
    }
  }
}

fn extends(later: Board, earlier: Board) -> Bool {
  later.reports.first_items(earlier.reports.size) == earlier.reports
}

fn keeps_rulings(later: Board, earlier: Board) -> Bool {
  later.rulings.first_items(earlier.rulings.size) == earlier.rulings
}

fn keeps_visits(later: Board, earlier: Board) -> Bool {
  earlier.permit is not some(permit)
    or later.permit?.scan == permit.scan
    or later.has_ended(permit.scan)
}

// If a dismissed result were forgotten, a late copy of it would hold the board again.
fn keeps_holds(later: Board, earlier: Board) -> Bool {
  earlier.holds.all(held => later.holds.has(held) or later.dismissed.has(held))
    and later.dismissed.first_items(earlier.dismissed.size) == earlier.dismissed
}

fn had_permits(later: Board, earlier: Board?) -> Bool {
  known = earlier?.reports.size else 0
  every at in known..later.reports.size {
    report = later.reports[at]
    report.permitted_after is none
      or (earlier?.permit is some(permit)
        and permit.scan == report.work.scan
        and permit.operations.has(report.work.operation)
        and report.permitted_after == permit.after)
  }
}

// The time doesn't matter, so a visit can't lapse in the change that saves its result.
fn answers_permit(later: Board, earlier: Board) -> Bool {
  earlier.permit is not some(permit) or every at in earlier.reports.size..later.reports.size {
    report = later.reports[at]
    report.work.scan != permit.scan
      or (permit.operations.has(report.work.operation) and report.permitted_after == permit.after)
  }
}

// Each new permit is safe for the board that it's saved with, on that board's own route version.
spec fn gives_only_safe_permits(before: State, after: State, now: Moment) -> Bool {
  every serial: Word {
    if after.boards.row(serial) is some(board)
        and board.permit is some(permit)
        and before.boards.row(serial)?.permit != permit {
      after.catalog.versions.row(board.route) is some(route)
        and terms.is_safe_to_admit(route, board, permit.scan, permit.operations, now)
    }
  }
}

spec fn times_visits_from_first_proceed(before: State, after: State, now: Moment) -> Bool {
  every serial: Word {
    if after.boards.row(serial) is some(board) and board.permit is some(permit) {
      open = before.boards.row(serial)?.permit
      open == permit
        or (after.catalog.versions.row(board.route) is some(route)
          and permit.deadline == terms.deadline_for(route, open, permit.scan, now))
    }
  }
}

// A scrapped board stays scrapped, and a stopped one stays stopped until it has been reviewed.
spec fn lifts_only_reviewed_stops(before: State, after: State, now: Moment) -> Bool {
  every serial: Word {
    if before.boards.row(serial) is some(earlier)
        and after.boards.row(serial) is some(later)
        and after.catalog.versions.row(later.route) is some(route) {
      (terms.is_scrapped(later) or not terms.is_scrapped(earlier))
        and (terms.is_stopped(route, later)
          or not terms.is_stopped(route, earlier)
          or is_informed_release(route, earlier, later, now))
    }
  }
}

// The one new entry is a release by a reviewer who has seen all the others, and it excuses nothing.
spec fn is_informed_release(route: Route, earlier: Board, later: Board, now: Moment) -> Bool {
  later.rulings.size == earlier.rulings.size + 1
    and later.rulings[earlier.rulings.size].scan.station == route.quarantine
    and later.rulings[earlier.rulings.size].instruction is :release(seen)
    and seen == terms.total_entries(earlier)
    and later.reports == earlier.reports
    and (later.permit == earlier.permit
      or (later.permit is none and terms.must_lapse(route, earlier, now)))
    and every hold in earlier.holds { later.holds.has(hold) }
}
