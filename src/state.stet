// The saved data, and the rules that every change to it has to follow.
import server/saved_state
import server/store
import ./board { Board }
import ./catalog { Catalog }
import ./word { Word }

pub type State {
  pub catalog: Catalog = Catalog(),

  // By serial number. A board is never removed, so these are kept on disk.
  pub boards: store.Table<Word, Board, store.OnDisk> = store.Table(),
}

pub State is store.Tables

pub const database = saved_state.Database<State>.new()

pub State is saved_state.Stored {
  fn rules(before: State, after: State, edit tx: saved_state.Tx) {
    versions_are_fixed = after.catalog.versions.all_old_rows(before.catalog.versions, _ => false)
    kept_versions_are_fixed =
      tx.keeps_rule("a published route version is never changed or removed", versions_are_fixed)
    proved require kept_versions_are_fixed

    boards_keep_routes = after.boards.all_changes(
      before.boards,
      (_, was, now) => was is none or now?.route == was?.route,
    )
    kept_boards_keep_routes =
      tx.keeps_rule("a board keeps the route version that it started with", boards_keep_routes)
    proved require kept_boards_keep_routes

    history_only_grows = after.boards.all_changes(
      before.boards,
      (_, was, now) => was is not some(earlier) or (now is some(later) and extends(later, earlier)),
    )
    kept_history_only_grows =
      tx.keeps_rule("a result is never changed or removed", history_only_grows)
    proved require kept_history_only_grows
  }
}

fn extends(later: Board, earlier: Board) -> Bool {
  later.reports.first_items(earlier.reports.size) == earlier.reports
}
