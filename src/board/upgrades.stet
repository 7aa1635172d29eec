// Reads a board in any layout that an earlier build saved.
part of board

pub Board is store.Row {
  version = 3
  holds as "unclear"

  fn upgrade(take old: BoardV2) -> Board {
    Board {
      route: old.route,
      reports: old.reports,
      permit: old.permit,
      canceled: old.canceled,
      holds: old.unclear.map(work => work.as_hold()),
      dismissed: old.dismissed.map(work => work.as_hold()),
    }
  }
}

// A Board as it was saved when only a well-formed result could hold it.
type BoardV2 {
  route: RouteKey,
  reports: List<Report> = [],
  permit: Permit? = none,
  canceled: List<Scan> = [],
  unclear: List<Work> = [],
  dismissed: List<Work> = [],
}
  // allow(slow-guard): as for Board.
  claim every i in 0..@reports.size {
    every j in 0..i { @reports[i].work.scan != @reports[j].work.scan }
  }

  claim every i, report in @reports {
    if report.permitted_after is some(began) { began <= i }
  }
  claim if @permit is some(permit) { permit.after <= @reports.size }

pub BoardV2 is store.Row {
  version = 2

  fn upgrade(take old: BoardV1) -> BoardV2 {
    // A hold's result wasn't saved, so it's shown as `? fail`.
    unclear = old.unclear.map(scan => Work { scan, operation: "?", outcome: :failed })
    BoardV2 {
      route: old.route,
      reports: old.reports,
      permit: old.permit,
      canceled: old.canceled,
      unclear,
    }
  }
}

// A Board as it was first saved, when a hold kept only its scan.
type BoardV1 {
  route: RouteKey,
  reports: List<Report> = [],
  permit: Permit? = none,
  canceled: List<Scan> = [],
  unclear: List<Scan> = [],
}
  // allow(slow-guard): as for Board.
  claim every i in 0..@reports.size {
    every j in 0..i { @reports[i].work.scan != @reports[j].work.scan }
  }

  claim every i, report in @reports {
    if report.permitted_after is some(began) { began <= i }
  }
  claim if @permit is some(permit) { permit.after <= @reports.size }

pub BoardV1 is store.Row
