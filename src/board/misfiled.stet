// What a board does with the results and visits that an earlier build saved under other spellings
// of its serial. src/misfiled.stet finds them. A board that has none never needs any of this.
part of board

// What holds the real board while this result is recorded only under another spelling of its
// serial. It differs from the result's own hold, so the result can be sent again and recorded.
pub fn Work.as_misfiled(self) -> Hold { Hold(@scan, :misfiled_result(@operation, @outcome)) }

// What holds the real board while this visit is open under another spelling of its serial.
pub fn Permit.as_misfiled(self) -> Hold { Hold(@scan, :misfiled_visit) }

// Holds the board for a result that's recorded under another spelling, unless that has been done
// before.
pub fn Board.add_misfiled_result(edit self, work: Work) {
  if @is_full() { fail Refusal.history_full }
  @add_hold(work.as_misfiled())
  @misfiled_results.push_unique(work)
}

// The same, for a visit that's open under another spelling.
pub fn Board.add_misfiled_visit(edit self, visit: Permit) {
  if @is_full() { fail Refusal.history_full }
  @add_hold(visit.as_misfiled())
  @misfiled_visits.push_unique(visit)
}

fn Board.has_misfiled(self, scan: Scan) -> Bool {
  @misfiled_results.any(work => work.scan == scan)
    or @misfiled_visits.any(visit => visit.scan == scan)
}

// Does the job of `record` for a scan that has a misfiled result or visit.
fn Board.record_for_misfiled_scan(edit self, route: Route, work: Work, now: Moment) -> Receipt {
  if @reason_to_hold_misfiled_scan(route, work) is some(reason) {
    @add_hold(work.as_hold())
    return :not_recorded(reason)
  }

  if @misfiled_results.has(work) {
    // The scan's other holds may have come after this result, so its copy corrects none of them.
    own_hold = work.as_misfiled()
    @add_report(work, now, corrects: held => held == own_hold)
  } else {
    @add_report(work, now, corrects: held => held.scan == work.scan)
  }

  :recorded
}

fn Board.reason_to_hold_misfiled_scan(self, route: Route, work: Work) -> Refusal? {
  reason = @reason_to_hold(route, work) else @misfiled_visit_objection(work)

  // Each spelling may have had a different result, and any one of those can be sent again.
  if reason is none and @misfiled_results.has(work) { return none }
  has_other_result = @misfiled_results.any(other => other.scan == work.scan and other != work)
  if has_other_result { :conflict } else { reason }
}

// A misfiled visit is open for as long as it holds the board.
fn Board.misfiled_visit_objection(self, work: Work) -> Refusal? {
  is_ruled_out =
    @misfiled_visits.any(visit => visit.rules_out(work) and @holds.has(visit.as_misfiled()))
  if is_ruled_out { :not_offered } else { none }
}
