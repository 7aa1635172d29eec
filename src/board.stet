// What has happened to one board. Other modules can't write its fields.
part board/misfiled, board/upgrades

import server/store
import ./holds { Hold }
import ./refusal { Refusal }
import ./route { Route, RouteKey }
import ./terms
import ./word { Word }

// The most results, cancellations, holds, STOPs and RELEASEs that a board may have, all told. It's
// far more than a real board has, and keeps a faulty station from growing one row without end.
pub const history_limit = 1_000

// One visit to a station. The station picks the id, and puts it in every datagram of the visit.
pub data Scan { station: Word, id: Word }

pub table Outcome | word: Str {
  passed          | "pass"
  failed          | "fail"
}

// What a station says that it did.
pub data Work { scan: Scan, operation: Word, outcome: Outcome }

pub fn Work.as_hold(self) -> Hold { Hold { scan: @scan, account: :work(@operation, @outcome) } }

// Permission for a scan to do one of these operations, given after that many reports.
pub data Permit {
  scan: Scan,
  operations: List<Word>,
  after: Size,
  deadline: Moment? = none,  // When its time is up, if the route has `visit_seconds`.
}

fn Permit.rules_out(self, work: Work) -> Bool {
  @scan == work.scan and not @operations.has(work.operation)
}

pub data Report {
  work: Work,
  at: Moment,              // When the first copy arrived.
  permitted_after: Size?,  // Its permit's `after`, or none if the work had no permission.
}

// What became of a result. One that isn't recorded holds the board, unless it has done so before.
pub type Receipt = recorded | not_recorded(reason: Refusal)

// What quality staff ask for. `seen` is how many of the board's entries the reviewer knows of.
pub type Instruction = stop(reason: Word) | release(seen: Size) | scrap(seen: Size)

// An instruction that was accepted, after that many reports. Its scan has nothing to do with any
// visit's.
pub data Ruling { scan: Scan, instruction: Instruction, at: Moment, after: Size }

pub type Board {
  pub readonly route: RouteKey,
  pub readonly reports: List<Report> = [],
  pub readonly permit: Permit? = none,     // The visit whose result hasn't arrived yet.
  pub readonly canceled: List<Scan> = [],  // These include the visits that have lapsed.

  // A hold is in force until it's corrected or withdrawn. It's then dismissed, so that a late copy
  // of its result is ignored.
  pub readonly holds: List<Hold> = [],
  pub readonly dismissed: List<Hold> = [],

  pub readonly rulings: List<Ruling> = [],

  // What an earlier build saved under other spellings of the serial. Each has had a hold. The
  // permits were given on another history, so they don't make any work permitted.
  pub readonly misfiled_results: List<Work> = [],
  pub readonly misfiled_visits: List<Permit> = [],
}
  // No scan is in the history twice.
  // allow(slow-guard): a history has at most `history_limit` reports, and usually about ten.
  claim every i in 0..@reports.size {
    every j in 0..i { @reports[i].work.scan != @reports[j].work.scan }
  }

  // Permission comes before the result.
  claim every i, report in @reports {
    if report.permitted_after is some(began) { began <= i }
  }
  claim if @permit is some(permit) { permit.after <= @reports.size }

  // The rulings are in order, and each has its place among the reports.
  // allow(slow-guard): as for the reports.
  claim every i in 0..@rulings.size {
    @rulings[i].after <= @reports.size
      and every j in 0..i { @rulings[j].after <= @rulings[i].after }
  }

  // A full board may have had repairs that were refused, so it has to stay full. It can only be
  // scrapped.
  claim every method {
    if terms.is_full(old self) {
      terms.is_full(self) and (identical(self, old self) or terms.only_scraps(old self, self))
    }
  }

pub fn Board.new(route: RouteKey) -> Board { Board { route } }

pub fn Board.is_full(self) -> Bool {
  claim result == terms.is_full(self)

  rulings = @rulings.count(ruling => ruling.instruction is not :scrap(_))
  @reports.size + @canceled.size + @holds.size + @dismissed.size + rulings >= history_limit
}

pub fn Board.is_scrapped(self) -> Bool {
  claim result == terms.is_scrapped(self)

  @rulings.any(ruling => ruling.instruction is :scrap(_))
}

pub fn Board.total_entries(self) -> Size { @reports.size + @rulings.size }

// Whether the board has been through this operation, however that went.
pub fn Board.has_taken(self, operation: Word) -> Bool {
  @reports.any(report => report.work.operation == operation)
}

pub fn Board.has_result(self, scan: Scan) -> Bool {
  @reports.any(report => report.work.scan == scan)
}

pub fn Board.has_work(self, work: Work) -> Bool { @reports.any(report => report.work == work) }

pub fn Board.has_ended(self, scan: Scan) -> Bool {
  claim result == terms.has_ended(self, scan)

  @has_result(scan) or @canceled.has(scan)
}

fn Board.has_had_hold(self, hold: Hold) -> Bool { @holds.has(hold) or @dismissed.has(hold) }

// A permit is what makes a pass count, so every caller has to prove that this one is safe to give.
pub fn Board.admit(edit self, route: Route, scan: Scan, operations: List<Word>, now: Moment) {
  require route.key() == @route
  proved require terms.is_safe_to_admit(route, self, scan, operations, now)

  deadline = match @permit {
    some(first) => first.deadline  // Asking again doesn't extend the visit.
    none => route.visit_seconds.map(seconds => now + Duration.from_seconds(seconds))
  }

  @permit = Permit { scan, operations, after: @reports.size, deadline }
}

// The board as the CANCEL of its open visit would leave it.
pub spec fn Board.with_visit_canceled(self) -> Board {
  permit = @permit else return self
  if terms.is_full(self) { return self }
  Board { ..self, permit: none, canceled: @canceled + [permit.scan] }
}

// Ends the open visit as its CANCEL would. Every caller has to prove that it's time to.
pub fn Board.lapse(edit self, route: Route, _now: Moment) {
  require route.key() == @route
  proved require terms.must_lapse(route, self, _now)
  claim identical(self, (old self).with_visit_canceled())

  permit = @permit.take() else panic("only an open visit lapses")
  @canceled.push(permit.scan)
}

// Adds a result to the history, unless it's there already. Work that had no permission is added
// too, since the board has been through it all the same.
pub fn Board.record(edit self, route: Route, work: Work, now: Moment) -> Receipt {
  require route.key() == @route

  // A retransmission changes nothing. A new result is added once, at the end, or holds the board.
  claim if terms.has_work(old self, work) or terms.has_had_hold(old self, work.as_hold()) {
    identical(self, old self)
      and succeeds
      and (result is :recorded) == terms.has_work(old self, work)
  } else if terms.is_full(old self) {
    identical(self, old self) and fails
  } else if terms.can_record(route, old self, work) {
    succeeds
      and result is :recorded
      and @reports.size == old @reports.size + 1
      and @reports[..old @reports.size] == old @reports
      and @reports[old @reports.size].work == work
      and @reports[old @reports.size].at == now
      and @permit?.scan != work.scan
      and terms.lifts_what_it_corrects(old self, self, work)
  } else {
    succeeds and result is :not_recorded(_) and terms.adds_hold(old self, self, work.as_hold())
  }

  // A result only counts as permitted if its own scan was let in for that operation.
  claim if @reports.get(old @reports.size) is some(added) {
    added.permitted_after == terms.permission(old self, work)
  }

  // Another scan's missing result may be a repair, so this one mustn't end that visit.
  claim terms.leaves_other_visits(old self, self, work.scan)

  if @has_work(work) { return :recorded }
  if @has_misfiled(work.scan) { return @record_for_misfiled_scan(route, work, now) }
  if @reason_to_hold(route, work) is some(reason) {
    @add_hold(work.as_hold())
    return :not_recorded(reason)
  }

  // It corrects whatever its scan reported before.
  @add_report(work, now, corrects: held => held.scan == work.scan)
  :recorded
}

// Why a result that isn't in the history can't be added to it. Any of these may hide a repair.
fn Board.reason_to_hold(self, route: Route, work: Work) -> Refusal? {
  if @has_result(work.scan) { return :conflict }
  if not route.has_operation(work.operation) { return :unknown_operation }
  if @permit is some(permit) and permit.rules_out(work) { return :not_offered }

  // It wasn't offered when it first arrived, and its visit has ended since.
  if @has_had_hold(work.as_hold()) { :not_offered } else { none }
}

// Adds a result, ends its scan's visit, and dismisses the holds that it corrects.
fn Board.add_report(edit self, work: Work, now: Moment, corrects: fn(Hold) -> Bool) {
  proved require not terms.has_result(self, work.scan)

  if @is_full() { fail Refusal.history_full }
  var permitted_after: Size? = none
  if @permit is some(permit) and permit.scan == work.scan {
    permitted_after = permit.after
    @permit = none
  }

  @dismissed.append(@holds.filter(held => corrects(held)))
  @holds.retain(held => not corrects(held))
  @reports.push(Report { work, at: now, permitted_after })
}

// Holds the board, unless it has had this very hold before.
pub fn Board.add_hold(edit self, hold: Hold) {
  claim if terms.has_had_hold(old self, hold) {
    identical(self, old self) and succeeds
  } else if terms.is_full(old self) {
    identical(self, old self) and fails
  } else {
    succeeds and terms.adds_hold(old self, self, hold)
  }

  if @has_had_hold(hold) { return }
  if @is_full() { fail Refusal.history_full }
  @holds.push(hold)
}

// Ends a visit in which nothing was done. The scan is kept even if it has no permit, since its
// request for one may still be on the way.
pub fn Board.cancel(edit self, scan: Scan) {
  claim terms.leaves_other_visits(old self, self, scan)
  claim @reports == old @reports and @holds == old @holds
  claim if fails { identical(self, old self) } else { @canceled.has(scan) }

  // This may have been sent before the scan's result, so it can't take that back. Any other visit
  // can be ended.
  claim if terms.has_result(old self, scan) or terms.is_held_by(old self, scan) {
    fails
  } else if not terms.is_full(old self) {
    succeeds
  }

  claim if succeeds and not (old @canceled).has(scan) { not terms.is_awaited(self, scan) }
  claim if succeeds and not (old @canceled).has(scan) and old @permit?.scan == scan {
    identical(self, (old self).with_visit_canceled())
  }

  if @has_result(scan) { fail Refusal.conflict }
  if @holds.any(held => held.scan == scan) { fail Refusal.held }
  if @canceled.has(scan) { return }
  if @is_full() { fail Refusal.history_full }
  if @permit?.scan == scan { @permit = none }
  @canceled.push(scan)
}

// Takes back a result that holds the board. It's named in full, so that a late copy of this request
// can't lift any other hold.
pub fn Board.withdraw(edit self, hold: Hold) {
  claim terms.leaves_all_but(old self, self, hold)
  claim if fails {
    identical(self, old self)
  } else {
    @dismissed.has(hold) and not @holds.has(hold)
  }

  claim succeeds == terms.can_withdraw(old self, hold)

  if not @holds.has(hold) {
    if @dismissed.has(hold) { return }
    fail Refusal.not_held
  }

  if @is_full() { fail Refusal.history_full }
  @holds.retain(held => held != hold)
  @dismissed.push(hold)
}

// A release lifts every stop, so every caller has to prove that the instruction may be accepted.
pub fn Board.add_ruling(
  edit self,
  route: Route,
  scan: Scan,
  instruction: Instruction,
  now: Moment,
) {
  require route.key() == @route
  proved require terms.objection(route, self, scan, instruction) is none

  @rulings.push(Ruling { scan, instruction, at: now, after: @reports.size })
}
