// What has happened to one board. Other modules can't write its fields.
import server/store
import ./refusal { Refusal }
import ./route { Route, RouteKey }
import ./word { Word }

// One visit to a station. The station picks the id, and puts it in every datagram of the visit.
pub data Scan { station: Word, id: Word }

pub type Outcome = passed | failed

// What a station says that it did.
pub data Work { scan: Scan, operation: Word, outcome: Outcome }

// `at` is when the first copy arrived.
pub data Report { work: Work, at: Moment }

pub type Board { pub readonly route: RouteKey, pub readonly reports: List<Report> = [] }

pub Board is store.Row

pub fn Board.new(route: RouteKey) -> Board { Board { route } }

// Adds a result to the history, unless it's there already.
pub fn Board.record(edit self, route: Route, work: Work, now: Moment) {
  if @reports.first_where(report => report.work.scan == work.scan) is some(earlier) {
    if earlier.work != work { fail Refusal.conflict }
    return
  }

  if not route.has_operation(work.operation) { fail Refusal.unknown_operation }
  @reports.push(Report { work, at: now })
}
