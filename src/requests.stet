// Carries out one request on a draft of the State. Nothing here waits.
import ./board { Board, Instruction, Scan, Work }
import ./gate
import ./holds { Hold }
import ./lapses
import ./protocol { Request }
import ./refusal { Refusal }
import ./review
import ./route { Route }
import ./state { State }
import ./terms
import ./word { Word }

// Returns the reply.
pub fn run(edit state: State, request: Request, now: Moment) -> Text {
  // A request changes no other board, a LOOK changes nothing, and a refusal saves only a lapse.
  claim identical(state.catalog, old state.catalog)
  claim state.boards.differs_only_at(old state.boards, request.serial)
  claim if request.action is :look(_) {
    state.boards.row(request.serial) == (old state).boards.row(request.serial)
  } else if fails {
    state.boards.row(request.serial) == row_after_lapse(old state, request, now)
  }

  // The reply is true of that serial's saved board, on the route version that the board has.
  claim if succeeds {
    board_for(old state, request, now) is some(before)
      and board_of(state, request.serial) is some(after)
      and after.route == before.route
      and state.catalog.versions.row(before.route) is some(route)
      and (request.action is :instruct(_) or after.rulings == before.rulings)
      and match request.action {
        :ask => is_true_answer(result, request, route, before, after, now)
        :cancel => is_true_cancellation(result, request.scan, before, after)
        :result(:malformed(words)) => is_true_hold(
          result,
          Hold { scan: request.scan, account: :malformed(words) },
          before,
          after,
        )
        :result(:work(operation, outcome)) => is_true_receipt(
          result,
          Work { scan: request.scan, operation, outcome },
          route,
          before,
          after,
          now,
        )
        :withdraw(account) => is_true_withdrawal(
          result,
          protocol.named_hold(before, request.scan, account),
          before,
          after,
        )
        :instruct(instruction) =>
          is_true_acceptance(result, request, instruction, before, after, now)
        :look(_) => result.starts_with(protocol.history(request, before.total_entries()))
      }
  }

  // No result is passed over, whatever the reply is, since it may be a repair or a failure.
  claim if request.action is :result(account)
      and board_for(old state, request, now) is some(before) {
    board_of(state, request.serial) is some(after)
      and is_heeded(Hold { scan: request.scan, account }, before, after)
  }

  // And no other request is refused.
  claim fails
    == (board_for(old state, request, now) is not some(board)
      or must_fail(old state, request, board))

  // Nothing but its own result or CANCEL ends a visit that has time left, or whose work may have
  // heated the board or voided a pass.
  claim if (old state).boards.row(request.serial) is some(before)
      and before.permit is some(permit)
      and state.catalog.versions.row(before.route) is some(route)
      and (permit.deadline is not some(deadline)
        or now < deadline
        or terms.must_be_reported(route, before, permit.operations))
      and not (request.scan == permit.scan and request.action is :cancel | :result(_)) {
    state.boards.row(request.serial) is some(after) and after.permit?.scan == permit.scan
  }

  // A visit's own result never makes it lapse, however late it is, and even if it's refused.
  claim if (old state).boards.row(request.serial) is some(before)
      and before.permit?.scan == request.scan
      and request.action is :result(_) {
    state.boards.row(request.serial) is some(after) and after.canceled == before.canceled
  }

  // Whether or not a visit lapses, only a RESULT adds a pass or a failure, and no hold is lost.
  claim if (old state).boards.row(request.serial) is some(before) {
    state.boards.row(request.serial) is some(after)
      and (request.action is :result(_) or after.reports == before.reports)
      and terms.remembers_holds(before, after)
  }

  if request.action is :instruct(_) and not state.boards.has(request.serial) {
    fail Refusal.not_started
  }

  saved = state.boards.get(request.serial) else new_board(state, request.serial)
  route = state.catalog.route(saved.route)
  var board = copy saved

  // Only a request can tell that a visit has lapsed, so there's no need for a timer. It's saved
  // even if the request is refused, or a clock that's set back could undo it.
  if makes_lapse_final(request, board) and lapses.is_due(route, board, now) {
    board.lapse(route, now)
    state.boards.put(request.serial, board)
  }

  reply = match request.action {
    :ask => protocol.answered(request, gate.ask(edit board, route, request.scan, now))
    :cancel => {
      board.cancel(request.scan)
      protocol.canceled(request)
    }
    :result(:malformed(words)) => {
      board.add_hold(Hold { scan: request.scan, account: :malformed(words) })
      protocol.refused(request, :malformed)
    }
    :result(:work(operation, outcome)) => {
      match board.record(route, Work { scan: request.scan, operation, outcome }, now) {
        :recorded => protocol.recorded(request)
        :not_recorded(reason) => protocol.refused(request, reason)
      }
    }
    :withdraw(account) => {
      board.withdraw(protocol.named_hold(board, request.scan, account))
      protocol.withdrawn(request)
    }
    :instruct(instruction) => {
      review.instruct(edit board, route, request.scan, instruction, now)
      protocol.accepted(request, instruction)
    }
    :look(from) => return protocol.history(request, saved.total_entries())
      + protocol.explanation(route, saved, now)
      + protocol.entry_lines(saved, from)
  }

  if board != saved { state.boards.put(request.serial, board) }
  reply + protocol.explanation(route, board, now)
}

// A visit's own result may have been sent in time, and kept waiting by a full disk or an outage.
fn makes_lapse_final(request: Request, board: Board) -> Bool {
  match request.action {
    :look(_) => false
    :result(_) => board.permit?.scan != request.scan
    :ask | :cancel | :withdraw(_) | :instruct(_) => true
  }
}

fn new_board(state: State, serial: Word) -> Board {
  Board(state.catalog.route_for_new_board(serial) else fail Refusal.unknown_serial)
}

// The board that's saved under this serial, or else an untouched one on the route for new boards.
spec fn board_of(state: State, serial: Word) -> Board? {
  if state.boards.row(serial) is some(saved) { return saved }
  Board(try state.catalog.route_for_new_board(serial))
}

// The saved board, once any visit that this request makes lapse has been canceled.
spec fn row_after_lapse(state: State, request: Request, now: Moment) -> Board? {
  saved = try state.boards.row(request.serial)
  has_lapsed = request.action is not :look(_)
    and not (request.action is :result(_) and saved.permit?.scan == request.scan)
    and state.catalog.versions.row(saved.route) is some(route)
    and terms.must_lapse(route, saved, now)
  if has_lapsed { saved.with_visit_canceled() } else { saved }
}

// The board that this request is carried out on.
spec fn board_for(state: State, request: Request, now: Moment) -> Board? {
  row_after_lapse(state, request, now) else board_of(state, request.serial)
}

// It's the gate's answer. If that says PROCEED, it's safe, and the scan's permit is saved.
spec fn is_true_answer(
  reply: Str,
  request: Request,
  route: Route,
  before: Board,
  after: Board,
  now: Moment,
) -> Bool {
  answer = gate.decide(before, route, request.scan, now)
  reply.starts_with(protocol.answered(request, answer))
    and if reply.starts_with("PROCEED") {
      answer is :proceed(operations)
        and terms.is_safe_to_admit(route, before, request.scan, operations, now)
        and terms.is_admitted(before, after, request.scan, operations)
        and after.permit?.deadline == terms.deadline_for(route, before.permit, request.scan, now)
    } else {
      answer is not :proceed(_) and after == before
    }
}

// A cancellation may have been sent before any result, so it lifts no hold.
spec fn is_true_cancellation(reply: Str, scan: Scan, before: Board, after: Board) -> Bool {
  reply.starts_with("CANCELED")
    and after.canceled.has(scan)
    and after.reports == before.reports
    and after.holds == before.holds
    and terms.leaves_other_visits(before, after, scan)
}

spec fn is_true_withdrawal(reply: Str, hold: Hold, before: Board, after: Board) -> Bool {
  reply.starts_with("WITHDRAWN")
    and after.dismissed.has(hold)
    and not after.holds.has(hold)
    and terms.leaves_all_but(before, after, hold)
}

// RECORDED means that the work is in the saved history, and a retransmission changes nothing.
spec fn is_true_receipt(
  reply: Str,
  work: Work,
  route: Route,
  before: Board,
  after: Board,
  now: Moment,
) -> Bool {
  hold = work.as_hold()
  terms.leaves_other_visits(before, after, work.scan)
    and if terms.has_work(before, work) {
      reply.starts_with("RECORDED") and after == before
    } else if terms.can_record(route, before, work) and not terms.has_had_hold(before, hold) {
      reply.starts_with("RECORDED")
        and after.reports.size == before.reports.size + 1
        and after.reports[..before.reports.size] == before.reports
        and after.reports[before.reports.size].work == work
        and after.reports[before.reports.size].at == now
        and after.reports[before.reports.size].permitted_after == terms.permission(before, work)
        and terms.lifts_what_it_corrects(before, after, work)
    } else {
      is_true_hold(reply, hold, before, after)
    }
}

// A result that can't be recorded holds the board, and a retransmission changes nothing.
spec fn is_true_hold(reply: Str, hold: Hold, before: Board, after: Board) -> Bool {
  reply.starts_with("ERROR")
    and if terms.has_had_hold(before, hold) {
      after == before
    } else {
      terms.adds_hold(before, after, hold)
    }
}

// The instruction is in the saved history, and a copy of it changes nothing.
spec fn is_true_acceptance(
  reply: Str,
  request: Request,
  instruction: Instruction,
  before: Board,
  after: Board,
  now: Moment,
) -> Bool {
  has_right_verb = match instruction {
    :stop(_) => reply.starts_with("STOPPED")
    :release(_) => reply.starts_with("RELEASED")
    :scrap(_) => reply.starts_with("SCRAPPED")
  }

  has_right_verb
    and if terms.has_accepted(before, request.scan, instruction) {
      after == before
    } else {
      terms.adds_ruling(before, after, request.scan, instruction, now)
    }
}

// It's in the history, or nothing will be let in, or it's a copy of one that has been dealt with.
spec fn is_heeded(hold: Hold, before: Board, after: Board) -> Bool {
  is_in_history(after, hold)
    or after.holds.has(hold)
    or terms.is_full(after)
    or before.dismissed.has(hold)
}

spec fn is_in_history(board: Board, hold: Hold) -> Bool {
  hold.account is :work(operation, outcome)
    and terms.has_work(board, Work { scan: hold.scan, operation, outcome })
}

spec fn must_fail(state: State, request: Request, board: Board) -> Bool {
  scan = request.scan
  match request.action {
    :ask => terms.has_ended(board, scan)
    :cancel => terms.has_result(board, scan)
      or terms.is_held_by(board, scan)
      or (terms.is_full(board) and not board.canceled.has(scan))
    :result(account) => {
      hold = Hold { scan, account }
      terms.is_full(board)
        and not is_in_history(board, hold)
        and not terms.has_had_hold(board, hold)
    }
    :withdraw(account) => not terms.can_withdraw(board, protocol.named_hold(board, scan, account))
    :look(_) => false
    :instruct(instruction) => state.boards.row(request.serial) is none
      or (not terms.has_accepted(board, scan, instruction)
        and state.catalog.versions.row(board.route) is some(route)
        and terms.objection(route, board, scan, instruction) is not none)
  }
}
