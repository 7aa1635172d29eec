// The terms in which `run` states its claims. None of this is built into the server.
part of requests

// The board that's saved under this serial, or else an untouched one on the route for new boards.
spec fn saved_or_new_board(state: State, serial: Word) -> Board? {
  if state.boards.row(serial) is some(saved) { return saved }
  Board(try state.catalog.route_for_new_board(serial))
}

// The saved board, once any visit that this request makes lapse has been canceled.
spec fn saved_board_after_lapse(state: State, request: Request, now: Moment) -> Board? {
  saved = try state.boards.row(request.serial)
  has_lapsed = request.action is not :look(_)
    and not (request.action is :result(_) and saved.permit?.scan == request.scan)
    and state.catalog.versions.row(saved.route) is some(route)
    and terms.must_lapse(route, saved, now)
  if has_lapsed { saved.with_visit_canceled() } else { saved }
}

// The board that this request is carried out on: the saved one after any lapse, or else a new one.
spec fn board_to_act_on(state: State, request: Request, now: Moment) -> Board? {
  saved_board_after_lapse(state, request, now) else saved_or_new_board(state, request.serial)
}

// The reply fits the request, and `after` is what the request should have made of `before`.
spec fn is_true_reply(
  reply: Str,
  request: Request,
  route: Route,
  before: Board,
  after: Board,
  now: Moment,
) -> Bool {
  after.route == before.route
    and (request.action is :instruct(_) or after.rulings == before.rulings)
    and match request.action {
      :ask => is_true_answer(reply, request, route, before, after, now)
      :cancel => is_true_cancellation(reply, request.scan, before, after)
      :result(:malformed(words)) =>
        is_true_hold(reply, Hold { scan: request.scan, account: :malformed(words) }, before, after)
      :result(:work(operation, outcome)) => is_true_receipt(
        reply,
        Work { scan: request.scan, operation, outcome },
        route,
        before,
        after,
        now,
      )
      :withdraw(account) =>
        is_true_withdrawal(reply, protocol.named_hold(before, request.scan, account), before, after)
      :instruct(instruction) => is_true_acceptance(reply, request, instruction, before, after, now)
      :look(_) => reply.starts_with(protocol.history(request, before.total_entries()))
    }
}

// It's the gate's answer. If that says PROCEED, it's safe, and the scan's permit is saved.
spec fn is_true_answer(
  reply: Str,
  request: Request,
  route: Route,
  before: Board,
  after: Board,
  now: Moment,
) -> Bool {
  answer = gate.decide(before, route, request.scan, now)
  reply.starts_with(protocol.answered(request, answer))
    and if reply.starts_with("PROCEED") {
      answer is :proceed(operations)
        and terms.is_safe_to_admit(route, before, request.scan, operations, now)
        and terms.is_admitted(before, after, request.scan, operations)
        and after.permit?.deadline == terms.deadline_for(route, before.permit, request.scan, now)
    } else {
      answer is not :proceed(_) and after == before
    }
}

// A cancellation may have been sent before any result, so it lifts no hold.
spec fn is_true_cancellation(reply: Str, scan: Scan, before: Board, after: Board) -> Bool {
  reply.starts_with("CANCELED")
    and after.canceled.has(scan)
    and after.reports == before.reports
    and after.holds == before.holds
    and terms.leaves_other_visits(before, after, scan)
}

spec fn is_true_withdrawal(reply: Str, hold: Hold, before: Board, after: Board) -> Bool {
  reply.starts_with("WITHDRAWN")
    and after.dismissed.has(hold)
    and not after.holds.has(hold)
    and terms.leaves_all_but(before, after, hold)
}

// RECORDED means that the work is in the saved history, and a retransmission changes nothing.
spec fn is_true_receipt(
  reply: Str,
  work: Work,
  route: Route,
  before: Board,
  after: Board,
  now: Moment,
) -> Bool {
  hold = work.as_hold()
  terms.leaves_other_visits(before, after, work.scan)
    and if terms.has_work(before, work) {
      reply.starts_with("RECORDED") and after == before
    } else if terms.can_record(route, before, work) and not terms.has_had_hold(before, hold) {
      reply.starts_with("RECORDED")
        and after.reports.size == before.reports.size + 1
        and after.reports[..before.reports.size] == before.reports
        and after.reports[before.reports.size].work == work
        and after.reports[before.reports.size].at == now
        and after.reports[before.reports.size].permitted_after == terms.permission(before, work)
        and terms.lifts_what_it_corrects(before, after, work)
    } else {
      is_true_hold(reply, hold, before, after)
    }
}

// A result that can't be recorded holds the board, and a retransmission changes nothing.
spec fn is_true_hold(reply: Str, hold: Hold, before: Board, after: Board) -> Bool {
  reply.starts_with("ERROR")
    and if terms.has_had_hold(before, hold) {
      after == before
    } else {
      terms.adds_hold(before, after, hold)
    }
}

// The instruction is in the saved history, and a copy of it changes nothing.
spec fn is_true_acceptance(
  reply: Str,
  request: Request,
  instruction: Instruction,
  before: Board,
  after: Board,
  now: Moment,
) -> Bool {
  has_right_verb = match instruction {
    :stop(_) => reply.starts_with("STOPPED")
    :release(_) => reply.starts_with("RELEASED")
    :scrap(_) => reply.starts_with("SCRAPPED")
  }

  has_right_verb
    and if terms.has_accepted(before, request.scan, instruction) {
      after == before
    } else {
      terms.adds_ruling(before, after, request.scan, instruction, now)
    }
}

// It's in the history, or nothing will be let in, or it's a copy of one that has been dealt with.
spec fn is_heeded(hold: Hold, before: Board, after: Board) -> Bool {
  is_in_history(after, hold)
    or after.holds.has(hold)
    or terms.is_full(after)
    or before.dismissed.has(hold)
}

spec fn is_in_history(board: Board, hold: Hold) -> Bool {
  hold.account is :work(operation, outcome)
    and terms.has_work(board, Work { scan: hold.scan, operation, outcome })
}

// There's no board for this request, or its board can't take it.
spec fn must_fail(state: State, request: Request, now: Moment) -> Bool {
  if request.action is :instruct(_) and state.boards.row(request.serial) is none { return true }
  board = board_to_act_on(state, request, now) else return true
  state.catalog.versions.row(board.route) is some(route) and must_fail_on(route, board, request)
}

spec fn must_fail_on(route: Route, board: Board, request: Request) -> Bool {
  scan = request.scan
  match request.action {
    :ask => terms.has_ended(board, scan)
    :cancel => terms.has_result(board, scan)
      or terms.is_held_by(board, scan)
      or (terms.is_full(board) and not board.canceled.has(scan))
    :result(account) => {
      hold = Hold { scan, account }
      terms.is_full(board)
        and not is_in_history(board, hold)
        and not terms.has_had_hold(board, hold)
    }
    :withdraw(account) => not terms.can_withdraw(board, protocol.named_hold(board, scan, account))
    :look(_) => false
    :instruct(instruction) => not terms.has_accepted(board, scan, instruction)
      and terms.objection(route, board, scan, instruction) is not none
  }
}
