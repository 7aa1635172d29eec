// Carries out one request on a draft of the State. Nothing here waits.
part requests/promises

import ./board { Board, Instruction, Receipt, Scan, Work }
import ./gate
import ./holds { Account, Hold }
import ./lapses
import ./protocol { Request }
import ./refusal { Refusal }
import ./review
import ./route { Route }
import ./state { State }
import ./terms
import ./word { Word }

// Returns the reply, or fails with a Refusal. A result that holds the board gets an ERROR too, but
// as a reply.
pub fn run(edit state: State, request: Request, now: Moment) -> Text {
  // A request changes no other board, a LOOK changes nothing, and a failure saves only a lapse.
  claim identical(state.catalog, old state.catalog)
  claim state.boards.differs_only_at(old state.boards, request.serial)
  claim if request.action is :look(_) {
    state.boards.row(request.serial) == (old state).boards.row(request.serial)
  } else if fails {
    state.boards.row(request.serial) == saved_board_after_lapse(old state, request, now)
  }

  // The reply is true of that serial's saved board, on the route version that the board has.
  claim if succeeds {
    board_to_act_on(old state, request, now) is some(before)
      and saved_or_new_board(state, request.serial) is some(after)
      and state.catalog.versions.row(before.route) is some(route)
      and is_true_reply(result, request, route, before, after, now)
  }

  // No result is passed over, whatever the reply is, since it may be a repair or a failure.
  claim if request.action is :result(account)
      and board_to_act_on(old state, request, now) is some(before) {
    saved_or_new_board(state, request.serial) is some(after)
      and is_heeded(Hold { scan: request.scan, account }, before, after)
  }

  // A request fails only when it has to.
  claim fails == must_fail(old state, request, now)

  // Nothing but its own result or CANCEL ends a visit that has time left, or whose work may have
  // heated the board or voided a pass.
  claim if (old state).boards.row(request.serial) is some(before)
      and before.permit is some(permit)
      and state.catalog.versions.row(before.route) is some(route)
      and (permit.deadline is not some(deadline)
        or now < deadline
        or terms.must_be_reported(route, before, permit.operations))
      and not (request.scan == permit.scan and request.action is :cancel | :result(_)) {
    state.boards.row(request.serial) is some(after) and after.permit?.scan == permit.scan
  }

  // A visit's own result never makes it lapse, however late it is, and even if it's refused.
  claim if (old state).boards.row(request.serial) is some(before)
      and before.permit?.scan == request.scan
      and request.action is :result(_) {
    state.boards.row(request.serial) is some(after) and after.canceled == before.canceled
  }

  // Whether or not a visit lapses, only a RESULT adds a pass or a failure, and no hold is lost.
  claim if (old state).boards.row(request.serial) is some(before) {
    state.boards.row(request.serial) is some(after)
      and (request.action is :result(_) or after.reports == before.reports)
      and terms.remembers_holds(before, after)
  }

  var board = find_board(state, request)
  route = state.catalog.route(board.route)
  save_any_lapse(edit state, edit board, route, request, now)

  untouched = copy board
  reply = carry_out(edit board, route, request, now)
  if board != untouched { state.boards.put(request.serial, board) }
  reply
}

// Returns the saved board, or else a new one, which isn't saved unless the request changes it.
fn find_board(state: State, request: Request) -> Board {
  if state.boards.get(request.serial) is some(saved) { return saved }
  if request.action is :instruct(_) { fail Refusal.not_started }
  Board(state.catalog.route_for_new_board(request.serial) else fail Refusal.unknown_serial)
}

// Only a request can tell that a visit has lapsed, so there's no need for a timer. The lapse is
// saved even if the request then fails, or a clock that's set back could undo it.
fn save_any_lapse(
  edit state: State,
  edit board: Board,
  route: Route,
  request: Request,
  now: Moment,
) {
  if makes_lapse_final(request, board) and lapses.is_due(route, board, now) {
    board.lapse(route, now)
    state.boards.put(request.serial, board)
  }
}

// A visit's own result may have been sent in time, and kept waiting by a full disk or an outage.
fn makes_lapse_final(request: Request, board: Board) -> Bool {
  match request.action {
    :look(_) => false
    :result(_) => board.permit?.scan != request.scan
    :ask | :cancel | :withdraw(_) | :instruct(_) => true
  }
}

// Does to the board what the request asks, and returns the reply.
fn carry_out(edit board: Board, route: Route, request: Request, now: Moment) -> Text {
  // `run` promises the same of the saved board, and its proof rests on these.
  claim if succeeds { is_true_reply(result, request, route, old board, board, now) }
  claim fails == must_fail_on(route, old board, request)
  claim terms.remembers_holds(old board, board)

  opening = match request.action {
    :ask => protocol.answered(request, gate.ask(edit board, route, request.scan, now))
    :result(account) => match take_result(edit board, route, request.scan, account, now) {
      :recorded => protocol.recorded(request)
      :not_recorded(reason) => protocol.refused(request, reason)
    }
    :cancel => {
      board.cancel(request.scan)
      protocol.canceled(request)
    }
    :withdraw(account) => {
      board.withdraw(protocol.named_hold(board, request.scan, account))
      protocol.withdrawn(request)
    }
    :instruct(instruction) => {
      review.instruct(edit board, route, request.scan, instruction, now)
      protocol.accepted(request, instruction)
    }
    :look(_) => protocol.history(request, board.total_entries())
  }

  opening + protocol.details(request, route, board, now)
}

fn take_result(
  edit board: Board,
  route: Route,
  scan: Scan,
  account: Account,
  now: Moment,
) -> Receipt {
  match account {
    :work(operation, outcome) => board.record(route, Work { scan, operation, outcome }, now)
    :malformed(_) => {
      board.add_hold(Hold { scan, account })
      :not_recorded(:malformed)
    }
  }
}
