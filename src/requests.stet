// Carries out one request on a draft of the State. Nothing here waits.
import ./board { Board, Work }
import ./gate
import ./protocol { Request }
import ./refusal { Refusal }
import ./state { State }
import ./word { Word }

// Returns the reply.
pub fn run(edit state: State, request: Request, now: Moment) -> Text {
  saved = state.boards.get(request.serial) else new_board(state, request.serial)
  route = state.catalog.route(saved.route)
  var board = copy saved
  reply = match request.action {
    :ask => protocol.answered(request, gate.ask(edit board, route, request.scan, now))
    :cancel => {
      board.cancel(request.scan)
      protocol.canceled(request)
    }
    :result(operation, outcome) => {
      is_recorded = board.record(route, Work { scan: request.scan, operation, outcome }, now)
      if is_recorded {
        protocol.recorded(request)
      } else {
        protocol.refused(request, :unknown_operation)
      }
    }
  }

  if board != saved { state.boards.put(request.serial, board) }
  reply + protocol.explanation(route, board, now)
}

fn new_board(state: State, serial: Word) -> Board {
  Board(state.catalog.route_for_new_board(serial) else fail Refusal.unknown_serial)
}
