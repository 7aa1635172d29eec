// Carries out one request on a draft of the State. Nothing here waits.
import ./board { Board, Work }
import ./protocol { Request }
import ./state { State }

// Returns the reply.
pub fn run(edit state: State, request: Request, now: Moment) -> Text {
  saved = state.boards.get(request.serial) else Board()
  var board = copy saved
  reply = match request.action {
    :result(operation, outcome) => {
      board.record(Work { scan: request.scan, operation, outcome }, now)
      protocol.recorded(request)
    }
  }

  if board != saved { state.boards.put(request.serial, board) }
  reply
}
