// Answers datagrams. A reply is sent only once all that it says is safely on disk.
import error
import net
import tasks
import server/rules
import ./protocol
import ./refusal { Refusal }
import ./requests
import ./state { database }

// The longest request is about a third of this. A longer datagram is dropped.
const max_datagram_size = 1_024

data Datagram { sender: net.Peer, bytes: List<u8> }

// Gives each datagram a task of its own, until it's canceled or the socket fails.
pub fn serve(socket: net.Socket) {
  tasks.workers<Datagram>(
    limits: tasks.request_limits,
    () => next_datagram(socket),
    // If the reply is lost, the station sends its request again.
    datagram => {
      _ = Udp.reply(socket, datagram.sender, respond(datagram.bytes))
    },
  )
}

fn next_datagram(socket: net.Socket) -> tasks.Next<Datagram> {
  var bytes = List<u8>()
  match Udp.receive(socket, edit bytes, max_datagram_size) {
    :ok(_, sender) if protocol.is_request(bytes) => :ok(Datagram { sender, bytes })
    :ok(_, _) | :refused | :timed_out => :not_yet
    :closed | :canceled | :malformed => :done
  }
}

fn respond(datagram: [u8]) -> Text {
  request = protocol.parse(datagram) else return protocol.refused(none, :malformed)
  database.change(
    rules.no_caller(),
    (state, tx) => requests.run(edit state, request, tx.now),
  ) catch e {
    match e {
      Refusal(refusal) => protocol.refused(request, refusal)
      error.Error(failure) => {
        Log.line("can't save a change: {failure}")
        protocol.refused(request, :unavailable)
      }
    }
  }
}
