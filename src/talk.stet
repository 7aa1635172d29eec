// Answers datagrams. A reply is sent only once all that it says is safely on disk.
import net
import tasks
import server/rules
import server/saved_state
import ./misfiled
import ./protocol { Request }
import ./requests
import ./state { State, database }

// UDP can't carry more, so the socket drops nothing for its size.
const max_datagram_size = 65_535

data Datagram { sender: net.Peer, bytes: List<u8> }

// Gives each datagram a task of its own, until it's canceled or the socket fails.
pub fn serve(socket: net.Socket) {
  tasks.workers<Datagram>(
    limits: tasks.request_limits,
    () => next_datagram(socket),
    datagram => answer(socket, datagram),
  )
}

fn next_datagram(socket: net.Socket) -> tasks.Next<Datagram> {
  var bytes = List<u8>()
  match Udp.receive(socket, edit bytes, max_datagram_size) {
    :ok(_, sender) if protocol.gets_reply(bytes) => :ok(Datagram { sender, bytes })
    :ok(_, _) | :refused | :timed_out => :not_yet
    :closed | :canceled | :malformed => :done
  }
}

fn answer(socket: net.Socket, datagram: Datagram) {
  // The sender gets the reply to its own datagram, and nothing else is sent.
  claim Udp.reply.calls.size == 1
  claim never uses Udp except [Udp.reply]
  claim before Udp.reply(_, to, sent) {
    to == datagram.sender
      and any respond(asked) returned reply { asked == datagram.bytes and sent == reply.bytes }
  }

  // If the reply is lost, the station sends its request again.
  _ = Udp.reply(socket, datagram.sender, respond(datagram.bytes))
}

fn respond(datagram: [u8]) -> Text {
  // Any reply but an error is what `run` made of this datagram, in a change that the store saved.
  claim if not result.starts_with("ERROR") {
    (any saved_state.Database<State>.change<Text>(_, _, _) returned saved { saved == result })
      and any requests.run(_, request, _) returned reply {
        reply == result
          and protocol.parse(datagram) is some(parsed)
          and any misfiled.gather(_, serial) returned key {
            serial == parsed.serial and request == Request { ..parsed, serial: key }
          }
      }
  }

  // And a request that can be read is always tried. Only a failed change replaces its reply.
  claim if protocol.parse(datagram) is not none {
    saved_state.Database<State>.change<Text> failed _
      or any saved_state.Database<State>.change<Text>(_, _, _) returned saved { saved == result }
  }

  request = protocol.parse(datagram) else return protocol.refused(none, :malformed)
  database.change(rules.no_caller(), (state, tx) => {
    // The state that `run` leaves is the one that's saved, and its time is the change's.
    claim (any requests.run(left, _, now) returned _ { identical(left, state) and now == tx.now })
      or any requests.run(left, _, now) failed _ { identical(left, state) and now == tx.now }

    serial = misfiled.gather(edit state, request.serial)

    // A refusal doesn't fail the change, which may have a lapse to save.
    requests.run(edit state, Request { ..request, serial }, tx.now) catch refusal {
      protocol.refused(request, refusal)
    }
  }) catch failure {
    Log.line("can't save a change: {failure}")
    protocol.refused(request, :unavailable)
  }
}
