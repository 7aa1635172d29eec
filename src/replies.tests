// What the tests share for getting a reply without a server, and for reading one.
import ./misfiled
import ./protocol
import ./requests
import ./state { State }

// Does as talk.stet does. By the default time, every board from a Bench has cooled.
pub fn reply_to(edit state: State, datagram: [u8], now: Moment = Moment.epoch() + 24h) -> Text {
  var request = protocol.parse(datagram) else panic("it's a request")
  request.serial = misfiled.gather(edit state, request.serial)
  requests.run(edit state, request, now) catch e { protocol.refused(request, e) }
}

// Returns what follows `held` on that line of a reply.
pub fn held_line(reply: Str) -> Text? {
  Text(try reply.lines().filter_map(line => line.strip_prefix("held ")).first())
}

// Returns the request that withdraws what a reply's `held` line shows.
pub fn withdrawal(reply: Str, serial: Str) -> Text {
  line = held_line(reply) else panic("the board is held")
  words = line.words().list()
  "WITHDRAW {words[..2].join(" ")} {serial} {words[2..].join(" ")}"
}
