// gatekeeper --listen HOST:PORT --routes FILE --data FOLDER
//
// A UDP server that tells a factory's stations whether a scanned board belongs there.
import cli
import error
import net
import serving
import system
import tasks
import server/saved_state
import server/saved_state_disk
import ./publishing
import ./state { database }
import ./talk

// The claims in talk.stet cover every datagram that's sent, since there's no other way to send one.
claim never uses Udp.reply except [talk.answer]
claim never uses Udp.send
claim never uses Udp.write

data Options is cli.Cli {
  listen: net.Address,  // where stations send their requests
  routes: cli.File,     // the routes that new boards start on, as JSON
  data: cli.File,       // the folder that holds the boards' histories
}

fn serve_until_stopped(address: net.Address, routes_file: Path) {
  _serving = serving.begin()
  socket = net.listen_udp(address.host, address.port)
  Console.line("listening on {address}")
  was_told_to_stop = tasks.cancel_when(
    () => {
      talk.serve(socket)
      tasks.is_canceled()
    },
    () => tasks.cancel_when(
      () => { _ = Signal.wait_for_term() },
      () => publishing.follow(routes_file),
    ),
  )
  if not was_told_to_stop { fail error.other("the socket failed") }
}

// The exit code is 2 for a bad setting, 3 if the data is in use, 4 if it's damaged, and 1 for any
// other failure.
fn main() {
  system.private_file_modes()
  options = cli.read<Options>("gatekeeper")
  routes_file = options.routes.path()
  routes = publishing.read(routes_file)
  with saved_state.Store = saved_state_disk.open_in(database, options.data.path()) {
    database.upkeep().run(() => {
      publishing.publish(routes)
      serve_until_stopped(options.listen, routes_file)
    })
  }
}
