// Every version of every route that has been published. Other modules can't write its tables.
import server/store
import ./route { Route, RouteKey }
import ./word { Word }

pub type Catalog {
  pub readonly versions: store.Table<RouteKey, Route> = store.Table(),
  current: store.Table<Word, RouteKey> = store.Table(),  // What new boards start on, by prefix.
}

pub Catalog is store.Tables

pub fn Catalog.new() -> Catalog { Catalog {} }

pub type PublishError = changed(RouteKey) | shared_prefix(Word)

pub PublishError is Shown {
  fn text(self) -> LogLine {
    match self {
      :changed(key) =>
        "route {key.name} has changed, so it needs a version other than {key.version}"
      :shared_prefix(prefix) => "two routes have the serial prefix {prefix}"
    }
  }
}

spec fn keeps_all(
  before: store.Table<RouteKey, Route>,
  after: store.Table<RouteKey, Route>,
) -> Bool {
  every key: RouteKey {
    if before.row(key) is some(route) { after.row(key) == route }
  }
}

// Makes these the routes that new boards start on. If it fails, discard the Catalog.
pub fn Catalog.publish(edit self, routes: [Route]) {
  claim keeps_all(old @versions, @versions)

  for prefix in @current.all().keys() {
    if not routes.any(route => route.serial_prefix == prefix) { @current.remove(prefix) }
  }

  var prefixes = Set<Word>()
  for route in routes {
    if not prefixes.add(route.serial_prefix) {
      fail PublishError.shared_prefix(route.serial_prefix)
    }

    key = route.key()
    match @versions.get(key) {
      some(published) => if published != route { fail PublishError.changed(key) }
      none => @versions.insert(key, route)
    }

    // An unchanged file writes nothing, so the server can start on a full disk.
    if @current.get(route.serial_prefix) != key { @current.put(route.serial_prefix, key) }
  }
}

// The longest prefix that matches wins.
pub fn Catalog.route_for_new_board(self, serial: Word) -> RouteKey? {
  for size in reverse 1..=serial.size {
    if Word.of(serial.first_bytes(size)) is some(prefix) and @current.get(prefix) is some(key) {
      return key
    }
  }

  none
}

pub fn Catalog.route(self, key: RouteKey) -> Route {
  @versions.get(key) else panic("a published version is never removed")
}
