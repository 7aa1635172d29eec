// Takes the routes from the operator's file into the saved catalog.
import settings
import server/rules
import ./catalog { PublishError }
import ./route { Route }
import ./state { database }

// allow(mass-assignment): the operator writes every field of a route.
pub fn read(file: Path) -> List<Route> { settings.json_file<List<Route>>(file) }

// Publishes all of the routes, or none of them.
pub fn publish(routes: [Route]) {
  database.change(
    rules.no_caller(),
    (state, _) => state.catalog.publish(routes),
  ) catch PublishError(e) {
    fail settings.invalid("--routes", e.text())
  }
}

// Publishes the file whenever it changes, until it's canceled. A bad file is logged and ignored.
pub fn follow(file: Path) {
  // Publishing is part of the read, so that a failure to save is retried too.
  settings.on_reload([file], 5s, _ => publish(read(file)), _ => {})
}
