// Takes the routes from the operator's file into the saved catalog.
import settings
import server/rules
import ./catalog { PublishError }
import ./route { Route }
import ./state { database }

// allow(mass-assignment): the operator writes every field of a route.
pub fn read(file: Path) -> List<Route> { settings.json_file<List<Route>>(file) }

// Publishes all of the routes, or none of them.
pub fn publish(routes: [Route]) {
  database.change(
    rules.no_caller(),
    (state, _) => state.catalog.publish(routes),
  ) catch PublishError(e) {
    fail settings.invalid("--routes", e.text())
  }
}
