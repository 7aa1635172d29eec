// The route that most tests use, which is also README.md's example.
import json
import ./route { Route }

pub const routes_json: Str = embed "../routes.json"

pub fn router() -> Route {
  routes = json.try_decode<List<Route>>(routes_json) else panic("the sample is valid")
  routes[0]
}
