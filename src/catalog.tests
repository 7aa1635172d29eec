import ./samples

fn variant(name: Word, version: route.Version, serial_prefix: Word) -> Route {
  Route { ..samples.router(), name, version, serial_prefix }
}

test "a new board gets the route with the longest prefix of its serial number" {
  var catalog = Catalog()
  catalog.publish([variant("short", 1, "A"), variant("long", 1, "AB"), variant("han", 1, "深")])
  expect catalog.route_for_new_board("AB")?.name == "long"
  expect catalog.route_for_new_board("AB7")?.name == "long"
  expect catalog.route_for_new_board("AC7")?.name == "short"
  expect catalog.route_for_new_board("深圳7")?.name == "han"
  expect catalog.route_for_new_board("BA7") is none
}

test "a route that leaves the file takes no new boards, but is kept, and may come back" {
  var catalog = Catalog()
  first = variant("a", 1, "A")
  catalog.publish([first])
  catalog.publish([variant("a", 2, "B")])
  expect catalog.route_for_new_board("A1") is none
  expect catalog.route(first.key()) == first

  catalog.publish([first])
  expect catalog.route_for_new_board("A1") == first.key()
}

test "a version can't change, and two routes can't share a prefix" {
  var catalog = Catalog()
  catalog.publish([variant("a", 1, "A")])
  expect catalog.publish([variant("a", 1, "B")]) fails :changed(_)
  expect catalog.publish([variant("b", 1, "B"), variant("c", 1, "B")]) fails :shared_prefix("B")
}
