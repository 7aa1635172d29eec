import ./samples

// Returns what's wrong with the sample after one edit of its text.
fn complaint(before: Str, after: Str) -> Text {
  _ = json.decode_strict<List<Route>>(samples.routes_json.replace(before, after)) catch e {
    return "{e}"
  }

  ""
}

expect complaint("acme-router", "路由器") == ""
expect complaint("acme-router", "acme router").contains("no spaces")
expect complaint(`"version": 4`, `"version": 0`).contains("version")
expect complaint(`"name": "place"`, `"name": "pack"`).contains("one name to two steps")
expect complaint("reflash", "no-fault-found").contains("one name to two repairs")
expect complaint("reflash", "place").contains("one name to a step and a repair")
expect complaint(`["function-test"]`, `["function-tset"]`).contains("voids an unknown step")
expect complaint(`, "voids": []`, "").contains("voids")
expect complaint(`"name": "pack"`, `"name": "pack", "branch": "b"`).contains("in a branch")
expect complaint(`"max_oven_passes": 3`, `"max_oven_passes": 1`).contains("more oven passes")

// Adds this name to what the sample's oven steps void, and leaves its repairs alone.
fn complaint_if_ovens_void(name: Str) -> Text {
  list_start = "120,\n       \"voids\": ["
  complaint(list_start, "{list_start}\"{name}\", ")
}

test "an oven step may void only later steps that aren't oven steps" {
  for name in ["reflow-top", "reflow-bottom", "place", "reflash", "nothing"] {
    expect complaint_if_ovens_void(name).contains("a later step")
  }

  expect complaint_if_ovens_void("pack") == ""
  for voids in ["[]", `["function-test"]`] {
    expect complaint(`"ict"`, `"ict", "voids": ` + voids).contains("`voids` on a step")
  }
}

// The sample has 12 steps and repairs.
fn complaint_with_more_steps(count: Size) -> Text {
  more = List.filled_by(count, i => `{"station": "smt", "name": "` + "{i}" + `"},`).join("")
  complaint(`"steps": [`, `"steps": [` + more)
}

expect complaint_with_more_steps(188) == ""
expect complaint_with_more_steps(189).contains("more than 200")
