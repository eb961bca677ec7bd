// These tests are about the server as a whole, and src/scenes/ has a file for each subject. All of
// them run the real server on a simulated network, disk and clock.
import server/access_test { Customer }
import server/request_search
import server/scenarios { anonymous, as_user }
import ./scenes/helpers/bodies { a_to, caracas, on_c, on_caracas }
import ./scenes/helpers/people { change_password, manager, new_member, new_planner, rename }
import ./scenes/helpers/servers { with_server }

with scenarios

test "anyone may ask whether the server is up" {
  with_server(() => { expect anonymous().get("/healthz").status() == 200 })
}

// Everyone shares the corridors and routes, so a "customer" is a planner and a plain member.
fn set_up_customer(name: Str) -> Customer {
  marta = manager()
  password = "{name}-member password"

  // The password is changed back, so that the first change succeeds when it's replayed.
  changed = change_password(new_member("{name}-member"), password, "a new password")
  renewal =
    change_password(as_user("{name}-member").with_login(changed), "a new password", password)
  (owner, member) = (new_planner(name), as_user("{name}-member").with_login(renewal))
  _ = marta.put("/corridors/caracas", caracas())
  for path in ["/previews", "/routes"] {
    _ = owner.post(path, on_caracas.route(name.lower_ascii(), max_shift: 86_399))
  }

  _ = owner.post("/routes", on_caracas.route("{name.lower_ascii()}-2", 420, max_shift: 86_399))
  _ = marta.put("/corridors/c", a_to("b"))
  peaks = on_c.route_with_periods("{name.lower_ascii()}-3", [
    ("06:00", "09:00", 300),
    ("16:00", "19:00", 300),
  ])
  for path in ["/previews", "/routes"] { _ = owner.post(path, peaks) }
  for (bay, new_name) in [("x", "north"), ("north", "x")] { _ = rename(marta, bay, new_name) }
  _ = marta.put("/corridors/spare", caracas())
  _ = marta.delete("/corridors/spare")
  _ = marta.delete("/planners/{name}-member")
  _ = marta.get("/planners")
  Customer {
    people: [owner, member],
    staff: [marta],
    staff_only: ["PUT DELETE /corridors/:name", "/corridors/:name/rename-bay", "/planners/*"],
    refused: [(member, "POST DELETE /routes/*"), (member, "/previews")],
  }
}

test "each HTTP route refuses those who may not use it" {
  set_time_limit(5m)
  access_test.run(with_server, set_up_customer, [:shared("/*")])
}

// This sends generated requests, and fails if one breaks a rule in state.stet, panics or gets
// a 500.
test "no sequence of requests breaks a rule" (seed: request_search.Seed) {
  request_search.run(with_server, seed, set_up_customer)
}
