// Renaming a bay. What becomes of its old name is in retired_names.tests.
import tasks
import server/scenarios { anonymous, kill, start }
import ./helpers/bodies { Line, a_to, on_c, rename_json }
import ./helpers/people { new_planner, rename, with_key }
import ./helpers/replies { of_periods, shift_and_bays }
import ./helpers/servers { with_route_one }

with scenarios

const on_branch = Line { ..on_c, corridor: "branch" }
const x_and_y: List<Text> = ["x", "y"]

// A reply's body, as it should be once x at a is called north.
fn with_north(body: Str) -> Text {
  body.replace(`"station":"a","bay":"x"`, `"station":"a","bay":"north"`)
}

test "a renamed bay keeps its place and its routes, even after a crash" {
  with_route_one(x_and_y, (marta, ann) => {
    booked = ann.get("/routes/one").body
    reply = rename(marta)
    expect reply.status() == 200 and reply.body == a_to("b", ["north", "y"], x_and_y)
    for _ in 0..2 {
      expect ann.get("/corridors/c").body == reply.body
      one = ann.get("/routes/one")
      expect shift_and_bays(one) == "0 north x" and one.int_at("trip_count") == 216
      expect one.body == with_north(booked)
      expect ann.get("/routes/one/trips?from=215").json_at("trips.0.stops.0")
        == `{"station":"a","bay":"north","arrives":"22:54:30","departs":"22:55:00"}`
      kill()
      start([])
    }
  })
}

test "later bookings, previews and collisions show a bay's new name" {
  with_route_one(x_and_y, (marta, ann) => {
    _ = rename(marta)
    expect shift_and_bays(ann.post("/routes", on_c.route("two"))) == "0 y y"
    expect shift_and_bays(ann.post("/previews", on_c.route("three"))) == "30 north x"
    refused = ann.post("/previews", on_c.route("three", max_shift: 0))
    expect refused.status() == 409
    expect refused.json_at("collision")
      == `{"station":"a","bay":"north","at":"04:59:30",`
        + `"trip":"05:00:00","other_route":"one","other_trip":"05:00:00"}`
  })
}

test "a rename leaves a route its shift, its periods and its planner" {
  with_route_one(x_and_y, (marta, ann) => {
    two = ann.post("/routes", on_c.route("two"))
    booked = ann.post("/routes", on_c.route_with_periods("peak", [
      ("06:00", "09:00", 300),
      ("16:00", "19:00", 600),
    ]))
    expect shift_and_bays(booked) == "30 x x"
    _ = rename(marta)

    peak = ann.get("/routes/peak")
    expect shift_and_bays(peak) == "30 north x" and of_periods(peak, "trip_count") == [36, 18]
    expect ann.get("/routes/peak/trips?from=36").json_at("trips.0.stops.0")
      == `{"station":"a","bay":"north","arrives":"16:00:00","departs":"16:00:30"}`
    expect ann.get("/routes/two").body == two.body
    expect new_planner("bob").delete("/routes/peak").status() == 403
    expect ann.delete("/routes/peak").status() == 204
  })
}

test "two bays can swap names, since a rename may bring back a retired one" {
  with_route_one(x_and_y, (marta, ann) => {
    _ = ann.post("/routes", on_c.route("two"))
    for (bay, new_name) in [("x", "spare"), ("y", "x"), ("spare", "y")] {
      expect rename(marta, bay, new_name).status() == 200
    }

    expect ann.get("/corridors/c").body == a_to("b", ["y", "x"], x_and_y)
    expect shift_and_bays(ann.get("/routes/one")) == "0 y x"
    expect shift_and_bays(ann.get("/routes/two")) == "0 x y"
  })
}

test "a rename that's refused changes nothing" {
  with_route_one(x_and_y, (marta, ann) => {
    before = (ann.get("/corridors/c").body, ann.get("/routes/one").body)
    expect marta.post("/corridors/nowhere/rename-bay", rename_json()).status() == 404
    for (body, field) in [
      (rename_json(station: "d"), "station"),
      (rename_json(bay: "z"), "bay"),
      (rename_json(new_name: "y"), "new_name"),
      (rename_json(new_name: "x"), "new_name"),
      (rename_json(new_name: "North"), "new_name"),
    ] {
      reply = marta.post("/corridors/c/rename-bay", body)
      expect reply.status() == 400 and reply.text_at("field") == field
    }

    expect rename(ann).status() == 403 and rename(anonymous()).status() == 401
    expect (ann.get("/corridors/c").body, ann.get("/routes/one").body) == before
  })
}

test "saving a corridor doesn't rename a bay that's in use" {
  with_route_one(x_and_y, (marta, _) => {
    renamed = rename(marta)
    undone = marta.put("/corridors/c", a_to("b", x_and_y, x_and_y))
    expect undone.status() == 409 and undone.text_at("error") == "in_use"
    expect undone.json_at("routes") == `["one"]`
    expect marta.put("/corridors/c", renamed.body).status() == 200
  })
}

test "a bay that corridors share is still one bay after a rename" {
  with_route_one(x_and_y, (marta, ann) => {
    _ = marta.put("/corridors/branch", a_to("b", ["x"], x_and_y))
    _ = marta.put("/corridors/back", a_to("b", ["south"], x_and_y))
    expect shift_and_bays(ann.post("/routes", on_branch.route("two"))) == "30 x x"
    expect rename(marta, new_name: "south").text_at("field") == "new_name"
    expect rename(marta, bay: "south").text_at("field") == "bay"

    expect rename(marta).status() == 200
    expect ann.get("/corridors/branch").body == a_to("b", ["north"], x_and_y)
    expect shift_and_bays(ann.get("/routes/two")) == "30 north x"
    expect shift_and_bays(ann.post("/routes", on_branch.route("three"))) == "60 north x"
  })
}

test "whatever fails, a rename happens whole or not at all, and a retry finishes it" {
  with_route_one(x_and_y, (marta, ann) => {
    _ = marta.put("/corridors/branch", a_to("b", ["x"], x_and_y))
    _ = ann.post("/routes", on_branch.route("two"))
    paths = ["/corridors/c", "/corridors/branch", "/routes"]
    before = paths.map(path => ann.get(path).body)
    renamed = [
      a_to("b", ["north", "y"], x_and_y),
      a_to("b", ["north"], x_and_y),
      with_north(before[2]),
    ]

    reply = simulate(() => rename(with_key(marta, "k1")))
    after = paths.map(path => ann.get(path).body)
    expect after == renamed or after == before and reply.end is not :status(200)
    expect marta.put("/corridors/d", a_to("e")).status() == if after == renamed { 409 } else { 201 }

    expect rename(with_key(marta, "k1")).body == renamed[0]
    expect paths.map(path => ann.get(path).body) == renamed
  })
}

test "a route that's booked during a rename ends up with the new name, in a slot of its own" {
  with_route_one(x_and_y, (marta, ann) => {
    _ = marta.put("/corridors/branch", a_to("b", ["x"], x_and_y))
    (renamed, booked) = simulate(
      only: [],
      () => tasks.all(() => rename(marta), () => ann.post("/routes", on_branch.route("two"))),
    )

    expect (renamed.status(), booked.status()) == (200, 201)
    two = ann.get("/routes/two")
    expect shift_and_bays(two) == "30 north x" and two.body == with_north(booked.body)
  })
}

test "of two bays that are given one name at the same time, just one gets it" {
  with_route_one(x_and_y, (marta, ann) => {
    _ = ann.post("/routes", on_c.route("two"))
    bays = ["x", "y"]
    replies = simulate(only: [], () => tasks.map_index(2, i => rename(marta, bays[i])))
    expect replies.map(reply => reply.status()).sorted() == [200, 400]
    for i, route in ["one", "two"] {
      expect ann.get("/routes/{route}").text_at("stops.0.bay")
        == if replies[i].status() == 200 { "north" } else { bays[i] }
    }
  })
}
