// The collision and the offer that a planner gets when there is no room.
import server/scenarios
import ./helpers/bodies { Line, StationJson, calle_72, corridor_json, heroes, marly, on_caracas }
import ./helpers/people { manager }
import ./helpers/servers { with_caracas }

with scenarios

test "a refusal shows the first collision that no bay avoids" {
  with_caracas(ann => {
    _ = ann.post("/routes", on_caracas.route("b1"))

    // Heroes has a second bay, so the trouble starts at Calle 72, on the second trip.
    reply = ann.post("/routes", on_caracas.route("b2", 310, from: "04:55"))
    expect reply.status() == 409 and reply.text_at("error") == "no_room"
    expect reply.json_at("collision")
      == `{"station":"calle-72","bay":"1","at":"05:02:10",`
        + `"trip":"05:00:10","other_route":"b1","other_trip":"05:00:00"}`
    expect ann.get("/routes/b2").status() == 404
  })
}

test "a trip past midnight is checked against the next day's service, whichever is booked first" {
  with_caracas(ann => {
    night = on_caracas.route("night", 600, "23:38", "23:59", max_shift: 0)
    dawn = on_caracas.stopping_at(["calle-72", "marly"])
      .route("dawn", 600, "00:00:40", "01:00", max_shift: 0)
    if each(true, false) {
      _ = ann.post("/routes", dawn)
      expect ann.post("/routes", night).json_at("collision")
        == `{"station":"calle-72","bay":"1","at":"00:00:00+1",`
          + `"trip":"23:58:00","other_route":"dawn","other_trip":"00:00:40+1"}`
    } else {
      _ = ann.post("/routes", night)
      expect ann.post("/routes", dawn).json_at("collision")
        == `{"station":"calle-72","bay":"1","at":"00:00:00",`
          + `"trip":"00:00:40","other_route":"night","other_trip":"23:58:00-1"}`
    }
  })
}

test "a trip that lasts for days is checked against the service of the day that it arrives" {
  with_caracas(ann => {
    a_day_apart = corridor_json([
      heroes,
      StationJson { ..calle_72, run_seconds: 86_400 },
      StationJson { ..marly, run_seconds: 86_400 },
    ])
    _ = manager().put("/corridors/long", a_day_apart)
    _ = ann.post("/routes", on_caracas.route("b1"))
    slow = Line { corridor: "long", stops: ["heroes", "marly"] }.route(
      "slow",
      600,
      "05:06",
      "05:07",
      max_shift: 0,
    )
    expect ann.post("/routes", slow).json_at("collision")
      == `{"station":"marly","bay":"1","at":"05:06:00+2",`
        + `"trip":"05:06:00","other_route":"b1","other_trip":"05:00:00+2"}`
  })
}

test "a route whose buses would queue behind each other is refused" {
  with_caracas(ann => {
    expect ann.post("/routes", on_caracas.route("b1", 39)).json_at("collision")
      == `{"station":"calle-72","bay":"1","at":"05:02:39",`
        + `"trip":"05:00:39","other_route":"b1","other_trip":"05:00:00"}`
  })
}

test "a refusal offers a nearby frequency, which can then be booked" {
  with_caracas(ann => {
    _ = ann.post("/routes", on_caracas.route("b1"))
    refusal = ann.post("/routes", on_caracas.route("b2", 420))
    expect refusal.status() == 409 and refusal.int_at("nearby.headway_seconds") == 400
    expect ann.post("/routes", on_caracas.route("b2", 400)).body == refusal.json_at("nearby")
  })
}

test "nearby means within half of the headway, and within ten minutes" {
  with_caracas(ann => {
    // Buses stop for 40 seconds at Calle 72.
    expect ann.post("/routes", on_caracas.route("b1", 27)).int_at("nearby.headway_seconds") == 40
    expect ann.post("/routes", on_caracas.route("b1", 26)).json_at("nearby") == "null"

    hour_long_stop = StationJson { ..calle_72, dwell_seconds: 3_600 }
    _ = manager().put("/corridors/caracas", corridor_json([heroes, hour_long_stop, marly]))
    expect ann.post("/routes", on_caracas.route("b1", 3_000)).int_at("nearby.headway_seconds")
      == 3_600
    expect ann.post("/routes", on_caracas.route("b1", 2_999)).json_at("nearby") == "null"
  })
}
