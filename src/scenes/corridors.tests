// Saving, reading and removing corridors.
import tasks
import server/scenarios { anonymous, kill, start }
import ./helpers/bodies { StationJson, calle_72, caracas, corridor_json, heroes, marly, on_caracas }
import ./helpers/people { manager, new_member }
import ./helpers/servers { with_caracas, with_server }

with scenarios

test "only a manager saves a corridor" {
  with_server(() => {
    expect anonymous().put("/corridors/caracas", caracas()).status() == 401
    expect new_member("ann").put("/corridors/caracas", caracas()).status() == 403
    expect manager().put("/corridors/caracas", caracas()).status() == 201
    expect manager().put("/corridors/caracas", caracas()).status() == 200
  })
}

test "a corridor that makes no sense is refused" {
  with_server(() => {
    marta = manager()
    for (stations, field) in [
      ([heroes, calle_72, StationJson { ..marly, name: "heroes" }], "stations"),
      ([heroes, calle_72, StationJson { ..marly, name: "Marly" }], "stations[2].name"),
      ([StationJson { ..heroes, bays: ["1", "1"] }, calle_72, marly], "stations[0].bays"),
      ([StationJson { ..heroes, bays: [] }, calle_72, marly], "stations[0].bays"),
      ([StationJson { ..heroes, run_seconds: 5 }, calle_72, marly], "stations"),
      ([heroes, StationJson { ..calle_72, run_seconds: 0 }, marly], "stations"),
      ([heroes, StationJson { ..calle_72, dwell_seconds: 0 }, marly], "stations[1].dwell_seconds"),
    ] {
      reply = marta.put("/corridors/caracas", corridor_json(stations))
      expect reply.status() == 400 and reply.text_at("field") == field
    }
  })
}

test "any member reads the corridors, even after a crash" {
  with_server(() => {
    for name in ["suba", "caracas"] { _ = manager().put("/corridors/{name}", caracas()) }
    ann = new_member("ann")
    kill()
    start([])
    expect ann.get("/corridors/caracas").body == caracas()
    expect ann.get("/corridors/americas").status() == 404
    expect anonymous().get("/corridors/caracas").status() == 401

    first_page = ann.get("/corridors?limit=1")
    expect first_page.json_at("corridors") == `["caracas"]`
    expect ann.get("/corridors?from={first_page.text_at("next")}").body
      == `{"corridors":["suba"],"next":null}`
  })
}

test "a corridor only changes in ways that leave its timetables as they are" {
  with_caracas(ann => {
    marta = manager()
    _ = ann.post("/routes", on_caracas.route("local"))
    _ = ann.post("/routes", on_caracas.stopping_at(["heroes", "marly"]).route("express"))
    for (stations, stranded) in [
      ([StationJson { ..heroes, bays: ["1"] }, calle_72, marly], `["express"]`),
      ([heroes, StationJson { ..calle_72, dwell_seconds: 41 }, marly], `["local"]`),
      ([heroes, calle_72, StationJson { ..marly, run_seconds: 199 }], `["express","local"]`),
    ] {
      reply = marta.put("/corridors/caracas", corridor_json(stations))
      expect reply.status() == 409 and reply.json_at("routes") == stranded
    }

    expect marta.delete("/corridors/caracas").text_at("error") == "in_use"
    expect ann.get("/corridors/caracas").body == caracas()
    more_bays = corridor_json([
      heroes,
      StationJson { ..calle_72, bays: ["0", "1"] },
      StationJson { ..marly, bays: ["0", "1"] },
    ])
    expect marta.put("/corridors/caracas", more_bays).status() == 200

    for name in ["local", "express"] { _ = ann.delete("/routes/{name}") }
    expect ann.delete("/corridors/caracas").status() == 403
    expect marta.delete("/corridors/caracas").status() == 204
    expect marta.delete("/corridors/caracas").status() == 404
  })
}

test "if a corridor changes as a route is booked, the route has its new times or stops the change" {
  with_caracas(ann => {
    marta = manager()
    slower = corridor_json([heroes, StationJson { ..calle_72, run_seconds: 180 }, marly])
    replies = simulate(only: [], () => tasks.map_index(2, i => {
      if i == 0 {
        ann.post("/routes", on_caracas.route("b1"))
      } else {
        marta.put("/corridors/caracas", slower)
      }
    }))

    outcome = (replies[1].status(), replies[0].text_at("stops.1.first.arrives"))
    expect outcome == (200, "05:03:00") or outcome == (409, "05:02:00")
  })
}
