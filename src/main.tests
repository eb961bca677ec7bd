// These tests run the real server on a simulated network, disk and clock.
import tasks
import server/access_test { Customer }
import server/request_search
import server/scenarios { TestClient, as_user, kill, start }
import ./scenes/helpers/bodies {
  Line, StationJson, a_to, calle_72, caracas, corridor_json, heroes, marly, on_c, on_caracas, on_d,
}
import ./scenes/helpers/people {
  change_password, manager, new_member, new_planner, rename, with_key,
}
import ./scenes/helpers/replies { of_periods, shift_and_trips }
import ./scenes/helpers/servers { with_a_to_b, with_caracas, with_route_one, with_server }

with scenarios

test "a planner gets a timetable, which survives a crash" {
  with_caracas(ann => {
    reply = ann.post("/routes", on_caracas.stopping_at(["heroes", "marly"]).route("b1"))
    expect reply.status() == 201
    expect reply.body
      == `{"name":"b1","corridor":"caracas","from":"05:00:00","until":"23:00:00",`
        + `"headway_seconds":300,"shift_seconds":0,"trip_count":216,"periods":[`
        + `{"from":"05:00:00","until":"23:00:00","headway_seconds":300,"trip_count":216}],"stops":[`
        + `{"station":"heroes","bay":"1","first":{"arrives":"04:59:30","departs":"05:00:00"},`
        + `"last":{"arrives":"22:54:30","departs":"22:55:00"}},`
        + `{"station":"marly","bay":"1","first":{"arrives":"05:05:20","departs":"05:05:40"},`
        + `"last":{"arrives":"23:00:20","departs":"23:00:40"}}]}`

    kill()
    start([])
    expect ann.get("/routes/b1").body == reply.body
    expect ann.post("/routes", on_caracas.route("b1")).text_at("error") == "name_taken"
  })
}

test "a taken name, and a change to a manager's role, are each refused with a sentence" {
  with_caracas(ann => {
    _ = ann.post("/routes", on_caracas.route("b1"))
    taken = ann.post("/routes", on_caracas.route("b1"))
    expect taken.status() == 409 and taken.text_at("error") == "name_taken"
    expect taken.text_at("message") == "A route with this name is already booked."

    outranked = manager().call(each("PUT", "DELETE"), "/planners/marta", "")
    expect outranked.status() == 403 and outranked.text_at("error") == "outranked"
    expect outranked.text_at("message")
      == "A manager can't be made a planner or a plain member this way."
  })
}

test "a second route takes a free bay, or else is shifted until it's clear" {
  with_caracas(ann => {
    _ = ann.post("/routes", on_caracas.route("b1"))
    express = ann.post("/routes", on_caracas.stopping_at(["heroes", "marly"]).route("b2"))
    expect express.int_at("shift_seconds") == 0 and express.text_at("stops.0.bay") == "2"
    expect ann.post("/routes", on_caracas.route("b3", 600, max_shift: 39)).status() == 409
    expect ann.post("/routes", on_caracas.route("b3", 600)).int_at("shift_seconds") == 40
  })
}

test "with no greatest shift given, a route may be put back to the last second of a day" {
  with_caracas(ann => {
    brief_stops = corridor_json([
      heroes,
      StationJson { ..calle_72, dwell_seconds: 1 },
      StationJson { ..marly, dwell_seconds: 1 },
    ])
    _ = manager().put("/corridors/caracas", brief_stops)
    line = on_caracas.stopping_at(["calle-72", "marly"])
    _ = ann.post("/routes", line.route("b1", 1, "00:00", "23:59:59"))
    expect ann.post("/routes", line.route("b2", 86_400, "00:00", "00:00", max_shift: 86_398))
        .status()
      == 409
    for (path, max_shift) in [("/previews", some(86_399)), ("/routes", none)] {
      reply = ann.post(path, line.route("b2", 86_400, "00:00", "00:00", max_shift))
      expect reply.int_at("shift_seconds") == 86_399
    }
  })
}

test "a route is put back by less than one headway, even if its greatest shift is more" {
  with_caracas(ann => {
    // This fills Calle 72 until 05:10, so a shift of two headways would be clear of it.
    _ = ann.post("/routes", on_caracas.route("early", 40, "04:00", "05:10"))
    expect ann.post("/routes", on_caracas.route("b1", 300, max_shift: 900)).text_at("error")
      == "no_room"
    expect ann.post("/routes", on_caracas.route("b1", 300, from: "05:10")).int_at("shift_seconds")
      == 0
  })
}

test "an all-day route's odd gap is shorter than its headway, or longer if a shift costs it a trip" {
  with_caracas(ann => {
    all_day = on_caracas.route("b1", 420, "00:00", "00:00")
    unshifted = ann.post("/previews", all_day)
    expect unshifted.text_at("stops.0.last.departs") == "23:55:00"
    expect unshifted.text_at("stops.0.first.departs") == "00:00:00"

    _ = ann.post("/routes", on_caracas.route("night", 40, "00:00", "00:05"))
    shifted = ann.post("/routes", all_day)
    expect shifted.text_at("stops.0.last.departs") == "23:53:20"
    expect shifted.text_at("stops.0.first.departs") == "00:05:20"
  })
}

test "corridors that list the same bay share it" {
  with_caracas(ann => {
    polo = StationJson { ..heroes, name: "polo" }
    _ = manager().put("/corridors/branch", corridor_json([polo, calle_72, marly]))
    _ = ann.post("/routes", on_caracas.route("b1"))
    reply =
      ann.post("/routes", Line { corridor: "branch", stops: ["polo", "calle-72"] }.route("c1"))
    expect reply.int_at("shift_seconds") == 40
  })
}

test "only a planner books, and only what makes sense" {
  with_caracas(ann => {
    expect new_member("bo").post("/routes", on_caracas.route("b1")).status() == 403
    for (body, field) in [
      (on_caracas.route("B 1"), "name"),
      (Line { ..on_caracas, corridor: "suba" }.route("b1"), "corridor"),
      (on_caracas.stopping_at(["heroes"]).route("b1"), "stops"),
      (on_caracas.stopping_at(["marly", "heroes"]).route("b1"), "stops[1]"),
      (on_caracas.route("b1", 0), "headway_seconds"),
      (on_caracas.route("b1", from: "25:00"), "from"),
      (on_caracas.route("b1", until: "23:00:00.5"), "until"),
      (on_caracas.route("b1", from: "24:00"), "from"),
      (on_caracas.route("b1", until: "24:01"), "until"),
      (on_caracas.route("b1", until: "24:00:01"), "until"),
      (on_caracas.route("b1", until: "24:00:00.5"), "until"),
      (on_caracas.route("b1", max_shift: -1), "max_shift_seconds"),
    ] {
      reply = ann.post("/routes", body)
      expect reply.status() == 400 and reply.text_at("field") == field
    }
  })
}

// There's room for two of these routes, 40 seconds apart.
test "planners who book at the same time get different slots, or are refused" {
  with_caracas(ann => {
    planners = [ann, new_planner("bo"), new_planner("cy")]
    replies = simulate(only: [], () => {
      tasks.map_index(3, i => planners[i].post("/routes", on_caracas.route("b{i}", 100)))
    })

    expect replies.map(reply => reply.status()).sorted() == [201, 201, 409]
    booked = replies.filter(reply => reply.status() == 201)
    expect booked.map(reply => reply.int_at("shift_seconds")).sorted() == [0, 40]
  })
}

test "of planners who ask for one name at the same time, just one gets it" {
  with_caracas(ann => {
    planners = [ann, new_planner("bo")]
    replies = simulate(only: [], () => {
      tasks.map_index(2, i => planners[i].post("/routes", on_caracas.route("b1", 300 + 300 * i)))
    })

    [won, lost] = replies.sorted_by(reply => reply.status()) else panic("there are two replies")
    expect won.status() == 201 and lost.text_at("error") == "name_taken"
    expect ann.get("/routes/b1").body == won.body
  })
}

test "hours that end at 24:00 are the same as those that end at 00:00" {
  with_a_to_b((_, ann) => {
    until = each("24:00", "24:00:00")
    expected = ann.post("/previews", on_c.route("h13", until: "00:00")).body
    expect ann.post("/previews", on_c.route("h13", until: until)).body == expected

    all_day = on_c.route("h13", from: "00:00", until: until)
    expect ann.post("/previews", all_day).int_at("trip_count") == 288

    reply = ann.post("/routes", on_c.route("h13", until: until))
    expect reply.status() == 201 and reply.body == expected
    expect reply.text_at("until") == "00:00:00" and reply.int_at("trip_count") == 228
    expect reply.text_at("stops.0.last.departs") == "23:55:00"
  })
}

fn day_route() -> Text {
  on_c.route_with_periods("day", [
    ("05:00", "09:00", 240),
    ("09:00", "16:00", 600),
    ("16:00", "20:00", 240),
    ("20:00", "24:00", 720),
  ])
}

fn departure(client: TestClient, route: Str, trip: Int) -> Text {
  reply = client.get("/routes/{route}/trips?from={trip}&limit=1")
  expect reply.int_at("trips.0.number") == trip
  reply.text_at("trips.0.stops.0.departs")
}

test "a route runs at several frequencies, survives a crash, and is canceled as one" {
  with_a_to_b((_, ann) => {
    reply = ann.post("/routes", day_route())
    expect reply.status() == 201 and reply.int_at("shift_seconds") == 0
    expect reply.json_at("headway_seconds") == "null" and reply.int_at("trip_count") == 182
    expect (reply.text_at("from"), reply.text_at("until")) == ("05:00:00", "00:00:00")
    expect of_periods(reply, "trip_count") == [60, 42, 60, 20]
    for _ in 0..2 {
      expect ann.get("/routes").json_at("routes") == "[{reply.body}]"
      expect [59, 60, 181].map(it => departure(ann, "day", it))
        == ["08:56:00", "09:00:00", "23:48:00"]
      kill()
      start([])
    }

    expect ann.delete("/routes/day").status() == 204
    expect ann.post("/routes", day_route()).body == reply.body
  })
}

test "a clash in one period shifts the whole route, or changes its bay all day" {
  with_a_to_b((marta, ann) => {
    bays: List<Text> = each(["x"], ["x", "y"])
    (shift, bay, first) = if bays.size == 1 { (30, "x", "05:00:30") } else { (0, "y", "05:00:00") }
    _ = marta.put("/corridors/c", a_to("b", bays, bays))
    noon = ann.post("/routes", on_c.route("noon", 600, "12:00", "13:00"))
    expect noon.int_at("headway_seconds") == 600 and of_periods(noon, "trip_count") == [6]

    reply = ann.post("/routes", day_route())
    expect reply.int_at("shift_seconds") == shift and departure(ann, "day", 0) == first
    trips = ann.get("/routes/day/trips?limit=1")
    for stop in 0..2 {
      expect reply.text_at("stops.{stop}.bay") == bay
        and trips.text_at("trips.0.stops.{stop}.bay") == bay
    }
  })
}

test "no trip starts in a break, so another route may use it" {
  with_a_to_b((_, ann) => {
    peak = ann.post("/routes", on_c.route_with_periods("peak", [
      ("06:00", "09:00", 300),
      ("16:00", "19:00", 300),
    ]))
    expect peak.int_at("trip_count") == 72 and departure(ann, "peak", 36) == "16:00:00"
    expect ann.post("/routes", on_c.route_with_periods("mid", [("09:00", "16:00", 300)]))
        .int_at("shift_seconds")
      == 0
  })
}

test "a period after midnight is checked against the next day's service" {
  with_a_to_b((_, ann) => {
    _ = ann.post("/routes", on_c.route_with_periods("early", [("02:00", "02:01", 600)]))
    reply = ann.post(
      "/routes",
      on_c.route_with_periods(
        "night",
        [("22:00", "01:00", 600), ("01:00", "04:00", 1_800)],
        max_shift: 0,
      ),
    )
    expect reply.status() == 409 and ann.get("/routes/night").status() == 404
    expect reply.json_at("collision")
      == `{"station":"a","bay":"x","at":"01:59:30+1",`
        + `"trip":"02:00:00+1","other_route":"early","other_trip":"02:00:00+1"}`
    expect of_periods(reply, "headway_seconds", "nearby.periods") == [600, 1_815]
    expect reply.int_at("nearby.trip_count") == 24
    expect reply.text_at("nearby.periods.1.from") == "01:00:00"
    expect reply.text_at("nearby.stops.0.last.departs") == "03:31:15+1"
  })
}

test "a route's own buses are kept apart where its periods meet" {
  with_a_to_b((_, ann) => {
    periods = [("05:00", "05:10:10", 300), ("05:10:10", "06:00", 600)]
    shifted = ann.post("/previews", on_c.route_with_periods("own", periods))
    expect shifted.int_at("shift_seconds") == 10 and of_periods(shifted, "trip_count") == [2, 5]

    refused = ann.post("/previews", on_c.route_with_periods("own", periods, max_shift: 0))
    expect refused.status() == 409
    expect refused.json_at("collision")
      == `{"station":"a","bay":"x","at":"05:09:40",`
        + `"trip":"05:10:10","other_route":"own","other_trip":"05:10:00"}`
    expect of_periods(refused, "headway_seconds", "nearby.periods") == [305, 600]
  })
}

test "an offer may change a period that has no clash, so as to allow a longer shift" {
  with_a_to_b((_, ann) => {
    _ = ann.post("/routes", on_c.route_with_periods("pair", [("12:00", "12:01", 30)]))
    reply = ann.post("/routes", on_c.route_with_periods("r", [
      ("05:00", "06:00", 60),
      ("12:00", "13:00", 600),
    ]))
    expect reply.status() == 409 and reply.text_at("collision.station") == "a"
    expect reply.text_at("collision.at") == "11:59:30"
      and reply.int_at("nearby.shift_seconds") == 60
    expect of_periods(reply, "headway_seconds", "nearby.periods") == [61, 600]
    expect of_periods(reply, "trip_count", "nearby.periods") == [59, 6]
  })
}

// A route on c, with these fields beside its name and its stops.
fn route_with(fields: [Str]) -> Text {
  `{"name":"r","corridor":"c","stops":["a","b"],` + fields.join(",") + "}"
}

test "a route has 1 to 12 periods within 24 hours, or else the three fields of its only one" {
  with_a_to_b((_, ann) => {
    hours = List.filled_by(13, hour => ("{hour.zero_pad(2)}:00", "{hour.zero_pad(2)}:30"))
    hourly = hours.map(it => (it.0[..], it.1[..], 600))
    periods = `"periods":[{"from":"05:00","until":"09:00","headway_seconds":300}]`
    counted = `"periods":[{"from":"05:00","until":"09:00","headway_seconds":300,"trip_count":48}]`
    (headway, from, until) = (`"headway_seconds":300`, `"from":"05:00"`, `"until":"09:00"`)
    for (body, field) in [
      (on_c.route_with_periods("r", [("05:00", "20:00", 300), ("20:00", "05:01", 600)]), "periods"),
      (on_c.route_with_periods("r", [("05:00", "09:00", 300), ("08:00", "10:00", 300)]), "periods"),
      (on_c.route_with_periods("r", [("05:00", "05:00", 300), ("05:00", "06:00", 300)]), "periods"),
      (on_c.route_with_periods("r", []), "periods"),
      (on_c.route_with_periods("r", hourly), "periods"),
      (route_with([periods, headway]), "periods"),
      (route_with([periods, from]), "periods"),
      (route_with([periods, until]), "periods"),
      (route_with([periods, `"headway_seconds":null`]), "headway_seconds"),
      (
        on_c.route_with_periods("r", [("05:00", "09:00", 300), ("24:00", "01:00", 300)]),
        "periods[1].from",
      ),
      (on_c.route_with_periods("r", [("05:00", "09:00", 0)]), "periods[0].headway_seconds"),
      (route_with([counted]), "periods[0].trip_count"),
      (route_with([from, until]), "headway_seconds"),
      (route_with([headway, until]), "from"),
      (route_with([headway, from]), "until"),
    ] {
      for path in ["/routes", "/previews"] {
        reply = ann.post(path, body)
        expect reply.status() == 400 and reply.text_at("field") == field
      }
    }

    expect ann.post("/previews", on_c.route_with_periods("r", hourly[..12])).int_at("trip_count")
      == 36
    whole_day = ann.post("/routes", on_c.route_with_periods("r", [
      ("05:00", "20:00", 300),
      ("20:00", "05:00", 600),
    ]))
    expect whole_day.status() == 201 and whole_day.int_at("trip_count") == 234
  })
}

test "from, until and headway_seconds mean a list of one period" {
  with_a_to_b((_, ann) => {
    expect ann.post("/previews", on_c.route_with_periods("h13", [("05:00", "23:00", 300)])).body
      == ann.post("/previews", on_c.route("h13")).body
  })
}

test "whatever fails, a cancellation that was confirmed stands, and other routes are untouched" {
  with_caracas(ann => {
    canceled = with_key(ann, "k0").post("/routes", on_caracas.route("b0", 100))
    kept = with_key(ann, "k1").post("/routes", on_caracas.route("b1", 100))
    reply = simulate(() => ann.delete("/routes/b0"))
    left = ann.get("/routes/b0")
    if left.status() != 404 {
      expect reply.end is not :status(204) and left.body == canceled.body
    }

    expect ann.get("/routes/b1").body == kept.body
  })
}

test "a refusal shows the first collision that no bay avoids" {
  with_caracas(ann => {
    _ = ann.post("/routes", on_caracas.route("b1"))

    // Heroes has a second bay, so the trouble starts at Calle 72, on the second trip.
    reply = ann.post("/routes", on_caracas.route("b2", 310, from: "04:55"))
    expect reply.status() == 409 and reply.text_at("error") == "no_room"
    expect reply.json_at("collision")
      == `{"station":"calle-72","bay":"1","at":"05:02:10",`
        + `"trip":"05:00:10","other_route":"b1","other_trip":"05:00:00"}`
    expect ann.get("/routes/b2").status() == 404
  })
}

test "a trip past midnight is checked against the next day's service, whichever is booked first" {
  with_caracas(ann => {
    night = on_caracas.route("night", 600, "23:38", "23:59", max_shift: 0)
    dawn = on_caracas.stopping_at(["calle-72", "marly"])
      .route("dawn", 600, "00:00:40", "01:00", max_shift: 0)
    if each(true, false) {
      _ = ann.post("/routes", dawn)
      expect ann.post("/routes", night).json_at("collision")
        == `{"station":"calle-72","bay":"1","at":"00:00:00+1",`
          + `"trip":"23:58:00","other_route":"dawn","other_trip":"00:00:40+1"}`
    } else {
      _ = ann.post("/routes", night)
      expect ann.post("/routes", dawn).json_at("collision")
        == `{"station":"calle-72","bay":"1","at":"00:00:00",`
          + `"trip":"00:00:40","other_route":"night","other_trip":"23:58:00-1"}`
    }
  })
}

test "a trip that lasts for days is checked against the service of the day that it arrives" {
  with_caracas(ann => {
    a_day_apart = corridor_json([
      heroes,
      StationJson { ..calle_72, run_seconds: 86_400 },
      StationJson { ..marly, run_seconds: 86_400 },
    ])
    _ = manager().put("/corridors/long", a_day_apart)
    _ = ann.post("/routes", on_caracas.route("b1"))
    slow = Line { corridor: "long", stops: ["heroes", "marly"] }.route(
      "slow",
      600,
      "05:06",
      "05:07",
      max_shift: 0,
    )
    expect ann.post("/routes", slow).json_at("collision")
      == `{"station":"marly","bay":"1","at":"05:06:00+2",`
        + `"trip":"05:06:00","other_route":"b1","other_trip":"05:00:00+2"}`
  })
}

test "a route whose buses would queue behind each other is refused" {
  with_caracas(ann => {
    expect ann.post("/routes", on_caracas.route("b1", 39)).json_at("collision")
      == `{"station":"calle-72","bay":"1","at":"05:02:39",`
        + `"trip":"05:00:39","other_route":"b1","other_trip":"05:00:00"}`
  })
}

test "a refusal offers a nearby frequency, which can then be booked" {
  with_caracas(ann => {
    _ = ann.post("/routes", on_caracas.route("b1"))
    refusal = ann.post("/routes", on_caracas.route("b2", 420))
    expect refusal.status() == 409 and refusal.int_at("nearby.headway_seconds") == 400
    expect ann.post("/routes", on_caracas.route("b2", 400)).body == refusal.json_at("nearby")
  })
}

test "nearby means within half of the headway, and within ten minutes" {
  with_caracas(ann => {
    // Buses stop for 40 seconds at Calle 72.
    expect ann.post("/routes", on_caracas.route("b1", 27)).int_at("nearby.headway_seconds") == 40
    expect ann.post("/routes", on_caracas.route("b1", 26)).json_at("nearby") == "null"

    hour_long_stop = StationJson { ..calle_72, dwell_seconds: 3_600 }
    _ = manager().put("/corridors/caracas", corridor_json([heroes, hour_long_stop, marly]))
    expect ann.post("/routes", on_caracas.route("b1", 3_000)).int_at("nearby.headway_seconds")
      == 3_600
    expect ann.post("/routes", on_caracas.route("b1", 2_999)).json_at("nearby") == "null"
  })
}

test "a preview answers as a booking would, and books nothing" {
  with_caracas(ann => {
    _ = ann.post("/routes", on_caracas.route("b1"))
    (fitting, clashing) = (on_caracas.route("b2"), on_caracas.route("b3", 420))
    expect new_member("bo").post("/previews", fitting).status() == 403
    expect ann.post("/previews", clashing).body == ann.post("/routes", clashing).body

    preview = ann.post("/previews", fitting)
    expect preview.status() == 200 and ann.get("/routes").int_at("routes.size") == 1
    expect ann.post("/routes", fitting).body == preview.body
    expect ann.get("/routes").json_at("routes.1") == preview.body
  })
}

test "a route's trips are listed in pages" {
  with_caracas(ann => {
    _ = ann.post(
      "/routes",
      on_caracas.stopping_at(["calle-72", "marly"]).route("n1", 600, "23:40", "00:10"),
    )
    first_page = ann.get("/routes/n1/trips?limit=2")
    expect first_page.int_at("trips.size") == 2 and first_page.int_at("next") == 2
    expect ann.get("/routes/n1/trips?from=2").body
      == `{"trips":[{"number":2,"stops":[`
        + `{"station":"calle-72","bay":"1","arrives":"23:59:20","departs":"00:00:00+1"},`
        + `{"station":"marly","bay":"1","arrives":"00:03:20+1","departs":"00:03:40+1"}]}],"next":null}`
    expect ann.get("/routes/n1/trips?from=99").body == `{"trips":[],"next":null}`
  })
}

test "its planner or a manager cancels a route, which frees its slot" {
  with_caracas(ann => {
    bo = new_planner("bo")
    _ = ann.post("/routes", on_caracas.route("b1", 40))
    expect bo.post("/routes", on_caracas.route("b2")).status() == 409
    expect bo.delete("/routes/b1").status() == 403
    expect each(ann, manager()).delete("/routes/b1").status() == 204
    expect ann.delete("/routes/b1").status() == 404
    expect bo.post("/routes", on_caracas.route("b2")).int_at("shift_seconds") == 0
  })
}

test "a preview doesn't meet the route that it would replace, if the caller may cancel that" {
  with_route_one((marta, ann) => {
    bob = new_planner("bob")
    for client in [ann, marta] {
      reply = client.post("/previews", on_c.route("one", 290))
      expect reply.status() == 200 and shift_and_trips(reply) == (0, 224)
    }

    refused = bob.post("/previews", on_c.route("one", 290))
    expect refused.status() == 409 and refused.text_at("error") == "no_room"
    expect refused.json_at("collision")
      == `{"station":"a","bay":"x","at":"04:59:30",`
        + `"trip":"05:00:00","other_route":"one","other_trip":"05:00:00"}`

    expect ann.post("/routes", on_c.route("one", 290)).text_at("error") == "name_taken"
    one = ann.get("/routes/one")
    expect one.int_at("headway_seconds") == 300 and one.int_at("trip_count") == 216
  })
}

test "a preview of a replacement still meets the other routes" {
  with_route_one((_, ann) => {
    bob = new_planner("bob")
    expect bob.post("/routes", on_c.route("two")).int_at("shift_seconds") == 30
    expect ann.post("/previews", on_c.route("one", 300)).int_at("shift_seconds") == 0

    refused = ann.post("/previews", on_c.route("one", 290))
    expect refused.status() == 409 and refused.text_at("error") == "no_room"
    expect refused.json_at("collision")
      == `{"station":"a","bay":"x","at":"07:00:20",`
        + `"trip":"07:00:50","other_route":"two","other_trip":"07:00:30"}`
    expect ["headway_seconds", "shift_seconds", "trip_count"].map(
      it => refused.int_at("nearby.{it}")
    ) == [299, 0, 217]
  })
}

type Asker = marta | ann | bob
type RouteName = one | two | three
type Minutes = Int where 1 <= it <= 10
data Ask { by: Asker, name: RouteName, is_on_d: Bool, every_minutes: Minutes }
type Asks = List<Ask> where it.size <= 4

fn Ask.body(self, name: Str) -> Text {
  (if @is_on_d { on_d } else { on_c }).route(name, 60 * @every_minutes)
}

test "a preview changes nothing, and answers as booking does once its caller has tried to cancel" (
  earlier: Asks,
  ask: Ask,
) {
  with_route_one((marta, ann) => {
    expect marta.put("/corridors/d", a_to("e")).status() == 201
    clients = [marta, ann, new_planner("bob")]
    for it in earlier {
      _ = clients[Int(it.by)].post("/routes", it.body(it.name.name))
    }

    (caller, booked) = (clients[Int(ask.by)], ann.get("/routes").body)
    preview = caller.post("/previews", ask.body(ask.name.name))
    expect ann.get("/routes").body == booked

    // A route that the caller can't cancel is as much in the way as it is under another name.
    name = if caller.delete("/routes/{ask.name}").status() == 403 { "free" } else { ask.name.name }
    booking = caller.post("/routes", ask.body(name))
    (asked_name, free_name) = ("\"name\":\"{ask.name}\"", "\"name\":\"{name}\"")
    expect preview.body == booking.body.replace(free_name, asked_name)
  })
}

// Everyone shares the corridors and routes, so a "customer" is a planner and a plain member.
fn set_up_customer(name: Str) -> Customer {
  marta = manager()
  password = "{name}-member password"

  // The password is changed back, so that the first change succeeds when it's replayed.
  changed = change_password(new_member("{name}-member"), password, "a new password")
  renewal =
    change_password(as_user("{name}-member").with_login(changed), "a new password", password)
  (owner, member) = (new_planner(name), as_user("{name}-member").with_login(renewal))
  _ = marta.put("/corridors/caracas", caracas())
  for path in ["/previews", "/routes"] {
    _ = owner.post(path, on_caracas.route(name.lower_ascii(), max_shift: 86_399))
  }

  _ = owner.post("/routes", on_caracas.route("{name.lower_ascii()}-2", 420, max_shift: 86_399))
  _ = marta.put("/corridors/c", a_to("b"))
  peaks = on_c.route_with_periods("{name.lower_ascii()}-3", [
    ("06:00", "09:00", 300),
    ("16:00", "19:00", 300),
  ])
  for path in ["/previews", "/routes"] { _ = owner.post(path, peaks) }
  for (bay, new_name) in [("x", "north"), ("north", "x")] { _ = rename(marta, bay, new_name) }
  _ = marta.put("/corridors/spare", caracas())
  _ = marta.delete("/corridors/spare")
  _ = marta.delete("/planners/{name}-member")
  _ = marta.get("/planners")
  Customer {
    people: [owner, member],
    staff: [marta],
    staff_only: ["PUT DELETE /corridors/:name", "/corridors/:name/rename-bay", "/planners/*"],
    refused: [(member, "POST DELETE /routes/*"), (member, "/previews")],
  }
}

test "each HTTP route refuses those who may not use it" {
  set_time_limit(5m)
  access_test.run(with_server, set_up_customer, [:shared("/*")])
}

// This sends generated requests, and fails if one breaks a rule in state.stet, panics or gets
// a 500.
test "no sequence of requests breaks a rule" (seed: request_search.Seed) {
  request_search.run(with_server, seed, set_up_customer)
}
