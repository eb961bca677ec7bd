// Booking a route that has one period, and canceling it.
import tasks
import server/scenarios { kill, start }
import ./helpers/bodies {
  Line, StationJson, calle_72, corridor_json, heroes, marly, on_c, on_caracas,
}
import ./helpers/people { manager, new_member, new_planner, with_key }
import ./helpers/replies { shift_and_trips }
import ./helpers/servers { with_a_to_b, with_caracas }

with scenarios

test "a planner gets a timetable, which survives a crash" {
  with_caracas(ann => {
    reply = ann.post("/routes", on_caracas.stopping_at(["heroes", "marly"]).route("b1"))
    expect reply.status() == 201
    expect reply.body
      == `{"name":"b1","corridor":"caracas","from":"05:00:00","until":"23:00:00",`
        + `"headway_seconds":300,"shift_seconds":0,"trip_count":216,"periods":[`
        + `{"from":"05:00:00","until":"23:00:00","headway_seconds":300,"trip_count":216}],"stops":[`
        + `{"station":"heroes","bay":"1","first":{"arrives":"04:59:30","departs":"05:00:00"},`
        + `"last":{"arrives":"22:54:30","departs":"22:55:00"}},`
        + `{"station":"marly","bay":"1","first":{"arrives":"05:05:20","departs":"05:05:40"},`
        + `"last":{"arrives":"23:00:20","departs":"23:00:40"}}]}`

    kill()
    start([])
    expect ann.get("/routes/b1").body == reply.body
    expect ann.post("/routes", on_caracas.route("b1")).text_at("error") == "name_taken"
  })
}

test "a taken name, and a change to a manager's role, are each refused with a sentence" {
  with_caracas(ann => {
    _ = ann.post("/routes", on_caracas.route("b1"))
    taken = ann.post("/routes", on_caracas.route("b1"))
    expect taken.status() == 409 and taken.text_at("error") == "name_taken"
    expect taken.text_at("message") == "A route with this name is already booked."

    outranked = manager().call(each("PUT", "DELETE"), "/planners/marta", "")
    expect outranked.status() == 403 and outranked.text_at("error") == "outranked"
    expect outranked.text_at("message")
      == "A manager can't be made a planner or a plain member this way."
  })
}

test "a second route takes a free bay, or else is shifted until it's clear" {
  with_caracas(ann => {
    _ = ann.post("/routes", on_caracas.route("b1"))
    express = ann.post("/routes", on_caracas.stopping_at(["heroes", "marly"]).route("b2"))
    expect express.int_at("shift_seconds") == 0 and express.text_at("stops.0.bay") == "2"
    expect ann.post("/routes", on_caracas.route("b3", 600, max_shift: 39)).status() == 409
    expect ann.post("/routes", on_caracas.route("b3", 600)).int_at("shift_seconds") == 40
  })
}

test "with no greatest shift given, a route may be put back to the last second of a day" {
  with_caracas(ann => {
    brief_stops = corridor_json([
      heroes,
      StationJson { ..calle_72, dwell_seconds: 1 },
      StationJson { ..marly, dwell_seconds: 1 },
    ])
    _ = manager().put("/corridors/caracas", brief_stops)
    line = on_caracas.stopping_at(["calle-72", "marly"])
    _ = ann.post("/routes", line.route("b1", 1, "00:00", "23:59:59"))
    expect ann.post("/routes", line.route("b2", 86_400, "00:00", "00:00", max_shift: 86_398))
        .status()
      == 409
    for (path, max_shift) in [("/previews", some(86_399)), ("/routes", none)] {
      reply = ann.post(path, line.route("b2", 86_400, "00:00", "00:00", max_shift))
      expect reply.int_at("shift_seconds") == 86_399
    }
  })
}

test "a route is put back by less than one headway, even if its greatest shift is more" {
  with_caracas(ann => {
    // This fills Calle 72 until 05:10, so a shift of two headways would be clear of it.
    _ = ann.post("/routes", on_caracas.route("early", 40, "04:00", "05:10"))
    expect ann.post("/routes", on_caracas.route("b1", 300, max_shift: 900)).text_at("error")
      == "no_room"
    expect ann.post("/routes", on_caracas.route("b1", 300, from: "05:10")).int_at("shift_seconds")
      == 0
  })
}

test "an all-day route's odd gap is shorter than its headway, or longer if a shift costs it a trip" {
  with_caracas(ann => {
    all_day = on_caracas.route("b1", 420, "00:00", "00:00")
    unshifted = ann.post("/previews", all_day)
    expect unshifted.text_at("stops.0.last.departs") == "23:55:00"
    expect unshifted.text_at("stops.0.first.departs") == "00:00:00"

    _ = ann.post("/routes", on_caracas.route("night", 40, "00:00", "00:05"))
    shifted = ann.post("/routes", all_day)
    expect shifted.text_at("stops.0.last.departs") == "23:53:20"
    expect shifted.text_at("stops.0.first.departs") == "00:05:20"
  })
}

test "hours that end at 24:00 are the same as those that end at 00:00" {
  with_a_to_b((_, ann) => {
    until = each("24:00", "24:00:00")
    expected = ann.post("/previews", on_c.route("h13", until: "00:00")).body
    expect ann.post("/previews", on_c.route("h13", until: until)).body == expected

    all_day = on_c.route("h13", from: "00:00", until: until)
    expect ann.post("/previews", all_day).int_at("trip_count") == 288

    reply = ann.post("/routes", on_c.route("h13", until: until))
    expect reply.status() == 201 and reply.body == expected
    expect reply.text_at("until") == "00:00:00" and reply.int_at("trip_count") == 228
    expect reply.text_at("stops.0.last.departs") == "23:55:00"
  })
}

test "corridors that list the same bay share it" {
  with_caracas(ann => {
    polo = StationJson { ..heroes, name: "polo" }
    _ = manager().put("/corridors/branch", corridor_json([polo, calle_72, marly]))
    _ = ann.post("/routes", on_caracas.route("b1"))
    reply =
      ann.post("/routes", Line { corridor: "branch", stops: ["polo", "calle-72"] }.route("c1"))
    expect reply.int_at("shift_seconds") == 40
  })
}

test "only a planner books, and only what makes sense" {
  with_caracas(ann => {
    expect new_member("bo").post("/routes", on_caracas.route("b1")).status() == 403
    for (body, field) in [
      (on_caracas.route("B 1"), "name"),
      (Line { ..on_caracas, corridor: "suba" }.route("b1"), "corridor"),
      (on_caracas.stopping_at(["heroes"]).route("b1"), "stops"),
      (on_caracas.stopping_at(["marly", "heroes"]).route("b1"), "stops[1]"),
      (on_caracas.route("b1", 0), "headway_seconds"),
      (on_caracas.route("b1", from: "25:00"), "from"),
      (on_caracas.route("b1", until: "23:00:00.5"), "until"),
      (on_caracas.route("b1", from: "24:00"), "from"),
      (on_caracas.route("b1", until: "24:01"), "until"),
      (on_caracas.route("b1", until: "24:00:01"), "until"),
      (on_caracas.route("b1", until: "24:00:00.5"), "until"),
      (on_caracas.route("b1", max_shift: -1), "max_shift_seconds"),
    ] {
      reply = ann.post("/routes", body)
      expect reply.status() == 400 and reply.text_at("field") == field
    }
  })
}

// There's room for two of these routes, 40 seconds apart.
test "planners who book at the same time get different slots, or are refused" {
  with_caracas(ann => {
    planners = [ann, new_planner("bo"), new_planner("cy")]
    replies = simulate(only: [], () => {
      tasks.map_index(3, i => planners[i].post("/routes", on_caracas.route("b{i}", 100)))
    })

    expect replies.map(reply => reply.status()).sorted() == [201, 201, 409]
    booked = replies.filter(reply => reply.status() == 201)
    expect booked.map(reply => reply.int_at("shift_seconds")).sorted() == [0, 40]
  })
}

test "of planners who ask for one name at the same time, just one gets it" {
  with_caracas(ann => {
    planners = [ann, new_planner("bo")]
    replies = simulate(only: [], () => {
      tasks.map_index(2, i => planners[i].post("/routes", on_caracas.route("b1", 300 + 300 * i)))
    })

    [won, lost] = replies.sorted_by(reply => reply.status()) else panic("there are two replies")
    expect won.status() == 201 and lost.text_at("error") == "name_taken"
    expect ann.get("/routes/b1").body == won.body
  })
}

fn once_a_day(name: Str) -> Text { on_c.route(name, 86_400, "05:00", "05:00") }

test "with 1,000 routes booked, another can be previewed, but only booked once one is canceled" {
  with_a_to_b((_, ann) => {
    for i in 0..1_000 {
      expect ann.post("/routes", once_a_day("r{i}")).int_at("shift_seconds") == 30 * i
    }

    preview = ann.post("/previews", once_a_day("last"))
    expect preview.status() == 200 and shift_and_trips(preview) == (30_000, 1)
    refused = ann.post("/routes", once_a_day("last"))
    expect refused.status() == 409 and refused.text_at("error") == "conflict"
    expect refused.text_at("message") == "There are too many routes."

    expect ann.delete("/routes/r7").status() == 204
    booked = ann.post("/routes", once_a_day("last"))
    expect booked.status() == 201 and booked.int_at("shift_seconds") == 210
  })
}

test "its planner or a manager cancels a route, which frees its slot" {
  with_caracas(ann => {
    bo = new_planner("bo")
    _ = ann.post("/routes", on_caracas.route("b1", 40))
    expect bo.post("/routes", on_caracas.route("b2")).status() == 409
    expect bo.delete("/routes/b1").status() == 403
    expect each(ann, manager()).delete("/routes/b1").status() == 204
    expect ann.delete("/routes/b1").status() == 404
    expect bo.post("/routes", on_caracas.route("b2")).int_at("shift_seconds") == 0
  })
}

test "whatever fails, a cancellation that was confirmed stands, and other routes are untouched" {
  with_caracas(ann => {
    canceled = with_key(ann, "k0").post("/routes", on_caracas.route("b0", 100))
    kept = with_key(ann, "k1").post("/routes", on_caracas.route("b1", 100))
    reply = simulate(() => ann.delete("/routes/b0"))
    left = ann.get("/routes/b0")
    if left.status() != 404 {
      expect reply.end is not :status(204) and left.body == canceled.body
    }

    expect ann.get("/routes/b1").body == kept.body
  })
}
