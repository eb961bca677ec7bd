// Routes that run at several frequencies.
import server/scenarios { TestClient, kill, start }
import ./helpers/bodies { a_to, on_c }
import ./helpers/replies { of_periods }
import ./helpers/servers { with_a_to_b }

with scenarios

fn day_route() -> Text {
  on_c.route_with_periods("day", [
    ("05:00", "09:00", 240),
    ("09:00", "16:00", 600),
    ("16:00", "20:00", 240),
    ("20:00", "24:00", 720),
  ])
}

fn departure(client: TestClient, route: Str, trip: Int) -> Text {
  reply = client.get("/routes/{route}/trips?from={trip}&limit=1")
  expect reply.int_at("trips.0.number") == trip
  reply.text_at("trips.0.stops.0.departs")
}

test "a route runs at several frequencies, survives a crash, and is canceled as one" {
  with_a_to_b((_, ann) => {
    reply = ann.post("/routes", day_route())
    expect reply.status() == 201 and reply.int_at("shift_seconds") == 0
    expect reply.json_at("headway_seconds") == "null" and reply.int_at("trip_count") == 182
    expect (reply.text_at("from"), reply.text_at("until")) == ("05:00:00", "00:00:00")
    expect of_periods(reply, "trip_count") == [60, 42, 60, 20]
    for _ in 0..2 {
      expect ann.get("/routes").json_at("routes") == "[{reply.body}]"
      expect [59, 60, 181].map(it => departure(ann, "day", it))
        == ["08:56:00", "09:00:00", "23:48:00"]
      kill()
      start([])
    }

    expect ann.delete("/routes/day").status() == 204
    expect ann.post("/routes", day_route()).body == reply.body
  })
}

test "a clash in one period shifts the whole route, or changes its bay all day" {
  with_a_to_b((marta, ann) => {
    bays: List<Text> = each(["x"], ["x", "y"])
    (shift, bay, first) = if bays.size == 1 { (30, "x", "05:00:30") } else { (0, "y", "05:00:00") }
    _ = marta.put("/corridors/c", a_to("b", bays, bays))
    noon = ann.post("/routes", on_c.route("noon", 600, "12:00", "13:00"))
    expect noon.int_at("headway_seconds") == 600 and of_periods(noon, "trip_count") == [6]

    reply = ann.post("/routes", day_route())
    expect reply.int_at("shift_seconds") == shift and departure(ann, "day", 0) == first
    trips = ann.get("/routes/day/trips?limit=1")
    for stop in 0..2 {
      expect reply.text_at("stops.{stop}.bay") == bay
        and trips.text_at("trips.0.stops.{stop}.bay") == bay
    }
  })
}

test "no trip starts in a break, so another route may use it" {
  with_a_to_b((_, ann) => {
    peak = ann.post("/routes", on_c.route_with_periods("peak", [
      ("06:00", "09:00", 300),
      ("16:00", "19:00", 300),
    ]))
    expect peak.int_at("trip_count") == 72 and departure(ann, "peak", 36) == "16:00:00"
    expect ann.post("/routes", on_c.route_with_periods("mid", [("09:00", "16:00", 300)]))
        .int_at("shift_seconds")
      == 0
  })
}

test "a period after midnight is checked against the next day's service" {
  with_a_to_b((_, ann) => {
    _ = ann.post("/routes", on_c.route_with_periods("early", [("02:00", "02:01", 600)]))
    reply = ann.post(
      "/routes",
      on_c.route_with_periods(
        "night",
        [("22:00", "01:00", 600), ("01:00", "04:00", 1_800)],
        max_shift: 0,
      ),
    )
    expect reply.status() == 409 and ann.get("/routes/night").status() == 404
    expect reply.json_at("collision")
      == `{"station":"a","bay":"x","at":"01:59:30+1",`
        + `"trip":"02:00:00+1","other_route":"early","other_trip":"02:00:00+1"}`
    expect of_periods(reply, "headway_seconds", "nearby.periods") == [600, 1_815]
    expect reply.int_at("nearby.trip_count") == 24
    expect reply.text_at("nearby.periods.1.from") == "01:00:00"
    expect reply.text_at("nearby.stops.0.last.departs") == "03:31:15+1"
  })
}

test "a route's own buses are kept apart where its periods meet" {
  with_a_to_b((_, ann) => {
    periods = [("05:00", "05:10:10", 300), ("05:10:10", "06:00", 600)]
    shifted = ann.post("/previews", on_c.route_with_periods("own", periods))
    expect shifted.int_at("shift_seconds") == 10 and of_periods(shifted, "trip_count") == [2, 5]

    refused = ann.post("/previews", on_c.route_with_periods("own", periods, max_shift: 0))
    expect refused.status() == 409
    expect refused.json_at("collision")
      == `{"station":"a","bay":"x","at":"05:09:40",`
        + `"trip":"05:10:10","other_route":"own","other_trip":"05:10:00"}`
    expect of_periods(refused, "headway_seconds", "nearby.periods") == [305, 600]
  })
}

test "an offer may change a period that has no clash, so as to allow a longer shift" {
  with_a_to_b((_, ann) => {
    _ = ann.post("/routes", on_c.route_with_periods("pair", [("12:00", "12:01", 30)]))
    reply = ann.post("/routes", on_c.route_with_periods("r", [
      ("05:00", "06:00", 60),
      ("12:00", "13:00", 600),
    ]))
    expect reply.status() == 409 and reply.text_at("collision.station") == "a"
    expect reply.text_at("collision.at") == "11:59:30"
      and reply.int_at("nearby.shift_seconds") == 60
    expect of_periods(reply, "headway_seconds", "nearby.periods") == [61, 600]
    expect of_periods(reply, "trip_count", "nearby.periods") == [59, 6]
  })
}

// A route on c, with these fields beside its name and its stops.
fn route_with(fields: [Str]) -> Text {
  `{"name":"r","corridor":"c","stops":["a","b"],` + fields.join(",") + "}"
}

test "a route has 1 to 12 periods within 24 hours, or else the three fields of its only one" {
  with_a_to_b((_, ann) => {
    hours = List.filled_by(13, hour => ("{hour.zero_pad(2)}:00", "{hour.zero_pad(2)}:30"))
    hourly = hours.map(it => (it.0[..], it.1[..], 600))
    periods = `"periods":[{"from":"05:00","until":"09:00","headway_seconds":300}]`
    counted = `"periods":[{"from":"05:00","until":"09:00","headway_seconds":300,"trip_count":48}]`
    (headway, from, until) = (`"headway_seconds":300`, `"from":"05:00"`, `"until":"09:00"`)
    for (body, field) in [
      (on_c.route_with_periods("r", [("05:00", "20:00", 300), ("20:00", "05:01", 600)]), "periods"),
      (on_c.route_with_periods("r", [("05:00", "09:00", 300), ("08:00", "10:00", 300)]), "periods"),
      (on_c.route_with_periods("r", [("05:00", "05:00", 300), ("05:00", "06:00", 300)]), "periods"),
      (on_c.route_with_periods("r", []), "periods"),
      (on_c.route_with_periods("r", hourly), "periods"),
      (route_with([periods, headway]), "periods"),
      (route_with([periods, from]), "periods"),
      (route_with([periods, until]), "periods"),
      (route_with([periods, `"headway_seconds":null`]), "headway_seconds"),
      (
        on_c.route_with_periods("r", [("05:00", "09:00", 300), ("24:00", "01:00", 300)]),
        "periods[1].from",
      ),
      (on_c.route_with_periods("r", [("05:00", "09:00", 0)]), "periods[0].headway_seconds"),
      (route_with([counted]), "periods[0].trip_count"),
      (route_with([from, until]), "headway_seconds"),
      (route_with([headway, until]), "from"),
      (route_with([headway, from]), "until"),
    ] {
      for path in ["/routes", "/previews"] {
        reply = ann.post(path, body)
        expect reply.status() == 400 and reply.text_at("field") == field
      }
    }

    expect ann.post("/previews", on_c.route_with_periods("r", hourly[..12])).int_at("trip_count")
      == 36
    whole_day = ann.post("/routes", on_c.route_with_periods("r", [
      ("05:00", "20:00", 300),
      ("20:00", "05:00", 600),
    ]))
    expect whole_day.status() == 201 and whole_day.int_at("trip_count") == 234
  })
}

test "from, until and headway_seconds mean a list of one period" {
  with_a_to_b((_, ann) => {
    expect ann.post("/previews", on_c.route_with_periods("h13", [("05:00", "23:00", 300)])).body
      == ann.post("/previews", on_c.route("h13")).body
  })
}
