// The bodies of requests. They use none of the service's own types, so they can break its rules.
import json { Json }

pub data StationJson is Json {
  name: Text,
  bays: List<Text> = ["x"],
  run_seconds: Int = 120,
  dwell_seconds: Int = 30,
}

// The service writes a corridor just as this does, so it can be compared with a reply.
pub fn corridor_json(stations: List<StationJson>) -> Text {
  json.object().put("stations", stations).finish()
}

pub const heroes = StationJson {
  name: "heroes",
  bays: ["1", "2"],
  run_seconds: 0,
  dwell_seconds: 30,
}

pub const calle_72 = StationJson {
  name: "calle-72",
  bays: ["1"],
  run_seconds: 120,
  dwell_seconds: 40,
}

pub const marly = StationJson { name: "marly", bays: ["1"], run_seconds: 200, dwell_seconds: 20 }

pub fn caracas() -> Text { corridor_json([heroes, calle_72, marly]) }

// A corridor from the station a to one other, which is 120 s away. Buses stop for 30 s at each.
pub fn a_to(end: Str, bays_at_a: List<Text> = ["x"], bays_at_end: List<Text> = ["x"]) -> Text {
  corridor_json([
    StationJson { name: "a", bays: bays_at_a, run_seconds: 0 },
    StationJson { name: end, bays: bays_at_end },
  ])
}

pub fn b_to_a() -> Text {
  corridor_json([StationJson { name: "b", run_seconds: 0 }, StationJson { name: "a" }])
}

// Where a route runs.
pub data Line { corridor: Text, stops: List<Text> }

pub const on_caracas = Line { corridor: "caracas", stops: ["heroes", "calle-72", "marly"] }
pub const on_c = Line { corridor: "c", stops: ["a", "b"] }
pub const on_d = Line { corridor: "d", stops: ["a", "e"] }

pub fn Line.stopping_at(self, stops: List<Text>) -> Line { Line { corridor: @corridor, stops } }

// A route whose only period is given in the body's own fields.
pub fn Line.route(
  self,
  name: Str,
  headway: Int = 300,
  from: Str = "05:00",
  until: Str = "23:00",
  max_shift: Int? = none,
) -> Text {
  json.encode(RouteJson {
    name,
    corridor: @corridor,
    stops: @stops,
    headway_seconds: headway,
    from,
    until,
    max_shift_seconds: max_shift,
  })
}

// Each period is given as its `from`, its `until` and its headway.
pub fn Line.route_with_periods(
  self,
  name: Str,
  periods: [(Str, Str, Int)],
  max_shift: Int? = none,
) -> Text {
  json.encode(RouteJson {
    name,
    corridor: @corridor,
    stops: @stops,
    periods: periods.map(((from, until, headway_seconds)) => PeriodJson {
      from,
      until,
      headway_seconds,
    }),
    max_shift_seconds: max_shift,
  })
}

data PeriodJson { from: Text, until: Text, headway_seconds: Int }

// A field that's none is left out.
data RouteJson is Json {
  name: Text,
  corridor: Text,
  stops: List<Text>,
  periods: List<PeriodJson>? = none,
  headway_seconds: Int? = none,
  from: Text? = none,
  until: Text? = none,
  max_shift_seconds: Int? = none,
}

pub fn rename_json(bay: Str = "x", new_name: Str = "north", station: Str = "a") -> Text {
  json.object().put("station", station).put("bay", bay).put("new_name", new_name).finish()
}
