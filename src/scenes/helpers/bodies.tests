// The bodies of requests. They use none of the service's own types, so they can break its rules.
import json { Json }

pub data StationJson is Json {
  name: Text,
  bays: List<Text> = ["x"],
  run_seconds: Int = 120,
  dwell_seconds: Int = 30,
}

// The service writes a corridor just as this does, so it can be compared with a reply.
pub fn corridor_json(stations: List<StationJson>) -> Text {
  json.object().put("stations", stations).finish()
}

pub const heroes = StationJson {
  name: "heroes",
  bays: ["1", "2"],
  run_seconds: 0,
  dwell_seconds: 30,
}

pub const calle_72 = StationJson {
  name: "calle-72",
  bays: ["1"],
  run_seconds: 120,
  dwell_seconds: 40,
}

pub const marly = StationJson { name: "marly", bays: ["1"], run_seconds: 200, dwell_seconds: 20 }

pub fn caracas() -> Text { corridor_json([heroes, calle_72, marly]) }

// A corridor from the station a to one other, which is 120 s away. Buses stop for 30 s at each.
pub fn a_to(end: Str, bays_at_a: List<Text> = ["x"], bays_at_end: List<Text> = ["x"]) -> Text {
  corridor_json([
    StationJson { name: "a", bays: bays_at_a, run_seconds: 0 },
    StationJson { name: end, bays: bays_at_end },
  ])
}

pub fn b_to_a() -> Text {
  corridor_json([StationJson { name: "b", run_seconds: 0 }, StationJson { name: "a" }])
}
