fn four_stations() -> Corridor {
  Corridor {
    stations: [
      Station { name: "a", bays: ["1"], run_seconds: 0, dwell_seconds: 30 },
      Station { name: "b", bays: ["1"], run_seconds: 100, dwell_seconds: 20 },
      Station { name: "c", bays: ["1"], run_seconds: 200, dwell_seconds: 40 },
      Station { name: "d", bays: ["1"], run_seconds: 50, dwell_seconds: 10 },
    ],
  }
}

fn arrivals(names: List<Name>) -> List<Int> {
  four_stations().stops(names).map(stop => Int(stop.timing.arrives_after))
}

test "a bus loses time only where it stops" {
  expect arrivals(["a", "b", "c", "d"]) == [-30, 100, 320, 410]
  expect arrivals(["a", "d"]) == [-30, 350]
  expect arrivals(["b", "c"]) == [-20, 200]
}

test "stops have to be the corridor's, in its order" {
  expect arrivals(["x", "a"]) fails MisplacedStop { position: 0 }
  expect arrivals(["b", "a"]) fails MisplacedStop { position: 1 }
  expect arrivals(["a", "b", "b"]) fails MisplacedStop { position: 2 }
}
