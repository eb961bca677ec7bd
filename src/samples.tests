// Corridors and routes for the tests.
import ./corridor { Corridor, Name, Station }
import ./model { ModelStation }
import ./period { Period }
import ./route { Call, Route }
import ./schedule { Schedule }
import ./seconds { Headway, SecondOfDay }

pub fn short_corridor() -> Corridor {
  Corridor {
    stations: [
      Station { name: "a", bays: ["1", "2"], run_seconds: 0, dwell_seconds: 30 },
      Station { name: "b", bays: ["1", "2"], run_seconds: 100, dwell_seconds: 20 },
    ],
  }
}

// Each period is given as its start, its end and its headway.
pub fn schedule_of(periods: [(Int, Int, Int)], shift: SecondOfDay = 0) -> Schedule {
  Schedule {
    periods: periods.map(((start, end, headway)) => Period { start, end, headway }),
    shift,
  }
}

// One of Ann's routes on that corridor, which runs all day and uses these bays at a and at b.
pub fn all_day_route(headway: Headway, shift: SecondOfDay, bays: [Name]) -> Route {
  var calls = List<Call>()
  for i, stop in short_corridor().stops(["a", "b"]) {
    calls.push(Call { station: stop.station, bay: bays[i], timing: stop.timing })
  }

  schedule = schedule_of([(0, 86_400, headway)], shift)
  Route { planner: "ann", corridor: "short", schedule, calls }
}

pub fn corridor_of(stations: [ModelStation]) -> Corridor {
  Corridor {
    stations: stations.map(it => Station {
      name: it.name,
      bays: it.bays.map(bay => Name(bay)),
      run_seconds: it.run,
      dwell_seconds: it.dwell,
    }),
  }
}
