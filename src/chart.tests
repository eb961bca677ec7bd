// A second model of the spec, which is quick enough for a whole day of frequent buses. It writes
// down who is in each bay in every second of the day, and calls none of the real code.
import ./model { ModelFit, ModelRequest, ModelStation }

const day = 86_400

// A bus is in the bay from `arrives` up to but not including `leaves`. Both count from when it
// leaves its first stop.
pub data Visit { station: Text, bays: List<Text>, arrives: Int, leaves: Int }

pub fn visits_of(stations: [ModelStation], request: ModelRequest) -> List<Visit> {
  request.stops.map(stop => {
    var leaves = 0
    for passed in request.stops[0] + 1..stop + 1 {
      leaves += stations[passed].run
      if request.stops.has(passed) { leaves += stations[passed].dwell }
    }

    station = stations[stop]
    Visit { station: station.name, bays: station.bays, arrives: leaves - station.dwell, leaves }
  })
}

// A bus of the route with this number, which left its first stop `underway` seconds ago.
pub data Occupant { route: Int, underway: Int }

// Each bay has a row, with a place for each second of the day.
pub data Chart { rows: Map<(Text, Text), List<Occupant?>> = Map() }

pub fn Chart.book(edit self, route: Int, visits: [Visit], request: ModelRequest, fit: ModelFit) {
  for i, visit in visits {
    edit row = @rows.get_or_insert_by((visit.station, fit.bays[i]), () => List.filled(day, none))
    for departure in request.departures(fit.shift) {
      for underway in visit.arrives..visit.leaves {
        edit place = row[(departure + underway).floor_mod(day)]
        expect place is none
        place = Occupant { route, underway }
      }
    }
  }
}

pub fn Chart.cancel(edit self, route: Int) {
  for _, edit row in @rows {
    for edit place in row {
      if place?.route == route { place = none }
    }
  }
}

// A new sign leaves the same buses in the bay.
pub fn Chart.rename(edit self, station: Str, bay: Str, new_name: Str) {
  if @rows.swap_remove((station, bay)) is some(row) { @rows[(station, new_name)] = row }
}

pub fn Chart.occupant(self, station: Str, bay: Str, second: Int) -> Occupant? {
  (try @rows.get((station, bay)))[second.floor_mod(day)]
}

// The first second in which one of the request's buses finds a booked bus in this bay.
fn Chart.first_taken(self, visit: Visit, bay: Str, request: ModelRequest, shift: Int) -> Int? {
  row = try @rows.get((visit.station, bay))
  for period in request.periods {
    for departure in period.from + shift..period.until by period.headway {
      for second in departure + visit.arrives..departure + visit.leaves {
        if row[(second + day) % day] is not none { return second }
      }
    }
  }

  none
}

// The first second in which one of them finds the one before it there. For the day's first bus,
// that's yesterday's last.
fn first_queued(visit: Visit, request: ModelRequest, shift: Int) -> Int? {
  departures = request.departures(shift)
  var previous = departures[departures.size - 1] - day
  for departure in departures {
    if departure + visit.arrives < previous + visit.leaves { return departure + visit.arrives }
    previous = departure
  }

  none
}

pub fn Chart.fit(self, visits: [Visit], request: ModelRequest) -> ModelFit? {
  for shift in 0..day {
    if not request.allows(shift) { break }
    var bays = List<Text>()
    for visit in visits {
      bays.push(
        visit.bays.first_where(bay => @first_taken(visit, bay, request, shift) is none) else break
      )
    }

    if bays.size == visits.size and visits.all(it => first_queued(it, request, shift) is none) {
      return ModelFit { shift, bays }
    }
  }

  none
}

// With no shift, the first second in which one of the request's buses would share this bay.
pub fn Chart.first_shared(self, visit: Visit, bay: Str, request: ModelRequest) -> Int? {
  [@first_taken(visit, bay, request, 0), first_queued(visit, request, 0)].filter_map(it => it).min()
}

// The first second by which that has happened in each of the station's bays.
pub fn Chart.first_unavoidable(self, visit: Visit, request: ModelRequest) -> Int? {
  seconds = visit.bays.filter_map(bay => @first_shared(visit, bay, request))
  if seconds.size == visit.bays.size { seconds.max() } else { none }
}
