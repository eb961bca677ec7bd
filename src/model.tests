// A slow, plain model of the spec, which lists every bus and calls none of the real code. It tries
// each shift and bay in turn.

pub data ModelStation { name: Text, bays: List<Text>, run: Int, dwell: Int }

// `stops` has the positions of the stations, and `until` is after `from`, even past midnight.
pub data ModelRequest { stops: List<Int>, from: Int, until: Int, headway: Int, max_shift: Int }

pub data ModelFit { shift: Int, bays: List<Text> }

// One bus in one bay, from `arrives` up to but not including `leaves`.
pub data Stay { route: Text, station: Text, bay: Text, arrives: Int, leaves: Int }

pub data Model { stations: List<ModelStation>, booked: List<Stay> = [] }

// Returns one day's stays at one of the request's stops.
pub fn Model.stays(
  self,
  request: ModelRequest,
  shift: Int,
  stop: Int,
  bay: Str,
  route: Str = "",
) -> List<Stay> {
  var stays = List<Stay>()
  for departure in request.from + shift..request.until by request.headway {
    var leaves = departure
    for passed in request.stops[0] + 1..stop + 1 {
      leaves += @stations[passed].run
      if request.stops.has(passed) { leaves += @stations[passed].dwell }
    }

    station = @stations[stop]
    stays.push(Stay { route, station: station.name, bay, arrives: leaves - station.dwell, leaves })
  }

  stays
}

// Returns the first second in which one of these stays shares its bay, with a booked bus or with
// one of the others. No sample's trips end more than two days after their service day begins.
pub fn Model.first_shared_second(self, stays: [Stay]) -> Int? {
  rivals = stays + @booked.filter(it => it.station == stays[0].station and it.bay == stays[0].bay)
  for i, stay in stays {
    var seconds = List<Int>()
    for j, rival in rivals {
      for days in -3..=3 {
        from = max(stay.arrives, rival.arrives + days * 86_400)
        until = min(stay.leaves, rival.leaves + days * 86_400)
        if from < until and (j != i or days != 0) { seconds.push(from) }
      }
    }

    if seconds.min() is some(second) { return second }
  }

  none
}

pub fn Model.fit(self, request: ModelRequest) -> ModelFit? {
  for shift in 0..request.headway {
    if shift > request.max_shift or request.from + shift >= request.until { break }
    var bays = List<Text>()
    for stop in request.stops {
      bays.push(
        @stations[stop].bays.first_where(bay => {
          @first_shared_second(@stays(request, shift, stop, bay)) is none
        }) else break
      )
    }

    if bays.size == request.stops.size { return ModelFit { shift, bays } }
  }

  none
}

pub fn Model.book(edit self, name: Str, request: ModelRequest, fit: ModelFit) {
  for i, stop in request.stops {
    @booked += @stays(request, fit.shift, stop, fit.bays[i], name)
  }
}

// With no shift, the first second at which some stop has had a collision in each of its bays.
pub fn Model.first_unavoidable_second(self, request: ModelRequest) -> Int? {
  request.stops
    .filter_map(stop => {
      bays = @stations[stop].bays
      seconds = bays.filter_map(bay => @first_shared_second(@stays(request, 0, stop, bay)))
      if seconds.size == bays.size { seconds.max() } else { none }
    })
    .min()
}

pub fn Model.nearby_headway(self, request: ModelRequest) -> Int? {
  nearby_headways(request.headway)
    .first_where(headway => @fit(ModelRequest { ..request, headway }) is not none)
}

// The headways that may be offered in place of this one, with the best first.
pub fn nearby_headways(asked: Int) -> List<Int> {
  List
    .filled_by(1_201, i => asked - 600 + i)
    .filter(
      headway => headway != asked and headway <= 86_400 and 2 * (headway - asked).abs() <= asked
    )
    .sorted_by(headway => ((headway - asked).abs(), -headway))
}
