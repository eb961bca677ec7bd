// A slow, plain model of the spec, which lists every bus and calls none of the real code. It tries
// each shift and bay in turn.
import random

pub data ModelStation { name: Text, bays: List<Text>, run: Int, dwell: Int }

// Both times count from the first period's midnight, so `until` is after `from`.
pub data ModelPeriod { from: Int, until: Int, headway: Int }

// `stops` has the positions of the stations.
pub data ModelRequest { stops: List<Int>, periods: List<ModelPeriod>, max_shift: Int }

pub fn ModelRequest.allows(self, shift: Int) -> Bool {
  shift <= @max_shift and @periods.all(it => shift < it.headway and it.from + shift < it.until)
}

pub fn ModelPeriod.departures(self, shift: Int) -> List<Int> {
  var departures = List<Int>()
  for second in @from + shift..@until by @headway { departures.push(second) }
  departures
}

pub fn ModelRequest.departures(self, shift: Int) -> List<Int> {
  @periods.flat_map(period => period.departures(shift))
}

pub data ModelFit { shift: Int, bays: List<Text> }

// One bus in one bay, from `arrives` up to but not including `leaves`.
pub data Stay { route: Text, station: Text, bay: Text, arrives: Int, leaves: Int }

pub data Model { stations: List<ModelStation>, booked: List<Stay> = [] }

// Returns one day's stays at one of the request's stops.
pub fn Model.stays(
  self,
  request: ModelRequest,
  shift: Int,
  stop: Int,
  bay: Str,
  route: Str = "",
) -> List<Stay> {
  var stays = List<Stay>()
  for departure in request.departures(shift) {
    var leaves = departure
    for passed in request.stops[0] + 1..stop + 1 {
      leaves += @stations[passed].run
      if request.stops.has(passed) { leaves += @stations[passed].dwell }
    }

    station = @stations[stop]
    stays.push(Stay { route, station: station.name, bay, arrives: leaves - station.dwell, leaves })
  }

  stays
}

// Returns the first second in which one of these stays shares its bay, with a booked bus or with
// one of the others. No sample's trips end more than two days after their service day begins.
pub fn Model.first_shared_second(self, stays: [Stay]) -> Int? {
  rivals = stays + @booked.filter(it => it.station == stays[0].station and it.bay == stays[0].bay)
  for i, stay in stays {
    var seconds = List<Int>()
    for j, rival in rivals {
      for days in -3..=3 {
        from = max(stay.arrives, rival.arrives + days * 86_400)
        until = min(stay.leaves, rival.leaves + days * 86_400)
        if from < until and (j != i or days != 0) { seconds.push(from) }
      }
    }

    if seconds.min() is some(second) { return second }
  }

  none
}

pub fn Model.fit(self, request: ModelRequest) -> ModelFit? {
  for shift in 0..86_400 {
    if not request.allows(shift) { break }
    var bays = List<Text>()
    for stop in request.stops {
      bays.push(
        @stations[stop].bays.first_where(bay => {
          @first_shared_second(@stays(request, shift, stop, bay)) is none
        }) else break
      )
    }

    if bays.size == request.stops.size { return ModelFit { shift, bays } }
  }

  none
}

pub fn Model.book(edit self, name: Str, request: ModelRequest, fit: ModelFit) {
  for i, stop in request.stops {
    @booked += @stays(request, fit.shift, stop, fit.bays[i], name)
  }
}

// With no shift, the first second at which some stop has had a collision in each of its bays.
pub fn Model.first_unavoidable_second(self, request: ModelRequest) -> Int? {
  request.stops
    .filter_map(stop => {
      bays = @stations[stop].bays
      seconds = bays.filter_map(bay => @first_shared_second(@stays(request, 0, stop, bay)))
      if seconds.size == bays.size { seconds.max() } else { none }
    })
    .min()
}

pub fn Model.nearby(self, request: ModelRequest) -> ModelRequest? {
  nearby_requests(request).first_where(changed => @fit(changed) is not none)
}

// The requests that may be offered in place of this one, with the best first.
pub fn nearby_requests(asked: ModelRequest) -> List<ModelRequest> {
  var changes = List<(Int, Int)>()
  for at, period in asked.periods {
    for seconds in -600..=600 {
      if seconds != 0
          and period.headway + seconds <= 86_400
          and 2 * seconds.abs() <= period.headway {
        changes.push((at, seconds))
      }
    }
  }

  changes.sorted_by(((at, seconds)) => (seconds.abs(), -seconds, at)).map(((at, seconds)) => {
    var changed = copy asked
    changed.periods[at].headway += seconds
    changed
  })
}

// Cuts a request's one period into as many as `count`, some of them after a break. All but the
// first get a headway from `draw_headway`.
pub fn in_periods(
  request: ModelRequest,
  count: Int,
  edit rng: random.Rng,
  draw_headway: fn(edit random.Rng) -> Int,
) -> ModelRequest {
  var periods = copy request.periods
  for _ in 1..count {
    at = rng.below(periods.size)
    ModelPeriod { from, until, .. } = periods[at]
    if until - from < 2 { continue }
    cut = from + 1 + rng.below(until - from - 1)
    resumes = if rng.below(3) == 0 { cut + rng.below(until - cut) } else { cut }
    periods[at].until = cut
    periods.insert(at + 1, ModelPeriod { from: resumes, until, headway: draw_headway(edit rng) })
  }

  ModelRequest { ..request, periods }
}
