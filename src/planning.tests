// These tests plan whole days of frequent buses, on corridors that share bays, and compare the
// replies with a chart of every second.
import random
import time
import ./bay_rename { BayRename }
import ./chart { visits_of, Chart, Visit }
import ./model { ModelFit, ModelPeriod, ModelRequest, ModelStation }
import ./route_body { ListedPeriod, ListedPeriods, RouteBody, TimeOrMidnight }
import ./samples
import ./seconds { day }
import ./timetable { FirstCollision, NoRoom, Timetable }

const hour = 3_600

// Four of five stations, so any two corridors share some. Each has its own times and order of bays.
fn draw_corridor(edit rng: random.Rng) -> List<ModelStation> {
  var names: List<Text> = ["a", "b", "c", "d", "e"]
  _ = names.remove(rng.below(5))
  if rng.below(3) == 0 { names.reverse() }
  List.filled_by(4, i => {
    var bays: List<Text> = if rng.below(2) == 0 { ["x"] } else { ["x", "y"] }
    rng.shuffle(edit bays)
    run = if i == 0 { 0 } else { 50 + rng.below(600) }
    ModelStation { name: names[i], bays, run, dwell: 15 + rng.below(30) }
  })
}

fn draw_headway(edit rng: random.Rng) -> Int {
  [120, 180, 240, 300, 360, 420, 600, 1_500, 30 + rng.below(900)][rng.below(9)]
}

fn draw_request(edit rng: random.Rng, most_periods: Int) -> ModelRequest {
  var stops: List<Int> = [0, 1, 2, 3]
  for _ in 0..rng.below(3) { _ = stops.remove(rng.below(stops.size)) }

  (from_hour, length) = [(5, 18), (4, 18), (6, 19), (22, 8), (3, 24)][rng.below(5)]
  from = from_hour * hour + [0, rng.below(hour)][rng.below(2)]
  whole = ModelRequest {
    stops,
    periods: [ModelPeriod { from, until: from + length * hour, headway: draw_headway(edit rng) }],
    max_shift: [day - 1, day - 1, rng.below(200)][rng.below(3)],
  }

  if most_periods == 1 { return whole }
  model.in_periods(whole, 1 + rng.below(most_periods), edit rng, it => draw_headway(edit it))
}

fn clock(second: Int) -> time.TimeOfDay {
  time.TimeOfDay.from_ms_since_midnight(second % day * 1_000)
}

fn route_request(
  number: Int,
  corridor: Int,
  visits: [Visit],
  request: ModelRequest,
) -> RouteRequest {
  periods = request.periods.map(it => ListedPeriod {
    from: clock(it.from),
    until: TimeOrMidnight { clock: clock(it.until) },
    headway_seconds: it.headway,
  })

  body = RouteBody {
    name: "r{number}",
    corridor: "c{corridor}",
    stops: visits.map(visit => Name(visit.station)),
    periods: ListedPeriods(periods),
    headway_seconds: none,
    from: none,
    until: none,
    max_shift_seconds: request.max_shift,
  }

  body.request()
}

// Reads a time such as "00:05:00+1".
fn seconds(text: Str) -> Int {
  [h, m, s] = text[..8].split(':').filter_map(it => it.to_int()) else panic("this isn't a time")
  days = if text.size == 8 { 0 } else { text[8..].to_int() else panic("this isn't a day") }
  days * day + h * hour + m * 60 + s
}

fn expect_timetable(shown: Timetable, visits: [Visit], request: ModelRequest, fit: ModelFit) {
  departures = request.departures(fit.shift)
  (first, last) = (request.periods[0], request.periods[request.periods.size - 1])
  expect (seconds(shown.from), seconds(shown.until)) == (first.from, last.until % day)
  expect shown.headway_seconds == if request.periods.size == 1 { some(first.headway) } else { none }
  expect shown.periods.map(
    it => (seconds(it.from), seconds(it.until), it.headway_seconds, it.trip_count)
  )
    == request.periods.map(
      it => (it.from % day, it.until % day, it.headway, it.departures(fit.shift).size)
    )
  expect shown.shift_seconds == fit.shift
  expect shown.trip_count == departures.size
  expect shown.stops.map(stop => stop.bay) == fit.bays
  for i, stop in shown.stops {
    expect stop.station == visits[i].station
    for (stay, left) in [
      (stop.first, departures[0]),
      (stop.last, departures[departures.size - 1]),
    ] {
      expect seconds(stay.arrives) == left + visits[i].arrives
      expect seconds(stay.departs) == left + visits[i].leaves
    }
  }
}

fn expect_collision(
  shown: FirstCollision,
  name: Str,
  booked: Chart,
  visits: [Visit],
  request: ModelRequest,
) {
  (at, trip, other_trip) = (seconds(shown.at), seconds(shown.trip), seconds(shown.other_trip))
  visit = visits.first_where(it => it.station == shown.station) else panic("it doesn't stop there")
  expect visits.filter_map(it => booked.first_unavoidable(it, request)).min() == at
  expect booked.first_unavoidable(visit, request) == at
  expect visit.bays.has(shown.bay) and booked.first_shared(visit, shown.bay, request) == at

  departures = request.departures(0)
  expect departures.has(trip) and visit.arrives <= at - trip < visit.leaves
  if shown.other_route == name {
    expect other_trip != trip and departures.any(it => (it - other_trip) % day == 0)
    expect visit.arrives <= at - other_trip < visit.leaves
  } else {
    other = booked.occupant(shown.station, shown.bay, at) else panic("that bay is free then")
    expect (shown.other_route, other_trip) == ("r{other.route}", at - other.underway)
  }
}

fn expect_nearby(shown: Timetable?, booked: Chart, visits: [Visit], request: ModelRequest) {
  // To save time, it doesn't try changing a period if the others have no room even without it.
  could_help = List.filled_by(request.periods.size, at => {
    var others = copy request
    _ = others.periods.remove(at)
    others.periods.is_empty() or booked.fit(visits, others) is not none
  })

  for changed in model.nearby_requests(request) {
    if any at, period in changed.periods { period != request.periods[at] and not could_help[at] } {
      continue
    }

    fit = booked.fit(visits, changed) else continue
    return expect_timetable(shown else panic("a nearby headway fits"), visits, changed, fit)
  }

  expect shown is none
}

type Seen = unshifted | shifted | offer | no_offer | own_bus | other_corridor | other_day

// Plans and cancels routes, renames a bay, checks each reply, and returns the kinds of reply that
// there were.
fn plan_a_day(seed: u64, most_periods: Int) -> Set<Seen> {
  var rng = random.new(seed), state = State(), booked = Chart {}, seen = Set<Seen>()
  var corridors = List.filled_by(3, _ => draw_corridor(edit rng))
  for i, stations in corridors { state.corridors.put("c{i}", samples.corridor_of(stations)) }

  for number in 0..12 {
    (corridor, request) = (rng.below(3), draw_request(edit rng, most_periods))
    visits = visits_of(corridors[corridor], request)
    asked = route_request(number, corridor, visits, request)
    match plan(state, "ann", asked) {
      :fits(route) => {
        fit = booked.fit(visits, request) else panic("the chart has no room for this")
        expect_timetable(Timetable(asked.name, route), visits, request, fit)
        booked.book(number, visits, request, fit)
        state.routes.put(asked.name, route)
        seen.add(if fit.shift == 0 { :unshifted } else { :shifted })
      }
      :no_room(refusal) => {
        NoRoom { collision, nearby, .. } = NoRoom(asked.name, refusal)
        expect booked.fit(visits, request) is none
        expect_collision(collision, asked.name, booked, visits, request)
        expect_nearby(nearby, booked, visits, request)

        seen.add(if nearby is none { :no_offer } else { :offer })
        if refusal.obstacle.collision.other_day != 0 { seen.add(:other_day) }
        match state.routes.get(collision.other_route) {
          none => seen.add(:own_bus)
          some(other) => if other.corridor != asked.corridor { seen.add(:other_corridor) }
        }
      }
    }

    if number == 5 {
      signed = copy corridors[0][1].name
      BayRename { station: signed, bay: "x", new_name: "north" }.apply(edit state, "c0")
      booked.rename(signed, "x", "north")
      for edit stations in corridors {
        for edit station in stations {
          if station.name == signed {
            station.bays = station.bays.map(it => it.replace("x", "north"))
          }
        }
      }
    }

    if number == 7 {
      canceled = rng.below(3)
      state.routes.remove("r{canceled}")
      booked.cancel(canceled)
    }
  }

  seen
}

test "on a real day, each timetable, collision and nearby frequency is the chart's" (seed: u64) {
  _ = plan_a_day(seed, most_periods: 1)
}

test "they are the chart's for routes of up to twelve periods too" (seed: u64) {
  set_time_limit(5m)
  _ = plan_a_day(seed, most_periods: 12)
}

test "those days have every kind of reply" {
  most_periods = each(1, 12)
  var seen = Set<Seen>()
  for seed in 0..8 { seen.add_all(plan_a_day(u64(seed), most_periods)) }
  expect Seen.all.filter(kind => not seen.has(kind)) == []
}
