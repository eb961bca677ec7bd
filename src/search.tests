import random
import ./model { Model, ModelFit, ModelPeriod, ModelRequest, ModelStation }
import ./obstacle { first_obstacle }
import ./period { Period }
import ./route { Route }
import ./samples { corridor_of }
import ./seconds { day }

// The model is slow, so a world has few trips. A busy one has short times around midnight, and the
// other kind has long ones, with hours of up to a whole day.
fn draw_stations(edit rng: random.Rng, is_busy: Bool) -> List<ModelStation> {
  List.filled_by(4, i => ModelStation {
    name: "s{i}",
    bays: if rng.below(2) == 0 { ["x"] } else { ["y", "x"] },
    run: if i == 0 {
      0
    } else {
      1 + rng.below(if is_busy { 60 } else { 20_000 })
    },
    dwell: 1 + rng.below(if is_busy { 25 } else { 3_600 }),
  })
}

fn draw_headway(edit rng: random.Rng, is_busy: Bool) -> Int {
  if is_busy { 10 + rng.below(140) } else { 6_000 + rng.below(day - 5_999) }
}

fn draw_request(edit rng: random.Rng, is_busy: Bool, most_periods: Int) -> ModelRequest {
  var stops: List<Int> = [0, 1, 2, 3]
  for _ in 0..rng.below(3) { _ = stops.remove(rng.below(stops.size)) }

  (from, length, max_shift) = if is_busy {
    max_shift = if rng.below(3) == 0 { rng.below(20) } else { day - 1 }
    ((day - 200 + rng.below(300)) % day, 1 + rng.below(400), max_shift)
  } else {
    (rng.below(day), if rng.below(2) == 0 { day } else { 1 + rng.below(day) }, rng.below(70))
  }

  whole = ModelPeriod { from, until: from + length, headway: draw_headway(edit rng, is_busy) }
  request = ModelRequest { stops, periods: [whole], max_shift }
  model.in_periods(
    request,
    1 + rng.below(most_periods),
    edit rng,
    it => draw_headway(edit it, is_busy),
  )
}

fn stops_of(model: Model, request: ModelRequest) -> List<Stop> {
  corridor_of(model.stations).stops(request.stops.map(i => Name(model.stations[i].name)))
}

fn periods_of(request: ModelRequest) -> Periods {
  request.periods.map(it => Period { start: it.from, end: it.until, headway: it.headway })
}

test "the search books what a plain model books, and finds the same first collision" (
  seed: u64,
  is_busy: Bool,
) {
  most_periods = each(1, 4)
  var rng = random.new(seed), traffic = Traffic()
  var model = Model { stations: draw_stations(edit rng, is_busy) }
  for i in 0..8 {
    request = draw_request(edit rng, is_busy, most_periods)
    search = Search(stops_of(model, request), periods_of(request), request.max_shift, traffic)
    found = search.fit()
    expected = model.fit(request)
    expect found.map(it => ModelFit {
      shift: it.schedule.shift,
      bays: it.calls.map(call => Text(call.bay)),
    }) == expected

    unshifted = Schedule { periods: periods_of(request), shift: 0 }
    obstacle = first_obstacle("r{i}", stops_of(model, request), unshifted, traffic)
    expect obstacle?.collision.second == model.first_unavoidable_second(request)

    if found is some(fit) and expected is some(model_fit) {
      traffic.add("r{i}", Route {
        planner: "",
        corridor: "c",
        schedule: fit.schedule,
        calls: fit.calls,
      })

      model.book("r{i}", request, model_fit)
    }
  }
}

test "the nearby headway is the one that a plain model finds" (seed: u64) {
  most_periods = each(1, 4)
  var rng = random.new(seed), traffic = Traffic()
  var model = Model { stations: draw_stations(edit rng, true) }
  for i in 0..6 {
    request = ModelRequest { ..draw_request(edit rng, true, most_periods), max_shift: rng.below(8) }
    search = Search(stops_of(model, request), periods_of(request), request.max_shift, traffic)
    found = search.nearby_fit().map(((_, fit)) => fit)
    expected = model.nearby(request)
    expect found.map(it => it.schedule.periods) == expected.map(it => periods_of(it))

    (fit, offered) = (found else continue, expected else continue)
    traffic.add("r{i}", Route {
      planner: "",
      corridor: "c",
      schedule: fit.schedule,
      calls: fit.calls,
    })

    model.book("r{i}", offered, model.fit(offered) else panic("the model found this headway"))
  }
}
