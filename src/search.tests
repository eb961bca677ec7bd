import random
import ./model { Model, ModelFit, ModelRequest, ModelStation }
import ./obstacle { first_obstacle }
import ./route { Route }
import ./samples { corridor_of }

// The model is slow, so a world has few trips. A busy one has short times around midnight, and the
// other kind has long ones, with hours of up to a whole day.
fn draw_stations(edit rng: random.Rng, is_busy: Bool) -> List<ModelStation> {
  List.filled_by(4, i => ModelStation {
    name: "s{i}",
    bays: if rng.below(2) == 0 { ["x"] } else { ["y", "x"] },
    run: if i == 0 {
      0
    } else {
      1 + rng.below(if is_busy { 60 } else { 20_000 })
    },
    dwell: 1 + rng.below(if is_busy { 25 } else { 3_600 }),
  })
}

fn draw_request(edit rng: random.Rng, is_busy: Bool) -> ModelRequest {
  var stops: List<Int> = [0, 1, 2, 3]
  for _ in 0..rng.below(3) { _ = stops.remove(rng.below(stops.size)) }

  if is_busy {
    from = (day - 200 + rng.below(300)) % day
    max_shift = if rng.below(3) == 0 { rng.below(20) } else { day - 1 }
    ModelRequest {
      stops,
      from,
      until: from + 1 + rng.below(400),
      headway: 10 + rng.below(140),
      max_shift,
    }
  } else {
    from = rng.below(day)
    until = from + if rng.below(2) == 0 { day } else { 1 + rng.below(day) }
    ModelRequest {
      stops,
      from,
      until,
      headway: 6_000 + rng.below(day - 5_999),
      max_shift: rng.below(70),
    }
  }
}

fn stops_of(model: Model, request: ModelRequest) -> List<Stop> {
  corridor_of(model.stations).stops(request.stops.map(i => Name(model.stations[i].name)))
}

fn request_hours(request: ModelRequest) -> Hours {
  Hours { from: request.from, until: request.until % day }
}

test "the search books what a plain model books, and finds the same first collision" (
  seed: u64,
  is_busy: Bool,
) {
  var rng = random.new(seed), traffic = Traffic()
  var model = Model { stations: draw_stations(edit rng, is_busy) }
  for i in 0..8 {
    request = draw_request(edit rng, is_busy)
    search = Search(stops_of(model, request), request_hours(request), request.max_shift, traffic)
    found = search.fit(request.headway)
    expected = model.fit(request)
    expect found.map(it => ModelFit {
      shift: it.schedule.shift,
      bays: it.calls.map(call => Text(call.bay)),
    }) == expected

    unshifted = one_period(request_hours(request), request.headway, 0)
    obstacle = first_obstacle("r{i}", stops_of(model, request), unshifted, traffic)
    expect obstacle?.collision.second == model.first_unavoidable_second(request)

    if found is some(fit) and expected is some(model_fit) {
      traffic.add("r{i}", Route {
        planner: "",
        corridor: "c",
        schedule: fit.schedule,
        calls: fit.calls,
      })

      model.book("r{i}", request, model_fit)
    }
  }
}

test "the nearby headway is the one that a plain model finds" (seed: u64) {
  var rng = random.new(seed), traffic = Traffic()
  var model = Model { stations: draw_stations(edit rng, true) }
  for i in 0..6 {
    request = ModelRequest { ..draw_request(edit rng, true), max_shift: rng.below(8) }
    search = Search(stops_of(model, request), request_hours(request), request.max_shift, traffic)
    found = search.nearby_fit(request.headway)
    expect found.map(it => Int(it.schedule.periods[0].headway)) == model.nearby_headway(request)

    fit = found else continue
    offered = ModelRequest { ..request, headway: fit.schedule.periods[0].headway }
    traffic.add("r{i}", Route {
      planner: "",
      corridor: "c",
      schedule: fit.schedule,
      calls: fit.calls,
    })

    model.book("r{i}", offered, model.fit(offered) else panic("the model found this headway"))
  }
}
