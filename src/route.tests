import ./corridor { Station }
import ./samples { all_day_route, short_corridor }

test "routes clash only where they share a bay" {
  booked = all_day_route(300, 0, ["1", "1"])
  expect all_day_route(300, 0, ["2", "2"]).is_clear_of(booked)
  expect not all_day_route(300, 0, ["2", "1"]).is_clear_of(booked)
  expect all_day_route(300, 20, ["2", "1"]).is_clear_of(booked)
  expect not all_day_route(300, 20, ["1", "1"]).is_clear_of(booked)
}

test "a route has to leave room for its own buses at its longest stop" {
  expect all_day_route(30, 0, ["1", "1"]).is_clear_of_itself()
  expect not all_day_route(25, 0, ["1", "1"]).is_clear_of_itself()
}

test "a route follows a corridor that has its stations, bays and times" {
  route = all_day_route(300, 0, ["1", "2"])
  expect route.follows(short_corridor())

  var changed = short_corridor()
  changed.stations[1] = match each(0..4) {
    0 => Station { ..changed.stations[1], name: "c" }
    1 => Station { ..changed.stations[1], bays: ["1"] }
    2 => Station { ..changed.stations[1], run_seconds: 101 }
    else => Station { ..changed.stations[1], dwell_seconds: 19 }
  }

  expect not route.follows(changed)
}
