// The booked routes, looked up by the bays that they use.
import server/store
import ./corridor { Name, Stop }
import ./pattern { Pattern }
import ./route { Call, Route }
import ./schedule { Schedule }

pub type Routes = store.Table<Text, Route>

// One route's use of one bay.
pub data Booking { route: Text, pattern: Pattern }

// A booking under the bay where it might be listed.
pub spec data Listing { station: Name, bay: Name, booking: Booking }

pub spec fn Listing.is_call(self, call: Call, schedule: Schedule) -> Bool {
  @station == call.station
    and @bay == call.bay
    and @booking.pattern == Pattern(schedule, call.timing)
}

pub spec fn Listing.is_of(self, route: Route) -> Bool {
  any call in route.calls { @is_call(call, route.schedule) }
}

// A bay is known by its name and its station's, so corridors that list the same one share it.
pub type Traffic { by_bay: Map<(Text, Text), List<Booking>> = Map() }

pub fn Traffic.new() -> Traffic { Traffic {} }

// Whether each bay has all of these routes that use it, and nothing else.
pub spec fn Traffic.lists(self, routes: Routes) -> Bool {
  every it: Listing {
    @has(it) == (routes.row(it.booking.route) is some(route) and it.is_of(route))
  }
}

pub spec fn Traffic.has(self, it: Listing) -> Bool { @at(it.station, it.bay).has(it.booking) }

pub fn Traffic.of(routes: Routes) -> Traffic {
  claim result.lists(routes)

  var traffic = Traffic()
  for row in routes.all() {
    invariant every it: Listing {
      traffic.has(it)
        == (routes.row(it.booking.route) is some(route)
          and not _rest.rows_left().has(it.booking.route)
          and it.is_of(route))
    }

    traffic.add(row.key(), row.value())
  }

  traffic
}

pub fn Traffic.add(edit self, name: Str, route: Route) {
  claim every it: Listing {
    @has(it) == ((old self).has(it) or it.booking.route == name and it.is_of(route))
  }

  for at, call in route.calls {
    invariant every it: Listing {
      @has(it)
        == ((old self).has(it)
          or it.booking.route == name
            and any done in route.calls[..at] { it.is_call(done, route.schedule) })
    }

    pattern = Pattern(route.schedule, call.timing)
    booking = Booking { route: name, pattern }
    @by_bay.get_or_insert((call.station, call.bay), []).push(booking)
  }
}

pub fn Traffic.at(self, station: Str, bay: Str) -> [Booking] {
  if @by_bay.get((station, bay)) is some(bookings) { bookings[..] } else { [] }
}

// Whether these buses would never meet a booked one in this bay.
pub spec fn Traffic.is_free(self, station: Str, bay: Str, pattern: Pattern) -> Bool {
  every booking in @at(station, bay) { pattern.avoids(booking.pattern) }
}

// Whether buses on this schedule could use this bay all day, and never find another in it.
pub spec fn Traffic.has_room_in(self, stop: Stop, bay: Str, schedule: Schedule) -> Bool {
  pattern = Pattern(schedule, stop.timing)
  pattern.avoids_itself() and @is_free(stop.station, bay, pattern)
}

pub spec fn Traffic.has_room(self, stops: [Stop], schedule: Schedule) -> Bool {
  every stop in stops {
    any bay in stop.bays { @has_room_in(stop, bay, schedule) }
  }
}

// Whether the call is at this stop, in the first of its bays that has room.
pub spec fn Traffic.is_first_choice(self, call: Call, stop: Stop, schedule: Schedule) -> Bool {
  call.station == stop.station and call.timing == stop.timing and any i in 0..stop.bays.size {
    call.bay == stop.bays[i]
      and @has_room_in(stop, call.bay, schedule)
      and every j in 0..i { not @has_room_in(stop, stop.bays[j], schedule) }
  }
}

// Whether the route could be booked beside these, with no two buses ever in one bay.
pub spec fn fits_among(route: Route, routes: Routes) -> Bool {
  route.avoids_itself() and every name: Text {
    if routes.row(name) is some(other) { route.avoids(other) }
  }
}

// The search and the store's clash check agree on which routes fit.
pub proof fn agrees_with_the_clash_check(traffic: Traffic, routes: Routes, new_route: Route) {
  require traffic.lists(routes)
  claim fits_among(new_route, routes) == every call in new_route.calls {
    Pattern(new_route.schedule, call.timing).avoids_itself()
      and traffic.is_free(call.station, call.bay, Pattern(new_route.schedule, call.timing))
  }

  route.a_route_meets_itself_where_a_pattern_does(new_route)
  prove every name: Text {
    if routes.row(name) is some(other) and not new_route.avoids(other) {
      any call in new_route.calls {
        not traffic.is_free(call.station, call.bay, Pattern(new_route.schedule, call.timing))
      }
    }
  } by {
    if routes.row(name) is some(other) {
      route.routes_meet_where_patterns_do(new_route, other)
      prove every call in other.calls {
        traffic.has(Listing {
          station: call.station,
          bay: call.bay,
          booking: Booking { route: name, pattern: Pattern(other.schedule, call.timing) },
        })
      }
    }
  }

  prove every call in new_route.calls {
    every booking in traffic.at(call.station, call.bay) {
      if fits_among(new_route, routes) {
        Pattern(new_route.schedule, call.timing).avoids(booking.pattern)
      }
    }
  } by {
    prove traffic.has(Listing { station: call.station, bay: call.bay, booking })
    if routes.row(booking.route) is some(other) {
      route.routes_meet_where_patterns_do(new_route, other)
    }
  }
}
