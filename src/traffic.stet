// The booked routes, looked up by the bays that they use.
import ./pattern { Pattern }
import ./route { Route }
import ./schedule { Schedule }

// One route's use of one bay.
pub data Booking { route: Text, schedule: Schedule, pattern: Pattern }

// A bay is known by its name and its station's, so corridors that list the same one share it.
pub type Traffic { by_bay: Map<(Text, Text), List<Booking>> = Map() }

pub fn Traffic.new() -> Traffic { Traffic {} }

pub fn Traffic.add(edit self, name: Str, route: Route) {
  for call in route.calls {
    pattern = route.schedule.pattern(call.timing)
    booking = Booking { route: name, schedule: route.schedule, pattern }
    @by_bay.get_or_insert((call.station, call.bay), []).push(booking)
  }
}

pub fn Traffic.at(self, station: Str, bay: Str) -> [Booking] {
  if @by_bay.get((station, bay)) is some(bookings) { bookings[..] } else { [] }
}

// Whether these buses would never meet a booked one in this bay.
pub spec fn Traffic.is_free(self, station: Str, bay: Str, pattern: Pattern) -> Bool {
  every booking in @at(station, bay) { pattern.avoids(booking.pattern) }
}
