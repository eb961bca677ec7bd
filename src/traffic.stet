// The booked routes, looked up by the bays that they use.
import ./corridor { Stop }
import ./pattern { Pattern }
import ./route { Call, Route }
import ./schedule { Schedule }

// One route's use of one bay.
pub data Booking { route: Text, schedule: Schedule, pattern: Pattern }

// A bay is known by its name and its station's, so corridors that list the same one share it.
pub type Traffic { by_bay: Map<(Text, Text), List<Booking>> = Map() }

pub fn Traffic.new() -> Traffic { Traffic {} }

pub fn Traffic.add(edit self, name: Str, route: Route) {
  for call in route.calls {
    pattern = route.schedule.pattern(call.timing)
    booking = Booking { route: name, schedule: route.schedule, pattern }
    @by_bay.get_or_insert((call.station, call.bay), []).push(booking)
  }
}

pub fn Traffic.at(self, station: Str, bay: Str) -> [Booking] {
  if @by_bay.get((station, bay)) is some(bookings) { bookings[..] } else { [] }
}

// Whether these buses would never meet a booked one in this bay.
pub spec fn Traffic.is_free(self, station: Str, bay: Str, pattern: Pattern) -> Bool {
  every booking in @at(station, bay) { pattern.avoids(booking.pattern) }
}

// Whether buses on this schedule could use this bay all day, and never find another in it.
pub spec fn Traffic.has_room_in(self, stop: Stop, bay: Str, schedule: Schedule) -> Bool {
  pattern = schedule.pattern(stop.timing)
  pattern.avoids_itself() and @is_free(stop.station, bay, pattern)
}

pub spec fn Traffic.has_room(self, stops: [Stop], schedule: Schedule) -> Bool {
  every stop in stops {
    any bay in stop.bays { @has_room_in(stop, bay, schedule) }
  }
}

// Whether the call is at this stop, in the first of its bays that has room.
pub spec fn Traffic.is_first_choice(self, call: Call, stop: Stop, schedule: Schedule) -> Bool {
  call.station == stop.station and call.timing == stop.timing and any i in 0..stop.bays.size {
    call.bay == stop.bays[i]
      and @has_room_in(stop, call.bay, schedule)
      and every j in 0..i { not @has_room_in(stop, stop.bays[j], schedule) }
  }
}
