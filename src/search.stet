// Finds a shift and a bay at each stop that keep a new route clear of the booked ones. It only
// proposes, since `State.rules` checks each route again before it's saved.
part proofs/search

import ./corridor { Name, Stop, Timing }
import ./pattern { day, Collision, Headway, Pattern }
import ./route { Call }
import ./schedule { Hours, Schedule, SecondOfDay }
import ./second_set { SecondSet }
import ./traffic { Booking, Traffic }

const max_headway_change = 600

pub data Fit { schedule: Schedule, calls: List<Call> }

// What the booked routes leave for one with these stops and hours, whatever its headway.
pub type Search {
  pub readonly hours: Hours,
  pub readonly max_shift: SecondOfDay,
  stops: List<StopChoices>,
  pub readonly asked_stops: ProofOnly<List<Stop>>,
  pub readonly traffic: ProofOnly<Traffic>,
}
  claim @stops.size == @asked_stops.size
  claim every i, stop in @stops { stop.stands_for(@asked_stops[i], @hours, @traffic) }

data StopChoices { station: Name, timing: Timing, bays: List<BayChoice> }

// `blocked` has the departures, in seconds after the hours begin, whose bus would meet another
// here.
data BayChoice { name: Name, blocked: SecondSet }

spec fn BayChoice.admits(self, headway: Headway, shift: Int) -> Bool {
  every trip in 0..day { not @blocked.holds(shift + trip * headway) }
}

// The bay admits just the schedules whose buses meet no booked one there.
spec fn BayChoice.stands_for(self, stop: Stop, hours: Hours, traffic: Traffic) -> Bool {
  every departure: Int { departure < hours.length() or not @blocked.holds(departure) }
    and every schedule: Schedule {
      if schedule.hours == hours {
        @admits(schedule.headway, schedule.shift)
          == traffic.is_free(stop.station, @name, schedule.pattern(stop.timing))
      }
    }
}

spec fn StopChoices.stands_for(self, stop: Stop, hours: Hours, traffic: Traffic) -> Bool {
  @station == stop.station
    and @timing == stop.timing
    and @bays.size == stop.bays.size
    and every i, bay in @bays {
      bay.name == stop.bays[i] and bay.stands_for(stop, hours, traffic)
    }
}

pub fn Search.new(stops: [Stop], hours: Hours, max_shift: SecondOfDay, traffic: Traffic) -> Search {
  claim never panics
  claim result.asked_stops == stops and identical(result.traffic, traffic)
  claim result.hours == hours and result.max_shift == max_shift

  Search {
    hours,
    max_shift,
    stops: stops.map(stop => StopChoices(stop, hours, traffic)),
    asked_stops: proof_only(stops),
    traffic: proof_only(traffic),
  }
}

fn StopChoices.new(stop: Stop, hours: Hours, traffic: Traffic) -> StopChoices {
  claim never panics
  claim result.stands_for(stop, hours, traffic)

  bays = stop.bays.map(name => BayChoice(name, stop, hours, traffic))
  StopChoices { station: stop.station, timing: stop.timing, bays }
}

fn BayChoice.new(name: Name, stop: Stop, hours: Hours, traffic: Traffic) -> BayChoice {
  claim never panics
  claim result.name == name and result.stands_for(stop, hours, traffic)

  bookings = traffic.at(stop.station, name)
  bay = BayChoice { name, blocked: blocked_departures(hours, stop.timing, bookings) }
  prove every schedule: Schedule {
    if schedule.hours == hours {
      bay.admits(schedule.headway, schedule.shift)
        == traffic.is_free(stop.station, name, schedule.pattern(stop.timing))
    }
  } by {
    admits_is_exact(bay, schedule, stop.timing, bookings)
  }

  bay
}

// Whether a bus that arrives then would meet the one on this trip, of any day's service.
spec fn meets(arrival: Int, dwell: Int, other: Pattern, trip: Int) -> Bool {
  other_arrival = other.first_arrival + trip * other.headway
  (arrival + dwell - 1 - other_arrival).floor_mod(day) < dwell + other.dwell - 1
}

spec fn is_blocked(departure: Int, hours: Hours, timing: Timing, bookings: [Booking]) -> Bool {
  arrival = hours.from + departure + timing.arrives_after
  0 <= departure < hours.length() and any booking in bookings {
    any trip in 0..booking.pattern.trips { meets(arrival, timing.dwell, booking.pattern, trip) }
  }
}

fn blocked_departures(hours: Hours, timing: Timing, bookings: [Booking]) -> SecondSet {
  claim never panics
  claim every departure: Int {
    result.holds(departure) == is_blocked(departure, hours, timing, bookings)
  }

  var blocked = SecondSet()
  for at, booking in bookings {
    invariant every departure: Int {
      blocked.holds(departure) == is_blocked(departure, hours, timing, bookings[..at])
    }

    // A booked bus blocks this many departures in a row. With the first of them, our bus would
    // still be in the bay for one second after that one arrives.
    pattern = booking.pattern
    width = timing.dwell + pattern.dwell - 1
    first = pattern.first_arrival - timing.dwell + 1 - timing.arrives_after - hours.from

    spec earlier = blocked
    for trip in 0..pattern.trips {
      invariant every departure: Int {
        blocked.holds(departure)
          == (earlier.holds(departure)
            or 0 <= departure < hours.length() and any done in 0..trip {
              meets(hours.from + departure + timing.arrives_after, timing.dwell, pattern, done)
            })
      }

      from = (first + trip * pattern.headway).floor_mod(day)
      blocked.add_range(from, min(from + width, hours.length()))
      blocked.add_range(0, min(from + width - day, hours.length()))  // the part that wraps around
    }
  }

  blocked
}

// Returns the smallest shift that fits, with the first bay at each stop that's free all day.
pub fn Search.fit(self, headway: Headway) -> Fit? {
  shift_count = min(@max_shift + 1, min(headway, @hours.length()))
  var shifts = SecondSet()
  shifts.add_range(0, shift_count)

  // Once the shift is chosen, the bay at one stop has no effect on any other.
  for stop in @stops {
    var served = SecondSet()
    for bay in stop.bays { served.add_all(@free_shifts(bay, headway, shifts)) }
    if served.is_empty() { return none }
    shifts = served
  }

  longest_stop = @stops.max_by(stop => stop.timing.dwell) else panic("a route has stops")
  for shift in 0..shift_count {
    if not shifts.has(shift) { continue }
    schedule = Schedule { hours: @hours, headway, shift }
    if schedule.pattern(longest_stop.timing).first_collision_with_itself() is none {
      return Fit { schedule, calls: @stops.map(stop => stop.call(schedule)) }
    }
  }

  none
}

// Returns a fit at the closest other headway that has one, up to half of this headway or ten
// minutes away. On a tie it takes the longer, which needs no more buses.
pub fn Search.nearby_fit(self, headway: Headway) -> Fit? {
  for distance in 1..min(headway / 2, max_headway_change) + 1 {
    if Headway.of(headway + distance) is some(longer) and @fit(longer) is some(fit) { return fit }
    if @fit(headway - distance) is some(fit) { return fit }
  }

  none
}

// Returns those of the shifts with which every bus finds this bay free.
fn Search.free_shifts(self, bay: BayChoice, headway: Headway, shifts: SecondSet) -> SecondSet {
  var free = shifts
  for departure in 0..@hours.length() by headway {
    free.remove_all(bay.blocked, departure)
    if free.is_empty() { break }
  }

  free
}

fn StopChoices.call(self, schedule: Schedule) -> Call {
  bay = @bays.first_where(bay => {
    every trip in 0..schedule.trips() {
      not bay.blocked.has(schedule.shift + trip * schedule.headway)
    }
  }) else panic("a shift that's left has a free bay at every stop")

  Call { station: @station, bay: bay.name, timing: @timing }
}
