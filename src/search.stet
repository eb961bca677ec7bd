// Finds a shift and a bay at each stop that keep a new route clear of the booked ones. It only
// proposes, since `State.rules` checks each route again before it's saved.
import ./corridor { Name, Stop, Timing }
import ./pattern { day, Headway }
import ./route { Call }
import ./schedule { Hours, Schedule, SecondOfDay }
import ./second_set { SecondSet }
import ./traffic { Booking, Traffic }

const max_headway_change = 600

pub data Fit { schedule: Schedule, calls: List<Call> }

// What the booked routes leave for one with these stops and hours, whatever its headway.
pub type Search { hours: Hours, max_shift: SecondOfDay, stops: List<StopChoices> }

data StopChoices { station: Name, timing: Timing, bays: List<BayChoice> }

// `blocked` has the departures, in seconds after the hours begin, whose bus would meet another
// here.
data BayChoice { name: Name, blocked: SecondSet }

pub fn Search.new(stops: [Stop], hours: Hours, max_shift: SecondOfDay, traffic: Traffic) -> Search {
  choices = stops.map(stop => {
    bays = stop.bays.map(name => {
      BayChoice {
        name,
        blocked: blocked_departures(hours, stop.timing, traffic.at(stop.station, name)),
      }
    })

    StopChoices { station: stop.station, timing: stop.timing, bays }
  })

  Search { hours, max_shift, stops: choices }
}

fn blocked_departures(hours: Hours, timing: Timing, bookings: [Booking]) -> SecondSet {
  var blocked = SecondSet()
  for booking in bookings {
    // A booked bus blocks this many departures in a row. With the first of them, our bus would
    // still be in the bay for one second after that one arrives.
    pattern = booking.pattern
    width = timing.dwell + pattern.dwell - 1
    first = pattern.first_arrival - timing.dwell + 1 - timing.arrives_after - hours.from

    for trip in 0..pattern.trips {
      from = (first + trip * pattern.headway).floor_mod(day)
      blocked.add_range(from, min(from + width, hours.length()))
      blocked.add_range(0, min(from + width - day, hours.length()))  // the part that wraps around
    }
  }

  blocked
}

// Returns the smallest shift that fits, with the first bay at each stop that's free all day.
pub fn Search.fit(self, headway: Headway) -> Fit? {
  shift_count = min(@max_shift + 1, min(headway, @hours.length()))
  var shifts = SecondSet()
  shifts.add_range(0, shift_count)

  // Once the shift is chosen, the bay at one stop has no effect on any other.
  for stop in @stops {
    var served = SecondSet()
    for bay in stop.bays { served.add_all(@free_shifts(bay, headway, shifts)) }
    if served.is_empty() { return none }
    shifts = served
  }

  longest_stop = @stops.max_by(stop => stop.timing.dwell) else panic("a route has stops")
  for shift in 0..shift_count {
    if not shifts.has(shift) { continue }
    schedule = Schedule { hours: @hours, headway, shift }
    if schedule.pattern(longest_stop.timing).first_collision_with_itself() is none {
      return Fit { schedule, calls: @stops.map(stop => stop.call(schedule)) }
    }
  }

  none
}

// Returns a fit at the closest other headway that has one, up to half of this headway or ten
// minutes away. On a tie it takes the longer, which needs no more buses.
pub fn Search.nearby_fit(self, headway: Headway) -> Fit? {
  for distance in 1..min(headway / 2, max_headway_change) + 1 {
    if Headway.of(headway + distance) is some(longer) and @fit(longer) is some(fit) { return fit }
    if @fit(headway - distance) is some(fit) { return fit }
  }

  none
}

// Returns those of the shifts with which every bus finds this bay free.
fn Search.free_shifts(self, bay: BayChoice, headway: Headway, shifts: SecondSet) -> SecondSet {
  var free = shifts
  for departure in 0..@hours.length() by headway {
    free.remove_all(bay.blocked, departure)
    if free.is_empty() { break }
  }

  free
}

fn StopChoices.call(self, schedule: Schedule) -> Call {
  bay = @bays.first_where(bay => {
    every trip in 0..schedule.trips() {
      not bay.blocked.has(schedule.shift + trip * schedule.headway)
    }
  }) else panic("a shift that's left has a free bay at every stop")

  Call { station: @station, bay: bay.name, timing: @timing }
}
