// Finds a shift and a bay at each stop that keep a new route clear of the booked ones.
// `State.rules` checks each route again before it's saved.
part proofs/search

import ./corridor { Name, Stop, Timing }
import ./pattern { day, Collision, Headway, Pattern }
import ./period { Period }
import ./route { Call }
import ./schedule { Hours, Schedule, SecondOfDay }
import ./second_set { SecondSet }
import ./series { Series }
import ./traffic { Booking, Traffic }

const max_headway_change = 600

pub fn one_period(hours: Hours, headway: Headway, shift: SecondOfDay) -> Schedule {
  Schedule {
    periods: [Period { start: hours.from, end: hours.from + hours.length(), headway }],
    shift,
  }
}

spec fn hours_of(schedule: Schedule) -> Hours {
  Hours { from: schedule.periods[0].start, until: schedule.periods[0].end % day }
}

spec fn has_hours(schedule: Schedule, hours: Hours) -> Bool {
  schedule.periods.size == 1 and hours_of(schedule) == hours
}

pub data Fit { schedule: Schedule, calls: List<Call> }

// What the booked routes leave for one with these stops and hours, whatever its headway.
pub type Search {
  pub readonly hours: Hours,
  pub readonly max_shift: SecondOfDay,
  stops: List<StopChoices>,
  pub readonly asked_stops: ProofOnly<List<Stop>>,
  pub readonly traffic: ProofOnly<Traffic>,
}
  claim @stops.size == @asked_stops.size and @stops.size > 0
  claim every i, stop in @stops { stop.stands_for(@asked_stops[i], @hours, @traffic) }

data StopChoices { station: Name, timing: Timing, bays: List<BayChoice> }

// `blocked` has the departures, in seconds after the hours begin, whose bus would meet another
// here.
data BayChoice { name: Name, blocked: SecondSet }

pub fn Search.new(stops: [Stop], hours: Hours, max_shift: SecondOfDay, traffic: Traffic) -> Search {
  proved require stops.size > 0
  claim never panics
  claim result.asked_stops == stops and identical(result.traffic, traffic)
  claim result.hours == hours and result.max_shift == max_shift

  Search {
    hours,
    max_shift,
    stops: stops.map(stop => StopChoices(stop, hours, traffic)),
    asked_stops: proof_only(stops),
    traffic: proof_only(traffic),
  }
}

fn StopChoices.new(stop: Stop, hours: Hours, traffic: Traffic) -> StopChoices {
  claim never panics
  claim result.stands_for(stop, hours, traffic)

  bays = stop.bays.map(name => BayChoice(name, stop, hours, traffic))
  StopChoices { station: stop.station, timing: stop.timing, bays }
}

fn BayChoice.new(name: Name, stop: Stop, hours: Hours, traffic: Traffic) -> BayChoice {
  claim never panics
  claim result.name == name and result.stands_for(stop, hours, traffic)

  bookings = traffic.at(stop.station, name)
  bay = BayChoice { name, blocked: blocked_departures(hours, stop.timing, bookings) }
  prove every schedule: Schedule {
    if has_hours(schedule, hours) {
      bay.admits(schedule.periods[0].headway, schedule.shift)
        == traffic.is_free(stop.station, name, schedule.pattern(stop.timing))
    }
  } by {
    admits_is_exact(bay, schedule, stop.timing, bookings)
  }

  bay
}

fn blocked_departures(hours: Hours, timing: Timing, bookings: [Booking]) -> SecondSet {
  claim never panics
  claim every departure: Int {
    result.holds(departure) == is_blocked(departure, hours, timing, bookings)
  }

  var blocked = SecondSet()
  for at, booking in bookings {
    invariant every departure: Int {
      blocked.holds(departure) == is_blocked(departure, hours, timing, bookings[..at])
    }

    for period in 0..booking.pattern.schedule.periods.size {
      block_departures(edit blocked, hours, timing, booking.pattern.series(period))
    }
  }

  blocked
}

fn block_departures(edit blocked: SecondSet, hours: Hours, timing: Timing, series: Series) {
  // A booked bus blocks this many departures in a row. With the first of them, our bus would
  // still be in the bay for one second after that one arrives.
  width = timing.dwell + series.dwell - 1
  first = series.first_arrival - timing.dwell + 1 - timing.arrives_after - hours.from

  for trip in 0..series.trips {
    invariant every departure: Int {
      blocked.holds(departure)
        == ((old blocked).holds(departure)
          or 0 <= departure < hours.length() and any done in 0..trip {
            meets(hours.from + departure + timing.arrives_after, timing.dwell, series, done)
          })
    }

    from = (first + trip * series.headway).floor_mod(day)
    blocked.add_range(from, min(from + width, hours.length()))
    blocked.add_range(0, min(from + width - day, hours.length()))  // the part that wraps around
  }
}

pub spec fn Search.allows(self, schedule: Schedule) -> Bool {
  has_hours(schedule, @hours)
    and schedule.shift <= @max_shift
    and @traffic.has_room(@asked_stops, schedule)
}

// Whether the fit has room, and no smaller shift at its headway does.
pub spec fn Search.is_best(self, fit: Fit) -> Bool {
  @allows(fit.schedule)
    and fit.calls.size == @asked_stops.size
    and every i, call in fit.calls {
      @traffic.is_first_choice(call, @asked_stops[i], fit.schedule)
    }
    and every other: Schedule {
      if @allows(other) and other.periods[0].headway == fit.schedule.periods[0].headway {
        fit.schedule.shift <= other.shift
      }
    }
}

// Returns the smallest shift that fits, with the first bay at each stop that's free all day.
pub fn Search.fit(self, headway: Headway) -> Fit? {
  claim never panics
  claim if result is some(fit) { fit.schedule.periods[0].headway == headway and @is_best(fit) }
  claim if result is none {
    every schedule: Schedule {
      schedule.periods[0].headway != headway or not @allows(schedule)
    }
  }

  // The sets of seconds say all that the booked routes do, so the rest only reasons about them.
  prove every schedule: Schedule {
    if has_hours(schedule, @hours) {
      @traffic.has_room(@asked_stops, schedule) == @admits(schedule)
    }
  }

  shift_count = min(@max_shift + 1, min(headway, @hours.length()))
  var shifts = SecondSet()
  shifts.add_range(0, shift_count)

  // Once the shift is chosen, the bay at one stop has no effect on any other.
  for at, stop in @stops {
    invariant every shift: Int {
      shifts.holds(shift)
        == (0 <= shift < shift_count and every i in 0..at { @stops[i].admits(headway, shift) })
    }

    shifts = @served_shifts(stop, headway, shifts)
    if shifts.is_empty() { return none }
  }

  longest_stop = @stops.max_by(stop => stop.timing.dwell) else panic("a route has stops")
  for shift in 0..shift_count {
    if not shifts.has(shift) { continue }
    schedule = one_period(@hours, headway, shift)
    if schedule.pattern(longest_stop.timing).first_collision_with_itself() is none {
      prove @admits(schedule)
      calls = @stops.map(stop => stop.call(schedule))
      prove every i, call in calls {
        @traffic.is_first_choice(call, @asked_stops[i], schedule)
      } by {
        first_choice_is_exact(@stops[i], @asked_stops[i], @traffic, call, schedule)
      }

      return Fit { schedule, calls }
    }
  }

  none
}

pub spec fn is_nearby(headway: Headway, asked: Headway) -> Bool {
  distance = (headway - asked).abs()
  0 < distance <= 10 * 60 and 2 * distance <= asked
}

pub spec fn is_nearer(headway: Headway, other: Headway, asked: Headway) -> Bool {
  (distance, other_distance) = ((headway - asked).abs(), (other - asked).abs())
  distance < other_distance or distance == other_distance and headway > other
}

// Returns a fit at the closest other headway that has one, up to half of this headway or ten
// minutes away. On a tie it takes the longer, which needs no more buses.
pub fn Search.nearby_fit(self, headway: Headway) -> Fit? {
  claim never panics
  claim if result is some(fit) {
    is_nearby(fit.schedule.periods[0].headway, headway) and @is_best(fit)
  }

  claim every other: Schedule {
    if @allows(other) and is_nearby(other.periods[0].headway, headway) {
      result is some(fit)
        and not is_nearer(other.periods[0].headway, fit.schedule.periods[0].headway, headway)
    }
  }

  for distance in 1..min(headway / 2, max_headway_change) + 1 {
    invariant every other: Schedule {
      if 0 < (other.periods[0].headway - headway).abs() < distance { not @allows(other) }
    }

    if Headway.of(headway + distance) is some(longer) and @fit(longer) is some(fit) { return fit }
    if @fit(headway - distance) is some(fit) { return fit }
  }

  none
}

// Returns those of the shifts with which this stop has a bay that's free all day.
fn Search.served_shifts(self, stop: StopChoices, headway: Headway, shifts: SecondSet) -> SecondSet {
  proved require every bay in stop.bays { bay.is_within(@hours) }
  claim never panics
  claim every shift: Int {
    result.holds(shift) == (shifts.holds(shift) and stop.admits(headway, shift))
  }

  var served = SecondSet()
  for bay in stop.bays { served.add_all(@free_shifts(bay, headway, shifts)) }
  served
}

// Returns those of the shifts with which every bus finds this bay free.
fn Search.free_shifts(self, bay: BayChoice, headway: Headway, shifts: SecondSet) -> SecondSet {
  proved require bay.is_within(@hours)
  claim never panics
  claim every shift: Int {
    result.holds(shift) == (shifts.holds(shift) and bay.admits(headway, shift))
  }

  var free = copy shifts
  for trip in 0..@hours.length().ceil_div(headway) {
    invariant every shift: Int {
      free.holds(shift)
        == (shifts.holds(shift)
          and every done in 0..trip { not bay.blocked.holds(shift + done * headway) })
    }

    free.remove_all(bay.blocked, trip * headway)
    if free.is_empty() { break }
  }

  free
}

fn StopChoices.call(self, schedule: Schedule) -> Call {
  proved require @admits(schedule.periods[0].headway, schedule.shift)
  proved require every bay in @bays { bay.is_within(hours_of(schedule)) }
  claim never panics
  claim @is_first_choice(result, schedule)

  bay = @bays.first_where(bay => bay.is_free(schedule))
    else panic("a shift that's left has a free bay at every stop")

  Call { station: @station, bay: bay.name, timing: @timing }
}

fn BayChoice.is_free(self, schedule: Schedule) -> Bool {
  claim if @is_within(hours_of(schedule)) {
    result == @admits(schedule.periods[0].headway, schedule.shift)
  }

  every trip in 0..schedule.trips() {
    not @blocked.has(schedule.shift + trip * schedule.periods[0].headway)
  }
}
