// Finds a shift and a bay at each stop that keep a new route clear of the booked ones.
// `State.rules` checks each route again before it's saved.
part proofs/search

import ./bay_choice { BayChoice }
import ./corridor { Name, Stop, Timing }
import ./pattern { least_shift, Pattern }
import ./period { Change, Periods }
import ./route { Call }
import ./schedule { Schedule }
import ./second_set { SecondSet }
import ./seconds { Headway, SecondOfDay }
import ./traffic { Traffic }

const max_headway_change = 600

pub data Fit { schedule: Schedule, calls: List<Call> }

// What the booked routes leave for one with these stops and periods, even if any one of its
// headways is changed.
pub type Search {
  pub readonly periods: Periods,
  pub readonly max_shift: SecondOfDay,
  stops: List<StopChoices>,
  pub readonly asked_stops: ProofOnly<List<Stop>>,
  pub readonly traffic: ProofOnly<Traffic>,
}
  claim @stops.size == @asked_stops.size and @stops.size > 0
  claim every i, stop in @stops { stop.stands_for(@asked_stops[i], @periods, @traffic) }

data StopChoices { station: Name, timing: Timing, bays: List<BayChoice> }

pub fn Search.new(
  stops: [Stop],
  periods: Periods,
  max_shift: SecondOfDay,
  traffic: Traffic,
) -> Search {
  proved require stops.size > 0
  claim never panics
  claim result.asked_stops == stops and identical(result.traffic, traffic)
  claim result.periods == periods and result.max_shift == max_shift

  Search {
    periods,
    max_shift,
    stops: stops.map(stop => StopChoices(stop, periods, traffic)),
    asked_stops: proof_only(stops),
    traffic: proof_only(traffic),
  }
}

fn StopChoices.new(stop: Stop, periods: Periods, traffic: Traffic) -> StopChoices {
  claim never panics
  claim result.stands_for(stop, periods, traffic)

  bays = stop.bays.map(name => BayChoice(name, stop, periods, traffic))
  StopChoices { station: stop.station, timing: stop.timing, bays }
}

// Whether the schedule has room, whatever its periods are.
pub spec fn Search.allows(self, schedule: Schedule) -> Bool {
  schedule.shift <= @max_shift and @traffic.has_room(@asked_stops, schedule)
}

// Whether the fit has room, and no smaller shift of its periods does.
pub spec fn Search.is_best(self, fit: Fit) -> Bool {
  @allows(fit.schedule)
    and fit.calls.size == @asked_stops.size
    and every i, call in fit.calls {
      @traffic.is_first_choice(call, @asked_stops[i], fit.schedule)
    }
    and every other: Schedule {
      if @allows(other) and other.periods == fit.schedule.periods {
        fit.schedule.shift <= other.shift
      }
    }
}

// Returns the smallest shift that fits, with the first bay at each stop that's free all day.
pub fn Search.fit(self) -> Fit? {
  claim never panics
  claim if result is some(fit) { fit.schedule.periods == @periods and @is_best(fit) }
  claim if result is none {
    every schedule: Schedule { schedule.periods != @periods or not @allows(schedule) }
  }

  // The bays' sets are laid out to answer for one period's change of headway. So the route as it
  // was asked for is searched as a change that gives a period the headway that it already has.
  @fit_with(Change { period: 0, headway: @periods[0].headway })
}

// Whether any shift has room after this change.
pub spec fn Search.has_room_with(self, change: Change) -> Bool {
  any schedule: Schedule {
    change.gives(schedule.periods, @periods) and @allows(schedule)
  }
}

fn Search.fit_with(self, change: Change) -> Fit? {
  proved require 0 <= change.period < @periods.size
  claim never panics
  claim if result is some(fit) {
    change.gives(fit.schedule.periods, @periods) and @is_best(fit)
  }

  claim if result is none { not @has_room_with(change) }

  periods = change.applied_to(@periods)
  longest_stop = @stops.max_by(stop => stop.timing.dwell) else panic("a route has stops")
  least = least_shift(periods, longest_stop.timing.dwell)
  var limit: Int = @max_shift + 1
  for at, period in periods {
    invariant every shift: Int {
      (shift < limit)
        == (shift <= @max_shift and every i in 0..at { shift < periods[i].shift_limit() })
    }

    limit = min(limit, period.shift_limit())
  }

  var shifts = SecondSet.of_range(least, limit)

  // The sets of seconds say all that the booked routes do, so the rest only reasons about them.
  prove every schedule: Schedule {
    if change.gives(schedule.periods, @periods) {
      schedule.periods == periods
        and @allows(schedule)
          == (least <= schedule.shift < limit
            and every stop in @stops { stop.admits(change, schedule.shift) })
    }
  } by {
    if change.gives(schedule.periods, @periods) {
      prove schedule.periods == periods
      has_room_is_exact(self, change, schedule, longest_stop.timing)
    }
  }

  // Once the shift is chosen, the bay at one stop has no effect on any other.
  for at, stop in @stops {
    invariant every shift: Int {
      shifts.holds(shift)
        == (least <= shift < limit and every i in 0..at { @stops[i].admits(change, shift) })
    }

    shifts = stop.served_shifts(change, shifts)
    if shifts.is_empty() { return none }
  }

  for shift in least..limit {
    if not shifts.has(shift) { continue }
    schedule = Schedule { periods, shift }
    calls = @stops.map(stop => stop.call(change, shift))
    prove @allows(schedule)
    prove every i, call in calls { @traffic.is_first_choice(call, @asked_stops[i], schedule) } by {
      first_choice_is_exact(@stops[i], @asked_stops[i], @periods, @traffic, call, change, schedule)
    }

    return Fit { schedule, calls }
  }

  none
}

// Whether this change is nearby, and no nearer one has room.
pub spec fn Search.is_nearest(self, change: Change) -> Bool {
  change.is_nearby(@periods) and every other: Change {
    if other.is_nearby(@periods) and other.is_nearer(change, @periods) { not @has_room_with(other) }
  }
}

// Returns a fit with one period's headway changed by as little as will do, up to half of that
// headway or ten minutes. On a tie it lengthens, which needs no more buses, and then it takes the
// earlier period.
pub fn Search.nearby_fit(self) -> (Change, Fit)? {
  claim never panics
  claim if result is some((change, fit)) {
    @is_nearest(change) and change.gives(fit.schedule.periods, @periods) and @is_best(fit)
  } else {
    every change: Change { not (change.is_nearby(@periods) and @has_room_with(change)) }
  }

  // Taking one period at a time keeps its sets in the processor's cache.
  var best: (Change, Fit)? = none
  for at in 0..@periods.size {
    invariant if best is some((change, fit)) {
      change.period < at
        and change.is_nearby(@periods)
        and change.gives(fit.schedule.periods, @periods)
        and @is_best(fit)
    }

    invariant every other: Change {
      if other.period < at and other.is_nearby(@periods) and @has_room_with(other) {
        best is some((change, _)) and not other.is_nearer(change, @periods)
      }
    }

    (change, fit) = @nearby_fit_in(at) else continue
    if best is some((earlier, _)) and @rank(earlier) <= @rank(change) { continue }
    best = (change, fit)
  }

  best
}

// Orders the offers of different periods, with the nearest lowest. A lengthening comes just before
// a shortening of as many seconds.
fn Search.rank(self, change: Change) -> Int {
  proved require 0 <= change.period < @periods.size

  seconds = change.headway - @periods[change.period].headway
  if seconds > 0 { 2 * seconds - 1 } else { -2 * seconds }
}

fn Search.nearby_fit_in(self, period: Int) -> (Change, Fit)? {
  proved require 0 <= period < @periods.size
  claim never panics
  claim if result is some((change, fit)) {
    change.period == period
      and change.is_nearby(@periods)
      and change.gives(fit.schedule.periods, @periods)
      and @is_best(fit)
  }

  claim every other: Change {
    if other.period == period and other.is_nearby(@periods) and @has_room_with(other) {
      result is some((change, _)) and not other.is_nearer(change, @periods)
    }
  }

  headway = @periods[period].headway
  for distance in 1..min(headway / 2, max_headway_change) + 1 {
    if Headway.of(headway + distance) is some(longer) {
      change = Change { period, headway: longer }
      if @fit_with(change) is some(fit) { return (change, fit) }
    }

    change = Change { period, headway: headway - distance }
    if @fit_with(change) is some(fit) { return (change, fit) }
  }

  none
}

// Returns those of the shifts with which this stop has a bay that's free all day.
fn StopChoices.served_shifts(self, change: Change, shifts: SecondSet) -> SecondSet {
  proved require every bay in @bays { bay.has_period(change.period) }
  claim never panics
  claim every shift: Int {
    result.holds(shift) == (shifts.holds(shift) and @admits(change, shift))
  }

  var served = SecondSet()
  for bay in @bays { served.add_all(bay.free_shifts(change, shifts)) }
  served
}

fn StopChoices.call(self, change: Change, shift: SecondOfDay) -> Call {
  proved require @admits(change, shift)
  proved require every bay in @bays { bay.has_period(change.period) }
  claim never panics
  claim @is_first_choice(result, change, shift)

  bay = @bays.first_where(bay => bay.is_free(change, shift))
    else panic("a shift that's left has a free bay at every stop")

  Call { station: @station, bay: bay.name, timing: @timing }
}
