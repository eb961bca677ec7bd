// Which shifts the booked routes leave free for a new route in one bay.
part proofs/bay_choice

import ./corridor { Name, Stop, Timing }
import ./pattern { Pattern }
import ./period { Change, Period, Periods }
import ./schedule { Schedule }
import ./second_set { SecondSet }
import ./seconds { day, Headway, SecondOfDay }
import ./series { Overlap, Series }
import ./traffic { Booking, Traffic }

// Trying another headway only has to look at that period's trips, since it has a set for what the
// others rule out. So twelve periods take little longer to search than one that's as long.
pub type BayChoice { pub readonly name: Name, periods: List<PeriodChoice> }
  claim every it in @periods { 1 <= it.length <= day and is_within(it.blocked, it.length) }

// `blocked` has the departures, in seconds after the period starts, whose bus would meet another
// here. `barred` has the shifts with which a bus of one of the other periods would.
data PeriodChoice { length: Int, blocked: SecondSet, barred: SecondSet }

pub spec fn BayChoice.has_period(self, period: Int) -> Bool { 0 <= period < @periods.size }

// Whether the bay is free all day, with that change and this shift.
pub spec fn BayChoice.admits(self, change: Change, shift: Int) -> Bool {
  @periods.get(change.period) is some(it)
    and not it.barred.holds(shift)
    and misses(it.blocked, change.headway, shift)
}

// The bay admits just the schedules whose buses meet no booked one there.
pub spec fn BayChoice.stands_for(self, stop: Stop, periods: Periods, traffic: Traffic) -> Bool {
  @periods.size == periods.size and every change: Change {
    every schedule: Schedule {
      if change.gives(schedule.periods, periods) {
        @admits(change, schedule.shift)
          == traffic.is_free(stop.station, @name, Pattern(schedule, stop.timing))
      }
    }
  }
}

pub fn BayChoice.new(name: Name, stop: Stop, periods: Periods, traffic: Traffic) -> BayChoice {
  claim never panics
  claim result.name == name and result.stands_for(stop, periods, traffic)

  (start, end) = (periods[0].start, periods[periods.size - 1].end)
  bookings = traffic.at(stop.station, name)
  all_day = blocked_departures(start, end - start, stop.timing, bookings)
  blocked = periods.map(period => all_day.slice(period.start - start, period.length()))
  prove every i, period in periods {
    is_blocked_in(blocked[i], period.start, period.length(), stop.timing, bookings)
  }

  barred = barred_by_others(periods, blocked)
  choices = List.filled_by(periods.size, i => {
    PeriodChoice { length: periods[i].length(), blocked: blocked[i], barred: barred[i] }
  })

  bay = BayChoice { name, periods: choices }
  prove every change: Change {
    every schedule: Schedule {
      if change.gives(schedule.periods, periods) {
        bay.admits(change, schedule.shift)
          == traffic.is_free(stop.station, name, Pattern(schedule, stop.timing))
      }
    }
  } by {
    if change.gives(schedule.periods, periods) {
      misses_all_is_exact(blocked, Pattern(schedule, stop.timing), bookings)
      prove barred[change.period].holds(schedule.shift) == any other in 0..periods.size {
        other != change.period
          and not misses(blocked[other], periods[other].headway, schedule.shift)
      }
    }
  }

  bay
}

// Returns those of the `length` departures from `start` whose bus would meet a booked one.
fn blocked_departures(start: Int, length: Int, timing: Timing, bookings: [Booking]) -> SecondSet {
  proved require 0 <= start < day, 1 <= length <= day
  claim never panics
  claim is_blocked_in(result, start, length, timing, bookings)

  var blocked = SecondSet()
  for booking in bookings {
    spec earlier = blocked
    for period in 0..booking.pattern.schedule.periods.size {
      invariant every departure: Int {
        blocked.holds(departure)
          == (earlier.holds(departure)
            or 0 <= departure < length and any done in 0..period {
              meets_any(
                start + departure + timing.arrives_after,
                timing.dwell,
                booking.pattern.series(done),
              )
            })
      }

      block_departures(edit blocked, start, length, timing, booking.pattern.series(period))
    }
  }

  blocked
}

fn block_departures(
  edit blocked: SecondSet,
  start: Int,
  length: Int,
  timing: Timing,
  series: Series,
) {
  proved require 0 <= start < day, 1 <= length <= day
  claim never panics
  claim every departure: Int {
    blocked.holds(departure)
      == ((old blocked).holds(departure)
        or 0 <= departure < length
          and meets_any(start + departure + timing.arrives_after, timing.dwell, series))
  }

  // A booked bus blocks this many departures in a row. With the first of them, our bus would
  // still be in the bay for one second after that one arrives.
  width = timing.dwell + series.dwell - 1
  first = series.first_arrival - timing.dwell + 1 - timing.arrives_after - start

  for trip in 0..series.trips {
    invariant every departure: Int {
      blocked.holds(departure)
        == ((old blocked).holds(departure)
          or 0 <= departure < length and any done in 0..trip {
            meets(start + departure + timing.arrives_after, timing.dwell, series, done)
          })
    }

    from = (first + trip * series.headway).floor_mod(day)
    blocked.add_range(from, min(from + width, length))
    blocked.add_range(0, min(from + width - day, length))  // the part that wraps around
  }
}

// For each period, returns the shifts that the other periods rule out.
fn barred_by_others(periods: Periods, blocked: [SecondSet]) -> List<SecondSet> {
  proved require blocked.size == periods.size
  proved require every i, period in periods { is_within(blocked[i], period.length()) }
  claim never panics
  claim result.size == periods.size
  claim every i in 0..periods.size {
    every shift: Int {
      if every period in periods { 0 <= shift < period.length() } {
        result[i].holds(shift) == any other in 0..periods.size {
          other != i and bars(periods[other], blocked[other], shift)
        }
      }
    }
  }

  var barred = List.filled(periods.size, SecondSet())
  if periods.size == 1 { return barred }

  // No shift is as long as the shortest period, so together these sets are at most a day long.
  shortest = periods.map(period => period.length()).min() else panic("a route has periods")
  for at, period in periods {
    invariant barred.size == periods.size and every i in 0..periods.size {
      every shift: Int {
        barred[i].holds(shift)
          == (0 <= shift < shortest
            and any other in 0..at { other != i and bars(periods[other], blocked[other], shift) })
      }
    }

    var shifts = SecondSet.of_range(0, min(shortest, period.headway))
    var free = copy shifts
    remove_blocked(edit free, blocked[at], period.length(), period.headway)
    shifts.remove_all(free, 0)
    prove every shift: Int {
      shifts.holds(shift) == (0 <= shift < shortest and bars(period, blocked[at], shift))
    }

    spec earlier = barred
    for other in 0..periods.size {
      invariant barred.size == periods.size and every i in 0..periods.size {
        every shift: Int {
          barred[i].holds(shift)
            == (earlier[i].holds(shift) or i < other and i != at and shifts.holds(shift))
        }
      }

      if other != at { barred[other].add_all(shifts) }
    }
  }

  barred
}

// Returns those of the shifts with which every bus finds this bay free.
pub fn BayChoice.free_shifts(self, change: Change, shifts: SecondSet) -> SecondSet {
  proved require @has_period(change.period)
  claim never panics
  claim every shift: Int {
    result.holds(shift) == (shifts.holds(shift) and @admits(change, shift))
  }

  changed = @periods[change.period]
  var free = copy shifts
  free.remove_all(changed.barred, 0)
  remove_blocked(edit free, changed.blocked, changed.length, change.headway)
  free
}

pub fn BayChoice.is_free(self, change: Change, shift: SecondOfDay) -> Bool {
  proved require @has_period(change.period)
  claim never panics
  claim result == @admits(change, shift)

  changed = @periods[change.period]
  not changed.barred.has(shift) and every trip in 0..changed.length.ceil_div(change.headway) {
    not changed.blocked.has(shift + trip * change.headway)
  }
}

// Removes the shifts with which one of a period's buses would leave in a second that's blocked.
fn remove_blocked(edit shifts: SecondSet, blocked: SecondSet, length: Int, headway: Headway) {
  proved require 1 <= length <= day, is_within(blocked, length)
  claim never panics
  claim every shift: Int {
    shifts.holds(shift) == ((old shifts).holds(shift) and misses(blocked, headway, shift))
  }

  for trip in 0..length.ceil_div(headway) {
    invariant every shift: Int {
      shifts.holds(shift)
        == ((old shifts).holds(shift)
          and every done in 0..trip { not blocked.holds(shift + done * headway) })
    }

    if shifts.is_empty() { break }
    shifts.remove_all(blocked, trip * headway)
  }
}
