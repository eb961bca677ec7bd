// Lemmas that turn facts about one period's buses into facts about the whole day's.
part of pattern

spec fn Collision.overlap(self) -> Overlap {
  Overlap {
    second: @second,
    trip: @trip.index,
    other_day: @other_day,
    other_trip: @other_trip.index,
  }
}

spec fn collision_of(overlap: Overlap, period: Int, other_period: Int) -> Collision {
  Collision {
    second: overlap.second,
    trip: TripId { period, index: overlap.trip },
    other_day: overlap.other_day,
    other_trip: TripId { period: other_period, index: overlap.other_trip },
  }
}

pub proof fn patterns_meet_where_series_do(mine: Pattern, other: Pattern) {
  claim mine.avoids(other) == every i in 0..mine.schedule.periods.size {
    every j in 0..other.schedule.periods.size { mine.series(i).avoids(other.series(j)) }
  }

  prove every it: Collision {
    if it.is_between(mine, other) {
      it.overlap().is_between(mine.series(it.trip.period), other.series(it.other_trip.period))
    }
  }

  prove every i in 0..mine.schedule.periods.size {
    every j in 0..other.schedule.periods.size {
      every it: Overlap {
        if it.is_between(mine.series(i), other.series(j)) {
          collision_of(it, i, j).is_between(mine, other)
        }
      }
    }
  }
}

// Whether the bus before this period's first has left by the time that it arrives.
spec fn Pattern.starts_clear(self, period: Int) -> Bool {
  count = @schedule.periods.size
  0 <= period < count
    and @series(period).first_arrival
      >= if period == 0 { @series(count - 1).end() - day } else { @series(period - 1).end() }
}

// Whether each of this period's buses has left by the time that its next arrives.
spec fn Pattern.keeps_apart(self, period: Int) -> Bool {
  0 <= period < @schedule.periods.size
    and (@series(period).trips == 1 or @timing.dwell <= @series(period).headway)
}

spec fn Pattern.is_spaced(self) -> Bool {
  every period in 0..@schedule.periods.size { @starts_clear(period) and @keeps_apart(period) }
}

spec fn Pattern.arrival(self, trip: TripId) -> Int {
  if not (0 <= trip.period < @schedule.periods.size) { return 0 }
  @series(trip.period).first_arrival + trip.index * @series(trip.period).headway
}

proof fn arrives_within_its_period(pattern: Pattern, trip: TripId) {
  require pattern.schedule.runs(trip)
  claim pattern.series(trip.period).first_arrival <= pattern.arrival(trip)
  claim pattern.arrival(trip) + pattern.timing.dwell <= pattern.series(trip.period).end()
  claim pattern.series(trip.period).end() - pattern.timing.dwell
    < pattern.schedule.periods[trip.period].end + pattern.timing.arrives_after
}

// Whether this period has a bus that finds the one before it in the bay, by that second.
spec fn Pattern.is_crowded_by(self, period: Int, second: Int) -> Bool {
  0 <= period < @schedule.periods.size
    and (not @starts_clear(period) and @series(period).first_arrival <= second
      or not @keeps_apart(period)
        and @series(period).first_arrival + @series(period).headway <= second)
}

// If a bus is still there when a later one arrives, then so is the bus just before that one.
proof fn a_collision_is_crowding(pattern: Pattern, it: Collision) {
  require it.is_between(pattern, pattern), it.has_two_buses()
  claim pattern.is_crowded_by(it.trip.period, it.second)
    or pattern.is_crowded_by(it.other_trip.period, it.second)

  (mine, other) = (it.trip, it.other_trip)
  arrives_within_its_period(pattern, mine)
  arrives_within_its_period(pattern, other)
}

proof fn collisions_are_crowding(pattern: Pattern) {
  claim every it: Collision {
    if it.is_between(pattern, pattern) and it.has_two_buses() {
      any period in 0..pattern.schedule.periods.size { pattern.is_crowded_by(period, it.second) }
    }
  } by {
    a_collision_is_crowding(pattern, it)
  }
}

// Whether the period has no more than its `most_trips`.
spec fn Pattern.has_few_trips(self, period: Int) -> Bool {
  periods = @schedule.periods
  0 <= period < periods.size
    and not periods[period].runs(@schedule.shift, most_trips(periods, period, @timing.dwell))
}

proof fn most_trips_is_exact(pattern: Pattern, period: Int, next: Int) {
  require 0 <= period < pattern.schedule.periods.size
  require next == if period + 1 < pattern.schedule.periods.size { period + 1 } else { 0 }
  claim pattern.has_few_trips(period)
    == (pattern.keeps_apart(period) and pattern.starts_clear(next))
}

proof fn few_trips_avoid_each_other(pattern: Pattern) {
  claim pattern.avoids_itself()
    == every period in 0..pattern.schedule.periods.size { pattern.has_few_trips(period) }

  prove pattern.avoids_itself() == (pattern.first_collision_with_itself() is none)

  last = pattern.schedule.periods.size - 1
  most_trips_is_exact(pattern, last, 0)
  prove every period in 0..last {
    pattern.has_few_trips(period)
      == (pattern.keeps_apart(period) and pattern.starts_clear(period + 1))
  }
}

pub proof fn a_shorter_stop_is_no_worse(schedule: Schedule, shorter: Timing, longer: Timing) {
  require shorter.dwell <= longer.dwell, Pattern(schedule, longer).avoids_itself()
  claim Pattern(schedule, shorter).avoids_itself()

  prove every it: Collision {
    if it.is_between(Pattern(schedule, shorter), Pattern(schedule, shorter)) {
      Collision {
        ..it,
        second: it.second + longer.arrives_after - shorter.arrives_after,
      }.is_between(Pattern(schedule, longer), Pattern(schedule, longer))
    }
  }
}
