// A part of a route's day in which its buses keep one headway.
import ./pattern { day, Headway }
import ./series { TripCount }

pub const max_periods = 12

// Seconds from the midnight that begins the service day, which may run on past the next one.
pub type PeriodSecond = Int where 0 <= it < 2 * day

// It includes the second `start` but not the second `end`.
pub data Period { start: PeriodSecond, end: PeriodSecond, headway: Headway }
  where start < end <= start + day

// One day's periods in running order. They all end by the time that the next day's begin.
pub type Periods = List<Period>
  where 1 <= it.size <= max_periods,
    it[0].start < day,
    every i in 0..it.size {
      it[i].end <= it[0].start + day and every j in 0..i { it[j].end <= it[i].start }
    }

pub fn Period.length(self) -> Int { @end - @start }

// A shift has to be less than this, so that the period keeps a trip.
pub fn Period.shift_limit(self) -> Int { min(@headway, @length()) }

// The first bus leaves `shift` seconds after the period starts, and one follows every `headway`
// until it ends.
pub spec fn Period.runs(self, shift: Int, index: Int) -> Bool {
  index >= 0 and @start + shift + index * @headway < @end
}

pub fn Period.trips(self, shift: Int) -> TripCount {
  require 0 <= shift < @length()
  claim every index: Int { @runs(shift, index) == (0 <= index < result) }
  claim (result - 1) * @headway < day

  (@length() - shift - 1) / @headway + 1
}
