// A part of a route's day in which its buses keep one headway.
import ./seconds { day, Headway }
import ./series { TripCount }

pub const max_periods = 12

// Seconds from the midnight that begins the service day, which may run on past the next one.
pub type PeriodSecond = Int where 0 <= it < 2 * day

// It includes the second `start` but not the second `end`.
pub data Period { start: PeriodSecond, end: PeriodSecond, headway: Headway }
  where start < end <= start + day

// One day's periods in running order. They all end by the time that the next day's begin.
pub type Periods = List<Period>
  where 1 <= it.size <= max_periods,
    it[0].start < day,
    every i in 0..it.size {
      it[i].end <= it[0].start + day and every j in 0..i { it[j].end <= it[i].start }
    }

pub fn Period.length(self) -> Int { @end - @start }

// A shift has to be less than this, so that the period keeps a trip.
pub fn Period.shift_limit(self) -> Int {
  claim every shift: Int { (shift < result) == (shift < @headway and @runs(shift, 0)) }

  min(@headway, @length())
}

// The first bus leaves `shift` seconds after the period starts, and one follows every `headway`
// until it ends.
pub spec fn Period.runs(self, shift: Int, index: Int) -> Bool {
  index >= 0 and @start + shift + index * @headway < @end
}

pub fn Period.trips(self, shift: Int) -> TripCount {
  require 0 <= shift < @length()
  claim every index: Int { @runs(shift, index) == (0 <= index < result) }
  claim (result - 1) * @headway < day

  (@length() - shift - 1) / @headway + 1
}

// A headway for the period at this position, in place of the one that was asked for.
pub data Change { period: Int, headway: Headway }

// Whether these periods are the ones that were asked for, with just this change.
pub spec fn Change.gives(self, periods: Periods, asked: Periods) -> Bool {
  0 <= @period < asked.size and periods.size == asked.size and every i in 0..asked.size {
    periods[i].start == asked[i].start
      and periods[i].end == asked[i].end
      and periods[i].headway == if i == @period { @headway } else { asked[i].headway }
  }
}

pub fn Change.applied_to(self, asked: Periods) -> Periods {
  require 0 <= @period < asked.size
  claim @gives(result, asked)

  List.filled_by(asked.size, i => {
    if i == @period { Period { ..asked[i], headway: @headway } } else { asked[i] }
  })
}

// How many seconds it adds to the headway.
pub spec fn Change.lengthening(self, asked: Periods) -> Int {
  if 0 <= @period < asked.size { @headway - asked[@period].headway } else { 0 }
}

pub spec fn Change.is_nearby(self, asked: Periods) -> Bool {
  distance = @lengthening(asked).abs()
  0 < distance <= 10 * 60 and 2 * distance <= asked[@period].headway
}

// The fewest seconds win, then a lengthening, and then the earlier period.
pub spec fn Change.is_nearer(self, other: Change, asked: Periods) -> Bool {
  (mine, theirs) = (@lengthening(asked), other.lengthening(asked))
  mine.abs() < theirs.abs()
    or mine.abs() == theirs.abs() and mine > theirs
    or mine == theirs and @period < other.period
}
