// When a route's buses leave its first stop.
import ./corridor { Timing }
import ./pattern { day, Headway, Pattern }
import ./series { TripCount }

pub type SecondOfDay = Int where 0 <= it < day

// Operating hours, which include the second `from` but not the second `until`. They run past
// midnight if `until` is the earlier, and all day if the two are equal.
pub data Hours { from: SecondOfDay, until: SecondOfDay }

pub fn Hours.length(self) -> Int {
  claim 1 <= result <= day and (@from + result) % day == @until

  if @from < @until { @until - @from } else { @until + day - @from }
}

// The first bus leaves `shift` seconds after the hours begin, and one follows every `headway`
// until they end. Each day starts afresh.
pub data Schedule { hours: Hours, headway: Headway, shift: SecondOfDay }
  where shift < headway and shift < hours.length()

pub spec fn Schedule.runs(self, trip: Int) -> Bool {
  trip >= 0 and @shift + trip * @headway < @hours.length()
}

pub fn Schedule.trips(self) -> TripCount {
  claim every trip: Int { @runs(trip) == (0 <= trip < result) }
  claim (result - 1) * @headway < day

  (@hours.length() - @shift - 1) / @headway + 1
}

pub fn Schedule.departure(self, trip: Int) -> Int { @hours.from + @shift + trip * @headway }

// How these buses use their bay at a stop.
pub fn Schedule.pattern(self, timing: Timing) -> Pattern { Pattern { schedule: self, timing } }
