// Evenly spaced buses in one bay, and when two such series overlap. Times are in seconds from the
// midnight that begins a service day, so those of a trip that runs past midnight are over `day`.
import ./corridor { DwellSeconds }
import ./seconds { day, Headway }

pub type TripCount = Int where 1 <= it <= day

// A bus that leaves its first stop at midnight has arrived there the day before, and one on the
// longest corridor runs for many days.
pub type ServiceSecond = Int where -day <= it <= 200 * day

// Every day, `trips` buses arrive `headway` seconds apart, and each holds the bay for `dwell`.
pub data Series {
  first_arrival: ServiceSecond,
  headway: Headway,
  trips: TripCount,
  dwell: DwellSeconds,
} where (trips - 1) * headway < day

// Whether the bus on this trip is in the bay during this second. `service_day` is 0 for today's
// service, -1 for yesterday's, and so on.
pub spec fn Series.occupies(self, service_day: Int, trip: Int, second: Int) -> Bool {
  arrival = service_day * day + @first_arrival + trip * @headway
  0 <= trip < @trips and arrival <= second < arrival + @dwell
}

// A second in which the bus on one of today's trips shares its bay with another.
pub data Overlap { second: Int, trip: Int, other_day: Int, other_trip: Int }

pub spec fn Overlap.is_between(self, mine: Series, other: Series) -> Bool {
  mine.occupies(0, @trip, @second) and other.occupies(@other_day, @other_trip, @second)
}

pub spec fn Series.avoids(self, other: Series) -> Bool {
  every possible: Overlap { not possible.is_between(self, other) }
}

// Returns the first overlap of today's buses with the other series', whichever day's those are.
pub fn Series.first_overlap(self, other: Series) -> Overlap? {
  claim if result is some(found) { found.is_between(self, other) }
  claim every possible: Overlap {
    if possible.is_between(self, other) {
      result is some(found) and found.second <= possible.second
    }
  }

  // These are the only days whose service can overlap today's.
  earliest_day = (@first_arrival - other.end()).floor_div(day) + 1
  latest_day = (@end() - other.first_arrival).floor_div(day)

  var first: Overlap? = none
  for other_day in earliest_day..latest_day + 1 {
    invariant every possible: Overlap {
      if possible.other_day < other_day and possible.is_between(self, other) {
        first is some(found) and found.second <= possible.second
      }
    }

    found = @first_overlap_on(other_day, other) else continue
    if first is some(best) and best.second <= found.second { continue }
    first = found
  }

  first
}

// When the day's last bus leaves.
pub fn Series.end(self) -> Int { @first_arrival + (@trips - 1) * @headway + @dwell }

// It loops over the other series' trips, since those that are booked into a bay can't outnumber
// the seconds in a day. It skips those before and after its own, or each period would see them all.
fn Series.first_overlap_on(self, other_day: Int, other: Series) -> Overlap? {
  claim if result is some(found) { found.is_between(self, other) }
  claim every possible: Overlap {
    if possible.other_day == other_day and possible.is_between(self, other) {
      result is some(found) and found.second <= possible.second
    }
  }

  first = other.first_trip_to_leave_after(@first_arrival - other_day * day)
  for other_trip in first..other.trips {
    other_arrival = other_day * day + other.first_arrival + other_trip * other.headway
    trip = @first_trip_to_leave_after(other_arrival)
    if trip >= @trips { break }
    arrival = @first_arrival + trip * @headway
    if arrival < other_arrival + other.dwell {
      return Overlap { second: max(arrival, other_arrival), trip, other_day, other_trip }
    }
  }

  none
}

// Returns `trips` or more if they have all left by then.
fn Series.first_trip_to_leave_after(self, second: Int) -> Int {
  claim result >= 0 and @first_arrival + result * @headway + @dwell > second
  claim every trip in 0..result { @first_arrival + trip * @headway + @dwell <= second }

  first_departure = @first_arrival + @dwell
  if second < first_departure { 0 } else { (second - first_departure) / @headway + 1 }
}
