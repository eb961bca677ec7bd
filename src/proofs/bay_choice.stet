// What a bay's sets of seconds mean, and the lemmas that tie them to collisions.
part of bay_choice

// Whether a bus that arrives then would meet the one on this trip, of any day's service.
spec fn meets(arrival: Int, dwell: Int, other: Series, trip: Int) -> Bool {
  other_arrival = other.first_arrival + trip * other.headway
  (arrival + dwell - 1 - other_arrival).floor_mod(day) < dwell + other.dwell - 1
}

spec fn misses(blocked: SecondSet, headway: Headway, shift: Int) -> Bool {
  every trip in 0..day { not blocked.holds(shift + trip * headway) }
}
