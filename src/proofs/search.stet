// What the search's choices at a stop mean, and the lemmas that tie them to the booked routes.
part of search

spec fn StopChoices.admits(self, change: Change, shift: Int) -> Bool {
  any bay in @bays { bay.admits(change, shift) }
}

spec fn StopChoices.stands_for(self, stop: Stop, periods: Periods, traffic: Traffic) -> Bool {
  @station == stop.station
    and @timing == stop.timing
    and @bays.size == stop.bays.size
    and every i, bay in @bays {
      bay.name == stop.bays[i] and bay.stands_for(stop, periods, traffic)
    }
}

spec fn StopChoices.is_first_choice(self, call: Call, change: Change, shift: Int) -> Bool {
  call.station == @station
    and call.timing == @timing
    and @bays.find_where(bay => bay.admits(change, shift)) is some(first)
    and call.bay == @bays[first].name
}
