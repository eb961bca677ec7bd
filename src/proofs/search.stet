// What the search's choices at a stop mean, and the lemmas that tie them to the booked routes.
part of search

spec fn StopChoices.admits(self, change: Change, shift: Int) -> Bool {
  any bay in @bays { bay.admits(change, shift) }
}

spec fn StopChoices.stands_for(self, stop: Stop, periods: Periods, traffic: Traffic) -> Bool {
  @station == stop.station
    and @timing == stop.timing
    and @bays.size == stop.bays.size
    and every i, bay in @bays {
      bay.name == stop.bays[i] and bay.stands_for(stop, periods, traffic)
    }
}

spec fn StopChoices.is_first_choice(self, call: Call, change: Change, shift: Int) -> Bool {
  call.station == @station
    and call.timing == @timing
    and @bays.find_where(bay => bay.admits(change, shift)) is some(first)
    and call.bay == @bays[first].name
}

proof fn has_room_is_exact(search: Search, change: Change, schedule: Schedule, longest: Timing) {
  require change.gives(schedule.periods, search.periods)
  require every stop in search.stops { stop.timing.dwell <= longest.dwell }
  require any stop in search.stops { stop.timing == longest }
  claim search.traffic.has_room(search.asked_stops, schedule)
    == (Pattern(schedule, longest).avoids_itself()
      and every stop in search.stops { stop.admits(change, schedule.shift) })

  prove every stop in search.stops {
    if Pattern(schedule, longest).avoids_itself() { Pattern(schedule, stop.timing).avoids_itself() }
  } by {
    pattern.a_shorter_stop_is_no_worse(schedule, stop.timing, longest)
  }
}

proof fn first_choice_is_exact(
  choices: StopChoices,
  stop: Stop,
  periods: Periods,
  traffic: Traffic,
  call: Call,
  change: Change,
  schedule: Schedule,
) {
  require choices.stands_for(stop, periods, traffic), change.gives(schedule.periods, periods)
  require choices.is_first_choice(call, change, schedule.shift)
  require Pattern(schedule, stop.timing).avoids_itself()
  claim traffic.is_first_choice(call, stop, schedule)
}
