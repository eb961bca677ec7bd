// Lemmas that turn what's proved of the search into facts about whole routes.
part of planning

spec fn is_search_for(asked: RouteRequest, state: State, search: Search) -> Bool {
  state.corridors.row(asked.corridor) is some(corridor)
    and corridor.has_in_order(asked.stops)
    and corridor.has_stops(asked.stops, search.asked_stops)
    and search.traffic.lists(state.routes)
    and search.max_shift == asked.max_shift_seconds
}

proof fn search_misses_nothing(asked: RouteRequest, state: State, search: Search) {
  require is_search_for(asked, state, search)
  claim every route: Route {
    if asked.could_book(route, state) { search.allows(route.schedule) }
  } by {
    search_allows(asked, state, search, route)
  }
}

proof fn search_allows(asked: RouteRequest, state: State, search: Search, route: Route) {
  require is_search_for(asked, state, search), asked.could_book(route, state)
  claim search.allows(route.schedule)

  traffic.agrees_with_the_clash_check(search.traffic, state.routes, route)
}

proof fn a_fit_could_be_booked(
  asked: RouteRequest,
  state: State,
  search: Search,
  fit: Fit,
  route: Route,
) {
  require is_search_for(asked, state, search), search.is_best(fit)
  require route.corridor == asked.corridor, route.schedule == fit.schedule, route.calls == fit.calls
  claim asked.could_book(route, state)

  traffic.agrees_with_the_clash_check(search.traffic, state.routes, route)
}

proof fn a_collision_is_real(
  asked: RouteRequest,
  state: State,
  search: Search,
  refusal: Refusal,
  route: Route,
) {
  require is_search_for(asked, state, search),
    asked.describes(route, state),
    refusal.is_about(route)
  require refusal.obstacle.is_first(
    asked.name, search.asked_stops, refusal.schedule, search.traffic,
  )
  claim refusal.is_real_for(asked.name, route, state)

  found = refusal.obstacle
  prove every i, stop in search.asked_stops {
    stop.station == route.calls[i].station and stop.timing == route.calls[i].timing
  }

  listing = traffic.Listing { station: found.station, bay: found.bay, booking: found.other }
  prove if search.traffic.has(listing) {
    state.routes.row(found.other.route) is some(other) and listing.is_of(other)
  }
}

spec fn has_distinct_stations(calls: [Call]) -> Bool {
  every i in 0..calls.size {
    every j in 0..i { calls[i].station != calls[j].station }
  }
}

proof fn a_fit_stops_once(asked: RouteRequest, state: State, search: Search, fit: Fit) {
  require is_search_for(asked, state, search), search.is_best(fit)
  claim has_distinct_stations(fit.calls)
}
