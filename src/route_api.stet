// The HTTP routes for bus routes.
import error
import json { Json }
import server/http { Request, Response, SignedIn }
import server/saved_state
import server/verbs { Verbs }
import ./access { Planner }
import ./corridor { Name }
import ./draft { Draft }
import ./paging { PageSize, Wanted }
import ./planning { Refusal, RouteRequest }
import ./retry
import ./route_body { RouteBody }
import ./state { database, State }
import ./timetable { NoRoom, Timetable, Trip }

pub fn add_routes(edit router: http.Router<Text>) {
  // A search of the largest corridor can take seconds.
  router.with(http.Options { cpu: 20s }, group => {
    group.write("POST /routes", read_and_book)
    group.read("POST /previews", preview)
  })

  router.read("GET /routes", list)
  router.read("GET /routes/:name", show)
  router.read("GET /routes/:name/trips", list_trips)
  router.write("DELETE /routes/:name", cancel)
}

// This is apart from `book`, whose claims only hold once the body has been read.
fn read_and_book(planner: Planner, request: Request, body: RouteBody) -> Response {
  book(planner, request, body.request())
}

fn book(planner: Planner, request: Request, asked: RouteRequest) -> Response {
  // Only a write knows whether this is a retry, so no answer is given without one.
  claim saved_state.Database.write called

  // A retry's reply never waits on a search, which may by now be too long to finish.
  claim before saved_state.Database.read {
    request.header(http.HeaderToRead.of("idempotency-key")) returns none
      or any saved_state.Database.write returned reply { not reply.is_repeat }
  }

  if retry.first_reply(request, planner.caller) is some(reply) { return reply }

  // The first try may still be under way, so even a failure goes through a write.
  draft = database.read(request, state => Draft(state, planner.caller.id, asked)) catch e {
    return retry.write(request, planner.caller, (_, _) => fail e)
  }

  retry.write(request, planner.caller, (state, tx) => {
    match draft.book(edit state, tx.user_id) {
      :fits(route) => http.json_of(201, Timetable(asked.name, route))
      :no_room(refusal) => no_room(asked.name, refusal)
    }
  })
}

// Answers as `book` would, but saves nothing and doesn't mind if the name is taken. It ignores the
// booked route of that name if the caller may cancel it, so that they can try a replacement.
fn preview(planner: Planner, request: Request, body: RouteBody) -> Response {
  asked = body.request()
  (id, role) = (planner.caller.id, planner.caller.role)
  outcome = database.read(request, state => {
    planning.plan(as_if_canceled(copy state, asked.name, id, role), id, asked)
  })

  match outcome {
    :fits(route) => http.json_of(200, Timetable(asked.name, route))
    :no_room(refusal) => no_room(asked.name, refusal)
  }
}

// A copy of the state without this route, if it's one that the user may cancel.
fn as_if_canceled(take state: State, name: Name, user_id: Str, role: Int) -> State {
  if state.routes.get(name) is some(route) and access.may_cancel(user_id, role, route) {
    state.routes.remove(name)
  }

  state
}

fn no_room(name: Str, refusal: Refusal) -> Response {
  http.json(409, json.encode(NoRoom(name, refusal)))
}

data Timetables { routes: List<Timetable>, next: Text? }
Timetables is Json { writes_null = true }

fn list(_: SignedIn<Text>, request: Request, wanted: Wanted) -> Timetables {
  database.read(request, state => {
    page = state.routes.all()
      .page(wanted.from, wanted.limit, (name, route) => some(Timetable(name, route)))
    Timetables { routes: page.items, next: page.next }
  })
}

fn show(_: SignedIn<Text>, request: Request, name: Name) -> Timetable {
  database.read(request, state => Timetable(name, error.found(state.routes.get(name))))
}

data WantedTrips is http.Query { from: Size = 0, limit: PageSize = 50 }

data Trips { trips: List<Trip>, next: Int? }
Trips is Json { writes_null = true }

fn list_trips(_: SignedIn<Text>, request: Request, name: Name, wanted: WantedTrips) -> Trips {
  database.read(request, state => {
    route = error.found(state.routes.get(name))
    end = min(wanted.from + wanted.limit, route.schedule.trips())
    var trips = List<Trip>()
    for number in wanted.from..end {
      trips.push(Trip.of(route, number) else panic("the day has this many trips"))
    }

    Trips { trips, next: if end < route.schedule.trips() { end } else { none } }
  })
}

fn cancel(planner: Planner, request: Request, name: Name) -> Response {
  retry.write(request, planner.caller, (state, tx) => {
    if not access.may_cancel(tx.user_id, tx.role, error.found(state.routes.get(name))) {
      fail error.forbidden("only its planner or a manager can cancel a route")
    }

    state.routes.remove(name)
    http.empty(204)
  })
}
