// The HTTP routes for bus routes.
import error
import json
import server/http { Request, Response, SignedIn }
import server/verbs { Verbs }
import ./access { Planner }
import ./corridor { Name }
import ./planning { RouteRequest }
import ./state { database }
import ./timetable { NoRoom, Timetable }

pub fn add_routes(edit router: http.Router<Text>) {
  router.write("POST /routes", book)
  router.read("GET /routes/:name", show)
}

fn book(planner: Planner, request: Request, asked: RouteRequest) -> Response {
  // A long search would hold up every other writer, so it runs first, and only runs again inside
  // the change if someone else has made one meanwhile.
  (revision, draft) = database.read(request, state => {
    (state.revision, planning.plan(state, planner.caller.id, asked))
  })

  database.write(request, planner.caller, (state, tx) => {
    if state.routes.has(asked.name) { fail error.conflict(code: "name_taken") }
    outcome = if state.revision == revision {
      draft
    } else {
      planning.plan(state, tx.user_id, asked)
    }

    match outcome {
      :fits(route) => {
        state.routes.insert(asked.name, route)
        http.json_of(201, Timetable(asked.name, route))
      }
      :no_room(refusal) => http.json(409, json.encode(NoRoom(asked.name, refusal)))
    }
  })
}

fn show(_: SignedIn<Text>, request: Request, name: Name) -> Timetable {
  database.read(request, state => Timetable(name, error.found(state.routes.get(name))))
}
