// Signing up, logging in, and saying who is a planner.
import error
import server/http { Anyone, NoLimit, Request, Response, SignedIn }
import server/members
import server/verbs { Verbs }
import ./access { planner_role, Manager }
import ./state { database }

pub fn add_routes(edit router: http.Router<Text>) {
  router.write("POST /logout", log_out)
  router.write("PUT /planners/:name*", add_planner)
  router.write("DELETE /planners/:name*", remove_planner)

  // These hash a password, so they get a longer time limit.
  router.with(members.slow, group => {
    group.write("POST /join", join)
    group.write("POST /login", log_in)
  })
}

// server/members limits the rate of these two itself.
fn join(_: Anyone<NoLimit>, request: Request) -> Response {
  members.sign_up_by_name(request, database)
}

fn log_in(_: Anyone<NoLimit>, request: Request) -> Response {
  members.log_in_by_name(request, database)
}

fn log_out(caller: SignedIn<Text>, request: Request) -> Response {
  members.log_out(request, caller, database)
}

fn add_planner(caller: Manager, request: Request, name: http.WithSlashes) -> Response {
  set_role(caller, request, name.text, planner_role)
}

// Their routes stay booked, since the buses still run.
fn remove_planner(caller: Manager, request: Request, name: http.WithSlashes) -> Response {
  set_role(caller, request, name.text, 0)
}

fn set_role(caller: Manager, request: Request, name: Str, role: Int) -> Response {
  database.write(request, caller, (_, tx) => {
    member = error.found(tx.members.any_by_name(name))
    members.set_role(edit tx, member.id, role, members.as_staff(caller), database)
    http.empty(204)
  })
}
