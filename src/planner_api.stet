// The HTTP routes with which a manager lists, adds and removes planners.
import error
import server/http { Request, Response }
import server/members
import server/verbs { Verbs }
import ./access { member_role, planner_role, Manager }
import ./paging { Wanted }
import ./planner_list { PlannerList }
import ./state { database }

pub fn add_routes(edit router: http.Router<Text>) {
  router.read("GET /planners", list_planners)
  router.write("PUT /planners/:name*", add_planner)
  router.write("DELETE /planners/:name*", remove_planner)
}

fn list_planners(_: Manager, request: Request, wanted: Wanted) -> PlannerList {
  everyone = database.members()
  database.read(request, state => PlannerList(everyone, state.routes, wanted))
}

fn add_planner(caller: Manager, request: Request, name: http.WithSlashes) -> Response {
  set_role(caller, request, name.text, planner_role)
}

// Their routes stay booked, since the buses still run.
fn remove_planner(caller: Manager, request: Request, name: http.WithSlashes) -> Response {
  set_role(caller, request, name.text, member_role)
}

fn set_role(caller: Manager, request: Request, name: Str, role: Int) -> Response {
  database.write(request, caller, (_, tx) => {
    member = error.found(tx.members.any_by_name(name))
    members.set_role(edit tx, member.id, role, members.as_staff(caller), database) catch e {
      if e.client_code() != "outranked" { fail e }
      fail error.forbidden(
        "A manager can't be made a planner or a plain member this way.",
        code: "outranked",
      )
    }

    http.empty(204)
  })
}
