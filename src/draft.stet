// A plan that's made before the change that books it, since a long search would hold up every other
// writer.
import error
import ./planning { Outcome, RouteRequest }
import ./state { State }

pub type Draft { pub readonly asked: RouteRequest, revision: Int, outcome: Outcome }
  claim if @outcome is :fits(route) { @asked.is_met_by(route) }

pub fn Draft.new(state: State, planner: Str, asked: RouteRequest) -> Draft {
  claim if succeeds { result.asked == asked }

  Draft { asked, revision: state.revision, outcome: planning.plan(state, planner, asked) }
}

// A refusal was true when it was made, and stands. A fit is found again if someone else has made a
// change meanwhile.
pub fn Draft.book(self, edit state: State, planner: Str) -> Outcome {
  // The route that's returned is the one that's saved, and the one that was asked for.
  claim if succeeds and result is :fits(route) {
    @asked.is_met_by(route)
      and state.routes.row(@asked.name) == route
      and state.routes.differs_only_at(old state.routes, @asked.name)
  } else {
    identical(state, old state)
  }

  if state.routes.has(@asked.name) {
    fail error.conflict("A route with this name is already booked.", code: "name_taken")
  }

  outcome = if @outcome is :no_room(_) or state.revision == @revision {
    @outcome
  } else {
    planning.plan(state, planner, @asked)
  }

  if outcome is :fits(route) { state.routes.insert(@asked.name, route) }
  outcome
}
