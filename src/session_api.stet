// The HTTP routes for joining, logging in and logging out.
import error
import server/auth
import server/http { Anyone, NoLimit, Request, Response, SignedIn }
import server/members
import server/verbs { Verbs }
import ./retry
import ./state { database }

pub fn add_routes(edit router: http.Router<Text>) {
  // These hash a password, so they get a longer time limit. They take `NoLimit` because
  // server/members limits their rate itself.
  router.with(members.slow, group => {
    group.write("POST /join", join)
    group.write("POST /login", log_in)
  })

  router.write("POST /logout", log_out)
}

// Finds the member whose token a request has.
pub fn sign_in(request: http.SignInRequest) -> auth.SignIn<Text> {
  members.identify_caller(request, database.members())
}

fn join(_: Anyone<NoLimit>, request: Request) -> Response {
  members.sign_up_by_name(request, database) catch refusal {
    if not (retry.has_key(request) and names_a_member(request)) { fail refusal }

    // A reply with a token isn't kept, so a retry logs in, under the same limits on guessing.
    members.log_in_by_name(request, database) catch error.Error { status: 401, .. } { fail refusal }
  }
}

fn names_a_member(request: Request) -> Bool {
  database.members().any_by_name(members.login_in(request, "name").name) is not none
}

fn log_in(_: Anyone<NoLimit>, request: Request) -> Response {
  members.log_in_by_name(request, database)
}

fn log_out(caller: SignedIn<Text>, request: Request) -> Response {
  members.log_out(request, caller, database)
}
