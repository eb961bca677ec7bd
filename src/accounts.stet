// Signing up, logging in, and saying who is the manager or a planner.
import error
import json
import settings
import unicode
import server/account
import server/http { Anyone, NoLimit, Request, Response, SignedIn }
import server/members
import server/rules
import server/saved_state { Tx }
import server/verbs { Verbs }
import ./access { manager_role, planner_role, Manager }
import ./paging { Wanted }
import ./planner_list { PlannerList }
import ./retry
import ./state { database }

pub fn add_routes(edit router: http.Router<Text>) {
  router.write("POST /logout", log_out)
  router.read("GET /planners", list_planners)
  router.write("PUT /planners/:name*", add_planner)
  router.write("DELETE /planners/:name*", remove_planner)

  // These hash a password, so they get a longer time limit.
  router.with(members.slow, group => {
    group.write("POST /join", join)
    group.write("POST /login", log_in)
    group.write("POST /password", change_password)
  })
}

// server/members limits the rate of these two itself.
fn join(_: Anyone<NoLimit>, request: Request) -> Response {
  members.sign_up_by_name(request, database) catch refusal {
    if not (retry.has_key(request) and names_a_member(request)) { fail refusal }

    // A reply with a token isn't kept, so a retry logs in, under the same limits on guessing.
    members.log_in_by_name(request, database) catch error.Error { status: 401, .. } { fail refusal }
  }
}

fn names_a_member(request: Request) -> Bool {
  database.members().any_by_name(members.login_in(request, "name").name) is not none
}

fn log_in(_: Anyone<NoLimit>, request: Request) -> Response {
  members.log_in_by_name(request, database)
}

fn log_out(caller: SignedIn<Text>, request: Request) -> Response {
  members.log_out(request, caller, database)
}

data PasswordForm is http.Form { old_password: Text, new_password: Text }

// An `account.Password` can't be compared, and `account.text_in` refuses one that has a NUL, so
// this reads the body itself. It compares the passwords in NFC, which is the form that's hashed.
fn is_same_password(as_json: http.Later<json.Doc>, as_form: http.Later<PasswordForm>) -> Bool {
  (old_text, new_text) = {
    body = as_json.read()
    (body.at("old_password").text(), body.at("new_password").text())
  } catch _ {
    form = as_form.read()
    (form.old_password, form.new_password)
  }

  unicode.nfc(old_text) == unicode.nfc(new_text)
}

fn change_password(
  caller: SignedIn<Text>,
  request: Request,
  as_json: http.Later<json.Doc>,
  as_form: http.Later<PasswordForm>,
) -> Response {
  old_password = account.password_in(request, "old_password")
  new_password = account.password_in(request, "new_password")

  // The library only refuses a member's name as their password when they join. A password that
  // can't be read as text has a NUL, and so isn't a name.
  as_name = some(unicode.name_key(account.text_in(request, "new_password"))) catch _ { none }
  is_same = is_same_password(as_json, as_form)
  members.new_password(request, caller, old_password, new_password, database, (_, member) => {
    if is_same {
      fail error.bad_request(
        "the new password can't be the same as the old one",
        code: "bad_password",
      )
    }

    if as_name == unicode.name_key(member.name) {
      fail error.bad_request(
        "the password can't be the name that you sign in with",
        code: "bad_password",
      )
    }

    member.to_response()
  })
}

fn list_planners(_: Manager, request: Request, wanted: Wanted) -> PlannerList {
  everyone = database.members()
  database.read(request, state => PlannerList(everyone, state.routes, wanted))
}

fn add_planner(caller: Manager, request: Request, name: http.WithSlashes) -> Response {
  set_role(caller, request, name.text, planner_role)
}

// Their routes stay booked, since the buses still run.
fn remove_planner(caller: Manager, request: Request, name: http.WithSlashes) -> Response {
  set_role(caller, request, name.text, 0)
}

fn set_role(caller: Manager, request: Request, name: Str, role: Int) -> Response {
  database.write(request, caller, (_, tx) => {
    member = error.found(tx.members.any_by_name(name))
    members.set_role(edit tx, member.id, role, members.as_staff(caller), database) catch e {
      if e.client_code() != "outranked" { fail e }
      fail error.forbidden(
        "A manager can't be made a planner or a plain member this way.",
        code: "outranked",
      )
    }

    http.empty(204)
  })
}

// Adds the manager that the settings name if they're new, and leaves them as the only one.
pub fn appoint_manager() {
  // This is one change, so that a crash can't leave a handover half done.
  members.add_admin_from_env_with(
    "MANAGER_NAME",
    "MANAGER_PASSWORD",
    database,
    role: manager_role,
    (draft, added) => demote_other_managers(edit draft.tx, added.name),
  )

  // Older data may have several managers. If it doesn't, starting mustn't need room on the disk.
  name = settings.text("MANAGER_NAME") else return
  if access.managers_replaced_by(name, database.members()).is_empty() { return }
  database.change(rules.no_caller(), (_, tx) => demote_other_managers(edit tx, name))
}

fn demote_other_managers(edit tx: Tx, name: Str) {
  tx.allow_when_full()
  for replaced in access.managers_replaced_by(name, tx.members) {
    members.set_role(edit tx, replaced.id, 0, members.allowed_by_app(), database)
  }
}
