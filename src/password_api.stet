// The HTTP route for changing a password.
import error
import json
import unicode
import server/account
import server/http { Request, Response, SignedIn }
import server/members
import server/verbs { Verbs }
import ./state { database }

pub fn add_routes(edit router: http.Router<Text>) {
  // This hashes a password, so it gets a longer time limit.
  router.with(members.slow, group => { group.write("POST /password", change_password) })
}

data PasswordForm is http.Form { old_password: Text, new_password: Text }

// An `account.Password` can't be compared, and `account.text_in` refuses one that has a NUL, so
// this reads the body itself. It compares the passwords in NFC, which is the form that's hashed.
fn is_same_password(as_json: http.Later<json.Doc>, as_form: http.Later<PasswordForm>) -> Bool {
  (old_text, new_text) = {
    body = as_json.read()
    (body.at("old_password").text(), body.at("new_password").text())
  } catch _ {
    form = as_form.read()
    (form.old_password, form.new_password)
  }

  unicode.nfc(old_text) == unicode.nfc(new_text)
}

fn change_password(
  caller: SignedIn<Text>,
  request: Request,
  as_json: http.Later<json.Doc>,
  as_form: http.Later<PasswordForm>,
) -> Response {
  old_password = account.password_in(request, "old_password")
  new_password = account.password_in(request, "new_password")

  // The library only refuses a member's name as their password when they join. A password that
  // can't be read as text has a NUL, and so isn't a name.
  as_name = some(unicode.name_key(account.text_in(request, "new_password"))) catch _ { none }
  is_same = is_same_password(as_json, as_form)
  members.new_password(request, caller, old_password, new_password, database, (_, member) => {
    if is_same {
      fail error.bad_request(
        "the new password can't be the same as the old one",
        code: "bad_password",
      )
    }

    if as_name == unicode.name_key(member.name) {
      fail error.bad_request(
        "the password can't be the name that you sign in with",
        code: "bad_password",
      )
    }

    member.to_response()
  })
}
