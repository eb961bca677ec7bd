// Changing a password.
import tasks
import server/scenarios { anonymous, as_user, power_loss, start }
import ./helpers/bodies { on_c }
import ./helpers/people {
  change_password, log_in, logged_in, manager, new_member, role_of, with_key,
}
import ./helpers/servers { restart_naming, with_a_to_b, with_server }

with scenarios

test "a new password shuts out the old one and every earlier token, even after a crash" {
  with_a_to_b((marta, ann) => {
    elsewhere = logged_in("ann")
    booked = with_key(ann, "k1").post("/routes", on_c.route("h13"))
    changed = change_password(with_key(ann, "k2"), "ann password", "a new password")
    expect changed.status() == 200
    for _ in 0..2 {
      expect [ann, elsewhere].all(client => client.get("/routes").status() == 401)
      expect change_password(with_key(ann, "k2"), "ann password", "a new password").status() == 401
      expect log_in("ann", "ann password").status() == 401
      expect log_in("ann", "a new password").int_at("role") == 1
      power_loss()
      start([])
    }

    renewed = as_user("ann").with_login(changed)
    expect renewed.delete("/routes/h13").status() == 204
    expect with_key(renewed, "k1").post("/routes", on_c.route("h13")).body == booked.body
    expect marta.get("/routes").json_at("routes") == "[]"
    expect scenarios.count_writes_containing("a new password") == 0
  })
}

test "a wrong old password, or a new one that joining would refuse, changes nothing" {
  with_server(() => {
    member = new_member("annabelle-r")
    expect change_password(anonymous(), "annabelle-r password", "a new password").status() == 401
    expect change_password(member, "a wrong password", "a new password").status() == 403
    expect member.post("/password", `{"new_password":"a new password"}`).status() == 400
    for weak in ["x", "", "password", "annabelle-r", " Annabelle-R", "long ".repeat(820)] {
      expect change_password(member, "annabelle-r password", weak).status() == 400
    }

    expect member.get("/routes").status() == 200 and role_of("annabelle-r") == 0
    expect change_password(member, "annabelle-r password", "a new password").status() == 200
  })
}

test "a new password that's the same as the old one is refused, and changes nothing" {
  with_server(() => {
    ann = new_member("ann")
    same = change_password(ann, "ann password", "ann password")
    expect same.status() == 400 and same.text_at("error") == "bad_password"
    expect change_password(ann, "a wrong password", "a wrong password").status() == 403
    expect ann.get("/routes").status() == 200 and role_of("ann") == 0
    expect change_password(ann, "ann password", "Ann password").status() == 200
  })
}

test "a password is the same however it's encoded, in JSON or in a form" {
  with_server(() => {
    joined = anonymous().post("/join", "name=ann&password=caf%C3%A9%00password", :form)
    ann = as_user("ann").with_login(joined)
    form = "old_password=caf%C3%A9%00password&new_password="
    for reply in [
      ann.post(
        "/password",
        `{"old_password":"café\u0000password","new_password":"cafe\u0301\u0000password"}`,
      ),
      ann.post("/password", form + "cafe%CC%81%00password", :form),
    ] {
      expect reply.status() == 400 and reply.text_at("error") == "bad_password"
    }

    expect ann.post("/password", form + "cafe%00password", :form).status() == 200
  })
}

test "a start doesn't give the manager her old password back" {
  with_server(() => {
    expect change_password(manager(), "marta password", "a new password").status() == 200
    restart_naming("marta")
    expect log_in("marta", "marta password").status() == 401
    expect log_in("marta", "a new password").int_at("role") == 2
  })
}

test "of two changes and a login that use one password at once, just one change keeps its access" {
  with_server(() => {
    clients = [new_member("ann"), logged_in("ann")]
    replies = simulate(only: [], () => tasks.map_index(3, i => match i {
      2 => log_in("ann", "ann password")
      else => change_password(clients[i], "ann password", "new password {i}")
    }))

    expect replies[..2].count(reply => reply.status() == 200) == 1
    for i, reply in replies {
      has_access =
        reply.status() == 200 and as_user("ann").with_login(reply).get("/routes").status() == 200
      expect has_access == (i < 2 and reply.status() == 200)
      expect has_access == (log_in("ann", "new password {i}").status() == 200)
    }
  })
}
