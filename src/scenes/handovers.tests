// Starting the server under a new manager.
import server/members
import server/saved_state
import server/scenarios { as_user, power_loss, start }
import /src/access { manager_role }
import /src/main
import /src/state { database }
import ./helpers/bodies { a_to, on_c }
import ./helpers/people { log_in, logged_in, new_member, role_of }
import ./helpers/servers { restart_naming, with_a_to_b, with_server }

with scenarios

test "a replaced manager's token has only a member's rights, and her routes stay booked" {
  with_a_to_b((marta, _) => {
    booked = marta.post("/routes", on_c.route("h13"))
    for name in ["luis", ""] {
      restart_naming(name)
      expect marta.get("/routes/h13").body == booked.body
      expect marta.delete("/routes/h13").status() == 403
      expect marta.put("/corridors/c", a_to("b")).status() == 403
      expect marta.put("/planners/ann", "").status() == 403
      power_loss()
    }

    start([])
    luis = logged_in("luis")
    expect luis.delete("/routes/h13").status() == 204
    expect luis.put("/planners/marta", "").status() == 204
    expect marta.post("/routes", on_c.route("h13")).status() == 201
  })
}

test "naming a former manager, a planner or an account that can't be made changes nobody's role" {
  with_a_to_b((_, _) => {
    restart_naming("luis")
    for (name, password) in [
      ("marta", "marta password"),
      ("ann", "ann password"),
      ("bo", "x"),
      ("bo", ""),
      ("b/o", "a long password"),
    ] {
      start(["MANAGER_NAME={name}", "MANAGER_PASSWORD={password}"])
      expect ["luis", "marta", "ann"].map(it => role_of(it)) == [2, 0, 1]
    }
  })
}

test "whatever fails during a handover, there's exactly one manager afterward" {
  with_server(() => {
    simulate(() => {
      restart_naming("luis")
      restart_naming("")
    })

    expect (role_of("marta"), role_of("luis")) is (some(0), some(2)) | (some(2), none)
  })
}

// Runs the server on data that has three managers, as older data may.
fn main_with_three_managers() -> u8 {
  {
    with saved_state.Store = database.open() {
      members.add_admin_from_env("FIRST", "PASSWORD", database, role: manager_role)
      members.add_admin_from_env("SECOND", "PASSWORD", database, role: manager_role)
      members.add_admin_from_env("THIRD", "PASSWORD", database, role: manager_role)
      database.close()
    }
  } catch e {
    panic("the managers weren't added: {e}")
  }

  main.main()
}

test "of several managers, only the one who is named stays, and all do if none is" {
  names = ["marta", "luis", "eva@example.com"]
  variables = ["FIRST=marta", "SECOND=luis", "THIRD=eva@example.com", "PASSWORD=a long password"]
  scenarios.run(main_with_three_managers, settings: variables, () => {
    managers = names.map(name => as_user(name).with_login(log_in(name, "a long password")))
    _ = new_member("ann")
    (named, statuses) = each(
      ("marta", [204, 403, 403]),
      ("LUIS", [403, 204, 403]),
      ("eva@example.com", [403, 403, 204]),
      ("new@example.com", [403, 403, 403]),
      ("ann", [204, 204, 204]),
      ("b/o", [204, 204, 204]),
    )

    for name in [named, ""] {
      restart_naming(name)
      expect managers.map(client => client.put("/planners/ann", "").status()) == statuses
    }
  })
}
