// A join under an `Idempotency-Key`, which logs in if its name is already a member's.
import tasks
import server/scenarios { Reply, anonymous, as_user }
import /src/main
import ./helpers/people { change_password, join, log_in, new_member, with_key }
import ./helpers/servers { with_server }

with scenarios

fn expect_taken(reply: Reply) {
  expect reply.status() == 409 and reply.text_at("error") == "taken" and not reply.contains("token")
}

test "a retried join logs in, but only under a key and with the present password" {
  with_server(() => {
    (first, retry) =
      (join("eva", "eva password", key: "k1"), join("eva", "eva password", key: "k1"))
    for reply in [first, retry] {
      expect reply.status() == 200 and reply.text_at("id") == first.text_at("id")
      expect as_user("eva").with_login(reply).get("/routes").status() == 200
    }

    for key in ["k1", "k2"] { expect_taken(join("eva", "another password", key: key)) }

    expect_taken(join("eva", "eva password"))

    eva = as_user("eva").with_login(retry)
    expect change_password(eva, "eva password", "a new password").status() == 200
    expect_taken(join("eva", "eva password", key: "k1"))
  })
}

// Nobody could join under the manager's name, even if it were free.
test "under a key, a member's name gets in by joining just when it does by logging in" {
  scenarios.run(
    main.main,
    settings: ["MANAGER_NAME=eva@example.com", "MANAGER_PASSWORD=eva password"],
    () => {
      _ = new_member("bob")
      _ = change_password(new_member("ann"), "ann password", "a new password")
      name = each("ann", "ANN", " ann ", "bob", "eva@example.com")
      for password in ["ann password", "a new password", "bob password", "eva password", "x"] {
        (joined, login) = (join(name, password, key: "k1"), log_in(name, password))
        unkeyed = join(name, password)
        expect unkeyed.status() >= 400
        if login.status() == 200 {
          expect ["id", "name", "role"].all(field => joined.json_at(field) == login.json_at(field))
          expect as_user(name).with_login(joined).get("/routes").status() == 200
        } else {
          expect (joined.status(), joined.body) == (unkeyed.status(), unkeyed.body)
        }
      }
    },
  )
}

test "whatever fails, a join that's sent twice at once and then retried makes one account" {
  with_server(() => {
    replies = simulate(() => tasks.map_index(2, _ => join("eva", "eva password", key: "k1")))
    retry = join("eva", "eva password", key: "k1")
    expect as_user("eva").with_login(retry).get("/routes").status() == 200
    for reply in replies {
      expect reply.end is not :status(409)
      if reply.end is :status(200) { expect reply.text_at("id") == retry.text_at("id") }
    }
  })
}

test "a join that's retried as the password changes keeps no access" {
  with_server(() => {
    eva = new_member("eva")
    (changed, joined) = simulate(
      only: [],
      () => tasks.all(
        () => change_password(eva, "eva password", "a new password"),
        () => join("eva", "eva password", key: "k1"),
      ),
    )

    expect changed.status() == 200
    if joined.status() == 200 {
      expect as_user("eva").with_login(joined).get("/routes").status() == 401
    } else {
      expect_taken(joined)
    }
  })
}

// How long a guesser takes to try twelve passwords, sending them to these paths in turn.
fn seconds_to_guess(name: Str, paths: [Str]) -> Int {
  _ = new_member(name)
  scenarios.wait(1h, jumps: 1)
  began = Clock.monotonic()
  for i in 0..12 {
    guess = "name={name}&password=wrong+password+{i}"
    path = paths[i % paths.size]
    expect with_key(anonymous(), "k{i}").post(path, guess, :form).status()
      == if path == "/join" { 409 } else { 401 }
  }

  (Clock.monotonic() - began).seconds()
}

test "joining is no faster a way to guess passwords, alone or beside logging in" {
  with_server(() => {
    by_login = seconds_to_guess("ann", ["/login"])
    expect by_login >= 9
    expect seconds_to_guess("bob", ["/join"]) >= by_login
    expect seconds_to_guess("eva", ["/join", "/login"]) >= by_login
  })
}
