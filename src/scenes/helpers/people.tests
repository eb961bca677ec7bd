// The people who call the server, and the calls that many scenes make. Marta is the manager, and
// unless a scene changes it, someone's password is their name followed by " password".
import json
import server/scenarios { Reply, TestClient, anonymous, as_user }
import ./bodies { rename_json }

pub fn with_key(client: TestClient, key: Str) -> TestClient {
  client.with_header("idempotency-key", key)
}

fn send_password(path: Str, name: Str, password: Str, key: Str?) -> Reply {
  client = if key is some(it) { with_key(anonymous(), it) } else { anonymous() }
  client.post(path, json.object().put("name", name).put("password", password).finish())
}

pub fn join(name: Str, password: Str, key: Str? = none) -> Reply {
  send_password("/join", name, password, key)
}

pub fn log_in(name: Str, password: Str, key: Str? = none) -> Reply {
  send_password("/login", name, password, key)
}

pub fn change_password(client: TestClient, from: Str, to: Str) -> Reply {
  client.post("/password", json.object().put("old_password", from).put("new_password", to).finish())
}

// Renames a bay at a, by way of the corridor c.
pub fn rename(client: TestClient, bay: Str = "x", new_name: Str = "north") -> Reply {
  client.post("/corridors/c/rename-bay", rename_json(bay, new_name))
}

// Returns none if there's no such member.
pub fn role_of(name: Str) -> Int? {
  reply = log_in(name, "{name} password")
  if reply.status() == 401 { none } else { reply.int_at("role") }
}

// A new session of someone who is already a member.
pub fn logged_in(name: Str) -> TestClient {
  as_user(name).with_login(log_in(name, "{name} password"))
}

pub fn manager() -> TestClient { logged_in("marta") }

pub fn new_member(name: Str) -> TestClient {
  as_user(name).with_login(join(name, "{name} password"))
}

pub fn new_planner(name: Str) -> TestClient {
  client = new_member(name)
  expect manager().put("/planners/{name}", "").status() == 204
  client
}
