// These tests run the real server on a simulated network, disk and clock.
import server/scenarios { TestClient, anonymous, as_user, kill, start }

with scenarios

fn with_server(scene: fn()) {
  scenarios.run(main, settings: ["MANAGER_NAME=marta", "MANAGER_PASSWORD=marta password"], scene)
}

fn enter(path: Str, name: Str) -> TestClient {
  as_user(name).with_login(anonymous().post(path, "name={name}&password={name}+password", :form))
}

fn sign_up(name: Str) -> TestClient { enter("/join", name) }
fn manager() -> TestClient { enter("/login", "marta") }

const caracas = `{"stations":[`
  + `{"name":"heroes","bays":["1","2"],"run_seconds":0,"dwell_seconds":30},`
  + `{"name":"calle-72","bays":["1"],"run_seconds":120,"dwell_seconds":40},`
  + `{"name":"marly","bays":["1"],"run_seconds":200,"dwell_seconds":20}]}`

test "only a manager saves a corridor" {
  with_server(() => {
    expect anonymous().put("/corridors/caracas", caracas).status() == 401
    expect sign_up("ann").put("/corridors/caracas", caracas).status() == 403
    expect manager().put("/corridors/caracas", caracas).status() == 201
    expect manager().put("/corridors/caracas", caracas).status() == 200
  })
}

test "a corridor that makes no sense is refused" {
  with_server(() => {
    marta = manager()
    for (right, wrong, field) in [
      (`"marly"`, `"heroes"`, "stations"),
      (`"marly"`, `"Marly"`, "stations[2].name"),
      (`["1","2"]`, `["1","1"]`, "stations[0].bays"),
      (`["1","2"]`, `[]`, "stations[0].bays"),
      (`"run_seconds":0`, `"run_seconds":5`, "stations"),
      (`"run_seconds":120`, `"run_seconds":0`, "stations"),
      (`"dwell_seconds":40`, `"dwell_seconds":0`, "stations[1].dwell_seconds"),
    ] {
      reply = marta.put("/corridors/caracas", caracas.replace(right, wrong))
      expect reply.status() == 400 and reply.text_at("field") == field
    }
  })
}

test "any member reads the corridors, even after a crash" {
  with_server(() => {
    for name in ["suba", "caracas"] { _ = manager().put("/corridors/{name}", caracas) }
    ann = sign_up("ann")
    kill()
    start([])
    expect ann.get("/corridors/caracas").body == caracas
    expect ann.get("/corridors/americas").status() == 404
    expect anonymous().get("/corridors/caracas").status() == 401

    first_page = ann.get("/corridors?limit=1")
    expect first_page.json_at("corridors") == `["caracas"]`
    expect ann.get("/corridors?from={first_page.text_at("next")}").body
      == `{"corridors":["suba"],"next":null}`
  })
}

test "only a manager says who is a planner" {
  with_server(() => {
    (ann, marta) = (sign_up("ann"), manager())
    expect ann.put("/planners/ann", "").status() == 403
    expect marta.put("/planners/nobody", "").status() == 404
    expect marta.put("/planners/ann", "").status() == 204
    expect anonymous().post("/login", "name=ann&password=ann+password", :form).int_at("role") == 1
    expect ann.delete("/planners/ann").status() == 403
    expect marta.delete("/planners/ann").status() == 204
    expect anonymous().post("/login", "name=ann&password=ann+password", :form).int_at("role") == 0
    expect marta.delete("/planners/marta").status() == 403
  })
}
