// Making, removing and listing planners.
import json
import tasks
import server/scenarios { TestClient, anonymous }
import ./helpers/bodies { a_to, on_c, on_caracas }
import ./helpers/people { logged_in, manager, new_member, new_planner }
import ./helpers/servers { restart_naming, with_caracas, with_route_one, with_server }

with scenarios

test "only a manager says who is a planner" {
  with_server(() => {
    (ann, marta) = (new_member("ann"), manager())
    expect ann.put("/planners/ann", "").status() == 403
    expect marta.put("/planners/nobody", "").status() == 404
    expect marta.put("/planners/ann", "").status() == 204
    expect anonymous().post("/login", "name=ann&password=ann+password", :form).int_at("role") == 1
    expect ann.delete("/planners/ann").status() == 403
    expect marta.delete("/planners/ann").status() == 204
    expect anonymous().post("/login", "name=ann&password=ann+password", :form).int_at("role") == 0
    expect marta.delete("/planners/marta").status() == 403
  })
}

test "a former planner's routes stay, but they can't book or cancel" {
  with_caracas(ann => {
    _ = ann.post("/routes", on_caracas.route("b1"))
    _ = manager().delete("/planners/ann")
    expect ann.post("/routes", on_caracas.route("b2")).status() == 403
    expect ann.delete("/routes/b1").status() == 403
    expect ann.get("/routes/b1").status() == 200
  })
}

test "a planner who is removed while booking or canceling either gets through, or changes nothing" {
  with_caracas(ann => {
    marta = manager()
    _ = ann.post("/routes", on_caracas.route("old"))
    replies = simulate(only: [], () => tasks.map_index(3, i => match i {
      0 => ann.post("/routes", on_caracas.route("new"))
      1 => ann.delete("/routes/old")
      else => marta.delete("/planners/ann")
    }))

    expect replies[2].status() == 204
    expect (replies[0].status(), marta.get("/routes/new").status()) is (201, 200) | (403, 404)
    expect (replies[1].status(), marta.get("/routes/old").status()) is (204, 404) | (403, 200)
  })
}

test "a manager lists the planners and their routes, in the order that they joined" {
  with_route_one((marta, ann) => {
    _ = new_planner("bob")
    abe = new_member("abe")
    expect marta.get("/planners").body
      == `{"planners":[{"name":"ann","routes":["one"]},{"name":"bob","routes":[]}],"next":null}`

    first_page = marta.get("/planners?limit=1")
    expect first_page.json_at("planners") == `[{"name":"ann","routes":["one"]}]`
    expect marta.get("/planners?limit=1&from={first_page.text_at("next")}").body
      == `{"planners":[{"name":"bob","routes":[]}],"next":null}`
    expect [ann, abe, anonymous()].map(it => it.get("/planners").status()) == [403, 403, 401]

    _ = marta.put("/planners/abe", "")
    _ = marta.delete("/planners/ann")
    expect marta.get("/planners").json_at("planners")
      == `[{"name":"bob","routes":[]},{"name":"abe","routes":[]}]`
  })
}

type Standing = member | idle_planner | busy_planner | former_planner
type Standings = List<Standing> where it.size <= 6
type SmallPage = Int where 1 <= it <= 3

test "a new manager's pages name just those who can book, and he can remove each as he reads" (
  standings: Standings,
  limit: SmallPage,
) {
  with_server(() => {
    marta = manager()
    _ = marta.put("/corridors/c", a_to("b"))
    var clients: List<TestClient> = [marta], expected = List<Text>()
    for i, standing in standings {
      name = "p{9 - i}"
      client = new_member(name)
      if standing != :member { _ = marta.put("/planners/{name}", "") }
      routes: List<Text> = if standing == :idle_planner { [] } else { ["a{i}", "b{i}"] }
      for it in routes.reversed() {
        _ = client.post("/routes", on_c.route(it, 600, "05:00", "06:00"))
      }

      if standing == :former_planner { _ = marta.delete("/planners/{name}") }
      if client.post("/previews", on_c.route("h13")).status() != 403 {
        expected.push(json.object().put("name", name).put("routes", routes).finish())
      }

      clients.push(client)
    }

    restart_naming("luis")
    luis = logged_in("luis")
    var from = "", listed = List<Text>()
    loop {
      page = luis.get("/planners?limit={limit}&from={from}")
      expect page.int_at("planners.size") == min(limit, expected.size - listed.size)
      for i in 0..page.int_at("planners.size") {
        listed.push(page.json_at("planners.{i}"))
        expect luis.delete("/planners/{page.text_at("planners.{i}.name")}").status() == 204
      }

      expect (page.json_at("next") == "null") == (listed.size == expected.size)
      if listed.size == expected.size { break }
      from = page.text_at("next")
    }

    expect listed == expected
    expect clients.all(client => client.post("/routes", on_c.route("h13")).status() == 403)
  })
}
