// Writes that are sent again under an `Idempotency-Key`. Joining is in retried_joins.tests.
import tasks
import server/http
import server/saved_state
import server/scenarios { Reply, TestClient, as_user, kill, power_loss, start }
import server/verbs { Verbs }
import /src/access { manager_role }
import /src/corridor_api
import /src/draft { Draft }
import /src/handover
import /src/main
import /src/planner_api
import /src/route_body { RouteBody }
import /src/session_api
import /src/state { database }
import /src/timetable { Timetable }
import ./helpers/bodies {
  Line, StationJson, a_to, b_to_a, corridor_json, on_c, on_caracas, rename_json,
}
import ./helpers/people { log_in, logged_in, manager, new_planner, rename, with_key }
import ./helpers/replies { expect_renamed, shift_and_bays }
import ./helpers/servers { restart_naming, with_a_to_b, with_caracas }

with scenarios

test "a key is only used up by a booking that succeeds, and is remembered after a crash" {
  with_a_to_b((marta, ann) => {
    keyed = with_key(ann, "k1")
    _ = marta.delete("/corridors/c")
    expect keyed.post("/routes", on_c.route("h13")).status() == 400
    _ = marta.put("/corridors/c", a_to("b"))
    first = keyed.post("/routes", on_c.route("h13"))
    expect first.status() == 201

    kill()
    start([])
    expect keyed.post("/routes", on_c.route("h13")).body == first.body
    expect keyed.post("/routes", on_c.route("h13", until: "22:00")).text_at("error") == "key_reused"
  })
}

test "a retried booking gets its first reply, though its corridor or one of its stops has gone" {
  with_a_to_b((marta, ann) => {
    first = with_key(ann, "k1").post("/routes", on_c.route("h13"))
    expect first.status() == 201 and first.int_at("trip_count") == 216
    expect marta.delete("/routes/h13").status() == 204
    gone = each("corridor", "stops[1]")
    if gone == "corridor" {
      expect marta.delete("/corridors/c").status() == 204
    } else {
      expect marta.put("/corridors/c", a_to("d")).status() == 200
    }

    retry = with_key(ann, "k1").post("/routes", on_c.route("h13"))
    expect retry.status() == 201 and retry.body == first.body
    expect ann.get("/routes").json_at("routes") == "[]"

    fresh = with_key(ann, "k2").post("/routes", on_c.route("h13"))
    expect fresh.status() == 400 and fresh.text_at("field") == gone
  })
}

test "a booking that's retried after a rename gets its first reply, with the old name" {
  with_a_to_b((marta, ann) => {
    first = with_key(ann, "k1").post("/routes", on_c.route("h13"))
    expect rename(marta).status() == 200
    expect with_key(ann, "k1").post("/routes", on_c.route("h13")).body == first.body
    expect shift_and_bays(ann.get("/routes/h13")) == "0 north x"
  })
}

test "a booking that's sent twice at once, as its route and corridor are removed, is made once" {
  with_a_to_b((marta, ann) => {
    (replies, canceled) = simulate(
      only: [],
      () => tasks.all(
        () => tasks.map_index(2, _ => with_key(ann, "k1").post("/routes", on_c.route("h13"))),
        () => {
          was_booked = marta.delete("/routes/h13").status() == 204
          if was_booked { expect marta.delete("/corridors/c").status() == 204 }
          was_booked
        },
      ),
    )

    expect replies.all(reply => reply.status() == 201 and reply.body == replies[0].body)
    expect ann.get("/routes").int_at("routes.size") == if canceled { 0 } else { 1 }
  })
}

fn book_once(client: TestClient, name: Str) -> Reply {
  with_key(client, name).post("/routes", on_caracas.route(name, 100))
}

// This runs with a crash, a power loss, a full disk or a failed sync at each write in turn.
test "whatever fails, a timetable that was sent is kept, and a retry gets the same one" {
  with_caracas(ann => {
    replies = simulate(() => tasks.map_index(2, i => book_once(ann, "b{i}")))
    for i, reply in replies {
      if reply.end is :status(201) { expect ann.get("/routes/b{i}").body == reply.body }
    }

    retries = [book_once(ann, "b0"), book_once(ann, "b1")]
    for i, retry in retries {
      expect retry.status() == 201 and ann.get("/routes/b{i}").body == retry.body
    }

    expect retries.map(reply => reply.int_at("shift_seconds")).sorted() == [0, 40]
  })
}

test "a login and a logout run afresh when they're retried" {
  with_a_to_b((_, _) => {
    logins = List.filled_by(2, _ => log_in("ann", "ann password", key: "k1"))
    expect logins[0].text_at("token") != logins[1].text_at("token")
    sessions = logins.map(login => as_user("ann").with_login(login))
    expect sessions.map(it => it.get("/routes").status()) == [200, 200]
    for status in [204, 401] {
      expect with_key(sessions[0], "k2").post("/logout", "").status() == status
    }

    kill()
    start([])
    expect sessions.map(it => it.get("/routes").status()) == [401, 200]
  })
}

test "a refused cancellation runs afresh when it's retried, but only until it succeeds" {
  with_a_to_b((marta, ann) => {
    keyed = with_key(marta, "k1")
    expect keyed.delete("/routes/one").status() == 404

    expect ann.post("/routes", on_c.route("one")).status() == 201
    expect keyed.delete("/routes/one").status() == 204
    expect ann.get("/routes/one").status() == 404

    booked = ann.post("/routes", on_c.route("one"))
    expect booked.status() == 201 and keyed.delete("/routes/one").status() == 204
    expect ann.get("/routes/one").body == booked.body
  })
}

test "a replaced manager's retry books nothing, even once she's a planner" {
  with_a_to_b((marta, _) => {
    keyed = with_key(marta, "k1")
    expect keyed.post("/routes", on_c.route("one")).status() == 201
    restart_naming("luis")
    expect keyed.post("/routes", on_c.route("one")).status() == 403

    luis = logged_in("luis")
    expect luis.put("/planners/marta", "").status() == 204
    expect luis.get("/planners").json_at("planners")
      == `[{"name":"marta","routes":["one"]},{"name":"ann","routes":[]}]`
    expect marta.delete("/routes/one").status() == 204

    retry = keyed.post("/routes", on_c.route("one"))
    expect retry.status() == 409 and retry.text_at("error") == "role_lowered"
    expect luis.get("/routes").json_at("routes") == "[]"
  })
}

type Layout = same | slower | crowded | reversed | without_b
type Write = book | fill_bays | cancel | save(Layout) | remove_corridor | rename | rename_back
type Writes = List<Write> where it.size <= 6

fn Layout.body(self) -> Text {
  (a, b) = (StationJson { name: "a", run_seconds: 0 }, StationJson { name: "b" })
  match self {
    :same => a_to("b")
    :slower => corridor_json([a, StationJson { ..b, run_seconds: 180 }])
    :crowded => corridor_json([a, b].map(it => StationJson { ..it, dwell_seconds: 600 }))
    :reversed => b_to_a()
    :without_b => a_to("d")
  }
}

fn request_for(write: Write, marta: TestClient, ann: TestClient) -> scenarios.Call {
  match write {
    :book => ann.new_request("POST", "/routes", on_c.route("h13"))
    :fill_bays => marta.new_request("POST", "/routes", on_c.route("full", 30))
    :cancel => ann.new_request("DELETE", "/routes/h13", "")
    :save(layout) => marta.new_request("PUT", "/corridors/c", layout.body())
    :remove_corridor => marta.new_request("DELETE", "/corridors/c", "")
    :rename => marta.new_request("POST", "/corridors/c/rename-bay", rename_json("x", "north"))
    :rename_back => marta.new_request("POST", "/corridors/c/rename-bay", rename_json("north", "x"))
  }
}

test "whatever follows a write, its retry gets the first reply and changes nothing" (
  later: Writes,
) {
  with_a_to_b((marta, ann) => {
    opening: List<Write> = [:book, :cancel]
    var done = List<(scenarios.Call, Reply)>()
    for i, write in opening + later {
      request = request_for(write, with_key(marta, "k{i}"), with_key(ann, "k{i}"))
      reply = request.send()
      if reply.status() < 400 { done.push((request, reply)) }

      network = (ann.get("/routes").body, ann.get("/corridors/c").body)
      for (earlier, first) in done {
        retry = earlier.send()
        expect (retry.status(), retry.body) == (first.status(), first.body)
      }

      expect (ann.get("/routes").body, ann.get("/corridors/c").body) == network
    }
  })
}

// Saves a corridor of twenty stations, and returns a request whose reply is long enough to be
// packed.
fn long_route(marta: TestClient) -> Text {
  stops = List.filled_by(20, i => "s{i}")
  stations =
    stops.map(name => StationJson { name, run_seconds: if name == "s0" { 0 } else { 120 } })
  expect marta.put("/corridors/long", corridor_json(stations)).status() == 201
  Line { corridor: "long", stops }.route("long")
}

test "a long reply is sent again as it was, even after a crash" {
  with_a_to_b((marta, ann) => {
    route = long_route(marta)
    first = with_key(ann, "k1").post("/routes", route)
    expect first.body.size > 2_000 and ann.get("/routes/long").body == first.body
    expect ann.delete("/routes/long").status() == 204

    power_loss()
    start([])
    retry = with_key(ann, "k1").post("/routes", route)
    expect retry.status() == 201 and retry.body == first.body
    expect retry.contains("x-already-done") and not first.contains("x-already-done")
    expect ann.get("/routes/long").status() == 404
  })
}

// An older release didn't pack its replies.
fn add_older_routes(edit router: http.Router<Text>) {
  session_api.add_routes(edit router)
  planner_api.add_routes(edit router)
  corridor_api.add_routes(edit router)
  router.write("POST /routes", (by: access.Planner, request: http.Request, body: RouteBody) => {
    database.write(request, by.caller, (state, tx) => {
      draft = Draft(state, tx.user_id, body.request())
      :fits(route) = draft.book(edit state, tx.user_id) else panic("there's room")
      http.json_of(201, Timetable(draft.asked.name, route))
    })
  })
}

fn either_release() -> u8 {
  if Env.get("RELEASE") != "older" { return main.main() }
  {
    with saved_state.Store = database.open() {
      handover.appoint_manager()
      http.serve(
        "127.0.0.1",
        8090,
        http.Config { staff_role: manager_role },
        session_api.sign_in,
        http.coded_errors,
        add_older_routes,
        store: database.upkeep(),
      )
    }
  } catch e {
    panic("the older release failed: {e}")
  }

  0
}

test "a retry gets the whole reply that an older release kept, and its bays' names can be retired" {
  variables = ["RELEASE=older", "MANAGER_NAME=marta", "MANAGER_PASSWORD=marta password"]
  scenarios.run(either_release, settings: variables, () => {
    (marta, bob, corridor) = (manager(), new_planner("bob"), a_to("e", ["north"]))
    _ = marta.put("/corridors/d", corridor)
    route = long_route(marta)
    first = with_key(bob, "k1").post("/routes", route)

    start(["RELEASE=newer"])
    expect bob.get("/corridors/d").body == corridor and bob.get("/routes/long").body == first.body
    expect marta.post("/corridors/d/rename-bay", rename_json("north", "south")).status() == 200
    expect_renamed(marta.put("/corridors/f", corridor), "a", "north")
    retry = with_key(bob, "k1").post("/routes", route)
    expect retry.status() == 201 and retry.body == first.body
  })
}
