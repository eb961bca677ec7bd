// The servers that scenes begin with.
import server/scenarios { TestClient }
import /src/main
import ./bodies { a_to, caracas, on_c }
import ./people { manager, new_planner }
import ./replies { shift_and_bays }

// Marta is its manager and only member.
pub fn with_server(scene: fn()) {
  scenarios.run(
    main.main,
    settings: ["MANAGER_NAME=marta", "MANAGER_PASSWORD=marta password"],
    scene,
  )
}

// It has the corridor caracas, and the scene is passed the planner Ann.
pub fn with_caracas(scene: fn(TestClient)) {
  with_server(() => {
    expect manager().put("/corridors/caracas", caracas()).status() == 201
    scene(new_planner("ann"))
  })
}

// It has the corridor c, from a to b, with these bays at both. The scene is passed Marta and the
// planner Ann.
pub fn with_a_to_b(bays: List<Text> = ["x"], scene: fn(TestClient, TestClient)) {
  with_server(() => {
    marta = manager()
    expect marta.put("/corridors/c", a_to("b", bays, bays)).status() == 201
    scene(marta, new_planner("ann"))
  })
}

// The same, once Ann has booked the route "one", which uses x at both stations.
pub fn with_route_one(bays: List<Text> = ["x"], scene: fn(TestClient, TestClient)) {
  with_a_to_b(bays, (marta, ann) => {
    expect shift_and_bays(ann.post("/routes", on_c.route("one"))) == "0 x x"
    scene(marta, ann)
  })
}

pub fn restart_naming(name: Str) {
  scenarios.start(["MANAGER_NAME={name}", "MANAGER_PASSWORD={name} password"])
}
