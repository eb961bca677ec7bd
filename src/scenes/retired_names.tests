// A renamed bay's old name, which no corridor may list until a rename brings it back.
import tasks
import server/scenarios { power_loss, start }
import ./helpers/bodies { a_to, b_to_a, on_d, rename_json }
import ./helpers/people { new_planner, rename }
import ./helpers/replies { expect_renamed, shift_and_bays }
import ./helpers/servers { with_a_to_b, with_route_one }

with scenarios

test "an old copy of a corridor doesn't split a renamed bay, even after a crash" {
  with_route_one((marta, _) => {
    expect marta.put("/corridors/d", a_to("e")).status() == 201
    bob = new_planner("bob")
    expect rename(marta).status() == 200
    power_loss()
    start([])
    for name in ["d", "f"] {
      expect_renamed(marta.put("/corridors/{name}", a_to("e")), "a", "x")
    }

    expect marta.get("/corridors/f").status() == 404

    in_use = marta.put("/corridors/c", a_to("b"))
    expect in_use.status() == 409 and in_use.text_at("error") == "in_use"
    expect in_use.json_at("routes") == `["one"]`

    expect marta.put("/corridors/d", marta.get("/corridors/d").body).status() == 200
    expect shift_and_bays(bob.post("/routes", on_d.route("two"))) == "30 north x"
  })
}

test "a name stays retired until a rename gives it to a bay again" {
  with_route_one((marta, _) => {
    expect marta.put("/corridors/d", a_to("e")).status() == 201
    bob = new_planner("bob")
    expect rename(marta).status() == 200 and rename(marta, "north", "south").status() == 200
    expect_renamed(marta.put("/corridors/d", a_to("e", ["south", "north", "x"])), "a", "north")
    expect marta.put("/corridors/d", a_to("e", ["south", "spare"])).status() == 200
    expect marta.post("/corridors/d/rename-bay", rename_json("spare", "x")).status() == 200
    expect marta.put("/corridors/c", a_to("b", ["south", "x"])).status() == 200
    expect shift_and_bays(bob.post("/routes", on_d.route("two"))) == "0 x x"
  })
}

test "a name is retired at just its station, though no route used it and its corridors have gone" {
  with_a_to_b((marta, _) => {
    expect marta.post("/corridors/c/rename-bay", rename_json(station: "b")).status() == 200
    expect_renamed(marta.put("/corridors/c", a_to("b")), "b", "x")
    expect rename(marta).status() == 200 and marta.delete("/corridors/c").status() == 204
    expect_renamed(marta.put("/corridors/c", a_to("b")), "a", "x")
    expect_renamed(marta.put("/corridors/c", b_to_a()), "b", "x")
  })
}

test "a corridor that's saved during a rename is either renamed too, or refused" {
  with_a_to_b((marta, _) => {
    (renamed, saved) = simulate(
      only: [],
      () => tasks.all(() => rename(marta), () => marta.put("/corridors/d", a_to("e"))),
    )

    expect renamed.status() == 200
    if saved.status() == 201 {
      expect marta.get("/corridors/d").body == a_to("e", ["north"])
    } else {
      expect_renamed(saved, "a", "x")
      expect marta.get("/corridors/d").status() == 404
    }
  })
}
