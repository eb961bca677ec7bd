// Trying a route without booking it.
import server/scenarios
import ./helpers/bodies { a_to, on_c, on_caracas, on_d }
import ./helpers/people { new_member, new_planner, rename }
import ./helpers/replies { shift_and_bays, shift_and_trips }
import ./helpers/servers { with_caracas, with_route_one }

with scenarios

test "a preview answers as a booking would, and books nothing" {
  with_caracas(ann => {
    _ = ann.post("/routes", on_caracas.route("b1"))
    (fitting, clashing) = (on_caracas.route("b2"), on_caracas.route("b3", 420))
    expect new_member("bo").post("/previews", fitting).status() == 403
    expect ann.post("/previews", clashing).body == ann.post("/routes", clashing).body

    preview = ann.post("/previews", fitting)
    expect preview.status() == 200 and ann.get("/routes").int_at("routes.size") == 1
    expect ann.post("/routes", fitting).body == preview.body
    expect ann.get("/routes").json_at("routes.1") == preview.body
  })
}

test "a preview doesn't meet the route that it would replace, if the caller may cancel that" {
  with_route_one((marta, ann) => {
    bob = new_planner("bob")
    for client in [ann, marta] {
      reply = client.post("/previews", on_c.route("one", 290))
      expect reply.status() == 200 and shift_and_trips(reply) == (0, 224)
    }

    refused = bob.post("/previews", on_c.route("one", 290))
    expect refused.status() == 409 and refused.text_at("error") == "no_room"
    expect refused.json_at("collision")
      == `{"station":"a","bay":"x","at":"04:59:30",`
        + `"trip":"05:00:00","other_route":"one","other_trip":"05:00:00"}`

    expect ann.post("/routes", on_c.route("one", 290)).text_at("error") == "name_taken"
    one = ann.get("/routes/one")
    expect one.int_at("headway_seconds") == 300 and one.int_at("trip_count") == 216
  })
}

test "a preview of a replacement still meets the other routes" {
  with_route_one((_, ann) => {
    bob = new_planner("bob")
    expect bob.post("/routes", on_c.route("two")).int_at("shift_seconds") == 30
    expect ann.post("/previews", on_c.route("one", 300)).int_at("shift_seconds") == 0

    refused = ann.post("/previews", on_c.route("one", 290))
    expect refused.status() == 409 and refused.text_at("error") == "no_room"
    expect refused.json_at("collision")
      == `{"station":"a","bay":"x","at":"07:00:20",`
        + `"trip":"07:00:50","other_route":"two","other_trip":"07:00:30"}`
    expect ["headway_seconds", "shift_seconds", "trip_count"].map(
      it => refused.int_at("nearby.{it}")
    ) == [299, 0, 217]
  })
}

test "a preview with periods shows a bay's new name, whether or not it replaces a route" {
  with_route_one((marta, ann) => {
    expect rename(marta).status() == 200
    peaks = [("06:00", "09:00", 300), ("16:00", "19:00", 600)]
    for (name, expected) in [("one", "0 north x"), ("two", "30 north x")] {
      preview = ann.post("/previews", on_c.route_with_periods(name, peaks))
      expect shift_and_bays(preview) == expected and preview.int_at("trip_count") == 54
    }

    expect ann.get("/routes/one").int_at("trip_count") == 216
  })
}

type Asker = marta | ann | bob
type RouteName = one | two | three
type Minutes = Int where 1 <= it <= 10
data Ask { by: Asker, name: RouteName, is_on_d: Bool, every_minutes: Minutes }
type Asks = List<Ask> where it.size <= 4

fn Ask.body(self, name: Str) -> Text {
  (if @is_on_d { on_d } else { on_c }).route(name, 60 * @every_minutes)
}

test "a preview changes nothing, and answers as booking does once its caller has tried to cancel" (
  earlier: Asks,
  ask: Ask,
) {
  with_route_one((marta, ann) => {
    expect marta.put("/corridors/d", a_to("e")).status() == 201
    clients = [marta, ann, new_planner("bob")]
    for it in earlier {
      _ = clients[Int(it.by)].post("/routes", it.body(it.name.name))
    }

    (caller, booked) = (clients[Int(ask.by)], ann.get("/routes").body)
    preview = caller.post("/previews", ask.body(ask.name.name))
    expect ann.get("/routes").body == booked

    // A route that the caller can't cancel is as much in the way as it is under another name.
    name = if caller.delete("/routes/{ask.name}").status() == 403 { "free" } else { ask.name.name }
    booking = caller.post("/routes", ask.body(name))
    (asked_name, free_name) = ("\"name\":\"{ask.name}\"", "\"name\":\"{name}\"")
    expect preview.body == booking.body.replace(free_name, asked_name)
  })
}
