// Lists, which come a page at a time.
import server/scenarios
import ./helpers/bodies { on_caracas }
import ./helpers/servers { with_caracas, with_route_one }

with scenarios

test "a route's trips are listed in pages" {
  with_caracas(ann => {
    _ = ann.post(
      "/routes",
      on_caracas.stopping_at(["calle-72", "marly"]).route("n1", 600, "23:40", "00:10"),
    )
    first_page = ann.get("/routes/n1/trips?limit=2")
    expect first_page.int_at("trips.size") == 2 and first_page.int_at("next") == 2
    expect ann.get("/routes/n1/trips?from=2").body
      == `{"trips":[{"number":2,"stops":[`
        + `{"station":"calle-72","bay":"1","arrives":"23:59:20","departs":"00:00:00+1"},`
        + `{"station":"marly","bay":"1","arrives":"00:03:20+1","departs":"00:03:40+1"}]}],"next":null}`
    expect ann.get("/routes/n1/trips?from=99").body == `{"trips":[],"next":null}`
  })
}

test "a page has 1 to 200 items, and 50 if no limit is given" {
  with_route_one((marta, _) => {
    for path in ["/routes", "/corridors", "/planners", "/routes/one/trips"] {
      for limit in [0, 201] {
        reply = marta.get("{path}?limit={limit}")
        expect reply.status() == 400 and reply.text_at("field") == "limit"
      }
    }

    for (query, size) in [("", 50), ("?limit=200", 200)] {
      page = marta.get("/routes/one/trips{query}")
      expect page.int_at("trips.size") == size and page.int_at("next") == size
    }
  })
}
