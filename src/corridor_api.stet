// The HTTP routes for corridors.
import error
import json { Json }
import server/http { Request, Response, SignedIn }
import server/verbs { Verbs }
import ./access { Manager }
import ./corridor { Corridor, Name }
import ./paging { Wanted }
import ./state { database }

pub fn add_routes(edit router: http.Router<Text>) {
  router.read("GET /corridors", list)
  router.read("GET /corridors/:name", show)

  // allow(mass-assignment): a manager supplies every field of a corridor.
  router.write("PUT /corridors/:name", save)
}

data CorridorNames { corridors: List<Text>, next: Text? }
CorridorNames is Json { writes_null = true }

fn list(_: SignedIn<Text>, request: Request, wanted: Wanted) -> CorridorNames {
  database.read(request, state => {
    page = state.corridors.all().page(wanted.from, wanted.limit, (name, _) => some(copy name))
    CorridorNames { corridors: page.items, next: page.next }
  })
}

fn show(_: SignedIn<Text>, request: Request, name: Name) -> Corridor {
  error.found(database.read(request, state => state.corridors.get(name)))
}

fn save(caller: Manager, request: Request, name: Name, corridor: Corridor) -> Response {
  database.write(request, caller, (state, _) => {
    is_new = not state.corridors.has(name)
    state.corridors.put(name, corridor)
    http.json_of(if is_new { 201 } else { 200 }, corridor)
  })
}
