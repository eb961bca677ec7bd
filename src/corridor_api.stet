// The HTTP routes for corridors.
import server/http { Request, Response }
import server/verbs { Verbs }
import ./access { Manager }
import ./corridor { Corridor, Name }
import ./state { database }

pub fn add_routes(edit router: http.Router<Text>) {
  // allow(mass-assignment): a manager supplies every field of a corridor.
  router.write("PUT /corridors/:name", save)
}

fn save(caller: Manager, request: Request, name: Name, corridor: Corridor) -> Response {
  database.write(request, caller, (state, _) => {
    is_new = not state.corridors.has(name)
    state.corridors.put(name, corridor)
    http.json_of(if is_new { 201 } else { 200 }, corridor)
  })
}
