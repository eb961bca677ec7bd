// The HTTP routes for corridors.
import error
import json { Json }
import server/http { Request, Response, SignedIn }
import server/verbs { Verbs }
import ./access { Manager }
import ./bay_rename { BayRename }
import ./corridor { Corridor, Name }
import ./paging { Wanted }
import ./retry
import ./state { database, State }

pub fn add_routes(edit router: http.Router<Text>) {
  router.read("GET /corridors", list)
  router.read("GET /corridors/:name", show)

  // allow(mass-assignment): a manager supplies every field of a corridor.
  router.write("PUT /corridors/:name", save)
  router.write("DELETE /corridors/:name", remove)

  // Every corridor and every route may share the bay.
  router.with(http.Options { cpu: 20s, memory: 1 << 30 }, group => {
    group.write("POST /corridors/:name/rename-bay", rename_bay)
  })
}

data CorridorNames { corridors: List<Text>, next: Text? }
CorridorNames is Json { writes_null = true }

fn list(_: SignedIn<Text>, request: Request, wanted: Wanted) -> CorridorNames {
  database.read(request, state => {
    page = state.corridors.all().page(wanted.from, wanted.limit, (name, _) => some(copy name))
    CorridorNames { corridors: page.items, next: page.next }
  })
}

fn show(_: SignedIn<Text>, request: Request, name: Name) -> Corridor {
  error.found(database.read(request, state => state.corridors.get(name)))
}

fn save(caller: Manager, request: Request, name: Name, corridor: Corridor) -> Response {
  retry.write(request, caller, (state, _) => {
    if refusal_if_stranding(state, name, corridor) is some(refusal) { return refusal }
    if state.first_retired_name(corridor) is some((station, bay)) {
      return http.json(409, json.encode(Renamed { station, bay }))
    }

    is_new = not state.corridors.has(name)
    state.corridors.put(name, corridor)
    http.json_of(if is_new { 201 } else { 200 }, corridor)
  })
}

fn remove(caller: Manager, request: Request, name: Name) -> Response {
  retry.write(request, caller, (state, _) => {
    if not state.corridors.has(name) { fail error.not_found() }
    if refusal_if_stranding(state, name, none) is some(refusal) { return refusal }
    state.corridors.remove(name)
    http.empty(204)
  })
}

fn rename_bay(caller: Manager, request: Request, name: Name, rename: BayRename) -> Response {
  retry.write(request, caller, (state, _) => {
    rename.apply(edit state, name)
    renamed = state.corridors.get(name) else panic("a rename removes no corridor")
    http.json_of(200, renamed)
  })
}

data Renamed is Json {
  error: Text = "renamed",
  message: Text = "This bay has been renamed, so list it under its new name.",
  station: Text,
  bay: Text,
}

data InUse is Json {
  error: Text = "in_use",
  message: Text = "This would change the timetables of these routes, so cancel them first.",
  routes: List<Text>,
}

fn refusal_if_stranding(state: State, name: Name, replacement: Corridor?) -> Response? {
  routes = state.stranded_routes(name, replacement)
  if routes.is_empty() { none } else { http.json(409, json.encode(InUse { routes })) }
}
