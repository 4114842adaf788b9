// The routes through which engineers map road sections and gritting routes.
import error
import json { Json }
import server/http { Request, Response, SignedIn }
import server/verbs { Verbs }
import ./access { Engineer }
import ./api { Listed, Paging }
import ./memory
import ./roads { Route, Section }
import ./state { database }

pub fn add_routes(edit router: http.Router<Text>) {
  router.read("GET /sections", list_sections)
  router.read("GET /sections/:id", show_section)

  // allow(mass-assignment): an engineer sets every field of a section
  router.write("PUT /sections/:id", save_section)
  router.write("DELETE /sections/:id", remove_section)
  router.read("GET /routes", list_routes)
  router.read("GET /routes/:id", show_route)

  // allow(mass-assignment): an engineer sets every field of a route
  router.write("PUT /routes/:id", save_route)
  router.write("DELETE /routes/:id", remove_route)
}

data Named is Json { id: Text, name: Text }

fn list_sections(_: SignedIn<Text>, request: Request, paging: Paging) -> Listed<Named> {
  database.read(request, state => {
    Listed(state.sections.all()
      .page(paging.from, paging.limit, (id, section) => Named { id, name: section.name }))
  })
}

fn show_section(_: SignedIn<Text>, request: Request, id: Str) -> Section {
  database.read(request, state => error.found(state.sections.get(id)))
}

fn save_section(engineer: Engineer, request: Request, id: Str, section: Section) -> Response {
  api.check_id(id)
  room = memory.room_for_what_can_wait()
  database.write(request, engineer.caller, (state, tx) => {
    for index, stretch in section.stretches {
      if stretch.area is some(area) and not state.areas.has(area) {
        fail api.bad_field("stretches[{index}].area", "isn't a known area")
      }
    }

    room.check()
    if state.sections.get(id) == section {
      memory.leave_key_unused(edit tx)
    } else {
      state.sections.put(id, section)
    }

    http.json_of(200, section)
  })
}

fn remove_section(engineer: Engineer, request: Request, id: Str) -> Response {
  database.write(request, engineer.caller, (state, _) => {
    if not state.sections.has(id) { fail error.not_found() }
    if state.is_on_a_route(id) { fail error.conflict("A route uses this section.", "in_use") }
    state.sections.remove(id)
    http.empty(204)
  })
}

fn list_routes(_: SignedIn<Text>, request: Request, paging: Paging) -> Listed<Named> {
  database.read(request, state => {
    Listed(state.routes.all()
      .page(paging.from, paging.limit, (id, route) => Named { id, name: route.name }))
  })
}

fn show_route(_: SignedIn<Text>, request: Request, id: Str) -> Route {
  database.read(request, state => error.found(state.routes.get(id)))
}

fn save_route(engineer: Engineer, request: Request, id: Str, route: Route) -> Response {
  api.check_id(id)
  room = memory.room_for_what_can_wait()
  database.write(request, engineer.caller, (state, tx) => {
    for index, leg in route.legs {
      if not state.sections.has(leg.section) {
        fail api.bad_field("legs[{index}].section", "isn't a known section")
      }
    }

    room.check()
    if state.routes.get(id) == route {
      memory.leave_key_unused(edit tx)
    } else {
      state.routes.put(id, route)
    }

    http.json_of(200, route)
  })
}

fn remove_route(engineer: Engineer, request: Request, id: Str) -> Response {
  database.write(request, engineer.caller, (state, _) => {
    if not state.routes.has(id) { fail error.not_found() }
    state.routes.remove(id)
    http.empty(204)
  })
}
