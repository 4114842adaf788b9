// Fills the built server's memory until it refuses new runs, and checks that it still accepts
// overrides and reports. A scene can't, since what it stores doesn't fill its memory.
import exec
import json
import web
import ./built_server { array_of, hire, log_in, send, start }

const override_count = 20

// The memory that's in use wavers, so one refusal doesn't show that it's full.
const refusals_when_full = 20

fn draw_map(engineer: web.Client) {
  _ = send(engineer, "PUT", "/areas/harju", `{"name":"Harju","allowance_g":0}`)
  stretches = array_of(20, _ => `{"length_m":1,"area":"harju"}`)
  section =
    `{"name":"Road","class":"hill","width_m":5,"rate_g_m2":20,"stretches":` + stretches + "}"
  _ = send(engineer, "PUT", "/sections/hill", section)
  for (route, size) in [("long", 500), ("short", 5)] {
    legs = array_of(size, _ => `{"section":"hill"}`)
    _ = send(engineer, "PUT", "/routes/{route}", `{"name":"Route","legs":` + legs + "}")
  }
}

fn has_room_for_run(supervisor: web.Client, route: Str) -> Bool {
  form = json.object().put("route", route).finish()
  request = web.Request { method: "POST", body: :bytes("application/json", form.bytes) }
  :response(response) = supervisor.send("/runs", request) else panic("the server didn't respond")
  if response.status is not 201 | 507 { panic("a run got an unexpected status") }
  response.status == 201
}

fn fill_with_runs(supervisor: web.Client, route: Str) {
  var refusals = 0
  for _ in 0..50_000 {
    refusals = if has_room_for_run(supervisor, route) { 0 } else { refusals + 1 }
    if refusals == refusals_when_full { return }
  }

  panic("the memory never filled")
}

fn main() {
  server = start(memory: "128M")
  admin = log_in("admin")
  (engineer, supervisor) = (hire(admin, "engineer"), hire(admin, "supervisor"))
  draw_map(engineer)
  _ = send(supervisor, "PUT", "/forecast", `{"storms":1}`)
  run = send(supervisor, "POST", "/runs", `{"route":"short"}`).at("id").text()

  for route in ["long", "short"] { fill_with_runs(supervisor, route) }
  override = json.object().put("section", "hill").put("reason", "Black ice. ".repeat(500)).finish()
  for _ in 0..override_count { _ = send(supervisor, "POST", "/runs/{run}/overrides", override) }

  total = supervisor.get("/areas/harju").json()
  if total.at("override_count").int() != override_count { panic("an override is lost") }
  if total.at("held_g").int() != 10_000 { panic("the override's salt isn't held") }

  pass = `{"from_m":0,"to_m":1,"width_m":5,"rate_g_m2":20,"strength_percent":100}`
  report = `{"passes":` + array_of(200, _ => copy pass) + "}"
  _ = send(supervisor, "PUT", "/runs/{run}/report", report)
  _ = exec.stop(server, :term, 10s)
}
