// Runs the built server on the largest map, forecast, route and report that it allows, and checks
// that the totals outlast a kill. It prints how long the large requests take.
import exec
import json
import tasks
import unix
import web
import ./built_server { array_of, hire, log_in, send, start }

const area_count = 500
const section_count = 20_000
const route_count = 200
const legs_per_route = 500
const stretches_per_section = 20
const pass_count = 5000
const route_length = legs_per_route * stretches_per_section * 100

fn timed<E>(what: Str, call: fn() -> json.Doc fails E) -> json.Doc {
  began = Clock.monotonic()
  reply = call()
  Console.print("{what}: {Clock.monotonic() - began}")
  reply
}

// Every route crosses every area.
fn draw_map(engineer: web.Client) {
  _ = tasks.map_index(area_count, 16, area => {
    _ = send(engineer, "PUT", "/areas/area-{area}", `{"name":"Area","allowance_g":40000000}`)
  })

  _ = tasks.map_index(section_count, 16, section => {
    stretches = array_of(stretches_per_section, i => {
      json.object().put("length_m", 100).put("area", "area-{(section + i) % area_count}").finish()
    })

    class = if section % 3 == 0 { "main" } else { "minor" }
    form = `{"name":"Road","width_m":3.5,"rate_g_m2":10,`
      + "\"class\":\"{class}\",\"stretches\":{stretches}}"
    _ = send(engineer, "PUT", "/sections/section-{section}", form)
  })

  for route in 0..route_count {
    legs = array_of(legs_per_route, i => {
      json.object()
        .put("section", "section-{(route * legs_per_route + i) % section_count}")
        .finish()
    })

    _ = send(engineer, "PUT", "/routes/route-{route}", `{"name":"Route","legs":` + legs + "}")
  }
}

// Each pass covers the whole route, with 0.07659 g of salt a meter.
fn largest_report() -> Text {
  pass =
    `{"from_m":0,"width_m":3.33,"rate_g_m2":0.1,"strength_percent":23,"to_m":` + "{route_length}}"
  `{"passes":` + array_of(pass_count, _ => copy pass) + "}"
}

// The last kind's count is given.
fn largest_forecast(last_count: Int, including: [Text]) -> Text {
  kinds = array_of(8, i => {
    json.object()
      .put("id", "kind-{i}")
      .put("count", if i == 7 { last_count } else { 1000 })
      .put("rate_percent", 300 - i)
      .put("roads", "all")
      .finish()
  })

  `{"storms":1000,"kinds":` + kinds + `,"includes_runs":` + json.encode(including) + "}"
}

fn main() {
  var server = start()
  admin = log_in("admin")
  (engineer, supervisor, truck) =
    (hire(admin, "engineer"), hire(admin, "supervisor"), hire(admin, "truck"))
  draw_map(engineer)
  _ = send(supervisor, "PUT", "/forecast", `{"storms":10}`)

  run = timed("plan", () => send(supervisor, "POST", "/runs", `{"route":"route-0"}`))
    .at("id")
    .text()
  override = `{"section":"section-0","reason":"Black ice"}`
  _ = timed("override", () => send(supervisor, "POST", "/runs/{run}/overrides", override))
  _ = timed("run", () => truck.get("/runs/{run}").json())
  brine = timed("run in brine", () => truck.get("/runs/{run}?strength_percent=0.1").json())
  for told in brine.at("instructions").items() {
    if told.at("brine_g_m2").float() != (told.at("rate_g_m2").float() * 1000.0).round() {
      panic("a brine rate is wrong")
    }
  }

  report = largest_report()
  _ = timed("report", () => send(truck, "PUT", "/runs/{run}/report", report))

  // Every area is then short.
  _ = send(supervisor, "PUT", "/forecast", largest_forecast(1000, []))
  _ = timed(
    "plan with nine kinds",
    () => send(supervisor, "POST", "/runs", `{"route":"route-1","kind":"kind-7"}`),
  )

  _ = send(supervisor, "PUT", "/forecast", largest_forecast(0, [run]))
  _ = timed(
    "plan of a kind that isn't forecast",
    () => send(supervisor, "POST", "/runs", `{"route":"route-2","kind":"kind-7"}`),
  )

  _ = exec.stop(server, :kill, 0s)
  server = start()
  totals = timed("totals", () => truck.get("/areas").json())
  var spread = 0
  for area in totals.at("areas").items() { spread += area.at("spread_g").int() }
  if spread != 76_590 * pass_count { panic("the areas' totals don't add up to the report") }
  if not truck.get("/areas/area-0").text().contains("Black ice") { panic("the override is lost") }

  // On Windows, :term is a kill.
  stopped = exec.stop(server, :term, 10s)
  if stopped is not :exited(0) and Process.system() is not :windows {
    panic("the server didn't stop cleanly")
  }
}
