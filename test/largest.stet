// Runs the built server on the largest map, forecast, route and report that it allows, and checks
// that the totals outlast a kill. It prints how long the large requests take.
import exec
import tasks
import unix
import web
import ./bodies {
  Pass, area_of, forecast_of, kind_of, override_of, report_of, route_of, section_of,
}
import ./built_server { Staff, hire_staff, plan, send, start }

const area_count = 500
const section_count = 20_000
const route_count = 200
const legs_per_route = 500
const stretches_per_section = 20
const pass_count = 5000
const route_length = legs_per_route * stretches_per_section * 100

fn timed<T: Owned, E>(what: Str, call: fn() -> T fails E) -> T {
  began = Clock.monotonic()
  reply = call()
  Console.print("{what}: {Clock.monotonic() - began}")
  reply
}

// Every route crosses every area.
fn draw_map(engineer: web.Client) {
  _ = tasks.map_index(area_count, 16, area => {
    _ = send(engineer, "PUT", "/areas/area-{area}", area_of("Area", allowance: 40_000_000))
  })

  _ = tasks.map_index(section_count, 16, section => {
    areas = List.filled_by(stretches_per_section, i => "area-{(section + i) % area_count}")
    class = if section % 3 == 0 { "main" } else { "minor" }
    form = section_of(class, areas.map(area => (100, area[..])), rate: 10, width: 3.5)
    _ = send(engineer, "PUT", "/sections/section-{section}", form)
  })

  for route in 0..route_count {
    ids = List.filled_by(
      legs_per_route,
      i => "section-{(route * legs_per_route + i) % section_count}",
    )
    _ = send(engineer, "PUT", "/routes/route-{route}", route_of(ids.map(id => id[..])))
  }
}

// Each pass covers the whole route, with 0.07659 g of salt a meter.
fn largest_report() -> Text {
  pass = Pass { from_m: 0, to_m: route_length, width_m: 3.33, rate_g_m2: 0.1, strength_percent: 23 }
  report_of(List.filled(pass_count, pass))
}

// The last kind's count is given.
fn largest_forecast(last_count: Int, run_ids: [Text]) -> Text {
  kinds = List.filled_by(8, i => {
    kind_of(
      "kind-{i}",
      count: if i == 7 { last_count } else { 1000 },
      rate_percent: 300 - i,
      roads: "all",
    )
  })

  forecast_of(1000, kinds, run_ids)
}

fn main() {
  var server = start()
  Staff { engineer, supervisor, truck } = hire_staff()
  draw_map(engineer)
  _ = send(supervisor, "PUT", "/forecast", forecast_of(storms: 10))

  run = timed("plan", () => plan(supervisor, "route-0"))
  override = override_of("section-0", reason: "Black ice")
  _ = timed("override", () => send(supervisor, "POST", "/runs/{run}/overrides", override))
  _ = timed("run", () => truck.get("/runs/{run}").json())
  brine = timed("run in brine", () => truck.get("/runs/{run}?strength_percent=0.1").json())
  for told in brine.at("instructions").items() {
    if told.at("brine_g_m2").float() != (told.at("rate_g_m2").float() * 1000.0).round() {
      panic("a brine rate is wrong")
    }
  }

  report = largest_report()
  _ = timed("report", () => send(truck, "PUT", "/runs/{run}/report", report))

  // Every area is then short.
  _ = send(supervisor, "PUT", "/forecast", largest_forecast(1000, []))
  _ = timed("plan with nine kinds", () => plan(supervisor, "route-1", "kind-7"))

  _ = send(supervisor, "PUT", "/forecast", largest_forecast(0, [run]))
  _ = timed("plan of a kind that isn't forecast", () => plan(supervisor, "route-2", "kind-7"))

  _ = exec.stop(server, :kill, 0s)
  server = start()
  totals = timed("totals", () => truck.get("/areas").json())
  var spread = 0
  for area in totals.at("areas").items() { spread += area.at("spread_g").int() }
  if spread != 76_590 * pass_count { panic("the areas' totals don't add up to the report") }
  if not truck.get("/areas/area-0").text().contains("Black ice") { panic("the override is lost") }

  // On Windows, :term is a kill.
  stopped = exec.stop(server, :term, 10s)
  if stopped is not :exited(0) and Process.system() is not :windows {
    panic("the server didn't stop cleanly")
  }
}
