// Fills the built server's memory with each kind of write that can, and checks that it still
// accepts overrides. A scene can't, since what it stores doesn't fill its memory.
import exec
import web
import ./bodies { Pass, area_of, forecast_of, override_of, report_of, route_of, run_of, section_of }
import ./built_server { Staff, hire_staff, log_in, plan, send, send_with_key, start }

const override_count = 20
const trucks_out = 200

// The memory that's in use wavers, so one refusal doesn't show that it's full.
const refusals_when_full = 20

const longest_name = "🧂".repeat(200)
const largest_section = section_of("hill", [(1, "harju"); 20], name: longest_name)
const longest_route = route_of(["hill"; 500])

// Each pass is 100 g.
fn report_with(passes: Int) -> Text { report_of(List.filled(passes, Pass { from_m: 0, to_m: 1 })) }

fn is_saved(client: web.Client, method: Str, path: Url, body: Str) -> Bool {
  request = web.Request { method, body: :bytes("application/json", body.bytes), status_only: true }
  :response(response) = client.send(path, request) else panic("the server didn't respond")
  had_room(response.status)
}

fn had_room(status: Int) -> Bool {
  if status is not 200 | 201 | 507 { panic("a write got an unexpected status") }
  status != 507
}

fn repeat_until_full(write: fn(Int) -> Bool) {
  var refusals = 0
  for index in 0..50_000 {
    refusals = if write(index) { 0 } else { refusals + 1 }
    if refusals == refusals_when_full { return }
  }

  panic("the memory never filled")
}

fn main() {
  server = start(memory: "128M")
  Staff { engineer, supervisor, truck } = hire_staff()
  _ = send(engineer, "PUT", "/areas/harju", area_of("Harju", allowance: 0))
  _ = send(engineer, "PUT", "/sections/hill", largest_section)
  _ = send(engineer, "PUT", "/routes/long", longest_route)
  _ = send(engineer, "PUT", "/routes/short", route_of(["hill"; 5]))
  _ = send(supervisor, "PUT", "/forecast", forecast_of(storms: 1))
  largest_run = plan(supervisor, "long")
  runs_out = List.filled_by(trucks_out, _ => plan(supervisor, "short"))

  // New runs, the map and forecasts have to leave room for the trucks that are out to report.
  repeat_until_full(_ => is_saved(supervisor, "POST", "/runs", run_of("long")))
  repeat_until_full(_ => is_saved(supervisor, "POST", "/runs", run_of("short")))
  repeat_until_full(i => is_saved(engineer, "PUT", "/sections/{i}", largest_section))
  repeat_until_full(i => is_saved(engineer, "PUT", "/routes/{i}", longest_route))

  // These replace a row, so it's their keys that take the memory.
  repeat_until_full(i => {
    area = area_of(longest_name, allowance: i)
    had_room(send_with_key(engineer, "PUT", "/areas/lahde", area, "{i}"))
  })

  repeat_until_full(
    i => had_room(send_with_key(supervisor, "PUT", "/forecast", forecast_of(storms: 1), "{i}"))
  )

  for run in runs_out {
    _ = send(truck, "PUT", "/runs/{run}/report", report_with(passes: 500))
  }

  if truck.get("/areas/harju").json().at("spread_g").int() != trucks_out * 50_000 {
    panic("a report isn't charged")
  }

  // Reports in turn have to leave room to log in, and for the largest overrides.
  repeat_until_full(
    i => is_saved(
      supervisor,
      "PUT",
      "/runs/{runs_out[0]}/report",
      report_with(passes: 5000 - i % 100),
    )
  )
  on_call = log_in("supervisor")
  override = override_of("hill", reason: "🧊".repeat(10_000))
  for _ in 0..override_count {
    if not is_saved(on_call, "POST", "/runs/{largest_run}/overrides", override) {
      panic("an override was refused")
    }
  }

  total = truck.get("/areas/harju").json()
  if total.at("override_count").int() != override_count { panic("an override is lost") }
  if total.at("held_g").int() != 1_000_000 { panic("the override's salt isn't held") }
  _ = exec.stop(server, :term, 10s)
}
