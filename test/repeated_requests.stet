// Checks that a client that's stuck in a loop, and sends a new key each time, can't use up the
// memory that's kept for reports and overrides. Each kind of request gets a fresh server.
import exec
import tasks
import web
import ./bodies {
  Pass, area_of, forecast_of, kind_of, override_of, report_of, route_of, run_of, section_of,
}
import ./built_server { Staff, hire_staff, plan, send, send_with_key, start }

// `laps` is the legs of the run that's reported or canceled. At 14, a report's reply is just under
// 2,000 bytes, which the store would keep even with its memory half full.
table Repeated      | times: Size | laps: Size {
  truck_report      | 40_000      | 14
  supervisor_report | 50_000      | 10
  cancellation      | 50_000      | 10
  area              | 75_000      | 10
  forecast          | 75_000      | 10
}

const allowance = 1_000_000_000

fn report_up_to(to_m: Int) -> Text { report_of([Pass { from_m: 0, to_m }]) }

fn longest_forecast() -> Text {
  forecast_of(2, List.filled_by(8, i => kind_of("{i}".repeat(64), 1, 100, "all")))
}

// Returns each status that it gets, in order of size.
fn repeat(times: Size, client: web.Client, method: Str, path: Url, body: Str) -> List<Int> {
  statuses = tasks.map_index(times, 16, i => send_with_key(client, method, path, body, "try-{i}"))
  Set.of(statuses).keys().sorted()
}

fn check_room_after(repeated: Repeated, folder: Setting) {
  server = start(memory: "128M", folder)
  Staff { engineer, supervisor, truck } = hire_staff()
  _ = send(engineer, "PUT", "/areas/harju", area_of("Harju", allowance))
  _ = send(engineer, "PUT", "/sections/lane", section_of("minor", [(200, "harju")]))
  _ = send(engineer, "PUT", "/sections/hill", section_of("hill", [(100, "harju")]))
  _ = send(engineer, "PUT", "/routes/north", route_of(["lane", "hill"]))
  _ = send(engineer, "PUT", "/routes/laps", route_of(List<Str>.filled(repeated.laps, "hill")))
  _ = send(supervisor, "PUT", "/forecast", forecast_of(storms: 2))
  north = plan(supervisor, "north")
  laps = plan(supervisor, "laps")

  times = repeated.times
  statuses = match repeated {
    :truck_report => repeat(times, truck, "PUT", "/runs/{laps}/report", report_of([]))
    :supervisor_report =>
      repeat(times, supervisor, "PUT", "/runs/{laps}/report", report_up_to(1000))
    :cancellation => repeat(times, supervisor, "POST", "/runs/{laps}/cancel", "")
    :area => repeat(times, engineer, "PUT", "/areas/harju", area_of("🧂".repeat(200), allowance))
    :forecast => repeat(times, supervisor, "PUT", "/forecast", longest_forecast())
  }

  // Each forecast is a change, so forecasts may use up the room for new runs.
  if statuses != [200] and not (repeated is :forecast and statuses == [200, 507]) {
    panic("a repeated {repeated} got {statuses}")
  }

  override = override_of("lane", reason: "x".repeat(2000))
  after = [
    send_with_key(supervisor, "POST", "/runs/{north}/overrides", override, "override"),
    send_with_key(truck, "PUT", "/runs/{north}/report", report_up_to(300), "report"),
    send_with_key(supervisor, "POST", "/runs", run_of("north"), "plan"),
  ]
  if after != [201, 200, 201] and not (repeated is :forecast and after == [201, 200, 507]) {
    panic("after a repeated {repeated}, an override, a report and a plan got {after}")
  }

  _ = exec.stop(server, :term, 10s)
}

fn main() {
  check_room_after(:truck_report, "truck-reports")
  check_room_after(:supervisor_report, "supervisor-reports")
  check_room_after(:cancellation, "cancellations")
  check_room_after(:area, "areas")
  check_room_after(:forecast, "forecasts")
}
