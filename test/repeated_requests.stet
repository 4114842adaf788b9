// Checks that a client that's stuck in a loop, and sends a new key each time, can't use up the
// memory that's kept for reports and overrides. Each kind of request gets a fresh server.
import exec
import json
import tasks
import web
import ./built_server { array_of, hire, log_in, send, send_with_key, start }

type Repeated = report | cancellation | area | forecast

fn section_of(class: Str, length: Int) -> Text {
  `{"name":"Road","width_m":5,"rate_g_m2":20,`
    + "\"class\":\"{class}\",\"stretches\":[\{\"length_m\":{length},\"area\":\"harju\"}]}"
}

fn route_of(sections: [Str]) -> Text {
  legs = array_of(sections.size, i => json.object().put("section", sections[i]).finish())
  `{"name":"Route","legs":` + legs + "}"
}

fn report_of(length: Int) -> Text {
  `{"passes":[{"from_m":0,"width_m":5,"rate_g_m2":20,"strength_percent":100,"to_m":` + "{length}}]}"
}

fn area_of(name: Str) -> Text {
  json.object().put("name", name).put("allowance_g", 1_000_000_000).finish()
}

fn longest_forecast() -> Text {
  kinds = array_of(8, i => {
    `{"count":1,"rate_percent":100,"roads":"all","id":` + json.quote("{i}".repeat(64)) + "}"
  })

  `{"storms":2,"kinds":` + kinds + "}"
}

// Returns each status that it gets, in order of size.
fn repeat(times: Size, client: web.Client, method: Str, path: Url, body: Str) -> List<Int> {
  statuses = tasks.map_index(times, 16, i => send_with_key(client, method, path, body, "try-{i}"))
  Set.of(statuses).keys().sorted()
}

fn check_room_after(repeated: Repeated, folder: Setting) {
  server = start(memory: "128M", folder)
  admin = log_in("admin")
  (engineer, supervisor, truck) =
    (hire(admin, "engineer"), hire(admin, "supervisor"), hire(admin, "truck"))
  _ = send(engineer, "PUT", "/areas/harju", area_of("Harju"))
  _ = send(engineer, "PUT", "/sections/lane", section_of("minor", 200))
  _ = send(engineer, "PUT", "/sections/hill", section_of("hill", 100))
  _ = send(engineer, "PUT", "/routes/north", route_of(["lane", "hill"]))
  _ = send(engineer, "PUT", "/routes/laps", route_of(["hill"; 10]))
  _ = send(supervisor, "PUT", "/forecast", `{"storms":2}`)
  north = send(supervisor, "POST", "/runs", `{"route":"north"}`).at("id").text()
  laps = send(supervisor, "POST", "/runs", `{"route":"laps"}`).at("id").text()

  statuses = match repeated {
    :report => repeat(50_000, supervisor, "PUT", "/runs/{laps}/report", report_of(1000))
    :cancellation => repeat(50_000, supervisor, "POST", "/runs/{laps}/cancel", "")
    :area => repeat(75_000, engineer, "PUT", "/areas/harju", area_of("🧂".repeat(200)))
    :forecast => repeat(75_000, supervisor, "PUT", "/forecast", longest_forecast())
  }

  // Each forecast is a change, so forecasts may use up the room for new runs.
  if statuses != [200] and not (repeated is :forecast and statuses == [200, 507]) {
    panic("a repeated {repeated} got {statuses}")
  }

  override = json.object().put("section", "lane").put("reason", "x".repeat(2000)).finish()
  after = [
    send_with_key(supervisor, "POST", "/runs/{north}/overrides", override, "override"),
    send_with_key(truck, "PUT", "/runs/{north}/report", report_of(300), "report"),
    send_with_key(supervisor, "POST", "/runs", `{"route":"north"}`, "plan"),
  ]
  if after != [201, 200, 201] and not (repeated is :forecast and after == [201, 200, 507]) {
    panic("after a repeated {repeated}, an override, a report and a plan got {after}")
  }

  _ = exec.stop(server, :term, 10s)
}

fn main() {
  check_room_after(:report, "reports")
  check_room_after(:cancellation, "cancellations")
  check_room_after(:area, "areas")
  check_room_after(:forecast, "forecasts")
}
