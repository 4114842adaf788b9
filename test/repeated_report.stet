// Checks that a truck can't use up the built server's memory by sending one report again and again.
import exec
import tasks
import web
import ./built_server { array_of, hire, log_in, send, start }

fn main() {
  server = start(memory: "128M")
  admin = log_in("admin")
  (engineer, supervisor, truck) =
    (hire(admin, "engineer"), hire(admin, "supervisor"), hire(admin, "truck"))
  section = `{"name":"Road","class":"hill","width_m":5,"rate_g_m2":20,"stretches":[{"length_m":9}]}`
  _ = send(engineer, "PUT", "/sections/hill", section)

  // The reply is just under 2,000 bytes, which the store would keep even with its memory half full.
  legs = array_of(12, _ => `{"section":"hill"}`)
  _ = send(engineer, "PUT", "/routes/north", `{"name":"Route","legs":` + legs + "}")
  _ = send(supervisor, "PUT", "/forecast", `{"storms":1}`)
  run = send(supervisor, "POST", "/runs", `{"route":"north"}`).at("id").text()

  _ = tasks.map_index(40_000, 16, index => {
    key = "try-{index}"
    _ = truck.request("/runs/{run}/report", web.Request {
      method: "PUT",
      headers: [("idempotency-key", key[..])],
      body: :bytes("application/json", `{"passes":[]}`.bytes),
    })
  })

  _ = send(supervisor, "POST", "/runs", `{"route":"north"}`)
  _ = exec.stop(server, :term, 10s)
}
