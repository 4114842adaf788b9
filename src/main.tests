// These tests run the real server on a simulated network, disk and clock.
import server/scenarios { TestClient, anonymous, as_user, kill, start }

with scenarios

fn with_server(scene: fn()) {
  scenarios.run(main, settings: ["ADMIN_NAME=admin", "ADMIN_PASSWORD=admin password"], scene)
}

fn log_in(name: Str) -> TestClient {
  as_user(name)
    .with_login(anonymous().post("/login", "name={name}&password={name}+password", :form))
}

test "an area needs a login, a plain id and an allowance that isn't negative" {
  with_server(() => {
    admin = log_in("admin")
    area = `{"name":"Harju","allowance_g":1000}`
    expect anonymous().put("/areas/harju", area).status() == 401
    expect admin.put("/areas/a%20b", area).status() == 400
    expect admin.put("/areas/harju", area.replace("1000", "-1")).status() == 400
    expect admin.put("/areas/harju", area).int_at("allowance_g") == 1000
  })
}
