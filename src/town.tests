// Helpers for the scenes, which run the real server on a simulated network, disk and clock.
import json
import server/scenarios { Reply, TestClient, anonymous, as_user }

pub const admin_settings: List<Text> = ["ADMIN_NAME=admin", "ADMIN_PASSWORD=admin password"]

pub fn log_in(name: Str) -> TestClient {
  as_user(name)
    .with_login(anonymous().post("/login", "name={name}&password={name}+password", :form))
}

pub fn add_account(admin: TestClient, name: Str, role: Str) -> Reply {
  form = json.object().put("name", name).put("password", "{name} password").put("role", role)
  admin.post("/accounts", form.finish())
}

// One person in each role.
pub data Town { admin: TestClient, engineer: TestClient, supervisor: TestClient, truck: TestClient }

// `prefix` begins each name, for a scene that needs two sets of people.
pub fn Town.new(prefix: Str = "") -> Town {
  admin = log_in("admin")
  for role in ["engineer", "supervisor", "truck"] {
    expect add_account(admin, "{prefix}{role}", role).status() == 201
  }

  Town {
    admin,
    engineer: log_in("{prefix}engineer"),
    supervisor: log_in("{prefix}supervisor"),
    truck: log_in("{prefix}truck"),
  }
}

pub fn Town.set_allowance(self, area: Str, grams: Int) {
  form = json.object().put("name", "Area {area}").put("allowance_g", grams).finish()
  expect @engineer.put("/areas/{area}", form).status() == 200
}
