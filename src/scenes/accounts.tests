// Accounts, logins and replacing the admin.
import server/scenarios { TestClient, anonymous, start }
import ../town { add_account, log_in, try_log_in, with_server, with_town }

with scenarios

test "only the admin adds accounts, and never another admin" {
  with_town(town => {
    expect add_account(town.supervisor, "ann", "supervisor").status() == 403
    expect add_account(town.admin, "ann", "admin").status() == 400
    expect add_account(town.admin, "truck", "truck").status() == 409
    expect add_account(town.admin, "ann", "supervisor").text_at("role") == "supervisor"
    expect town.admin.get("/accounts").int_at("accounts.size") == 5
  })
}

test "a disabled account is shut out at once" {
  with_town(town => {
    id = add_account(town.admin, "ann", "engineer").text_at("id")
    ann = log_in("ann")
    expect town.admin.delete("/accounts/{id}").status() == 204
    expect ann.put("/areas/harju", `{"name":"Harju","allowance_g":1}`).status() == 401
  })
}

test "a new password replaces the one that the admin chose" {
  with_town(town => {
    form = `{"old_password":"truck password","new_password":"only the driver knows"}`
    expect town.truck.post("/password", form).status() == 200
    expect anonymous().post("/login", "name=truck&password=truck+password", :form).status() == 401
    expect anonymous().post("/login", "name=truck&password=only+the+driver+knows", :form).status()
      == 200
  })
}

test "logging out ends just that login, for good, and the health check needs none" {
  with_town(town => {
    second = log_in("truck")
    expect town.truck.post("/logout", "").status() == 204
    expect town.truck.get("/runs").status() == 401 and second.get("/runs").status() == 200

    start([])
    expect town.truck.get("/runs").status() == 401 and second.get("/runs").status() == 200
    expect anonymous().get("/healthz").status() == 200
  })
}

fn start_with_admin(name: Str) {
  start(["ADMIN_NAME={name}", "ADMIN_PASSWORD={name} password"])
}

// With no arguments at all, `start` would use the last ones again.
fn start_without_admin() { start(["UNUSED=1"]) }

test "an admin from new settings replaces the old one, and a start that adds nobody changes nothing" {
  with_town(town => {
    start_with_admin("admin2")
    expect town.admin.get("/accounts").status() == 401
    expect try_log_in("admin").status() == 403

    successor = log_in("admin2")
    listed = successor.get("/accounts")
    expect listed.text_at("accounts.0.name") == "admin"
    expect listed.json_at("accounts.0.is_disabled") == "true"
    expect town.supervisor.get("/areas").status() == 200

    for restart in 0..4 {
      match restart {
        0 => start_with_admin("admin")
        1 => start_with_admin("supervisor")
        2 => start(["ADMIN_NAME=admin3", "ADMIN_PASSWORD=x"])
        else => start_without_admin()
      }

      expect successor.get("/accounts").body == listed.body
      expect try_log_in("admin").status() == 403
    }
  })
}

// Returns the names of the admins who aren't disabled, as this one sees them.
fn working_admins(admin: TestClient) -> List<Text> {
  listed = admin.get("/accounts")
  List
    .filled_by(listed.int_at("accounts.size"), i => "accounts.{i}")
    .filter(
      at => listed.text_at("{at}.role") == "admin" and listed.json_at("{at}.is_disabled") == "false"
    )
    .map(at => listed.text_at("{at}.name"))
}

fn expect_shut_out(admin: TestClient) {
  expect admin.get("/accounts").status() == 401
  expect add_account(admin, "intruder", "supervisor").status() == 401
  expect try_log_in(admin.name).status() == 403
}

type Candidate = admin | ann | bob | supervisor
type Restart = naming(Candidate) | with_short_password(Candidate) | naming_nobody

test "after any restarts, the only admin who can act is the last one that was added" (
  restarts: [Restart; 5],
) {
  set_time_limit(5m)
  with_town(town => {
    var admins: List<TestClient> = [town.admin]
    for restart in restarts {
      match restart {
        :naming(who) => {
          start_with_admin(who.name)
          is_new = who is not :supervisor and admins.all(admin => admin.name != who.name)
          if is_new { admins.push(log_in(who.name)) }
        }
        :with_short_password(who) => start(["ADMIN_NAME={who}", "ADMIN_PASSWORD=x"])
        :naming_nobody => start_without_admin()
      }

      latest = admins[admins.size - 1]
      expect working_admins(latest) == [latest.name]
      for earlier in admins[..admins.size - 1] { expect_shut_out(earlier) }
      for other in [town.engineer, town.supervisor, town.truck] {
        expect other.get("/areas").status() == 200
      }
    }
  })
}

test "whatever fails while an admin is replaced, exactly one of the two can act" {
  set_time_limit(5m)
  with_server(() => {
    first = log_in("admin")
    simulate(() => start_with_admin("ann"))
    if try_log_in("ann").status() != 200 {
      expect working_admins(first) == ["admin"]
      start_with_admin("ann")
    }

    expect working_admins(log_in("ann")) == ["ann"]
    expect_shut_out(first)
  })
}
