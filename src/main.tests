import server/scenarios { anonymous }
import ./town { Town, add_account, admin_settings, log_in }

with scenarios

fn with_server(scene: fn()) {
  scenarios.run(main, settings: admin_settings.map(it => it[..]), scene)
}

fn with_town(scene: fn(Town)) { with_server(() => scene(Town())) }

// ## Accounts

test "only the admin adds accounts, and never another admin" {
  with_town(town => {
    expect add_account(town.supervisor, "ann", "supervisor").status() == 403
    expect add_account(town.admin, "ann", "admin").status() == 400
    expect add_account(town.admin, "truck", "truck").status() == 409
    expect add_account(town.admin, "ann", "supervisor").text_at("role") == "supervisor"
    expect town.admin.get("/accounts").int_at("accounts.size") == 5
  })
}

test "a disabled account is shut out at once" {
  with_town(town => {
    id = add_account(town.admin, "ann", "engineer").text_at("id")
    ann = log_in("ann")
    expect town.admin.delete("/accounts/{id}").status() == 204
    expect ann.put("/areas/harju", `{"name":"Harju","allowance_g":1}`).status() == 401
  })
}

test "a new password replaces the one that the admin chose" {
  with_town(town => {
    form = `{"old_password":"truck password","new_password":"only the driver knows"}`
    expect town.truck.post("/password", form).status() == 200
    expect anonymous().post("/login", "name=truck&password=truck+password", :form).status() == 401
    expect anonymous().post("/login", "name=truck&password=only+the+driver+knows", :form).status()
      == 200
  })
}

// ## The map

test "an area needs an engineer, a plain id and an allowance that isn't negative" {
  with_town(town => {
    area = `{"name":"Harju","allowance_g":1000}`
    expect anonymous().put("/areas/harju", area).status() == 401
    for other in [town.admin, town.supervisor, town.truck] {
      expect other.put("/areas/harju", area).status() == 403
    }

    expect town.engineer.put("/areas/a%20b", area).status() == 400
    expect town.engineer.put("/areas/harju", area.replace("1000", "-1")).status() == 400
    expect town.engineer.put("/areas/harju", area).int_at("allowance_g") == 1000
  })
}
