import server/scenarios { anonymous, day, wait }
import ./town { Town, add_account, admin_settings, log_in }

with scenarios

fn with_server(scene: fn()) {
  scenarios.run(main, settings: admin_settings.map(it => it[..]), scene)
}

fn with_town(scene: fn(Town)) { with_server(() => scene(Town())) }

// ## Accounts

test "only the admin adds accounts, and never another admin" {
  with_town(town => {
    expect add_account(town.supervisor, "ann", "supervisor").status() == 403
    expect add_account(town.admin, "ann", "admin").status() == 400
    expect add_account(town.admin, "truck", "truck").status() == 409
    expect add_account(town.admin, "ann", "supervisor").text_at("role") == "supervisor"
    expect town.admin.get("/accounts").int_at("accounts.size") == 5
  })
}

test "a disabled account is shut out at once" {
  with_town(town => {
    id = add_account(town.admin, "ann", "engineer").text_at("id")
    ann = log_in("ann")
    expect town.admin.delete("/accounts/{id}").status() == 204
    expect ann.put("/areas/harju", `{"name":"Harju","allowance_g":1}`).status() == 401
  })
}

test "a new password replaces the one that the admin chose" {
  with_town(town => {
    form = `{"old_password":"truck password","new_password":"only the driver knows"}`
    expect town.truck.post("/password", form).status() == 200
    expect anonymous().post("/login", "name=truck&password=truck+password", :form).status() == 401
    expect anonymous().post("/login", "name=truck&password=only+the+driver+knows", :form).status()
      == 200
  })
}

// ## The map

test "an area needs an engineer, a plain id and an allowance that isn't negative" {
  with_town(town => {
    area = `{"name":"Harju","allowance_g":1000}`
    expect anonymous().put("/areas/harju", area).status() == 401
    for other in [town.admin, town.supervisor, town.truck] {
      expect other.put("/areas/harju", area).status() == 403
    }

    expect town.engineer.put("/areas/a%20b", area).status() == 400
    expect town.engineer.put("/areas/harju", area.replace("1000", "-1")).status() == 400
    expect town.engineer.put("/areas/harju", area).int_at("allowance_g") == 1000
  })
}

test "the map can't refer to what isn't on it" {
  with_town(town => {
    section = `{"name":"Rinne","class":"hill","width_m":5.5,"rate_g_m2":12.5,"stretches":[{"length_m":90,"area":"harju"}]}`
    route = `{"name":"North","legs":[{"section":"rinne"}]}`
    expect town.engineer.put("/sections/rinne", section).text_at("field") == "stretches[0].area"
    expect town.engineer.put("/routes/north", route).text_at("field") == "legs[0].section"

    town.set_allowance("harju", 1000)
    expect town.engineer.put("/sections/rinne", section).status() == 200
    expect town.engineer.put("/routes/north", route).status() == 200
    expect town.truck.get("/sections/rinne").text_at("stretches.0.area") == "harju"
    expect town.truck.get("/routes/north").text_at("legs.0.section") == "rinne"

    expect town.engineer.delete("/sections/rinne").status() == 409
    expect town.engineer.delete("/routes/north").status() == 204
    expect town.engineer.delete("/sections/rinne").status() == 204
    expect town.truck.get("/sections/rinne").status() == 404
  })
}

test "sections and routes are listed in pages" {
  with_town(town => {
    for id in ["a", "b", "c"] { town.map_section(id, "minor", [(10, "")]) }
    town.map_route("north", ["a", "-b"])
    first = town.truck.get("/sections?limit=2")
    expect first.int_at("items.size") == 2
    expect town.truck.get("/sections?from={first.text_at("next")}").text_at("items.0.id") == "c"
    expect town.truck.get("/routes").text_at("items.0.id") == "north"
  })
}

// ## What's kept back

test "salt is kept back for each drive along a hill or a main road, in each expected storm" {
  with_town(town => {
    town.map_harju(allowance: 500_000, storms: 3)
    expect town.total("harju", "kept_back_g") == 30_000

    town.map_section("highway", "main", [(50, "harju"), (900, "")])
    expect town.total("harju", "kept_back_g") == 45_000
    town.map_route("there-and-back", ["highway", "-highway"])
    expect town.total("harju", "kept_back_g") == 60_000

    town.expect_storms(0)
    expect town.truck.get("/forecast").int_at("storms") == 0
    expect town.total("harju", "kept_back_g") == 20_000
  })
}

test "an allowance carries over to the next winter, and changing it leaves past winters alone" {
  with_town(town => {
    town.map_harju(allowance: 500_000, storms: 3)
    wait(day * 130)

    engineer = log_in("engineer")
    expect engineer.get("/forecast").status() == 404
    expect engineer.get("/areas").int_at("areas.0.winter") == 2027
    expect engineer.get("/areas/harju").int_at("allowance_g") == 500_000
    expect engineer.put("/areas/harju", `{"name":"Harju","allowance_g":7}`).status() == 200
    expect engineer.get("/areas/harju").int_at("allowance_g") == 7
    expect engineer.get("/areas/harju?winter=2026").int_at("allowance_g") == 500_000
    expect engineer.get("/areas/harju?winter=2025").status() == 404
  })
}
