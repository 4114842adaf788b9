import random
import runtime
import tasks
import server/access_test { Customer }
import server/request_search
import server/scenarios { Reply, TestClient, anonymous, set_disk_fault, start, wait }
import /test/bodies { kind_of, section_of }
import ./play { Play }
import ./town {
  Town, add_account, admin_settings, brine_of, dry_salt, frost, ice, instructions_of, limits_of,
  log_in, orders_of, path_of, try_log_in,
}

with scenarios

fn with_server(scene: fn()) {
  scenarios.run(main, settings: admin_settings.map(it => it[..]), scene)
}

fn with_town(scene: fn(Town)) { with_server(() => scene(Town())) }

// ## Accounts

test "only the admin adds accounts, and never another admin" {
  with_town(town => {
    expect add_account(town.supervisor, "ann", "supervisor").status() == 403
    expect add_account(town.admin, "ann", "admin").status() == 400
    expect add_account(town.admin, "truck", "truck").status() == 409
    expect add_account(town.admin, "ann", "supervisor").text_at("role") == "supervisor"
    expect town.admin.get("/accounts").int_at("accounts.size") == 5
  })
}

test "a disabled account is shut out at once" {
  with_town(town => {
    id = add_account(town.admin, "ann", "engineer").text_at("id")
    ann = log_in("ann")
    expect town.admin.delete("/accounts/{id}").status() == 204
    expect ann.put("/areas/harju", `{"name":"Harju","allowance_g":1}`).status() == 401
  })
}

test "a new password replaces the one that the admin chose" {
  with_town(town => {
    form = `{"old_password":"truck password","new_password":"only the driver knows"}`
    expect town.truck.post("/password", form).status() == 200
    expect anonymous().post("/login", "name=truck&password=truck+password", :form).status() == 401
    expect anonymous().post("/login", "name=truck&password=only+the+driver+knows", :form).status()
      == 200
  })
}

fn start_with_admin(name: Str) {
  start(["ADMIN_NAME={name}", "ADMIN_PASSWORD={name} password"])
}

// With no arguments at all, `start` would use the last ones again.
fn start_without_admin() { start(["UNUSED=1"]) }

test "an admin from new settings replaces the old one, and a start that adds nobody changes nothing" {
  with_town(town => {
    start_with_admin("admin2")
    expect town.admin.get("/accounts").status() == 401
    expect try_log_in("admin").status() == 403

    successor = log_in("admin2")
    listed = successor.get("/accounts")
    expect listed.text_at("accounts.0.name") == "admin"
    expect listed.json_at("accounts.0.is_disabled") == "true"
    expect town.supervisor.get("/areas").status() == 200

    for restart in 0..4 {
      match restart {
        0 => start_with_admin("admin")
        1 => start_with_admin("supervisor")
        2 => start(["ADMIN_NAME=admin3", "ADMIN_PASSWORD=x"])
        else => start_without_admin()
      }

      expect successor.get("/accounts").body == listed.body
      expect try_log_in("admin").status() == 403
    }
  })
}

// Returns the names of the admins who aren't disabled, as this one sees them.
fn working_admins(admin: TestClient) -> List<Text> {
  listed = admin.get("/accounts")
  List
    .filled_by(listed.int_at("accounts.size"), i => "accounts.{i}")
    .filter(
      at => listed.text_at("{at}.role") == "admin" and listed.json_at("{at}.is_disabled") == "false"
    )
    .map(at => listed.text_at("{at}.name"))
}

fn expect_shut_out(admin: TestClient) {
  expect admin.get("/accounts").status() == 401
  expect add_account(admin, "intruder", "supervisor").status() == 401
  expect try_log_in(admin.name).status() == 403
}

type Candidate = admin | ann | bob | supervisor
type Restart = naming(Candidate) | with_short_password(Candidate) | naming_nobody

test "after any restarts, the only admin who can act is the last one that was added" (
  restarts: [Restart; 5],
) {
  set_time_limit(5m)
  with_town(town => {
    var admins: List<TestClient> = [town.admin]
    for restart in restarts {
      match restart {
        :naming(who) => {
          start_with_admin(who.name)
          is_new = who is not :supervisor and admins.all(admin => admin.name != who.name)
          if is_new { admins.push(log_in(who.name)) }
        }
        :with_short_password(who) => start(["ADMIN_NAME={who}", "ADMIN_PASSWORD=x"])
        :naming_nobody => start_without_admin()
      }

      latest = admins[admins.size - 1]
      expect working_admins(latest) == [latest.name]
      for earlier in admins[..admins.size - 1] { expect_shut_out(earlier) }
      for other in [town.engineer, town.supervisor, town.truck] {
        expect other.get("/areas").status() == 200
      }
    }
  })
}

test "whatever fails while an admin is replaced, exactly one of the two can act" {
  set_time_limit(5m)
  with_server(() => {
    first = log_in("admin")
    simulate(() => start_with_admin("ann"))
    if try_log_in("ann").status() != 200 {
      expect working_admins(first) == ["admin"]
      start_with_admin("ann")
    }

    expect working_admins(log_in("ann")) == ["ann"]
    expect_shut_out(first)
  })
}

// ## The map

test "an area needs an engineer, a plain id and an allowance that isn't negative" {
  with_town(town => {
    area = `{"name":"Harju","allowance_g":1000}`
    expect anonymous().put("/areas/harju", area).status() == 401
    for other in [town.admin, town.supervisor, town.truck] {
      expect other.put("/areas/harju", area).status() == 403
    }

    expect town.engineer.put("/areas/a%20b", area).status() == 400
    expect town.engineer.put("/areas/harju", area.replace("1000", "-1")).status() == 400
    expect town.engineer.put("/areas/harju", area).int_at("allowance_g") == 1000
  })
}

test "the map can't refer to what isn't on it" {
  with_town(town => {
    section = `{"name":"Rinne","class":"hill","width_m":5.5,"rate_g_m2":12.5,"stretches":[{"length_m":90,"area":"harju"}]}`
    route = `{"name":"North","legs":[{"section":"rinne","is_reversed":false}]}`
    expect town.engineer.put("/sections/rinne", section).text_at("field") == "stretches[0].area"
    expect town.engineer.put("/routes/north", route).text_at("field") == "legs[0].section"

    town.set_allowance("harju", 1000)
    expect town.engineer.put("/sections/rinne", section).status() == 200
    expect town.engineer.put("/routes/north", route).status() == 200
    expect town.truck.get("/sections/rinne").text_at("stretches.0.area") == "harju"
    expect town.truck.get("/routes/north").text_at("legs.0.section") == "rinne"

    expect town.engineer.delete("/sections/rinne").status() == 409
    expect town.engineer.delete("/routes/north").status() == 204
    expect town.engineer.delete("/sections/rinne").status() == 204
    expect town.truck.get("/sections/rinne").status() == 404
  })
}

test "sections and routes are listed in pages" {
  with_town(town => {
    for id in ["a", "b", "c"] { town.map_section(id, "minor", [(10, "")]) }
    town.map_route("north", ["a", "-b"])
    first = town.truck.get("/sections?limit=2")
    expect first.int_at("items.size") == 2
    expect town.truck.get("/sections?from={first.text_at("next")}").text_at("items.0.id") == "c"
    expect town.truck.get("/routes").text_at("items.0.id") == "north"
  })
}

// ## What's kept back

test "salt is kept back for each drive along a hill or a main road, in each expected storm" {
  with_town(town => {
    town.map_harju(allowance: 500_000, storms: 3, outside_m: 100)
    expect town.total("harju", "kept_back_g") == 30_000

    town.map_section("highway", "main", [(50, "harju"), (900, "")])
    expect town.total("harju", "kept_back_g") == 45_000
    town.map_route("there-and-back", ["highway", "-highway"])
    expect town.total("harju", "kept_back_g") == 60_000

    town.save_forecast(storms: 0)
    expect town.truck.get("/forecast").int_at("storms") == 0
    expect town.total("harju", "kept_back_g") == 20_000
  })
}

test "an allowance carries over to the next winter, and changing it leaves past winters alone" {
  with_town(town => {
    town.map_harju(allowance: 500_000, storms: 3, outside_m: 100)

    engineer = town.wait_for_next_winter().engineer
    expect engineer.get("/forecast").status() == 404
    expect engineer.get("/areas").int_at("areas.0.winter") == 2027
    expect engineer.get("/areas/harju").int_at("allowance_g") == 500_000
    expect engineer.put("/areas/harju", `{"name":"Harju","allowance_g":7}`).status() == 200
    expect engineer.get("/areas/harju").int_at("allowance_g") == 7
    expect engineer.get("/areas/harju?winter=2026").int_at("allowance_g") == 500_000
    expect engineer.get("/areas/harju?winter=2025").status() == 404
  })
}

// Returns harju's allowances for the winters 2026 and 2027.
fn allowances_of(reader: TestClient) -> List<Int> {
  [2026, 2027].map(winter => reader.get("/areas/harju?winter={winter}").int_at("allowance_g"))
}

test "next winter's allowance can be saved early, and neither winter's replaces the other's" {
  with_town(town => {
    town.set_allowance("harju", 60_000)
    form = `{"name":"Uusi harju","allowance_g":40000}`
    expect town.engineer.put("/areas/harju?winter=2027", form).status() == 200
    expect town.total("harju", "allowance_g") == 60_000
    expect allowances_of(town.truck) == [60_000, 40_000]
    expect town.truck.get("/areas/harju").text_at("name") == "Uusi harju"

    path = "/areas/harju{each("", "?winter=2026")}"
    expect town.engineer.put(path, form.replace("40000", "70000")).status() == 200
    expect allowances_of(town.truck) == [70_000, 40_000]

    start([])
    later = town.wait_for_next_winter()
    expect later.total("harju", "allowance_g") == 40_000
    expect later.engineer.put("/areas/harju?winter=2026", form).text_at("field") == "winter"
    expect allowances_of(later.truck) == [70_000, 40_000]
  })
}

test "an allowance for any other winter is refused, as is a new area's for the next" {
  with_town(town => {
    town.set_allowance("harju", 60_000)
    paths = [2025, 2026, 2027, 2028].map(winter => "/areas?winter={winter}")
    before = paths.map(path => town.truck.get(path).body)
    for (id, winter) in [
      ("harju", "2025"),
      ("harju", "2028"),
      ("harju", "soon"),
      ("harju", ""),
      ("lahde", "2027"),
    ] {
      refusal = town.engineer.put("/areas/{id}?winter={winter}", `{"name":"New","allowance_g":1}`)
      expect refusal.status() == 400 and refusal.text_at("field") == "winter"
    }

    expect paths.map(path => town.truck.get(path).body) == before
  })
}

// ## Planning

test "a run needs a known route and a forecast" {
  with_town(town => {
    town.map_section("lane", "minor", [(100, "")])
    town.map_route("lane", ["lane"])
    expect town.supervisor.post("/runs", `{"route":"nowhere"}`).text_at("field") == "route"
    expect town.supervisor.post("/runs", `{"route":"lane"}`).text_at("error") == "no_forecast"
    town.save_forecast(storms: 0)
    expect orders_of(town.plan("lane")) == "lane salt 20.0"
  })
}

test "a run holds its salt until it's canceled" {
  with_town(town => {
    town.map_harju(allowance: 90_000, storms: 3, outside_m: 100)
    run = town.plan("north")
    expect orders_of(run) == "lane salt 20.0, hill salt 20.0"
    expect run.int_at("instructions.1.from_m") == 300 and run.int_at("instructions.1.to_m") == 400
    expect town.total("harju", "remaining_g") == 60_000
      and town.total("harju", "kept_back_g") == 20_000
    expect town.truck.get("/runs?status=open").text_at("items.0.id") == run.text_at("id")

    expect town.try_cancel(path_of(run)).text_at("status") == "canceled"
    expect town.total("harju", "remaining_g") == 90_000
      and town.total("harju", "kept_back_g") == 30_000
    expect town.truck.get("/runs?status=open").int_at("items.size") == 0
    expect town.truck.get("/runs").int_at("items.size") == 1
  })
}

test "a minor road can't take what a hill on another route needs" {
  with_town(town => {
    town.map_harju(allowance: 50_000, storms: 3, outside_m: 100)
    expect town.engineer.delete("/routes/north").status() == 204
    for id in ["lane", "hill"] { town.map_route(id, [id]) }

    for lane in ["sand 0.0", "reduce 10.0", "reduce 10.0"] {
      expect orders_of(town.plan("lane")) == "lane {lane}"
      expect orders_of(town.plan("hill")) == "hill salt 20.0"
    }

    expect town.total("harju", "remaining_g") == 0
    unexpected = town.plan("hill")
    expect orders_of(unexpected) == "hill sand 0.0"
    expect unexpected.text_at("instructions.0.limited_by") == "harju"
  })
}

test "a minor road can't take the hills' last storm's worth, once the forecast has run out" {
  with_town(town => {
    town.map_harju(allowance: 29_999, storms: 0, outside_m: 100)
    expect town.engineer.delete("/routes/north").status() == 204
    for id in ["lane", "hill"] { town.map_route(id, [id]) }

    expect orders_of(town.plan("lane")) == "lane reduce 19.9"
    expect orders_of(town.plan("lane")) == "lane sand 0.0"
    expect orders_of(town.plan("hill")) == "hill salt 20.0"
  })
}

test "a new forecast starts the count of storms again, even if it's for the same number" {
  with_town(town => {
    town.map_harju(allowance: 100_000, storms: 3, outside_m: 100)
    first = path_of(town.plan("north"))
    _ = town.plan("north")
    expect town.total("harju", "kept_back_g") == 10_000

    town.save_forecast(storms: 3)
    expect town.total("harju", "kept_back_g") == 30_000

    // A run from before the new forecast has no storm to give back.
    expect orders_of(town.plan("north")) == "lane sand 0.0, hill salt 20.0"
    town.cancel(first)
    expect town.total("harju", "kept_back_g") == 20_000
  })
}

test "a shortage is spread evenly over the expected storms" {
  with_town(town => {
    town.map_harju(allowance: 20_000, storms: 4, outside_m: 100)
    for _ in 0..4 {
      expect orders_of(town.plan("north")) == "lane sand 0.0, hill reduce 10.0"
    }
  })
}

test "runs that are planned at the same time aren't given the same salt" {
  with_town(town => {
    town.map_harju(allowance: 35_000, storms: 1, outside_m: 100)
    orders = simulate(only: [], () => tasks.map_index(3, _ => orders_of(town.plan("north"))))
    expect orders.sorted() == [
      "lane salt 20.0, hill salt 20.0",
      "lane sand 0.0, hill reduce 10.0",
      "lane sand 0.0, hill sand 0.0",
    ]
    expect town.total("harju", "remaining_g") == 0
  })
}

// ## Roads that cross several areas

// In five storms, the hill and the lane each need 50 kg above harju. The main road needs 450 kg
// there, and 50 kg above lahde.
fn map_two_areas(town: Town, harju: Int, lahde: Int) {
  town.set_allowance("harju", harju)
  town.set_allowance("lahde", lahde)
  town.map_section("hill", "hill", [(100, "harju")])
  town.map_section("main", "main", [(900, "harju"), (100, "lahde")])
  town.map_section("lane", "minor", [(100, "harju")])
  town.map_route("north", ["hill", "main", "lane"])
  town.save_forecast(storms: 5)
}

fn run_north(town: Town) -> Text {
  run = town.plan("north")
  town.report_as_ordered(run)
  limits_of(run)
}

test "a hill isn't cut for a main road that another area has stopped" {
  with_town(town => {
    map_two_areas(town, harju: 100_000, lahde: 0)
    for _ in 0..5 {
      expect run_north(town) == "hill salt 20.0, main sand 0.0 by lahde, lane sand 0.0 by harju"
    }

    expect town.total("harju", "remaining_g") == 50_000
  })
}

test "a stopped main road's full salt is still kept from minor roads" {
  with_town(town => {
    map_two_areas(town, harju: 300_000, lahde: 0)
    expect town.total("harju", "kept_back_g") == 500_000
    for storm in 0..5 {
      lane = if storm < 3 { "sand 0.0 by harju" } else { "salt 20.0" }
      expect run_north(town) == "hill salt 20.0, main sand 0.0 by lahde, lane {lane}"
    }

    expect town.total("harju", "remaining_g") == 230_000
  })
}

test "a hill gets the salt that a reduced main road can't use" {
  with_town(town => {
    map_two_areas(town, harju: 265_000, lahde: 25_000)
    expect run_north(town)
      == "hill reduce 16.0 by harju, main reduce 10.0 by lahde, lane sand 0.0 by harju"
  })
}

test "a main road that's settled too low to salt still counts at that rate" {
  with_town(town => {
    map_two_areas(town, harju: 120_000, lahde: 10_000)
    expect run_north(town)
      == "hill reduce 12.0 by harju, main sand 0.0 by lahde, lane sand 0.0 by harju"
  })
}

test "of two areas with the same share, the first id limits a road, whichever way it's driven" {
  leg = each("main", "-main")
  with_town(town => {
    map_two_areas(town, harju: 250_000, lahde: 25_000)
    town.map_route("north", ["hill", leg, "lane"])
    expect run_north(town)
      == "hill reduce 10.0 by harju, main reduce 10.0 by harju, lane sand 0.0 by harju"
  })
}

test "roads are settled across the whole map, even those of another route" {
  with_town(town => {
    map_two_areas(town, harju: 80_000, lahde: 0)
    town.set_allowance("kangas", 60_000)
    town.map_section("link", "main", [(100, "harju"), (100, "kangas")])
    town.map_section("slope", "hill", [(100, "kangas")])
    town.map_route("north", ["hill", "link", "slope"])
    town.map_route("south", ["main", "lane"])
    expect run_north(town)
      == "hill salt 20.0, link reduce 12.0 by kangas, slope reduce 12.0 by kangas"
  })
}

test "overriding a stopped main road can use up a hill's salt, and an overdrawn area ties with an empty one" {
  with_town(town => {
    map_two_areas(town, harju: 100_000, lahde: 0)
    _ = town.override(path_of(town.plan("north")), "main", "Ice")
    expect town.total("harju", "remaining_g") == 0 and town.total("lahde", "remaining_g") == -10_000
    expect run_north(town)
      == "hill sand 0.0 by harju, main sand 0.0 by harju, lane sand 0.0 by harju"
  })
}

// ## Kinds of weather

test "a forecast shows its kinds in the order given, and the next one replaces them all" {
  with_town(town => {
    kinds = List.filled_by(8, i => kind_of("k{8 - i}", [0, 1000][i % 2], [1, 300][i % 2], "all"))
    saved = town.try_forecast(storms: 2, kinds)
    expect saved.json_at("kinds") == "[{kinds.join(",")}]"
    expect town.truck.get("/forecast").body == saved.body

    for no_kinds in [`{"storms":2}`, `{"storms":2,"kinds":[]}`] {
      town.save_forecast(storms: 2, kinds: [ice, frost])
      expect town.truck.get("/forecast").json_at("kinds") == "[{ice},{frost}]"
      expect town.supervisor.put("/forecast", no_kinds).json_at("kinds") == "[]"
      expect town.truck.get("/forecast").json_at("kinds") == "[]"
    }
  })
}

test "a bad list of kinds is refused, and changes nothing" {
  with_town(town => {
    town.map_harju(allowance: 125_000, kinds: [frost, ice])
    _ = town.plan("north", "frost")
    before = town.truck.get("/forecast").body
    bad_lists: List<List<Text>> = [
      List.filled_by(9, i => kind_of("k{i}", 1, 25, "all")),
      [frost, ice, kind_of("frost", 1, 50, "all")],
      [kind_of("storm", 1, 100, "all")],
      [kind_of("jää", 1, 25, "all")],
      [kind_of("", 1, 25, "all")],
      [kind_of("frost", -1, 25, "all")],
      [kind_of("frost", 1001, 25, "all")],
      [kind_of("frost", 1, 0, "all")],
      [kind_of("frost", 1, 301, "all")],
      [frost.replace("25", "12.5")],
      [kind_of("frost", 1, 25, "minor")],
      [`{"id":"frost","count":8,"rate_percent":25}`],
      ["null"],
    ]
    for kinds in bad_lists {
      refusal = town.try_forecast(storms: 2, kinds)
      expect refusal.status() == 400 and refusal.text_at("field").starts_with("kinds")
    }

    expect town.supervisor.put("/forecast", `{"kinds":[]}`).text_at("field") == "storms"
    expect town.truck.get("/forecast").body == before
    expect town.total("harju", "kept_back_g") == 52_500
  })
}

test "salt is kept back for every kind, even on no route, and never less than a storm's" {
  with_town(town => {
    town.map_harju(allowance: 125_000, kinds: [frost, ice])
    expect town.total("harju", "kept_back_g") == 55_000
    town.map_section("slope", "hill", [(10, "harju")])
    expect town.total("harju", "kept_back_g") == 60_500
    town.save_forecast(storms: 0, kinds: [kind_of("frost", 1, 25, "priority")])
    expect town.total("harju", "kept_back_g") == 11_000
  })
}

// Each of 100,000 legs takes 60,000 tonnes, on each of 9,000 nights.
test "what's kept back is an exact number, even if it's more than an Int holds" {
  set_time_limit(2m)
  with_town(town => {
    town.set_allowance("harju", 1_000_000_000_000)
    vast = section_of("main", [(100_000, "harju"); 20], rate: 1000, width: 30)
    expect town.engineer.put("/sections/vast", vast).status() == 200
    for route in 0..200 { town.map_route("{route}", ["vast"; 500]) }
    town.save_forecast(storms: 1000, List.filled_by(8, i => kind_of("k{i}", 1000, 300, "all")))
    expect town.truck.get("/areas/harju").json_at("kept_back_g") == "54000000000000000000"
    expect town.plan("0", "k0").text_at("instructions.0.action") == "sand"
  })
}

test "a road is settled at one share for all kinds, and counts at that share in its other areas" {
  with_town(town => {
    town.map_harju(allowance: 187_000, kinds: [frost, ice])
    town.set_allowance("lahde", 16_650)
    town.map_section("main", "main", [(900, "harju"), (100, "lahde")])
    town.map_route("north", ["lane", "hill", "main"])
    for (kind, orders) in [
      ("storm", "lane sand 0.0 by harju, hill reduce 14.0 by harju, main reduce 6.0 by lahde"),
      ("frost", "lane skip 0.0, hill reduce 3.5 by harju, main reduce 1.5 by lahde"),
      ("ice", "lane sand 0.0 by harju, hill reduce 21.0 by harju, main reduce 9.0 by lahde"),
    ] {
      run = town.plan("north", kind)
      expect limits_of(run) == orders
      town.cancel(path_of(run))
    }
  })
}

test "an allowance that just covers the forecast gives every kind its full rate, in either order" {
  var kinds = List.filled(8, "frost") + ["storm", "storm", "ice"]
  if each(false, true) { kinds.reverse() }
  with_town(town => {
    town.map_harju(allowance: 125_000, kinds: [frost, ice])
    for kind in kinds {
      run = town.plan("north", kind)
      expect instructions_of(run).map(it => (it.from_m, it.to_m)) == [(0, 200), (200, 300)]
      expect limits_of(run) == match kind {
        "frost" => "lane skip 0.0, hill salt 5.0"
        "storm" => "lane salt 20.0, hill salt 20.0"
        else => "lane salt 30.0, hill salt 30.0"
      }
    }

    expect town.total("harju", "kept_back_g") == 10_000 and town.total("harju", "remaining_g") == 0
  })
}

test "a minor road's shortage is spread over the kinds in which it's salted" {
  with_town(town => {
    town.map_harju(allowance: 92_000, kinds: [frost, ice])
    expect orders_of(town.plan("north", "ice")) == "lane reduce 15.8, hill salt 30.0"
    expect orders_of(town.plan("north", "frost")) == "lane skip 0.0, hill salt 5.0"
    expect orders_of(town.plan("north", "storm")) == "lane reduce 10.6, hill salt 20.0"
    expect town.total("harju", "remaining_g") == 38_100
    expect town.total("harju", "kept_back_g") == 27_500
  })
}

test "a hill's shortage is spread over every kind, and no area limits a skipped road" {
  with_town(town => {
    town.map_harju(allowance: 30_000, kinds: [frost, ice])
    expect limits_of(town.plan("north", "frost")) == "lane skip 0.0, hill reduce 2.7 by harju"
    expect limits_of(town.plan("north", "ice"))
      == "lane sand 0.0 by harju, hill reduce 16.3 by harju"
  })
}

test "a road gets sand below a half or a quarter of its full rate, and not of its normal one" {
  (harju, hill) = each((85_000, "salt 30.0"), (10_000, "sand 0.0 by harju"))
  with_town(town => {
    town.map_harju(allowance: harju, kinds: [frost, ice])
    expect limits_of(town.plan("north", "ice")) == "lane sand 0.0 by harju, hill {hill}"
  })
}

test "a kind that's used up can be run again, and uses up no other" {
  with_town(town => {
    town.map_harju(allowance: 55_000, kinds: [frost, ice])
    paths = ["salt 30.0", "reduce 21.8"].map(hill => {
      run = town.plan("north", "ice")
      expect orders_of(run) == "lane sand 0.0, hill {hill}"
      expect town.total("harju", "kept_back_g") == 40_000
      path_of(run)
    })

    for index, kept_back in [40_000, 55_000] {
      town.cancel(paths[index])
      expect town.total("harju", "kept_back_g") == kept_back
    }

    town.save_forecast(storms: 0, kinds: [kind_of("frost", 1, 25, "priority")])
    expect town.total("harju", "kept_back_g") == 10_000
  })
}

test "a full rate is rounded up to a tenth, and is at most 1,000" {
  with_town(town => {
    town.map_harju(allowance: 0, kinds: [frost, ice])
    town.map_section("a", "main", [(100, "")], rate: 0.1)
    town.map_section("b", "main", [(100, "")], rate: 12.5)
    town.map_section("c", "main", [(100, "")], rate: 800)
    town.map_route("south", ["a", "b", "c"])
    expect orders_of(town.plan("south", "frost")) == "a salt 0.1, b salt 3.2, c salt 200.0"
    expect orders_of(town.plan("south", "ice")) == "a salt 0.2, b salt 18.8, c salt 1000.0"
  })
}

test "a priority run can cross an area whose roads need nothing all winter" {
  with_town(town => {
    town.set_allowance("harju", 0)
    town.map_section("lane", "minor", [(200, "harju")])
    town.map_route("north", ["lane"])
    town.save_forecast(storms: 0, kinds: [frost])
    expect limits_of(town.plan("north", "frost")) == "lane skip 0.0"
  })
}

test "a run's kind has to be in the forecast, which is checked after its route and the forecast" {
  with_town(town => {
    fog = `{"route":"north","kind":"fog"}`
    expect town.supervisor.post("/runs", `{"route":"north","kind":"jää"}`).text_at("field")
      == "route"
    town.map_section("lane", "minor", [(200, "")])
    town.map_route("north", ["lane"])
    too_soon = town.supervisor.post("/runs", fog)
    expect too_soon.status() == 409 and too_soon.text_at("error") == "no_forecast"

    town.map_harju(allowance: 125_000, kinds: [frost, ice])
    unknown = town.supervisor.post("/runs", fog)
    expect unknown.status() == 400 and unknown.text_at("field") == "kind"

    town.save_forecast(storms: 2)
    dropped = town.supervisor.post("/runs", `{"route":"north","kind":"frost"}`)
    expect dropped.status() == 400 and dropped.text_at("field") == "kind"
  })
}

test "a run shows its kind, as do its rows, and is a storm unless it names another" {
  with_town(town => {
    town.map_harju(allowance: 125_000, kinds: [frost, ice])
    expect town.plan("north").text_at("kind") == "storm"
    expect town.plan("north", "frost").text_at("kind") == "frost"
    for index, kind in ["storm", "frost"] {
      expect town.truck.get("/areas/harju/runs").text_at("items.{index}.kind") == kind
      expect town.truck.get("/runs").text_at("items.{1 - index}.kind") == kind
    }
  })
}

test "runs of different kinds that are planned at the same time each get their own salt" {
  with_town(town => {
    town.map_harju(allowance: 55_000, kinds: [frost, ice])
    kinds = ["frost", "storm", "ice"]
    orders =
      simulate(only: [], () => tasks.map_index(3, i => orders_of(town.plan("north", kinds[i]))))
    expect orders == [
      "lane skip 0.0, hill salt 5.0",
      "lane sand 0.0, hill salt 20.0",
      "lane sand 0.0, hill salt 30.0",
    ]
    expect town.total("harju", "remaining_g") == 27_500
    expect town.total("harju", "kept_back_g") == 27_500
  })
}

// ## A forecast that's saved during a storm

test "a forecast that includes a run that's out doesn't count its hill again" {
  with_town(town => {
    town.map_harju(allowance: 40_000)
    town.map_west()
    first = town.plan("north")
    expect orders_of(first) == "lane sand 0.0, hill salt 20.0"
    saved = town.try_forecast(storms: 2, including: [path_of(first)])
    expect saved.status() == 200 and not saved.contains("includes_runs")
    expect town.total("harju", "kept_back_g") == 30_000

    start([])
    expect town.total("harju", "kept_back_g") == 30_000
    expect town.truck.get("/forecast").body == saved.body
    expect town.truck.get(path_of(first)).body == first.body
    expect ["west", "north", "west"].map(route => orders_of(town.plan(route)))
      == ["slope salt 20.0", "lane sand 0.0, hill salt 20.0", "slope salt 20.0"]
    expect town.total("harju", "remaining_g") == 0
  })
}

test "an earlier run counts only while the latest forecast lists it, and it isn't canceled" {
  with_town(town => {
    town.map_harju(allowance: 40_000)
    town.map_west()
    run = path_of(town.plan("north"))
    town.save_forecast(storms: 2, including: [run])
    town.save_forecast(storms: 2)
    expect town.total("harju", "kept_back_g") == 40_000
    town.save_forecast(storms: 2, including: [run])
    expect town.total("harju", "kept_back_g") == 30_000

    town.cancel(run)
    expect town.total("harju", "kept_back_g") == 40_000
    town.save_forecast(storms: 2, including: [run])
    expect town.total("harju", "kept_back_g") == 40_000
  })
}

fn expect_list_refused(town: Town, including: [Text]) {
  paths = ["/forecast", "/areas/harju"]
  before = paths.map(path => town.truck.get(path).body)
  refusal = town.try_forecast(storms: 3, including: including)
  expect refusal.status() == 400 and refusal.text_at("field").starts_with("includes_runs")
  expect paths.map(path => town.truck.get(path).body) == before
}

test "a forecast lists up to 200 of its own winter's runs, each once" {
  set_time_limit(2m)
  with_town(town => {
    town.map_harju(allowance: 40_000)
    town.map_west()
    paths = List.filled_by(201, _ => path_of(town.plan("north")))
    town.save_forecast(storms: 2, including: paths[..1])
    expect_list_refused(town, [paths[0], paths[1], paths[0]])
    expect_list_refused(town, [paths[0], "/runs/unknown"])
    expect_list_refused(town, paths)
    expect town.total("harju", "kept_back_g") == 30_000
    town.save_forecast(storms: 201, including: paths[..200])
    expect town.total("harju", "kept_back_g") == 2_020_000

    later = town.wait_for_next_winter()
    later.save_forecast(storms: 2)
    expect_list_refused(later, paths[..1])
  })
}

// Forecasts these nights, of which the first is under way.
fn forecast_nights(town: Town, nights: [Text], runs_tonight: [Text]) {
  kinds = [
    kind_of("frost", nights.count(kind => kind == "frost"), 25, "priority"),
    kind_of("ice", nights.count(kind => kind == "ice"), 150, "all"),
  ]
  town.save_forecast(nights.count(kind => kind == "storm"), kinds, runs_tonight)
}

test "an area with just enough never cuts a hill, whenever a true forecast is saved" (seed: u32) {
  set_time_limit(2m)
  with_town(town => {
    var rng = random.new(seed)
    drawn =
      List.filled_by(3, _ => [("storm", 20_000), ("frost", 5000), ("ice", 30_000)][rng.below(3)])
    nights: List<Text> = drawn.map(night => copy night.0)
    town.map_harju(allowance: drawn.sum(night => night.1))
    town.map_west()
    forecast_nights(town, nights, [])

    for night, kind in nights {
      var waiting: List<Text> = ["north", "west"], tonight = List<Text>()
      while not waiting.is_empty() {
        route = waiting.remove(rng.below(waiting.size))
        run = town.plan(route, kind)
        expect instructions_of(run).all(it => it.section == "lane" or it.action == "salt")
        tonight.push(path_of(run))
        if rng.below(2) == 0 { forecast_nights(town, nights[night..], tonight) }

        match rng.below(4) {
          0 => {
            town.cancel(path_of(run))
            waiting.push(route)
          }
          1 => town.report_as_ordered(run)
          else => {}
        }
      }
    }

    expect town.total("harju", "remaining_g") == 0
  })
}

// ## Weather that wasn't forecast

test "in ice that wasn't forecast, a minor road leaves the next route's hill its salt" {
  (harju, storms, lane, remaining) = each(
    (110_000, 0, "reduce 50.0 by harju", 0),
    (120_000, 0, "salt 60.0", 0),
    (89_000, 0, "sand 0.0 by harju", 29_000),
    (130_000, 1, "reduce 37.5 by harju", 32_500),
  )
  with_town(town => {
    town.map_harju(allowance: harju)
    town.map_west()
    town.save_forecast(storms, [kind_of("ice", 0, 300, "all")])
    expect town.total("harju", "kept_back_g") == 20_000
    expect ["north", "west"].map(route => limits_of(town.plan(route, "ice")))
      == ["lane {lane}, hill salt 60.0", "slope salt 60.0"]
    expect town.total("harju", "remaining_g") == remaining
    expect town.total("harju", "kept_back_g") == 20_000
  })
}

// ## Brine rates

test "a run that's read at a strength shows its brine rates, and is otherwise the same" {
  with_town(town => {
    town.map_harju(allowance: 1_000_000, kinds: [frost, ice])
    planned = town.plan("north")
    run = path_of(planned)
    for (strength, shown, brine) in [
      ("25", "25.0", "80.0"),
      ("23.5", "23.5", "85.1"),
      ("100", "100.0", "20.0"),
    ] {
      reply = town.read_brine(run, strength)
      expect reply.json_at("strength_percent") == shown
      expect orders_of(reply) == "lane salt 20.0, hill salt 20.0"
      expect brine_of(reply) == "{brine}, {brine}"
      expect reply.body
          .replace("\"strength_percent\":{shown},", "")
          .replace(",\"brine_g_m2\":{brine}", "")
        == planned.body
      expect town.total("harju", "held_g") == 30_000
    }

    dry = town.truck.get(run)
    expect not dry.contains("strength_percent") and not dry.contains("brine_g_m2")
    expect dry.body == planned.body and town.total("harju", "held_g") == 30_000
  })
}

test "a brine rate follows a skip, an override and a cancellation" {
  with_town(town => {
    town.map_harju(allowance: 1_000_000, kinds: [frost, ice])
    run = path_of(town.plan("north", "frost"))
    expect orders_of(town.read_brine(run, "23")) == "lane skip 0.0, hill salt 5.0"
    expect brine_of(town.read_brine(run, "23")) == "0.0, 21.7"

    _ = town.override(run, "lane", "A school", rate: 15)
    expect brine_of(town.read_brine(run, "23")) == "65.2, 21.7"

    town.cancel(run)
    expect brine_of(town.read_brine(run, "23")) == "0.0, 0.0"
  })
}

test "a reduced road's brine is charged as its dry salt, and reads the same once it's reported" {
  with_town(town => {
    town.map_harju(allowance: 92_000, kinds: [frost, ice])
    run = path_of(town.plan("north", "ice"))
    reply = town.read_brine(run, "25")
    expect limits_of(reply) == "lane reduce 15.8 by harju, hill salt 30.0"
    expect brine_of(reply) == "63.2, 120.0"

    town.report_as_ordered(reply)
    expect town.total("harju", "spread_g") == 30_800
    expect town.total("harju", "remaining_g") == 61_200

    start([])
    reported = town.read_brine(run, "25")
    expect reported.text_at("status") == "reported" and brine_of(reported) == "63.2, 120.0"
  })
}

test "a road that's to be sanded gets no brine" {
  with_town(town => {
    town.map_harju(allowance: 85_000, kinds: [frost, ice])
    reply = town.read_brine(path_of(town.plan("north", "ice")), "20")
    expect orders_of(reply) == "lane sand 0.0, hill salt 30.0" and brine_of(reply) == "0.0, 150.0"
  })
}

test "a brine rate is given to the nearest tenth, and may be more than a report can hold" {
  with_town(town => {
    town.map_harju(allowance: 1_000_000, kinds: [frost, ice])
    town.map_section("usual", "main", [(100, "")], rate: 20)
    town.map_section("light", "main", [(100, "")], rate: 0.1)
    town.map_section("heavy", "main", [(100, "")], rate: 800)
    town.map_route("south", ["usual", "light", "heavy"])
    run = path_of(town.plan("south"))
    expect brine_of(town.read_brine(run, "23")) == "87.0, 0.4, 3478.3"
    expect brine_of(town.read_brine(run, "40")) == "50.0, 0.3, 2000.0"
    expect brine_of(town.read_brine(run, "0.1")) == "20000.0, 100.0, 800000.0"
    expect town.try_report_as_ordered(town.read_brine(run, "40")).text_at("field")
      == "passes[2].rate_g_m2"
  })
}

// At the nearest rate, which is 87, each run would spread 15 g more than it holds.
test "brine doesn't overdraw an area, even if its spare salt is planned while the truck is out" {
  with_town(town => {
    town.set_allowance("harju", 60_000)
    town.map_section("hill", "hill", [(300, "harju")])
    town.map_route("north", ["hill"])
    town.save_forecast(storms: 2)
    first = town.read_brine(path_of(town.plan("north")), "23")
    expect brine_of(first) == "86.9" and town.total("harju", "remaining_g") == 30_000

    second = town.read_brine(path_of(town.plan("north")), "23")
    expect town.total("harju", "remaining_g") == 0
    town.report_as_ordered(first)
    town.report_as_ordered(second)
    expect town.total("harju", "remaining_g") == 38
  })
}

test "only a planned rate on a section that crosses an area is rounded down" {
  with_town(town => {
    town.map_harju(allowance: 1_000_000, storms: 2, outside_m: 100)
    town.map_section("ring", "main", [(100, "")])
    town.map_route("all", ["lane", "hill", "ring"])
    run = path_of(town.plan("all"))
    expect brine_of(town.read_brine(run, "23")) == "86.9, 86.9, 87.0"

    _ = town.override(run, "hill", "Ice")
    expect brine_of(town.read_brine(run, "23")) == "86.9, 87.0, 87.0"
  })
}

test "trucks can read one run at different strengths at once, and nothing is stored" {
  with_town(town => {
    town.map_harju(allowance: 1_000_000, kinds: [frost, ice])
    run = path_of(town.plan("north"))
    paths = [run, "/runs", "/areas/harju"]
    before = paths.map(path => town.truck.get(path).body)

    set_disk_fault(:full, optional: true)  // Only a read that saved something would run into it.
    strengths = ["25", "23.5", "20"]
    rates = simulate(
      only: [],
      () => tasks.map_index(3, i => brine_of(town.read_brine(run, strengths[i]))),
    )
    expect rates == ["80.0, 80.0", "85.1, 85.1", "100.0, 100.0"]
    expect paths.map(path => town.truck.get(path).body) == before
  })
}

test "a strength is a number from 0.1 to 100 in tenths, and any role may give one" {
  with_town(town => {
    town.map_harju(allowance: 1_000_000, kinds: [frost, ice])
    run = path_of(town.plan("north"))
    for strength in ["0", "-5", "100.1", "23.45", "23,5", "strong", "", "23.50", "NaN", "1e999"] {
      refusal = town.read_brine(run, strength)
      expect refusal.status() == 400 and refusal.text_at("field") == "strength_percent"
    }

    expect town.read_brine("/runs/unknown", "23").status() == 404
    expect town.read_brine("/runs/unknown", "0").status() == 400
    expect anonymous().get("{run}?strength_percent=23").status() == 401
    for reader in [town.admin, town.engineer, town.supervisor] {
      expect brine_of(reader.get("{run}?strength_percent=25")) == "80.0, 80.0"
    }
  })
}

// ## Reports

test "a report is traced along the route as it was planned, and replaces what was held" {
  with_town(town => {
    for area in ["a", "b"] { town.set_allowance(area, 1_000_000) }
    town.map_section("ridge", "main", [(100, "a"), (200, ""), (300, "b")])
    town.map_route("back", ["-ridge"])
    town.save_forecast(storms: 2)
    run = path_of(town.plan("back"))
    town.map_section("ridge", "main", [(600, "a")])

    brine =
      `{"passes":[{"from_m":250,"to_m":510,"width_m":3.5,"rate_g_m2":30,"strength_percent":23}]}`
    reported = town.truck.put("{run}/report", brine)
    expect reported.int_at("spread_g") == 6279 and reported.int_at("outside_areas_g") == 4830
    expect town.total("b", "spread_g") == 1208 and town.total("a", "spread_g") == 241
    expect town.total("a", "held_g") == 0 and town.total("a", "remaining_g") == 999_759
    expect town.truck.get("/areas/b/runs").int_at("items.0.spread_g") == 1208
  })
}

test "a report that can't be traced is refused whole" {
  with_town(town => {
    town.map_harju(allowance: 90_000, storms: 3, outside_m: 100)
    run = path_of(town.plan("north"))
    too_far = town.truck.put("{run}/report", dry_salt([(0, 400, 20), (0, 401, 20)]))
    expect too_far.status() == 400 and too_far.text_at("field") == "passes[1].to_m"
    for pass in [(5, 5, 20), (9, 5, 20), (-1, 5, 20), (0, 5, -1)] {
      expect town.truck.put("{run}/report", dry_salt([pass])).status() == 400
    }

    expect town.total("harju", "spread_g") == 0 and town.total("harju", "held_g") == 30_000
  })
}

test "salt is charged even if its run was canceled, or it's over the allowance" {
  with_town(town => {
    town.map_harju(allowance: 40_000, storms: 1, outside_m: 100)
    run = path_of(town.plan("north"))
    town.cancel(run)
    expect town.truck.put("{run}/report", dry_salt([(0, 400, 40)])).status() == 200
    expect town.try_cancel(run).status() == 409
    expect town.total("harju", "remaining_g") == -20_000
    expect orders_of(town.plan("north")) == "lane sand 0.0, hill sand 0.0"
  })
}

test "a run is charged once, and only a supervisor can correct it" {
  with_town(town => {
    town.map_harju(allowance: 90_000, storms: 3, outside_m: 100)
    run = path_of(town.plan("north"))
    (first, second) = (dry_salt([(0, 400, 200)]), dry_salt([(0, 400, 20)]))
    statuses = simulate(
      only: [],
      () => tasks.map_index(2, _ => town.truck.put("{run}/report", first).status()),
    )
    expect statuses == [200, 200] and town.total("harju", "spread_g") == 300_000

    expect town.truck.put("{run}/report", second).status() == 409
    expect town.supervisor.put("{run}/report", second).status() == 200
    expect town.total("harju", "spread_g") == 30_000

    reports = town.engineer.get("{run}/reports")
    expect reports.int_at("items.size") == 2 and reports.text_at("items.1.sent_by") == "truck"
  })
}

fn is_already_reported(reply: Reply) -> Bool {
  reply.status() == 409 and reply.text_at("error") == "already_reported"
}

test "a second truck with the same passes is refused, and a supervisor can add its salt" {
  with_town(town => {
    town.map_harju(allowance: 1_000_000)
    town.map_west()
    run = path_of(town.plan("north"))
    report = dry_salt([(0, 300, 20)])
    expect town.truck.put("{run}/report", report).status() == 200
    expect is_already_reported(town.hire("second", "truck").put("{run}/report", report))
    for sender in [town.supervisor, town.truck] {
      expect sender.put("{run}/report", report).status() == 200
    }

    expect town.truck.get("{run}/reports").int_at("items.size") == 1
    expect town.total("harju", "spread_g") == 30_000
    expect town.supervisor.put("{run}/report", dry_salt([(0, 300, 20); 2])).status() == 200
    expect town.total("harju", "spread_g") == 60_000
  })
}

test "a truck is refused if a supervisor has sent the same passes" {
  with_town(town => {
    town.map_harju(allowance: 1_000_000)
    town.map_west()
    (path, report) = ("{path_of(town.plan("north"))}/report", dry_salt([(0, 300, 20)]))
    expect town.supervisor.put(path, report).status() == 200
    expect is_already_reported(town.truck.put(path, report))
    expect town.total("harju", "spread_g") == 30_000
  })
}

test "once a truck's report is replaced, its retry is refused, even under the same key" {
  with_town(town => {
    town.map_harju(allowance: 1_000_000)
    town.map_west()
    (path, report) = ("{path_of(town.plan("north"))}/report", dry_salt([(0, 300, 20)]))
    truck = town.with_key("tonight").truck
    for _ in 0..2 { expect truck.put(path, report).status() == 200 }
    expect town.supervisor.put(path, dry_salt([])).status() == 200
    expect is_already_reported(truck.put(path, report))
  })
}

type Sender = truck | second | supervisor
data Sending { by: Sender, is_heavy: Bool, has_key: Bool }

// A key is the same each time that one account sends the same passes.
test "whoever reports, a truck gets 200 just if it's on record for what's charged" (
  sendings: [Sending; 12],
) {
  set_time_limit(2m)
  with_town(town => {
    town.map_harju(allowance: 1_000_000)
    town.map_west()
    run = path_of(town.plan("north"))
    senders = [town.truck, town.hire("second", "truck"), town.supervisor]
    var supervisor_keys = Set<Int>()  // those of its reports that were saved
    for sending in sendings {
      rate = if sending.is_heavy { 40 } else { 20 }
      plain = senders[Int(sending.by)]
      sender = if sending.has_key { plain.with_header("idempotency-key", "{rate}") } else { plain }
      before = town.total("harju", "spread_g")
      reply = sender.put("{run}/report", dry_salt([(0, 300, rate)]))

      charged = town.total("harju", "spread_g")
      if sending.by is :supervisor and sending.has_key {
        // A supervisor's retry gets its first reply, and doesn't undo a later correction.
        if supervisor_keys.has(rate) {
          expect reply.status() == 200 and charged == before
          continue
        }

        if charged != before { supervisor_keys.add(rate) }
      }

      is_charged = charged == rate * 1500
      is_on_record = town.truck.get("{run}/reports").text_at("items.0.sent_by") == sender.name
      if sending.by is :supervisor or (is_charged and is_on_record) {
        expect reply.status() == 200 and is_charged
      } else {
        expect is_already_reported(reply)
      }
    }
  })
}

test "of two trucks that send the same passes at once, only the one on record gets 200" {
  with_town(town => {
    town.map_harju(allowance: 1_000_000)
    town.map_west()
    run = path_of(town.plan("north"))
    trucks = [town.truck, town.hire("second", "truck")]
    replies = simulate(
      only: [],
      () => tasks.map_index(2, i => trucks[i].put("{run}/report", dry_salt([(0, 300, 20)]))),
    )
    sender = town.truck.get("{run}/reports").text_at("items.0.sent_by")
    for i, reply in replies {
      expect reply.status() == if trucks[i].name == sender { 200 } else { 409 }
    }
  })
}

test "once a run has a report, nothing that a truck sends for it is stored, not even its key" {
  (to_m, rate) = (each(1, 400, 401), each(0, 20))
  with_town(town => {
    town.map_harju(allowance: 90_000, storms: 3, outside_m: 100)
    (done, open) = (path_of(town.plan("north")), path_of(town.plan("north")))
    expect town.truck.put("{done}/report", dry_salt([(0, 400, 20)])).status() == 200

    truck = town.with_key("again").truck
    _ = truck.put("{done}/report", dry_salt([(0, to_m, rate)]))
    expect town.truck.get("{done}/reports").int_at("items.size") == 1

    // If the key had been stored, another request with it would get 409.
    expect truck.put("{open}/report", dry_salt([])).status() == 200
  })
}

test "a late report is charged to the winter in which its run was planned" {
  with_town(town => {
    town.map_harju(allowance: 90_000, storms: 3, outside_m: 100)
    run = path_of(town.plan("north"))

    truck = town.wait_for_next_winter().truck
    expect truck.put("{run}/report", dry_salt([(0, 400, 20)])).status() == 200
    expect truck.get("/areas/harju?winter=2026").int_at("remaining_g") == 60_000
    expect truck.get("/areas/harju").int_at("remaining_g") == 90_000
  })
}

// ## Overrides

test "an override is accepted with nothing left, and appears in the total with its reason" {
  with_town(town => {
    town.map_harju(allowance: 0, storms: 3, outside_m: 100)
    run = path_of(town.plan("north"))
    overridden = town.override(run, "lane", "Jäätä koulun edessä")
    expect orders_of(overridden) == "lane salt 20.0, hill sand 0.0"
    expect overridden.text_at("instructions.0.override_reason") == "Jäätä koulun edessä"
    expect town.total("harju", "held_g") == 20_000

    expect town.truck.put("{run}/report", dry_salt([(0, 300, 21)])).status() == 200
    total = town.engineer.get("/areas/harju")
    expect total.int_at("spread_g") == 21_000 and total.int_at("remaining_g") == -21_000
    expect total.text_at("overrides.items.0.reason") == "Jäätä koulun edessä"
    expect total.text_at("overrides.items.0.given_by") == "supervisor"
    expect total.int_at("overrides.items.0.areas.0.planned_g") == 0
    expect total.int_at("overrides.items.0.areas.0.ordered_g") == 20_000
  })
}

test "a skipped road can be overridden, in the weather that its run was planned for" {
  with_town(town => {
    town.map_harju(allowance: 125_000, kinds: [frost, ice])
    town.map_section("yard", "minor", [(100, "harju")], rate: 10)
    run = path_of(town.plan("north", "frost"))
    expect orders_of(town.override(run, "lane", "A school")) == "lane salt 5.0, hill salt 5.0"
    total = town.truck.get("/areas/harju")
    expect total.text_at("overrides.items.0.reason") == "A school"
    expect total.int_at("overrides.items.0.areas.0.planned_g") == 0
    expect total.int_at("overrides.items.0.areas.0.ordered_g") == 5000

    town.save_forecast(storms: 2)
    start([])
    expect town.truck.get(run).text_at("kind") == "frost"
    expect orders_of(town.override(run, "yard", "A bus"))
      == "lane salt 5.0, hill salt 5.0, yard salt 2.5"
    expect town.total("harju", "remaining_g") == 116_250
    expect orders_of(town.override(run, "lane", "A well", rate: 0))
      == "lane sand 0.0, hill salt 5.0, yard salt 2.5"

    expect orders_of(town.try_cancel(run)) == "lane skip 0.0, hill sand 0.0, yard skip 0.0"
    expect town.truck.put("{run}/report", dry_salt([(0, 300, 5)])).status() == 200
    expect town.total("harju", "spread_g") == 7500
  })
}

test "an override shows what was planned for every drive along its section" {
  with_town(town => {
    town.map_harju(allowance: 30_000, storms: 1, outside_m: 100)
    town.map_route("north", ["hill", "lane", "hill", "-hill", "-hill"])
    run = town.plan("north")
    expect run.text_at("instructions.0.rate_g_m2") == "15.0"

    // The second is measured against the plan too, and not against the first.
    for index, rate in [30, 10] {
      _ = town.override(path_of(run), "hill", "Ice", rate)
      total = town.truck.get("/areas/harju")
      expect total.int_at("overrides.items.{index}.areas.0.planned_g") == 30_000
      expect total.int_at("overrides.items.{index}.areas.0.ordered_g") == rate * 2000
      expect total.int_at("held_g") == rate * 2000
    }
  })
}

test "a long reason isn't repeated in full for every drive, and the total has all of it" {
  with_town(town => {
    town.map_harju(allowance: 0, storms: 1, outside_m: 100)
    town.map_route("laps", ["hill"; 50])
    reason = "Jäätä! ".repeat(1000)
    run = town.override(path_of(town.plan("laps")), "hill", reason)
    expect run.body.size < 50_000
    expect run.text_at("instructions.49.override_reason").starts_with("Jäätä! Jäätä!")
    expect town.truck.get("/areas/harju").text_at("overrides.items.0.reason") == reason
  })
}

test "a late override is listed in the winter in which its run was planned" {
  with_town(town => {
    town.map_harju(allowance: 0, storms: 3, outside_m: 100)
    run = path_of(town.plan("north"))

    later = town.wait_for_next_winter()
    _ = later.override(run, "hill", "Written up in July")
    total = later.truck.get("/areas/harju?winter=2026")
    expect total.int_at("held_g") == 10_000 and total.int_at("override_count") == 1
    expect total.text_at("overrides.items.0.reason") == "Written up in July"
    expect later.total("harju", "held_g") == 0 and later.total("harju", "override_count") == 0
  })
}

test "an override needs a supervisor, a reason and a real section" {
  with_town(town => {
    town.map_harju(allowance: 0, storms: 3, outside_m: 100)
    path = "{path_of(town.plan("north"))}/overrides"
    expect town.truck.post(path, `{"section":"hill","reason":"Ice"}`).status() == 403
    expect town.supervisor.post(path, `{"section":"hill","reason":" "}`).status() == 400
    expect town.supervisor.post(path, `{"section":"moon","reason":"Ice"}`).status() == 400
    expect town.total("harju", "override_count") == 0
  })
}

test "an override is accepted on a canceled or reported run, and none is ever forgotten" {
  with_town(town => {
    town.map_harju(allowance: 90_000, storms: 3, outside_m: 100)
    run = path_of(town.plan("north"))
    _ = town.override(run, "lane", "first", rate: 40)
    town.cancel(run)
    expect town.total("harju", "held_g") == 0

    _ = town.override(run, "hill", "second", rate: 40)
    reopened = town.override(run, "hill", "third", rate: 30)
    expect orders_of(reopened) == "lane sand 0.0, hill salt 30.0"
      and reopened.text_at("status") == "open"
    expect town.total("harju", "held_g") == 15_000

    expect town.truck.put("{run}/report", dry_salt([(0, 400, 30)])).status() == 200
    _ = town.override(run, "lane", "given by radio", rate: 30)
    expect town.total("harju", "held_g") == 0 and town.total("harju", "spread_g") == 45_000

    total = town.truck.get("/areas/harju")
    expect List.filled_by(4, i => total.json_at("overrides.items.{i}.is_in_force"))
      == ["false", "false", "true", "true"]
    expect town.truck.get("{run}/overrides").int_at("items.size") == 4
  })
}

test "an override off the route adds a detour, and appears in each area that it crosses" {
  with_town(town => {
    town.map_harju(allowance: 90_000, storms: 3, outside_m: 100)
    town.set_allowance("lahde", 0)
    town.map_section("ramp", "minor", [(10, "harju"), (20, "lahde")])
    run = path_of(town.plan("north"))
    expect town.override(run, "ramp", "A bus is stuck").int_at("instructions.2.from_m") == 400
    expect town.truck.put("{run}/report", dry_salt([(400, 430, 20)])).status() == 200
    for (area, grams) in [("harju", 1000), ("lahde", 2000)] {
      expect town.total(area, "spread_g") == grams
      expect town.truck.get("/areas/{area}").contains("A bus is stuck")
    }
  })
}

test "a late detour above an area that was protected since then still appears in its total" {
  with_town(town => {
    town.map_harju(allowance: 90_000, storms: 3, outside_m: 100)
    run = path_of(town.plan("north"))

    later = town.wait_for_next_winter()
    later.set_allowance("lahde", 5000)
    later.map_section("ramp", "minor", [(20, "lahde")])
    expect later.truck.get("/areas/lahde?winter=2026").status() == 404

    _ = later.override(run, "ramp", "A bus was stuck")
    expect later.truck.put("{run}/report", dry_salt([(400, 420, 20)])).status() == 200
    total = later.truck.get("/areas/lahde?winter=2026")
    expect total.status() == 200
    expect total.int_at("allowance_g") == 0 and total.int_at("remaining_g") == -2000
    expect total.text_at("overrides.items.0.reason") == "A bus was stuck"
    expect later.truck.get("/areas?winter=2026").int_at("areas.1.spread_g") == 2000
    expect later.total("lahde", "remaining_g") == 5000
  })
}

test "overrides and a report that arrive together all take effect" {
  with_town(town => {
    town.map_harju(allowance: 0, storms: 3, outside_m: 100)
    town.map_section("ramp", "minor", [(10, "harju")])
    run = path_of(town.plan("north"))
    statuses = simulate(only: [], () => tasks.map_index(3, i => match i {
      0 => town.supervisor.put("{run}/report", dry_salt([(300, 400, 20)])).status()
      1 => town.override(run, "ramp", "A bus is stuck").status()
      else => town.override(run, "hill", "Ice", rate: 30).status()
    }))

    expect statuses == [200, 201, 201]
    expect orders_of(town.truck.get(run)) == "lane sand 0.0, hill salt 30.0, ramp salt 20.0"
    expect town.total("harju", "remaining_g") == -10_000
      and town.total("harju", "override_count") == 2
  })
}

// The simulated disk takes no bytes at all, so the store's reserve can't help here.
test "an override that the disk can't take is refused, and can be sent again" {
  with_town(town => {
    town.map_harju(allowance: 90_000, storms: 3, outside_m: 100)
    run = path_of(town.plan("north"))
    set_disk_fault(:full)
    expect town.supervisor.post("{run}/overrides", `{"section":"hill","reason":"Ice"}`).status()
      == 507
    set_disk_fault(:ok)
    wait(1m)
    _ = town.override(run, "hill", "Ice")
    expect town.total("harju", "override_count") == 1
  })
}

// ## The whole server

test "the server agrees with a plain model, through two winters of every kind of change" (
  seed: u32,
) {
  set_time_limit(5m)
  with_town(town => {
    var play = Play(town, seed)
    for _ in 0..60 { play.take_a_step() }
    play.compare_everything()
  })
}

fn send_write(town: Town, run: Str, i: Int) -> Reply {
  supervisor = town.with_key("key-{i}").supervisor
  match i {
    0 => town.truck.put("{run}/report", dry_salt([(0, 400, 10)]))
    1 => supervisor.post("{run}/overrides", `{"section":"hill","reason":"Ice"}`)
    else => supervisor.post("/runs", `{"route":"north"}`)
  }
}

test "whatever fails, what was acknowledged is kept, and a retry doesn't count it twice" {
  set_time_limit(5m)
  with_town(town => {
    town.map_harju(allowance: 900_000, storms: 3, outside_m: 100)
    run = path_of(town.plan("north"))
    replies = simulate(() => tasks.map_index(3, i => send_write(town, run, i)))
    if replies[0].end is :status(200) { expect town.total("harju", "spread_g") == 15_000 }
    if replies[1].end is :status(201) { expect town.total("harju", "override_count") == 1 }
    if replies[2].end is :status(201) { expect town.truck.get(path_of(replies[2])).status() == 200 }

    expect tasks.map_index(3, i => send_write(town, run, i).status()) == [200, 201, 201]
    expect town.total("harju", "spread_g") == 15_000 and town.total("harju", "held_g") == 30_000
    expect town.total("harju", "override_count") == 1
  })
}

test "once memory is short, new runs and reports are refused, but not a retry of a saved one" {
  with_town(town => {
    town.map_harju(allowance: 900_000, storms: 3, outside_m: 100)
    run = path_of(town.plan("north"))
    replies = List.filled_by(3, i => send_write(town, run, i))

    runtime.simulate_memory_shortage(true)
    expect town.supervisor.post("/runs", `{"route":"north"}`).status() == 507
    expect town.truck.put("{path_of(replies[2])}/report", dry_salt([])).status() == 507
    expect List.filled_by(3, i => send_write(town, run, i).status()) == [200, 201, 201]
  })
}

type Write = area | next_winter | section | route | forecast | override | cancel | report

// Each write has two forms, so that one may or may not change what's stored.
fn send_form(town: Town, run: Str, write: Write, is_second: Bool) {
  n = if is_second { 2 } else { 1 }
  match write {
    :area => town.set_allowance("harju", n)
    :next_winter => town.set_allowance("harju", 10 * n, winter: 2027)
    :section => town.map_section("hill", "hill", [(100 * n, "harju")])
    :route => town.map_route("north", ["lane", "hill"][..n])
    :forecast => town.save_forecast(storms: n)
    :override => _ = town.override(run, "lane", "Ice", rate: n)
    :cancel => _ = town.try_cancel(run)
    :report => _ = town.supervisor.put("{run}/report", dry_salt([(0, 400, n)]))
  }
}

test "a write stores its key if it changes something, and otherwise stores nothing" (
  writes: [(Write, Bool); 8],
) {
  set_time_limit(5m)
  with_town(town => {
    town.map_harju(allowance: 90_000, storms: 3, outside_m: 100)
    run = path_of(town.plan("north"))
    paths: List<Text> = [
      "/areas/harju",
      "/areas/harju?winter=2027",
      "/sections/hill",
      "/routes/north",
      "/forecast",
      run,
    ]
    for index, (write, is_second) in writes.flat_map(it => List.filled(2, it)) {
      wait(1s)  // so that a forecast's `set_at` shows that it's new
      before = paths.map(path => town.truck.get(path).body)
      keyed = town.with_key("{index}")
      send_form(keyed, run, write, is_second)

      // Another request with a stored key gets 409.
      probes = [keyed.engineer.delete("/routes/none"), keyed.try_cancel("/runs/none")]
      is_changed = paths.map(path => town.truck.get(path).body) != before
      expect probes.map(it => it.status()).sorted() == [404, if is_changed { 409 } else { 404 }]
    }
  })
}

// Everyone works for one municipality, so what's kept apart here is the roles.
fn set_up_staff(name: Str) -> Customer {
  town = Town("{name}-")
  town.map_harju(allowance: 50_000, storms: 2, outside_m: 100)
  town.set_allowance("harju", 40_000, winter: 2027)
  town.map_section("spare", "main", [(10, "harju")])
  town.map_route("spare", ["hill"])
  run = path_of(town.plan("north"))
  _ = town.override(run, "lane", "Ice at {name}")
  expect town.read_brine(run, "23.5").status() == 200
  expect town.truck.put("{run}/report", dry_salt([(0, 400, 10)])).status() == 200
  _ = town.plan("north")
  town.save_forecast(storms: 2, kinds: [frost, ice])
  _ = town.plan("north", "frost")

  expect add_account(town.admin, "{name}-spare", "truck").status() == 201
  passwords = "\{\"old_password\":\"{name}-spare password\",\"new_password\":\"another password\"}"
  expect log_in("{name}-spare").post("/password", passwords).status() == 200

  Customer {
    people: [town.admin, town.supervisor, town.engineer, town.truck],
    refused: [
      (town.truck, "POST PUT DELETE /* except /login /logout /password /runs/:id/report"),
      (
        town.engineer,
        "POST PUT DELETE /* except /login /logout /password /areas/* /sections/* /routes/*",
      ),
      (town.supervisor, "POST PUT DELETE /* except /login /logout /password /forecast /runs/*"),
      (town.admin, "POST PUT DELETE /* except /login /logout /password /accounts/*"),
      (town.supervisor, "/accounts/*"),
    ],
  }
}

test "each route refuses strangers and the wrong roles" {
  set_time_limit(5m)
  access_test.run(with_server, set_up_staff, [:shared("/*")])
}

test "no sequence of requests breaks a rule or causes a panic" (seed: request_search.Seed) {
  set_time_limit(5m)
  request_search.run(with_server, seed, set_up_staff)
}
