// Helpers for the tests in scenes/, which run the real server on a simulated network, disk and
// clock.
import json
import server/scenarios { Reply, TestClient, anonymous, as_user, day, wait }
import /test/bodies {
  Pass, area_of, forecast_of, kind_of, override_of, report_of, route_of, run_of, section_of,
}
import ./main
import ./units { Rate, Tenths }

pub fn with_server(scene: fn()) {
  scenarios.run(main.main, settings: ["ADMIN_NAME=admin", "ADMIN_PASSWORD=admin password"], scene)
}

pub fn with_town(scene: fn(Town)) { with_server(() => scene(Town())) }

pub fn try_log_in(name: Str) -> Reply {
  anonymous().post("/login", "name={name}&password={name}+password", :form)
}

pub fn log_in(name: Str) -> TestClient { as_user(name).with_login(try_log_in(name)) }

pub fn add_account(admin: TestClient, name: Str, role: Str) -> Reply {
  form = json.object().put("name", name).put("password", "{name} password").put("role", role)
  admin.post("/accounts", form.finish())
}

// One person in each role.
pub data Town { admin: TestClient, engineer: TestClient, supervisor: TestClient, truck: TestClient }

// `prefix` begins each name, for a scene that needs two sets of people.
pub fn Town.new(prefix: Str = "") -> Town {
  admin = log_in("admin")
  for role in ["engineer", "supervisor", "truck"] {
    expect add_account(admin, "{prefix}{role}", role).status() == 201
  }

  Town {
    admin,
    engineer: log_in("{prefix}engineer"),
    supervisor: log_in("{prefix}supervisor"),
    truck: log_in("{prefix}truck"),
  }
}

pub fn Town.hire(self, name: Str, role: Str) -> TestClient {
  expect add_account(@admin, name, role).status() == 201
  log_in(name)
}

// A scene begins on 1 March 2027, in winter 2026, and this waits until 9 July, in winter 2027.
// Logins don't last that long, so it returns the same people with new ones.
pub fn Town.wait_for_next_winter(self) -> Town {
  wait(day * 130)
  Town {
    admin: log_in(@admin.name),
    engineer: log_in(@engineer.name),
    supervisor: log_in(@supervisor.name),
    truck: log_in(@truck.name),
  }
}

// Returns the same people, whose writes all have this Idempotency-Key.
pub fn Town.with_key(self, key: Str) -> Town {
  Town {
    admin: @admin.with_header("idempotency-key", key),
    engineer: @engineer.with_header("idempotency-key", key),
    supervisor: @supervisor.with_header("idempotency-key", key),
    truck: @truck.with_header("idempotency-key", key),
  }
}

pub fn Town.set_allowance(self, area: Str, grams: Int, winter: Int? = none) {
  query = winter.map(it => "?winter={it}") else ""
  expect @engineer.put("/areas/{area}{query}", area_of("Area {area}", grams)).status() == 200
}

// Maps a section that's 5 m wide and by default gets 20 g/m², so a meter of it takes 100 g. Each
// stretch is a length and an area, which is "" for none.
pub fn Town.map_section(self, id: Str, class: Str, stretches: [(Int, Str)], rate: Rate = 20) {
  expect @engineer.put("/sections/{id}", section_of(class, stretches, rate)).status() == 200
}

// A section whose id follows a minus sign is driven in reverse.
pub fn Town.map_route(self, id: Str, sections: [Str]) {
  expect @engineer.put("/routes/{id}", route_of(sections)).status() == 200
}

// `including` has the paths of the runs that its counts include.
pub fn Town.try_forecast(self, storms: Int, kinds: [Text] = [], including: [Text] = []) -> Reply {
  run_ids = including.map(path => copy path.trim_prefix("/runs/"))
  @supervisor.put("/forecast", forecast_of(storms, kinds, run_ids))
}

pub fn Town.save_forecast(self, storms: Int, kinds: [Text] = [], including: [Text] = []) {
  expect @try_forecast(storms, kinds, including).status() == 200
}

// Returns one figure from an area's total for this winter.
pub fn Town.total(self, area: Str, field: Str) -> Int {
  @supervisor.get("/areas/{area}").int_at(field)
}

pub const frost = kind_of("frost", count: 8, rate_percent: 25, roads: "priority")
pub const ice = kind_of("ice", count: 1, rate_percent: 150, roads: "all")

// Sets up the area "harju" and a forecast. The route "north" drives a lane and then a hill, which
// take 20 kg and 10 kg there in a storm. In two storms, `frost` and `ice`, they take 70 kg and 55
// kg. The lane begins `outside_m` meters before the area does.
pub fn Town.map_harju(
  self,
  allowance: Int,
  storms: Int = 2,
  kinds: [Text] = [],
  outside_m: Int = 0,
) {
  @set_allowance("harju", allowance)
  @map_section("lane", "minor", [(outside_m, ""), (200, "harju")].filter(stretch => stretch.0 > 0))
  @map_section("hill", "hill", [(100, "harju")])
  @map_route("north", ["lane", "hill"])
  @save_forecast(storms, kinds)
}

// Adds the route "west", whose hill "slope" takes another 10 kg above harju in a storm.
pub fn Town.map_west(self) {
  @map_section("slope", "hill", [(100, "harju")])
  @map_route("west", ["slope"])
}

pub fn Town.plan(self, route: Str, kind: Str? = none) -> Reply {
  run = @supervisor.post("/runs", run_of(route, kind))
  expect run.status() == 201
  run
}

pub fn Town.try_cancel(self, run_path: Str) -> Reply { @supervisor.post("{run_path}/cancel", "") }

pub fn Town.cancel(self, run_path: Str) { expect @try_cancel(run_path).status() == 200 }

pub fn path_of(run: Reply) -> Text { "/runs/{run.text_at("id")}" }

// Returns a run's instructions, as in "lane sand 0.0, hill salt 20.0".
pub fn orders_of(run: Reply) -> Text {
  List
    .filled_by(run.int_at("instructions.size"), i => {
      ["section", "action", "rate_g_m2"]
        .map(field => run.text_at("instructions.{i}.{field}"))
        .join(" ")
    })
    .join(", ")
}

// Returns them with the area that limits each, as in "lane sand 0.0 by harju, hill salt 20.0".
pub fn limits_of(run: Reply) -> Text {
  instructions_of(run)
    .map(
      it => "{it.section} {it.action} {it.rate_g_m2}"
        + (it.limited_by.map(area => " by {area}") else "")
    )
    .join(", ")
}

pub data Told is json.Json {
  section: Text,
  from_m: Int,
  to_m: Int,
  action: Text,
  rate_g_m2: Rate,
  brine_g_m2: Tenths?,
  limited_by: Text?,
}

pub fn instructions_of(run: Reply) -> List<Told> {
  json.decode<List<Told>>(run.json_at("instructions"))
}

pub fn Town.read_brine(self, run_path: Str, strength: Str) -> Reply {
  @truck.get("{run_path}?strength_percent={strength}")
}

// Returns a run's brine rates, as in "0.0, 21.7".
pub fn brine_of(run: Reply) -> Text {
  List
    .filled_by(run.int_at("instructions.size"), i => run.json_at("instructions.{i}.brine_g_m2"))
    .join(", ")
}

// Reports one pass for each instruction. It's of brine if the run was read at a strength.
pub fn Town.try_report_as_ordered(self, run: Reply) -> Reply {
  strength_percent = json.decode<Tank>(run.body).strength_percent else 100
  passes = instructions_of(run).map(told => Pass {
    from_m: told.from_m,
    to_m: told.to_m,
    rate_g_m2: told.brine_g_m2 else told.rate_g_m2,
    strength_percent,
  })

  @truck.put("{path_of(run)}/report", report_of(passes))
}

data Tank is json.Json { strength_percent: Tenths? }

pub fn Town.report_as_ordered(self, run: Reply) {
  expect @try_report_as_ordered(run).status() == 200
}

// Returns a report of dry salt, 5 m wide. Each pass is its start, its end and its rate.
pub fn dry_salt(passes: [(Int, Int, Int)]) -> Text {
  report_of(passes.map(((from_m, to_m, rate)) => Pass {
    from_m,
    to_m,
    rate_g_m2: Tenths.units(rate * 10),
  }))
}

pub fn Town.override(self, run_path: Str, section: Str, reason: Str, rate: Int? = none) -> Reply {
  run = @supervisor.post("{run_path}/overrides", override_of(section, reason, rate))
  expect run.status() == 201
  run
}
