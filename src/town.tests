// Helpers for the scenes, which run the real server on a simulated network, disk and clock.
import json
import server/scenarios { Reply, TestClient, anonymous, as_user }
import /test/bodies {
  Pass, area_of, forecast_of, override_of, report_of, route_of, run_of, section_of,
}
import ./units { Rate, Tenths }

pub const admin_settings: List<Text> = ["ADMIN_NAME=admin", "ADMIN_PASSWORD=admin password"]

pub fn try_log_in(name: Str) -> Reply {
  anonymous().post("/login", "name={name}&password={name}+password", :form)
}

pub fn log_in(name: Str) -> TestClient { as_user(name).with_login(try_log_in(name)) }

pub fn add_account(admin: TestClient, name: Str, role: Str) -> Reply {
  form = json.object().put("name", name).put("password", "{name} password").put("role", role)
  admin.post("/accounts", form.finish())
}

// One person in each role.
pub data Town { admin: TestClient, engineer: TestClient, supervisor: TestClient, truck: TestClient }

// `prefix` begins each name, for a scene that needs two sets of people.
pub fn Town.new(prefix: Str = "") -> Town {
  admin = log_in("admin")
  for role in ["engineer", "supervisor", "truck"] {
    expect add_account(admin, "{prefix}{role}", role).status() == 201
  }

  Town {
    admin,
    engineer: log_in("{prefix}engineer"),
    supervisor: log_in("{prefix}supervisor"),
    truck: log_in("{prefix}truck"),
  }
}

pub fn Town.hire(self, name: Str, role: Str) -> TestClient {
  expect add_account(@admin, name, role).status() == 201
  log_in(name)
}

// A login lasts 30 days, so a scene that waits longer needs new ones.
pub fn Town.logged_in_again(self) -> Town {
  Town {
    admin: log_in(@admin.name),
    engineer: log_in(@engineer.name),
    supervisor: log_in(@supervisor.name),
    truck: log_in(@truck.name),
  }
}

pub fn Town.set_allowance(self, area: Str, grams: Int, winter: Int? = none) {
  query = winter.map(it => "?winter={it}") else ""
  expect @engineer.put("/areas/{area}{query}", area_of("Area {area}", grams)).status() == 200
}

// Maps a section that's 5 m wide and by default gets 20 g/m², so a meter of it takes 100 g. Each
// stretch is a length and an area, which is "" for none.
pub fn Town.map_section(self, id: Str, class: Str, stretches: [(Int, Str)], rate: Rate = 20) {
  expect @engineer.put("/sections/{id}", section_of(class, stretches, rate)).status() == 200
}

// A section whose id follows a minus sign is driven in reverse.
pub fn Town.map_route(self, id: Str, sections: [Str]) {
  expect @engineer.put("/routes/{id}", route_of(sections)).status() == 200
}

// `including` has the paths of the runs that its counts include.
pub fn Town.try_forecast(self, storms: Int, kinds: [Text] = [], including: [Text] = []) -> Reply {
  run_ids = including.map(path => copy path.trim_prefix("/runs/"))
  @supervisor.put("/forecast", forecast_of(storms, kinds, run_ids))
}

pub fn Town.save_forecast(self, storms: Int, kinds: [Text] = [], including: [Text] = []) {
  expect @try_forecast(storms, kinds, including).status() == 200
}

// Returns one figure from an area's total for this winter.
pub fn Town.total(self, area: Str, field: Str) -> Int {
  @supervisor.get("/areas/{area}").int_at(field)
}

// One storm takes 10 kg on the hill and 20 kg on the lane, which are both above the area "harju".
// The route "both" has the lane first, and the lane begins 100 m before the area does.
pub fn Town.map_harju(self, allowance: Int, storms: Int) {
  @set_allowance("harju", allowance)
  @map_section("hill", "hill", [(100, "harju")])
  @map_section("lane", "minor", [(100, ""), (200, "harju")])
  @map_route("both", ["lane", "hill"])
  @save_forecast(storms)
}

pub fn Town.plan(self, route: Str, kind: Str? = none) -> Reply {
  run = @supervisor.post("/runs", run_of(route, kind))
  expect run.status() == 201
  run
}

pub fn path_of(run: Reply) -> Text { "/runs/{run.text_at("id")}" }

// Returns a run's instructions, as in "lane sand 0.0, hill salt 20.0".
pub fn orders_of(run: Reply) -> Text {
  List
    .filled_by(run.int_at("instructions.size"), i => {
      ["section", "action", "rate_g_m2"]
        .map(field => run.text_at("instructions.{i}.{field}"))
        .join(" ")
    })
    .join(", ")
}

// Returns them with the area that limits each, as in "lane sand 0.0 by harju, hill salt 20.0".
pub fn limits_of(run: Reply) -> Text {
  instructions_of(run)
    .map(
      it => "{it.section} {it.action} {it.rate_g_m2}"
        + (it.limited_by.map(area => " by {area}") else "")
    )
    .join(", ")
}

pub data Told is json.Json {
  section: Text,
  from_m: Int,
  to_m: Int,
  action: Text,
  rate_g_m2: Rate,
  brine_g_m2: Tenths?,
  limited_by: Text?,
}

pub fn instructions_of(run: Reply) -> List<Told> {
  json.decode<List<Told>>(run.json_at("instructions"))
}

pub fn Town.read_brine(self, run_path: Str, strength: Str) -> Reply {
  @truck.get("{run_path}?strength_percent={strength}")
}

// Returns a run's brine rates, as in "0.0, 21.7".
pub fn brine_of(run: Reply) -> Text {
  List
    .filled_by(run.int_at("instructions.size"), i => run.json_at("instructions.{i}.brine_g_m2"))
    .join(", ")
}

// Reports one pass for each instruction. It's of brine if the run was read at a strength.
pub fn Town.try_report_as_ordered(self, run: Reply) -> Reply {
  strength_percent = json.decode<Tank>(run.body).strength_percent else 100
  passes = instructions_of(run).map(told => Pass {
    from_m: told.from_m,
    to_m: told.to_m,
    rate_g_m2: told.brine_g_m2 else told.rate_g_m2,
    strength_percent,
  })

  @truck.put("{path_of(run)}/report", report_of(passes))
}

data Tank is json.Json { strength_percent: Tenths? }

pub fn Town.report_as_ordered(self, run: Reply) {
  expect @try_report_as_ordered(run).status() == 200
}

// Returns a report of dry salt, 5 m wide. Each pass is its start, its end and its rate.
pub fn dry_salt(passes: [(Int, Int, Int)]) -> Text {
  report_of(passes.map(((from_m, to_m, rate)) => Pass {
    from_m,
    to_m,
    rate_g_m2: Tenths.units(rate * 10),
  }))
}

pub fn Town.override(self, run_path: Str, section: Str, reason: Str, rate: Int? = none) -> Reply {
  run = @supervisor.post("{run_path}/overrides", override_of(section, reason, rate))
  expect run.status() == 201
  run
}
