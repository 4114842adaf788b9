// Helpers for the scenes, which run the real server on a simulated network, disk and clock.
import json
import server/scenarios { Reply, TestClient, anonymous, as_user }
import ./units { Rate }

pub const admin_settings: List<Text> = ["ADMIN_NAME=admin", "ADMIN_PASSWORD=admin password"]

pub fn try_log_in(name: Str) -> Reply {
  anonymous().post("/login", "name={name}&password={name}+password", :form)
}

pub fn log_in(name: Str) -> TestClient { as_user(name).with_login(try_log_in(name)) }

pub fn add_account(admin: TestClient, name: Str, role: Str) -> Reply {
  form = json.object().put("name", name).put("password", "{name} password").put("role", role)
  admin.post("/accounts", form.finish())
}

// One person in each role.
pub data Town { admin: TestClient, engineer: TestClient, supervisor: TestClient, truck: TestClient }

// `prefix` begins each name, for a scene that needs two sets of people.
pub fn Town.new(prefix: Str = "") -> Town {
  admin = log_in("admin")
  for role in ["engineer", "supervisor", "truck"] {
    expect add_account(admin, "{prefix}{role}", role).status() == 201
  }

  Town {
    admin,
    engineer: log_in("{prefix}engineer"),
    supervisor: log_in("{prefix}supervisor"),
    truck: log_in("{prefix}truck"),
  }
}

pub fn Town.hire(self, name: Str, role: Str) -> TestClient {
  expect add_account(@admin, name, role).status() == 201
  log_in(name)
}

// A login lasts 30 days, so a scene that waits longer needs new ones.
pub fn Town.logged_in_again(self) -> Town {
  Town {
    admin: log_in(@admin.name),
    engineer: log_in(@engineer.name),
    supervisor: log_in(@supervisor.name),
    truck: log_in(@truck.name),
  }
}

pub fn Town.set_allowance(self, area: Str, grams: Int, winter: Int? = none) {
  form = json.object().put("name", "Area {area}").put("allowance_g", grams).finish()
  query = winter.map(it => "?winter={it}") else ""
  expect @engineer.put("/areas/{area}{query}", form).status() == 200
}

// Maps a section that's 5 m wide and by default gets 20 g/m², so a meter of it takes 100 g. Each
// stretch is a length and an area, which is "" for none.
pub fn Town.map_section(self, id: Str, class: Str, stretches: [(Int, Str)], rate: Rate = 20) {
  parts = stretches.map(((length, area)) => {
    part = json.object().put("length_m", length)
    if area == "" { part.finish() } else { part.put("area", area).finish() }
  })

  form = `{"name":"Road","width_m":5,`
    + "\"rate_g_m2\":{rate},\"class\":\"{class}\",\"stretches\":[{parts.join(",")}]}"
  expect @engineer.put("/sections/{id}", form).status() == 200
}

// A section whose id follows a minus sign is driven in reverse.
pub fn Town.map_route(self, id: Str, sections: [Str]) {
  legs = sections.map(section => {
    json.object()
      .put("section", section.trim_prefix("-"))
      .put("is_reversed", section.starts_with("-"))
      .finish()
  })

  expect @engineer.put("/routes/{id}", `{"name":"Route","legs":[` + legs.join(",") + "]}").status()
    == 200
}

pub fn Town.expect_storms(self, storms: Int) {
  expect @supervisor.put("/forecast", json.object().put("storms", storms).finish()).status() == 200
}

pub fn kind_of(id: Str, count: Int, rate_percent: Int, roads: Str) -> Text {
  json.object()
    .put("id", id)
    .put("count", count)
    .put("rate_percent", rate_percent)
    .put("roads", roads)
    .finish()
}

// `including` has the paths of the runs that its counts include.
pub fn forecast_of(storms: Int, kinds: [Text], including: [Text] = []) -> Text {
  ids = including.map(path => json.quote(path.trim_prefix("/runs/")))
  listed = if ids.is_empty() { "" } else { ",\"includes_runs\":[{ids.join(",")}]" }
  "\{\"storms\":{storms},\"kinds\":[{kinds.join(",")}]{listed}}"
}

pub fn Town.expect_weather(self, storms: Int, kinds: [Text] = [], including: [Text] = []) {
  expect @supervisor.put("/forecast", forecast_of(storms, kinds, including)).status() == 200
}

// Returns one figure from an area's total for this winter.
pub fn Town.total(self, area: Str, field: Str) -> Int {
  @supervisor.get("/areas/{area}").int_at(field)
}

// One storm takes 10 kg on the hill and 20 kg on the lane, which are both above the area "harju".
// The route "both" has the lane first, and the lane begins 100 m before the area does.
pub fn Town.map_harju(self, allowance: Int, storms: Int) {
  @set_allowance("harju", allowance)
  @map_section("hill", "hill", [(100, "harju")])
  @map_section("lane", "minor", [(100, ""), (200, "harju")])
  @map_route("both", ["lane", "hill"])
  @expect_storms(storms)
}

pub fn Town.plan(self, route: Str, kind: Str? = none) -> Reply {
  form = json.object().put("route", route)
  body = if kind is some(id) { form.put("kind", id).finish() } else { form.finish() }
  run = @supervisor.post("/runs", body)
  expect run.status() == 201
  run
}

pub fn path_of(run: Reply) -> Text { "/runs/{run.text_at("id")}" }

// Returns a run's instructions, as in "lane sand 0.0, hill salt 20.0".
pub fn orders_of(run: Reply) -> Text {
  List
    .filled_by(run.int_at("instructions.size"), i => {
      ["section", "action", "rate_g_m2"]
        .map(field => run.text_at("instructions.{i}.{field}"))
        .join(" ")
    })
    .join(", ")
}

// Returns them with the area that limits each, as in "lane sand 0.0 by harju, hill salt 20.0".
pub fn limits_of(run: Reply) -> Text {
  instructions_of(run)
    .map(
      it => "{it.section} {it.action} {it.rate_g_m2}"
        + (it.limited_by.map(area => " by {area}") else "")
    )
    .join(", ")
}

pub data Told is json.Json {
  section: Text,
  from_m: Int,
  to_m: Int,
  action: Text,
  rate_g_m2: Rate,
  limited_by: Text?,
}

pub fn instructions_of(run: Reply) -> List<Told> {
  json.decode<List<Told>>(run.json_at("instructions"))
}

pub fn Town.read_brine(self, run_path: Str, strength: Str) -> Reply {
  @truck.get("{run_path}?strength_percent={strength}")
}

// Returns a run's brine rates, as in "0.0, 21.7".
pub fn brine_of(run: Reply) -> Text {
  List
    .filled_by(run.int_at("instructions.size"), i => run.json_at("instructions.{i}.brine_g_m2"))
    .join(", ")
}

// Reports one pass for each instruction, with the brine and the rates that the run was read at.
pub fn Town.report_brine(self, run: Reply) -> Reply {
  passes = List.filled_by(run.int_at("instructions.size"), i => {
    told = "instructions.{i}"
    "\{\"from_m\":{run.int_at("{told}.from_m")},\"to_m\":{run.int_at("{told}.to_m")},"
      + "\"width_m\":5,\"rate_g_m2\":{run.json_at("{told}.brine_g_m2")},"
      + "\"strength_percent\":{run.json_at("strength_percent")}}"
  })

  @truck.put("{path_of(run)}/report", `{"passes":[` + passes.join(",") + "]}")
}

pub fn Town.report_as_ordered(self, run: Reply) {
  passes = instructions_of(run).map(it => {
    `{"width_m":5,"strength_percent":100,`
      + "\"from_m\":{it.from_m},\"to_m\":{it.to_m},\"rate_g_m2\":{it.rate_g_m2}}"
  })

  expect @truck.put("{path_of(run)}/report", `{"passes":[` + passes.join(",") + "]}").status()
    == 200
}

// Returns a report of dry salt, 5 m wide. Each pass is its start, its end and its rate.
pub fn dry_salt(passes: [(Int, Int, Int)]) -> Text {
  parts = passes.map(((from, to, rate)) => {
    json.object()
      .put("from_m", from)
      .put("to_m", to)
      .put("width_m", 5)
      .put("rate_g_m2", rate)
      .put("strength_percent", 100)
      .finish()
  })

  `{"passes":[` + parts.join(",") + "]}"
}

pub fn Town.override(self, run_path: Str, section: Str, reason: Str, rate: Int? = none) -> Reply {
  form = json.object().put("section", section).put("reason", reason)
  body = if rate is some(grams) { form.put("rate_g_m2", grams).finish() } else { form.finish() }
  run = @supervisor.post("{run_path}/overrides", body)
  expect run.status() == 201
  run
}
