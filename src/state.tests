// These tests break each rule on purpose. The routes never do, so nothing else would notice if a
// rule were weakened or removed.
import ./rationing { Instruction }
import ./roads { Leg, Stretch }
import ./run { Step }

const stamp = Stamp { by: "ann", at: Moment.epoch() }

fn area() -> Area {
  Area { name: "Harju", allowances: [Allowance { winter: 2026, grams: 15_000 }] }
}

// It takes 10 kg.
fn hill(area_id: Str = "harju") -> Section {
  Section {
    name: "Hill",
    class: :hill,
    width_m: 5,
    normal_rate: 20,
    stretches: [Stretch { length_m: 100, area: area_id }],
  }
}

fn route(section: Str) -> Route { Route { name: "North", legs: [Leg { section }] } }

fn new_run(rate: Rate) -> Run {
  section = weather.section_for_run(hill(), 100)
  step = Step { leg: Leg { section: "hill" }, planned: Instruction { section, rate } }
  Run { winter: 2026, route: "north", forecast_id: "f", planned: stamp, steps: [step] }
}

fn new_override() -> Override {
  Override { winter: 2026, section: "hill", rate: 20, reason: "Ice", given: stamp, areas: [] }
}

fn give(edit state: State, run_id: Str, saved: Override) {
  state.overrides.put((run_id, "o"), saved)
  expect state.runs.update(run_id, run => run.overrides["hill"] = Overruling {
    id: "o",
    rate: 20,
    reason: "Ice",
  })
}

fn report(edit state: State, run_id: Str, grams: Int) {
  state.reports.insert((run_id, state.reports.count_under(run_id)), Report {
    passes: [],
    sent: stamp,
  })

  expect state.runs.update(run_id, run => {
    run.is_reported = true
    run.spread["harju"] = grams
  })
}

// The edit starts from an open run, which holds 10 kg of the 15, and a reported one.
fn is_allowed(role: Role, make_edit: fn(edit State)) -> Bool {
  var before = State {}
  before.areas.put("harju", area())
  before.sections.put("hill", hill())
  before.routes.put("north", route("hill"))
  for id in ["open", "done"] { before.runs.put(id, new_run(20)) }
  report(edit before, "done", 0)
  give(edit before, "done", new_override())

  var after = copy before, tx = saved_state.fake_tx("ann", Moment.epoch(), role.level)
  make_edit(edit after)
  saved_state.run_rules(before, after, edit tx)
  tx.broken_rule is none
}

test "each kind of change belongs to its role" {
  role = each(Role.all)
  forecast = Forecast { id: "g", storms: 1, set: stamp }
  expect is_allowed(role, state => state.areas.put("new", area())) == (role is :engineer)
  expect is_allowed(role, state => state.sections.put("new", hill())) == (role is :engineer)
  expect is_allowed(role, state => state.routes.remove("north")) == (role is :engineer)
  expect is_allowed(role, state => state.forecasts.put(2026, forecast)) == (role is :supervisor)
  expect is_allowed(role, state => state.runs.put("new", new_run(0))) == (role is :supervisor)
  expect is_allowed(role, state => give(edit state, "open", new_override()))
    == (role is :supervisor)
  expect is_allowed(role, state => report(edit state, "open", 5)) == (role is :supervisor | :truck)
  expect is_allowed(role, state => report(edit state, "done", 5)) == (role is :supervisor)
}

test "the map refers only to what's on it, and has a quota" {
  expect not is_allowed(:engineer, state => state.areas.remove("harju"))
  expect not is_allowed(:engineer, state => state.sections.remove("hill"))
  expect not is_allowed(:engineer, state => state.sections.put("new", hill("moon")))
  expect not is_allowed(:engineer, state => state.routes.put("new", route("moon")))
  expect is_allowed(:engineer, state => for i in 1..500 { state.areas.put("{i}", area()) })
  expect not is_allowed(:engineer, state => for i in 0..500 { state.areas.put("{i}", area()) })
}

test "a new run can't overdraw an area" {
  expect is_allowed(:supervisor, state => state.runs.put("new", new_run(10)))
  expect not is_allowed(:supervisor, state => state.runs.put("new", new_run(10.1)))
}

test "nothing leaves the record, or changes a total without entering it" {
  expect not is_allowed(:supervisor, state => state.runs.remove("open"))
  expect not is_allowed(:supervisor, state => state.runs.put("open", new_run(0)))
  expect not is_allowed(:supervisor, state => state.reports.remove(("done", 0)))
  expect not is_allowed(:supervisor, state => state.overrides.remove(("done", "o")))
  expect not is_allowed(:supervisor, state => {
    _ = state.runs.update("done", run => run.spread["harju"] = 9)
  })

  expect not is_allowed(:supervisor, state => {
    _ = state.runs.update("open", run => run.overrides["hill"] = Overruling {
      id: "x",
      rate: 40,
      reason: "Ice",
    })
  })
}

test "a run keeps its weather" {
  part = each(0..3)
  expect not is_allowed(:supervisor, state => {
    expect state.runs.update("open", run => match part {
      0 => run.weather.kind = "frost"
      1 => run.weather.rate_percent = 25
      else => run.weather.roads = :priority
    })
  })
}

test "a run's salt can't be freed, or held again, by just marking it as reported or not" {
  (id, is_reported) = each(("open", true), ("done", false))
  expect not is_allowed(each(Role.all), state => {
    expect state.runs.update(id, run => run.is_reported = is_reported)
  })
}

test "a new forecast can't inherit the runs of an old one" {
  id = each("f", "ff", "")
  forecast = Forecast { id, storms: 1, set: stamp }
  expect is_allowed(:supervisor, state => state.forecasts.put(2026, forecast)) == (id != "f")
}

test "a forecast can include only its own winter's runs" {
  (winter, id) = (each(2026, 2027), each("open", "nowhere"))
  forecast = Forecast { id: "g", storms: 1, includes_runs: ["done", id], set: stamp }
  expect is_allowed(:supervisor, state => state.forecasts.put(winter, forecast))
    == (winter == 2026 and id == "open")
}

test "an override's record and its run have to agree" {
  saved = new_override()
  expect not is_allowed(:supervisor, state => state.overrides.put(("open", "o"), saved))
  expect not is_allowed(:supervisor, state => state.overrides.put(("nowhere", "o"), saved))
  expect not is_allowed(:supervisor, state => give(edit state, "open", Override {
    ..saved,
    winter: 2027,
  }))

  expect not is_allowed(:supervisor, state => give(edit state, "open", Override {
    ..saved,
    rate: 30,
  }))

  expect not is_allowed(:supervisor, state => give(edit state, "open", Override {
    ..saved,
    reason: "Snow",
  }))

  expect not is_allowed(:supervisor, state => {
    _ = state.runs.update("done", run => run.overrides["hill"].rate = 40)
  })
}
