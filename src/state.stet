// The stored data, and the rules that every change to it has to follow.
import json { Json }
import server/saved_state { Tx }
import server/store
import ./access { Role, Stamp }
import ./roads { Route, Section }
import ./run { Overruling, Run }
import ./tracing { Pass }
import ./units { AllowanceGrams, Count, Name, Rate, Reason, Winter }
import ./weather { Kind, OtherKinds }

// An allowance applies from its winter until the winter of a later one.
pub data Allowance { winter: Winter, grams: AllowanceGrams }
pub data Area { name: Name, allowances: List<Allowance> }

// Returns none for a winter before the area was protected.
pub fn Area.allowance_in(self, winter: Winter) -> Int? {
  claim (result is none) == @allowances.all(allowance => allowance.winter > winter)
  claim if result is some(grams) {
    any found in @allowances {
      found.grams == grams
        and found.winter <= winter
        and not @allowances.any(later => found.winter < later.winter <= winter)
    }
  }

  @allowances
    .filter(allowance => allowance.winter <= winter)
    .max_by(allowance => allowance.winter)?.grams
}

pub fn Area.set_allowance(edit self, given: Allowance) {
  claim @allowance_in(given.winter) == given.grams
  claim every earlier: Winter {
    if earlier < given.winter { @allowance_in(earlier) == (old self).allowance_in(earlier) }
  }

  claim every other: Allowance {
    if other.winter != given.winter { @allowances.has(other) == (old @allowances).has(other) }
  }

  @allowances.retain(other => other.winter != given.winter)
  @allowances.push(given)
  prove every earlier: Winter {
    if earlier < given.winter {
      identical(
        @allowances.filter(it => it.winter <= earlier),
        (old @allowances).filter(it => it.winter <= earlier),
      )
    }
  } by {
    earlier_ones_stay(old @allowances, given.winter, earlier)
  }
}

proof fn earlier_ones_stay(allowances: [Allowance], replaced: Winter, earlier: Winter) {
  claim if earlier < replaced {
    identical(
      allowances.filter(it => it.winter != replaced).filter(it => it.winter <= earlier),
      allowances.filter(it => it.winter <= earlier),
    )
  }

  if allowances.size > 0 {
    earlier_ones_stay(allowances[..allowances.size - 1], replaced, earlier)
  }
}

pub type IncludedRuns = List<Text>
  where it.size <= 200 and it.all(id => it.count(other => other == id) == 1),
    "must be the ids of up to 200 runs, each listed once"

// Its counts are from when it was set, and include any weather that was then under way.
// `includes_runs` has the runs that had already been planned for that weather.
pub data Forecast {
  id: Text,
  storms: Count,
  kinds: OtherKinds = [],
  includes_runs: IncludedRuns = [],
  set: Stamp,
}

// The storms come first.
pub fn Forecast.all_kinds(self) -> List<Kind> {
  claim identical(result, kinds_in(self))

  var kinds: List<Kind> = [Kind.of_storms(@storms)]
  kinds.extend(@kinds)
  kinds
}

pub spec fn kinds_in(forecast: Forecast) -> [Kind] {
  [Kind { id: "storm", count: forecast.storms, rate_percent: 100, roads: :all }] + forecast.kinds
}

pub data Report { passes: List<Pass>, sent: Stamp }

pub type ByArea = store.Index<(Text, Winter)>

// An area's totals are sums that the store keeps of these indexes, so they can't drift from the
// runs.
pub data RunIndexes {
  held: ByArea,
  spread: ByArea,
  status: store.Index<Text>,

  // The runs that were planned while a forecast was the latest, and aren't canceled, by forecast,
  // route and kind. The earlier runs that it includes use it up too, but aren't under its id here.
  // `demand.runs_to_come` counts both.
  planned_since: store.Index<(Text, Text, Text)>,
}

pub RunIndexes is store.Indexes<Text, Run> {
  fn add_keys(edit self, _id: Text, run: Run) {
    // Unless it's canceled, it's filed under its own forecast, route and kind, and no other.
    claim every key: (Text, Text, Text) {
      is_counted = not run.is_canceled and key == (run.forecast_id, run.route, run.weather.kind)
      @planned_since.has(key) == ((old self).planned_since.has(key) or is_counted)
    }

    claim is_filed(run, @held, old @held) and is_filed(run, @spread, old @spread)
    claim RunIndexes.add_held.calls.size == 1 and RunIndexes.add_spread.calls.size == 1
    claim never uses store.Index.add_amount except [RunIndexes.add_held, RunIndexes.add_spread]

    @add_held(run)
    @add_spread(run)
    if not run.is_canceled {
      @planned_since.add((run.forecast_id, run.route, run.weather.kind))
    }

    @status.add(run.status().name)
  }
}

// The run has been added under its own winter for each area that it crosses, and nowhere else.
spec fn is_filed(run: Run, index: ByArea, before: ByArea) -> Bool {
  every key: (Text, Winter) {
    index.has(key) == (before.has(key) or (run.crosses(key.0) and key.1 == run.winter))
  }
}

// A proof can't see the store's sums. So these two claim what's put into them: the right amount,
// and only one for each area.
fn RunIndexes.add_held(edit self, run: Run) {
  claim is_filed(run, @held, old @held) and identical(self, RunIndexes { ..old self, held: @held })
  claim before ByArea.add_amount(_, key, grams) {
    grams == run.grams_held(key.0) and not ByArea.add_amount(_, key, _) returned _
  }

  held = run.held()
  for area, grams in held {
    invariant every key: (Text, Winter) {
      @held.has(key)
        == ((old self).held.has(key)
          or (run.crosses(key.0) and not _rest.has(key.0) and key.1 == run.winter))
    }

    @held.add_amount((area, run.winter), grams)
  }
}

fn RunIndexes.add_spread(edit self, run: Run) {
  claim is_filed(run, @spread, old @spread)
    and identical(self, RunIndexes { ..old self, spread: @spread })
  claim before ByArea.add_amount(_, key, grams) {
    grams == (run.spread.get(key.0) else 0) and not ByArea.add_amount(_, key, _) returned _
  }

  areas = run.areas()
  for index, area in areas {
    invariant every key: (Text, Winter) {
      @spread.has(key)
        == ((old self).spread.has(key) or (areas[..index].has(key.0) and key.1 == run.winter))
    }

    invariant every ByArea.add_amount(_, key, _) returned _ { areas[..index].has(key.0) }

    @spread.add_amount((area, run.winter), run.spread_above(area))
  }
}

// What a section was to get above one area by the run's plan, and by the override.
pub data OverrideSalt is Json { area: Text, planned_g: Int, ordered_g: Int }

pub data Override {
  winter: Winter,
  section: Text,
  rate: Rate,
  reason: Reason,
  given: Stamp,
  areas: List<OverrideSalt>,
}

pub data OverrideIndexes { area: ByArea }

pub OverrideIndexes is store.Indexes<(Text, Text), Override> {
  fn add_keys(edit self, _key: (Text, Text), saved: Override) {
    claim every key: (Text, Winter) {
      @area.has(key)
        == ((old self).area.has(key)
          or (key.1 == saved.winter and saved.areas.any(salt => salt.area == key.0)))
    }

    for salt in saved.areas { @area.add((salt.area, saved.winter)) }
  }
}

pub type State {
  pub areas: store.Table<Text, Area> = store.Table(),
  pub sections: store.Table<Text, Section> = store.Table(),
  pub routes: store.Table<Text, Route> = store.Table(),
  pub forecasts: store.Table<Winter, Forecast> = store.Table(),
  pub runs: store.Table<Text, Run, store.InMemory, RunIndexes> = store.Table(),
  pub reports: store.Table<(Text, Int), Report> = store.Table(),  // by run, in the order sent

  // by run and id
  pub overrides: store.Table<(Text, Text), Override, store.InMemory, OverrideIndexes> =
    store.Table(),
}

pub State is store.Tables

pub const database = saved_state.Database<State>.new()

pub fn State.is_on_a_route(self, section_id: Str) -> Bool {
  @routes.all().values().any(route => route.legs.any(leg => leg.section == section_id))
}

pub fn State.held(self, area: Str, winter: Winter) -> Int {
  @runs.sum_by(it => it.held, (area, winter))
}

pub fn State.spread(self, area: Str, winter: Winter) -> Int {
  @runs.sum_by(it => it.spread, (area, winter))
}

// It's 0 in a winter before the area was protected, which a late override can still reach.
pub fn State.allowance(self, area_id: Str, winter: Winter) -> Int {
  area = @areas.get(area_id) else panic("a section's areas exist")
  area.allowance_in(winter) else 0
}

// It's negative once the area is past its allowance.
pub fn State.remaining(self, area: Str, winter: Winter) -> Int {
  claim result
    == (@areas.row(area)?.allowance_in(winter) else 0)
      - @runs.sum_by(it => it.spread, (area, winter))
      - @runs.sum_by(it => it.held, (area, winter))

  @allowance(area, winter) - @spread(area, winter) - @held(area, winter)
}

pub fn State.last_report(self, run_id: Str) -> Report? {
  @reports.get((run_id, @reports.count_under(run_id) - 1))
}

pub State is saved_state.Stored {
  keeps_members = true

  fn rules(before: State, after: State, edit tx: Tx) {
    // A new table won't compile until it's listed here.
    State { areas, sections: _, routes: _, forecasts: _, runs: _, reports: _, overrides: _ } = after

    // One proved rule has to stay in this function, or the helpers' aren't passed on to the routes.
    areas_stay = areas.all_changes(before.areas, (_, _, area) => area is not none)
    kept_areas_stay = tx.keeps_rule("an area is never removed", areas_stay)
    proved require kept_areas_stay

    map_rules(before, after, edit tx)
    forecast_rules(before, after, edit tx)
    run_rules(before, after, edit tx)
    override_rules(before, after, edit tx)
  }
}

fn map_rules(before: State, after: State, edit tx: Tx) {
  State { areas, sections, routes, .. } = after

  is_map_unchanged = areas.all_changes(before.areas, (_, _, _) => false)
    and sections.all_changes(before.sections, (_, _, _) => false)
    and routes.all_changes(before.routes, (_, _, _) => false)
  tx.guard_rule(
    "only an engineer changes the map and the allowances",
    tx.role == Role.engineer.level or is_map_unchanged,
  )

  areas_exist = sections.all_new_values(
    before.sections,
    section => section.stretches,
    stretches => {
      stretches.all(stretch => stretch.area.map(area => areas.has(area)) else true)
    },
  )
  kept_areas_exist = tx.keeps_rule("a section's areas exist", areas_exist)
  proved require kept_areas_exist

  sections_exist = routes.all_new_values(
    before.routes,
    route => route.legs,
    legs => legs.all(leg => sections.has(leg.section)),
  )
    and sections.all_changes(
      before.sections,
      (id, _, _) => sections.has(id) or not after.is_on_a_route(id),
    )
  kept_sections_exist = tx.keeps_rule("a route's sections exist", sections_exist)
  proved require kept_sections_exist

  tx.guard_rule(
    "the map is within its quota",
    areas.size() <= 500 and sections.size() <= 20_000 and routes.size() <= 200,
    message: "The map can have at most 500 areas, 20,000 sections and 200 routes.",
  )
}

fn forecast_rules(before: State, after: State, edit tx: Tx) {
  forecasts = after.forecasts

  is_supervisor = tx.role == Role.supervisor.level
  may_forecast = forecasts.all_changes(before.forecasts, (_, _, _) => is_supervisor)
  tx.guard_rule("only a supervisor sets the forecast", may_forecast)

  starts_again = forecasts.all_changes(before.forecasts, (_, _, new_forecast) => {
    forecast = new_forecast else return true
    after.runs.all_by(it => it.planned_since).under(forecast.id).limit(1).count() == 0
  })

  tx.guard_rule("a new forecast starts every count again", starts_again)

  are_its_runs = forecasts.all_changes(before.forecasts, (winter, _, new_forecast) => {
    forecast = new_forecast else return true
    forecast.includes_runs.all(id => after.runs.read(id, run => run.winter) == winter)
  })

  kept_are_its_runs = tx.keeps_rule("a forecast includes only its own winter's runs", are_its_runs)
  proved require kept_are_its_runs
}

fn run_rules(before: State, after: State, edit tx: Tx) {
  runs = after.runs

  runs_stay = runs.all_changes(before.runs, (_, old_run, new_run) => {
    earlier = old_run else return true
    new_run is some(run)
      and run.winter == earlier.winter
      and run.weather == earlier.weather
      and run.steps.first_items(earlier.steps.size) == earlier.steps
  })

  kept_runs_stay = tx.keeps_rule(
    "a run is never removed, and keeps its winter, its weather and its plan",
    runs_stay,
  )
  proved require kept_runs_stay

  is_supervisor = tx.role == Role.supervisor.level
  may_change = runs.all_changes(before.runs, (_, old_run, new_run) => {
    (some(earlier), some(run)) = (old_run, new_run) else return is_supervisor
    is_first_report = not earlier.is_reported
      and run == Run { ..earlier, is_reported: true, spread: run.spread }
    is_supervisor or (tx.role == Role.truck.level and is_first_report)
  })

  tx.guard_rule("only a supervisor changes a run, apart from a truck's first report", may_change)

  reports_stay = after.reports.all_old_rows(before.reports, _ => false)
  kept_reports_stay = tx.keeps_rule("a report is never changed or removed", reports_stay)
  proved require kept_reports_stay

  is_reported = runs.all_changes(before.runs, (id, old_run, new_run) => {
    is_same = (new_run?.spread else Map()) == (old_run?.spread else Map())
      and (new_run?.is_reported else false) == (old_run?.is_reported else false)
    is_same or after.reports.count_under(id) > before.reports.count_under(id)
  })

  kept_is_reported = tx.keeps_rule("only a report changes what a run is charged", is_reported)
  proved require kept_is_reported

  within_allowance = runs.all_changes(before.runs, (_, old_run, new_run) => {
    (none, some(run)) = (old_run, new_run) else return true
    run.held().all((area, grams) => grams == 0 or after.remaining(area, run.winter) >= 0)
  })

  tx.guard_rule("a new run takes no area past its allowance", within_allowance)
}

fn override_rules(before: State, after: State, edit tx: Tx) {
  overrides = after.overrides

  overrides_stay = overrides.all_old_rows(before.overrides, _ => false)
  kept_overrides_stay = tx.keeps_rule("an override is never changed or removed", overrides_stay)
  proved require kept_overrides_stay

  may_override =
    overrides.all_changes(before.overrides, (_, _, _) => tx.role == Role.supervisor.level)
  tx.guard_rule("only a supervisor gives an override", may_override)

  is_in_force = overrides.all_changes(before.overrides, (key, _, new_override) => {
    saved = new_override else return true
    (run_id, id) = key
    after.runs.get(run_id) is some(run)
      and run.winter == saved.winter
      and run.overrides.get(saved.section)
        == Overruling { id, rate: saved.rate, reason: saved.reason }
  })

  kept_is_in_force = tx.keeps_rule(
    "a new override is in force on its run, and listed in that run's winter",
    is_in_force,
  )
  proved require kept_is_in_force

  // One that was already in force was on record then, and no record is removed.
  is_on_record = after.runs.all_changes(before.runs, (id, old_run, new_run) => {
    run = new_run else return true
    run.overrides.all((section, given) => {
      (old_run is some(earlier) and earlier.overrides.get(section) == given)
        or (overrides.has((id, given.id)) and not before.overrides.has((id, given.id)))
    })
  })

  kept_is_on_record = tx.keeps_rule("an override that's in force is on record", is_on_record)
  proved require kept_is_on_record
}
