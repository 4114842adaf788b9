// The routes for safety overrides, by which a supervisor sets a section's rate on a run.
import error
import json { Json }
import server/http { Request, Response, SignedIn }
import server/verbs { Verbs }
import ./access { Stamp, Supervisor }
import ./api { Listed, Paging }
import ./rationing { Instruction }
import ./roads { Leg, RunSection }
import ./run { Overruling, Run, Step }
import ./runs
import ./state { database, Override, OverrideSalt, State }
import ./units { Rate, Reason, Winter }
import ./weather { full_rate, section_for_run }

pub fn add_routes(edit router: http.Router<Text>) {
  router.write("POST /runs/:id/overrides", create)
  router.read("GET /runs/:id/overrides", list)
}

// Without a rate, the section gets its full one for the run's weather.
data OverrideForm is Json { section: Text, reason: Reason, rate_g_m2: Rate? = none }

fn create(supervisor: Supervisor, request: Request, id: Str, form: OverrideForm) -> Response {
  database.write(request, supervisor.caller, (state, tx) => {
    tx.allow_when_full()
    override_id = tx.new_id()
    run = give(edit state, id, override_id, form, access.stamp(tx))
    http.json_of(201, runs.view(id, run))
  })
}

// Saves the override, and returns its run as it now is.
fn give(edit state: State, run_id: Text, id: Text, form: OverrideForm, given: Stamp) -> Run {
  // It doesn't depend on the allowance, the forecast, a quota or the run's status.
  claim succeeds
    == ((old state).runs.row(run_id) is some(run)
      and (run.steps.any(step => step.leg.section == form.section)
        or (old state).sections.row(form.section) is not none))

  // It's in force, at the rate that was asked for or else the full one.
  claim if succeeds {
    identical(state.runs.row(run_id), some(result))
      and result.planned_on(form.section).first() is some(drive)
      and result.overrides.get(form.section)
        == Overruling { id, rate: form.rate_g_m2 else drive.section.full_rate, reason: form.reason }
  }

  // The run's other overrides stay in force.
  claim if succeeds and (old state).runs.row(run_id) is some(earlier) {
    every other: Text {
      other == form.section or result.overrides.get(other) == earlier.overrides.get(other)
    }
  }

  // It doesn't bring back the rest of a canceled run.
  claim if succeeds {
    result.is_canceled == (old state).runs.row(run_id)?.is_canceled
  }

  // It adds a drive only if the run has none along its section, and that drive follows the map, in
  // the run's weather.
  claim if succeeds and (old state).runs.row(run_id) is some(earlier) {
    if earlier.steps.any(step => step.leg.section == form.section) {
      result.steps == earlier.steps
    } else {
      result.steps.size == earlier.steps.size + 1
        and result.steps.last() is some(detour)
        and (old state).sections.row(form.section) is some(mapped)
        and detour.planned.section == RunSection {
          name: mapped.name,
          class: mapped.class,
          width_m: mapped.width_m,
          full_rate: full_rate(mapped, earlier.weather.rate_percent),
          stretches: mapped.stretches,
        }
        and detour.planned.rate == 0
    }
  }

  // It's on record with its reason, for its run's winter and each area that its section crosses.
  claim if succeeds {
    state.overrides.row((run_id, id)) is some(saved)
      and saved.reason == form.reason
      and saved.given == given
      and saved.winter == result.winter
      and is_salt_by_area(saved.areas, result.planned_on(form.section), saved.rate)
  }

  var run = error.found(state.runs.get(run_id))
  if run.planned_on(form.section).is_empty() {
    mapped =
      state.sections.get(form.section) else fail api.bad_field("section", "isn't a known section")
    section = section_for_run(mapped, run.weather.rate_percent)
    run.steps.push(Step {
      leg: Leg { section: form.section },
      planned: Instruction { section, rate: 0 },
    })
  }

  planned = run.planned_on(form.section)
  rate = form.rate_g_m2 else planned[0].section.full_rate
  state.overrides.insert((run_id, id), Override {
    winter: run.winter,
    section: form.section,
    rate,
    reason: form.reason,
    given,
    areas: salt_by_area(planned, rate),
  })

  run.overrides[form.section] = Overruling { id, rate, reason: form.reason }
  state.runs.put(run_id, run)
  run
}

fn salt_by_area(planned: [Instruction], rate: Rate) -> List<OverrideSalt> {
  claim is_salt_by_area(result, planned, rate)

  ordered = planned.map(order => Instruction { section: order.section, rate })
  roads.areas_crossed(planned.map(order => order.section)).map(area => OverrideSalt {
    area,
    planned_g: rationing.grams_ordered(planned, area),
    ordered_g: rationing.grams_ordered(ordered, area),
  })
}

// It has each area that these drives cross, with their grams as planned and at this rate.
spec fn is_salt_by_area(salts: [OverrideSalt], planned: [Instruction], rate: Rate) -> Bool {
  is_complete = every area: Text {
    salts.any(salt => salt.area == area) == planned.any(order => order.section.crosses(area))
  }

  is_complete and every salt in salts {
    salt.planned_g == rationing.ordered(planned, salt.area).ceil_div(1000)
      and salt.ordered_g
        == planned.sum(order => rationing.salt_on(order.section, salt.area, rate)).ceil_div(1000)
  }
}

// It's no longer in force if a later one replaced it, or if its run was canceled afterward.
pub data OverrideView is Json {
  run: Text,
  section: Text,
  rate_g_m2: Rate,
  reason: Text,
  given_by: Text,
  given_at: Moment,
  is_in_force: Bool,
  areas: List<OverrideSalt>,
}

fn view(state: State, key: (Text, Text), saved: Override) -> OverrideView {
  (run_id, id) = key
  is_in_force = state.runs.read(run_id, run => run.overrides.get(saved.section)?.id == id)
    else panic("a run is never removed")
  OverrideView {
    run: run_id,
    section: saved.section,
    rate_g_m2: saved.rate,
    reason: saved.reason,
    given_by: saved.given.by,
    given_at: saved.given.at,
    is_in_force,
    areas: saved.areas,
  }
}

fn list(_: SignedIn<Text>, request: Request, id: Str, paging: Paging) -> Listed<OverrideView> {
  database.read(request, state => {
    if not state.runs.has(id) { fail error.not_found() }
    rows = state.overrides.all().under(id)
    Listed(rows.page(paging.from, paging.limit, (key, saved) => view(state, key, saved)))
  })
}

pub fn in_area(state: State, area: Str, winter: Winter, paging: Paging) -> Listed<OverrideView> {
  rows = state.overrides.all_with_key(it => it.area, (area, winter))
  Listed(rows.page(paging.from, paging.limit, (key, saved) => view(state, key, saved)))
}
