// The routes for safety overrides, by which a supervisor sets a section's rate on a run.
import error
import json { Json }
import server/http { Request, Response, SignedIn }
import server/verbs { Verbs }
import ./access { Supervisor }
import ./api { Listed, Paging }
import ./rationing { Instruction }
import ./roads { Leg }
import ./run { Overruling, Run, Step }
import ./runs
import ./state { database, Override, OverrideSalt, State }
import ./units { Rate, Reason, Winter }

pub fn add_routes(edit router: http.Router<Text>) {
  router.write("POST /runs/:id/overrides", create)
  router.read("GET /runs/:id/overrides", list)
}

// Without a rate, the section gets its normal one.
data OverrideForm is Json { section: Text, reason: Reason, rate_g_m2: Rate? = none }

// Nothing here may depend on the allowance, the forecast, a quota or the run's status.
fn create(supervisor: Supervisor, request: Request, id: Str, form: OverrideForm) -> Response {
  database.write(request, supervisor.caller, (state, tx) => {
    tx.allow_when_full()
    var run = error.found(state.runs.get(id))
    if run.planned_on(form.section).is_empty() {
      section =
        state.sections.get(form.section) else fail api.bad_field("section", "isn't a known section")
      run.steps.push(Step {
        leg: Leg { section: form.section },
        planned: Instruction { section, rate: 0 },
      })
    }

    planned = run.planned_on(form.section)
    rate = form.rate_g_m2 else planned[0].section.rate_g_m2
    override_id = tx.new_id()
    state.overrides.insert((id, override_id), Override {
      winter: run.winter,
      section: form.section,
      rate,
      reason: form.reason,
      given: access.stamp(tx),
      areas: salt_by_area(planned, rate),
    })

    run.overrides[form.section] = Overruling { id: override_id, rate, reason: form.reason }
    state.runs.put(id, run)
    http.json_of(201, runs.view(id, run))
  })
}

fn salt_by_area(planned: [Instruction], rate: Rate) -> List<OverrideSalt> {
  ordered = planned.map(order => Instruction { section: order.section, rate })
  roads.areas_crossed(planned.map(order => order.section)).map(area => OverrideSalt {
    area,
    planned_g: rationing.grams_ordered(planned, area),
    ordered_g: rationing.grams_ordered(ordered, area),
  })
}

// It's no longer in force if a later one replaced it, or if its run was canceled afterward.
pub data OverrideView is Json {
  run: Text,
  section: Text,
  rate_g_m2: Rate,
  reason: Text,
  given_by: Text,
  given_at: Moment,
  is_in_force: Bool,
  areas: List<OverrideSalt>,
}

fn view(state: State, key: (Text, Text), saved: Override) -> OverrideView {
  (run_id, id) = key
  is_in_force = state.runs.read(run_id, run => run.overrides.get(saved.section)?.id == id)
    else panic("a run is never removed")
  OverrideView {
    run: run_id,
    section: saved.section,
    rate_g_m2: saved.rate,
    reason: saved.reason,
    given_by: saved.given.by,
    given_at: saved.given.at,
    is_in_force,
    areas: saved.areas,
  }
}

fn list(_: SignedIn<Text>, request: Request, id: Str, paging: Paging) -> Listed<OverrideView> {
  database.read(request, state => {
    if not state.runs.has(id) { fail error.not_found() }
    rows = state.overrides.all().under(id)
    Listed(rows.page(paging.from, paging.limit, (key, saved) => view(state, key, saved)))
  })
}

pub fn in_area(state: State, area: Str, winter: Winter, paging: Paging) -> Listed<OverrideView> {
  rows = state.overrides.all_with_key(it => it.area, (area, winter))
  Listed(rows.page(paging.from, paging.limit, (key, saved) => view(state, key, saved)))
}
