// The routes that plan, show and cancel runs.
import error
import format
import json { Json }
import server/http { Request, Response, SignedIn }
import server/verbs { Verbs }
import ./access { Supervisor }
import ./api { Listed, Paging }
import ./demand { NextRun }
import ./memory
import ./planning
import ./rationing { Action }
import ./roads { Class }
import ./run { Run, Status }
import ./state { database }
import ./units { BrineStrength, Rate, Tenths, Width, Winter }
import ./tracing
import ./weather { storm }

pub fn add_routes(edit router: http.Router<Text>) {
  router.write("POST /runs", plan)
  router.read("GET /runs", list)
  router.read("GET /runs/:id", show)
  router.write("POST /runs/:id/cancel", cancel)
}

// A run shows a reason for each drive, so it has only the start of a long one.
const excerpt_bytes = 500
pub type Excerpt = Text where it.size <= excerpt_bytes

fn excerpt_of(reason: Str) -> Excerpt {
  if reason.size <= excerpt_bytes { return reason }
  reason.first_bytes(excerpt_bytes - "…".size) + "…"
}

expect excerpt_of("ä".repeat(250)) == "ä".repeat(250)
expect excerpt_of("ä".repeat(251)) == "ä".repeat(248) + "…"

pub data InstructionView is Json {
  section: Text,
  name: Text,
  class: Class,
  from_m: Int,
  to_m: Int,
  action: Action,
  width_m: Width,
  rate_g_m2: Rate,
  brine_g_m2: Tenths?,
  limited_by: Text?,
  override_reason: Excerpt?,
}

pub data AreaShare is Json { area: Text, held_g: Int, spread_g: Int }

// `spread_g` is the sum of the areas' and `outside_areas_g`.
pub data RunView is Json {
  id: Text,
  route: Text,
  kind: Text,
  winter: Winter,
  status: Status,
  planned_by: Text,
  planned_at: Moment,
  strength_percent: BrineStrength?,
  instructions: List<InstructionView>,
  areas: List<AreaShare>,
  outside_areas_g: Int,
  spread_g: Int,
}

// With a strength, it has the rates for that brine too.
pub fn view(id: Str, run: Run, strength: BrineStrength? = none) -> RunView {
  claim result.strength_percent == strength and result.instructions.size == run.steps.size
  claim every i, told in result.instructions {
    told.action == run.action(run.steps[i])
      and told.rate_g_m2.units == run.rate_on(run.steps[i])
      and told.brine_g_m2 == strength.map(percent => run.brine_rate(run.steps[i], percent))
  }

  var instructions = List<InstructionView>(), from_m = 0
  for step in run.steps {
    order = run.order(step)
    to_m = from_m + tracing.length(order.section.stretches)
    instructions.push(InstructionView {
      section: step.leg.section,
      name: order.section.name,
      class: order.section.class,
      from_m,
      to_m,
      action: run.action(step),
      width_m: order.section.width_m,
      rate_g_m2: order.rate,
      brine_g_m2: strength.map(percent => run.brine_rate(step, percent)),
      limited_by: order.limited_by,
      override_reason: run.overrides.get(step.leg.section).map(given => excerpt_of(given.reason)),
    })

    from_m = to_m
  }

  RunView {
    id,
    route: run.route,
    kind: run.weather.kind,
    winter: run.winter,
    status: run.status(),
    planned_by: run.planned.by,
    planned_at: run.planned.at,
    strength_percent: strength,
    instructions,
    areas: run.held()
      .map((area, held_g) => AreaShare { area, held_g, spread_g: run.spread_above(area) }),
    outside_areas_g: run.spread_above(none),
    spread_g: run.spread.values().sum(),
  }
}

data RunForm is Json { route: Text, kind: Text = storm.kind }

// Planning and saving are one change, so two runs can't be given the same salt.
fn plan(supervisor: Supervisor, request: Request, form: RunForm) -> Response {
  room = memory.room_for_what_can_wait()
  database.write(request, supervisor.caller, (state, tx) => {
    room.check()
    id = tx.new_id()
    next = NextRun { route: form.route, kind: form.kind }
    run = planning.plan_run(state, next, access.stamp(tx))
    state.runs.insert(id, run)
    http.json_of(201, view(id, run))
  })
}

data RunFilter is http.Query { status: Status?, paging: format.Flat<Paging> }
data RunSummary is Json { id: Text, route: Text, kind: Text, status: Status, planned_at: Moment }

fn summarize(id: Str, run: Run) -> RunSummary {
  RunSummary {
    id,
    route: run.route,
    kind: run.weather.kind,
    status: run.status(),
    planned_at: run.planned.at,
  }
}

// The newest comes first.
fn list(_: SignedIn<Text>, request: Request, wanted: RunFilter) -> Listed<RunSummary> {
  paging = wanted.paging.value
  database.read(request, state => {
    status = wanted.status else return Listed(
      state.runs.all().reversed().page(paging.from, paging.limit, (id, run) => summarize(id, run))
    )
    rows = state.runs.all_with_key(it => it.status, status.name)
    Listed(rows.reversed().page(paging.from, paging.limit, (id, run) => summarize(id, run)))
  })
}

// An empty strength is refused, or a driver who left it blank would get only the dry rates.
data Tank { strength_percent: BrineStrength? }
Tank is http.Query { null_is_none = false }

fn show(_: SignedIn<Text>, request: Request, id: Str, tank: Tank) -> RunView {
  database.read(request, state => view(id, error.found(state.runs.get(id)), tank.strength_percent))
}

fn cancel(supervisor: Supervisor, request: Request, id: Str) -> Response {
  database.write(request, supervisor.caller, (state, tx) => {
    var run = error.found(state.runs.get(id))
    if run.is_reported {
      fail error.conflict("This run has been made.", "already_reported")
    }

    if run.status() is :canceled {
      memory.leave_key_unused(edit tx)
    } else {
      run.is_canceled = true
      run.overrides.clear()
      state.runs.put(id, run)
    }

    http.json_of(200, view(id, run))
  })
}
