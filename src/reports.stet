// The routes through which a run's salt is reported and charged.
import error
import json { Json }
import server/http { Request, Response, SignedIn }
import server/verbs { Verbs }
import ./access { Reporter }
import ./api { Listed, Paging }
import ./memory
import ./roads { Stretch }
import ./run { Run, Step }
import ./runs
import ./state { database, Report, State }
import ./tracing { Pass }

pub fn add_routes(edit router: http.Router<Text>) {
  // allow(mass-assignment): a truck sets every field of a pass
  router.write("PUT /runs/:id/report", save)
  router.read("GET /runs/:id/reports", list)
}

data ReportForm is Json { passes: List<Pass> where it.size <= 5000 }

// A report is never refused for the allowance, or because its run was canceled: the salt is already
// on the road. Sending the same one again changes nothing, so a truck can safely retry.
fn save(reporter: Reporter, request: Request, id: Str, form: ReportForm) -> Response {
  // A long report would hold up other writers, so it's traced first. A run's road can only grow at
  // its end, so the answer stays right.
  spread = database.read(request, state => trace_on(error.found(state.runs.get(id)), form.passes))

  // A retry under a used key skips the write, and would get its first 200 even after a correction.
  if not reporter.may_correct() {
    truck = database.members().get(reporter.caller.id) else panic("an account is never removed")
    check_truck(database.state(), id, truck.name, form.passes)
  }

  room = memory.room_for_reports()
  database.write(request, reporter.caller, (state, tx) => {
    report = Report { passes: form.passes, sent: access.stamp(tx) }
    is_new = record(edit state, id, report, spread, reporter.may_correct())
    if is_new { room.check() } else { memory.store_nothing(edit tx) }
    http.json_of(200, error.found(state.runs.read(id, run => runs.view(id, run))))
  })
}

// Saves the report, and charges its run. Returns false for a repeat, which changes nothing.
fn record(
  edit state: State,
  run_id: Text,
  report: Report,
  spread: Map<Text?, Int>,
  may_correct: Bool,
) -> Bool {
  // What's accepted is the report that's charged, and a truck is on record as its sender.
  claim if succeeds {
    latest_report(state, run_id) is some(charged)
      and charged.passes == report.passes
      and (may_correct or charged.sent.by == report.sent.by)
  }

  // A run's first report is accepted, and so are its sender's repeats and all of a supervisor's.
  claim if (old state).runs.row(run_id) is not none {
    earlier = latest_report(old state, run_id) else report
    if may_correct or (earlier.sent.by == report.sent.by and earlier.passes == report.passes) {
      succeeds
    }
  }

  var run = error.found(state.runs.get(run_id))
  if not may_correct { check_truck(state, run_id, report.sent.by, report.passes) }
  if state.last_report(run_id)?.passes == report.passes { return false }

  run.spread = spread
  run.is_reported = true
  state.runs.put(run_id, run)
  state.reports.insert((run_id, state.reports.count_under(run_id)), report)
  true
}

// A truck may send a run's first report, and repeat it for as long as it's the latest.
fn check_truck(state: State, run_id: Str, name: Str, passes: [Pass]) {
  last = state.last_report(run_id) else return
  if last.sent.by != name or last.passes != passes {
    fail error.conflict("This run has a report. A supervisor can correct it.", "already_reported")
  }
}

fn trace_on(run: Run, passes: [Pass]) -> Map<Text?, Int> {
  spec planned_road = road_along(run.steps)
  claim succeeds == passes.all(pass => pass.to_m <= planned_road.sum(stretch => stretch.length_m))

  // In micrograms: the shares add up to all that was spread, and each is what fell on its area.
  claim if succeeds {
    (result.values().sum() * 1_000_000 - tracing.all_salt(passes)).abs() <= 500_000
  }

  claim if succeeds {
    every area: Text? {
      ((result.get(area) else 0) * 1_000_000 - tracing.salt_above(area, planned_road, passes)).abs()
        < 1_000_000
    }
  }

  // The totals count a run only in the areas that it crosses, so a gram anywhere else would be
  // lost.
  claim if succeeds {
    every area: Text {
      if not run.crosses(area) { (result.get(area) else 0) == 0 }
    }
  }

  // A truck that keeps to its instructions is charged no more than was held for it.
  claim if succeeds and not run.is_reported and keeps_to(run, run.steps, passes) {
    every area: Text { (result.get(area) else 0) <= run.grams_held(area) }
  }

  // Nor is one that spreads the brine rates of a plan, at any strengths.
  claim if succeeds and not run.is_reported and spreads_brine(run, run.steps, passes) {
    every area: Text { (result.get(area) else 0) <= run.grams_held(area) }
  }

  prove if spreads_brine(run, run.steps, passes) { keeps_to(run, run.steps, passes) } by {
    brine_keeps_to(run, run.steps, passes)
  }

  prove if keeps_to(run, run.steps, passes) {
    every area: Text {
      tracing.salt_above(area, planned_road, passes) <= run.milligrams_on(run.steps, area) * 1000
    }
  } by {
    prove every area: Text {
      tracing.salt_above(area, planned_road, passes) <= run.milligrams_on(run.steps, area) * 1000
    } by {
      spreads_no_more(run, run.steps, passes, area)
    }
  }

  road = run.road()
  length = tracing.length(road)
  if passes.find_where(pass => pass.to_m > length) is some(index) {
    fail api.bad_field("passes[{index}].to_m", "is past the end of the run, at {length} m")
  }

  tracing.divide(road, passes)
}

data ReportView is Json { sent_by: Text, sent_at: Moment, passes: List<Pass> }

// The newest comes first, and is the one that's charged.
fn list(_: SignedIn<Text>, request: Request, id: Str, paging: Paging) -> Listed<ReportView> {
  database.read(request, state => {
    if not state.runs.has(id) { fail error.not_found() }
    Listed(state.reports.all().under(id).reversed().page(paging.from, paging.limit, (_, report) => {
      ReportView { sent_by: report.sent.by, sent_at: report.sent.at, passes: report.passes }
    }))
  })
}

// ## What the claims mean

// A run's reports are numbered from 0.
spec fn latest_report(state: State, run_id: Text) -> Report? {
  state.reports.row((run_id, state.reports.count_in(:under(run_id)) - 1))
}

spec fn road_along(steps: [Step]) -> [Stretch] {
  steps.flat_map(step => step.planned.section.stretches)
}

// There's one pass for each step, which has no more dry salt to the meter than was ordered if the
// step crosses an area.
spec fn keeps_to(run: Run, steps: [Step], passes: [Pass]) -> Bool {
  (some(step), some(pass)) = (steps.last(), passes.last()) else return steps.size == passes.size
  earlier = steps[..steps.size - 1]
  keeps_to(run, earlier, passes[..passes.size - 1])
    and pass.from_m == road_along(earlier).sum(stretch => stretch.length_m)
    and pass.to_m == road_along(steps).sum(stretch => stretch.length_m)
    and (step.planned.section.stretches.all(stretch => stretch.area is none)
      or tracing.salt_per_meter(pass)
        <= step.planned.section.width_m.units * run.rate_on(step) * 1000)
}

// There's one pass for each step, at its width and its brine rate, and none is overridden.
spec fn spreads_brine(run: Run, steps: [Step], passes: [Pass]) -> Bool {
  (some(step), some(pass)) = (steps.last(), passes.last()) else return steps.size == passes.size
  earlier = steps[..steps.size - 1]
  spreads_brine(run, earlier, passes[..passes.size - 1])
    and pass.from_m == road_along(earlier).sum(stretch => stretch.length_m)
    and pass.to_m == road_along(steps).sum(stretch => stretch.length_m)
    and not run.overrides.has(step.leg.section)
    and pass.width_m == step.planned.section.width_m
    and pass.strength_percent > 0
    and pass.rate_g_m2 == run.brine_rate(step, pass.strength_percent)
}

proof fn brine_keeps_to(run: Run, steps: [Step], passes: [Pass]) {
  require spreads_brine(run, steps, passes)

  claim keeps_to(run, steps, passes)

  if steps.size > 0 and passes.size > 0 {
    brine_keeps_to(run, steps[..steps.size - 1], passes[..passes.size - 1])
  }
}

proof fn spreads_no_more(run: Run, steps: [Step], passes: [Pass], area: Text) {
  require keeps_to(run, steps, passes)

  claim every pass in passes {
    pass.to_m <= road_along(steps).sum(stretch => stretch.length_m)
  }

  claim tracing.salt_above(area, road_along(steps), passes) <= run.milligrams_on(steps, area) * 1000

  if steps.last() is some(step) and passes.last() is some(pass) {
    (earlier, earlier_passes) = (steps[..steps.size - 1], passes[..passes.size - 1])
    section = step.planned.section
    spreads_no_more(run, earlier, earlier_passes, area)
    tracing.last_pass_adds(area, road_along(earlier), section.stretches, earlier_passes, pass)
  }
}
