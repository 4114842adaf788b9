// The routes through which a run's salt is reported and charged.
import error
import json { Json }
import server/http { Request, Response, SignedIn }
import server/verbs { Verbs }
import ./access { Reporter }
import ./api { Listed, Paging }
import ./charging { trace_on }
import ./memory
import ./runs
import ./state { database, Report, State }
import ./tracing { Pass }

pub fn add_routes(edit router: http.Router<Text>) {
  // allow(mass-assignment): a truck sets every field of a pass
  router.write("PUT /runs/:id/report", save)
  router.read("GET /runs/:id/reports", list)
}

data ReportForm is Json { passes: List<Pass> where it.size <= 5000 }

// A report is never refused for the allowance, or because its run was canceled: the salt is already
// on the road. Sending the same one again changes nothing, so a truck can safely retry.
fn save(reporter: Reporter, request: Request, id: Str, form: ReportForm) -> Response {
  // A long report would hold up other writers, so it's traced first. A run's road can only grow at
  // its end, so the answer stays right.
  spread = database.read(request, state => trace_on(error.found(state.runs.get(id)), form.passes))

  // A retry under a used key skips the write, and would get its first 200 even after a correction.
  if not reporter.may_correct() {
    truck = database.members().get(reporter.caller.id) else panic("an account is never removed")
    check_truck(database.state(), id, truck.name, form.passes)
  }

  room = memory.room_for_reports()
  database.write(request, reporter.caller, (state, tx) => {
    report = Report { passes: form.passes, sent: access.stamp(tx) }
    is_new = record(edit state, id, report, spread, reporter.may_correct())
    if is_new { room.check() } else { memory.leave_key_unused(edit tx) }
    http.json_of(200, error.found(state.runs.read(id, run => runs.view(id, run))))
  })
}

// Saves the report, and charges its run. Returns false for a repeat, which changes nothing.
fn record(
  edit state: State,
  run_id: Text,
  report: Report,
  spread: Map<Text?, Int>,
  may_correct: Bool,
) -> Bool {
  // What's accepted is the report that's charged, and a truck is on record as its sender.
  claim if succeeds {
    latest_report(state, run_id) is some(charged)
      and charged.passes == report.passes
      and (may_correct or charged.sent.by == report.sent.by)
  }

  // A run's first report is accepted, and so are its sender's repeats and all of a supervisor's.
  claim if (old state).runs.row(run_id) is not none {
    earlier = latest_report(old state, run_id) else report
    if may_correct or (earlier.sent.by == report.sent.by and earlier.passes == report.passes) {
      succeeds
    }
  }

  var run = error.found(state.runs.get(run_id))
  if not may_correct { check_truck(state, run_id, report.sent.by, report.passes) }
  if state.last_report(run_id)?.passes == report.passes { return false }

  run.spread = spread
  run.is_reported = true
  state.runs.put(run_id, run)
  state.reports.insert((run_id, state.reports.count_under(run_id)), report)
  true
}

// A truck may send a run's first report, and repeat it for as long as it's the latest.
fn check_truck(state: State, run_id: Str, name: Str, passes: [Pass]) {
  last = state.last_report(run_id) else return
  if last.sent.by != name or last.passes != passes {
    fail error.conflict("This run has a report. A supervisor can correct it.", "already_reported")
  }
}

data ReportView is Json { sent_by: Text, sent_at: Moment, passes: List<Pass> }

// The newest comes first, and is the one that's charged.
fn list(_: SignedIn<Text>, request: Request, id: Str, paging: Paging) -> Listed<ReportView> {
  database.read(request, state => {
    if not state.runs.has(id) { fail error.not_found() }
    Listed(state.reports.all().under(id).reversed().page(paging.from, paging.limit, (_, report) => {
      ReportView { sent_by: report.sent.by, sent_at: report.sent.at, passes: report.passes }
    }))
  })
}

// ## What the claims mean

// A run's reports are numbered from 0.
spec fn latest_report(state: State, run_id: Text) -> Report? {
  state.reports.row((run_id, state.reports.count_in(:under(run_id)) - 1))
}
