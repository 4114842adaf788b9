// The routes for groundwater areas and their allowances.
import error
import format
import json { Json }
import server/http { Request, Response, SignedIn }
import server/verbs { Verbs }
import ./access { Engineer }
import ./api { Listed, Paging }
import ./demand
import ./memory
import ./overrides { OverrideView }
import ./state { Allowance, Area, database, State }
import ./units { AllowanceGrams, Amount, Name, Winter }

pub fn add_routes(edit router: http.Router<Text>) {
  router.read("GET /areas", list)
  router.read("GET /areas/:id", show)
  router.read("GET /areas/:id/runs", list_runs)
  router.write("PUT /areas/:id", save)
}

// It's this winter unless the query names another.
data InWinter is http.Query { winter: Winter? }

// `kept_back_g` is what minor roads may not use. It's null unless the winter is under way and has a
// forecast.
data Total {
  id: Text,
  name: Text,
  winter: Winter,
  allowance_g: Int,
  spread_g: Int,
  held_g: Int,
  remaining_g: Int,
  kept_back_g: json.RawJson,
  override_count: Int,
}

Total is Json

// An i128 would otherwise be written in quotes.
fn number_or_null(grams: Amount?) -> json.RawJson {
  json.RawJson.read_json(grams?.text() else "null") else panic("a number is JSON")
}

// Returns the totals of the areas that were protected in that winter, or that one of its runs
// crosses.
fn totals(state: State, ids: [Text], winter: Winter, this_winter: Winter) -> List<Total> {
  forecast = if winter == this_winter { state.forecasts.get(winter) } else { none }
  kept_back = forecast.map(it => demand.kept_back_by_area(state, it, :no_run))
  ids.filter_map(id => {
    area = try state.areas.get(id)
    is_crossed = state.runs.count_by(it => it.spread, (id, winter)) > 0
    if area.allowance_in(winter) is none and not is_crossed { return none }
    Total {
      id,
      name: area.name,
      winter,
      allowance_g: state.allowance(id, winter),
      spread_g: state.spread(id, winter),
      held_g: state.held(id, winter),
      remaining_g: state.remaining(id, winter),
      kept_back_g: number_or_null(kept_back.map(it => it.get(id) else 0)),
      override_count: state.overrides.count_by(it => it.area, (id, winter)),
    }
  })
}

data Totals is Json { areas: List<Total> }

fn list(_: SignedIn<Text>, request: Request, wanted: InWinter) -> Totals {
  this_winter = units.winter_at(Clock.now())
  database.read(request, state => {
    Totals {
      areas: totals(state, state.areas.all().keys(), wanted.winter else this_winter, this_winter),
    }
  })
}

data FullTotal is Json { total: format.Flat<Total>, overrides: Listed<OverrideView> }

fn show(
  _: SignedIn<Text>,
  request: Request,
  id: Text,
  wanted: InWinter,
  paging: Paging,
) -> FullTotal {
  this_winter = units.winter_at(Clock.now())
  winter = wanted.winter else this_winter
  database.read(request, state => {
    total = error.found(totals(state, [id], winter, this_winter).first())
    FullTotal { total: format.Flat(total), overrides: overrides.in_area(state, id, winter, paging) }
  })
}

data Charge is Json {
  run: Text,
  route: Text,
  kind: Text,
  planned_at: Moment,
  spread_g: Int,
  held_g: Int,
}

// These add up to the area's total.
fn list_runs(
  _: SignedIn<Text>,
  request: Request,
  id: Text,
  wanted: InWinter,
  paging: Paging,
) -> Listed<Charge> {
  winter = wanted.winter else units.winter_at(Clock.now())
  database.read(request, state => {
    if not state.areas.has(id) { fail error.not_found() }
    rows = state.runs.all_with_key(it => it.spread, (id, winter))
    Listed(rows.page(paging.from, paging.limit, (run_id, run) => Charge {
      run: run_id,
      route: run.route,
      kind: run.weather.kind,
      planned_at: run.planned.at,
      spread_g: run.spread_above(id),
      held_g: run.held_above(id),
    }))
  })
}

data AreaForm is Json { name: Name, allowance_g: AllowanceGrams }

// An empty winter is refused, or a form with it left blank would replace this winter's allowance.
data FromWinter { winter: Winter? }
FromWinter is http.Query { null_is_none = false }

// The allowance applies from this winter or the next. Earlier winters keep the ones that they had.
fn save(
  engineer: Engineer,
  request: Request,
  id: Str,
  wanted: FromWinter,
  form: AreaForm,
) -> Response {
  api.check_id(id)
  room = memory.room_for_what_can_wait()
  database.write(request, engineer.caller, (state, tx) => {
    this_winter = units.winter_at(tx.now)
    winter = wanted.winter else this_winter
    is_next = winter == this_winter + 1 and state.areas.has(id)
    if winter != this_winter and not is_next {
      fail api.bad_field(
        "winter",
        "must be {this_winter}, or the next for an area that's already protected",
      )
    }

    room.check()
    var area = state.areas.get(id) else Area { name: form.name, allowances: [] }
    allowance = Allowance { winter, grams: form.allowance_g }
    if area.name == form.name and area.allowances.has(allowance) {
      memory.leave_key_unused(edit tx)
    } else {
      area.name = form.name
      area.set_allowance(allowance)
      state.areas.put(id, area)
    }

    http.json_of(200, form)
  })
}
