// The routes for groundwater areas and their allowances.
import error
import json { Json }
import server/http { Request, Response, SignedIn }
import server/verbs { Verbs }
import ./access { Engineer }
import ./api
import ./demand { Need }
import ./state { Allowance, Area, database, State }
import ./units { AllowanceGrams, Id, Name, Winter }

pub fn add_routes(edit router: http.Router<Text>) {
  router.read("GET /areas", list)
  router.read("GET /areas/:id", show)
  router.write("PUT /areas/:id", save)
}

// It's this winter unless the query names another.
data InWinter is http.Query { winter: Winter? }

// `kept_back_g` is what minor roads may not use. It's null unless the winter is under way and has a
// forecast.
data Total {
  id: Text,
  name: Text,
  winter: Winter,
  allowance_g: Int,
  held_g: Int,
  remaining_g: Int,
  kept_back_g: Int?,
}

Total is Json { writes_null = true }

// Returns the totals of the areas that were protected in that winter.
fn totals(state: State, ids: [Text], winter: Winter, this_winter: Winter) -> List<Total> {
  forecast = if winter == this_winter { state.forecasts.get(winter) } else { none }
  needs = forecast.map(it => demand.by_area(state, it))
  ids.filter_map(id => {
    area = try state.areas.get(id)
    Total {
      id,
      name: area.name,
      winter,
      allowance_g: try area.allowance_in(winter),
      held_g: state.held(id, winter),
      remaining_g: state.remaining(id, winter),
      kept_back_g: needs.map(it => (it.get(id) else Need {}).kept_back()),
    }
  })
}

data Totals is Json { areas: List<Total> }

fn list(_: SignedIn<Text>, request: Request, wanted: InWinter) -> Totals {
  this_winter = units.winter_at(Clock.now())
  database.read(request, state => {
    Totals {
      areas: totals(state, state.areas.all().keys(), wanted.winter else this_winter, this_winter),
    }
  })
}

fn show(_: SignedIn<Text>, request: Request, id: Text, wanted: InWinter) -> Total {
  this_winter = units.winter_at(Clock.now())
  database.read(request, state => {
    error.found(totals(state, [id], wanted.winter else this_winter, this_winter).first())
  })
}

data AreaForm is Json { name: Name, allowance_g: AllowanceGrams }

// The allowance applies from this winter on. Earlier winters keep the ones that they had.
fn save(engineer: Engineer, request: Request, id: Str, form: AreaForm) -> Response {
  api.check_id(id)
  database.write(request, engineer.caller, (state, tx) => {
    winter = units.winter_at(tx.now)
    var allowances = List<Allowance>()
    if state.areas.get(id) is some(area) {
      allowances = area.allowances.filter(allowance => allowance.winter != winter)
    }

    allowances.push(Allowance { winter, grams: form.allowance_g })
    state.areas.put(id, Area { name: form.name, allowances })
    http.json_of(200, form)
  })
}
