// The routes for the weather that's still expected this winter.
import error
import json { Json }
import server/http { Request, Response, SignedIn }
import server/verbs { Verbs }
import ./access { Supervisor }
import ./api
import ./memory
import ./state { database, Forecast, IncludedRuns }
import ./units { Count, Winter }
import ./weather { Kind, OtherKinds }

pub fn add_routes(edit router: http.Router<Text>) {
  router.read("GET /forecast", show)
  router.write("PUT /forecast", save)
}

data ForecastView is Json {
  winter: Winter,
  storms: Int,
  kinds: List<Kind>,
  set_by: Text,
  set_at: Moment,
}

fn view(winter: Winter, forecast: Forecast) -> ForecastView {
  ForecastView {
    winter,
    storms: forecast.storms,
    kinds: forecast.kinds,
    set_by: forecast.set.by,
    set_at: forecast.set.at,
  }
}

fn show(_: SignedIn<Text>, request: Request) -> ForecastView {
  winter = units.winter_at(Clock.now())
  database.read(request, state => view(winter, error.found(state.forecasts.get(winter))))
}

data ForecastForm is Json {
  storms: Count,
  kinds: OtherKinds = [],
  includes_runs: IncludedRuns = [],
}

fn save(supervisor: Supervisor, request: Request, form: ForecastForm) -> Response {
  room = memory.room_for_what_can_wait()
  database.write(request, supervisor.caller, (state, tx) => {
    winter = units.winter_at(tx.now)
    for index, id in form.includes_runs {
      if state.runs.read(id, run => run.winter) != winter {
        fail api.bad_field("includes_runs[{index}]", "isn't one of this winter's runs")
      }
    }

    room.check()
    forecast = Forecast {
      id: tx.new_id(),
      storms: form.storms,
      kinds: form.kinds,
      includes_runs: form.includes_runs,
      set: access.stamp(tx),
    }

    state.forecasts.put(winter, forecast)
    http.json_of(200, view(winter, forecast))
  })
}
