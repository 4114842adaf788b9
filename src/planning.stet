// Turns a route into a run, given what each area has left.
import error
import ./access { Stamp }
import ./demand { Need }
import ./rationing { Budget }
import ./run { Run, Step }
import ./state { State }
import ./api
import ./units
import ./roads

pub fn plan_run(state: State, route_id: Str, take planned: Stamp) -> Run {
  route = state.routes.get(route_id) else fail api.bad_field("route", "isn't a known route")
  winter = units.winter_at(planned.at)
  forecast = state.forecasts.get(winter)
    else fail error.conflict("Set this winter's forecast first.", "no_forecast")

  sections = route.legs.map(leg => {
    var section = state.sections.get(leg.section) else panic("a route's sections exist")
    if leg.is_reversed { section.stretches.reverse() }
    section
  })

  needs = demand.by_area(state, forecast, planning: route_id)
  var budgets = Map<Text, Budget>()
  for area in roads.areas_crossed(sections) {
    need = needs.get(area) else panic("the needs include this route's")
    budgets[area] = need.budget(state.remaining(area, winter))
  }

  orders = rationing.plan(sections, budgets)
  steps = List.filled_by(orders.size, i => Step { leg: route.legs[i], planned: orders[i] })
  Run { winter, route: route_id, forecast_id: forecast.id, planned, steps }
}
