// Turns a route into a run, given what each area has left.
part planning_proofs

import error
import ./access { Stamp }
import ./api
import ./demand { NextRun, Road, kept_back, legs_on, needed, priority_roads }
import ./rationing {
  Budget, Instruction, Need, Shortage, fair_rate, is_as_settled, is_fair_cut, ordered_for,
  settled_salt, settled_salt_on,
}
import ./roads { Leg, Route, RunSection, Section }
import ./run { Run, Step }
import ./settling { drive_salt }
import ./state { Forecast, State, kinds_in }
import ./units { RatePercent, Winter }
import ./weather { Kind, full_tenths, section_for_run }

pub fn plan_run(state: State, next: NextRun, take planned: Stamp) -> Run {
  spec this_winter = units.winter_at((old planned).at)
  claim succeeds
    == (state.routes.row(next.route) is not none
      and state.forecasts.row(this_winter) is some(forecast)
      and kinds_in(forecast).any(kind => kind.id == next.kind))

  // Its weather is its kind's, as the forecast has it now.
  claim if succeeds and state.forecasts.row(this_winter) is some(forecast) {
    result.weather.kind == next.kind and any kind in kinds_in(forecast) {
      kind.id == next.kind
        and kind.rate_percent == result.weather.rate_percent
        and kind.roads == result.weather.roads
    }
  }

  // It's a new run of this route, on the map as it is now.
  claim if succeeds {
    result.winter == this_winter
      and result.route == next.route
      and result.forecast_id == state.forecasts.row(this_winter)?.id
      and result.overrides.is_empty()
      and result.spread.is_empty()
      and not result.is_canceled
      and not result.is_reported
  }

  claim if succeeds {
    state.routes.row(next.route) is some(route)
      and result.steps.size == route.legs.size
      and every i, step in result.steps {
        step.leg == route.legs[i]
          and is_as_driven(step.planned.section, state, step.leg, result.weather.rate_percent)
      }
  }

  // It holds no more than an area has left, after all the runs that are out or reported.
  claim if succeeds {
    every area: Text {
      if result.crosses(area) {
        result.grams_held(area) <= max(state.remaining(area, this_winter), 0)
      }
    }
  }

  // Minor roads get none of what's kept back for the hills and main roads.
  claim if succeeds and state.forecasts.row(this_winter) is some(forecast) {
    every area: Text {
      if result.crosses(area) {
        spare = state.remaining(area, this_winter) - kept_back(state, forecast, next, area)
        ordered_for(result.steps.map(step => step.planned), area, false) <= max(spare, 0) * 1000
      }
    }
  }

  // Hills and main roads get the rates that they're settled at, across the whole map.
  claim if succeeds and state.forecasts.row(this_winter) is some(forecast) {
    any found: List<Shortage> {
      settling.follows_rule(
        found,
        priority_roads(state, forecast, :one_run(next)),
        state,
        this_winter,
      )
        and every order in result.steps.map(step => step.planned) {
          if order.section.class is not :minor { is_as_settled(order, found) }
        }
    }
  }

  // A hill or a main road is cut only by an area that's short, once its minor roads have sand. It
  // gets at least what it would if that area cut all of its hills and main roads alike.
  claim if succeeds and state.forecasts.row(this_winter) is some(forecast) {
    every cut in result.steps.map(step => step.planned) {
      if cut.section.class is not :minor and cut.rate != cut.section.full_rate {
        cut.limited_by is some(area)
          and cut.section.crosses(area)
          and state.remaining(area, this_winter)
            < needed(state, forecast, :one_run(next), area, :priority)
          and cut.rate.units >= fair_rate(
            cut.section,
            state.remaining(area, this_winter),
            needed(state, forecast, :one_run(next), area, :priority),
          )
          and every other in result.steps.map(step => step.planned) {
            if other.section.class is :minor and other.section.crosses(area) { other.rate == 0 }
          }
      }
    }
  }

  // A priority run gives a minor road nothing, and blames no area for that.
  claim if succeeds and result.weather.roads is :priority {
    every order in result.steps.map(step => step.planned) {
      if order.section.class is :minor { order.rate == 0 and order.limited_by is none }
    }
  }

  // In any other, a minor road is cut only in step with what an area can't spare.
  claim if succeeds and state.forecasts.row(this_winter) is some(forecast) {
    every cut in result.steps.map(step => step.planned) {
      if result.weather.roads is :all
          and cut.section.class is :minor
          and cut.rate != cut.section.full_rate {
        area = cut.limited_by else ""
        spare = state.remaining(area, this_winter) - kept_back(state, forecast, next, area)
        need = needed(state, forecast, :one_run(next), area, :minor)
        cut.section.crosses(area) and spare < need and is_fair_cut(cut, spare, need)
      }
    }
  }

  route = state.routes.get(next.route) else fail api.bad_field("route", "isn't a known route")
  winter = units.winter_at(planned.at)
  forecast = state.forecasts.get(winter)
    else fail error.conflict("Set this winter's forecast first.", "no_forecast")
  kinds = forecast.all_kinds()
  kind = kinds.first_where(it => it.id == next.kind)
    else fail api.bad_field("kind", "isn't in this winter's forecast")

  sections = sections_along(state, route.legs, kind.rate_percent)
  needs = demand.needs_for(state, forecast, next, kind)
  budgets = budgets_for(sections, state, winter, needs)
  shortages = settling.find_shortages(state, winter, forecast, :one_run(next), needs)

  // The run's settled rates fit in each area, and no area's share has fallen.
  proof run_fits(sections, shortages, state, winter, forecast, next, route, kind)
  proof settling.no_share_is_lowered(
    shortages,
    priority_roads(state, forecast, :one_run(next)),
    state,
    winter,
  )
  proof demand.roads_add_up(state, forecast, :one_run(next))
  prove every area, budget in budgets {
    settling.salt_in(state, winter, area) == max(budget.remaining, 0) * 1000
      and demand.total_need(priority_roads(state, forecast, :one_run(next)), area)
        == budget.need.priority * 1000
  }

  orders = rationing.plan(sections, kind.roads, budgets, shortages)
  steps = List.filled_by(orders.size, i => Step { leg: route.legs[i], planned: orders[i] })
  prove identical(steps.map(step => step.planned), orders)
  run = Run {
    winter,
    route: next.route,
    forecast_id: forecast.id,
    weather: kind.weather(),
    planned,
    steps,
  }

  prove winter == this_winter
  prove every area: Text {
    if run.crosses(area) { budgets.has(area) }
  }

  prove every area: Text { run.milligrams_held(area) == rationing.ordered(orders, area) }
  run
}

fn sections_along(state: State, legs: [Leg], percent: RatePercent) -> List<RunSection> {
  claim result.size == legs.size
    and every i, leg in legs { is_as_driven(result[i], state, leg, percent) }

  legs.map(leg => {
    var section = state.sections.get(leg.section) else panic("a route's sections exist")
    if leg.is_reversed { section.stretches.reverse() }
    section_for_run(section, percent)
  })
}

fn budgets_for(
  sections: [RunSection],
  state: State,
  winter: Winter,
  needs: Map<Text, Need>,
) -> Map<Text, Budget> {
  claim every area: Text {
    result.has(area) == sections.any(section => section.crosses(area))
  }

  claim every area, budget in result {
    budget.remaining == state.remaining(area, winter) and needs.get(area) == budget.need
  }

  var budgets = Map<Text, Budget>()
  for area in roads.areas_crossed(sections) {
    need = needs.get(area) else panic("the needs include this route's")
    budgets[area] = Budget { remaining: state.remaining(area, winter), need }
  }

  budgets
}

// ## What the claims mean

spec fn is_as_driven(section: RunSection, state: State, leg: Leg, percent: RatePercent) -> Bool {
  state.sections.row(leg.section) is some(mapped)
    and section.name == mapped.name
    and section.class == mapped.class
    and section.width_m == mapped.width_m
    and section.full_rate.units == full_tenths(mapped, percent)
    and section.stretches
      == if leg.is_reversed { mapped.stretches.reversed() } else { mapped.stretches }
}
