// Works out how much salt each area's roads need for the expected storms.
//
// A storm calls for one run of every route. Each run that's planned uses up one of its route's
// storms, so what's kept back falls as the winter goes on, without a new forecast.
part demand_proofs

import ./rationing { Budget, Grams }
import ./roads { Leg, Route, Section, Stretch }
import ./state { Forecast, State }

// In grams, at the sections' normal rates.
pub data Need { priority: Grams = 0, minor: Grams = 0, priority_per_storm: Grams = 0 }

// However the forecast runs down, minor roads never get the last storm's worth for the others.
pub fn Need.kept_back(self) -> Grams { max(@priority, @priority_per_storm) }

pub fn Need.budget(self, remaining: Int) -> Budget {
  claim result.kept_back == max(@priority, @priority_per_storm)

  Budget { remaining, priority_need: @priority, minor_need: @minor, kept_back: @kept_back() }
}

// How many times a section is driven.
pub data Drives { per_storm: Int = 0, to_come: Int = 0 }

// `planning` is a route that's about to be run, and so counts even if its storms are used up. An
// area whose roads need nothing is left out.
pub fn by_area(state: State, forecast: Forecast, planning: Str? = none) -> Map<Text, Need> {
  claim every area: Text {
    every field: Field {
      amount(result, area, field) == needed(state, forecast, planning, area, field)
    }
  }

  driven = count_drives(state, forecast, planning)
  var needs = Map<Text, Need>()
  spec var left = state.sections.contents()
  for row in state.sections.all() {
    invariant left == _rest.rows_left()
    invariant every area: Text {
      every field: Field {
        amount(needs, area, field) + needed_on(left, state, forecast, planning, area, field)
          == needed(state, forecast, planning, area, field)
      }
    }

    section = row.value()
    proof take_section(left, row.key(), section, state, forecast, planning)
    spec left = left.without(row.key())
    if driven.get(row.key()) is some(drives) {
      add_section(edit needs, section, drives)
    } else if section.class.has_priority() {
      // Its salt is kept for it, though nobody has put it on a route yet.
      add_section(edit needs, section, Drives { per_storm: 1, to_come: forecast.storms })
    }
  }

  needs
}

// A section that's on no route is left out.
pub fn count_drives(state: State, forecast: Forecast, planning: Str?) -> Map<Text, Drives> {
  claim every id: Text {
    result.has(id) == (drives_per_storm(state.routes.contents(), id) > 0)
      and (result.get(id)?.per_storm else 0) == drives_per_storm(state.routes.contents(), id)
      and (result.get(id)?.to_come else 0)
        == drives_to_come(state.routes.contents(), state, forecast, planning, id)
  }

  var driven = Map<Text, Drives>()
  spec var left = state.routes.contents()
  for row in state.routes.all() {
    invariant left == _rest.rows_left()
    invariant every _, drives in driven { drives.per_storm > 0 }
    invariant every id: Text {
      (driven.get(id)?.per_storm else 0) + drives_per_storm(left, id)
        == drives_per_storm(state.routes.contents(), id)
    }

    invariant every id: Text {
      (driven.get(id)?.to_come else 0) + drives_to_come(left, state, forecast, planning, id)
        == drives_to_come(state.routes.contents(), state, forecast, planning, id)
    }

    route = row.value()
    runs_made = state.runs.count_by(it => it.storms_met, (forecast.id, row.key()))
    runs_to_come = max(forecast.storms - runs_made, if planning == row.key() { 1 } else { 0 })
    proof take_route(left, row.key(), route, state, forecast, planning)
    spec left = left.without(row.key())
    add_route(edit driven, route.legs, runs_to_come)
  }

  driven
}

fn add_route(edit driven: Map<Text, Drives>, legs: [Leg], runs_to_come: Int) {
  claim every id: Text {
    (driven.get(id)?.per_storm else 0)
        == ((old driven).get(id)?.per_storm else 0) + legs_on(legs, id)
      and (driven.get(id)?.to_come else 0)
        == ((old driven).get(id)?.to_come else 0) + legs_on(legs, id) * runs_to_come
      and driven.has(id) == ((old driven).has(id) or legs_on(legs, id) > 0)
  }

  for index, leg in legs {
    invariant every id: Text {
      (driven.get(id)?.per_storm else 0)
          == ((old driven).get(id)?.per_storm else 0) + legs_on(legs[..index], id)
        and (driven.get(id)?.to_come else 0)
          == ((old driven).get(id)?.to_come else 0) + legs_on(legs[..index], id) * runs_to_come
        and driven.has(id) == ((old driven).has(id) or legs_on(legs[..index], id) > 0)
    }

    edit drives = driven.get_or_insert(leg.section, Drives {})
    drives.per_storm += 1
    drives.to_come += runs_to_come
  }
}

fn add_section(edit needs: Map<Text, Need>, section: Section, drives: Drives) {
  claim every area: Text {
    every field: Field {
      amount(needs, area, field)
        == amount(old needs, area, field)
          + grams_per_drive(section, section.stretches, area) * counted(
            section, field, drives.per_storm, drives.to_come,
          )
    }
  }

  for index, stretch in section.stretches {
    invariant every area: Text {
      every field: Field {
        amount(needs, area, field)
          == amount(old needs, area, field)
            + grams_per_drive(section, section.stretches[..index], area) * counted(
              section, field, drives.per_storm, drives.to_come,
            )
      }
    }

    area = stretch.area else continue
    grams = normal_grams(section, stretch)
    edit need = needs.get_or_insert(area, Need {})
    if section.class.has_priority() {
      need.priority += grams * drives.to_come
      need.priority_per_storm += grams * drives.per_storm
    } else {
      need.minor += grams * drives.to_come
    }
  }
}

// Rounding up here means that no run can use more than was set aside for it.
pub fn normal_grams(section: Section, stretch: Stretch) -> Int {
  (stretch.length_m * section.width_m.units * section.rate_g_m2.units).ceil_div(1000)
}
