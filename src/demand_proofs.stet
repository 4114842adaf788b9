// What an area's needs are, in terms of the stored map, forecast and runs, and the lemmas that
// prove that demand.stet works them out.
part of demand

// The fields of a Need.
pub type Kind = priority | minor | priority_per_storm

pub spec fn amount(needs: Map<Text, Need>, area: Str, kind: Kind) -> Int {
  need = needs.get(area) else return 0
  match kind {
    :priority => need.priority
    :minor => need.minor
    :priority_per_storm => need.priority_per_storm
  }
}

// The grams that an area's roads need: for each section, what one drive takes, times its drives.
pub spec fn needed(state: State, forecast: Forecast, planning: Str?, area: Str, kind: Kind) -> Int {
  needed_on(state.sections.contents(), state, forecast, planning, area, kind)
}

spec fn needed_on(
  sections: SpecMap<Text, Section>,
  state: State,
  forecast: Forecast,
  planning: Str?,
  area: Str,
  kind: Kind,
) -> Int {
  sections.entry_list().sum(entry => {
    grams_per_drive(entry.value, entry.value.stretches, area)
      * drives_of(entry.key, entry.value, state, forecast, planning, kind)
  })
}

// Each stretch is rounded up to a gram.
spec fn grams_per_drive(section: Section, stretches: [Stretch], area: Str) -> Int {
  stretches.sum(stretch => {
    milligrams = stretch.length_m * section.width_m.units * section.rate_g_m2.units
    if stretch.area == area { (milligrams + 999) / 1000 } else { 0 }
  })
}

// A hill or a main road that's on no route counts as driven once in each storm.
spec fn drives_of(
  id: Str,
  section: Section,
  state: State,
  forecast: Forecast,
  planning: Str?,
  kind: Kind,
) -> Int {
  routes = state.routes.contents()
  if drives_per_storm(routes, id) > 0 {
    to_come = drives_to_come(routes, state, forecast, planning, id)
    return counted(section, kind, drives_per_storm(routes, id), to_come)
  }

  if section.class is :minor { 0 } else { counted(section, kind, 1, forecast.storms) }
}

// The drives along a section that count toward this kind of need.
spec fn counted(section: Section, kind: Kind, per_storm: Int, to_come: Int) -> Int {
  match (kind, section.class) {
    (:priority, :hill | :main) | (:minor, :minor) => to_come
    (:priority_per_storm, :hill | :main) => per_storm
    else => 0
  }
}

spec fn legs_on(legs: [Leg], section: Str) -> Int { legs.count(leg => leg.section == section) }

spec fn drives_per_storm(routes: SpecMap<Text, Route>, section: Str) -> Int {
  routes.entry_list().sum(entry => legs_on(entry.value.legs, section))
}

spec fn drives_to_come(
  routes: SpecMap<Text, Route>,
  state: State,
  forecast: Forecast,
  planning: Str?,
  section: Str,
) -> Int {
  routes.entry_list().sum(
    entry => legs_on(entry.value.legs, section) * runs_left(state, forecast, planning, entry.key)
  )
}

// A route is run once in each storm, and the one that's being planned is run at least once more.
spec fn runs_left(state: State, forecast: Forecast, planning: Str?, route: Text) -> Int {
  made = state.runs.rows_with(it => it.storms_met, (forecast.id, route)).size()
  if made < forecast.storms { forecast.storms - made } else if planning == route { 1 } else { 0 }
}

// ## Taking one row out of a sum

proof fn take_route(
  routes: SpecMap<Text, Route>,
  id: Text,
  route: Route,
  state: State,
  forecast: Forecast,
  planning: Str?,
) {
  require identical(routes.get(id), some(route))

  claim every section: Text {
    drives_per_storm(routes, section)
      == drives_per_storm(routes.without(id), section) + legs_on(route.legs, section)
  }

  claim every section: Text {
    drives_to_come(routes, state, forecast, planning, section)
      == drives_to_come(routes.without(id), state, forecast, planning, section)
        + legs_on(route.legs, section) * runs_left(state, forecast, planning, id)
  }
}

proof fn take_section(
  sections: SpecMap<Text, Section>,
  id: Text,
  section: Section,
  state: State,
  forecast: Forecast,
  planning: Str?,
) {
  require identical(sections.get(id), some(section))

  claim every area: Text {
    every kind: Kind {
      needed_on(sections, state, forecast, planning, area, kind)
        == needed_on(sections.without(id), state, forecast, planning, area, kind)
          + grams_per_drive(section, section.stretches, area) * drives_of(
            id, section, state, forecast, planning, kind,
          )
    }
  }
}
