// What an area's needs are, in terms of the stored map, forecast and runs, and the lemmas that
// prove that demand.stet works them out.
part of demand

// The fields of a Need.
pub type Field = priority | minor | priority_per_storm

pub spec fn amount(needs: Map<Text, Need>, area: Str, field: Field) -> Int {
  need = needs.get(area) else return 0
  match field {
    :priority => need.priority
    :minor => need.minor
    :priority_per_storm => need.priority_per_storm
  }
}

// The grams that an area's roads need: for each section, what one drive takes, times its drives.
pub spec fn needed(
  state: State,
  forecast: Forecast,
  planning: Str?,
  area: Str,
  field: Field,
) -> Int {
  needed_on(state.sections.contents(), state, forecast, planning, area, field)
}

spec fn needed_on(
  sections: SpecMap<Text, Section>,
  state: State,
  forecast: Forecast,
  planning: Str?,
  area: Str,
  field: Field,
) -> Int {
  sections.entry_list().sum(entry => {
    grams_per_drive(entry.value, entry.value.stretches, area)
      * drives_of(entry.key, entry.value, state, forecast, planning, field)
  })
}

// Each stretch is rounded up to a gram.
pub spec fn grams_per_drive(section: Section, stretches: [Stretch], area: Str) -> Int {
  stretches.sum(stretch => {
    milligrams = stretch.length_m * section.width_m.units * section.rate_g_m2.units
    if stretch.area == area { (milligrams + 999) / 1000 } else { 0 }
  })
}

// A hill or a main road that's on no route counts as driven once in each storm.
spec fn drives_of(
  id: Str,
  section: Section,
  state: State,
  forecast: Forecast,
  planning: Str?,
  field: Field,
) -> Int {
  routes = state.routes.contents()
  if drives_per_storm(routes, id) > 0 {
    to_come = drives_to_come(routes, state, forecast, planning, id)
    return counted(section, field, drives_per_storm(routes, id), to_come)
  }

  if section.class is :minor { 0 } else { counted(section, field, 1, forecast.storms) }
}

// The drives along a section that count toward this field of a need.
spec fn counted(section: Section, field: Field, per_storm: Int, to_come: Int) -> Int {
  match (field, section.class) {
    (:priority, :hill | :main) | (:minor, :minor) => to_come
    (:priority_per_storm, :hill | :main) => per_storm
    else => 0
  }
}

pub spec fn legs_on(legs: [Leg], section: Str) -> Int { legs.count(leg => leg.section == section) }

spec fn drives_per_storm(routes: SpecMap<Text, Route>, section: Str) -> Int {
  claim result >= 0

  routes.entry_list().sum(entry => legs_on(entry.value.legs, section))
}

spec fn drives_to_come(
  routes: SpecMap<Text, Route>,
  state: State,
  forecast: Forecast,
  planning: Str?,
  section: Str,
) -> Int {
  claim result >= 0

  routes.entry_list().sum(
    entry => legs_on(entry.value.legs, section) * runs_left(state, forecast, planning, entry.key)
  )
}

// A route is run once in each storm, and the one that's being planned is run at least once more.
spec fn runs_left(state: State, forecast: Forecast, planning: Str?, route: Text) -> Int {
  made = state.runs.rows_with(it => it.storms_met, (forecast.id, route)).size()
  if made < forecast.storms { forecast.storms - made } else if planning == route { 1 } else { 0 }
}

// ## The hills and main roads, one by one

// `drives` is those still to come.
pub spec data Road { id: Text, section: Section, drives: Int }

// In milligrams.
pub spec fn Road.need(self, area: Str) -> Int {
  1000 * (grams_per_drive(@section, @section.stretches, area) * @drives)
}

pub spec fn total_need(roads: [Road], area: Str) -> Int { roads.sum(road => road.need(area)) }

pub spec fn priority_roads(state: State, forecast: Forecast, planning: Str?) -> [Road] {
  opaque

  claim every road in result {
    identical(state.sections.row(road.id), some(road.section))
      and road.section.class.has_priority()
      and road.drives == drives_of(road.id, road.section, state, forecast, planning, :priority)
      and road.drives >= 0
  }

  claim every id: Text {
    if state.sections.row(id) is some(section) and section.class.has_priority() {
      result.any(road => road.id == id)
    }
  }

  claim result.all_distinct(road => road.id)

  roads_among(state.sections.contents().entry_list(), state, forecast, planning)
}

spec fn roads_among(
  entries: [MapEntry<Text, Section>],
  state: State,
  forecast: Forecast,
  planning: Str?,
) -> [Road] {
  entries.filter(entry => entry.value.class.has_priority()).map(entry => Road {
    id: entry.key,
    section: entry.value,
    drives: drives_of(entry.key, entry.value, state, forecast, planning, :priority),
  })
}

pub proof fn roads_add_up(state: State, forecast: Forecast, planning: Str?) {
  claim every area: Text {
    total_need(priority_roads(state, forecast, planning), area)
      == 1000 * needed(state, forecast, planning, area, :priority)
  } by {
    entries_add_up(state.sections.contents().entry_list(), state, forecast, planning, area)
  }
}

proof fn entries_add_up(
  entries: [MapEntry<Text, Section>],
  state: State,
  forecast: Forecast,
  planning: Str?,
  area: Str,
) {
  claim total_need(roads_among(entries, state, forecast, planning), area)
    == 1000 * entries.sum(entry => {
      grams_per_drive(entry.value, entry.value.stretches, area)
        * drives_of(entry.key, entry.value, state, forecast, planning, :priority)
    })

  if entries.size > 0 {
    entries_add_up(entries[..entries.size - 1], state, forecast, planning, area)
  }
}

pub proof fn need_covers_normal_rate(road: Road, area: Str) {
  require road.drives >= 0

  claim road.drives * rationing.salt_on(road.section, area, road.section.rate_g_m2)
    <= road.need(area)

  grams_cover_stretches(road.section, road.section.stretches, area)
}

proof fn grams_cover_stretches(section: Section, stretches: [Stretch], area: Str) {
  claim stretches.sum(stretch => if stretch.area == area { stretch.length_m } else { 0 })
      * section.width_m.units * section.rate_g_m2.units
    <= 1000 * grams_per_drive(section, stretches, area)

  if stretches.size > 0 {
    grams_cover_stretches(section, stretches[..stretches.size - 1], area)
  }
}

// The drives to come include those of the run that's being planned.
pub proof fn planned_run_counts(state: State, forecast: Forecast, id: Text, route: Route) {
  require identical(state.routes.row(id), some(route))

  claim every road in priority_roads(state, forecast, id) {
    road.drives >= legs_on(route.legs, road.id)
  }

  take_route(state.routes.contents(), id, route, state, forecast, id)
}

// ## Taking one row out of a sum

proof fn take_route(
  routes: SpecMap<Text, Route>,
  id: Text,
  route: Route,
  state: State,
  forecast: Forecast,
  planning: Str?,
) {
  require identical(routes.get(id), some(route))

  claim every section: Text {
    drives_per_storm(routes, section)
      == drives_per_storm(routes.without(id), section) + legs_on(route.legs, section)
  }

  claim every section: Text {
    drives_to_come(routes, state, forecast, planning, section)
      == drives_to_come(routes.without(id), state, forecast, planning, section)
        + legs_on(route.legs, section) * runs_left(state, forecast, planning, id)
  }
}

proof fn take_section(
  sections: SpecMap<Text, Section>,
  id: Text,
  section: Section,
  state: State,
  forecast: Forecast,
  planning: Str?,
) {
  require identical(sections.get(id), some(section))

  claim every area: Text {
    every field: Field {
      needed_on(sections, state, forecast, planning, area, field)
        == needed_on(sections.without(id), state, forecast, planning, area, field)
          + grams_per_drive(section, section.stretches, area) * drives_of(
            id, section, state, forecast, planning, field,
          )
    }
  }
}
