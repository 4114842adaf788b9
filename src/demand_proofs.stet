// What an area's needs are, in terms of the stored map, forecast and runs, and the lemmas that
// prove that demand.stet works them out.
part of demand

// The fields of a Tally.
pub type Field = priority | minor | priority_per_storm

spec fn amount(tallies: Map<Text, Tally>, area: Str, field: Field) -> Int {
  tally = tallies.get(area) else return 0
  match field {
    :priority => tally.priority
    :minor => tally.minor
    :priority_per_storm => tally.priority_per_storm
  }
}

pub spec fn priority_need(needs: Map<Text, Need>, area: Str) -> Int {
  needs.get(area)?.priority else 0
}

// It's the hills' and main roads' salt for the weather to come, and never less than one storm's. If
// the route has none of its kind left, that weather has at least one run of it on every route.
pub spec fn kept_back(state: State, forecast: Forecast, next: NextRun, area: Str) -> Int {
  is_unforecast = kinds_in(forecast).first_where(it => it.id == next.kind) is some(kind)
    and runs_left(state, forecast, :no_run, next.route, kind) == 0
  if is_unforecast {
    return kept_with(state, forecast, :on_every_route(next.kind), area)
  }

  kept_with(state, forecast, :one_run(next), area)
}

pub spec fn kept_with(state: State, forecast: Forecast, imminent: Imminent, area: Str) -> Int {
  max(
    needed(state, forecast, imminent, area, :priority),
    needed(state, forecast, imminent, area, :priority_per_storm),
  )
}

// The grams that an area's roads need: for each section and kind, what one drive takes, times its
// drives.
pub spec fn needed(
  state: State,
  forecast: Forecast,
  imminent: Imminent,
  area: Str,
  field: Field,
) -> Int {
  needed_on(state.sections.contents(), state, forecast, imminent, area, field)
}

spec fn needed_on(
  sections: SpecMap<Text, Section>,
  state: State,
  forecast: Forecast,
  imminent: Imminent,
  area: Str,
  field: Field,
) -> Int {
  sections.entry_list()
    .sum(entry => needed_by(entry.key, entry.value, state, forecast, imminent, area, field))
}

// A hill or a main road that's on no route counts as driven once in each storm, and a minor road as
// never driven.
spec fn needed_by(
  id: Str,
  section: Section,
  state: State,
  forecast: Forecast,
  imminent: Imminent,
  area: Str,
  field: Field,
) -> Int {
  per_storm = drives_per_storm(state.routes.contents(), id)
  if per_storm == 0 and section.class is :minor { return 0 }
  to_come = drives_of(id, state, forecast, imminent)
  counted(section, section.stretches, area, field, kinds_in(forecast), max(per_storm, 1), to_come)
}

// The grams on these stretches that count toward this field of a need.
spec fn counted(
  section: Section,
  stretches: [Stretch],
  area: Str,
  field: Field,
  kinds: [Kind],
  per_storm: Int,
  to_come: [Int],
) -> Int {
  match (field, section.class) {
    (:priority, :hill | :main) | (:minor, :minor) =>
      need_above(section, stretches, area, kinds, to_come)
    (:priority_per_storm, :hill | :main) => normal_grams(section, stretches, area) * per_storm
    else => 0
  }
}

spec fn normal_grams(section: Section, stretches: [Stretch], area: Str) -> Int {
  stretches.sum(stretch => {
    if stretch.area == area {
      stretch_grams(section, stretch, section.normal_rate.units)
    } else {
      0
    }
  })
}

pub spec fn need_above(
  section: Section,
  stretches: [Stretch],
  area: Str,
  kinds: [Kind],
  drives: [Int],
) -> Int {
  stretches.sum(stretch => {
    if stretch.area == area { stretch_need(section, stretch, kinds, drives) } else { 0 }
  })
}

// `drives` has a number for each kind.
pub spec fn stretch_need(section: Section, stretch: Stretch, kinds: [Kind], drives: [Int]) -> Int {
  last = kinds.last() else return 0
  n = kinds.size - 1
  stretch_need(section, stretch, kinds[..n], drives)
    + stretch_grams(section, stretch, last.tenths_on(section)) * (drives.get(n) else 0)
}

// Each drive along a stretch is rounded up to a gram.
pub spec fn stretch_grams(section: Section, stretch: Stretch, tenths: Int) -> Int {
  (stretch.length_m * section.width_m.units * tenths + 999) / 1000
}

// A section's drives to come, by kind. One that's on no route has each kind's whole count.
pub spec fn drives_of(id: Str, state: State, forecast: Forecast, imminent: Imminent) -> [Int] {
  claim result.size == kinds_in(forecast).size and are_counts(result)

  routes = state.routes.contents()
  if drives_per_storm(routes, id) == 0 { return kinds_in(forecast).map(kind => Int(kind.count)) }
  kinds_in(forecast).map(kind => drives_to_come(routes, state, forecast, imminent, id, kind))
}

pub spec fn legs_on(legs: [Leg], section: Str) -> Int { legs.count(leg => leg.section == section) }

spec fn drives_per_storm(routes: SpecMap<Text, Route>, section: Str) -> Int {
  claim result >= 0

  routes.entry_list().sum(entry => legs_on(entry.value.legs, section))
}

spec fn drives_to_come(
  routes: SpecMap<Text, Route>,
  state: State,
  forecast: Forecast,
  imminent: Imminent,
  section: Str,
  kind: Kind,
) -> Int {
  claim result >= 0

  routes.entry_list().sum(
    entry => legs_on(entry.value.legs, section)
      * runs_left(state, forecast, imminent, entry.key, kind)
  )
}

// A route is run `count` times in each kind, and an imminent run always counts.
pub spec fn runs_left(
  state: State,
  forecast: Forecast,
  imminent: Imminent,
  route: Text,
  kind: Kind,
) -> Int {
  made = state.runs.rows_with(it => it.planned_since, (forecast.id, route, kind.id)).size()
    + runs_among(forecast.includes_runs, state, route, kind.id)
  is_imminent = (imminent is :one_run(next) and next.route == route and next.kind == kind.id)
    or (imminent is :on_every_route(id) and id == kind.id)
  if made < kind.count { kind.count - made } else if is_imminent { 1 } else { 0 }
}

// A canceled run doesn't count.
spec fn runs_among(ids: [Text], state: State, route: Str, kind: Str) -> Int {
  ids.count(id => {
    state.runs.row(id) is some(run)
      and run.route == route
      and run.weather.kind == kind
      and not run.is_canceled
  })
}

// ## The code's running totals

spec fn are_counted(counts: Map<(Text, Text), Int>, state: State, ids: [Text]) -> Bool {
  every key: (Text, Text) {
    (counts.get(key) else 0) == runs_among(ids, state, key.0, key.1)
  }
}

spec fn drives_counted(driven: Map<Text, Drives>, id: Str, k: Int) -> Int {
  drives = driven.get(id) else return 0
  drives.to_come.get(k) else 0
}

spec fn are_added(
  after: Map<Text, Drives>,
  before: Map<Text, Drives>,
  legs: [Leg],
  runs: [Int],
) -> Bool {
  every id: Text {
    after.has(id) == (before.has(id) or legs_on(legs, id) > 0)
      and (after.get(id)?.per_storm else 0)
        == (before.get(id)?.per_storm else 0) + legs_on(legs, id)
      and every k, count in runs {
        drives_counted(after, id, k) == drives_counted(before, id, k) + legs_on(legs, id) * count
      }
  }
}

// ## The hills and main roads, one by one

// `drives` is those still to come of each kind.
pub spec data Road { id: Text, section: Section, kinds: List<Kind>, drives: List<Int> }

pub spec fn are_counts(drives: [Int]) -> Bool {
  every count in drives { count >= 0 }
}

// In milligrams.
pub spec fn Road.need(self, area: Str) -> Int {
  1000 * need_above(@section, @section.stretches, area, @kinds, @drives)
}

pub spec fn total_need(roads: [Road], area: Str) -> Int { roads.sum(road => road.need(area)) }

pub spec fn priority_roads(state: State, forecast: Forecast, imminent: Imminent) -> [Road] {
  opaque

  claim every road in result {
    identical(state.sections.row(road.id), some(road.section))
      and road.section.class.has_priority()
      and identical(road.kinds, kinds_in(forecast))
      and identical(road.drives, drives_of(road.id, state, forecast, imminent))
      and are_counts(road.drives)
  }

  claim every id: Text {
    if state.sections.row(id) is some(section) and section.class.has_priority() {
      result.any(road => road.id == id)
    }
  }

  claim result.all_distinct(road => road.id)

  roads_among(state.sections.contents().entry_list(), state, forecast, imminent)
}

spec fn roads_among(
  entries: [MapEntry<Text, Section>],
  state: State,
  forecast: Forecast,
  imminent: Imminent,
) -> [Road] {
  entries.filter(entry => entry.value.class.has_priority()).map(entry => Road {
    id: entry.key,
    section: entry.value,
    kinds: kinds_in(forecast),
    drives: drives_of(entry.key, state, forecast, imminent),
  })
}

pub proof fn roads_add_up(state: State, forecast: Forecast, imminent: Imminent) {
  claim every area: Text {
    total_need(priority_roads(state, forecast, imminent), area)
      == 1000 * needed(state, forecast, imminent, area, :priority)
  }
}

// The drives to come include those of the run that's being planned, which is of kind `k`.
pub proof fn planned_run_counts(
  state: State,
  forecast: Forecast,
  next: NextRun,
  route: Route,
  k: Int,
) {
  require identical(state.routes.row(next.route), some(route))
  require kinds_in(forecast).get(k)?.id == next.kind

  claim every road in priority_roads(state, forecast, :one_run(next)) {
    (road.drives.get(k) else 0) >= legs_on(route.legs, road.id)
  }

  take_route(state.routes.contents(), next.route, route, state, forecast, :one_run(next))
}

// ## Taking one row out of a sum

proof fn take_route(
  routes: SpecMap<Text, Route>,
  id: Text,
  route: Route,
  state: State,
  forecast: Forecast,
  imminent: Imminent,
) {
  require identical(routes.get(id), some(route))

  claim every section: Text {
    drives_per_storm(routes, section)
      == drives_per_storm(routes.without(id), section) + legs_on(route.legs, section)
  }

  claim every section: Text {
    every kind: Kind {
      drives_to_come(routes, state, forecast, imminent, section, kind)
        == drives_to_come(routes.without(id), state, forecast, imminent, section, kind)
          + legs_on(route.legs, section) * runs_left(state, forecast, imminent, id, kind)
    }
  }
}

proof fn take_section(
  sections: SpecMap<Text, Section>,
  id: Text,
  section: Section,
  state: State,
  forecast: Forecast,
  imminent: Imminent,
) {
  require identical(sections.get(id), some(section))

  claim every area: Text {
    every field: Field {
      needed_on(sections, state, forecast, imminent, area, field)
        == needed_on(sections.without(id), state, forecast, imminent, area, field)
          + needed_by(id, section, state, forecast, imminent, area, field)
    }
  }
}
