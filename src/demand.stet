// Works out how much salt each area's roads need for the expected weather.
//
// Each kind calls for `count` runs of every route. Each run that's planned uses up one of its
// route's and kind's, so what's kept back falls as the winter goes on, without a new forecast. A
// run from before the forecast uses one up only if the forecast includes it.
part demand_proofs

import ./rationing { Need }
import ./roads { Leg, Route, Section, Stretch }
import ./state { Forecast, State, kinds_in }
import ./units { Amount, Rate }
import ./weather { Kind }

// The sums for one area, in grams, with each drive at its kind's full rate.
data Tally { priority: Amount = 0, minor: Amount = 0, priority_per_storm: Amount = 0 }

// How many times a section is driven. `to_come` has a number for each of the forecast's
// `all_kinds`.
pub data Drives { per_storm: Int, to_come: List<Int> }

// A hill's or a main road's salt is kept for it, even if nobody has put it on a route yet.
pub fn Drives.on_no_route(kinds: [Kind]) -> Drives {
  Drives { per_storm: 1, to_come: kinds.map(kind => Int(kind.count)) }
}

pub data NextRun { route: Text, kind: Text }

// The runs that are about to be made, and so count even if their route has used up their kind.
pub type Imminent = no_run | one_run(NextRun) | on_every_route(kind: Text)

fn Imminent.includes(self, route: Str, kind: Str) -> Bool {
  match self {
    :no_run => false
    :one_run(next) => next.route == route and next.kind == kind
    :on_every_route(id) => id == kind
  }
}

// Returns the needs that a run is planned from. An area whose roads need nothing may be left out.
pub fn needs_for(state: State, forecast: Forecast, next: NextRun, kind: Kind) -> Map<Text, Need> {
  proved require identical(kinds_in(forecast).first_where(it => it.id == next.kind), some(kind))

  claim every area: Text {
    priority_need(result, area) == needed(state, forecast, :one_run(next), area, :priority)
  }

  claim every area, need in result {
    need.minor == needed(state, forecast, :one_run(next), area, :minor)
      and need.kept_back == kept_back(state, forecast, next, area)
  }

  tallies = tally_by_area(state, forecast, :one_run(next))

  // Weather that the forecast doesn't count for this route is likely to reach the others too.
  kept = if has_none_left(state, forecast, next.route, kind) {
    kept_back_by_area(state, forecast, :on_every_route(next.kind))
  } else {
    kept_back_in(tallies)
  }

  var needs = Map<Text, Need>()
  for area, tally in tallies {
    needs[area] = Need { priority: tally.priority, minor: tally.minor, kept_back: kept[area] }
  }

  needs
}

// Returns the grams that minor roads may not use. An area that keeps none may be left out.
pub fn kept_back_by_area(
  state: State,
  forecast: Forecast,
  imminent: Imminent,
) -> Map<Text, Amount> {
  claim every area: Text {
    (result.get(area) else 0) == kept_with(state, forecast, imminent, area)
  }

  kept_back_in(tally_by_area(state, forecast, imminent))
}

// However the forecast runs down, minor roads never get the last storm's worth for the others.
fn kept_back_in(tallies: Map<Text, Tally>) -> Map<Text, Amount> {
  claim every area: Text {
    (result.get(area) else 0)
      == max(amount(tallies, area, :priority), amount(tallies, area, :priority_per_storm))
  }

  var kept = Map<Text, Amount>()
  for area, tally in tallies { kept[area] = max(tally.priority, tally.priority_per_storm) }
  kept
}

fn tally_by_area(state: State, forecast: Forecast, imminent: Imminent) -> Map<Text, Tally> {
  claim every area: Text {
    every field: Field {
      amount(result, area, field) == needed(state, forecast, imminent, area, field)
    }
  }

  kinds = forecast.all_kinds()
  driven = count_drives(state, forecast, imminent)
  var tallies = Map<Text, Tally>()
  spec var left = state.sections.contents()
  for row in state.sections.all() {
    invariant left == _rest.rows_left()
    invariant every area: Text {
      every field: Field {
        amount(tallies, area, field) + needed_on(left, state, forecast, imminent, area, field)
          == needed(state, forecast, imminent, area, field)
      }
    }

    section = row.value()
    proof take_section(left, row.key(), section, state, forecast, imminent)
    spec left = left.without(row.key())
    if driven.get(row.key()) is some(drives) {
      add_section(edit tallies, section, kinds, drives)
    } else if section.class.has_priority() {
      add_section(edit tallies, section, kinds, Drives.on_no_route(kinds))
    }
  }

  tallies
}

// A section that's on no route is left out.
pub fn count_drives(state: State, forecast: Forecast, imminent: Imminent) -> Map<Text, Drives> {
  claim every id: Text {
    result.has(id) == (drives_per_storm(state.routes.contents(), id) > 0)
  }

  claim every id, drives in result {
    drives.per_storm == drives_per_storm(state.routes.contents(), id)
      and identical(drives.to_come, drives_of(id, state, forecast, imminent))
  }

  kinds = forecast.all_kinds()
  included = count_included(state, forecast)
  var driven = Map<Text, Drives>()
  spec var left = state.routes.contents()
  for row in state.routes.all() {
    invariant left == _rest.rows_left()
    invariant every _, drives in driven {
      drives.per_storm > 0 and drives.to_come.size == kinds.size
    }

    invariant every id: Text {
      (driven.get(id)?.per_storm else 0) + drives_per_storm(left, id)
        == drives_per_storm(state.routes.contents(), id)
    }

    invariant every id: Text {
      every k, kind in kinds {
        drives_counted(driven, id, k) + drives_to_come(left, state, forecast, imminent, id, kind)
          == drives_to_come(state.routes.contents(), state, forecast, imminent, id, kind)
      }
    }

    route = row.value()
    runs = kinds.map(kind => runs_to_come(state, forecast, included, imminent, row.key(), kind))
    proof take_route(left, row.key(), route, state, forecast, imminent)
    spec left = left.without(row.key())
    add_route(edit driven, route.legs, runs)
  }

  driven
}

fn has_none_left(state: State, forecast: Forecast, route: Text, kind: Kind) -> Bool {
  claim result == (runs_left(state, forecast, :no_run, route, kind) == 0)

  runs_to_come(state, forecast, count_included(state, forecast), :no_run, route, kind) == 0
}

// Counts the forecast's included runs that aren't canceled, by route and kind.
fn count_included(state: State, forecast: Forecast) -> Map<(Text, Text), Int> {
  claim are_counted(result, state, forecast.includes_runs)

  var counts = Map<(Text, Text), Int>()
  for index, id in forecast.includes_runs {
    invariant are_counted(counts, state, forecast.includes_runs[..index])

    (key, is_canceled) = state.runs.read(
      id,
      run => ((copy run.route, copy run.weather.kind), run.is_canceled),
    ) else panic("a run is never removed")
    if not is_canceled { counts.increment(key) }
  }

  counts
}

fn runs_to_come(
  state: State,
  forecast: Forecast,
  included: Map<(Text, Text), Int>,
  imminent: Imminent,
  route: Text,
  kind: Kind,
) -> Int {
  proved require are_counted(included, state, forecast.includes_runs)

  claim result == runs_left(state, forecast, imminent, route, kind)

  planned_since = state.runs.count_by(it => it.planned_since, (forecast.id, route, kind.id))
  planned_before = included.get((route, kind.id)) else 0
  at_least = if imminent.includes(route, kind.id) { 1 } else { 0 }
  max(kind.count - planned_since - planned_before, at_least)
}

// `runs` has the route's runs to come of each kind.
fn add_route(edit driven: Map<Text, Drives>, legs: [Leg], runs: [Int]) {
  proved require every _, drives in driven { drives.to_come.size == runs.size }

  claim every _, drives in driven { drives.to_come.size == runs.size }
  claim are_added(driven, old driven, legs, runs)

  for index, leg in legs {
    invariant every _, drives in driven { drives.to_come.size == runs.size }
    invariant are_added(driven, old driven, legs[..index], runs)

    edit drives = driven.get_or_insert_by(leg.section, () => Drives {
      per_storm: 0,
      to_come: List.filled(runs.size, 0),
    })

    drives.add_leg(runs)
  }
}

fn Drives.add_leg(edit self, runs: [Int]) {
  require @to_come.size == runs.size

  claim @per_storm == old @per_storm + 1 and @to_come.size == runs.size
  claim every k, count in runs { @to_come[k] == (old @to_come)[k] + count }

  @per_storm += 1
  for k, count in runs { @to_come[k] += count }
}

fn add_section(edit tallies: Map<Text, Tally>, section: Section, kinds: [Kind], drives: Drives) {
  claim every area: Text {
    every field: Field {
      amount(tallies, area, field)
        == amount(old tallies, area, field) + counted(
          section, section.stretches, area, field, kinds, drives.per_storm, drives.to_come,
        )
    }
  }

  for index, stretch in section.stretches {
    invariant every area: Text {
      every field: Field {
        amount(tallies, area, field)
          == amount(old tallies, area, field) + counted(
            section,
            section.stretches[..index],
            area,
            field,
            kinds,
            drives.per_storm,
            drives.to_come,
          )
      }
    }

    area = stretch.area else continue
    grams = grams_to_come(section, stretch, kinds, drives.to_come)
    edit tally = tallies.get_or_insert(area, Tally {})
    if section.class.has_priority() {
      tally.priority += grams
      tally.priority_per_storm += grams_at(section, stretch, section.normal_rate) * drives.per_storm
    } else {
      tally.minor += grams
    }
  }
}

// `drives` has a number for each kind.
pub fn grams_to_come(section: Section, stretch: Stretch, kinds: [Kind], drives: [Int]) -> i128 {
  claim result == stretch_need(section, stretch, kinds, drives)

  var grams = i128(0)
  for k, kind in kinds {
    grams += i128(grams_at(section, stretch, kind.rate_on(section))) * drives[k]
  }

  grams
}

// Rounding up here means that no run can use more than was set aside for it.
fn grams_at(section: Section, stretch: Stretch, rate: Rate) -> Int {
  claim result == stretch_grams(section, stretch, rate.units)

  (stretch.length_m * section.width_m.units * rate.units).ceil_div(1000)
}
