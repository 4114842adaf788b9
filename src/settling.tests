// Plans runs on generated maps whose hills and main roads cross several areas.
import random { Rng }
import ./access { Stamp }
import ./demand { NextRun }
import ./plain_settling { PlainRoad, full_rate }
import ./planning { plan_run }
import ./roads { Class, Leg, Route, Section, Stretch }
import ./run { Step }
import ./state { Allowance, Area, Forecast, State }
import ./units { Hundredths, Tenths }

const stamp = Stamp { by: "ann", at: Moment.from_seconds(1_800_000_000) }
const this_winter = 2026

// In ASCII, a capital comes first, and "a10" comes before "a9".
const area_ids: List<Text> = ["a9", "a10", "Z", "a", "b"]
const route_ids: List<Text> = ["r0", "r1", "r2"]
const section_count = 8

// Round numbers make shares tie, and the others need rounding.
fn draw_section(edit rng: Rng, is_round: Bool) -> Section {
  Section {
    name: "Road",
    class: Class.all[rng.below(3)],
    width_m: Hundredths.units(if is_round { 500 } else { 1 + rng.below(600) }),
    normal_rate: Tenths.units(if is_round { 200 } else { 1 + rng.below(400) }),
    stretches: List.filled_by(1 + rng.below(4), _ => Stretch {
      length_m: if is_round { 100 } else { 1 + rng.below(9) },
      area: area_ids.get(rng.below(area_ids.size + 1)),
    }),
  }
}

fn draw_forecast(edit rng: Rng, is_round: Bool) -> Forecast {
  kinds = List.filled_by(rng.below(4), i => Kind {
    id: "k{i}",
    count: rng.below(4),
    rate_percent: if is_round { 50 + 50 * rng.below(6) } else { 1 + rng.below(300) },
    roads: if rng.below(2) == 0 { :all } else { :priority },
  })

  Forecast { id: "f", storms: rng.below(4), kinds, set: stamp }
}

// Returns each kind's id, count and percentage.
fn plain_kinds(state: State) -> List<(Text, Int, Int)> {
  forecast = state.forecasts.get(this_winter) else panic("the town has a forecast")
  var kinds: List<(Text, Int, Int)> = [("storm", forecast.storms, 100)]
  for kind in forecast.kinds { kinds.push((kind.id, kind.count, kind.rate_percent)) }
  kinds
}

fn draw_town(edit rng: Rng) -> State {
  var state = State {}
  is_round = rng.below(2) == 0
  for id in 0..section_count { state.sections.put("{id}", draw_section(edit rng, is_round)) }
  for id in route_ids {
    legs = List.filled_by(1 + rng.below(6), _ => Leg {
      section: "{rng.below(section_count)}",
      is_reversed: rng.below(2) == 0,
    })

    state.routes.put(id, Route { name: "Route", legs })
  }

  state.forecasts.put(this_winter, draw_forecast(edit rng, is_round))
  for area in area_ids { draw_allowance(edit state, edit rng, area) }
  state
}

// It's 0 to 120% of what the hills and main roads still need, so it can overdraw the area.
fn draw_allowance(edit state: State, edit rng: Rng, area: Str) {
  grams = plain_roads(state, none).sum(road => road.need(area)) * rng.below(7) / 5000
  state.areas.put(area, Area {
    name: "Area",
    allowances: [Allowance { winter: this_winter, grams }],
  })
}

fn plain_roads(state: State, next: NextRun?) -> List<PlainRoad> {
  var drives = Map<Text, List<Int>>(), unrouted = List<Int>()
  for (kind, count, percent) in plain_kinds(state) {
    unrouted.grow_by(count, percent)
    for (id, route) in state.routes.all().to_list() {
      made = state.runs.all().values().count(run => run.route == id and run.weather.kind == kind)
      to_come = max(count - made, Int(next == NextRun { route: id, kind }))
      for leg in route.legs {
        drives.get_or_insert(leg.section, []).grow_by(to_come, percent)
      }
    }
  }

  state.sections.all()
    .to_list()
    .filter(it => it.1.class is not :minor)
    .map(((id, section)) => PlainRoad {
      id,
      width_cm: section.width_m.units,
      normal: section.normal_rate.units,
      stretches: section.stretches.map(it => (copy (it.area else ""), Int(it.length_m))),
      drives: drives.get(id) else unrouted,
    })
}

fn priority_steps(state: State, next: NextRun) -> List<Step> {
  plan_run(state, next, stamp).steps.filter(step => step.planned.section.class is not :minor)
}

test "an area cuts a hill or a main road only if its salt is all going to be used" (seed: u32) {
  var rng = random.new(seed)
  state = draw_town(edit rng)

  // While a kind isn't used up, every route's run of it is planned from the same needs.
  var steps = List<(Int, Step)>()
  for (kind, _, percent) in plain_kinds(state).filter(it => it.1 > 0) {
    for route in route_ids {
      for step in priority_steps(state, NextRun { route, kind }) { steps.push((percent, step)) }
    }
  }

  for area in steps.filter_map(it => it.1.planned.limited_by) {
    // A rate may have lost a tenth to rounding, and a need may have gained a gram for each stretch.
    // A road on sand may be due a quarter of its salt, and one that's on no route all of it.
    most_used = plain_roads(state, none).sum(road => {
      its_steps = steps.filter(it => it.1.leg.section == road.id)
      spent = road.spent(area, full => {
        given = its_steps.first_where(it => full_rate(road.normal, it.0) == full)
        max(given?.1.planned.rate.units else full, full / 4) + 1
      })

      spent + road.drives.size * road.meters(area).size * 1000
    })

    expect most_used > state.remaining(area, this_winter) * 1000
  }
}

test "hills and main roads get the model's rates, and no less than if each area decided alone" (
  seed: u32,
) {
  var rng = random.new(seed)
  var state = draw_town(edit rng)
  for index in 0..10 {
    kinds = plain_kinds(state)
    (kind, _, percent) = kinds[rng.below(kinds.size)]
    next = NextRun { route: route_ids[rng.below(route_ids.size)], kind }
    mapped = plain_roads(state, next)
    remaining = Map.of(area_ids, area => (copy area, state.remaining(area, this_winter)))
    settled = plain_settling.settle(mapped, remaining)
    for step in priority_steps(state, next) {
      section = state.sections.get(step.leg.section) else panic("a route's sections exist")
      full = full_rate(section.normal_rate.units, percent)
      expected = settled.get(step.leg.section)
      expect step.planned.rate.units == useful_rate(expected?.rate(full) else full, full)
      expect step.planned.limited_by == expected?.area

      alone = step.planned.section.stretches.filter_map(it => it.area).map(area => {
        full * max(remaining[area], 0) * 1000 / mapped.sum(road => road.need(area))
      })

      expect step.planned.rate.units >= useful_rate(min(alone.min() else full, full), full)
    }

    state.runs.insert("{index}", plan_run(state, next, stamp))
    for area in area_ids {
      expect state.remaining(area, this_winter) >= min(remaining[area], 0)
    }

    if rng.below(3) == 0 {
      draw_allowance(edit state, edit rng, area_ids[rng.below(area_ids.size)])
    }
  }
}

fn useful_rate(rate: Int, full: Int) -> Int {
  if rate * 4 < full { 0 } else { rate }
}

test "shares are compared exactly, even with needs of more milligrams than an Int holds" {
  var state = State {}
  for (area, grams) in [("a", 1_000_000_000_000), ("b", 999_999_999_999)] {
    state.areas.put(area, Area {
      name: "Area",
      allowances: [Allowance { winter: this_winter, grams }],
    })
  }

  stretches = List.filled_by(20, i => Stretch { length_m: 100_000, area: ["a", "b"][i % 2] })
  state.sections.put("vast", Section {
    name: "Road",
    class: :main,
    width_m: 30,
    normal_rate: 1000,
    stretches,
  })

  legs = List.filled(500, Leg { section: "vast" })
  for id in 0..200 { state.routes.put("{id}", Route { name: "Route", legs }) }
  kinds = List.filled_by(each(0, 8), i => Kind {
    id: "k{i}",
    count: 1000,
    rate_percent: 300,
    roads: :all,
  })

  state.forecasts.put(this_winter, Forecast { id: "f", storms: 1000, kinds, set: stamp })
  order = priority_steps(state, NextRun { route: "0", kind: "storm" })[0].planned
  expect order.rate == 0 and order.limited_by == "b"
}
