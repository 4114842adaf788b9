// Plans runs on generated maps whose hills and main roads cross several areas.
import random { Rng }
import ./access { Stamp }
import ./plain_settling { PlainRoad }
import ./planning { plan_run }
import ./roads { Class, Leg, Route, Section, Stretch }
import ./run { Step }
import ./state { Allowance, Area, Forecast, State }
import ./units { Hundredths, Tenths }

const stamp = Stamp { by: "ann", at: Moment.from_seconds(1_800_000_000) }
const this_winter = 2026

// In ASCII, a capital comes first, and "a10" comes before "a9".
const area_ids: List<Text> = ["a9", "a10", "Z", "a", "b"]
const route_ids: List<Text> = ["r0", "r1", "r2"]
const section_count = 8

// Round numbers make shares tie, and the others need rounding.
fn draw_section(edit rng: Rng, is_round: Bool) -> Section {
  Section {
    name: "Road",
    class: Class.all[rng.below(3)],
    width_m: Hundredths.units(if is_round { 500 } else { 1 + rng.below(600) }),
    rate_g_m2: Tenths.units(if is_round { 200 } else { 1 + rng.below(400) }),
    stretches: List.filled_by(1 + rng.below(4), _ => Stretch {
      length_m: if is_round { 100 } else { 1 + rng.below(9) },
      area: area_ids.get(rng.below(area_ids.size + 1)),
    }),
  }
}

fn draw_town(edit rng: Rng) -> State {
  var state = State {}
  is_round = rng.below(2) == 0
  for id in 0..section_count { state.sections.put("{id}", draw_section(edit rng, is_round)) }
  for id in route_ids {
    legs = List.filled_by(1 + rng.below(6), _ => Leg {
      section: "{rng.below(section_count)}",
      is_reversed: rng.below(2) == 0,
    })

    state.routes.put(id, Route { name: "Route", legs })
  }

  state.forecasts.put(this_winter, Forecast { id: "f", storms: 1 + rng.below(3), set: stamp })
  for area in area_ids { draw_allowance(edit state, edit rng, area) }
  state
}

// It's 0 to 120% of what the hills and main roads still need, so it can overdraw the area.
fn draw_allowance(edit state: State, edit rng: Rng, area: Str) {
  grams = plain_roads(state, "").sum(road => road.need(area)) * rng.below(7) / 5000
  state.areas.put(area, Area {
    name: "Area",
    allowances: [Allowance { winter: this_winter, grams }],
  })
}

fn plain_roads(state: State, planned_route: Str) -> List<PlainRoad> {
  storms = state.forecasts.get(this_winter)?.storms else panic("the town has a forecast")
  var drives = Map<Text, Int>()
  for (id, route) in state.routes.all().to_list() {
    made = state.runs.all().values().count(run => run.route == id)
    for leg in route.legs {
      drives.get_or_insert(leg.section, 0) += max(storms - made, Int(id == planned_route))
    }
  }

  state.sections.all()
    .to_list()
    .filter(it => it.1.class is not :minor)
    .map(((id, section)) => PlainRoad {
      id,
      width_cm: section.width_m.units,
      normal: section.rate_g_m2.units,
      stretches: section.stretches.map(it => (copy (it.area else ""), Int(it.length_m))),
      drives: drives.get(id) else storms,
    })
}

fn priority_steps(state: State, route: Str) -> List<Step> {
  plan_run(state, NextRun { route, kind: "storm" }, stamp).steps
    .filter(step => step.planned.section.class is not :minor)
}

test "an area cuts a hill or a main road only if its salt is all going to be used" (seed: u32) {
  var rng = random.new(seed)
  state = draw_town(edit rng)
  steps = route_ids.flat_map(route => priority_steps(state, route))
  for area in steps.filter_map(step => step.planned.limited_by) {
    // A rate may have lost a tenth to rounding, and a need may have gained a gram for each stretch.
    // A road on sand may be due a quarter of its salt, and one that's on no route all of it.
    most_used = plain_roads(state, "").sum(road => {
      given = steps.first_where(step => step.leg.section == road.id)?.planned.rate.units
      rate = max(given else road.normal, road.normal / 4) + 1
      road.spent(area, rate) + road.drives * road.meters(area).size * 1000
    })

    expect most_used > state.remaining(area, this_winter) * 1000
  }
}

test "hills and main roads get the model's rates, and no less than if each area decided alone" (
  seed: u32,
) {
  var rng = random.new(seed)
  var state = draw_town(edit rng)
  for index in 0..10 {
    route = route_ids[rng.below(route_ids.size)]
    mapped = plain_roads(state, route)
    remaining = Map.of(area_ids, area => (copy area, state.remaining(area, this_winter)))
    settled = plain_settling.settle(mapped, remaining)
    for step in priority_steps(state, route) {
      normal = step.planned.section.rate_g_m2.units
      expected = settled.get(step.leg.section)
      expect step.planned.rate.units == useful_rate(expected?.rate else normal, normal)
      expect step.planned.limited_by == expected?.area

      alone = step.planned.section.stretches.filter_map(it => it.area).map(area => {
        normal * max(remaining[area], 0) * 1000 / mapped.sum(road => road.need(area))
      })

      expect step.planned.rate.units >= useful_rate(min(alone.min() else normal, normal), normal)
    }

    state.runs.insert("{index}", plan_run(state, NextRun { route, kind: "storm" }, stamp))
    for area in area_ids {
      expect state.remaining(area, this_winter) >= min(remaining[area], 0)
    }

    if rng.below(3) == 0 {
      draw_allowance(edit state, edit rng, area_ids[rng.below(area_ids.size)])
    }
  }
}

fn useful_rate(rate: Int, normal: Int) -> Int {
  if rate * 4 < normal { 0 } else { rate }
}

test "shares are compared exactly, even with needs of more milligrams than an Int holds" {
  var state = State {}
  for (area, grams) in [("a", 1_000_000_000_000), ("b", 999_999_999_999)] {
    state.areas.put(area, Area {
      name: "Area",
      allowances: [Allowance { winter: this_winter, grams }],
    })
  }

  stretches = List.filled_by(20, i => Stretch { length_m: 100_000, area: ["a", "b"][i % 2] })
  state.sections.put("vast", Section {
    name: "Road",
    class: :main,
    width_m: 30,
    rate_g_m2: 1000,
    stretches,
  })

  legs = List.filled(500, Leg { section: "vast" })
  for id in 0..200 { state.routes.put("{id}", Route { name: "Route", legs }) }
  state.forecasts.put(this_winter, Forecast { id: "f", storms: 1000, set: stamp })
  order = priority_steps(state, "0")[0].planned
  expect order.rate == 0 and order.limited_by == "b"
}
