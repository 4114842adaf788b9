// Plays whole winters on small, generated maps.
import random
import ./rationing { Instruction }
import ./roads { Class, Leg, Route, Section, Stretch }
import ./state { Allowance, Area, Forecast }
import ./tracing { Pass }
import ./units { Rate, Width }

const stamp = Stamp { by: "ann", at: Moment.from_seconds(1_800_000_000) }
const winter = 2026
const area_ids: List<Text> = ["a", "b"]

type Few = Int where 1 <= it <= 4
type Place = a | b | outside

data Sample {
  class: Class,
  width: Width,
  rate: Rate where it > 0,
  places: [(Place, Few); 2],
  routes: List<Few> where it.size <= 3,
}

fn section_of(sample: Sample) -> Section {
  stretches = sample.places.map(((place, size)) => Stretch {
    length_m: size * 37,
    area: if place is :outside { none } else { "{place}" },
  })

  Section {
    name: "Road",
    class: sample.class,
    width_m: sample.width,
    rate_g_m2: sample.rate,
    stretches,
  }
}

// Each area's allowance is a percentage of what all of its routes would take in the winter.
fn town_of(samples: [Sample], storms: Few, percents: [u8; 2]) -> State {
  var state = State {}, legs = Map<Int, List<Leg>>(), milligrams = Map<Text?, Int>()
  for index, sample in samples {
    section = section_of(sample)
    state.sections.put("{index}", section)
    for route in sample.routes {
      legs.get_or_insert(route, []).push(Leg { section: "{index}", is_reversed: route > 2 })
      for stretch in section.stretches {
        milligrams.get_or_insert(stretch.area, 0) += stretch.length_m * sample.width.units
          * sample.rate.units * storms
      }
    }
  }

  for route, its_legs in legs {
    state.routes.put("{route}", Route { name: "Route", legs: its_legs })
  }

  for index, area in area_ids {
    grams = (milligrams.get(area) else 0) * percents[index] / 200_000
    state.areas.put(area, Area { name: "Area", allowances: [Allowance { winter, grams }] })
  }

  state
}

fn drive_as_told(edit run: Run) {
  var passes = List<Pass>(), from_m = 0
  for step in run.steps {
    order = step.planned
    to_m = from_m + tracing.length(order.section.stretches)
    passes.push(Pass {
      from_m,
      to_m,
      width_m: order.section.width_m,
      rate_g_m2: order.rate,
      strength_percent: 100,
    })

    from_m = to_m
  }

  run.spread = tracing.divide(run.road(), passes)
  run.is_reported = true
}

fn milligrams_above(area: Str, section: Section, tenths: Int) -> Int {
  meters = section.stretches.filter(it => it.area == area).sum(it => it.length_m)
  meters * section.width_m.units * tenths
}

// Returns the milligrams that were set aside in this area for a hill or a main road, and that it
// couldn't use: what another area withheld, and what's lost to rounding. A rate is rounded down to
// a tenth, and a need is rounded up to a gram for each stretch.
fn unusable(area: Str, order: Instruction) -> Int {
  section = order.section
  tenths = match order.limited_by {
    none => 0
    some(cause) => if cause == area { 1 } else { section.rate_g_m2.units - order.rate.units }
  }

  milligrams_above(area, section, tenths)
    + section.stretches.filter(it => it.area == area).sum(it => {
      (-it.length_m * section.width_m.units * section.rate_g_m2.units).floor_mod(1000)
    })
}

// What one area's roads have been given so far. `freed` is none until the area cuts a hill or a
// main road. It's then what those couldn't use, from the last such run on.
data Shares { minor: Int = 0, freed: Int? = none }

fn Shares.add_run(edit self, area: Str, run: Run) {
  orders = run.steps.map(step => step.planned)
  @minor += orders
    .filter(order => order.section.class is :minor)
    .sum(order => milligrams_above(area, order.section, order.rate.units))

  priority = orders.filter(order => order.section.class is not :minor)
  for order in priority {
    expect (order.rate < order.section.rate_g_m2) == (order.limited_by is not none)
  }

  if priority.any(order => order.limited_by == area) {
    expect @minor == 0
    @freed = 0
  }

  // An area that has been short has nothing for minor roads but what the others had to leave.
  freed = @freed else return
  expect @minor <= freed
  @freed = freed + priority.sum(order => unusable(area, order))
}

test "in a winter that goes as forecast, no area is overdrawn, or salts a minor road at a hill's cost" (
  samples: List<Sample>,
  storms: Few,
  percents: [u8; 2],
  seed: u32,
) {
  var state = town_of(samples.first_items(12), storms, percents), rng = random.new(seed)
  forecast = Forecast { id: "f", storms, set: stamp }
  state.forecasts.put(winter, forecast)

  var trips = List.filled(storms, state.routes.all().keys()).flat_map(routes => routes)
  rng.shuffle(edit trips)

  var shares = List.filled(area_ids.size, Shares {})
  for index, route in trips {
    var run = plan_run(state, NextRun { route, kind: "storm" }, stamp)
    for i, area in area_ids { shares[i].add_run(area, run) }

    // Some trucks are still out when the next run is planned.
    if rng.below(2) == 0 { drive_as_told(edit run) }
    state.runs.insert("{index}", run)
    for area in area_ids { expect state.remaining(area, winter) >= 0 }
  }
}

test "salt that was kept for a main road, which another area has stopped, is freed as storms pass" {
  samples = [
    Sample { class: :main, width: 0.01, rate: 21.7, places: [(:a, 1), (:b, 1)], routes: [1] },
    Sample { class: :minor, width: 0.01, rate: 96, places: [(:a, 1), (:outside, 1)], routes: [1] },
    Sample { class: :hill, width: 0.01, rate: 0.1, places: [(:a, 1), (:outside, 1)], routes: [1] },
  ]

  var state = town_of(samples, 3, [43, 0])
  expect play_route(edit state, storms: 3)
    == ["sand sand salt", "sand sand salt", "sand reduce salt"]
}

// The hill takes 177,600 g a storm, and the area is one gram short. A tenth off its rate frees 888
// g.
test "what rounding takes off a hill's rate can later go to a minor road, and no more than that" {
  samples = [
    Sample { class: :hill, width: 30, rate: 20, places: [(:a, 4), (:a, 4)], routes: [1] },
    Sample { class: :minor, width: 2, rate: 20, places: [(:a, 1), (:outside, 1)], routes: [1] },
  ]

  var state = town_of(samples, 2, [0, 0])
  state.areas.put("a", Area { name: "Area", allowances: [Allowance { winter, grams: 355_199 }] })
  expect play_route(edit state, storms: 2) == ["reduce sand", "salt reduce"]
  expect state.runs.read("1", run => run.steps[1].planned.rate) == 11.9
}

// Runs route 1 in each storm, and returns each run's actions.
fn play_route(edit state: State, storms: Few) -> List<Text> {
  state.forecasts.put(winter, Forecast { id: "f", storms, set: stamp })
  var actions = List<Text>()
  for index in 0..storms {
    var run = plan_run(state, NextRun { route: "1", kind: "storm" }, stamp)
    actions.push(run.steps.map(step => "{step.planned.action()}").join(" "))
    drive_as_told(edit run)
    state.runs.insert("{index}", run)
  }

  actions
}
