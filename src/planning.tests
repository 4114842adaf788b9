// Plays whole winters on small, generated maps.
import random { Rng }
import ./plain_settling
import ./rationing { Instruction }
import ./roads { Class, Leg, Route, Section, Stretch }
import ./state { Allowance, Area, Forecast }
import ./tracing { Pass }
import ./units { Rate, Width }
import ./weather { Roads }

const stamp = Stamp { by: "ann", at: Moment.from_seconds(1_800_000_000) }
const winter = 2026
const area_ids: List<Text> = ["a", "b"]

type Few = Int where 1 <= it <= 4
type Place = a | b | outside

data Sample {
  class: Class,
  width: Width,
  rate: Rate where it > 0,
  places: [(Place, Few); 2],
  routes: List<Few> where it.size <= 3,
}

fn section_of(sample: Sample) -> Section {
  stretches = sample.places.map(((place, size)) => Stretch {
    length_m: size * 37,
    area: if place is :outside { none } else { "{place}" },
  })

  Section {
    name: "Road",
    class: sample.class,
    width_m: sample.width,
    normal_rate: sample.rate,
    stretches,
  }
}

// Each area's allowance is a percentage of what all of its routes would take in that many storms.
fn town_of(samples: [Sample], storms: Int, percents: [u8; 2]) -> State {
  var state = State {}, legs = Map<Int, List<Leg>>(), milligrams = Map<Text?, Int>()
  for index, sample in samples {
    section = section_of(sample)
    state.sections.put("{index}", section)
    for route in sample.routes {
      legs.get_or_insert(route, []).push(Leg { section: "{index}", is_reversed: route > 2 })
      for stretch in section.stretches {
        milligrams.get_or_insert(stretch.area, 0) += stretch.length_m * sample.width.units
          * sample.rate.units * storms
      }
    }
  }

  for route, its_legs in legs {
    state.routes.put("{route}", Route { name: "Route", legs: its_legs })
  }

  for index, area in area_ids {
    grams = (milligrams.get(area) else 0) * percents[index] / 200_000
    state.areas.put(area, Area { name: "Area", allowances: [Allowance { winter, grams }] })
  }

  state
}

type Nights = Int where 0 <= it <= 4
data Spell { count: Nights, percent: RatePercent, roads: Roads }
data Outlook { storms: Nights, spells: List<Spell> where it.size <= 3 }

fn Outlook.forecast(self) -> Forecast {
  kinds = List.filled_by(@spells.size, i => Kind {
    id: "k{i}",
    count: @spells[i].count,
    rate_percent: @spells[i].percent,
    roads: @spells[i].roads,
  })

  Forecast { id: "f", storms: @storms, kinds, set: stamp }
}

// Returns how many storms take about as much salt.
fn Outlook.in_storms(self) -> Int {
  @storms + @spells.sum(spell => spell.count * spell.percent).ceil_div(100)
}

// Returns all the runs that the forecast calls for, in any order.
fn runs_as_forecast(state: State, forecast: Forecast, edit rng: Rng) -> List<NextRun> {
  var trips = List<NextRun>()
  for route in state.routes.all().keys() {
    trips.grow_by(forecast.storms, NextRun { route, kind: "storm" })
    for kind in forecast.kinds { trips.grow_by(kind.count, NextRun { route, kind: kind.id }) }
  }

  rng.shuffle(edit trips)
  trips
}

fn drive_as_told(edit run: Run) {
  var passes = List<Pass>(), from_m = 0
  for step in run.steps {
    order = step.planned
    to_m = from_m + tracing.length(order.section.stretches)
    passes.push(Pass {
      from_m,
      to_m,
      width_m: order.section.width_m,
      rate_g_m2: order.rate,
      strength_percent: 100,
    })

    from_m = to_m
  }

  run.spread = tracing.divide(run.road(), passes)
  run.is_reported = true
}

fn milligrams_above(area: Str, section: RunSection, tenths: Int) -> Int {
  meters = section.stretches.filter(it => it.area == area).sum(it => it.length_m)
  meters * section.width_m.units * tenths
}

// Returns the milligrams that were set aside in this area for a hill or a main road, and that it
// couldn't use: what another area withheld, and what's lost to rounding. A rate is rounded down to
// a tenth, and a need is rounded up to a gram for each stretch.
fn unusable(area: Str, order: Instruction) -> Int {
  section = order.section
  tenths = match order.limited_by {
    none => 0
    some(cause) => if cause == area { 1 } else { section.full_rate.units - order.rate.units }
  }

  milligrams_above(area, section, tenths)
    + section.stretches.filter(it => it.area == area).sum(it => {
      (-it.length_m * section.width_m.units * section.full_rate.units).floor_mod(1000)
    })
}

// What one area's roads have been given so far. `freed` is none until the area cuts a hill or a
// main road. It's then what those couldn't use, from the last such run on.
data Shares { minor: Int = 0, freed: Int? = none }

fn Shares.add_run(edit self, area: Str, run: Run) {
  orders = run.steps.map(step => step.planned)
  @minor += orders
    .filter(order => order.section.class is :minor)
    .sum(order => milligrams_above(area, order.section, order.rate.units))

  priority = orders.filter(order => order.section.class is not :minor)
  for order in priority {
    expect (order.rate < order.section.full_rate) == (order.limited_by is not none)
  }

  if priority.any(order => order.limited_by == area) {
    expect @minor == 0
    @freed = 0
  }

  // An area that has been short has nothing for minor roads but what the others had to leave.
  freed = @freed else return
  expect @minor <= freed
  @freed = freed + priority.sum(order => unusable(area, order))
}

test "in a winter that goes as forecast, no area is overdrawn, or salts a minor road at a hill's cost" (
  samples: List<Sample>,
  outlook: Outlook,
  percents: [u8; 2],
  seed: u32,
) {
  var state = town_of(samples.first_items(12), outlook.in_storms(), percents)
  var rng = random.new(seed)
  forecast = outlook.forecast()
  state.forecasts.put(winter, forecast)

  var shares = List.filled(area_ids.size, Shares {})
  for index, next in runs_as_forecast(state, forecast, edit rng) {
    var run = plan_run(state, next, stamp)
    for i, area in area_ids { shares[i].add_run(area, run) }

    // Some trucks are still out when the next run is planned.
    if rng.below(2) == 0 { drive_as_told(edit run) }
    state.runs.insert("{index}", run)
    for area in area_ids { expect state.remaining(area, winter) >= 0 }
  }
}

// Returns what the hills and main roads take above an area in one night at this percentage. One
// that's on no route is driven once, and each stretch is rounded up.
fn priority_grams(state: State, area: Str, percent: Int) -> Int {
  legs = state.routes.all().values().flat_map(route => route.legs)
  state.sections.all().to_list().filter(it => it.1.class is not :minor).sum(((id, section)) => {
    tenths = plain_settling.full_rate(section.normal_rate.units, percent)
    stretches = section.stretches.filter(it => it.area == area)
    drives = max(legs.count(leg => leg.section == id), 1)
    drives * stretches.sum(it => (it.length_m * section.width_m.units * tenths).ceil_div(1000))
  })
}

// Area b may be short, and cut the roads that cross both.
test "an area with enough for its hills and main roads never cuts them, in any order of the kinds" (
  samples: List<Sample>,
  outlook: Outlook,
  percents: [u8; 2],
  seed: u32,
) {
  var state = town_of(samples.first_items(12), outlook.in_storms(), percents)
  var rng = random.new(seed)
  forecast = outlook.forecast()
  state.forecasts.put(winter, forecast)
  enough = outlook.storms * priority_grams(state, "a", 100)
    + outlook.spells.sum(spell => spell.count * priority_grams(state, "a", spell.percent))
  spare = if rng.below(2) == 0 { 0 } else { state.allowance("a", winter) / 4 }
  state.areas.put("a", Area {
    name: "Area",
    allowances: [Allowance { winter, grams: enough + spare }],
  })

  for index, next in runs_as_forecast(state, forecast, edit rng) {
    var run = plan_run(state, next, stamp)
    for step in run.steps {
      expect step.planned.section.class is :minor or step.planned.limited_by != "a"
    }

    if rng.below(2) == 0 { drive_as_told(edit run) }
    state.runs.insert("{index}", run)
    expect state.remaining("a", winter) >= 0
  }
}

test "on any night, forecast or not, an area that has salted a minor road cuts no hill" (
  samples: List<Sample>,
  outlook: Outlook,
  percents: [u8; 2],
  seed: u32,
) {
  var state = town_of(samples.first_items(12), outlook.in_storms() + 2, percents)
  var rng = random.new(seed)
  forecast = outlook.forecast()
  state.forecasts.put(winter, forecast)

  // Each kind comes up to twice more than was forecast.
  var nights =
    forecast.all_kinds().flat_map(kind => List.filled(kind.count + rng.below(3), kind.id))
  rng.shuffle(edit nights)
  for night, kind in nights {
    var routes = state.routes.all().keys(), with_minor_salt = Set<Text>()
    rng.shuffle(edit routes)
    for route in routes {
      run = plan_run(state, NextRun { route, kind }, stamp)
      orders = run.steps.map(step => step.planned)
      for order in orders.filter(it => it.section.class is :minor and it.rate > 0) {
        with_minor_salt.extend(roads.areas_crossed([order.section]))
      }

      for order in orders.filter(it => it.section.class is not :minor) {
        if order.limited_by is some(area) { expect not with_minor_salt.has(area) }
      }

      state.runs.insert("{night} {route}", run)
    }
  }
}

test "salt that was kept for a main road, which another area has stopped, is freed as storms pass" {
  samples = [
    Sample { class: :main, width: 0.01, rate: 21.7, places: [(:a, 1), (:b, 1)], routes: [1] },
    Sample { class: :minor, width: 0.01, rate: 96, places: [(:a, 1), (:outside, 1)], routes: [1] },
    Sample { class: :hill, width: 0.01, rate: 0.1, places: [(:a, 1), (:outside, 1)], routes: [1] },
  ]

  var state = town_of(samples, 3, [43, 0])
  expect play_route(edit state, storms: 3)
    == ["sand sand salt", "sand sand salt", "sand reduce salt"]
}

// The hill takes 177,600 g a storm, and the area is one gram short. A tenth off its rate frees 888
// g.
test "what rounding takes off a hill's rate can later go to a minor road, and no more than that" {
  samples = [
    Sample { class: :hill, width: 30, rate: 20, places: [(:a, 4), (:a, 4)], routes: [1] },
    Sample { class: :minor, width: 2, rate: 20, places: [(:a, 1), (:outside, 1)], routes: [1] },
  ]

  var state = town_of(samples, 2, [0, 0])
  state.areas.put("a", Area { name: "Area", allowances: [Allowance { winter, grams: 355_199 }] })
  expect play_route(edit state, storms: 2) == ["reduce sand", "salt reduce"]
  expect state.runs.read("1", run => run.steps[1].planned.rate) == 11.9
}

// Runs route 1 in each storm, and returns each run's actions.
fn play_route(edit state: State, storms: Few) -> List<Text> {
  state.forecasts.put(winter, Forecast { id: "f", storms, set: stamp })
  var actions = List<Text>()
  for index in 0..storms {
    var run = plan_run(state, NextRun { route: "1", kind: "storm" }, stamp)
    actions.push(run.steps.map(step => "{step.planned.action()}").join(" "))
    drive_as_told(edit run)
    state.runs.insert("{index}", run)
  }

  actions
}
