// Plays whole winters on small, generated maps.
import random
import ./roads { Class, Leg, Route, Section, Stretch }
import ./state { Allowance, Area, Forecast }
import ./tracing { Pass }
import ./units { Rate, Width }

const stamp = Stamp { by: "ann", at: Moment.from_seconds(1_800_000_000) }
const winter = 2026
const area_ids: List<Text> = ["a", "b"]

type Few = Int where 1 <= it <= 4
type Place = a | b | outside

data Sample {
  class: Class,
  width: Width,
  rate: Rate where it > 0,
  places: [(Place, Few); 2],
  routes: List<Few> where it.size <= 3,
}

fn section_of(sample: Sample) -> Section {
  stretches = sample.places.map(((place, size)) => Stretch {
    length_m: size * 37,
    area: if place is :outside { none } else { "{place}" },
  })

  Section {
    name: "Road",
    class: sample.class,
    width_m: sample.width,
    rate_g_m2: sample.rate,
    stretches,
  }
}

// Each area's allowance is a percentage of what all of its routes would take in the winter.
fn town_of(samples: [Sample], storms: Few, percents: [u8; 2]) -> State {
  var state = State {}, legs = Map<Int, List<Leg>>(), milligrams = Map<Text?, Int>()
  for index, sample in samples {
    section = section_of(sample)
    state.sections.put("{index}", section)
    for route in sample.routes {
      legs.get_or_insert(route, []).push(Leg { section: "{index}", is_reversed: route > 2 })
      for stretch in section.stretches {
        milligrams.get_or_insert(stretch.area, 0) += stretch.length_m * sample.width.units
          * sample.rate.units * storms
      }
    }
  }

  for route, its_legs in legs {
    state.routes.put("{route}", Route { name: "Route", legs: its_legs })
  }

  for index, area in area_ids {
    grams = (milligrams.get(area) else 0) * percents[index] / 200_000
    state.areas.put(area, Area { name: "Area", allowances: [Allowance { winter, grams }] })
  }

  state
}

fn drive_as_told(edit run: Run) {
  var passes = List<Pass>(), from_m = 0
  for step in run.steps {
    order = step.planned
    to_m = from_m + tracing.length(order.section.stretches)
    passes.push(Pass {
      from_m,
      to_m,
      width_m: order.section.width_m,
      rate_g_m2: order.rate,
      strength_percent: 100,
    })

    from_m = to_m
  }

  run.spread = tracing.divide(run.road(), passes)
  run.is_reported = true
}

test "in a winter that goes as forecast, no area is overdrawn, or cuts a hill after salting a minor road" (
  samples: List<Sample>,
  storms: Few,
  percents: [u8; 2],
  seed: u32,
) {
  var state = town_of(samples.first_items(12), storms, percents), rng = random.new(seed)
  forecast = Forecast { id: "f", storms, set: stamp }
  state.forecasts.put(winter, forecast)

  var trips = List.filled(storms, state.routes.all().keys()).flat_map(routes => routes)
  rng.shuffle(edit trips)

  var salted_minor = Set<Text>()
  for index, route in trips {
    var run = plan_run(state, route, stamp), cut_priority = Set<Text>()
    for step in run.steps {
      order = step.planned
      if order.section.class is :minor {
        if order.rate > 0 {
          salted_minor.extend(order.section.stretches.filter_map(it => it.area))
        }
      } else if order.rate < order.section.rate_g_m2 {
        cut_priority.add(order.limited_by else panic("a cut has a cause"))
      }
    }

    expect not salted_minor.has_any(cut_priority)

    // Some trucks are still out when the next run is planned.
    if rng.below(2) == 0 { drive_as_told(edit run) }
    state.runs.insert("{index}", run)
    for area in area_ids { expect state.remaining(area, winter) >= 0 }
  }
}

test "salt that was kept for a main road, which another area has stopped, is freed as storms pass" {
  samples = [
    Sample { class: :main, width: 0.01, rate: 21.7, places: [(:a, 1), (:b, 1)], routes: [1] },
    Sample { class: :minor, width: 0.01, rate: 96, places: [(:a, 1), (:outside, 1)], routes: [1] },
    Sample { class: :hill, width: 0.01, rate: 0.1, places: [(:a, 1), (:outside, 1)], routes: [1] },
  ]

  var state = town_of(samples, 3, [43, 0])
  state.forecasts.put(winter, Forecast { id: "f", storms: 3, set: stamp })
  for index, expected in ["sand sand sand", "sand sand salt", "sand reduce salt"] {
    var run = plan_run(state, "1", stamp)
    expect run.steps.map(step => "{step.planned.action()}").join(" ") == expected
    drive_as_told(edit run)
    state.runs.insert("{index}", run)
  }
}
