// Works out what a report charges to each area that its run crosses.
part charging_proofs

import ./api
import ./roads { Stretch }
import ./run { Run, Step }
import ./tracing { Pass }

// Returns the grams above each area, or refuses a pass that's beyond the run's end.
pub fn trace_on(run: Run, passes: [Pass]) -> Map<Text?, Int> {
  spec planned_road = road_along(run.steps)
  claim succeeds == passes.all(pass => pass.to_m <= planned_road.sum(stretch => stretch.length_m))

  // In micrograms: the shares add up to all that was spread, and each is what fell on its area.
  claim if succeeds {
    (result.values().sum() * 1_000_000 - tracing.all_salt(passes)).abs() <= 500_000
  }

  claim if succeeds {
    every area: Text? {
      ((result.get(area) else 0) * 1_000_000 - tracing.salt_above(area, planned_road, passes)).abs()
        < 1_000_000
    }
  }

  // The totals count a run only in the areas that it crosses, so a gram anywhere else would be
  // lost.
  claim if succeeds {
    every area: Text {
      if not run.crosses(area) { (result.get(area) else 0) == 0 }
    }
  }

  // A truck that keeps to its instructions is charged no more than was held for it.
  claim if succeeds and not run.is_reported and keeps_to(run, run.steps, passes) {
    every area: Text { (result.get(area) else 0) <= run.grams_held(area) }
  }

  // Nor is one that spreads the brine rates of a plan, at any strengths.
  claim if succeeds and not run.is_reported and spreads_brine(run, run.steps, passes) {
    every area: Text { (result.get(area) else 0) <= run.grams_held(area) }
  }

  prove if spreads_brine(run, run.steps, passes) { keeps_to(run, run.steps, passes) } by {
    brine_keeps_to(run, run.steps, passes)
  }

  prove if keeps_to(run, run.steps, passes) {
    every area: Text {
      tracing.salt_above(area, planned_road, passes) <= run.milligrams_on(run.steps, area) * 1000
    }
  } by {
    prove every area: Text {
      tracing.salt_above(area, planned_road, passes) <= run.milligrams_on(run.steps, area) * 1000
    } by {
      spreads_no_more(run, run.steps, passes, area)
    }
  }

  road = run.road()
  length = tracing.length(road)
  if passes.find_where(pass => pass.to_m > length) is some(index) {
    fail api.bad_field("passes[{index}].to_m", "is past the end of the run, at {length} m")
  }

  tracing.divide(road, passes)
}
