// What it means for a truck to keep to its instructions, and the lemmas that prove that it's then
// charged no more than its run held.
part of charging

spec fn road_along(steps: [Step]) -> [Stretch] {
  steps.flat_map(step => step.planned.section.stretches)
}

// There's one pass for each step, which has no more dry salt to the meter than was ordered if the
// step crosses an area.
spec fn keeps_to(run: Run, steps: [Step], passes: [Pass]) -> Bool {
  (some(step), some(pass)) = (steps.last(), passes.last()) else return steps.size == passes.size
  earlier = steps[..steps.size - 1]
  keeps_to(run, earlier, passes[..passes.size - 1])
    and pass.from_m == road_along(earlier).sum(stretch => stretch.length_m)
    and pass.to_m == road_along(steps).sum(stretch => stretch.length_m)
    and (step.planned.section.stretches.all(stretch => stretch.area is none)
      or tracing.salt_per_meter(pass)
        <= step.planned.section.width_m.units * run.rate_on(step) * 1000)
}

// There's one pass for each step, at its width and its brine rate, and none is overridden.
spec fn spreads_brine(run: Run, steps: [Step], passes: [Pass]) -> Bool {
  (some(step), some(pass)) = (steps.last(), passes.last()) else return steps.size == passes.size
  earlier = steps[..steps.size - 1]
  spreads_brine(run, earlier, passes[..passes.size - 1])
    and pass.from_m == road_along(earlier).sum(stretch => stretch.length_m)
    and pass.to_m == road_along(steps).sum(stretch => stretch.length_m)
    and not run.overrides.has(step.leg.section)
    and pass.width_m == step.planned.section.width_m
    and pass.strength_percent > 0
    and pass.rate_g_m2 == run.brine_rate(step, pass.strength_percent)
}

proof fn brine_keeps_to(run: Run, steps: [Step], passes: [Pass]) {
  require spreads_brine(run, steps, passes)

  claim keeps_to(run, steps, passes)

  if steps.size > 0 and passes.size > 0 {
    brine_keeps_to(run, steps[..steps.size - 1], passes[..passes.size - 1])
  }
}

proof fn spreads_no_more(run: Run, steps: [Step], passes: [Pass], area: Text) {
  require keeps_to(run, steps, passes)

  claim every pass in passes {
    pass.to_m <= road_along(steps).sum(stretch => stretch.length_m)
  }

  claim tracing.salt_above(area, road_along(steps), passes) <= run.milligrams_on(steps, area) * 1000

  if steps.last() is some(step) and passes.last() is some(pass) {
    (earlier, earlier_passes) = (steps[..steps.size - 1], passes[..passes.size - 1])
    section = step.planned.section
    spreads_no_more(run, earlier, earlier_passes, area)
    tracing.last_pass_adds(area, road_along(earlier), section.stretches, earlier_passes, pass)
  }
}
