// The lemmas that prove that a run's hills and main roads fit in what each area has remaining. All
// of the drives to come do, and the run's are among those.
part of planning

proof fn run_fits(
  sections: [RunSection],
  shortages: [Shortage],
  state: State,
  winter: Winter,
  forecast: Forecast,
  next: NextRun,
  route: Route,
  kind: Kind,
) {
  require identical(state.routes.row(next.route), some(route))
  require kind.id == next.kind and kinds_in(forecast).has(kind)
  require sections.size == route.legs.size
    and every i, leg in route.legs { is_as_driven(sections[i], state, leg, kind.rate_percent) }
  require settling.follows_rule(
    shortages,
    priority_roads(state, forecast, :one_run(next)),
    state,
    winter,
  )

  claim every area: Text {
    settled_salt(sections, shortages, area) <= settling.salt_in(state, winter, area)
  } by {
    mapped = priority_roads(state, forecast, :one_run(next))
    k = kinds_in(forecast).find_where(it => it == kind) else 0
    demand.planned_run_counts(state, forecast, next, route, k)
    prove every road in mapped {
      legs_on(route.legs, road.id) * drive_salt(road.section, kind, shortages, area)
        <= settling.spent_by(road, shortages, area)
    } by {
      settling.kind_is_spent(road, shortages, area, k, legs_on(route.legs, road.id))
    }

    legs_add_up(sections, route.legs, mapped, kind, shortages, area)
    sum_le(
      mapped,
      road => legs_on(route.legs, road.id) * drive_salt(road.section, kind, shortages, area),
      road => settling.spent_by(road, shortages, area),
    )
    settling.drives_fit(shortages, mapped, state, winter, area)
  }
}

proof fn legs_add_up(
  sections: [RunSection],
  legs: [Leg],
  mapped: [Road],
  kind: Kind,
  shortages: [Shortage],
  area: Str,
) {
  require sections.size == legs.size
  require every i, leg in legs {
    if sections[i].class.has_priority() { mapped.any(road => road.id == leg.section) }
  }

  require every i, leg in legs {
    every road in mapped {
      if road.id == leg.section { is_either_way(sections[i], road.section, kind) }
    }
  }

  claim settled_salt(sections, shortages, area)
    <= mapped.sum(road => legs_on(legs, road.id) * drive_salt(road.section, kind, shortages, area))

  if legs.last() is some(last) {
    n = legs.size - 1
    legs_add_up(sections[..n], legs[..n], mapped, kind, shortages, area)
    prove every road in mapped {
      legs_on(legs, road.id)
        == legs_on(legs[..n], road.id) + if road.id == last.section { 1 } else { 0 }
    }

    added = mapped.sum(road => if road.id == last.section {
      drive_salt(road.section, kind, shortages, area)
    } else {
      0
    })

    prove mapped.sum(
      road => legs_on(legs, road.id) * drive_salt(road.section, kind, shortages, area)
    )
      == mapped.sum(
        road => legs_on(legs[..n], road.id) * drive_salt(road.section, kind, shortages, area)
      ) + added
    if mapped.first_where(road => road.id == last.section) is some(found) {
      direction_is_ignored(sections[n], found.section, kind, shortages, area)
    }
  }
}

spec fn is_either_way(driven: RunSection, mapped: Section, kind: Kind) -> Bool {
  driven.width_m == mapped.width_m
    and driven.full_rate.units == kind.tenths_on(mapped)
    and (driven.stretches == mapped.stretches or driven.stretches == mapped.stretches.reversed())
}

proof fn direction_is_ignored(
  driven: RunSection,
  mapped: Section,
  kind: Kind,
  shortages: [Shortage],
  area: Str,
) {
  require is_either_way(driven, mapped, kind)

  claim settled_salt_on(driven, shortages, area) == drive_salt(mapped, kind, shortages, area)

  prove identical(
    rationing.first_crossed(driven.stretches, shortages),
    rationing.first_crossed(mapped.stretches, shortages),
  )
}
