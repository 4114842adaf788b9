// Finds the areas whose shortages cut the hills and main roads, across the whole map.
//
// The area with the lowest share settles the rate of every such road that crosses it. What those
// roads then can't use in their other areas is left for the roads that are still unsettled.
part settling_proofs

import ./demand { Need, Road, amount, needed, priority_roads, total_need }
import ./rationing {
  Share, Shortage, first_crossed, is_at_least, is_within_share, meters_above, settled_rate,
  settled_salt_on,
}
import ./roads { Section, Stretch }
import ./state { Forecast, State }
import ./units { Rate, Winter }

// Returns them in the order that they're settled. `route` is the one that's being planned.
pub fn find_shortages(
  state: State,
  winter: Winter,
  forecast: Forecast,
  route: Str,
  needs: Map<Text, Need>,
) -> List<Shortage> {
  proved require every area: Text {
    amount(needs, area, :priority) == needed(state, forecast, route, area, :priority)
  }

  spec all_roads = priority_roads(state, forecast, route)
  claim follows_rule(result, all_roads, state, winter)

  var shares = first_shares(state, winter, needs)
  var shortages = List<Shortage>(), settled = Set<Text>()
  proof demand.roads_add_up(state, forecast, route)
  prove every area: Text {
    spent(all_roads, shortages, area) == 0
      and unsettled_need(all_roads, shortages, area) == total_need(all_roads, area)
  }

  // With enough salt everywhere, the map needn't be read again.
  if lowest(shares) is none { return shortages }
  driven = demand.count_drives(state, forecast, route)
  ids = state.sections.all().keys()
  crossing = priority_roads_by_area(state, ids)

  // A round leaves its area needing nothing, so there's at most one for each area.
  while lowest(shares) is some(shortage) {
    invariant is_in_order(shortages, all_roads, state, winter)
    invariant are_settled(settled, all_roads, shortages)
    invariant every area: Text {
      has_share(
        shares,
        area,
        salt_in(state, winter, area) - spent(all_roads, shortages, area),
        unsettled_need(all_roads, shortages, area),
      )
    }

    prove is_next(shortage, shortages, all_roads, state, winter)
    spec so_far = shortages + [shortage]
    proof begin_round(all_roads, settled, shortages, shortage)
    its_roads = crossing[shortage.area]
    for index, id in its_roads {
      invariant every road in all_roads {
        settled.has(road.id) == (is_settled(road, shortages) or its_roads[..index].has(road.id))
      }

      invariant every area: Text {
        has_share(
          shares,
          area,
          salt_in(state, winter, area) - spent_so_far(all_roads, settled, so_far, area),
          need_so_far(all_roads, settled, area),
        )
      }

      spec before = settled
      if not settled.add(id) { continue }
      section = state.sections.get(id) else panic("the ids are the map's")
      drives = driven.get(id)?.to_come else forecast.storms
      rate = shortage.share.scale(section.rate_g_m2)
      spec at = all_roads.find_where(road => road.id == id) else 0
      prove at < all_roads.size
        and all_roads[at].id == id
        and identical(all_roads[at].section, section)
      prove all_roads[at].drives == drives
      prove rate.units == settled_rate(section, so_far) by {
        one_more_shortage(section, shortages, shortage)
      }

      proof settle_one(all_roads, before, settled, so_far, at)
      spend(edit shares, section, drives, rate)
    }

    proof end_round(all_roads, settled, so_far)
    shortages.push(shortage)
  }

  shortages
}

// These are in milligrams, so that a settled road's salt is counted exactly.
fn first_shares(state: State, winter: Winter, needs: Map<Text, Need>) -> Map<Text, Share> {
  claim every area: Text {
    has_share(result, area, salt_in(state, winter, area), 1000 * amount(needs, area, :priority))
  }

  var shares = Map<Text, Share>()
  for area, need in needs {
    available = i128(max(state.remaining(area, winter), 0)) * 1000
    shares[area] = Share { available, needed: need.priority * 1000 }
  }

  shares
}

// Returns the area with the lowest share, or none if no area is short.
fn lowest(shares: Map<Text, Share>) -> Shortage? {
  claim (result is none) == shares.all((_, share) => not share.is_short())
  claim if result is some(first) {
    shares.get(first.area) == first.share
      and first.share.is_short()
      and every area, share in shares {
        if share.needed > 0 { goes_first(first, area, share.available, share.needed) }
      }
  }

  var found: Shortage? = none
  for area, share in shares {
    invariant if found is some(best) {
      shares.get(best.area) == best.share and best.share.is_short()
    }

    invariant every seen, its in shares {
      if its.is_short() and not _rest.has(seen) {
        found is some(best) and goes_first(best, seen, its.available, its.needed)
      }
    }

    if not share.is_short() { continue }
    shortage = Shortage { area, share }
    if found is some(best) and best.is_before(shortage) { continue }
    found = shortage
  }

  found
}

// The store keeps a large map packed, so this holds just ids. Copies of the sections could take
// more memory than a small server has.
fn priority_roads_by_area(state: State, ids: [Text]) -> Map<Text, List<Str>> {
  from ids

  claim every area: Text {
    every id: Text {
      is_listed(result, area, id) == (ids.has(id) and is_priority_above(state, id, area))
    }
  }

  var crossing = Map<Text, List<Str>>()
  for id in ids {
    section = state.sections.get(id) else panic("the ids are the map's")
    if not section.class.has_priority() { continue }
    spec before = crossing
    for done, stretch in section.stretches {
      invariant every area: Text {
        every other: Text {
          is_listed(crossing, area, other)
            == (is_listed(before, area, other)
              or (other == id and section.stretches[..done].any(it => it.area == area)))
        }
      }

      area = stretch.area else continue
      crossing.get_or_insert(area, []).push(id)
    }
  }

  crossing
}

// Counts a road's drives as spent at this rate, in every area that it crosses.
fn spend(edit shares: Map<Text, Share>, section: Section, drives: Int, rate: Rate) {
  claim is_spent(shares, old shares, section, section.stretches, drives, rate)

  for index, stretch in section.stretches {
    invariant is_spent(shares, old shares, section, section.stretches[..index], drives, rate)

    area = stretch.area else continue
    edit share = shares.get(area) else panic("the needs include every hill's and main road's")
    share.available -= i128(stretch.length_m * section.width_m.units * rate.units) * drives
    share.needed -= i128(demand.normal_grams(section, stretch) * 1000) * drives
  }
}
