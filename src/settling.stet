// Finds the areas whose shortages cut the hills and main roads, across the whole map.
//
// The area with the lowest share settles every such road that crosses it, at that share in every
// kind of weather. What those roads then can't use in their other areas is left for the roads that
// are still unsettled.
part settling_proofs

import ./demand { Imminent, Road, are_counts, needed, priority_need, priority_roads, total_need }
import ./rationing {
  Need, Share, Shortage, first_crossed, is_at_least, is_within_share, meters_above, scaled,
  settled_share,
}
import ./roads { Section, Stretch, crosses }
import ./state { Forecast, State }
import ./units { Winter }
import ./weather { Kind }

// Returns them in the order that they're settled.
pub fn find_shortages(
  state: State,
  winter: Winter,
  forecast: Forecast,
  imminent: Imminent,
  needs: Map<Text, Need>,
) -> List<Shortage> {
  proved require every area: Text {
    priority_need(needs, area) == needed(state, forecast, imminent, area, :priority)
  }

  spec all_roads = priority_roads(state, forecast, imminent)
  claim follows_rule(result, all_roads, state, winter)

  var shares = first_shares(state, winter, needs)
  var shortages = List<Shortage>(), settled = Set<Text>()
  proof demand.roads_add_up(state, forecast, imminent)
  prove every area: Text {
    spent(all_roads, shortages, area) == 0
      and unsettled_need(all_roads, shortages, area) == total_need(all_roads, area)
  }

  // With enough salt everywhere, the map needn't be read again.
  if lowest(shares) is none { return shortages }
  kinds = forecast.all_kinds()
  unrouted = demand.Drives.on_no_route(kinds)
  driven = demand.count_drives(state, forecast, imminent)
  ids = state.sections.all().keys()
  crossing = priority_roads_by_area(state, ids)

  // A round leaves its area needing nothing, so there's at most one for each area.
  while lowest(shares) is some(shortage) {
    invariant is_in_order(shortages, all_roads, state, winter)
    invariant are_settled(settled, all_roads, shortages)
    invariant every area: Text {
      has_share(
        shares,
        area,
        salt_in(state, winter, area) - spent(all_roads, shortages, area),
        unsettled_need(all_roads, shortages, area),
      )
    }

    prove is_next(shortage, shortages, all_roads, state, winter)
    spec so_far = shortages + [shortage]
    proof begin_round(all_roads, settled, shortages, shortage)
    its_roads = crossing[shortage.area]
    for index, id in its_roads {
      invariant every road in all_roads {
        settled.has(road.id) == (is_settled(road, shortages) or its_roads[..index].has(road.id))
      }

      invariant every area: Text {
        has_share(
          shares,
          area,
          salt_in(state, winter, area) - spent_so_far(all_roads, settled, so_far, area),
          need_so_far(all_roads, settled, area),
        )
      }

      spec before = settled
      if not settled.add(id) { continue }
      section = state.sections.get(id) else panic("the ids are the map's")
      drives = (driven.get(id) else unrouted).to_come
      spec at = all_roads.find_where(road => road.id == id) else 0
      prove at < all_roads.size
        and all_roads[at].id == id
        and identical(all_roads[at].section, section)
      prove identical(all_roads[at].kinds, kinds) and identical(all_roads[at].drives, drives)
      prove shortage.share == settled_share(section.stretches, so_far) by {
        one_more_shortage(section, shortages, shortage)
      }

      proof settle_one(all_roads, before, settled, so_far, at)
      spend(edit shares, section, kinds, drives, shortage.share)
    }

    proof end_round(all_roads, settled, so_far)
    shortages.push(shortage)
  }

  shortages
}

// These are in milligrams, so that a settled road's salt is counted exactly.
fn first_shares(state: State, winter: Winter, needs: Map<Text, Need>) -> Map<Text, Share> {
  claim every area: Text {
    has_share(result, area, salt_in(state, winter, area), 1000 * priority_need(needs, area))
  }

  var shares = Map<Text, Share>()
  for area, need in needs {
    available = i128(max(state.remaining(area, winter), 0)) * 1000
    shares[area] = Share { available, needed: need.priority * 1000 }
  }

  shares
}

// Returns the area with the lowest share, or none if no area is short.
fn lowest(shares: Map<Text, Share>) -> Shortage? {
  claim (result is none) == shares.all((_, share) => not share.is_short())
  claim if result is some(first) {
    shares.get(first.area) == first.share
      and first.share.is_short()
      and every area, share in shares {
        if share.needed > 0 { goes_first(first, area, share.available, share.needed) }
      }
  }

  var found: Shortage? = none
  for area, share in shares {
    invariant if found is some(best) {
      shares.get(best.area) == best.share and best.share.is_short()
    }

    invariant every seen, its in shares {
      if its.is_short() and not _rest.has(seen) {
        found is some(best) and goes_first(best, seen, its.available, its.needed)
      }
    }

    if not share.is_short() { continue }
    shortage = Shortage { area, share }
    if found is some(best) and best.is_before(shortage) { continue }
    found = shortage
  }

  found
}

// The store keeps a large map packed, so this holds just ids. Copies of the sections could take
// more memory than a small server has.
fn priority_roads_by_area(state: State, ids: [Text]) -> Map<Text, List<Str>> {
  from ids

  claim every area: Text {
    every id: Text {
      is_listed(result, area, id) == (ids.has(id) and is_priority_above(state, id, area))
    }
  }

  var crossing = Map<Text, List<Str>>()
  for id in ids {
    section = state.sections.get(id) else panic("the ids are the map's")
    if not section.class.has_priority() { continue }
    spec before = crossing
    for done, stretch in section.stretches {
      invariant every area: Text {
        every other: Text {
          is_listed(crossing, area, other)
            == (is_listed(before, area, other)
              or (other == id and section.stretches[..done].any(it => it.area == area)))
        }
      }

      area = stretch.area else continue
      crossing.get_or_insert(area, []).push(id)
    }
  }

  crossing
}

// Counts a road's drives as spent at this share of each kind's full rate, in every area that it
// crosses.
fn spend(
  edit shares: Map<Text, Share>,
  section: Section,
  kinds: [Kind],
  drives: [Int],
  given: Share,
) {
  claim is_spent(shares, old shares, section, section.stretches, kinds, drives, given)

  var tenths = 0
  for k, kind in kinds {
    invariant tenths == tenths_spent(section, kinds[..k], drives, given)

    tenths += given.scale(kind.rate_on(section)).units * drives[k]
  }

  for index, stretch in section.stretches {
    invariant is_spent(
      shares,
      old shares,
      section,
      section.stretches[..index],
      kinds,
      drives,
      given,
    )

    area = stretch.area else continue
    edit share = shares.get(area) else panic("the needs include every hill's and main road's")
    share.available -= i128(stretch.length_m * section.width_m.units) * tenths
    share.needed -= demand.grams_to_come(section, stretch, kinds, drives) * 1000
  }
}
