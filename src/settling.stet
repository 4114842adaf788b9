// Finds the areas whose shortages cut the hills and main roads, across the whole map.
//
// The area with the lowest share settles the rate of every such road that crosses it. What those
// roads then can't use in their other areas is left for the roads that are still unsettled.
import ./demand { Need }
import ./rationing { Share, Shortage }
import ./roads { Section }
import ./state { Forecast, State }
import ./units { Rate, Winter }

// Returns them in the order that they're settled. `route` is the one that's being planned.
pub fn find_shortages(
  state: State,
  winter: Winter,
  forecast: Forecast,
  route: Str,
  needs: Map<Text, Need>,
) -> List<Shortage> {
  // These are in milligrams, so that a settled road's salt is counted exactly.
  var shares = Map<Text, Share>()
  for area, need in needs {
    available = i128(max(state.remaining(area, winter), 0)) * 1000
    shares[area] = Share { available, needed: i128(need.priority) * 1000 }
  }

  // With enough salt everywhere, the map needn't be read again.
  if lowest(shares) is none { return [] }
  driven = demand.count_drives(state, forecast, route)
  ids = state.sections.all().keys()
  crossing = priority_roads_by_area(state, ids)

  var shortages = List<Shortage>(), settled = Set<Text>()
  while lowest(shares) is some(shortage) {
    for id in crossing[shortage.area] {
      if not settled.add(id) { continue }
      section = state.sections.get(id) else panic("the ids are the map's")
      drives = driven.get(id)?.to_come else forecast.storms
      spend(edit shares, section, drives, shortage.share.scale(section.rate_g_m2))
    }

    shortages.push(shortage)
  }

  shortages
}

// Returns the area with the lowest share, or none if no area is short. A tie goes to the first id.
fn lowest(shares: Map<Text, Share>) -> Shortage? {
  var found: Shortage? = none
  for area, share in shares {
    is_first = match found {
      none => share.is_short()
      some(other) => share.is_short()
        and (share.is_below(other.share) or (not other.share.is_below(share) and area < other.area))
    }

    if is_first { found = Shortage { area, share } }
  }

  found
}

// The store keeps a large map packed, so this holds just ids. Copies of the sections could take
// more memory than a small server has.
fn priority_roads_by_area(state: State, ids: [Text]) -> Map<Text, List<Str>> {
  from ids

  var crossing = Map<Text, List<Str>>()
  for id in ids {
    section = state.sections.get(id) else panic("the ids are the map's")
    if not section.class.has_priority() { continue }
    for stretch in section.stretches {
      area = stretch.area else continue
      crossing.get_or_insert(area, []).push(id)
    }
  }

  crossing
}

// Counts a road's drives as spent at this rate, in every area that it crosses.
fn spend(edit shares: Map<Text, Share>, section: Section, drives: Int, rate: Rate) {
  for stretch in section.stretches {
    area = stretch.area else continue
    edit share = shares.get(area) else panic("the needs include every hill's and main road's")
    share.available -= i128(stretch.length_m * section.width_m.units * rate.units) * drives
    share.needed -= i128(demand.normal_grams(section, stretch) * 1000) * drives
  }
}
