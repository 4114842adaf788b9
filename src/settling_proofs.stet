// The rule that settling.stet follows, in milligrams, and the lemmas that prove what comes of it.
part of settling

// Each shortage has the lowest share that the earlier ones leave, and after the last no area is
// short.
pub spec fn follows_rule(
  shortages: [Shortage],
  roads: [Road],
  state: State,
  winter: Winter,
) -> Bool {
  is_in_order(shortages, roads, state, winter) and every area: Text {
    need = unsettled_need(roads, shortages, area)
    if need > 0 {
      salt_in(state, winter, area) - spent(roads, shortages, area) >= need
    }
  }
}

spec fn is_in_order(shortages: [Shortage], roads: [Road], state: State, winter: Winter) -> Bool {
  last = shortages.last() else return true
  earlier = shortages[..shortages.size - 1]
  is_in_order(earlier, roads, state, winter) and is_next(last, earlier, roads, state, winter)
}

spec fn is_next(
  next: Shortage,
  earlier: [Shortage],
  roads: [Road],
  state: State,
  winter: Winter,
) -> Bool {
  next.share.available == salt_in(state, winter, next.area) - spent(roads, earlier, next.area)
    and next.share.needed == unsettled_need(roads, earlier, next.area)
    and next.share.available < next.share.needed
    and every area: Text {
      need = unsettled_need(roads, earlier, area)
      if need > 0 {
        goes_first(next, area, salt_in(state, winter, area) - spent(roads, earlier, area), need)
      }
    }
}

spec fn goes_first(shortage: Shortage, area: Str, available: Int, need: Int) -> Bool {
  ours = shortage.share.available * need
  theirs = available * shortage.share.needed
  ours < theirs or (ours == theirs and shortage.area <= area)
}

pub spec fn salt_in(state: State, winter: Winter, area: Str) -> Int {
  if state.areas.row(area) is none { 0 } else { max(state.remaining(area, winter), 0) * 1000 }
}

spec fn is_settled(road: Road, shortages: [Shortage]) -> Bool {
  first_crossed(road.section.stretches, shortages) is not none
}

pub spec fn spent_by(road: Road, shortages: [Shortage], area: Str) -> Int {
  section = road.section
  meters_above(section.stretches, area) * section.width_m.units
    * tenths_spent(section, road.kinds, road.drives, settled_share(section.stretches, shortages))
}

// The sum of the drives' rates, each at this share of its kind's full rate, rounded down.
spec fn tenths_spent(section: Section, kinds: [Kind], drives: [Int], share: Share) -> Int {
  last = kinds.last() else return 0
  n = kinds.size - 1
  tenths_spent(section, kinds[..n], drives, share)
    + scaled(last.tenths_on(section), share) * (drives.get(n) else 0)
}

// What one drive in this kind of weather takes, at the road's settled share.
pub spec fn drive_salt(section: Section, kind: Kind, shortages: [Shortage], area: Str) -> Int {
  claim result >= 0

  meters_above(section.stretches, area) * section.width_m.units
    * scaled(kind.tenths_on(section), settled_share(section.stretches, shortages))
}

spec fn spent(roads: [Road], shortages: [Shortage], area: Str) -> Int {
  roads.sum(road => if is_settled(road, shortages) { spent_by(road, shortages, area) } else { 0 })
}

spec fn unsettled_need(roads: [Road], shortages: [Shortage], area: Str) -> Int {
  roads.sum(road => if is_settled(road, shortages) { 0 } else { road.need(area) })
}

// ## The code's running totals

// An area that needs nothing may be left out.
spec fn has_share(shares: Map<Text, Share>, area: Str, available: Int, need: Int) -> Bool {
  share = shares.get(area) else return need == 0
  share.available == available and share.needed == need
}

spec fn is_spent(
  after: Map<Text, Share>,
  before: Map<Text, Share>,
  section: Section,
  stretches: [Stretch],
  kinds: [Kind],
  drives: [Int],
  given: Share,
) -> Bool {
  every area: Text {
    meters = stretches.sum(stretch => if stretch.area == area { stretch.length_m } else { 0 })
    after.has(area) == before.has(area)
      and has_share(
        after,
        area,
        (before.get(area)?.available else 0)
          - meters * section.width_m.units * tenths_spent(section, kinds, drives, given),
        (before.get(area)?.needed else 0)
          - 1000 * demand.need_above(section, stretches, area, kinds, drives),
      )
  }
}

spec fn is_listed(crossing: Map<Text, List<Str>>, area: Str, id: Str) -> Bool {
  crossing.get(area) is some(ids) and ids.has(id)
}

spec fn is_priority_above(state: State, id: Str, area: Str) -> Bool {
  state.sections.row(id) is some(section)
    and section.class.has_priority()
    and crosses(section.stretches, area)
}

// These two are `spent` and `unsettled_need` partway through a round.
spec fn spent_so_far(roads: [Road], settled: Set<Text>, shortages: [Shortage], area: Str) -> Int {
  roads.sum(road => if settled.has(road.id) { spent_by(road, shortages, area) } else { 0 })
}

spec fn need_so_far(roads: [Road], settled: Set<Text>, area: Str) -> Int {
  roads.sum(road => if settled.has(road.id) { 0 } else { road.need(area) })
}

spec fn are_settled(settled: Set<Text>, roads: [Road], shortages: [Shortage]) -> Bool {
  every road in roads { settled.has(road.id) == is_settled(road, shortages) }
}

proof fn one_more_shortage(section: Section, earlier: [Shortage], next: Shortage) {
  claim identical(
    first_crossed(section.stretches, earlier + [next]),
    first_crossed(section.stretches, earlier)
      else if crosses(section.stretches, next.area) { some(next) } else { none },
  )
}

proof fn begin_round(roads: [Road], settled: Set<Text>, earlier: [Shortage], next: Shortage) {
  require are_settled(settled, roads, earlier)

  claim every area: Text {
    spent_so_far(roads, settled, earlier + [next], area) == spent(roads, earlier, area)
      and need_so_far(roads, settled, area) == unsettled_need(roads, earlier, area)
  }

  claim every road in roads {
    is_settled(road, earlier + [next])
      == (is_settled(road, earlier) or crosses(road.section.stretches, next.area))
  }

  prove every road in roads {
    is_settled(road, earlier + [next])
        == (is_settled(road, earlier) or crosses(road.section.stretches, next.area))
      and if is_settled(road, earlier) {
        settled_share(road.section.stretches, earlier + [next])
          == settled_share(road.section.stretches, earlier)
      }
  }
}

proof fn settle_one(
  roads: [Road],
  before: Set<Text>,
  after: Set<Text>,
  shortages: [Shortage],
  at: Int,
) {
  require 0 <= at < roads.size and every i, road in roads { i == at or road.id != roads[at].id }
  require not before.has(roads[at].id)
  require every road in roads {
    after.has(road.id) == (before.has(road.id) or road.id == roads[at].id)
  }

  claim every area: Text {
    spent_so_far(roads, after, shortages, area)
        == spent_so_far(roads, before, shortages, area) + spent_by(roads[at], shortages, area)
      and need_so_far(roads, after, area) == need_so_far(roads, before, area) - roads[at].need(area)
  }

  n = roads.size - 1
  if at < n { settle_one(roads[..n], before, after, shortages, at) }
}

proof fn end_round(roads: [Road], settled: Set<Text>, shortages: [Shortage]) {
  require are_settled(settled, roads, shortages)

  claim every area: Text {
    spent_so_far(roads, settled, shortages, area) == spent(roads, shortages, area)
      and need_so_far(roads, settled, area) == unsettled_need(roads, shortages, area)
  }
}

// ## What comes of the rule

// All of the drives to come fit in what an area has remaining, at their settled rates.
pub proof fn drives_fit(
  shortages: [Shortage],
  roads: [Road],
  state: State,
  winter: Winter,
  area: Text,
) {
  require follows_rule(shortages, roads, state, winter)
    and every road in roads { are_counts(road.drives) }

  claim roads.sum(road => spent_by(road, shortages, area)) <= salt_in(state, winter, area)

  share_never_falls(shortages, roads, state, winter, area)
  prove every road in roads { spent_by(road, shortages, area) <= road.need(area) } by {
    road_keeps_to_share(road, shortages, area)
  }

  prove roads.sum(road => spent_by(road, shortages, area))
    <= spent(roads, shortages, area) + unsettled_need(roads, shortages, area)
}

// An area settles its roads at no less than the share that it began with.
pub proof fn no_share_is_lowered(
  shortages: [Shortage],
  roads: [Road],
  state: State,
  winter: Winter,
) {
  require is_in_order(shortages, roads, state, winter)
    and every road in roads { are_counts(road.drives) }

  claim every shortage in shortages {
    shortage.share.is_short()
      and is_at_least(
        shortage.share,
        salt_in(state, winter, shortage.area),
        total_need(roads, shortage.area),
      )
  }

  if shortages.last() is some(last) {
    earlier = shortages[..shortages.size - 1]
    no_share_is_lowered(earlier, roads, state, winter)
    share_never_falls(earlier, roads, state, winter, last.area)
  }
}

proof fn share_never_falls(
  shortages: [Shortage],
  roads: [Road],
  state: State,
  winter: Winter,
  area: Text,
) {
  require is_in_order(shortages, roads, state, winter)
    and every road in roads { are_counts(road.drives) }

  claim has_kept_share(
    salt_in(state, winter, area),
    total_need(roads, area),
    spent(roads, shortages, area),
    unsettled_need(roads, shortages, area),
  )

  if shortages.last() is some(last) {
    earlier = shortages[..shortages.size - 1]
    share_never_falls(earlier, roads, state, winter, area)
    prove identical(earlier + [last], shortages)
    round_keeps_to_share(roads, earlier, last, area)
    keep_share(
      salt_in(state, winter, area),
      total_need(roads, area),
      spent(roads, earlier, area),
      unsettled_need(roads, earlier, area),
      spent(roads, shortages, area),
      unsettled_need(roads, shortages, area),
      last.share,
    )
  } else {
    prove every road in roads { road.need(area) >= 0 } by {
      road_keeps_to_share(road, shortages, area)
    }

    prove spent(roads, shortages, area) == 0
      and unsettled_need(roads, shortages, area) == total_need(roads, area)
  }
}

spec fn has_kept_share(salt: Int, first_need: Int, used: Int, need: Int) -> Bool {
  used >= 0
    and need >= 0
    and used + need <= first_need
    and (salt - used) * first_need >= salt * need
}

// Settling roads at a share that's no higher than an area's leaves its other roads at least as
// much.
proof fn keep_share(
  salt: Int,
  first_need: Int,
  used: Int,
  need: Int,
  new_used: Int,
  new_need: Int,
  share: Share,
) {
  require share.is_short()
    and salt >= 0
    and new_need >= 0
    and has_kept_share(salt, first_need, used, need)
  require is_within_share(new_used - used, need - new_need, share)
  require if need > 0 { share.available * need <= (salt - used) * share.needed }

  claim has_kept_share(salt, first_need, new_used, new_need)

  if need > 0 {
    prove (new_used - used) * need <= (need - new_need) * (salt - used) by {
      ratios_in_order(
        new_used - used,
        need - new_need,
        share.available,
        share.needed,
        salt - used,
        need,
      )
    }

    ratios_in_order(salt, first_need, salt - used, need, salt - new_used, new_need)
  }
}

// If a / b <= c / d <= e / f, then a / b <= e / f.
proof fn ratios_in_order(a: Int, b: Int, c: Int, d: Int, e: Int, f: Int) {
  require b >= 0 and d > 0 and f >= 0 and a * d <= c * b and c * f <= e * d

  claim a * f <= e * b
}

// In any area, the roads that a round settles spend no more than its share of what they needed.
proof fn round_keeps_to_share(roads: [Road], earlier: [Shortage], next: Shortage, area: Str) {
  require next.share.is_short() and every road in roads { are_counts(road.drives) }

  claim unsettled_need(roads, earlier + [next], area) >= 0
  claim is_within_share(
    spent(roads, earlier + [next], area) - spent(roads, earlier, area),
    unsettled_need(roads, earlier, area) - unsettled_need(roads, earlier + [next], area),
    next.share,
  )

  if roads.last() is some(last) {
    round_keeps_to_share(roads[..roads.size - 1], earlier, next, area)
    one_more_shortage(last.section, earlier, next)
    road_keeps_to_share(last, earlier + [next], area)
  }
}

proof fn road_keeps_to_share(road: Road, shortages: [Shortage], area: Str) {
  require are_counts(road.drives)

  claim 0 <= spent_by(road, shortages, area) <= road.need(area)
  claim if first_crossed(road.section.stretches, shortages) is some(shortage)
      and shortage.share.is_short() {
    is_within_share(spent_by(road, shortages, area), road.need(area), shortage.share)
  }

  section = road.section
  stretches_keep_to_share(
    section,
    section.stretches,
    area,
    road.kinds,
    road.drives,
    settled_share(section.stretches, shortages),
  )
}

proof fn stretches_keep_to_share(
  section: Section,
  stretches: [Stretch],
  area: Str,
  kinds: [Kind],
  drives: [Int],
  share: Share,
) {
  require are_counts(drives)

  claim is_within_share(
    stretches.sum(stretch => if stretch.area == area { stretch.length_m } else { 0 })
      * section.width_m.units * tenths_spent(section, kinds, drives, share),
    1000 * demand.need_above(section, stretches, area, kinds, drives),
    share,
  )

  if stretches.last() is some(last) {
    stretches_keep_to_share(section, stretches[..stretches.size - 1], area, kinds, drives, share)
    kinds_keep_to_share(section, last, kinds, drives, share)
  }
}

// In each kind, the rate is rounded down and the need is rounded up.
proof fn kinds_keep_to_share(
  section: Section,
  stretch: Stretch,
  kinds: [Kind],
  drives: [Int],
  share: Share,
) {
  require are_counts(drives)

  claim is_within_share(
    stretch.length_m * section.width_m.units * tenths_spent(section, kinds, drives, share),
    1000 * demand.stretch_need(section, stretch, kinds, drives),
    share,
  )

  if kinds.last() is some(last) {
    n = kinds.size - 1
    kinds_keep_to_share(section, stretch, kinds[..n], drives, share)
    full = last.tenths_on(section)
    drives_keep_to_share(
      stretch.length_m * section.width_m.units,
      scaled(full, share),
      full,
      demand.stretch_grams(section, stretch, full),
      drives.get(n) else 0,
      share,
    )
  }
}

proof fn drives_keep_to_share(
  surface: Int,
  rate: Int,
  full: Int,
  grams: Int,
  drives: Int,
  share: Share,
) {
  require surface >= 0 and drives >= 0 and is_within_share(rate, full, share)
  require surface * full <= 1000 * grams

  claim is_within_share(surface * rate * drives, 1000 * grams * drives, share)
}

// What a road spends covers some drives of kind `k`, if it has at least that many to come.
pub proof fn kind_is_spent(road: Road, shortages: [Shortage], area: Str, k: Int, drives: Int) {
  require are_counts(road.drives) and 0 <= k < road.kinds.size
  require 0 <= drives <= (road.drives.get(k) else 0)

  claim drives * drive_salt(road.section, road.kinds[k], shortages, area)
    <= spent_by(road, shortages, area)

  section = road.section
  share = settled_share(section.stretches, shortages)
  tenths_cover_kind(section, road.kinds, road.drives, share, k)
  prove drives * scaled(road.kinds[k].tenths_on(section), share)
    <= tenths_spent(section, road.kinds, road.drives, share)
}

proof fn tenths_cover_kind(section: Section, kinds: [Kind], drives: [Int], share: Share, k: Int) {
  require are_counts(drives)

  claim tenths_spent(section, kinds, drives, share) >= 0
  claim if kinds.get(k) is some(kind) {
    tenths_spent(section, kinds, drives, share)
      >= scaled(kind.tenths_on(section), share) * (drives.get(k) else 0)
  }

  if kinds.size > 0 {
    tenths_cover_kind(section, kinds[..kinds.size - 1], drives, share, k)
  }
}
