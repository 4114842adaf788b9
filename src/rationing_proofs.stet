// The terms that rationing.stet's claims use, in milligrams, and the lemmas that prove them.
part of rationing

pub spec fn meters_above(stretches: [Stretch], area: Str) -> Int {
  claim result >= 0 and (result > 0) == crosses(stretches, area)

  stretches.sum(stretch => if stretch.area == area { stretch.length_m } else { 0 })
}

pub spec fn salt_on(section: RunSection, area: Str, rate: Rate) -> Int {
  claim result >= 0 and (result > 0) == (section.crosses(area) and rate > 0)

  meters_above(section.stretches, area) * section.width_m.units * rate.units
}

pub spec fn ordered(orders: [Instruction], area: Str) -> Int {
  orders.sum(order => salt_on(order.section, area, order.rate))
}

// The next two count just the roads that have priority, or just those that don't.
pub spec fn ordered_for(orders: [Instruction], area: Str, has_priority: Bool) -> Int {
  orders.sum(order => {
    if order.section.class.has_priority() == has_priority {
      salt_on(order.section, area, order.rate)
    } else {
      0
    }
  })
}

pub spec fn full_salt(sections: [RunSection], area: Str, has_priority: Bool) -> Int {
  sections.sum(section => {
    if section.class.has_priority() == has_priority {
      salt_on(section, area, section.full_rate)
    } else {
      0
    }
  })
}

// `given` is no larger a part of `full` than the group can afford.
pub spec fn is_within_share(given: Int, full: Int, share: Share) -> Bool {
  0 <= given <= full and given * share.needed <= full * share.available
}

// The rate is the full one in proportion to the salt that there is, rounded down to a tenth. It's
// sand if that's under half of the full one on a minor road, or under a quarter on another.
pub spec fn fair_rate(section: RunSection, available: Int, needed: Int) -> Int {
  full = section.full_rate.units
  fair = if needed > 0 { full * max(available, 0) / needed } else { full }
  is_too_little = if section.class is :minor { fair * 2 < full } else { fair * 4 < full }
  if is_too_little { 0 } else { fair }
}

pub spec fn is_fair_cut(cut: Instruction, available: Int, needed: Int) -> Bool {
  cut.rate.units == fair_rate(cut.section, available, needed)
}

pub spec fn first_crossed(stretches: [Stretch], shortages: [Shortage]) -> Shortage? {
  shortages.first_where(shortage => crosses(stretches, shortage.area))
}

// A hill's or a main road's rate in tenths, even if that's too low to spread.
pub spec fn settled_rate(section: RunSection, shortages: [Shortage]) -> Int {
  claim 0 <= result <= section.full_rate.units

  scaled(section.full_rate.units, settled_share(section.stretches, shortages))
}

// It's the same for every kind of weather.
pub spec fn settled_share(stretches: [Stretch], shortages: [Shortage]) -> Share {
  first_crossed(stretches, shortages)?.share else Share { available: 1, needed: 1 }
}

pub spec fn scaled(tenths: Int, share: Share) -> Int {
  claim if tenths >= 0 { is_within_share(result, tenths, share) }

  if share.is_short() { tenths * share.available / share.needed } else { tenths }
}

pub spec fn is_as_settled(order: Instruction, shortages: [Shortage]) -> Bool {
  match first_crossed(order.section.stretches, shortages) {
    none => order.rate == order.section.full_rate and order.limited_by is none
    some(shortage) => order.limited_by == shortage.area
      and is_fair_cut(order, shortage.share.available, shortage.share.needed)
  }
}

// What one drive takes at the settled rate.
pub spec fn settled_salt_on(section: RunSection, shortages: [Shortage], area: Str) -> Int {
  claim result >= 0

  meters_above(section.stretches, area) * section.width_m.units * settled_rate(section, shortages)
}

pub spec fn settled_salt(sections: [RunSection], shortages: [Shortage], area: Str) -> Int {
  sections.sum(section => if section.class.has_priority() {
    settled_salt_on(section, shortages, area)
  } else {
    0
  })
}

pub spec fn is_at_least(share: Share, available: Int, needed: Int) -> Bool {
  needed > 0 and share.available * needed >= max(available, 0) * share.needed
}

proof fn larger_share_is_no_worse(section: RunSection, share: Share, available: Int, needed: Int) {
  require share.is_short() and is_at_least(share, available, needed)

  claim available < needed
  claim fair_rate(section, share.available, share.needed) >= fair_rate(section, available, needed)

  full = section.full_rate.units
  lower = full * max(available, 0) / needed
  prove lower * needed <= full * max(available, 0)
}

proof fn rates_add_up(
  sections: [RunSection],
  orders: [Instruction],
  shortages: [Shortage],
  area: Str,
) {
  require orders.size == sections.size
  require every i, order in orders {
    order.section == sections[i]
      and if order.section.class.has_priority() {
        order.rate.units <= settled_rate(order.section, shortages)
      }
  }

  claim ordered_for(orders, area, true)
    <= settled_salt(sections, shortages, area)
    <= full_salt(sections, area, true)

  if orders.last() is some(last) {
    n = orders.size - 1
    rates_add_up(sections[..n], orders[..n], shortages, area)
    prove if last.section.class.has_priority() {
      salt_on(last.section, area, last.rate) <= settled_salt_on(last.section, shortages, area)
    }
  }
}

// If each section stays within a share, so does their sum.
proof fn shares_add_up(
  sections: [RunSection],
  orders: [Instruction],
  area: Str,
  has_priority: Bool,
  share: Share,
) {
  require orders.size == sections.size
  require every i, order in orders {
    order.section == sections[i]
      and if order.section.class.has_priority() == has_priority and order.section.crosses(area) {
        is_within_share(order.rate.units, order.section.full_rate.units, share)
      }
  }

  claim is_within_share(
    ordered_for(orders, area, has_priority),
    full_salt(sections, area, has_priority),
    share,
  )

  if orders.last() is some(last) {
    n = orders.size - 1
    shares_add_up(sections[..n], orders[..n], area, has_priority, share)
    if last.section.class.has_priority() == has_priority and last.section.crosses(area) {
      add_to_share(
        ordered_for(orders[..n], area, has_priority),
        full_salt(sections[..n], area, has_priority),
        meters_above(last.section.stretches, area) * last.section.width_m.units,
        last.rate.units,
        last.section.full_rate.units,
        share,
      )
    }
  }
}

proof fn add_to_share(
  given: Int,
  full: Int,
  surface: Int,
  rate: Int,
  full_rate: Int,
  share: Share,
) {
  require surface >= 0
    and is_within_share(given, full, share)
    and is_within_share(rate, full_rate, share)

  claim is_within_share(given + surface * rate, full + surface * full_rate, share)
}

// A group that stays within its share uses no more than is available to it.
proof fn share_is_available(given: Int, full: Int, share: Share) {
  require is_within_share(given, full, share) and full <= share.needed * 1000

  claim given <= share.available * 1000
}
