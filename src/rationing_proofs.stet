// The terms that rationing.stet's claims use, in milligrams, and the lemmas that prove them.
part of rationing

pub spec fn meters_above(section: Section, area: Str) -> Int {
  claim result >= 0 and (result > 0) == section.crosses(area)

  section.stretches.sum(stretch => if stretch.area == area { stretch.length_m } else { 0 })
}

pub spec fn salt_on(section: Section, area: Str, rate: Rate) -> Int {
  claim result >= 0 and (result > 0) == (section.crosses(area) and rate > 0)

  meters_above(section, area) * section.width_m.units * rate.units
}

pub spec fn ordered(orders: [Instruction], area: Str) -> Int {
  orders.sum(order => salt_on(order.section, area, order.rate))
}

// The next two count just the roads that have priority, or just those that don't.
pub spec fn ordered_for(orders: [Instruction], area: Str, has_priority: Bool) -> Int {
  orders.sum(order => {
    if order.section.class.has_priority() == has_priority {
      salt_on(order.section, area, order.rate)
    } else {
      0
    }
  })
}

pub spec fn normal_salt(sections: [Section], area: Str, has_priority: Bool) -> Int {
  sections.sum(section => {
    if section.class.has_priority() == has_priority {
      salt_on(section, area, section.rate_g_m2)
    } else {
      0
    }
  })
}

// `given` is no larger a part of `normal` than the group can afford.
pub spec fn is_within_share(given: Int, normal: Int, share: Share) -> Bool {
  0 <= given <= normal and given * share.needed <= normal * share.available
}

// The rate is the normal one in proportion to the salt that there is, rounded down to a tenth. It's
// sand if that's under half of the normal one on a minor road, or under a quarter on another.
pub spec fn fair_rate(section: Section, available: Int, needed: Int) -> Int {
  normal = section.rate_g_m2.units
  fair = if needed > 0 { normal * max(available, 0) / needed } else { normal }
  is_too_little = if section.class is :minor { fair * 2 < normal } else { fair * 4 < normal }
  if is_too_little { 0 } else { fair }
}

pub spec fn is_fair_cut(cut: Instruction, available: Int, needed: Int) -> Bool {
  cut.rate.units == fair_rate(cut.section, available, needed)
}

pub spec fn first_crossed(section: Section, shortages: [Shortage]) -> Shortage? {
  shortages.first_where(shortage => section.crosses(shortage.area))
}

// A hill's or a main road's rate in tenths, even if that's too low to spread.
pub spec fn settled_rate(section: Section, shortages: [Shortage]) -> Int {
  claim 0 <= result <= section.rate_g_m2.units

  scaled(section.rate_g_m2.units, settled_share(section, shortages))
}

// It's the same for every kind of weather.
pub spec fn settled_share(section: Section, shortages: [Shortage]) -> Share {
  first_crossed(section, shortages)?.share else Share { available: 1, needed: 1 }
}

pub spec fn scaled(tenths: Int, share: Share) -> Int {
  claim if tenths >= 0 { is_within_share(result, tenths, share) }

  if share.is_short() { tenths * share.available / share.needed } else { tenths }
}

pub spec fn is_as_settled(order: Instruction, shortages: [Shortage]) -> Bool {
  match first_crossed(order.section, shortages) {
    none => order.rate == order.section.rate_g_m2 and order.limited_by is none
    some(shortage) => order.limited_by == shortage.area
      and is_fair_cut(order, shortage.share.available, shortage.share.needed)
  }
}

// What one drive takes at the settled rate.
pub spec fn settled_salt_on(section: Section, shortages: [Shortage], area: Str) -> Int {
  claim result >= 0

  meters_above(section, area) * section.width_m.units * settled_rate(section, shortages)
}

pub spec fn settled_salt(sections: [Section], shortages: [Shortage], area: Str) -> Int {
  sections.sum(section => if section.class.has_priority() {
    settled_salt_on(section, shortages, area)
  } else {
    0
  })
}

pub spec fn is_at_least(share: Share, available: Int, needed: Int) -> Bool {
  needed > 0 and share.available * needed >= max(available, 0) * share.needed
}

proof fn larger_share_is_no_worse(section: Section, share: Share, available: Int, needed: Int) {
  require share.is_short() and is_at_least(share, available, needed)

  claim available < needed
  claim fair_rate(section, share.available, share.needed) >= fair_rate(section, available, needed)

  normal = section.rate_g_m2.units
  lower = normal * max(available, 0) / needed
  prove lower * needed <= normal * max(available, 0)
}

proof fn rates_add_up(
  sections: [Section],
  orders: [Instruction],
  shortages: [Shortage],
  area: Str,
) {
  require orders.size == sections.size
  require every i, order in orders {
    order.section == sections[i]
      and if order.section.class.has_priority() {
        order.rate.units <= settled_rate(order.section, shortages)
      }
  }

  claim ordered_for(orders, area, true)
    <= settled_salt(sections, shortages, area)
    <= normal_salt(sections, area, true)

  if orders.last() is some(last) {
    n = orders.size - 1
    rates_add_up(sections[..n], orders[..n], shortages, area)
    prove if last.section.class.has_priority() {
      salt_on(last.section, area, last.rate) <= settled_salt_on(last.section, shortages, area)
    }
  }
}

// If each section stays within a share, so does their sum.
proof fn shares_add_up(
  sections: [Section],
  orders: [Instruction],
  area: Str,
  has_priority: Bool,
  share: Share,
) {
  require orders.size == sections.size
  require every i, order in orders {
    order.section == sections[i]
      and if order.section.class.has_priority() == has_priority and order.section.crosses(area) {
        is_within_share(order.rate.units, order.section.rate_g_m2.units, share)
      }
  }

  claim is_within_share(
    ordered_for(orders, area, has_priority),
    normal_salt(sections, area, has_priority),
    share,
  )

  if orders.last() is some(last) {
    n = orders.size - 1
    shares_add_up(sections[..n], orders[..n], area, has_priority, share)
    if last.section.class.has_priority() == has_priority and last.section.crosses(area) {
      add_to_share(
        ordered_for(orders[..n], area, has_priority),
        normal_salt(sections[..n], area, has_priority),
        meters_above(last.section, area) * last.section.width_m.units,
        last.rate.units,
        last.section.rate_g_m2.units,
        share,
      )
    }
  }
}

proof fn add_to_share(
  given: Int,
  normal: Int,
  surface: Int,
  rate: Int,
  normal_rate: Int,
  share: Share,
) {
  require surface >= 0
    and is_within_share(given, normal, share)
    and is_within_share(rate, normal_rate, share)

  claim is_within_share(given + surface * rate, normal + surface * normal_rate, share)
}

// A group that stays within its share uses no more than is available to it.
proof fn share_is_available(given: Int, normal: Int, share: Share) {
  require is_within_share(given, normal, share) and normal <= share.needed * 1000

  claim given <= share.available * 1000
}
