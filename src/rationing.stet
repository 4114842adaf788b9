// Decides, for each section of a run, whether to salt, to reduce the rate or to use sand.
//
// Hills and main roads share all that an area has left, as settling.stet works out, and minor roads
// share what those wouldn't need at their full rates. Each group's salt is spread evenly over the
// expected weather, so a section's rate doesn't depend on where it comes in a route.
part rationing_proofs

import json { Json }
import ./roads { RunSection, Stretch, crosses }
import ./units { Amount, Rate, Tenths }
import ./weather { Roads }

// What an area's roads need, in grams. It's for all of the expected weather at its full rates, and
// includes the run that's being planned. `kept_back` is what minor roads may not touch.
pub data Need { priority: Amount, minor: Amount, kept_back: Amount } where kept_back >= priority

// An area's position, in grams.
pub data Budget { remaining: Int, need: Need }

// `limited_by` is the area whose shortage lowered the rate. A rate of 0 means sand, unless the run
// skips the road.
pub data Instruction { section: RunSection, rate: Rate, limited_by: Text? = none }

pub type Action = salt | reduce | sand | skip
pub Action is Json

pub fn Instruction.action(self) -> Action {
  if @rate == 0 { :sand } else if @rate < @section.full_rate { :reduce } else { :salt }
}

// An area that cuts its hills and main roads to this share, unless an earlier shortage has cut
// them.
pub data Shortage { area: Text, share: Share }

// The lower share is settled first, and a tie goes to the first id.
pub fn Shortage.is_before(self, other: Shortage) -> Bool {
  ours = @share.available * other.share.needed
  theirs = other.share.available * @share.needed
  ours < theirs or (ours == theirs and @area < other.area)
}

// `budgets` has every area that the sections cross.
pub fn plan(
  sections: [RunSection],
  treated: Roads,
  budgets: Map<Text, Budget>,
  shortages: [Shortage],
) -> List<Instruction> {
  require budgets.all((area, budget) => {
    full_milligrams(sections, area, true).ceil_div(1000) <= budget.need.priority
      and (treated is :priority
        or full_milligrams(sections, area, false).ceil_div(1000) <= budget.need.minor)
  })

  proved require every area, budget in budgets {
    settled_salt(sections, shortages, area) <= max(budget.remaining, 0) * 1000
  }

  proved require every shortage in shortages {
    shortage.share.is_short()
      and if sections.any(section => section.crosses(shortage.area)) {
        budgets.get(shortage.area) is some(budget)
          and is_at_least(shortage.share, budget.remaining, budget.need.priority)
      }
  }

  claim result.size == sections.size
  claim every i, order in result {
    order.section == sections[i] and order.rate <= order.section.full_rate
  }

  claim every order in result {
    if order.section.class.has_priority() { is_as_settled(order, shortages) }
  }

  claim every order in result {
    if treated is :priority and order.section.class is :minor {
      order.rate == 0 and order.limited_by is none
    }
  }

  // No area is given more than it has left.
  claim every area, budget in budgets { ordered(result, area) <= max(budget.remaining, 0) * 1000 }

  // Minor roads get none of what's kept back.
  claim every area, budget in budgets {
    ordered_for(result, area, false) <= max(budget.remaining - budget.need.kept_back, 0) * 1000
  }

  // If minor roads get any salt, there's still enough for the later runs on hills and main roads.
  claim every area, budget in budgets {
    if ordered_for(result, area, false) > 0 {
      budget.remaining * 1000 - ordered(result, area)
        >= budget.need.priority * 1000 - full_salt(sections, area, true)
    }
  }

  // A hill or a main road loses salt only to an area that's short, where all minor roads get sand.
  claim every cut in result {
    if cut.section.class.has_priority() and cut.rate < cut.section.full_rate {
      cut.limited_by is some(area)
        and cut.section.crosses(area)
        and budgets.get(area) is some(budget)
        and budget.remaining < budget.need.priority
        and every other in result {
          if other.section.class is :minor and other.section.crosses(area) { other.rate == 0 }
        }
    }
  }

  // Nor does a minor road lose salt without a shortage, unless it's skipped.
  claim every cut in result {
    if treated is :all and cut.section.class is :minor and cut.rate < cut.section.full_rate {
      cut.limited_by is some(area)
        and cut.section.crosses(area)
        and budgets.get(area) is some(budget)
        and budget.remaining - budget.need.kept_back < budget.need.minor
    }
  }

  // A cut goes no deeper than its area's shortage calls for.
  claim every cut in result {
    if cut.rate < cut.section.full_rate and not treated.skips(cut.section.class) {
      cut.limited_by is some(area)
        and budgets.get(area) is some(budget)
        and if cut.section.class is :minor {
          is_fair_cut(cut, budget.remaining - budget.need.kept_back, budget.need.minor)
        } else {
          cut.rate.units >= fair_rate(cut.section, budget.remaining, budget.need.priority)
        }
    }
  }

  orders = sections.map(section => {
    if section.class.has_priority() {
      instruct_priority(section, shortages)
    } else if treated.skips(section.class) {
      Instruction { section, rate: 0 }
    } else {
      instruct_minor(section, budgets)
    }
  })

  prove every area, budget in budgets {
    ordered_for(orders, area, false) <= budget.minor_share().available * 1000
  } by {
    // Each minor road keeps to their share, so together they do.
    shares_add_up(sections, orders, area, false, budget.minor_share())
    share_is_available(
      ordered_for(orders, area, false),
      full_salt(sections, area, false),
      budget.minor_share(),
    )
  }

  prove every area: Text {
    ordered_for(orders, area, true)
      <= min(full_salt(sections, area, true), settled_salt(sections, shortages, area))
  } by {
    rates_add_up(sections, orders, shortages, area)
  }

  prove every area: Text {
    ordered(orders, area) == ordered_for(orders, area, true) + ordered_for(orders, area, false)
  }

  prove every cut in orders {
    if cut.section.class.has_priority() and cut.rate < cut.section.full_rate {
      cut.limited_by is some(area)
        and cut.section.crosses(area)
        and budgets.get(area) is some(budget)
        and budget.remaining < budget.need.priority
        and cut.rate.units >= fair_rate(cut.section, budget.remaining, budget.need.priority)
    }
  } by {
    if first_crossed(cut.section.stretches, shortages) is some(shortage)
        and budgets.get(shortage.area) is some(budget) {
      larger_share_is_no_worse(cut.section, shortage.share, budget.remaining, budget.need.priority)
    }
  }

  orders
}

// Too little salt won't clear a road, but would still reach the groundwater.
fn useful_rate(section: RunSection, rate: Rate) -> Rate {
  is_useful = rate * (if section.class.has_priority() { 4 } else { 2 }) >= section.full_rate
  if is_useful { rate } else { 0 }
}

// A hill or a main road follows the first shortage whose area it crosses.
fn instruct_priority(section: RunSection, shortages: [Shortage]) -> Instruction {
  proved require section.class.has_priority() and shortages.all(it => it.share.is_short())

  claim result.section == section and is_as_settled(result, shortages)
  claim result.rate.units <= settled_rate(section, shortages)

  shortage = shortages.first_where(it => section.crosses(it.area))
    else return Instruction { section, rate: section.full_rate }
  rate = useful_rate(section, shortage.share.scale(section.full_rate))
  Instruction { section, rate, limited_by: shortage.area }
}

// A minor road gets the lowest rate that any of its areas can afford.
fn instruct_minor(section: RunSection, budgets: Map<Text, Budget>) -> Instruction {
  claim result.section == section and result.rate <= section.full_rate
  claim every area, budget in budgets {
    if section.crosses(area) {
      is_within_share(result.rate.units, section.full_rate.units, budget.minor_share())
    }
  }

  claim if result.rate < section.full_rate {
    result.limited_by is some(area)
      and section.crosses(area)
      and budgets.get(area) is some(budget)
      and budget.minor_share().is_short()
      and is_fair_cut(result, budget.minor_share().available, budget.minor_share().needed)
  }

  var rate: Rate = section.full_rate, limited_by: Text? = none
  for stretch in section.stretches {
    invariant rate <= section.full_rate

    area = stretch.area else continue
    budget = budgets.get(area) else panic("every area that's crossed has a budget")
    affordable = budget.minor_share().scale(section.full_rate)
    if affordable < rate {
      rate = affordable
      limited_by = area
    }
  }

  Instruction { section, rate: useful_rate(section, rate), limited_by }
}

// What one group of roads may use in an area, and what it would use at its full rates. Both are
// in the same unit.
pub data Share { available: Amount, needed: Amount }

fn Budget.minor_share(self) -> Share {
  Share { available: max(@remaining, @need.kept_back) - @need.kept_back, needed: @need.minor }
}

pub fn Share.is_short(self) -> Bool { @available < @needed }

pub fn Share.scale(self, full: Rate) -> Rate {
  claim result <= full and is_within_share(result.units, full.units, self)
  claim if not @is_short() { result == full }
  claim if @is_short() { result.units == full.units * @available / @needed }

  if not @is_short() { return full }
  Tenths.units(Int(full.units * @available / @needed))
}

// A meter times a centimeter and a tenth of a gram per square meter is one milligram.
fn milligrams_above(area: Str, section: RunSection, rate: Rate) -> Int {
  claim result == salt_on(section, area, rate)

  meters = section.stretches.sum(stretch => if stretch.area == area { stretch.length_m } else { 0 })
  meters * section.width_m.units * rate.units
}

fn full_milligrams(sections: [RunSection], area: Str, has_priority: Bool) -> Int {
  claim result == full_salt(sections, area, has_priority)

  var total = 0
  for section in sections {
    if section.class.has_priority() == has_priority {
      total += milligrams_above(area, section, section.full_rate)
    }
  }

  total
}

// Returns the salt that these instructions put on an area, rounded up to a gram.
pub fn grams_ordered(orders: [Instruction], area: Str) -> Int {
  claim 0 <= result * 1000 - ordered(orders, area) < 1000

  var milligrams = 0
  for index, order in orders {
    invariant milligrams == ordered(orders[..index], area)

    milligrams += milligrams_above(area, order.section, order.rate)
  }

  milligrams.ceil_div(1000)
}
