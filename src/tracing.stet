// Converts what a truck reports to dry salt, and divides that among the areas that it crossed.
//
// A meter times a centimeter, a tenth of a gram per square meter and a tenth of a percent is one
// microgram. So amounts in micrograms are exact, and nothing is rounded until the last step.
import json { Json }
import ./roads { Stretch }
import ./units { Distance, Rate, Strength, Width }

const micrograms_per_gram = 1_000_000

// A part of a run with one setting of the spreader. The strength is 100 for dry salt and 0 for
// sand. Passes may overlap, as the salt and the brine of pre-wetted salt do.
pub data Pass is Json {
  from_m: Distance,
  to_m: Distance,
  width_m: Width,
  rate_g_m2: Rate,
  strength_percent: Strength,
} where from_m < to_m, "must end after it begins"

// Returns the grams of dry salt above each area. The key none is for road that's above no area.
pub fn divide(road: [Stretch], passes: [Pass]) -> Map<Text?, Int> {
  require passes.all(pass => pass.to_m <= length(road))

  // The parts add up to all that was spread, to the nearest gram.
  claim -500_000 < result.values().sum() * 1_000_000 - all_salt(passes) <= 500_000

  // Each part is less than a gram from the exact amount.
  claim every area: Text? {
    -1_000_000 < (result.get(area) else 0) * 1_000_000 - salt_above(area, road, passes) < 1_000_000
  }

  // An area that the road doesn't cross pays nothing.
  claim every area: Text? {
    if not road.any(stretch => stretch.area == area) { (result.get(area) else 0) == 0 }
  }

  round_to_grams(micrograms_by_area(road, passes))
}

pub fn length(road: [Stretch]) -> Int { road.sum(stretch => stretch.length_m) }

// Returns the micrograms above each area.
fn micrograms_by_area(road: [Stretch], passes: [Pass]) -> Map<Text?, i128> {
  claim result.values().sum() == salt_between(passes, 0, road.sum(stretch => stretch.length_m))
  claim every area: Text? { (result.get(area) else 0) == salt_above(area, road, passes) }

  var micrograms = Map<Text?, i128>(), start = 0
  for index, stretch in road {
    invariant start == road[..index].sum(each => each.length_m) and start >= 0
    invariant micrograms.values().sum() == salt_between(passes, 0, start)
    invariant every area: Text? {
      (micrograms.get(area) else 0) == salt_above(area, road[..index], passes)
    }

    end = start + stretch.length_m
    proof salt_adds_up(passes, start, end)
    micrograms.get_or_insert(stretch.area, 0) += micrograms_between(passes, start, end)
    start = end
  }

  micrograms
}

fn micrograms_between(passes: [Pass], start: Int, end: Int) -> i128 {
  claim result == salt_between(passes, start, end)

  var total = i128(0)
  for pass in passes {
    meters = min(pass.to_m, end) - max(pass.from_m, start)
    if meters > 0 {
      total += meters * pass.width_m.units * pass.rate_g_m2.units * pass.strength_percent.units
    }
  }

  total
}

// What's rounded off one part is carried into the next, so none of it is lost. The carry starts at
// half a gram, which rounds the total to the nearest gram.
fn round_to_grams(micrograms: Map<Text?, i128>) -> Map<Text?, Int> {
  claim -500_000 < result.values().sum() * 1_000_000 - micrograms.values().sum() <= 500_000
  claim every area: Text? {
    -1_000_000 < (result.get(area) else 0) * 1_000_000 - (micrograms.get(area) else 0) < 1_000_000
  }

  var grams = Map<Text?, Int>(), carry = i128(micrograms_per_gram / 2)
  parts = micrograms.entry_list()
  for index, part in parts {
    invariant 0 <= carry < 1_000_000
    invariant grams.values().sum() * 1_000_000 + carry
      == parts[..index].sum(each => each.value) + 500_000
    invariant every area: Text? {
      grams.has(area) == any i in 0..index { parts[i].key == area }
    }

    invariant every area, rounded in grams {
      -1_000_000 < rounded * 1_000_000 - (micrograms.get(area) else 0) < 1_000_000
    }

    due = part.value + carry
    grams[part.key] = Int(due.floor_div(micrograms_per_gram))
    carry = due.floor_mod(micrograms_per_gram)
  }

  grams
}

// ## What the claims mean, in micrograms

pub spec fn salt_per_meter(pass: Pass) -> Int {
  pass.width_m.units * pass.rate_g_m2.units * pass.strength_percent.units
}

pub spec fn all_salt(passes: [Pass]) -> Int {
  passes.sum(pass => (pass.to_m - pass.from_m) * salt_per_meter(pass))
}

spec fn salt_between(passes: [Pass], start: Int, end: Int) -> Int {
  passes.sum(pass => max(min(pass.to_m, end) - max(pass.from_m, start), 0) * salt_per_meter(pass))
}

pub spec fn salt_above(area: Text?, road: [Stretch], passes: [Pass]) -> Int {
  claim if not road.any(stretch => stretch.area == area) { result == 0 }

  last = road.last() else return 0
  earlier = road[..road.size - 1]
  start = earlier.sum(stretch => stretch.length_m)
  here = if last.area == area { salt_between(passes, start, start + last.length_m) } else { 0 }
  salt_above(area, earlier, passes) + here
}

proof fn salt_adds_up(passes: [Pass], middle: Int, end: Int) {
  require 0 <= middle <= end

  claim salt_between(passes, 0, end)
    == salt_between(passes, 0, middle) + salt_between(passes, middle, end)
}

// A pass that covers just the end of the road adds only what it spreads there.
pub proof fn last_pass_adds(
  area: Text?,
  road: [Stretch],
  end: [Stretch],
  passes: [Pass],
  last: Pass,
) {
  spec start = road.sum(stretch => stretch.length_m)

  require every pass in passes { pass.to_m <= start }
  require last.from_m == start and last.to_m >= start + end.sum(stretch => stretch.length_m)

  claim salt_above(area, road + end, passes + [last])
    == salt_above(area, road, passes)
      + end.sum(stretch => if stretch.area == area { stretch.length_m } else { 0 })
        * salt_per_meter(last)

  if end.last() is some(stretch) {
    earlier = end[..end.size - 1]
    last_pass_adds(area, road, earlier, passes, last)
    from = (road + earlier).sum(each => each.length_m)
    prove salt_between(passes, from, from + stretch.length_m) == 0
    prove salt_between(passes + [last], from, from + stretch.length_m)
      == stretch.length_m * salt_per_meter(last)
  } else {
    later_pass_adds_nothing(area, road, passes, last)
  }
}

proof fn later_pass_adds_nothing(area: Text?, road: [Stretch], passes: [Pass], last: Pass) {
  require last.from_m >= road.sum(stretch => stretch.length_m)

  claim salt_above(area, road, passes + [last]) == salt_above(area, road, passes)

  if road.size > 0 {
    later_pass_adds_nothing(area, road[..road.size - 1], passes, last)
  }
}
