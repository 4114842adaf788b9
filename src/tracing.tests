fn stretch(length_m: units.Length, area: Text?) -> Stretch { Stretch { length_m, area } }

fn pass(
  from_m: Distance,
  to_m: Distance,
  width_m: Width,
  rate_g_m2: Rate,
  strength_percent: Strength,
) -> Pass {
  Pass { from_m, to_m, width_m, rate_g_m2, strength_percent }
}

test "dry salt counts in full, brine by its strength, and sand not at all" {
  road = [stretch(1000, "a")]
  expect divide(road, [pass(0, 1000, 3.5, 20, 100)]).get("a") == 70_000
  expect divide(road, [pass(0, 1000, 3.5, 20, 23)]).get("a") == 16_100
  expect divide(road, [pass(0, 1000, 3.5, 300, 0)]).get("a") == 0
  expect divide(road, [pass(0, 1000, 3.5, 14, 100), pass(0, 1000, 3.5, 6, 23)]).get("a") == 53_830
}

test "a pass is cut at the boundaries, and an area that's crossed twice pays for both" {
  road = [stretch(100, "a"), stretch(200, none), stretch(300, "b"), stretch(400, "a")]
  grams = divide(road, [pass(50, 700, 1, 1, 100)])
  expect grams.get("a") == 150 and grams.get(none) == 200 and grams.get("b") == 300
}

test "fractions of a gram are neither dropped nor each rounded up" {
  road = [stretch(1, "a"), stretch(1, "b"), stretch(1, "c"), stretch(1, "d")]
  expect divide(road, [pass(0, 4, 1, 1, 25)]).values().sum() == 1
  expect divide(road, [pass(0, 4, 1, 1, 50)]).values().sum() == 2
}

test "the largest amounts don't overflow" {
  road = List.filled(20, stretch(100_000, "a"))
  passes = List.filled(5000, pass(0, 2_000_000, 30, 1000, 100))
  expect divide(road, passes).get("a") == 300_000_000_000_000
}

type Place = a | b | outside
type Few = Int where 1 <= it <= 9
data Setting { from: u8, meters: Few, width: Width, rate: Rate, strength: Strength }

test "it agrees with a walk along the road, a meter at a time" (
  parts: List<(Few, Place)>,
  settings: List<Setting>,
) {
  var road = List<Stretch>(), meters = List<Text?>()
  for (size, place) in parts {
    area: Text? = if place is :outside { none } else { "{place}" }
    road.push(stretch(size, area))
    meters.grow_by(size, area)
  }

  if meters.is_empty() { return }

  var passes = List<Pass>(), exact = Map<Text?, Int>()
  for setting in settings {
    from = setting.from % meters.size
    to = min(from + setting.meters, meters.size)
    passes.push(pass(from, to, setting.width, setting.rate, setting.strength))
    for meter in from..to {
      exact.get_or_insert(meters[meter], 0) += setting.width.units * setting.rate.units
        * setting.strength.units
    }
  }

  grams = divide(road, passes)
  expect (grams.values().sum() * 1_000_000 - exact.values().sum()).abs() <= 500_000
  for area, charged in grams {
    expect (charged * 1_000_000 - (exact.get(area) else 0)).abs() < 1_000_000
  }
}
