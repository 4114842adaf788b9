import ./roads { Class, Stretch }
import ./tracing { Pass }
import ./units { Length, Width }

// At its full rate, it takes 10 kg in each of these areas.
fn road(class: Class, areas: [Str]) -> RunSection {
  stretches = areas.map(area => Stretch { length_m: 100, area })
  RunSection { name: "Road", class, width_m: 5, full_rate: 20, stretches }
}

// Each group needs 40 kg.
fn budget(remaining: Int) -> Budget {
  Budget { remaining, need: Need { priority: 40_000, minor: 40_000, kept_back: 40_000 } }
}

// Each area that's short has the share that it would have alone. settling.tests has the real
// shares.
fn plan_by_area(sections: [RunSection], budgets: Map<Text, Budget>) -> List<Instruction> {
  var shortages = budgets.filter_map((area, it) => {
    share = Share { available: max(it.remaining, 0), needed: it.need.priority }
    if share.is_short() { Shortage { area, share } } else { none }
  })

  shortages.sort_with((a, b) => a.is_before(b))
  plan(sections, :all, budgets, shortages)
}

fn rates(remaining: Int) -> Text {
  sections = [road(:minor, ["a"]), road(:hill, ["a"]), road(:main, ["a"])]
  orders = plan_by_area(sections, Map.of_pairs([("a", budget(remaining))]))
  orders.map(order => "{order.action()} {order.rate}").join(", ")
}

test "as salt runs out, minor roads are reduced and sanded before the others are touched" {
  expect rates(80_000) == "salt 20.0, salt 20.0, salt 20.0"
  expect rates(79_999) == "reduce 19.9, salt 20.0, salt 20.0"
  expect rates(60_000) == "reduce 10.0, salt 20.0, salt 20.0"
  expect rates(59_999) == "sand 0.0, salt 20.0, salt 20.0"
  expect rates(40_000) == "sand 0.0, salt 20.0, salt 20.0"
  expect rates(39_999) == "sand 0.0, reduce 19.9, reduce 19.9"
  expect rates(10_000) == "sand 0.0, reduce 5.0, reduce 5.0"
  expect rates(each(9_999, 0, -5)) == "sand 0.0, sand 0.0, sand 0.0"
}

test "a section follows its shortest area, and a shortage doesn't reach beyond its area" {
  outside = RunSection { ..road(:minor, ["a"]), stretches: [Stretch { length_m: 100 }] }
  sections = [road(:hill, ["a", "b", "c"]), road(:minor, ["c"]), outside]
  budgets: Map<Text, Budget> =
    Map.of_pairs([("a", budget(30_000)), ("b", budget(20_000)), ("c", budget(80_000))])
  orders = plan_by_area(sections, budgets)
  expect orders[0].rate == 10 and orders[0].limited_by == "b"
  expect orders[1].action() == :salt and orders[2].action() == :salt
}

test "the largest needs don't overflow" {
  most = Int.max_value()
  vast = Budget {
    remaining: 1_000_000_000_000,
    need: Need { priority: most, minor: most, kept_back: most },
  }

  orders = plan_by_area([road(:hill, ["a"]), road(:minor, ["a"])], Map.of_pairs([("a", vast)]))
  expect orders.all(order => order.action() == :sand)
}

type Short = Int where 1 <= it <= 50
data Sample { class: Class, width: Width, rate: Rate where it > 0, in_a: Short, in_b: Short }

test "a truck that follows its instructions is charged no more than was ordered or left" (
  samples: List<Sample>,
  percent: u8,
) {
  sections = samples.map(sample => {
    stretches: List<Stretch> = [
      Stretch { length_m: sample.in_a, area: "a" },
      Stretch { length_m: sample.in_b, area: "b" },
    ]
    RunSection {
      name: "Road",
      class: sample.class,
      width_m: sample.width,
      full_rate: sample.rate,
      stretches,
    }
  })

  var budgets = Map<Text, Budget>()
  for area in ["a", "b"] {
    priority = full_milligrams(sections, area, true).ceil_div(1000)
    minor = full_milligrams(sections, area, false).ceil_div(1000)
    remaining = (priority + minor) * percent / 200
    budgets[area] = Budget { remaining, need: Need { priority, minor, kept_back: priority } }
  }

  orders = plan_by_area(sections, budgets)
  var passes = List<Pass>(), from_m = 0
  for order in orders {
    to_m = from_m + tracing.length(order.section.stretches)
    passes.push(Pass {
      from_m,
      to_m,
      width_m: order.section.width_m,
      rate_g_m2: order.rate,
      strength_percent: 100,
    })

    from_m = to_m
  }

  charged = tracing.divide(sections.flat_map(section => section.stretches), passes)
  for area, each_budget in budgets {
    expect (charged.get(area) else 0) <= grams_ordered(orders, area) <= each_budget.remaining
  }
}
