// A slow, plain model of how hills and main roads are settled, written from the four steps in
// README.md. It shares no code with the service, and works out every share afresh in each round.
//
// Rates are in tenths of a gram per square meter, so a meter, a centimeter and a tenth make 1 mg.

// Each stretch is an area, which is "" for none, and its meters. `drives` has the percentage of
// each drive that's still to come.
pub data PlainRoad {
  id: Text,
  width_cm: Int,
  normal: Int,
  stretches: List<(Text, Int)>,
  drives: List<Int>,
}

pub fn PlainRoad.meters(self, area: Str) -> List<Int> {
  @stretches.filter(it => it.0 == area).map(it => it.1)
}

pub fn full_rate(normal: Int, percent: Int) -> Int { min((normal * percent).ceil_div(100), 10_000) }

fn PlainRoad.full_rates(self) -> List<Int> { @drives.map(percent => full_rate(@normal, percent)) }

// In milligrams, with each stretch rounded up to a gram.
pub fn PlainRoad.need(self, area: Str) -> Int {
  @full_rates().sum(full => @meters(area).sum(meters => (meters * @width_cm * full).round_up(1000)))
}

// `rate` says what a drive gets, given its full rate.
pub fn PlainRoad.spent(self, area: Str, rate: fn(Int) -> Int) -> Int {
  @meters(area).sum() * @width_cm * @full_rates().sum(full => rate(full))
}

pub data Settled { has: i128, needs: i128, area: Text }

pub fn Settled.rate(self, full: Int) -> Int { Int(full * @has / @needs) }

// `remaining` is in grams. A road that's left out of the result keeps its full rates.
pub fn settle(roads: [PlainRoad], remaining: Map<Text, Int>) -> Map<Text, Settled> {
  var settled = Map<Text, Settled>()
  loop {
    unsettled = roads.filter(road => not settled.has(road.id))
    var lowest = "", has = i128(1), needs = i128(1)
    for area in remaining.keys().sorted() {
      spent = roads.sum(road => road.spent(area, full => settled.get(road.id)?.rate(full) else 0))
      left = max(remaining[area] * 1000 - spent, 0)
      need = unsettled.sum(road => road.need(area))
      if need > 0 and left * needs < has * need {
        lowest = area
        has = left
        needs = need
      }
    }

    if lowest == "" { return settled }
    for road in unsettled.filter(road => not road.meters(lowest).is_empty()) {
      settled[road.id] = Settled { has, needs, area: lowest }
    }
  }
}
