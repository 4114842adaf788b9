// A slow, plain model of how hills and main roads are settled, written from the four steps in
// README.md. It shares no code with the service, and works out every share afresh in each round.
//
// Rates are in tenths of a gram per square meter, so a meter, a centimeter and a tenth make 1 mg.

// Each stretch is an area, which is "" for none, and its meters. `drives` is those still to come.
pub data PlainRoad {
  id: Text,
  width_cm: Int,
  normal: Int,
  stretches: List<(Text, Int)>,
  drives: Int,
}

pub fn PlainRoad.meters(self, area: Str) -> List<Int> {
  @stretches.filter(it => it.0 == area).map(it => it.1)
}

// In milligrams, with each stretch rounded up to a gram.
pub fn PlainRoad.need(self, area: Str) -> Int {
  @drives * @meters(area).sum(meters => (meters * @width_cm * @normal).round_up(1000))
}

pub fn PlainRoad.spent(self, area: Str, rate: Int) -> Int {
  @drives * @meters(area).sum() * @width_cm * rate
}

pub data Settled { rate: Int, area: Text }

// `remaining` is in grams. A road that's left out of the result keeps its normal rate.
pub fn settle(roads: [PlainRoad], remaining: Map<Text, Int>) -> Map<Text, Settled> {
  var settled = Map<Text, Settled>()
  loop {
    unsettled = roads.filter(road => not settled.has(road.id))
    var lowest = "", has = i128(1), needs = i128(1)
    for area in remaining.keys().sorted() {
      spent = roads.sum(road => road.spent(area, settled.get(road.id)?.rate else 0))
      left = max(remaining[area] * 1000 - spent, 0)
      need = unsettled.sum(road => road.need(area))
      if need > 0 and left * needs < has * need {
        lowest = area
        has = left
        needs = need
      }
    }

    if lowest == "" { return settled }
    for road in unsettled.filter(road => not road.meters(lowest).is_empty()) {
      settled[road.id] = Settled { rate: Int(road.normal * has / needs), area: lowest }
    }
  }
}
