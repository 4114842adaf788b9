// A slow, plain model of the service, written from SPEC.md, NOTES.md and README.md. It shares no
// code with the service, and works out every figure afresh from its list of runs.
//
// Roads are 5 m wide and come in blocks of 10 m, and rates are in tenths of a gram per square
// meter. So a block takes 5 g for each tenth, and no amount needs rounding.
import ./plain_settling { PlainRoad, full_rate }

const normal_rate = 200
const grams_per_tenth = 5

// Each block names its area, which is "" for none.
pub data Road { id: Text, is_minor: Bool, blocks: List<Text> }

pub fn Road.salt(self, area: Str, rate: Int) -> Int {
  @blocks.count(block => block == area) * grams_per_tenth * rate
}

pub data PlainKind { id: Text, count: Int, percent: Int = 100, is_priority: Bool = false }

pub fn PlainKind.full(self) -> Int { full_rate(normal_rate, @percent) }

pub data Drive { road: Road, planned: Int, limited_by: Text? = none }
pub data Given { section: Text, rate: Int, reason: Text, is_in_force: Bool = true }

// `is_counted` means that it came after the latest forecast, or is listed there. `report` has the
// rate for each block.
pub data Trip {
  winter: Int,
  route: Text,
  kind: PlainKind,
  drives: List<Drive>,
  is_counted: Bool = true,
  overrides: List<Given> = [],
  is_canceled: Bool = false,
  report: List<Int>? = none,
  reported_by: Text = "",
}

pub fn Trip.rate(self, drive: Drive) -> Int {
  given = @overrides.first_where(it => it.is_in_force and it.section == drive.road.id)
  given?.rate else if @is_canceled { 0 } else { drive.planned }
}

pub fn Trip.action(self, drive: Drive) -> Text {
  is_overridden = @overrides.any(it => it.is_in_force and it.section == drive.road.id)
  if @kind.is_priority and drive.road.is_minor and not is_overridden { return "skip" }
  if @rate(drive) == 0 { "sand" } else if @rate(drive) < @kind.full() { "reduce" } else { "salt" }
}

// The strength is in tenths of a percent, so a tenth of brine carries that many thousandths of a
// tenth of salt.
pub fn Trip.brine(self, drive: Drive, strength: Int) -> Int {
  wanted = @rate(drive) * 1000
  below = wanted / strength
  is_overridden = @overrides.any(it => it.is_in_force and it.section == drive.road.id)
  if not is_overridden and drive.road.blocks.any(block => block != "") { return below }
  if wanted - below * strength < (below + 1) * strength - wanted { below } else { below + 1 }
}

pub fn Trip.blocks(self) -> List<Text> { @drives.flat_map(drive => drive.road.blocks) }

pub fn Trip.held(self, area: Str) -> Int {
  if @report is none { @drives.sum(drive => drive.road.salt(area, @rate(drive))) } else { 0 }
}

pub fn Trip.spread(self, area: Str) -> Int {
  rates = @report else return 0
  blocks = @blocks()
  var grams = 0
  for index, rate in rates {
    if blocks[index] == area { grams += rate * grams_per_tenth }
  }

  grams
}

// A route lists its sections, with a minus sign before one that's driven in reverse.
pub data Ledger {
  winter: Int = 2026,
  allowances: List<(Text, Int, Int)> = [],  // area, winter and grams, in the order set
  roads: Map<Text, Road> = Map(),
  routes: Map<Text, List<Text>> = Map(),
  kinds: List<PlainKind> = [],  // with the storms, so it's empty only if there's no forecast
  trips: List<Trip> = [],
}

pub fn Ledger.allowance(self, area: Str, winter: Int) -> Int {
  @allowances.sorted_by(it => it.1).last_where(it => it.0 == area and it.1 <= winter)?.2 else 0
}

pub fn Ledger.remaining(self, area: Str, winter: Int) -> Int {
  trips = @trips.filter(trip => trip.winter == winter)
  @allowance(area, winter) - trips.sum(trip => trip.held(area) + trip.spread(area))
}

fn Ledger.roads_of(self, route: Str) -> List<Road> {
  @routes[route].map(leg => {
    var road = copy @roads[leg.trim_prefix("-")]
    if leg.starts_with("-") { road.blocks.reverse() }
    road
  })
}

// Returns a road and a kind for each drive, if each route is run as often as `runs` says.
fn Ledger.drives(self, kind: PlainKind, runs: fn(Str) -> Int) -> List<(Road, PlainKind)> {
  var drives = List<Road>(), routed = Set<Text>()
  for route, _ in @routes {
    routed.extend(@roads_of(route).map(road => road.id))
    for _ in 0..runs(route) { drives.append(@roads_of(route)) }
  }

  for id, road in @roads {
    if not road.is_minor and not routed.has(id) { drives.grow_by(kind.count, road) }
  }

  drives.map(road => (copy road, copy kind))
}

// Returns what the minor roads, or the others, take on these drives.
fn need(drives: [(Road, PlainKind)], area: Str, is_minor: Bool) -> Int {
  drives
    .filter(((road, kind)) => road.is_minor == is_minor and not (is_minor and kind.is_priority))
    .sum(((road, kind)) => road.salt(area, kind.full()))
}

fn Ledger.runs_left(self, route: Str, kind: PlainKind) -> Int {
  made = @trips.count(trip => {
    trip.is_counted and trip.route == route and trip.kind.id == kind.id and not trip.is_canceled
  })

  max(kind.count - made, 0)
}

// `planning` is the route and the kind of a run that's being planned. The route * is all of them.
fn Ledger.drives_to_come(self, planning: (Str, Str)) -> List<(Road, PlainKind)> {
  @kinds.flat_map(kind => @drives(kind, route => {
    is_planned = (planning.0 == route or planning.0 == "*") and planning.1 == kind.id
    max(@runs_left(route, kind), if is_planned { 1 } else { 0 })
  }))
}

pub fn Ledger.kept_back(self, area: Str, planning: (Str, Str) = ("", "")) -> Int {
  one_storm = @drives(PlainKind { id: "storm", count: 1 }, _ => 1)
  max(need(@drives_to_come(planning), area, false), need(one_storm, area, false))
}

fn Ledger.minor_drive(self, road: Road, route: Str, kind: PlainKind) -> Drive {
  if kind.is_priority { return Drive { road, planned: 0 } }
  var rate = kind.full(), limited_by: Text? = none
  kept_for = if @runs_left(route, kind) == 0 { "*" } else { route }
  for area in road.blocks.filter(block => block != "") {
    available = max(@remaining(area, @winter) - @kept_back(area, (kept_for, kind.id)), 0)
    affordable =
      kind.full() * available / need(@drives_to_come((route, kind.id)), area, is_minor: true)
    if affordable < rate {
      rate = affordable
      limited_by = area
    }
  }

  Drive { road, planned: if rate * 2 < kind.full() { 0 } else { rate }, limited_by }
}

fn Ledger.priority_drive(self, road: Road, route: Str, kind: PlainKind) -> Drive {
  drives = @drives_to_come((route, kind.id))
  roads = @roads.values().filter(it => not it.is_minor).map(it => PlainRoad {
    id: it.id,
    width_cm: 500,
    normal: normal_rate,
    stretches: it.blocks.map(area => (copy area, 10)),
    drives: drives.filter(drive => drive.0.id == it.id).map(drive => drive.1.percent),
  })

  remaining = Map.of(@allowances, it => (copy it.0, @remaining(it.0, @winter)))
  settled = plain_settling.settle(roads, remaining)
  cut = settled.get(road.id) else return Drive { road, planned: kind.full() }
  rate = cut.rate(kind.full())
  Drive { road, planned: if rate * 4 < kind.full() { 0 } else { rate }, limited_by: cut.area }
}

pub fn Ledger.plan(edit self, route: Str, kind: PlainKind) {
  drives = @roads_of(route).map(road => {
    if road.is_minor { @minor_drive(road, route, kind) } else { @priority_drive(road, route, kind) }
  })

  @trips.push(Trip { winter: @winter, route, kind, drives })
}

pub fn Ledger.cancel(edit self, index: Int) {
  @trips[index].is_canceled = true
  for edit given in @trips[index].overrides { given.is_in_force = false }
}

pub fn Ledger.override(edit self, index: Int, take given: Given) {
  edit trip = @trips[index]
  if not trip.drives.any(drive => drive.road.id == given.section) {
    trip.drives.push(Drive { road: @roads[given.section], planned: 0 })
  }

  for edit earlier in trip.overrides {
    if earlier.section == given.section { earlier.is_in_force = false }
  }

  trip.overrides.push(given)
}
