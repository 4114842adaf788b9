// A slow, plain model of the service, written from SPEC.md, NOTES.md and README.md. It shares no
// code with the service, and works out every figure afresh from its list of runs.
//
// Roads are 5 m wide and come in blocks of 10 m, and rates are in tenths of a gram per square
// meter. So a block takes 5 g for each tenth, and no amount needs rounding.
import ./plain_settling { PlainRoad }

pub const normal_rate = 200
const grams_per_tenth = 5

// Each block names its area, which is "" for none.
pub data Road { id: Text, is_minor: Bool, blocks: List<Text> }

pub fn Road.salt(self, area: Str, rate: Int) -> Int {
  @blocks.count(block => block == area) * grams_per_tenth * rate
}

pub data Drive { road: Road, planned: Int, limited_by: Text? = none }
pub data Given { section: Text, rate: Int, reason: Text, is_in_force: Bool = true }

// `forecast` counts the forecasts before its own, and `report` has the rate for each block.
pub data Trip {
  winter: Int,
  route: Text,
  forecast: Int,
  drives: List<Drive>,
  overrides: List<Given> = [],
  is_canceled: Bool = false,
  report: List<Int>? = none,
}

pub fn Trip.rate(self, drive: Drive) -> Int {
  given = @overrides.first_where(it => it.is_in_force and it.section == drive.road.id)
  given?.rate else if @is_canceled { 0 } else { drive.planned }
}

pub fn Trip.blocks(self) -> List<Text> { @drives.flat_map(drive => drive.road.blocks) }

pub fn Trip.held(self, area: Str) -> Int {
  if @report is none { @drives.sum(drive => drive.road.salt(area, @rate(drive))) } else { 0 }
}

pub fn Trip.spread(self, area: Str) -> Int {
  rates = @report else return 0
  blocks = @blocks()
  var grams = 0
  for index, rate in rates {
    if blocks[index] == area { grams += rate * grams_per_tenth }
  }

  grams
}

// A route lists its sections, with a minus sign before one that's driven in reverse.
pub data Ledger {
  winter: Int = 2026,
  allowances: List<(Text, Int, Int)> = [],  // area, winter and grams, in the order set
  roads: Map<Text, Road> = Map(),
  routes: Map<Text, List<Text>> = Map(),
  storms: Int? = none,
  forecast: Int = 0,
  trips: List<Trip> = [],
}

pub fn Ledger.allowance(self, area: Str, winter: Int) -> Int {
  @allowances.last_where(it => it.0 == area and it.1 <= winter)?.2 else 0
}

pub fn Ledger.remaining(self, area: Str, winter: Int) -> Int {
  trips = @trips.filter(trip => trip.winter == winter)
  @allowance(area, winter) - trips.sum(trip => trip.held(area) + trip.spread(area))
}

fn Ledger.roads_of(self, route: Str) -> List<Road> {
  @routes[route].map(leg => {
    var road = copy @roads[leg.trim_prefix("-")]
    if leg.starts_with("-") { road.blocks.reverse() }
    road
  })
}

// Returns a road for each drive along it, if each route is run as often as `runs` says.
fn Ledger.drives(self, storms: Int, runs: fn(Str) -> Int) -> List<Road> {
  var drives = List<Road>(), routed = Set<Text>()
  for route, _ in @routes {
    routed.extend(@roads_of(route).map(road => road.id))
    for _ in 0..runs(route) { drives.append(@roads_of(route)) }
  }

  for id, road in @roads {
    if not road.is_minor and not routed.has(id) { drives.grow_by(storms, road) }
  }

  drives
}

// Returns what the minor roads, or the others, take on these drives.
fn need(drives: [Road], area: Str, is_minor: Bool) -> Int {
  drives.filter(road => road.is_minor == is_minor).sum(road => road.salt(area, normal_rate))
}

fn Ledger.drives_to_come(self, planning: Str) -> List<Road> {
  storms = @storms else 0
  @drives(storms, route => {
    made = @trips.count(
      trip => trip.forecast == @forecast and trip.route == route and not trip.is_canceled
    )
    max(storms - made, if route == planning { 1 } else { 0 })
  })
}

pub fn Ledger.kept_back(self, area: Str, planning: Str = "") -> Int {
  max(need(@drives_to_come(planning), area, false), need(@drives(1, _ => 1), area, false))
}

fn Ledger.minor_drive(self, road: Road, route: Str) -> Drive {
  var rate = normal_rate, limited_by: Text? = none
  for area in road.blocks.filter(block => block != "") {
    available = max(@remaining(area, @winter) - @kept_back(area, route), 0)
    affordable = normal_rate * available / need(@drives_to_come(route), area, is_minor: true)
    if affordable < rate {
      rate = affordable
      limited_by = area
    }
  }

  Drive { road, planned: if rate < normal_rate / 2 { 0 } else { rate }, limited_by }
}

fn Ledger.priority_drive(self, road: Road, route: Str) -> Drive {
  drives = @drives_to_come(route)
  roads = @roads.values().filter(it => not it.is_minor).map(it => PlainRoad {
    id: it.id,
    width_cm: 500,
    normal: normal_rate,
    stretches: it.blocks.map(area => (copy area, 10)),
    drives: List.filled(drives.count(drive => drive.id == it.id), 100),
  })

  remaining = Map.of(@allowances, it => (copy it.0, @remaining(it.0, @winter)))
  settled = plain_settling.settle(roads, remaining)
  cut = settled.get(road.id) else return Drive { road, planned: normal_rate }
  Drive {
    road,
    planned: if cut.rate(normal_rate) < normal_rate / 4 { 0 } else { cut.rate(normal_rate) },
    limited_by: cut.area,
  }
}

pub fn Ledger.plan(edit self, route: Str) {
  drives = @roads_of(route).map(road => {
    if road.is_minor { @minor_drive(road, route) } else { @priority_drive(road, route) }
  })

  @trips.push(Trip { winter: @winter, route, forecast: @forecast, drives })
}

pub fn Ledger.cancel(edit self, index: Int) {
  @trips[index].is_canceled = true
  for edit given in @trips[index].overrides { given.is_in_force = false }
}

pub fn Ledger.override(edit self, index: Int, take given: Given) {
  edit trip = @trips[index]
  if not trip.drives.any(drive => drive.road.id == given.section) {
    trip.drives.push(Drive { road: @roads[given.section], planned: 0 })
  }

  for edit earlier in trip.overrides {
    if earlier.section == given.section { earlier.is_in_force = false }
  }

  trip.overrides.push(given)
}
