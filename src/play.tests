// Makes the same random changes to the server and to the model in ledger.tests, and compares them.
import json
import random { Rng }
import server/scenarios { Reply, kill, start }
import /test/bodies { Pass, kind_of, report_of, run_of }
import ./ledger { Given, Ledger, PlainKind, Road, Trip }
import ./town { Town, brine_of, instructions_of, path_of }
import ./units { Tenths }

const area_ids: List<Text> = ["a", "b"]
const section_ids: List<Text> = ["s0", "s1", "s2", "s3"]
const route_ids: List<Text> = ["r0", "r1"]

// `paths` has the server's path for each of the model's trips.
pub type Play { town: Town, rng: Rng, ledger: Ledger = Ledger {}, paths: List<Text> = [] }

pub fn Play.new(take town: Town, seed: u32) -> Play {
  var play = Play { town, rng: random.new(seed) }
  for area in area_ids { play.set_allowance(area) }
  for section in section_ids { play.map_section(section) }
  for route in route_ids { play.map_route(route) }
  play.set_forecast()
  play.plan()
  play
}

pub fn Play.take_a_step(edit self) {
  trip = @rng.below(@paths.size)
  match @rng.below(42) {
    0..=11 => @plan()
    12..=17 => @override(trip)
    18..=21 => @cancel(trip)
    22..=28 => @report(trip)
    29..=31 => @set_forecast()
    32..=34 => @set_allowance(@pick(area_ids))
    35 | 36 => @map_section(@pick(section_ids))
    37 => @map_route(@pick(route_ids))
    38 => @wait_for_next_winter()
    39 | 40 => @set_next_allowance(@pick(area_ids))
    else => {
      kill()
      start([])
    }
  }

  @compare_brine(trip, 1 + @rng.below(1000))
  for area in area_ids { @compare_total(area, @ledger.winter) }
}

pub fn Play.compare_everything(self) {
  for index, path in @paths { @compare_run(index, @town.truck.get(path)) }
  for area in area_ids {
    for winter in 2026..=@ledger.winter + 2 {
      @compare_total(area, winter)
      @compare_charges(area, winter)
    }
  }
}

// ## The changes

fn Play.pick(edit self, choices: [Text]) -> Text { choices[@rng.below(choices.size)] }

// It's near what's been used, so that the areas are often short, but seldom empty.
fn Play.set_allowance(edit self, area: Str) {
  winter = @ledger.winter
  grams = @ledger.allowance(area, winter) - @ledger.remaining(area, winter) + @rng.below(30_000)
  @town.set_allowance(area, grams)
  @ledger.allowances.push((area, winter, grams))
}

// It's sometimes the same as this winter's, and then has to outlast a change to that one.
fn Play.set_next_allowance(edit self, area: Str) {
  winter = @ledger.winter
  grams = if @rng.below(3) == 0 { @ledger.allowance(area, winter) } else { @rng.below(30_000) }
  paths = [winter - 1, winter].map(it => "/areas?winter={it}")
  before = paths.map(path => @town.truck.get(path).body)
  @town.set_allowance(area, grams, winter + 1)
  @ledger.allowances.push((area, winter + 1, grams))
  expect paths.map(path => @town.truck.get(path).body) == before
}

fn Play.map_section(edit self, id: Str) {
  class = @pick(["hill", "main", "minor", "minor"])
  blocks = List.filled_by(1 + @rng.below(3), _ => @pick(["a", "a", "b", ""]))
  @town.map_section(id, class, blocks.map(area => (10, area[..])))
  @ledger.roads[id] = Road { id, is_minor: class == "minor", blocks }
}

fn Play.map_route(edit self, id: Str) {
  legs = List.filled_by(1 + @rng.below(3), _ => @pick(["", "-"]) + @pick(section_ids))
  @town.map_route(id, legs.map(leg => leg[..]))
  @ledger.routes[id] = legs
}

fn Play.set_forecast(edit self) {
  storms = @rng.below(4)
  others = List.filled_by(@rng.below(3), i => PlainKind {
    id: "k{i}",
    count: @rng.below(3),
    percent: 1 + @rng.below(if i == 0 { 100 } else { 300 }),
    is_priority: @rng.below(2) == 0,
  })

  kinds = others.map(it => {
    kind_of(it.id, it.count, it.percent, if it.is_priority { "priority" } else { "all" })
  })

  var listed = List<Text>()
  for index, path in @paths {
    edit trip = @ledger.trips[index]
    trip.is_counted = trip.winter == @ledger.winter and @rng.below(3) == 0
    if trip.is_counted { listed.push(path) }
  }

  @town.save_forecast(storms, kinds, including: listed)
  @ledger.kinds = [PlainKind { id: "storm", count: storms }]
  @ledger.kinds.append(others)
}

fn Play.wait_for_next_winter(edit self) {
  if @ledger.winter > 2026 { return }
  @town = @town.wait_for_next_winter()
  @ledger.winter += 1
  @ledger.kinds.clear()
}

fn Play.plan(edit self) {
  route = @pick(route_ids)
  if @ledger.kinds.is_empty() {
    expect @town.supervisor.post("/runs", run_of(route)).status() == 409
    return @set_forecast()
  }

  kind = @ledger.kinds[@rng.below(@ledger.kinds.size)]
  run = @town.plan(route, kind.id)
  @ledger.plan(route, kind)
  @paths.push(path_of(run))
  @compare_run(@paths.size - 1, run)
  expect instructions_of(run).map(it => it.limited_by)
    == @ledger.trips[@paths.size - 1].drives.map(it => it.limited_by)
}

fn Play.cancel(edit self, index: Int) {
  run = @town.try_cancel(@paths[index])
  is_reported = @ledger.trips[index].report is not none
  expect run.status() == if is_reported { 409 } else { 200 }
  if is_reported { return }
  @ledger.cancel(index)
  @compare_run(index, run)
}

// Whatever has gone before, it has to be accepted.
fn Play.override(edit self, index: Int) {
  (section, reason) = (@pick(section_ids), "Reason {@rng.below(1_000_000)}")
  grams: Int? = if @rng.below(2) == 0 { none } else { @rng.below(4) * 10 }
  run = @town.override(@paths[index], section, reason, grams)
  @ledger.override(index, Given {
    section,
    rate: grams.map(it => it * 10) else @ledger.trips[index].kind.full(),
    reason,
  })

  @compare_run(index, run)
}

// It's a first report, a repeat or a correction, and the truck may have ignored its instructions.
fn Play.report(edit self, index: Int) {
  trip = @ledger.trips[index]
  var rates = trip.drives.flat_map(drive => List.filled(drive.road.blocks.size, trip.rate(drive)))
  if @rng.below(2) == 0 {
    rates = List.filled_by(1 + @rng.below(rates.size), _ => @rng.below(300))
  }

  is_by_truck = @rng.below(2) == 0
  sender = if is_by_truck { @town.truck } else { @town.supervisor }
  run = sender.put("{@paths[index]}/report", report_of(passes_at(rates)))
  is_refused =
    is_by_truck and trip.report is some(last) and (last != rates or trip.reported_by != sender.name)
  expect run.status() == if is_refused { 409 } else { 200 }
  if is_refused { return }
  if trip.report != rates { @ledger.trips[index].reported_by = sender.name }
  @ledger.trips[index].report = rates
  @compare_run(index, run)
}

// There's a rate, in tenths, for each block of 10 m.
fn passes_at(rates: [Int]) -> List<Pass> {
  List.filled_by(rates.size, i => Pass {
    from_m: i * 10,
    to_m: i * 10 + 10,
    rate_g_m2: Tenths.units(rates[i]),
  })
}

fn in_tenths(tenths: Int) -> Text { "{tenths / 10}.{tenths % 10}" }

// ## The comparisons

fn Play.compare_run(self, index: Int, run: Reply) {
  trip = @ledger.trips[index]
  expect run.int_at("instructions.size") == trip.drives.size
  expect run.text_at("kind") == trip.kind.id
  var from_m = 0
  for i, drive in trip.drives {
    expect run.int_at("instructions.{i}.from_m") == from_m
    from_m += drive.road.blocks.size * 10
    expect run.int_at("instructions.{i}.to_m") == from_m
    expect run.text_at("instructions.{i}.section") == drive.road.id
    expect run.text_at("instructions.{i}.action") == trip.action(drive)
    expect run.text_at("instructions.{i}.rate_g_m2") == in_tenths(trip.rate(drive))
    expect run.text_at("instructions.{i}.width_m") == "5.00"
  }

  is_called_off = trip.is_canceled and not trip.overrides.any(given => given.is_in_force)
  status = if trip.report is not none {
    "reported"
  } else if is_called_off {
    "canceled"
  } else {
    "open"
  }

  expect run.text_at("status") == status
  expect run.int_at("outside_areas_g") == trip.spread("")
  expect run.int_at("spread_g") == trip.spread("") + trip.spread("a") + trip.spread("b")

  crossed = area_ids.filter(area => trip.blocks().has(area))
  expect json.decode<List<Share>>(run.json_at("areas")).sorted_by(share => share.area)
    == crossed.map(area => Share { area, held_g: trip.held(area), spread_g: trip.spread(area) })
}

// The strength is in tenths of a percent.
fn Play.compare_brine(self, index: Int, strength: Int) {
  trip = @ledger.trips[index]
  run = @town.read_brine(@paths[index], in_tenths(strength))
  @compare_run(index, run)
  expect run.json_at("strength_percent") == in_tenths(strength)
  expect brine_of(run)
    == trip.drives.map(drive => in_tenths(trip.brine(drive, strength))).join(", ")
}

data Share is json.Json { area: Text, held_g: Int, spread_g: Int }

fn Play.compare_total(self, area: Str, winter: Int) {
  total = @town.engineer.get("/areas/{area}?winter={winter}&limit=200")
  trips = @ledger.trips.filter(trip => trip.winter == winter)
  expect total.int_at("allowance_g") == @ledger.allowance(area, winter)
  expect total.int_at("held_g") == trips.sum(trip => trip.held(area))
  expect total.int_at("spread_g") == trips.sum(trip => trip.spread(area))
  expect total.int_at("remaining_g") == @ledger.remaining(area, winter)

  is_forecast = winter == @ledger.winter and not @ledger.kinds.is_empty()
  expect total.json_at("kept_back_g")
    == if is_forecast { "{@ledger.kept_back(area)}" } else { "null" }

  expected = trips.flat_map(trip => overrides_above(area, trip))
  expect total.int_at("override_count") == expected.size
  expect listed_overrides(area, total) == expected
}

fn Play.compare_charges(self, area: Str, winter: Int) {
  listed = @town.engineer.get("/areas/{area}/runs?winter={winter}&limit=200")
  var count = 0
  for index, trip in @ledger.trips {
    if trip.winter != winter or not trip.blocks().has(area) { continue }
    expect "/runs/{listed.text_at("items.{count}.run")}" == @paths[index]
    expect listed.int_at("items.{count}.held_g") == trip.held(area)
    expect listed.int_at("items.{count}.spread_g") == trip.spread(area)
    count += 1
  }

  expect listed.int_at("items.size") == count
}

// Returns each one's reason, whether it's in force, and its planned and ordered grams.
fn overrides_above(area: Str, trip: Trip) -> List<Text> {
  trip.overrides.filter_map(given => {
    drives = trip.drives.filter(drive => drive.road.id == given.section)
    if not drives.any(drive => drive.road.blocks.has(area)) { return none }
    planned = drives.sum(drive => drive.road.salt(area, drive.planned))
    ordered = drives.sum(drive => drive.road.salt(area, given.rate))
    "{given.reason} {given.is_in_force} {planned} {ordered}"
  })
}

data Salt is json.Json { area: Text, planned_g: Int, ordered_g: Int }
data Listed is json.Json { reason: Text, is_in_force: Bool, areas: List<Salt> }

fn listed_overrides(area: Str, total: Reply) -> List<Text> {
  json.decode<List<Listed>>(total.json_at("overrides.items")).map(given => {
    salt = given.areas.first_where(it => it.area == area) else panic("it's listed in this area")
    "{given.reason} {given.is_in_force} {salt.planned_g} {salt.ordered_g}"
  })
}
