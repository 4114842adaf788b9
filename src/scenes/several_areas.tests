// Hills and main roads that cross several areas.
import server/scenarios
import ../town { Town, limits_of, path_of, with_town }

with scenarios

// In five storms, the hill and the lane each need 50 kg above harju. The main road needs 450 kg
// there, and 50 kg above lahde.
fn map_two_areas(town: Town, harju: Int, lahde: Int) {
  town.set_allowance("harju", harju)
  town.set_allowance("lahde", lahde)
  town.map_section("hill", "hill", [(100, "harju")])
  town.map_section("main", "main", [(900, "harju"), (100, "lahde")])
  town.map_section("lane", "minor", [(100, "harju")])
  town.map_route("north", ["hill", "main", "lane"])
  town.save_forecast(storms: 5)
}

fn run_north(town: Town) -> Text {
  run = town.plan("north")
  town.report_as_ordered(run)
  limits_of(run)
}

test "a hill isn't cut for a main road that another area has stopped" {
  with_town(town => {
    map_two_areas(town, harju: 100_000, lahde: 0)
    for _ in 0..5 {
      expect run_north(town) == "hill salt 20.0, main sand 0.0 by lahde, lane sand 0.0 by harju"
    }

    expect town.total("harju", "remaining_g") == 50_000
  })
}

test "a stopped main road's full salt is still kept from minor roads" {
  with_town(town => {
    map_two_areas(town, harju: 300_000, lahde: 0)
    expect town.total("harju", "kept_back_g") == 500_000
    for storm in 0..5 {
      lane = if storm < 3 { "sand 0.0 by harju" } else { "salt 20.0" }
      expect run_north(town) == "hill salt 20.0, main sand 0.0 by lahde, lane {lane}"
    }

    expect town.total("harju", "remaining_g") == 230_000
  })
}

test "a hill gets the salt that a reduced main road can't use" {
  with_town(town => {
    map_two_areas(town, harju: 265_000, lahde: 25_000)
    expect run_north(town)
      == "hill reduce 16.0 by harju, main reduce 10.0 by lahde, lane sand 0.0 by harju"
  })
}

test "a main road that's settled too low to salt still counts at that rate" {
  with_town(town => {
    map_two_areas(town, harju: 120_000, lahde: 10_000)
    expect run_north(town)
      == "hill reduce 12.0 by harju, main sand 0.0 by lahde, lane sand 0.0 by harju"
  })
}

test "of two areas with the same share, the first id limits a road, whichever way it's driven" {
  leg = each("main", "-main")
  with_town(town => {
    map_two_areas(town, harju: 250_000, lahde: 25_000)
    town.map_route("north", ["hill", leg, "lane"])
    expect run_north(town)
      == "hill reduce 10.0 by harju, main reduce 10.0 by harju, lane sand 0.0 by harju"
  })
}

test "roads are settled across the whole map, even those of another route" {
  with_town(town => {
    map_two_areas(town, harju: 80_000, lahde: 0)
    town.set_allowance("kangas", 60_000)
    town.map_section("link", "main", [(100, "harju"), (100, "kangas")])
    town.map_section("slope", "hill", [(100, "kangas")])
    town.map_route("north", ["hill", "link", "slope"])
    town.map_route("south", ["main", "lane"])
    expect run_north(town)
      == "hill salt 20.0, link reduce 12.0 by kangas, slope reduce 12.0 by kangas"
  })
}

test "overriding a stopped main road can use up a hill's salt, and an overdrawn area ties with an empty one" {
  with_town(town => {
    map_two_areas(town, harju: 100_000, lahde: 0)
    _ = town.override(path_of(town.plan("north")), "main", "Ice")
    expect town.total("harju", "remaining_g") == 0 and town.total("lahde", "remaining_g") == -10_000
    expect run_north(town)
      == "hill sand 0.0 by harju, main sand 0.0 by harju, lane sand 0.0 by harju"
  })
}
