// A forecast that's saved during a storm, and lists the runs that are out.
import random
import server/scenarios { start }
import /test/bodies { kind_of }
import ../town { Town, instructions_of, orders_of, path_of, with_town }

with scenarios

test "a forecast that includes a run that's out doesn't count its hill again" {
  with_town(town => {
    town.map_harju(allowance: 40_000)
    town.map_west()
    first = town.plan("north")
    expect orders_of(first) == "lane sand 0.0, hill salt 20.0"
    saved = town.try_forecast(storms: 2, including: [path_of(first)])
    expect saved.status() == 200 and not saved.contains("includes_runs")
    expect town.total("harju", "kept_back_g") == 30_000

    start([])
    expect town.total("harju", "kept_back_g") == 30_000
    expect town.truck.get("/forecast").body == saved.body
    expect town.truck.get(path_of(first)).body == first.body
    expect ["west", "north", "west"].map(route => orders_of(town.plan(route)))
      == ["slope salt 20.0", "lane sand 0.0, hill salt 20.0", "slope salt 20.0"]
    expect town.total("harju", "remaining_g") == 0
  })
}

test "an earlier run counts only while the latest forecast lists it, and it isn't canceled" {
  with_town(town => {
    town.map_harju(allowance: 40_000)
    town.map_west()
    run = path_of(town.plan("north"))
    town.save_forecast(storms: 2, including: [run])
    town.save_forecast(storms: 2)
    expect town.total("harju", "kept_back_g") == 40_000
    town.save_forecast(storms: 2, including: [run])
    expect town.total("harju", "kept_back_g") == 30_000

    town.cancel(run)
    expect town.total("harju", "kept_back_g") == 40_000
    town.save_forecast(storms: 2, including: [run])
    expect town.total("harju", "kept_back_g") == 40_000
  })
}

fn expect_list_refused(town: Town, including: [Text]) {
  paths = ["/forecast", "/areas/harju"]
  before = paths.map(path => town.truck.get(path).body)
  refusal = town.try_forecast(storms: 3, including: including)
  expect refusal.status() == 400 and refusal.text_at("field").starts_with("includes_runs")
  expect paths.map(path => town.truck.get(path).body) == before
}

test "a forecast lists up to 200 of its own winter's runs, each once" {
  set_time_limit(2m)
  with_town(town => {
    town.map_harju(allowance: 40_000)
    town.map_west()
    paths = List.filled_by(201, _ => path_of(town.plan("north")))
    town.save_forecast(storms: 2, including: paths[..1])
    expect_list_refused(town, [paths[0], paths[1], paths[0]])
    expect_list_refused(town, [paths[0], "/runs/unknown"])
    expect_list_refused(town, paths)
    expect town.total("harju", "kept_back_g") == 30_000
    town.save_forecast(storms: 201, including: paths[..200])
    expect town.total("harju", "kept_back_g") == 2_020_000

    later = town.wait_for_next_winter()
    later.save_forecast(storms: 2)
    expect_list_refused(later, paths[..1])
  })
}

// Forecasts these nights, of which the first is under way.
fn forecast_nights(town: Town, nights: [Text], runs_tonight: [Text]) {
  kinds = [
    kind_of("frost", nights.count(kind => kind == "frost"), 25, "priority"),
    kind_of("ice", nights.count(kind => kind == "ice"), 150, "all"),
  ]
  town.save_forecast(nights.count(kind => kind == "storm"), kinds, runs_tonight)
}

test "an area with just enough never cuts a hill, whenever a true forecast is saved" (seed: u32) {
  set_time_limit(2m)
  with_town(town => {
    var rng = random.new(seed)
    drawn =
      List.filled_by(3, _ => [("storm", 20_000), ("frost", 5000), ("ice", 30_000)][rng.below(3)])
    nights: List<Text> = drawn.map(night => copy night.0)
    town.map_harju(allowance: drawn.sum(night => night.1))
    town.map_west()
    forecast_nights(town, nights, [])

    for night, kind in nights {
      var waiting: List<Text> = ["north", "west"], tonight = List<Text>()
      while not waiting.is_empty() {
        route = waiting.remove(rng.below(waiting.size))
        run = town.plan(route, kind)
        expect instructions_of(run).all(it => it.section == "lane" or it.action == "salt")
        tonight.push(path_of(run))
        if rng.below(2) == 0 { forecast_nights(town, nights[night..], tonight) }

        match rng.below(4) {
          0 => {
            town.cancel(path_of(run))
            waiting.push(route)
          }
          1 => town.report_as_ordered(run)
          else => {}
        }
      }
    }

    expect town.total("harju", "remaining_g") == 0
  })
}

test "a listed run uses up one of its kind by id, whatever the forecast now says of that kind" {
  with_town(town => {
    town.map_harju(allowance: 1_000_000, kinds: [kind_of("ice", 2, 150, "all")])
    run = path_of(town.plan("north", "ice"))
    expect town.total("harju", "kept_back_g") == 35_000
    town.save_forecast(storms: 2, including: [run])
    expect town.total("harju", "kept_back_g") == 20_000
    town.save_forecast(storms: 2, kinds: [kind_of("ice", 2, 200, "all")], including: [run])
    expect town.total("harju", "kept_back_g") == 40_000
    expect orders_of(town.truck.get(run)) == "lane salt 30.0, hill salt 30.0"
  })
}
