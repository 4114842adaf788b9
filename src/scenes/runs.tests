// Planning, canceling and listing runs.
import tasks
import server/scenarios { Reply }
import ../town { Town, dry_salt, orders_of, path_of, with_town }

with scenarios

test "a run needs a known route and a forecast" {
  with_town(town => {
    town.map_section("lane", "minor", [(100, "")])
    town.map_route("lane", ["lane"])
    expect town.supervisor.post("/runs", `{"route":"nowhere"}`).text_at("field") == "route"
    expect town.supervisor.post("/runs", `{"route":"lane"}`).text_at("error") == "no_forecast"
    town.save_forecast(storms: 0)
    expect orders_of(town.plan("lane")) == "lane salt 20.0"
  })
}

test "a run holds its salt until it's canceled" {
  with_town(town => {
    town.map_harju(allowance: 90_000, storms: 3, outside_m: 100)
    run = town.plan("north")
    expect orders_of(run) == "lane salt 20.0, hill salt 20.0"
    expect run.int_at("instructions.1.from_m") == 300 and run.int_at("instructions.1.to_m") == 400
    expect town.total("harju", "remaining_g") == 60_000
      and town.total("harju", "kept_back_g") == 20_000
    expect town.truck.get("/runs?status=open").text_at("items.0.id") == run.text_at("id")

    expect town.try_cancel(path_of(run)).text_at("status") == "canceled"
    expect town.total("harju", "remaining_g") == 90_000
      and town.total("harju", "kept_back_g") == 30_000
    expect town.truck.get("/runs?status=open").int_at("items.size") == 0
    expect town.truck.get("/runs").int_at("items.size") == 1
  })
}

test "a minor road can't take what a hill on another route needs" {
  with_town(town => {
    town.map_harju(allowance: 50_000, storms: 3, outside_m: 100)
    expect town.engineer.delete("/routes/north").status() == 204
    for id in ["lane", "hill"] { town.map_route(id, [id]) }

    for lane in ["sand 0.0", "reduce 10.0", "reduce 10.0"] {
      expect orders_of(town.plan("lane")) == "lane {lane}"
      expect orders_of(town.plan("hill")) == "hill salt 20.0"
    }

    expect town.total("harju", "remaining_g") == 0
    unexpected = town.plan("hill")
    expect orders_of(unexpected) == "hill sand 0.0"
    expect unexpected.text_at("instructions.0.limited_by") == "harju"
  })
}

test "a minor road can't take the hills' last storm's worth, once the forecast has run out" {
  with_town(town => {
    town.map_harju(allowance: 29_999, storms: 0, outside_m: 100)
    expect town.engineer.delete("/routes/north").status() == 204
    for id in ["lane", "hill"] { town.map_route(id, [id]) }

    expect orders_of(town.plan("lane")) == "lane reduce 19.9"
    expect orders_of(town.plan("lane")) == "lane sand 0.0"
    expect orders_of(town.plan("hill")) == "hill salt 20.0"
  })
}

test "a new forecast starts the count of storms again, even if it's for the same number" {
  with_town(town => {
    town.map_harju(allowance: 100_000, storms: 3, outside_m: 100)
    first = path_of(town.plan("north"))
    _ = town.plan("north")
    expect town.total("harju", "kept_back_g") == 10_000

    town.save_forecast(storms: 3)
    expect town.total("harju", "kept_back_g") == 30_000

    // A run from before the new forecast has no storm to give back.
    expect orders_of(town.plan("north")) == "lane sand 0.0, hill salt 20.0"
    town.cancel(first)
    expect town.total("harju", "kept_back_g") == 20_000
  })
}

test "a shortage is spread evenly over the expected storms" {
  with_town(town => {
    town.map_harju(allowance: 20_000, storms: 4, outside_m: 100)
    for _ in 0..4 {
      expect orders_of(town.plan("north")) == "lane sand 0.0, hill reduce 10.0"
    }
  })
}

test "runs that are planned at the same time aren't given the same salt" {
  with_town(town => {
    town.map_harju(allowance: 35_000, storms: 1, outside_m: 100)
    orders = simulate(only: [], () => tasks.map_index(3, _ => orders_of(town.plan("north"))))
    expect orders.sorted() == [
      "lane salt 20.0, hill salt 20.0",
      "lane sand 0.0, hill reduce 10.0",
      "lane sand 0.0, hill sand 0.0",
    ]
    expect town.total("harju", "remaining_g") == 0
  })
}

// Returns the paths of the runs on a page, whose items have a run's id in this field.
fn paths_on(page: Reply, field: Str = "id") -> List<Text> {
  List.filled_by(page.int_at("items.size"), i => "/runs/{page.text_at("items.{i}.{field}")}")
}

fn runs_that_are(town: Town, status: Str) -> List<Text> {
  paths_on(town.truck.get("/runs?status={status}"))
}

test "a canceled run that's overridden is listed as open, but uses up no storm" {
  with_town(town => {
    town.map_harju(allowance: 1_000_000)
    run = path_of(town.plan("north"))
    expect town.total("harju", "kept_back_g") == 10_000

    town.cancel(run)
    _ = town.override(run, "hill", "Ice")
    expect runs_that_are(town, "open") == [run] and runs_that_are(town, "canceled").is_empty()
    expect town.total("harju", "held_g") == 10_000 and town.total("harju", "kept_back_g") == 20_000

    expect town.truck.put("{run}/report", dry_salt([(200, 300, 20)])).status() == 200
    expect runs_that_are(town, "reported") == [run] and runs_that_are(town, "open").is_empty()
    expect town.total("harju", "spread_g") == 10_000
    expect town.total("harju", "kept_back_g") == 20_000
  })
}

test "runs are listed in pages, newest first by status and oldest first by area" {
  with_town(town => {
    town.map_harju(allowance: 1_000_000)
    paths = List.filled_by(4, _ => path_of(town.plan("north")))
    for index in [0, 2] { town.cancel(paths[index]) }

    for (list, field, on_first, on_second) in [
      ("/runs?status=canceled&limit=1", "id", paths[2..3], paths[..1]),
      ("/areas/harju/runs?limit=3", "run", paths[..3], paths[3..]),
    ] {
      first = town.truck.get(list)
      second = town.truck.get("{list}&from={first.text_at("next")}")
      expect paths_on(first, field) == on_first and paths_on(second, field) == on_second
      expect second.json_at("next") == "null"
    }
  })
}

test "a list of runs refuses a bad limit or status" {
  with_town(town => {
    town.map_harju(allowance: 1_000_000)
    for (path, field) in [
      ("/runs?limit=0", "limit"),
      ("/runs?limit=201", "limit"),
      ("/areas/harju/runs?limit=0", "limit"),
      ("/areas/harju/runs?limit=201", "limit"),
      ("/runs?status=done", "status"),
      ("/runs?limit=0&status=done", "status"),
    ] {
      refusal = town.truck.get(path)
      expect refusal.status() == 400 and refusal.text_at("field") == field
    }
  })
}
