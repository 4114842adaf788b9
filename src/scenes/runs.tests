// Planning, canceling and listing runs.
import tasks
import server/scenarios
import ../town { orders_of, path_of, with_town }

with scenarios

test "a run needs a known route and a forecast" {
  with_town(town => {
    town.map_section("lane", "minor", [(100, "")])
    town.map_route("lane", ["lane"])
    expect town.supervisor.post("/runs", `{"route":"nowhere"}`).text_at("field") == "route"
    expect town.supervisor.post("/runs", `{"route":"lane"}`).text_at("error") == "no_forecast"
    town.save_forecast(storms: 0)
    expect orders_of(town.plan("lane")) == "lane salt 20.0"
  })
}

test "a run holds its salt until it's canceled" {
  with_town(town => {
    town.map_harju(allowance: 90_000, storms: 3, outside_m: 100)
    run = town.plan("north")
    expect orders_of(run) == "lane salt 20.0, hill salt 20.0"
    expect run.int_at("instructions.1.from_m") == 300 and run.int_at("instructions.1.to_m") == 400
    expect town.total("harju", "remaining_g") == 60_000
      and town.total("harju", "kept_back_g") == 20_000
    expect town.truck.get("/runs?status=open").text_at("items.0.id") == run.text_at("id")

    expect town.try_cancel(path_of(run)).text_at("status") == "canceled"
    expect town.total("harju", "remaining_g") == 90_000
      and town.total("harju", "kept_back_g") == 30_000
    expect town.truck.get("/runs?status=open").int_at("items.size") == 0
    expect town.truck.get("/runs").int_at("items.size") == 1
  })
}

test "a minor road can't take what a hill on another route needs" {
  with_town(town => {
    town.map_harju(allowance: 50_000, storms: 3, outside_m: 100)
    expect town.engineer.delete("/routes/north").status() == 204
    for id in ["lane", "hill"] { town.map_route(id, [id]) }

    for lane in ["sand 0.0", "reduce 10.0", "reduce 10.0"] {
      expect orders_of(town.plan("lane")) == "lane {lane}"
      expect orders_of(town.plan("hill")) == "hill salt 20.0"
    }

    expect town.total("harju", "remaining_g") == 0
    unexpected = town.plan("hill")
    expect orders_of(unexpected) == "hill sand 0.0"
    expect unexpected.text_at("instructions.0.limited_by") == "harju"
  })
}

test "a minor road can't take the hills' last storm's worth, once the forecast has run out" {
  with_town(town => {
    town.map_harju(allowance: 29_999, storms: 0, outside_m: 100)
    expect town.engineer.delete("/routes/north").status() == 204
    for id in ["lane", "hill"] { town.map_route(id, [id]) }

    expect orders_of(town.plan("lane")) == "lane reduce 19.9"
    expect orders_of(town.plan("lane")) == "lane sand 0.0"
    expect orders_of(town.plan("hill")) == "hill salt 20.0"
  })
}

test "a new forecast starts the count of storms again, even if it's for the same number" {
  with_town(town => {
    town.map_harju(allowance: 100_000, storms: 3, outside_m: 100)
    first = path_of(town.plan("north"))
    _ = town.plan("north")
    expect town.total("harju", "kept_back_g") == 10_000

    town.save_forecast(storms: 3)
    expect town.total("harju", "kept_back_g") == 30_000

    // A run from before the new forecast has no storm to give back.
    expect orders_of(town.plan("north")) == "lane sand 0.0, hill salt 20.0"
    town.cancel(first)
    expect town.total("harju", "kept_back_g") == 20_000
  })
}

test "a shortage is spread evenly over the expected storms" {
  with_town(town => {
    town.map_harju(allowance: 20_000, storms: 4, outside_m: 100)
    for _ in 0..4 {
      expect orders_of(town.plan("north")) == "lane sand 0.0, hill reduce 10.0"
    }
  })
}

test "runs that are planned at the same time aren't given the same salt" {
  with_town(town => {
    town.map_harju(allowance: 35_000, storms: 1, outside_m: 100)
    orders = simulate(only: [], () => tasks.map_index(3, _ => orders_of(town.plan("north"))))
    expect orders.sorted() == [
      "lane salt 20.0, hill salt 20.0",
      "lane sand 0.0, hill reduce 10.0",
      "lane sand 0.0, hill sand 0.0",
    ]
    expect town.total("harju", "remaining_g") == 0
  })
}
