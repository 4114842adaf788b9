// The salt that's kept from minor roads for the hills and main roads.
import server/scenarios
import /test/bodies { kind_of }
import ../town { limits_of, orders_of, with_town }

with scenarios

test "salt is kept back for each drive along a hill or a main road, in each expected storm" {
  with_town(town => {
    town.map_harju(allowance: 500_000, storms: 3, outside_m: 100)
    expect town.total("harju", "kept_back_g") == 30_000

    town.map_section("highway", "main", [(50, "harju"), (900, "")])
    expect town.total("harju", "kept_back_g") == 45_000
    town.map_route("there-and-back", ["highway", "-highway"])
    expect town.total("harju", "kept_back_g") == 60_000

    town.save_forecast(storms: 0)
    expect town.truck.get("/forecast").int_at("storms") == 0
    expect town.total("harju", "kept_back_g") == 20_000
  })
}

test "in ice that wasn't forecast, a minor road leaves the next route's hill its salt" {
  (harju, storms, lane, remaining) = each(
    (110_000, 0, "reduce 50.0 by harju", 0),
    (120_000, 0, "salt 60.0", 0),
    (89_000, 0, "sand 0.0 by harju", 29_000),
    (130_000, 1, "reduce 37.5 by harju", 32_500),
  )
  with_town(town => {
    town.map_harju(allowance: harju)
    town.map_west()
    town.save_forecast(storms, [kind_of("ice", 0, 300, "all")])
    expect town.total("harju", "kept_back_g") == 20_000
    expect ["north", "west"].map(route => limits_of(town.plan(route, "ice")))
      == ["lane {lane}, hill salt 60.0", "slope salt 60.0"]
    expect town.total("harju", "remaining_g") == remaining
    expect town.total("harju", "kept_back_g") == 20_000
  })
}

test "ice that wasn't forecast keeps nothing extra for a hill that's on no route" {
  with_town(town => {
    town.map_harju(allowance: 80_000, storms: 0, kinds: [kind_of("ice", 0, 300, "all")])
    town.map_section("slope", "hill", [(100, "harju")])
    expect orders_of(town.plan("north", "ice")) == "lane reduce 50.0, hill salt 60.0"
    expect town.total("harju", "remaining_g") == 0 and town.total("harju", "kept_back_g") == 20_000
  })
}
