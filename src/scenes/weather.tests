// Kinds of weather other than storms.
import tasks
import server/scenarios
import /test/bodies { kind_of, section_of }
import ../town { frost, ice, instructions_of, limits_of, orders_of, path_of, with_town }

with scenarios

test "a forecast shows its kinds in the order given, and the next one replaces them all" {
  with_town(town => {
    kinds = List.filled_by(8, i => kind_of("k{8 - i}", [0, 1000][i % 2], [1, 300][i % 2], "all"))
    saved = town.try_forecast(storms: 2, kinds)
    expect saved.json_at("kinds") == "[{kinds.join(",")}]"
    expect town.truck.get("/forecast").body == saved.body

    for no_kinds in [`{"storms":2}`, `{"storms":2,"kinds":[]}`] {
      town.save_forecast(storms: 2, kinds: [ice, frost])
      expect town.truck.get("/forecast").json_at("kinds") == "[{ice},{frost}]"
      expect town.supervisor.put("/forecast", no_kinds).json_at("kinds") == "[]"
      expect town.truck.get("/forecast").json_at("kinds") == "[]"
    }
  })
}

test "a bad list of kinds is refused, and changes nothing" {
  with_town(town => {
    town.map_harju(allowance: 125_000, kinds: [frost, ice])
    _ = town.plan("north", "frost")
    before = town.truck.get("/forecast").body
    bad_lists: List<List<Text>> = [
      List.filled_by(9, i => kind_of("k{i}", 1, 25, "all")),
      [frost, ice, kind_of("frost", 1, 50, "all")],
      [kind_of("storm", 1, 100, "all")],
      [kind_of("jää", 1, 25, "all")],
      [kind_of("", 1, 25, "all")],
      [kind_of("frost", -1, 25, "all")],
      [kind_of("frost", 1001, 25, "all")],
      [kind_of("frost", 1, 0, "all")],
      [kind_of("frost", 1, 301, "all")],
      [frost.replace("25", "12.5")],
      [kind_of("frost", 1, 25, "minor")],
      [`{"id":"frost","count":8,"rate_percent":25}`],
      ["null"],
    ]
    for kinds in bad_lists {
      refusal = town.try_forecast(storms: 2, kinds)
      expect refusal.status() == 400 and refusal.text_at("field").starts_with("kinds")
    }

    expect town.supervisor.put("/forecast", `{"kinds":[]}`).text_at("field") == "storms"
    expect town.truck.get("/forecast").body == before
    expect town.total("harju", "kept_back_g") == 52_500
  })
}

test "salt is kept back for every kind, even on no route, and never less than a storm's" {
  with_town(town => {
    town.map_harju(allowance: 125_000, kinds: [frost, ice])
    expect town.total("harju", "kept_back_g") == 55_000
    town.map_section("slope", "hill", [(10, "harju")])
    expect town.total("harju", "kept_back_g") == 60_500
    town.save_forecast(storms: 0, kinds: [kind_of("frost", 1, 25, "priority")])
    expect town.total("harju", "kept_back_g") == 11_000
  })
}

// Each of 100,000 legs takes 60,000 tonnes, on each of 9,000 nights.
test "what's kept back is an exact number, even if it's more than an Int holds" {
  set_time_limit(2m)
  with_town(town => {
    town.set_allowance("harju", 1_000_000_000_000)
    vast = section_of("main", [(100_000, "harju"); 20], rate: 1000, width: 30)
    expect town.engineer.put("/sections/vast", vast).status() == 200
    for route in 0..200 { town.map_route("{route}", ["vast"; 500]) }
    town.save_forecast(storms: 1000, List.filled_by(8, i => kind_of("k{i}", 1000, 300, "all")))
    expect town.truck.get("/areas/harju").json_at("kept_back_g") == "54000000000000000000"
    expect town.plan("0", "k0").text_at("instructions.0.action") == "sand"
  })
}

test "a road is settled at one share for all kinds, and counts at that share in its other areas" {
  with_town(town => {
    town.map_harju(allowance: 187_000, kinds: [frost, ice])
    town.set_allowance("lahde", 16_650)
    town.map_section("main", "main", [(900, "harju"), (100, "lahde")])
    town.map_route("north", ["lane", "hill", "main"])
    for (kind, orders) in [
      ("storm", "lane sand 0.0 by harju, hill reduce 14.0 by harju, main reduce 6.0 by lahde"),
      ("frost", "lane skip 0.0, hill reduce 3.5 by harju, main reduce 1.5 by lahde"),
      ("ice", "lane sand 0.0 by harju, hill reduce 21.0 by harju, main reduce 9.0 by lahde"),
    ] {
      run = town.plan("north", kind)
      expect limits_of(run) == orders
      town.cancel(path_of(run))
    }
  })
}

test "an allowance that just covers the forecast gives every kind its full rate, in either order" {
  var kinds = List.filled(8, "frost") + ["storm", "storm", "ice"]
  if each(false, true) { kinds.reverse() }
  with_town(town => {
    town.map_harju(allowance: 125_000, kinds: [frost, ice])
    for kind in kinds {
      run = town.plan("north", kind)
      expect instructions_of(run).map(it => (it.from_m, it.to_m)) == [(0, 200), (200, 300)]
      expect limits_of(run) == match kind {
        "frost" => "lane skip 0.0, hill salt 5.0"
        "storm" => "lane salt 20.0, hill salt 20.0"
        else => "lane salt 30.0, hill salt 30.0"
      }
    }

    expect town.total("harju", "kept_back_g") == 10_000 and town.total("harju", "remaining_g") == 0
  })
}

test "a minor road's shortage is spread over the kinds in which it's salted" {
  with_town(town => {
    town.map_harju(allowance: 92_000, kinds: [frost, ice])
    expect orders_of(town.plan("north", "ice")) == "lane reduce 15.8, hill salt 30.0"
    expect orders_of(town.plan("north", "frost")) == "lane skip 0.0, hill salt 5.0"
    expect orders_of(town.plan("north", "storm")) == "lane reduce 10.6, hill salt 20.0"
    expect town.total("harju", "remaining_g") == 38_100
    expect town.total("harju", "kept_back_g") == 27_500
  })
}

test "a hill's shortage is spread over every kind, and no area limits a skipped road" {
  with_town(town => {
    town.map_harju(allowance: 30_000, kinds: [frost, ice])
    expect limits_of(town.plan("north", "frost")) == "lane skip 0.0, hill reduce 2.7 by harju"
    expect limits_of(town.plan("north", "ice"))
      == "lane sand 0.0 by harju, hill reduce 16.3 by harju"
  })
}

test "a road gets sand below a half or a quarter of its full rate, and not of its normal one" {
  (harju, hill) = each((85_000, "salt 30.0"), (10_000, "sand 0.0 by harju"))
  with_town(town => {
    town.map_harju(allowance: harju, kinds: [frost, ice])
    expect limits_of(town.plan("north", "ice")) == "lane sand 0.0 by harju, hill {hill}"
  })
}

test "a kind that's used up can be run again, and uses up no other" {
  with_town(town => {
    town.map_harju(allowance: 55_000, kinds: [frost, ice])
    paths = ["salt 30.0", "reduce 21.8"].map(hill => {
      run = town.plan("north", "ice")
      expect orders_of(run) == "lane sand 0.0, hill {hill}"
      expect town.total("harju", "kept_back_g") == 40_000
      path_of(run)
    })

    for index, kept_back in [40_000, 55_000] {
      town.cancel(paths[index])
      expect town.total("harju", "kept_back_g") == kept_back
    }

    town.save_forecast(storms: 0, kinds: [kind_of("frost", 1, 25, "priority")])
    expect town.total("harju", "kept_back_g") == 10_000
  })
}

test "a full rate is rounded up to a tenth, and is at most 1,000" {
  with_town(town => {
    town.map_harju(allowance: 0, kinds: [frost, ice])
    town.map_section("a", "main", [(100, "")], rate: 0.1)
    town.map_section("b", "main", [(100, "")], rate: 12.5)
    town.map_section("c", "main", [(100, "")], rate: 800)
    town.map_route("south", ["a", "b", "c"])
    expect orders_of(town.plan("south", "frost")) == "a salt 0.1, b salt 3.2, c salt 200.0"
    expect orders_of(town.plan("south", "ice")) == "a salt 0.2, b salt 18.8, c salt 1000.0"
  })
}

test "a priority run can cross an area whose roads need nothing all winter" {
  with_town(town => {
    town.set_allowance("harju", 0)
    town.map_section("lane", "minor", [(200, "harju")])
    town.map_route("north", ["lane"])
    town.save_forecast(storms: 0, kinds: [frost])
    expect limits_of(town.plan("north", "frost")) == "lane skip 0.0"
  })
}

test "a run's kind has to be in the forecast, which is checked after its route and the forecast" {
  with_town(town => {
    fog = `{"route":"north","kind":"fog"}`
    expect town.supervisor.post("/runs", `{"route":"north","kind":"jää"}`).text_at("field")
      == "route"
    town.map_section("lane", "minor", [(200, "")])
    town.map_route("north", ["lane"])
    too_soon = town.supervisor.post("/runs", fog)
    expect too_soon.status() == 409 and too_soon.text_at("error") == "no_forecast"

    town.map_harju(allowance: 125_000, kinds: [frost, ice])
    unknown = town.supervisor.post("/runs", fog)
    expect unknown.status() == 400 and unknown.text_at("field") == "kind"

    town.save_forecast(storms: 2)
    dropped = town.supervisor.post("/runs", `{"route":"north","kind":"frost"}`)
    expect dropped.status() == 400 and dropped.text_at("field") == "kind"
  })
}

test "a run shows its kind, as do its rows, and is a storm unless it names another" {
  with_town(town => {
    town.map_harju(allowance: 125_000, kinds: [frost, ice])
    expect town.plan("north").text_at("kind") == "storm"
    expect town.plan("north", "frost").text_at("kind") == "frost"
    for index, kind in ["storm", "frost"] {
      expect town.truck.get("/areas/harju/runs").text_at("items.{index}.kind") == kind
      expect town.truck.get("/runs").text_at("items.{1 - index}.kind") == kind
    }
  })
}

test "runs of different kinds that are planned at the same time each get their own salt" {
  with_town(town => {
    town.map_harju(allowance: 55_000, kinds: [frost, ice])
    kinds = ["frost", "storm", "ice"]
    orders =
      simulate(only: [], () => tasks.map_index(3, i => orders_of(town.plan("north", kinds[i]))))
    expect orders == [
      "lane skip 0.0, hill salt 5.0",
      "lane sand 0.0, hill salt 20.0",
      "lane sand 0.0, hill salt 30.0",
    ]
    expect town.total("harju", "remaining_g") == 27_500
    expect town.total("harju", "kept_back_g") == 27_500
  })
}
