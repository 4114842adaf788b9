// Safety overrides.
import tasks
import server/scenarios { set_disk_fault, start, wait }
import ../town { dry_salt, frost, ice, orders_of, path_of, with_town }

with scenarios

test "an override is accepted with nothing left, and appears in the total with its reason" {
  with_town(town => {
    town.map_harju(allowance: 0, storms: 3, outside_m: 100)
    run = path_of(town.plan("north"))
    overridden = town.override(run, "lane", "Jäätä koulun edessä")
    expect orders_of(overridden) == "lane salt 20.0, hill sand 0.0"
    expect overridden.text_at("instructions.0.override_reason") == "Jäätä koulun edessä"
    expect town.total("harju", "held_g") == 20_000

    expect town.truck.put("{run}/report", dry_salt([(0, 300, 21)])).status() == 200
    total = town.engineer.get("/areas/harju")
    expect total.int_at("spread_g") == 21_000 and total.int_at("remaining_g") == -21_000
    expect total.text_at("overrides.items.0.reason") == "Jäätä koulun edessä"
    expect total.text_at("overrides.items.0.given_by") == "supervisor"
    expect total.int_at("overrides.items.0.areas.0.planned_g") == 0
    expect total.int_at("overrides.items.0.areas.0.ordered_g") == 20_000
  })
}

test "a skipped road can be overridden, in the weather that its run was planned for" {
  with_town(town => {
    town.map_harju(allowance: 125_000, kinds: [frost, ice])
    town.map_section("yard", "minor", [(100, "harju")], rate: 10)
    run = path_of(town.plan("north", "frost"))
    expect orders_of(town.override(run, "lane", "A school")) == "lane salt 5.0, hill salt 5.0"
    total = town.truck.get("/areas/harju")
    expect total.text_at("overrides.items.0.reason") == "A school"
    expect total.int_at("overrides.items.0.areas.0.planned_g") == 0
    expect total.int_at("overrides.items.0.areas.0.ordered_g") == 5000

    town.save_forecast(storms: 2)
    start([])
    expect town.truck.get(run).text_at("kind") == "frost"
    expect orders_of(town.override(run, "yard", "A bus"))
      == "lane salt 5.0, hill salt 5.0, yard salt 2.5"
    expect town.total("harju", "remaining_g") == 116_250
    expect orders_of(town.override(run, "lane", "A well", rate: 0))
      == "lane sand 0.0, hill salt 5.0, yard salt 2.5"

    expect orders_of(town.try_cancel(run)) == "lane skip 0.0, hill sand 0.0, yard skip 0.0"
    expect town.truck.put("{run}/report", dry_salt([(0, 300, 5)])).status() == 200
    expect town.total("harju", "spread_g") == 7500
  })
}

test "an override shows what was planned for every drive along its section" {
  with_town(town => {
    town.map_harju(allowance: 30_000, storms: 1, outside_m: 100)
    town.map_route("north", ["hill", "lane", "hill", "-hill", "-hill"])
    run = town.plan("north")
    expect run.text_at("instructions.0.rate_g_m2") == "15.0"

    // The second is measured against the plan too, and not against the first.
    for index, rate in [30, 10] {
      _ = town.override(path_of(run), "hill", "Ice", rate)
      total = town.truck.get("/areas/harju")
      expect total.int_at("overrides.items.{index}.areas.0.planned_g") == 30_000
      expect total.int_at("overrides.items.{index}.areas.0.ordered_g") == rate * 2000
      expect total.int_at("held_g") == rate * 2000
    }
  })
}

test "a long reason isn't repeated in full for every drive, and the total has all of it" {
  with_town(town => {
    town.map_harju(allowance: 0, storms: 1, outside_m: 100)
    town.map_route("laps", ["hill"; 50])
    reason = "Jäätä! ".repeat(1000)
    run = town.override(path_of(town.plan("laps")), "hill", reason)
    expect run.body.size < 50_000
    expect run.text_at("instructions.49.override_reason").starts_with("Jäätä! Jäätä!")
    expect town.truck.get("/areas/harju").text_at("overrides.items.0.reason") == reason
  })
}

test "a late override is listed in the winter in which its run was planned" {
  with_town(town => {
    town.map_harju(allowance: 0, storms: 3, outside_m: 100)
    run = path_of(town.plan("north"))

    later = town.wait_for_next_winter()
    _ = later.override(run, "hill", "Written up in July")
    total = later.truck.get("/areas/harju?winter=2026")
    expect total.int_at("held_g") == 10_000 and total.int_at("override_count") == 1
    expect total.text_at("overrides.items.0.reason") == "Written up in July"
    expect later.total("harju", "held_g") == 0 and later.total("harju", "override_count") == 0
  })
}

test "an override needs a supervisor, a reason and a real section" {
  with_town(town => {
    town.map_harju(allowance: 0, storms: 3, outside_m: 100)
    path = "{path_of(town.plan("north"))}/overrides"
    expect town.truck.post(path, `{"section":"hill","reason":"Ice"}`).status() == 403
    expect town.supervisor.post(path, `{"section":"hill","reason":" "}`).status() == 400
    expect town.supervisor.post(path, `{"section":"moon","reason":"Ice"}`).status() == 400
    expect town.total("harju", "override_count") == 0
  })
}

test "an override is accepted on a canceled or reported run, and none is ever forgotten" {
  with_town(town => {
    town.map_harju(allowance: 90_000, storms: 3, outside_m: 100)
    run = path_of(town.plan("north"))
    _ = town.override(run, "lane", "first", rate: 40)
    town.cancel(run)
    expect town.total("harju", "held_g") == 0

    _ = town.override(run, "hill", "second", rate: 40)
    reopened = town.override(run, "hill", "third", rate: 30)
    expect orders_of(reopened) == "lane sand 0.0, hill salt 30.0"
      and reopened.text_at("status") == "open"
    expect town.total("harju", "held_g") == 15_000

    expect town.truck.put("{run}/report", dry_salt([(0, 400, 30)])).status() == 200
    _ = town.override(run, "lane", "given by radio", rate: 30)
    expect town.total("harju", "held_g") == 0 and town.total("harju", "spread_g") == 45_000

    total = town.truck.get("/areas/harju")
    expect List.filled_by(4, i => total.json_at("overrides.items.{i}.is_in_force"))
      == ["false", "false", "true", "true"]
    expect town.truck.get("{run}/overrides").int_at("items.size") == 4
  })
}

test "an override off the route adds a detour, and appears in each area that it crosses" {
  with_town(town => {
    town.map_harju(allowance: 90_000, storms: 3, outside_m: 100)
    town.set_allowance("lahde", 0)
    town.map_section("ramp", "minor", [(10, "harju"), (20, "lahde")])
    run = path_of(town.plan("north"))
    expect town.override(run, "ramp", "A bus is stuck").int_at("instructions.2.from_m") == 400
    expect town.truck.put("{run}/report", dry_salt([(400, 430, 20)])).status() == 200
    for (area, grams) in [("harju", 1000), ("lahde", 2000)] {
      expect town.total(area, "spread_g") == grams
      expect town.truck.get("/areas/{area}").contains("A bus is stuck")
    }
  })
}

test "a late detour above an area that was protected since then still appears in its total" {
  with_town(town => {
    town.map_harju(allowance: 90_000, storms: 3, outside_m: 100)
    run = path_of(town.plan("north"))

    later = town.wait_for_next_winter()
    later.set_allowance("lahde", 5000)
    later.map_section("ramp", "minor", [(20, "lahde")])
    expect later.truck.get("/areas/lahde?winter=2026").status() == 404

    _ = later.override(run, "ramp", "A bus was stuck")
    expect later.truck.put("{run}/report", dry_salt([(400, 420, 20)])).status() == 200
    total = later.truck.get("/areas/lahde?winter=2026")
    expect total.status() == 200
    expect total.int_at("allowance_g") == 0 and total.int_at("remaining_g") == -2000
    expect total.text_at("overrides.items.0.reason") == "A bus was stuck"
    expect later.truck.get("/areas?winter=2026").int_at("areas.1.spread_g") == 2000
    expect later.total("lahde", "remaining_g") == 5000
  })
}

test "overrides and a report that arrive together all take effect" {
  with_town(town => {
    town.map_harju(allowance: 0, storms: 3, outside_m: 100)
    town.map_section("ramp", "minor", [(10, "harju")])
    run = path_of(town.plan("north"))
    statuses = simulate(only: [], () => tasks.map_index(3, i => match i {
      0 => town.supervisor.put("{run}/report", dry_salt([(300, 400, 20)])).status()
      1 => town.override(run, "ramp", "A bus is stuck").status()
      else => town.override(run, "hill", "Ice", rate: 30).status()
    }))

    expect statuses == [200, 201, 201]
    expect orders_of(town.truck.get(run)) == "lane sand 0.0, hill salt 30.0, ramp salt 20.0"
    expect town.total("harju", "remaining_g") == -10_000
      and town.total("harju", "override_count") == 2
  })
}

// The simulated disk takes no bytes at all, so the store's reserve can't help here.
test "an override that the disk can't take is refused, and can be sent again" {
  with_town(town => {
    town.map_harju(allowance: 90_000, storms: 3, outside_m: 100)
    run = path_of(town.plan("north"))
    set_disk_fault(:full)
    expect town.supervisor.post("{run}/overrides", `{"section":"hill","reason":"Ice"}`).status()
      == 507
    set_disk_fault(:ok)
    wait(1m)
    _ = town.override(run, "hill", "Ice")
    expect town.total("harju", "override_count") == 1
  })
}

test "an override goes by its run's full rate, even once the map has another normal rate" {
  with_town(town => {
    town.map_harju(allowance: 1_000_000, kinds: [ice])
    run = path_of(town.plan("north", "ice"))
    town.map_section("hill", "hill", [(100, "harju")], rate: 10)
    expect orders_of(town.override(run, "hill", "Ice", rate: 20))
      == "lane salt 30.0, hill reduce 20.0"
    expect orders_of(town.override(run, "hill", "Ice", rate: 40))
      == "lane salt 30.0, hill salt 40.0"
    expect orders_of(town.override(run, "hill", "Ice")) == "lane salt 30.0, hill salt 30.0"

    expect orders_of(town.plan("north", "ice")) == "lane salt 30.0, hill salt 15.0"
    expect town.truck.get("/sections/hill").json_at("rate_g_m2") == "10.0"
  })
}

test "a run can be overridden and reported once its route and sections are off the map" {
  with_town(town => {
    town.map_harju(allowance: 1_000_000)
    run = path_of(town.plan("north"))
    for path in ["/routes/north", "/sections/lane", "/sections/hill"] {
      expect town.engineer.delete(path).status() == 204
    }

    start([])
    expect orders_of(town.override(run, "lane", "Ice", rate: 10))
      == "lane reduce 10.0, hill salt 20.0"
    expect town.total("harju", "held_g") == 20_000 and town.total("harju", "kept_back_g") == 0

    expect town.truck.put("{run}/report", dry_salt([(0, 300, 20)])).status() == 200
    expect town.total("harju", "held_g") == 0 and town.total("harju", "spread_g") == 30_000
  })
}
