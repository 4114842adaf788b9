// Reading a run's rates for brine.
import tasks
import server/scenarios { anonymous, set_disk_fault, start }
import ../town { brine_of, frost, ice, limits_of, orders_of, path_of, with_town }

with scenarios

test "a run that's read at a strength shows its brine rates, and is otherwise the same" {
  with_town(town => {
    town.map_harju(allowance: 1_000_000, kinds: [frost, ice])
    planned = town.plan("north")
    run = path_of(planned)
    for (strength, shown, brine) in [
      ("25", "25.0", "80.0"),
      ("23.5", "23.5", "85.1"),
      ("100", "100.0", "20.0"),
    ] {
      reply = town.read_brine(run, strength)
      expect reply.json_at("strength_percent") == shown
      expect orders_of(reply) == "lane salt 20.0, hill salt 20.0"
      expect brine_of(reply) == "{brine}, {brine}"
      expect reply.body
          .replace("\"strength_percent\":{shown},", "")
          .replace(",\"brine_g_m2\":{brine}", "")
        == planned.body
      expect town.total("harju", "held_g") == 30_000
    }

    dry = town.truck.get(run)
    expect not dry.contains("strength_percent") and not dry.contains("brine_g_m2")
    expect dry.body == planned.body and town.total("harju", "held_g") == 30_000
  })
}

test "a brine rate follows a skip, an override and a cancellation" {
  with_town(town => {
    town.map_harju(allowance: 1_000_000, kinds: [frost, ice])
    run = path_of(town.plan("north", "frost"))
    expect orders_of(town.read_brine(run, "23")) == "lane skip 0.0, hill salt 5.0"
    expect brine_of(town.read_brine(run, "23")) == "0.0, 21.7"

    _ = town.override(run, "lane", "A school", rate: 15)
    expect brine_of(town.read_brine(run, "23")) == "65.2, 21.7"

    town.cancel(run)
    expect brine_of(town.read_brine(run, "23")) == "0.0, 0.0"
  })
}

test "a reduced road's brine is charged as its dry salt, and reads the same once it's reported" {
  with_town(town => {
    town.map_harju(allowance: 92_000, kinds: [frost, ice])
    run = path_of(town.plan("north", "ice"))
    reply = town.read_brine(run, "25")
    expect limits_of(reply) == "lane reduce 15.8 by harju, hill salt 30.0"
    expect brine_of(reply) == "63.2, 120.0"

    town.report_as_ordered(reply)
    expect town.total("harju", "spread_g") == 30_800
    expect town.total("harju", "remaining_g") == 61_200

    start([])
    reported = town.read_brine(run, "25")
    expect reported.text_at("status") == "reported" and brine_of(reported) == "63.2, 120.0"
  })
}

test "a road that's to be sanded gets no brine" {
  with_town(town => {
    town.map_harju(allowance: 85_000, kinds: [frost, ice])
    reply = town.read_brine(path_of(town.plan("north", "ice")), "20")
    expect orders_of(reply) == "lane sand 0.0, hill salt 30.0" and brine_of(reply) == "0.0, 150.0"
  })
}

test "a brine rate is given to the nearest tenth, and may be more than a report can hold" {
  with_town(town => {
    town.map_harju(allowance: 1_000_000, kinds: [frost, ice])
    town.map_section("usual", "main", [(100, "")], rate: 20)
    town.map_section("light", "main", [(100, "")], rate: 0.1)
    town.map_section("heavy", "main", [(100, "")], rate: 800)
    town.map_route("south", ["usual", "light", "heavy"])
    run = path_of(town.plan("south"))
    expect brine_of(town.read_brine(run, "23")) == "87.0, 0.4, 3478.3"
    expect brine_of(town.read_brine(run, "40")) == "50.0, 0.3, 2000.0"
    expect brine_of(town.read_brine(run, "0.1")) == "20000.0, 100.0, 800000.0"
    expect town.try_report_as_ordered(town.read_brine(run, "40")).text_at("field")
      == "passes[2].rate_g_m2"
  })
}

// At the nearest rate, which is 87, each run would spread 15 g more than it holds.
test "brine doesn't overdraw an area, even if its spare salt is planned while the truck is out" {
  with_town(town => {
    town.set_allowance("harju", 60_000)
    town.map_section("hill", "hill", [(300, "harju")])
    town.map_route("north", ["hill"])
    town.save_forecast(storms: 2)
    first = town.read_brine(path_of(town.plan("north")), "23")
    expect brine_of(first) == "86.9" and town.total("harju", "remaining_g") == 30_000

    second = town.read_brine(path_of(town.plan("north")), "23")
    expect town.total("harju", "remaining_g") == 0
    town.report_as_ordered(first)
    town.report_as_ordered(second)
    expect town.total("harju", "remaining_g") == 38
  })
}

test "only a planned rate on a section that crosses an area is rounded down" {
  with_town(town => {
    town.map_harju(allowance: 1_000_000, storms: 2, outside_m: 100)
    town.map_section("ring", "main", [(100, "")])
    town.map_route("all", ["lane", "hill", "ring"])
    run = path_of(town.plan("all"))
    expect brine_of(town.read_brine(run, "23")) == "86.9, 86.9, 87.0"

    _ = town.override(run, "hill", "Ice")
    expect brine_of(town.read_brine(run, "23")) == "86.9, 87.0, 87.0"
  })
}

test "trucks can read one run at different strengths at once, and nothing is stored" {
  with_town(town => {
    town.map_harju(allowance: 1_000_000, kinds: [frost, ice])
    run = path_of(town.plan("north"))
    paths = [run, "/runs", "/areas/harju"]
    before = paths.map(path => town.truck.get(path).body)

    set_disk_fault(:full, optional: true)  // Only a read that saved something would run into it.
    strengths = ["25", "23.5", "20"]
    rates = simulate(
      only: [],
      () => tasks.map_index(3, i => brine_of(town.read_brine(run, strengths[i]))),
    )
    expect rates == ["80.0, 80.0", "85.1, 85.1", "100.0, 100.0"]
    expect paths.map(path => town.truck.get(path).body) == before
  })
}

test "a strength is a number from 0.1 to 100 in tenths, and any role may give one" {
  with_town(town => {
    town.map_harju(allowance: 1_000_000, kinds: [frost, ice])
    run = path_of(town.plan("north"))
    for strength in ["0", "-5", "100.1", "23.45", "23,5", "strong", "", "23.50", "NaN", "1e999"] {
      refusal = town.read_brine(run, strength)
      expect refusal.status() == 400 and refusal.text_at("field") == "strength_percent"
    }

    expect town.read_brine("/runs/unknown", "23").status() == 404
    expect town.read_brine("/runs/unknown", "0").status() == 400
    expect anonymous().get("{run}?strength_percent=23").status() == 401
    for reader in [town.admin, town.engineer, town.supervisor] {
      expect brine_of(reader.get("{run}?strength_percent=25")) == "80.0, 80.0"
    }
  })
}
