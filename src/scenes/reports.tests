// Reporting a run, and correcting its report.
import tasks
import server/scenarios { Reply }
import ../town { dry_salt, orders_of, path_of, with_town }

with scenarios

test "a report is traced along the route as it was planned, and replaces what was held" {
  with_town(town => {
    for area in ["a", "b"] { town.set_allowance(area, 1_000_000) }
    town.map_section("ridge", "main", [(100, "a"), (200, ""), (300, "b")])
    town.map_route("back", ["-ridge"])
    town.save_forecast(storms: 2)
    run = path_of(town.plan("back"))
    town.map_section("ridge", "main", [(600, "a")])

    brine =
      `{"passes":[{"from_m":250,"to_m":510,"width_m":3.5,"rate_g_m2":30,"strength_percent":23}]}`
    reported = town.truck.put("{run}/report", brine)
    expect reported.int_at("spread_g") == 6279 and reported.int_at("outside_areas_g") == 4830
    expect town.total("b", "spread_g") == 1208 and town.total("a", "spread_g") == 241
    expect town.total("a", "held_g") == 0 and town.total("a", "remaining_g") == 999_759
    expect town.truck.get("/areas/b/runs").int_at("items.0.spread_g") == 1208
  })
}

test "a report that can't be traced is refused whole" {
  with_town(town => {
    town.map_harju(allowance: 90_000, storms: 3, outside_m: 100)
    run = path_of(town.plan("north"))
    too_far = town.truck.put("{run}/report", dry_salt([(0, 400, 20), (0, 401, 20)]))
    expect too_far.status() == 400 and too_far.text_at("field") == "passes[1].to_m"
    for pass in [(5, 5, 20), (9, 5, 20), (-1, 5, 20), (0, 5, -1)] {
      expect town.truck.put("{run}/report", dry_salt([pass])).status() == 400
    }

    expect town.total("harju", "spread_g") == 0 and town.total("harju", "held_g") == 30_000
  })
}

test "salt is charged even if its run was canceled, or it's over the allowance" {
  with_town(town => {
    town.map_harju(allowance: 40_000, storms: 1, outside_m: 100)
    run = path_of(town.plan("north"))
    town.cancel(run)
    expect town.truck.put("{run}/report", dry_salt([(0, 400, 40)])).status() == 200
    expect town.try_cancel(run).status() == 409
    expect town.total("harju", "remaining_g") == -20_000
    expect orders_of(town.plan("north")) == "lane sand 0.0, hill sand 0.0"
  })
}

test "a run is charged once, and only a supervisor can correct it" {
  with_town(town => {
    town.map_harju(allowance: 90_000, storms: 3, outside_m: 100)
    run = path_of(town.plan("north"))
    (first, second) = (dry_salt([(0, 400, 200)]), dry_salt([(0, 400, 20)]))
    statuses = simulate(
      only: [],
      () => tasks.map_index(2, _ => town.truck.put("{run}/report", first).status()),
    )
    expect statuses == [200, 200] and town.total("harju", "spread_g") == 300_000

    expect town.truck.put("{run}/report", second).status() == 409
    expect town.supervisor.put("{run}/report", second).status() == 200
    expect town.total("harju", "spread_g") == 30_000

    reports = town.engineer.get("{run}/reports")
    expect reports.int_at("items.size") == 2 and reports.text_at("items.1.sent_by") == "truck"
  })
}

fn is_already_reported(reply: Reply) -> Bool {
  reply.status() == 409 and reply.text_at("error") == "already_reported"
}

test "a second truck with the same passes is refused, and a supervisor can add its salt" {
  with_town(town => {
    town.map_harju(allowance: 1_000_000)
    town.map_west()
    run = path_of(town.plan("north"))
    report = dry_salt([(0, 300, 20)])
    expect town.truck.put("{run}/report", report).status() == 200
    expect is_already_reported(town.hire("second", "truck").put("{run}/report", report))
    for sender in [town.supervisor, town.truck] {
      expect sender.put("{run}/report", report).status() == 200
    }

    expect town.truck.get("{run}/reports").int_at("items.size") == 1
    expect town.total("harju", "spread_g") == 30_000
    expect town.supervisor.put("{run}/report", dry_salt([(0, 300, 20); 2])).status() == 200
    expect town.total("harju", "spread_g") == 60_000
  })
}

test "a truck is refused if a supervisor has sent the same passes" {
  with_town(town => {
    town.map_harju(allowance: 1_000_000)
    town.map_west()
    (path, report) = ("{path_of(town.plan("north"))}/report", dry_salt([(0, 300, 20)]))
    expect town.supervisor.put(path, report).status() == 200
    expect is_already_reported(town.truck.put(path, report))
    expect town.total("harju", "spread_g") == 30_000
  })
}

test "once a truck's report is replaced, its retry is refused, even under the same key" {
  with_town(town => {
    town.map_harju(allowance: 1_000_000)
    town.map_west()
    (path, report) = ("{path_of(town.plan("north"))}/report", dry_salt([(0, 300, 20)]))
    truck = town.with_key("tonight").truck
    for _ in 0..2 { expect truck.put(path, report).status() == 200 }
    expect town.supervisor.put(path, dry_salt([])).status() == 200
    expect is_already_reported(truck.put(path, report))
  })
}

type Sender = truck | second | supervisor
data Sending { by: Sender, is_heavy: Bool, has_key: Bool }

// A key is the same each time that one account sends the same passes.
test "whoever reports, a truck gets 200 just if it's on record for what's charged" (
  sendings: [Sending; 12],
) {
  set_time_limit(2m)
  with_town(town => {
    town.map_harju(allowance: 1_000_000)
    town.map_west()
    run = path_of(town.plan("north"))
    senders = [town.truck, town.hire("second", "truck"), town.supervisor]
    var supervisor_keys = Set<Int>()  // those of its reports that were saved
    for sending in sendings {
      rate = if sending.is_heavy { 40 } else { 20 }
      plain = senders[Int(sending.by)]
      sender = if sending.has_key { plain.with_header("idempotency-key", "{rate}") } else { plain }
      before = town.total("harju", "spread_g")
      reply = sender.put("{run}/report", dry_salt([(0, 300, rate)]))

      charged = town.total("harju", "spread_g")
      if sending.by is :supervisor and sending.has_key {
        // A supervisor's retry gets its first reply, and doesn't undo a later correction.
        if supervisor_keys.has(rate) {
          expect reply.status() == 200 and charged == before
          continue
        }

        if charged != before { supervisor_keys.add(rate) }
      }

      is_charged = charged == rate * 1500
      is_on_record = town.truck.get("{run}/reports").text_at("items.0.sent_by") == sender.name
      if sending.by is :supervisor or (is_charged and is_on_record) {
        expect reply.status() == 200 and is_charged
      } else {
        expect is_already_reported(reply)
      }
    }
  })
}

test "of two trucks that send the same passes at once, only the one on record gets 200" {
  with_town(town => {
    town.map_harju(allowance: 1_000_000)
    town.map_west()
    run = path_of(town.plan("north"))
    trucks = [town.truck, town.hire("second", "truck")]
    replies = simulate(
      only: [],
      () => tasks.map_index(2, i => trucks[i].put("{run}/report", dry_salt([(0, 300, 20)]))),
    )
    sender = town.truck.get("{run}/reports").text_at("items.0.sent_by")
    for i, reply in replies {
      expect reply.status() == if trucks[i].name == sender { 200 } else { 409 }
    }
  })
}

test "once a run has a report, nothing that a truck sends for it is stored, not even its key" {
  (to_m, rate) = (each(1, 400, 401), each(0, 20))
  with_town(town => {
    town.map_harju(allowance: 90_000, storms: 3, outside_m: 100)
    (done, open) = (path_of(town.plan("north")), path_of(town.plan("north")))
    expect town.truck.put("{done}/report", dry_salt([(0, 400, 20)])).status() == 200

    truck = town.with_key("again").truck
    _ = truck.put("{done}/report", dry_salt([(0, to_m, rate)]))
    expect town.truck.get("{done}/reports").int_at("items.size") == 1

    // If the key had been stored, another request with it would get 409.
    expect truck.put("{open}/report", dry_salt([])).status() == 200
  })
}

test "a late report is charged to the winter in which its run was planned" {
  with_town(town => {
    town.map_harju(allowance: 90_000, storms: 3, outside_m: 100)
    run = path_of(town.plan("north"))

    truck = town.wait_for_next_winter().truck
    expect truck.put("{run}/report", dry_salt([(0, 400, 20)])).status() == 200
    expect truck.get("/areas/harju?winter=2026").int_at("remaining_g") == 60_000
    expect truck.get("/areas/harju").int_at("remaining_g") == 90_000
  })
}
