// Writes that are sent again, after a failure or with nothing to change.
import runtime
import tasks
import server/scenarios { Reply, wait }
import ../town { Town, dry_salt, path_of, with_town }

with scenarios

fn send_write(town: Town, run: Str, i: Int) -> Reply {
  supervisor = town.with_key("key-{i}").supervisor
  match i {
    0 => town.truck.put("{run}/report", dry_salt([(0, 400, 10)]))
    1 => supervisor.post("{run}/overrides", `{"section":"hill","reason":"Ice"}`)
    else => supervisor.post("/runs", `{"route":"north"}`)
  }
}

test "whatever fails, what was acknowledged is kept, and a retry doesn't count it twice" {
  set_time_limit(5m)
  with_town(town => {
    town.map_harju(allowance: 900_000, storms: 3, outside_m: 100)
    run = path_of(town.plan("north"))
    replies = simulate(() => tasks.map_index(3, i => send_write(town, run, i)))
    if replies[0].end is :status(200) { expect town.total("harju", "spread_g") == 15_000 }
    if replies[1].end is :status(201) { expect town.total("harju", "override_count") == 1 }
    if replies[2].end is :status(201) { expect town.truck.get(path_of(replies[2])).status() == 200 }

    expect tasks.map_index(3, i => send_write(town, run, i).status()) == [200, 201, 201]
    expect town.total("harju", "spread_g") == 15_000 and town.total("harju", "held_g") == 30_000
    expect town.total("harju", "override_count") == 1
  })
}

test "once memory is short, new runs and reports are refused, but not a retry of a saved one" {
  with_town(town => {
    town.map_harju(allowance: 900_000, storms: 3, outside_m: 100)
    run = path_of(town.plan("north"))
    replies = List.filled_by(3, i => send_write(town, run, i))

    runtime.simulate_memory_shortage(true)
    expect town.supervisor.post("/runs", `{"route":"north"}`).status() == 507
    expect town.truck.put("{path_of(replies[2])}/report", dry_salt([])).status() == 507
    expect List.filled_by(3, i => send_write(town, run, i).status()) == [200, 201, 201]
  })
}

type Write = area | next_winter | section | route | forecast | override | cancel | report

// Each write has two forms, so that one may or may not change what's stored.
fn send_form(town: Town, run: Str, write: Write, is_second: Bool) {
  n = if is_second { 2 } else { 1 }
  match write {
    :area => town.set_allowance("harju", n)
    :next_winter => town.set_allowance("harju", 10 * n, winter: 2027)
    :section => town.map_section("hill", "hill", [(100 * n, "harju")])
    :route => town.map_route("north", ["lane", "hill"][..n])
    :forecast => town.save_forecast(storms: n)
    :override => _ = town.override(run, "lane", "Ice", rate: n)
    :cancel => _ = town.try_cancel(run)
    :report => _ = town.supervisor.put("{run}/report", dry_salt([(0, 400, n)]))
  }
}

test "a write stores its key if it changes something, and otherwise stores nothing" (
  writes: [(Write, Bool); 8],
) {
  set_time_limit(5m)
  with_town(town => {
    town.map_harju(allowance: 90_000, storms: 3, outside_m: 100)
    run = path_of(town.plan("north"))
    paths: List<Text> = [
      "/areas/harju",
      "/areas/harju?winter=2027",
      "/sections/hill",
      "/routes/north",
      "/forecast",
      run,
    ]
    for index, (write, is_second) in writes.flat_map(it => List.filled(2, it)) {
      wait(1s)  // so that a forecast's `set_at` shows that it's new
      before = paths.map(path => town.truck.get(path).body)
      keyed = town.with_key("{index}")
      send_form(keyed, run, write, is_second)

      // Another request with a stored key gets 409.
      probes = [keyed.engineer.delete("/routes/none"), keyed.try_cancel("/runs/none")]
      is_changed = paths.map(path => town.truck.get(path).body) != before
      expect probes.map(it => it.status()).sorted() == [404, if is_changed { 409 } else { 404 }]
    }
  })
}

test "a retried cancellation undoes a later override only if it first changed nothing" {
  with_town(town => {
    town.map_harju(allowance: 1_000_000)
    (first, second) = (path_of(town.plan("north")), path_of(town.plan("north")))
    town.with_key("a").cancel(first)
    town.cancel(second)
    town.with_key("b").cancel(second)
    for run in [first, second] { _ = town.override(run, "hill", "Ice") }

    for retry in [town.with_key("a").try_cancel(first), town.with_key("b").try_cancel(second)] {
      expect retry.status() == 200 and retry.text_at("status") == "canceled"
    }

    expect [first, second].map(run => town.truck.get(run).text_at("status")) == ["open", "canceled"]
    expect town.total("harju", "held_g") == 10_000
  })
}
