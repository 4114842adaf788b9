// Searches of the whole server. The last two find a new route by themselves.
import server/access_test { Customer }
import server/request_search
import server/scenarios
import ../play { Play }
import ../town { Town, add_account, dry_salt, frost, ice, log_in, path_of, with_server, with_town }

with scenarios

test "the server agrees with a plain model, through two winters of every kind of change" (
  seed: u32,
) {
  set_time_limit(5m)
  with_town(town => {
    var play = Play(town, seed)
    for _ in 0..60 { play.take_a_step() }
    play.compare_everything()
  })
}

// Everyone works for one municipality, so what's kept apart here is the roles.
fn set_up_staff(name: Str) -> Customer {
  town = Town("{name}-")
  town.map_harju(allowance: 50_000, storms: 2, outside_m: 100)
  town.set_allowance("harju", 40_000, winter: 2027)
  town.map_section("spare", "main", [(10, "harju")])
  town.map_route("spare", ["hill"])
  run = path_of(town.plan("north"))
  _ = town.override(run, "lane", "Ice at {name}")
  expect town.read_brine(run, "23.5").status() == 200
  expect town.truck.put("{run}/report", dry_salt([(0, 400, 10)])).status() == 200
  _ = town.plan("north")
  town.save_forecast(storms: 2, kinds: [frost, ice])
  _ = town.plan("north", "frost")

  expect add_account(town.admin, "{name}-spare", "truck").status() == 201
  passwords = "\{\"old_password\":\"{name}-spare password\",\"new_password\":\"another password\"}"
  expect log_in("{name}-spare").post("/password", passwords).status() == 200

  Customer {
    people: [town.admin, town.supervisor, town.engineer, town.truck],
    refused: [
      (town.truck, "POST PUT DELETE /* except /login /logout /password /runs/:id/report"),
      (
        town.engineer,
        "POST PUT DELETE /* except /login /logout /password /areas/* /sections/* /routes/*",
      ),
      (town.supervisor, "POST PUT DELETE /* except /login /logout /password /forecast /runs/*"),
      (town.admin, "POST PUT DELETE /* except /login /logout /password /accounts/*"),
      (town.supervisor, "/accounts/*"),
    ],
  }
}

test "each route refuses strangers and the wrong roles" {
  set_time_limit(5m)
  access_test.run(with_server, set_up_staff, [:shared("/*")])
}

test "no sequence of requests breaks a rule or causes a panic" (seed: request_search.Seed) {
  set_time_limit(5m)
  request_search.run(with_server, seed, set_up_staff)
}
