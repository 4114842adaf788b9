// An area's allowance, from one winter to the next.
import server/scenarios { TestClient, start }
import ../town { with_town }

with scenarios

test "an allowance carries over to the next winter, and changing it leaves past winters alone" {
  with_town(town => {
    town.map_harju(allowance: 500_000, storms: 3, outside_m: 100)

    engineer = town.wait_for_next_winter().engineer
    expect engineer.get("/forecast").status() == 404
    expect engineer.get("/areas").int_at("areas.0.winter") == 2027
    expect engineer.get("/areas/harju").int_at("allowance_g") == 500_000
    expect engineer.put("/areas/harju", `{"name":"Harju","allowance_g":7}`).status() == 200
    expect engineer.get("/areas/harju").int_at("allowance_g") == 7
    expect engineer.get("/areas/harju?winter=2026").int_at("allowance_g") == 500_000
    expect engineer.get("/areas/harju?winter=2025").status() == 404
  })
}

// Returns harju's allowances for the winters 2026 and 2027.
fn allowances_of(reader: TestClient) -> List<Int> {
  [2026, 2027].map(winter => reader.get("/areas/harju?winter={winter}").int_at("allowance_g"))
}

test "next winter's allowance can be saved early, and neither winter's replaces the other's" {
  with_town(town => {
    town.set_allowance("harju", 60_000)
    form = `{"name":"Uusi harju","allowance_g":40000}`
    expect town.engineer.put("/areas/harju?winter=2027", form).status() == 200
    expect town.total("harju", "allowance_g") == 60_000
    expect allowances_of(town.truck) == [60_000, 40_000]
    expect town.truck.get("/areas/harju").text_at("name") == "Uusi harju"

    path = "/areas/harju{each("", "?winter=2026")}"
    expect town.engineer.put(path, form.replace("40000", "70000")).status() == 200
    expect allowances_of(town.truck) == [70_000, 40_000]

    start([])
    later = town.wait_for_next_winter()
    expect later.total("harju", "allowance_g") == 40_000
    expect later.engineer.put("/areas/harju?winter=2026", form).text_at("field") == "winter"
    expect allowances_of(later.truck) == [70_000, 40_000]
  })
}

test "an allowance for any other winter is refused, as is a new area's for the next" {
  with_town(town => {
    town.set_allowance("harju", 60_000)
    paths = [2025, 2026, 2027, 2028].map(winter => "/areas?winter={winter}")
    before = paths.map(path => town.truck.get(path).body)
    for (id, winter) in [
      ("harju", "2025"),
      ("harju", "2028"),
      ("harju", "soon"),
      ("harju", ""),
      ("lahde", "2027"),
    ] {
      refusal = town.engineer.put("/areas/{id}?winter={winter}", `{"name":"New","allowance_g":1}`)
      expect refusal.status() == 400 and refusal.text_at("field") == "winter"
    }

    expect paths.map(path => town.truck.get(path).body) == before
  })
}
