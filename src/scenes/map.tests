// Saving, listing and removing areas, sections and routes.
import server/scenarios { anonymous }
import ../town { with_town }

with scenarios

test "an area needs an engineer, a plain id and an allowance that isn't negative" {
  with_town(town => {
    area = `{"name":"Harju","allowance_g":1000}`
    expect anonymous().put("/areas/harju", area).status() == 401
    for other in [town.admin, town.supervisor, town.truck] {
      expect other.put("/areas/harju", area).status() == 403
    }

    expect town.engineer.put("/areas/a%20b", area).status() == 400
    expect town.engineer.put("/areas/harju", area.replace("1000", "-1")).status() == 400
    expect town.engineer.put("/areas/harju", area).int_at("allowance_g") == 1000
  })
}

test "the map can't refer to what isn't on it" {
  with_town(town => {
    section = `{"name":"Rinne","class":"hill","width_m":5.5,"rate_g_m2":12.5,"stretches":[{"length_m":90,"area":"harju"}]}`
    route = `{"name":"North","legs":[{"section":"rinne","is_reversed":false}]}`
    expect town.engineer.put("/sections/rinne", section).text_at("field") == "stretches[0].area"
    expect town.engineer.put("/routes/north", route).text_at("field") == "legs[0].section"

    town.set_allowance("harju", 1000)
    expect town.engineer.put("/sections/rinne", section).status() == 200
    expect town.engineer.put("/routes/north", route).status() == 200
    expect town.truck.get("/sections/rinne").text_at("stretches.0.area") == "harju"
    expect town.truck.get("/routes/north").text_at("legs.0.section") == "rinne"

    expect town.engineer.delete("/sections/rinne").status() == 409
    expect town.engineer.delete("/routes/north").status() == 204
    expect town.engineer.delete("/sections/rinne").status() == 204
    expect town.truck.get("/sections/rinne").status() == 404
  })
}

test "sections and routes are listed in pages" {
  with_town(town => {
    for id in ["a", "b", "c"] { town.map_section(id, "minor", [(10, "")]) }
    town.map_route("north", ["a", "-b"])
    first = town.truck.get("/sections?limit=2")
    expect first.int_at("items.size") == 2
    expect town.truck.get("/sections?from={first.text_at("next")}").text_at("items.0.id") == "c"
    expect town.truck.get("/routes").text_at("items.0.id") == "north"
  })
}
