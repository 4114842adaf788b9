// The routes for groundwater areas and their allowances.
import json { Json }
import server/http { Request, Response, SignedIn }
import server/verbs { Verbs }
import ./access { Engineer }
import ./api
import ./state { Allowance, Area, database }
import ./units { AllowanceGrams, Id, Name }

pub fn add_routes(edit router: http.Router<Text>) { router.write("PUT /areas/:id", save) }

data AreaForm is Json { name: Name, allowance_g: AllowanceGrams }

// The allowance applies from this winter on. Earlier winters keep the ones that they had.
fn save(engineer: Engineer, request: Request, id: Str, form: AreaForm) -> Response {
  api.check_id(id)
  database.write(request, engineer.caller, (state, tx) => {
    winter = units.winter_at(tx.now)
    var allowances = List<Allowance>()
    if state.areas.get(id) is some(area) {
      allowances = area.allowances.filter(allowance => allowance.winter != winter)
    }

    allowances.push(Allowance { winter, grams: form.allowance_g })
    state.areas.put(id, Area { name: form.name, allowances })
    http.json_of(200, form)
  })
}
