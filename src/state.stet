// The stored data, and the rules that every change to it has to follow.
import server/saved_state { Tx }
import server/store
import ./access { Role, Stamp }
import ./roads { Route, Section }
import ./units { AllowanceGrams, Name, Storms, Winter }

// An allowance applies from its winter until the winter of a later one.
pub data Allowance { winter: Winter, grams: AllowanceGrams }
pub data Area { name: Name, allowances: List<Allowance> }

// Returns none for a winter before the area was protected.
pub fn Area.allowance_in(self, winter: Winter) -> Int? {
  @allowances
    .filter(allowance => allowance.winter <= winter)
    .max_by(allowance => allowance.winter)?.grams
}

// `storms` counts from when it was set, and includes a storm that was then under way.
pub data Forecast { id: Text, storms: Storms, set: Stamp }

pub type State {
  pub areas: store.Table<Text, Area> = store.Table(),
  pub sections: store.Table<Text, Section> = store.Table(),
  pub routes: store.Table<Text, Route> = store.Table(),
  pub forecasts: store.Table<Winter, Forecast> = store.Table(),
}

pub State is store.Tables

pub const database = saved_state.Database<State>.new()

pub fn State.is_on_a_route(self, section_id: Str) -> Bool {
  @routes.all().values().any(route => route.legs.any(leg => leg.section == section_id))
}

pub State is saved_state.Stored {
  keeps_members = true

  fn rules(before: State, after: State, edit tx: Tx) {
    // A new table won't compile until it's listed here.
    State { areas: _, sections: _, routes: _, forecasts } = after

    map_rules(before, after, edit tx)

    is_supervisor = tx.role == Role.supervisor.level
    may_forecast = forecasts.all_changes(before.forecasts, (_, _, _) => is_supervisor)
    tx.guard_rule("only a supervisor sets the forecast", may_forecast)
  }
}

fn map_rules(before: State, after: State, edit tx: Tx) {
  State { areas, sections, routes, .. } = after

  is_map_unchanged = areas.all_changes(before.areas, (_, _, _) => false)
    and sections.all_changes(before.sections, (_, _, _) => false)
    and routes.all_changes(before.routes, (_, _, _) => false)
  tx.guard_rule(
    "only an engineer changes the map and the allowances",
    tx.role == Role.engineer.level or is_map_unchanged,
  )

  areas_stay = areas.all_changes(before.areas, (_, _, area) => area is not none)
  tx.guard_rule("an area is never removed", areas_stay)

  areas_exist = sections.all_new_values(
    before.sections,
    section => section.stretches,
    stretches => {
      stretches.all(stretch => stretch.area.map(area => areas.has(area)) else true)
    },
  )
  tx.guard_rule("a section's areas exist", areas_exist)

  sections_exist = routes.all_new_values(
    before.routes,
    route => route.legs,
    legs => legs.all(leg => sections.has(leg.section)),
  )
    and sections.all_changes(
      before.sections,
      (id, _, _) => sections.has(id) or not after.is_on_a_route(id),
    )
  tx.guard_rule("a route's sections exist", sections_exist)

  tx.guard_rule(
    "the map is within its quota",
    areas.size() <= 500 and sections.size() <= 20_000 and routes.size() <= 200,
    message: "The map can have at most 500 areas, 20,000 sections and 200 routes.",
  )
}
