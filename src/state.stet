// The stored data, and the rules that every change to it has to follow.
import server/saved_state { Tx }
import server/store
import ./access { Role }
import ./units { AllowanceGrams, Name, Winter }

// An allowance applies from its winter until the winter of a later one.
pub data Allowance { winter: Winter, grams: AllowanceGrams }
pub data Area { name: Name, allowances: List<Allowance> }

pub type State { pub areas: store.Table<Text, Area> = store.Table() }
pub State is store.Tables

pub const database = saved_state.Database<State>.new()

pub State is saved_state.Stored {
  keeps_members = true

  fn rules(before: State, after: State, edit tx: Tx) {
    // A new table won't compile until it's listed here.
    State { areas } = after

    is_map_unchanged = areas.all_changes(before.areas, (_, _, _) => false)
    tx.guard_rule(
      "only an engineer changes the map and the allowances",
      tx.role == Role.engineer.level or is_map_unchanged,
    )

    areas_stay = areas.all_changes(before.areas, (_, _, area) => area is not none)
    tx.guard_rule("an area is never removed", areas_stay)

    tx.guard_rule(
      "there are at most 500 areas",
      areas.size() <= 500,
      message: "There are too many areas.",
    )
  }
}
