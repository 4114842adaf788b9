// The kinds of weather, and the salt that each calls for.
import json { Json }
import ./units { Count, Id, RatePercent }

// `priority` is the hills and main roads alone.
pub type Roads = all | priority

// One kind of weather in a forecast. `count` is how many were to come when it was set.
pub data Kind is Json { id: Id, count: Count, rate_percent: RatePercent, roads: Roads }

pub const storm_id = "storm"

// A forecast's kinds, apart from the storms that every forecast has.
pub type OtherKinds = List<Kind>
  where it.size <= 8 and have_own_ids(it),
    "must be up to 8 kinds, each with its own id, which can't be storm"

fn have_own_ids(kinds: [Kind]) -> Bool {
  kinds.all(kind => kind.id != storm_id and kinds.count(other => other.id == kind.id) == 1)
}
