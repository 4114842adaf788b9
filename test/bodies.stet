// Writes the JSON that the tests send. Its numbers have no ranges, so it can also write what the
// service has to refuse.
import json { Json }
import /src/units { Hundredths, Tenths }

pub fn area_of(name: Str, allowance: Int) -> Text {
  json.object().put("name", name).put("allowance_g", allowance).finish()
}

data Stretch is Json { length_m: Int, area: Text? }

// Each stretch is a length and an area, which is "" for none. By default, a meter takes 100 g.
pub fn section_of(
  class: Str,
  stretches: [(Int, Str)],
  rate: Tenths = 20,
  width: Hundredths = 5,
  name: Str = "Road",
) -> Text {
  parts = stretches.map(((length_m, area)) => Stretch {
    length_m,
    area: if area == "" { none } else { area },
  })

  json.object()
    .put("name", name)
    .put("class", class)
    .put("width_m", width)
    .put("rate_g_m2", rate)
    .put("stretches", parts)
    .finish()
}

data Leg is Json { section: Text, is_reversed: Bool? = none }

// A section whose id follows a minus sign is driven in reverse.
pub fn route_of(sections: [Str]) -> Text {
  legs = sections.map(section => match section.strip_prefix("-") {
    some(id) => Leg { section: id, is_reversed: true }
    none => Leg { section }
  })

  json.object().put("name", "Route").put("legs", legs).finish()
}

pub fn kind_of(id: Str, count: Int, rate_percent: Int, roads: Str) -> Text {
  json.object()
    .put("id", id)
    .put("count", count)
    .put("rate_percent", rate_percent)
    .put("roads", roads)
    .finish()
}

// An empty list is left out.
pub fn forecast_of(storms: Int, kinds: [Text] = [], run_ids: [Text] = []) -> Text {
  others = if kinds.is_empty() { "" } else { `,"kinds":` + "[{kinds.join(",")}]" }
  listed = if run_ids.is_empty() { "" } else { `,"includes_runs":` + json.encode(run_ids) }
  `{"storms":` + "{storms}{others}{listed}}"
}

data Run is Json { route: Text, kind: Text? }

pub fn run_of(route: Str, kind: Str? = none) -> Text { json.encode(Run { route, kind }) }

data Override is Json { section: Text, reason: Text, rate_g_m2: Int? }

pub fn override_of(section: Str, reason: Str, rate: Int? = none) -> Text {
  json.encode(Override { section, reason, rate_g_m2: rate })
}

// By default it's dry salt, and a meter takes 100 g.
pub data Pass is Json {
  from_m: Int,
  to_m: Int,
  width_m: Hundredths = 5,
  rate_g_m2: Tenths = 20,
  strength_percent: Tenths = 100,
}

pub fn report_of(passes: [Pass]) -> Text { json.object().put("passes", passes).finish() }
