// Road sections, and the routes that trucks drive along them.
import json { Json }
import server/store
import ./units { Length, Name, Rate, Width }

pub type Class = hill | main | minor

pub fn Class.has_priority(self) -> Bool {
  claim result == (self is :hill | :main)

  self is not :minor
}

// A length of road that's wholly above one groundwater area, or above none.
pub data Stretch is Json { length_m: Length, area: Text? = none }

pub fn crosses(stretches: [Stretch], area: Str) -> Bool {
  stretches.any(stretch => stretch.area == area)
}

// A section as it is on the map. Its normal rate is the dry salt that a storm calls for. The
// stretches follow one another, so they can't overlap or leave a gap.
pub data Section {
  name: Name,
  class: Class,
  width_m: Width,
  normal_rate: Rate where it > 0,
  stretches: List<Stretch> where 1 <= it.size <= 20,
}

pub Section is Json { normal_rate as "rate_g_m2" }
pub Section is store.Row { normal_rate as "rate_g_m2" }

// A run's own copy of a section, turned the way that it's driven. Its full rate is the dry salt
// that the run's weather calls for.
pub data RunSection {
  name: Name,
  class: Class,
  width_m: Width,
  full_rate: Rate where it > 0,
  stretches: List<Stretch> where 1 <= it.size <= 20,
}

pub RunSection is store.Row { full_rate as "rate_g_m2" }

pub fn RunSection.crosses(self, area: Str) -> Bool { crosses(@stretches, area) }

pub fn RunSection.crosses_an_area(self) -> Bool {
  @stretches.any(stretch => stretch.area is not none)
}

// Returns each area once, in the order that they're reached.
pub fn areas_crossed(sections: [RunSection]) -> List<Text> {
  claim every area: Text {
    result.has(area) == sections.any(section => section.crosses(area))
  }

  Set.of(sections.flat_map(section => section.stretches.filter_map(stretch => stretch.area))).keys()
}

// One drive along a section. It's reversed if it starts at the section's last stretch.
pub data Leg is Json { section: Text, is_reversed: Bool = false }

pub data Route is Json { name: Name, legs: List<Leg> where 1 <= it.size <= 500 }
