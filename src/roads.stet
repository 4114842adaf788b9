// Road sections, and the routes that trucks drive along them.
import json { Json }
import ./units { Length, Name, Rate, Width }

pub type Class = hill | main | minor

pub fn Class.has_priority(self) -> Bool {
  claim result == (self is :hill | :main)

  self is not :minor
}

// A length of road that's wholly above one groundwater area, or above none.
pub data Stretch is Json { length_m: Length, area: Text? = none }

// The stretches follow one another, so they can't overlap or leave a gap. `rate_g_m2` is the dry
// salt that the section normally gets.
pub data Section is Json {
  name: Name,
  class: Class,
  width_m: Width,
  rate_g_m2: Rate where it > 0,
  stretches: List<Stretch> where 1 <= it.size <= 20,
}

pub fn Section.crosses(self, area: Str) -> Bool { @stretches.any(stretch => stretch.area == area) }

pub fn Section.crosses_an_area(self) -> Bool { @stretches.any(stretch => stretch.area is not none) }

// Returns each area once, in the order that they're reached.
pub fn areas_crossed(sections: [Section]) -> List<Text> {
  claim every area: Text {
    result.has(area) == sections.any(section => section.crosses(area))
  }

  Set.of(sections.flat_map(section => section.stretches.filter_map(stretch => stretch.area))).keys()
}

// One drive along a section. It's reversed if it starts at the section's last stretch.
pub data Leg is Json { section: Text, is_reversed: Bool = false }

pub data Route is Json { name: Name, legs: List<Leg> where 1 <= it.size <= 500 }
