// The kinds of weather, and the salt that each calls for.
import json { Json }
import ./roads { Class, RunSection, Section }
import ./units { Count, Id, Rate, RatePercent, Tenths }

// `priority` is the hills and main roads alone.
pub type Roads = all | priority

pub fn Roads.skips(self, class: Class) -> Bool {
  claim result == (self is :priority and class is :minor)

  self is :priority and not class.has_priority()
}

// One kind of weather in a forecast. `count` is how many were to come when it was set.
pub data Kind is Json { id: Id, count: Count, rate_percent: RatePercent, roads: Roads }

// A forecast's kinds, apart from the storms that every forecast has.
pub type OtherKinds = List<Kind>
  where it.size <= 8 and have_own_ids(it),
    "must be up to 8 kinds, each with its own id, which can't be storm"

fn have_own_ids(kinds: [Kind]) -> Bool {
  kinds.all(kind => kind.id != storm.kind and kinds.count(other => other.id == kind.id) == 1)
}

// What a run keeps of its kind, which a later forecast may change or drop.
pub data Weather { kind: Text, rate_percent: RatePercent, roads: Roads }

pub const storm = Weather { kind: "storm", rate_percent: 100, roads: :all }

pub fn Kind.of_storms(count: Count) -> Kind {
  Kind { id: storm.kind, count, rate_percent: storm.rate_percent, roads: storm.roads }
}

pub fn Kind.weather(self) -> Weather {
  Weather { kind: @id, rate_percent: @rate_percent, roads: @roads }
}

pub fn full_rate(section: Section, percent: RatePercent) -> Rate {
  claim result.units == full_tenths(section, percent)

  // However light the weather, a road isn't rounded down to sand.
  claim result > 0
  claim if percent == 100 { result == section.normal_rate }

  min(Tenths.units((section.normal_rate.units * percent).ceil_div(100)), 1000)
}

pub fn section_for_run(take mapped: Section, percent: RatePercent) -> RunSection {
  rate = full_rate(mapped, percent)
  Section { name, class, width_m, normal_rate: _, stretches } = take mapped
  RunSection { name, class, width_m, full_rate: rate, stretches }
}

// Returns what a drive in this weather takes if no area is short.
pub fn Kind.rate_on(self, section: Section) -> Rate {
  claim result.units == @tenths_on(section)

  if @roads.skips(section.class) { 0 } else { full_rate(section, @rate_percent) }
}

// ## What the claims mean, in tenths of a gram per square meter

pub spec fn full_tenths(section: Section, percent: RatePercent) -> Int {
  claim 0 < result <= 10_000

  min((section.normal_rate.units * percent + 99) / 100, 10_000)
}

pub spec fn Kind.tenths_on(self, section: Section) -> Int {
  claim 0 <= result <= 10_000

  if @roads is :priority and section.class is :minor {
    0
  } else {
    full_tenths(section, @rate_percent)
  }
}
