// Works out how much salt each area's roads need for the expected storms.
//
// A storm calls for one run of every route. Each run that's planned uses up one of its route's
// storms, so what's kept back falls as the winter goes on, without a new forecast.
import ./rationing { Budget, Grams }
import ./roads { Section }
import ./state { Forecast, State }

// In grams, at the sections' normal rates.
pub data Need { priority: Grams = 0, minor: Grams = 0, priority_per_storm: Grams = 0 }

// However the forecast runs down, minor roads never get the last storm's worth for the others.
pub fn Need.kept_back(self) -> Grams { max(@priority, @priority_per_storm) }

pub fn Need.budget(self, remaining: Int) -> Budget {
  claim result.kept_back >= @priority and result.kept_back >= @priority_per_storm

  Budget { remaining, priority_need: @priority, minor_need: @minor, kept_back: @kept_back() }
}

// How many times a section is driven.
data Drives { per_storm: Int = 0, to_come: Int = 0 }

// `planning` is a route that's about to be run, and so counts even if its storms are used up. An
// area whose roads need nothing is left out.
pub fn by_area(state: State, forecast: Forecast, planning: Str? = none) -> Map<Text, Need> {
  var driven = Map<Text, Drives>()
  for row in state.routes.all() {
    runs_made = state.runs.count_by(it => it.storms_met, (forecast.id, row.key()))
    runs_to_come = max(forecast.storms - runs_made, if planning == row.key() { 1 } else { 0 })
    for leg in row.value().legs {
      edit drives = driven.get_or_insert(leg.section, Drives {})
      drives.per_storm += 1
      drives.to_come += runs_to_come
    }
  }

  var needs = Map<Text, Need>()
  for row in state.sections.all() {
    section = row.value()
    if driven.get(row.key()) is some(drives) {
      add_section(edit needs, section, drives)
    } else if section.class.has_priority() {
      // Its salt is kept for it, though nobody has put it on a route yet.
      add_section(edit needs, section, Drives { per_storm: 1, to_come: forecast.storms })
    }
  }

  needs
}

fn add_section(edit needs: Map<Text, Need>, section: Section, drives: Drives) {
  for stretch in section.stretches {
    area = stretch.area else continue

    // Rounding up here means that no run can use more than was set aside for it.
    grams = (stretch.length_m * section.width_m.units * section.rate_g_m2.units).ceil_div(1000)
    edit need = needs.get_or_insert(area, Need {})
    if section.class.has_priority() {
      need.priority += grams * drives.to_come
      need.priority_per_storm += grams * drives.per_storm
    } else {
      need.minor += grams * drives.to_come
    }
  }
}
