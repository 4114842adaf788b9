// One gritting run, from its instructions onward.
import json { Json }
import ./access { Stamp }
import ./rationing { Action, Instruction }
import ./roads { Leg, Stretch }
import ./units { BrineStrength, Rate, Tenths, Winter }
import ./weather { Weather, storm }

pub type Status = open | canceled | reported
pub Status is Json

// The instruction has its own copy of the section, so a later change to the map or the forecast
// can't move a run's distances or its salt.
pub data Step { leg: Leg, planned: Instruction }

// The override that's in force on a section.
pub data Overruling { id: Text, rate: Rate, reason: Text }

pub data Run {
  winter: Winter,
  route: Text,
  forecast_id: Text,
  weather: Weather = storm,  // for a run that was saved before there were kinds
  planned: Stamp,
  steps: List<Step>,
  overrides: Map<Text, Overruling> = Map(),  // by section
  is_canceled: Bool = false,
  is_reported: Bool = false,
  spread: Map<Text?, Int> = Map(),  // grams by area, from its last report
}

// An override opens a canceled run again, though just for its own section.
pub fn Run.status(self) -> Status {
  if @is_reported { return :reported }
  if @is_canceled and @overrides.is_empty() { :canceled } else { :open }
}

pub fn Run.road(self) -> List<Stretch> {
  claim every area: Text {
    result.any(stretch => stretch.area == area) == @crosses(area)
  }

  @steps.flat_map(step => step.planned.section.stretches)
}

// The area none is the road that's above no area.
pub fn Run.spread_above(self, area: Text?) -> Int { @spread.get(area) else 0 }

// Returns the areas that it crosses, each once.
pub fn Run.areas(self) -> List<Text> {
  claim every area: Text { result.has(area) == @crosses(area) }
  claim every i, area in result { not result[..i].has(area) }

  roads.areas_crossed(@steps.map(step => step.planned.section))
}

// Returns what the truck is now to do on this step.
pub fn Run.order(self, step: Step) -> Instruction {
  claim result.section == step.planned.section
  claim if @overrides.get(step.leg.section) is some(given) { result.rate == given.rate }
  claim result.rate.units == @rate_on(step)

  section = step.planned.section
  if @overrides.get(step.leg.section) is some(given) {
    return Instruction { section, rate: given.rate }
  }

  if @is_canceled { Instruction { section, rate: 0 } } else { step.planned }
}

pub fn Run.action(self, step: Step) -> Action {
  spec is_skipped = @weather.roads is :priority
    and step.planned.section.class is :minor
    and not @overrides.has(step.leg.section)
  claim (result is :skip) == is_skipped
  claim (result is :sand) == (not is_skipped and @rate_on(step) == 0)
  claim (result is :reduce)
    == (not is_skipped and 0 < @rate_on(step) < step.planned.section.full_rate.units)

  if @weather.roads.skips(step.planned.section.class) and not @overrides.has(step.leg.section) {
    return :skip
  }

  @order(step).action()
}

// Returns the grams of brine to the square meter that carry this step's dry salt.
pub fn Run.brine_rate(self, step: Step, strength: BrineStrength) -> Tenths {
  // These are in ten-thousandths of a gram of dry salt. `strength.units` is what a tenth carries.
  spec carried = result.units * strength.units
  spec ordered = @rate_on(step) * 1000
  spec is_planned_above_area = not @overrides.has(step.leg.section)
    and step.planned.section.stretches.any(stretch => stretch.area is not none)
  claim if is_planned_above_area {
    carried <= ordered < carried + strength.units
  } else {
    -strength.units < 2 * (carried - ordered) <= strength.units
  }

  // No road that's to be salted is left bare, and no other is salted. Planning gives a skipped road
  // the rate 0.
  claim if @action(step) is :salt | :reduce { result > 0 }
  claim if @action(step) is :sand { result == 0 }
  claim if @action(step) is :skip and step.planned.rate == 0 { result == 0 }

  // A plan may hold the last of an area's salt, so its brine mustn't carry more. An override isn't
  // bound by the allowance.
  is_capped = step.planned.section.crosses_an_area() and not @overrides.has(step.leg.section)
  @order(step).rate.mul_div(1000, strength.units, if is_capped { :down } else { :half_up })
    else panic("it's at most 1,000 times the rate")
}

// Returns what was planned for each drive along a section.
pub fn Run.planned_on(self, section_id: Str) -> List<Instruction> {
  claim result.size == @steps.count(step => step.leg.section == section_id)
  claim every step in @steps {
    if step.leg.section == section_id { result.has(step.planned) }
  }

  @steps.filter(step => step.leg.section == section_id).map(step => step.planned)
}

// Returns the grams that are ordered but not yet reported. No other run can be given those.
pub fn Run.held_above(self, area: Str) -> Int {
  claim result == @grams_held(area)

  rationing.grams_ordered(@open_orders(), area)
}

// The same, for each area that it crosses.
pub fn Run.held(self) -> Map<Text, Int> {
  claim every area: Text { result.has(area) == @crosses(area) }
  claim every area, grams in result { grams == @grams_held(area) }

  orders = @open_orders()
  Map.of(@areas(), area => (copy area, rationing.grams_ordered(orders, area)))
}

fn Run.open_orders(self) -> List<Instruction> {
  claim every area: Text { rationing.ordered(result, area) == @milligrams_held(area) }

  if @is_reported { [] } else { @steps.map(step => @order(step)) }
}

// ## What the claims mean

pub spec fn Run.crosses(self, area: Str) -> Bool {
  @steps.any(step => step.planned.section.crosses(area))
}

// In tenths of a gram per square meter.
pub spec fn Run.rate_on(self, step: Step) -> Int {
  match @overrides.get(step.leg.section) {
    some(given) => given.rate.units
    none => if @is_canceled { 0 } else { step.planned.rate.units }
  }
}

pub spec fn Run.milligrams_held(self, area: Str) -> Int {
  if @is_reported { 0 } else { @milligrams_on(@steps, area) }
}

pub spec fn Run.milligrams_on(self, steps: [Step], area: Str) -> Int {
  steps.sum(step => {
    section = step.planned.section
    rationing.meters_above(section.stretches, area) * section.width_m.units * @rate_on(step)
  })
}

pub spec fn Run.grams_held(self, area: Str) -> Int { @milligrams_held(area).ceil_div(1000) }
