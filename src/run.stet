// One gritting run, from its instructions onward.
import json { Json }
import ./access { Stamp }
import ./rationing { Instruction }
import ./roads { Leg, Stretch }
import ./units { Winter }

pub type Status = open | canceled | reported
pub Status is Json

// The instruction has a copy of the section, turned the way that it's driven. So a later change to
// the map can't move a run's distances or its salt.
pub data Step { leg: Leg, planned: Instruction }

pub data Run {
  winter: Winter,
  route: Text,
  forecast_id: Text,
  planned: Stamp,
  steps: List<Step>,
  status: Status = :open,
  spread: Map<Text?, Int> = Map(),  // grams by area, from its last report
}

pub fn Run.road(self) -> List<Stretch> { @steps.flat_map(step => step.planned.section.stretches) }

// The area none is the road that's above no area.
pub fn Run.spread_above(self, area: Text?) -> Int { @spread.get(area) else 0 }

// Returns the areas that it crosses, each once.
pub fn Run.areas(self) -> List<Text> {
  roads.areas_crossed(@steps.map(step => step.planned.section))
}

// Returns what the truck is now to do on this step.
pub fn Run.order(self, step: Step) -> Instruction {
  if @status is :canceled {
    Instruction { section: step.planned.section, rate: 0 }
  } else {
    step.planned
  }
}

// Returns the grams that are ordered but not yet reported. No other run can be given those.
pub fn Run.held_above(self, area: Str) -> Int { rationing.grams_ordered(@open_orders(), area) }

// The same, for each area that it crosses.
pub fn Run.held(self) -> Map<Text, Int> {
  orders = @open_orders()
  Map.of(@areas(), area => (copy area, rationing.grams_ordered(orders, area)))
}

fn Run.open_orders(self) -> List<Instruction> {
  if @status is :reported { [] } else { @steps.map(step => @order(step)) }
}
