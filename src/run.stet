// One gritting run, from its instructions onward.
import json { Json }
import ./access { Stamp }
import ./rationing { Instruction }
import ./roads { Leg }
import ./units { Winter }

pub type Status = open | canceled
pub Status is Json

// The instruction has a copy of the section, turned the way that it's driven. So a later change to
// the map can't move a run's distances or its salt.
pub data Step { leg: Leg, planned: Instruction }

pub data Run {
  winter: Winter,
  route: Text,
  forecast_id: Text,
  planned: Stamp,
  steps: List<Step>,
  status: Status = :open,
}

// Returns the areas that it crosses, each once.
pub fn Run.areas(self) -> List<Text> {
  roads.areas_crossed(@steps.map(step => step.planned.section))
}

// Returns what the truck is now to do on this step.
pub fn Run.order(self, step: Step) -> Instruction {
  if @status is :canceled {
    Instruction { section: step.planned.section, rate: 0 }
  } else {
    step.planned
  }
}

// Returns the grams that are ordered but not yet reported. No other run can be given those.
pub fn Run.held(self) -> Map<Text, Int> {
  orders = @steps.map(step => @order(step))
  Map.of(@areas(), area => (copy area, rationing.grams_ordered(orders, area)))
}
