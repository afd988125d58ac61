// For the tests of private modules, which need what a Painter keeps to itself.

import ../geometry { Field }
import ../ramp { Ramp }
import ../span { Plan }
import ./model { Scene }

pub fn plan_of(scene: Scene) -> Plan {
  field = Field(scene.geometry)
  Plan(field, Ramp(scene.stops, field.length, scene.spread, scene.display), scene.display)
}
