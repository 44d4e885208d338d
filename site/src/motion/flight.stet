// How electrons and ions move between collisions.
import shading { Vec2, direction, sqrt, vec2 }
import ../rules/gas
import ../rules/plasma { Electron, Ion }
import ../tube/tube { Tube }
import ./field { Conditions }

// The square of the speed of an electron that has one electronvolt. It's slow enough to follow by
// eye, which a real one is not.
const speed_squared_per_volt: F32 = 80

// The claim about a flight covers any field up to this. The dials reach only about half of it.
pub const strongest_push: F32 = 10

pub fn speed(electron: Electron) -> F32 {
  sqrt(gas.in_electronvolts(electron.energy) * speed_squared_per_volt)
}

// Where an electron is after a short time, while the field pushes it along the tube.
pub fn fly(electron: Electron, shape: Tube, push: F32, seconds: F32) -> Electron {
  spec stays_between_ends = 0 <= electron.at.x <= tube.longest and 0 <= result.at.x <= tube.longest

  // It gains the volts that it falls through, to within 0.01 eV, and nothing without a field.
  claim if stays_between_ends and push.abs() <= strongest_push {
    fall = F64(push) * (F64(result.at.x) - F64(electron.at.x)) * gas.electronvolt
    gain = F64(result.energy - electron.energy)
    (gain <= fall + 10_000.0 or result.energy == 0)
      and (gain >= fall - 10_000.0 or result.energy == gas.most_energy)
  }

  claim if push == 0 { result.energy <= electron.energy }

  before = electron.heading * speed(electron)
  after = before + vec2(push * speed_squared_per_volt / 2 * seconds, 0)
  travel = (before + after) * (seconds / 2)

  // The inside of a bend is the shorter way round. The tube turns and the electron doesn't, so
  // seen from the tube it swings toward the outer wall.
  along = travel.x / (1 - shape.joint_at(electron.at.x).curvature * electron.at.y)
  turn = shape.forward_at(electron.at.x).cross(shape.forward_at(electron.at.x + along))
  heading = (after.normalize() else electron.heading).rotate(direction(-turn))
  gained = (push * along * gas.electronvolt).to_int_clamped(-gas.most_energy, gas.most_energy)
  Electron {
    ..electron,
    at: electron.at + vec2(along, travel.y),
    heading,
    last_velocity: (before + after) / 2,
    energy: (electron.energy + gained).clamp(0, gas.most_energy),
  }
}

// An ion is heavy, so it only creeps toward the cathode, while the others push it out to the glass.
// Thick gas holds it back.
pub fn drift(ion: Ion, here: Conditions, density: F32, seconds: F32) -> Ion {
  outward = (0.1 + 0.02 * ion.age + 0.13 * here.ion_crowd).copysign(ion.at.y)
  Ion { at: ion.at + vec2(-here.push * 0.6 / density, outward) * seconds, age: ion.age + seconds }
}
