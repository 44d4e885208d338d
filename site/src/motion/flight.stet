// How electrons and ions move between collisions.
import shading { Vec2, direction, sqrt, vec2 }
import ../rules/gas
import ../rules/plasma { Electron, Ion }
import ../tube/tube { Tube }
import ./field { Conditions }

// The square of the speed of an electron that has one electronvolt. It's slow enough to follow by
// eye, which a real one is not.
const speed_squared_per_volt: F32 = 80

pub fn speed(electron: Electron) -> F32 {
  sqrt(gas.in_electronvolts(electron.energy) * speed_squared_per_volt)
}

// Where an electron is after a short time, while the field pushes it along the tube.
pub fn fly(electron: Electron, tube: Tube, push: F32, seconds: F32) -> Electron {
  before = electron.heading * speed(electron)
  after = before + vec2(push * speed_squared_per_volt / 2 * seconds, 0)
  travel = (before + after) * (seconds / 2)

  // The inside of a bend is the shorter way round. The tube turns and the electron doesn't, so
  // seen from the tube it swings toward the outer wall.
  along = travel.x / (1 - tube.joint_at(electron.at.x).curvature * electron.at.y)
  turn = tube.forward_at(electron.at.x).cross(tube.forward_at(electron.at.x + along))
  heading = (after.normalize() else electron.heading).rotate(direction(-turn))
  gained = (push * along * gas.electronvolt).to_int_clamped(-gas.most_energy, gas.most_energy)
  Electron {
    ..electron,
    at: electron.at + vec2(along, travel.y),
    heading,
    last_velocity: (before + after) / 2,
    energy: (electron.energy + gained).clamp(0, gas.most_energy),
  }
}

// An ion is heavy, so it only creeps toward the cathode, while the others push it out to the glass.
// Thick gas holds it back.
pub fn drift(ion: Ion, here: Conditions, density: F32, seconds: F32) -> Ion {
  outward = (0.1 + 0.02 * ion.age + 0.13 * here.ion_crowd).copysign(ion.at.y)
  Ion { at: ion.at + vec2(-here.push * 0.6 / density, outward) * seconds, age: ion.age + seconds }
}
