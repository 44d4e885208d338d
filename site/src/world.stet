// The sign, and the person's view of it.
import shading { Vec2 }
import ./draw/haze { Haze }
import ./lens { Lens }
import ./motion/dials { Dials }
import ./motion/discharge { Discharge }
import ./motion/magnet { Magnet, Pole }
import ./rules/gas { Gas }
import ./tube/tube { Tube }

pub const step_seconds: F32 = 1.0 / 60.0

// How fast the tube's time runs.
pub table Pace | label: Str | rate: F32 {
  paused       | "Pause"    | 0
  slow         | "Slow"     | 0.18
  normal       | "Normal"   | 1
}

// `pointer` runs from (0, 0) to (1, 1) across the large view.
pub type World {
  pub readonly discharge: Discharge,
  pub readonly haze: Haze,
  pub lens: Lens,
  pub pointer: Vec2? = none,
  pub pole: Pole = :north,
}

pub fn World.new(take tube: Tube, filling: Gas) -> World {
  World { haze: Haze(tube.length()), lens: Lens(tube), discharge: Discharge(tube, filling, 1) }
}

// Hangs up a new tube, and stands back to watch it light.
pub fn World.hang(edit self, take tube: Tube) {
  @lens.magnify(:sign, tube)
  @install(tube, @discharge.plasma.gas)
}

pub fn World.refill(edit self, filling: Gas) { @install(@discharge.tube, filling) }

fn World.install(edit self, take tube: Tube, filling: Gas) {
  @haze = Haze(tube.length())
  @discharge = Discharge(tube, filling, 1)
}

// Runs the tube for a while with nobody watching, so that the first picture isn't a dark one.
pub fn World.warm_up(edit self, dials: Dials) {
  for _ in 0..12 * 60 { @run_tube(dials, step_seconds) }
}

// From farther off the magnet reaches farther, so that its effect can be seen at any magnification.
pub fn World.magnet(self) -> Magnet? {
  point = lens.point_in(@lens.camera(), try @pointer)
  Magnet { point, reach: @lens.span.sqrt() * 4.6, pole: @pole }
}

pub fn World.step(edit self, dials: Dials, pace: Pace) {
  if pace != :paused { @run_tube(dials, step_seconds * pace.rate) }
  @lens.step(@discharge.tube, step_seconds)
}

fn World.run_tube(edit self, dials: Dials, seconds: F32) {
  @discharge.step(dials, seconds, magnet: @magnet())
  @haze.step(@discharge.plasma.glows, seconds)
}
