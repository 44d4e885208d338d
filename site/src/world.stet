// The sign, and the person's view of it.
import shading { Camera2d, vec2 }
import ./draw/haze { Haze }
import ./motion/dials { Dials }
import ./motion/discharge { Discharge }
import ./rules/gas { Gas }
import ./tube/tube { Tube }

pub const step_seconds: F32 = 1.0 / 60.0

pub type World { pub readonly discharge: Discharge, pub readonly haze: Haze, aspect: F32 = 1 }

pub fn World.new(take tube: Tube, filling: Gas) -> World {
  World { haze: Haze(tube.length()), discharge: Discharge(tube, filling, 1) }
}

// `aspect` is the window's width over its height.
pub fn World.resize(edit self, aspect: F32) { @aspect = aspect }

pub fn World.step(edit self, dials: Dials) {
  @discharge.step(dials, step_seconds)
  @haze.step(@discharge.plasma.glows, step_seconds)
}

pub fn World.camera(self) -> Camera2d {
  size = vec2(@aspect, 1) * 450
  Camera2d { top_left: size / -2, size }
}
