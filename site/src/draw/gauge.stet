// A ring around the electron that's being followed. It fills clockwise with the electron's energy,
// toward a mark for lighting an atom and another for freeing an electron.
import gpu
import graphics { RenderPass }
import math { tau }
import shading { Quad, Rgb, Rgba, Vec2, fract, step }
import ../rules/gas { Energy, Gas }
import ./look { Shot, electron_color, ion_color }

const radius: F32 = 1.7
const half_width: F32 = 0.11
const half_width_with_border = half_width * 1.7
pub const outer_radius = radius + half_width_with_border

// Each of these is a fraction of the ring.
data Gauge { filled: F32, glow_mark: F32, ion_mark: F32 }

pub fn draw(edit pass: RenderPass, shot: Shot, point: Vec2, energy: Energy, gas: Gas) {
  whole = F32(gas.ion_energy) * 1.2
  gauge = Gauge {
    filled: F32(energy) / whole,
    glow_mark: F32(gas.glow_energy) / whole,
    ion_mark: F32(gas.ion_energy) / whole,
  }

  pass.draw_quads(
    gpu.Buffer.of([point]),
    :premultiplied,
    center => Quad.square(center, radius + 1),
    (pixel, center) => gauge.color_at(pixel.position_2d() - center, shot),
  )
}

fn Gauge.color_at(self, offset: Vec2, shot: Shot) -> Rgba {
  around = fract(offset.x.atan2(-offset.y) / tau)
  off_ring = (offset.length() - radius).abs()
  brightness = 0.12 + step(around, @filled) * 2.4
  light = @zone_color(around, shot) * (brightness * shot.coverage(off_ring - half_width))
  light.with_alpha(shot.coverage(off_ring - half_width_with_border))
}

fn Gauge.zone_color(self, around: F32, shot: Shot) -> Rgb {
  if around < @glow_mark {
    electron_color
  } else if around < @ion_mark {
    shot.tint * 2
  } else {
    ion_color
  }
}
